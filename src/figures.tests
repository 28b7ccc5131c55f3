// Small figures whose motion is known exactly, for the other modules' tests.
import math { tau }
import vectors { vec2 }
import ./gaps
import ./motion { Motion }
import ./recording { Point, Recording, Track }
import ./skeleton { Skeleton }

pub fn arm_skeleton() -> Skeleton {
  skeleton.parse("shoulder,elbow\nelbow,hand") catch _ { panic("an arm is a tree") }
}

// An arm whose bones are 60 and 40 long, and point at these angles.
pub fn arm(shoulder: Point, upper: F64, lower: F64) -> List<Point> {
  elbow = shoulder + vec2(upper.cos(), upper.sin()) * 60.0
  [shoulder, elbow, elbow + vec2(lower.cos(), lower.sin()) * 40.0]
}

// An arm that waves once in each period, while it travels at `speed`.
pub fn waving(frame: Int, period: F64, speed: F64 = 0.0) -> List<Point> {
  phase = tau * F64(frame) / period
  arm(vec2(speed * F64(frame), 0.0), 0.5 * phase.sin(), 0.3 + 0.9 * (phase - 1.0).sin())
}

pub fn record(frame_count: Size, pose_at: fn(Int) -> List<Point>) -> Recording {
  var tracks = List.filled(3, Track())
  for frame in 0..frame_count {
    for joint, point in pose_at(frame) { tracks[joint].push(point) }
  }

  Recording { first_frame: 1, frame_count, tracks }
}

// The recording without the hand in the frames that `is_hidden` picks.
pub fn hide_hand(trace: Recording, is_hidden: fn(Int) -> Bool) -> Recording {
  var tracks = copy trace.tracks
  for frame in 0..trace.frame_count {
    if is_hidden(frame) { tracks[2][frame] = none }
  }

  Recording { ..trace, tracks }
}

// The recording with one point traced somewhere else.
pub fn misplace(trace: Recording, frame: Int, joint: Int, point: Point) -> Recording {
  var tracks = copy trace.tracks
  tracks[joint][frame] = point
  Recording { ..trace, tracks }
}

pub fn motion_of(trace: Recording) -> Motion { Motion(gaps.fill(trace, 4)) }
