// Small figures whose motion is known exactly, for the other modules' tests.
import math { tau }
import random
import vectors { vec2 }
import ./gaps
import ./motion { Motion }
import ./recording { Point, Recording }
import ./skeleton { Skeleton }

pub fn arm_skeleton() -> Skeleton {
  skeleton.parse("shoulder,elbow\nelbow,hand") catch _ { panic("an arm is a tree") }
}

// An arm whose bones are 60 and 40 long, and point at these angles.
pub fn arm(shoulder: Point, upper: F64, lower: F64) -> List<Point> {
  elbow = shoulder + vec2(upper.cos(), upper.sin()) * 60.0
  [shoulder, elbow, elbow + vec2(lower.cos(), lower.sin()) * 40.0]
}

// An arm that waves once in each period, while it travels at `speed`.
pub fn waving(frame: Int, period: F64, speed: F64 = 0.0) -> List<Point> {
  phase = tau * F64(frame) / period
  arm(vec2(speed * F64(frame), 0.0), 0.5 * phase.sin(), 0.3 + 0.9 * (phase - 1.0).sin())
}

pub fn record(frame_count: Size, pose_at: fn(Int) -> List<Point>) -> Recording {
  poses = List.filled_by(frame_count, pose_at)
  tracks = List.filled_by(poses[0].size, joint => poses.map(whole => some(whole[joint])))
  Recording { first_frame: 1, frame_count, tracks }
}

// The recording without the hand in the frames that `is_hidden` picks.
pub fn hide_hand(trace: Recording, is_hidden: fn(Int) -> Bool) -> Recording {
  var tracks = copy trace.tracks
  for frame in 0..trace.frame_count {
    if is_hidden(frame) { tracks[2][frame] = none }
  }

  Recording { ..trace, tracks }
}

// The recording with each point missing by this chance.
pub fn lose_points(trace: Recording, chance: F64, edit rng: random.Rng) -> Recording {
  tracks =
    trace.tracks.map(track => track.map(point => if rng.chance(chance) { none } else { point }))
  Recording { ..trace, tracks }
}

// The recording with jitter, which is the standard deviation of each coordinate.
pub fn shake(trace: Recording, jitter: F64, edit rng: random.Rng) -> Recording {
  tracks = trace.tracks.map(track => track.map(found => {
    found.map(point => point + vec2(rng.normal(), rng.normal()) * jitter)
  }))

  Recording { ..trace, tracks }
}

// The recording with one point traced somewhere else.
pub fn misplace(trace: Recording, frame: Int, joint: Int, point: Point) -> Recording {
  var tracks = copy trace.tracks
  tracks[joint][frame] = point
  Recording { ..trace, tracks }
}

// The recording with two joints mistaken for each other in one frame, unless one is missing.
pub fn swap_joints(trace: Recording, frame: Int, one: Int, other: Int) -> Recording {
  first = trace.tracks[one][frame] else return copy trace
  second = trace.tracks[other][frame] else return copy trace
  misplace(misplace(trace, frame, one, second), frame, other, first)
}

// The recording with some of one frame's joints out of place. They're moved, or all put in one spot
// as a tracker does when it loses them, by anything from a hair to the most that a trace allows.
pub fn slip(trace: Recording, frame: Int, edit rng: random.Rng) -> Recording {
  decades = if rng.chance(0.8) { 4.0 } else { 101.0 }
  distance = 0.1 * 10.0.pow(decades * rng.float())
  spot = direction(edit rng) * distance
  is_one_spot = rng.chance(0.3)
  var tracks = copy trace.tracks
  joints = List.filled_by(tracks.size, joint => joint)
  for joint in rng.sample(joints, rng.between(1, joints.size)) {
    point = tracks[joint][frame] else continue
    tracks[joint][frame] = if is_one_spot { spot } else { point + direction(edit rng) * distance }
  }

  Recording { ..trace, tracks }
}

fn direction(edit rng: random.Rng) -> Point {
  angle = tau * rng.float()
  vec2(angle.cos(), angle.sin())
}

pub fn motion_of(trace: Recording) -> Motion { Motion(gaps.fill(trace, 4)) }

// The recording with the whole figure moved from this frame on, as when the camera is reframed.
pub fn reframe(trace: Recording, first: Int, offset: Point) -> Recording {
  tracks = trace.tracks.map(track => List.filled_by(track.size, frame => {
    track[frame].map(point => if frame < first { point } else { point + offset })
  }))

  Recording { ..trace, tracks }
}
