// Small figures whose motion is known exactly, for the other modules' tests.
import math { tau }
import random
import vectors { vec2 }
import ./gaps
import ./motion { Cut, Motion }
import ./movement { Steadied }
import ./recording { Point, Recording }
import ./skeleton { Skeleton }

pub fn arm_skeleton() -> Skeleton {
  skeleton.parse("shoulder,elbow\nelbow,hand") catch _ { panic("an arm is a tree") }
}

// An arm whose bones are 60 and 40 long, and point at these angles.
pub fn arm(shoulder: Point, upper: F64, lower: F64) -> List<Point> {
  elbow = shoulder + vec2(upper.cos(), upper.sin()) * 60.0
  [shoulder, elbow, elbow + vec2(lower.cos(), lower.sin()) * 40.0]
}

// An arm that waves once in each period, while it travels at `speed`.
pub fn waving(frame: Int, period: F64, speed: F64 = 0.0) -> List<Point> {
  phase = tau * F64(frame) / period
  arm(vec2(speed * F64(frame), 0.0), 0.5 * phase.sin(), 0.3 + 0.9 * (phase - 1.0).sin())
}

pub fn record(frame_count: Size, pose_at: fn(Int) -> List<Point>) -> Recording {
  poses = List.filled_by(frame_count, pose_at)
  tracks = List.filled_by(poses[0].size, joint => poses.map(whole => some(whole[joint])))
  Recording { first_frame: 1, frame_count, tracks }
}

// The recording without the hand in the frames that `is_hidden` picks.
pub fn hide_hand(trace: Recording, is_hidden: fn(Int) -> Bool) -> Recording {
  var tracks = copy trace.tracks
  for frame in 0..trace.frame_count {
    if is_hidden(frame) { tracks[2][frame] = none }
  }

  Recording { ..trace, tracks }
}

// The recording with each point missing by this chance.
pub fn lose_points(trace: Recording, chance: F64, edit rng: random.Rng) -> Recording {
  tracks =
    trace.tracks.map(track => track.map(point => if rng.chance(chance) { none } else { point }))
  Recording { ..trace, tracks }
}

// The recording with jitter, which is the standard deviation of each coordinate.
pub fn shake(trace: Recording, jitter: F64, edit rng: random.Rng) -> Recording {
  tracks = trace.tracks.map(track => track.map(found => {
    found.map(point => point + vec2(rng.normal(), rng.normal()) * jitter)
  }))

  Recording { ..trace, tracks }
}

// The recording with one joint traced somewhere else, in a run of frames that's `lasting` long.
pub fn misplace(
  trace: Recording,
  frame: Int,
  joint: Int,
  point: Point,
  lasting: Int = 1,
) -> Recording {
  var tracks = copy trace.tracks
  for at in frame..frame + lasting { tracks[joint][at] = point }
  Recording { ..trace, tracks }
}

// The recording with two joints mistaken for each other in one frame, unless one is missing.
pub fn swap_joints(trace: Recording, frame: Int, one: Int, other: Int) -> Recording {
  first = trace.tracks[one][frame] else return copy trace
  second = trace.tracks[other][frame] else return copy trace
  misplace(misplace(trace, frame, one, second), frame, other, first)
}

// The recording with some of one frame's joints out of place. They're moved, or all put in one spot
// as a tracker does when it loses them, by anything from a hair to the most that a trace allows.
pub fn slip(trace: Recording, frame: Int, edit rng: random.Rng) -> Recording {
  decades = if rng.chance(0.8) { 4.0 } else { 101.0 }
  distance = 0.1 * 10.0.pow(decades * rng.float())
  spot = direction(edit rng) * distance
  is_one_spot = rng.chance(0.3)
  var tracks = copy trace.tracks
  joints = List.filled_by(tracks.size, joint => joint)
  for joint in rng.sample(joints, rng.between(1, joints.size)) {
    point = tracks[joint][frame] else continue
    tracks[joint][frame] = if is_one_spot { spot } else { point + direction(edit rng) * distance }
  }

  Recording { ..trace, tracks }
}

fn direction(edit rng: random.Rng) -> Point {
  angle = tau * rng.float()
  vec2(angle.cos(), angle.sin())
}

pub fn motion_of(trace: Recording) -> Motion { Motion(gaps.fill(trace, 4)) }

// The cut's Movement as it's listed.
pub fn movement_of(motion: Motion, cut: Cut) -> F64 { Steadied(motion.mended).movement(cut) }

// The recording with the whole figure moved from this frame on, as when the camera is reframed.
pub fn reframe(trace: Recording, first: Int, offset: Point) -> Recording {
  tracks = trace.tracks.map(track => List.filled_by(track.size, frame => {
    track[frame].map(point => if frame < first { point } else { point + offset })
  }))

  Recording { ..trace, tracks }
}

// What goes wrong in a lasting mistake.
type Mistake = reframed | displaced | stuck | wandering

// The recording with a lasting mistake of any size, which begins in the frame `nearest` and goes
// away from there by `away`, 1 or -1.
pub fn spoil(trace: Recording, nearest: Int, away: Int, edit rng: random.Rng) -> Recording {
  mistake = rng.choice(Mistake.all) else panic("there are mistakes")
  decades = if rng.chance(0.9) { 4.0 } else { 99.0 }
  distance = 0.3 * 10.0.pow(decades * rng.float())
  offset = direction(edit rng) * distance
  var tracks = copy trace.tracks, joints = List.filled_by(tracks.size, joint => joint)
  if mistake is not :reframed { joints = rng.sample(joints, rng.between(1, joints.size)) }
  for at in 0..if mistake is :reframed { trace.frame_count } else { rng.between(2, 5) } {
    frame = nearest + away * at
    if not (0 <= frame < trace.frame_count) { break }
    for joint in joints {
      tracks[joint][frame] = tracks[joint][frame].map(point => match mistake {
        :reframed | :displaced => point + offset
        :stuck => offset
        :wandering => point + direction(edit rng) * (distance * rng.float())
      })
    }
  }

  Recording { ..trace, tracks }
}

// The recording with a lasting mistake before the cut, after it or both. Each is clear of it by
// three good frames, or sometimes by a few more.
pub fn spoil_around(trace: Recording, cut: Cut, edit rng: random.Rng) -> Recording {
  var spoiled = copy trace
  sides = rng.between(0, 2)
  for side, (edge, away) in [(cut.start, -1), (cut.end() - 1, 1)] {
    good = if rng.chance(0.7) { 3 } else { rng.between(4, 7) }
    if sides == side or sides == 2 {
      spoiled = spoil(spoiled, edge + away * (good + 1), away, edit rng)
    }
  }

  spoiled
}
