import math { pi }
import random
import vectors { vec2 }
import ./figures { arm, lose_points, misplace, motion_of, movement_of, record, slip, waving }
import ./puppets

test "movement is the distance from the average pose" {
  // Two joints circle the third at a radius of 50, so slowly that steadying hardly changes them.
  motion = motion_of(record(500, frame => {
    spoke = vec2((F64(frame) / 16.0).cos(), (F64(frame) / 16.0).sin()) * 50.0
    [Point.zero(), spoke, -spoke]
  }))

  expect movement_of(motion, Cut { start: 1, length: 403 }).is_near(50.0 * (2.0 / 3.0).sqrt(), 1.0)
}

test "a cycle moves about as much wherever it's cut" {
  motion = motion_of(record(50, frame => waving(frame, 24.0)))
  amounts = List.filled_by(24, start => movement_of(motion, Cut { start: start + 1, length: 24 }))
  expect amounts.all(amount => amount.is_near(amounts[0], 0.05 * amounts[0]))
}

test "travel, a slow sag and one wild point are hardly movement" {
  cut = Cut { start: 1, length: 30 }
  sliding = record(40, frame => arm(vec2(F64(frame * frame), 9.0 * F64(frame).sin()), 0.0, 1.0))
  expect movement_of(motion_of(sliding), cut) < 1e-9

  sagging = record(40, frame => arm(Point.zero(), 0.01 * F64(frame), 0.01 * F64(frame)))
  expect movement_of(motion_of(sagging), cut) < 0.2

  glitch = record(40, frame => arm(Point.zero(), 0.0, if frame == 12 { 1.0 } else { 0.0 }))
  expect movement_of(motion_of(glitch), cut) < 1.5
}

// `leeway` is the share of its movement that a slip may change. A swing of 6 frames gets more,
// since each frame is much of the swing, and its neighbors say little about where it was.
table Swing | length: Size | leeway: F64 {
  slow      | 24           | 0.02
  brisk     | 12           | 0.1
  quick     | 12           | 0.25
  resting   | 24           | 0.25
}

fn Swing.pose(self, frame: Int) -> Pose {
  match self {
    :slow => waving(frame, 24.0, speed: 5.0)
    :brisk => waving(frame, 12.0, speed: 5.0)
    :quick => waving(frame, 6.0)
    :resting => {
      lift = (pi * F64(min(frame % 24, 6)) / 6.0).sin()
      arm(Point.zero(), 0.6 * lift, 0.9 * lift)
    }
  }
}

test "all of a real swing counts as movement, even a quick one or one between long rests" {
  swing = each(Swing.all)
  start = each(1..13)
  motion = motion_of(record(40, frame => swing.pose(frame)))

  // The plain measure, which takes every frame as it was traced.
  shapes = List.filled_by(swing.length - 1, at => {
    pose.centered(pose.halfway(swing.pose(start + at), swing.pose(start + at + 1)))
  })

  mean = List.filled_by(3, joint => pose.center(shapes.map(shape => shape[joint])))
  plain = shapes.map(shape => pose.distance(shape, mean)).sum() / F64(shapes.size)
  expect movement_of(motion, Cut { start, length: swing.length }).is_near(plain, 0.01 * plain)
}

test "a slip leaves a moving stretch's movement about as it was" (swing: Swing, seed: u32) {
  var rng = random.new(seed)
  phase = rng.below(swing.length)
  trace = record(swing.length + 6, frame => swing.pose(phase + frame))
  cut = Cut { start: 3, length: swing.length }
  clean = motion_of(trace)
  share = movement_of(clean, cut) / clean.figure_size()
  for frame in cut.start - 1..=cut.end() {
    slipped = motion_of(slip(trace, frame, edit rng))
    expect (movement_of(slipped, cut) / slipped.figure_size()).is_near(share, swing.leeway * share)
  }
}

test "any figure's swing keeps its movement, with missing points and slips among them" (seed: u32) {
  var rng = random.new(seed)
  puppet = puppets.draw(edit rng)
  clean = record(40, frame => puppet.pose(F64(frame) / 24.0))
  var trace = lose_points(clean, 0.05, edit rng)
  for frame in [rng.between(8, 16), rng.between(22, 30)] { trace = slip(trace, frame, edit rng) }

  cut = Cut { start: 8, length: 24 }
  motion = motion_of(trace)
  expected = movement_of(motion_of(clean), cut)
  if motion.is_tracked(cut) {
    expect movement_of(motion, cut).is_near(expected, 0.1 * expected)
  }
}

test "a cycle that's traced in every other frame isn't taken for slips" {
  period = each(12.0, 24.0)
  clean = record(41, frame => waving(frame, period))
  var trace = copy clean
  for edit track in trace.tracks {
    for frame in 1..track.size by 2 { track[frame] = none }
  }

  cut = Cut { start: 8, length: 24 }
  expected = movement_of(motion_of(clean), cut)
  expect movement_of(motion_of(trace), cut).is_near(expected, 0.02 * expected)
}

test "a slip so far off that its shape is lost in rounding is left out all the same" {
  var trace = record(18, frame => waving(frame, 6.0))
  cut = Cut { start: 3, length: 12 }
  clean = movement_of(motion_of(trace), cut)
  frame = each(6..12)
  spot = vec2(0.7, 0.3) * each(1e17, 1e20, 1e100)
  for joint in 0..3 { trace = misplace(trace, frame, joint, spot) }
  expect movement_of(motion_of(trace), cut).is_near(clean, 0.25 * clean)
}
