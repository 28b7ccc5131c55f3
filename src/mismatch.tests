import math { pi }
import vectors { vec2 }
import ./figures { arm, misplace, motion_of, record, waving }

test "a whole cycle has no mismatch, wherever it starts and however fast it travels" {
  speed = each(0.0, -35.0)
  motion = motion_of(record(40, frame => waving(frame, 20.0, speed)))
  mismatch = Mismatch.of(motion, Cut { start: each(1, 2, 9, 19), length: 20 })
  expect mismatch.pose < 1e-9 and mismatch.velocity < 1e-9
}

test "a sharp bounce isn't held against a whole cycle at the start of the trace" {
  motion =
    motion_of(record(30, frame => arm(Point.zero(), 0.0, (pi * F64(frame) / 6.0).sin().abs())))
  mismatch = Mismatch.of(motion, Cut { start: each(1..5), length: 12 })
  expect mismatch.pose < 1e-9 and mismatch.velocity < 1e-9
}

test "the same pose on the way back has a different velocity" {
  // The hand goes out until frame 20, and comes back the same way.
  motion = motion_of(record(40, frame => arm(Point.zero(), 0.0, 0.02 * F64((frame - 20).abs()))))
  expect motion.pose(10) == motion.pose(30)

  // The hand moves 0.8 a frame, so its velocities differ by 1.6, and it's one joint in three.
  velocity = Mismatch.of(motion, Cut { start: 10, length: 21 }).velocity
  expect velocity.is_near(1.6 / 3.0.sqrt(), 0.01)
}

test "a lasting mistake that's in the cut, just past the frames that are compared, still counts" {
  var trace = record(44, frame => waving(frame, 24.0))
  for frame in each([13, 14], [29, 30]) { trace = misplace(trace, frame, 2, vec2(900.0, 0.0)) }
  expect Mismatch.of(motion_of(trace), Cut { start: 10, length: 24 }).velocity > 10.0
}
