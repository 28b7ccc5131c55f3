import random
import ./figures { motion_of, record, shake, waving }

// Leaving out the travel of three joints leaves two thirds of each coordinate's variance.
const per_unit_of_jitter = (2.0 * 2.0 / 3.0).sqrt()

fn middle_level(jitter: F64, pose_at: fn(Int) -> Pose) -> F64 {
  var rng = random.new(1)
  pose.median(levels(motion_of(shake(record(200, pose_at), jitter, edit rng)).poses))
}

test "it measures the jitter, whether the figure is still, waves or is drawn on twos" {
  jitter = each(0.1, 0.5)
  expected = per_unit_of_jitter * jitter
  expect middle_level(jitter, _ => waving(0, 20.0)).is_near(expected, 0.2 * expected)
  expect middle_level(jitter, frame => waving(frame, 20.0, speed: 9.0))
    .is_near(expected, 0.2 * expected)
  expect expected < middle_level(jitter, frame => waving(frame / 2 * 2, 20.0)) < 1.5 * expected
}

test "a clean trace has next to none" {
  expect middle_level(0.0, frame => waving(frame, 20.0)) < 0.1
  expect middle_level(0.0, frame => waving(frame / 2 * 2, 20.0)) == 0.0
}

test "a trace that's too short to tell has none" {
  expect levels(motion_of(record(4, frame => waving(frame, 3.0))).poses) == [0.0; 4]
}
