import math { tau }

fn are_near(actual: [F64], expected: [F64], tolerance: F64 = 1e-9) -> Bool {
  actual.size == expected.size
    and List
      .filled_by(actual.size, at => actual[at] - expected[at])
      .all(error => error.abs() <= tolerance)
}

fn wave(frame: Int, period: Int) -> F64 { (tau * F64(frame) / F64(period) + 0.4).sin() }

test "a cycle with a steady drift is left with just the cycle" {
  length = each(3, 12, 41)
  margin = each(1, 3)
  values = List.filled_by(length + 2 * margin, at => wave(at - margin, length) + 0.3 * F64(at))
  middle = 0.3 * F64(values.size - 1) / 2.0
  expect are_near(
    Series { values, margin }.close(),
    List.filled_by(length, frame => wave(frame, length) + middle),
  )
}

test "the seam is as long a step as the recording took there" (a: i8, b: i8, more: List<i8>) {
  values = ([a, b, 5, -7, 0] + more).map(value => F64(value))
  last = values.size - 2
  series = Series { values, margin: 1 }
  closed = series.close()
  recorded = ((values[1] - values[0]) + (values[last + 1] - values[last])) / 2.0
  expect (closed[0] - closed[last - 1]).is_near(recorded - series.drift() / F64(last), 1e-9)
}

test "ends that meet at different velocities are left with no kink" {
  // A thrown ball leaves at 1 a frame and lands at -1, so the raw loop has a kink of nearly 2.
  margin = each(1, 3)
  times = List.filled_by(40 + 2 * margin, at => F64(at - margin) + 0.5)
  closed = Series { values: times.map(time => time * (40.0 - time) / 40.0), margin }.close()
  for frame in 0..40 {
    expect (closed[(frame + 39) % 40] - 2.0 * closed[frame] + closed[(frame + 1) % 40]).abs() < 0.4
  }
}

test "one jittery frame at the seam hardly bends the frames around it" {
  var values = List.filled(26, 0.0)
  values[3] = 1.0
  values[22] = 1.0
  expect Series { values, margin: 3 }.close()[1..19].all(value => value.abs() < 0.15)
}

test "smoothing removes a flicker and keeps the swing, at the seam as elsewhere" {
  swing = List.filled_by(24, frame => wave(frame, 24))
  flickering = List.filled_by(24, frame => swing[frame] + if frame % 2 == 0 { 0.2 } else { -0.2 })
  expect are_near(smooth(flickering, 3), swing, tolerance: 0.001)
  expect smooth(flickering, 0) == flickering
}
