import random
import vectors { vec2 }

// A joint on a cubic curve, which was traced in each frame where the pattern has an o.
fn curve(frame: Int) -> Point {
  vec2(F64(frame).powi(3) - 9.0 * F64(frame), F64(frame).powi(2))
}

fn patch(pattern: Str, max_gap: Int) -> Patched {
  track =
    List.filled_by(pattern.size, at => if pattern[at] == 'o' { some(curve(at)) } else { none })
  fill(Recording { first_frame: 1, frame_count: track.size, tracks: [track] }, max_gap)
}

// Draws a filled point as + and a lost one as a dot.
fn outcome(pattern: Str, max_gap: Int) -> Text {
  marks = patch(pattern, max_gap).tracks[0].map(sample => match sample {
    :traced(_) => "o"
    :filled(_) => "+"
    :lost => "."
  })

  marks.join("")
}

test outcome {
  "o..o...o.o", 2 => "o++o...o+o"
  "o.o", 0        => "o.o"
  ".oo.", 9       => ".oo."
  "...", 9        => "..."
  "", 9           => ""
}

test "a gap is filled along the curve that the joint was following" {
  for frame, sample in patch("oo...o.oo", 3).tracks[0] {
    point = sample.point() else panic("the gaps are short")
    expect (point - curve(frame)).length() < 1e-9
  }
}

test "points beyond an overlong gap don't bend the curve" {
  expect patch("o..o.o..o", 1).tracks[0][4] == :filled(curve(3).mix(curve(5), 0.5))
}

test "each filled point is listed once, in order" {
  expect patch("o..o...o.o", 2).filled_points().map(point => point.frame) == [1, 2, 8]
}

expect patch(".o.o...o..", 2).lost_runs(0).map(run => (run.start, run.end))
  == [(0, 1), (4, 7), (8, 10)]

test "however long a gap is, filling it magnifies jitter no more than about three times" (
  seed: u32,
) {
  var rng = random.new(seed)
  var track = List<Point?>()
  for _ in 0..4 {
    for _ in 0..rng.between(1, 20) {
      track.push(vec2(if rng.chance(0.5) { 1.0 } else { -1.0 }, 0.0))
    }

    track.grow_by(rng.between(1, 60), none)
  }

  trace = Recording { first_frame: 1, frame_count: track.size, tracks: [track] }
  for sample in fill(trace, max_gap: 50).tracks[0] {
    if sample is :filled(point) { expect point.length() < 3.1 }
  }
}
