import random
import vectors { vec2 }
import ./figures { arm, hide_hand, misplace, record, slip, waving }
import ./horse

const usual = Request { shortest: 8, longest: 16, max_gap: 2, min_movement: 2.0, runners_up: 99 }

fn cuts_of(trace: Recording, request: Request = usual) -> List<Cut> {
  find_loops(trace, request).ranked.map(found => found.cut)
}

test "a perfect match in a still stretch loses to a rough one that moves" {
  trace = record(90, frame => waving(max(frame, 50), 12.4))
  expect cuts_of(trace).all(cut => cut.end() > 52)
  expect cuts_of(trace)[0].start >= 50 and cuts_of(trace)[0].length == 12
}

test "jitter isn't movement, even while the figure travels" (seed: u8) {
  var rng = random.new(seed)
  trace = record(40, frame => {
    arm(vec2(5.0 * F64(frame), 0.0), 0.0, 0.0)
      .map(point => point + vec2(rng.normal(), rng.normal()))
  })

  expect find_loops(trace, usual) fails :too_still
}

// A rigid arm with slips as close together as they can come.
fn slipping_statue(seed: Int, jitter: F64, hop: F64) -> Recording {
  var rng = random.new(seed)
  var trace = record(30, frame => {
    arm(vec2(F64(frame), F64(frame).sin().abs()) * hop, 0.2, 1.0)
      .map(point => point + vec2(rng.normal(), rng.normal()) * jitter)
  })

  var frame = rng.below(4)
  while frame < 30 {
    trace = slip(trace, frame, edit rng)
    frame += rng.between(3, 5)
  }

  trace
}

test "a rigid figure is too still, however it travels and whatever slips it has" (seed: u32) {
  jitter = each(0.0, 1.0)
  trace = slipping_statue(seed, jitter, hop: each(0.0, 30.0))

  // With no jitter, even the least movement would have to be the slips'.
  min_movement = if jitter == 0.0 { 1e-6 } else { 2.0 }
  expect find_loops(trace, Request { ..usual, min_movement }) fails :too_still
}

test "a slip of three or four times the jitter isn't excused by the shaky frames around it" {
  seed = each(1809781188, 2824691063)
  expect find_loops(slipping_statue(seed, jitter: 1.0, hop: 0.0), usual) fails :too_still
}

test "a slip isn't movement even if a gap is filled from it" (seed: u32) {
  var rng = random.new(seed)
  gap_end = 10 + rng.between(1, 4)
  sliding = record(24, frame => arm(vec2(9.0 * F64(frame), 0.0), 0.2, 1.0))
  patchy = hide_hand(sliding, frame => 10 <= frame < gap_end)
  trace = slip(patchy, rng.between(7, gap_end + 2), edit rng)
  expect find_loops(trace, Request { ..usual, max_gap: 4, min_movement: 1e-6 }) fails :too_still
}

test "two slips don't hide each other across a missing point" (seed: u32) {
  var rng = random.new(seed)
  sliding = record(24, frame => arm(vec2(9.0 * F64(frame), 0.0), 0.2, 1.0))
  var trace = hide_hand(sliding, frame => frame == 12)
  for frame in each(0..3)..24 by 3 { trace = slip(trace, frame, edit rng) }
  expect find_loops(trace, usual) fails :too_still
}

test "a slip of the whole figure isn't movement, even if a gap is filled from it" {
  slipped = each(8, 9, 13, 14)
  trace = record(24, frame => {
    arm(vec2(9.0 * F64(frame), if frame == slipped { 700.0 } else { 0.0 }), 0.2, 1.0)
  })

  patchy = hide_hand(trace, frame => frame is 10..=12)
  expect find_loops(patchy, Request { ..usual, max_gap: 4, min_movement: 1e-6 }) fails :too_still
}

test "a frame that has a filled point isn't blamed for the slip beside it" {
  sliding = record(24, frame => arm(vec2(9.0 * F64(frame), 0.0), 0.2, 1.0))
  gap_end = each(11..=14)
  var trace = hide_hand(sliding, frame => 10 <= frame < gap_end)
  slipped = each(9, gap_end)
  for joint in 0..3 { trace = misplace(trace, slipped, joint, vec2(900.0, 900.0)) }
  expect find_loops(trace, Request { ..usual, max_gap: 4, min_movement: 1e-6 }) fails :too_still
}

test "the only cycle is used if its gap is short, and refused if it's one frame longer" {
  trace = record(14, frame => waving(frame, 12.0))
  expect cuts_of(hide_hand(trace, frame => frame is 5..=6))[0] == Cut { start: 1, length: 12 }
  expect find_loops(hide_hand(trace, frame => frame is 5..=7), usual) fails :too_many_gaps
}

test "each reason for finding nothing" {
  expect find_loops(record(9, frame => waving(frame, 8.0)), usual) fails :too_short
  expect cuts_of(record(10, frame => waving(frame, 8.0))) == [Cut { start: 1, length: 8 }]
  expect find_loops(
    hide_hand(record(30, frame => waving(frame, 8.0)), _ => true),
    usual,
  ) fails :too_many_gaps
  expect find_loops(
    record(30, frame => List.filled(3, vec2(0.1 * F64(frame), 0.0))),
    usual,
  ) fails :no_size
}

test "the largest settings overflow nothing" {
  most = Int.max_value()
  trace = hide_hand(record(20, frame => waving(frame, 9.0)), frame => frame == 15)
  request = Request { ..usual, longest: most, max_gap: most, runners_up: most }
  expect cuts_of(trace, request)[0].length == 9
  expect find_loops(trace, Request { ..request, shortest: most }) fails :too_short
}

test "the units and the origin make no difference" {
  scale = each(0.001, 1e6)
  plain = record(50, frame => waving(frame, 14.0 - F64(frame) / 20.0))
  moved = record(50, frame => {
    waving(frame, 14.0 - F64(frame) / 20.0).map(point => (point + vec2(7e4, -9e3)) * scale)
  })

  expect cuts_of(moved) == cuts_of(plain)
}

test "the horse's loop is one stride of its trot" {
  (_, trace) = horse.perform(each(1, 2))
  best = cuts_of(trace, Request { ..usual, shortest: 20, longest: 32, max_gap: 4 })[0]
  expect 24 <= best.length <= 28
  expect best.start >= 70 and best.end() <= 250
}

test "a misplaced toe doesn't change the horse's loop, whether it's standing or trotting" {
  (figure, trace) = horse.perform(1)
  toe = figure.joints.find("front_left_toe") else panic("the horse has toes")
  slipped = misplace(trace, each(20, 160), toe, Point.zero())
  request = Request { shortest: 12, longest: 48, max_gap: 4, min_movement: 2.0, runners_up: 0 }
  expect cuts_of(slipped, request) == [Cut { start: 190, length: 27 }]
}
