import random
import vectors { vec2 }
import ./figures { arm, arm_skeleton, hide_hand, record, shake, waving }
import ./horse
import ./puppets
import ./statues { Gaps, Travel }

pub const usual = Request {
  scope: :lengths(8, 16),
  max_gap: 2,
  min_movement: 2.0,
  runners_up: 99,
  smoothing: 1,
}

// A search with the command's defaults for the other options.
pub fn request_of(shortest: Length, longest: Length, runners_up: Count) -> Request {
  Request { ..usual, scope: :lengths(shortest, longest), max_gap: 4, runners_up }
}

pub fn cuts_of(
  trace: Recording,
  request: Request = usual,
  figure: Skeleton = arm_skeleton(),
) -> List<Cut> {
  find_loops(figure, trace, request).ranked.map(found => found.cut)
}

test "a perfect match in a still stretch loses to a rough one that moves" {
  trace = record(90, frame => waving(max(frame, 50), 12.4))
  expect cuts_of(trace).all(cut => cut.end() > 52)
  expect cuts_of(trace)[0].start >= 50 and cuts_of(trace)[0].length == 12
}

test "jitter isn't movement, even while the figure travels" (seed: u8) {
  var rng = random.new(seed)
  trace = record(40, frame => {
    arm(vec2(5.0 * F64(frame), 0.0), 0.0, 0.0)
      .map(point => point + vec2(rng.normal(), rng.normal()))
  })

  expect find_loops(arm_skeleton(), trace, usual) fails :too_still
}

test "the only cycle is used if its gap is short, and refused if it's one frame longer" {
  trace = record(14, frame => waving(frame, 12.0))
  expect cuts_of(hide_hand(trace, frame => frame is 5..=6))[0] == Cut { start: 1, length: 12 }
  expect find_loops(
    arm_skeleton(),
    hide_hand(trace, frame => frame is 5..=7),
    usual,
  ) fails :too_many_gaps
}

test "each reason for finding nothing" {
  brief = record(9, frame => waving(frame, 8.0))
  expect find_loops(arm_skeleton(), brief, usual) fails :too_short(8)
  expect cuts_of(record(10, frame => waving(frame, 8.0))) == [Cut { start: 1, length: 8 }]
  expect find_loops(
    arm_skeleton(),
    hide_hand(record(30, frame => waving(frame, 8.0)), _ => true),
    usual,
  ) fails :too_many_gaps
  expect find_loops(
    arm_skeleton(),
    record(30, frame => List.filled(3, vec2(0.1 * F64(frame), 0.0))),
    usual,
  ) fails :no_size
}

test "the largest settings overflow nothing" {
  most = Int.max_value()
  trace = hide_hand(record(20, frame => waving(frame, 9.0)), frame => frame == 15)
  request = Request { ..usual, scope: :lengths(8, most), max_gap: most, runners_up: most }
  expect cuts_of(trace, request)[0].length == 9
  expect find_loops(arm_skeleton(), trace, Request {
    ..request,
    scope: :lengths(most, most),
  }) fails :too_short(Int.max_value())
}

test "the units and the origin make no difference" {
  scale = each(0.001, 1e6)
  plain = record(50, frame => waving(frame, 14.0 - F64(frame) / 20.0))
  moved = record(50, frame => {
    waving(frame, 14.0 - F64(frame) / 20.0).map(point => (point + vec2(7e4, -9e3)) * scale)
  })

  expect cuts_of(moved) == cuts_of(plain)
}

test "the horse's loop is one stride of its trot" {
  (figure, trace) = horse.perform(each(1, 2))
  best = cuts_of(trace, Request { ..usual, scope: :lengths(20, 32), max_gap: 4 }, figure)[0]
  expect 24 <= best.length <= 28
  expect best.start >= 70 and best.end() <= 250
}

// At the square of the gap, this would run out of time.
test "an overlong gap takes time in proportion to its length, wherever it is" {
  frame_count = 200_000
  (before, after) = each((30, 0), (0, 30), (30, 30))
  trace = hide_hand(record(frame_count, frame => waving(frame, 12.0)), frame => {
    before <= frame < frame_count - after
  })

  expect cuts_of(trace)[0].length == 12
}

test "a statue isn't set moving by the curve that fills a gap of 24 frames" {
  var rng = random.new(3)
  statue = shake(record(80, _ => arm(Point.zero(), 0.2, 1.0)), 1.0, edit rng)
  patchy = hide_hand(statue, frame => 30 <= frame < 54)
  expect find_loops(arm_skeleton(), patchy, Request {
    ..usual,
    scope: :lengths(8, 48),
    max_gap: 24,
  }) fails :too_still
}

test "any shaky statue is too still, however long the gaps that are filled" (seed: u32) {
  var rng = random.new(seed)
  puppet = puppets.draw(edit rng)
  var trace = shake(record(90, _ => puppet.pose(0.0)), 0.5, edit rng)
  start = rng.between(1, 20)
  for edit track in trace.tracks {
    for frame in start..start + rng.below(60) { track[frame] = none }
  }

  expect find_loops(puppet.skeleton(), trace, Request {
    ..usual,
    scope: :lengths(8, 48),
    max_gap: 60,
  }) fails :too_still
}

fn only(cut: Cut) -> Request { Request { ..usual, scope: :named(cut) } }

test "a search that's held to one cut gives that cut, though others repeat better" {
  trace = record(40, frame => waving(frame, 12.0))
  cut = Cut { start: each(1, 7, 25), length: each(11, 12, 14) }
  expect cuts_of(trace, only(cut)) == [cut]
}

test "a search that's held to one cut gives the reason for that cut, and doesn't look beside it" {
  trace = hide_hand(record(70, frame => waving(max(frame, 20), 12.0)), frame => frame is 40..=42)
  for start in [27, 44] {
    expect cuts_of(trace, only(Cut { start, length: 12 })).size == 1
  }

  for start in [28, 35, 43] {
    expect find_loops(arm_skeleton(), trace, only(Cut { start, length: 12 })) fails :too_many_gaps
  }

  expect find_loops(arm_skeleton(), trace, only(Cut { start: 2, length: 12 })) fails :too_still
}

// The recording with its gaps in any pattern, from a few points to most of them, but none overlong.
fn with_short_gaps(trace: Recording, edit rng: random.Rng) -> Recording {
  var patchy = copy trace
  (chance, turns) = (0.8 * rng.float().powi(2), if rng.chance(0.3) { rng.between(2, 5) } else { 1 })
  for edit track in patchy.tracks {
    var seen = 0
    turn = rng.below(turns)
    for frame in 1..track.size - 1 {
      is_hidden = frame % turns != turn or rng.chance(chance)
      if is_hidden and frame - seen <= 4 { track[frame] = none } else { seen = frame }
    }
  }

  patchy
}

test "no gaps make a rigid figure move, however it travels" (travel: Travel, seed: u32) {
  var rng = random.new(seed)
  puppet = puppets.draw(edit rng)
  path = travel.path(50, edit rng)
  jitter = each(0.0, 0.3)
  rigid = shake(record(50, frame => puppet.pose(0.0, root: path[frame])), jitter, edit rng)

  // With no jitter, even the least movement would have to be the filling's.
  request = Request { ..usual, max_gap: 4, min_movement: if jitter == 0.0 { 1e-6 } else { 2.0 } }
  expect find_loops(puppet.skeleton(), with_short_gaps(rigid, edit rng), request) fails :too_still
}

test "nor do they make one move whose bones only change length" (travel: Travel, seed: u32) {
  var rng = random.new(seed)
  puppet = puppets.draw(edit rng)
  (path, dips) = (travel.path(50, edit rng), puppet.draw_dips(0.5, edit rng))
  trace = record(50, frame => {
    puppet.foreshorten(puppet.pose(0.0, root: path[frame]), dips, F64(frame) / 24.0)
  })

  patchy = Gaps.scattered.cut_into(trace, edit rng)
  expect find_loops(puppet.skeleton(), patchy, Request { ..usual, max_gap: 9 }) fails :too_still
}

test "a walk still loops if it's traced only in every second to fifth frame" (seed: u32) {
  var rng = random.new(seed)
  puppet = puppets.draw(edit rng)
  var trace = shake(puppet.walk(76, 30.0, edit rng), 0.3, edit rng)
  every_nth = each(2..=5)
  for edit track in trace.tracks {
    for frame in 0..track.size {
      if frame % every_nth != 0 { track[frame] = none }
    }
  }

  request = Request { ..usual, scope: :lengths(20, 40), max_gap: 4, runners_up: 0 }
  expect find_loops(puppet.skeleton(), trace, request) succeeds
}

test "a walk whose joints are traced by turns still loops, if some are traced together" {
  var rng = random.new(1)
  (figure, whole) = horse.perform(1)
  var trace = copy whole
  turns = each(2, 4)
  for edit track in trace.tracks {
    turn = rng.below(turns)
    for frame in 0..track.size {
      if frame % turns != turn { track[frame] = none }
    }
  }

  request = Request { ..usual, scope: :lengths(24, 28), max_gap: 8, runners_up: 0 }
  best = cuts_of(trace, request, figure)[0]
  expect best.start >= 60 and best.end() <= 310
}
