import random
import vectors { vec2 }
import ./figures {
  arm, arm_skeleton, hide_hand, lose_points, misplace, record, shake, slip, swap_joints, waving,
}
import ./horse
import ./puppets
import ./skeleton

const usual = Request { shortest: 8, longest: 16, max_gap: 2, min_movement: 2.0, runners_up: 99 }

fn cuts_of(
  trace: Recording,
  request: Request = usual,
  figure: Skeleton = arm_skeleton(),
) -> List<Cut> {
  find_loops(figure, trace, request).ranked.map(found => found.cut)
}

test "a perfect match in a still stretch loses to a rough one that moves" {
  trace = record(90, frame => waving(max(frame, 50), 12.4))
  expect cuts_of(trace).all(cut => cut.end() > 52)
  expect cuts_of(trace)[0].start >= 50 and cuts_of(trace)[0].length == 12
}

test "jitter isn't movement, even while the figure travels" (seed: u8) {
  var rng = random.new(seed)
  trace = record(40, frame => {
    arm(vec2(5.0 * F64(frame), 0.0), 0.0, 0.0)
      .map(point => point + vec2(rng.normal(), rng.normal()))
  })

  expect find_loops(arm_skeleton(), trace, usual) fails :too_still
}

// A rigid arm with slips as close together as they can come.
fn slipping_statue(seed: Int, jitter: F64, hop: F64) -> Recording {
  var rng = random.new(seed)
  var trace = record(30, frame => {
    arm(vec2(F64(frame), F64(frame).sin().abs()) * hop, 0.2, 1.0)
      .map(point => point + vec2(rng.normal(), rng.normal()) * jitter)
  })

  var frame = rng.below(4)
  while frame < 30 {
    trace = slip(trace, frame, edit rng)
    frame += rng.between(3, 5)
  }

  trace
}

test "a rigid figure is too still, however it travels and whatever slips it has" (seed: u32) {
  jitter = each(0.0, 1.0)
  trace = slipping_statue(seed, jitter, hop: each(0.0, 30.0))

  // With no jitter, even the least movement would have to be the slips'.
  min_movement = if jitter == 0.0 { 1e-6 } else { 2.0 }
  expect find_loops(arm_skeleton(), trace, Request { ..usual, min_movement }) fails :too_still
}

test "a slip of three or four times the jitter isn't excused by the shaky frames around it" {
  seed = each(1809781188, 2824691063)
  expect find_loops(
    arm_skeleton(),
    slipping_statue(seed, jitter: 1.0, hop: 0.0),
    usual,
  ) fails :too_still
}

test "a statue that a burst of jitter takes just past the minimum is still too still" {
  expect find_loops(
    arm_skeleton(),
    slipping_statue(2265565064, jitter: 1.0, hop: 0.0),
    usual,
  ) fails :too_still
}

test "a slip isn't movement even if a gap is filled from it" (seed: u32) {
  var rng = random.new(seed)
  gap_end = 10 + rng.between(1, 4)
  sliding = record(24, frame => arm(vec2(9.0 * F64(frame), 0.0), 0.2, 1.0))
  patchy = hide_hand(sliding, frame => 10 <= frame < gap_end)
  trace = slip(patchy, rng.between(7, gap_end + 2), edit rng)
  expect find_loops(arm_skeleton(), trace, Request {
    ..usual,
    max_gap: 4,
    min_movement: 1e-6,
  }) fails :too_still
}

test "two slips don't hide each other across a missing point" (seed: u32) {
  var rng = random.new(seed)
  sliding = record(24, frame => arm(vec2(9.0 * F64(frame), 0.0), 0.2, 1.0))
  var trace = hide_hand(sliding, frame => frame == 12)
  for frame in each(0..3)..24 by 3 { trace = slip(trace, frame, edit rng) }
  expect find_loops(arm_skeleton(), trace, usual) fails :too_still
}

// The hip, the neck, the head, and then each hand, knee and foot.
const standing = [
  vec2(0.0, 55.0),
  vec2(0.0, 15.0),
  vec2(0.0, 0.0),
  vec2(-22.0, 45.0),
  vec2(22.0, 45.0),
  vec2(-9.0, 78.0),
  vec2(9.0, 78.0),
  vec2(-12.0, 100.0),
  vec2(12.0, 100.0),
]

fn standing_skeleton() -> Skeleton {
  skeleton.parse("0,1\n1,2\n1,3\n1,4\n0,5\n0,6\n5,7\n6,8") catch _ { panic("a person is a tree") }
}

test "joints that swap in every third frame aren't movement, with the neck missing around one" {
  var trace = record(36, _ => copy standing)
  trace.tracks[1][16] = none
  trace.tracks[1][18] = none
  other = each(0, 2, 3, 7)
  for frame in each(2..5)..34 by 3 { trace = swap_joints(trace, frame, 1, other) }
  expect find_loops(standing_skeleton(), trace, Request {
    ..usual,
    min_movement: 1e-6,
  }) fails :too_still
}

// Which of a figure's points are missing.
type Gaps = around_one_frame | in_one_joint | scattered

fn Gaps.cut_into(self, trace: Recording, edit rng: random.Rng) -> Recording {
  var patchy = copy trace
  joint = rng.below(trace.tracks.size)
  match self {
    :around_one_frame => for frame in [16, 18] { patchy.tracks[joint][frame] = none }
    :in_one_joint => for frame in 10..26 {
      if rng.chance(0.3) { patchy.tracks[joint][frame] = none }
    }
    :scattered => {
      lost = lose_points(trace, 0.03, edit rng)
      for at, edit track in patchy.tracks {
        for frame in 3..track.size - 3 { track[frame] = lost.tracks[at][frame] }
      }
    }
  }

  patchy
}

// The figure with slips or swapped joints as close together as they can come. Two slips always have
// a good point of each joint between them, or they'd be one mistake that lasts.
fn with_slips(patchy: Recording, edit rng: random.Rng) -> Recording {
  joints = List.filled_by(patchy.tracks.size, joint => joint)
  var trace = copy patchy, previous = -1, frame = rng.between(2, 4)
  while frame < trace.frame_count - 2 {
    if patchy.tracks.all(track => track[previous + 1..frame].any(point => point is not none)) {
      pair = rng.sample(joints, 2)
      trace = if rng.chance(0.4) {
        swap_joints(trace, frame, pair[0], pair[1])
      } else {
        slip(trace, frame, edit rng)
      }

      previous = frame
    }

    frame += if rng.chance(0.7) { 3 } else { 4 }
  }

  trace
}

fn expect_patchy_statue_is_still(seed: Int, missing: Gaps) {
  var rng = random.new(seed)
  puppet = puppets.draw(edit rng)
  speed = if rng.chance(0.5) { 0.0 } else { 6.0 }
  statue = record(36, frame => puppet.pose(0.0, root: vec2(speed * F64(frame), 0.0)))
  patchy = missing.cut_into(shake(statue, 0.6 * rng.float(), edit rng), edit rng)
  trace = with_slips(patchy, edit rng)
  expect find_loops(puppet.skeleton(), trace, Request {
    ..usual,
    shortest: 12,
    max_gap: 16,
  }) fails :too_still
}

test "any still figure is too still, with many slips and several missing points" (seed: u32) {
  expect_patchy_statue_is_still(seed, each(Gaps.all))
}

test "two like slips don't excuse each other, with one good point between them and gaps all round" {
  expect_patchy_statue_is_still(1771102002, :in_one_joint)
}

// What happens to an arm in one frame. It's good, its hand is missing, or its hand or elbow slips.
table Mark | letter: Str {
  good     | "o"
  missing  | "."
  hand     | "H"
  elbow    | "E"
}

// Slips are at least three frames apart, and the hand is seen in its place between two of its own.
fn can_follow(marks: [Mark], next: Mark) -> Bool {
  if next is :good | :missing { return true }
  marks.last_items(2).all(mark => mark is :good | :missing)
    and not (next is :hand and marks.last_where(mark => mark is not :missing) is some(:hand))
}

fn every_pattern(length: Int) -> List<List<Mark>> {
  var patterns: List<List<Mark>> = [[]]
  for _ in 0..length {
    patterns = patterns.flat_map(marks => {
      Mark.all.filter(next => can_follow(marks, next)).map(next => marks + [next])
    })
  }

  patterns
}

test "no pattern of slips and missing points in eight frames makes an arm move" {
  set_time_limit(120s)
  statue = record(16, _ => arm(Point.zero(), 0.2, 1.0))
  request = Request { ..usual, shortest: 14, max_gap: 8, min_movement: 1e-6 }
  var moving = List<Text>()
  for marks in every_pattern(8) {
    var trace = copy statue
    for at, mark in marks {
      match mark {
        :good => {}
        :missing => trace.tracks[2][4 + at] = none
        :hand => trace.tracks[2][4 + at] = vec2(150.0, -40.0)
        :elbow => trace.tracks[1][4 + at] = vec2(20.0, 60.0)
      }
    }

    is_still = find_loops(arm_skeleton(), trace, request).ranked.is_empty() catch reason {
      reason is :too_still
    }

    if not is_still { moving.push(marks.map(mark => "{mark.letter}").join("")) }
  }

  expect moving == []
}

test "a slip of the whole figure isn't movement, even if a gap is filled from it" {
  slipped = each(8, 9, 13, 14)
  trace = record(24, frame => {
    arm(vec2(9.0 * F64(frame), if frame == slipped { 700.0 } else { 0.0 }), 0.2, 1.0)
  })

  patchy = hide_hand(trace, frame => frame is 10..=12)
  expect find_loops(arm_skeleton(), patchy, Request {
    ..usual,
    max_gap: 4,
    min_movement: 1e-6,
  }) fails :too_still
}

test "a frame that has a filled point isn't blamed for the slip beside it" {
  sliding = record(24, frame => arm(vec2(9.0 * F64(frame), 0.0), 0.2, 1.0))
  gap_end = each(11..=14)
  var trace = hide_hand(sliding, frame => 10 <= frame < gap_end)
  slipped = each(9, gap_end)
  for joint in 0..3 { trace = misplace(trace, slipped, joint, vec2(900.0, 900.0)) }
  expect find_loops(arm_skeleton(), trace, Request {
    ..usual,
    max_gap: 4,
    min_movement: 1e-6,
  }) fails :too_still
}

test "the only cycle is used if its gap is short, and refused if it's one frame longer" {
  trace = record(14, frame => waving(frame, 12.0))
  expect cuts_of(hide_hand(trace, frame => frame is 5..=6))[0] == Cut { start: 1, length: 12 }
  expect find_loops(
    arm_skeleton(),
    hide_hand(trace, frame => frame is 5..=7),
    usual,
  ) fails :too_many_gaps
}

test "each reason for finding nothing" {
  expect find_loops(arm_skeleton(), record(9, frame => waving(frame, 8.0)), usual) fails :too_short
  expect cuts_of(record(10, frame => waving(frame, 8.0))) == [Cut { start: 1, length: 8 }]
  expect find_loops(
    arm_skeleton(),
    hide_hand(record(30, frame => waving(frame, 8.0)), _ => true),
    usual,
  ) fails :too_many_gaps
  expect find_loops(
    arm_skeleton(),
    record(30, frame => List.filled(3, vec2(0.1 * F64(frame), 0.0))),
    usual,
  ) fails :no_size
}

test "the largest settings overflow nothing" {
  most = Int.max_value()
  trace = hide_hand(record(20, frame => waving(frame, 9.0)), frame => frame == 15)
  request = Request { ..usual, longest: most, max_gap: most, runners_up: most }
  expect cuts_of(trace, request)[0].length == 9
  expect find_loops(arm_skeleton(), trace, Request { ..request, shortest: most }) fails :too_short
}

test "the units and the origin make no difference" {
  scale = each(0.001, 1e6)
  plain = record(50, frame => waving(frame, 14.0 - F64(frame) / 20.0))
  moved = record(50, frame => {
    waving(frame, 14.0 - F64(frame) / 20.0).map(point => (point + vec2(7e4, -9e3)) * scale)
  })

  expect cuts_of(moved) == cuts_of(plain)
}

test "the horse's loop is one stride of its trot" {
  (figure, trace) = horse.perform(each(1, 2))
  best = cuts_of(trace, Request { ..usual, shortest: 20, longest: 32, max_gap: 4 }, figure)[0]
  expect 24 <= best.length <= 28
  expect best.start >= 70 and best.end() <= 250
}

test "a misplaced toe doesn't change the horse's loop, whether it's standing or trotting" {
  (figure, trace) = horse.perform(1)
  toe = figure.joints.find("front_left_toe") else panic("the horse has toes")
  slipped = misplace(trace, each(20, 160), toe, Point.zero())
  request = Request { shortest: 12, longest: 48, max_gap: 4, min_movement: 2.0, runners_up: 0 }
  expect cuts_of(slipped, request, figure) == [Cut { start: 190, length: 27 }]
}

// At the square of the gap, this would run out of time.
test "an overlong gap takes time in proportion to its length, wherever it is" {
  frame_count = 200_000
  (before, after) = each((30, 0), (0, 30), (30, 30))
  trace = hide_hand(record(frame_count, frame => waving(frame, 12.0)), frame => {
    before <= frame < frame_count - after
  })

  expect cuts_of(trace)[0].length == 12
}

test "a statue isn't set moving by the curve that fills a gap of 24 frames" {
  var rng = random.new(3)
  statue = shake(record(80, _ => arm(Point.zero(), 0.2, 1.0)), 1.0, edit rng)
  patchy = hide_hand(statue, frame => 30 <= frame < 54)
  expect find_loops(arm_skeleton(), patchy, Request {
    ..usual,
    longest: 48,
    max_gap: 24,
  }) fails :too_still
}

test "any shaky statue is too still, however long the gaps that are filled" (seed: u32) {
  var rng = random.new(seed)
  puppet = puppets.draw(edit rng)
  var trace = shake(record(90, _ => puppet.pose(0.0)), 0.5, edit rng)
  start = rng.between(1, 20)
  for edit track in trace.tracks {
    for frame in start..start + rng.below(60) { track[frame] = none }
  }

  expect find_loops(puppet.skeleton(), trace, Request {
    ..usual,
    longest: 48,
    max_gap: 60,
  }) fails :too_still
}

fn only(cut: Cut) -> Request {
  Request { ..usual, shortest: cut.length, longest: cut.length, start: cut.start }
}

test "a search that's held to one cut gives that cut, though others repeat better" {
  trace = record(40, frame => waving(frame, 12.0))
  cut = Cut { start: each(1, 7, 25), length: each(11, 12, 14) }
  expect cuts_of(trace, only(cut)) == [cut]
}

test "a search that's held to one cut gives the reason for that cut, and doesn't look beside it" {
  trace = hide_hand(record(70, frame => waving(max(frame, 20), 12.0)), frame => frame is 40..=42)
  for start in [27, 44] {
    expect cuts_of(trace, only(Cut { start, length: 12 })).size == 1
  }

  for start in [28, 35, 43] {
    expect find_loops(arm_skeleton(), trace, only(Cut { start, length: 12 })) fails :too_many_gaps
  }

  expect find_loops(arm_skeleton(), trace, only(Cut { start: 2, length: 12 })) fails :too_still
}

// How a figure gets about, with no change of shape.
type Travel = hopping | shaky_camera | reframed

fn Travel.path(self, frame_count: Size, edit rng: random.Rng) -> List<Point> {
  (reach, period) = (puppets.between(3.0, 60.0, edit rng), puppets.between(2.0, 6.0, edit rng))
  List.filled_by(frame_count, frame => match self {
    :hopping => vec2(0.1 * F64(frame), (F64(frame) / period).sin().abs()) * reach
    :shaky_camera => vec2(rng.normal(), rng.normal()) * (reach / 3.0)
    :reframed => vec2((F64(frame) / (4.0 * period)).floor() * 10.0 * reach, 0.0)
  })
}

// The recording with its gaps in any pattern, from a few points to most of them, but none overlong.
fn with_short_gaps(trace: Recording, edit rng: random.Rng) -> Recording {
  var patchy = copy trace
  (chance, turns) = (0.8 * rng.float().powi(2), if rng.chance(0.3) { rng.between(2, 5) } else { 1 })
  for edit track in patchy.tracks {
    var seen = 0
    turn = rng.below(turns)
    for frame in 1..track.size - 1 {
      is_hidden = frame % turns != turn or rng.chance(chance)
      if is_hidden and frame - seen <= 4 { track[frame] = none } else { seen = frame }
    }
  }

  patchy
}

test "no gaps make a rigid figure move, however it travels" (travel: Travel, seed: u32) {
  var rng = random.new(seed)
  puppet = puppets.draw(edit rng)
  path = travel.path(50, edit rng)
  jitter = each(0.0, 0.3)
  rigid = shake(record(50, frame => puppet.pose(0.0, root: path[frame])), jitter, edit rng)

  // With no jitter, even the least movement would have to be the filling's.
  request = Request { ..usual, max_gap: 4, min_movement: if jitter == 0.0 { 1e-6 } else { 2.0 } }
  expect find_loops(puppet.skeleton(), with_short_gaps(rigid, edit rng), request) fails :too_still
}

test "nor do they make one move whose bones only change length" (travel: Travel, seed: u32) {
  var rng = random.new(seed)
  puppet = puppets.draw(edit rng)
  (path, dips) = (travel.path(50, edit rng), puppet.draw_dips(0.5, edit rng))
  trace = record(50, frame => {
    puppet.foreshorten(puppet.pose(0.0, root: path[frame]), dips, F64(frame) / 24.0)
  })

  patchy = Gaps.scattered.cut_into(trace, edit rng)
  expect find_loops(puppet.skeleton(), patchy, Request { ..usual, max_gap: 9 }) fails :too_still
}

test "a walk still loops if it's traced only in every second to fifth frame" (seed: u32) {
  var rng = random.new(seed)
  puppet = puppets.draw(edit rng)
  var trace = shake(puppet.walk(76, 30.0, edit rng), 0.3, edit rng)
  every_nth = each(2..=5)
  for edit track in trace.tracks {
    for frame in 0..track.size {
      if frame % every_nth != 0 { track[frame] = none }
    }
  }

  request = Request { ..usual, shortest: 20, longest: 40, max_gap: 4, runners_up: 0 }
  expect find_loops(puppet.skeleton(), trace, request) succeeds
}

// With fewer joints, a slip and a missing point can leave no majority to follow.
test "a hop or a shake doesn't excuse a slip that's beside a gap" (travel: Travel, seed: u32) {
  var rng = random.new(seed)
  path = travel.path(40, edit rng)
  var trace = record(40, frame => standing.map(point => point + path[frame]))
  for frame in [12, 26] {
    joint = rng.below(standing.size)
    astray = vec2(rng.normal(), rng.normal()) * 40.0
    trace = misplace(trace, frame, joint, standing[joint] + path[frame] + astray)
    (hidden, first) = (rng.below(standing.size), frame + rng.between(-4, 2))
    for at in first..first + rng.between(1, 4) { trace.tracks[hidden][at] = none }
  }

  expect find_loops(standing_skeleton(), trace, Request { ..usual, max_gap: 4 }) fails :too_still
}

test "a walk whose joints are traced by turns still loops, if some are traced together" {
  var rng = random.new(1)
  (figure, whole) = horse.perform(1)
  var trace = copy whole
  turns = each(2, 4)
  for edit track in trace.tracks {
    turn = rng.below(turns)
    for frame in 0..track.size {
      if frame % turns != turn { track[frame] = none }
    }
  }

  request = Request { ..usual, shortest: 24, longest: 28, max_gap: 8, runners_up: 0 }
  best = cuts_of(trace, request, figure)[0]
  expect best.start >= 60 and best.end() <= 310
}
