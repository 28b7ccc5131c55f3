// Slips aren't movement, so a still figure stays too still to loop, whatever slips it has.
import random
import vectors { vec2 }
import ./figures { arm, arm_skeleton, hide_hand, misplace, record, shake, slip, swap_joints }
import ./horse
import ./motion { Cut }
import ./puppets
import ./recording { Recording }
import ./statues { Gaps, Travel, standing, standing_skeleton }
import ./study { Request, cuts_of, find_loops, usual }

// A rigid arm with slips as close together as they can come.
fn slipping_statue(seed: Int, jitter: F64, hop: F64) -> Recording {
  var rng = random.new(seed)
  var trace = record(30, frame => {
    arm(vec2(F64(frame), F64(frame).sin().abs()) * hop, 0.2, 1.0)
      .map(point => point + vec2(rng.normal(), rng.normal()) * jitter)
  })

  var frame = rng.below(4)
  while frame < 30 {
    trace = slip(trace, frame, edit rng)
    frame += rng.between(3, 5)
  }

  trace
}

test "a rigid figure is too still, however it travels and whatever slips it has" (seed: u32) {
  jitter = each(0.0, 1.0)
  trace = slipping_statue(seed, jitter, hop: each(0.0, 30.0))

  // With no jitter, even the least movement would have to be the slips'.
  min_movement = if jitter == 0.0 { 1e-6 } else { 2.0 }
  expect find_loops(arm_skeleton(), trace, Request { ..usual, min_movement }) fails :too_still
}

test "a slip of three or four times the jitter isn't excused by the shaky frames around it" {
  seed = each(1809781188, 2824691063)
  expect find_loops(
    arm_skeleton(),
    slipping_statue(seed, jitter: 1.0, hop: 0.0),
    usual,
  ) fails :too_still
}

test "a statue that a burst of jitter takes just past the minimum is still too still" {
  expect find_loops(
    arm_skeleton(),
    slipping_statue(2265565064, jitter: 1.0, hop: 0.0),
    usual,
  ) fails :too_still
}

test "a slip isn't movement even if a gap is filled from it" (seed: u32) {
  var rng = random.new(seed)
  gap_end = 10 + rng.between(1, 4)
  sliding = record(24, frame => arm(vec2(9.0 * F64(frame), 0.0), 0.2, 1.0))
  patchy = hide_hand(sliding, frame => 10 <= frame < gap_end)
  trace = slip(patchy, rng.between(7, gap_end + 2), edit rng)
  expect find_loops(arm_skeleton(), trace, Request {
    ..usual,
    max_gap: 4,
    min_movement: 1e-6,
  }) fails :too_still
}

test "two slips don't hide each other across a missing point" (seed: u32) {
  var rng = random.new(seed)
  sliding = record(24, frame => arm(vec2(9.0 * F64(frame), 0.0), 0.2, 1.0))
  var trace = hide_hand(sliding, frame => frame == 12)
  for frame in each(0..3)..24 by 3 { trace = slip(trace, frame, edit rng) }
  expect find_loops(arm_skeleton(), trace, usual) fails :too_still
}

test "joints that swap in every third frame aren't movement, with the neck missing around one" {
  var trace = record(36, _ => copy standing)
  trace.tracks[1][16] = none
  trace.tracks[1][18] = none
  other = each(0, 2, 3, 7)
  for frame in each(2..5)..34 by 3 { trace = swap_joints(trace, frame, 1, other) }
  expect find_loops(standing_skeleton(), trace, Request {
    ..usual,
    min_movement: 1e-6,
  }) fails :too_still
}

// The figure with slips or swapped joints as close together as they can come. Two slips always have
// a good point of each joint between them, or they'd be one mistake that lasts.
fn with_slips(patchy: Recording, edit rng: random.Rng) -> Recording {
  joints = List.filled_by(patchy.tracks.size, joint => joint)
  var trace = copy patchy, previous = -1, frame = rng.between(2, 4)
  while frame < trace.frame_count - 2 {
    if patchy.tracks.all(track => track[previous + 1..frame].any(point => point is not none)) {
      pair = rng.sample(joints, 2)
      trace = if rng.chance(0.4) {
        swap_joints(trace, frame, pair[0], pair[1])
      } else {
        slip(trace, frame, edit rng)
      }

      previous = frame
    }

    frame += if rng.chance(0.7) { 3 } else { 4 }
  }

  trace
}

fn expect_patchy_statue_is_still(seed: Int, missing: Gaps) {
  var rng = random.new(seed)
  puppet = puppets.draw(edit rng)
  speed = if rng.chance(0.5) { 0.0 } else { 6.0 }
  statue = record(36, frame => puppet.pose(0.0, root: vec2(speed * F64(frame), 0.0)))
  patchy = missing.cut_into(shake(statue, 0.6 * rng.float(), edit rng), edit rng)
  trace = with_slips(patchy, edit rng)
  expect find_loops(puppet.skeleton(), trace, Request {
    ..usual,
    scope: :lengths(12, 16),
    max_gap: 16,
  }) fails :too_still
}

test "any still figure is too still, with many slips and several missing points" (seed: u32) {
  expect_patchy_statue_is_still(seed, each(Gaps.all))
}

test "two like slips don't excuse each other, with one good point between them and gaps all round" {
  expect_patchy_statue_is_still(1771102002, :in_one_joint)
}

// What happens to an arm in one frame. It's good, its hand is missing, or its hand or elbow slips.
table Mark | letter: Str {
  good     | "o"
  missing  | "."
  hand     | "H"
  elbow    | "E"
}

// Slips are at least three frames apart, and the hand is seen in its place between two of its own.
fn can_follow(marks: [Mark], next: Mark) -> Bool {
  if next is :good | :missing { return true }
  marks.last_items(2).all(mark => mark is :good | :missing)
    and not (next is :hand and marks.last_where(mark => mark is not :missing) is some(:hand))
}

fn every_pattern(length: Int) -> List<List<Mark>> {
  var patterns: List<List<Mark>> = [[]]
  for _ in 0..length {
    patterns = patterns.flat_map(marks => {
      Mark.all.filter(next => can_follow(marks, next)).map(next => marks + [next])
    })
  }

  patterns
}

test "no pattern of slips and missing points in eight frames makes an arm move" {
  set_time_limit(120s)
  statue = record(16, _ => arm(Point.zero(), 0.2, 1.0))
  request = Request { ..usual, scope: :lengths(14, 16), max_gap: 8, min_movement: 1e-6 }
  var moving = List<Text>()
  for marks in every_pattern(8) {
    var trace = copy statue
    for at, mark in marks {
      match mark {
        :good => {}
        :missing => trace.tracks[2][4 + at] = none
        :hand => trace.tracks[2][4 + at] = vec2(150.0, -40.0)
        :elbow => trace.tracks[1][4 + at] = vec2(20.0, 60.0)
      }
    }

    is_still = find_loops(arm_skeleton(), trace, request).ranked.is_empty() catch reason {
      reason is :too_still
    }

    if not is_still { moving.push(marks.map(mark => "{mark.letter}").join("")) }
  }

  expect moving == []
}

test "a slip of the whole figure isn't movement, even if a gap is filled from it" {
  slipped = each(8, 9, 13, 14)
  trace = record(24, frame => {
    arm(vec2(9.0 * F64(frame), if frame == slipped { 700.0 } else { 0.0 }), 0.2, 1.0)
  })

  patchy = hide_hand(trace, frame => frame is 10..=12)
  expect find_loops(arm_skeleton(), patchy, Request {
    ..usual,
    max_gap: 4,
    min_movement: 1e-6,
  }) fails :too_still
}

test "a frame that has a filled point isn't blamed for the slip beside it" {
  sliding = record(24, frame => arm(vec2(9.0 * F64(frame), 0.0), 0.2, 1.0))
  gap_end = each(11..=14)
  var trace = hide_hand(sliding, frame => 10 <= frame < gap_end)
  slipped = each(9, gap_end)
  for joint in 0..3 { trace = misplace(trace, slipped, joint, vec2(900.0, 900.0)) }
  expect find_loops(arm_skeleton(), trace, Request {
    ..usual,
    max_gap: 4,
    min_movement: 1e-6,
  }) fails :too_still
}

// With fewer joints, a slip and a missing point can leave no majority to follow.
test "a hop or a shake doesn't excuse a slip that's beside a gap" (travel: Travel, seed: u32) {
  var rng = random.new(seed)
  path = travel.path(40, edit rng)
  var trace = record(40, frame => standing.map(point => point + path[frame]))
  for frame in [12, 26] {
    joint = rng.below(standing.size)
    astray = vec2(rng.normal(), rng.normal()) * 40.0
    trace = misplace(trace, frame, joint, standing[joint] + path[frame] + astray)
    (hidden, first) = (rng.below(standing.size), frame + rng.between(-4, 2))
    for at in first..first + rng.between(1, 4) { trace.tracks[hidden][at] = none }
  }

  expect find_loops(standing_skeleton(), trace, Request { ..usual, max_gap: 4 }) fails :too_still
}

test "a misplaced toe doesn't change the horse's loop, whether it's standing or trotting" {
  (figure, trace) = horse.perform(1)
  toe = figure.joints.find("front_left_toe") else panic("the horse has toes")
  slipped = misplace(trace, each(20, 160), toe, Point.zero())
  request = study.request_of(12, 48, runners_up: 0)
  expect cuts_of(slipped, request, figure) == [Cut { start: 190, length: 27 }]
}
