import random
import vectors { vec2 }
import ./figures {
  arm, arm_skeleton, misplace, motion_of, movement_of, record, shake, slip, spoil_around, waving,
}
import ./pose
import ./puppets
import ./recording { Point, Recording }

const usual = Limits { scope: :lengths(8, 30), stillness: 2.0, smoothing: 1 }

fn rank_arm(motion: Motion, limits: Limits, runners_up: Int) -> List<Candidate> {
  subject = Subject(arm_skeleton(), motion)
  rank(subject, limits, shortlist(subject, limits), runners_up)
}

fn score(trace: Recording, cut: Cut) -> F64 {
  motion = motion_of(trace)
  score_of(motion, cut, movement_of(motion, cut))
}

test "it finds the period, and ties go to the shorter and then the earlier cut" {
  period = each(8, 13, 30)
  motion = motion_of(record(70, frame => waving(frame, F64(period), speed: 9.0)))
  expect rank_arm(motion, usual, 0).map(found => found.cut) == [Cut { start: 1, length: period }]
}

test "a period between two whole frames gives the nearer one, or else a better multiple" {
  motion = motion_of(record(70, frame => waving(frame, 12.4)))
  expect rank_arm(motion, Limits { ..usual, scope: :lengths(8, 20) }, 0)[0].cut.length == 12
  expect rank_arm(motion, usual, 0)[0].cut.length == 25
}

test "a pose that's passed in both directions isn't mistaken for a repeat" {
  // Both bones swing together, so each pose comes twice in a period of 21.6 frames.
  motion = motion_of(record(70, frame => {
    angle = (F64(frame) * 0.29).sin()
    arm(Point.zero(), angle, angle)
  }))

  expect rank_arm(motion, usual, 0)[0].cut.length == 22
}

test "a cut's score is its pose and four frames of its velocity, as a share of its movement" {
  // The figure speeds up by 0.5 a frame in each cycle, and its hand moves 3 further out.
  trace = record(40, frame => {
    cycles = F64(frame) / 20.0
    var whole = waving(frame, 20.0).map(point => point + vec2(0.0, 5.0 * cycles * cycles))
    whole[2].x += 3.0 * cycles
    whole
  })

  // Less the travel, the three joints are then out by 1, 1 and 2.
  cut = Cut { start: 7, length: 20 }
  mismatch = Mismatch.of(motion_of(trace), cut)
  expect mismatch.pose.is_near(2.0.sqrt(), 1e-9) and mismatch.velocity.is_near(0.5, 1e-9)
  expect score(trace, cut).is_near(6.0.sqrt() / movement_of(motion_of(trace), cut), 1e-6)
}

test "the runners-up are in order, and aren't near copies of each other" {
  // The wave gets steadily faster.
  motion = motion_of(record(90, frame => waving(frame, 30.0 - F64(frame) / 10.0)))
  ranked = rank_arm(motion, usual, 4)
  expect ranked.size == 5
  for place, later in ranked {
    for earlier in ranked[..place] {
      expect earlier.score <= later.score and not are_alike(earlier.cut, later.cut)
    }
  }
}

test "a hand that slips to where it was a cycle before doesn't improve the cut" {
  // The cut is a frame short of the period, so its end lags behind its start.
  trace = record(40, frame => waving(frame, 25.0))
  cut = Cut { start: 7, length: 24 }
  frame = each(cut.end() - 3..cut.end() + 3)
  slipped = misplace(trace, frame, 2, waving(frame - cut.length, 25.0)[2])
  expect score(slipped, cut) > 0.95 * score(trace, cut)
}

test "a lucky slip doesn't improve a cut that starts as early as it can" {
  trace = record(40, frame => waving(frame, 25.0))
  cut = Cut { start: 1, length: 24 }
  frame = each(24, 25)
  slipped = misplace(trace, frame, 2, waving(frame - cut.length, 25.0)[2])
  expect score(slipped, cut) > 0.95 * score(trace, cut)
}

test "a slip that's clear of the seam leaves the mismatch as it was" {
  trace = record(40, frame => waving(frame, 25.0))
  cut = Cut { start: 7, length: 24 }
  slipped = misplace(trace, each(2, 3, 10, 11, 26, 27, 34, 35), 2, vec2(900.0, 0.0))
  expect score(slipped, cut).is_near(score(trace, cut), 0.01 * score(trace, cut))
}

test "no slip makes a cut look noticeably more repeatable" (seed: u32) {
  var rng = random.new(seed)
  length = rng.between(12, 30)
  period = F64(length) + 2.0 * rng.float() - 1.0
  phase = rng.below(length)
  trace = record(length + 14, frame => waving(phase + frame, period, speed: 5.0))
  cut = Cut { start: 7, length }
  least = 0.9 * score(trace, cut)
  for frame in 2..length + 12 {
    expect score(slip(trace, frame, edit rng), cut) >= least

    // The luckiest slips are toward the pose at the cut's other end.
    other = if frame < cut.end() - length / 2 { frame + length } else { frame - length }
    share = 3.0 * rng.float()
    var lucky = copy trace
    for joint, point in waving(phase + frame, period, speed: 5.0) {
      target = waving(phase + other, period)[joint] + vec2(5.0 * F64(phase + frame), 0.0)
      lucky = misplace(lucky, frame, joint, point.mix(target, share))
    }

    expect score(lucky, cut) >= least
  }
}

test are_alike {
  Cut { start: 0, length: 10 }, Cut { start: 4, length: 10 }  => true
  Cut { start: 0, length: 10 }, Cut { start: 5, length: 10 }  => false
  Cut { start: 0, length: 20 }, Cut { start: 5, length: 10 }  => false
  Cut { start: 0, length: 10 }, Cut { start: 50, length: 10 } => false
}

test "frozen cuts are passed over wherever they fall in a batch, and no others are" (seed: u32) {
  var rng = random.new(seed)
  (first, count) = (rng.below(60), rng.between(10, 60))

  // While it doesn't wave, the forearm points at the camera, and that repeats exactly.
  motion = motion_of(record(100, frame => {
    if not (first <= frame < first + count) { return waving(frame, 12.4) }
    var whole = waving(first, 12.4)
    whole[2] = whole[1].mix(whole[2], 0.6 + 0.4 * (F64(frame % 10) * 0.628).cos())
    whole
  }))

  // The plain way measures every cut in full.
  subject = Subject(arm_skeleton(), motion)
  limits = Limits { ..usual, scope: :lengths(8, 14) }
  var pool = tracked_cuts(motion, limits)
    .filter(cut => subject.movement.mended.held.movement(cut) > limits.stillness)
    .filter(cut => subject.earliest_jump(cut) is none)
    .filter(cut => not doubling.is_doubled(arm_skeleton(), motion, cut, limits.smoothing))
    .filter_map(cut => assess(subject, limits, cut))
  var expected = List<Cut>()
  while pool.min_by(found => found.score) is some(best) {
    expected.push(best.cut)
    pool.retain(found => not are_alike(found.cut, best.cut))
  }

  expect rank_arm(motion, limits, 999).map(found => found.cut) == expected
}

// How a cycle is timed. Held poses and sharp turns are as rough as a mistake, but they repeat.
type Timing = smooth | on_twos | bouncing

fn Timing.cycles(self, frame: Int, period: Int) -> F64 {
  match self {
    :smooth => F64(frame) / F64(period)
    :on_twos => F64(frame - frame % 2) / F64(period)
    :bouncing => (F64(frame % period) / F64(period) - 0.5).abs()
  }
}

test "an exact cycle scores 0, whatever lasting mistakes are three frames clear of it" (
  kind: Timing,
  seed: u32,
) {
  var rng = random.new(seed)
  puppet = puppets.draw(edit rng)
  cut = Cut { start: rng.between(1, 12), length: 2 * rng.between(3, 15) }
  phase = rng.below(cut.length)
  clean = record(cut.end() + rng.between(1, 12), frame => {
    puppet.pose(kind.cycles(phase + frame, cut.length), root: vec2(5.0 * F64(frame), 0.0))
  })

  expect score(spoil_around(clean, cut, edit rng), cut) == 0.0
}

// A walk with room for mistakes around a cut that's up to a frame off its period.
fn draw_walk(jitter: F64, edit rng: random.Rng) -> (Recording, Cut) {
  cut = Cut { start: 9, length: rng.between(12, 30) }
  period = F64(cut.length) + puppets.between(-1.0, 1.0, edit rng)
  walk = puppets.draw(edit rng).walk(cut.end() + 9, period, edit rng)
  (shake(walk, jitter, edit rng), cut)
}

// The walk with a slip near the seam that hides some of the cut's difference in pose or velocity.
fn with_lucky_slip(walk: Recording, cut: Cut, edit rng: random.Rng) -> Recording {
  motion = motion_of(walk)
  changes = List.filled_by(6, at => {
    pose.difference(motion.pose(cut.start + at - 3), motion.pose(cut.end() + at - 3))
  })

  at = rng.below(6)
  hidden = if rng.chance(0.5) {
    pose.centered(changes[at])
  } else if at < 3 {
    pose.difference(changes[4], changes[1])
  } else {
    pose.difference(changes[1], changes[4])
  }

  (frame, sign) = if rng.chance(0.5) {
    (cut.start + at - 3, 1.0)
  } else {
    (cut.end() + at - 3, -1.0)
  }

  share = 3.0 * rng.float()
  var lucky = copy walk
  for joint, point in motion.pose(frame) {
    lucky = misplace(lucky, frame, joint, point + hidden[joint] * (sign * share))
  }

  lucky
}

// How the cut's Pose and Velocity differ between two traces, as a share of its Mismatch in the
// first.
fn shift_in_figures(clean: Recording, spoiled: Recording, cut: Cut) -> F64 {
  (before, after) = (Mismatch.of(motion_of(clean), cut), Mismatch.of(motion_of(spoiled), cut))
  (after.pose - before.pose).hypot(velocity_frames * (after.velocity - before.velocity))
    / before.pose.hypot(velocity_frames * before.velocity)
}

test "a lasting mistake that's three frames clear leaves any walk's figures about as they were" (
  seed: u32,
) {
  var rng = random.new(seed)
  (walk, cut) = draw_walk(each(0.0, 0.3, 1.0), edit rng)
  spoiled = spoil_around(walk, cut, edit rng)
  expect shift_in_figures(walk, spoiled, cut) < 0.6
  expect score(spoiled, cut).is_near(score(walk, cut), 0.6 * score(walk, cut))
}

// How many of 400 walks have their cut's score changed by a factor that `is_off`.
fn count_off(
  jitter: F64,
  change: fn(Recording, Cut, edit random.Rng) -> Recording,
  is_off: fn(F64) -> Bool,
) -> Int {
  List.filled_by(400, seed => seed).count(seed => {
    var rng = random.new(seed)
    (walk, cut) = draw_walk(jitter, edit rng)
    is_off(score(change(walk, cut, edit rng), cut) / score(walk, cut))
  })
}

test "such a mistake leaves nearly every walk's score within a tenth" {
  expect count_off(each(0.0, 1.0), spoil_around, ratio => not ratio.is_near(1.0, 0.1)) <= 8
}

fn lucky_and_spoiled(walk: Recording, cut: Cut, edit rng: random.Rng) -> Recording {
  spoil_around(with_lucky_slip(walk, cut, edit rng), cut, edit rng)
}

test "such a mistake hardly ever lets even a lucky slip improve a cut" {
  expect count_off(0.0, lucky_and_spoiled, ratio => ratio < 0.9) <= 12
  expect count_off(0.0, lucky_and_spoiled, ratio => ratio < 0.7) <= 1
}
