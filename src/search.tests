import random
import vectors { vec2 }
import ./figures { arm, arm_skeleton, misplace, motion_of, record, slip, waving }
import ./recording { Point, Recording }

const usual = Limits { shortest: 8, longest: 30, stillness: 2.0, smoothing: 1 }

fn rank_arm(motion: Motion, limits: Limits, runners_up: Int) -> List<Candidate> {
  subject = Subject(arm_skeleton(), motion)
  rank(subject, limits, shortlist(subject, limits), runners_up)
}

fn score(trace: Recording, cut: Cut) -> F64 {
  motion = motion_of(trace)
  score_of(motion, cut, motion.movement(cut))
}

test "it finds the period, and ties go to the shorter and then the earlier cut" {
  period = each(8, 13, 30)
  motion = motion_of(record(70, frame => waving(frame, F64(period), speed: 9.0)))
  expect rank_arm(motion, usual, 0).map(found => found.cut) == [Cut { start: 1, length: period }]
}

test "a period between two whole frames gives the nearer one, or else a better multiple" {
  motion = motion_of(record(70, frame => waving(frame, 12.4)))
  expect rank_arm(motion, Limits { ..usual, longest: 20 }, 0)[0].cut.length == 12
  expect rank_arm(motion, usual, 0)[0].cut.length == 25
}

test "a pose that's passed in both directions isn't mistaken for a repeat" {
  // Both bones swing together, so each pose comes twice in a period of 21.6 frames.
  motion = motion_of(record(70, frame => {
    angle = (F64(frame) * 0.29).sin()
    arm(Point.zero(), angle, angle)
  }))

  expect rank_arm(motion, usual, 0)[0].cut.length == 22
}

test "a cut's score is its pose and four frames of its velocity, as a share of its movement" {
  // The figure speeds up by 0.5 a frame in each cycle, and its hand moves 3 further out.
  trace = record(40, frame => {
    cycles = F64(frame) / 20.0
    var whole = waving(frame, 20.0).map(point => point + vec2(0.0, 5.0 * cycles * cycles))
    whole[2].x += 3.0 * cycles
    whole
  })

  // Less the travel, the three joints are then out by 1, 1 and 2.
  cut = Cut { start: 7, length: 20 }
  mismatch = motion_of(trace).mismatch(cut)
  expect mismatch.pose.is_near(2.0.sqrt(), 1e-9) and mismatch.velocity.is_near(0.5, 1e-9)
  expect score(trace, cut).is_near(6.0.sqrt() / motion_of(trace).movement(cut), 1e-6)
}

test "the runners-up are in order, and aren't near copies of each other" {
  // The wave gets steadily faster.
  motion = motion_of(record(90, frame => waving(frame, 30.0 - F64(frame) / 10.0)))
  ranked = rank_arm(motion, usual, 4)
  expect ranked.size == 5
  for place, later in ranked {
    for earlier in ranked[..place] {
      expect earlier.score <= later.score and not are_alike(earlier.cut, later.cut)
    }
  }
}

test "a hand that slips to where it was a cycle before doesn't improve the cut" {
  // The cut is a frame short of the period, so its end lags behind its start.
  trace = record(40, frame => waving(frame, 25.0))
  cut = Cut { start: 7, length: 24 }
  frame = each(cut.end() - 3..cut.end() + 3)
  slipped = misplace(trace, frame, 2, waving(frame - cut.length, 25.0)[2])
  expect score(slipped, cut) > 0.95 * score(trace, cut)
}

test "a lucky slip doesn't improve a cut that starts as early as it can" {
  trace = record(40, frame => waving(frame, 25.0))
  cut = Cut { start: 1, length: 24 }
  frame = each(24, 25)
  slipped = misplace(trace, frame, 2, waving(frame - cut.length, 25.0)[2])
  expect score(slipped, cut) > 0.95 * score(trace, cut)
}

test "a slip that's clear of the seam leaves the mismatch as it was" {
  trace = record(40, frame => waving(frame, 25.0))
  cut = Cut { start: 7, length: 24 }
  slipped = misplace(trace, each(2, 3, 10, 11, 26, 27, 34, 35), 2, vec2(900.0, 0.0))
  expect score(slipped, cut).is_near(score(trace, cut), 0.01 * score(trace, cut))
}

test "no slip makes a cut look noticeably more repeatable" (seed: u32) {
  var rng = random.new(seed)
  length = rng.between(12, 30)
  period = F64(length) + 2.0 * rng.float() - 1.0
  phase = rng.below(length)
  trace = record(length + 14, frame => waving(phase + frame, period, speed: 5.0))
  cut = Cut { start: 7, length }
  least = 0.9 * score(trace, cut)
  for frame in 2..length + 12 {
    expect score(slip(trace, frame, edit rng), cut) >= least

    // The luckiest slips are toward the pose at the cut's other end.
    other = if frame < cut.end() - length / 2 { frame + length } else { frame - length }
    share = 3.0 * rng.float()
    var lucky = copy trace
    for joint, point in waving(phase + frame, period, speed: 5.0) {
      target = waving(phase + other, period)[joint] + vec2(5.0 * F64(phase + frame), 0.0)
      lucky = misplace(lucky, frame, joint, point.mix(target, share))
    }

    expect score(lucky, cut) >= least
  }
}

test are_alike {
  Cut { start: 0, length: 10 }, Cut { start: 4, length: 10 }  => true
  Cut { start: 0, length: 10 }, Cut { start: 5, length: 10 }  => false
  Cut { start: 0, length: 20 }, Cut { start: 5, length: 10 }  => false
  Cut { start: 0, length: 10 }, Cut { start: 50, length: 10 } => false
}

test "frozen cuts are passed over wherever they fall in a batch, and no others are" (seed: u32) {
  var rng = random.new(seed)
  (first, count) = (rng.below(60), rng.between(10, 60))

  // While it doesn't wave, the forearm points at the camera, and that repeats exactly.
  motion = motion_of(record(100, frame => {
    if not (first <= frame < first + count) { return waving(frame, 12.4) }
    var whole = waving(first, 12.4)
    whole[2] = whole[1].mix(whole[2], 0.6 + 0.4 * (F64(frame % 10) * 0.628).cos())
    whole
  }))

  // The plain way measures every cut in full.
  subject = Subject(arm_skeleton(), motion)
  limits = Limits { ..usual, longest: 14 }
  var pool = tracked_cuts(motion, limits)
    .filter(cut => subject.held.movement(cut) > limits.stillness)
    .filter(cut => subject.earliest_jump(cut) is none)
    .filter(cut => not timing.stalls_at_seam(arm_skeleton(), motion, cut, limits.smoothing))
    .filter_map(cut => assess(motion, limits, cut))
  var expected = List<Cut>()
  while pool.min_by(found => found.score) is some(best) {
    expected.push(best.cut)
    pool.retain(found => not are_alike(found.cut, best.cut))
  }

  expect rank_arm(motion, limits, 999).map(found => found.cut) == expected
}
