// The search puts no seam in a pause, however the pause is traced.
import math { tau }
import random
import ./figures { arm, arm_skeleton, record, shake, slip, waving }
import ./puppets
import ./recording { Point, Recording }
import ./repair { largest, make_loop, steps }
import ./search { Candidate }
import ./study

// Motions that have the same pose in two frames running.
type Pausing = drawn_on_twos | turning_between_frames | resting_between_waves

fn pausing_pose(kind: Pausing, frame: Int) -> Pose {
  match kind {
    :drawn_on_twos => waving(frame / 2 * 2, 16.0)
    :turning_between_frames => arm(Point.zero(), (tau * (F64(frame) - 0.5) / 16.0).cos(), 0.0)
    :resting_between_waves => waving(max(frame % 16, 6), 10.0)
  }
}

test "no seam is put in a pause, where the first pose would show twice" {
  kind = each(Pausing.all)
  request = study.request_of(8, 20, runners_up: 99)
  found = study.find_loops(arm_skeleton(), record(50, frame => pausing_pose(kind, frame)), request)
  expect found.ranked[0].cut.length == 16
  for candidate in found.ranked {
    cycle = make_loop(arm_skeleton(), found.motion, candidate.cut, smoothing: 0).repaired
    expect steps(cycle)[0] > 0.03 * largest(steps(cycle))
  }
}

// Expects a loop of about one cycle, and that no listed seam is where the figure really was still.
// `times` says how far through its motion the figure is in each frame.
fn expect_seams_move(figure: Skeleton, trace: Recording, times: [F64], cycle: Int) {
  request = study.request_of(cycle - 2, cycle + 2, runners_up: 9)
  found = study.find_loops(figure, trace, request)
  for Candidate { cut, .. } in found.ranked {
    expect times[cut.start - 1] < times[cut.start] or times[cut.end() - 1] < times[cut.end()]
    moves = steps(make_loop(figure, found.motion, cut, smoothing: 1).repaired)
    expect moves[0] > 0.05 * moves.sum() / F64(moves.size)
  }
}

test "jitter doesn't get a seam put in the rest between two waves of an arm" (seed: u32) {
  var rng = random.new(seed)
  frames = List.filled_by(100, frame => frame / 30 * 20 + min(frame % 30, 20))
  trace = shake(record(100, frame => waving(frames[frame], 20.0)), each(0.3, 1.0), edit rng)
  expect_seams_move(arm_skeleton(), trace, frames.map(frame => F64(frame)), cycle: 30)
}

test "jitter doesn't get a seam put in a rest in a loop of many waves" (seed: u32) {
  var rng = random.new(seed)
  frames = List.filled_by(280, frame => frame / 30 * 20 + min(frame % 30, 20))
  trace = shake(record(280, frame => waving(frames[frame], 20.0)), 0.6, edit rng)
  expect_seams_move(arm_skeleton(), trace, frames.map(frame => F64(frame)), cycle: 240)
}

// No two waves are quite alike, so the ends of a cut would match best in a rest.
fn uneven_times(frame_count: Size, wave: Int, rest: Int, edit rng: random.Rng) -> List<F64> {
  phase = rng.float()
  waver = 0.04 * rng.float()
  List.filled_by(frame_count, frame => {
    waves = F64(frame / (wave + rest)) + F64(min(frame % (wave + rest), wave)) / F64(wave)
    phase + waves + waver * (1.5 * tau * waves).sin()
  })
}

test "no figure gets a seam in a rest, with or without jitter" (seed: u32) {
  var rng = random.new(seed)
  puppet = puppets.draw(edit rng)
  (wave, rest) = (rng.between(12, 30), rng.between(3, 20))
  times = uneven_times(2 * (wave + rest) + 8, wave, rest, edit rng)
  trace = shake(record(times.size, frame => puppet.pose(times[frame])), each(0.0, 0.3), edit rng)
  expect_seams_move(puppet.skeleton(), trace, times, cycle: wave + rest)
}

test "a point that's filled in at the edge of a rest doesn't pass for a step" (seed: u32) {
  var rng = random.new(seed)
  puppet = puppets.draw(edit rng)
  times = uneven_times(68, wave: 20, rest: 10, edit rng)
  var trace = record(times.size, frame => puppet.pose(times[frame]))
  trace.tracks[rng.below(trace.tracks.size)][each(20, 21, 29, 30) + each(0, 30)] = none
  expect_seams_move(puppet.skeleton(), trace, times, cycle: 30)
}

test "a seam isn't put where the only step is drift, which the repair takes away" {
  // Between its waves the hand only sinks, and by so much that it looks like a step.
  trace = record(20, frame => {
    var whole = waving(max((frame + 1) % 16, 6), 10.0)
    whole[2].y += 12.0 * F64(frame)
    whole
  })

  request = study.request_of(16, 16, runners_up: 0)
  expect study.find_loops(arm_skeleton(), trace, request) fails :doubled
}

test "a turn in the middle of a busy wave doesn't get the seam" {
  var rng = random.new(2547507116)
  puppet = puppets.draw(edit rng)
  times = uneven_times(68, wave: 20, rest: 10, edit rng)
  var trace = record(times.size, frame => puppet.pose(times[frame]))
  trace.tracks[rng.below(trace.tracks.size)][20] = none
  expect_seams_move(puppet.skeleton(), trace, times, cycle: 30)
}

test "a shaky figure that's drawn on twos doesn't get a seam between a pair" (seed: u32) {
  var rng = random.new(seed)
  puppet = puppets.draw(edit rng)
  cycle = 2 * rng.between(6, 12)
  times = List.filled_by(2 * cycle + 8, frame => F64(frame / 2 * 2) / F64(cycle))
  trace = shake(record(times.size, frame => puppet.pose(times[frame])), 0.3, edit rng)
  expect_seams_move(puppet.skeleton(), trace, times, cycle)
}

test "a slow wave isn't taken for a pause, even if each step is smaller than the jitter" (
  seed: u32,
) {
  var rng = random.new(seed)
  trace = shake(
    record(130, frame => arm(Point.zero(), 0.15 * (tau * F64(frame) / 60.0).sin(), 0.0)),
    1.0,
    edit rng,
  )
  request = study.request_of(60, 60, runners_up: 0)
  expect study.find_loops(arm_skeleton(), trace, request) succeeds
}

test "a slip doesn't get a seam put in a pause" (seed: u32) {
  var rng = random.new(seed)
  request = study.request_of(16, 16, runners_up: 0)

  // Each of the three cuts starts and ends in a rest, and frame 17 is at the seam of two of them.
  trace = record(20, frame => waving(max((frame + 1) % 16, 6), 10.0))
  expect study.find_loops(arm_skeleton(), slip(trace, 17, edit rng), request) fails :doubled
}
