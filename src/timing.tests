import math { pi, tau }
import random
import vectors { vec2 }
import ./figures { arm, arm_skeleton, motion_of, record, shake, waving }
import ./puppets
import ./recording { Recording }

// The loop of all but the trace's first and last frames.
fn loop_of(figure: Skeleton, trace: Recording) -> Loop {
  cut = Cut { start: 1, length: trace.frame_count - 2 }
  repair.make_loop(figure, motion_of(trace), cut, smoothing: 0)
}

fn retimed_arm(trace: Recording, count: FrameCount) -> List<Pose> {
  retime(arm_skeleton(), loop_of(arm_skeleton(), trace), count)
}

fn upper_angle(whole: [Point], near: F64) -> F64 { unwound(angle_of(whole[1] - whole[0]), near) }

test "an even 12-frame swing, slowed to 48, stays within 1% of its sweep" {
  // The middle of pi has the bone swing through pointing left, where its angle wraps.
  (middle, reach, lag) = (each(0.0, 1.6, pi), each(0.05, 0.6, 2.5), each(0.0, 0.5, 0.8, 3.3))
  swing = List.filled_by(53, at => middle + reach * (tau * (F64(at) / 4.0 + lag) / 12.0).sin())
  trace = record(14, frame => arm(Point.zero(), swing[4 * frame], 1.0))
  for at, whole in retimed_arm(trace, 48) {
    expect upper_angle(whole, near: middle).is_near(swing[4 + at], 0.01 * 2.0 * reach)
  }
}

test "an arm that windmills keeps turning evenly, through the seam too" {
  (length, count, direction) = (each(3, 12), each(3, 7, 50), each(-1.0, 1.0))
  speed = direction * tau / F64(length)
  trace = record(length + 2, frame => arm(Point.zero(), speed * F64(frame), speed * F64(frame)))
  for at, whole in retimed_arm(trace, count) {
    expected = speed + direction * tau * F64(at) / F64(count)
    expect upper_angle(whole, near: expected).is_near(expected, 1e-9)
  }
}

test "a joint that's still stays still, wherever it is in the bones file" {
  figure = skeleton.parse(each("shoulder,elbow\nelbow,hand", "hand,elbow\nelbow,shoulder"))
  shoulder = figure.joints.find("shoulder") else panic("an arm has a shoulder")
  trace = record(10, frame => {
    if shoulder == 0 { waving(frame, 8.0) } else { waving(frame, 8.0).reversed() }
  })

  poses = retime(figure, loop_of(figure, trace), 30)
  for whole in poses {
    expect (whole[shoulder] - poses[0][shoulder]).length() < 1e-9
  }
}

test "any figure is shown as it truly was at that time, bounce and all" (seed: u32) {
  var rng = random.new(seed)
  puppet = puppets.draw(edit rng)
  (length, count) = (rng.between(24, 40), rng.between(3, 100))
  bounce = vec2(3.0, 8.0)
  trace = record(length + 2, frame => {
    cycles = F64(frame - 1) / F64(length)
    puppet.pose(cycles, root: bounce * (tau * cycles).sin())
  })

  poses = retime(puppet.skeleton(), loop_of(puppet.skeleton(), trace), count)
  offset = poses[0][0]
  expect poses.size == count
  for at, whole in poses {
    cycles = F64(at) / F64(count)
    truth = puppet.pose(cycles, root: offset + bounce * (tau * cycles).sin())
    expect pose.distance(whole, truth) < 0.2
  }
}

test "whatever was traced, retiming keeps each bone's length and each whole frame" (seed: u32) {
  var rng = random.new(seed)
  (length, count) = (rng.between(3, 12), rng.between(3, 40))

  // With so few places, joints often coincide.
  trace =
    record(length + 2, _ => List.filled_by(3, _ => vec2(F64(rng.below(3)), F64(rng.below(3)))))
  cycle = loop_of(arm_skeleton(), trace)
  for at, whole in retime(arm_skeleton(), cycle, count) {
    expect (whole[1] - whole[0]).length().is_near(cycle.lengths[0], 1e-9)
    expect (whole[2] - whole[1]).length().is_near(cycle.lengths[1], 1e-9)
    if at * length % count == 0 { expect whole == cycle.repaired[at * length / count] }
  }
}

// Slowed 100 times, a curve's jolts are some 10,000 times smaller, and a corner's only 100 times.
test "a slowed walk has no corner at any frame, or at the seam" (seed: u32) {
  var rng = random.new(seed)
  puppet = puppets.draw(edit rng)
  cycle = loop_of(puppet.skeleton(), shake(puppet.walk(14, 12.5, edit rng), 0.5, edit rng))
  roughest = repair.jolts(cycle.repaired).max_by(jolt => jolt) else panic("a loop has frames")
  expect repair.jolts(retime(puppet.skeleton(), cycle, 1200)).all(jolt => jolt < roughest / 1000.0)
}
