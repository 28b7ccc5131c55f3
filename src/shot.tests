import math { tau }
import random
import ./figures { motion_of, record, shake }
import ./motion { Cut }
import ./puppets
import ./rigid { span_of }
import ./timing

fn Shot.play(self, poses: [Pose]) -> List<Pose> {
  List.filled_by(@frame_count, frame => @pose(poses, frame))
}

test "a trace that repeats exactly is retraced, or if it's level, loses just its climb" (
  seed: u32,
) {
  var rng = random.new(seed)
  puppet = puppets.draw(edit rng)
  cut = Cut { start: rng.between(1, 9), length: rng.between(8, 30) }
  speed = vec2(puppets.between(-9.0, 9.0, edit rng), puppets.between(-2.0, 2.0, edit rng))
  trace = record(100, frame => {
    cycles = F64(frame) / F64(cut.length)
    puppet.pose(cycles, root: vec2(500.0, 4.0 * (tau * cycles).sin()) + speed * F64(frame))
  })

  motion = motion_of(trace)
  cycle = repair.make_loop(puppet.skeleton(), motion, cut, smoothing: 0)
  is_level = each(false, true)
  for frame, whole in Shot(cycle, 90, is_level).play(cycle.repaired) {
    climb = vec2(0.0, if is_level { speed.y * F64(frame) } else { 0.0 })
    expect pose.distance(pose.shifted(whole, climb), motion.pose(cut.start + frame)) < 1e-9
  }
}

test "each step of any shot is the loop's, with an even share of the travel" (seed: u32) {
  var rng = random.new(seed)
  puppet = puppets.draw(edit rng)
  figure = puppet.skeleton()
  motion = motion_of(shake(puppet.walk(30, 16.5, edit rng), 0.5, edit rng))
  cycle = repair.make_loop(figure, motion, Cut { start: 5, length: 16 }, smoothing: rng.below(3))
  count = rng.between(3, 40)
  poses = timing.retime(figure, cycle, count)
  shot = Shot(cycle, 100, is_level: rng.chance(0.5))
  played = shot.play(poses)

  // Neither retiming nor leveling moves the first frame, which is about where it was traced.
  expect played[0] == Shot(cycle, 1, is_level: false).pose(cycle.repaired, 0)
  expect (pose.center(played[0]) - pose.center(motion.pose(5))).length() < 3.0

  for frame in 1..100 {
    in_loop = pose.difference(poses[(frame - 1) % count], poses[frame % count])
    in_shot = pose.difference(played[frame - 1], played[frame])
    expect pose.distance(in_shot, pose.shifted(in_loop, shot.travel / F64(count))) < 1e-9
    if frame >= count {
      expect pose.distance(played[frame], pose.shifted(played[frame - count], shot.travel)) < 1e-9
    }

    for at, bone in figure.bones {
      expect span_of(bone, played[frame]).length().is_near(cycle.lengths[at], 1e-9)
    }
  }
}
