import math { tau }
import random
import vectors { vec2 }
import ./figures { arm, arm_skeleton, motion_of, movement_of, record }
import ./puppets

fn held_movement(figure: Skeleton, motion: Motion, cut: Cut) -> F64 {
  Rigid(figure, motion, motion.mended).movement(cut)
}

// No bone goes under half its length, where its turns would count for less.
test "it's the movement of the same poses, rebuilt with each bone at its median length" (
  seed: u32,
) {
  var rng = random.new(seed)
  puppet = puppets.draw(edit rng)
  figure = puppet.skeleton()
  dips = puppet.draw_dips(0.5, edit rng)
  (period, lean) = (puppets.between(20.0, 40.0, edit rng), puppets.between(-1.0, 1.0, edit rng))
  poses = List.filled_by(50, frame => {
    cycles = F64(frame) / period
    puppet.foreshorten(puppet.pose(cycles, lean * cycles, vec2(70.0, 0.0) * cycles), dips, cycles)
  })

  cut = Cut { start: rng.between(3, 9), length: rng.between(3, 38) }
  lengths = figure.bones.map(bone => {
    pose.median(poses[cut.start..cut.end()].map(whole => span_of(bone, whole).length()))
  })

  rebuilt = record(poses.size, frame => {
    var joints: List<Point> = [Point.zero()]
    for at, bone in figure.bones {
      joints.push(
        joints[bone.parent] + span_of(bone, poses[frame]).normalize_or_zero() * lengths[at]
      )
    }

    joints
  })

  held = held_movement(figure, motion_of(record(poses.size, frame => poses[frame])), cut)
  expect held.is_near(movement_of(motion_of(rebuilt), cut), 1e-9)
}

// An arm whose forearm has this length and angle.
fn reaching(length: F64, angle: F64) -> List<Point> {
  var whole = arm(Point.zero(), 0.0, 0.0)
  whole[2] = whole[1] + vec2(angle.cos(), angle.sin()) * length
  whole
}

test "a bone that shrinks to nothing and back doesn't move, whichever way it points" {
  angle = each(0.0, 1.0, 3.0)
  trace =
    record(30, frame => reaching(max(40.0 * (tau * F64(frame) / 12.0).cos() + 10.0, 0.0), angle))
  cut = Cut { start: each(1..13), length: 12 }
  expect held_movement(arm_skeleton(), motion_of(trace), cut) < 1e-9
}

test "a bone is held at its length in the cut, and not in the rest of the trace" {
  (in_cut, elsewhere) = each((4.0, 40.0), (40.0, 4.0))
  motion = motion_of(record(80, frame => {
    reaching(if frame < 20 { in_cut } else { elsewhere }, (tau * F64(frame) / 12.0).sin())
  }))

  cut = Cut { start: 1, length: 12 }
  expect held_movement(arm_skeleton(), motion, cut).is_near(movement_of(motion, cut), 1e-9)
}

test "a bone's turns count in full down to half its length, and for a quarter at half of that" {
  // The forearm is 40 long and still, and then shorter as it waves.
  amounts = [40.0, 20.0, 10.0].map(traced => {
    motion = motion_of(record(40, frame => {
      angle = if 12 <= frame < 20 { 0.5 * (tau * F64(frame) / 8.0).sin() } else { 0.0 }
      reaching(if 10 <= frame < 22 { traced } else { 40.0 }, angle)
    }))

    held_movement(arm_skeleton(), motion, Cut { start: 2, length: 36 })
  })

  (whole, half, quarter) = (amounts[0], amounts[1], amounts[2])
  expect half.is_near(whole, 1e-9) and quarter.is_near(whole / 4.0, 0.02 * whole)
}
