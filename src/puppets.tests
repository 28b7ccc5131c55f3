// Whole figures, whose bones and swings are drawn at random, for the other modules' tests.
import math { tau }
import random
import vectors { vec2 }
import ./figures
import ./pose { Bounds, Pose }
import ./recording { Point, Recording }
import ./skeleton { Skeleton }

// A bone that swings about `angle`, once or twice in each cycle. Angles are in radians.
data Limb { parent: Int, length: F64, angle: F64, swing: F64, beats: F64, lag: F64 }

// Limb i leads to joint i + 1. Every puppet is about 100 across.
pub type Puppet { limbs: List<Limb>, scale: F64 }

pub fn between(low: F64, high: F64, edit rng: random.Rng) -> F64 {
  low + (high - low) * rng.float()
}

pub fn draw(edit rng: random.Rng) -> Puppet {
  limbs = List.filled_by(rng.between(2, 11), at => Limb {
    parent: rng.between(max(at - 3, 0), at),
    length: between(1.0, 3.0, edit rng),
    angle: tau * rng.float(),
    swing: between(0.3, 0.9, edit rng),
    beats: if at > 1 and rng.chance(0.2) { 2.0 } else { 1.0 },
    lag: tau * rng.float(),
  })

  size = Bounds.around(Puppet { limbs, scale: 1.0 }.pose(0.0)).extent().max_abs_component()
  Puppet { limbs, scale: 100.0 / size }
}

pub fn Puppet.bones_csv(self) -> Text {
  List.filled_by(@limbs.size, at => "j{@limbs[at].parent},j{at + 1}\n").join("")
}

pub fn Puppet.skeleton(self) -> Skeleton {
  skeleton.parse(@bones_csv()) catch _ { panic("a puppet is a tree") }
}

// The pose after this many cycles. `lean` turns each bone, and its neighbors the other way.
pub fn Puppet.pose(self, cycles: F64, lean: F64 = 0.0, root: Point = Point.zero()) -> Pose {
  var joints: Pose = [root]
  for at, limb in @limbs {
    turn = if at % 2 == 0 { lean } else { -lean }
    angle = limb.angle + turn + limb.swing * (tau * limb.beats * cycles + limb.lag).sin()
    joints.push(joints[limb.parent] + vec2(angle.cos(), angle.sin()) * (limb.length * @scale))
  }

  joints
}

// A walk that never quite repeats. It travels and bounces, its tempo wavers, and it slowly leans.
pub fn Puppet.walk(self, frame_count: Size, period: F64, edit rng: random.Rng) -> Recording {
  speed = vec2(between(-9.0, 9.0, edit rng), between(-2.0, 2.0, edit rng))
  bounce = between(0.0, 4.0, edit rng)
  waver = between(0.0, 0.05, edit rng)
  lean = between(-0.15, 0.15, edit rng)
  phase = rng.float()
  figures.record(frame_count, frame => {
    steady = F64(frame) / period
    cycles = phase + steady + waver * (2.3 * steady).sin()
    @pose(cycles, lean * steady, speed * F64(frame) + vec2(0.0, bounce * (tau * cycles).sin()))
  })
}

// How a bone shortens once in each cycle, as it points toward the camera. `depth` is the share of
// its length that it loses.
pub data Dip { depth: F64, lag: F64 }

// The first bone dips by `deepest`, and about half of the others by less.
pub fn Puppet.draw_dips(self, deepest: F64, edit rng: random.Rng) -> List<Dip> {
  List.filled_by(@limbs.size, at => Dip {
    depth: if at == 0 { deepest } else if rng.chance(0.5) { deepest * rng.float() } else { 0.0 },
    lag: tau * F64(rng.below(12)) / 12.0,
  })
}

// The same pose after this many cycles of its dips, which turn no bone.
pub fn Puppet.foreshorten(self, whole: [Point], dips: [Dip], cycles: F64) -> Pose {
  var joints: Pose = [whole[0]]
  for at, limb in @limbs {
    share = 1.0 - dips[at].depth * (1.0 + (tau * cycles + dips[at].lag).cos()) / 2.0
    joints.push(joints[limb.parent] + (whole[at + 1] - whole[limb.parent]) * share)
  }

  joints
}
