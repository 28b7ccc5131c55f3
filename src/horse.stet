// A made-up trace of a pantomime horse, to try the program on. It stands, trots off, loses its
// step as the back half hurries, and stops to bow. No two strides are quite alike.
import math { tau }
import random
import vectors { vec2 }
import ./recording { Point, Recording, Track }
import ./skeleton { Skeleton }

const frame_count = 360
const frames_per_stride = 26.0
const jitter = 0.9  // In pixels, for a horse that's about 330 long.

// What the two actors are doing in one frame. Phases are in radians, and the rest go from 0 to 1.
data Acting { time: F64, front_phase: F64, back_phase: F64, effort: F64, bow: F64 }

// A bone of the costume. Its angle is in degrees, clockwise from pointing right.
data Limb { parent: Text, child: Text, length: F64, angle: F64 }

fn Limb.new(parent: Str, child: Str, length: F64, angle: F64) -> Limb {
  Limb { parent, child, length, angle }
}

// Eases from 0 to 1 as the time goes from `start` to `end`.
fn ramp(time: F64, start: F64, end: F64) -> F64 {
  part = ((time - start) / (end - start)).clamp(0.0, 1.0)
  part * part * (3.0 - 2.0 * part)
}

fn acting_at(frame: Int) -> Acting {
  time = F64(frame)
  front_phase = tau * time / frames_per_stride + 0.3 * (time / 21.0).sin()
  Acting {
    time,
    front_phase,
    back_phase: front_phase + 1.3 + tau * ramp(time, 235.0, 310.0),
    effort: (ramp(time, 45.0, 80.0) - ramp(time, 295.0, 325.0)) * (0.9 + 0.1 * (time / 17.0).sin()),
    bow: ramp(time, 320.0, 350.0),
  }
}

// There are people inside, so all four knees bend forward.
fn leg(hip: Str, name: Str, phase: F64, effort: F64, stance: F64) -> List<Limb> {
  lift = effort * ((1.0 + (phase + 0.9).cos()) / 2.0).powi(2)
  thigh = 90.0 + stance - 27.0 * effort * phase.sin() - 30.0 * lift
  shin = thigh + 4.0 + 85.0 * lift
  [
    Limb(hip, "{name}_knee", 56.0, thigh),
    Limb("{name}_knee", "{name}_ankle", 54.0, shin),
    Limb("{name}_ankle", "{name}_toe", 19.0, (shin - 90.0) * 0.7),
  ]
}

fn limbs(acting: Acting) -> List<Limb> {
  Acting { time, front_phase, back_phase, effort, bow } = acting
  sag = 4.0 * effort * (2.0 * back_phase).sin()
  nod = effort * (7.0 * (2.0 * front_phase).sin() + 11.0 * (time / 19.0).sin()) + 70.0 * bow
  swish = effort * (16.0 * back_phase.sin() + 18.0 * (time / 13.0).cos())
  body: List<Limb> = [
    Limb("rump", "saddle", 72.0, 9.0 + sag),
    Limb("saddle", "shoulder", 72.0, -11.0 - sag),
    Limb("shoulder", "mane", 44.0, -64.0 + 0.6 * nod),
    Limb("mane", "head", 42.0, -48.0 + nod),
    Limb("head", "ear", 22.0, -108.0 + 1.6 * nod),
    Limb("head", "nose", 60.0, 30.0 + 0.8 * nod),
    Limb("nose", "lip", 18.0, 125.0 + 0.8 * nod),
    Limb("lip", "jaw", 46.0, 198.0 + 0.8 * nod),
    Limb("rump", "tail", 32.0, 165.0 + 35.0 * effort + 0.6 * swish),
    Limb("tail", "tail_tip", 46.0, 105.0 + 35.0 * effort + swish),
  ]

  body
    + leg("shoulder", "front_left", front_phase, effort, -5.0)
    + leg("shoulder", "front_right", front_phase + tau / 2.0, effort, 3.0)
    + leg("rump", "back_left", back_phase, effort, -3.0)
    + leg("rump", "back_right", back_phase + tau / 2.0, effort, 5.0)
}

fn joint_positions(acting: Acting, distance: F64) -> Map<Text, Point> {
  bounce = 4.0 * acting.effort * (2.0 * acting.back_phase + 0.6).cos()
  var positions = Map<Text, Point>()
  positions["rump"] = vec2(120.0 + distance, 300.0 - bounce)
  for limb in limbs(acting) {
    parent = positions.get(limb.parent) else panic("a limb is listed after its parent")
    angle = limb.angle.to_radians()
    positions[limb.child] = parent + vec2(angle.cos(), angle.sin()) * limb.length
  }

  positions
}

// The tracer loses the tail behind some scenery for too long, and a few other joints briefly.
fn is_hidden(joint: Str, frame: Int) -> Bool {
  match joint {
    "tail_tip" => 122 <= frame < 137
    "front_left_ankle" => 96 <= frame < 99 or 176 <= frame < 179
    "back_right_knee" => 157 <= frame < 159 or 212 <= frame < 216
    else => false
  }
}

pub fn bones_csv() -> Text {
  limbs(acting_at(0)).map(limb => "{limb.parent},{limb.child}\n").join("")
}

// The seed chooses the jitter, and which single points go missing.
pub fn perform(seed: Int) -> (Skeleton, Recording) {
  figure = skeleton.parse(bones_csv()) catch _ { panic("the horse's bones form a tree") }
  var rng = random.new(seed), tracks = List.filled(figure.joints.size, Track()), distance = 0.0
  for frame in 0..frame_count {
    acting = acting_at(frame)
    distance += 7.0 * acting.effort
    positions = joint_positions(acting, distance)
    for joint, name in figure.joints {
      exact = positions.get(name) else panic("each joint ends a limb, or is the rump")
      traced = (exact + vec2(rng.normal(), rng.normal()) * jitter).map(value => value.round_to(1))
      is_missing = rng.chance(0.004) or is_hidden(name, frame)
      tracks[joint].push(if is_missing { none } else { traced })
    }
  }

  (figure, Recording { first_frame: 1, frame_count, tracks })
}

test "the horse travels, and a few of its points are missing" (seed: u8) {
  (figure, trace) = perform(seed)
  expect figure.joints.size == 23
  expect 27 <= trace.tracks.sum(track => track.count(point => point is none)) <= 100
  rump = trace.tracks[0].filter_map(point => point)
  expect rump[rump.size - 1].x - rump[0].x > 1000.0
}
