import math { pi }
import random
import ./figures {
  arm, arm_skeleton, hide_hand, lose_points, misplace, motion_of, record, shake, slip, waving,
}
import ./horse
import ./puppets
import ./recording { Recording }
import ./search { Candidate }
import ./study { Study }

fn arm_loop(trace: Recording, length: Size, smoothing: Int = 0) -> Loop {
  make_loop(arm_skeleton(), motion_of(trace), Cut { start: 1, length }, smoothing)
}

fn are_same(one: [Pose], other: [Pose]) -> Bool {
  List.filled_by(one.size, at => pose.distance(one[at], other[at])).all(apart => apart < 1e-9)
}

// How far the joints move on entering each frame. The first is the step across the seam.
pub fn steps(cycle: [Pose]) -> List<F64> {
  List.filled_by(
    cycle.size,
    at => pose.distance(cycle[(at + cycle.size - 1) % cycle.size], cycle[at]),
  )
}

pub fn largest(values: [F64]) -> F64 {
  values.max_by(value => value) else panic("there are values")
}

fn smallest(values: [F64]) -> F64 { values.min_by(value => value) else panic("there are values") }

test "a perfect cycle loses its travel and nothing else" {
  traveling = arm_loop(record(22, frame => waving(frame, 20.0, speed: 7.0)), 20)
  on_the_spot = arm_loop(record(22, frame => waving(frame, 20.0)), 20)
  expect (traveling.travel - vec2(140.0, 0.0)).length() < 1e-9
  expect are_same(traveling.raw, on_the_spot.raw) and are_same(traveling.repaired, on_the_spot.raw)

  // The shoulder was still, so it stays still, although the arm's center moves.
  expect traveling.repaired.all(whole => (whole[0] - traveling.repaired[0][0]).length() < 1e-9)
}

test "travel up or down is removed too" {
  climbing = record(22, frame => pose.shifted(waving(frame, 20.0), vec2(0.0, -3.0 * F64(frame))))
  expect are_same(
    arm_loop(climbing, 20).raw,
    arm_loop(record(22, frame => waving(frame, 20.0)), 20).raw,
  )
}

test "smoothing takes a flicker out of the bones' angles, and out of the figure's place" {
  (twist, shift) = each((0.05, vec2(0.0, 0.0)), (0.0, vec2(2.0, 0.0)), (0.0, vec2(0.0, 2.0)))
  flickering = record(22, frame => {
    side = if frame % 2 == 0 { 1.0 } else { -1.0 }
    arm(shift * side, (tau * F64(frame) / 20.0).sin() * 0.5, twist * side)
  })

  steady = record(22, frame => arm(Point.zero(), (tau * F64(frame) / 20.0).sin() * 0.5, 0.0))
  expected = arm_loop(steady, 20, smoothing: 1).repaired
  for at, whole in arm_loop(flickering, 20, smoothing: 1).repaired {
    expect pose.distance(whole, expected[at]) < 0.05
  }
}

test "an arm that windmills keeps turning, at an even speed" {
  // It turns a little more or less than once in the 20 frames, in either direction.
  speed = each(-1.1, 0.9, 1.05) * tau / 20.0
  windmill = record(22, frame => arm(Point.zero(), speed * F64(frame), speed * F64(frame) + 0.5))
  cycle = arm_loop(windmill, 20, smoothing: 3).repaired
  for at, whole in cycle {
    next = cycle[(at + 1) % 20]
    turned = (whole[1] - whole[0]).cross(next[1] - next[0]) / 3600.0
    expect turned.is_near((tau / 20.0).sin() * speed.sign(), 1e-9)
  }
}

test "a bone that swings through pointing left doesn't spin" {
  leftward = record(22, frame => waving(frame, 20.0).map(point => -point))
  found = arm_loop(leftward, 20)
  expect are_same(found.repaired, found.raw)
}

test "a cut that ends on its first pose is repaired so that it doesn't" {
  found = arm_loop(record(23, frame => waving(frame, 20.0)), 21)
  expect pose.distance(pose.centered(found.raw[0]), pose.centered(found.raw[20])) < 1e-9
  expect steps(found.repaired)[0] > 0.8 * steps(found.repaired)[1]
}

test "whatever was traced, each bone keeps its median length" (seed: u16, extra: u8, passes: u8) {
  var rng = random.new(seed)
  length = 3 + 2 * Int(extra % 8)

  // With so few places, joints often coincide.
  trace =
    record(length + 2, _ => List.filled_by(3, _ => vec2(F64(rng.below(4)), F64(rng.below(4)))))
  found = arm_loop(trace, length, smoothing: passes % 4)
  expect has_median_bones(arm_skeleton(), motion_of(trace), Cut { start: 1, length }, found)
}

test "each of the horse's cuts jumps when raw, and plays through its seam when repaired" {
  (figure, trace) = horse.perform(each(1, 2))
  request = study.request_of(22, 30, runners_up: 2)
  found = study.find_loops(figure, trace, request)
  for candidate in found.ranked {
    Loop { raw, repaired, .. } = make_loop(figure, found.motion, candidate.cut, smoothing: 3)
    expect jolts(raw)[0] > 1.3 * largest(jolts(raw)[2..])
    expect jolts(repaired)[0] <= largest(jolts(repaired)[2..])
    expect 0.8 * smallest(steps(repaired)[1..])
      <= steps(repaired)[0]
      <= 1.2 * largest(steps(repaired)[1..])

    // It's still the motion that was traced.
    for at in 0..raw.size {
      expect pose.distance(raw[at], repaired[at]) < 0.02 * found.motion.figure_size()
    }
  }
}

// With little smoothing, jitter can make any one frame the roughest, so this compares averages.
test "on average, the horse's seams are no rougher than its other frames" {
  set_time_limit(120s)
  smoothing = each(0, 1)
  request = study.request_of(24, 28, runners_up: 2)
  var at_seams = List<F64>(), elsewhere = List<F64>()
  for seed in 1..=10 {
    (figure, trace) = horse.perform(seed)
    found = study.find_loops(figure, trace, request)
    for candidate in found.ranked {
      sizes = jolts(make_loop(figure, found.motion, candidate.cut, smoothing).repaired)
      at_seams.extend(sizes[..2])
      elsewhere.extend(sizes[2..])
    }
  }

  expect at_seams.sum() / F64(at_seams.size) <= elsewhere.sum() / F64(elsewhere.size)
}

fn expect_cycle_comes_back(seed: Int) {
  var rng = random.new(seed)
  puppet = puppets.draw(edit rng)
  cut = Cut { start: rng.between(1, 4), length: rng.between(8, 40) }
  lean = puppets.between(-1.0, 1.0, edit rng)
  trace = record(cut.end() + rng.between(1, 4), frame => {
    cycles = F64(frame) / F64(cut.length)
    puppet.pose(cycles, lean * cycles, root: vec2(70.0, -20.0) * cycles)
  })

  // The loop leans as the trace did in the middle of the cut.
  middle = (F64(cut.start + cut.end()) - 1.0) / 2.0 / F64(cut.length)
  for at, whole in make_loop(puppet.skeleton(), motion_of(trace), cut, smoothing: 0).repaired {
    expected = puppet.pose(F64(cut.start + at) / F64(cut.length), lean * middle)
    expect pose.distance(pose.centered(whole), pose.centered(expected)) < 1e-9
  }
}

test "any figure's cycle comes back exactly, whatever it drifted by" (seed: u32) {
  expect_cycle_comes_back(seed)
}

test "a quick turn beside the seam of a drifting cycle isn't left out as a slip" {
  expect_cycle_comes_back(2486658329)
}

// A drawn figure's walk, which is traced with jitter and missing points.
fn study_walk(seed: Int, jitter: F64) -> (Skeleton, Study) {
  var rng = random.new(seed)
  puppet = puppets.draw(edit rng)
  stride = rng.between(12, 30)
  walk = puppet.walk(2 * stride + 6, F64(stride) + rng.float(), edit rng)
  trace = lose_points(shake(walk, jitter, edit rng), 0.02, edit rng)
  request = study.request_of(stride - 2, stride + 3, runners_up: 3)
  (puppet.skeleton(), study.find_loops(puppet.skeleton(), trace, request))
}

fn walk_loops(seed: Int, jitter: F64, smoothing: Int) -> List<Loop> {
  (figure, found) = study_walk(seed, jitter)
  found.ranked.map(listed => make_loop(figure, found.motion, listed.cut, smoothing))
}

// Whether each bone is always at the median of its lengths, in the frames that show it for sure.
fn has_median_bones(figure: Skeleton, motion: Motion, cut: Cut, cycle: Loop) -> Bool {
  figure.bones.all(bone => {
    var traced = List<F64>(), mended = List<F64>()
    for at, whole in cycle.raw {
      frame = cut.start + at
      mended.push(span_of(bone, motion.mended_pose(frame)).length())
      if motion.is_sure(frame, bone.parent) and motion.is_sure(frame, bone.child) {
        traced.push((whole[bone.child] - whole[bone.parent]).length())
      }
    }

    ordered = (if traced.is_empty() { mended } else { traced }).sorted_by(length => length)
    middle = (ordered[ordered.size / 2] + ordered[(ordered.size - 1) / 2]) / 2.0
    cycle.repaired.all(
      whole => (whole[bone.child] - whole[bone.parent]).length().is_near(middle, 1e-9)
    )
  })
}

// The seam may be the fastest or the sharpest moment of a cycle, so these bounds have some room.
// The next test holds the average to much less.
test "any figure's loops play through their seams, and keep their bones" (seed: u32) {
  jitter = each(0.0, 0.3, 1.0)
  (figure, found) = study_walk(seed, jitter)
  for Candidate { cut, .. } in found.ranked {
    cycle = make_loop(figure, found.motion, cut, smoothing: seed % 3)
    moves = steps(cycle.repaired)
    expect 0.03 * largest(moves) < moves[0] < 1.8 * largest(moves[1..])

    sizes = jolts(cycle.repaired)
    expect largest(sizes[..2]) < 2.5 * largest(sizes[2..]) + 2.0 * jitter
    expect has_median_bones(figure, found.motion, cut, cycle)
  }
}

test "a slow turn in a shaky walk doesn't get the seam" {
  for cycle in walk_loops(2783950512, jitter: 1.0, smoothing: 0) {
    expect steps(cycle.repaired)[0] > 0.1 * largest(steps(cycle.repaired))
  }
}

// The jolt at the seam, as a multiple of the jolt in the other frames.
fn seam_roughness(cycle: [Pose]) -> F64 {
  sizes = jolts(cycle)
  (sizes[..2].sum() / 2.0) / (sizes[2..].sum() / F64(sizes.size - 2))
}

test "on average, drawn figures' seams are rough when raw, and like any other step when repaired" {
  set_time_limit(120s)
  loops = List.filled_by(60, seed => walk_loops(seed, 0.3, smoothing: 1)).flat_map(listed => listed)
  count = F64(loops.size)
  expect loops.map(cycle => seam_roughness(cycle.raw)).sum() / count > 1.5
  expect (loops.map(cycle => seam_roughness(cycle.repaired)).sum() / count).is_near(1.0, 0.1)
}

test "a loop with a slip in it shows the point where it was traced" {
  trace = misplace(record(22, frame => waving(frame, 20.0)), 10, 2, vec2(0.0, -70.0))
  found = arm_loop(trace, 20)
  expect (found.raw[9][2] - found.raw[9][0] - vec2(0.0, -70.0)).length() < 1e-9

  // The repair gives the bone its usual length, and leaves it pointing at the slip.
  forearm = (found.raw[9][2] - found.raw[9][1]).normalize_or_zero() * 40.0
  expect (found.repaired[9][2] - found.repaired[9][1] - forearm).length() < 1e-9
}

test "a point that a tracker wrote as the largest float doesn't shrink the other bones" {
  trace =
    misplace(record(22, frame => waving(frame, 20.0)), 10, 2, vec2(each(1e17, 3.4e38, 1e100), 0.0))
  for whole in arm_loop(trace, 20, smoothing: 1).repaired {
    expect (whole[1] - whole[0]).length().is_near(60.0, 1e-9)
    expect (whole[2] - whole[1]).length().is_near(40.0, 1e-9)
  }
}

test "any figure keeps its true bones, whatever slip is in or beside its loop" (seed: u32) {
  var rng = random.new(seed)
  puppet = puppets.draw(edit rng)
  cut = Cut { start: 5, length: rng.between(12, 30) }
  walk = puppet.walk(cut.end() + 5, F64(cut.length), edit rng)
  trace = slip(walk, rng.between(2, cut.end() + 2), edit rng)
  figure = puppet.skeleton()
  for whole in make_loop(figure, motion_of(trace), cut, smoothing: rng.below(3)).repaired {
    for bone in figure.bones {
      expected = span_of(bone, puppet.pose(0.0)).length()
      expect (whole[bone.child] - whole[bone.parent]).length().is_near(expected, 1e-9)
    }
  }
}

test "a slip just outside a cut doesn't put a jump in its loop" (seed: u32) {
  var rng = random.new(seed)
  puppet = puppets.draw(edit rng)
  cut = Cut { start: 5, length: rng.between(16, 30) }
  walk = puppet.walk(cut.end() + 5, F64(cut.length), edit rng)
  clean = make_loop(puppet.skeleton(), motion_of(walk), cut, smoothing: 1).repaired
  for frame in [2, 3, 4, cut.end(), cut.end() + 1, cut.end() + 2] {
    cycle = make_loop(puppet.skeleton(), motion_of(slip(walk, frame, edit rng)), cut, 1).repaired

    // A slip that's smaller than a step can't be told from a turn, so it may change one a little.
    expect (steps(cycle)[0] - steps(clean)[0]).abs() < 0.5 * largest(steps(clean))
    expect largest(steps(cycle)) < 1.5 * largest(steps(clean))
  }
}

test "a sharp bounce at the seam isn't rounded off as a slip" {
  trace = record(30, frame => arm(Point.zero(), 0.0, (pi * F64(frame) / 6.0).sin().abs()))
  found = make_loop(arm_skeleton(), motion_of(trace), Cut { start: each(1..14), length: 12 }, 0)
  expect are_same(found.repaired, found.raw)
}

test "a hand that's seen once between two gaps, in the wrong place, doesn't lengthen the forearm" {
  patchy = hide_hand(record(16, frame => waving(frame, 12.0)), frame => frame is 4..=6 | 8..=10)
  trace = misplace(patchy, 7, 2, vec2(each(-500.0, 3.4e38), -400.0))
  for whole in arm_loop(trace, 12).repaired {
    expect (whole[2] - whole[1]).length().is_near(40.0, 1e-9)
  }
}

test "any figure keeps its true bones, whatever gaps are filled from a slip" (seed: u32) {
  var rng = random.new(seed)
  puppet = puppets.draw(edit rng)
  cut = Cut { start: 5, length: rng.between(12, 18) }
  var patchy = puppet.walk(cut.end() + 5, 2.0 * F64(cut.length), edit rng)
  slipped = rng.between(cut.start + 2, cut.end() - 3)
  for edit track in patchy.tracks {
    for frame in slipped - rng.below(5)..=slipped + rng.below(5) {
      if frame != slipped { track[frame] = none }
    }
  }

  figure = puppet.skeleton()
  motion = motion_of(slip(patchy, slipped, edit rng))
  for whole in make_loop(figure, motion, cut, smoothing: rng.below(3)).repaired {
    for bone in figure.bones {
      expect span_of(bone, whole).length().is_near(span_of(bone, puppet.pose(0.0)).length(), 1e-9)
    }
  }
}

test "a bone that's never traced whole in the cut takes its length from the filled points" {
  var trace = record(30, frame => waving(frame, 24.0))
  for frame in 1..27 { trace.tracks[1 + frame % 2][frame] = none }
  for whole in arm_loop(trace, 24).repaired {
    expect (whole[2] - whole[1]).length().is_near(40.0, 0.2)
  }
}

test "a misplaced toe doesn't make the whole repaired horse jump" {
  (figure, trace) = horse.perform(1)
  toe = figure.joints.find("front_left_toe") else panic("the horse has toes")
  cut = Cut { start: 190, length: 27 }
  smoothing = each(0, 1)
  clean = make_loop(figure, motion_of(trace), cut, smoothing).repaired
  slipped = motion_of(misplace(trace, 203, toe, Point.zero()))
  for at, whole in make_loop(figure, slipped, cut, smoothing).repaired {
    for joint, point in whole {
      expect joint == toe or (point - clean[at][joint]).length() < 2.0
    }
  }
}

// A mistake that lasts isn't a slip, and may be what the search picks, so it's drawn here too.
test "the repair leaves good joints where they were traced, however far off a limb's tip is" (
  seed: u32,
) {
  var rng = random.new(seed)
  puppet = puppets.draw(edit rng)
  figure = puppet.skeleton()
  cut = Cut { start: 5, length: rng.between(16, 30) }
  var trace = record(cut.end() + 5, frame => {
    puppet.pose(F64(frame) / F64(cut.length), root: vec2(6.0 * F64(frame), 0.0))
  })

  joints = List.filled_by(figure.joints.size, joint => joint)
  tip = rng.choice(joints.filter(joint => figure.is_tip(joint))) else panic("a tree has tips")
  first = rng.between(cut.start + 5, cut.end() - 8)
  for frame in first..first + each(1, 2) {
    trace.tracks[tip] = slip(trace, frame, edit rng).tracks[tip]
  }

  motion = motion_of(trace)
  Loop { raw, repaired, .. } = make_loop(figure, motion, cut, smoothing: 0)
  for at, whole in repaired {
    for joint in joints.filter(joint => joint != tip) {
      expect (whole[joint] - raw[at][joint]).length() < 0.02 * motion.figure_size()
    }
  }
}

// Seen from the side, a walker's far hip swings in front of the near one and then behind it.
fn side_on_hips(frame: Int) -> Pose {
  phase = tau * F64(frame) / 24.0
  far_hip = vec2(20.0 * phase.sin(), 0.0)
  [Point.zero(), far_hip, far_hip + pointing(1.57 - 0.5 * phase.sin(), 80.0)]
}

test "hips that pass each other at the seam don't tilt for the whole loop" {
  // In the frames where they meet, one is traced a hair above the other and then a hair below.
  var trace = record(40, frame => side_on_hips(frame))
  trace = misplace(misplace(trace, 12, 1, vec2(0.0, 0.1)), 36, 1, vec2(0.0, -0.1))
  cut = Cut { start: 12, length: 24 }
  for at, whole in make_loop(arm_skeleton(), motion_of(trace), cut, smoothing: 0).repaired {
    expect at % 12 == 0 or (whole[1] - whole[0]).y.abs() < 0.5
  }
}

test "a bone that shrinks to nothing and back points the way it was traced, wherever it's cut" (
  seed: u32,
) {
  var rng = random.new(seed)
  puppet = puppets.draw(edit rng)
  figure = puppet.skeleton()
  bone = rng.choice(figure.bones) else panic("a figure has bones")
  cut = Cut { start: 4, length: rng.between(12, 40) }

  // The bone's child swings along a line, which takes it past its parent or just up to it.
  reach = pointing(tau * rng.float(), 30.0)
  (middle, phase) = (each(0.0, 0.5), tau * rng.float())
  exact = record(cut.end() + 4, frame => {
    cycles = F64(frame) / F64(cut.length)
    var whole = puppet.pose(cycles)
    whole[bone.child] =
      whole[bone.parent] + reach * (middle + (1.0 - middle) * (tau * cycles + phase).sin())
    whole
  })

  Loop { raw, repaired, .. } = make_loop(figure, motion_of(shake(exact, 0.1, edit rng)), cut, 0)
  for at, whole in repaired {
    traced = span_of(bone, raw[at])
    if traced.length() < 10.0 { continue }
    expect span_of(bone, whole).normalize_or_zero().dot(traced.normalize_or_zero()) > 0.1.cos()
  }
}
