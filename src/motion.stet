// Measures a stretch of the motion: how much it moves, and how nearly its end meets its start.
import ./gaps { Patched }
import ./jitter
import ./pose { Bounds, Pose }
import ./recording { Point }
import ./slips { Mended }

// A stretch of frames to loop. It stops just short of `end()`, the frame that nearly repeats
// `start`, since playing both would double the first pose.
pub data Cut { start: Size, length: Size }

pub fn Cut.end(self) -> Int { @start + @length }

pub fn Cut.has(self, frame: Int) -> Bool { @start <= frame < @end() }

// The two ends of a cut are compared over this many frames on each side, to see through jitter.
pub const seam_reach = 3

pub type Motion {
  pub readonly poses: List<Pose?>,  // A frame has no pose if any of its joints is lost.
  pub readonly mended: List<Pose?>,  // The poses without their slips.
  steadied: List<Pose?>,  // The shape halfway between mended poses, with less jitter.
  carried: List<Pose?>,  // The mended poses, if filled points went along with the figure.
  carried_steadied: List<Pose?>,  // Those, steadied in the same way.
  // How far each joint is off the curve through its neighbors.
  pub readonly roughness: List<Pose?>,
  steps: List<F64?>,   // How far the mended shape changes on entering each frame.
  jitters: List<F64>,  // How shaky the mended poses are around each frame.
  // The joints that were filled in, in each frame or the one before.
  pub readonly filled_steps: List<List<Int>>,
  // The joints that were filled in, or are in a slip, in each frame.
  unsure: List<List<Int>>,
  size: F64,
}

// Whether the pose has every joint, each just where it was traced or filled in.
pub spec fn is_pose_at(whole: [Point], patched: Patched, frame: Int) -> Bool {
  0 <= frame < patched.frame_count
    and whole.size == patched.tracks.size
    and every joint, track in patched.tracks {
      track[frame] is :traced(point) | :filled(point) and identical(whole[joint], point)
    }
}

fn pose_at(patched: Patched, frame: Size) -> Pose? {
  require frame < patched.frame_count
  claim (result is not none) == every track in patched.tracks { track[frame] is not :lost }
  claim if result is some(whole) { is_pose_at(whole, patched, frame) }

  if patched.tracks.any(track => track[frame] is :lost) { return none }
  patched.tracks.map(track => track[frame].point() else panic("no joint is lost"))
}

pub fn Motion.new(patched: Patched) -> Motion {
  claim result.poses.size == patched.frame_count
  claim every frame, found in result.poses {
    (found is not none) == every track in patched.tracks { track[frame] is not :lost }
  }

  claim every frame, found in result.poses {
    if found is some(whole) { is_pose_at(whole, patched, frame) }
  }

  poses = List.filled_by(patched.frame_count, frame => pose_at(patched, frame))
  Mended { poses: mended, carried } = slips.mend(patched)
  steadied = List.filled_by(mended.size, frame => halfway_to_next(mended, frame))
  carried_steadied = List.filled_by(carried.size, frame => halfway_to_next(carried, frame))
  roughness = List.filled_by(poses.size, frame => jitter.roughness_at(poses, frame))
  steps = List.filled_by(mended.size, frame => jitter.step_into(mended, frame))
  filled_steps = List.filled_by(poses.size, frame => filled_in_step(patched, frame))
  unsure = List.filled_by(poses.size, frame => unsure_joints(patched, mended[frame], frame))
  jitters = jitter.levels(mended)
  size = typical_size(mended)
  Motion {
    poses,
    mended,
    steadied,
    carried,
    carried_steadied,
    roughness,
    steps,
    jitters,
    filled_steps,
    unsure,
    size,
  }
}

fn typical_size(poses: [Pose?]) -> F64 {
  sizes =
    poses.filter_map(found => found.map(whole => Bounds.around(whole).extent().max_abs_component()))
  if sizes.is_empty() { 0.0 } else { pose.median(sizes) }
}

fn unsure_joints(patched: Patched, mended: Pose?, frame: Int) -> List<Int> {
  whole = mended else return []
  List
    .filled_by(whole.size, joint => joint)
    .filter(joint => patched.tracks[joint][frame] != :traced(whole[joint]))
}

fn filled_in_step(patched: Patched, frame: Int) -> List<Int> {
  List
    .filled_by(patched.tracks.size, joint => joint)
    .filter(joint => patched.is_filled(frame - 1, joint) or patched.is_filled(frame, joint))
}

fn halfway_to_next(poses: [Pose?], frame: Size) -> Pose? {
  if frame + 1 == poses.size { return none }
  pose.halfway(pose.centered(try poses[frame]), pose.centered(try poses[frame + 1]))
}

pub fn tracked(poses: [Pose?], frame: Int) -> [Point] {
  poses[frame] else panic("only tracked frames are measured")
}

pub fn Motion.pose(self, frame: Int) -> [Point] { tracked(@poses, frame) }

pub fn Motion.mended_pose(self, frame: Int) -> [Point] { tracked(@mended, frame) }

pub fn Motion.carried_pose(self, frame: Int) -> [Point] { tracked(@carried, frame) }

// Whether the joint was traced in this frame, and the frame isn't a slip.
pub fn Motion.is_sure(self, frame: Int, joint: Int) -> Bool { not @unsure[frame].has(joint) }

// Whether the joint was filled in, in this frame or the one before.
pub fn Motion.is_filled_in_step(self, frame: Int, joint: Int) -> Bool {
  0 <= frame < @filled_steps.size and @filled_steps[frame].has(joint)
}

pub fn Motion.has_pose(self, frame: Int) -> Bool {
  0 <= frame < @poses.size and @poses[frame] is not none
}

// A cut also needs the frame before it and the frame after, to know the velocity at each end.
pub fn Motion.is_tracked(self, cut: Cut) -> Bool {
  claim result
    == (cut.start >= 1
      and cut.end() < @poses.size
      and every frame in cut.start - 1..=cut.end() { @poses[frame] is not none })

  cut.start >= 1
    and cut.end() < @poses.size
    and @poses[cut.start - 1..cut.end() + 1].all(found => found is not none)
}

// The longer side of the box around the figure, in a typical frame. It's 0 if no frame has a pose.
pub fn Motion.figure_size(self) -> F64 { @size }

// How far the joints are from their average positions, in the trace's units. The repair cancels the
// drift from the cut's start to its end, which would leave a slowly sagging figure frozen, so this
// is measured both with and without that drift, and the smaller counts. Slips are left out.
pub fn Motion.movement(self, cut: Cut) -> F64 { movement_of(@steadied, cut) }

// The same, without what a filled point adds by missing the figure's travel.
pub fn Motion.carried_movement(self, cut: Cut) -> F64 { movement_of(@carried_steadied, cut) }

fn movement_of(steadied: [Pose?], cut: Cut) -> F64 {
  frames = steadied[cut.start..cut.end() - 1]
  count = F64(frames.size)
  drift = pose.difference(tracked(steadied, cut.start - 1), tracked(steadied, cut.end() - 1))

  var mean = List.filled(drift.size, Point.zero())
  for frame in 0..frames.size {
    for joint, point in tracked(frames, frame) { mean[joint] += point * (1.0 / count) }
  }

  var with_drift = 0.0, without_drift = 0.0
  for frame in 0..frames.size {
    shape = tracked(frames, frame)
    drifted = (F64(frame) - (count - 1.0) / 2.0) / F64(cut.length)

    // This is the search's hottest loop, so it takes both root mean squares in one pass.
    var squares = Point.zero(), squares_without = Point.zero()
    for joint, point in shape {
      offset = point - mean[joint]
      rest = offset - drift[joint] * drifted
      squares += offset.times(offset)
      squares_without += rest.times(rest)
    }

    with_drift += ((squares.x + squares.y) / F64(shape.size)).sqrt()
    without_drift += ((squares_without.x + squares_without.y) / F64(shape.size)).sqrt()
  }

  min(with_drift, without_drift) / count
}

// How far the joints move in each of the cut's frames, on average, jitter and all.
pub fn Motion.mean_step(self, cut: Cut) -> F64 {
  var total = 0.0
  for step in @steps[cut.start..cut.end()] {
    total += step else panic("only tracked frames are measured")
  }

  total / F64(cut.length)
}

// How far jitter puts the figure's shape out, around the cut's ends.
pub fn Motion.jitter(self, cut: Cut) -> F64 { (@jitters[cut.start] + @jitters[cut.end()]) / 2.0 }

// How many frames on each side of both ends can be compared.
pub fn Motion.reach(self, cut: Cut) -> Int {
  var reach = 1
  while reach < min(seam_reach, cut.length)
      and @has_pose(cut.start - reach - 1)
      and @has_pose(cut.end() + reach) {
    reach += 1
  }

  reach
}
