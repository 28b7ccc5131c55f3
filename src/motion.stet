// Keeps each frame's pose, and what the measures of a cut need to know about each frame.
//
// A frame's pose comes in these kinds, each made from those above it:
// - Traced: each point as it was given, or as its gap was filled. A loop is made from these, and
//   its Mismatch compares them.
// - Mended: the traced pose without its slips (slips.stet). These measure and steer a loop, and are
//   never shown.
// - Carried: mended too, but with each filled point going along with the traced ones, and not on
//   its own curve. So a rigid figure stays rigid across a gap, however it hops.
// - Placed: mended too, but with the figure left where most of its joints were traced, so that
//   mending doesn't spread a reframe over two steps. Jumps are measured on these (jumps.stet).
// - Steadied: the shape halfway between two mended or carried poses, which has less jitter.
//   Movement is measured on these (movement.stet).
// - Held: a mended or carried pose with each bone at one length, as in a loop (rigid.stet).
import ./gaps { Patched }
import ./jitter
import ./pose { Bounds, Pose }
import ./recording { Point }
import ./slips { Mending }

// A stretch of frames to loop. It stops just short of `end()`, the frame that nearly repeats
// `start`, since playing both would double the first pose.
pub data Cut { start: Size, length: Size }

pub fn Cut.end(self) -> Int { @start + @length }

pub fn Cut.has(self, frame: Int) -> Bool { @start <= frame < @end() }

// The two ends of a cut are compared over this many frames on each side, to see through jitter.
pub const seam_reach = 3

pub type Motion {
  // A frame has no pose of any kind if any of its joints is lost.
  pub readonly poses: List<Pose?>,  // As traced.
  pub readonly mended: List<Pose?>,
  pub readonly carried: List<Pose?>,
  pub readonly placed: List<Pose?>,
  // How far each traced joint is off the curve through its neighbors.
  pub readonly roughness: List<Pose?>,
  steps: List<F64?>,   // How far the mended shape changes on entering each frame.
  jitters: List<F64>,  // How shaky the mended poses are around each frame.
  // The joints that were filled in, in each frame or the one before.
  pub readonly filled_steps: List<List<Int>>,
  // The joints that were filled in, or are in a slip, in each frame.
  unsure: List<List<Int>>,
  size: F64,
}

// Whether the pose has every joint, each just where it was traced or filled in.
pub spec fn is_pose_at(whole: [Point], patched: Patched, frame: Int) -> Bool {
  0 <= frame < patched.frame_count
    and whole.size == patched.tracks.size
    and every joint, track in patched.tracks {
      track[frame] is :traced(point) | :filled(point) and identical(whole[joint], point)
    }
}

fn pose_at(patched: Patched, frame: Size) -> Pose? {
  require frame < patched.frame_count
  claim (result is not none) == every track in patched.tracks { track[frame] is not :lost }
  claim if result is some(whole) { is_pose_at(whole, patched, frame) }

  if patched.tracks.any(track => track[frame] is :lost) { return none }
  patched.tracks.map(track => track[frame].point() else panic("no joint is lost"))
}

pub fn Motion.new(patched: Patched) -> Motion {
  claim result.poses.size == patched.frame_count
  claim every frame, found in result.poses {
    (found is not none) == every track in patched.tracks { track[frame] is not :lost }
  }

  claim every frame, found in result.poses {
    if found is some(whole) { is_pose_at(whole, patched, frame) }
  }

  poses = List.filled_by(patched.frame_count, frame => pose_at(patched, frame))
  Mending { mended, carried, placed } = slips.mend(patched, poses)
  roughness = List.filled_by(poses.size, frame => jitter.roughness_at(poses, frame))
  steps = List.filled_by(mended.size, frame => jitter.step_into(mended, frame))
  filled_steps = List.filled_by(poses.size, frame => filled_in_step(patched, frame))
  unsure = List.filled_by(poses.size, frame => unsure_joints(patched, mended[frame], frame))
  jitters = jitter.levels(mended)
  size = typical_size(mended)
  Motion { poses, mended, carried, placed, roughness, steps, jitters, filled_steps, unsure, size }
}

fn typical_size(poses: [Pose?]) -> F64 {
  sizes =
    poses.filter_map(found => found.map(whole => Bounds.around(whole).extent().max_abs_component()))
  if sizes.is_empty() { 0.0 } else { pose.median(sizes) }
}

fn unsure_joints(patched: Patched, mended: Pose?, frame: Int) -> List<Int> {
  whole = mended else return []
  List
    .filled_by(whole.size, joint => joint)
    .filter(joint => patched.tracks[joint][frame] != :traced(whole[joint]))
}

fn filled_in_step(patched: Patched, frame: Int) -> List<Int> {
  List
    .filled_by(patched.tracks.size, joint => joint)
    .filter(joint => patched.is_filled_in_step(frame, joint))
}

// The pose in a frame that's known to have one.
pub fn tracked(poses: [Pose?], frame: Int) -> [Point] {
  poses[frame] else panic("only tracked frames are measured")
}

pub fn Motion.pose(self, frame: Int) -> [Point] { tracked(@poses, frame) }

pub fn Motion.mended_pose(self, frame: Int) -> [Point] { tracked(@mended, frame) }

// Whether the joint was traced in this frame, and the frame isn't a slip.
pub fn Motion.is_sure(self, frame: Int, joint: Int) -> Bool { not @unsure[frame].has(joint) }

// Whether the joint was filled in, in this frame or the one before.
pub fn Motion.is_filled_in_step(self, frame: Int, joint: Int) -> Bool {
  0 <= frame < @filled_steps.size and @filled_steps[frame].has(joint)
}

pub fn Motion.has_pose(self, frame: Int) -> Bool {
  0 <= frame < @poses.size and @poses[frame] is not none
}

// A cut also needs the frame before it and the frame after, to know the velocity at each end.
pub fn Motion.is_tracked(self, cut: Cut) -> Bool {
  claim result
    == (cut.start >= 1
      and cut.end() < @poses.size
      and every frame in cut.start - 1..=cut.end() { @poses[frame] is not none })

  cut.start >= 1
    and cut.end() < @poses.size
    and @poses[cut.start - 1..cut.end() + 1].all(found => found is not none)
}

// The longer side of the box around the figure, in a typical frame. It's 0 if no frame has a pose.
pub fn Motion.figure_size(self) -> F64 { @size }

// How far the joints move in each of the cut's frames, on average, jitter and all.
pub fn Motion.mean_step(self, cut: Cut) -> F64 {
  var total = 0.0
  for step in @steps[cut.start..cut.end()] {
    total += step else panic("only tracked frames are measured")
  }

  total / F64(cut.length)
}

// How far jitter puts the figure's shape out, around the cut's ends.
pub fn Motion.jitter(self, cut: Cut) -> F64 { (@jitters[cut.start] + @jitters[cut.end()]) / 2.0 }

// How many frames on each side of both ends can be compared.
pub fn Motion.reach(self, cut: Cut) -> Int {
  var reach = 1
  while reach < min(seam_reach, cut.length)
      and @has_pose(cut.start - reach - 1)
      and @has_pose(cut.end() + reach) {
    reach += 1
  }

  reach
}
