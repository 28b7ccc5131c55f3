// Measures a stretch of the motion: how much it moves, and how nearly its end meets its start.
import ./gaps { Patched }
import ./pose { Bounds, Pose }
import ./recording { Point }
import ./slips

// A stretch of frames to loop. It stops just short of `end()`, the frame that nearly repeats
// `start`, since playing both would double the first pose.
pub data Cut { start: Size, length: Size }

pub fn Cut.end(self) -> Int { @start + @length }

pub fn Cut.has(self, frame: Int) -> Bool { @start <= frame < @end() }

// The two ends of a cut are compared over this many frames on each side, to see through jitter.
const seam_reach = 3

pub type Motion {
  pub readonly poses: List<Pose?>,  // A frame has no pose if any of its joints is lost.
  shapes: List<Pose?>,              // The poses with their travel removed.
  mended: List<Pose?>,              // The poses without their slips.
  steadied: List<Pose?>,            // The shape halfway between mended poses, with less jitter.
}

fn pose_at(patched: Patched, frame: Size) -> Pose? {
  require frame < patched.frame_count
  claim (result is not none) == every track in patched.tracks { track[frame] is not :lost }

  if patched.tracks.any(track => track[frame] is :lost) { return none }
  patched.tracks.filter_map(track => track[frame].point())
}

pub fn Motion.new(patched: Patched) -> Motion {
  claim result.poses.size == patched.frame_count
  claim every frame, found in result.poses {
    (found is not none) == every track in patched.tracks { track[frame] is not :lost }
  }

  poses = List.filled_by(patched.frame_count, frame => pose_at(patched, frame))
  shapes = poses.map(found => found.map(whole => pose.centered(whole)))
  mended = slips.mended_poses(patched)
  steadied = List.filled_by(mended.size, frame => halfway_to_next(mended, frame))
  Motion { poses, shapes, mended, steadied }
}

fn halfway_to_next(poses: [Pose?], frame: Size) -> Pose? {
  if frame + 1 == poses.size { return none }
  pose.halfway(pose.centered(try poses[frame]), pose.centered(try poses[frame + 1]))
}

fn tracked(poses: [Pose?], frame: Int) -> [Point] {
  poses[frame] else panic("only tracked frames are measured")
}

pub fn Motion.pose(self, frame: Int) -> [Point] { tracked(@poses, frame) }

pub fn Motion.has_pose(self, frame: Int) -> Bool {
  0 <= frame < @poses.size and @poses[frame] is not none
}

// A cut also needs the frame before it and the frame after, to know the velocity at each end.
pub fn Motion.is_tracked(self, cut: Cut) -> Bool {
  claim result
    == (cut.start >= 1
      and cut.end() < @poses.size
      and every frame in cut.start - 1..=cut.end() { @poses[frame] is not none })

  cut.start >= 1
    and cut.end() < @poses.size
    and @poses[cut.start - 1..cut.end() + 1].all(found => found is not none)
}

// The longer side of the box around the figure, in a typical frame. It's 0 if no frame has a pose.
pub fn Motion.figure_size(self) -> F64 {
  sizes = @mended.filter_map(
    found => found.map(whole => Bounds.around(whole).extent().max_abs_component())
  )
  if sizes.is_empty() { 0.0 } else { pose.median(sizes) }
}

// How far the joints are from their average positions, in the trace's units. The repair cancels the
// drift from the cut's start to its end, which would leave a slowly sagging figure frozen, so this
// is measured both with and without that drift, and the smaller counts. Slips are left out.
pub fn Motion.movement(self, cut: Cut) -> F64 {
  frames = @steadied[cut.start..cut.end() - 1]
  count = F64(frames.size)
  at_start = tracked(@steadied, cut.start - 1)
  at_end = tracked(@steadied, cut.end() - 1)

  var mean = List.filled(at_start.size, Point.zero())
  for frame in 0..frames.size {
    for joint, point in tracked(frames, frame) { mean[joint] += point * (1.0 / count) }
  }

  var with_drift = 0.0, without_drift = 0.0
  for frame in 0..frames.size {
    shape = tracked(frames, frame)
    drifted = (F64(frame) - (count - 1.0) / 2.0) / F64(cut.length)
    with_drift += pose.distance(mean, shape)
    without_drift += pose.typical_length(
      shape.size,
      joint => shape[joint] - mean[joint] - (at_end[joint] - at_start[joint]) * drifted,
    )
  }

  min(with_drift, without_drift) / count
}

// How far the joints will move across the seam, once it's repaired: the average of the recorded
// steps into the first frame and out of the last, less that frame's share of the drift.
fn step_across(poses: [Pose?], cut: Cut) -> F64 {
  before = tracked(poses, cut.start - 1)
  first = tracked(poses, cut.start)
  last = tracked(poses, cut.end() - 1)
  after = tracked(poses, cut.end())
  pose.shape_length(first.size, joint => {
    step = (first[joint] - before[joint] + after[joint] - last[joint]) / 2.0
    drift = (last[joint] - before[joint] + after[joint] - first[joint]) / 2.0
    step - drift / F64(cut.length)
  })
}

// A slip can hide a pause at the seam, or make one, so the smaller step counts.
pub fn Motion.seam_step(self, cut: Cut) -> F64 {
  min(step_across(@poses, cut), step_across(@mended, cut))
}

// How the motion around a cut's end differs from the motion around its start, in the trace's units.
pub data Mismatch {
  pose: F64,
  velocity: F64,  // This is per frame, and includes a change in the speed of travel.
}

// How many frames on each side of both ends can be compared.
pub fn Motion.reach(self, cut: Cut) -> Int {
  var reach = 1
  while reach < min(seam_reach, cut.length)
      and @has_pose(cut.start - reach - 1)
      and @has_pose(cut.end() + reach) {
    reach += 1
  }

  reach
}

// The average velocity of a joint across the boundary just before `frame`.
fn Motion.velocity(self, joint: Int, frame: Int, reach: Int) -> Point {
  var total = Point.zero()
  for step in 0..reach {
    total += @pose(frame + step)[joint] - @pose(frame - 1 - step)[joint]
  }

  total / F64(reach * reach)
}

pub fn Motion.mismatch(self, cut: Cut) -> Mismatch {
  reach = @reach(cut)
  var apart = 0.0
  for step in -reach..reach {
    apart += pose.distance(tracked(@shapes, cut.start + step), tracked(@shapes, cut.end() + step))
  }

  velocity = pose.typical_length(
    @pose(cut.start).size,
    joint => @velocity(joint, cut.end(), reach) - @velocity(joint, cut.start, reach),
  )

  Mismatch { pose: apart / F64(2 * reach), velocity }
}
