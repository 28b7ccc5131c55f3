// Measures a stretch of the motion: how much it moves, and how nearly its end meets its start.
import ./gaps { Patched }
import ./pose { Bounds, Pose }
import ./recording { Point }
import ./slips

// A stretch of frames to loop. It stops just short of `end()`, the frame that nearly repeats
// `start`, since playing both would double the first pose.
pub data Cut { start: Size, length: Size }

pub fn Cut.end(self) -> Int { @start + @length }

pub fn Cut.has(self, frame: Int) -> Bool { @start <= frame < @end() }

// The two ends of a cut are compared over this many frames on each side, to see through jitter.
const seam_reach = 3

pub type Motion {
  pub readonly poses: List<Pose?>,  // A frame has no pose if any of its joints is lost.
  mended: List<Pose?>,              // The poses without their slips.
  steadied: List<Pose?>,            // The shape halfway between mended poses, with less jitter.
  roughness: List<Pose?>,           // How far each joint is off the curve through its neighbors.
}

fn pose_at(patched: Patched, frame: Size) -> Pose? {
  require frame < patched.frame_count
  claim (result is not none) == every track in patched.tracks { track[frame] is not :lost }

  if patched.tracks.any(track => track[frame] is :lost) { return none }
  patched.tracks.filter_map(track => track[frame].point())
}

pub fn Motion.new(patched: Patched) -> Motion {
  claim result.poses.size == patched.frame_count
  claim every frame, found in result.poses {
    (found is not none) == every track in patched.tracks { track[frame] is not :lost }
  }

  poses = List.filled_by(patched.frame_count, frame => pose_at(patched, frame))
  mended = slips.mended_poses(patched)
  steadied = List.filled_by(mended.size, frame => halfway_to_next(mended, frame))
  roughness = List.filled_by(poses.size, frame => roughness_at(poses, frame))
  Motion { poses, mended, steadied, roughness }
}

// A slip shows here in full, and to a lesser degree in the two frames on each side.
fn roughness_at(poses: [Pose?], frame: Size) -> Pose? {
  if frame < 2 or frame + 2 >= poses.size { return none }
  near = pose.halfway(try poses[frame - 1], try poses[frame + 1])
  far = pose.halfway(try poses[frame - 2], try poses[frame + 2])
  curve = List.filled_by(near.size, joint => near[joint].mix(far[joint], -1.0 / 3.0))
  pose.difference(curve, try poses[frame])
}

fn halfway_to_next(poses: [Pose?], frame: Size) -> Pose? {
  if frame + 1 == poses.size { return none }
  pose.halfway(pose.centered(try poses[frame]), pose.centered(try poses[frame + 1]))
}

fn tracked(poses: [Pose?], frame: Int) -> [Point] {
  poses[frame] else panic("only tracked frames are measured")
}

pub fn Motion.pose(self, frame: Int) -> [Point] { tracked(@poses, frame) }

pub fn Motion.has_pose(self, frame: Int) -> Bool {
  0 <= frame < @poses.size and @poses[frame] is not none
}

// A cut also needs the frame before it and the frame after, to know the velocity at each end.
pub fn Motion.is_tracked(self, cut: Cut) -> Bool {
  claim result
    == (cut.start >= 1
      and cut.end() < @poses.size
      and every frame in cut.start - 1..=cut.end() { @poses[frame] is not none })

  cut.start >= 1
    and cut.end() < @poses.size
    and @poses[cut.start - 1..cut.end() + 1].all(found => found is not none)
}

// The longer side of the box around the figure, in a typical frame. It's 0 if no frame has a pose.
pub fn Motion.figure_size(self) -> F64 {
  sizes = @mended.filter_map(
    found => found.map(whole => Bounds.around(whole).extent().max_abs_component())
  )
  if sizes.is_empty() { 0.0 } else { pose.median(sizes) }
}

// How far the joints are from their average positions, in the trace's units. The repair cancels the
// drift from the cut's start to its end, which would leave a slowly sagging figure frozen, so this
// is measured both with and without that drift, and the smaller counts. Slips are left out.
pub fn Motion.movement(self, cut: Cut) -> F64 {
  frames = @steadied[cut.start..cut.end() - 1]
  count = F64(frames.size)
  drift = pose.difference(tracked(@steadied, cut.start - 1), tracked(@steadied, cut.end() - 1))

  var mean = List.filled(drift.size, Point.zero())
  for frame in 0..frames.size {
    for joint, point in tracked(frames, frame) { mean[joint] += point * (1.0 / count) }
  }

  var with_drift = 0.0, without_drift = 0.0
  for frame in 0..frames.size {
    shape = tracked(frames, frame)
    drifted = (F64(frame) - (count - 1.0) / 2.0) / F64(cut.length)

    // This is the search's hottest loop, so it takes both root mean squares in one pass.
    var squares = Point.zero(), squares_without = Point.zero()
    for joint, point in shape {
      offset = point - mean[joint]
      rest = offset - drift[joint] * drifted
      squares += offset.times(offset)
      squares_without += rest.times(rest)
    }

    with_drift += ((squares.x + squares.y) / F64(shape.size)).sqrt()
    without_drift += ((squares_without.x + squares_without.y) / F64(shape.size)).sqrt()
  }

  min(with_drift, without_drift) / count
}

// How far the joints will move across the seam, once it's repaired: the average of the recorded
// steps into the first frame and out of the last, less that frame's share of the drift.
fn step_across(poses: [Pose?], cut: Cut) -> F64 {
  before = tracked(poses, cut.start - 1)
  first = tracked(poses, cut.start)
  last = tracked(poses, cut.end() - 1)
  after = tracked(poses, cut.end())
  pose.shape_length(first.size, joint => {
    step = (first[joint] - before[joint] + after[joint] - last[joint]) / 2.0
    drift = (last[joint] - before[joint] + after[joint] - first[joint]) / 2.0
    step - drift / F64(cut.length)
  })
}

// A slip can hide a pause at the seam, or make one, so the smaller step counts.
pub fn Motion.seam_step(self, cut: Cut) -> F64 {
  min(step_across(@poses, cut), step_across(@mended, cut))
}

// How the motion around a cut's end differs from the motion around its start, in the trace's units.
pub data Mismatch {
  pose: F64,
  velocity: F64,  // This is per frame, and includes a change in the speed of travel.
}

// How many frames on each side of both ends can be compared.
pub fn Motion.reach(self, cut: Cut) -> Int {
  var reach = 1
  while reach < min(seam_reach, cut.length)
      and @has_pose(cut.start - reach - 1)
      and @has_pose(cut.end() + reach) {
    reach += 1
  }

  reach
}

// Compares how far out of line two frames are. A cycle's own turns are the same in both and cancel,
// so even a small slip shows. Near a gap or an end of the trace there's no curve to go by, and only
// the slips that were mended show.
fn Motion.compare_strays<R: Owned>(self, from: Int, to: Int, how: fn([Point], [Point]) -> R) -> R {
  if @roughness[from] is some(before) and @roughness[to] is some(after) {
    return how(before, after)
  }

  how(
    pose.difference(tracked(@mended, from), @pose(from)),
    pose.difference(tracked(@mended, to), @pose(to)),
  )
}

// The frame that's most out of line, in steps from the cut's ends, and by how much it stands out
// from the jitter. It looks two frames past `reach`, so that a slip there isn't blamed on another.
fn Motion.likeliest_slip(self, cut: Cut, reach: Int, apart: F64) -> (Int, Pose)? {
  var likeliest = 0, most = 0.0, least = F64.infinity()
  for step in -reach - 2..reach + 2 {
    if not (@has_pose(cut.start + step) and @has_pose(cut.end() + step)) { continue }
    size = @compare_strays(cut.start + step, cut.end() + step, pose.distance)
    least = min(least, size)
    if size > most {
      most = size
      likeliest = step
    }
  }

  if most == 0.0 or likeliest < -reach or likeliest >= reach { return none }
  (from, to) = (cut.start + likeliest, cut.end() + likeliest)

  // With no curve, a sharp turn may be taken for a slip at one end alone. But a slip can't be
  // hiding much more than the other frames show, which adds up to `apart`.
  has_curves = @roughness[from] is not none and @roughness[to] is not none
  excess = if has_curves { most - least } else { min(most - least, 2.0 * apart) }
  (likeliest, @compare_strays(from, to, pose.difference).map(offset => offset * (excess / most)))
}

// How much of a joint's position at this step goes into its velocity across the cut's end or start.
fn velocity_share(step: Int, reach: Int) -> F64 {
  (if step < 0 { -1.0 } else { 1.0 }) / F64(reach * reach)
}

// A slip at the seam mostly spoils it, but can also hide a real difference. So the ends are
// compared as they were traced, and again without the likeliest slip, and the worse counts.
pub fn Motion.mismatch(self, cut: Cut) -> Mismatch {
  reach = @reach(cut)
  joint_count = @pose(cut.start).size
  var apart = 0.0, velocities = List.filled(joint_count, Point.zero())
  for step in -reach..reach {
    (from, to) = (@pose(cut.start + step), @pose(cut.end() + step))
    apart += pose.shape_length(joint_count, joint => to[joint] - from[joint])
    share = velocity_share(step, reach)
    for joint, edit velocity in velocities { velocity += (to[joint] - from[joint]) * share }
  }

  var velocity = pose.typical_length(joint_count, joint => velocities[joint])
  if @likeliest_slip(cut, reach, apart) is some((step, stray)) {
    change = pose.difference(@pose(cut.start + step), @pose(cut.end() + step))
    as_traced = pose.shape_length(joint_count, joint => change[joint])
    corrected = pose.shape_length(joint_count, joint => change[joint] - stray[joint])
    apart += max(corrected - as_traced, 0.0)

    share = velocity_share(step, reach)
    velocity = max(
      velocity,
      pose.typical_length(joint_count, joint => velocities[joint] - stray[joint] * share),
    )
  }

  Mismatch { pose: apart / F64(2 * reach), velocity }
}
