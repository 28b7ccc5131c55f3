// Finds jumps, which are steps far longer than a cut's others, as when the camera is reframed.
import ./motion { Cut, Motion }
import ./pose { Pose }

// A jump is longer than the other steps by over this share of the figure's size. The little extra
// keeps float noise from taking a step that's just on the limit past it.
const jump_share = 0.25 + 1e-9

// How far each joint moves on entering each frame, slips aside. A step goes by the frame that it
// enters, and has no length if either of its frames has no pose.
pub type Steps { lengths: List<List<F64>>, margin: F64 }

pub fn Steps.new(motion: Motion, joint_count: Size) -> Steps {
  var lengths = List.filled(joint_count, List.filled(motion.poses.size, 0.0))
  var previous: Pose? = none
  for frame in 0..motion.poses.size {
    current = pose_for_steps(motion, frame)
    if previous is some(from) and current is some(to) {
      for joint, edit track in lengths { track[frame] = (to[joint] - from[joint]).length() }
    }

    previous = current
  }

  Steps { lengths, margin: jump_share * motion.figure_size() }
}

// Mending a slip puts the whole figure on a curve, which would spread a reframe right beside it
// over two steps. So the figure stays where most of its joints were traced, if that's nearer to one
// of the frames on either side.
fn pose_for_steps(motion: Motion, frame: Int) -> Pose? {
  if not motion.has_pose(frame) { return none }
  (traced, mended) = (motion.pose(frame), motion.mended_pose(frame))
  if traced == mended { return copy mended }
  in_place = pose.shifted(mended, pose.median_point(pose.difference(mended, traced)))
  is_nearer = to_neighbor(motion, frame, in_place) < to_neighbor(motion, frame, mended)
  if is_nearer { in_place } else { copy mended }
}

// How far the pose is from the nearer of those beside the frame.
fn to_neighbor(motion: Motion, frame: Int, whole: Pose) -> F64 {
  var nearest = F64.infinity()
  for other in [frame - 1, frame + 1] {
    if motion.has_pose(other) {
      nearest = min(nearest, pose.distance(whole, motion.mended_pose(other)))
    }
  }

  nearest
}

// Whether the joint moves further in this step than in any other between the cut's own frames, by
// over the margin. The later steps come first, so that a long rest isn't gone through many times.
fn Steps.jumps(self, cut: Cut, step: Int, joint: Int) -> Bool {
  track = @lengths[joint]
  limit = track[step] - @margin
  track[step + 1..cut.end()].all(other => other < limit)
    and track[cut.start + 1..step].all(other => other < limit)
}

// A filled point spreads a reframe over its gap, so only the joints that were traced count.
fn Steps.is_reframe(self, motion: Motion, cut: Cut, step: Int) -> Bool {
  var is_any_traced = false
  for joint in 0..@lengths.size {
    if motion.is_filled_in_step(step, joint) { continue }
    if not @jumps(cut, step, joint) { return false }
    is_any_traced = true
  }

  is_any_traced
}

// The step into the frame `step`, which rules out a cut.
pub data Jump { step: Int }

pub fn Steps.earliest_jump(self, motion: Motion, cut: Cut) -> Jump? {
  for step in cut.start + 1..cut.end() {
    if @is_reframe(motion, cut, step) { return Jump { step } }
  }

  none
}
