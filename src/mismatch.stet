// Measures how nearly a cut's end meets its start. It compares pairs of frames, each at one
// `offset` from the start and from the end.
import ./motion { Cut, Motion }
import ./pose
import ./recording { Point }
import ./seam_slip { Slip }

// How the motion around a cut's end differs from the motion around its start, in the trace's units.
pub data Mismatch {
  pose: F64,
  velocity: F64,  // This is per frame, and includes a change in the speed of travel.
}

// How much of a joint's position at this offset goes into its velocity across the cut's end or
// start.
fn velocity_share(offset: Int, reach: Int) -> F64 {
  (if offset < 0 { -1.0 } else { 1.0 }) / F64(reach * reach)
}

// A slip at the seam mostly spoils it, but can also hide a real difference. So the ends are
// compared as they were traced, and again without the likeliest slip, and the worse counts.
pub fn Mismatch.of(motion: Motion, cut: Cut) -> Mismatch {
  reach = motion.reach(cut)
  joint_count = motion.pose(cut.start).size
  var total_distance = 0.0, velocities = List.filled(joint_count, Point.zero())
  for offset in -reach..reach {
    (from, to) = (motion.pose(cut.start + offset), motion.pose(cut.end() + offset))
    total_distance += pose.shape_length(joint_count, joint => to[joint] - from[joint])
    share = velocity_share(offset, reach)
    for joint, edit velocity in velocities { velocity += (to[joint] - from[joint]) * share }
  }

  var velocity = pose.typical_length(joint_count, joint => velocities[joint])
  if seam_slip.find(motion, cut, reach, total_distance) is some(Slip { offset, stray }) {
    change = pose.difference(motion.pose(cut.start + offset), motion.pose(cut.end() + offset))
    as_traced = pose.shape_length(joint_count, joint => change[joint])
    corrected = pose.shape_length(joint_count, joint => change[joint] - stray[joint])
    total_distance += max(corrected - as_traced, 0.0)

    share = velocity_share(offset, reach)
    velocity = max(
      velocity,
      pose.typical_length(joint_count, joint => velocities[joint] - stray[joint] * share),
    )
  }

  Mismatch { pose: total_distance / F64(2 * reach), velocity }
}
