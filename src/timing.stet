// Fits a repaired loop to another number of frames, and says when that's too few. Like the repair,
// it moves bones by their angles and the figure as a whole, so it can't stretch a bone.
import ./doubling
import ./motion { Cut, Motion }
import ./movement
import ./pose { Pose }
import ./recording { Point }
import ./repair { Loop, angle_of, unwound }
import ./rigid { span_of }
import ./skeleton { Bone, Skeleton }

pub type FrameCount = Int where 3 <= it <= 10_000, "must be from 3 to 10,000"

// The value this `share` of the way from the second of four frames to the third. The curve passes
// through each frame with the slope between its neighbors (Catmull-Rom), so it has no corners.
fn on_curve(values: [F64], share: F64) -> F64 {
  [before, from, to, after] = values else panic("a curve needs four frames")
  step = to - from
  (leaving, arriving) = ((to - before) / 2.0, (after - from) / 2.0)
  bend = (leaving - step) * (1.0 - share) - (arriving - step) * share
  from + share * (step + (1.0 - share) * bend)
}

// The bone's angle in each pose, going the shorter way round from each to the next.
fn angles_in(poses: [Pose], bone: Bone) -> List<F64> {
  var angles = List<F64>()
  for whole in poses {
    angles.push(unwound(angle_of(span_of(bone, whole)), near: angles.last() else 0.0))
  }

  angles
}

// The joint that a curve follows best. If the figure hung from any other, or from its center, a
// joint that should be still would wobble between frames.
fn steadiest_joint(cycle: [Pose]) -> Size {
  unevenness = List.filled_by(cycle[0].size, joint => {
    List.filled_by(cycle.size, frame => repair.jolt_of(cycle, frame, joint).length_squared()).sum()
  })

  unevenness.find_min_by(total => total) else panic("a figure has joints")
}

fn pose_between(skeleton: Skeleton, cycle: Loop, anchor: Size, frame: Int, share: F64) -> Pose {
  near = List.filled_by(4, at => cycle.repaired[(frame - 1 + at).floor_mod(cycle.repaired.size)])
  shape = repair.assemble(skeleton, at => {
    repair.pointing(on_curve(angles_in(near, skeleton.bones[at]), share), cycle.lengths[at])
  })

  place = Point {
    x: on_curve(near.map(whole => whole[anchor].x), share),
    y: on_curve(near.map(whole => whole[anchor].y), share),
  }

  pose.shifted(shape, place - shape[anchor])
}

// Frame k of the result shows the repaired loop k * length / count frames in.
pub fn retime(skeleton: Skeleton, cycle: Loop, count: FrameCount) -> List<Pose> {
  claim result.size == count
  claim every at in 0..count {
    if at * cycle.repaired.size % count == 0 {
      identical(result[at], cycle.repaired[at * cycle.repaired.size / count])
    }
  }

  length = cycle.repaired.size
  anchor = steadiest_joint(cycle.repaired)
  List.filled_by(count, at => {
    (frame, rest) = (at * length / count, at * length % count)
    if rest == 0 { return copy cycle.repaired[frame] }
    pose_between(skeleton, cycle, anchor, frame, share: F64(rest) / F64(count))
  })
}

// What a loop can lose when it's given fewer frames.
pub type Flaw = too_still | doubled

// What's wrong with the cut's loop in `count` frames, if anything. It has to move by more than
// `stillness`, which is in the trace's units.
pub fn flaw_of(
  skeleton: Skeleton,
  motion: Motion,
  cut: Cut,
  smoothing: Int,
  count: FrameCount,
  stillness: F64,
) -> Flaw? {
  // Slowing a loop is never refused.
  claim if count >= cut.length { result is none }

  if count >= cut.length { return none }

  // A slip could pass for movement or hide a doubled pose, so the loop is judged without slips too.
  cycle = repair.make_loop(skeleton, motion, cut, smoothing)
  mended = repair.loop_without_slips(skeleton, motion, cut, smoothing)
  (quick, quick_mended) = (retime(skeleton, cycle, count), retime(skeleton, mended, count))
  if not (movement.of_loop(quick) > stillness and movement.of_loop(quick_mended) > stillness) {
    return :too_still
  }

  is_moving = doubling.quickened_moves_at_seam(motion, cut, quick, cycle.repaired)
    and doubling.quickened_moves_at_seam(motion, cut, quick_mended, mended.repaired)
  if is_moving { none } else { :doubled }
}
