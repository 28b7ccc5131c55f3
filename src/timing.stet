// Fits a repaired loop to another number of frames. Like the repair, it moves bones by their angles
// and the figure as a whole, so it can't stretch a bone.
import ./motion { Cut, Motion }
import ./pose { Pose }
import ./recording { Point }
import ./repair { Loop, angle_of, unwound }
import ./rigid { span_of }
import ./skeleton { Bone, Skeleton }

pub type FrameCount = Int where 3 <= it <= 10_000, "must be from 3 to 10,000"

// The value this `share` of the way from the second of four frames to the third. The curve passes
// through each frame with the slope between its neighbors (Catmull-Rom), so it has no corners.
fn on_curve(values: [F64], share: F64) -> F64 {
  [before, from, to, after] = values else panic("a curve needs four frames")
  step = to - from
  (leaving, arriving) = ((to - before) / 2.0, (after - from) / 2.0)
  bend = (leaving - step) * (1.0 - share) - (arriving - step) * share
  from + share * (step + (1.0 - share) * bend)
}

// The bone's angle in each pose, going the shorter way round from each to the next.
fn angles_in(poses: [Pose], bone: Bone) -> List<F64> {
  var angles = List<F64>()
  for whole in poses {
    angles.push(unwound(angle_of(span_of(bone, whole)), near: angles.last() else 0.0))
  }

  angles
}

// The joint that a curve follows best. If the figure hung from any other, or from its center, a
// joint that should be still would wobble between frames.
fn steadiest_joint(cycle: [Pose]) -> Size {
  unevenness = List.filled_by(cycle[0].size, joint => {
    List.filled_by(cycle.size, frame => repair.jolt_of(cycle, frame, joint).length_squared()).sum()
  })

  unevenness.find_min_by(total => total) else panic("a figure has joints")
}

fn pose_between(skeleton: Skeleton, cycle: Loop, anchor: Size, frame: Int, share: F64) -> Pose {
  near = List.filled_by(4, at => cycle.repaired[(frame - 1 + at).floor_mod(cycle.repaired.size)])
  shape = repair.assemble(skeleton, at => {
    repair.pointing(on_curve(angles_in(near, skeleton.bones[at]), share), cycle.lengths[at])
  })

  place = Point {
    x: on_curve(near.map(whole => whole[anchor].x), share),
    y: on_curve(near.map(whole => whole[anchor].y), share),
  }

  pose.shifted(shape, place - shape[anchor])
}

// Frame k of the result shows the repaired loop k * length / count frames in.
pub fn retime(skeleton: Skeleton, cycle: Loop, count: FrameCount) -> List<Pose> {
  claim result.size == count
  claim every at in 0..count {
    if at * cycle.repaired.size % count == 0 {
      identical(result[at], cycle.repaired[at * cycle.repaired.size / count])
    }
  }

  length = cycle.repaired.size
  anchor = steadiest_joint(cycle.repaired)
  List.filled_by(count, at => {
    (frame, rest) = (at * length / count, at * length % count)
    if rest == 0 { return copy cycle.repaired[frame] }
    pose_between(skeleton, cycle, anchor, frame, share: F64(rest) / F64(count))
  })
}

// What a loop can lose when it's given fewer frames.
pub type Flaw = too_still | doubled

// How far the joints are from their average places, leaving out where the figure is.
fn movement(cycle: [Pose]) -> F64 {
  shapes = cycle.map(whole => pose.centered(whole))
  mean = List.filled_by(shapes[0].size, joint => pose.center(shapes.map(shape => shape[joint])))
  shapes.map(shape => pose.distance(shape, mean)).sum() / F64(shapes.size)
}

// How far the figure's shape changes on entering the frame. The first step is across the seam.
fn step_into(cycle: [Pose], frame: Int) -> F64 {
  pose.shape_distance(cycle[(frame - 1).floor_mod(cycle.size)], cycle[frame])
}

fn mean_step(cycle: [Pose]) -> F64 {
  List.filled_by(cycle.size, frame => step_into(cycle, frame)).sum() / F64(cycle.size)
}

// Whether the cut's loop, in its own frames, all but stops at the seam. A slip can make the other
// steps look long, so it has to do that without its slips too.
pub fn stalls_at_seam(skeleton: Skeleton, motion: Motion, cut: Cut, smoothing: Int) -> Bool {
  stalls(repair.make_loop(skeleton, motion, cut, smoothing).repaired)
    and stalls(repair.loop_without_slips(skeleton, motion, cut, smoothing).repaired)
}

fn stalls(cycle: [Pose]) -> Bool { step_into(cycle, 0) <= mean_step(cycle) / 12.0 }

// As in the search, the seam's step has to be over a twelfth of the average step, on top of the
// `doubt` that jitter leaves. But the `original` seam has been told from jitter by the search, or
// named, so a step that's longer than that one is in no doubt.
fn moves_through_seam(cycle: [Pose], original: [Pose], doubt: F64) -> Bool {
  pace = mean_step(cycle)
  step = step_into(cycle, 0)
  step > pace / 12.0
    and (step > pace / 12.0 + min(doubt, pace / 2.0) or step > step_into(original, 0))
}

// What's wrong with the cut's loop in `count` frames, if anything. It has to move by more than
// `stillness`, which is in the trace's units.
pub fn flaw_of(
  skeleton: Skeleton,
  motion: Motion,
  cut: Cut,
  smoothing: Int,
  count: FrameCount,
  stillness: F64,
) -> Flaw? {
  // Slowing a loop is never refused.
  claim if count >= cut.length { result is none }

  if count >= cut.length { return none }

  // A slip could pass for movement or hide a doubled pose, so the loop is judged without slips too.
  cycle = repair.make_loop(skeleton, motion, cut, smoothing)
  mended = repair.loop_without_slips(skeleton, motion, cut, smoothing)
  (quick, quick_mended) = (retime(skeleton, cycle, count), retime(skeleton, mended, count))
  if not (movement(quick) > stillness and movement(quick_mended) > stillness) { return :too_still }

  doubt = motion.seam_doubt(cut, 0, 0)
  is_moving = moves_through_seam(quick, cycle.repaired, doubt)
    and moves_through_seam(quick_mended, mended.repaired, doubt)
  if is_moving { none } else { :doubled }
}
