// Turns a cut into a loop. The repair changes the bones' angles and the figure's center, and never
// a joint's position by itself, so it can't stretch a bone.
import math { tau }
import vectors { vec2 }
import ./motion { Cut, Motion }
import ./pose { Pose }
import ./recording { Point }
import ./rigid { span_of }
import ./seam { Series }
import ./skeleton { Bone, Skeleton }

// Both loops play on the spot, and are centered on the origin.
pub data Loop {
  raw: List<Pose>,  // The cut as it was traced, with only its travel removed.
  repaired: List<Pose>,
  lengths: List<F64>,  // Each bone's, in the repaired loop.
  travel: Point,       // How far the figure went in one cycle.
  start: Point,        // How far to move the first frame, to put it back where it was traced.
}

// Jitter leaves the joints agreeing on where the figure is, to within this share of its size.
const leeway_share = 0.04

pub fn angle_of(span: Point) -> F64 { span.y.atan2(span.x) }

pub fn pointing(angle: F64, length: F64) -> Point { vec2(angle.cos(), angle.sin()) * length }

// The same angle, by as many whole turns as bring it nearest to `near`.
pub fn unwound(angle: F64, near: F64) -> F64 { angle + tau * ((near - angle) / tau).round() }

// How far a bone has turned from each of the `earlier` frames to the one a cycle later, whole turns
// aside. The less a pair of frames is trusted, the more it goes by the others, or else by no turn.
fn turns_between(earlier: [Point], later: [Point], length: F64) -> List<F64> {
  turns = List.filled_by(earlier.size, at => angle_of(later[at]) - angle_of(earlier[at]))
  trusts = List.filled_by(earlier.size, at => {
    rigid.trust_in_direction(min(earlier[at].length(), later[at].length()), length)
  })

  var total = pointing(0.0, max(1.0 - trusts.sum(), 0.0))
  for at, turn in turns { total += pointing(turn, trusts[at]) }
  usual = angle_of(total)
  List.filled_by(turns.size, at => usual + (unwound(turns[at], usual) - usual) * trusts[at])
}

// The bone's angle in each frame, without the jump of a whole turn as it passes through pi. Each
// frame of the margin is unwound from the one that it repeats, so that both ends go round alike.
fn angles_of(spans: [Point], margin: Size, length: F64) -> Series {
  var angles = List<F64>()
  for span in spans[margin..spans.size - margin] {
    angles.push(unwound(angle_of(span), near: angles.last() else 0.0))
  }

  count = angles.size
  turns = turns_between(spans[..2 * margin], spans[count..], length)
  whole_turns = unwound(0.0, near: angles[count - 1] - angles[0] - turns[margin])
  before = List.filled_by(margin, at => angles[count - margin + at] - whole_turns - turns[at])
  after = List.filled_by(margin, at => angles[at] + whole_turns + turns[margin + at])
  Series { values: before + angles + after, margin }
}

// The offset from the bone's parent to its child in each frame of the repaired loop.
fn repair_bone(
  bone: Bone,
  frames: [Pose],
  margin: Size,
  length: F64,
  smoothing: Int,
) -> List<Point> {
  angles = angles_of(frames.map(whole => span_of(bone, whole)), margin, length)
  closed = seam.smooth(angles.close(), smoothing)

  // Whole turns, as in a cartwheel, are motion and not mismatch, so they're put back.
  whole_turns = tau * (angles.drift() / tau).round()
  List.filled_by(closed.size, frame => {
    pointing(closed[frame] + whole_turns * seam.drift_share(frame, closed.size), length)
  })
}

// A pose that's centered on the origin, from the offset of each bone by its number.
pub fn assemble(skeleton: Skeleton, span_at: fn(Int) -> Point) -> Pose {
  var joints: Pose = [Point.zero()]
  for at, bone in skeleton.bones { joints.push(joints[bone.parent] + span_at(at)) }
  pose.centered(joints)
}

// A frame of the cut, or of the margin around it. The margin is never shown, and only steers the
// seam, so a slip there is left out. But a sharp turn can pass for a slip, so a frame is kept as it
// was traced if it's less than a step out of place, or is more like the one that it repeats.
fn frame_for(motion: Motion, cut: Cut, frame: Int) -> Pose {
  (traced, mended) = (motion.pose(frame), motion.mended_pose(frame))
  if cut.has(frame) or pose.distance(traced, mended) <= motion.mean_step(cut) { return copy traced }
  repeated = motion.pose(if frame < cut.start { frame + cut.length } else { frame - cut.length })
  is_slip = pose.shape_distance(mended, repeated) < pose.shape_distance(traced, repeated)
  if is_slip { copy mended } else { copy traced }
}

// Where to center the figure, once its bones have their lengths back, so that its joints stay where
// they were traced. Each joint has a say, but a misplaced one can't pull further than `leeway`.
fn fitted_center(skeleton: Skeleton, lengths: [F64], whole: [Point], leeway: F64) -> Point {
  rigid =
    assemble(skeleton, at => pointing(angle_of(span_of(skeleton.bones[at], whole)), lengths[at]))
  votes = pose.difference(rigid, whole)
  usual = pose.median_point(votes)
  pulls = votes.map(vote => (vote - usual).map(pull => pull.clamp(-leeway, leeway)))
  usual + pose.center(pulls)
}

// Where the figure is. A slip of most of its joints would drag the whole loop after it, even so far
// that its bones were lost in rounding, so that's only followed as far as the figure's own size.
fn center_of(
  skeleton: Skeleton,
  lengths: [F64],
  whole: [Point],
  mended: [Point],
  size: F64,
) -> Point {
  center = fitted_center(skeleton, lengths, whole, leeway_share * size)
  without_slip = fitted_center(skeleton, lengths, mended, leeway_share * size)
  if (center - without_slip).length() > size { without_slip } else { center }
}

pub fn make_loop(skeleton: Skeleton, motion: Motion, cut: Cut, smoothing: Int) -> Loop {
  claim result.raw.size == cut.length and result.repaired.size == cut.length

  close_cut(skeleton, motion, cut, smoothing, frame => frame_for(motion, cut, frame))
}

// The loop as if each slip had been traced where it's mended to.
pub fn loop_without_slips(skeleton: Skeleton, motion: Motion, cut: Cut, smoothing: Int) -> Loop {
  close_cut(skeleton, motion, cut, smoothing, frame => copy motion.mended_pose(frame))
}

fn close_cut(
  skeleton: Skeleton,
  motion: Motion,
  cut: Cut,
  smoothing: Int,
  pose_at: fn(Int) -> Pose,
) -> Loop {
  margin = motion.reach(cut)
  frames = List.filled_by(cut.length + 2 * margin, at => pose_at(cut.start - margin + at))
  lengths = rigid.lengths_in(skeleton, motion, cut)
  size = motion.figure_size()
  centers = List.filled_by(frames.size, at => {
    center_of(skeleton, lengths, frames[at], motion.mended_pose(cut.start - margin + at), size)
  })

  origin = pose.center(centers[margin..margin + cut.length])
  across = Series { values: centers.map(center => center.x - origin.x), margin }
  down = Series { values: centers.map(center => center.y - origin.y), margin }

  // Travel is the drift of the center. Only that is removed, so the figure keeps its bounce.
  travel = vec2(across.drift(), down.drift())
  raw = List.filled_by(cut.length, frame => {
    pose.shifted(frames[margin + frame], -origin - travel * seam.drift_share(frame, cut.length))
  })

  xs = seam.smooth(across.close(), smoothing)
  ys = seam.smooth(down.close(), smoothing)
  spans = List.filled_by(lengths.size, at => {
    repair_bone(skeleton.bones[at], frames, margin, lengths[at], smoothing)
  })

  repaired = List.filled_by(cut.length, frame => {
    pose.shifted(assemble(skeleton, at => spans[at][frame]), vec2(xs[frame], ys[frame]))
  })

  start = origin + travel * seam.drift_share(0, cut.length)
  Loop { raw, repaired, lengths, travel, start }
}

// How far a joint lands from where its last step would have carried it, on entering the frame.
pub fn jolt_of(cycle: [Pose], frame: Int, joint: Int) -> Point {
  earlier = cycle[(frame - 2).floor_mod(cycle.size)]
  previous = cycle[(frame - 1).floor_mod(cycle.size)]
  cycle[frame][joint] - previous[joint] * 2.0 + earlier[joint]
}

// The joints' typical jolt in each frame. The first is the jolt at the seam.
pub fn jolts(cycle: [Pose]) -> List<F64> {
  List.filled_by(cycle.size, frame => {
    pose.typical_length(cycle[frame].size, joint => jolt_of(cycle, frame, joint))
  })
}
