// The figure with each bone held at one length, as it is in a repaired loop. Then a bone that only
// points toward the camera and away doesn't move at all.
import sorted/numbers
import ./motion { Cut, Motion }
import ./pose { Pose }
import ./recording { Point }
import ./runs { Run }
import ./skeleton { Bone, Skeleton }

pub fn span_of(bone: Bone, whole: [Point]) -> Point { whole[bone.child] - whole[bone.parent] }

// How far to trust the direction of a bone of this `length`, where it's `traced` shorter. Under
// half its length, as when it points at the camera, jitter can turn it any way at all.
pub fn trust_in_direction(traced: F64, length: F64) -> F64 {
  if 2.0 * traced >= length { 1.0 } else { (2.0 * traced / length).powi(2) }
}

// One bone through a run of the trace's frames, without its slips.
data BoneTrack {
  parent: Size,
  first: Int,  // The frame that the lists begin with.
  lengths: List<F64>,
  sure_lengths: List<F64>,  // Infinite where an end isn't sure, so that a sort puts those last.
  directions: List<Point>,  // Halfway to the next frame's, as a steadied pose is.
}

fn BoneTrack.new(bone: Bone, motion: Motion, poses: [Pose?], frames: Run) -> BoneTrack {
  // No cut reads a frame that has no pose.
  spans = poses[frames.start..frames.end].map(found => {
    if found is some(whole) { span_of(bone, whole) } else { Point.zero() }
  })

  lengths = spans.map(span => span.length())
  sure_lengths = List.filled_by(spans.size, at => {
    frame = frames.start + at
    is_sure = motion.is_sure(frame, bone.parent) and motion.is_sure(frame, bone.child)
    if is_sure { lengths[at] } else { F64.infinity() }
  })

  directions = List.filled_by(max(spans.size - 1, 0), frame => {
    spans[frame].normalize_or_zero().mix(spans[frame + 1].normalize_or_zero(), 0.5)
  })

  BoneTrack { parent: bone.parent, first: frames.start, lengths, sure_lengths, directions }
}

// Where the cut's frames start and end in the lists.
fn BoneTrack.bounds_of(self, cut: Cut) -> (Int, Int) { (cut.start - @first, cut.end() - @first) }

// The search can take millions of these, for which `pose.median` is too slow.
fn finite_median(values: [F64]) -> F64? {
  var ordered = copy values
  numbers.sort_floats(edit ordered)
  last = try ordered.find_last_where(value => value < F64.infinity())
  (ordered[last / 2] + ordered[(last + 1) / 2]) / 2.0
}

// The bone's median length in the cut. A slip and the points that are filled from it can be most of
// a cut, so only the frames in which both ends are sure count, if there are any.
fn BoneTrack.length_in(self, cut: Cut) -> F64 {
  (start, end) = @bounds_of(cut)
  finite_median(@sure_lengths[start..end]) else pose.median(@lengths[start..end])
}

// How far the bone's child is from its average place, given how far its `parent` is. There's an
// offset for each of the cut's steps, and the first and last are the steps in and out of it.
fn BoneTrack.swing(self, cut: Cut, parent: [Point]) -> List<Point> {
  length = @length_in(cut)
  (start, end) = @bounds_of(cut)
  directions = @directions[start - 1..end]
  traced = @lengths[start - 1..end + 1]

  // A direction that can't be trusted is taken to be the usual one.
  weights = List.filled_by(directions.size, step => {
    length * trust_in_direction(min(traced[step], traced[step + 1]), length)
  })

  var total = Point.zero(), total_weight = 0.0
  for step in 1..cut.length {
    total += directions[step] * weights[step]
    total_weight += weights[step]
  }

  if total_weight == 0.0 { return copy parent }
  usual = total / total_weight
  List.filled_by(directions.size, step => parent[step] + (directions[step] - usual) * weights[step])
}

// The length that each bone has in the cut's loop.
pub fn lengths_in(skeleton: Skeleton, motion: Motion, cut: Cut) -> List<F64> {
  frames = Run { start: cut.start, end: cut.end() }
  skeleton.bones.map(bone => BoneTrack(bone, motion, motion.mended, frames).length_in(cut))
}

pub type Rigid { bones: List<BoneTrack> }

// Holds the bones of these `poses`, which are the motion's mended or carried ones.
pub fn Rigid.new(skeleton: Skeleton, motion: Motion, poses: [Pose?]) -> Rigid {
  whole_trace = Run { start: 0, end: poses.size }
  Rigid { bones: skeleton.bones.map(bone => BoneTrack(bone, motion, poses, whole_trace)) }
}

// What `Steadied.movement` would be if the bones had those lengths in every frame. It goes a joint
// at a time, since building a pose for each frame of each cut would be too slow.
pub fn Rigid.movement(self, cut: Cut) -> F64 {
  zeros = List.filled(cut.length + 1, Point.zero())
  var joints: List<List<Point>> = [zeros]
  for bone in @bones { joints.push(bone.swing(cut, joints[bone.parent])) }

  var centers = copy zeros
  for offsets in joints {
    for step, offset in offsets { centers[step] += offset * (1.0 / F64(joints.size)) }
  }

  drifted = List.filled_by(cut.length, step => F64(step) / F64(cut.length) - 0.5)
  var squares = copy zeros, squares_without = copy zeros
  for offsets in joints {
    drift = (offsets[cut.length] - centers[cut.length]) - (offsets[0] - centers[0])
    for step in 1..cut.length {
      offset = offsets[step] - centers[step]
      rest = offset - drift * drifted[step]
      squares[step] += offset.times(offset)
      squares_without[step] += rest.times(rest)
    }
  }

  min(
    mean_distance(squares[1..cut.length], joints.size),
    mean_distance(squares_without[1..cut.length], joints.size),
  )
}

// The average, over the steps, of the joints' root mean square.
fn mean_distance(squares: [Point], joint_count: Size) -> F64 {
  squares.map(square => ((square.x + square.y) / F64(joint_count)).sqrt()).sum() / F64(squares.size)
}
