// Estimates how shaky the tracing is, so that jitter isn't taken for a step.
import ./pose { Pose }

// A frame's jitter is judged from this many frames on each side.
const window_reach = 15

// Jitter leaves a joint this many times further from the curve through its neighbors than from
// where it should be. It's the square root of 70, over 6.
const roughness_gain = 1.394

// How far the figure's shape changes from the frame before.
pub fn step_into(poses: [Pose?], frame: Size) -> F64? {
  if frame == 0 { return none }
  pose.shape_size(pose.difference(try poses[frame - 1], try poses[frame]))
}

// The value that this share of those around the frame are below.
fn quantile_around(values: [F64?], frame: Int, share: F64) -> F64? {
  near = values[max(frame - window_reach, 0)..min(frame + window_reach + 1, values.size)]
  ordered = near.filter_map(value => value).sorted_by(value => value)
  ordered.get((share * F64(ordered.size)).to_int_clamped(0, ordered.size))
}

// How far jitter puts the figure's shape out around each frame, in the trace's units. Roughness
// shows it in smooth motion, and the smaller steps show it where poses are held. Real motion only
// adds to either, so the smaller counts.
pub fn levels(poses: [Pose?]) -> List<F64> {
  roughness = List.filled_by(
    poses.size,
    frame => roughness_at(poses, frame).map(offsets => pose.shape_size(offsets)),
  )
  steps = List.filled_by(poses.size, frame => step_into(poses, frame))
  List.filled_by(poses.size, frame => {
    rough = quantile_around(roughness, frame, 0.5) else return 0.0
    small_step = quantile_around(steps, frame, 0.25) else return 0.0
    min(rough / roughness_gain, small_step)
  })
}

// How far each joint is off the curve through its neighbors. A slip shows here in full, and to a
// lesser degree in the two frames on each side.
pub fn roughness_at(poses: [Pose?], frame: Size) -> Pose? {
  if frame < 2 or frame + 2 >= poses.size { return none }
  near = pose.halfway(try poses[frame - 1], try poses[frame + 1])
  far = pose.halfway(try poses[frame - 2], try poses[frame + 2])
  curve = List.filled_by(near.size, joint => near[joint].mix(far[joint], -1.0 / 3.0))
  pose.difference(curve, try poses[frame])
}
