// Measures how much a figure moves, which is how far its joints are from their average places. It's
// in the trace's units, and leaves out travel.
import ./motion { Cut, Motion, tracked }
import ./pose { Pose }
import ./recording { Point }
import ./rigid { Rigid }
import ./skeleton { Skeleton }

// The shape halfway between each frame and the next, which has less jitter than either.
pub type Steadied { shapes: List<Pose?> }

pub fn Steadied.new(poses: [Pose?]) -> Steadied {
  Steadied { shapes: List.filled_by(poses.size, frame => halfway_to_next(poses, frame)) }
}

fn halfway_to_next(poses: [Pose?], frame: Size) -> Pose? {
  if frame + 1 == poses.size { return none }
  pose.halfway(pose.centered(try poses[frame]), pose.centered(try poses[frame + 1]))
}

// The repair cancels the drift from the cut's start to its end, which would leave a slowly sagging
// figure frozen. So this is measured both with and without that drift, and the smaller counts.
pub fn Steadied.movement(self, cut: Cut) -> F64 {
  frames = @shapes[cut.start..cut.end() - 1]
  count = F64(frames.size)
  drift = pose.difference(tracked(@shapes, cut.start - 1), tracked(@shapes, cut.end() - 1))

  var mean = List.filled(drift.size, Point.zero())
  for frame in 0..frames.size {
    for joint, point in tracked(frames, frame) { mean[joint] += point * (1.0 / count) }
  }

  var with_drift = 0.0, without_drift = 0.0
  for frame in 0..frames.size {
    shape = tracked(frames, frame)
    drifted = (F64(frame) - (count - 1.0) / 2.0) / F64(cut.length)

    // This is the search's hottest loop, so it takes both root mean squares in one pass.
    var squares = Point.zero(), squares_without = Point.zero()
    for joint, point in shape {
      offset = point - mean[joint]
      rest = offset - drift[joint] * drifted
      squares += offset.times(offset)
      squares_without += rest.times(rest)
    }

    with_drift += ((squares.x + squares.y) / F64(shape.size)).sqrt()
    without_drift += ((squares_without.x + squares_without.y) / F64(shape.size)).sqrt()
  }

  min(with_drift, without_drift) / count
}

// Measures one list of poses in both ways, since a bone that only changes length moves in the
// trace, but not once it's held as in the loop.
pub data Gauge { steadied: Steadied, held: Rigid }

fn Gauge.new(figure: Skeleton, motion: Motion, poses: [Pose?]) -> Gauge {
  Gauge { steadied: Steadied(poses), held: Rigid(figure, motion, poses) }
}

fn Gauge.exceeds(self, cut: Cut, stillness: F64) -> Bool {
  @steadied.movement(cut) > stillness and @held.movement(cut) > stillness
}

// The movement of any cut of a trace, without its slips. A point that's filled in while the figure
// hops moves in the mended poses, but not in the carried ones, so a cut has to move in both.
pub data Movement { mended: Gauge, carried: Gauge }

pub fn Movement.new(figure: Skeleton, motion: Motion) -> Movement {
  Movement {
    mended: Gauge(figure, motion, motion.mended),
    carried: Gauge(figure, motion, motion.carried),
  }
}

// The Movement that the report lists, and that a cut's score is a share of.
pub fn Movement.listed(self, cut: Cut) -> F64 { @mended.steadied.movement(cut) }

pub fn Movement.exceeds(self, cut: Cut, stillness: F64) -> Bool {
  @mended.exceeds(cut, stillness) and @carried.exceeds(cut, stillness)
}

// The movement of a finished loop, which has no drift, in just its own frames.
pub fn of_loop(cycle: [Pose]) -> F64 {
  shapes = cycle.map(whole => pose.centered(whole))
  mean = List.filled_by(shapes[0].size, joint => pose.center(shapes.map(shape => shape[joint])))
  shapes.map(shape => pose.distance(shape, mean)).sum() / F64(shapes.size)
}
