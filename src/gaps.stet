// Fills the short gaps in a recording, and keeps filled-in points apart from traced ones.
import ./recording { Point, Recording }
import ./runs { Run }

// What's known of one joint in one frame.
pub type Sample = traced(Point) | filled(Point) | lost

pub fn Sample.point(self) -> Point? {
  match self {
    :traced(point) | :filled(point) => point
    :lost => none
  }
}

pub type Patched { pub readonly frame_count: Size, pub readonly tracks: List<List<Sample>> }
  claim every track in @tracks { track.size == @frame_count }

pub data FilledPoint { frame: Int, joint: Int }

// Whether the joint was traced on both sides of this frame, with at most `max_gap` frames between.
pub spec fn is_bridged(track: [Point?], frame: Int, max_gap: Int) -> Bool {
  any before in 0..track.size {
    any after in 0..track.size {
      before < frame < after
        and after - before - 1 <= max_gap
        and track[before] is not none
        and track[after] is not none
    }
  }
}

// A traced point is kept as it is. A missing one is filled if its gap is short, and else is lost.
pub spec fn is_faithful(sample: Sample, track: [Point?], frame: Int, max_gap: Int) -> Bool {
  0 <= frame < track.size and match sample {
    :traced(point) => track[frame] is some(original) and identical(point, original)
    :filled(_) => track[frame] is none and is_bridged(track, frame, max_gap)
    :lost => track[frame] is none and not is_bridged(track, frame, max_gap)
  }
}

// These find the nearest traced frame, with at most `max_gap` frames between. Looking any further
// would take time by the square of an overlong gap.
fn traced_before(track: [Point?], frame: Size, max_gap: Int) -> Size? {
  first = if max_gap < frame { frame - 1 - max(max_gap, 0) } else { 0 }
  first + try track[first..frame].find_last_where(point => point is not none)
}

fn traced_after(track: [Point?], frame: Size, max_gap: Int) -> Size? {
  end = if max_gap < track.size - frame - 1 { frame + 2 + max(max_gap, 0) } else { track.size }
  frame + 1 + try track[frame + 1..end].find_where(point => point is not none)
}

// Evaluates the polynomial that passes through the points at `anchors` (Lagrange's form).
pub fn interpolate(anchors: [Int], frame: Int, point_at: fn(Int) -> Point) -> Point {
  var point = Point.zero()
  for anchor in anchors {
    var weight = 1.0
    for other in anchors {
      if other != anchor { weight *= F64(frame - other) / F64(anchor - other) }
    }

    point += point_at(anchor) * weight
  }

  point
}

// The traced frames that the curve across a gap passes through. A straight line would cut the
// corner of a swinging limb, so there's one more on each side, if `next_traced(frame, direction)`
// leads to one. It's at least a quarter of the gap away, since a nearer one's slope would be mostly
// jitter.
pub fn anchors_around(before: Int, after: Int, next_traced: fn(Int, Int) -> Int?) -> List<Int> {
  var anchors: List<Int> = [before, after]
  for (edge, direction) in [(before, -1), (after, 1)] {
    var outer = next_traced(edge, direction)
    while outer is some(frame) and 4 * (frame - edge).abs() < after - before - 1 {
      outer = next_traced(frame, direction)
    }

    if outer is some(frame) { anchors.push(frame) }
  }

  anchors
}

fn sample_at(track: [Point?], frame: Size, max_gap: Int) -> Sample {
  require frame < track.size
  claim is_faithful(result, track, frame, max_gap)

  if track[frame] is some(point) { return :traced(point) }
  before = traced_before(track, frame, max_gap) else return :lost
  after = traced_after(track, frame, max_gap) else return :lost
  if after - before - 1 > max_gap { return :lost }
  anchors = anchors_around(before, after, (from, direction) => {
    if direction < 0 {
      traced_before(track, from, max_gap)
    } else {
      traced_after(track, from, max_gap)
    }
  })

  :filled(interpolate(anchors, frame, at => track[at] else panic("an anchor was traced")))
}

fn fill_track(track: [Point?], max_gap: Int) -> List<Sample> {
  claim result.size == track.size
  claim every frame, sample in result { is_faithful(sample, track, frame, max_gap) }

  List.filled_by(track.size, frame => sample_at(track, frame, max_gap))
}

pub fn fill(trace: Recording, max_gap: Int) -> Patched {
  claim result.frame_count == trace.frame_count and result.tracks.size == trace.tracks.size
  claim every joint, samples in result.tracks {
    every frame, sample in samples { is_faithful(sample, trace.tracks[joint], frame, max_gap) }
  }

  tracks = trace.tracks.map(track => fill_track(track, max_gap))
  Patched { frame_count: trace.frame_count, tracks }
}

pub fn Patched.is_filled(self, frame: Int, joint: Int) -> Bool {
  0 <= joint < @tracks.size and 0 <= frame < @frame_count and @tracks[joint][frame] is :filled(_)
}

// Whether the joint was filled in, in this frame or the one before.
pub fn Patched.is_filled_in_step(self, frame: Int, joint: Int) -> Bool {
  @is_filled(frame - 1, joint) or @is_filled(frame, joint)
}

// Whether each frame has all of its joints traced, or none.
pub fn Patched.has_only_shared_gaps(self) -> Bool {
  for frame in 0..@frame_count {
    if 0 < @tracks.count(track => track[frame] is :traced(_)) < @tracks.size { return false }
  }

  true
}

// Lists the points that were filled in, by frame and then by joint.
pub fn Patched.filled_points(self) -> List<FilledPoint> {
  claim every point: FilledPoint { result.has(point) == @is_filled(point.frame, point.joint) }

  var points = List<FilledPoint>()
  for frame in 0..@frame_count {
    for joint in 0..@tracks.size {
      invariant every point: FilledPoint {
        points.has(point)
          == (@is_filled(point.frame, point.joint)
            and (point.frame < frame or point.frame == frame and point.joint < joint))
      }

      if @is_filled(frame, joint) { points.push(FilledPoint { frame, joint }) }
    }
  }

  points
}

// The gaps in a joint's track that weren't filled.
pub fn Patched.lost_runs(self, joint: Int) -> List<Run> {
  runs.of_marked(@tracks[joint].map(sample => sample is :lost))
}
