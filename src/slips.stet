// Finds slips, which are single frames with joints out of place, and works out the poses without
// them. Those poses are only for measuring, since a loop keeps each point as it was traced.
import ./gaps { Patched, Sample }
import ./pose { Pose }
import ./recording { Point }

// A coordinate may be wrong by this share of its size, from rounding alone.
const rounding = 1e-12

// Up to two traced frames, the nearest in this direction, and not beyond an unfilled gap.
fn anchors(track: [Sample], frame: Int, direction: Int) -> List<Int> {
  var found = List<Int>(), at = frame + direction
  while found.size < 2 and track.get(at) is some(sample) and sample is not :lost {
    if sample is :traced(_) { found.push(at) }
    at += direction
  }

  found
}

fn known(track: [Sample], anchor: Int) -> Point {
  track[anchor].point() else panic("an anchor was traced")
}

fn curve_through(track: [Sample], frames: [Int], frame: Int) -> Point {
  gaps.interpolate(frames, frame, at => known(track, at))
}

// How a frame is judged. Across a gap, a curve would magnify a slip, so it's straight there. The
// line from past a gap may come from the next slip, so the frame is also tried without that line.
// `margin` widens the limit on real motion. At 1, a frame beside a slip could be right on it, and
// beside a gap the motion is harder to foresee.
table Stencil    | margin: F64 {
  usual          | 1.05
  across_gaps    | 1.5
  near_side_only | 1.5
}

// Where a joint is in one frame, and where the frames around it would put it.
data Guess {
  given: Point,
  between: Point,     // On a curve through both sides.
  lines: [Point; 2],  // On a straight line from each side alone.
  ends: [Point; 2],   // At the outermost anchor on each side.
}

fn guess_at(track: [Sample], frame: Int, stencil: Stencil) -> Guess? {
  // A filled point is on the curve already, and only shows where the figure should be.
  given = try track[frame].point()
  if track[frame] is :filled(_) {
    return Guess { given, between: given, lines: [given; 2], ends: [given; 2] }
  }

  before = anchors(track, frame, -1)
  after = anchors(track, frame, 1)
  first = try before.last()
  last = try after.last()

  // A lopsided curve could make the frame between two slips look like one.
  each_side = if stencil is :usual { min(before.size, after.size) } else { 1 }
  between = curve_through(track, before[..each_side] + after[..each_side], frame)
  var lines = [curve_through(track, before, frame), curve_through(track, after, frame)]
  if stencil is :near_side_only and (first == frame - 2) != (last == frame + 2) {
    lines[if first == frame - 2 { 1 } else { 0 }] = between
  }

  Guess { given, between, lines, ends: [known(track, first), known(track, last)] }
}

// How far to trust a frame, from 1 for real motion to 0 for a slip. Even where real motion starts,
// stops or turns, it's no further from the curve than one of the lines is, and one of the ends. The
// same goes for a good frame beside a slip. Trust fades out by twice that distance.
fn trust_in(guesses: [Guess], margin: F64, distance: fn([Point], [Point]) -> F64) -> F64 {
  given = guesses.map(guess => guess.given)
  between = guesses.map(guess => guess.between)
  var to_lines = 0.0, to_ends = 0.0, magnitude = 0.0
  for side in 0..2 {
    line = guesses.map(guess => guess.lines[side])
    to_lines = max(to_lines, distance(line, between))
    to_ends = max(to_ends, distance(guesses.map(guess => guess.ends[side]), between))
    magnitude = max(magnitude, pose.center(line).length())
  }

  // A slip may be so far off that shapes are lost in rounding, in its own frame and in these lines.
  limit = margin * min(to_lines, to_ends) + rounding * magnitude
  off = distance(given, between) + rounding * pose.distance(given, between)
  if off <= limit { 1.0 } else { max(2.0 - off / limit, 0.0) }
}

fn shape_distance(from: [Point], to: [Point]) -> F64 {
  pose.distance(pose.centered(from), pose.centered(to))
}

fn is_beside_gap(patched: Patched, frame: Int) -> Bool {
  patched.tracks.any(track => {
    [-2, -1, 1, 2].any(step => track.get(frame + step) is some(:filled(_)))
  })
}

data Suspect { frame: Int, trust: F64, distance: F64 }

// Travel can be as sudden as it likes, except beside a gap, where a jump of the whole figure throws
// just the points that are filled.
fn suspect_at(patched: Patched, frame: Int) -> Suspect? {
  has_gap = is_beside_gap(patched, frame)
  stencils: List<Stencil> = if has_gap { [:across_gaps, :near_side_only] } else { [:usual] }
  var trust = 1.0, distance = 0.0
  for stencil in stencils {
    guesses = patched.tracks.filter_map(track => guess_at(track, frame, stencil))
    if guesses.is_empty() { return none }
    trust = min(trust, trust_in(guesses, stencil.margin, shape_distance))
    if has_gap {
      trust = min(trust, trust_in(guesses, stencil.margin, pose.distance))
    }

    distance = pose.typical_length(guesses.size, at => guesses[at].given - guesses[at].between)
  }

  if trust < 1.0 { Suspect { frame, trust, distance } } else { none }
}

// How far to trust each frame. A slip can throw suspicion on the next frame, or beside a gap on the
// next two, so there the one that's furthest out of place takes the blame.
fn judge_frames(patched: Patched) -> List<F64> {
  count = patched.frame_count
  suspects = List.filled_by(count, frame => suspect_at(patched, frame)).filter_map(found => found)
  var trusts = List.filled(count, 1.0)
  for Suspect { frame, trust, .. } in suspects.sorted_by(suspect => -suspect.distance) {
    reach = if is_beside_gap(patched, frame) { 2 } else { 1 }
    around = trusts[max(frame - reach, 0)..min(frame + reach + 1, count)]
    if around.all(other => other > 0.0) { trusts[frame] = trust }
  }

  trusts
}

// Fills each slip in like a gap. The gaps are filled again too, since they may have spread a slip.
fn mend_track(track: [Sample], trusts: [F64]) -> List<Point?> {
  var samples = copy track
  for frame, edit sample in samples {
    if trusts[frame] == 0.0 and sample is :traced(point) { sample = :filled(point) }
  }

  List.filled_by(track.size, frame => {
    point = try samples[frame].point()
    trust = if samples[frame] is :traced(_) { trusts[frame] } else { 0.0 }
    if trust == 1.0 { return point }
    around = anchors(samples, frame, -1) + anchors(samples, frame, 1)
    if around.is_empty() { point } else { curve_through(samples, around, frame).mix(point, trust) }
  })
}

// Each frame's pose, with each slip put back on the curve. It's none if a joint is lost.
pub fn mended_poses(patched: Patched) -> List<Pose?> {
  trusts = judge_frames(patched)
  tracks = patched.tracks.map(track => mend_track(track, trusts))
  List.filled_by(patched.frame_count, frame => {
    whole = tracks.filter_map(track => track[frame])
    if whole.size == tracks.size { whole } else { none }
  })
}
