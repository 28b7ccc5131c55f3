// Finds slips, which are single frames with joints out of place, and works out the poses without
// them. Those poses are only for measuring, since a loop keeps each point as it was traced.
import ./gaps { Patched, Sample }
import ./pose { Pose }
import ./recording { Point }

// A frame is a slip if it's off the curve by this many times what its neighbors can account for.
// At 1, a real turn or stop would be right on the limit, and so would a frame between two slips.
const margin = 1.25

// A coordinate may be wrong by this share of its size, from rounding alone.
const rounding = 1e-12

// Up to two traced frames, the nearest in this direction, and not beyond an unfilled gap.
fn anchors(track: [Sample], frame: Int, direction: Int) -> List<Int> {
  var found = List<Int>(), at = frame + direction
  while found.size < 2 and track.get(at) is some(sample) and sample is not :lost {
    if sample is :traced(_) { found.push(at) }
    at += direction
  }

  found
}

fn known(track: [Sample], frame: Int) -> Point {
  track[frame].point() else panic("a lost point is neither an anchor nor guessed at")
}

// Where a joint is in one frame, and where the frames around it would put it: on a curve through
// both sides, and on a straight line from each side alone.
data Guess { given: Point, between: Point, from_before: Point, from_after: Point }

fn guess_at(track: [Sample], frame: Int) -> Guess? {
  given = try track[frame].point()

  // A filled point is on the curve already, and only shows where the rest of the figure should be.
  if track[frame] is :filled(_) {
    return Guess { given, between: given, from_before: given, from_after: given }
  }

  before = anchors(track, frame, -1)
  after = anchors(track, frame, 1)
  if before.is_empty() or after.is_empty() { return none }

  // A lopsided curve could make the frame between two slips look like one.
  each_side = min(before.size, after.size)
  around = before[..each_side] + after[..each_side]
  Guess {
    given,
    between: gaps.interpolate(around, frame, at => known(track, at)),
    from_before: gaps.interpolate(before, frame, at => known(track, at)),
    from_after: gaps.interpolate(after, frame, at => known(track, at)),
  }
}

// Real motion strays from the curve by no more than one side's straight line does, even where it
// starts, stops or turns. A slip nearby throws a line further than it throws the curve, so it isn't
// blamed on this frame. Only shapes are compared, since travel can be as sudden as it likes.
fn is_slip(patched: Patched, frame: Int) -> Bool {
  guesses = patched.tracks.filter_map(track => guess_at(track, frame))
  if guesses.is_empty() { return false }

  given = guesses.map(guess => guess.given)
  between = guesses.map(guess => guess.between)
  from_before = guesses.map(guess => guess.from_before)
  from_after = guesses.map(guess => guess.from_after)
  pose.distance(pose.centered(given), pose.centered(between))
    > margin * max(reach_of(from_before, between), reach_of(from_after, between))
}

// How far a line's shape may be from the curve's. Rounding matters beside a slip that's so far off
// that the figure's shape is lost in it.
fn reach_of(line: [Point], curve: [Point]) -> F64 {
  pose.distance(pose.centered(line), pose.centered(curve)) + rounding * pose.center(line).length()
}

fn mend_track(track: [Sample], slipped: [Bool]) -> List<Point?> {
  var points = track.map(sample => sample.point())
  for frame, edit point in points {
    if slipped[frame] and guess_at(track, frame) is some(guess) { point = guess.between }
  }

  // A gap that was filled from a slip has spread it over several frames, so gaps are filled again.
  for frame, sample in track {
    if sample is not :filled(_) { continue }
    around = anchors(track, frame, -1) + anchors(track, frame, 1)
    points[frame] = gaps.interpolate(around, frame, at => points[at] else panic("it was traced"))
  }

  points
}

// Each frame's pose, with each slip put back on the curve. It's none if a joint is lost.
pub fn mended_poses(patched: Patched) -> List<Pose?> {
  slipped = List.filled_by(patched.frame_count, frame => is_slip(patched, frame))
  tracks = patched.tracks.map(track => mend_track(track, slipped))
  List.filled_by(patched.frame_count, frame => {
    whole = tracks.filter_map(track => track[frame])
    if whole.size == tracks.size { whole } else { none }
  })
}
