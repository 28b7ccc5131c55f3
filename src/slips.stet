// Finds slips, which are single frames with joints out of place, and works out the poses without
// them. Those poses measure and steer a loop, which still shows each point as it was traced.
import parallel
import ./gaps { Patched, Sample }
import ./pose { Pose }
import ./recording { Point }
import ./travel

// A coordinate may be wrong by this share of its size, from rounding alone.
const rounding = 1e-12

// Up to two traced frames, the nearest in this direction, and not beyond an unfilled gap.
fn anchors(track: [Sample], frame: Int, direction: Int) -> List<Int> {
  var found = List<Int>(), at = frame + direction
  while found.size < 2 and track.get(at) is some(sample) and sample is not :lost {
    if sample is :traced(_) { found.push(at) }
    at += direction
  }

  found
}

fn known(track: [Sample], anchor: Int) -> Point {
  track[anchor].point() else panic("an anchor was traced")
}

fn curve_through(track: [Sample], frames: [Int], frame: Int) -> Point {
  gaps.interpolate(frames, frame, at => known(track, at))
}

// The straight line from one side, with the next traced frame in place of the outer anchor.
fn line_past(track: [Sample], near: [Int], frame: Int) -> Point {
  beyond = anchors(track, near[near.size - 1], (near[0] - frame).sign())
  curve_through(track, near[..1] + beyond.first_items(1), frame)
}

// How a frame is judged. Across a gap, a curve would magnify a slip, so it's straight there. The
// line from past a gap may come from the next slip, so the frame is also tried without that line.
// If both lines come from past a gap, each may skip its outer anchor instead.
// `margin` widens the limit on real motion. At 1, a frame beside a slip could be right on it, and
// beside a gap the motion is harder to foresee.
table Stencil    | margin: F64 {
  usual          | 1.05
  across_gaps    | 1.5
  near_side_only | 1.5
}

// Where a joint is in one frame, and where the frames around it would put it.
data Guess {
  given: Point,
  between: Point,     // On a curve through both sides.
  lines: [Point; 2],  // On a straight line from each side alone.
  ends: [Point; 2],   // At the outermost anchor on each side.
}

fn guess_at(track: [Sample], frame: Int, stencil: Stencil) -> Guess? {
  // A filled point is on the curve already. Its own position is left out, since it may have come
  // from a slip that's far enough off to drown the other joints in rounding.
  given = try track[frame].point()
  if track[frame] is :filled(_) {
    nowhere = Point.zero()
    return Guess { given: nowhere, between: nowhere, lines: [nowhere; 2], ends: [nowhere; 2] }
  }

  before = anchors(track, frame, -1)
  after = anchors(track, frame, 1)
  first = try before.last()
  last = try after.last()

  // A lopsided curve could make the frame between two slips look like one.
  each_side = if stencil is :usual { min(before.size, after.size) } else { 1 }
  between = curve_through(track, before[..each_side] + after[..each_side], frame)
  var lines = [curve_through(track, before, frame), curve_through(track, after, frame)]
  if stencil is :near_side_only {
    match (first == frame - 2, last == frame + 2) {
      (true, true) => {}
      (true, false) => lines[1] = between
      (false, true) => lines[0] = between
      (false, false) => for side, near in [before, after] {
        other = line_past(track, near, frame)
        if (other - between).length() < (lines[side] - between).length() { lines[side] = other }
      }
    }
  }

  Guess { given, between, lines, ends: [known(track, first), known(track, last)] }
}

// How far to trust a frame, from 1 for real motion to 0 for a slip. Even where real motion starts,
// stops or turns, it's no further from the curve than one of the lines is, and one of the ends. The
// same goes for a good frame beside a slip. Trust fades out by twice that distance.
fn trust_in_frame(guesses: [Guess], margin: F64, distance: fn([Point], [Point]) -> F64) -> F64 {
  given = guesses.map(guess => guess.given)
  between = guesses.map(guess => guess.between)
  var to_lines = 0.0, to_ends = 0.0, magnitude = 0.0
  for side in 0..2 {
    line = guesses.map(guess => guess.lines[side])
    to_lines = max(to_lines, distance(line, between))
    to_ends = max(to_ends, distance(guesses.map(guess => guess.ends[side]), between))
    magnitude = max(magnitude, pose.center(line).length())
  }

  // A slip may be so far off that shapes are lost in rounding, in its own frame and in these lines.
  limit = margin * min(to_lines, to_ends) + rounding * magnitude
  off = distance(given, between) + rounding * pose.distance(given, between)
  if off <= limit { 1.0 } else { max(2.0 - off / limit, 0.0) }
}

fn is_beside_gap(tracks: [List<Sample>], frame: Int) -> Bool {
  tracks.any(track => {
    [-2, -1, 1, 2].any(offset => track.get(frame + offset) is some(:filled(_)))
  })
}

// Travel can be as sudden as it likes, so a frame is mostly judged by its shape alone.
fn trust_in_shape(guesses: [Guess], margin: F64) -> F64 {
  trust_in_frame(guesses, margin, pose.shape_distance)
}

fn trust_in_shape_and_place(guesses: [Guess], margin: F64) -> F64 {
  min(trust_in_shape(guesses, margin), trust_in_frame(guesses, margin, pose.distance))
}

data Suspect { frame: Int, trust: F64, distance: F64 }

fn suspect_at(
  tracks: [List<Sample>],
  frame: Int,
  trust_beside_gap: fn([Guess], F64) -> F64,
) -> Suspect? {
  has_gap = is_beside_gap(tracks, frame)
  stencils: List<Stencil> = if has_gap { [:across_gaps, :near_side_only] } else { [:usual] }
  var trust = 1.0, distance = 0.0
  for stencil in stencils {
    guesses = tracks.filter_map(track => guess_at(track, frame, stencil))
    if guesses.is_empty() { return none }
    margin = stencil.margin
    trust = min(
      trust,
      if has_gap { trust_beside_gap(guesses, margin) } else { trust_in_shape(guesses, margin) },
    )
    distance = pose.typical_length(guesses.size, at => guesses[at].given - guesses[at].between)
  }

  if trust < 1.0 { Suspect { frame, trust, distance } } else { none }
}

// The tracks with each slip turned into a gap, and how far to trust each frame.
data Verdict { tracks: List<List<Sample>>, trusts: List<F64> }

// A slip can throw suspicion on the next frame, or beside a gap on the next two, so there the one
// that's furthest out of place takes the blame. Returns the frames that aren't trusted at all.
fn Verdict.blame(edit self, patched: Patched, suspects: [Suspect]) -> List<Int> {
  var slips = List<Int>()
  for Suspect { frame, trust, .. } in suspects.sorted_by(suspect => -suspect.distance) {
    reach = if is_beside_gap(patched.tracks, frame) { 2 } else { 1 }
    around = @trusts[max(frame - reach, 0)..min(frame + reach + 1, @trusts.size)]
    if around.any(other => other == 0.0) { continue }
    @trusts[frame] = min(trust, @trusts[frame])
    if trust == 0.0 { slips.push(frame) }
  }

  @set_aside(slips)
  slips
}

fn Verdict.set_aside(edit self, slips: [Int]) {
  for edit track in @tracks {
    for frame in slips {
      if track[frame] is :traced(point) { track[frame] = :filled(point) }
    }
  }
}

// Across a gap, a frame's anchors can be other slips, which then excuse it. So whenever a slip is
// found, the frames that it anchored across a gap are judged again without it.
fn judge_frames(
  patched: Patched,
  take tracks: List<List<Sample>>,
  trust_beside_gap: fn([Guess], F64) -> F64,
) -> Verdict {
  var verdict = Verdict { tracks, trusts: List.filled(patched.frame_count, 1.0) }
  var frames = List.filled_by(patched.frame_count, frame => frame)
  while not frames.is_empty() {
    suspects = frames.filter_map(frame => suspect_at(verdict.tracks, frame, trust_beside_gap))
    var anchored = Set<Int>()
    for slip in verdict.blame(patched, suspects) {
      for track in verdict.tracks {
        anchored.extend(anchors(track, slip, -1) + anchors(track, slip, 1))
      }
    }

    frames = anchored.keys().filter(frame => is_beside_gap(patched.tracks, frame))
  }

  verdict
}

// Fills each slip in like a gap. The gaps are filled again too, since they may have spread a slip.
// The curve is that of a joint that's carried along the `path`.
fn mend_track(samples: [Sample], trusts: [F64], path: [Point]) -> List<Point?> {
  List.filled_by(samples.size, frame => {
    point = try samples[frame].point()
    trust = if samples[frame] is :traced(_) { trusts[frame] } else { 0.0 }
    if trust == 1.0 { return point }
    (before, after) = (anchors(samples, frame, -1), anchors(samples, frame, 1))
    around = if before.is_empty() or after.is_empty() {
      before + after
    } else {
      gaps.anchors_around(
        before[0],
        after[0],
        (from, direction) => anchors(samples, from, direction).first(),
      )
    }

    if around.is_empty() { return point }
    gaps
      .interpolate(around, frame, at => known(samples, at) + (path[frame] - path[at]))
      .mix(point, trust)
  })
}

fn Verdict.poses(self, path: [Point]) -> List<Pose?> {
  tracks = @tracks.map(track => mend_track(track, @trusts, path))
  List.filled_by(path.size, frame => {
    whole = tracks.filter_map(track => track[frame])
    if whole.size == tracks.size { whole } else { none }
  })
}

// A filled point follows its own curve here. So beside a gap, a jump of the whole figure throws
// just the points that are filled, and the figure's place counts as well as its shape.
fn mended_poses(patched: Patched) -> List<Pose?> {
  verdict = judge_frames(patched, patched.tracks, trust_beside_gap: trust_in_shape_and_place)
  verdict.poses(List.filled(patched.frame_count, Point.zero()))
}

// The frames are judged without their travel, so that a hop or a shake can't excuse a slip. A slip
// can mislead the figure's path, so that's found again without the slips.
fn carried_poses(patched: Patched) -> List<Pose?> {
  trusts =
    judge_frames(patched, travel.on_the_spot(patched), trust_beside_gap: trust_in_shape).trusts
  var verdict = Verdict { tracks: patched.tracks, trusts }
  verdict.set_aside(
    List.filled_by(trusts.size, frame => frame).filter(frame => trusts[frame] == 0.0)
  )
  verdict.poses(travel.path_of(verdict.tracks, patched.frame_count))
}

// Whether any joint was traced in this frame and in one beside it, as it takes to show a reframe.
fn is_traced_with_neighbor(patched: Patched, frame: Int) -> Bool {
  for joint in 0..patched.tracks.size {
    if [frame, frame + 1].any(step => not patched.is_filled_in_step(step, joint)) { return true }
  }

  false
}

// How far the pose is from the nearer of those beside the frame.
fn to_neighbor(poses: [Pose?], frame: Int, whole: Pose) -> F64 {
  var nearest = F64.infinity()
  for other in [frame - 1, frame + 1] {
    if poses.get(other) is some(some(beside)) {
      nearest = min(nearest, pose.distance(whole, beside))
    }
  }

  nearest
}

// Mending a slip puts the whole figure on a curve, which would spread a reframe right beside it
// over two steps. So here the figure stays where most of its joints were traced, if that's nearer
// to one of the frames on either side.
fn placed_poses(
  patched: Patched,
  traced: [Pose?],
  mended: [Pose?],
  carried: [Pose?],
) -> List<Pose?> {
  List.filled_by(traced.size, frame => {
    (given, on_curve, shape) = (try traced[frame], try mended[frame], try carried[frame])
    if given == on_curve or not is_traced_with_neighbor(patched, frame) { return copy on_curve }
    in_place = pose.shifted(shape, pose.median_point(pose.difference(shape, given)))
    is_nearer = to_neighbor(mended, frame, in_place) < to_neighbor(mended, frame, on_curve)
    if is_nearer { in_place } else { copy on_curve }
  })
}

// Each frame's pose without its slips, in the three kinds that motion.stet describes.
pub data Mending { mended: List<Pose?>, carried: List<Pose?>, placed: List<Pose?> }

pub fn mend(patched: Patched, traced: [Pose?]) -> Mending {
  // Joints that are only ever missing together all miss the same travel, which bends nothing.
  (mended, carried) = if patched.has_only_shared_gaps() {
    poses = mended_poses(patched)
    (copy poses, poses)
  } else {
    parallel.both_complete(() => mended_poses(patched), () => carried_poses(patched))
  }

  placed = placed_poses(patched, traced, mended, carried)
  Mending { mended, carried, placed }
}
