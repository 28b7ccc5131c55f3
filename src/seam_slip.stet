// Finds the slip, if there is one, that may hide part of the difference between a cut's two ends.
// It can be far too small for slips.stet to mend, and only shows against the same moment a cycle
// later. So frames are taken in pairs, each at one `offset` from the cut's start and from its end.
//
// There are two kinds of evidence. The curve through a frame's neighbors shows the smallest slips,
// but reads past the frames that are compared, where a lasting mistake may bend it. The differences
// between the compared frames are blunter, but nothing beyond those frames has a say in them.
import ./gaps
import ./motion { Cut, Motion, seam_reach }
import ./pose { Pose }
import ./recording { Point }

// A frame that's out of line. `stray` is what it adds to the difference between its pair.
pub data Slip { offset: Int, stray: Pose }

// The likeliest slip in the `reach` pairs on each side of the seam. `total_distance` is how far
// apart those pairs' shapes are, added up.
pub fn find(motion: Motion, cut: Cut, reach: Int, total_distance: F64) -> Slip? {
  ends = Ends { motion, cut }
  outlier = try ends.outlier(reach, total_distance)
  slip = try ends.cross_check(outlier, mean_distance: total_distance / F64(2 * reach))
  if -reach <= slip.offset < reach { slip } else { none }
}

// The frames around a cut's start, and those around its end.
type Ends { motion: read Motion, cut: Cut }

fn Ends.pair(self, offset: Int) -> (Int, Int) { (@cut.start + offset, @cut.end() + offset) }

fn Ends.has_poses(self, offset: Int) -> Bool {
  (from, to) = @pair(offset)
  @motion.has_pose(from) and @motion.has_pose(to)
}

fn Ends.has_curves(self, offset: Int) -> Bool {
  (from, to) = @pair(offset)
  @motion.roughness[from] is not none and @motion.roughness[to] is not none
}

// Compares how far out of line a pair's frames are. A cycle's own turns are the same in both and
// cancel, so even a small slip shows. Near a gap or an end of the trace there's no curve to go by,
// and only the slips that were mended show.
fn Ends.compare_strays<R: Owned>(self, offset: Int, how: fn([Point], [Point]) -> R) -> R {
  (from, to) = @pair(offset)
  if @motion.roughness[from] is some(before) and @motion.roughness[to] is some(after) {
    return how(before, after)
  }

  how(
    pose.difference(@motion.mended_pose(from), @motion.pose(from)),
    pose.difference(@motion.mended_pose(to), @motion.pose(to)),
  )
}

// A slip as the curves show it, and how far it stands out from the jitter around them.
data Outlier { slip: Slip, standout: F64 }

// The pair that's most out of line. A slip bends the curves of two frames on each side, so this
// looks two past `reach`, or one that's there would be blamed on a frame within it.
fn Ends.outlier(self, reach: Int, total_distance: F64) -> Outlier? {
  var likeliest = 0, most = 0.0, least = F64.infinity(), least_off_curve = F64.infinity()
  for offset in -reach - 2..reach + 2 {
    if not @has_poses(offset) { continue }
    size = @compare_strays(offset, pose.distance)
    least = min(least, size)
    if @has_curves(offset) { least_off_curve = min(least_off_curve, size) }
    if size > most {
      most = size
      likeliest = offset
    }
  }

  if most == 0.0 { return none }

  // With no curve, a sharp turn may be taken for a slip at one end alone. But a slip can't be
  // hiding much more than all the pairs show.
  excess = if @has_curves(likeliest) {
    most - least
  } else {
    min(most - least, 2.0 * total_distance)
  }

  stray = @compare_strays(likeliest, pose.difference).map(point => point * (excess / most))
  Outlier { slip: Slip { offset: likeliest, stray }, standout: most - least_off_curve }
}

// Keeps the outlier, unless it may be the work of a mistake that's clear of the cut, and the
// differences don't bear it out. Such a mistake can also hide a real slip, so then the differences
// alone say where one is.
fn Ends.cross_check(self, take outlier: Outlier, mean_distance: F64) -> Slip? {
  Outlier { slip, standout } = take outlier
  if is_always_ordinary(standout, mean_distance) or not @may_be_from_outside(slip.offset) {
    return slip
  }

  differences = @differences(mean_distance)
  if differences.is_ordinary(standout) or differences.bear_out(slip) { return slip }
  differences.clearest_slip()
}

// A turn that the cycle repeats is rough at both of its ends, and hardly ever this many times more
// at one of them.
const far_rougher = 4.0

// Whether what's out of line in this pair may be a mistake that's clear of the cut. The curve has
// to reach past the frames that are compared, and the cut's own frame mustn't be far the rougher.
fn Ends.may_be_from_outside(self, offset: Int) -> Bool {
  if offset is -1 | 0 { return false }
  beyond = if offset < 0 { @cut.start - seam_reach - 1 } else { @cut.end() + seam_reach }
  if not @motion.has_pose(beyond) { return false }

  @compare_strays(offset, (at_start, at_end) => {
    (outside, inside) = if offset < 0 { (at_start, at_end) } else { (at_end, at_start) }
    pose.size(inside) < far_rougher * pose.size(outside)
  })
}

// The differences for as much of the `seam_reach` on each side as has poses.
fn Ends.differences(self, mean_distance: F64) -> EndDifferences {
  var first = -1, end = 1
  while first > -seam_reach and @motion.has_pose(@cut.start + first - 1) { first -= 1 }
  while end < seam_reach and @motion.has_pose(@cut.end() + end) { end += 1 }
  by_pair = List.filled_by(end - first, at => {
    (from, to) = @pair(first + at)
    pose.difference(@motion.pose(from), @motion.pose(to))
  })

  EndDifferences(first, by_pair, mean_distance)
}

// How the motion at a cut's end differs from that at its start. This changes smoothly from one pair
// to the next, except at a slip.
type EndDifferences {
  first: Int,           // The offset of the first pair.
  by_pair: List<Pose>,  // How far each joint goes from a pair's earlier frame to its later one.
  wobble: F64,          // The most that this changes from one pair to the next, and a little more.
}

// A poor repeat varies least where it's furthest out, so the wobble has this share of the pairs'
// mean distance too.
const distance_share = 0.2

// Jitter and held poses seldom put a frame further off its curve than this share of the wobble.
const ordinary_stray = 0.8

// A slip of under this share of the wobble hides too little to matter.
const slight_stray = 0.35

// A curve is still settling if one more pair moves it by under this share of what the last one did.
// If it moves by about as much again, it's following jitter.
const settling_share = 0.9

fn EndDifferences.new(first: Int, take by_pair: List<Pose>, mean_distance: F64) -> EndDifferences {
  var longest = 0.0
  for at in 1..by_pair.size {
    longest = max(longest, pose.distance(by_pair[at - 1], by_pair[at]))
  }

  EndDifferences { first, by_pair, wobble: longest + distance_share * mean_distance }
}

fn EndDifferences.offsets(self) -> List<Int> { List.filled_by(@by_pair.size, at => @first + at) }

fn EndDifferences.at(self, offset: Int) -> Pose { @by_pair[offset - @first] }

// Whether a frame may stand out by this much with nothing wrong.
fn EndDifferences.is_ordinary(self, standout: F64) -> Bool { standout <= ordinary_stray * @wobble }

// Whether that's so for the least wobble that there can be, which saves working it out.
fn is_always_ordinary(standout: F64, mean_distance: F64) -> Bool {
  standout <= ordinary_stray * distance_share * mean_distance
}

// Whether taking the slip away leaves its pair near the next one in, as it would for a real one.
fn EndDifferences.bear_out(self, slip: Slip) -> Bool {
  Slip { offset, stray } = slip
  if not @offsets().has(offset) { return false }
  inner = if offset < 0 { offset + 1 } else { offset - 1 }
  pose.distance(pose.difference(stray, @at(offset)), @at(inner)) <= @wobble
}

// How far a pair is from where the others would put it, and how far out they may be about that.
data Estimate { slip: Slip, size: F64, doubt: F64 }

// A curve through more of the others follows smooth motion better, but magnifies jitter. So they're
// added, nearest first, while the curve is settling. The next one's move is the doubt.
fn EndDifferences.estimate(self, offset: Int) -> Estimate {
  others = @offsets().filter(other => other != offset).sorted_by(other => (other - offset).abs())
  var curve = copy @at(others[0]), next = copy curve, doubt = F64.infinity()
  for count in 2..=others.size {
    wider = List.filled_by(curve.size, joint => {
      gaps.interpolate(others[..count], offset, other => @at(other)[joint])
    })

    moved = pose.distance(next, wider)
    if moved >= settling_share * doubt { break }
    curve = replace(edit next, wider)
    doubt = moved
  }

  stray = pose.difference(curve, @at(offset))
  Estimate { slip: Slip { offset, stray }, size: pose.size(stray), doubt }
}

// The pair that's most surely out of line with the others, by as much as is beyond doubt.
fn EndDifferences.clearest_slip(self) -> Slip? {
  clear = @offsets()
    .map(offset => @estimate(offset))
    .filter(found => found.size > found.doubt + slight_stray * @wobble)
  Estimate { slip, size, doubt } = try clear.min_by(found => found.doubt / found.size)
  Slip { ..slip, stray: slip.stray.map(point => point * (1.0 - doubt / size)) }
}
