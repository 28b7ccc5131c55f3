// Keeps a loop from showing its first pose twice, as it does if its seam is in a pause. There are
// three checks, which all go by `longest_pause`:
// - `trace_moves_at_seam` keeps the search away from a seam that may be in a pause. It's quick, and
//   allows for jitter. A named cut isn't held to it.
// - `is_doubled` judges the repaired loop of any cut that's listed or named. The traced steps don't
//   show every doubled pose, since the repair takes away changes of length, and can stop a limb
//   whose ends disagree.
// - `quickened_moves_at_seam` judges that loop again if it's given fewer frames.
import ./motion { Cut, Motion, tracked }
import ./pose { Pose }
import ./repair
import ./skeleton { Skeleton }

// The figure all but stops if it goes this many times slower than usual.
const pause_slowdown = 12.0

// Jitter hardly ever moves the figure by this many times its usual amount.
const jitter_margin = 2.5

// The longest move that's a pause, where the figure usually goes this far.
fn longest_pause(usual: F64) -> F64 { usual / pause_slowdown }

// How far the joints move from `back` frames before the loop's last frame, across the seam, to
// `ahead` frames after its first. The repaired seam is the average of the recorded steps into the
// first frame and out of the last, less its share of the drift. The drift or a filled point can
// make a pause creep, so this is also measured without those, and the smaller counts.
fn move_across(motion: Motion, poses: [Pose?], cut: Cut, back: Int, ahead: Int) -> F64 {
  (before, first) = (tracked(poses, cut.start - 1), tracked(poses, cut.start))
  (last, after) = (tracked(poses, cut.end() - 1), tracked(poses, cut.end()))
  (from, to) = (tracked(poses, cut.end() - 1 - back), tracked(poses, cut.start + ahead))
  var moves = List.filled_by(first.size, joint => {
    seam = (first[joint] - before[joint] + after[joint] - last[joint]) * 0.5
    (last[joint] - from[joint]) + seam + (to[joint] - first[joint])
  })

  share = F64(back + 1 + ahead) / F64(cut.length)
  repaired = pose.shape_length(first.size, joint => {
    moves[joint] - (last[joint] - before[joint] + after[joint] - first[joint]) * (0.5 * share)
  })

  // A joint that was filled in at one end takes its step from the other end alone.
  for (end, direction) in [(cut.start, 0.5), (cut.end(), -0.5)] {
    for joint in motion.filled_steps[end] {
      moves[joint] += ((after[joint] - last[joint]) - (first[joint] - before[joint])) * direction
    }
  }

  min(repaired, pose.shape_size(moves))
}

// A slip can hide a pause at the seam, or make one, so the smaller move counts.
fn seam_move(motion: Motion, cut: Cut, back: Int, ahead: Int) -> F64 {
  min(
    move_across(motion, motion.poses, cut, back, ahead),
    move_across(motion, motion.mended, cut, back, ahead),
  )
}

// The most of a `seam_move` that could be jitter. Each further frame that it reads adds some.
fn seam_doubt(motion: Motion, cut: Cut, back: Int, ahead: Int) -> F64 {
  jitter_margin * motion.jitter(cut) * F64(1 + min(back, 1) + min(ahead, 1)).sqrt()
}

// Whether a move is longer than a pause by more than the `doubt` that jitter leaves. A quick swing
// looks like jitter, so that's at most half of the usual move.
fn is_clear_of_pause(move: F64, usual: F64, doubt: F64) -> Bool {
  move > longest_pause(usual) + min(doubt, usual / 2.0)
}

// Whether the figure moves through a run of steps that includes the seam.
fn run_moves(motion: Motion, cut: Cut, pace: F64, back: Int, ahead: Int) -> Bool {
  is_clear_of_pause(
    seam_move(motion, cut, back, ahead),
    usual: pace * F64(back + 1 + ahead),
    doubt: seam_doubt(motion, cut, back, ahead),
  )
}

// A seam in a pause matches perfectly, so the search would favor it.
pub fn trace_moves_at_seam(motion: Motion, cut: Cut, movement: F64) -> Bool {
  (step, mean_step) = (seam_move(motion, cut, 0, 0), motion.mean_step(cut))
  if step <= longest_pause(mean_step) { return false }

  // The pace without jitter. One steady cycle covers about six times its movement, and a cut of
  // several cycles covers more.
  doubt = seam_doubt(motion, cut, 0, 0)
  pace = max(6.0 * movement / F64(cut.length), mean_step - doubt)
  if step > longest_pause(pace) + doubt { return true }
  if not run_moves(motion, cut, pace, 0, 0) { return false }

  // One step is lost in the jitter, so take enough together to see through it. A run that only
  // ends at the seam, or only starts there, finds a pause on that side.
  needed = (seam_doubt(motion, cut, 1, 1) / (pace / 2.0)).ceil()
  span = needed.to_int_clamped(1, max(cut.length / 4, 1))
  for back in 0..span {
    if not run_moves(motion, cut, pace, back, span - 1 - back) { return false }
  }

  true
}

// How far a loop's shape changes on entering the frame. The first step is across the seam.
fn loop_step(cycle: [Pose], frame: Int) -> F64 {
  pose.shape_distance(cycle[(frame - 1).floor_mod(cycle.size)], cycle[frame])
}

fn loop_pace(cycle: [Pose]) -> F64 {
  List.filled_by(cycle.size, frame => loop_step(cycle, frame)).sum() / F64(cycle.size)
}

fn pauses_at_seam(cycle: [Pose]) -> Bool { loop_step(cycle, 0) <= longest_pause(loop_pace(cycle)) }

// Whether the cut's loop, in its own frames, shows its first pose twice. A slip can make the other
// steps look long, so it has to do that without its slips too.
pub fn is_doubled(skeleton: Skeleton, motion: Motion, cut: Cut, smoothing: Int) -> Bool {
  pauses_at_seam(repair.make_loop(skeleton, motion, cut, smoothing).repaired)
    and pauses_at_seam(repair.loop_without_slips(skeleton, motion, cut, smoothing).repaired)
}

// The `quickened` loop's seam has to stand clear of the jitter too. But the `original` seam has
// been told from jitter by the search, or named, so a step that's longer than that one is in no
// doubt.
pub fn quickened_moves_at_seam(
  motion: Motion,
  cut: Cut,
  quickened: [Pose],
  original: [Pose],
) -> Bool {
  (step, pace) = (loop_step(quickened, 0), loop_pace(quickened))
  step > longest_pause(pace)
    and (is_clear_of_pause(step, pace, seam_doubt(motion, cut, 0, 0))
      or step > loop_step(original, 0))
}
