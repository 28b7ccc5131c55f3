// Goes from a recording to its ranked cuts, and states the promises in terms of what was traced.
import ./doubling
import ./gaps { Patched }
import ./jumps { Jump }
import ./motion { Cut, Motion }
import ./movement { Steadied }
import ./recording { Point, Recording }
import ./rigid { Rigid }
import ./search { Candidate, Length, Limits, Scope, Subject }
import ./skeleton { Skeleton }

pub type Percent = F64 where 0.0 < it < F64.infinity(), "must be above 0"
pub type Count = Int where 0 <= it, "can't be negative"

pub data Request {
  scope: Scope,
  max_gap: Count,
  min_movement: Percent,  // Of the figure's size.
  runners_up: Count,
  smoothing: Count,  // The passes that the loop will get.
}

// `limits` are those that the ranked cuts were held to.
pub data Study { patched: Patched, motion: Motion, limits: Limits, ranked: List<Candidate> }

pub type NoLoop =
  | too_short(Length)  // For a cut of this length.
  | too_many_gaps
  | no_size
  | too_still
  | only_jumps(Jump)        // With the earliest jump of the first cut that moves.
  | jumps_or_doubled(Jump)  // Some of the cuts that move have a jump, and the rest a doubled pose.
  | doubled

// Whether this frame is one of more than `max_gap` in a row in which the joint is missing.
spec fn is_in_overlong_gap(track: [Point?], frame: Int, max_gap: Int) -> Bool {
  any first in 0..track.size - max_gap {
    first <= frame <= first + max_gap and every at in first..=first + max_gap { track[at] is none }
  }
}

pub fn Request.limits(self, figure_size: F64) -> Limits {
  stillness = figure_size * @min_movement / 100.0
  Limits { scope: @scope, stillness, smoothing: @smoothing }
}

fn why_no_loop(subject: Subject, limits: Limits, shortlist: [Cut]) -> NoLoop {
  motion = subject.motion
  if limits.scope is :lengths(shortest, _) and motion.poses.size - 2 < shortest {
    return :too_short(shortest)
  }

  if search.tracked_cuts(motion, limits).is_empty() { return :too_many_gaps }
  if motion.figure_size() == 0.0 { return :no_size }

  // If a cut moves and has no jump, it was ruled out for its doubled pose.
  is_any_doubled = shortlist.any(cut => {
    subject.earliest_jump(cut) is none and search.really_moves(subject, limits, cut)
  })

  for cut in shortlist {
    jump = subject.earliest_jump(cut) else continue
    if not search.really_moves(subject, limits, cut) { continue }
    return if is_any_doubled { :jumps_or_doubled(jump) } else { :only_jumps(jump) }
  }

  if is_any_doubled { :doubled } else { :too_still }
}

pub fn find_loops(figure: Skeleton, trace: Recording, request: Request) -> Study {
  claim if succeeds {
    result.ranked.size > 0 and result.motion.figure_size() != 0.0
  }

  claim if succeeds {
    every found in result.ranked {
      request.scope.has(found.cut) and found.cut.start + found.cut.length <= trace.frame_count
    }
  }

  // Each cut moves enough as it was traced, and also with each bone held at its length in the loop.
  claim if succeeds {
    every found in result.ranked {
      Steadied(result.motion.mended).movement(found.cut)
          > result.motion.figure_size() * request.min_movement / 100.0
        and Rigid(figure, result.motion, result.motion.mended).movement(found.cut)
          > result.motion.figure_size() * request.min_movement / 100.0
    }
  }

  // It does both with its filled points carried along with the figure, too.
  claim if succeeds {
    every found in result.ranked {
      Steadied(result.motion.carried).movement(found.cut)
          > result.motion.figure_size() * request.min_movement / 100.0
        and Rigid(figure, result.motion, result.motion.carried).movement(found.cut)
          > result.motion.figure_size() * request.min_movement / 100.0
    }
  }

  claim if succeeds {
    every found in result.ranked {
      every track in trace.tracks {
        every frame in found.cut.start..found.cut.start + found.cut.length {
          not is_in_overlong_gap(track, frame, request.max_gap)
        }
      }
    }
  }

  // What's measured, shown and repaired is this trace, with its short gaps filled.
  spec measured = Motion(gaps.fill(trace, request.max_gap))
  spec measured_subject = Subject(figure, measured)
  claim if succeeds {
    identical(result.patched, gaps.fill(trace, request.max_gap))
      and identical(result.motion, measured)
      and identical(result.limits, request.limits(measured.figure_size()))
  }

  claim if succeeds {
    every found in result.ranked {
      search.is_sound(measured_subject, request.limits(result.motion.figure_size()), found)
    }
  }

  claim if succeeds {
    search.is_in_order(result.ranked) and result.ranked.size <= request.runners_up + 1
  }

  // No cut that's allowed is overlooked.
  claim every cut: Cut {
    if measured.figure_size() != 0.0
        and search.is_allowed(measured_subject, request.limits(measured.figure_size()), cut) {
      succeeds
        and not (search.true_score(measured_subject, cut)
          < search.true_score(measured_subject, result.ranked[0].cut))
    }
  }

  // A named cut that's tracked and moves enough is only refused for what its loop would show.
  claim every cut: Cut {
    if request.scope == :named(cut)
        and measured.is_tracked(cut)
        and measured.figure_size() != 0.0
        and search.moves_enough(measured_subject, request.limits(measured.figure_size()), cut)
        and measured_subject.earliest_jump(cut) is none
        and not doubling.is_doubled(figure, measured, cut, request.smoothing) {
      succeeds
    }
  }

  patched = gaps.fill(trace, request.max_gap)
  subject = Subject(figure, Motion(patched))
  figure_size = subject.motion.figure_size()
  limits = request.limits(figure_size)
  shortlist = if figure_size == 0.0 { List<Cut>() } else { search.shortlist(subject, limits) }
  ranked = search.rank(subject, limits, shortlist, request.runners_up)
  if ranked.is_empty() { fail why_no_loop(subject, limits, shortlist) }
  Study { patched, motion: take subject.motion, limits, ranked }
}

// Holding the search to a cut that it lists never fails, and gives that cut with the same figures.
pub proof fn listed_cut_can_be_named(
  figure: Skeleton,
  trace: Recording,
  searched: Request,
  named: Request,
  place: Size,
) {
  require named.max_gap == searched.max_gap, identical(named.min_movement, searched.min_movement)
  require named.smoothing == searched.smoothing
  claim if find_loops(figure, trace, searched) returns all
      and place < all.ranked.size
      and find_loops(figure, trace, named) fails _ {
    named.scope != :named(all.ranked[place].cut)
  }

  claim if find_loops(figure, trace, searched) returns all
      and place < all.ranked.size
      and named.scope == :named(all.ranked[place].cut)
      and find_loops(figure, trace, named) returns one {
    identical(one.ranked[0], all.ranked[place])
      and identical(one.motion, all.motion)
      and identical(one.limits.stillness, all.limits.stillness)
  }

  if find_loops(figure, trace, searched) returns all
      and place < all.ranked.size
      and named.scope == :named(all.ranked[place].cut) {
    listed = all.ranked[place]
    prove search.is_sound(
      Subject(figure, all.motion),
      searched.limits(all.motion.figure_size()),
      listed,
    )
  }
}
