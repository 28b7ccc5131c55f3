// Goes from a trace and the options to a report: it studies the trace, repairs the cut that's
// picked, and retimes it or makes its shot. The claims here tie all of that to the options.
import ./doubling
import ./find_options { FindOptions, asked_by, request_for }
import ./motion { Cut }
import ./recording { Recording }
import ./refusal { Failure }
import ./repair
import ./report { Report }
import ./search
import ./shot { Shot }
import ./skeleton { Skeleton }
import ./study { Study }
import ./timing { Flaw }

fn flaw_in_timing(figure: Skeleton, found: Study, cut: Cut, options: FindOptions) -> Flaw? {
  claim if (options.frames else cut.length) >= cut.length { result is none }

  stillness = found.limits.stillness
  timing.flaw_of(figure, found.motion, cut, options.smooth, try options.frames, stillness)
}

pub fn make_report(figure: Skeleton, trace: Recording, options: FindOptions) -> Report {
  // There's a report whenever the search lists a cut at the rank that was picked, unless its loop
  // would be spoiled by having fewer frames.
  claim if asked_by(options, trace) is some(asked)
      and study.find_loops(figure, trace, asked) returns found {
    if options.chosen() < found.ranked.size
        and flaw_in_timing(figure, found, found.ranked[options.chosen()].cut, options) is none {
      succeeds and identical(result.study, found)
    } else {
      fails
    }
  }

  claim if succeeds {
    asked_by(options, trace) is some(asked) and study.find_loops(figure, trace, asked) returns _
  }

  // The loop is the picked cut, repaired with the smoothing that was asked for.
  claim if succeeds {
    result.chosen == options.chosen()
      and result.first_frame == trace.first_frame
      and identical(result.skeleton, figure)
      and identical(
        result.cycle,
        repair.make_loop(
          figure,
          result.study.motion,
          result.study.ranked[options.chosen()].cut,
          options.smooth,
        ),
      )
  }

  // No cut that's listed or named has a jump, or shows its first pose twice once it's repaired and
  // smoothed.
  claim if succeeds {
    every listed in result.study.ranked {
      search.Subject(figure, result.study.motion).earliest_jump(listed.cut) is none
        and not doubling.is_doubled(figure, result.study.motion, listed.cut, options.smooth)
    }
  }

  // It's retimed just when that was asked.
  claim if succeeds {
    if options.frames is some(count) {
      identical(result.poses(), timing.retime(figure, result.cycle, count)[..])
    } else {
      result.retimed is none and identical(result.poses(), result.cycle.repaired[..])
    }
  }

  // There's a shot just when one was asked for. Its place and travel don't depend on --frames.
  claim if succeeds { (result.shot is none) == (options.shot is none) }
  claim if succeeds and result.shot is some(made) {
    made.frame_count == (options.shot_frames else (3 * result.poses().size))
      and identical(made.start, result.cycle.start)
      and identical(made.travel.x, result.cycle.travel.x)
      and identical(made.travel.y, if options.level { 0.0 } else { result.cycle.travel.y })
  }

  // The cut, and the loop that's saved, are as long as was asked.
  claim if succeeds {
    result.cycle.raw.size == result.cycle.repaired.size
      and result.poses().size == (options.frames else result.cycle.raw.size)
  }

  claim if succeeds and options.first is none {
    (options.shortest else 12) <= result.cycle.repaired.size <= (options.longest else 48)
  }

  // A named cut is the only one that's listed, and is just those frames, by the trace's numbers.
  claim if succeeds and options.first is some(first) {
    result.study.ranked.size == 1
      and trace.first_frame + result.cut().start == first
      and options.last is some(last)
      and result.cut().length == last - first + 1
      and result.cycle.repaired.size == last - first + 1
  }

  request = request_for(options, trace)
  found = study.find_loops(figure, trace, request) catch reason {
    fail Failure.no_loop("no loop: {refusal.explain(reason, request.scope, figure, trace)}")
  }

  chosen = options.chosen()
  if chosen >= found.ranked.size {
    fail Failure.bad_input("--pick is {chosen + 1}, but the list ends at rank {found.ranked.size}")
  }

  cut = found.ranked[chosen].cut
  if flaw_in_timing(figure, found, cut, options) is some(flaw) {
    fail Failure.no_loop("no loop: with so few --frames, it would {refusal.explain_flaw(flaw)}")
  }

  cycle = repair.make_loop(figure, found.motion, cut, options.smooth)
  retimed = options.frames.map(count => timing.retime(figure, cycle, count))
  shot_frames = options.shot_frames else (shot.default_cycles * (options.frames else cut.length))
  Report {
    skeleton: figure,
    first_frame: trace.first_frame,
    study: found,
    chosen,
    cycle,
    retimed,
    shot: options.shot.map(_ => Shot(cycle, shot_frames, options.level)),
  }
}

// Whether the options name just the cut that this report repairs.
spec fn names_cut_of(options: FindOptions, made: Report) -> Bool {
  options.first is some(first)
    and options.last is some(last)
    and first == made.first_frame + made.cut().start
    and last == first + made.cut().length - 1
}

// Naming the cut that was picked, with the other options as they were, gives the same loop and
// shot. It's never refused.
pub proof fn naming_is_like_picking(
  figure: Skeleton,
  trace: Recording,
  picking: FindOptions,
  naming: FindOptions,
) {
  require naming.max_gap == picking.max_gap, identical(naming.min_movement, picking.min_movement)
  require naming.smooth == picking.smooth, naming.frames == picking.frames
  require (naming.shot is none) == (picking.shot is none)
  require naming.shot_frames == picking.shot_frames, naming.level == picking.level
  claim if make_report(figure, trace, picking) returns picked
      and names_cut_of(naming, picked)
      and make_report(figure, trace, naming) returns named {
    identical(named.study.ranked[0], picked.study.ranked[picked.chosen])
      and identical(named.cycle, picked.cycle)
      and identical(named.poses(), picked.poses())
      and identical(named.shot, picked.shot)
  }

  claim if make_report(figure, trace, picking) returns picked
      and make_report(figure, trace, naming) fails _ {
    not names_cut_of(naming, picked)
  }

  if make_report(figure, trace, picking) returns picked
      and names_cut_of(naming, picked)
      and asked_by(picking, trace) is some(searched) {
    prove asked_by(naming, trace) is some(named) and named.scope == :named(picked.cut())
    if asked_by(naming, trace) is some(named) {
      study.listed_cut_can_be_named(figure, trace, searched, named, picked.chosen)
    }
  }
}
