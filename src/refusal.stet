// The ways that a run can fail, and the words for why there's no loop.
import ./jumps { Jump }
import ./recording { Recording }
import ./search { Scope }
import ./skeleton { Skeleton }
import ./study { NoLoop }
import ./timing { Flaw }

// Each one holds the message for the user, and has an exit code of its own.
pub type Failure = no_loop(Text) | bad_input(Text) | write_failed(Text)

fn describe(jump: Jump, figure: Skeleton, trace: Recording) -> Text {
  mover = if jump.joint is some(joint) { figure.joints[joint][..] } else { "the whole figure" }
  frame = trace.first_frame + jump.step
  "{mover} jumps between frames {frame - 1} and {frame}"
}

pub fn explain(reason: NoLoop, scope: Scope, figure: Skeleton, trace: Recording) -> Text {
  is_named = scope.is_named()
  match reason {
    :too_many_gaps if is_named =>
      "the cut, or a frame beside it, touches a gap that can't be filled (see --max-gap)"
    :too_still if is_named => "the cut has too little movement (see --min-movement)"
    :only_jumps(jump) if is_named => {
      place = if jump.joint is none { "in" } else { "just outside" }
      "{describe(jump, figure, trace)}, {place} the cut"
    }
    :doubled if is_named => "the cut would show its first pose twice (see --first and --last)"
    :too_short(length) => "the trace is too short for {length} frames and one more on each side"
    :too_many_gaps => "every stretch touches a gap that can't be filled (see --max-gap)"
    :no_size => "the figure has no size, since its joints are all in one place"
    :too_still => "every tracked stretch has too little movement (see --min-movement)"
    :only_jumps(jump) =>
      "every stretch that moves has a jump, as where {describe(jump, figure, trace)}"
    :jumps_or_doubled(jump) =>
      "every stretch that moves would show its first pose twice, or has a jump, as where "
        + describe(jump, figure, trace)
    :doubled => "every stretch that moves would show its first pose twice (see --min and --max)"
  }
}

pub table explain_flaw(flaw: Flaw) -> Str {
  :too_still => "have too little movement (see --min-movement)"
  :doubled   => "show its first pose twice"
}
