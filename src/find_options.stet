// The options of `find`, and what they ask of the search. The fields' comments are its help.
import cli
import ./motion { Cut }
import ./recording { Recording }
import ./refusal { Failure }
import ./search { Length, Scope }
import ./shot { ShotLength }
import ./stage { FrameRate }
import ./study { Count, Percent, Request }
import ./timing { FrameCount }

pub data FindOptions {
  out: cli.File,                // where to save the SVG picture
  csv: cli.File?,               // where to save the repaired loop's joints
  shortest: Length?,            // the fewest frames in the cut (12 by default)
  longest: Length?,             // the most frames in the cut (48 by default)
  first: Int?,                  // the first frame of a cut to use in place of the search
  last: Int?,                   // the last frame of that cut
  max_gap: Count = 4,           // the most frames in a row to fill in for a joint
  min_movement: Percent = 2.0,  // the movement to exceed, as a percentage of the figure's size
  runners_up: Count?,           // how many other cuts to list (4 by default)
  pick: Rank?,                  // which of the listed cuts to use (1 by default)
  smooth: Count = 1,            // how many times to smooth the repaired loop
  frames: FrameCount?,          // how many frames to retime the loop to
  fps: FrameRate = 24.0,        // how many frames the picture plays each second
  shot: cli.File?,              // where to save the loop played over and over, with its travel
  shot_frames: ShotLength?,     // how many frames the shot has, if not three cycles
  level: Bool,                  // leave the vertical travel out of the shot
}
  where first is none or last is not none, "--first needs --last",
    last is none or first is not none, "--last needs --first",
    not is_too_short(first, last), "--last has to be at least --first plus 2",
    first is none or shortest is none, "--min can't be used with a named cut",
    first is none or longest is none, "--max can't be used with a named cut",
    first is none or runners_up is none, "--runners-up can't be used with a named cut",
    first is none or pick is none, "--pick can't be used with a named cut",
    (shortest else default_shortest) <= (longest else default_longest), "--min is above --max",
    shot is not none or shot_frames is none, "--shot-frames needs --shot",
    shot is not none or not level, "--level needs --shot"

FindOptions is cli.Cli {
  out as "-o --out FILE",
  shortest as "--min FRAMES",
  longest as "--max FRAMES",
  first as "--first FRAME",
  last as "--last FRAME",
  max_gap as "--max-gap FRAMES",
  min_movement as "--min-movement PERCENT",
  pick as "--pick RANK"
}

type Rank = Int where 1 <= it, "must be at least 1"

fn is_too_short(first: Int?, last: Int?) -> Bool {
  first is some(from) and last is some(to) and i128(to) - i128(from) < 2
}

// These aren't the fields' own defaults, so that an option that's given at its default still shows.
const default_shortest = 12
const default_longest = 48
const default_runners_up = 4

// The position, among the ranked cuts, of the one to repair.
pub fn FindOptions.chosen(self) -> Int {
  claim result + 1 == (@pick else 1)

  if @pick is some(rank) { rank - 1 } else { 0 }
}

// The files to save, in the order in which they're saved.
pub fn FindOptions.outputs(self) -> List<Path> {
  claim result
    == [@out.path()]
      + (if @csv is some(file) { [file.path()] } else { [] })
      + (if @shot is some(file) { [file.path()] } else { [] })

  var paths: List<Path> = [@out.path()]
  if @csv is some(file) { paths.push(file.path()) }
  if @shot is some(file) { paths.push(file.path()) }
  paths
}

// What the options ask of the search, unless they name a cut that the trace has no room for. The
// claims use this and the code doesn't, so that an option that's passed in the wrong place is
// caught.
pub spec fn asked_by(options: FindOptions, trace: Recording) -> Request? {
  usual = Request {
    scope: :lengths(options.shortest else 12, options.longest else 48),
    max_gap: options.max_gap,
    min_movement: options.min_movement,
    runners_up: options.runners_up else 4,
    smoothing: options.smooth,
  }

  (some(first), some(last)) = (options.first, options.last) else return usual
  (start, length) = (first - trace.first_frame, last - first + 1)
  if start < 1 or start + length >= trace.frame_count { return none }
  Request { ..usual, scope: :named(Cut { start, length }), runners_up: 0 }
}

// Like any cut, a named one needs a frame on each side.
fn named_cut(trace: Recording, first: Int, last: Int) -> Cut {
  (low, high) = (trace.first_frame, trace.first_frame + (trace.frame_count - 1))
  var needed = List<Text>()
  if first <= low or first - 1 > high { needed.push("the frame before --first") }
  if last >= high or last + 1 < low { needed.push("the frame after --last") }
  if not needed.is_empty() {
    fail Failure.bad_input(
      "the cut needs {needed.join(" and ")}, but the trace goes from {low} to {high}"
    )
  }

  Cut { start: first - low, length: last - first + 1 }
}

pub fn request_for(options: FindOptions, trace: Recording) -> Request {
  claim if asked_by(options, trace) is some(asked) {
    succeeds and identical(result, asked)
  } else {
    fails
  }

  FindOptions { max_gap, min_movement, smooth: smoothing, .. } = options
  if options.first is some(first) and options.last is some(last) {
    scope = Scope.named(named_cut(trace, first, last))
    return Request { scope, max_gap, min_movement, runners_up: 0, smoothing }
  }

  scope =
    Scope.lengths(options.shortest else default_shortest, options.longest else default_longest)
  runners_up = options.runners_up else default_runners_up
  Request { scope, max_gap, min_movement, runners_up, smoothing }
}
