// The command line. Only this module reads or writes files.
import cli
import file_details
import io
import system
import ./doubling
import ./horse
import ./jumps { Jump }
import ./motion { Cut }
import ./picture
import ./recording { Recording }
import ./repair
import ./report { Report }
import ./search { Length, Scope }
import ./shot { Shot, ShotLength }
import ./skeleton { Skeleton }
import ./stage { FrameRate }
import ./study { Count, NoLoop, Percent, Request, Study }
import ./table_file { Mistake }
import ./timing { Flaw, FrameCount }

// Finds the stretch of a traced stick figure's motion that repeats best, and makes it loop.
type Command =
  | find(trace: cli.File, bones: cli.File, FindOptions)      // find the loop in a trace
  | sample(trace: cli.File, bones: cli.File, SampleOptions)  // write a pantomime horse to try

data FindOptions {
  out: cli.File,                // where to save the SVG picture
  csv: cli.File?,               // where to save the repaired loop's joints
  shortest: Length?,            // the fewest frames in the cut (12 by default)
  longest: Length?,             // the most frames in the cut (48 by default)
  first: Int?,                  // the first frame of a cut to use in place of the search
  last: Int?,                   // the last frame of that cut
  max_gap: Count = 4,           // the most frames in a row to fill in for a joint
  min_movement: Percent = 2.0,  // the movement to exceed, as a percentage of the figure's size
  runners_up: Count?,           // how many other cuts to list (4 by default)
  pick: Rank?,                  // which of the listed cuts to use (1 by default)
  smooth: Count = 1,            // how many times to smooth the repaired loop
  frames: FrameCount?,          // how many frames to retime the loop to
  fps: FrameRate = 24.0,        // how many frames the picture plays each second
  shot: cli.File?,              // where to save the loop played over and over, with its travel
  shot_frames: ShotLength?,     // how many frames the shot has, if not three cycles
  level: Bool,                  // leave the vertical travel out of the shot
}
  where first is none or last is not none, "--first needs --last",
    last is none or first is not none, "--last needs --first",
    not is_too_short(first, last), "--last has to be at least --first plus 2",
    first is none or shortest is none, "--min can't be used with a named cut",
    first is none or longest is none, "--max can't be used with a named cut",
    first is none or runners_up is none, "--runners-up can't be used with a named cut",
    first is none or pick is none, "--pick can't be used with a named cut",
    (shortest else default_shortest) <= (longest else default_longest), "--min is above --max",
    shot is not none or shot_frames is none, "--shot-frames needs --shot",
    shot is not none or not level, "--level needs --shot"

fn is_too_short(first: Int?, last: Int?) -> Bool {
  first is some(from) and last is some(to) and i128(to) - i128(from) < 2
}

// These aren't the fields' own defaults, so that an option that's given at its default still shows.
const default_shortest = 12
const default_longest = 48
const default_runners_up = 4

// The position, among the ranked cuts, of the one to repair.
fn FindOptions.chosen(self) -> Int {
  claim result + 1 == (@pick else 1)

  if @pick is some(rank) { rank - 1 } else { 0 }
}

// The files to save, in the order in which they're saved.
fn FindOptions.outputs(self) -> List<Path> {
  claim result
    == [@out.path()]
      + (if @csv is some(file) { [file.path()] } else { [] })
      + (if @shot is some(file) { [file.path()] } else { [] })

  var paths: List<Path> = [@out.path()]
  if @csv is some(file) { paths.push(file.path()) }
  if @shot is some(file) { paths.push(file.path()) }
  paths
}

type Rank = Int where 1 <= it, "must be at least 1"

data SampleOptions {
  seed: Int = 1,  // chooses the jitter and the missing points
}

Command is cli.Cli

FindOptions is cli.Cli {
  out as "-o --out FILE",
  shortest as "--min FRAMES",
  longest as "--max FRAMES",
  first as "--first FRAME",
  last as "--last FRAME",
  max_gap as "--max-gap FRAMES",
  min_movement as "--min-movement PERCENT",
  pick as "--pick RANK"
}

SampleOptions is cli.Cli

// Only `save` can replace a file, and only `find` uses it, with the options that were given. Only
// the sample can remove one.
claim never uses files except [files.read, save, write_sample]
claim never uses save except [find]

claim before find(trace, bones, options) {
  any cli.read<Command>(_, _, _, _, _) returned command {
    identical(command, :find(trace, bones, options))
  }
}

// The ways that a run can fail. Each one holds the message for the user.
type Failure = no_loop(Text) | bad_input(Text) | write_failed(Text)

fn read_input<T: Owned>(path: Path, name: Str, parse: fn(Str) -> T fails Mistake) -> T {
  text = io.read_text(path) catch e { fail Failure.bad_input("{e}") }
  parse(text) catch mistake {
    place = if mistake.line is some(line) { "{name}, line {line}" } else { "{name}" }
    fail Failure.bad_input("{place}: {mistake.message}")
  }
}

fn describe(jump: Jump, figure: Skeleton, trace: Recording) -> Text {
  mover = if jump.joint is some(joint) { figure.joints[joint][..] } else { "the whole figure" }
  frame = trace.first_frame + jump.step
  "{mover} jumps between frames {frame - 1} and {frame}"
}

fn explain(reason: NoLoop, scope: Scope, figure: Skeleton, trace: Recording) -> Text {
  is_named = scope.is_named()
  match reason {
    :too_many_gaps if is_named =>
      "the cut, or a frame beside it, touches a gap that can't be filled (see --max-gap)"
    :too_still if is_named => "the cut has too little movement (see --min-movement)"
    :only_jumps(jump) if is_named => {
      place = if jump.joint is none { "in" } else { "just outside" }
      "{describe(jump, figure, trace)}, {place} the cut"
    }
    :doubled if is_named => "the cut would show its first pose twice (see --first and --last)"
    :too_short(length) => "the trace is too short for {length} frames and one more on each side"
    :too_many_gaps => "every stretch touches a gap that can't be filled (see --max-gap)"
    :no_size => "the figure has no size, since its joints are all in one place"
    :too_still => "every tracked stretch has too little movement (see --min-movement)"
    :only_jumps(jump) =>
      "every stretch that moves has a jump, as where {describe(jump, figure, trace)}"
    :jumps_or_doubled(jump) =>
      "every stretch that moves would show its first pose twice, or has a jump, as where "
        + describe(jump, figure, trace)
    :doubled => "every stretch that moves would show its first pose twice (see --min and --max)"
  }
}

table explain_flaw(flaw: Flaw) -> Str {
  :too_still => "have too little movement (see --min-movement)"
  :doubled   => "show its first pose twice"
}

fn flaw_in_timing(figure: Skeleton, found: Study, cut: Cut, options: FindOptions) -> Flaw? {
  claim if (options.frames else cut.length) >= cut.length { result is none }

  stillness = found.limits.stillness
  timing.flaw_of(figure, found.motion, cut, options.smooth, try options.frames, stillness)
}

// What the options ask of the search, unless they name a cut that the trace has no room for. The
// claims use this and the code doesn't, so that an option that's passed in the wrong place is
// caught.
spec fn asked_by(options: FindOptions, trace: Recording) -> Request? {
  usual = Request {
    scope: :lengths(options.shortest else 12, options.longest else 48),
    max_gap: options.max_gap,
    min_movement: options.min_movement,
    runners_up: options.runners_up else 4,
    smoothing: options.smooth,
  }

  (some(first), some(last)) = (options.first, options.last) else return usual
  (start, length) = (first - trace.first_frame, last - first + 1)
  if start < 1 or start + length >= trace.frame_count { return none }
  Request { ..usual, scope: :named(Cut { start, length }), runners_up: 0 }
}

// Like any cut, a named one needs a frame on each side.
fn named_cut(trace: Recording, first: Int, last: Int) -> Cut {
  (low, high) = (trace.first_frame, trace.first_frame + (trace.frame_count - 1))
  var needed = List<Text>()
  if first <= low or first - 1 > high { needed.push("the frame before --first") }
  if last >= high or last + 1 < low { needed.push("the frame after --last") }
  if not needed.is_empty() {
    fail Failure.bad_input(
      "the cut needs {needed.join(" and ")}, but the trace goes from {low} to {high}"
    )
  }

  Cut { start: first - low, length: last - first + 1 }
}

fn request_for(options: FindOptions, trace: Recording) -> Request {
  claim if asked_by(options, trace) is some(asked) {
    succeeds and identical(result, asked)
  } else {
    fails
  }

  FindOptions { max_gap, min_movement, smooth: smoothing, .. } = options
  if options.first is some(first) and options.last is some(last) {
    scope = Scope.named(named_cut(trace, first, last))
    return Request { scope, max_gap, min_movement, runners_up: 0, smoothing }
  }

  scope =
    Scope.lengths(options.shortest else default_shortest, options.longest else default_longest)
  runners_up = options.runners_up else default_runners_up
  Request { scope, max_gap, min_movement, runners_up, smoothing }
}

fn make_report(figure: Skeleton, trace: Recording, options: FindOptions) -> Report {
  // There's a report whenever the search lists a cut at the rank that was picked, unless its loop
  // would be spoiled by having fewer frames.
  claim if asked_by(options, trace) is some(asked)
      and study.find_loops(figure, trace, asked) returns found {
    if options.chosen() < found.ranked.size
        and flaw_in_timing(figure, found, found.ranked[options.chosen()].cut, options) is none {
      succeeds and identical(result.study, found)
    } else {
      fails
    }
  }

  claim if succeeds {
    asked_by(options, trace) is some(asked) and study.find_loops(figure, trace, asked) returns _
  }

  // The loop is the picked cut, repaired with the smoothing that was asked for.
  claim if succeeds {
    result.chosen == options.chosen()
      and result.first_frame == trace.first_frame
      and identical(result.skeleton, figure)
      and identical(
        result.cycle,
        repair.make_loop(
          figure,
          result.study.motion,
          result.study.ranked[options.chosen()].cut,
          options.smooth,
        ),
      )
  }

  // No cut that's listed or named has a jump, or shows its first pose twice once it's repaired and
  // smoothed.
  claim if succeeds {
    every listed in result.study.ranked {
      search.Subject(figure, result.study.motion).earliest_jump(listed.cut) is none
        and not doubling.is_doubled(figure, result.study.motion, listed.cut, options.smooth)
    }
  }

  // It's retimed just when that was asked.
  claim if succeeds {
    if options.frames is some(count) {
      identical(result.poses(), timing.retime(figure, result.cycle, count)[..])
    } else {
      result.retimed is none and identical(result.poses(), result.cycle.repaired[..])
    }
  }

  // There's a shot just when one was asked for. Its place and travel don't depend on --frames.
  claim if succeeds { (result.shot is none) == (options.shot is none) }
  claim if succeeds and result.shot is some(made) {
    made.frame_count == (options.shot_frames else (3 * result.poses().size))
      and identical(made.start, result.cycle.start)
      and identical(made.travel.x, result.cycle.travel.x)
      and identical(made.travel.y, if options.level { 0.0 } else { result.cycle.travel.y })
  }

  // The cut, and the loop that's saved, are as long as was asked.
  claim if succeeds {
    result.cycle.raw.size == result.cycle.repaired.size
      and result.poses().size == (options.frames else result.cycle.raw.size)
  }

  claim if succeeds and options.first is none {
    (options.shortest else 12) <= result.cycle.repaired.size <= (options.longest else 48)
  }

  // A named cut is the only one that's listed, and is just those frames, by the trace's numbers.
  claim if succeeds and options.first is some(first) {
    result.study.ranked.size == 1
      and trace.first_frame + result.cut().start == first
      and options.last is some(last)
      and result.cut().length == last - first + 1
      and result.cycle.repaired.size == last - first + 1
  }

  request = request_for(options, trace)
  found = study.find_loops(figure, trace, request) catch reason {
    fail Failure.no_loop("no loop: {explain(reason, request.scope, figure, trace)}")
  }

  chosen = options.chosen()
  if chosen >= found.ranked.size {
    fail Failure.bad_input("--pick is {chosen + 1}, but the list ends at rank {found.ranked.size}")
  }

  cut = found.ranked[chosen].cut
  if flaw_in_timing(figure, found, cut, options) is some(flaw) {
    fail Failure.no_loop("no loop: with so few --frames, it would {explain_flaw(flaw)}")
  }

  cycle = repair.make_loop(figure, found.motion, cut, options.smooth)
  retimed = options.frames.map(count => timing.retime(figure, cycle, count))
  shot_frames = options.shot_frames else (shot.default_cycles * (options.frames else cut.length))
  Report {
    skeleton: figure,
    first_frame: trace.first_frame,
    study: found,
    chosen,
    cycle,
    retimed,
    shot: options.shot.map(_ => Shot(cycle, shot_frames, options.level)),
  }
}

spec fn FindOptions.names(self, made: Report) -> Bool {
  @first is some(first)
    and @last is some(last)
    and first == made.first_frame + made.cut().start
    and last == first + made.cut().length - 1
}

// Naming the cut that was picked, with the other options as they were, gives the same loop and
// shot. It's never refused.
pub proof fn naming_is_like_picking(
  figure: Skeleton,
  trace: Recording,
  picking: FindOptions,
  naming: FindOptions,
) {
  require naming.max_gap == picking.max_gap, identical(naming.min_movement, picking.min_movement)
  require naming.smooth == picking.smooth, naming.frames == picking.frames
  require (naming.shot is none) == (picking.shot is none)
  require naming.shot_frames == picking.shot_frames, naming.level == picking.level
  claim if make_report(figure, trace, picking) returns picked
      and naming.names(picked)
      and make_report(figure, trace, naming) returns named {
    identical(named.study.ranked[0], picked.study.ranked[picked.chosen])
      and identical(named.cycle, picked.cycle)
      and identical(named.poses(), picked.poses())
      and identical(named.shot, picked.shot)
  }

  claim if make_report(figure, trace, picking) returns picked
      and make_report(figure, trace, naming) fails _ {
    not naming.names(picked)
  }

  if make_report(figure, trace, picking) returns picked
      and naming.names(picked)
      and asked_by(picking, trace) is some(searched) {
    prove asked_by(naming, trace) is some(named) and named.scope == :named(picked.cut())
    if asked_by(naming, trace) is some(named) {
      study.listed_cut_can_be_named(figure, trace, searched, named, picked.chosen)
    }
  }
}

// Whether two names lead to one place, where there may be no file yet. A name that can't be looked
// up is either a pipe's, which `io.is_same_file` can compare, or one that can't be saved at all.
fn is_same_name(one: Path, other: Path) -> Bool {
  {
    (first, second) = (file_details.resolve_link(one), file_details.resolve_link(other))
    io.is_within(first, second) and io.is_within(second, first)
  } catch _ {
    false
  }
}

fn refuse_to_replace(path: Path, keep: [Path]) {
  for kept in keep {
    is_kept = io.is_same_file(path, kept) catch e { fail Failure.write_failed("{e}") }
    if is_kept or is_same_name(path, kept) {
      fail Failure.bad_input("an output can't be the same file as an input or another output")
    }
  }
}

fn refuse_clashes(inputs: [Path], outputs: [Path]) {
  claim if succeeds {
    every at, output in outputs {
      (every input in inputs { io.is_same_file(output, input) returned false })
        and every earlier in 0..at {
          io.is_same_file(output, outputs[earlier]) returned false
            and is_same_name(output, outputs[earlier]) returned false
        }
    }
  }

  for at, output in outputs {
    refuse_to_replace(output, keep: inputs)
    refuse_to_replace(output, keep: outputs[..at])
  }
}

// Saves an output, unless that would replace one of the files in `keep`.
fn save(path: Path, contents: Str, keep: [Path]) {
  claim before io.save_or_print(target, _) {
    target == path and every kept in keep { io.is_same_file(path, kept) returned false }
  }

  claim if succeeds { io.save_or_print returned _ }
  claim never uses files except [files.read, io.save_or_print]

  refuse_to_replace(path, keep)
  io.save_or_print(path, add => add(contents)) catch e { fail Failure.write_failed("{e}") }
}

fn find(trace_file: cli.File, bones_file: cli.File, options: FindOptions) {
  // Nothing is saved but the picture, the joints and the shot of a report with these options.
  claim before save(path, contents, keep) {
    keep.has(trace_file.path())
      and keep.has(bones_file.path())
      and any make_report(_, _, asked) returned findings {
        identical(asked, options)
          and (path == options.out.path() and contents == picture.draw(findings, options.fps)
            or options.csv is some(file) and path == file.path() and contents == findings.to_csv()
            or options.shot is some(file)
              and path == file.path()
              and contents == findings.shot_csv())
      }
  }

  claim never uses files except [files.read, save]

  // Nothing is saved until all the outputs have been checked against the inputs and each other.
  claim before save(_, _, _) {
    any refuse_clashes(kept, checked) returned _ {
      kept.has(trace_file.path()) and kept.has(bones_file.path()) and checked == options.outputs()
    }
  }

  // The report is of what was read from the two files that were named.
  claim before make_report(given, _, _) {
    any read_input<Skeleton>(path, _, _) returned parsed {
      path == bones_file.path() and identical(parsed, given)
    }
  }

  claim before make_report(_, given, _) {
    any read_input<Recording>(path, _, _) returned parsed {
      path == trace_file.path() and identical(parsed, given)
    }
  }

  // There's one report, and each file that was asked for is saved.
  claim make_report.calls.size <= 1
  claim if succeeds { save(path: options.out.path()) returned _ }
  claim if succeeds and options.csv is some(file) { save(path: file.path()) returned _ }
  claim if succeeds and options.shot is some(file) { save(path: file.path()) returned _ }

  figure = read_input(bones_file.path(), bones_file.text(), text => skeleton.parse(text))
  trace = read_input(trace_file.path(), trace_file.text(), text => recording.parse(text, figure))
  findings = make_report(figure, trace, options)
  inputs: List<Path> = [trace_file.path(), bones_file.path()]

  // Every output is checked before the first is written. On a disk that ignores case, two spellings
  // of a new name only show as one file once it exists, so `save` checks again.
  outputs = options.outputs()
  refuse_clashes(inputs, outputs)

  save(options.out.path(), picture.draw(findings, options.fps), keep: inputs)
  if options.csv is some(file) {
    save(file.path(), findings.to_csv(), keep: inputs + outputs[..1])
  }

  if options.shot is some(file) {
    save(file.path(), findings.shot_csv(), keep: inputs + outputs[..outputs.size - 1])
  }

  print_report(findings.text(), outputs)
}

// If an output has taken standard output, the report goes to standard error instead.
fn print_report(text: Str, outputs: [Path]) {
  {
    for output in outputs {
      if io.is_same_file(output, "/dev/stdout") { return io.print_error(text.trim_end()) }
    }

    io.with_stdout(add => add(text))
  } catch e {
    fail Failure.write_failed("the report is incomplete: {e}")
  }
}

// The sample never replaces a file, since its operands could easily name someone's real trace. If
// it fails, it removes what it made, which would otherwise block the next try.
fn write_sample(trace_path: Path, bones_path: Path, seed: Int) {
  claim never uses files except [files.read, io.save_new, io.remove]
  claim before io.remove(path, _) { io.exists(path) returned false }

  (figure, trace) = horse.perform(seed)
  var made = List<Path>()
  {
    if io.exists(trace_path) or io.exists(bones_path) {
      fail Failure.bad_input("the sample won't replace a file that exists")
    }

    for (path, contents) in [(trace_path, trace.to_csv(figure)), (bones_path, horse.bones_csv())] {
      io.save_new(path, contents) catch e {
        // A save can fail once its file has the name. If the name was taken, it's another run's.
        if e.reason is not :exists and (io.exists(path) catch _ { true }) { made.push(path) }
        fail e
      }

      made.push(path)
    }
  } catch io.Error(e) {
    var message = "{e}"
    for path in made {
      io.remove(path) catch left { message.add(", and couldn't remove {left}") }
    }

    fail Failure.write_failed(message)
  }
}

fn run(command: Command) {
  match command {
    :find(trace, bones, options) => find(trace, bones, options)
    :sample(trace, bones, options) => write_sample(trace.path(), bones.path(), options.seed)
  }
}

// Prints the message on standard error, with any control characters escaped, and returns the code.
fn report_error(exit_code: u8, message: Str) -> u8 {
  io.report(exit_code, "hidden-loop: {system.unquoted_line(message)}")
}

fn main() -> u8 {
  command = cli.read<Command>("hidden-loop") catch e { return cli.report(e) }
  run(command) catch failure {
    return match failure {
      :no_loop(message) => report_error(1, message)
      :bad_input(message) => report_error(2, message)
      :write_failed(message) => report_error(3, message)
    }
  }

  0
}
