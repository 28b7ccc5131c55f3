// The command line. Only this module reads or writes files.
import cli
import io
import system
import ./horse
import ./picture
import ./recording
import ./repair
import ./report { Report }
import ./search { Length }
import ./skeleton
import ./stage { FrameRate }
import ./study { Count, NoLoop, Percent, Request }
import ./table_file { Mistake }

// Finds the stretch of a traced stick figure's motion that repeats best, and makes it loop.
type Command =
  | find(trace: cli.File, bones: cli.File, FindOptions)      // find the loop in a trace
  | sample(trace: cli.File, bones: cli.File, SampleOptions)  // write a pantomime horse to try

data FindOptions {
  out: cli.File,                // where to save the SVG picture
  csv: cli.File?,               // where to save the repaired loop's joints
  shortest: Length = 12,        // the fewest frames in the loop
  longest: Length = 48,         // the most frames in the loop
  max_gap: Count = 4,           // the most frames in a row to fill in for a joint
  min_movement: Percent = 2.0,  // the movement to exceed, as a percentage of the figure's size
  runners_up: Count = 4,        // how many other cuts to list
  pick: Rank = 1,               // which of the listed cuts to use
  smooth: Count = 1,            // how many times to smooth the repaired loop
  fps: FrameRate = 24.0,        // how many frames the picture plays each second
} where shortest <= longest, "--min is above --max"

type Rank = Int where 1 <= it, "must be at least 1"

data SampleOptions {
  seed: Int = 1,  // chooses the jitter and the missing points
}

Command is cli.Cli

FindOptions is cli.Cli {
  out as "-o --out FILE",
  shortest as "--min FRAMES",
  longest as "--max FRAMES",
  max_gap as "--max-gap FRAMES",
  min_movement as "--min-movement PERCENT",
  pick as "--pick RANK"
}

SampleOptions is cli.Cli

// The ways that a run can fail. Each one holds the message for the user.
type Failure = no_loop(Text) | bad_input(Text) | write_failed(Text)

fn read_input<T: Owned>(path: Path, name: Str, parse: fn(Str) -> T fails Mistake) -> T {
  text = io.read_text(path) catch e { fail Failure.bad_input("{e}") }
  parse(text) catch mistake {
    place = if mistake.line is some(line) { "{name}, line {line}" } else { "{name}" }
    fail Failure.bad_input("{place}: {mistake.message}")
  }
}

fn explain(reason: NoLoop, request: Request) -> Text {
  match reason {
    :too_short => "the trace is too short for {request.shortest} frames and one more on each side"
    :too_many_gaps => "every stretch touches a gap that can't be filled (see --max-gap)"
    :no_size => "the figure has no size, since its joints are all in one place"
    :too_still => "every tracked stretch has too little movement (see --min-movement)"
    :only_pauses => "every stretch that moves would show its first pose twice (see --min and --max)"
  }
}

fn make_report(trace_file: cli.File, bones_file: cli.File, options: FindOptions) -> Report {
  figure = read_input(bones_file.path(), bones_file.text(), text => skeleton.parse(text))
  trace = read_input(trace_file.path(), trace_file.text(), text => recording.parse(text, figure))

  FindOptions { shortest, longest, max_gap, min_movement, runners_up, pick, .. } = options
  request = Request { shortest, longest, max_gap, min_movement, runners_up }
  found = study.find_loops(trace, request) catch reason {
    fail Failure.no_loop("no loop: {explain(reason, request)}")
  }

  if pick > found.ranked.size {
    fail Failure.bad_input("--pick is {pick}, but the list ends at rank {found.ranked.size}")
  }

  chosen = pick - 1
  cycle = repair.make_loop(figure, found.motion, found.ranked[chosen].cut, options.smooth)
  Report { skeleton: figure, first_frame: trace.first_frame, study: found, chosen, cycle }
}

// Saves an output, unless that would replace one of the files in `keep`.
fn save(path: Path, contents: Str, keep: [Path]) {
  {
    for kept in keep {
      if io.is_same_file(path, kept) {
        fail Failure.bad_input("an output can't be the same file as an input or another output")
      }
    }

    io.save_or_print(path, add => add(contents))
  } catch io.Error(e) {
    fail Failure.write_failed("{e}")
  }
}

fn find(trace_file: cli.File, bones_file: cli.File, options: FindOptions) {
  findings = make_report(trace_file, bones_file, options)
  inputs: List<Path> = [trace_file.path(), bones_file.path()]
  save(options.out.path(), picture.draw(findings, options.fps), keep: inputs)
  if options.csv is some(file) {
    save(file.path(), findings.to_csv(), keep: inputs + [options.out.path()])
  }

  io.with_stdout(add => add(findings.text())) catch e {
    fail Failure.write_failed("the report is incomplete: {e}")
  }
}

// The sample never replaces a file, since its operands could easily name someone's real trace.
fn write_sample(trace_path: Path, bones_path: Path, seed: Int) {
  (figure, trace) = horse.perform(seed)
  {
    if io.exists(trace_path) or io.exists(bones_path) {
      fail Failure.bad_input("the sample won't replace a file that exists")
    }

    io.save_new(trace_path, trace.to_csv(figure))
    io.save_new(bones_path, horse.bones_csv())
  } catch io.Error(e) {
    fail Failure.write_failed("{e}")
  }
}

fn run(command: Command) {
  match command {
    :find(trace, bones, options) => find(trace, bones, options)
    :sample(trace, bones, options) => write_sample(trace.path(), bones.path(), options.seed)
  }
}

// Prints the message on standard error, with any control characters escaped, and returns the code.
fn report_error(exit_code: u8, message: Str) -> u8 {
  io.report(exit_code, "hidden-loop: {system.unquoted_line(message)}")
}

fn main() -> u8 {
  command = cli.read<Command>("hidden-loop") catch e { return cli.report(e) }
  run(command) catch failure {
    return match failure {
      :no_loop(message) => report_error(1, message)
      :bad_input(message) => report_error(2, message)
      :write_failed(message) => report_error(3, message)
    }
  }

  0
}
