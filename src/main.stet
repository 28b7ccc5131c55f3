// The command line. Only this module reads or writes files.
import cli
import file_details
import io
import system
import ./answer { make_report }
import ./find_options { FindOptions }
import ./horse
import ./picture
import ./recording { Recording }
import ./refusal { Failure }
import ./skeleton { Skeleton }
import ./table_file { Mistake }

// Finds the stretch of a traced stick figure's motion that repeats best, and makes it loop.
type Command =
  | find(trace: cli.File, bones: cli.File, FindOptions)      // find the loop in a trace
  | sample(trace: cli.File, bones: cli.File, SampleOptions)  // write a pantomime horse to try

data SampleOptions {
  seed: Int = 1,  // chooses the jitter and the missing points
}

Command is cli.Cli

SampleOptions is cli.Cli

// Only `save` can replace a file, and only `find` uses it, with the options that were given. Only
// the sample can remove one.
claim never uses files except [files.read, save, write_sample]
claim never uses save except [find]

claim before find(trace, bones, options) {
  any cli.read<Command>(_, _, _, _, _) returned command {
    identical(command, :find(trace, bones, options))
  }
}

fn read_input<T: Owned>(path: Path, name: Str, parse: fn(Str) -> T fails Mistake) -> T {
  text = io.read_text(path) catch e { fail Failure.bad_input("{e}") }
  parse(text) catch mistake {
    place = if mistake.line is some(line) { "{name}, line {line}" } else { "{name}" }
    fail Failure.bad_input("{place}: {mistake.message}")
  }
}

// Whether two names lead to one place, where there may be no file yet. A name that can't be looked
// up is either a pipe's, which `io.is_same_file` can compare, or one that can't be saved at all.
fn is_same_name(one: Path, other: Path) -> Bool {
  {
    (first, second) = (file_details.resolve_link(one), file_details.resolve_link(other))
    io.is_within(first, second) and io.is_within(second, first)
  } catch _ {
    false
  }
}

fn refuse_to_replace(path: Path, keep: [Path]) {
  for kept in keep {
    is_kept = io.is_same_file(path, kept) catch e { fail Failure.write_failed("{e}") }
    if is_kept or is_same_name(path, kept) {
      fail Failure.bad_input("an output can't be the same file as an input or another output")
    }
  }
}

fn refuse_clashes(inputs: [Path], outputs: [Path]) {
  claim if succeeds {
    every at, output in outputs {
      (every input in inputs { io.is_same_file(output, input) returned false })
        and every earlier in 0..at {
          io.is_same_file(output, outputs[earlier]) returned false
            and is_same_name(output, outputs[earlier]) returned false
        }
    }
  }

  for at, output in outputs {
    refuse_to_replace(output, keep: inputs)
    refuse_to_replace(output, keep: outputs[..at])
  }
}

// Saves an output, unless that would replace one of the files in `keep`.
fn save(path: Path, contents: Str, keep: [Path]) {
  claim before io.save_or_print(target, _) {
    target == path and every kept in keep { io.is_same_file(path, kept) returned false }
  }

  claim if succeeds { io.save_or_print returned _ }
  claim never uses files except [files.read, io.save_or_print]

  refuse_to_replace(path, keep)
  io.save_or_print(path, add => add(contents)) catch e { fail Failure.write_failed("{e}") }
}

fn find(trace_file: cli.File, bones_file: cli.File, options: FindOptions) {
  // Nothing is saved but the picture, the joints and the shot of a report with these options.
  claim before save(path, contents, keep) {
    keep.has(trace_file.path())
      and keep.has(bones_file.path())
      and any make_report(_, _, asked) returned findings {
        identical(asked, options)
          and (path == options.out.path() and contents == picture.draw(findings, options.fps)
            or options.csv is some(file) and path == file.path() and contents == findings.to_csv()
            or options.shot is some(file)
              and path == file.path()
              and contents == findings.shot_csv())
      }
  }

  claim never uses files except [files.read, save]

  // Nothing is saved until all the outputs have been checked against the inputs and each other.
  claim before save(_, _, _) {
    any refuse_clashes(kept, checked) returned _ {
      kept.has(trace_file.path()) and kept.has(bones_file.path()) and checked == options.outputs()
    }
  }

  // The report is of what was read from the two files that were named.
  claim before make_report(given, _, _) {
    any read_input<Skeleton>(path, _, _) returned parsed {
      path == bones_file.path() and identical(parsed, given)
    }
  }

  claim before make_report(_, given, _) {
    any read_input<Recording>(path, _, _) returned parsed {
      path == trace_file.path() and identical(parsed, given)
    }
  }

  // There's one report, and each file that was asked for is saved.
  claim make_report.calls.size <= 1
  claim if succeeds { save(path: options.out.path()) returned _ }
  claim if succeeds and options.csv is some(file) { save(path: file.path()) returned _ }
  claim if succeeds and options.shot is some(file) { save(path: file.path()) returned _ }

  figure = read_input(bones_file.path(), bones_file.text(), text => skeleton.parse(text))
  trace = read_input(trace_file.path(), trace_file.text(), text => recording.parse(text, figure))
  findings = make_report(figure, trace, options)
  inputs: List<Path> = [trace_file.path(), bones_file.path()]

  // Every output is checked before the first is written. On a disk that ignores case, two spellings
  // of a new name only show as one file once it exists, so `save` checks again.
  outputs = options.outputs()
  refuse_clashes(inputs, outputs)

  save(options.out.path(), picture.draw(findings, options.fps), keep: inputs)
  if options.csv is some(file) {
    save(file.path(), findings.to_csv(), keep: inputs + outputs[..1])
  }

  if options.shot is some(file) {
    save(file.path(), findings.shot_csv(), keep: inputs + outputs[..outputs.size - 1])
  }

  print_report(findings.text(), outputs)
}

// If an output has taken standard output, the report goes to standard error instead.
fn print_report(text: Str, outputs: [Path]) {
  {
    for output in outputs {
      if io.is_same_file(output, "/dev/stdout") { return io.print_error(text.trim_end()) }
    }

    io.with_stdout(add => add(text))
  } catch e {
    fail Failure.write_failed("the report is incomplete: {e}")
  }
}

// The sample never replaces a file, since its operands could easily name someone's real trace. If
// it fails, it removes what it made, which would otherwise block the next try.
fn write_sample(trace_path: Path, bones_path: Path, seed: Int) {
  claim never uses files except [files.read, io.save_new, io.remove]
  claim before io.remove(path, _) { io.exists(path) returned false }

  (figure, trace) = horse.perform(seed)
  var made = List<Path>()
  {
    if io.exists(trace_path) or io.exists(bones_path) {
      fail Failure.bad_input("the sample won't replace a file that exists")
    }

    for (path, contents) in [(trace_path, trace.to_csv(figure)), (bones_path, horse.bones_csv())] {
      io.save_new(path, contents) catch e {
        // A save can fail once its file has the name. If the name was taken, it's another run's.
        if e.reason is not :exists and (io.exists(path) catch _ { true }) { made.push(path) }
        fail e
      }

      made.push(path)
    }
  } catch io.Error(e) {
    var message = "{e}"
    for path in made {
      io.remove(path) catch left { message.add(", and couldn't remove {left}") }
    }

    fail Failure.write_failed(message)
  }
}

fn run(command: Command) {
  match command {
    :find(trace, bones, options) => find(trace, bones, options)
    :sample(trace, bones, options) => write_sample(trace.path(), bones.path(), options.seed)
  }
}

// Prints the message on standard error, with any control characters escaped, and returns the code.
fn report_error(exit_code: u8, message: Str) -> u8 {
  io.report(exit_code, "hidden-loop: {system.unquoted_line(message)}")
}

fn main() -> u8 {
  command = cli.read<Command>("hidden-loop") catch e { return cli.report(e) }
  run(command) catch failure {
    return match failure {
      :no_loop(message) => report_error(1, message)
      :bad_input(message) => report_error(2, message)
      :write_failed(message) => report_error(3, message)
    }
  }

  0
}
