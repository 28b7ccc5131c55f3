// The two commands, and their exit codes. Their tests are in command_tests/, by rule.
import cli
import io
import system
import ./answer { make_report }
import ./disk { print_report, read_input, refuse_clashes, save, write_sample }
import ./find_options { FindOptions }
import ./picture
import ./recording { Recording }
import ./skeleton { Skeleton }

// Finds the stretch of a traced stick figure's motion that repeats best, and makes it loop.
type Command =
  | find(trace: cli.File, bones: cli.File, FindOptions)      // find the loop in a trace
  | sample(trace: cli.File, bones: cli.File, SampleOptions)  // write a pantomime horse to try

data SampleOptions {
  seed: Int = 1,  // chooses the jitter and the missing points
}

Command is cli.Cli

SampleOptions is cli.Cli

// Only `save` can replace a file, and only `find` uses it, with the options that were given. Only
// the sample can remove one.
claim never uses files except [files.read, save, write_sample]
claim never uses save except [find]

claim before find(trace, bones, options) {
  any cli.read<Command>(_, _, _, _, _) returned command {
    identical(command, :find(trace, bones, options))
  }
}

fn find(trace_file: cli.File, bones_file: cli.File, options: FindOptions) {
  // Nothing is saved but the picture, the joints and the shot of a report with these options.
  claim before save(path, contents, keep) {
    keep.has(trace_file.path())
      and keep.has(bones_file.path())
      and any make_report(_, _, asked) returned findings {
        identical(asked, options)
          and (path == options.out.path() and contents == picture.draw(findings, options.fps)
            or options.csv is some(file) and path == file.path() and contents == findings.to_csv()
            or options.shot is some(file)
              and path == file.path()
              and contents == findings.shot_csv())
      }
  }

  claim never uses files except [files.read, save]

  // Nothing is saved until all the outputs have been checked against the inputs and each other.
  claim before save(_, _, _) {
    any refuse_clashes(kept, checked) returned _ {
      kept.has(trace_file.path()) and kept.has(bones_file.path()) and checked == options.outputs()
    }
  }

  // The report is of what was read from the two files that were named.
  claim before make_report(given, _, _) {
    any read_input<Skeleton>(path, _, _) returned parsed {
      path == bones_file.path() and identical(parsed, given)
    }
  }

  claim before make_report(_, given, _) {
    any read_input<Recording>(path, _, _) returned parsed {
      path == trace_file.path() and identical(parsed, given)
    }
  }

  // There's one report, and each file that was asked for is saved.
  claim make_report.calls.size <= 1
  claim if succeeds { save(path: options.out.path()) returned _ }
  claim if succeeds and options.csv is some(file) { save(path: file.path()) returned _ }
  claim if succeeds and options.shot is some(file) { save(path: file.path()) returned _ }

  figure = read_input(bones_file.path(), bones_file.text(), text => skeleton.parse(text))
  trace = read_input(trace_file.path(), trace_file.text(), text => recording.parse(text, figure))
  findings = make_report(figure, trace, options)
  inputs: List<Path> = [trace_file.path(), bones_file.path()]

  // Every output is checked before the first is written. On a disk that ignores case, two spellings
  // of a new name only show as one file once it exists, so `save` checks again.
  outputs = options.outputs()
  refuse_clashes(inputs, outputs)

  save(options.out.path(), picture.draw(findings, options.fps), keep: inputs)
  if options.csv is some(file) {
    save(file.path(), findings.to_csv(), keep: inputs + outputs[..1])
  }

  if options.shot is some(file) {
    save(file.path(), findings.shot_csv(), keep: inputs + outputs[..outputs.size - 1])
  }

  print_report(findings.text(), outputs)
}

fn run(command: Command) {
  match command {
    :find(trace, bones, options) => find(trace, bones, options)
    :sample(trace, bones, options) => write_sample(trace.path(), bones.path(), options.seed)
  }
}

// Prints the message on standard error, with any control characters escaped, and returns the code.
fn report_error(exit_code: u8, message: Str) -> u8 {
  io.report(exit_code, "hidden-loop: {system.unquoted_line(message)}")
}

fn main() -> u8 {
  command = cli.read<Command>("hidden-loop") catch e { return cli.report(e) }
  run(command) catch failure {
    return match failure {
      :no_loop(message) => report_error(1, message)
      :bad_input(message) => report_error(2, message)
      :write_failed(message) => report_error(3, message)
    }
  }

  0
}
