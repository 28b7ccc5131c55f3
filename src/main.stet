// The command line. Only this module reads or writes files.
import cli
import io
import system
import ./horse

// Finds the stretch of a traced stick figure's motion that repeats best, and makes it loop.
type Command =
  | sample(trace: cli.File, bones: cli.File, SampleOptions)  // write a pantomime horse to try

data SampleOptions {
  seed: Int = 1,  // chooses the jitter and the missing points
}

Command is cli.Cli
SampleOptions is cli.Cli

// The ways that a run can fail. Each one holds the message for the user.
type Failure = bad_input(Text) | write_failed(Text)

// The sample never replaces a file, since its operands could easily name someone's real trace.
fn write_sample(trace_path: Path, bones_path: Path, seed: Int) {
  (figure, trace) = horse.perform(seed)
  {
    if io.exists(trace_path) or io.exists(bones_path) {
      fail Failure.bad_input("the sample won't replace a file that exists")
    }

    io.save_new(trace_path, trace.to_csv(figure))
    io.save_new(bones_path, horse.bones_csv())
  } catch io.Error(e) {
    fail Failure.write_failed("{e}")
  }
}

fn run(command: Command) {
  match command {
    :sample(trace, bones, options) => write_sample(trace.path(), bones.path(), options.seed)
  }
}

// Prints the message on standard error, with any control characters escaped, and returns the code.
fn report_error(exit_code: u8, message: Str) -> u8 {
  io.report(exit_code, "hidden-loop: {system.unquoted_line(message)}")
}

fn main() -> u8 {
  command = cli.read<Command>("hidden-loop") catch e { return cli.report(e) }
  run(command) catch failure {
    return match failure {
      :bad_input(message) => report_error(2, message)
      :write_failed(message) => report_error(3, message)
    }
  }

  0
}
