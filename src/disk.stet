// Reads the inputs and saves the outputs. No other module touches a file.
import file_details
import io
import ./horse
import ./refusal { Failure }
import ./table_file { Mistake }

pub fn read_input<T: Owned>(path: Path, name: Str, parse: fn(Str) -> T fails Mistake) -> T {
  text = io.read_text(path) catch e { fail Failure.bad_input("{e}") }
  parse(text) catch mistake {
    place = if mistake.line is some(line) { "{name}, line {line}" } else { "{name}" }
    fail Failure.bad_input("{place}: {mistake.message}")
  }
}

// Whether two names lead to one place, where there may be no file yet. A name that can't be looked
// up is either a pipe's, which `io.is_same_file` can compare, or one that can't be saved at all.
fn is_same_name(one: Path, other: Path) -> Bool {
  {
    (first, second) = (file_details.resolve_link(one), file_details.resolve_link(other))
    io.is_within(first, second) and io.is_within(second, first)
  } catch _ {
    false
  }
}

fn refuse_to_replace(path: Path, keep: [Path]) {
  for kept in keep {
    is_kept = io.is_same_file(path, kept) catch e { fail Failure.write_failed("{e}") }
    if is_kept or is_same_name(path, kept) {
      fail Failure.bad_input("an output can't be the same file as an input or another output")
    }
  }
}

pub fn refuse_clashes(inputs: [Path], outputs: [Path]) {
  claim if succeeds {
    every at, output in outputs {
      (every input in inputs { io.is_same_file(output, input) returned false })
        and every earlier in 0..at {
          io.is_same_file(output, outputs[earlier]) returned false
            and is_same_name(output, outputs[earlier]) returned false
        }
    }
  }

  for at, output in outputs {
    refuse_to_replace(output, keep: inputs)
    refuse_to_replace(output, keep: outputs[..at])
  }
}

// Saves an output, unless that would replace one of the files in `keep`.
pub fn save(path: Path, contents: Str, keep: [Path]) {
  claim before io.save_or_print(target, _) {
    target == path and every kept in keep { io.is_same_file(path, kept) returned false }
  }

  claim if succeeds { io.save_or_print returned _ }
  claim never uses files except [files.read, io.save_or_print]

  refuse_to_replace(path, keep)
  io.save_or_print(path, add => add(contents)) catch e { fail Failure.write_failed("{e}") }
}

// If an output has taken standard output, the report goes to standard error instead.
pub fn print_report(text: Str, outputs: [Path]) {
  {
    for output in outputs {
      if io.is_same_file(output, "/dev/stdout") { return io.print_error(text.trim_end()) }
    }

    io.with_stdout(add => add(text))
  } catch e {
    fail Failure.write_failed("the report is incomplete: {e}")
  }
}

// The sample never replaces a file, since its operands could easily name someone's real trace. If
// it fails, it removes what it made, which would otherwise block the next try.
pub fn write_sample(trace_path: Path, bones_path: Path, seed: Int) {
  claim never uses files except [files.read, io.save_new, io.remove]
  claim before io.remove(path, _) { io.exists(path) returned false }

  (figure, trace) = horse.perform(seed)
  var made = List<Path>()
  {
    if io.exists(trace_path) or io.exists(bones_path) {
      fail Failure.bad_input("the sample won't replace a file that exists")
    }

    for (path, contents) in [(trace_path, trace.to_csv(figure)), (bones_path, horse.bones_csv())] {
      io.save_new(path, contents) catch e {
        // A save can fail once its file has the name. If the name was taken, it's another run's.
        if e.reason is not :exists and (io.exists(path) catch _ { true }) { made.push(path) }
        fail e
      }

      made.push(path)
    }
  } catch io.Error(e) {
    var message = "{e}"
    for path in made {
      io.remove(path) catch left { message.add(", and couldn't remove {left}") }
    }

    fail Failure.write_failed(message)
  }
}
