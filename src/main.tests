// These tests run the real main on a simulated machine.
import server/scenarios { CommandResult, read_file, run_command }
import ./recording
import ./skeleton

fn with_tool(scene: fn()) {
  scenarios.run(main, autostart: false, files: [("mine", "kept")], scene)
}

fn contents(name: Str) -> Text { read_file(name) else panic("{name} wasn't written") }

fn refusal(exit_code: u8, message: Str) -> CommandResult {
  CommandResult { exit_code, stderr: "hidden-loop: {message}\n" }
}

test "the sample is a trace that can be read back" with scenarios {
  with_tool(() => {
    expect run_command("sample trace bones") == CommandResult {}
    expect recording.parse(contents("trace"), skeleton.parse(contents("bones"))).frame_count == 360
  })
}

test "the sample replaces no file" with scenarios {
  with_tool(() => {
    expect run_command(each("sample mine new", "sample new mine"))
      == refusal(2, "the sample won't replace a file that exists")
    expect contents("mine") == "kept" and read_file("new") is none
  })
}
