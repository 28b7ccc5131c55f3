// Runs the real main on a simulated machine.
import server/scenarios { CommandResult, read_file, run_command, write_file }
import /src/figures { arm_skeleton }
import /src/main
import /src/recording { Recording }
import ./swings { waving_csv }

// The machine starts with the bones file "arm", the trace "wave", and the user's own file "mine".
pub fn with_tool(scene: fn()) {
  scenarios.run(main.main, autostart: false, files: [("mine", "kept")], () => {
    write_file("arm", "shoulder,elbow\nelbow,hand\n")
    write_file("wave", waving_csv())
    scene()
  })
}

pub fn contents(name: Str) -> Text { read_file(name) else panic("{name} wasn't written") }

pub fn files_on_disk() -> Map<Text, List<u8>> {
  scenarios.main_host().edit_disk(disk => copy disk.files)
}

pub fn expect_report(trace: Recording, options: Str, stdout: Str) {
  with_tool(() => {
    write_file("trace", trace.to_csv(arm_skeleton()))
    expect run_command("find trace arm -o svg {options}") == CommandResult { stdout }
  })
}

// A run that's refused also has to leave every file as it was.
pub fn expect_refusal(trace: Recording, options: Str, expected: CommandResult) {
  with_tool(() => {
    write_file("trace", trace.to_csv(arm_skeleton()))
    before = files_on_disk()
    expect run_command("find trace arm -o mine --csv csv --shot shot {options}") == expected
    expect files_on_disk() == before
  })
}
