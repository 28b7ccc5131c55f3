// Runs the real main on a simulated machine.
import server/scenarios { CommandResult, read_file, run_command, write_file }
import /src/figures { arm_skeleton }
import /src/main
import /src/puppets
import /src/recording { Recording }
import ./swings { waving_csv }

const arm_bones = "shoulder,elbow\nelbow,hand\n"

// The machine starts with the bones file "arm", the trace "wave", and the user's own file "mine".
pub fn with_tool(scene: fn()) {
  scenarios.run(main.main, autostart: false, files: [("mine", "kept")], () => {
    write_file("arm", arm_bones)
    write_file("wave", waving_csv())
    scene()
  })
}

// The machine with these in the files "bones" and "trace" too.
pub fn with_figure(bones: Str, trace: Str, scene: fn()) {
  with_tool(() => {
    write_file("bones", bones)
    write_file("trace", trace)
    scene()
  })
}

pub fn with_arm_csv(trace: Str, scene: fn()) { with_figure(arm_bones, trace, scene) }

pub fn with_arm(trace: Recording, scene: fn()) { with_arm_csv(trace.to_csv(arm_skeleton()), scene) }

pub fn with_puppet(puppet: puppets.Puppet, trace: Recording, scene: fn()) {
  with_figure(puppet.bones_csv(), trace.to_csv(puppet.skeleton()), scene)
}

pub fn contents(name: Str) -> Text { read_file(name) else panic("{name} wasn't written") }

pub fn files_on_disk() -> Map<Text, List<u8>> {
  scenarios.main_host().edit_disk(disk => copy disk.files)
}

// Runs `find` on the scene's figure, which has to succeed and print just this.
pub fn expect_report(options: Str, stdout: Str) {
  expect run_command("find trace bones -o svg {options}") == CommandResult { stdout }
}

// Runs `find` on this arm, on a machine of its own. The refusal has to leave every file as it was.
pub fn expect_refusal(trace: Recording, options: Str, expected: CommandResult) {
  with_arm(trace, () => {
    before = files_on_disk()
    expect run_command("find trace bones -o mine --csv csv --shot shot {options}") == expected
    expect files_on_disk() == before
  })
}
