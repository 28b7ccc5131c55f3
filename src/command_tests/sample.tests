// The sample command, which replaces nothing and leaves nothing behind if it fails.
import server/scenarios { CommandResult, read_file, run_command, start_command }
import /src/horse
import /src/recording
import /src/runs
import /src/skeleton
import ./helpers/refusals { refusal }
import ./helpers/tool { contents, files_on_disk, with_tool }

test "the sample is a trace that can be read back" with scenarios {
  with_tool(() => {
    expect run_command("sample trace bones") == CommandResult {}
    expect recording.parse(contents("trace"), skeleton.parse(contents("bones"))).frame_count == 360
  })
}

test "the sample replaces no file" with scenarios {
  with_tool(() => {
    expect run_command(each("sample mine new", "sample new mine"))
      == refusal(2, "the sample won't replace a file that exists")
    expect contents("mine") == "kept" and read_file("new") is none
  })
}

test "a sample with a mistyped folder doesn't block the corrected command" with scenarios {
  with_tool(() => {
    expect run_command("sample horse.csv no-such-folder/bones.csv")
      == refusal(3, "\"no-such-folder/bones.csv\": no such file or folder")
    expect run_command("sample horse.csv bones.csv") == CommandResult {}
  })
}

test "whichever files it names, a sample that fails leaves the disk as it was" with scenarios {
  names: List<Text> = ["mine", "new", "./new", "other", "no/new", "mine/new"]
  (trace, bones) = (each(names), each(names))
  with_tool(() => {
    before = files_on_disk()
    outcome = run_command("sample {trace} {bones}")
    is_allowed = [trace, bones].map(name => "{name.trim_prefix("./")}").sorted() == ["new", "other"]
    expect (outcome.exit_code == 0) == is_allowed
    expect is_allowed or files_on_disk() == before
  })
}

// A save can also fail in its last sync, when the file already has its name.
test "whichever change to the disk fails, a sample saves both files or neither" with scenarios {
  change = each(0..16)
  with_tool(() => {
    before = files_on_disk()
    scenarios.main_host()
      .edit_disk(disk => { disk.failing_changes = [disk.changes_tried + change] })
    if run_command("sample trace bones").exit_code == 0 {
      expect contents("bones") == horse.bones_csv() and contents("trace").lines().size == 361
    } else {
      expect files_on_disk() == before
    }
  })
}

test "of two samples that race for a name, the loser removes only its own file" with scenarios {
  with_tool(() => {
    simulate(except: [:error, :crash, :power_loss, :cancel], () => {
      runs = ["first", "second"].map(name => start_command("sample {name} bones"))
      codes = runs.map(process => process.wait_for_exit(1m))
      expect codes.count(code => code == 0) == 1 and contents("bones") == horse.bones_csv()
      expect ["first", "second"].map(name => read_file(name) is not none)
        == codes.map(code => code == 0)
    })
  })
}
