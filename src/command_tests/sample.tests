// The sample command, which replaces nothing and leaves nothing behind if it fails.
import server/scenarios { CommandResult, read_file, run_command, start_command }
import /src/horse
import /src/recording
import /src/runs
import /src/skeleton
import ./helpers/refusals { refusal }
import ./helpers/tool { contents, expect_report, files_on_disk, with_tool }

test "the sample is a trace that can be read back" with scenarios {
  with_tool(() => {
    expect run_command("sample trace bones") == CommandResult {}
    expect recording.parse(contents("trace"), skeleton.parse(contents("bones"))).frame_count == 360
  })
}

test "the sample gives README.md's loop, which plays at the --fps that's given" with scenarios {
  with_tool(() => {
    expect run_command("sample trace bones") == CommandResult {}
    expect_report(
      "--min 20 --max 32 --fps 12",
      """
        Loop of 27 frames: 191 to 217

        Rank      Frames  Length  Mismatch  Pose  Velocity  Movement  Filled
           1  191 to 217      27     32.8%  1.6%      0.4%      6.9%       6
           2  141 to 165      25     37.4%  1.8%      0.5%      7.7%       4
           3   86 to 111      26     38.5%  2.0%      0.5%      7.0%       4
           4  153 to 178      26     44.8%  2.4%      0.6%      7.3%       7
           5  222 to 246      25     45.8%  3.4%      0.4%      8.0%       1

        Filled in 38 points, by joint and frame (* is in the loop)
          rump: 254, 290
          saddle: 143
          mane: 324
          head: 46
          ear: 209*, 333
          nose: 26
          tail: 193*, 274
          tail_tip: 177, 245
          front_left_ankle: 97, 98, 99, 172, 177, 178, 179, 322
          front_right_ankle: 7, 57
          front_right_toe: 115, 355
          back_left_knee: 23, 79, 83, 114, 347
          back_left_ankle: 92, 160
          back_left_toe: 311
          back_right_knee: 158, 159, 213*, 214*, 215*, 216*

        Gaps left unfilled, which no cut touches
          tail_tip: 123 to 137

        """,
    )

    // At 12 frames a second, the 27 frames of each panel take 2.25 seconds.
    expect contents("svg").count("animation-duration:2.25s;animation-timing-function:steps(27)")
      == 2
  })
}

test "the sample replaces no file" with scenarios {
  with_tool(() => {
    expect run_command(each("sample mine new", "sample new mine"))
      == refusal(2, "the sample won't replace a file that exists")
    expect contents("mine") == "kept" and read_file("new") is none
  })
}

test "a sample with a mistyped folder doesn't block the corrected command" with scenarios {
  with_tool(() => {
    expect run_command("sample horse.csv no-such-folder/bones.csv")
      == refusal(3, "\"no-such-folder/bones.csv\": no such file or folder")
    expect run_command("sample horse.csv bones.csv") == CommandResult {}
  })
}

test "whichever files it names, a sample that fails leaves the disk as it was" with scenarios {
  names: List<Text> = ["mine", "new", "./new", "other", "no/new", "mine/new"]
  (trace, bones) = (each(names), each(names))
  with_tool(() => {
    before = files_on_disk()
    outcome = run_command("sample {trace} {bones}")
    is_allowed = [trace, bones].map(name => "{name.trim_prefix("./")}").sorted() == ["new", "other"]
    expect (outcome.exit_code == 0) == is_allowed
    expect is_allowed or files_on_disk() == before
  })
}

// A save can also fail in its last sync, when the file already has its name.
test "whichever change to the disk fails, a sample saves both files or neither" with scenarios {
  change = each(0..16)
  with_tool(() => {
    before = files_on_disk()
    scenarios.main_host()
      .edit_disk(disk => { disk.failing_changes = [disk.changes_tried + change] })
    if run_command("sample trace bones").exit_code == 0 {
      expect contents("bones") == horse.bones_csv() and contents("trace").lines().size == 361
    } else {
      expect files_on_disk() == before
    }
  })
}

test "of two samples that race for a name, the loser removes only its own file" with scenarios {
  with_tool(() => {
    simulate(except: [:error, :crash, :power_loss, :cancel], () => {
      runs = ["first", "second"].map(name => start_command("sample {name} bones"))
      codes = runs.map(process => process.wait_for_exit(1m))
      expect codes.count(code => code == 0) == 1 and contents("bones") == horse.bones_csv()
      expect ["first", "second"].map(name => read_file(name) is not none)
        == codes.map(code => code == 0)
    })
  })
}
