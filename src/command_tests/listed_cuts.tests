// The cuts that the search lists, and the reasons that it gives for listing none.
import server/scenarios { read_file, run_command, write_file }
import /src/figures { arm_skeleton }
import /src/repair { Loop }
import /src/report
import ./helpers/jobs { with_job }
import ./helpers/read_back { tag_texts }
import ./helpers/refusals { doubled, refusal, too_still }
import ./helpers/swings { dot, wave_and_rest, waving_csv }
import ./helpers/tool { contents, expect_report, with_arm_csv, with_tool }

test "the report lists the cuts, each filled point and each unfilled gap" with scenarios {
  with_arm_csv(waving_csv(), () => {
    expect_report(
      "",
      """
        Loop of 12 frames: 2 to 13

        Rank    Frames  Length  Mismatch  Pose  Velocity  Movement  Filled
           1   2 to 13      12      0.0%  0.0%      0.0%     17.2%       2
           2  24 to 35      12      0.0%  0.0%      0.0%     16.1%       0
           3  32 to 43      12      0.0%  0.0%      0.0%     17.3%       1

        Filled in 3 points, by joint and frame (* is in the loop)
          hand: 5*, 6*, 41

        Gaps left unfilled, which no cut touches
          hand: 17 to 22

        """,
    )
  })
}

test "--pick uses a runner-up" with scenarios {
  with_tool(() => {
    expect run_command("find wave arm -o svg --pick 2").stdout
      .starts_with("Loop of 12 frames: 24 to 35\n")
  })
}

test "a range that holds no period gets a warning" with scenarios {
  with_tool(() => {
    expect run_command("find wave arm -o svg --min 17 --max 18").stdout.contains("repeats poorly")
  })
}

test "whatever the options, each listed cut keeps to them" (seed: u32) with scenarios {
  with_job(seed, (job, report, picked) => {
    first = job.trace.first_frame + picked.start
    expect report.starts_with(
      "Loop of {picked.length} frames: {first} to {first + picked.length - 1}\n"
    )

    if picked.mismatch != 50.0 {
      expect report.contains("repeats poorly") == (picked.mismatch > 50.0)
      expect contents("svg").contains("repeats poorly") == (picked.mismatch > 50.0)
    }

    expect tag_texts(contents("svg"), "tinted chosen", ">", "<")[1]
      == "{first} to {first + picked.length - 1}"

    listed = job.read_table(report)
    expect listed.size <= job.runners_up + 1
    expect listed.map(cut => cut.mismatch)
      == listed.map(cut => cut.mismatch).sorted_by(share => share)
    for cut in listed {
      expect job.shortest <= cut.length <= job.longest
      expect cut.movement >= job.min_movement

      // Each figure is rounded to a tenth.
      apart = cut.pose.hypot(4.0 * cut.velocity)
      expect (cut.mismatch / 100.0 * cut.movement).is_near(apart, 0.25 + 0.001 * cut.mismatch)
      for frame in cut.start - 1..=cut.start + cut.length {
        expect job.joints_with(:lost, frame) == []
      }

      fills = List.filled_by(cut.length, at => job.joints_with(:filled, cut.start + at).size)
      expect cut.filled == fills.sum()
    }
  })
}

test "when there's no loop, it says why and exits with 1" with scenarios {
  with_tool(() => {
    expect run_command("find wave arm -o svg --min 43")
      == refusal(1, "no loop: the trace is too short for 43 frames and one more on each side")
    expect run_command("find wave arm -o svg --min 21")
      == refusal(1, "no loop: every stretch touches a gap that can't be filled (see --max-gap)")
    expect run_command("find wave arm -o svg --min 21 --max-gap 6").exit_code == 0
    expect run_command("find wave arm -o svg --min-movement 50") == too_still()
  })
}

test "it says when the figure has no size, or when every seam is in a pause" with scenarios {
  with_tool(() => {
    write_file("dot", dot().to_csv(arm_skeleton()))
    expect run_command("find dot arm -o svg")
      == refusal(1, "no loop: the figure has no size, since its joints are all in one place")

    resting = wave_and_rest(20)
    write_file("resting", resting.to_csv(arm_skeleton()))
    expect run_command("find resting arm -o svg --min 16") == doubled()
    expect read_file("svg") is none
  })
}
