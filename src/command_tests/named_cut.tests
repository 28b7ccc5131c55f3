// Naming a cut with --first and --last.
import random
import vectors { vec2 }
import server/scenarios { CommandResult, read_file, run_command }
import /src/arm_traces
import /src/figures { arm_skeleton, hide_hand, record, waving }
import /src/motion { Cut, Motion }
import /src/pose
import /src/recording { Recording }
import /src/repair { Loop }
import /src/rigid
import /src/walker_traces
import ./helpers/jobs { Job, draw_job, with_job }
import ./helpers/read_back { drawn_poses, row_numbers, saved_poses, saved_seam_step }
import ./helpers/refusals {
  doubled_when_quickened, named_beside_jump, named_doubled, named_in_gap, named_too_still,
  named_with_reframe, refusal, too_still_when_quickened,
}
import ./helpers/swings { dot, even_swing, lifting_arm, lopsided_swing, swinging }
import ./helpers/tool {
  contents, expect_refusal, expect_report, files_on_disk, with_arm, with_figure, with_tool,
}

test "--first and --last name the cut, with both frames in it" with scenarios {
  with_arm(even_swing(30), () => {
    expect_report(
      "--first 9 --last 20",
      """
        Loop of 12 frames: 9 to 20

        Rank   Frames  Length  Mismatch  Pose  Velocity  Movement  Filled
           1  9 to 20      12      0.0%  0.0%      0.0%     24.3%       0

        No points were filled in

        """,
    )
  })
}

test "a named cut has its own figures, though others repeat better" with scenarios {
  growing = record(44, frame => swinging(F64(frame - 1) / 12.0, effort: 1.0 + F64(frame) / 100.0))
  with_arm(growing, () => {
    expect_report(
      "--first 11 --last 22 --csv csv",
      """
        Loop of 12 frames: 11 to 22

        Rank    Frames  Length  Mismatch  Pose  Velocity  Movement  Filled
           1  11 to 22      12     16.4%  3.0%      0.8%     26.9%       0

        No points were filled in

        """,
    )
  })
}

test "a named cut can be longer than the search's default" with scenarios {
  with_arm(even_swing(62), () => {
    expect_report(
      "--first 2 --last 61",
      """
        Loop of 60 frames: 2 to 61

        Rank   Frames  Length  Mismatch  Pose  Velocity  Movement  Filled
           1  2 to 61      60      0.0%  0.0%      0.0%     24.3%       0

        No points were filled in

        """,
    )
  })
}

test "a named cut can be shorter than the search's default, and start below 0" with scenarios {
  trace = Recording { ..even_swing(20, period: 8.0), first_frame: -9 }
  with_arm(trace, () => {
    expect_report(
      "--first -4 --last 3",
      """
        Loop of 8 frames: -4 to 3

        Rank   Frames  Length  Mismatch  Pose  Velocity  Movement  Filled
           1  -4 to 3       8      0.0%  0.0%      0.0%     23.2%       0

        No points were filled in

        """,
    )
  })
}

test "a named cut that repeats poorly is repaired, with the warning" with scenarios {
  with_arm(even_swing(34), () => {
    expect_report(
      "--first 9 --last 18",
      """
        Loop of 10 frames: 9 to 18
        This stretch repeats poorly, so the repair changes the motion a lot.

        Rank   Frames  Length  Mismatch   Pose  Velocity  Movement  Filled
           1  9 to 18      10    268.6%  24.2%     10.4%     18.0%       0

        No points were filled in

        """,
    )
  })
}

test "a named cut can be retimed and shot, and the lists cover the whole trace" with scenarios {
  retreating = record(40, frame => {
    pose.shifted(swinging(F64(frame - 1) / 16.0), vec2(-2.5, -0.25) * F64(frame))
  })

  trace = Recording { ..hide_hand(retreating, frame => frame is 3 | 17), first_frame: 101 }
  with_arm(trace, () => {
    expect_report(
      "--first 110 --last 125 --frames 12 --shot shot",
      """
        Loop of 16 frames: 110 to 125
        Retimed to 12 frames
        Shot of 36 frames, traveling x -40.000, y -4.000 in each cycle

        Rank      Frames  Length  Mismatch  Pose  Velocity  Movement  Filled
           1  110 to 125      16      0.0%  0.0%      0.0%     24.5%       1

        Filled in 2 points, by joint and frame (* is in the loop)
          hand: 104, 118*

        """,
    )
  })
}

test "a stride of a shaky walk can be named" with scenarios {
  with_figure(walker_traces.shaky_walker_bones, walker_traces.shaky_walker, () => {
    expect_report(
      "--first 48 --last 73",
      """
        Loop of 26 frames: 48 to 73

        Rank    Frames  Length  Mismatch  Pose  Velocity  Movement  Filled
           1  48 to 73      26     38.7%  1.8%      0.6%      7.4%       0

        No points were filled in

        """,
    )
  })
}

test "three frames can be named in a trace of five, however it's numbered" with scenarios {
  first_frame = each(Int.min_value(), -2, Int.max_value() - 4)
  trace = Recording { ..record(5, frame => waving(frame + 2, 3.0)), first_frame }
  (first, last) = (first_frame + 1, first_frame + 3)
  with_arm(trace, () => {
    expect run_command("find trace bones -o svg --csv csv --first {first} --last {last}").stdout
      .starts_with("Loop of 3 frames: {first} to {last}\n")
    expect row_numbers("csv") == [first, first + 1, last]
  })
}

test "the picture of a named cut is the found one's, but doesn't call it the best" with scenarios {
  with_tool(() => {
    expect run_command("find wave arm -o named --first 2 --last 13 --shot shot")
      == run_command("find wave arm -o found --runners-up 0 --shot shot")
    expect contents("named").contains(">The named cut<")
    expect contents("named").replace("The named cut", "The best cut and its runners-up")
      == contents("found")
  })
}

test "naming a listed cut gives the same figures, lists, loop and shot as picking it" (seed: u32)
    with scenarios {
  with_job(seed, (job, report, picked) => {
    var rng = random.new(seed)
    extras = " --shot shot"
      + (if rng.chance(0.5) { " --frames {rng.between(picked.length, 30)}" } else { "" })
      + (if rng.chance(0.5) { " --level" } else { "" })
    found = run_command(job.command() + extras).stdout
    (looped, played, svg) = (contents("csv"), contents("shot"), contents("svg"))

    named = run_command(job.naming(picked.cut()) + extras)
    expect named.exit_code == 0 and job.read_table(named.stdout) == [picked]
    expect contents("csv") == looped and contents("shot") == played
    expect drawn_poses(contents("svg")) == drawn_poses(svg)

    // Only the table differs.
    (parts, found_parts) = (named.stdout.split_text("\n\n").list(), found.split_text("\n\n").list())
    expect parts[0] == found_parts[0] and parts[2..] == found_parts[2..]
  })
}

test "a named cut needs a frame of the trace on each side" with scenarios {
  (before, after) = ("the frame before --first", "the frame after --last")
  (first, last, needed) = each(
    (9, 20, "{after}"),
    (21, 23, "{after}"),
    (1, 12, "{before}"),
    (-2, 0, "{before}"),
    (1, 20, "{before} and {after}"),
    (22, 24, "{before} and {after}"),
    (-3, -1, "{before} and {after}"),
    (Int.min_value(), Int.max_value(), "{before} and {after}"),
  )

  expect_refusal(
    even_swing(20),
    "--first {first} --last {last}",
    refusal(2, "the cut needs {needed}, but the trace goes from 1 to 20"),
  )
}

// The hand is lost in frames 17 to 22.
test "a named cut is refused if it touches an unfilled gap, and isn't moved off it" with scenarios {
  (first, last) = each((5, 16), (8, 19), (14, 25), (23, 34))
  with_tool(() => {
    command = "find wave arm -o svg --first {first} --last {last}"
    expect run_command(command) == named_in_gap() and read_file("svg") is none
    expect run_command("{command} --max-gap 6").exit_code == 0
  })
}

test "a gap of five frames in a named cut is filled only if --max-gap allows it" with scenarios {
  trace = hide_hand(even_swing(30), frame => frame is 12..=16)
  expect_refusal(trace, "--first 9 --last 20", named_in_gap())
  with_arm(trace, () => {
    expect_report(
      "--first 9 --last 20 --max-gap 5",
      """
        Loop of 12 frames: 9 to 20

        Rank   Frames  Length  Mismatch  Pose  Velocity  Movement  Filled
           1  9 to 20      12      0.0%  0.0%      0.0%     24.1%       5

        Filled in 5 points, by joint and frame (* is in the loop)
          hand: 13*, 14*, 15*, 16*, 17*

        Bones traced far from their length in the loop, which may snap there
          elbow,hand: 14 to 15

        """,
    )
  })
}

test "a named cut is refused if it's still, or only slips or changes a bone's length"
    with scenarios {
  text = each(arm_traces.still_arm, arm_traces.sliding_arm, arm_traces.pointing_then_waving_arm)
  expect_refusal(recording.parse(text, arm_skeleton()), "--first 2 --last 13", named_too_still())
}

test "a named cut is held to --min-movement, and to the checks on --frames" with scenarios {
  expect_refusal(even_swing(30), "--first 9 --last 20 --min-movement 25", named_too_still())
  expect_refusal(even_swing(42), "--first 2 --last 37 --frames 3", too_still_when_quickened())
  expect_refusal(lopsided_swing(), "--first 2 --last 17 --frames 4", doubled_when_quickened())
}

test "a named cut of a figure with no size is refused" with scenarios {
  expect_refusal(
    dot(),
    "--first 2 --last 13",
    refusal(1, "no loop: the figure has no size, since its joints are all in one place"),
  )
}

test "a named cut's reasons come in order: a gap, too little movement, a jump, a doubled pose"
    with scenarios {
  options = "--first 2 --last 25"
  jumping = figures.reframe(lifting_arm(), 12, vec2(400.0, 0.0))
  expect_refusal(
    hide_hand(jumping, frame => frame is 4..=9),
    "{options} --min-movement 50",
    named_in_gap(),
  )
  expect_refusal(jumping, "{options} --min-movement 50", named_too_still())
  expect_refusal(jumping, options, named_with_reframe(12))
}

// The refusal for the earliest jump beside the cut, worked out plainly from README.md's rule.
fn Job.jump_beside(self, motion: Motion, cut: Cut) -> CommandResult? {
  for frame in [cut.start - 2, cut.start - 1, cut.start, cut.end(), cut.end() + 1, cut.end() + 2] {
    if not (motion.has_pose(frame - 1) and motion.has_pose(frame)) { continue }
    for joint, name in @figure.joints {
      own = List.filled_by(cut.length - 1, at => move_into(motion, cut.start + 1 + at, joint))
      if own.all(other => move_into(motion, frame, joint) - other > motion.figure_size() / 4.0) {
        return named_beside_jump(name, @trace.first_frame + frame - 1)
      }
    }
  }

  none
}

fn move_into(motion: Motion, frame: Int, joint: Int) -> F64 {
  (motion.mended_pose(frame)[joint] - motion.mended_pose(frame - 1)[joint]).length()
}

fn expect_sound_loop_or_reason(seed: Int) {
  (bones, job) = draw_job(seed)
  var rng = random.new(seed)
  length = rng.between(3, job.trace.frame_count / 2)
  cut = Cut { start: rng.between(1, job.trace.frame_count - length - 1), length }
  motion = job.motion()
  lost = List.filled_by(length + 2, at => job.joints_with(:lost, cut.start - 1 + at).size).sum()
  with_figure(bones, job.trace.to_csv(job.figure), () => {
    before = files_on_disk()
    outcome = run_command(job.naming(cut))
    expect (outcome == named_in_gap()) == (lost > 0)
    jump = if lost > 0 { none } else { job.jump_beside(motion, cut) }
    if outcome.exit_code != 0 or jump is not none {
      expect [named_in_gap(), named_too_still(), jump else named_doubled()].has(outcome)
      expect files_on_disk() == before
      return
    }

    [listed] = job.read_table(outcome.stdout) else panic("the table has one row")
    expect listed.start == cut.start and listed.length == length
    expect listed.movement >= job.min_movement
    expect row_numbers("csv")
      == List.filled_by(length, at => job.trace.first_frame + cut.start + at)

    poses = saved_poses("csv", job.figure)
    expect poses == job.loop_of(cut).repaired
    expect saved_seam_step("csv", job.figure) > 1.0 / 12.0
    for bone in job.figure.bones {
      size = rigid.span_of(bone, poses[0]).length()
      expect poses.all(whole => rigid.span_of(bone, whole).length().is_near(size, 1e-9))
    }

    // The raw panel shows the very frames that were named.
    drawn = drawn_poses(contents("svg"))
    scale = pose.shape_size(drawn[length]) / pose.shape_size(poses[0])
    for at in 0..length {
      traced = motion.pose(cut.start + at).map(point => point * scale)
      expect pose.shape_distance(drawn[at], traced) < 0.1
    }
  })
}

test "any named cut gives a sound loop of just those frames, or says why not" (seed: u32)
    with scenarios {
  expect_sound_loop_or_reason(seed)
}

test "a short cut of a quick walk is refused for the far longer step beside it" with scenarios {
  expect_sound_loop_or_reason(4232135312)
}
