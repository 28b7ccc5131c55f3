// The list of bones that were traced far from their length.
import random
import vectors { vec2 }
import server/scenarios { run_command }
import /src/arm_traces
import /src/figures { record, shake, waving }
import /src/motion
import /src/puppets
import /src/recording
import /src/walker_traces
import ./helpers/read_back { far_heading, tag_texts }
import ./helpers/tool { contents, expect_report, with_arm, with_arm_csv, with_figure }

test "hips that pass each other are listed, in the bones file's order" with scenarios {
  with_figure(walker_traces.side_on_walker_bones, walker_traces.side_on_walker, () => {
    expect_report(
      "--min 16 --max 16",
      """
        Loop of 16 frames: 2 to 17

        Rank   Frames  Length  Mismatch  Pose  Velocity  Movement  Filled
           1  2 to 17      16      0.0%  0.0%      0.0%     12.9%       0

        No points were filled in

        Bones traced far from their length in the loop, which may snap there
          pelvis,right_hip: 7 to 8, 15 to 16
          pelvis,left_hip: 7 to 8, 15 to 16

        """,
    )
  })
}

test "a hand that's at the origin for two frames is listed, after the gaps" with scenarios {
  with_arm_csv(arm_traces.arm_with_lost_hand, () => {
    expect_report(
      "--min 12 --max 12",
      """
        Loop of 12 frames: 2 to 13

        Rank   Frames  Length  Mismatch  Pose  Velocity  Movement  Filled
           1  2 to 13      12      0.0%  0.0%      0.0%     33.7%       0

        No points were filled in

        Gaps left unfilled, which no cut touches
          hand: 15

        Bones traced far from their length in the loop, which may snap there
          elbow,hand: 7 to 8

        """,
    )
  })
}

test "a bone isn't listed at exactly half or twice its length, nor for a tiny difference"
    with scenarios {
  with_figure("shoulder,elbow\nelbow,hand\nhand,finger\n", arm_traces.arm_at_the_limits, () => {
    expect_report(
      "--min 24 --max 24",
      """
        Loop of 24 frames: 2 to 25

        Rank   Frames  Length  Mismatch  Pose  Velocity  Movement  Filled
           1  2 to 25      24      0.0%  0.0%      0.0%     23.7%       0

        No points were filled in

        Bones traced far from their length in the loop, which may snap there
          elbow,hand: 8, 19

        """,
    )
  })
}

test "exactly half or twice isn't listed, even where the coordinates aren't exact floats"
    with scenarios {
  scale = each(0.1, 0.7, 1.3, 3.1)
  trace = record(26, frame => {
    share = if frame is 8..=10 { 0.5 } else if frame is 16..=18 { 2.0 } else { 1.0 }
    var whole = waving(frame, 24.0, speed: 0.1)
    whole[2] = whole[1] + vec2(2.4, 3.2) * (share * 10.0)
    whole.map(point => point * scale)
  })

  with_arm(trace, () => {
    outcome = run_command("find trace bones -o svg --min 24")
    expect outcome.exit_code == 0 and not outcome.stdout.contains(far_heading)
  })
}

test "the bones that are listed are those of the picked cut" with scenarios {
  with_arm_csv(arm_traces.waving_then_pointing_arm, () => {
    expect_report(
      "--min 12 --max 12 --pick 2",
      """
        Loop of 12 frames: 21 to 32

        Rank    Frames  Length  Mismatch  Pose  Velocity  Movement  Filled
           1   2 to 13      12      0.0%  0.0%      0.0%     28.3%       0
           2  21 to 32      12     42.2%  0.9%      2.8%     26.8%       0

        No points were filled in

        Gaps left unfilled, which no cut touches
          hand: 15 to 19

        Bones traced far from their length in the loop, which may snap there
          elbow,hand: 26 to 28

        """,
    )
  })
}

// Writes frame numbers such as 3, 4, 5 and 9 as "3 to 5, 9".
fn as_runs(frames: [Int]) -> Text {
  frames
    .filter(first => not frames.has(first - 1))
    .map(first => {
      var last = first
      while frames.has(last + 1) { last += 1 }
      if last == first { "{first}" } else { "{first} to {last}" }
    })
    .join(", ")
}

// The bones' lengths are read back from the CSV, and their lines are shuffled and turned round.
test "the report and the picture list just the frames where a bone was far from its length" (
  seed: u32,
) with scenarios {
  var rng = random.new(seed)
  puppet = puppets.draw(edit rng)
  dips = puppet.draw_dips(each(0.0, 1.0), edit rng)
  exact = record(44, frame => {
    puppet.foreshorten(puppet.pose(F64(frame) / 16.0), dips, F64(frame) / 16.0)
  })

  var trace = figures.lose_points(shake(exact, 0.3, edit rng), 0.02, edit rng)
  for _ in 0..rng.below(3) { trace = figures.slip(trace, rng.below(44), edit rng) }
  trace.first_frame = rng.between(-30, 900)

  figure = puppet.skeleton()
  var ends = figure.bones.map(bone => {
    if rng.chance(0.5) { (bone.parent, bone.child) } else { (bone.child, bone.parent) }
  })

  rng.shuffle(edit ends)
  motion = figures.motion_of(trace)
  with_figure(
    ends.map(((one, other)) => "j{one},j{other}\n").join(""),
    trace.to_csv(figure),
    () => {
      outcome = run_command("find trace bones -o svg --csv csv --max 18 --pick {rng.between(1, 2)}")
      expect outcome.exit_code == 0
      saved = recording.parse(contents("csv"), figure)
      looped = saved.tracks.filter_map(track => track[0])
      lines = ends.filter_map(((one, other)) => {
        length = (looped[one] - looped[other]).length()
        frames = List.filled_by(saved.frame_count, at => saved.first_frame + at).filter(frame => {
          whole = motion.pose(frame - trace.first_frame)
          traced = (whole[one] - whole[other]).length()
          not (0.5 <= traced / length <= 2.0)
            and (traced - length).abs() > motion.figure_size() / 50.0
        })

        if frames.is_empty() { none } else { "j{one},j{other}: {as_runs(frames)}" }
      })

      printed = outcome.stdout.cut_text("\n\n{far_heading}\n").1
      drawn = contents("svg").cut_text(far_heading).1
      expect (printed is none) == lines.is_empty() and (drawn is none) == lines.is_empty()
      expect (printed else "") == lines.map(line => "  {line}\n").join("")
      expect tag_texts(drawn else "", `class="list"`, ">", "<").join("") == lines.join("; ")
    },
  )
}
