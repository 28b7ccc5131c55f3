// Giving the loop another number of frames with --frames.
import math { tau }
import random
import vectors { vec2 }
import server/scenarios { run_command }
import /src/arm_traces
import /src/figures { arm_skeleton, hide_hand, misplace, record, shake, waving }
import /src/motion { Cut }
import /src/pose
import /src/puppets
import /src/report
import /src/timing
import ./helpers/jobs { Job, Listed, draw_job, with_job }
import ./helpers/read_back {
  drawn_poses, drawn_rings, filled_cells, row_numbers, saved_movement, saved_poses, seam_step,
  tag_texts, whole_number,
}
import ./helpers/refusals { doubled_when_quickened, too_still_when_quickened }
import ./helpers/swings { even_swing, lopsided_swing, swinging }
import ./helpers/tool {
  contents, expect_refusal, expect_report, with_arm, with_arm_csv, with_puppet, with_tool,
}

test "--frames retimes the loop, and --min and --max bound only the cut" with scenarios {
  with_arm_csv(arm_traces.even_arm, () => {
    expect_report(
      "--min 10 --max 14 --runners-up 0 --frames 30 --csv csv",
      """
        Loop of 12 frames: 2 to 13
        Retimed to 30 frames

        Rank   Frames  Length  Mismatch  Pose  Velocity  Movement  Filled
           1  2 to 13      12      0.0%  0.0%      0.0%     24.3%       0

        No points were filled in

        """,
    )

    expect row_numbers("csv") == List.filled_by(30, at => at + 1)
  })
}

test "a retimed row is marked filled from either side, even across the seam" with scenarios {
  trace = hide_hand(record(8, frame => waving(frame, 6.0)), frame => frame is 1 | 4)
  with_arm(trace, () => {
    outcome = run_command("find trace bones -o svg --min 6 --max 6 --frames 12 --csv csv")
    expect outcome.stdout.starts_with("Loop of 6 frames: 2 to 7\n")
    expect filled_cells("csv")
      == ["hand", "hand", "", "", "", "hand", "hand", "hand", "", "", "", "hand"]
  })
}

// The joints that were filled in less than a frame away from this frame of the retimed loop.
fn Job.filled_near(self, picked: Listed, at: Int, count: Int) -> List<Int> {
  var joints = Set<Int>()
  for frame in 0..=picked.length {
    if (frame * count - at * picked.length).abs() >= count { continue }
    joints.extend(@joints_with(:filled, picked.start + frame % picked.length))
  }

  joints.keys().sorted()
}

test "the CSV and the picture hold the retimed loop, and the lists don't change" (seed: u32)
    with scenarios {
  with_job(seed, (job, report, picked) => {
    count = picked.length + seed % 30
    outcome = run_command("{job.command()} --frames {count}")
    expect outcome.stdout == report.replace("\n\nRank", "\nRetimed to {count} frames\n\nRank")

    cut = picked.cut()
    poses = saved_poses("csv", job.figure)
    expect poses == timing.retime(job.figure, job.loop_of(cut), count)
    expect row_numbers("csv") == List.filled_by(count, at => at + 1)
    filled = List.filled_by(count, at => job.filled_near(picked, at, count))
    expect filled_cells("csv")
      == filled.map(joints => joints.map(joint => job.figure.joints[joint]).join(";"))

    // The raw cut keeps its frames and their numbers, and takes as long as the loop.
    svg = contents("svg")
    expect svg.count(">Retimed to {count} frames<") == 1
    expect tag_texts(svg, "animation-duration", ":", `"`) == [cut.length, count].map(
      steps => "{F64(count) / F64(job.fps)}s;animation-timing-function:steps({steps})"
    )
    expect tag_texts(svg, ">frame", " ", "<").map(text => whole_number(text))
      == List.filled_by(cut.length, at => job.trace.first_frame + cut.start + at)
        + row_numbers("csv")

    drawn = drawn_poses(svg)[cut.length..]
    rings = drawn_rings(svg)[cut.length..]
    scale = pose.shape_size(drawn[0]) / pose.shape_size(poses[0])
    offset = drawn[0][0] - poses[0][0] * scale
    for at, whole in poses {
      expect pose.distance(drawn[at], whole.map(point => point * scale + offset)) < 0.1
      expect rings[at] == filled[at].map(joint => drawn[at][joint])
    }
  })
}

test "three swings in three frames are too still" with scenarios {
  expect_refusal(even_swing(42), "--min 36 --max 36 --frames 3", too_still_when_quickened())
}

test "a loop can't be quickened so that it ends on its first pose" with scenarios {
  expect_refusal(lopsided_swing(), "--min 16 --max 16 --frames 4", doubled_when_quickened())
}

test "a slip in one of the few frames that are left isn't movement, or a step" with scenarios {
  astray = vec2(270.0, 140.0)
  expect_refusal(
    misplace(even_swing(38), each(13, 25), 2, astray),
    "--min 36 --max 36 --frames 3 --smooth {each(0, 1)}",
    too_still_when_quickened(),
  )

  expect_refusal(
    misplace(lopsided_swing(), 13, 2, astray),
    "--min 16 --max 16 --frames 4 --smooth 0",
    doubled_when_quickened(),
  )
}

test "jitter doesn't hide a doubled pose in a quickened loop" (seed: u32) with scenarios {
  var rng = random.new(seed)
  trace = shake(lopsided_swing(), each(0.3, 1.0), edit rng)
  expect_refusal(trace, "--min 16 --frames 4 --smooth {seed % 2}", doubled_when_quickened())
}

test "a quickened loop is held to the --min-movement that was given" with scenarios {
  // These three swings are uneven, so the three frames differ a little.
  trace =
    record(38, frame => swinging(F64(frame - 1) / 12.0 + 0.02 * (tau * F64(frame) / 36.0).sin()))
  with_arm(trace, () => {
    command = "find trace bones -o svg --csv csv --min 36 --frames 3 --min-movement"
    expect run_command("{command} 0.1").exit_code == 0
    moved = 100.0 * saved_movement("csv", arm_skeleton()) / figures.motion_of(trace).figure_size()
    expect run_command("{command} {0.99 * moved}").exit_code == 0
    expect run_command("{command} {1.01 * moved}") == too_still_when_quickened()
  })
}

test "a loop isn't refused its own number of frames or more, however still smoothing leaves it"
    with scenarios {
  with_tool(() => {
    command = "find wave arm -o svg --smooth 2000 --frames"
    expect run_command("{command} {each(12, 13, 500)}").exit_code == 0
    expect run_command("{command} 11") == too_still_when_quickened()
  })
}

// The command has to save the cut's loop in `count` frames, or else refuse a seam that's slow.
fn Job.expect_quickened(self, command: Str, cut: Cut, count: Int) {
  poses = timing.retime(@figure, @loop_of(cut), count)
  outcome = run_command("{command} --frames {count}")
  if outcome.exit_code == 0 {
    expect saved_poses("csv", @figure) == poses and seam_step(poses) > 1.0 / 12.0
    expect saved_movement("csv", @figure) > @motion().figure_size() * @min_movement / 100.0
  } else {
    expect outcome == doubled_when_quickened() and seam_step(poses) < 0.6
  }
}

test "a quickened walk is refused only if it's near a pause, and else plays through its seam" (
  seed: u32,
) with scenarios {
  with_job(seed, (job, _, picked) => {
    job.expect_quickened(job.command(), picked.cut(), count: 3 + seed / 7 % (picked.length - 3))
  })
}

// A walk hardly ever comes back to a pose, so it takes a figure like this to be refused. If it
// turns half a quickened frame before the cut, its last frame repeats its first.
test "the same goes for a figure that swings out and back through the same poses" (seed: u32)
    with scenarios {
  var rng = random.new(seed)
  puppet = puppets.draw(edit rng)
  (count, spacing) = (rng.between(4, 8), rng.between(3, 5))
  cut = Cut { start: 4, length: count * spacing }
  turn = F64(cut.start) - F64(spacing) * (0.5 + each(0.0, 1.0) * rng.float())
  swing = record(cut.end() + 4, frame => {
    puppet.pose(0.25 * (tau * (F64(frame) - turn) / F64(cut.length)).cos())
  })

  job = Job { ..draw_job(seed).1, figure: puppet.skeleton(), trace: shake(swing, 0.3, edit rng) }

  // So near a turn, the cut may stop at its seam in its own frames, and then can't be named at all.
  if seam_step(job.loop_of(cut).repaired) <= 1.0 / 12.0 { return }
  with_puppet(puppet, job.trace, () => job.expect_quickened(job.naming(cut), cut, count))
}
