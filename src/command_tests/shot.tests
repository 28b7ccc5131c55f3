// The shot, and the ground marks that go with it.
import random
import vectors { vec2 }
import server/scenarios { run_command }
import /src/arm_traces
import /src/figures { arm_skeleton, record, waving }
import /src/pose { Bounds }
import /src/puppets
import /src/recording { Point }
import /src/report
import /src/rigid
import ./helpers/jobs { with_job }
import ./helpers/read_back {
  drawn_poses, filled_cells, number, reported_travel, row_numbers, saved_poses, tag_texts,
}
import ./helpers/tool { contents, expect_report, with_arm, with_arm_csv, with_puppet }

test "--shot saves three cycles, which retrace a trace that repeats" with scenarios {
  with_arm_csv(arm_traces.climbing_arm, () => {
    expect_report(
      "--min 10 --max 14 --smooth 0 --runners-up 0 --shot shot",
      """
        Loop of 12 frames: 2 to 13
        Shot of 36 frames, traveling x 36.000, y -6.000 in each cycle

        Rank   Frames  Length  Mismatch  Pose  Velocity  Movement  Filled
           1  2 to 13      12      0.0%  0.0%      0.0%     24.3%       0

        No points were filled in

        """,
    )

    expect row_numbers("shot") == List.filled_by(36, at => at + 1)

    // The trace is rounded to hundredths, so its bones vary a little.
    played = saved_poses("shot", arm_skeleton())
    for at, traced in saved_poses("trace", arm_skeleton())[1..] {
      expect pose.distance(played[at], traced) < 0.01
    }
  })
}

test "a level shot of a retimed loop can end in mid-cycle" with scenarios {
  with_arm_csv(arm_traces.retreating_arm, () => {
    expect_report(
      "--min 14 --max 18 --runners-up 0 --frames 12 --shot shot --shot-frames 50 --level",
      """
        Loop of 16 frames: 102 to 117
        Retimed to 12 frames
        Shot of 50 frames, traveling x -40.000, y 0.000 in each cycle

        Rank      Frames  Length  Mismatch  Pose  Velocity  Movement  Filled
           1  102 to 117      16      0.0%  0.0%      0.0%     24.5%       1

        Filled in 1 point, by joint and frame (* is in the loop)
          hand: 110*

        """,
    )

    expect filled_cells("shot")
      == List<Text>.filled_by(50, at => if at % 12 == 6 { "hand" } else { "" })
  })
}

test "the shot's line follows the warning, and a travel of next to nothing has no sign"
    with scenarios {
  trace = record(20, frame => pose.shifted(waving(frame, 12.0), vec2(-1e-5, -1e-5) * F64(frame)))
  with_arm(trace, () => {
    expect run_command("find trace bones -o svg --shot shot --shot-frames 1").stdout.lines()[1]
      == "Shot of 1 frame, traveling x 0.000, y 0.000 in each cycle"

    report = run_command("find wave arm -o svg --min 17 --max 18 --frames 20 --shot shot").stdout
    expect report.lines()[..5].map(line => "{line.cut(' ').0}")
      == ["Loop", "This", "Retimed", "Shot", ""]
  })
}

test "any shot is the saved loop over and over, moved evenly by the reported travel" (seed: u32)
    with scenarios {
  with_job(seed, (job, _, picked) => {
    var rng = random.new(seed)
    command = "{job.command()} --shot shot"
    plain = run_command(command).stdout
    first = saved_poses("shot", job.figure)[0]
    expect row_numbers("shot") == List.filled_by(3 * picked.length, at => at + 1)

    (count, length, is_level) = (picked.length + rng.below(9), rng.between(1, 80), rng.chance(0.5))
    level = if is_level { " --level" } else { "" }
    varied = run_command("{command} --frames {count} --shot-frames {length}{level}").stdout
    travel = reported_travel(varied)
    expect travel == reported_travel(plain).times(vec2(1.0, if is_level { 0.0 } else { 1.0 }))
    for line in varied.cut_text("\n\n").0.lines() { expect contents("svg").count(">{line}<") == 1 }

    (looped, played) = (saved_poses("csv", job.figure), saved_poses("shot", job.figure))
    expect played[0] == first and row_numbers("shot") == List.filled_by(length, at => at + 1)
    marks = filled_cells("csv")
    expect filled_cells("shot") == List.filled_by(length, at => marks[at % count])
    for at, whole in played {
      cycles = F64(at) / F64(count)
      expected = pose.shifted(looped[at % count], first[0] - looped[0][0] + travel * cycles)
      expect pose.distance(whole, expected) < 0.001 * cycles + 1e-9
    }
  })
}

test "however far off a slip is, no bone stretches in a retimed shot" (seed: u32) with scenarios {
  var rng = random.new(seed)
  puppet = puppets.draw(edit rng)
  figure = puppet.skeleton()
  trace = figures.slip(puppet.walk(30, 24.0, edit rng), rng.between(2, 27), edit rng)
  with_puppet(puppet, trace, () => {
    expect run_command(
      "find trace bones -o svg --min 24 --max 24 --frames 31 --shot shot"
    ).exit_code == 0
    played = saved_poses("shot", figure)
    for bone in figure.bones {
      length = rigid.span_of(bone, puppet.pose(0.0)).length()
      expect played.all(whole => rigid.span_of(bone, whole).length().is_near(length, 1e-6))
    }
  })
}

// How far one of the ground's animations moves it in each frame, and in all.
fn read_slide(style: Str, fps: Int) -> (Point, Point) {
  (x, y) = style.cut_text("px;").0.cut_text("px,")
  distance = vec2(number(x), number(y else ""))
  steps = number(tag_texts(style, "steps", "(", ")")[0])
  seconds = number(tag_texts(style, "animation-duration", ":", "s;")[0])
  expect (seconds * F64(fps) / steps).is_near(1.0, 1e-9)
  (distance / steps, distance)
}

fn is_multiple(distance: F64, spacing: F64) -> Bool {
  (distance / spacing).is_near((distance / spacing).round(), 1e-6)
}

test "with a shot, ground marks under the loop slide back at its travel, and never jump" (seed: u32)
    with scenarios {
  with_job(seed, (job, _, picked) => {
    expect not contents("svg").contains("ground")
    count = picked.length + seed % 5
    level = if seed % 2 == 0 { " --level" } else { "" }
    outcome = run_command("{job.command()} --frames {count} --shot shot{level}")
    (raw_panel, some(svg)) =
      contents("svg").cut_text("Repaired loop") else panic("it has two panels")
    expect not raw_panel.contains("ground")

    drawn = drawn_poses(svg)
    scale = pose.shape_size(drawn[0]) / pose.shape_size(saved_poses("shot", job.figure)[0])
    var slid = Point.zero(), all_slid = Point.zero()
    for style in tag_texts(svg, `class="sliding"`, "--slide:", `"`) {
      (in_frame, in_all) = read_slide(style, job.fps)
      slid += in_frame
      all_slid += in_all
    }

    step = reported_travel(outcome.stdout) * (scale / F64(count))
    expect (slid + step).length() < 0.001 * (1.0 + step.length())

    columns = tag_texts(svg, `class="ground"`, ` d="M`, `"`)[0]
      .split('M')
      .map(column => number(column.cut(' ').0))
    dash = number(tag_texts(svg, "stroke-dasharray", `"`, `"`)[0])
    expect is_multiple(all_slid.x, columns[1] - columns[0]) and is_multiple(all_slid.y, 2.0 * dash)
    expect number(tag_texts(svg, "<svg x=", `y="`, `"`)[0])
      == Bounds.around(drawn.flat_map(whole => whole)).high.y
  })
}
