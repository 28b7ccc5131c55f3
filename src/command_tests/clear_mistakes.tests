// A lasting mistake that's three good frames clear of a cut isn't held against it.
import vectors { vec2 }
import server/scenarios { run_command, write_file }
import /src/figures { misplace }
import /src/horse
import /src/recording { Point, Recording }
import ./helpers/refusals { named_beside_jump }
import ./helpers/swings { even_swing }
import ./helpers/tool { expect_refusal, expect_report, with_arm, with_figure }

// A swing of 12 that's reframed between frames 6 and 7.
fn reframed_early(frame_count: Size) -> Recording {
  shifted = figures.reframe(even_swing(frame_count, period: 12.0, speed: 4.0), 0, vec2(400.0, 0.0))
  figures.reframe(shifted, 6, vec2(-400.0, 0.0))
}

// The same, and again between frames 24 and 25.
fn reframed_twice() -> Recording { figures.reframe(reframed_early(30), 24, vec2(-300.0, 0.0)) }

const exact_twelve = """
  Loop of 12 frames: 10 to 21

  Rank    Frames  Length  Mismatch  Pose  Velocity  Movement  Filled
     1  10 to 21      12      0.0%  0.0%      0.0%     23.0%       0

  No points were filled in

  """

test "a reframe three frames before an exact cycle isn't held against it" with scenarios {
  with_arm(reframed_early(28), () => expect_report("--first 10 --last 21", exact_twelve))
}

test "a reframe three frames after an exact cycle isn't held against it" with scenarios {
  with_arm(figures.reframe(even_swing(34, period: 16.0, speed: 4.0), 28, vec2(-300.0, 0.0)), () => {
    expect_report(
      "--first 10 --last 25 --shot shot",
      """
        Loop of 16 frames: 10 to 25
        Shot of 48 frames, traveling x 64.000, y 0.000 in each cycle

        Rank    Frames  Length  Mismatch  Pose  Velocity  Movement  Filled
           1  10 to 25      16      0.0%  0.0%      0.0%     24.6%       0

        No points were filled in

        """,
    )
  })
}

test "a hand that's lost three frames before an exact cycle isn't held against it" with scenarios {
  with_arm(
    misplace(even_swing(32, period: 16.0, speed: 4.0), 4, 2, Point.zero(), lasting: 2),
    () => {
      expect_report(
        "--first 10 --last 25",
        """
          Loop of 16 frames: 10 to 25

          Rank    Frames  Length  Mismatch  Pose  Velocity  Movement  Filled
             1  10 to 25      16      0.0%  0.0%      0.0%     24.6%       0

          No points were filled in

          """,
      )
    },
  )
}

test "a hand that's lost three frames after an exact cycle isn't held against it" with scenarios {
  with_arm(
    misplace(even_swing(39, period: 16.0, speed: 4.0), 31, 2, Point.zero(), lasting: 3),
    () => {
      expect_report(
        "--first 13 --last 28",
        """
          Loop of 16 frames: 13 to 28

          Rank    Frames  Length  Mismatch  Pose  Velocity  Movement  Filled
             1  13 to 28      16      0.0%  0.0%      0.0%     23.2%       0

          No points were filled in

          """,
      )
    },
  )
}

test "the search finds the one exact cycle between two reframes" with scenarios {
  with_arm(reframed_twice(), () => expect_report("--min 10 --max 12 --runners-up 0", exact_twelve))
}

test "a cut that's a frame nearer to a reframe is refused" with scenarios {
  expect_refusal(reframed_early(28), "--first 9 --last 20", named_beside_jump("shoulder", 6))
}

test "a poor repeat that's clear of two reframes still says so" with scenarios {
  with_arm(reframed_twice(), () => {
    expect_report(
      "--first 11 --last 21",
      """
        Loop of 11 frames: 11 to 21
        This stretch repeats poorly, so the repair changes the motion a lot.

        Rank    Frames  Length  Mismatch   Pose  Velocity  Movement  Filled
           1  11 to 21      11    221.7%  13.0%     10.8%     20.4%       0

        No points were filled in

        """,
    )
  })
}

test "the horse's best cut has the same report, with a mistake three frames from it"
    with scenarios {
  (figure, clean) = horse.perform(1)
  nose = figure.joints.find("nose") else panic("the horse has a nose")
  trace = each(
    figures.reframe(clean, 187, vec2(-400.0, 0.0)),
    misplace(clean, 220, nose, Point.zero(), lasting: 2),
  )
  with_figure(horse.bones_csv(), trace.to_csv(figure), () => {
    write_file("clean", clean.to_csv(figure))
    options = "bones -o svg --first 191 --last 217 --shot shot"
    expected = run_command("find clean {options}")
    expect expected.stdout.contains("191 to 217      27     32.8%  1.6%      0.4%      6.9%")
    expect run_command("find trace {options}") == expected
  })
}
