// No loop shows its first pose twice, and no named cut is refused for that unless it would.
import math { tau }
import random
import vectors { vec2 }
import server/scenarios { CommandResult, run_command }
import /src/figures { arm_skeleton, misplace, record, shake, waving }
import /src/motion { Cut }
import /src/puppets
import /src/recording { Recording }
import /src/repair
import ./helpers/read_back { saved_seam_step, seam_step }
import ./helpers/refusals { doubled, named_doubled, named_too_still }
import ./helpers/swings { even_swing, hanging, lifting_arm, pendulum, wave_and_rest }
import ./helpers/tool { expect_refusal, expect_report, with_arm, with_puppet, with_tool }

test "the best loop's seam isn't where a forearm only lifts toward the camera" with scenarios {
  with_arm(lifting_arm(), () => {
    expect_report(
      "--min 24 --max 24 --runners-up 0 --smooth 0",
      """
        Loop of 24 frames: 10 to 33

        Rank    Frames  Length  Mismatch  Pose  Velocity  Movement  Filled
           1  10 to 33      24      0.0%  0.0%      0.0%      9.6%       0

        No points were filled in

        """,
    )
  })
}

test "a poor repeat isn't listed if its repair would stop at the seam" with scenarios {
  trace = record(44, frame => hanging(0.6 * (tau * F64(frame + 22) / 29.0).sin()))
  expect_refusal(trace, "--min 42 --max 42", doubled())
}

// A figure that swings once, and then holds its pose while its bones dip toward the camera.
fn draw_swings_and_dips(puppet: puppets.Puppet, half: Int, edit rng: random.Rng) -> Recording {
  dips = puppet.draw_dips(0.4, edit rng).map(dip => puppets.Dip { ..dip, lag: tau / 2.0 })
  phase = rng.below(2 * half)
  record(5 * half, frame => {
    cycles = F64((phase + frame) % (2 * half)) / F64(half)
    puppet.foreshorten(puppet.pose(min(cycles, 1.0)), dips, max(cycles, 1.0))
  })
}

test "no cut is listed, at any rank, whose saved loop shows its first pose twice" (seed: u32)
    with scenarios {
  var rng = random.new(seed)
  puppet = puppets.draw(edit rng)
  half = rng.between(8, 12)
  trace = shake(draw_swings_and_dips(puppet, half, edit rng), each(0.0, 0.05), edit rng)
  length = rng.between(2 * half - 2, 3 * half)
  options = "--min {length} --max {length + 2} --smooth {rng.below(4)}"
  with_puppet(puppet, trace, () => {
    for pick in 1..=5 {
      outcome = run_command("find trace bones -o svg --csv csv {options} --pick {pick}")
      if pick > 1 and outcome.stderr.contains("the list ends") { break }
      expect outcome.exit_code == 0 and saved_seam_step("csv", puppet.skeleton()) > 1.0 / 12.0
    }
  })
}

test "a named cut is refused if its seam is in a pause" with scenarios {
  resting = wave_and_rest(50)
  options = each("--first 18 --last 33 --smooth 0", "--first 19 --last 34")
  expect_refusal(resting, options, named_doubled())
}

// These are half a swing too long, so the arm goes one way at the start and the other at the end.
test "a named cut is refused if its repair would stop at the seam" with scenarios {
  (first, last) = each((9, 38), (12, 41), (2, 19))
  expect_refusal(even_swing(44), "--first {first} --last {last}", named_doubled())
}

test "a cut that repeats exactly can't be named if its loop freezes at the seam" with scenarios {
  expect_refusal(lifting_arm(), "--first 2 --last 25", named_doubled())
}

test "whichever frames of a swing are named, the first pose isn't doubled" with scenarios {
  first = each(2..14)
  with_arm(even_swing(46), () => {
    for length in 3..=32 {
      outcome =
        run_command("find trace bones -o svg --csv csv --first {first} --last {first + length - 1}")
      if outcome.exit_code == 0 {
        expect saved_seam_step("csv", arm_skeleton()) > 1.0 / 12.0
      } else {
        expect outcome == named_doubled() or length <= 4 and outcome == named_too_still()
        expect length % 12 != 0
      }
    }
  })
}

test "a named seam near the edge of a rest is let through if smoothing gives it a step"
    with scenarios {
  resting = wave_and_rest(50)
  with_arm(resting, () => {
    expect run_command("find trace bones -o svg --csv csv --first 18 --last 33").exit_code == 0
    expect saved_seam_step("csv", arm_skeleton()) > 1.0 / 12.0
  })
}

test "a seam in a shaky rest can be named, though the search avoids it" with scenarios {
  var rng = random.new(1)
  resting = shake(record(32, frame => waving(frame.clamp(6, 26), 20.0)), 1.0, edit rng)
  with_arm(resting, () => {
    expect run_command("find trace bones -o svg --min 30 --smooth 0") == doubled()
    expect run_command("find trace bones -o svg --csv csv --first 2 --last 31 --smooth 0").exit_code
      == 0
    expect saved_seam_step("csv", arm_skeleton()) > 1.0 / 12.0
  })
}

test "a slip in mid-cycle doesn't make a named cut's slow seam pass for a stop" with scenarios {
  with_arm(misplace(even_swing(30), 17, 1, vec2(200.0, 0.0)), () => {
    expect run_command("find trace bones -o svg --csv csv --first 10 --last 27").exit_code == 0
    expect saved_seam_step("csv", arm_skeleton()) < 1.0 / 12.0
  })
}

test "a named cut whose ends are very unlike is repaired, if its loop moves at the seam"
    with scenarios {
  with_arm(pendulum(36, period: 12.0), () => {
    expect_report(
      "--first 4 --last 32",
      """
        Loop of 29 frames: 4 to 32
        This stretch repeats poorly, so the repair changes the motion a lot.

        Rank   Frames  Length  Mismatch   Pose  Velocity  Movement  Filled
           1  4 to 32      29    217.1%  32.4%      2.9%     15.8%       0

        No points were filled in

        """,
    )
  })
}

test "a cut of the horse can be named if it's trotting at both ends" with scenarios {
  with_tool(() => {
    expect run_command("sample trace bones") == CommandResult {}
    expect run_command("find trace bones -o svg --first 197 --last 214").stdout
      .starts_with("Loop of 18 frames: 197 to 214\n")
  })
}

test "a named cut is only refused for a doubled pose that its loop would have" (seed: u32)
    with scenarios {
  var rng = random.new(seed)
  puppet = puppets.draw(edit rng)
  figure = puppet.skeleton()
  exact = if rng.chance(0.5) {
    puppet.walk(50, puppets.between(12.0, 40.0, edit rng), edit rng)
  } else {
    draw_swings_and_dips(puppet, 10, edit rng)
  }

  trace = shake(exact, each(0.0, 1.0), edit rng)
  smoothing = rng.below(3)
  with_puppet(puppet, trace, () => {
    for _ in 0..4 {
      cut = Cut { start: rng.between(1, 20), length: rng.between(16, 28) }
      options = "--first {cut.start + 1} --last {cut.end()} --smooth {smoothing}"
      outcome = run_command("find trace bones -o svg {options} --min-movement 0.01")
      cycle = repair.make_loop(figure, figures.motion_of(trace), cut, smoothing)
      expect outcome.exit_code == 0
        or outcome == named_doubled() and seam_step(cycle.repaired) <= 1.0 / 12.0
    }
  })
}
