// A cut is ruled out by a reframe inside it, or by a joint that jumps just outside it.
import math { tau }
import random
import vectors { vec2 }
import server/scenarios { run_command, write_file }
import /src/figures { misplace, record, shake, waving }
import /src/horse
import /src/motion { Cut }
import /src/puppets
import /src/recording { Point }
import /src/repair
import /src/report
import ./helpers/read_back { reported_travel, tag_texts, whole_number }
import ./helpers/refusals { named_beside_jump, named_with_reframe, refusal }
import ./helpers/swings { even_swing, pendulum, reframed_swing }
import ./helpers/tool {
  contents, expect_refusal, expect_report, with_arm, with_figure, with_puppet,
}

test "a cut with a reframe in it can't be named" with scenarios {
  expect_refusal(reframed_swing(), "--first 2 --last 13", named_with_reframe(8))

  on_the_spot = figures.reframe(even_swing(30), 14, vec2(-400.0, 0.0))
  expect_refusal(on_the_spot, "--first 9 --last 20", named_with_reframe(14))
}

test "a reframed horse gets a clean cut, whose shot goes forward" with scenarios {
  (figure, trace) = horse.perform(1)
  with_figure(
    horse.bones_csv(),
    figures.reframe(trace, 203, vec2(-400.0, 0.0)).to_csv(figure),
    () => {
      report = run_command("find trace bones -o svg --min 20 --max 32 --shot shot").stdout
      expect report.starts_with("Loop of 25 frames: 141 to 165\n")
      expect reported_travel(report).x > 100.0
    },
  )
}

// The frames around a reframe are the likeliest to be traced badly, so a limb's tip may be missing
// in one of them, or misplaced.
test "wherever the camera is reframed, no cut across it is listed, and naming one says where" (
  seed: u32,
) with scenarios {
  var rng = random.new(seed)
  puppet = puppets.draw(edit rng)
  figure = puppet.skeleton()
  (moved, tip) = (rng.between(24, 46), figure.joints.size - 1)
  offset = repair.pointing(tau * rng.float(), puppets.between(150.0, 900.0, edit rng))
  walk = shake(puppet.walk(70, 20.0, edit rng), rng.float(), edit rng)
  var trace = figures.reframe(walk, moved, offset)
  spoiled = moved + rng.between(-2, 1)
  match rng.below(3) {
    0 => trace.tracks[tip][spoiled] = none
    1 => trace.tracks[tip][spoiled] = vec2(-3000.0, 0.0)
    else => {}
  }

  with_puppet(puppet, trace, () => {
    first = moved - rng.between(4, 14)
    expect run_command("find trace bones -o svg --first {first} --last {first + 19}")
      == named_with_reframe(moved)

    for pick in 1..=5 {
      outcome = run_command("find trace bones -o svg --min 20 --max 20 --pick {pick}")
      if pick > 1 and outcome.stderr.contains("the list ends") { break }
      start = whole_number(tag_texts(outcome.stdout, "Loop of", ": ", " ")[0])
      expect not (start <= moved < start + 19)
    }
  })
}

test "the search says so if jumps leave it nothing" with scenarios {
  reason = "has a jump, as where the whole figure jumps between frames 8 and 9"
  expect_refusal(
    reframed_swing(),
    "--min 24 --max 24",
    refusal(1, "no loop: every stretch that moves {reason}"),
  )

  // This arm's other cuts start and end in a rest.
  resting = record(56, frame => waving(frame.clamp(16, 36), 20.0))
  expect_refusal(
    figures.reframe(resting, 8, vec2(400.0, 0.0)),
    "--min 42 --max 42",
    refusal(1, "no loop: every stretch that moves would show its first pose twice, or {reason}"),
  )
}

test "a step far longer than the others is a jump at the seam, even if the trace repeats it"
    with scenarios {
  trace = record(5, frame => waving(frame, 3.0))
  expect_refusal(trace, "--first 2 --last 4", named_beside_jump("hand", 4))
}

test "a wrong point in the trace's first frame is named, and doesn't bend the seam" with scenarios {
  trace = misplace(pendulum(30, period: 24.0), 0, 2, Point.zero())
  expect_refusal(trace, "--first 2 --last 25", named_beside_jump("hand", 1))
}

test "the best cut starts three steps clear of a reframe" with scenarios {
  with_arm(reframed_swing(), () => {
    expect_report(
      "--min 12 --max 12 --runners-up 0 --shot shot",
      """
        Loop of 12 frames: 12 to 23
        Shot of 36 frames, traveling x 60.000, y 0.000 in each cycle

        Rank    Frames  Length  Mismatch  Pose  Velocity  Movement  Filled
           1  12 to 23      12      0.0%  0.0%      0.0%     17.2%       0

        No points were filled in

        """,
    )
  })
}

// The mistake lasts two to four frames, or is at an end of the trace, so it's no slip.
test "whatever goes wrong outside a named cut, its loop is the clean one or the joint is named" (
  seed: u32,
) with scenarios {
  var rng = random.new(seed)
  puppet = puppets.draw(edit rng)
  figure = puppet.skeleton()
  cut = Cut { start: rng.between(1, 9), length: 24 }
  clean = puppet.walk(cut.end() + rng.between(1, 9), 24.0, edit rng)
  joint = rng.below(figure.joints.size)
  spot = repair.pointing(tau * rng.float(), puppets.between(1000.0, 9000.0, edit rng))

  // These are the frames before the cut or after it, from the nearest on.
  outside = if rng.chance(0.5) {
    List.filled_by(cut.start, at => cut.start - 1 - at)
  } else {
    List.filled_by(clean.frame_count - cut.end(), at => cut.end() + at)
  }

  nearest = rng.below(outside.size)
  var trace = copy clean
  for frame in outside[nearest..].first_items(rng.between(2, 4)) {
    trace.tracks[joint][frame] = spot
  }

  with_puppet(puppet, trace, () => {
    write_file("clean", clean.to_csv(figure))
    options = "-o svg --first {cut.start + 1} --last {cut.end()}"
    expect run_command("find clean bones {options} --shot expected").exit_code == 0
    outcome = run_command("find trace bones {options} --shot shot")
    if nearest >= 3 {
      expect outcome.exit_code == 0 and contents("shot") == contents("expected")
      return
    }

    is_wrong = trace.tracks[joint].map(point => point == spot)
    steps = List.filled_by(cut.length + 5, at => cut.start - 2 + at)
    step = steps.first_where(at => 0 < at < is_wrong.size and is_wrong[at - 1] != is_wrong[at])
    expect step is some(at) and outcome == named_beside_jump(figure.joints[joint], at)
  })
}
