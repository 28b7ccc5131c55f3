// Only real movement is offered: not slips, changes of length or filled points.
import math { tau }
import random
import vectors { vec2 }
import server/scenarios { run_command, write_file }
import /src/arm_traces
import /src/figures { arm_skeleton, hide_hand, record, shake, waving }
import /src/pose { Bounds }
import /src/puppets
import /src/recording
import ./helpers/read_back { saved_movement }
import ./helpers/refusals { named_too_still, refusal, too_still }
import ./helpers/swings { even_swing, hanging }
import ./helpers/tool {
  contents, expect_refusal, expect_report, with_arm_csv, with_puppet, with_tool,
}

test "a still arm with slips has too little movement" with scenarios {
  (trace, options) = each(
    (arm_traces.still_arm, ""),
    (arm_traces.sliding_arm, ""),
    (arm_traces.twice_slipped_arm, ""),
    (arm_traces.far_slipped_arm, " --min 24 --max 30"),
  )

  with_arm_csv(trace, () => {
    expect run_command("find trace bones -o svg{options}") == too_still()
  })
}

test "a real swing is listed, and nothing else is" with scenarios {
  (trace, length) = each(
    (arm_traces.still_then_swinging_arm, 12),
    (arm_traces.swinging_arm, 12),
    (arm_traces.quick_arm, 6),
    (arm_traces.resting_arm, 20),
  )

  with_arm_csv(trace, () => {
    expect run_command("find trace bones -o svg --min {length} --max {length} --pick 2")
      == refusal(2, "--pick is 2, but the list ends at rank 1")
  })
}

test "a wide swing has too little movement for a --min-movement that's wider" with scenarios {
  expect_refusal(even_swing(30), "--min-movement 30", too_still())
}

test "a forearm that only points toward the camera and away has too little movement"
    with scenarios {
  with_arm_csv(arm_traces.pointing_arm, () => {
    expect run_command("find trace bones -o svg") == too_still()
  })
}

test "a real wave beats a stretch in which a bone only changes length" with scenarios {
  with_arm_csv(arm_traces.pointing_then_waving_arm, () => {
    expect_report(
      "--min 12 --max 12",
      """
        Loop of 12 frames: 21 to 32

        Rank    Frames  Length  Mismatch  Pose  Velocity  Movement  Filled
           1  21 to 32      12     38.2%  1.1%      3.1%     32.4%       0

        No points were filled in

        Gaps left unfilled, which no cut touches
          hand: 15 to 19

        """,
    )
  })
}

fn expect_foreshortened_statue_is_still(seed: Int, deepest: F64, jitter: F64) {
  var rng = random.new(seed)
  puppet = puppets.draw(edit rng)
  dips = puppet.draw_dips(deepest, edit rng)
  period = 12.0 * F64(rng.between(1, 2))
  exact = record(40, frame => {
    statue = puppet.pose(0.0, root: vec2(5.0 * F64(frame), 0.0))
    puppet.foreshorten(statue, dips, F64(frame) / period)
  })

  patchy = figures.lose_points(shake(exact, jitter, edit rng), 0.01, edit rng)
  trace = figures.slip(patchy, rng.between(8, 30), edit rng)
  with_puppet(puppet, trace, () => { expect run_command("find trace bones -o svg") == too_still() })
}

// A bone that shrinks to nothing has no direction there, and near there jitter turns it any way.
test "no figure is offered if its bones only change length, even down to nothing" (seed: u32)
    with scenarios {
  set_time_limit(120s)
  expect_foreshortened_statue_is_still(seed, deepest: each(0.7, 1.0), jitter: each(0.0, 0.3, 0.6))
}

test "jitter isn't magnified into movement by holding a bone that has shrunk" with scenarios {
  expect_foreshortened_statue_is_still(2566036222, deepest: 1.0, jitter: 0.3)
}

// The search leaves out the step across the seam, so it's only within a tenth of the saved loop.
test "however its bones change length, a loop that's saved moves as much as was asked" (seed: u32)
    with scenarios {
  var rng = random.new(seed)
  puppet = puppets.draw(edit rng)
  dips = puppet.draw_dips(0.8, edit rng)
  effort = puppets.between(0.0, 0.05, edit rng)
  trace = record(26, frame => {
    cycles = F64(frame) / 24.0
    puppet.foreshorten(puppet.pose(effort * (tau * cycles).sin()), dips, cycles)
  })

  least = figures.motion_of(trace).figure_size() * 0.02
  with_puppet(puppet, trace, () => {
    outcome = run_command("find trace bones -o svg --csv csv --min 24 --smooth 0")
    if outcome.exit_code == 0 {
      expect saved_movement("csv", puppet.skeleton()) > 0.9 * least
    } else {
      expect outcome == too_still()
    }
  })
}

test "a short gap doesn't make an arm that only hops move" with scenarios {
  hopping = record(70, frame => {
    height = 50.0 * (tau * F64(frame + 1) / 20.0).sin().abs()
    pose.shifted(hanging(tau / 4.0), vec2(0.0, -height.round_to(2)))
  })

  trace = hide_hand(hopping, frame => frame is 47..=50)
  expect_refusal(trace, "", too_still())
  expect_refusal(trace, "--first 48 --last 59", named_too_still())
}

test "by default, smoothing keeps nine tenths of a quick swing" with scenarios {
  with_tool(() => {
    write_file("quick", record(20, frame => waving(frame, 6.0)).to_csv(arm_skeleton()))
    expect run_command("find quick arm -o svg --min 6 --csv smoothed").exit_code == 0
    expect run_command("find quick arm -o svg --min 6 --csv plain --smooth 0").exit_code == 0
    expect 0.9 * hand_swing("plain") < hand_swing("smoothed") < hand_swing("plain")
  })
}

fn hand_swing(name: Str) -> F64 {
  hand = recording.parse(contents(name), arm_skeleton()).tracks[2].filter_map(point => point)
  Bounds.around(hand).extent().y
}
