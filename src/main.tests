// These tests run the real main on a simulated machine.
import math { tau }
import random
import vectors { vec2 }
import server/scenarios { CommandResult, read_file, run_command, write_file }
import ./arm_traces
import ./figures { arm_skeleton, hide_hand, misplace, record, shake, waving }
import ./motion { Motion }
import ./pose
import ./puppets
import ./recording { Point }
import ./repair { Loop }
import ./rigid
import ./walker_traces
import ./command_tests/helpers/jobs { Job, draw_job, with_job }
import ./command_tests/helpers/read_back {
  drawn_poses, reported_travel, row_numbers, saved_poses, saved_seam_step, seam_step, tag_texts,
  whole_number,
}
import ./command_tests/helpers/refusals {
  doubled_when_quickened, named_beside_jump, named_in_gap, named_in_pause, named_too_still,
  named_with_reframe, only_pauses, refusal, too_still_when_quickened,
}
import ./command_tests/helpers/swings {
  dot, even_swing, hanging, lifting_arm, lopsided_swing, pendulum, reframed_swing, swinging,
  wave_and_rest,
}
import ./command_tests/helpers/tool {
  contents, expect_refusal, expect_report, files_on_disk, with_arm, with_figure, with_puppet,
  with_tool,
}

test "--first and --last name the cut, with both frames in it" with scenarios {
  with_arm(even_swing(30), () => {
    expect_report(
      "--first 9 --last 20",
      """
        Loop of 12 frames: 9 to 20

        Rank   Frames  Length  Mismatch  Pose  Velocity  Movement  Filled
           1  9 to 20      12      0.0%  0.0%      0.0%     24.3%       0

        No points were filled in

        """,
    )
  })
}

test "a named cut has its own figures, though others repeat better" with scenarios {
  growing = record(44, frame => swinging(F64(frame - 1) / 12.0, effort: 1.0 + F64(frame) / 100.0))
  with_arm(growing, () => {
    expect_report(
      "--first 11 --last 22 --csv csv",
      """
        Loop of 12 frames: 11 to 22

        Rank    Frames  Length  Mismatch  Pose  Velocity  Movement  Filled
           1  11 to 22      12     16.4%  3.0%      0.8%     26.9%       0

        No points were filled in

        """,
    )
  })
}

test "a named cut can be longer than the search's default" with scenarios {
  with_arm(even_swing(62), () => {
    expect_report(
      "--first 2 --last 61",
      """
        Loop of 60 frames: 2 to 61

        Rank   Frames  Length  Mismatch  Pose  Velocity  Movement  Filled
           1  2 to 61      60      0.0%  0.0%      0.0%     24.3%       0

        No points were filled in

        """,
    )
  })
}

test "a named cut can be shorter than the search's default, and start below 0" with scenarios {
  trace = Recording { ..even_swing(20, period: 8.0), first_frame: -9 }
  with_arm(trace, () => {
    expect_report(
      "--first -4 --last 3",
      """
        Loop of 8 frames: -4 to 3

        Rank   Frames  Length  Mismatch  Pose  Velocity  Movement  Filled
           1  -4 to 3       8      0.0%  0.0%      0.0%     23.2%       0

        No points were filled in

        """,
    )
  })
}

test "a named cut that repeats poorly is repaired, with the warning" with scenarios {
  with_arm(even_swing(34), () => {
    expect_report(
      "--first 9 --last 18",
      """
        Loop of 10 frames: 9 to 18
        This stretch repeats poorly, so the repair changes the motion a lot.

        Rank   Frames  Length  Mismatch   Pose  Velocity  Movement  Filled
           1  9 to 18      10    268.6%  24.2%     10.4%     18.0%       0

        No points were filled in

        """,
    )
  })
}

test "a named cut can be retimed and shot, and the lists cover the whole trace" with scenarios {
  retreating = record(40, frame => {
    pose.shifted(swinging(F64(frame - 1) / 16.0), vec2(-2.5, -0.25) * F64(frame))
  })

  trace = Recording { ..hide_hand(retreating, frame => frame is 3 | 17), first_frame: 101 }
  with_arm(trace, () => {
    expect_report(
      "--first 110 --last 125 --frames 12 --shot shot",
      """
        Loop of 16 frames: 110 to 125
        Retimed to 12 frames
        Shot of 36 frames, traveling x -40.000, y -4.000 in each cycle

        Rank      Frames  Length  Mismatch  Pose  Velocity  Movement  Filled
           1  110 to 125      16      0.0%  0.0%      0.0%     24.5%       1

        Filled in 2 points, by joint and frame (* is in the loop)
          hand: 104, 118*

        """,
    )
  })
}

test "a named cut needs a frame of the trace on each side" with scenarios {
  (before, after) = ("the frame before --first", "the frame after --last")
  (first, last, needed) = each(
    (9, 20, "{after}"),
    (21, 23, "{after}"),
    (1, 12, "{before}"),
    (-2, 0, "{before}"),
    (1, 20, "{before} and {after}"),
    (22, 24, "{before} and {after}"),
    (-3, -1, "{before} and {after}"),
    (Int.min_value(), Int.max_value(), "{before} and {after}"),
  )

  expect_refusal(
    even_swing(20),
    "--first {first} --last {last}",
    refusal(2, "the cut needs {needed}, but the trace goes from 1 to 20"),
  )
}

test "three frames can be named in a trace of five, however it's numbered" with scenarios {
  first_frame = each(Int.min_value(), -2, Int.max_value() - 4)
  trace = Recording { ..record(5, frame => waving(frame + 2, 3.0)), first_frame }
  (first, last) = (first_frame + 1, first_frame + 3)
  with_arm(trace, () => {
    expect run_command("find trace bones -o svg --csv csv --first {first} --last {last}").stdout
      .starts_with("Loop of 3 frames: {first} to {last}\n")
    expect row_numbers("csv") == [first, first + 1, last]
  })
}

test "a step far longer than the others is a jump at the seam, even if the trace repeats it"
    with scenarios {
  trace = record(5, frame => waving(frame, 3.0))
  expect_refusal(trace, "--first 2 --last 4", named_beside_jump("hand", 4))
}

// The hand is lost in frames 17 to 22.
test "a named cut is refused if it touches an unfilled gap, and isn't moved off it" with scenarios {
  (first, last) = each((5, 16), (8, 19), (14, 25), (23, 34))
  with_tool(() => {
    command = "find wave arm -o svg --first {first} --last {last}"
    expect run_command(command) == named_in_gap() and read_file("svg") is none
    expect run_command("{command} --max-gap 6").exit_code == 0
  })
}

test "a named cut is refused if it's still, or only slips or changes a bone's length"
    with scenarios {
  text = each(arm_traces.still_arm, arm_traces.sliding_arm, arm_traces.pointing_then_waving_arm)
  expect_refusal(recording.parse(text, arm_skeleton()), "--first 2 --last 13", named_too_still())
}

test "a named cut is held to --min-movement, and to the checks on --frames" with scenarios {
  expect_refusal(even_swing(30), "--first 9 --last 20 --min-movement 25", named_too_still())
  expect_refusal(even_swing(42), "--first 2 --last 37 --frames 3", too_still_when_quickened())
  expect_refusal(lopsided_swing(), "--first 2 --last 17 --frames 4", doubled_when_quickened())
}

test "a named cut is refused if its seam is in a pause" with scenarios {
  resting = wave_and_rest(50)
  options = each("--first 18 --last 33 --smooth 0", "--first 19 --last 34")
  expect_refusal(resting, options, named_in_pause())
}

test "a named seam near the edge of a rest is let through if smoothing gives it a step"
    with scenarios {
  resting = wave_and_rest(50)
  with_arm(resting, () => {
    expect run_command("find trace bones -o svg --csv csv --first 18 --last 33").exit_code == 0
    expect saved_seam_step("csv", arm_skeleton()) > 1.0 / 12.0
  })
}

test "a seam in a shaky rest can be named, though the search avoids it" with scenarios {
  var rng = random.new(1)
  resting = shake(record(32, frame => waving(frame.clamp(6, 26), 20.0)), 1.0, edit rng)
  with_arm(resting, () => {
    expect run_command("find trace bones -o svg --min 30 --smooth 0") == only_pauses()
    expect run_command("find trace bones -o svg --csv csv --first 2 --last 31 --smooth 0").exit_code
      == 0
    expect saved_seam_step("csv", arm_skeleton()) > 1.0 / 12.0
  })
}

test "a named cut of a figure with no size is refused" with scenarios {
  expect_refusal(
    dot(),
    "--first 2 --last 13",
    refusal(1, "no loop: the figure has no size, since its joints are all in one place"),
  )
}

// These are half a swing too long, so the arm goes one way at the start and the other at the end.
test "a named cut is refused if its repair would stop at the seam" with scenarios {
  (first, last) = each((9, 38), (12, 41), (2, 19))
  expect_refusal(even_swing(44), "--first {first} --last {last}", named_in_pause())
}

test "whichever frames of a swing are named, the first pose isn't doubled" with scenarios {
  first = each(2..14)
  with_arm(even_swing(46), () => {
    for length in 3..=32 {
      outcome =
        run_command("find trace bones -o svg --csv csv --first {first} --last {first + length - 1}")
      if outcome.exit_code == 0 {
        expect saved_seam_step("csv", arm_skeleton()) > 1.0 / 12.0
      } else {
        expect outcome == named_in_pause() or length <= 4 and outcome == named_too_still()
        expect length % 12 != 0
      }
    }
  })
}

test "a slip in mid-cycle doesn't make a named cut's slow seam pass for a stop" with scenarios {
  with_arm(misplace(even_swing(30), 17, 1, vec2(200.0, 0.0)), () => {
    expect run_command("find trace bones -o svg --csv csv --first 10 --last 27").exit_code == 0
    expect saved_seam_step("csv", arm_skeleton()) < 1.0 / 12.0
  })
}

test "the picture of a named cut is the found one's, but doesn't call it the best" with scenarios {
  with_tool(() => {
    expect run_command("find wave arm -o named --first 2 --last 13 --shot shot")
      == run_command("find wave arm -o found --runners-up 0 --shot shot")
    expect contents("named").contains(">The named cut<")
    expect contents("named").replace("The named cut", "The best cut and its runners-up")
      == contents("found")
  })
}

test "naming a listed cut gives the same figures, lists, loop and shot as picking it" (seed: u32)
    with scenarios {
  with_job(seed, (job, report, picked) => {
    var rng = random.new(seed)
    extras = " --shot shot"
      + (if rng.chance(0.5) { " --frames {rng.between(picked.length, 30)}" } else { "" })
      + (if rng.chance(0.5) { " --level" } else { "" })
    found = run_command(job.command() + extras).stdout
    (looped, played, svg) = (contents("csv"), contents("shot"), contents("svg"))

    named = run_command(job.naming(picked.cut()) + extras)
    expect named.exit_code == 0 and job.read_table(named.stdout) == [picked]
    expect contents("csv") == looped and contents("shot") == played
    expect drawn_poses(contents("svg")) == drawn_poses(svg)

    // Only the table differs.
    (parts, found_parts) = (named.stdout.split_text("\n\n").list(), found.split_text("\n\n").list())
    expect parts[0] == found_parts[0] and parts[2..] == found_parts[2..]
  })
}

// The refusal for the earliest jump beside the cut, worked out plainly from README.md's rule.
fn Job.jump_beside(self, motion: Motion, cut: Cut) -> CommandResult? {
  for frame in [cut.start - 2, cut.start - 1, cut.start, cut.end(), cut.end() + 1, cut.end() + 2] {
    if not (motion.has_pose(frame - 1) and motion.has_pose(frame)) { continue }
    for joint, name in @figure.joints {
      own = List.filled_by(cut.length - 1, at => move_into(motion, cut.start + 1 + at, joint))
      if own.all(other => move_into(motion, frame, joint) - other > motion.figure_size() / 4.0) {
        return named_beside_jump(name, @trace.first_frame + frame - 1)
      }
    }
  }

  none
}

fn move_into(motion: Motion, frame: Int, joint: Int) -> F64 {
  (motion.mended_pose(frame)[joint] - motion.mended_pose(frame - 1)[joint]).length()
}

test "any named cut gives a sound loop of just those frames, or says why not" (seed: u32)
    with scenarios {
  expect_sound_loop_or_reason(seed)
}

test "a short cut of a quick walk is refused for the far longer step beside it" with scenarios {
  expect_sound_loop_or_reason(4232135312)
}

fn expect_sound_loop_or_reason(seed: Int) {
  (bones, job) = draw_job(seed)
  var rng = random.new(seed)
  length = rng.between(3, job.trace.frame_count / 2)
  cut = Cut { start: rng.between(1, job.trace.frame_count - length - 1), length }
  motion = job.motion()
  lost = List.filled_by(length + 2, at => job.joints_with(:lost, cut.start - 1 + at).size).sum()
  with_figure(bones, job.trace.to_csv(job.figure), () => {
    before = files_on_disk()
    outcome = run_command(job.naming(cut))
    expect (outcome == named_in_gap()) == (lost > 0)
    jump = if lost > 0 { none } else { job.jump_beside(motion, cut) }
    if outcome.exit_code != 0 or jump is not none {
      expect [named_in_gap(), named_too_still(), jump else named_in_pause()].has(outcome)
      expect files_on_disk() == before
      return
    }

    [listed] = job.read_table(outcome.stdout) else panic("the table has one row")
    expect listed.start == cut.start and listed.length == length
    expect listed.movement >= job.min_movement
    expect row_numbers("csv")
      == List.filled_by(length, at => job.trace.first_frame + cut.start + at)

    poses = saved_poses("csv", job.figure)
    expect poses == job.loop_of(cut).repaired
    expect saved_seam_step("csv", job.figure) > 1.0 / 12.0
    for bone in job.figure.bones {
      size = rigid.span_of(bone, poses[0]).length()
      expect poses.all(whole => rigid.span_of(bone, whole).length().is_near(size, 1e-9))
    }

    // The raw panel shows the very frames that were named.
    drawn = drawn_poses(contents("svg"))
    scale = pose.shape_size(drawn[length]) / pose.shape_size(poses[0])
    for at in 0..length {
      traced = motion.pose(cut.start + at).map(point => point * scale)
      expect pose.shape_distance(drawn[at], traced) < 0.1
    }
  })
}

test "the best loop's seam isn't where a forearm only lifts toward the camera" with scenarios {
  with_arm(lifting_arm(), () => {
    expect_report(
      "--min 24 --max 24 --runners-up 0 --smooth 0",
      """
        Loop of 24 frames: 10 to 33

        Rank    Frames  Length  Mismatch  Pose  Velocity  Movement  Filled
           1  10 to 33      24      0.0%  0.0%      0.0%      9.6%       0

        No points were filled in

        """,
    )
  })
}

test "a cut that repeats exactly can't be named if its loop freezes at the seam" with scenarios {
  expect_refusal(lifting_arm(), "--first 2 --last 25", named_in_pause())
}

test "a poor repeat isn't listed if its repair would stop at the seam" with scenarios {
  trace = record(44, frame => hanging(0.6 * (tau * F64(frame + 22) / 29.0).sin()))
  expect_refusal(trace, "--min 42 --max 42", only_pauses())
}

// A figure that swings once, and then holds its pose while its bones dip toward the camera.
fn draw_swings_and_dips(puppet: puppets.Puppet, half: Int, edit rng: random.Rng) -> Recording {
  dips = puppet.draw_dips(0.4, edit rng).map(dip => puppets.Dip { ..dip, lag: tau / 2.0 })
  phase = rng.below(2 * half)
  record(5 * half, frame => {
    cycles = F64((phase + frame) % (2 * half)) / F64(half)
    puppet.foreshorten(puppet.pose(min(cycles, 1.0)), dips, max(cycles, 1.0))
  })
}

test "no cut is listed, at any rank, whose saved loop shows its first pose twice" (seed: u32)
    with scenarios {
  var rng = random.new(seed)
  puppet = puppets.draw(edit rng)
  half = rng.between(8, 12)
  trace = shake(draw_swings_and_dips(puppet, half, edit rng), each(0.0, 0.05), edit rng)
  length = rng.between(2 * half - 2, 3 * half)
  options = "--min {length} --max {length + 2} --smooth {rng.below(4)}"
  with_puppet(puppet, trace, () => {
    for pick in 1..=5 {
      outcome = run_command("find trace bones -o svg --csv csv {options} --pick {pick}")
      if pick > 1 and outcome.stderr.contains("the list ends") { break }
      expect outcome.exit_code == 0 and saved_seam_step("csv", puppet.skeleton()) > 1.0 / 12.0
    }
  })
}

test "a named cut whose ends are very unlike is repaired, if its loop moves at the seam"
    with scenarios {
  with_arm(pendulum(36, period: 12.0), () => {
    expect_report(
      "--first 4 --last 32",
      """
        Loop of 29 frames: 4 to 32
        This stretch repeats poorly, so the repair changes the motion a lot.

        Rank   Frames  Length  Mismatch   Pose  Velocity  Movement  Filled
           1  4 to 32      29    217.1%  32.4%      2.9%     15.8%       0

        No points were filled in

        """,
    )
  })
}

test "a stride of a shaky walk can be named" with scenarios {
  with_figure(walker_traces.shaky_walker_bones, walker_traces.shaky_walker, () => {
    expect_report(
      "--first 48 --last 73",
      """
        Loop of 26 frames: 48 to 73

        Rank    Frames  Length  Mismatch  Pose  Velocity  Movement  Filled
           1  48 to 73      26     38.7%  1.8%      0.6%      7.4%       0

        No points were filled in

        """,
    )
  })
}

test "a cut of the horse can be named if it's trotting at both ends" with scenarios {
  with_tool(() => {
    expect run_command("sample trace bones") == CommandResult {}
    expect run_command("find trace bones -o svg --first 197 --last 214").stdout
      .starts_with("Loop of 18 frames: 197 to 214\n")
  })
}

test "a named cut is only refused for a doubled pose that its loop would have" (seed: u32)
    with scenarios {
  var rng = random.new(seed)
  puppet = puppets.draw(edit rng)
  figure = puppet.skeleton()
  exact = if rng.chance(0.5) {
    puppet.walk(50, puppets.between(12.0, 40.0, edit rng), edit rng)
  } else {
    draw_swings_and_dips(puppet, 10, edit rng)
  }

  trace = shake(exact, each(0.0, 1.0), edit rng)
  smoothing = rng.below(3)
  with_puppet(puppet, trace, () => {
    for _ in 0..4 {
      cut = Cut { start: rng.between(1, 20), length: rng.between(16, 28) }
      options = "--first {cut.start + 1} --last {cut.end()} --smooth {smoothing}"
      outcome = run_command("find trace bones -o svg {options} --min-movement 0.01")
      cycle = repair.make_loop(figure, figures.motion_of(trace), cut, smoothing)
      expect outcome.exit_code == 0
        or outcome == named_in_pause() and seam_step(cycle.repaired) <= 1.0 / 12.0
    }
  })
}

test "a cut with a reframe in it can't be named" with scenarios {
  expect_refusal(reframed_swing(), "--first 2 --last 13", named_with_reframe(8))
}

test "a reframed horse gets a clean cut, whose shot goes forward" with scenarios {
  (figure, trace) = horse.perform(1)
  with_figure(
    horse.bones_csv(),
    figures.reframe(trace, 203, vec2(-400.0, 0.0)).to_csv(figure),
    () => {
      report = run_command("find trace bones -o svg --min 20 --max 32 --shot shot").stdout
      expect report.starts_with("Loop of 25 frames: 141 to 165\n")
      expect reported_travel(report).x > 100.0
    },
  )
}

// The frames around a reframe are the likeliest to be traced badly, so a limb's tip may be missing
// in one of them, or misplaced.
test "wherever the camera is reframed, no cut across it is listed, and naming one says where" (
  seed: u32,
) with scenarios {
  var rng = random.new(seed)
  puppet = puppets.draw(edit rng)
  figure = puppet.skeleton()
  (moved, tip) = (rng.between(24, 46), figure.joints.size - 1)
  offset = repair.pointing(tau * rng.float(), puppets.between(150.0, 900.0, edit rng))
  walk = shake(puppet.walk(70, 20.0, edit rng), rng.float(), edit rng)
  var trace = figures.reframe(walk, moved, offset)
  spoiled = moved + rng.between(-2, 1)
  match rng.below(3) {
    0 => trace.tracks[tip][spoiled] = none
    1 => trace.tracks[tip][spoiled] = vec2(-3000.0, 0.0)
    else => {}
  }

  with_puppet(puppet, trace, () => {
    first = moved - rng.between(4, 14)
    expect run_command("find trace bones -o svg --first {first} --last {first + 19}")
      == named_with_reframe(moved)

    for pick in 1..=5 {
      outcome = run_command("find trace bones -o svg --min 20 --max 20 --pick {pick}")
      if pick > 1 and outcome.stderr.contains("the list ends") { break }
      start = whole_number(tag_texts(outcome.stdout, "Loop of", ": ", " ")[0])
      expect not (start <= moved < start + 19)
    }
  })
}

test "the search says so if jumps leave it nothing" with scenarios {
  reason = "has a jump, as where the whole figure jumps between frames 8 and 9"
  expect_refusal(
    reframed_swing(),
    "--min 24 --max 24",
    refusal(1, "no loop: every stretch that moves {reason}"),
  )

  // This arm's other cuts start and end in a rest.
  resting = record(56, frame => waving(frame.clamp(16, 36), 20.0))
  expect_refusal(
    figures.reframe(resting, 8, vec2(400.0, 0.0)),
    "--min 42 --max 42",
    refusal(1, "no loop: every stretch that moves would show its first pose twice, or {reason}"),
  )
}

test "a named cut's reasons come in order: a gap, too little movement, a jump, a doubled pose"
    with scenarios {
  options = "--first 2 --last 25"
  jumping = figures.reframe(lifting_arm(), 12, vec2(400.0, 0.0))
  expect_refusal(
    hide_hand(jumping, frame => frame is 4..=9),
    "{options} --min-movement 50",
    named_in_gap(),
  )
  expect_refusal(jumping, "{options} --min-movement 50", named_too_still())
  expect_refusal(jumping, options, named_with_reframe(12))
}

test "a wrong point in the trace's first frame is named, and doesn't bend the seam" with scenarios {
  trace = misplace(pendulum(30, period: 24.0), 0, 2, Point.zero())
  expect_refusal(trace, "--first 2 --last 25", named_beside_jump("hand", 1))
}

test "the best cut starts three steps clear of a reframe" with scenarios {
  with_arm(reframed_swing(), () => {
    expect_report(
      "--min 12 --max 12 --runners-up 0 --shot shot",
      """
        Loop of 12 frames: 12 to 23
        Shot of 36 frames, traveling x 60.000, y 0.000 in each cycle

        Rank    Frames  Length  Mismatch  Pose  Velocity  Movement  Filled
           1  12 to 23      12      0.0%  0.0%      0.0%     17.2%       0

        No points were filled in

        """,
    )
  })
}

// The mistake lasts two to four frames, or is at an end of the trace, so it's no slip.
test "whatever goes wrong outside a named cut, its loop is the clean one or the joint is named" (
  seed: u32,
) with scenarios {
  var rng = random.new(seed)
  puppet = puppets.draw(edit rng)
  figure = puppet.skeleton()
  cut = Cut { start: rng.between(1, 9), length: 24 }
  clean = puppet.walk(cut.end() + rng.between(1, 9), 24.0, edit rng)
  joint = rng.below(figure.joints.size)
  spot = repair.pointing(tau * rng.float(), puppets.between(1000.0, 9000.0, edit rng))

  // These are the frames before the cut or after it, from the nearest on.
  outside = if rng.chance(0.5) {
    List.filled_by(cut.start, at => cut.start - 1 - at)
  } else {
    List.filled_by(clean.frame_count - cut.end(), at => cut.end() + at)
  }

  nearest = rng.below(outside.size)
  var trace = copy clean
  for frame in outside[nearest..].first_items(rng.between(2, 4)) {
    trace.tracks[joint][frame] = spot
  }

  with_puppet(puppet, trace, () => {
    write_file("clean", clean.to_csv(figure))
    options = "-o svg --first {cut.start + 1} --last {cut.end()}"
    expect run_command("find clean bones {options} --shot expected").exit_code == 0
    outcome = run_command("find trace bones {options} --shot shot")
    if nearest >= 3 {
      expect outcome.exit_code == 0 and contents("shot") == contents("expected")
      return
    }

    is_wrong = trace.tracks[joint].map(point => point == spot)
    steps = List.filled_by(cut.length + 5, at => cut.start - 2 + at)
    step = steps.first_where(at => 0 < at < is_wrong.size and is_wrong[at - 1] != is_wrong[at])
    expect step is some(at) and outcome == named_beside_jump(figure.joints[joint], at)
  })
}

// A swing of 12 that's reframed between frames 6 and 7.
fn reframed_early(frame_count: Size) -> Recording {
  shifted = figures.reframe(even_swing(frame_count, period: 12.0, speed: 4.0), 0, vec2(400.0, 0.0))
  figures.reframe(shifted, 6, vec2(-400.0, 0.0))
}

// The same, and again between frames 24 and 25.
fn reframed_twice() -> Recording { figures.reframe(reframed_early(30), 24, vec2(-300.0, 0.0)) }

const exact_twelve = """
  Loop of 12 frames: 10 to 21

  Rank    Frames  Length  Mismatch  Pose  Velocity  Movement  Filled
     1  10 to 21      12      0.0%  0.0%      0.0%     23.0%       0

  No points were filled in

  """

test "a reframe three frames before an exact cycle isn't held against it" with scenarios {
  with_arm(reframed_early(28), () => expect_report("--first 10 --last 21", exact_twelve))
}

test "a reframe three frames after an exact cycle isn't held against it" with scenarios {
  with_arm(figures.reframe(even_swing(34, period: 16.0, speed: 4.0), 28, vec2(-300.0, 0.0)), () => {
    expect_report(
      "--first 10 --last 25 --shot shot",
      """
        Loop of 16 frames: 10 to 25
        Shot of 48 frames, traveling x 64.000, y 0.000 in each cycle

        Rank    Frames  Length  Mismatch  Pose  Velocity  Movement  Filled
           1  10 to 25      16      0.0%  0.0%      0.0%     24.6%       0

        No points were filled in

        """,
    )
  })
}

test "a hand that's lost three frames before an exact cycle isn't held against it" with scenarios {
  with_arm(
    misplace(even_swing(32, period: 16.0, speed: 4.0), 4, 2, Point.zero(), lasting: 2),
    () => {
      expect_report(
        "--first 10 --last 25",
        """
          Loop of 16 frames: 10 to 25

          Rank    Frames  Length  Mismatch  Pose  Velocity  Movement  Filled
             1  10 to 25      16      0.0%  0.0%      0.0%     24.6%       0

          No points were filled in

          """,
      )
    },
  )
}

test "a hand that's lost three frames after an exact cycle isn't held against it" with scenarios {
  with_arm(
    misplace(even_swing(39, period: 16.0, speed: 4.0), 31, 2, Point.zero(), lasting: 3),
    () => {
      expect_report(
        "--first 13 --last 28",
        """
          Loop of 16 frames: 13 to 28

          Rank    Frames  Length  Mismatch  Pose  Velocity  Movement  Filled
             1  13 to 28      16      0.0%  0.0%      0.0%     23.2%       0

          No points were filled in

          """,
      )
    },
  )
}

test "the search finds the one exact cycle between two reframes" with scenarios {
  with_arm(reframed_twice(), () => expect_report("--min 10 --max 12 --runners-up 0", exact_twelve))
}

test "a cut that's a frame nearer to a reframe is refused" with scenarios {
  expect_refusal(reframed_early(28), "--first 9 --last 20", named_beside_jump("shoulder", 6))
}

test "a poor repeat that's clear of two reframes still says so" with scenarios {
  with_arm(reframed_twice(), () => {
    expect_report(
      "--first 11 --last 21",
      """
        Loop of 11 frames: 11 to 21
        This stretch repeats poorly, so the repair changes the motion a lot.

        Rank    Frames  Length  Mismatch   Pose  Velocity  Movement  Filled
           1  11 to 21      11    221.7%  13.0%     10.8%     20.4%       0

        No points were filled in

        """,
    )
  })
}

test "the horse's best cut has the same report, with a mistake three frames from it"
    with scenarios {
  (figure, clean) = horse.perform(1)
  nose = figure.joints.find("nose") else panic("the horse has a nose")
  trace = each(
    figures.reframe(clean, 187, vec2(-400.0, 0.0)),
    misplace(clean, 220, nose, Point.zero(), lasting: 2),
  )
  with_figure(horse.bones_csv(), trace.to_csv(figure), () => {
    write_file("clean", clean.to_csv(figure))
    options = "bones -o svg --first 191 --last 217 --shot shot"
    expected = run_command("find clean {options}")
    expect expected.stdout.contains("191 to 217      27     32.8%  1.6%      0.4%      6.9%")
    expect run_command("find trace {options}") == expected
  })
}
