import vectors { vec2 }
import ./figures { arm, hide_hand, motion_of, record, reframe }
import ./recording { Recording }

// An arm that's 100 long, and slides 10 to the right in each frame.
fn sliding() -> Recording {
  record(30, frame => arm(vec2(10.0 * F64(frame), 0.0), 0.0, 0.0))
}

// The jump in the cut of the frames from 10 to 19.
fn jump_in(trace: Recording) -> Jump? {
  motion = motion_of(trace)
  Steps(motion, trace.tracks.size).earliest_jump(motion, Cut { start: 10, length: 10 })
}

test "a reframe is a jump in any of the cut's steps, if it's over a quarter of the figure's size" {
  step = each(11..20)
  expect jump_in(reframe(sliding(), step, vec2(25.01, 0.0))) == Jump { step }
  expect jump_in(reframe(sliding(), step, vec2(25.0, 0.0))) is none
}

test "two like steps in a cut aren't jumps, but one that's far longer than the other is" {
  once = reframe(sliding(), 12, vec2(200.0, 0.0))
  expect jump_in(reframe(once, 17, vec2(220.0, 0.0))) is none
  expect jump_in(reframe(once, 17, vec2(230.0, 0.0))) == Jump { step: 17 }
}

test "inside a cut, every joint that's traced in both frames has to jump" {
  var trace = reframe(sliding(), 15, vec2(200.0, 0.0))
  expect jump_in(hide_hand(trace, frame => frame is 13..=16)) == Jump { step: 15 }

  joint = each(0..3)
  trace.tracks[joint] = sliding().tracks[joint]
  expect jump_in(trace) is none
}

test "a step in which no joint is traced in both frames isn't a reframe" {
  var trace = reframe(sliding(), 15, vec2(900.0, 0.0))
  for edit track in trace.tracks {
    for frame in 14..16 { track[frame] = none }
  }

  expect jump_in(trace) is none
}

test "a slip of every joint isn't a jump, even in the cut's first or last frame" {
  var trace = sliding()
  frame = each(10..20)
  for edit track in trace.tracks { track[frame] = vec2(0.0, -900.0) }
  expect jump_in(trace) is none
}
