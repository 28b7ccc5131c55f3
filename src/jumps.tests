import vectors { vec2 }
import ./figures { arm, hide_hand, misplace, motion_of, record, reframe }
import ./recording { Recording }

// An arm that's 100 long, and slides 10 to the right in each frame.
fn sliding() -> Recording {
  record(30, frame => arm(vec2(10.0 * F64(frame), 0.0), 0.0, 0.0))
}

// The jump in the cut of the frames from 10 to 19.
fn jump_in(trace: Recording) -> Jump? {
  motion = motion_of(trace)
  Steps(motion, trace.tracks.size).earliest_jump(motion, Cut { start: 10, length: 10 })
}

test "a reframe is a jump in any of the cut's steps, if it's over a quarter of the figure's size" {
  step = each(11..20)
  expect jump_in(reframe(sliding(), step, vec2(25.01, 0.0))) == Jump { step }
  expect jump_in(reframe(sliding(), step, vec2(25.0, 0.0))) is none
}

test "two like steps in a cut aren't jumps, but one that's far longer than the other is" {
  once = reframe(sliding(), 12, vec2(200.0, 0.0))
  expect jump_in(reframe(once, 17, vec2(220.0, 0.0))) is none
  expect jump_in(reframe(once, 17, vec2(230.0, 0.0))) == Jump { step: 17 }
}

test "inside a cut, every joint that's traced in both frames has to jump" {
  var trace = reframe(sliding(), 15, vec2(200.0, 0.0))
  expect jump_in(hide_hand(trace, frame => frame is 13..=16)) == Jump { step: 15 }

  joint = each(0..3)
  trace.tracks[joint] = sliding().tracks[joint]
  expect jump_in(trace) is none
}

test "a step in which no joint is traced in both frames isn't a reframe" {
  var trace = reframe(sliding(), 15, vec2(900.0, 0.0))
  for edit track in trace.tracks {
    for frame in 14..16 { track[frame] = none }
  }

  expect jump_in(trace) is none
}

test "a slip of every joint isn't a jump, in the cut or beside it" {
  var trace = sliding()
  frame = each(5..25)
  for edit track in trace.tracks { track[frame] = vec2(0.0, -900.0) }
  expect jump_in(trace) is none
}

// The arm with its hand further out from this frame on.
fn stretched(first: Int, extra: F64) -> Recording {
  var trace = sliding()
  trace.tracks[2] = reframe(trace, first, vec2(extra, 0.0)).tracks[2]
  trace
}

test "one joint's jump counts in the three steps on each side of a cut, and nowhere else" {
  step = each(4..26)
  is_beside = step is 8..=10 | 20..=22
  expect jump_in(stretched(step, 60.0)) == if is_beside { Jump { step, joint: 2 } } else { none }
}

test "outside a cut too, a jump has to be over a quarter of the figure's size" {
  expect jump_in(stretched(20, 25.0)) is none
  expect jump_in(stretched(20, 25.01)) == Jump { step: 20, joint: 2 }
}

test "the earliest jump is the one that's given" {
  trace = reframe(stretched(21, 900.0), 15, vec2(200.0, 0.0))
  expect jump_in(trace) == Jump { step: 15 }
  expect jump_in(reframe(trace, 9, vec2(0.0, 500.0))) == Jump { step: 9, joint: 0 }
}

test "a jump beyond an unfilled gap doesn't count, but one on the cut's other side does" {
  patchy = hide_hand(reframe(sliding(), 22, vec2(200.0, 0.0)), frame => frame >= 21)
  expect jump_in(patchy) is none
  expect jump_in(reframe(patchy, 8, vec2(200.0, 0.0))) == Jump { step: 8, joint: 0 }
}

test "outside a cut, a point that's filled from a wrong one can jump" {
  patchy = hide_hand(sliding(), frame => frame < 6 or frame is 7..=8)
  expect jump_in(misplace(patchy, 6, 2, vec2(0.0, -900.0))) == Jump { step: 8, joint: 2 }
}
