// Finds jumps, which are steps far longer than a cut's others. Two kinds rule out a cut: a reframe,
// in which the whole figure jumps inside it, and a jump of any joint just outside it.
import ./motion { Cut, Motion }

// A jump is longer than the other steps by over this share of the figure's size. The little extra
// keeps float noise from taking a step that's just on the limit past it.
const jump_share = 0.25 + 1e-9

// This many frames on each side of a cut steer its seam.
const steps_outside = 3

// How far each joint of the placed poses moves on entering each frame. A step goes by the frame
// that it enters, and has no length if either of its frames has no pose.
pub type Steps { lengths: List<List<F64>>, margin: F64 }

pub fn Steps.new(motion: Motion, joint_count: Size) -> Steps {
  var lengths = List.filled(joint_count, List.filled(motion.poses.size, 0.0))
  for frame in 1..motion.poses.size {
    (some(from), some(to)) = (motion.placed[frame - 1], motion.placed[frame]) else continue
    for joint, edit track in lengths { track[frame] = (to[joint] - from[joint]).length() }
  }

  Steps { lengths, margin: jump_share * motion.figure_size() }
}

// The joint moves further in this step than in any other between the cut's own frames, by over the
// margin.
spec fn Steps.is_jump(self, cut: Cut, step: Int, joint: Int) -> Bool {
  0 <= joint < @lengths.size
    and 0 <= step < @lengths[joint].size
    and every other, length in @lengths[joint] {
      if cut.start < other < cut.start + cut.length and other != step {
        length < @lengths[joint][step] - @margin
      }
    }
}

// The step is between two of the cut's frames, some joint is traced in both, and all of those jump.
spec fn Steps.is_reframe(self, motion: Motion, cut: Cut, step: Int) -> Bool {
  cut.start < step < cut.start + cut.length
    and (any joint in 0..@lengths.size { not motion.is_filled_in_step(step, joint) })
    and every joint in 0..@lengths.size {
      motion.is_filled_in_step(step, joint) or @is_jump(cut, step, joint)
    }
}

// One of the three steps that lead to the cut's first frame, or of the three that follow its last.
spec fn is_beside(cut: Cut, step: Int) -> Bool {
  0 <= cut.start - step < 3 or 0 <= step - (cut.start + cut.length) < 3
}

spec fn Steps.is_clear(self, motion: Motion, cut: Cut, step: Int) -> Bool {
  not @is_reframe(motion, cut, step) and every joint in 0..@lengths.size {
    not (is_beside(cut, step) and @is_jump(cut, step, joint))
  }
}

// The later steps come first, so that a long rest at the cut's start isn't gone through many times.
fn Steps.jumps(self, cut: Cut, step: Int, joint: Int) -> Bool {
  claim result == @is_jump(cut, step, joint)

  track = @lengths[joint]
  limit = track[step] - @margin
  (first, end) = (cut.start + 1, cut.end())
  track[(step + 1).clamp(first, end)..end].all(other => other < limit)
    and track[first..step.clamp(first, end)].all(other => other < limit)
}

// A filled point spreads a reframe over its gap, so only the joints that were traced count.
fn Steps.reframes(self, motion: Motion, cut: Cut, step: Int) -> Bool {
  claim if cut.start < step < cut.start + cut.length { result == @is_reframe(motion, cut, step) }

  var is_any_traced = false
  for joint in 0..@lengths.size {
    if motion.is_filled_in_step(step, joint) { continue }
    if not @jumps(cut, step, joint) { return false }
    is_any_traced = true
  }

  is_any_traced
}

// The step into the frame `step`, which rules out a cut. If it's outside the cut, `joint` is one
// that jumps there. Inside, they all do.
pub data Jump { step: Int, joint: Int? = none }

pub fn Steps.earliest_jump(self, motion: Motion, cut: Cut) -> Jump? {
  require cut.length > 0
  claim if result is some(Jump { step, joint }) {
    if joint is some(named) {
      is_beside(cut, step) and @is_jump(cut, step, named)
    } else {
      @is_reframe(motion, cut, step)
    }
  }

  // There's no jump before that one, or none at all.
  claim every step in 1..motion.poses.size {
    @is_clear(motion, cut, step) or result is some(found) and found.step <= step
  }

  for step in max(cut.start + 1 - steps_outside, 1)..min(
    cut.end() + steps_outside,
    motion.poses.size,
  ) {
    invariant every earlier in 1..step { @is_clear(motion, cut, earlier) }

    if cut.has(step - 1) and cut.has(step) {
      if @reframes(motion, cut, step) { return Jump { step } }
    } else {
      for joint in 0..@lengths.size {
        if @jumps(cut, step, joint) { return Jump { step, joint } }
      }
    }
  }

  none
}
