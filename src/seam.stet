// Makes one changing number, such as a bone's angle, come back to where it began.

// The number in each frame of the loop, and in `margin` more frames before it and after it.
pub data Series { values: List<F64>, margin: Size } where margin >= 1, values.size > 2 * margin

fn Series.length(self) -> Int { @values.size - 2 * @margin }

fn Series.at(self, frame: Int) -> F64 { @values[@margin + frame] }

// A difference in velocity is eased out over this many frames on each side of the seam. Over the
// whole cycle, it would build up into a large change of pose in the middle of a long loop.
const easing_frames = 8.0

// How much the number has changed, one cycle after this frame.
fn Series.mismatch(self, frame: Int) -> F64 { @at(frame + @length()) - @at(frame) }

pub fn Series.drift(self) -> F64 { (@mismatch(-1) + @mismatch(0)) / 2.0 }

// How much faster the number is rising at the loop's end than at its start. This uses the whole
// margin, since "correcting" a difference that was only jitter would put a real kink in the seam.
fn Series.velocity_mismatch(self) -> F64 {
  var total = 0.0
  for offset in 0..@margin { total += @mismatch(offset) - @mismatch(-1 - offset) }
  total / F64(@margin * @margin)
}

// How much of the drift has built up by this frame. It goes from -1/2 to 1/2, so that neither end
// of the loop takes more than half of the correction.
pub fn drift_share(frame: Int, length: Int) -> F64 { (F64(frame) + 0.5) / F64(length) - 0.5 }

// Leaves the seam with a slope of 1, and has settled back to 0 after `width` frames.
fn nudge(from_seam: F64, width: F64) -> F64 {
  if from_seam < width { from_seam * (1.0 - from_seam / width).powi(2) } else { 0.0 }
}

// Returns the loop's frames, with the drift spread evenly over them, and the velocities at the two
// ends brought to meet. The step across the seam becomes the average of the recorded steps into the
// first frame and out of the last, less its share of the drift.
pub fn Series.close(self) -> List<F64> {
  length = @length()
  width = min(easing_frames, F64(length) / 2.0)
  List.filled_by(length, frame => {
    from_seam = F64(min(frame, length - 1 - frame)) + 0.5
    @at(frame)
      - @drift() * drift_share(frame, length)
      + @velocity_mismatch() / 2.0 * nudge(from_seam, width)
  })
}

// Takes the jitter out of a closed cycle, with no end to treat differently. A pass removes a
// flicker between frames entirely, but keeps 98% of a swing that lasts 8 frames.
pub fn smooth(cycle: [F64], passes: Int) -> List<F64> {
  var values = copy cycle
  for _ in 0..passes {
    values = List.filled_by(values.size, frame => smoothed_at(values, frame))
  }

  values
}

fn smoothed_at(cycle: [F64], frame: Int) -> F64 {
  var total = 0.0
  for tap, weight in [-1.0, 4.0, 10.0, 4.0, -1.0] {
    total += weight * cycle[(frame + tap - 2).floor_mod(cycle.size)]
  }

  total / 16.0
}
