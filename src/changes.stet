// Checks for a slip by only the frames that are compared at a cut's two ends. What lies beyond them
// has no say here, so a mistake there can't pass for a slip, or hide one.
import ./gaps
import ./pose { Pose }

// A frame that's out of line. Its `step` counts from the cut's start, or equally from its end, and
// `stray` is what it adds to the change between those two.
pub data Slip { step: Int, stray: Pose }

pub type Changes {
  first: Int,
  // How far each joint goes in one cycle, from each step, starting at `first`.
  offsets: List<Pose>,
  wobble: F64,  // The most that this differs from one step to the next, and a little more.
}

// A poor repeat varies least where it's furthest out, so the wobble has this share of that too.
const apart_share = 0.2

// Jitter and held poses seldom put a frame further off its curve than this share of the wobble.
const ordinary_stray = 0.8

// A slip of under this share of the wobble hides too little to matter.
const slight_stray = 0.35

// Whether a distance is ordinary for any cut whose poses are this far `apart`, which is quick to
// tell.
pub fn is_always_ordinary(distance: F64, apart: F64) -> Bool {
  distance <= ordinary_stray * apart_share * apart
}

pub fn Changes.new(first: Int, take offsets: List<Pose>, apart: F64) -> Changes {
  var longest = 0.0
  for at in 1..offsets.size {
    longest = max(longest, pose.distance(offsets[at - 1], offsets[at]))
  }

  Changes { first, offsets, wobble: longest + apart_share * apart }
}

fn Changes.steps(self) -> List<Int> { List.filled_by(@offsets.size, at => @first + at) }

fn Changes.at(self, step: Int) -> Pose { @offsets[step - @first] }

// Whether a frame may stand out by this much with nothing wrong.
pub fn Changes.is_ordinary(self, distance: F64) -> Bool { distance <= ordinary_stray * @wobble }

// Whether taking the slip away leaves its frame near the next one in, as it would for a real one.
pub fn Changes.bear_out(self, slip: Slip) -> Bool {
  Slip { step, stray } = slip
  if not @steps().has(step) { return false }
  inner = if step < 0 { step + 1 } else { step - 1 }
  pose.distance(pose.difference(stray, @at(step)), @at(inner)) <= @wobble
}

// How far a step is from where the others would put it, and how far out they may be about that.
data Estimate { slip: Slip, size: F64, doubt: F64 }

// A curve through more of the others follows smooth motion better, but magnifies jitter. So they're
// added, nearest first, while each moves the curve clearly less. The next one's move is the doubt.
fn Changes.estimate(self, step: Int) -> Estimate {
  others = @steps().filter(other => other != step).sorted_by(other => (other - step).abs())
  var curve = copy @at(others[0]), next = copy curve, doubt = F64.infinity()
  for count in 2..=others.size {
    wider = List.filled_by(curve.size, joint => {
      gaps.interpolate(others[..count], step, other => @at(other)[joint])
    })

    moved = pose.distance(next, wider)
    if moved >= 0.9 * doubt { break }
    curve = replace(edit next, wider)
    doubt = moved
  }

  stray = pose.difference(curve, @at(step))
  Estimate { slip: Slip { step, stray }, size: pose.size(stray), doubt }
}

// The step that's most surely out of line with the others, by as much as is beyond doubt.
pub fn Changes.clearest_slip(self) -> Slip? {
  clear = @steps()
    .map(step => @estimate(step))
    .filter(found => found.size > found.doubt + slight_stray * @wobble)
  Estimate { slip, size, doubt } = try clear.min_by(found => found.doubt / found.size)
  Slip { ..slip, stray: slip.stray.map(offset => offset * (1.0 - doubt / size)) }
}
