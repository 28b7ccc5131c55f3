// Tries every cut that's allowed, and ranks them by how nearly they repeat.
import parallel
import ./doubling
import ./jumps { Jump, Steps }
import ./mismatch { Mismatch }
import ./motion { Cut, Motion }
import ./movement { Movement }
import ./skeleton { Skeleton }

// Two frames would only flicker, which can't be told from jitter.
pub type Length = Int where 3 <= it, "must be at least 3 frames"

// The cuts to try: all those of some lengths, or just the one that the animator named. That one is
// measured and judged like any other, except where `is_named` is asked.
pub type Scope = lengths(shortest: Length, longest: Length) | named(Cut)

pub fn Scope.is_named(self) -> Bool { self is :named(_) }

pub spec fn Scope.has(self, cut: Cut) -> Bool {
  match self {
    :lengths(shortest, longest) => shortest <= cut.length <= longest
    :named(only) => cut == only
  }
}

// A cut has to move by more than `stillness`, which is in the trace's units. Its loop is judged
// after this many passes of `smoothing`.
pub data Limits { scope: Scope, stillness: F64, smoothing: Int }

// The motion that's searched, and what's worked out from it once for all of its cuts.
pub data Subject { figure: Skeleton, motion: Motion, movement: Movement, steps: Steps }

pub fn Subject.new(figure: Skeleton, take motion: Motion) -> Subject {
  movement = Movement(figure, motion)
  steps = Steps(motion, figure.joints.size)
  Subject { figure, motion, movement, steps }
}

pub fn Subject.earliest_jump(self, cut: Cut) -> Jump? { @steps.earliest_jump(@motion, cut) }

pub data Candidate { cut: Cut, movement: F64, score: F64 }

// A difference in velocity counts for as much as the distance that it makes in this many frames.
const velocity_frames = 4.0

// The shortlist takes this many neighboring cuts at a time.
const batch_size = 32

// The mismatch as a share of the movement, so lower is better. An absolute mismatch would favor
// stretches that barely move. It's rounded so that equally good cuts tie, despite float noise.
fn score_of(motion: Motion, cut: Cut, movement: F64) -> F64 {
  mismatch = Mismatch.of(motion, cut)
  (mismatch.pose.hypot(velocity_frames * mismatch.velocity) / movement).round_to(6)
}

// The search keeps away from a seam that only may be in a pause, as in a shaky rest. Whoever names
// a cut has chosen its seam.
fn may_have_seam(motion: Motion, limits: Limits, cut: Cut, movement: F64) -> Bool {
  limits.scope.is_named() or doubling.trace_moves_at_seam(motion, cut, movement)
}

pub fn moves_enough(subject: Subject, limits: Limits, cut: Cut) -> Bool {
  subject.movement.exceeds(cut, limits.stillness)
}

// A stretch that only passes the minimum by its jitter may have no real step to put a seam in, and
// then it's too little movement that rules it out.
pub fn really_moves(subject: Subject, limits: Limits, cut: Cut) -> Bool {
  has_seam = may_have_seam(subject.motion, limits, cut, subject.movement.listed(cut))
  doubt = if has_seam { 0.0 } else { subject.motion.jitter(cut) }
  subject.movement.exceeds(cut, limits.stillness + doubt)
}

// The checks that take too long to make on every cut.
fn makes_good_loop(subject: Subject, limits: Limits, cut: Cut) -> Bool {
  subject.earliest_jump(cut) is none
    and moves_enough(subject, limits, cut)
    and not doubling.is_doubled(subject.figure, subject.motion, cut, limits.smoothing)
}

pub spec fn fits(motion: Motion, limits: Limits, cut: Cut) -> Bool {
  limits.scope.has(cut) and motion.is_tracked(cut)
}

pub spec fn is_allowed(subject: Subject, limits: Limits, cut: Cut) -> Bool {
  fits(subject.motion, limits, cut)
    and subject.movement.mended.steadied.movement(cut) > limits.stillness
    and subject.movement.mended.held.movement(cut) > limits.stillness
    and subject.movement.carried.steadied.movement(cut) > limits.stillness
    and subject.movement.carried.held.movement(cut) > limits.stillness
    and (limits.scope is :named(_)
      or doubling.trace_moves_at_seam(subject.motion, cut, true_movement(subject, cut)))
    and subject.earliest_jump(cut) is none
    and not doubling.is_doubled(subject.figure, subject.motion, cut, limits.smoothing)
}

spec fn true_movement(subject: Subject, cut: Cut) -> F64 {
  subject.movement.mended.steadied.movement(cut)
}

pub spec fn true_score(subject: Subject, cut: Cut) -> F64 {
  score_of(subject.motion, cut, true_movement(subject, cut))
}

// Whether the cut is allowed, and the figures that are listed for it are its own.
pub spec fn is_sound(subject: Subject, limits: Limits, found: Candidate) -> Bool {
  is_allowed(subject, limits, found.cut)
    and identical(found.movement, true_movement(subject, found.cut))
    and identical(found.score, true_score(subject, found.cut))
}

// Whether no cut is listed above a better one, or shares most of its frames with another.
pub spec fn is_in_order(ranked: [Candidate]) -> Bool {
  every later in 0..ranked.size {
    every earlier in 0..later {
      not (ranked[later].score < ranked[earlier].score)
        and not are_alike(ranked[later].cut, ranked[earlier].cut)
    }
  }
}

// Every cut that's within the limits and is tracked.
pub fn tracked_cuts(motion: Motion, limits: Limits) -> List<Cut> {
  claim every cut: Cut { result.has(cut) == fits(motion, limits, cut) }

  match limits.scope {
    :lengths(shortest, longest) => tracked_cuts_between(motion, shortest, longest)
    :named(only) => if motion.is_tracked(only) { [only] } else { [] }
  }
}

// These come shortest first and then earliest first, which is the order that settles ties.
fn tracked_cuts_between(motion: Motion, shortest: Length, longest: Length) -> List<Cut> {
  claim every cut: Cut {
    result.has(cut) == (shortest <= cut.length <= longest and motion.is_tracked(cut))
  }

  var cuts = List<Cut>()
  for length in shortest..min(longest, motion.poses.size) + 1 {
    for start in 0..motion.poses.size {
      invariant every cut: Cut {
        cuts.has(cut)
          == (motion.is_tracked(cut)
            and shortest <= cut.length
            and (cut.length < length or cut.length == length and cut.start < start))
      }

      cut = Cut { start, length }
      if motion.is_tracked(cut) { cuts.push(cut) }
    }
  }

  cuts
}

// The tracked cuts, less most of those that are too still. Holding the bones takes longer than all
// the other measures together, and still cuts come in long runs. So a batch is only gone through if
// its first cut is still, and `rank` checks the few that it lists.
pub fn shortlist(subject: Subject, limits: Limits) -> List<Cut> {
  claim every cut in result { fits(subject.motion, limits, cut) }
  claim every cut: Cut {
    if is_allowed(subject, limits, cut) { result.has(cut) }
  }

  cuts = tracked_cuts(subject.motion, limits)
  is_lively = parallel.filled_by(cuts.size.ceil_div(batch_size), batch => {
    moves_enough(subject, limits, cuts[batch * batch_size])
  })

  kept = parallel.filled_by(cuts.size, at => {
    is_lively[at / batch_size] or moves_enough(subject, limits, cuts[at])
  })

  var listed = List<Cut>()
  for at, cut in cuts {
    invariant every earlier in 0..at { not kept[earlier] or listed.has(cuts[earlier]) }

    if kept[at] { listed.push(cut) }
  }

  listed
}

// Scores the cut, unless it's ruled out as it was traced.
fn assess(subject: Subject, limits: Limits, cut: Cut) -> Candidate? {
  movement = subject.movement.listed(cut)
  if movement > limits.stillness and may_have_seam(subject.motion, limits, cut, movement) {
    Candidate { cut, movement, score: score_of(subject.motion, cut, movement) }
  } else {
    none
  }
}

// Whether two cuts share more than half of the longer one's frames. Without this, the runners-up
// would all be the winner, moved by a frame or two.
pub fn are_alike(one: Cut, other: Cut) -> Bool {
  shared_frames = min(one.end(), other.end()) - max(one.start, other.start)
  2 * shared_frames > max(one.length, other.length)
}

// Returns the best of the cuts and then up to `runners_up` more, in order. No two of them are
// alike.
pub fn rank(subject: Subject, limits: Limits, cuts: [Cut], runners_up: Int) -> List<Candidate> {
  proved require every cut in cuts { fits(subject.motion, limits, cut) }
  claim every found in result { is_sound(subject, limits, found) }
  claim is_in_order(result) and result.size <= max(runners_up, 0) + 1
  claim if cuts.is_empty() { result.is_empty() }
  claim every cut in cuts {
    if is_allowed(subject, limits, cut) {
      result.size > 0 and not (true_score(subject, cut) < true_score(subject, result[0].cut))
    }
  }

  var pool = cuts.filter_map(cut => assess(subject, limits, cut))
  pool.sort_by(found => found.score)

  var ranked = List<Candidate>()
  for at, found in pool {
    invariant every listed in ranked {
      every later in at..pool.size { not (pool[later].score < listed.score) }
    }

    invariant every earlier in 0..at {
      if makes_good_loop(subject, limits, pool[earlier].cut) {
        ranked.size > 0 and not (pool[earlier].score < ranked[0].score)
      }
    }

    if ranked.size > max(runners_up, 0) { break }
    if ranked.any(listed => are_alike(found.cut, listed.cut)) { continue }
    if makes_good_loop(subject, limits, found.cut) { ranked.push(found) }
  }

  ranked
}
