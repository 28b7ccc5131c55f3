# Notes

## Rules that must always hold
1. My loop is made from a whole number of frames within the range that I asked for, or from exactly
   the frames that I named. It has exactly the frames that I asked for with `--frames`, or else as
   many as its cut.
2. The loop plays through its seam like any other step. No cut that I'm offered, or that I name,
   gives a loop that shows its first pose twice, or has a jump as README.md defines it.
3. I'm never offered a stretch where the figure hardly moves, or whose only movement is slips or
   bones changing length. Filling gaps never makes a rigid figure count as moving.
4. I'm never offered a stretch that touches an overlong tracking gap.
5. I'm told of every point that was filled in, and filling never changes a point that I traced.
6. No bone stretches or shrinks in the repaired loop, retimed or not, or in the shot.
7. Unless I name the cut, no stretch that I could have had repeats better than the one that's ranked
   first.
8. A slip never makes a stretch look noticeably more repeatable than it is.
9. I'm told of every frame of my cut in which a bone was far from its length, and of no others.
10. Every cycle of a shot is the one before, moved by the reported travel, and each join plays like
    any other step.
11. Naming a cut that the search lists gives the same loop and shot as picking it.
12. A lasting mistake that's three good frames clear of a cut never makes it look far worse than it
    is. The exception is that the figure has one size, the whole trace's median. So joints that are
    misplaced for half of the trace change every cut's Pose, Velocity and Movement, though not its
    Mismatch, and can get it refused as too still or as having no size.

## Other rules that a user would notice
### The trace and its gaps
- A point with only one coordinate counts as missing. Coordinates beyond ±1e100 are refused.
- A trace's other columns are ignored, but an `_x` column for a joint with no bones is refused.
- A gap is filled along a curve through its two ends and one more traced point on each side, which
  is at least a quarter of the gap's length away. One at the very start or end of a trace is never
  filled, however short.
- Frame numbers may be negative. The lists of filled points and gaps cover the whole trace, even for
  a named cut.
- The figure's size is the longer side of the box around it, in the median frame, without slips.

### Choosing a cut
- Any cut needs the frame before it and the frame after it. A named cut exits with 2 if the trace
  has no row for one of those.
- Ties go to the shorter cut, and then the earlier one. Two cycles beat one if they match better.
- No two listed cuts share more than half of the longer one's frames.
- The warning for a poor repeat leaves the exit code at 0.
- If jumps leave the search nothing, it gives one of them. If they rule out only some of the cuts
  that move, and the rest would show their first pose twice, it gives both reasons. If every seam is
  in a pause, and no stretch passes `--min-movement` by more than its jitter, the reason is too
  little movement.

### Movement
- A stretch has to exceed `--min-movement` as it was traced, which is the Movement that's listed,
  and with each bone held at its length in the loop. It has to do both again with its filled points
  carried along with the traced ones. So it can be refused though its Movement is over the minimum.
- Where a bone is under half its length, its turns count for less. One that shrinks to nothing and
  comes out the other way has turned round, which is movement.
- A steady one-way change of pose, such as a slow sag, isn't movement, but a sudden one is. So is
  jitter of more than about 2% of the figure's size.

### Slips
- A slip is also left out of movement if it's in a trace's second or last but one frame, or beside a
  short gap. The gap's points are still filled from the slip in the loop.
- Two slips of one joint with only a gap between them may count as movement. So may a wrong point
  beside an unfilled gap or an end of the trace, if a short gap is filled from it.
- A slip of two or three times the jitter, or no bigger than the motion's own turns, counts as real
  motion. In a smooth cycle of 12 frames or more, it changes Movement, or lowers Mismatch, by under
  a tenth. It can do more in a quick swing, in a cut whose mismatch is mostly jitter, or near an
  unfilled gap, an end of the trace or a lasting mistake.
- A frame in which the whole figure is moved, with its shape unchanged, is travel and not a slip,
  unless it's beside a gap. So it can count as a jump.
- A slip within three frames of either end of a cut counts against it, even one that hides the
  difference between the ends. One that's just outside the cut is left out of the repair if it's
  bigger than a step.

### Jumps and lasting mistakes
- A step inside a cut is a reframe only if some joint is traced in both of its frames, and filled
  points have no say there. A slip beside it doesn't hide it, so long as most joints are right.
- Outside a cut, a filled point can jump like any other, and steps beyond an unfilled gap or an end
  of the trace don't count.
- A named cut's refusal gives the two frames of its earliest jump. For a step outside the cut, it
  names one joint that jumps there.
- A lasting mistake is a reframe, or any joints being out of place for two frames or more. A cycle
  that repeats exactly has a Mismatch of 0.0% if it's three good frames clear of one. A point that's
  filled in from the mistake carries it nearer, and counts against the cut.
- Real motion that changes suddenly, three frames clear of a cut, is passed over like a lasting
  mistake.

### The doubled pose
- A loop is judged once it's repaired and smoothed, in the cut's own frames, so `--smooth` can
  change the list. Its steps are changes of shape. It's only refused if its seam is too slow both
  with and without its slips.
- The search also puts no seam where the traced figure all but stops, by the same twelfth. That step
  has to stand clear of the jitter, so a shaky trace keeps its seam out of its slowest moments.
  Drift and a filled point at one end aren't steps. A named cut isn't held to this.
- A quickened loop shows its first pose twice if its last frame all but repeats its first. A pose
  that's held anywhere else, even in the first two frames, is let through.

### The repair
- Travel is the straight-line drift of the joints' average position over the cut. Bounce is kept.
  Both loops are centered on the origin, and feet aren't pinned to the ground.
- A bone's length is its median in the cut, without slips and filled points. A figure that travels
  so far that its bones are lost in rounding won't keep them.
- A difference in pose is spread over the whole cycle, and one in velocity over up to 8 frames on
  each side of the seam. A bone that turns right round in the cycle keeps turning. One that's under
  half its length at the seam has less of its difference spread, since its angle is mostly jitter.
- The repaired figure stays where most of its joints were traced, so a misplaced one moves only
  itself and the limb beyond it. A slip of most of the joints is followed, up to the figure's size.

### Retiming and shots
- Between two frames of a retimed loop, each bone turns the shorter way round, and the figure hangs
  from the joint that moves most evenly. So a joint that's still in the loop stays still. Beside a
  sudden start or stop, the curve can swing a little past the pose.
- A quickened loop's movement is how far the joints are from their average places in its own frames.
  It has to pass, and so does its seam, both as it's saved and with its slips mended.
- With `--frames`, even of the cut's own length, the report says so, and `--csv` and the picture
  number the frames from 1. The table and the lists are still the cut's, and in the picture the raw
  cut takes as long as the loop.
- Each step of a shot gets an even share of the travel. `--level` keeps the bounce and the first
  row.
- Only the report rounds a shot's travel. A shot of one frame is reported as "1 frame". Three cycles
  may come to over 100,000 frames, since that limit is only on `--shot-frames`.

### The report, the picture and the files
- A bone is far from its length in a frame if, as traced or filled, it's under half or over twice
  its length, and differs from it by over 2% of the figure's size. It's named by its line's two
  joints, without quotes or spaces around them.
- A step or a bone's length that's within rounding of its limit counts as on it.
- The picture heads a named cut's table "The named cut", since it needn't be the best.
- A raw point that's further from the repaired loop than the figure's size doesn't shrink the
  picture. If it's out of view, it's drawn at the panel's edge.
- The ground marks move a step with each frame, and also up or down unless the shot is level.
- `find` replaces its outputs, and writes nothing if it exits with 1 or 2. If `sample` fails, it
  removes what it made, or says that it couldn't.
