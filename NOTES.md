# Notes

## Rules that must always hold
1. My loop is made from a whole number of frames within the range that I asked for, or from exactly
   the frames that I named. It has exactly the frames that I asked for with `--frames`, or else as
   many as its cut.
2. The loop plays through its seam like any other step. No cut that I'm offered, or that I name,
   gives a loop that shows its first pose twice, or has a jump as README.md defines it.
3. I'm never offered a stretch where the figure hardly moves, or whose only movement is slips or
   bones changing length. Filling gaps never makes a rigid figure count as moving.
4. I'm never offered a stretch that touches an overlong tracking gap.
5. I'm told of every point that was filled in, and filling never changes a point that I traced.
6. No bone stretches or shrinks in the repaired loop, retimed or not, or in the shot.
7. Unless I name the cut, no stretch that I could have had repeats better than the one that's ranked
   first.
8. A slip never makes a stretch look noticeably more repeatable than it is.
9. I'm told of every frame of my cut in which a bone was far from its length, and of no others.
10. Every cycle of a shot is the one before, moved by the reported travel, and each join plays like
    any other step.
11. Naming a cut that the search lists gives the same loop and shot as picking it.
12. A lasting mistake that's three good frames clear of a cut never makes it look far worse than it
    is. A good frame has every joint traced. The exception is that the figure has one size, the whole
    trace's median. So joints that are misplaced for half of the trace change every cut's Pose,
    Velocity and Movement, though not its Mismatch, and can get it refused as too still or as having
    no size.

## Other rules that a user would notice
### The trace and its gaps
- A point with only one coordinate counts as missing. Coordinates beyond ±1e100 are refused.
- A trace's other columns are ignored, but an `_x` column for a joint with no bones is refused.
- A gap is filled along a curve through its two ends and one more traced point on each side, which
  is at least a quarter of the gap's length away. One at the very start or end of a trace is never
  filled, however short.
- The figure's size is the longer side of the box around it, in the median frame, without slips.

### Choosing a cut
- Any cut needs the frame before it and the frame after it. A named cut exits with 2 if the trace has
  no row for one of those.
- Ties go to the shorter cut, and then the earlier one. Two cycles beat one if they match better.
- No two listed cuts share more than half of the longer one's frames.
- A cut whose Mismatch is over 50% is still repaired, with a warning, and the exit code is 0.
- If jumps leave the search nothing, it gives one of them. If they rule out only some of the cuts
  that move, and the rest would show their first pose twice, it gives both reasons. If every seam is
  in a pause, and no stretch passes `--min-movement` by more than its jitter, the reason is too
  little movement.

### Movement
- Sliding or hopping isn't movement, and nor is a steady one-way change of pose, such as a slow sag.
  A sudden change is, and so is a bone that shrinks to nothing and comes out the other way.
- Jitter of more than about 2% of the figure's size counts as movement, so raise `--min-movement` for
  a very shaky trace.

### Slips and jumps
- A slip is also left out of movement if it's in a trace's second or last but one frame, or beside a
  short gap. The gap's points are still filled from the slip in the loop.
- A slip within three frames of either end of a cut counts against it. One that's just outside the
  cut is left out of the repair if it's bigger than a step.
- Real motion that changes suddenly, three frames clear of a cut, is passed over like a lasting
  mistake. One that's in the cut's own first or last five frames can still raise its Mismatch.
- A filled point has no say in whether a step inside a cut is a reframe, but outside a cut it can
  jump like any other. A slip beside a reframe doesn't hide it, so long as most joints are right.
- If several joints jump in the earliest step, only one is named.
- A step or a bone's length that's within rounding of its limit counts as on it.

### The doubled pose
- The search puts no seam where the traced figure all but stops (under a twelfth of its average
  step). The step has to stand clear of the jitter too, so a shaky trace also keeps its seam out of
  its slowest moments. Drift and a filled point at one end aren't steps.
- A quickened loop shows its first pose twice if its last frame all but repeats its first. A pose
  that's held anywhere else, even in the first two frames, is let through.

### The repair
- Travel is removed and bounce is kept. Both loops are centered on the origin, and feet aren't pinned
  to the ground.
- A difference in pose is spread over the whole cycle, and one in velocity over up to 8 frames on
  each side of the seam. A bone that turns right round in the cycle keeps turning. One that's under
  half its length at the seam has less of its difference spread, since its angle is mostly jitter.
- The repaired figure stays where most of its joints were traced, so a misplaced one moves only
  itself and the limb beyond it. A slip of most of the joints is followed, up to the figure's size.

### Retiming and shots
- Between two frames of a retimed loop, each bone turns the shorter way round, and the figure hangs
  from the joint that moves most evenly. So a joint that's still in the loop stays still. Beside a
  sudden start or stop, the curve can swing a little past the pose.
- A quickened loop's movement is how far the joints are from their average places in its own frames.
  It has to pass, and so does its seam, both as it's saved and with its slips mended.
- `--frames` with the cut's own length changes no pose, but still numbers the frames from 1 and is
  reported. The picture numbers a retimed loop's frames, and rings its joints, as `--csv` does.
- Only the report rounds a shot's travel. A shot of one frame is reported as "1 frame". Three cycles
  may come to over 100,000 frames, since that limit is only on `--shot-frames`.

### The report, the picture and the files
- A bone in the list of those far from their length is named by its line's two joints, without
  quotes or spaces around them.
- The picture heads a named cut's table "The named cut", since it needn't be the best.
- A raw point that's further from the repaired loop than the figure's size doesn't shrink the
  picture. If it's out of view, it's drawn at the panel's edge.
- The ground marks move a step with each frame, and also up or down unless the shot is level.
- `find` replaces its outputs, and writes nothing if it exits with 1 or 2. If `sample` fails, it
  removes what it made, or says that it couldn't.
