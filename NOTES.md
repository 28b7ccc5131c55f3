# Notes

## Open questions about the spec
- Should the figure's size be measured near each cut? It's the whole trace's median, so joints that
  are misplaced for half of the trace change every cut's Pose, Velocity and Movement, though not its
  Mismatch, and can get it refused as too still or as having no size. That's an exception to rule
  15. It stays for now, since a size for each cut would change the horse's report and the loops.

## Rules that must always hold
1. My loop has exactly the frames that I asked for with `--frames`. Its cut has a whole number of
   frames within the range that I asked for, or is the one that I named, and without `--frames` the
   loop is as long as its cut.
2. The loop plays through its seam like any other step. No cut that I'm offered, or that I name,
   gives a loop that shows its first pose twice, or has a jump as README.md defines it.
3. I'm never offered a stretch where the figure hardly moves, or whose only movement is slips.
4. I'm never offered a stretch that touches an overlong tracking gap.
5. I'm told of every point that was filled in, and filling never changes a point that I traced.
6. No bone stretches or shrinks in the repaired loop, retimed or not, or in the shot.
7. Unless I name the cut, no stretch that I could have had repeats better than the one that's ranked
   first.
8. A slip never makes a stretch look noticeably more repeatable than it is.
9. I'm never offered a stretch whose only movement is bones changing length.
10. I'm told of every frame of my cut in which a bone was far from its length, and of no others.
11. Every cycle of a shot is the one before, moved by the reported travel, and each join plays like
    any other step.
12. When I name a cut, any loop that I get is made from exactly those frames.
13. Naming a cut that the search lists gives the same loop and shot as picking it.
14. Filling gaps never makes a rigid figure count as moving.
15. A lasting mistake that's three good frames clear of a cut never makes it look far worse than it
    is.

## Other rules that a user would notice
- A cut also needs the frame before it and the frame after it, to measure its velocities. So a trace
  has to be two frames longer than its loop, and the shortest loop is 3 frames.
- A named cut exits with 2 if the trace has no row for one of those two frames, and with 1 if the
  row is there but is in an unfilled gap. The frames around it steer its seam, as for any cut.
- A gap at the very start or end of a trace is never filled, however short, and no cut touches it.
- A gap is filled along a curve through its two ends and one more traced point on each side, which
  is at least a quarter of the gap's length away.
- A point with only one coordinate counts as missing. Coordinates beyond ±1e100 are refused.
- A trace's other columns are ignored, but an `_x` column for a joint with no bones is refused.
- Travel is the straight-line drift of the joints' average position over the cut. Bounce is kept.
  Both loops are centered on the origin, and feet aren't pinned to the ground.
- A rigid figure that only slides or hops isn't moving, since that's all travel.
- A bone that shrinks to nothing and comes out the other way has turned round, so that's movement.
- The figure's size is the longer side of the box around it, in the median frame, without slips.
- A slip is also left out of movement if it's in a trace's second or last but one frame, or beside a
  short gap. The gap's points are still filled from the slip in the loop.
- A slip within three frames of either end of a cut counts against it. One that's just outside the
  cut, and bigger than a step, is left out of the repair, so that it doesn't make the seam jump.
- Real motion that changes suddenly, three frames clear of a cut, is passed over like a lasting
  mistake. One that's in the cut's own first or last five frames can still raise its Mismatch.
- The repaired figure stays where most of its joints were traced, so a misplaced one moves only
  itself and the limb beyond it. A slip of most of the joints is followed, up to the figure's size.
- A steady one-way change of pose, such as a slow sag, doesn't count as movement, but a sudden one
  does. So does jitter of more than about 2% of the figure's size, so raise `--min-movement` for a
  very shaky trace.
- The search puts no seam where the figure all but stops (under a twelfth of its average step), since
  the first pose would show twice. The step has to stand clear of the jitter too, so a shaky trace
  also keeps its seam out of its slowest moments. Drift and a filled point at one end aren't steps.
- A cut's repaired seam is judged with the `--smooth` that's given, so that can change the list. It's
  judged in the cut's own frames, before any `--frames`.
- A point that was filled in, in either frame of a step, has no say in whether that's a reframe. A
  slip in the frame beside a reframe doesn't hide it, so long as most of the joints are right.
- Outside a cut, a filled point can jump like any other. If several joints jump in the earliest
  step, only one is named. A step that's within rounding of the limit counts as on it.
- If jumps leave the search nothing, it gives one of them. If they rule out only some of the cuts
  that move, and the rest would show their first pose twice, it gives both reasons.
- If the search finds every seam in a pause, and no stretch passes `--min-movement` by more than
  its jitter, the reason given is too little movement.
- Ties go to the shorter cut, and then the earlier one. Two cycles beat one if they match better.
- No two listed cuts share more than half of the longer one's frames.
- A cut whose mismatch is over 50% is still repaired, with a warning, and the exit code is 0.
- A difference in pose is spread over the whole cycle, and one in velocity over up to 8 frames on
  each side of the seam. A bone that turns right round in the cycle keeps turning. One that's under
  half its length at the seam has less of its difference spread, since its angle is mostly jitter.
- A bone in the list of those far from their length is named by its line's two joints, without
  quotes or spaces around them. A length that's within rounding of a limit counts as on it.
- The picture heads a named cut's table "The named cut", since it needn't be the best.
- A raw point that's further from the repaired loop than the figure's size doesn't shrink the
  picture. If it's out of view, it's drawn at the panel's edge.
- Between two frames of a retimed loop, each bone turns the shorter way round, and the figure hangs
  from the joint that moves most evenly. So a joint that's still in the loop stays still. Beside a
  sudden start or stop, the curve can swing a little past the pose.
- A quickened loop's movement is how far the joints are from their average places in its own frames.
  It has to pass, and so does its seam, both as it's saved and with its slips mended.
- A quickened loop shows its first pose twice if its last frame all but repeats its first. A pose
  that's held anywhere else, even in the first two frames, is let through.
- `--frames` with the cut's own length changes no pose, but still numbers the frames from 1 and is
  reported. The picture numbers a retimed loop's frames, and rings its joints, as `--csv` does.
- Only the report rounds a shot's travel. A shot of one frame is reported as "1 frame". Three cycles
  may come to over 100,000 frames, since that limit is only on `--shot-frames`.
- The ground marks move a step with each frame, and also up or down unless the shot is level.
- `find` replaces its outputs, but never an input, and writes nothing if it exits with 1 or 2.
  `sample` replaces nothing. If it fails it removes what it made, or says that it couldn't.
