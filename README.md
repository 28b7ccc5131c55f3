# hidden-loop

Finds the stretch of a traced stick figure's motion that repeats best, and spreads the remaining
mismatch through it, so that it cycles with no jump. It saves an SVG in which the raw cut and the
repaired loop play side by side, above the runner-up cuts and every point that was filled in.

    stet build -o tmp/hidden-loop
    cd tmp
    ./hidden-loop sample horse.csv bones.csv     # a pantomime horse, with jitter and gaps
    ./hidden-loop find horse.csv bones.csv -o loop.svg --min 20 --max 32 --csv loop.csv

Open loop.svg in a browser to see it play. The lists are printed too, and begin like this:

    Loop of 27 frames: 191 to 217

    Rank      Frames  Length  Mismatch  Pose  Velocity  Movement  Filled
       1  191 to 217      27     32.8%  1.6%      0.4%      6.9%       6
       2  141 to 165      25     37.4%  1.8%      0.5%      7.7%       4

*Pose* and *Velocity* (per frame) are how far the cut's end is from its start, and *Movement* is how
far the joints swing, each as a share of the figure's size. Cuts are ranked by *Mismatch*, which is
the first two as a share of the third. In the picture, a *jolt* is how far the joints land from where
their last step would have carried them.

| Option of `find` | Default | What it sets |
|-|-|-|
| `-o FILE` | required | where to save the SVG |
| `--csv FILE` | | where to save the repaired joints, with a column that names the filled ones |
| `--min`, `--max` | 12, 48 | the range of the loop's length, in frames |
| `--max-gap` | 4 | the most frames in a row to fill in for a joint |
| `--min-movement` | 2 | the movement to exceed, as a percentage of the figure's size |
| `--runners-up` | 4 | how many other cuts to list |
| `--pick` | 1 | which of the listed cuts to repair |
| `--smooth` | 1 | passes of smoothing on the repaired loop, where 0 keeps every accent and the jitter |
| `--fps` | 24 | how fast the picture plays |

It exits with 1 if no stretch qualifies, with 2 for bad input or options, and with 3 if it can't
write an output.

## Slips in tracing
A *slip* is one frame in which any of the joints are out of place, by any distance, while the two
frames on each side are right. Slips aren't movement, so a still stretch with slips is still too
still. A moving stretch with a slip may be offered, and the misplaced point isn't corrected in it.
A slip that happens to hide the difference between a cut's ends is discounted too.

A mistake that lasts two frames or more may count as movement. So may two slips with nothing but a
gap between them.

A slip of two or three times the jitter, or no bigger than the motion's own turns, can't be told
from them. In a smooth cycle of 12 frames or more, it changes Movement, or lowers Mismatch, by under
a tenth. In a swing of only 6 frames it can be a third or more. It can also lower Mismatch further
where that's mostly jitter, or in a cut within four frames of an unfilled gap or an end of the trace.

## Your own figure
The bones file has two joints on each line. They have to connect every joint, with no rings.

    hip,knee
    knee,foot

Each bone has one length in the repaired loop, its median. So foreshortening is lost: a limb that
shortens by pointing at the camera won't in the loop, although the search counts that as movement.

The trace has a row for each frame, numbered consecutively, and `_x` and `_y` columns for each
joint. Use any units, with y growing downward. Leave a missing point blank, or write NaN.

    frame,hip_x,hip_y,knee_x,knee_y,foot_x,foot_y
    1,100,200,112,251,104,303
    2,103,199,,,109,302

The horse takes a moment. Trying every length in 900 frames takes about 6 seconds, and the default
range in 100,000 frames about 10.

## What's proved, and what's tested
Proved, for every trace, whenever the calculation returns:
- Every listed cut is within the requested range, and both loops have exactly the cut's frames.
- No listed cut includes a frame of a gap that's longer than `--max-gap`.
- Every listed cut's movement is above the minimum. Measuring movement and size is only tested.
- If the figure has a size and any cut qualifies, one is found, and none that qualifies has a lower
  mismatch than the first. Measuring mismatch is only tested.
- Filling keeps each traced point, and fills just the short gaps between two of them. The list of
  filled points has all of those and no others. Printing and drawing that list is only tested.

Only tested: that slips aren't movement and don't improve a cut, that the seam has no jump and
doesn't double the first pose, that bones keep their lengths, where filled points are put, the
removal of travel, the order of the runners-up, and the reading and writing of files. Indexes and
integer arithmetic are checked as the program runs.
