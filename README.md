# hidden-loop

This command makes an animation loop from a traced stick figure. It finds the stretch of the motion
that repeats best, called the *cut*, and spreads the remaining mismatch through it, so that it
cycles with no jump. It saves an SVG picture in which the raw cut and the repaired loop play side by
side. It can also loop the frames that you name, fit the loop to your timing, and walk it through a
shot.

## Try it
These commands build the program, write a trace of a pantomime horse, and find its loop.

    stet build -o tmp/hidden-loop
    cd tmp
    ./hidden-loop sample horse.csv bones.csv
    ./hidden-loop find horse.csv bones.csv -o loop.svg --min 20 --max 32 --csv loop.csv

Open loop.svg in a browser to see it play. The repaired joints are in loop.csv. The printed report
begins like this, and goes on to list every point that was filled in.

    Loop of 27 frames: 191 to 217

    Rank      Frames  Length  Mismatch  Pose  Velocity  Movement  Filled
       1  191 to 217      27     32.8%  1.6%      0.4%      6.9%       6
       2  141 to 165      25     37.4%  1.8%      0.5%      7.7%       4

*Pose* and *Velocity* (per frame) are how far the cut's end is from its start, and *Movement* is how
far the joints swing, each as a share of the figure's size. Cuts are ranked by *Mismatch*, which is
the first two as a share of the third. There's a warning if it's over 50%.

The *seam* is where the loop's last frame meets its first. The picture charts each frame's *jolt*,
which is how far the joints land from where their last step would have carried them.

## The input files
The trace is a CSV file with a row for each frame, numbered consecutively, and `_x` and `_y` columns
for each joint. Use any units, with y growing downward. Leave a missing point blank, or write NaN.
0,0 is a real point, so blank it if your tracker means "lost" by it.

    frame,hip_x,hip_y,knee_x,knee_y,foot_x,foot_y
    1,100,200,112,251,104,303
    2,103,199,,,109,302

The bones file has two joints on each line. They have to connect every joint, with no rings.

    hip,knee
    knee,foot

## Options
| Option of `find` | Default | What it sets |
|-|-|-|
| `-o FILE` | required | where to save the SVG |
| `--csv FILE` | | where to save the repaired joints, with a column that names the filled ones |
| `--min`, `--max` | 12, 48 | the range of the cut's length, in frames |
| `--first`, `--last` | | the first and last frames of a cut to use in place of the search |
| `--max-gap` | 4 | the most frames in a row to fill in for a joint |
| `--min-movement` | 2 | the movement to exceed, as a percentage of the figure's size |
| `--runners-up` | 4 | how many other cuts to list |
| `--pick` | 1 | which of the listed cuts to repair |
| `--smooth` | 1 | passes of smoothing on the repaired loop, where 0 keeps every accent and the jitter |
| `--frames` | the cut's | how many frames to retime the loop to, from 3 to 10,000 |
| `--fps` | 24 | how fast the picture plays |
| `--shot FILE` | | where to save the loop played over and over, with its travel put back |
| `--shot-frames` | three cycles | how many frames the shot has, from 1 to 100,000 |
| `--level` | | leaves the vertical travel out of the shot |

The command exits with 1 if it can't make a loop, with 2 for bad input or options, and with 3 if it
can't write an output. No output can be an input or another output. If one is /dev/stdout, the
report is printed on standard error.

### Naming your own cut
    ./hidden-loop find horse.csv bones.csv -o loop.svg --first 197 --last 223

These are the trace's own frame numbers, and both frames are in the cut. It can have any length from
3 frames up. Give both options, and none of `--min`, `--max`, `--runners-up` and `--pick`. Your cut
is never moved or trimmed, and is repaired however poorly it repeats.

### Your timing, and a shot
    ./hidden-loop find horse.csv bones.csv -o loop.svg --min 20 --max 32 --frames 24 \
      --shot shot.csv --level

`--frames` spreads its frames evenly over the repaired loop. Slowing a loop is never refused, but
quickening it is, if it would then be too still or would end on its first pose.

The shot has the form of `--csv`, but is in the trace's own coordinates, and starts where the cut
was traced. A difference between the cut's end poses can make it climb, which `--level` prevents. In
the picture, ground marks slide back under the loop, so you can see whether a foot skates.

## What rules out a cut
The search passes over a cut for any of these reasons. A named cut is refused with the first that
holds.
1. It, or the frame on either side, touches a gap that isn't filled.
2. It has too little movement. Travel doesn't count, and nor does a bone that only changes length.
   Neither does a *slip*, which is one frame with joints out of place, while the two frames on each
   side are right.
3. It has a jump. A joint *jumps* in a step if, slips aside, it moves further than in any other step
   between the cut's own frames, by over a quarter of the figure's size. That rules out the cut if
   every traced joint jumps in one of its steps, as when the camera is reframed, or if any joint
   jumps in the three steps before it or the three after it.
4. Its loop would show its first pose twice, because its step across the seam is at most a twelfth
   of its average step.

## Limits, and what to do about them
Mistakes in the trace can mislead it.
- A slip inside the cut isn't corrected, and one near the seam bends the frames around it. Blank the
  point, so that it's filled in.
- A joint that's wrong for two frames inside a cut counts as movement, and can make that cut win.
  Blank it. Now and then a slip beside a gap passes for movement too.
- A small or gradual reframe, two like ones in a cut, or one among missing points may not count as a
  jump, and can make a loop lurch or a shot drift. Name a cut that's clear of it by three *good*
  frames, which have every joint traced in its place.
- Joints that are misplaced for half of the trace set the figure's size, and so change every cut's
  Pose, Velocity and Movement. Blank them.
- A joint that's never traced is refused as a gap, and isn't named. Look for an empty column, and
  trace that joint or take it out of both files.

Some real motion is misjudged.
- A sharp turn or jitter near a cut's ends can raise its Mismatch by about half, with no mistake in
  the trace. Judge by the picture, and try the runners-up with `--pick`.
- A slow swing can't be opened on its extreme pose, so start a few frames away from it. Do the same
  if a leap or a snap at the seam is taken for a jump.
- One-way movement is refused as too little. Choose a cut that includes the way back.
- A swing that's traced only about three times in each cycle looks like slips, and a figure with no
  two joints traced in the same frame looks rigid. Trace more frames.
- In a very shaky trace, jitter can pass for movement, or get the seam put in a rest. Raise
  `--min-movement`, or name the cut.

The repair loses some things.
- Heavy `--smooth` can all but freeze a quick swing, with no warning. Use fewer passes, and
  `--smooth 0` for a swing of 3 or 4 frames.
- Each bone keeps one length, so foreshortening is lost, and a bone that shrinks to nothing snaps
  round. The report ends by listing the bones that were traced far from their length. Check those
  frames, and retouch them or choose another cut.
- A filled point follows its joint's own path, so it misses a hop or a shake of the camera. Trace it
  by hand if that shows.

Very long traces are slow or awkward. A search of 100,000 frames takes about 15 seconds.
- The picture of a cut of thousands of frames is slow to open, unless `--frames` is given. Give it a
  number over 1,000, such as the cut's own length, which changes no pose.
- Seven-digit frame numbers run into the picture's Rank column. Renumber the trace, or read the
  printed report.
- A huge `--runners-up` on a long trace takes minutes. Ask for a thousand or fewer.

NOTES.md has the finer rules.

## What's proved, and what's tested
The proofs hold for every trace, but don't show that a run finishes without crashing. They say which
cut is repaired, and not that the repair is right.

These are proved:
- Filling keeps each traced point, and fills just the short gaps between two traced points. The list
  of filled points has every one, and no others.
- Every listed cut is from `--min` to `--max` frames long, or is exactly the one that you named. It
  has no frame of a gap that's longer than `--max-gap`.
- Every listed cut has passed the checks for movement, jumps and a doubled first pose, with your
  options. The measurements that those checks use are only tested.
- If any cut qualifies, and the figure has a size, the search finds one with the lowest Mismatch,
  and a named cut that qualifies is accepted. The runners-up follow in order, but it isn't proved
  that no better one was passed over. Measuring Mismatch is only tested, and so is that the
  search uses your whole range and no higher a minimum than yours.
- The loop is the cut that you picked or named, repaired with your `--smooth`. It has exactly
  `--frames` frames, or else as many as the cut. Only too few `--frames` can get it refused.
- Naming the cut that you picked, with the other options the same, gives the same loop and shot.
- A shot is given the length that you asked for, and the loop's start and travel. `--level` changes
  only its vertical travel. Measuring those, and working out its rows, are only tested.
- A joint is marked as filled in just those frames of the loop that are less than a frame from where
  it was filled. A bone is listed for just the frames in which it's judged far from its length.
  That judgment is only tested.
- `find` works from the two files that you named, and saves only the outputs that you asked for. It
  first compares each with the inputs and the other outputs. Telling that two names lead to one new
  file is only tested.
- `sample` replaces nothing.

The rest is only tested, on arms, on the horse and on randomly drawn figures of 3 to 12 joints.
- The seam plays like any other step, and no bone stretches in a loop, retimed or not, or in a shot.
- Each cycle of a shot is the one before, moved by the reported travel.
- Slips, filled points and changes of length don't make a still figure move, and a slip doesn't make
  a cut look noticeably better.
- A reframe is found, and a mistake that's three good frames clear of a cut leaves its figures about
  as they were.
- The options and files are read correctly, the report, the CSV files and the picture show the loop,
  and a refused run writes nothing.

## Working on the code
`stet prove --thorough` proves the claims, and `stet test --thorough --scripts` runs the tests.
Start reading at src/answer.stet, which goes from the options to a report, and then src/motion.stet,
which explains the kinds of pose. A module's tests are beside it, and those that run the whole
command are in src/command_tests, by rule.
