# hidden-loop

Finds the stretch of a traced stick figure's motion that repeats best, and spreads the remaining
mismatch through it, so that it cycles with no jump. It saves an SVG in which the raw cut and the
repaired loop play side by side, above the runner-up cuts, every point that was filled in, and any
bones that may snap. It can also loop the frames that you name, fit the loop to your timing, and walk
it through a shot.

    stet build -o tmp/hidden-loop
    cd tmp
    ./hidden-loop sample horse.csv bones.csv     # a pantomime horse, with jitter and gaps
    ./hidden-loop find horse.csv bones.csv -o loop.svg --min 20 --max 32 --csv loop.csv

Open loop.svg in a browser to see it play. The lists are printed too, and begin like this:

    Loop of 27 frames: 191 to 217

    Rank      Frames  Length  Mismatch  Pose  Velocity  Movement  Filled
       1  191 to 217      27     32.8%  1.6%      0.4%      6.9%       6
       2  141 to 165      25     37.4%  1.8%      0.5%      7.7%       4

*Pose* and *Velocity* (per frame) are how far the cut's end is from its start, and *Movement* is how
far the joints swing, each as a share of the figure's size. Cuts are ranked by *Mismatch*, which is
the first two as a share of the third. In the picture, a *jolt* is how far the joints land from
where their last step would have carried them.

| Option of `find` | Default | What it sets |
|-|-|-|
| `-o FILE` | required | where to save the SVG |
| `--csv FILE` | | where to save the repaired joints, with a column that names the filled ones |
| `--min`, `--max` | 12, 48 | the range of the cut's length, in frames |
| `--first`, `--last` | | the first and last frames of a cut to use in place of the search |
| `--max-gap` | 4 | the most frames in a row to fill in for a joint |
| `--min-movement` | 2 | the movement to exceed, as a percentage of the figure's size |
| `--runners-up` | 4 | how many other cuts to list |
| `--pick` | 1 | which of the listed cuts to repair |
| `--smooth` | 1 | passes of smoothing on the repaired loop, where 0 keeps every accent and the jitter |
| `--frames` | the cut's | how many frames to retime the loop to, from 3 to 10,000 |
| `--fps` | 24 | how fast the picture plays |
| `--shot FILE` | | where to save the loop played over and over, with its travel put back |
| `--shot-frames` | three cycles | how many frames the shot has, from 1 to 100,000 |
| `--level` | | leaves the vertical travel out of the shot |

It exits with 1 if no stretch qualifies, a named cut doesn't, or `--frames` is too few, with 2 for
bad input or options, and with 3 if it can't write an output. No output can be an input or another
output. If one is /dev/stdout, the lists are printed on standard error.

## Naming your own cut
    ./hidden-loop find horse.csv bones.csv -o loop.svg --first 197 --last 223

    Loop of 27 frames: 197 to 223

    Rank      Frames  Length  Mismatch  Pose  Velocity  Movement  Filled
       1  197 to 223      27     43.7%  1.6%      0.7%      7.2%       5

These are the trace's own frame numbers, which may be negative, and both frames are in the cut. It
can have any length from 3 frames up, and the trace needs one more frame on each side. Give both
options, and none of `--min`, `--max`, `--runners-up` and `--pick`. The others work as usual, and
the lists of filled points and gaps still cover the whole trace.

Your cut is repaired however poorly it repeats, with a warning if its Mismatch is over 50%. It's
never moved or trimmed. It's refused, with exit code 1 and the first of these reasons that holds, if:
- it, or the frame on either side, touches a gap that isn't filled (see `--max-gap`)
- it has too little movement (see `--min-movement`)
- it has a jump in it or just outside it (see "Jumps")
- it would show its first pose twice (see "Pauses")

Naming a cut that the search lists always gives what picking it does.

## Your timing, and a shot
    ./hidden-loop find horse.csv bones.csv -o loop.svg --min 20 --max 32 --frames 24 \
      --shot shot.csv --level

    Loop of 27 frames: 191 to 217
    Retimed to 24 frames
    Shot of 72 frames, traveling x 160.098, y 0.000 in each cycle

`--frames` spreads its frames evenly over the repaired and smoothed loop, and the bones turn along a
smooth curve in between. The table and the lists are still those of the cut. `--csv` numbers its
rows from 1, and marks a joint as filled if it was in the cut's frame that the row is on, or in
either of the two that it lies between. In the picture, the raw cut takes as long as the loop.

Slowing a loop is never refused. Quickening it is, if it would then be too still for
`--min-movement`, or would end on its first pose and so show it twice.

The shot has the form of `--csv`, but is in the trace's own coordinates. It starts where the cut was
traced, and each step gets an even share of the travel. The travel is how far the joints' average
position drifts over the cut, so a difference between the cut's end poses can add a climb, as it
does for the horse. `--level` drops that, and keeps the bounce and the first row.

With a shot, marks on the ground slide back under the repaired loop. A planted foot that doesn't
keep to its mark is skating. The horse's longest shot takes about a second, and is 86 MB.

## Slips in tracing
A *slip* is one frame in which any of the joints are out of place, by any distance, while the two
frames on each side are right. Slips aren't movement, so a still stretch with slips is still too
still. A moving stretch with a slip may be offered, and the misplaced point isn't corrected in it.
It's only named if it puts a bone far from its length (see "Your own figure"). A slip that happens
to hide the difference between a cut's ends is discounted too.

A mistake that lasts two frames or more may count as movement. So may two slips of one joint with
nothing but a gap between them, and a wrong point right beside an unfilled gap or an end of the
trace, if a short gap is filled from it. With a slip in about every third frame and a third of one
joint's points missing, about 1 drawn still figure in 25,000 had a slip taken for movement.

A slip of two or three times the jitter, or no bigger than the motion's own turns, can't be told
from them, and counts as real motion. In a smooth cycle of 12 frames or more, it changes Movement,
or lowers Mismatch, by under a tenth. In a swing of only 6 frames it can be a third or more. It can
also lower Mismatch further where that's mostly jitter, or in a cut within four frames of an
unfilled gap or an end of the trace. With such a slip and 1% jitter, about 3 in 1,000 drawn figures
whose bones only changed length were taken to move.

A slip just outside a cut is left out of its repair. One in the loop's first or last three frames
bends the frames on both sides of the seam, and raises the cut's Mismatch. A frame in which the
whole figure is moved, with its shape unchanged, is taken for travel and not for a slip, unless it's
beside a gap. So it can count as a jump.

A swing that's traced only about three times in each cycle, or fewer, looks like slips. It can lose
most of its Movement, or be refused as too still.

## Gaps
A gap is filled along the joint's own path, so a filled point misses a hop or a shake of the camera.
That shows in the loop, and in its Movement. But a cut also has to exceed `--min-movement` with its
filled points carried along with the traced ones, and then a rigid figure doesn't move at all. So:
- A cut with filled points can be refused though its Movement is a little over the minimum.
- A walk that's traced only in every second to fifth frame still loops. But if no two joints are
  ever traced in the same frame, the figure can't be told from a rigid one, and is refused.
- A slip beside a gap may still pass for movement if too few good joints are left to show where the
  figure went. That let through about 1 in 100 hopping or shaking arms of three joints, each with
  three slips and a tenth of its points missing, and none of 600 such figures of nine joints.

## Jumps
A joint *jumps* in a step if, slips aside, it moves further than in any other step between the cut's
own frames, by over a quarter of the figure's size. A cut is ruled out if:
- in one of its steps, some joint is traced in both frames and every such joint jumps, as when the
  camera is reframed
- any joint jumps in the three steps that lead to its first frame, or the three that follow its
  last, since those steer the seam. Steps beyond an unfilled gap or an end of the trace don't count.

The search passes over those cuts, and says so if that leaves it nothing. Naming one gives the two
frames of its earliest jump, and for a step outside the cut, a joint that jumps there:

    hidden-loop: no loop: hand jumps between frames 1 and 2, just outside the cut

These aren't ruled out, and can still make a loop lurch or a shot drift:
- a smaller reframe, one that's spread over several steps, or two of about one size in the same cut
- a reframe in a step where no joint is traced in both frames, as in a trace of every other frame.
  One with most of the points missing around it can also be taken for a slip.
- a mistake in only some of the joints, inside the cut
- a wrong point outside the cut, if that joint takes about as long a step inside it

Real motion is ruled out too, if it's as sudden. That goes for a leap of the whole figure in one
step, and for a snap of a limb that falls on the seam. Start that cut a few frames earlier or later.

## A mistake that's clear of the cut
A *lasting mistake* is a reframe, or any of the joints being out of place for two frames or more.
With three good frames between one and a cut, on either side or both, the cut's Mismatch, Pose and
Velocity are about what they'd be without it, and the search ranks it by them. They're 0.0% for a
cycle that repeats exactly. For others, thousands of drawn mistakes of every size gave these:

| The motion | Mismatch, against the same trace without the mistake |
|-|-|
| The horse | within about a hundredth for 98 in 100, and at most 1.06 times |
| Smooth walks, with up to 1% jitter | within a tenth for 99 in 100, and at most 1.4 times |
| Cycles whose only mismatch is jitter | within about a quarter for 98 in 100, and at most 1.6 times |
| Walks that are drawn on twos | within about an eighth for 9 in 10, and at most 1.5 times |
| Walks in which every limb turns sharply | within a tenth for 9 in 10, and at most 2.3 times |

In the smooth walks, Pose and Velocity each moved Mismatch by at most about a tenth in 99 of 100.
The largest rises are where a sharp turn, three frames from an end of the cut, passes for a slip. A
cut on twos that's also right at an end of the trace can come out far lower.

- A good frame has every joint traced in its place. A point that's filled in from the mistake
  carries it nearer, and then it does bend the loop, and counts against the cut.
- A slip at the seam is still discounted, though less exactly. Of slips that were aimed to flatter a
  smooth walk, 17 in 1,000 lowered Mismatch by over a tenth, against 4 with no mistake near. With 1%
  jitter, it was 119 against 76. The worst halved it, mostly in a quick swing, or with a mistake of
  about the slip's size.
- Pose, Velocity and Movement are shares of the figure's size, which is that of the whole trace's
  median frame. Misplaced joints shift that a little, and decide it if they last for half of the
  trace. Blank them in that case.

## Pauses
A loop *shows its first pose twice* if, repaired and smoothed, its step across the seam is at most a
twelfth of its average step, both with and without its slips. These steps are changes of shape. The
search never lists such a cut, and you can't name one. It happens in a rest, where a limb only lifts
toward the camera, and where a limb goes one way at the cut's start and the other way at its end.

That rule only looks at one step, in the cut's own frames and before any `--frames`. Jitter can make
that step long enough in a rest, and so can smoothing near the edge of one. So the search also wants
the traced figure to be moving at the seam by more than its jitter accounts for, and a trace with
room for only one cut may be refused for that. A cut that you name isn't held to this, so you can
put its seam in a shaky rest.

With jitter of up to 0.3% of the figure's size, the search put no seam in a rest, except that
points missing around the seam let 2 best cuts in 1,000 through. With jitter of 1%, it was 1 in
1,000, or 10 for a figure that's drawn on twos. With 1.5%, it was 6 and 82. In those shakier traces,
the step across the seam was still over a sixth of the average step.

## Your own figure
The bones file has two joints on each line. They have to connect every joint, with no rings.

    hip,knee
    knee,foot

Each bone has one length in the repaired loop: its median in the cut, without slips and filled
points. So foreshortening is lost: a limb that shortens by pointing at the camera won't in the loop.
A stretch has to exceed `--min-movement` both as it was traced, which is the Movement that's listed,
and with each bone held at that length. Where a bone is under half its length, jitter can turn it
any way, so its turns count for less there.

A bone that shrinks to nothing and comes out the other way, as hips do when they're seen from the
side, snaps round in a frame or two. That can happen in any step, the seam's included. The report
and the picture end by saying where to look:

    Bones traced far from their length in the loop, which may snap there
      pelvis,right_hip: 7 to 8, 15 to 16

A frame of the loop is listed if the bone there, as it was traced or filled, is under half or over
twice its length, and differs from it by over 2% of the figure's size. A snap that's too small for
that list goes unmentioned.

The trace has a row for each frame, numbered consecutively, and `_x` and `_y` columns for each
joint. Use any units, with y growing downward. Leave a missing point blank, or write NaN. 0,0 is a
real point, so blank it if your tracker means "lost" by it.

    frame,hip_x,hip_y,knee_x,knee_y,foot_x,foot_y
    1,100,200,112,251,104,303
    2,103,199,,,109,302

One pass of smoothing keeps under half of a 3-frame swing, and three quarters of a 4-frame one. Use
`--smooth 0` for those.

The horse takes a moment, and a named cut of 100,000 frames about 7 seconds. Trying every length in
900 frames takes about 6 seconds, and the default range in 100,000 frames about 10. Ruling out
stretches whose bones only change length uses every core. On one core, a trace that's nothing but
those takes nearly twice as long.

## What's proved, and what's tested
The proofs hold for every trace, but don't show that a run finishes without crashing. They say which
cut is repaired, and not that the repair is right.

Proved of the search, and of a cut that you name. How movement, mismatch and the figure's size are
measured is only tested.
- Every listed cut is from `--min` to `--max` frames long, unless you named it, and has as many
  frames once it's repaired.
- No listed cut includes a frame of a gap that's longer than `--max-gap`.
- Every listed cut moves by more than `--min-movement`, both as traced and with each bone held at
  one length, and again with its filled points carried along. That this leaves a rigid figure still
  is only tested.
- Every listed cut is checked for a doubled first pose, with your `--smooth`, and has passed. The
  check's measure of the steps is only tested. Unless you named the cut, its traced seam has also
  passed the check for a pause.
- No listed cut has a jump of either kind, and the jump that's found in a cut is its earliest.
  Measuring each joint's steps without slips, and the quarter of the figure's size, is only tested.
- A cut qualifies if it meets those rules, and has every joint in its own frames and one more on
  each side. If any qualifies, and the figure has a size, the search finds one with the lowest
  mismatch, and a named cut that qualifies is accepted. That it uses your whole range and no higher
  a minimum than yours is only tested.
- The cuts are listed in order of mismatch, with at most `--runners-up` after the first. That no
  better runner-up was passed over isn't proved.
- Filling keeps each traced point, and fills just the short gaps between two traced points. The
  search and the repair start from exactly those points. The list of filled points has every one
  that was filled, and no others.

Proved of the command:
- It searches what it read from the two files that you named, and doesn't mix up your options.
- The loop is the cut that `--pick` names, repaired with `--smooth`. With `--first` and `--last`, the
  cut is exactly those frames, and no other is listed.
- A listed cut is always made into a loop, unless the check for `--frames` under the cut's length
  refuses it. That check is only tested.
- Naming the cut that you picked, with the other options the same, is never refused. It gives the
  same Mismatch, Movement and loop, and a shot with the same length, start and travel.
- The loop has exactly `--frames` frames, or else the cut's. A retimed frame that falls on a frame of
  the repaired loop has that very pose. The poses in between are only tested.
- A shot is given the length that you asked for, and the repaired loop's start and travel, whatever
  `--frames` is. `--level` changes only its vertical travel, to 0. Measuring that start and travel,
  and working out the rows from them, are only tested.
- A joint counts as filled in a frame of the loop exactly when it was filled in a frame of the cut
  that's less than one frame away.
- A bone is listed for exactly those frames of the cut in which it's judged far from its length.
  That judgment is only tested.
- `find` saves only that loop's picture, at `-o`, its joints, at `--csv`, and its shot, at `--shot`.
  If it succeeds, it has saved each. Before it saves any, it compares every output with the inputs
  and the other outputs. Telling that two names lead to one new file is only tested, and so is that
  a refused run writes nothing.
- `sample` replaces nothing, and removes a file only if it found that name free first. That a failed
  one leaves no new file is only tested.

Reading the options and the files is only tested. So is turning the loop, the shot and the lists into
the report, the CSV files and the picture, and writing those. The tests run drawn figures with drawn
options through the command, and read back what it wrote.

These are also only tested, on drawn figures of 3 to 12 joints, on arms and on the horse. Most rest
on sines or on estimates, which the prover can't follow.
- The seam plays like any other step, with the exceptions under "Jumps" and "Pauses", and a cycle
  that only drifts comes back exactly.
- A reframe is found wherever it falls, even beside a slip or a missing point. So is a lasting
  mistake within three frames of a cut, and one that's further off leaves the shot as it was.
- A lasting mistake that's three good frames clear of a cut leaves its figures about as they were,
  and hardly ever hides a slip.
- No pattern of short gaps makes a rigid figure move, whether it hops, shakes or is reframed.
- Bones keep their lengths, even with a slip as far off as 1e100 and gaps that are filled from it.
  A figure that really travels so far that its bones are lost in rounding won't keep them.
- A retimed loop and a shot keep those lengths too. Between frames, the motion has no corner, a
  windmill keeps turning, and an even 12-frame swing stays within 1% of its sweep.
- Each cycle of a shot is the one before, moved by the reported travel, and each step, at a join or
  not, is the loop's with an even share of it. A trace that repeats exactly is retraced.
- The ground marks keep pace with the shot, and don't jump.
- A misplaced tip of a limb leaves the other joints in place, and a slip leaves the picture
  readable.
- A bone that shrinks to nothing still points the way it was traced in the loop's other frames.
- Bones that only change length aren't movement, even if they shrink to nothing, and a loop that's
  saved without smoothing moves about as much as was asked.
- Slips aren't movement and don't improve a cut. For an arm, every pattern of slips and missing
  points in eight frames is tried.
- Where filled points are put, which is at most about three times the jitter from a still joint.
- The removal of travel, and the reason that's given for finding no loop.

Indexes and integer arithmetic are checked as the program runs.
