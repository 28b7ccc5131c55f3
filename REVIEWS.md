# Reviews

## 2027-01-09, of 096592f
I ran the built program on about 15,000 named cuts of the horse, and 40,000 runs on drawn arms with
jitter, slips, gaps, `--smooth`, `--frames` and `--shot`, and read back the seams, bone lengths,
filled marks and travel. I also tried each option's edges, negative and 64-bit frame numbers, odd
joint names, a BOM, CRLF, files cut short or doubled, links, a full disk, piping a shot back in,
100,000 frames, and long pictures in Chromium. I found four bugs, and no panic or lost file.

Below, *the horse* is what `sample` writes. A *step* is the root mean square of how far the joints
move between two frames, without travel. *A swing of P* has frames t = 1 to 120 and the bones
`shoulder,elbow` and `elbow,hand`. The shoulder is at 200,100, and the elbow and hand are 60 and 100
from it, in the direction (sin a, cos a), where a = 0.6 sin(2πt/P).

### Bugs, worst first
1. **A named cut is refused for a doubled pose that it wouldn't have.**
   - Input: `find horse.csv bones.csv -o loop.svg --first 197 --last 214`.
   - Right: a loop of 18 frames, with the warning. The ticket and README.md have a named cut
     "repaired however poorly it repeats", and this seam is in no pause. The horse is trotting at
     both ends, with traced steps of 5.1 and 5.5, against 1.8 of jitter when it stands.
   - Did: exit 1, "the cut would show its first pose twice". No option gets past it, though
     `--last 210` and `--last 215` work. In a scratch copy without the refusal, this loop's step at
     the seam is 4.2, and its others are 3.2 to 5.4.
   - It's common: 1,525 of the horse's 9,480 cuts of 12 to 55 frames that pass the other rules are
     refused so, all with a Mismatch of over 140%. In that copy none has a seam under a twelfth of
     its average step, and 1,101 are over half. Some of those have one end where the horse stands,
     but 197 to 211 and 229 to 256 don't. It needs no jitter either: `--first 4 --last 32` on a swing
     of 12 is refused, and its seam would be 3.4, against an average of 8.1.
2. **The search saves a loop whose first pose is doubled.** NOTES.md has this as an open question.
   - Input: a swing of 29, with `--min 42 --max 42 --csv loop.csv`.
   - Right: another cut, or exit 1. SPEC.md says that the "first pose isn't doubled at the seam".
   - Did: exit 0 with 23 to 64, whose step at the seam is 0.00003, against an average of 3.2. The
     warning only says that it repeats poorly. Naming that listed cut exits with 1, which breaks the
     ticket's second "must hold".
   - The default range does it too: 300 frames of a swing of 128 give 7 to 54, whose seam is an
     eighteenth of its average step.
3. **The picture of a long named cut takes minutes to open.**
   - Input: make a long trace with `find horse.csv bones.csv -o x.svg --min 20 --max 32 --level
     --shot long.csv --shot-frames 12000`. Then run
     `find long.csv bones.csv -o loop.svg --first 2 --last 5401`, which is 3 minutes at 30 frames a
     second, and take a screenshot of loop.svg in headless Chromium.
   - Right: seconds. A named cut "can have any length", and with `--frames 5400` added, which changes
     no pose, it opens in 4 s.
   - Did: 119 s. A cut of 2,700 frames took 21 s (2 s with `--frames`), and one of 9,990 hadn't
     opened after 130 s (8 s with `--frames`).
4. **Listing every cut of a very long trace takes minutes.** Few users will meet this.
   - Input: that long trace with 100,000 frames, and `--runners-up 100000`.
   - Right: little more than the 16 s that it takes without the option, since the same cuts are
     scored.
   - Did: 186 s. With `--runners-up 1000`, it took 20 s.

### For the owner to decide
README.md or NOTES.md allows each of these, but they could hurt.
- **A slow swing can't be opened on its extreme pose.** `--first 18 --last 89` on a swing of 72
  repeats exactly, and is refused as showing its first pose twice, since the arm is turning there.
  So is an exact cycle that's drawn on twos, if it starts on the second frame of a pair. Should a
  named cut get a warning instead?
- **A named cut that moves only one way has "too little movement",** as when an arm rises steadily
  by 34°. So do the three fastest frames of a swing of 12 (11 to 13). The message doesn't say that
  one-way movement is left out.
- **A frame outside a named cut can change its shot.** Move the whole horse 100 to the right in
  frame 224 alone, and the travel of 197 to 223 goes from 165.3 to 215.3 in each cycle. There's the
  warning, but nothing points to frame 224.
- **A slip inside the loop may go unmentioned.** Move `front_left_toe` 36 to the left in frame 205,
  and name 197 to 223. The slip isn't corrected, there's no warning, and no list names it.
- **A point that's wrong for two frames can make a still figure a loop.** In the horse's first 44
  frames, where it stands, put the nose at 0,0 in frames 20 and 21. It offers 20 to 31, with the
  warning and those frames listed as far from their length.

## 2027-01-09, of 68d1229
I looked where the review above didn't, and use its terms. I ran the built program on 3,300 drawn
15-joint walkers, seen from all sides, with held frames, zooms, camera shake, cartwheels, swapped
legs and dropped frames. I also tried traces of only every second to fifth frame, rigid figures with
gaps, and bad points just outside a cut. That found four new bugs, and no panic or lost file.

These were fine: the horse mirrored, turned, scaled and reversed, with its bones shuffled; its five
cuts quickened to every length; 300 sample seeds; 543 joints; gaps of 10,000 frames; odd numbers;
FIFOs, hard links and several runs at once; and the timing of the films and the ground in Chromium.

### Bugs, worst first
1. **With foreshortening, the best loop can freeze at its seam, with no warning.** Unlike bug 2
   above, the cut repeats well, and naming it isn't refused.
   - Input: a swing's arm for t = 1 to 120, with k = (t + 3) mod 24. For k under 12, it hangs
     straight down, with the hand at y = 200 − 15 sin²(πk/12), as if the forearm lifted toward the
     camera. Otherwise a = 0.6 sin(2πk/12). Use the default options and `--csv`.
   - Right: a cut such as 13 to 36, which also has a Mismatch of 0.0%, and whose seam is a step of
     3.3. SPEC.md and rule 2 say that the first pose isn't doubled.
   - Did: exit 0 with 2 to 25, and no warning or listed bone. The last frame and the first four are
     one pose: the seam's step is 0, against an average of 4.2. `--first 2 --last 25` does the same.
   - It's common for a figure that faces the camera. Of 300 long-striding walkers that did, with
     slight jitter, 69 had no warning and a seam under a twelfth of their average step.
2. **A wide swing that's traced only in every third or fourth frame has "too little movement".**
   - Input: a swing of 9, with every point blank except in frames 1, 4, 7 and so on. The gaps are
     of 2 frames, and the traced hand goes round x = 238, 220, 144, on an arm of 100.
   - Right: a loop with no mismatch, since the trace repeats exactly and its gaps are short.
     README.md only warns of a swing "of 6 frames or fewer that's traced only in every other frame".
   - Did: exit 1, "every tracked stretch has too little movement (see --min-movement)". So does
     `--first 41 --last 49`, even with `--min-movement 1e-9`.
   - A swing of 12 that's traced in frames 1, 5, 9 and so on gives 105 to 116, with a Mismatch of
     1941.8% and the warning. Its exact cycles, such as 41 to 52, are refused as too still. Slower
     swings lose much of their Movement: 4% is left of about 16% for a swing of 14 on fours.
3. **A wrong point outside a named cut makes its seam jump.**
   - Input: a swing of 24, with the hand at 0,0 in frame 1 alone, as from a tracker that hasn't
     locked on yet, and `--first 2 --last 25`.
   - Right: a smooth loop, or a refusal that names frame 1. Frames 2 to 25 are a perfect cycle, with
     no step over 6.4, and rule 2 says "no jump". NOTES.md lets the frames around a cut steer its
     seam, but doesn't lift that rule.
   - Did: exit 0, with steps of 17.8 and 17.4 into the last frame and the first. A shot of this arm,
     which goes nowhere, travels by 6.9, 11.2 in each cycle. The warning blames the stretch, and
     nothing names frame 1.
   - In mid-trace it takes two frames. Put the horse's nose at 0,0 in 195 and 196, and name 197 to
     223: the nose moves 43.7 across the seam, in place of 3.3. The picture's own jolt at the seam
     is worse after the repair (4.7%) than before it (3.0%).
4. **A short gap turns a rigid figure into a moving one.**
   - Input: a swing's arm held at a = π/2, with every y less 50 |sin(πt/10)|, so that it only hops.
     Blank the hand in frames 48 to 51.
   - Right: exit 1, as without the gap. See rule 3, and "A rigid figure that only slides or hops
     isn't moving" in NOTES.md.
   - Did: exit 0 with 48 to 59, a Movement of 2.4% and the warning. Only the filled hand moves.
   - A shaky camera does it too. A still walker, shaken as a whole by about 5% of its height and
     with 5% of its points missing, got a loop in 32 runs of 40, all warned. With none missing, no
     run did.

### For the owner to decide
- **A jump of the whole figure inside a cut doesn't count against it.** Move the horse 400 to the
  left from frame 204 on, as when the camera is reframed. 191 to 217 is still first, with no
  warning, though clean cuts are listed. The loop lurches by 236 in one frame, and the shot goes
  backward, by 239.9 in each cycle. Only the picture's jolts flag it. Should it be ruled out?
- **`--smooth` can leave a loop all but frozen.** With `--smooth 20`, the hand in a swing of 4 goes
  0.2 to each side, in place of 56. The table still gives a Movement of 11.9%, with no warning.
- **A joint that's never traced isn't named.** Blank the horse's `rump_x` in every frame. The
  refusal says to see `--max-gap`, which can't help, and doesn't say which joint is missing.
- **Frame numbers of seven digits run into the Rank column** in the picture, as in a trace that's
  numbered from 1296001, which is a timecode of 15:00:00 at 24 frames a second.
