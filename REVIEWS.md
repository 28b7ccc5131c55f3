# Reviews

## 2027-01-09, of 096592f
I ran the built program on about 15,000 named cuts of the horse, and 40,000 runs on drawn arms with
jitter, slips, gaps, `--smooth`, `--frames` and `--shot`, and read back the seams, bone lengths,
filled marks and travel. I also tried each option's edges, negative and 64-bit frame numbers, odd
joint names, a BOM, CRLF, files cut short or doubled, links, a full disk, piping a shot back in,
100,000 frames, and long pictures in Chromium. I found four bugs, and no panic or lost file.

Below, *the horse* is what `sample` writes. A *step* is the root mean square of how far the joints
move between two frames, without travel. *A swing of P* has frames t = 1 to 120 and the bones
`shoulder,elbow` and `elbow,hand`. The shoulder is at 200,100, and the elbow and hand are 60 and 100
from it, in the direction (sin a, cos a), where a = 0.6 sin(2πt/P).

### Bugs, worst first
1. **A named cut is refused for a doubled pose that it wouldn't have.**
   - Input: `find horse.csv bones.csv -o loop.svg --first 197 --last 214`.
   - Right: a loop of 18 frames, with the warning. The ticket and README.md have a named cut
     "repaired however poorly it repeats", and this seam is in no pause. The horse is trotting at
     both ends, with traced steps of 5.1 and 5.5, against 1.8 of jitter when it stands.
   - Did: exit 1, "the cut would show its first pose twice". No option gets past it, though
     `--last 210` and `--last 215` work. In a scratch copy without the refusal, this loop's step at
     the seam is 4.2, and its others are 3.2 to 5.4.
   - It's common: 1,525 of the horse's 9,480 cuts of 12 to 55 frames that pass the other rules are
     refused so, all with a Mismatch of over 140%. In that copy none has a seam under a twelfth of
     its average step, and 1,101 are over half. Some of those have one end where the horse stands,
     but 197 to 211 and 229 to 256 don't. It needs no jitter either: `--first 4 --last 32` on a swing
     of 12 is refused, and its seam would be 3.4, against an average of 8.1.
2. **The search saves a loop whose first pose is doubled.** NOTES.md has this as an open question.
   - Input: a swing of 29, with `--min 42 --max 42 --csv loop.csv`.
   - Right: another cut, or exit 1. SPEC.md says that the "first pose isn't doubled at the seam".
   - Did: exit 0 with 23 to 64, whose step at the seam is 0.00003, against an average of 3.2. The
     warning only says that it repeats poorly. Naming that listed cut exits with 1, which breaks the
     ticket's second "must hold".
   - The default range does it too: 300 frames of a swing of 128 give 7 to 54, whose seam is an
     eighteenth of its average step.
3. **The picture of a long named cut takes minutes to open.**
   - Input: make a long trace with `find horse.csv bones.csv -o x.svg --min 20 --max 32 --level
     --shot long.csv --shot-frames 12000`. Then run
     `find long.csv bones.csv -o loop.svg --first 2 --last 5401`, which is 3 minutes at 30 frames a
     second, and take a screenshot of loop.svg in headless Chromium.
   - Right: seconds. A named cut "can have any length", and with `--frames 5400` added, which changes
     no pose, it opens in 4 s.
   - Did: 119 s. A cut of 2,700 frames took 21 s (2 s with `--frames`), and one of 9,990 hadn't
     opened after 130 s (8 s with `--frames`).
4. **Listing every cut of a very long trace takes minutes.** Few users will meet this.
   - Input: that long trace with 100,000 frames, and `--runners-up 100000`.
   - Right: little more than the 16 s that it takes without the option, since the same cuts are
     scored.
   - Did: 186 s. With `--runners-up 1000`, it took 20 s.

### For the owner to decide
README.md or NOTES.md allows each of these, but they could hurt.
- **A slow swing can't be opened on its extreme pose.** `--first 18 --last 89` on a swing of 72
  repeats exactly, and is refused as showing its first pose twice, since the arm is turning there.
  So is an exact cycle that's drawn on twos, if it starts on the second frame of a pair. Should a
  named cut get a warning instead?
- **A named cut that moves only one way has "too little movement",** as when an arm rises steadily
  by 34°. So do the three fastest frames of a swing of 12 (11 to 13). The message doesn't say that
  one-way movement is left out.
- **A frame outside a named cut can change its shot.** Move the whole horse 100 to the right in
  frame 224 alone, and the travel of 197 to 223 goes from 165.3 to 215.3 in each cycle. There's the
  warning, but nothing points to frame 224.
- **A slip inside the loop may go unmentioned.** Move `front_left_toe` 36 to the left in frame 205,
  and name 197 to 223. The slip isn't corrected, there's no warning, and no list names it.
- **A point that's wrong for two frames can make a still figure a loop.** In the horse's first 44
  frames, where it stands, put the nose at 0,0 in frames 20 and 21. It offers 20 to 31, with the
  warning and those frames listed as far from their length.
