# Notes

## Open questions about the spec
- **Does "preserving bone lengths" mean one length for each bone?** Taken as yes: traced lengths
  jitter, so each bone is held at its median length over the loop. A limb that really shortens, by
  pointing at the camera, loses that foreshortening.
- **How little movement is too little, and how long a gap is overlong?** The spec gives no numbers.
  Both are options, and start at 2% of the figure's size and 4 frames.
- **Is a rigid figure that only slides or hops "moving"?** Taken as no: that's all travel.

## Rules that must always hold
1. My loop has a whole number of frames, within the range that I asked for.
2. The loop plays through its seam like any other step: no jump, and the first pose isn't doubled.
3. I'm never offered a stretch where the figure hardly moves.
4. I'm never offered a stretch that touches an overlong tracking gap.
5. I'm told of every point that was filled in, and filling never changes a point that I traced.
6. No bone stretches or shrinks in the repaired loop.
7. No stretch that I could have had repeats better than the one that's ranked first.
