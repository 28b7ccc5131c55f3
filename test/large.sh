#!/bin/sh
# Runs the built program, $PROGRAM, on a long trace, and on the widest range of a shorter one.
set -eu

# Writes this many frames of a 23-joint snake that travels, and ripples once in every 31 frames.
# Up to the frame $2, it's the bones' lengths that ripple, and not their angles.
snake() {
  awk -v frames="$1" -v frozen="${2:-0}" 'BEGIN {
    printf "frame"
    for (joint = 0; joint < 23; joint++) printf ",j%d_x,j%d_y", joint, joint
    for (frame = 1; frame <= frames; frame++) {
      printf "\n%d", frame
      x = 3 * frame; y = 0
      for (joint = 0; joint < 23; joint++) {
        angle = 0.8 * sin(6.2831853 * frame / 31 + joint / 2); bone = 20
        if (frame <= frozen) { bone += 15 * angle; angle = 0 }
        x += bone * cos(angle); y += bone * sin(angle)
        if ((frame * 23 + joint) % 211 == 0) printf ",,"
        else printf ",%.2f,%.2f", x + rand(), y + rand()
      }
    }
  }' > snake.csv
}

awk 'BEGIN { for (joint = 1; joint < 23; joint++) printf "j%d,j%d\n", joint - 1, joint }' > bones.csv

snake 20000
"$PROGRAM" find snake.csv bones.csv -o loop.svg > report
grep -q '^Loop of 31 frames' report

# A named cut can be all of the trace but its ends.
timeout 60 "$PROGRAM" find snake.csv bones.csv -o loop.svg --first 2 --last 19999 --csv loop.csv \
  --shot shot.csv > report
grep -q '^Loop of 19998 frames: 2 to 19999' report
grep -q 'repeats poorly' report
[ "$(wc -l < loop.csv)" -eq 19999 ]
[ "$(wc -l < shot.csv)" -eq 59995 ]

# The camera is reframed every 12 frames, each time by more, so every cut is checked for a jump.
awk -F, -v OFS=, 'NR > 1 {
  for (x = 2; x < NF; x += 2) if ($x != "") $x = sprintf("%.2f", $x + 500 * int($1 / 12) ^ 2)
} { print }' snake.csv > reframed.csv
code=0
timeout 60 "$PROGRAM" find reframed.csv bones.csv -o loop.svg 2> error || code=$?
[ "$code" -eq 1 ]
grep -q 'every stretch that moves has a jump' error

# Nearly every cut is frozen, so each has to be measured with its bones held.
snake 5000 4900
"$PROGRAM" find snake.csv bones.csv -o loop.svg > report
grep -q '^Loop of 31 frames: 49' report

snake 700
"$PROGRAM" find snake.csv bones.csv -o loop.svg --min 3 --max 700 > report
length=$(awk 'NR == 1 { print $3 }' report)
[ $((length % 31)) -eq 0 ]

# The most frames that a loop and a shot can have. The last bone keeps its length to the end.
timeout 60 "$PROGRAM" find snake.csv bones.csv -o loop.svg --frames 10000 --csv loop.csv \
  --shot shot.csv --shot-frames 100000 > report
grep -q '^Shot of 100000 frames' report
grep -q 'steps(10000)' loop.svg
grep -qF 'translate: var(--pull)' loop.svg
[ "$(wc -l < loop.csv)" -eq 10001 ]
awk -F, 'NR > 1 {
  bone = sqrt(($46 - $44) ^ 2 + ($47 - $45) ^ 2)
  if (NR == 2) first = bone
  if ($1 != NR - 1 || (bone - first) ^ 2 > 1e-18) exit 1
} END { if (NR != 100001) exit 1 }' shot.csv

# The snake leaves the picture after 200 frames, and the footage goes on to 200,000.
snake 200
awk 'BEGIN {
  for (joint = 0; joint < 23; joint++) blanks = blanks ",,"
  for (frame = 201; frame <= 200000; frame++) printf "\n%d%s", frame, blanks
}' >> snake.csv
timeout 60 "$PROGRAM" find snake.csv bones.csv -o loop.svg > report
grep -q '^Loop of 31 frames' report
grep -q 'j22: 201 to 200000' report
