#!/bin/sh
# Tests the output and exit codes of the built program, $PROGRAM. It runs in an empty folder.
set -eu

# Runs a command, saves what it prints in the files out and err, and checks its exit code.
expect_exit() {
  expected_code=$1
  shift
  code=0
  "$@" > out 2> err || code=$?
  if [ "$code" != "$expected_code" ]; then
    echo "$*: expected exit code $expected_code, but got $code: $(cat err)"
    exit 1
  fi
}

expect_text() {
  grep -qF -- "$2" "$1" || { echo "expected '$2' in $1, but got: $(cat "$1")"; exit 1; }
}

expect_exit 0 "$PROGRAM" sample horse.csv bones.csv
expect_text horse.csv frame,rump_x,rump_y
expect_text bones.csv rump,saddle

expect_exit 0 "$PROGRAM" find horse.csv bones.csv -o loop.svg --min 20 --max 32 --csv loop.csv
expect_text out 'Loop of 27 frames: 191 to 217'
expect_text out 'back_right_knee: 158, 159, 213*, 214*, 215*, 216*'
expect_text out 'tail_tip: 123 to 137'
expect_text loop.svg 'Repaired loop'
[ "$(wc -l < loop.csv)" -eq 28 ]

# Naming that cut gives the same loop, and a cut that isn't listed can be named too.
expect_exit 0 "$PROGRAM" find horse.csv bones.csv -o named.svg --first 191 --last 217 --csv named.csv
cmp named.csv loop.csv
expect_exit 0 "$PROGRAM" find horse.csv bones.csv -o named.svg --first 197 --last 223
expect_text out 'Loop of 27 frames: 197 to 223'
expect_text out 'tail_tip: 123 to 137'

# For its first 40 frames the horse only stands and jitters, and then no picture is written.
head -n 41 horse.csv > standing.csv
expect_exit 1 "$PROGRAM" find standing.csv bones.csv -o standing.svg
expect_text err 'too little movement'
[ ! -e standing.svg ]

expect_exit 2 "$PROGRAM" find missing.csv bones.csv -o loop.svg
expect_text err 'no such file or folder'

expect_exit 0 "$PROGRAM" --help
expect_text out usage

# A picture that's piped on is the same as one that's saved.
"$PROGRAM" find horse.csv bones.csv -o /dev/stdout --min 20 --max 32 2> err | cat > piped.svg
cmp piped.svg loop.svg
expect_text err 'Loop of 27 frames: 191 to 217'

# Standard output holds just the file that was sent there, whichever it is and however it's named.
ln -s /dev/stdout link
for name in /dev/stdout /dev/fd/1 link; do
  for outputs in "loop.svg -o $name --csv other" "loop.csv -o other --csv $name"; do
    set -- $outputs
    expected=$1
    shift
    expect_exit 0 "$PROGRAM" find horse.csv bones.csv --min 20 --max 32 "$@"
    cmp out "$expected"
    expect_text err 'tail_tip: 123 to 137'
    "$PROGRAM" find horse.csv bones.csv --min 20 --max 32 "$@" 2> err | cmp - "$expected"
  done
done

# A shot can go to standard output too, but not along with another output.
set -- find horse.csv bones.csv --min 20 --max 32 --frames 24 --level
expect_exit 0 "$PROGRAM" "$@" -o shot.svg --shot shot.csv
expect_text out 'Shot of 72 frames'
"$PROGRAM" "$@" -o shot.svg --shot /dev/stdout 2> err | cmp - shot.csv
expect_text err 'Retimed to 24 frames'
expect_exit 2 "$PROGRAM" "$@" -o link --shot /dev/stdout
[ ! -s out ]

# Two outputs can't share a new file, whichever way leads to it.
mkdir folder
ln -s new ahead
ln -s . here
for name in "$PWD/new" folder/../new here/new ahead; do
  expect_exit 2 "$PROGRAM" find horse.csv bones.csv -o new --csv "$name"
  expect_exit 2 "$PROGRAM" find horse.csv bones.csv -o "$name" --csv new
  [ ! -e new ]
done
