#!/bin/sh
# Tests the output and exit codes of the built program, $PROGRAM. It runs in an empty folder.
set -eu

# Runs a command, saves what it prints in the files out and err, and checks its exit code.
expect_exit() {
  expected_code=$1
  shift
  code=0
  "$@" > out 2> err || code=$?
  if [ "$code" != "$expected_code" ]; then
    echo "$*: expected exit code $expected_code, but got $code: $(cat err)"
    exit 1
  fi
}

expect_text() {
  grep -qF -- "$2" "$1" || { echo "expected '$2' in $1, but got: $(cat "$1")"; exit 1; }
}

expect_exit 0 "$PROGRAM" --diameter 32 --width 40 --cord 4
expect_text out '9 leads, 10 bights'

expect_exit 1 "$PROGRAM" --diameter 32 --width 10 --cord 4
expect_text err 'too tight'

expect_exit 2 "$PROGRAM" --diameter 32 --width 40
expect_text err '--cord'

if [ -w /dev/full ]; then
  expect_exit 3 sh -c '"$PROGRAM" -d 32 -w 40 -c 4 > /dev/full'
  expect_text err 'standard output'
fi

expect_exit 0 "$PROGRAM" --help
expect_text out usage
expect_text out '--plies'
expect_text out '1 to 5, or most'
expect_text out '--have METRES'

# The Python scripts measure the knot, but not how it looks: its twists, shades and most colours.
# These sums pin two whole pictures, so that none of that changes by accident. If you mean to change
# it, look at the new pictures before you put their sums here.
expect_exit 0 "$PROGRAM" -d 32 -w 40 -c 4 --plies 1 --svg knot.svg
cksum < knot.svg > sum
expect_text sum '1671871823 14263'
expect_exit 0 "$PROGRAM" -d 32 -w 40 -c 4 --plies 3 --svg knot.svg
cksum < knot.svg > sum
expect_text sum '3639215680 13950'

# The largest handle in the finest cord. Its sheet is too long to wait for, so this reads the top.
"$PROGRAM" -d 100000 -w 100000 -c 0.001 --leads 3 --bights 157079633 2> err | head -n 14 > out
expect_text out 'a pin every 0.001999999996 mm'
expect_text out 'free run'

# On a mast wrapped in thread, the moves still add up to the crossings.
expect_exit 0 "$PROGRAM" -d 500 -w 1500 -c 0.5 --leads 1001 --bights 1000
tucks=$(awk '/^Pass/ { for (i = 7; i <= NF; i += 2) sum += $i } END { printf "%d", sum }' out)
[ "$tucks" = 1000000 ] || { echo "expected 1000000 tucks, but got $tucks"; exit 1; }

# Five plies on the largest handle in the finest cord, and a picture of them on the mast.
"$PROGRAM" -d 100000 -w 100000 -c 0.001 --leads 3 --plies most 2> err | head -n 14 > out
expect_text out '3 leads, 52359877 bights, 5 plies'
expect_exit 0 "$PROGRAM" -d 500 -w 1500 -c 0.5 --plies most --svg knot.svg
expect_text out 'Ply 5  follow ply 4'
expect_text knot.svg '5 plies'

# The longest hank of the finest cord, on the largest handle. The last knot needs far more than that.
expect_exit 0 "$PROGRAM" -d 100000 -w 100000 -c 0.001 --have 100000 --svg knot.svg
expect_text out '206 leads, 319 bights'
expect_text out 'Cut about 99965.2 m'
"$PROGRAM" -d 10000 -w 10 -c 0.001 --plies most --have 100000 2> err | head -n 4 > out
expect_text out '409 leads, 642976 bights, 5 plies'
expect_text out 'Cut about 100000.0 m'
expect_exit 1 "$PROGRAM" -d 100000 -w 100000 -c 0.001 --leads 99999989 --have 100000
expect_text err 'takes 34557516079.4 m of cord'
expect_exit 1 "$PROGRAM" -d 100000 -w 100000 -c 0.001 --plies 5 --have 4000
expect_text err 'takes 5631.2 m of cord. At most 3 plies fit with the cord that you have'
