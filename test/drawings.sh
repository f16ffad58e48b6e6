#!/bin/sh
# Gives the built program the largest and most awkward drawings. Each has ten seconds.
set -e

# Expects a refusal with these words, for the rest of the arguments.
refused() {
  words=$1
  shift
  status=0
  timeout 10 "$PROGRAM" "$@" > out.txt 2> err.txt < /dev/null || status=$?
  test $status = 2
  test ! -s out.txt
  grep -q "$words" err.txt
}

repeat() { yes "$2" | head -n "$1"; }

{ echo name scribble; printf 'line '; repeat 200 '0,0 999,500' | tr '\n' ' '; } > scribble.txt
{ echo name rings; repeat 400 'circle 0,0 999'; } > rings.txt

# Strokes that are all in one place are the hardest for a stone to choose between.
{ echo name heap; echo 'line 0,0 999,540'; repeat 398 'circle 0,0 1'; } > heap.txt

# A curve's sides are the hardest to keep apart when they're long and close together.
{ echo name fan; printf 'curve '; seq -f '0,0 999,%g' 1 200 | tr '\n' ' '; } > fan.txt
for file in scribble.txt rings.txt heap.txt fan.txt; do
  refused 'too much to draw' -d $file
  refused 'too much to draw' -d $file --make-ticket
done

# This has the most shapes that a drawing can have.
{ echo name spots; for i in $(seq 0 399); do echo "circle $((i % 25 * 40)),$((i / 25 * 35)) 1"; done; } > spots.txt
timeout 10 "$PROGRAM" -d spots.txt --no-questions > spots.out
grep -q 'It is a drawing for you: SPOTS' spots.out
ticket=$(timeout 10 "$PROGRAM" -d spots.txt --make-ticket)
timeout 10 "$PROGRAM" --ticket "$ticket" --no-questions | cmp - spots.out

# A file may be any length, and needn't be text or even end.
{ printf '#'; head -c 20000000 /dev/zero; repeat 1000000 ''; cat spots.txt; } > long.txt
timeout 10 "$PROGRAM" -d long.txt --no-questions | cmp - spots.out
refused 'line 1:' -d /dev/zero
