#!/bin/sh
# At least nine portrait matches in ten announce the ducks.
set -e

announced=0
for seed in $(seq 1 120); do
  "$PROGRAM" --seed $seed --no-questions > match.txt
  if grep -q 'Ducks are moving in' match.txt; then announced=$((announced + 1)); fi
done
test $announced -ge 108
