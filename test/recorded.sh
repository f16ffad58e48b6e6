#!/bin/sh
# A ticket that has been sent has to go on playing the same match, so these replays mustn't change.
set -e

# Expects this checksum of the replay at seed 1, for the rest of the arguments.
replays_as() {
  recorded=$1
  shift
  "$PROGRAM" "$@" --seed 1 --wax --no-questions > replay.txt
  test "$(cksum < replay.txt | cut -d ' ' -f 1)" = "$recorded"
}

cat > boat.txt <<'END'
# For Gran
name sailing boat
name boat
name yacht
line 20,70 120,70 105,88 35,88 20,70
line 70,70 70,5 112,62 70,62
line 64,14 30,62 64,62 64,14
clue curve 0,96 20,92 45,98 70,93 95,98 120,92 140,96
clue circle 135,14 10
END
replays_as 3368519497 --drawing boat.txt

cat > box.txt <<'END'
name box
curve 10,0 190,0 200,10 200,90 190,100 10,100 0,90 0,10 10,0
END
replays_as 1129645743 --drawing box.txt

# One of these words has to be split.
replays_as 347567941 --message 'Congratulations! Love you Gran'
