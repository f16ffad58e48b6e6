#!/bin/sh
# Runs the built program as a spectator would, and with the largest inputs that it takes.
set -e

printf 'a walrus\nr\nq\n' | "$PROGRAM" > match.txt
grep -q 'portrait of the umpire as a walrus' match.txt
grep -q 'You guessed it' match.txt
grep -q 'The replay, with the wax showing' match.txt

# Another process plays the same match from the same seed.
printf 'a walrus\nr\nq\n' | "$PROGRAM" --seed 1 | cmp - match.txt

# W has the most strokes of any letter.
longest=WWWWWWWWWWWWWWWWWWWWWWWWWWWWWWWWWWWW
ticket=$("$PROGRAM" --seed 4294967295 --message $longest --make-ticket)
"$PROGRAM" --ticket "$ticket" --no-questions | grep -c "a message for you: $longest" > /dev/null

# A guess may be any length, and needn't be text.
head -c 5000000 /dev/zero | tr '\0' '\377' | "$PROGRAM" > noise.txt
grep -q 'You guessed wrong' noise.txt

# Each of these million words starts to spell the message, and only the last 36 finish it.
{ yes W | head -n 1000000 | tr '\n' ' '; echo X; } | "$PROGRAM" --message "${longest#W}X" > long.txt
grep -q 'You guessed it' long.txt

# However often Dougal is asked, he cracks once, and the guess is still to come.
{ yes hint | head -n 100000; echo $longest; } | "$PROGRAM" --ticket "$ticket" > nagged.txt
test "$(grep -c '^Dougal cracks.*: W\*\{35\}$' nagged.txt)" = 1
test "$(grep -c 'lips are sealed' nagged.txt)" = 99999
grep -q 'Agnes knows exactly who talked' nagged.txt

status=0
"$PROGRAM" --message "${longest}W" 2> refused.txt || status=$?
test $status = 2
grep -q 'can carry 36 characters' refused.txt

# Input that can't be read stops the match at the question, before anything is given away.
status=0
"$PROGRAM" < . > stopped.txt 2> reason.txt || status=$?
test $status = 1
grep -q "standard input.*it's a folder" reason.txt
grep -q 'What are they drawing?' stopped.txt
test "$(grep -c -e 'The final stone' -e walrus stopped.txt)" = 0
