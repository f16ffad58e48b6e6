# The Stones Are Drawing Something

A terminal animation of a suspiciously bad curling match. Eight stones swerve away from their
sweepers, knock each other sideways and exchange glances, while the rink melts around them. They're
also leaving white crayon on the white ice, and the water won't stick to it. A match takes about a
minute and a half.

## Running it

Build it with `stet build`, which writes tmp/main.

    tmp/main                    # watch match 1
    tmp/main --seed 4           # another match, and another picture
    tmp/main --seed 4 --wax     # its replay, with each stone's wax in its own color
    tmp/main --message "Happy birthday Gran <3"
    tmp/main --speed 3 --no-questions

It stops once for your guess, before the final stone. Afterward, type `r` for the replay, `n` for
the next match, `m` and a message to have that drawn, or `q`.

To smuggle a message to a friend, send them a ticket, which doesn't show what it says:

    ticket=$(tmp/main --message "Pub at 8?" --make-ticket)
    tmp/main --ticket "$ticket"

A message has up to 36 characters: A to Z, digits, spaces, `. , ! ? ' " - + = : / ( ) &`, and `<3`
for a heart.

The animation needs a terminal of at least 80 by 24 with Braille characters, and looks better in a
larger one. A pipe or a file gets the highlights as stills, in color only with `--color always`.

## How it works

The picture is never put on the screen. The stones share out its strokes (src/conspiracy.stet), and
ask their sweepers for the brushing that will get them there (src/route.stet). The sheet works out
where they really go (src/sheet.stet), and a tape records that, with the wax (src/tape.stet). The
show and the replay are both drawn from that tape. No collision is scripted: a stone that's knocked
off its line leaves the rest for another.

## How sure it is

**Proved**
- On the tape, a stone enters at the hack, never jumps, and leaves only when it's at rest. Its
  course changes only by its curl and by a broom that's within reach, unless it's touching another
  stone or the boards. How it bounces then is only tested.
- Every bit of wax on the tape is one step that a stone took.
- The wax that the thaw hands over for drawing is wax from the tape. Before the final throw, that's
  at most a third of it, and at most a twentieth of the giveaways, such as a face or a message's
  letters. After the flood, it's as much as has been laid. Which strokes are giveaways was judged
  by eye.

**Only tested**
- The frames show wax only under water and only where a stone went, and the replay ends with the
  same dots as the flood.
- The stones draw the whole picture and no stray lines. That they finish at all is checked on every
  run: the program would panic after 30 ends. None of 16,000 trial matches took more than 7.
- A seed always gives the same match, and no caption names the picture early.
- A message loses no letter, a ticket reads back as it was written, and a mistyped one is refused.
- The trigonometry and distances, which the proofs take as they are.
