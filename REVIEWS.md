# Reviews

## 2027-01-07, at 26b0769

Tried, with the built program:
- 24,000 piped matches of portraits, random messages and generated drawings, and 3,000 more as
  stills on terminals from 80 by 24 to 300 by 80. None crashed, hung or showed over a third early.
- The animation on terminals from too small to 500 by 200, with hints, guesses, the menu and Ctrl-D.
- Drawings of 400 points, of which the slowest took a second. Files that were cut short, doubled,
  linked, piped, slow to arrive, in UTF-16 or the program's own output. Torn tickets, odd options,
  and odd guesses and ways to type `hint`.

### Bugs

**1. A `curve` gets loops and spikes that I didn't draw, where two points are close together.**
Run `tmp/main -d arch.txt --no-questions` on this file, and look at the flood:

    name arch
    curve 0,100 100,0 101,0 200,100

It should be a plain arch. Each point is to the right of the last, README.md says that a curve is "a
smooth line through the points", and rule 4 of NOTES.md allows no stray lines. With `100,0` in place
of `101,0`, it is a plain arch. But the line doubles back and crosses itself, which leaves two
nearly straight sides with a closed loop on top, four columns wide and two rows high:

         ⠰⡏⠉⢳
          ⢳⣠⠏
         ⢀⡔⠙⢦⡀
       ⢀⡴⠋   ⠙⢦⡀

Ordinary shapes get it too, with no warning:
- A hill with a rounded top, `curve 0,100 95,0 105,0 200,100`, is a sharp peak with a knob on it. I
  saw that in a pipe, and on a terminal of 80 by 24 at seeds 1 to 3.
- A box with rounded corners, `curve 10,0 190,0 200,10 200,90 190,100 10,100 0,90 0,10 10,0`, has
  spikes sticking out of its corners.

### For the owner to decide

- **A stray Enter during the animation uses up the guess.** Press it once after the first end, and
  the match doesn't stop at the question. It ends with "The stones thank you for not telling."
  Press it twice, and the menu quits too. So a friend with a ticket can lose both guess and hint.
- **One long word gets the short ones split too.** "Congratulations! Love you Gran" is drawn as
  CONGRATULA, TIONS! LOV and E YOU GRAN. NOTES.md says that words are split only if nothing else
  fits, and LOVE would fit whole.
- **The question can point at lines that aren't there.** "Those lines can't be an accident" came
  with no wax showing for 70 of 991 generated drawings, and 45 of those had clues. A lone
  `circle 5,5 5` does it at seed 1, on a terminal of 80 by 24. The commentator's "white line" can be
  missing too, as NOTES.md says, but I only saw that with one clue repeated 30 times.
- **A ticket that has been wrapped onto several lines is "torn",** though all of it was copied. The
  boat's is 349 characters long, so an e-mail may well wrap it.

I also tried three other gaps that the notes name, and saw no harm: the island's outline, a
twentieth of a long message, and the hint that's held back. A stream of comments that never ends
(`yes '# x' | tmp/main -d /dev/stdin`) is read without end, but no real file is one.

## 2027-01-07, a second look, at a883617

Tried, with the built program, where the first review didn't look:
- The animation under Ctrl-C, other signals, a pause, stray keys, a resize, and several settings of
  `TERM` and `NO_COLOR`. No interruption showed the picture early.
- 600 sessions against the build from before hints, and 400 of them against the one from before
  drawings. Only the question's second line differed. 400 tickets played just as their messages and
  drawings did.
- 4,500 matches as stills at four sizes, comparing the scoreboard with the captions, and the flood
  with the replay. They agreed, but for a few dots behind a duck or a stone.
- The floods of all six portraits, 12 messages and 24 everyday drawings, by eye. None of those
  drawings was refused at any of 300 seeds.
- 20,000 runs of messages that repeat one character, and of sparse drawings that reach the ice's
  corners, at random seeds. None crashed, hung or was refused.

### Bugs

The first review's `curve` bug is still open, since no code has changed. There's one more.

**2. A key pressed during the animation is wiped from the screen, but still spoils my guess.**
Run `tmp/main` on a terminal of 80 by 24. A few seconds in, press `q` once, without Enter, as anyone
might who wants to leave. Nothing seems to happen. At the question, type `hint` and Enter. The
screen has `hint` alone:

     One stone to go. Those lines can't be an accident. What are they drawing?
     Type a guess, or hint, or just press Enter.
    hint

Dougal should crack, and the question should stay open. The ticket says so for `hint` alone at the
question, and rule 10 of NOTES.md says that asking never uses up my guess. But there's no hint, the
final stone is thrown, and the verdict is "You guessed wrong, but so did the ducks."

A right guess is lost in the same way. Press the right arrow during the animation, and type `walrus`
at the question, and it's "You guessed wrong". Without that key, it's "You guessed it!"

This isn't the first review's stray Enter, which README.md covers as a line that was typed earlier.
Here the match does stop and ask, and nothing on the screen shows that the line has already begun.

### For the owner to decide

- **The picture is scrambled if the window shrinks during a match.** NOTES.md says that the size is
  read once. Going from 160 by 48 to 80 by 24, every row wraps and the top scrolls away, right
  through to the flood and the menu. A terminal of 80 by 24 that reports no size, as a serial
  console may, gets that from the start, with no note. Try `stty rows 0 cols 0; tmp/main`.
- **The animation paints over what was on the screen.** I made a ticket and then watched a match in
  the same tmux window, and the ticket was gone, from the scrollback too. It can be made again.
- **Giving up can count as a right guess.** "no idea" gets "You guessed it!" for the message "No!",
  and so does "a walrus" for "A+". That follows README.md's rule.
- **`-m=hi` smuggles "=HI",** though `--message=hi` means "HI". With `--make-ticket` the sender
  never sees that.

## Mended since

Both bugs above, and the stray Enter, the split words, the missing lines and the wrapped tickets.
The second look's four points for the owner are still open.
