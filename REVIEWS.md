# Reviews

## 2027-01-07, at 26b0769

Tried, with the built program:
- 24,000 piped matches of portraits, random messages and generated drawings, and 3,000 more as
  stills on terminals from 80 by 24 to 300 by 80. None crashed, hung or showed over a third early.
- The animation on terminals from too small to 500 by 200, with hints, guesses, the menu and Ctrl-D.
- Drawings of 400 points, of which the slowest took a second. Files that were cut short, doubled,
  linked, piped, slow to arrive, in UTF-16 or the program's own output. Torn tickets, odd options,
  and odd guesses and ways to type `hint`.

### Bugs

**1. A `curve` gets loops and spikes that I didn't draw, where two points are close together.**
Run `tmp/main -d arch.txt --no-questions` on this file, and look at the flood:

    name arch
    curve 0,100 100,0 101,0 200,100

It should be a plain arch. Each point is to the right of the last, README.md says that a curve is "a
smooth line through the points", and rule 4 of NOTES.md allows no stray lines. With `100,0` in place
of `101,0`, it is a plain arch. But the line doubles back and crosses itself, which leaves two
nearly straight sides with a closed loop on top, four columns wide and two rows high:

         ⠰⡏⠉⢳
          ⢳⣠⠏
         ⢀⡔⠙⢦⡀
       ⢀⡴⠋   ⠙⢦⡀

Ordinary shapes get it too, with no warning:
- A hill with a rounded top, `curve 0,100 95,0 105,0 200,100`, is a sharp peak with a knob on it. I
  saw that in a pipe, and on a terminal of 80 by 24 at seeds 1 to 3.
- A box with rounded corners, `curve 10,0 190,0 200,10 200,90 190,100 10,100 0,90 0,10 10,0`, has
  spikes sticking out of its corners.

### For the owner to decide

- **A stray Enter during the animation uses up the guess.** Press it once after the first end, and
  the match doesn't stop at the question. It ends with "The stones thank you for not telling."
  Press it twice, and the menu quits too. So a friend with a ticket can lose both guess and hint.
- **One long word gets the short ones split too.** "Congratulations! Love you Gran" is drawn as
  CONGRATULA, TIONS! LOV and E YOU GRAN. NOTES.md says that words are split only if nothing else
  fits, and LOVE would fit whole.
- **The question can point at lines that aren't there.** "Those lines can't be an accident" came
  with no wax showing for 70 of 991 generated drawings, and 45 of those had clues. A lone
  `circle 5,5 5` does it at seed 1, on a terminal of 80 by 24. The commentator's "white line" can be
  missing too, as NOTES.md says, but I only saw that with one clue repeated 30 times.
- **A ticket that has been wrapped onto several lines is "torn",** though all of it was copied. The
  boat's is 349 characters long, so an e-mail may well wrap it.

I also tried three other gaps that the notes name, and saw no harm: the island's outline, a
twentieth of a long message, and the hint that's held back. A stream of comments that never ends
(`yes '# x' | tmp/main -d /dev/stdin`) is read without end, but no real file is one.
