# Notes

## Rules that must always hold
1. Every line that I see was really traveled by a stone, and the replay shows that same wax.
2. A stone changes course only by its curl, a broom that can reach it, or a collision. It never jumps.
3. I can't tell what the picture is until the final stone. Wax on dry ice is invisible, and before
   that stone at most a third of the wax shows, and at most a twentieth of the giveaways (a face, a
   message's letters, or a drawing's shapes that aren't clues). Both shares hold in the dots on my
   screen, as well as in the stones' steps. They're what "unguessable" means, even where a twentieth
   of a long message is a whole letter. No message or name is printed before the flood, and no
   option lets a friend with a ticket see it sooner.
4. By the end I see the whole picture, with no stray lines. Neither a gap nor a stray is over 1.5 of
   the rink's 220 units, which is about a dot of an 80-column terminal.
5. The same seed and message, or seed and shapes, always give the same match, in later versions too.
   So a ticket that I've sent goes on playing as it does today. Neither a drawing's names nor the
   terminal's size affects the stones' paths.
6. My friend gets the message or drawing that I wrote. One that can't be drawn is refused before any
   frame or ticket, never cut short.
7. No file or ticket crashes or hangs the program. A drawing that needs more than ten ends at its
   seed is refused within ten seconds, and one as detailed as a portrait is accepted. A ticket with
   a curve first gets a second try, with every stone thrown harder, since it may have been sent when
   curves had another shape. If it needs more than ten ends even then, it's refused. A file gets no
   second try, so no new ticket needs one.
8. A curve has no loop or spike that I didn't draw. It goes through its points in order, and never
   doubles back between one and the next, however they're spaced. It only crosses itself where
   straight lines through its points would cross or touch.
9. I'm asked for my guess when only the final stone is left, and no sooner.
10. Dougal only gives a hint if I ask, and at most one in a match. Asking never uses up my guess. It
    changes nothing else but the verdict on a right guess, and that only if he gave the hint.
11. A hint shows the kind of thing, the answer's spaces and punctuation, and its first letter or
    digit. Dougal says nothing, even about the kind, if that would be a right guess as it stands.
    That's when a message or a drawing's first name has fewer than two letters and digits, or when
    the only letter or digit of another of its names is the one that he'd fill in.
12. At the keyboard, nothing that I type during a match, its flood or a replay answers the question
    or the menu, even with stills. Ctrl-C stops the program at once, and leaves my terminal as it
    was.

## Other rules

### The match
- Seeds go through six portraits in turn, starting with the walrus at 1. The seed also picks the
  throws, the thaw, the commentary and one of four revenges. After the last seed comes match 0.
- Each stone has its own weight, size of swerve and taste for collisions, as well as its own lines.
- A stone may lift its crayon between lines, so it doesn't leave wax everywhere it goes.
- The boards count as a collision, and sweeping turns a stone far more sharply than it does in life.
- A throw waits until the hack is clear. If a stone stays there, the end has no more throws.
- An end is worth one point, to the team that's nearest the button if it's in the house. The final
  stone always stops on the button, and the umpire never counts it.
- The ice melts last over the giveaways, so the island's outline hints at where they are.
- The water may stop rising a while before the final stone, to keep rule 3. When it stops, and so
  when a duck lands, can depend on the terminal's size.
- The commentator points out a line or a curve by how many steps of wax are wet, but only if some
  wax, even a speck, will be on my screen for as long as his words are. Otherwise he leaves that
  remark out. No other caption depends on the terminal's size.
- Whenever the ducks are announced, one is in the frame. At least nine portrait matches in ten
  announce them. A duck hovers until there's water to land on, and is drawn in front of a stone.

### Messages, drawings and tickets
- A message is drawn in capitals, on up to three lines of 15 characters. As few words are split as
  possible, and the letters are as large as that allows. A word on three lines counts as one.
- A drawing has no border, and leans and wobbles as every picture does. Lines that are drawn twice
  cost the stones twice. A point that's repeated at once counts toward the 400, and does no more.
- A number in a drawing is digits alone, and may start with zeros. A comment takes a whole line, and
  needn't be UTF-8. A byte-order mark is ignored. Any other line is faulty once it passes 64 KB
  without its extra spaces, so that an endless file is refused.
- A `line` that turns by 35 degrees or less is drawn without a break, which rounds it very slightly.
- Two parts of a curve that would swing across each other are pulled straighter, to keep rule 8.
  Parts that are under a dot apart can still run together on the screen.
- The faulty line of a drawing with too many names or points is the one that goes over the limit.
  One with no name or no giveaway has no faulty line.
- A ticket doesn't hold a drawing's comments. Even a non-breaking space in it is ignored.

### The question and the menu
- A message with no words has to be guessed with its own punctuation, set apart by spaces.
- A guess that isn't right is close if it has a whole word such as "umpire" for a portrait, "note"
  for a message or "doodle" for a drawing, or its plural. Words aren't run together for that. A
  blank guess isn't judged.
- On a terminal, a hint takes the place of the question's first line until I answer. "Dougal's lips
  are sealed." goes at the start of the second line, so it doesn't hide the hint. Stills print each
  as one line, below the question.
- If a paste is still arriving when the question or the menu is due, they wait for it to end.
- The menu also takes `replay`, `next`, `message` and `quit`, in any case, and an empty line quits.
  A message there keeps the match's seed. Once the input ends, nothing more is asked.

### The terminal and the command line
- A terminal that's too small gets stills, and a note on standard error. One with `TERM=dumb` gets
  plain stills and no note, and `NO_COLOR` only takes away the color. One that reports no size is
  taken to be large enough.
- The animation paints over what was on the screen.
- A short option takes no `=`, so `-m=hi` is the message "=HI".
- A bad option, message, drawing or ticket exits with 2. Input or a file that can't be read exits
  with 1.
