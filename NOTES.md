# Notes

## Open questions
- What if an old ticket's mended curve won't fit in ten ends, even with harder throws? It can't then
  both play (rule 8) and keep to ten ends (rule 9), and for now it would be refused. No such ticket
  has been found.

## Rules that must always hold
1. Every line that I see was really traveled by a stone, and the replay shows that same wax.
2. A stone changes course only by its curl, a broom that can reach it, or a collision. It never jumps.
3. I can't tell what the picture is until the final stone. Wax on dry ice is invisible, and before
   that stone at most a third of the wax shows, and at most a twentieth of the giveaways (a face, a
   message's letters, or a drawing's shapes that aren't clues). Both shares hold in the dots on my
   screen, as well as in the stones' steps. They're what "unguessable" means, even where a twentieth
   of a long message is a whole letter. A drawing's names aren't printed before the flood.
4. By the end I see the whole picture, with no stray lines. Neither a gap nor a stray is over 1.5,
   which is about a dot of an 80-column terminal.
5. The same seed and message, or seed and shapes, always give the same match. A drawing's names
   never affect the stones' paths.
6. My friend gets the message or drawing that I wrote, and can't read it before the flood, whatever
   options come with the ticket. So a ticket with `--wax` is refused. A message or drawing that
   can't be drawn is refused before any frame or ticket, never cut short.
7. I'm asked for my guess when only the final stone is left, and no sooner.
8. Every seed's stones travel as they do today, and tickets that I've already sent still play. One
   with a curve, or with words that don't all fit whole, plays its picture by today's rules, however
   it looked when it was sent.
9. No file or ticket crashes or hangs the program. A drawing that needs more than ten ends at its
   seed is refused within ten seconds, and one as detailed as a portrait is accepted.
10. Asking for a hint never uses up my guess, and the rest of the match plays just as it would have.
11. Dougal only gives a hint if I ask, and at most one in a match. It shows the kind of thing, the
    answer's spaces and punctuation, and its first letter or digit. Rules 3 and 6 still hold, so he
    won't give one whose hangman would be a right guess as it stands. That's when a message or a
    drawing's first name has fewer than two letters and digits, or when the only letter or digit of
    another of its names is the one that he'd fill in. His lips then stay sealed, even about the
    kind of thing.
12. At the keyboard, nothing that I type during a match, its flood or a replay answers the question
    or the menu. Ctrl-C still stops the program at once, and leaves my terminal as it was.
13. A curve has no loop or spike that I didn't draw. It goes through its points in order, and never
    doubles back between one and the next, however they're spaced.

## Other rules
- Seeds go through six portraits in turn, starting with the walrus at 1, which is the default. The
  seed also picks the throws, the thaw, the commentary and one of four revenges.
- Each stone has its own weight, size of swerve and taste for collisions, as well as its own lines.
- A stone may lift its crayon between lines, so it doesn't leave wax everywhere it goes.
- The boards count as a collision, and sweeping turns a stone far more sharply than it does in life.
- A throw waits until the hack is clear. If a stone stays there, the end has no more throws.
- An end is worth one point, to the team that's nearest the button if it's in the house. The final
  stone always stops on the button, and the umpire never counts it.
- The ice melts last over the giveaways, so the island's outline hints at where they are.
- The water may stop rising a while before the final stone, to keep rule 3. When it stops, and so
  when a duck lands, can depend on the terminal's size. The stones don't, and nor do the captions,
  except that one which points out wax may be left out.
- Whenever the ducks are announced, one is in the frame. At least nine portrait matches in ten
  announce them. A duck hovers until there's water to land on, and is drawn in front of a stone.
- A message is drawn in capitals, on up to three lines of 15 characters. As few words are split as
  possible, and the letters are as large as that allows. A word on three lines counts as one.
- A drawing has no border, and gets the usual lean and wobble. Lines that are drawn twice cost the
  stones twice. A point that's repeated at once counts toward the 400, and changes nothing else.
- A number in a drawing is digits alone, and may start with zeros. A comment takes a whole line, and
  needn't be UTF-8. A byte-order mark is ignored. Any other line is faulty once it passes 64 KB
  without its extra spaces, so that an endless file is refused. Only thousands of leading zeros
  could make a good line that long.
- A `line` that turns by 35 degrees or less is drawn without a break, which rounds it very slightly.
- A curve's points lead it across itself where straight lines through them would cross or touch.
  Anywhere else, two parts that would swing across each other are pulled straighter until they
  don't. Parts that are under a dot apart can still run together on the screen.
- If a ticket's drawing has a curve and needs more than ten ends, the stones try again, all thrown
  harder. That's so that one which was sent before rule 13 still plays in ten (rule 8). A drawing
  from a file gets no second try, so no new ticket needs one.
- The commentator points out a line or a curve by how many steps of wax are wet, but only if some
  wax will be on my screen for as long as his words are. Otherwise he leaves that remark out. If a
  drawing goes over the same small patch several times, the wax may be only a speck.
- The faulty line of a drawing with too many names or points is the one that goes over the limit.
  One with no name or no giveaway has no faulty line.
- A ticket is scrambled, not encrypted. Anyone with the program can play it. It doesn't hold a
  drawing's comments. Any kind of space in it is ignored, even a non-breaking one.
- A message with no words has to be guessed with its own punctuation, set apart by spaces.
- A guess that isn't right is close if it has a whole word such as "umpire" for a portrait, "note"
  for a message or "doodle" for a drawing, or its plural. Words aren't run together for that. A
  blank guess isn't judged.
- On a terminal, a hint takes the place of the question's first line until I answer. "Dougal's lips
  are sealed." goes at the start of the second line, so it doesn't hide the hint. Stills print each
  as one line, below the question.
- A hint that Dougal wouldn't give doesn't change the verdict.
- Typing ahead counts for nothing on a terminal that gets stills, too. If a paste is still arriving
  when the question or the menu is due, they wait for it to end.
- At the menu, an empty line quits. Once the input ends, nothing more is asked.
- Nothing is asked if the input is a keyboard and the output is a pipe or a file.
- A terminal that's too small gets stills, and a note on standard error. Its size is read once.
- A bad option, message, drawing or ticket exits with 2. Input or a file that can't be read exits
  with 1.
