# The Stones Are Drawing Something

A terminal animation of a suspiciously bad curling match. Eight stones swerve away from their
sweepers, knock each other sideways and exchange glances, while the rink melts around them. They're
also leaving white crayon on the white ice, and the water won't stick to it. A match takes about a
minute and a half.

## Running it

Build it with `stet build`, which writes tmp/main.

    tmp/main                    # watch match 1
    tmp/main --seed 4           # another match, and another picture
    tmp/main --seed 4 --wax     # its replay, with each stone's wax in its own color
    tmp/main --message "Happy birthday Gran <3"
    tmp/main --drawing boat.txt # your own picture, written as below
    tmp/main --speed 3 --no-questions

It stops once for your guess, before the final stone. Afterward, type `r` for the replay, `n` for
the next match, `m` and a message to have that drawn, or `q`. Keys that you press while something is
playing count for nothing, except for Ctrl-C. Answers from a pipe or a file are taken in order.

A guess is right if one or more of its whole words in a row, run together, are the same as the
animal's name or the message's words run together, whatever the case. A word is a run of A to Z and
digits. So "a puffer fish" is right for a pufferfish, and "its ok" for "it's ok". Plurals, synonyms
and misspellings are wrong: "owls" won't do for an owl.

If you've nothing to go on, type `hint` at the question. That doesn't use up your guess. Dougal says
what kind of thing it is, with a star for each of the answer's letters and digits but the first:

    Dougal cracks. It's a message: P** ** *?

He gives one hint in a match, and a friend with a ticket can ask too. For a drawing, it's about the
first name. His lips are sealed if the hint would give the answer away, as for the message "A" or
":)". To guess that the answer is "hint", type "a hint".

To smuggle a message to a friend, send them a ticket, which doesn't show what it says:

    ticket=$(tmp/main --message "Pub at 8?" --make-ticket)
    tmp/main --ticket "$ticket"

Spaces, tabs and line breaks in a ticket are ignored, so one that an e-mail has wrapped can be
pasted between the quotes as it is.

A ticket with `--wax` is refused. Your friend is offered the replay after the match.

A message has up to 36 characters: A to Z, digits, spaces, `. , ! ? ' " - + = : / ( ) &`, and `<3`
for a heart.

The animation needs a terminal of at least 80 by 24 with Braille characters, and looks better in a
larger one. A pipe or a file gets the highlights as stills, in color only with `--color always`.
Then it asks nothing, unless the answers are piped in too.

## Drawing your own

    cat > boat.txt <<'END'
    # For Gran
    name sailing boat
    name boat
    name yacht
    line 20,70 120,70 105,88 35,88 20,70
    line 70,70 70,5 112,62 70,62
    line 64,14 30,62 64,62 64,14
    clue curve 0,96 20,92 45,98 70,93 95,98 120,92 140,96
    clue circle 135,14 10
    END
    tmp/main --drawing boat.txt --wax    # preview it
    tmp/main --drawing boat.txt          # watch it
    tmp/main --ticket "$(tmp/main --drawing boat.txt --seed 7 --make-ticket)"

| Line | What it means |
|-|-|
| `name TEXT` | What it is, written like a message, with a letter or digit. Give one to three. |
| `line X,Y X,Y ...` | Straight lines through the points, with sharp corners. |
| `curve X,Y X,Y ...` | A smooth line through the points, or a loop if it ends where it began. |
| `circle X,Y R` | A circle with that center and radius. |

The water may show a shape early if its line starts with `clue`. The other shapes are giveaways, and
there has to be at least one.

Numbers are whole, from 0 to 999, and a radius is at least 1. X runs right and Y runs down. Use any
scale, since the drawing is fitted to the ice left of the house. A shape that comes out too small
leaves a dot. A line or a curve needs two different points, and a drawing has at most 400, counting
a circle as one. A curve's points may be any distance apart, and it only crosses itself where they
lead it to. Keywords may be in any case. Blank lines and lines that start with `#` are ignored.

The flood announces the first name, and a guess is right if it's right for any of them. At the menu,
`r` replays the drawing, and `n` and `m` leave it behind. Its ticket holds the whole drawing, so
your friend needs no file.

A bad drawing is refused with the number of its first faulty line. If the stones would need more
than ten ends, it's refused as too much to draw. That depends a little on the seed. The boat takes
one or two ends, and a portrait about three.

## How it works

The picture is never put on the screen. A drawing is read (src/drawing.stet) and cut into strokes
(src/easel.stet), and is then a picture like any other. The stones share out its strokes
(src/conspiracy.stet), and ask their sweepers for the brushing that will get them there
(src/route.stet). The sheet works out where they really go (src/sheet.stet), and a tape records
that, with the wax (src/tape.stet). The show and the replay are both drawn from that tape. The water
is fitted to the screen, so that it shows few enough dots (src/puddles.stet). No collision is
scripted: a stone that's knocked off its line leaves the rest for another.

## How sure it is

Distances are in the rink's units. It's 220 long, and a dot of an 80-column terminal is about 1.5.

**Proved**

The proofs stop short of the printing. That your screen shows what they describe is only tested.

- A stone enters at the hack when it's thrown, moves only as far as its speed takes it, and leaves
  only when it's at rest. Its course changes only by its curl, by a broom that's within reach, or by
  a collision.
- A knock takes two stones that touch and are closing, and trades their speeds along the line
  between them. The boards mirror a stone that's heading into them. Mere touching changes nothing.
  These laws are in src/laws.stet.
- Every bit of wax is one step that a stone took, before the final throw. The match and the replay
  draw no other dots, and the replay draws none before its step is taken.
- A finished match has no gap and no stray wax over 1.5, measured between the ends of the steps and
  the picture that the stones were given. A giveaway can't pass for another line, or the other way
  round. Making that picture from your message or drawing is only tested.
- The frames before the final throw, taken together, show at most a third of the wax's dots and a
  twentieth of the giveaways' dots, at any size. The thaw keeps to the same shares of the stones'
  steps, but the frames are only proved to keep them in dots.
- A match plays up to the final throw before it reads your guess. If it's asking, the final stone
  then waits for a line that doesn't ask for a hint, or for the input to end. That nothing outside
  the match, such as the menu, shows the flood sooner is only tested.
- Dougal gives a hint only when he's asked, and at most once in a match. The verdict is told truly
  whether he did. That his hint shows just one letter or digit, and that `hint` is never judged as
  your guess, are only tested.
- With a ticket, the replay draws no wax until a match has been played, whatever the options.
- A drawing that's accepted has one to three names, a giveaway and at most 400 points, though
  counting the points is only tested. Its match has at most ten ends. It's only put on a ticket once
  the stones have finished it at that seed.
- A refusal, which exits with 2, comes before any match, replay or ticket.
- A match, its frames and its captions use no clock and no outside randomness. The compiler checks
  that one.

**Checked on every run**
- That the stones finish. One that can't keep to its line hands it to another, and the whole match
  is played before its first frame. A drawing is refused after ten ends, and the program would give
  up on a portrait or a message after 30. None of 8,000 trials of those took more than 5.
- That the hack is clear for each throw.

**Only tested,** which is where the proofs stop
- That the stones are given the right picture. A reader in the tests spells each message back from
  its picture, by the letters' shapes in src/specimen.txt. The wobble that's added afterward is only
  tested to be small. That specimen, the portraits and which of their strokes are giveaways were
  judged by eye.
- That a message has as few words split as possible, in the largest letters that allows, against
  every other way to lay it out.
- That a drawing is read as it was written, and refused at the right line. That its strokes follow
  its shapes, fill the ice, keep their corners and close their rings, whatever its names.
- That a curve goes through its points in order, doesn't double back between two, and has no loop
  unless they lead it across itself.
- That the six portraits are accepted when they're traced as drawings, and that the most awkward
  drawings that we could think of are refused within ten seconds. They take about one, or two for
  a ticket with a curve.
- Which dots a step covers, and turning those into Braille. The tests count the shares again in
  whole frames, and the third in what a pipe and a terminal get.
- That there's something to see: some lines of a portrait or the boat show before the guess, though
  another drawing may show none. The flood shows every dot that no duck or stone is sitting on. That
  the thaw lets go of all the wax by then is proved.
- A frame's wax has water behind it and has already been laid. The replay ends with the same dots as
  the flood.
- The captions and the scenery give nothing away before the flood.
- A message is taken whole or refused, a ticket reads back as it was written, however it's wrapped,
  and doesn't show its words, and a mistyped one is refused.
- An old ticket still plays, and five matches have the same throws and paths as before, going by
  their totals. One whose curves now need more than ten ends gets a second try with harder throws.
  In 1,600 trials near the limit, 107 needed that, and none then took more than eight ends.
- Some wax is on the screen whenever the commentator points out a line or a curve, even for a
  drawing that goes over one small patch again and again.
- A duck is on the screen when he announces them, which he does in at least nine portrait matches in
  ten. The only drawing in that test is the boat.
- The question is printed once, after the last end's result, and the next frame after the guess is
  the final stone's, in a pipe and on a terminal.
- Keys that are pressed while something is playing answer neither the question nor the menu, and
  Ctrl-C leaves the terminal as it was. test/keyboard.py tries that on a real one, and needs Python.
- Which lines ask for a hint, what it says, and that there's none if it would give the answer away.
  That it's printed once and stays on a terminal, and that asking changes nothing else but what
  Agnes says about a right guess.
- Which guesses are right, against a slow model of the rule above.
- How fast a stone is thrown, curls and slows, and so that its steps are too short to be jumps.
  Sweepers don't jump either, a knock keeps momentum and energy, and the boards keep the stones in.
- The trigonometry and distances, which the proofs take as they are.
