# The Stones Are Drawing Something

This program animates a suspiciously bad curling match in your terminal. The eight stones keep
missing, because they're secretly drawing in white crayon on the white ice. As the rink melts, the
water runs off the wax and a few lines appear. You get one guess at the picture. Then the final
stone's wake floods the rink, and shows all of it.

The picture is a portrait of the umpire as an animal, unless you give the stones a message or a
drawing of your own. You can send either one to a friend as a surprise.

## Watching a match

Build the program, and run it. A match takes about a minute and a half.

    stet build
    tmp/main

The animation needs a terminal of at least 80 by 24 with Braille characters, and looks better in a
larger one. The terminal's size is read once, so don't shrink the window during a match.

The match stops before the final stone to ask for your guess. Afterward, type `r` for a replay with
the wax showing, `n` for the next match, `m` and a message to have that drawn, or `q` to quit. Keys
that you press while something is playing count for nothing, except for Ctrl-C.

A pipe or a file gets the highlights as stills, in color only with `--color always`. Nothing is
asked then, unless the answers are piped in too, when they're taken in order. This plays the first
match, asks for a hint, guesses and quits:

    printf 'hint\na walrus\nq\n' | tmp/main

These are some of the lines that it prints, with a part of the flooded rink:

     One stone to go. Those misses can't be an accident. What are they drawing?
    Dougal cracks. It's an animal: W*****
    ...
    |  ~                                    ⢀⡠⠴⠒⠊⠉⠉⡇     ⠘⡆ ⠈⠉⠙⠒⢦⡀
    |            ~                  ~ ~    ⣰⠋     ⢸⠁      ⢧      ⢱⡀
    )          ~~                          ⡇      ⡎       ⠸⡄      ⠇
    |                               ⣀⣀⣀⡠⠤⢤⠼⠔⠒⠒⠒⠒⠒⠒⠚⠉⠉⠉⠉⠉⠉⠉⠉⠉⠉⠉⠉⠉⠉⠉⠉⠻⣕⠒⠒⠢
    !                    ~         ⠉⠁  ⢀⡴⠋                   ⢀⡀    ~⠈⠳⣄
    )                                 ⢠⠞      ⡔⠛⠲⡄       ~  ⢰⠋⠉⠹⡄     ⠈⢦~
    )                  ~             ⢠⠏       ⢧⣀⣀⡼          ⠘⠦⠤⠞⠁      ⠈⢧~
    ...
     It is an enormous portrait of the umpire as a walrus.
    ...
    That was match 1. You guessed it! Agnes knows exactly who talked.

Dougal and Agnes are two of the stones. He can't keep a secret, and she wishes that he would.

A seed picks the match and its portrait, and is 1 by default. `tmp/main --help` lists every option.

    tmp/main --seed 4                   # watch another match
    tmp/main --seed 4 --wax             # go straight to its replay
    tmp/main --speed 3 --no-questions   # watch it faster, and without stopping

### Guesses and hints

A guess is right if one or more of its whole words in a row, run together, are the same as the
animal's name or the message's words run together, whatever the case. A word is a run of A to Z and
digits. So "a puffer fish" is right for a pufferfish, "its ok" for "it's ok", and even "no idea" for
"No!". Plurals, synonyms and misspellings are wrong, so "owls" won't do for an owl.

If you type `hint` at the question, Dougal says what kind of thing it is, with a star for each of
the answer's letters and digits but the first. That doesn't use up your guess. He gives one hint in
a match, and none if it would give the answer away, as for the message "A" or ":)". To guess that
the answer is "hint", type "a hint".

## Sending a message

A message has up to 36 characters. It can use A to Z, digits, spaces, `. , ! ? ' " - + = : / ( ) &`,
and `<3` for a heart.

    tmp/main --message "Happy birthday Gran <3"

To surprise a friend, make a ticket, which is a code that doesn't show what it says. The first of
these commands prints one, and your friend plays it with the second.

    tmp/main --message "Pub at 8?" --make-ticket
    tmp/main --ticket 4njm4jbl2janj7lqmcuou6uyrq3a

Spaces, tabs and line breaks in a ticket are ignored, so one that an e-mail has wrapped can be
pasted between quotes as it is. Your friend can ask for a hint, but only gets the replay after the
match, so a ticket with `--wax` is refused. A ticket is scrambled, not encrypted, and anyone with
the program can play it.

## Drawing your own picture

Write the drawing in a file, with a name or a shape on each line.

    cat > boat.txt <<'END'
    # For Gran
    name sailing boat
    name boat
    name yacht
    line 20,70 120,70 105,88 35,88 20,70
    line 70,70 70,5 112,62 70,62
    line 64,14 30,62 64,62 64,14
    clue curve 0,96 20,92 45,98 70,93 95,98 120,92 140,96
    clue circle 135,14 10
    END
    tmp/main --drawing boat.txt --wax           # preview it
    tmp/main --drawing boat.txt                 # watch it
    tmp/main --drawing boat.txt --make-ticket   # send it

| Line | What it means |
|-|-|
| `name TEXT` | What it is, written like a message, with a letter or digit. Give one to three. |
| `line X,Y X,Y ...` | Straight lines through the points, with sharp corners. |
| `curve X,Y X,Y ...` | A smooth line through the points, or a loop if it ends where it began. |
| `circle X,Y R` | A circle with that center and radius. |

The water may show a shape early if its line starts with `clue`. The other shapes are giveaways,
which stay almost wholly hidden until the flood, as a portrait's face and a message's letters do.
There has to be at least one.

Numbers are whole, from 0 to 999, and a radius is at least 1. X runs right and Y runs down. Use any
scale, since the drawing is fitted to the ice left of the target rings. A shape that comes out too
small leaves a dot. A line or a curve needs two different points, and a drawing has at most 400,
counting a circle as one. A curve's points may be any distance apart. Keywords may be in any case.
Blank lines and lines that start with `#` are ignored.

The first name is the one that's announced and that a hint is about, and a guess is right if it's
right for any of them. At the menu, `r` replays the drawing, and `n` and `m` leave it behind. Its
ticket holds the whole drawing, so your friend needs no file.

A bad drawing is refused with the number of its first faulty line. A match is played in ends, which
are rounds of up to eight throws, and a drawing that needs more than ten is refused as too much to
draw. That depends a little on the seed. The boat takes one or two ends, and a portrait about three.

## What is proved, and what is only tested

The compiler proves these for every match. The proofs stop short of the printing, so it's only
tested that your screen shows what they describe.

- Once it's thrown, a stone moves only as far as its speed takes it. Its course changes only by its
  curl, a broom that's within reach, or a collision.
- Every bit of wax is a step that a stone took, and the match and the replay draw no other dots.
- The finished wax follows the picture that the stones were given, with no gap or stray of more
  than about one dot of an 80-column terminal.
- The frames before the final stone, taken together, show at most a third of the wax's dots and a
  twentieth of the giveaways' dots, at any size.
- If the match asks for your guess, it does so when only the final stone is left, and waits for it.
  Dougal only gives a hint when he's asked, and at most once.
- With a ticket, the replay draws no wax until a match has been played, whatever the options.
- A drawing's match has at most ten ends, and a drawing only goes on a ticket once the stones have
  finished it. A refusal comes before any match, replay or ticket.
- A match uses no clock and no outside randomness.

Two things are checked on every run. The whole match is played before its first frame, to see that
the stones finish, and each throw waits until its starting place is clear.

Everything else is only tested. That includes reading your message, drawing or ticket and making the
right picture of it, judging your guess, what a hint shows, the keyboard, and that the captions and
the menu give nothing away. So is the arithmetic that the proofs take as it is, such as how fast a
stone slows and which dots a step covers. The portraits and the letters were judged by eye.

## Working on it

Run `stet prove` for the proofs, and `stet test --scripts` for the tests, one of which needs Python.
NOTES.md has the rules that must always hold. A module's tests are beside it, those of the whole
program are in src/scenes/, and the scripts in test/ run the built program.

The picture is never put on the screen. The options book a match about a subject (src/main.stet,
src/subject.stet), and `Show.of` plays all of it (src/show.stet). The stones share out the picture's
strokes (src/conspiracy.stet), and ask their sweepers for the brushing that will get them there
(src/route.stet). The sheet works out where they really go (src/sheet.stet), by the laws in
src/laws.stet, and a tape records that, with the wax (src/tape.stet). No collision is scripted, so a
stone that's knocked off its line leaves the rest for another. The match and the replay are both
drawn from that tape, and the water is held low enough to keep the secret (src/waterline.stet).
