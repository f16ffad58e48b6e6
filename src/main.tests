import extra/tui
import server/scenarios { CommandResult, HostProcess, run_command, start_command, write_file }
import ./stage { Stage }
import ./fixtures { boat, dots_in, has_duck, piped, show_of, small, zigzag_curve }

// This one has already been sent. It says PUB AT 8?
const sent_ticket = "4njm4jbl2janj7lqmcuou6uyrq3a"

// This is far too much to draw.
const scribble = "name scribble\nline" + " 0,0 999,500".repeat(200)

fn with_program(scene: fn()) { scenarios.run(main, autostart: false, scene) }

// What a run that ends well prints to a pipe.
fn printed(options: Str, input: Str = "") -> Text {
  run = run_command(options, input: input)
  expect run.exit_code == 0 and run.stderr == ""
  run.stdout
}

fn run_drawing(text: Str, options: Str = "", input: Str = "") -> CommandResult {
  write_file("sketch.txt", text)
  run_command("--drawing sketch.txt {options}", input: input)
}

// The whole result of a run that's refused in just these words.
fn refusal(reason: Str) -> CommandResult {
  CommandResult { exit_code: 2, stderr: "stones: {reason}\n" }
}

// Expects a refusal that has these words somewhere in it.
fn expect_refused(run: CommandResult, words: Str) {
  expect run.exit_code == 2 and run.stdout == "" and run.stderr.contains(words)
}

fn expect_in_order(output: Str, phrases: [Str]) {
  var rest = output
  for phrase in phrases {
    rest = rest.cut_text(phrase).1 else panic("missing: {phrase}")
  }
}

const to_top_left = "\u{1b}[H"

// A pipe gets stills with a blank line after each, and a terminal gets each frame over the last.
table Output | is_terminal: Bool | between_frames: Str | stage: Stage {
  pipe       | false             | "\n\n"              | piped
  terminal   | true              | to_top_left         | small
}

fn frames_in(text: Str, output: Output) -> List<Text> {
  text.split_text(output.between_frames).map(frame => Text(frame))
}

// The rows of a terminal of 80 by 24, once the program is waiting for a line.
fn screen(process: HostProcess) -> List<Text> {
  expect process.wait_for_exit(1m) is none
  var pane = tui.Pane.new(80, 24, 0)
  _ = pane.push(process.terminal_output().bytes)
  pane.frame(0).text().lines().map(row => Text(row.trim_end()))
}

// On that screen, the two captions come below 3 rows of sky, 16 of ice and 2 of boards.
const caption_row = 3 + 16 + 2

// The first caption, once the program is waiting for a line.
fn caption(process: HostProcess) -> Text { screen(process)[caption_row].trim() }

// Types a line once the program is waiting for one.
fn type_line(process: HostProcess, line: Str) {
  expect process.wait_for_exit(1m) is none
  process.type_text("{line}\n")
}

// Types a line, and returns the first caption when the program waits again.
fn answer(process: HostProcess, line: Str) -> Text {
  type_line(process, line)
  caption(process)
}

// Leaves by the menu.
fn quit(process: HostProcess) {
  type_line(process, "q")
  expect process.wait_for_exit(1s) == 0
}

test "a pipe gets the story as plain stills, and the same ones each time" with scenarios {
  with_program(() => {
    stills = printed("")
    expect stills.contains("The sweepers change into boots.")
    expect stills.contains("an enormous portrait of the umpire as a walrus")
    expect not stills.contains("\u{1b}")
    expect printed("--seed 1") == stills
    expect printed("--seed 2") != stills
    expect printed("--color always").contains("\u{1b}[48;5;25m")
  })
}

test "a terminal gets an animation that fits it" with scenarios {
  with_program(() => {
    process = start_command("--speed 20 --no-questions", has_terminal: true)
    expect process.wait_for_exit(1m) == 0
    frames = frames_in(process.terminal_output(), :terminal)
    expect frames.size > 50
    expect frames[1..].all(frame => frame.count("\n") == 23)
  })
}

test "a bad option is refused" with scenarios {
  with_program(() => {
    (option, value) =
      each(("--seed", each("-1", "x")), ("--speed", each("0", "21")), ("--color", "mauve"))
    expect_refused(run_command("{option} {value}"), option)
  })
}

test "a message is drawn, or refused with the reason" with scenarios {
  with_program(() => {
    expect printed("-m hello").contains("It is a message for you: HELLO")
    expect run_command("-m 50%")
      == refusal("the stones can't draw \"%\". Try A-Z, 0-9 and . , ! ? ' - : &")

    expect run_command("-m {"x".repeat(37)}")
      == refusal("the stones can carry 36 characters, and that's 37")
  })
}

test "a ticket plays the match that its writer saw" with scenarios {
  with_program(() => {
    code = printed("-s 9 -m hello --make-ticket").trim()
    expect not code.contains("hello")
    expect run_command("--ticket {code}") == run_command("-s 9 -m hello")
    expect run_command("--ticket {code[1..]}")
      == refusal("that ticket is torn. Was all of it copied?")

    expect_refused(run_command("--ticket {code} -s 2"), "a ticket has its own seed")
    expect_refused(run_command("--make-ticket"), "--make-ticket needs a --message")
  })
}

test "the match waits for a guess before the final stone, and judges it afterward" with scenarios {
  with_program(() => {
    process = start_command("--speed 20", has_terminal: true)
    expect process.wait_for_exit(1m) is none
    expect process.terminal_output().contains("What are they drawing?")
    expect not process.terminal_output().contains("The final stone")

    process.type_text("a walrus\n")
    expect process.wait_for_exit(1m) is none
    expect process.terminal_output().contains("That was match 1. You guessed it!")
    quit(process)
  })
}

test "the menu replays, moves on, takes a message and survives nonsense" with scenarios {
  with_program(() => {
    expect_in_order(printed("", "a hat\nr\nwhat\nm ~\nm\nn\n\nm hi mum\n"), [
      "You guessed wrong",
      "The replay, with the wax showing.",
      "can't find that in the rule book",
      "Sorry, the stones can't draw \"~\"",
      "Sorry, the message is blank",
      "octopus",
      "That was match 2. The stones thank you",
      "It is a message for you: HI MUM",
    ])
  })
}

test "a friend with a ticket sees a third at most before the guess" with scenarios {
  with_program(() => {
    (code, output) = (printed("-m zebra --make-ticket").trim(), each(Output.all))
    process = start_command("-t {code} --speed 20 --color always", has_terminal: output.is_terminal)
    type_line(process, "a horse")
    quit(process)

    frames = frames_in(process.stdout(), output)
    expect frames[frames.size - 1].contains("You guessed wrong")
    guess =
      frames.find_where(frame => frame.contains("What are they drawing?")) else panic("it asks")
    flood = frames.find_where(frame => frame.contains("ZEBRA")) else panic("it tells")
    expect guess < flood and not dots_in(frames[guess]).is_empty()
    expect frames[..=guess].all(frame => 3 * dots_in(frame).size <= dots_in(frames[flood]).size)
  })
}

test "the menu's message and its replay are the same ones that the options give" with scenarios {
  with_program(() => {
    from_menu = printed("-s 4", "\nm hello\n\nr\n")
    expect from_menu.contains(printed("-s 4 -m hello --wax --no-questions"))

    (build_up, _) = printed("-s 4 -m hello").cut_text("That was match")
    expect from_menu.contains(build_up)
  })
}

test "a match that's sent to a file doesn't wait at the keyboard" with scenarios {
  with_program(() => {
    process = start_command("", has_piped_output: true, has_terminal: true)
    expect process.wait_for_exit(1m) == 0
    expect process.stdout() == printed("--no-questions")
  })
}

test "it only waits at the keyboard with a question on the screen" with scenarios {
  with_program(() => {
    process = start_command(
      each("-m i --speed 20", "-m i --speed 20 --wax"),
      piped_input: if each(false, true) { "a hat\n".bytes } else { none },
      has_piped_output: each(false, true),
      has_terminal: true,
    )
    if process.wait_for_exit(1m) is some(code) {
      expect code == 0
    } else {
      expect ["Type a guess", "Type r"].any(words => process.terminal_output().contains(words))
      process.close_input()
      expect process.wait_for_exit(1m) == 0
    }
  })
}

test "a ticket with --wax is refused" with scenarios {
  with_program(() => {
    run = run_command(
      each(
        "--ticket {sent_ticket} --wax",
        "--wax --ticket {sent_ticket}",
        "-t {sent_ticket} -w",
        "-w -t {sent_ticket} --no-questions",
      )
    )
    expect_refused(run, "replay is offered after the match")
    expect not run.stderr.upper_ascii().contains("PUB AT")
  })
}

test "a ticket's replay follows its match, and my own message's needn't" with scenarios {
  with_program(() => {
    sent = printed("--ticket {sent_ticket}", "\nr\nq\n")
    expect_in_order(sent, ["It is a message for you: PUB AT 8?", "The replay, with the wax"])

    own = printed("--message 'Pub at 8?' --wax")
    expect own.contains("The replay, with the wax") and not own.contains("Good afternoon")
  })
}

test "no mix of options gives a ticket away before the flood" with scenarios {
  with_program(() => {
    options = [
      each("", "--wax"),
      each("", "--no-questions"),
      each("", "--speed 20 --color always", "--seed 1", "--message hi", "--make-ticket"),
    ]
    run = run_command("-t {sent_ticket} {options.join(" ")}", input: "r\nr\n")
    (build_up, finale) = run.stdout.cut_text("The final stone.")
    expect ["PUB AT", "The replay"].all(words => not (build_up + run.stderr).contains(words))
    expect if finale is none { run.exit_code == 2 and run.stdout == "" } else { run.exit_code == 0 }
  })
}

test "ducks that are announced can be seen, in a pipe and on a terminal" with scenarios {
  with_program(() => {
    (output, seed) = (each(Output.all), each(65, 24, 209))
    process =
      start_command("-s {seed} --no-questions --color off", has_terminal: output.is_terminal)
    expect process.wait_for_exit(10m) == 0
    frames =
      frames_in(process.stdout(), output).filter(frame => frame.contains("Ducks are moving in"))
    expect not frames.is_empty() and frames.all(frame => has_duck(frame))
  })
}

test "match 1 asks for the guess between its last end and the final stone" with scenarios {
  with_program(() => {
    stills = printed("--seed 1", "\nq\n")
    expect_in_order(stills, ["End 1:", "End 2:", "One stone to go", "The final stone."])
    finale = stills.cut_text("One stone to go").1 else panic("it asks")
    expect frames_in(finale, :pipe)[1].contains("The final stone.")
  })
}

test "any match asks once, when only the final stone is left" (seed: u32, has_note: Bool)
    with scenarios {
  with_program(() => {
    for output in Output.all {
      afternoon = show_of(if has_note { :note } else { :portrait }, "hi", seed, output.stage)
      process = start_command(
        "-s {seed} --speed 20 --color off" + if has_note { " -m hi" } else { "" },
        piped_input: "\nq\n".bytes,
        has_terminal: output.is_terminal,
      )
      expect process.wait_for_exit(1m) == 0
      expect process.stdout().count("One stone to go") == 1

      frames = frames_in(process.stdout(), output)
      asked = frames.find_where(frame => frame.contains("One stone to go")) else panic("it asks")
      expect frames[asked - 1].contains("End {afternoon.game.ends.size}:")
      expect frames[asked + 1].contains("The final stone.")

      // The question's own picture is the last one before the tape's last throw.
      last_throw = afternoon.game.tape.snapshots.find_last_where(
        sheet => sheet.orders.throw is not none
      ) else panic("a match has throws")
      expect afternoon.frame(last_throw - 1).lines(false).all(line => frames[asked].contains(line))
    }
  })
}

test "a drawing is kept secret, announced, judged, replayed and then left behind" with scenarios {
  with_program(() => {
    write_file("boat.txt", boat)
    stills = printed("--drawing boat.txt", "Yacht?\nr\nn\n\nm hi\n\nq\n")
    expect_in_order(stills, [
      "What are they drawing?",
      "It is a drawing for you: SAILING BOAT",
      "The umpire disallows the point, for graffiti.",
      "That was match 1. You guessed it",
      printed("--drawing boat.txt --wax --no-questions"),
      "octopus",
      "It is a message for you: HI",
    ])

    build_up = stills.cut_text("It is a drawing for you").0.lower_ascii()
    expect not build_up.contains("sailing") and not build_up.contains("yacht")
  })
}

test "a drawing's layout doesn't affect the match, nor its names the replay" with scenarios {
  with_program(() => {
    (names, shapes) = (boat.lines()[1..4].join("\n"), boat.lines()[4..].join("\n"))
    retyped = "{shapes.upper_ascii()}\n{names.replace("name", "NAME")}\n".replace("\n", "\r\n")
    expect run_drawing(retyped) == run_drawing(boat)
    expect run_drawing("name ship\n{shapes}", "--wax --no-questions")
      == run_drawing(boat, "--wax --no-questions")
  })
}

test "a drawing with a faulty line is refused with its number" with scenarios {
  with_program(() => {
    for line in [
      "line 5,5",
      "line 5,5 5,5",
      "curve 0,0 1000,4",
      "line 0,0 2.5,4",
      "circle 5,5 0",
      "square 1,1 4",
      "clue name sea",
      "name dinghy",
    ] {
      expect_refused(run_drawing("{boat}\n{line}\n"), "line 10")
    }

    expect run_drawing(boat.replace("sailing boat", "?!"))
      == refusal("line 2: a name needs a letter or a digit")
  })
}

test "a drawing that lacks a part, has too many points or has a rival is refused" with scenarios {
  with_program(() => {
    without = each("name", "line")
    rest = boat.lines().filter(line => not line.starts_with(without)).join("\n")
    expect_refused(run_drawing(rest), "the drawing needs a")
    expect_refused(run_drawing(""), "the drawing needs a name")
    expect_refused(run_drawing("name a\nline{" 0,0".repeat(400)} 1,1"), "at most 400 points")
    expect_refused(run_drawing(boat, each("-m hi", "-t {sent_ticket}")), "can't come with")
  })
}

test "a drawing that can't be read exits with 1" with scenarios {
  with_program(() => {
    run = run_command(each("-d missing.txt", "-d ."))
    expect run.exit_code == 1 and run.stdout == "" and run.stderr != ""
  })
}

test "a drawing that would take more than ten ends gets no frame and no ticket" with scenarios {
  with_program(() => {
    expect_refused(run_drawing(scribble, each("", "--wax", "--make-ticket")), "too much to draw")
  })
}

test "a homemade ticket that's too much to draw is refused too" with scenarios {
  text = scribble.replace("line", each("line", "curve"))
  code = Ticket { seed: 1, subject: :drawing(Drawing(text)) }.code()
  with_program(() => expect_refused(run_command("-t {code}"), "too much to draw"))
}

test "a drawing's ticket needs no file, and has a ticket's rules" with scenarios {
  with_program(() => {
    own = run_drawing(boat, "--seed 7", "a boat\nr\nq\n")
    made = run_drawing(boat, "--seed 7 --make-ticket")
    expect made.exit_code == 0 and made.stdout.lines().size == 1

    code = made.stdout.trim()
    write_file("sketch.txt", "")
    expect run_command("--ticket {code}", input: "a boat\nr\nq\n") == own
    expect_refused(run_command("--ticket {code} --wax"), "replay is offered after the match")
    expect_refused(run_command("--ticket {code} --seed 7"), "a ticket has its own seed")
    expect_refused(run_command("--ticket {code} --make-ticket"), "--make-ticket needs")

    middle = code.size / 2
    typo = code[..middle] + (if code[middle] == 'a' { "b" } else { "a" }) + code[middle + 1..]
    expect_refused(run_command("--ticket {typo}"), "torn")
    expect_refused(run_command("--ticket {code[..code.size - 10]}"), "torn")
  })
}

test "Dougal cracks if he's asked, and Agnes knows it" with scenarios {
  with_program(() => {
    expect_in_order(printed("", "hint\na walrus\nq\n"), [
      "What are they drawing?\n Type a guess, or hint, or just press Enter.\n",
      "Dougal cracks. It's an animal: W*****\n",
      "The final stone.",
      "You guessed it! Agnes knows exactly who talked.",
    ])

    unaided = printed("", "a walrus\nq\n")
    expect not unaided.contains("Dougal cracks")
    expect unaided.contains("You guessed it! Agnes wants to know who talked.")
  })
}

test "a hint is asked for by that word alone, in any case and with any spaces" with scenarios {
  with_program(() => {
    asked = printed("--seed 5", "  HINT  \na seal\nq\n")
    expect_in_order(asked, ["It's an animal: P*********\n", "You guessed wrong"])

    guessed = printed("--seed 5", each("hint please", "hints", "hint?") + "\nq\n")
    expect not guessed.contains("Dougal cracks") and guessed.contains("You guessed wrong")
  })
}

test "a message has a hint, on a ticket too, and even if it says hint" with scenarios {
  with_program(() => {
    (options, guess, puzzle, verdict) = each(
      ("--ticket {sent_ticket}", "pub at 8", "P** ** *?", "You guessed it"),
      ("-m 'Happy birthday Gran <3'", "", "H**** ******** **** ♥", "The stones thank you for not"),
      (`-m "(it's 4 u)"`, "", "(I*'* * *)", "The stones thank you for not"),
      ("-m hint", "a hint", "H***", "You guessed it"),
    )
    expect_in_order(printed(options, "hint\n{guess}\nq\n"), ["It's a message: {puzzle}\n", verdict])
  })
}

test "Dougal gives one hint in a match" with scenarios {
  with_program(() => {
    write_file("boat.txt", boat)
    output = printed("-d boat.txt", "hint\nhint\nyacht\nq\n")
    expect output.count("Dougal cracks") == 1
    expect_in_order(output, [
      "It's a drawing: S****** ****\n",
      "Dougal's lips are sealed.\n",
      "The final stone.",
      "Agnes knows exactly who talked.",
    ])
  })
}

test "each match from the menu has its own hint" with scenarios {
  with_program(() => {
    output = printed("", "hint\nowl\nn\nhint\nowl\nn\nmoose\nq\n")
    expect output.count("Dougal cracks") == 2
    expect_in_order(output, [
      "It's an animal: W*****\n",
      "That was match 1. You guessed wrong",
      "It's an animal: O******\n",
      "That was match 2. You guessed wrong",
      "That was match 3. You guessed it! Agnes wants to know who talked.",
    ])

    expect_in_order(printed("", "hint\n\nhint\nm hi\nhint\nhi\nq\n"), [
      "It's an animal: W*****\n",
      "can't find that in the rule book",
      "It's a message: H*\n",
      "Agnes knows exactly who talked.",
    ])
  })
}

test "asking for hints only adds Dougal's lines, even if the input ends there" with scenarios {
  with_program(() => {
    (asks, rest) = (each(1, 3), each("", "the umpire\nr\nn\noctopus\nq\n"))
    replies =
      "Dougal cracks. It's an animal: W*****\n" + "Dougal's lips are sealed.\n".repeat(asks - 1)
    (question, finale) = ("just press Enter.\n\n", "The final stone.")
    hinted = printed("", "hint\n".repeat(asks) + rest)
    expect_in_order(hinted, [question + replies, finale])
    expect hinted.replace(replies, "") == printed("", rest)
  })
}

test "a friend can't get a whole message or a name out of Dougal" with scenarios {
  with_program(() => {
    write_file("sketch.txt", boat.replace("sailing boat", "x"))
    (secret, guess) = each(("-m 'I <3'", "i"), ("-m ':)'", ":)"), ("-d sketch.txt", "x"))
    code = printed("{secret} --make-ticket").trim()
    asked = printed("-t {code}", "hint\nhint\n{guess}\nq\n")
    expect asked.contains("You guessed it! Agnes wants to know who talked.")
    expect asked.count("Dougal's lips are sealed.\n") == 2
    expect asked.replace("Dougal's lips are sealed.\n", "") == printed("-t {code}", "{guess}\nq\n")
  })
}

test "on a terminal, the longest hint stays under the same picture until I answer" with scenarios {
  with_program(() => {
    process = start_command("-m {"W".repeat(36)} --speed 20", has_terminal: true)
    picture = screen(process)[..caption_row]
    hint = " Dougal cracks. It's a message: W{"*".repeat(35)}"
    how = "Type a guess, or hint, or just press Enter."

    process.type_text("hint\n")
    expect screen(process)[..caption_row + 2] == picture + [hint, " {how}"]
    process.type_text("hint\n")
    expect screen(process)[..caption_row + 2]
      == picture + [hint, " Dougal's lips are sealed. {how}"]
    expect not process.terminal_output().contains("The final stone")

    process.type_text("W".repeat(36) + "\n")
    expect screen(process)[caption_row]
      == " That was match 1. You guessed it! Agnes knows exactly who talked."
    quit(process)
  })
}

// Starts the walrus on a terminal, and presses these keys during its first end.
fn fidget(keys: Str) -> HostProcess {
  process = start_command("--speed 20", has_terminal: true)
  expect process.wait_for_exit(600ms) is none
  expect process.terminal_output().contains("Good afternoon")
  expect not process.terminal_output().contains("End 1:")
  process.type_text(keys)
  process
}

test "a key that's pressed during the match spoils neither the hint nor the guess" with scenarios {
  with_program(() => {
    hinted = fidget("q")
    expect answer(hinted, "hint") == "Dougal cracks. It's an animal: W*****"
    expect answer(hinted, "walrus").ends_with("You guessed it! Agnes knows exactly who talked.")

    unaided = fidget("\u{1b}[C")
    expect answer(unaided, "walrus").ends_with("You guessed it! Agnes wants to know who talked.")
  })
}

test "lines that are typed during the match answer nothing, though piped ones do" with scenarios {
  with_program(() => {
    process = fidget("owl\n\n")
    expect caption(process).contains("What are they drawing?")
    expect answer(process, "walrus").contains("You guessed it!")

    from_pipe = start_command("--speed 20", piped_input: "owl\n\n".bytes, has_terminal: true)
    expect from_pipe.wait_for_exit(1m) == 0
    expect from_pipe.terminal_output().contains("You guessed wrong")
  })
}

test "keys that are pressed during the flood or the replay don't answer the menu" with scenarios {
  with_program(() => {
    process = fidget("")
    for (line, stray, remark) in [
      ("walrus", "\nx", "You guessed it!"),
      ("r", "x", "The umpire has asked to keep the tape."),
    ] {
      type_line(process, line)
      expect process.wait_for_exit(200ms) is none
      expect not process.terminal_output().contains(remark)
      process.type_text(stray)
      expect caption(process).contains(remark)
    }

    quit(process)
  })
}

table Key   | typed: Str {
  untouched | ""
  letter    | "x"
  enter     | "\n"
  arrow     | "\u{1b}[C"
  quit      | "q\n"
  hint      | "hint\n"
  paste     | "owl\n\nn\nwal"
}

type Keys = List<Key> where 1 <= it.size <= 6
type Tenths = Int where 1 <= it <= 9

test "nothing that's typed while anything is playing answers the question or the menu" (
  keys: Keys,
  gap: Tenths,
  starts_with_replay: Bool,
) with scenarios {
  turns = [
    ("What are they drawing?", "i"),
    ("You guessed it!", "r"),
    ("asked to keep the tape", "m hi"),
    ("What are they drawing?", "hi"),
    ("You guessed it!", "q"),
  ]
  (options, first_turn) = if starts_with_replay { ("--wax", 2) } else { ("", 0) }
  with_program(() => {
    process = start_command("-m i --speed 20 --color off {options}", has_terminal: true)
    var pressed = 0
    for (prompt, line) in turns[first_turn..] {
      seen = process.terminal_output().size
      while not process.terminal_output()[seen..].contains("Type ") {
        process.type_text(keys[pressed % keys.size].typed)
        pressed += 1
        expect process.wait_for_exit(100ms * gap) is none and pressed < 1000
      }

      // It's still waiting at its first prompt a minute later, and the line gets the usual answer.
      expect caption(process).contains(prompt)
      expect process.terminal_output()[seen..].count("Type ") == 1
      process.type_text("{line}\n")
      _ = process.wait_for_exit(10ms)
    }

    expect process.wait_for_exit(1s) == 0
  })
}

test "Ctrl-C stops the program even while a long paste is being thrown away" with scenarios {
  with_program(() => {
    process = fidget("")
    for _ in 0..1000 {
      process.type_text("x")
      expect process.wait_for_exit(5ms) is none
    }

    process.type_text("\u{3}")
    expect process.wait_for_exit(1ms) == 130
    expect process.terminal_output().contains("End 2:")
    expect not process.terminal_output().contains("One stone to go")
  })
}

test "a hill's old ticket plays a hill with no knob on it" with scenarios {
  with_program(() => {
    code = "qee3wmddqn34yb76ajcahvmgt4zhuacz3aq3svegq7nu4rnvpjtzfjst3widq6ywcwsocrohdpbxhxy"
    stills = frames_in(printed("--ticket {code}"), :pipe)
    flood = stills.first_where(still => still.contains("for you: HILL")) else panic("it tells")
    dots = dots_in(flood)

    // The line is only met once on the way down any column.
    expect dots.size > 100
    for (x, y) in dots {
      expect dots.has((x, y + 1)) or not dots.any(dot => dot.0 == x and dot.1 > y)
    }
  })
}

test "an old ticket still plays in ten ends, though its mended curve needs more" with scenarios {
  // With its old shape, this took just ten ends at seed 1, so it could be sent.
  zigzag = "name zigzag\n{zigzag_curve(54)}"
  code = Ticket { seed: 1, subject: :drawing(Drawing(zigzag)) }.code()
  with_program(() => {
    output = printed("--ticket {code}")
    expect output.contains("It is a drawing for you: ZIGZAG") and not output.contains("End 11:")

    // The limit for a new drawing is what it was.
    expect_refused(run_drawing(zigzag, each("", "--make-ticket")), "too much to draw")
  })
}

test "a ticket plays the same with a space, a tab or a line break in it" with scenarios {
  with_program(() => {
    gap = each(" ", "\t", "\r\n")
    output = printed("--ticket '{sent_ticket[..14]}{gap}{sent_ticket[14..]}'")
    expect output == printed("--ticket {sent_ticket}") and output.contains("you: PUB AT 8?")
  })
}

test "a folded ticket plays, unless a line is missing or it's all spaces" with scenarios {
  with_program(() => {
    code = Text(run_drawing(boat, "--make-ticket").stdout.trim())
    lines = code.bytes.chunks(72).map(line => line.utf8_lossy())
    expect printed("--ticket '{lines.join("\n")}'") == printed("--ticket {code}")

    for lost in 0..lines.size {
      rest = lines[..lost] + lines[lost + 1..]
      expect_refused(run_command("--ticket '{rest.join("\n")}'"), "torn")
    }

    expect_refused(run_command("--ticket '   '"), "torn")
  })
}

test "the question points at the misses, which are there even when no lines are" with scenarios {
  with_program(() => {
    write_file("moon.txt", "name moon\ncircle 5,5 5")
    expect_in_order(printed(each("", "-d moon.txt --seed 1"), "\nq\n"), [
      "\n One stone to go. Those misses can't be an accident. What are they drawing?"
        + "\n Type a guess, or hint, or just press Enter.\n",
    ])
  })
}

test "no still points out a line that it doesn't show, though a clue is repeated" with scenarios {
  with_program(() => {
    patch = "name t\ncircle 100,50 50\n" + "clue line 0,0 3,0\n".repeat(30)
    run = run_drawing(patch, "--seed {each(1..=20)}")
    expect run.exit_code == 0
    for still in frames_in(run.stdout, :pipe) {
      if still.contains("a white line") or still.contains("a curve there") {
        expect not dots_in(still).is_empty()
      }
    }
  })
}

test "a terminal that's a column or a row too small gets stills, and one note" with scenarios {
  with_program(() => {
    (columns, rows) = each((79, 24), (80, 23))
    process = start_command("--no-questions", has_terminal: true)
    process.resize(columns, rows)
    expect process.wait_for_exit(1m) == 0
    expect process.stderr()
      == "stones: an animation needs 80 columns and 24 rows, so here are stills\n"
    expect not process.terminal_output().contains(to_top_left)
    expect process.terminal_output().contains("portrait of the umpire as a walrus")
  })
}

test "NO_COLOR keeps the animation, and a dumb terminal gets stills with no note" with scenarios {
  with_program(() => {
    (setting, is_animated, has_color) =
      each(("", true, true), ("NO_COLOR=1", true, false), ("TERM=dumb", false, false))
    process = start_command("{setting} --speed 20 --no-questions", has_terminal: true)
    expect process.wait_for_exit(1m) == 0

    output = process.terminal_output()
    expect output.contains(to_top_left) == is_animated
    expect ["\u{1b}[38;", "\u{1b}[48;"].all(color => output.contains(color) == has_color)
    expect output.contains("as a walrus") and process.stderr() == ""
  })
}

test "the menu takes whole words in any case, and reads nothing after quit" with scenarios {
  with_program(() => {
    output = printed("", "\n REPLAY \nNext\n\nMessage hi\n\nr now\nQUIT\nr\n")
    expect_in_order(output, [
      "as a walrus",
      "The replay, with the wax showing.",
      "octopus",
      "That was match 2.",
      "It is a message for you: HI\n",
      "That was match 2.",
      "The umpire can't find that in the rule book.",
    ])

    expect output.count("asked to keep the tape") == 1
  })
}

test "match 0 comes after the last seed" with scenarios {
  with_program(() => {
    expect_in_order(printed("--seed 4294967295", "\nn\n\nq\n"), [
      "as a moose",
      "That was match 4294967295.",
      "as an elephant",
      "That was match 0.",
    ])
  })
}

test "the menu carries on from a ticket's seed" with scenarios {
  with_program(() => {
    expect_in_order(printed("--ticket yzqnmtiinjhy5nvqli752", "\nm hi\n\nn\n\nq\n"), [
      "It is a message for you: HELLO\n",
      "That was match 9.",
      "It is a message for you: HI\n",
      "That was match 9.",
      "as an owl",
      "That was match 10.",
    ])
  })
}

test "a refusal doesn't repeat a character that isn't safe to print" with scenarios {
  with_program(() => {
    expect run_command("-m 'a\u{1b}b'")
      == refusal("the stones can't draw that character. Try A-Z, 0-9 and . , ! ? ' - : &")
  })
}
