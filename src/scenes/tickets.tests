// Making a ticket, and playing a friend's.
import server/scenarios { run_command, start_command, write_file }
import ../drawing { Drawing }
import ../fixtures { boat, dots_in, zigzag_curve }
import ../main {
  Output, expect_in_order, expect_refused, frames_in, printed, quit, refusal, run_drawing, scribble,
  sent_ticket, type_line, with_program,
}
import ../ticket { Ticket }

test "a ticket plays the match that its writer saw" with scenarios {
  with_program(() => {
    code = printed("-s 9 -m hello --make-ticket").trim()
    expect not code.contains("hello")
    expect run_command("--ticket {code}") == run_command("-s 9 -m hello")
    expect run_command("--ticket {code[1..]}")
      == refusal("that ticket is torn. Was all of it copied?")

    expect_refused(run_command("--ticket {code} -s 2"), "a ticket has its own seed")
    expect_refused(run_command("--make-ticket"), "--make-ticket needs a --message")
  })
}

test "a drawing's ticket needs no file, and has a ticket's rules" with scenarios {
  with_program(() => {
    own = run_drawing(boat, "--seed 7", "a boat\nr\nq\n")
    made = run_drawing(boat, "--seed 7 --make-ticket")
    expect made.exit_code == 0 and made.stdout.lines().size == 1

    code = made.stdout.trim()
    write_file("sketch.txt", "")
    expect run_command("--ticket {code}", input: "a boat\nr\nq\n") == own
    expect_refused(run_command("--ticket {code} --wax"), "replay is offered after the match")
    expect_refused(run_command("--ticket {code} --seed 7"), "a ticket has its own seed")
    expect_refused(run_command("--ticket {code} --make-ticket"), "--make-ticket needs")

    middle = code.size / 2
    typo = code[..middle] + (if code[middle] == 'a' { "b" } else { "a" }) + code[middle + 1..]
    expect_refused(run_command("--ticket {typo}"), "torn")
    expect_refused(run_command("--ticket {code[..code.size - 10]}"), "torn")
  })
}

test "a friend with a ticket sees a third at most before the guess" with scenarios {
  with_program(() => {
    (code, output) = (printed("-m zebra --make-ticket").trim(), each(Output.all))
    process = start_command("-t {code} --speed 20 --color always", has_terminal: output.is_terminal)
    type_line(process, "a horse")
    quit(process)

    frames = frames_in(process.stdout(), output)
    expect frames[frames.size - 1].contains("You guessed wrong")
    guess =
      frames.find_where(frame => frame.contains("What are they drawing?")) else panic("it asks")
    flood = frames.find_where(frame => frame.contains("ZEBRA")) else panic("it tells")
    expect guess < flood and not dots_in(frames[guess]).is_empty()
    expect frames[..=guess].all(frame => 3 * dots_in(frame).size <= dots_in(frames[flood]).size)
  })
}

test "a ticket with --wax is refused" with scenarios {
  with_program(() => {
    run = run_command(
      each(
        "--ticket {sent_ticket} --wax",
        "--wax --ticket {sent_ticket}",
        "-t {sent_ticket} -w",
        "-w -t {sent_ticket} --no-questions",
      )
    )
    expect_refused(run, "replay is offered after the match")
    expect not run.stderr.upper_ascii().contains("PUB AT")
  })
}

test "a ticket's replay follows its match, and my own message's needn't" with scenarios {
  with_program(() => {
    sent = printed("--ticket {sent_ticket}", "\nr\nq\n")
    expect_in_order(sent, ["It is a message for you: PUB AT 8?", "The replay, with the wax"])

    own = printed("--message 'Pub at 8?' --wax")
    expect own.contains("The replay, with the wax") and not own.contains("Good afternoon")
  })
}

test "no mix of options gives a ticket away before the flood" with scenarios {
  with_program(() => {
    options = [
      each("", "--wax"),
      each("", "--no-questions"),
      each("", "--speed 20 --color always", "--seed 1", "--message hi", "--make-ticket"),
    ]
    run = run_command("-t {sent_ticket} {options.join(" ")}", input: "r\nr\n")
    (build_up, finale) = run.stdout.cut_text("The final stone.")
    expect ["PUB AT", "The replay"].all(words => not (build_up + run.stderr).contains(words))
    expect if finale is none { run.exit_code == 2 and run.stdout == "" } else { run.exit_code == 0 }
  })
}

test "a ticket plays the same with a space, a tab or a line break in it" with scenarios {
  with_program(() => {
    gap = each(" ", "\t", "\r\n")
    output = printed("--ticket '{sent_ticket[..14]}{gap}{sent_ticket[14..]}'")
    expect output == printed("--ticket {sent_ticket}") and output.contains("you: PUB AT 8?")
  })
}

test "a folded ticket plays, unless a line is missing or it's all spaces" with scenarios {
  with_program(() => {
    code = Text(run_drawing(boat, "--make-ticket").stdout.trim())
    lines = code.bytes.chunks(72).map(line => line.utf8_lossy())
    expect printed("--ticket '{lines.join("\n")}'") == printed("--ticket {code}")

    for lost in 0..lines.size {
      rest = lines[..lost] + lines[lost + 1..]
      expect_refused(run_command("--ticket '{rest.join("\n")}'"), "torn")
    }

    expect_refused(run_command("--ticket '   '"), "torn")
  })
}

test "a hill's old ticket plays a hill with no knob on it" with scenarios {
  with_program(() => {
    code = "qee3wmddqn34yb76ajcahvmgt4zhuacz3aq3svegq7nu4rnvpjtzfjst3widq6ywcwsocrohdpbxhxy"
    stills = frames_in(printed("--ticket {code}"), :pipe)
    flood = stills.first_where(still => still.contains("for you: HILL")) else panic("it tells")
    dots = dots_in(flood)

    // The line is only met once on the way down any column.
    expect dots.size > 100
    for (x, y) in dots {
      expect dots.has((x, y + 1)) or not dots.any(dot => dot.0 == x and dot.1 > y)
    }
  })
}

test "an old ticket still plays in ten ends, though its mended curve needs more" with scenarios {
  // With its old shape, this took just ten ends at seed 1, so it could be sent.
  zigzag = "name zigzag\n{zigzag_curve(54)}"
  code = Ticket { seed: 1, subject: :drawing(Drawing(zigzag)) }.code()
  with_program(() => {
    output = printed("--ticket {code}")
    expect output.contains("It is a drawing for you: ZIGZAG") and not output.contains("End 11:")

    // The limit for a new drawing is what it was.
    expect_refused(run_drawing(zigzag, each("", "--make-ticket")), "too much to draw")
  })
}

test "a homemade ticket that's too much to draw is refused too" with scenarios {
  text = scribble.replace("line", each("line", "curve"))
  code = Ticket { seed: 1, subject: :drawing(Drawing(text)) }.code()
  with_program(() => expect_refused(run_command("-t {code}"), "too much to draw"))
}
