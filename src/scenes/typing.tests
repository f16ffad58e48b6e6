// Keys that are pressed while something is playing. test/keyboard.py tries a real terminal.
import server/scenarios { HostProcess, start_command }
import ../main { answer, caption, quit, type_line, with_program }

// Starts the walrus on a terminal, and presses these keys during its first end.
fn fidget(keys: Str) -> HostProcess {
  process = start_command("--speed 20", has_terminal: true)
  expect process.wait_for_exit(600ms) is none
  expect process.terminal_output().contains("Good afternoon")
  expect not process.terminal_output().contains("End 1:")
  process.type_text(keys)
  process
}

test "a key that's pressed during the match spoils neither the hint nor the guess" with scenarios {
  with_program(() => {
    hinted = fidget("q")
    expect answer(hinted, "hint") == "Dougal cracks. It's an animal: W*****"
    expect answer(hinted, "walrus").ends_with("You guessed it! Agnes knows exactly who talked.")

    unaided = fidget("\u{1b}[C")
    expect answer(unaided, "walrus").ends_with("You guessed it! Agnes wants to know who talked.")
  })
}

test "lines that are typed during the match answer nothing, though piped ones do" with scenarios {
  with_program(() => {
    process = fidget("owl\n\n")
    expect caption(process).contains("What are they drawing?")
    expect answer(process, "walrus").contains("You guessed it!")

    from_pipe = start_command("--speed 20", piped_input: "owl\n\n".bytes, has_terminal: true)
    expect from_pipe.wait_for_exit(1m) == 0
    expect from_pipe.terminal_output().contains("You guessed wrong")
  })
}

test "keys that are pressed during the flood or the replay don't answer the menu" with scenarios {
  with_program(() => {
    process = fidget("")
    for (line, stray, remark) in [
      ("walrus", "\nx", "You guessed it!"),
      ("r", "x", "The umpire has asked to keep the tape."),
    ] {
      type_line(process, line)
      expect process.wait_for_exit(200ms) is none
      expect not process.terminal_output().contains(remark)
      process.type_text(stray)
      expect caption(process).contains(remark)
    }

    quit(process)
  })
}

table Key   | typed: Str {
  untouched | ""
  letter    | "x"
  enter     | "\n"
  arrow     | "\u{1b}[C"
  quit      | "q\n"
  hint      | "hint\n"
  paste     | "owl\n\nn\nwal"
}

type Keys = List<Key> where 1 <= it.size <= 6
type Tenths = Int where 1 <= it <= 9

test "nothing that's typed while anything is playing answers the question or the menu" (
  keys: Keys,
  gap: Tenths,
  starts_with_replay: Bool,
) with scenarios {
  turns = [
    ("What are they drawing?", "i"),
    ("You guessed it!", "r"),
    ("asked to keep the tape", "m hi"),
    ("What are they drawing?", "hi"),
    ("You guessed it!", "q"),
  ]
  (options, first_turn) = if starts_with_replay { ("--wax", 2) } else { ("", 0) }
  with_program(() => {
    process = start_command("-m i --speed 20 --color off {options}", has_terminal: true)
    var pressed = 0
    for (prompt, line) in turns[first_turn..] {
      seen = process.terminal_output().size
      while not process.terminal_output()[seen..].contains("Type ") {
        process.type_text(keys[pressed % keys.size].typed)
        pressed += 1
        expect process.wait_for_exit(100ms * gap) is none and pressed < 1000
      }

      // It's still waiting at its first prompt a minute later, and the line gets the usual answer.
      expect caption(process).contains(prompt)
      expect process.terminal_output()[seen..].count("Type ") == 1
      process.type_text("{line}\n")
      _ = process.wait_for_exit(10ms)
    }

    expect process.wait_for_exit(1s) == 0
  })
}

test "Ctrl-C stops the program even while a long paste is being thrown away" with scenarios {
  with_program(() => {
    process = fidget("")
    for _ in 0..1000 {
      process.type_text("x")
      expect process.wait_for_exit(5ms) is none
    }

    process.type_text("\u{3}")
    expect process.wait_for_exit(1ms) == 130
    expect process.terminal_output().contains("End 2:")
    expect not process.terminal_output().contains("One stone to go")
  })
}
