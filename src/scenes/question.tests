// When the spectator is asked for a guess, and in what words.
import server/scenarios { start_command, write_file }
import ../fixtures { show_of }
import ../main { Output, expect_in_order, frames_in, printed, quit, with_program }

test "the match waits for a guess before the final stone, and judges it afterward" with scenarios {
  with_program(() => {
    process = start_command("--speed 20", has_terminal: true)
    expect process.wait_for_exit(1m) is none
    expect process.terminal_output().contains("What are they drawing?")
    expect not process.terminal_output().contains("The final stone")

    process.type_text("a walrus\n")
    expect process.wait_for_exit(1m) is none
    expect process.terminal_output().contains("That was match 1. You guessed it!")
    quit(process)
  })
}

test "match 1 asks for the guess between its last end and the final stone" with scenarios {
  with_program(() => {
    stills = printed("--seed 1", "\nq\n")
    expect_in_order(stills, ["End 1:", "End 2:", "One stone to go", "The final stone."])
    finale = stills.cut_text("One stone to go").1 else panic("it asks")
    expect frames_in(finale, :pipe)[1].contains("The final stone.")
  })
}

test "any match asks once, when only the final stone is left" (seed: u32, has_note: Bool)
    with scenarios {
  with_program(() => {
    for output in Output.all {
      afternoon = show_of(if has_note { :note } else { :portrait }, "hi", seed, output.stage)
      process = start_command(
        "-s {seed} --speed 20 --color off" + if has_note { " -m hi" } else { "" },
        piped_input: "\nq\n".bytes,
        has_terminal: output.is_terminal,
      )
      expect process.wait_for_exit(1m) == 0
      expect process.stdout().count("One stone to go") == 1

      frames = frames_in(process.stdout(), output)
      asked = frames.find_where(frame => frame.contains("One stone to go")) else panic("it asks")
      expect frames[asked - 1].contains("End {afternoon.game.ends.size}:")
      expect frames[asked + 1].contains("The final stone.")

      // The question's own picture is the last one before the tape's last throw.
      last_throw = afternoon.game.tape.snapshots.find_last_where(
        sheet => sheet.orders.throw is not none
      ) else panic("a match has throws")
      expect afternoon.frame(last_throw - 1).lines(false).all(line => frames[asked].contains(line))
    }
  })
}

test "the question points at the misses, which are there even when no lines are" with scenarios {
  with_program(() => {
    write_file("moon.txt", "name moon\ncircle 5,5 5")
    expect_in_order(printed(each("", "-d moon.txt --seed 1"), "\nq\n"), [
      "\n One stone to go. Those misses can't be an accident. What are they drawing?"
        + "\n Type a guess, or hint, or just press Enter.\n",
    ])
  })
}

test "a match that's sent to a file doesn't wait at the keyboard" with scenarios {
  with_program(() => {
    process = start_command("", has_piped_output: true, has_terminal: true)
    expect process.wait_for_exit(1m) == 0
    expect process.stdout() == printed("--no-questions")
  })
}

test "it only waits at the keyboard with a question on the screen" with scenarios {
  with_program(() => {
    process = start_command(
      each("-m i --speed 20", "-m i --speed 20 --wax"),
      piped_input: if each(false, true) { "a hat\n".bytes } else { none },
      has_piped_output: each(false, true),
      has_terminal: true,
    )
    if process.wait_for_exit(1m) is some(code) {
      expect code == 0
    } else {
      expect ["Type a guess", "Type r"].any(words => process.terminal_output().contains(words))
      process.close_input()
      expect process.wait_for_exit(1m) == 0
    }
  })
}
