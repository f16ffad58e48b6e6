// Asking Dougal for a hint.
import server/scenarios { start_command, write_file }
import ../fixtures { boat }
import ../main { caption_row, expect_in_order, printed, quit, screen, sent_ticket, with_program }

test "Dougal cracks if he's asked, and Agnes knows it" with scenarios {
  with_program(() => {
    expect_in_order(printed("", "hint\na walrus\nq\n"), [
      "What are they drawing?\n Type a guess, or hint, or just press Enter.\n",
      "Dougal cracks. It's an animal: W*****\n",
      "The final stone.",
      "You guessed it! Agnes knows exactly who talked.",
    ])

    unaided = printed("", "a walrus\nq\n")
    expect not unaided.contains("Dougal cracks")
    expect unaided.contains("You guessed it! Agnes wants to know who talked.")
  })
}

test "a hint is asked for by that word alone, in any case and with any spaces" with scenarios {
  with_program(() => {
    asked = printed("--seed 5", "  HINT  \na seal\nq\n")
    expect_in_order(asked, ["It's an animal: P*********\n", "You guessed wrong"])

    guessed = printed("--seed 5", each("hint please", "hints", "hint?") + "\nq\n")
    expect not guessed.contains("Dougal cracks") and guessed.contains("You guessed wrong")
  })
}

test "a message has a hint, on a ticket too, and even if it says hint" with scenarios {
  with_program(() => {
    (options, guess, puzzle, verdict) = each(
      ("--ticket {sent_ticket}", "pub at 8", "P** ** *?", "You guessed it"),
      ("-m 'Happy birthday Gran <3'", "", "H**** ******** **** ♥", "The stones thank you for not"),
      (`-m "(it's 4 u)"`, "", "(I*'* * *)", "The stones thank you for not"),
      ("-m hint", "a hint", "H***", "You guessed it"),
    )
    expect_in_order(printed(options, "hint\n{guess}\nq\n"), ["It's a message: {puzzle}\n", verdict])
  })
}

test "Dougal gives one hint in a match" with scenarios {
  with_program(() => {
    write_file("boat.txt", boat)
    output = printed("-d boat.txt", "hint\nhint\nyacht\nq\n")
    expect output.count("Dougal cracks") == 1
    expect_in_order(output, [
      "It's a drawing: S****** ****\n",
      "Dougal's lips are sealed.\n",
      "The final stone.",
      "Agnes knows exactly who talked.",
    ])
  })
}

test "each match from the menu has its own hint" with scenarios {
  with_program(() => {
    output = printed("", "hint\nowl\nn\nhint\nowl\nn\nmoose\nq\n")
    expect output.count("Dougal cracks") == 2
    expect_in_order(output, [
      "It's an animal: W*****\n",
      "That was match 1. You guessed wrong",
      "It's an animal: O******\n",
      "That was match 2. You guessed wrong",
      "That was match 3. You guessed it! Agnes wants to know who talked.",
    ])

    expect_in_order(printed("", "hint\n\nhint\nm hi\nhint\nhi\nq\n"), [
      "It's an animal: W*****\n",
      "can't find that in the rule book",
      "It's a message: H*\n",
      "Agnes knows exactly who talked.",
    ])
  })
}

test "asking for hints only adds Dougal's lines, even if the input ends there" with scenarios {
  with_program(() => {
    (asks, rest) = (each(1, 3), each("", "the umpire\nr\nn\noctopus\nq\n"))
    replies =
      "Dougal cracks. It's an animal: W*****\n" + "Dougal's lips are sealed.\n".repeat(asks - 1)
    (question, finale) = ("just press Enter.\n\n", "The final stone.")
    hinted = printed("", "hint\n".repeat(asks) + rest)
    expect_in_order(hinted, [question + replies, finale])
    expect hinted.replace(replies, "") == printed("", rest)
  })
}

test "a friend can't get a whole message or a name out of Dougal" with scenarios {
  with_program(() => {
    write_file("sketch.txt", boat.replace("sailing boat", "x"))
    (secret, guess) = each(("-m 'I <3'", "i"), ("-m ':)'", ":)"), ("-d sketch.txt", "x"))
    code = printed("{secret} --make-ticket").trim()
    asked = printed("-t {code}", "hint\nhint\n{guess}\nq\n")
    expect asked.contains("You guessed it! Agnes wants to know who talked.")
    expect asked.count("Dougal's lips are sealed.\n") == 2
    expect asked.replace("Dougal's lips are sealed.\n", "") == printed("-t {code}", "{guess}\nq\n")
  })
}

test "on a terminal, the longest hint stays under the same picture until I answer" with scenarios {
  with_program(() => {
    process = start_command("-m {"W".repeat(36)} --speed 20", has_terminal: true)
    picture = screen(process)[..caption_row]
    hint = " Dougal cracks. It's a message: W{"*".repeat(35)}"
    how = "Type a guess, or hint, or just press Enter."

    process.type_text("hint\n")
    expect screen(process)[..caption_row + 2] == picture + [hint, " {how}"]
    process.type_text("hint\n")
    expect screen(process)[..caption_row + 2]
      == picture + [hint, " Dougal's lips are sealed. {how}"]
    expect not process.terminal_output().contains("The final stone")

    process.type_text("W".repeat(36) + "\n")
    expect screen(process)[caption_row]
      == " That was match 1. You guessed it! Agnes knows exactly who talked."
    quit(process)
  })
}
