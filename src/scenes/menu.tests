// What to watch after a match.
import server/scenarios
import ../main { expect_in_order, printed, with_program }

test "the menu replays, moves on, takes a message and survives nonsense" with scenarios {
  with_program(() => {
    expect_in_order(printed("", "a hat\nr\nwhat\nm ~\nm\nn\n\nm hi mum\n"), [
      "You guessed wrong",
      "The replay, with the wax showing.",
      "can't find that in the rule book",
      "Sorry, the stones can't draw \"~\"",
      "Sorry, the message is blank",
      "octopus",
      "That was match 2. The stones thank you",
      "It is a message for you: HI MUM",
    ])
  })
}

test "the menu takes whole words in any case, and reads nothing after quit" with scenarios {
  with_program(() => {
    output = printed("", "\n REPLAY \nNext\n\nMessage hi\n\nr now\nQUIT\nr\n")
    expect_in_order(output, [
      "as a walrus",
      "The replay, with the wax showing.",
      "octopus",
      "That was match 2.",
      "It is a message for you: HI\n",
      "That was match 2.",
      "The umpire can't find that in the rule book.",
    ])

    expect output.count("asked to keep the tape") == 1
  })
}

test "the menu's message and its replay are the same ones that the options give" with scenarios {
  with_program(() => {
    from_menu = printed("-s 4", "\nm hello\n\nr\n")
    expect from_menu.contains(printed("-s 4 -m hello --wax --no-questions"))

    (build_up, _) = printed("-s 4 -m hello").cut_text("That was match")
    expect from_menu.contains(build_up)
  })
}

test "match 0 comes after the last seed" with scenarios {
  with_program(() => {
    expect_in_order(printed("--seed 4294967295", "\nn\n\nq\n"), [
      "as a moose",
      "That was match 4294967295.",
      "as an elephant",
      "That was match 0.",
    ])
  })
}

test "the menu carries on from a ticket's seed" with scenarios {
  with_program(() => {
    expect_in_order(printed("--ticket yzqnmtiinjhy5nvqli752", "\nm hi\n\nn\n\nq\n"), [
      "It is a message for you: HELLO\n",
      "That was match 9.",
      "It is a message for you: HI\n",
      "That was match 9.",
      "as an owl",
      "That was match 10.",
    ])
  })
}
