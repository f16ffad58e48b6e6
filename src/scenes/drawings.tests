// Drawings that are read from a file.
import server/scenarios { run_command, write_file }
import ../fixtures { boat }
import ../main {
  expect_in_order, expect_refused, printed, refusal, run_drawing, scribble, sent_ticket,
  with_program,
}

test "a drawing is kept secret, announced, judged, replayed and then left behind" with scenarios {
  with_program(() => {
    write_file("boat.txt", boat)
    stills = printed("--drawing boat.txt", "Yacht?\nr\nn\n\nm hi\n\nq\n")
    expect_in_order(stills, [
      "What are they drawing?",
      "It is a drawing for you: SAILING BOAT",
      "The umpire disallows the point, for graffiti.",
      "That was match 1. You guessed it",
      printed("--drawing boat.txt --wax --no-questions"),
      "octopus",
      "It is a message for you: HI",
    ])

    build_up = stills.cut_text("It is a drawing for you").0.lower_ascii()
    expect not build_up.contains("sailing") and not build_up.contains("yacht")
  })
}

test "a drawing's layout doesn't affect the match, nor its names the replay" with scenarios {
  with_program(() => {
    (names, shapes) = (boat.lines()[1..4].join("\n"), boat.lines()[4..].join("\n"))
    retyped = "{shapes.upper_ascii()}\n{names.replace("name", "NAME")}\n".replace("\n", "\r\n")
    expect run_drawing(retyped) == run_drawing(boat)
    expect run_drawing("name ship\n{shapes}", "--wax --no-questions")
      == run_drawing(boat, "--wax --no-questions")
  })
}

test "a drawing with a faulty line is refused with its number" with scenarios {
  with_program(() => {
    for line in [
      "line 5,5",
      "line 5,5 5,5",
      "curve 0,0 1000,4",
      "line 0,0 2.5,4",
      "circle 5,5 0",
      "square 1,1 4",
      "clue name sea",
      "name dinghy",
    ] {
      expect_refused(run_drawing("{boat}\n{line}\n"), "line 10")
    }

    expect run_drawing(boat.replace("sailing boat", "?!"))
      == refusal("line 2: a name needs a letter or a digit")
  })
}

test "a drawing that lacks a part, has too many points or has a rival is refused" with scenarios {
  with_program(() => {
    without = each("name", "line")
    rest = boat.lines().filter(line => not line.starts_with(without)).join("\n")
    expect_refused(run_drawing(rest), "the drawing needs a")
    expect_refused(run_drawing(""), "the drawing needs a name")
    expect_refused(run_drawing("name a\nline{" 0,0".repeat(400)} 1,1"), "at most 400 points")
    expect_refused(run_drawing(boat, each("-m hi", "-t {sent_ticket}")), "can't come with")
  })
}

test "a drawing that can't be read exits with 1" with scenarios {
  with_program(() => {
    run = run_command(each("-d missing.txt", "-d ."))
    expect run.exit_code == 1 and run.stdout == "" and run.stderr != ""
  })
}

test "a drawing that would take more than ten ends gets no frame and no ticket" with scenarios {
  with_program(() => {
    expect_refused(run_drawing(scribble, each("", "--wax", "--make-ticket")), "too much to draw")
  })
}
