// What a pipe and a terminal get to see.
import server/scenarios { start_command }
import ../fixtures { dots_in, has_duck }
import ../main { Output, frames_in, printed, run_drawing, to_top_left, with_program }

test "a pipe gets the story as plain stills, and the same ones each time" with scenarios {
  with_program(() => {
    stills = printed("")
    expect stills.contains("The sweepers change into boots.")
    expect stills.contains("an enormous portrait of the umpire as a walrus")
    expect not stills.contains("\u{1b}")
    expect printed("--seed 1") == stills
    expect printed("--seed 2") != stills
    expect printed("--color always").contains("\u{1b}[48;5;25m")
  })
}

test "a terminal gets an animation that fits it" with scenarios {
  with_program(() => {
    process = start_command("--speed 20 --no-questions", has_terminal: true)
    expect process.wait_for_exit(1m) == 0
    frames = frames_in(process.terminal_output(), :terminal)
    expect frames.size > 50
    expect frames[1..].all(frame => frame.count("\n") == 23)
  })
}

test "a terminal that's a column or a row too small gets stills, and one note" with scenarios {
  with_program(() => {
    (columns, rows) = each((79, 24), (80, 23))
    process = start_command("--no-questions", has_terminal: true)
    process.resize(columns, rows)
    expect process.wait_for_exit(1m) == 0
    expect process.stderr()
      == "stones: an animation needs 80 columns and 24 rows, so here are stills\n"
    expect not process.terminal_output().contains(to_top_left)
    expect process.terminal_output().contains("portrait of the umpire as a walrus")
  })
}

test "NO_COLOR keeps the animation, and a dumb terminal gets stills with no note" with scenarios {
  with_program(() => {
    (setting, is_animated, has_color) =
      each(("", true, true), ("NO_COLOR=1", true, false), ("TERM=dumb", false, false))
    process = start_command("{setting} --speed 20 --no-questions", has_terminal: true)
    expect process.wait_for_exit(1m) == 0

    output = process.terminal_output()
    expect output.contains(to_top_left) == is_animated
    expect ["\u{1b}[38;", "\u{1b}[48;"].all(color => output.contains(color) == has_color)
    expect output.contains("as a walrus") and process.stderr() == ""
  })
}

test "ducks that are announced can be seen, in a pipe and on a terminal" with scenarios {
  with_program(() => {
    (output, seed) = (each(Output.all), each(65, 24, 209))
    process =
      start_command("-s {seed} --no-questions --color off", has_terminal: output.is_terminal)
    expect process.wait_for_exit(10m) == 0
    frames =
      frames_in(process.stdout(), output).filter(frame => frame.contains("Ducks are moving in"))
    expect not frames.is_empty() and frames.all(frame => has_duck(frame))
  })
}

test "no still points out a line that it doesn't show, though a clue is repeated" with scenarios {
  with_program(() => {
    patch = "name t\ncircle 100,50 50\n" + "clue line 0,0 3,0\n".repeat(30)
    run = run_drawing(patch, "--seed {each(1..=20)}")
    expect run.exit_code == 0
    for still in frames_in(run.stdout, :pipe) {
      if still.contains("a white line") or still.contains("a curve there") {
        expect not dots_in(still).is_empty()
      }
    }
  })
}
