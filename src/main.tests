// Helpers for running the whole program on a simulated machine. The tests that do are in scenes/,
// with a file for each topic.
import extra/tui
import server/scenarios { CommandResult, HostProcess, run_command, write_file }
import ./fixtures { piped, small }
import ./stage { Stage }

// This one has already been sent. It says PUB AT 8?
pub const sent_ticket = "4njm4jbl2janj7lqmcuou6uyrq3a"

// This is far too much to draw.
pub const scribble = "name scribble\nline" + " 0,0 999,500".repeat(200)

pub fn with_program(scene: fn()) { scenarios.run(main, autostart: false, scene) }

// What a run that ends well prints to a pipe.
pub fn printed(options: Str, input: Str = "") -> Text {
  run = run_command(options, input: input)
  expect run.exit_code == 0 and run.stderr == ""
  run.stdout
}

pub fn run_drawing(text: Str, options: Str = "", input: Str = "") -> CommandResult {
  write_file("sketch.txt", text)
  run_command("--drawing sketch.txt {options}", input: input)
}

// The whole result of a run that's refused in just these words.
pub fn refusal(reason: Str) -> CommandResult {
  CommandResult { exit_code: 2, stderr: "stones: {reason}\n" }
}

// Expects a refusal that has these words somewhere in it.
pub fn expect_refused(run: CommandResult, words: Str) {
  expect run.exit_code == 2 and run.stdout == "" and run.stderr.contains(words)
}

pub fn expect_in_order(output: Str, phrases: [Str]) {
  var rest = output
  for phrase in phrases {
    rest = rest.cut_text(phrase).1 else panic("missing: {phrase}")
  }
}

pub const to_top_left = "\u{1b}[H"

// A pipe gets stills with a blank line after each, and a terminal gets each frame over the last.
pub table Output | is_terminal: Bool | between_frames: Str | stage: Stage {
  pipe           | false             | "\n\n"              | piped
  terminal       | true              | to_top_left         | small
}

pub fn frames_in(text: Str, output: Output) -> List<Text> {
  text.split_text(output.between_frames).map(frame => Text(frame))
}

// The rows of a terminal of 80 by 24, once the program is waiting for a line.
pub fn screen(process: HostProcess) -> List<Text> {
  expect process.wait_for_exit(1m) is none
  var pane = tui.Pane.new(80, 24, 0)
  _ = pane.push(process.terminal_output().bytes)
  pane.frame(0).text().lines().map(row => Text(row.trim_end()))
}

// On that screen, the two captions come below 3 rows of sky, 16 of ice and 2 of boards.
pub const caption_row = 3 + 16 + 2

// The first caption, once the program is waiting for a line.
pub fn caption(process: HostProcess) -> Text { screen(process)[caption_row].trim() }

// Types a line once the program is waiting for one.
pub fn type_line(process: HostProcess, line: Str) {
  expect process.wait_for_exit(1m) is none
  process.type_text("{line}\n")
}

// Types a line, and returns the first caption when the program waits again.
pub fn answer(process: HostProcess, line: Str) -> Text {
  type_line(process, line)
  caption(process)
}

// Leaves by the menu.
pub fn quit(process: HostProcess) {
  type_line(process, "q")
  expect process.wait_for_exit(1s) == 0
}
