// Throws away what was typed while nothing was being asked.
import io
import tasks
import unix { InputMode }

// A terminal hands over a long paste in pieces, so it only counts as empty after this long a gap.
const lull = 10ms

const ctrl_c: u8 = 3

// `input` reads standard input. If that's a pipe or a file, it's left alone.
pub fn forget_typing(edit input: io.Reader) {
  if not Terminal.is_terminal(:input) { return }

  // A line that has no Enter yet can only be read in raw mode. Ctrl-C is just a key in that mode,
  // which is why it's kept so short.
  usual = set_mode(:raw)
  var is_interrupted = false
  while not is_interrupted and waiting_keys(edit input) is some(keys) {
    is_interrupted = keys.has(ctrl_c)
  }

  _ = set_mode(usual)
  if is_interrupted {
    Signals.exit_with_signal(:int)
    tasks.quit(130)
  }
}

// Returns the mode that it was in.
fn set_mode(mode: InputMode) -> InputMode {
  match Terminal.set_input_mode(mode) {
    :done(previous) => previous
    :failed(reason) => fail io.Error { path: "standard input", reason }
  }
}

fn waiting_keys(edit input: io.Reader) -> List<u8>? {
  tasks.limit_waits(lull, () => input.next()) catch e {
    match e.reason {
      :busy => none

      // The time was up before the read began, so there may still be some.
      :canceled if not tasks.is_canceled() => some([])
      else => fail e
    }
  }
}
