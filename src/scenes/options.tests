// The options and messages that are taken, and those that are refused.
import server/scenarios { run_command }
import ../main { expect_refused, printed, refusal, with_program }

test "a bad option is refused" with scenarios {
  with_program(() => {
    (option, value) =
      each(("--seed", each("-1", "x")), ("--speed", each("0", "21")), ("--color", "mauve"))
    expect_refused(run_command("{option} {value}"), option)
  })
}

test "a message is drawn, or refused with the reason" with scenarios {
  with_program(() => {
    expect printed("-m hello").contains("It is a message for you: HELLO")
    expect run_command("-m 50%")
      == refusal("the stones can't draw \"%\". Try A-Z, 0-9 and . , ! ? ' - : &")

    expect run_command("-m {"x".repeat(37)}")
      == refusal("the stones can carry 36 characters, and that's 37")
  })
}

test "a refusal doesn't repeat a character that isn't safe to print" with scenarios {
  with_program(() => {
    expect run_command("-m 'a\u{1b}b'")
      == refusal("the stones can't draw that character. Try A-Z, 0-9 and . , ! ? ' - : &")
  })
}
