import ./fixtures { expect_faithful, intended_picture }

const small = Stage.within(79, 23)

fn text_at(afternoon: Show, tick: Size) -> Text {
  afternoon.frame(small, tick).lines(false).join("\n")
}

test "the sideline changes with the afternoon" {
  afternoon = Show(1)
  start = text_at(afternoon, 0)
  expect start.contains("COCOA!") and start.contains("o  O") and start.contains("( : )")
  expect text_at(afternoon, afternoon.game.boots_tick()).contains("BOOTS!")

  end = text_at(afternoon, afternoon.reveal_tick())
  expect end.contains("CANOES") and end.contains("#--#") and end.contains("~_H_>")
}

test "every frame fits its stage" (seed: u16, spare_columns: u8, spare_rows: u8, moment: u16) {
  afternoon = Show(seed)
  sized = Stage.within(79 + Int(spare_columns), 23 + Int(spare_rows))
  lines = afternoon.frame(sized, Int(moment) % (afternoon.last_tick() + 1)).lines(false)
  expect lines.size == sized.height()
  expect lines.all(line => line.char_count() <= sized.width)
}

test "the umpire gets every stone but the one that's out on the water" {
  (revenge, sign) =
    each((Revenge.teapots, "_nn_"), (Revenge.whiskers, "=<"), (Revenge.flowerpots, "*\\/*"))
  afternoon = Show { ..Show(1), revenge }
  expect text_at(afternoon, afternoon.revenge_tick()).count(sign) == 0
  expect text_at(afternoon, afternoon.last_tick()).count(sign) == 7
  expect text_at(afternoon, afternoon.last_tick()).contains("(^m^)")
}

test "the islands get a duck each, besides the four on the water" {
  afternoon = Show { ..Show(1), revenge: :islands }
  end = text_at(afternoon, afternoon.last_tick())
  expect end.count("\\_o<") + end.count(">o_/") == 7 + 4
}

test "a show's stones draw its own subject" (seed: u32, has_note: Bool) {
  afternoon = Show(seed, if has_note { Message("Pub at 8?") } else { none })
  expect_faithful(intended_picture(afternoon), afternoon.game)
}

test "a fast stone doesn't start its line early" {
  new_job = Message("Congratulations on your new job Sam!")
  afternoon = if each(true, false) {
    Show(each(75, 117, 159), new_job)
  } else {
    Show(each(324, 334))
  }

  expect_faithful(intended_picture(afternoon), afternoon.game)
}
