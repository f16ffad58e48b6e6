const small = Stage.within(79, 23)

fn text_at(afternoon: Show, tick: Size) -> Text {
  afternoon.frame(small, tick).lines(false).join("\n")
}

test "the sideline changes with the afternoon" {
  afternoon = Show(1)
  start = text_at(afternoon, 0)
  expect start.contains("COCOA!") and start.contains("o  O") and start.contains("( : )")
  expect text_at(afternoon, afternoon.game.boots_tick()).contains("BOOTS!")

  end = text_at(afternoon, afternoon.reveal_tick())
  expect end.contains("CANOES") and end.contains("#--#") and end.contains("~_H_>")
}

test "every frame fits its stage" (seed: u16, spare_columns: u8, spare_rows: u8, moment: u16) {
  afternoon = Show(seed)
  sized = Stage.within(79 + Int(spare_columns), 23 + Int(spare_rows))
  lines = afternoon.frame(sized, Int(moment) % (afternoon.last_tick() + 1)).lines(false)
  expect lines.size == sized.height()
  expect lines.all(line => line.char_count() <= sized.width)
}
