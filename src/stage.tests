import ./geometry { Heading, direction }

test "a stage fits the room that it's given" (spare_columns: u8, spare_rows: u8) {
  (width, height) = (least_width + Int(spare_columns), least_height + Int(spare_rows))
  stage = Stage.within(width, height)
  expect least_width <= stage.width <= width and stage.height() <= height
  expect stage.cell_of(stage.center_of(40, 9)) == (40, 9)
}

test "a step's dots run from its start to its end, with no gap, even on the largest stage" (
  across: u8,
  down: u8,
  heading: Heading,
) {
  stage = Stage.within(400, 100)
  from = point(2.0 + F64(across) * 0.84, 2.0 + F64(down) * 0.37)
  to = from + direction(heading) * 1.4
  dots = stage.dots_along(from, to)
  expect dots[0] == stage.dot_of(from) and dots[4] == stage.dot_of(to)
  for i in 1..dots.size {
    expect (dots[i].0 - dots[i - 1].0).abs() <= 1 and (dots[i].1 - dots[i - 1].1).abs() <= 1
  }
}
