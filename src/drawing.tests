import ./fixtures { boat }

fn refusal(text: [u8]) -> BadDrawing? {
  _ = Drawing(text) catch e { return e }
  none
}

test "a drawing has its names and shapes, in order" {
  drawing =
    Drawing("name Gran <3\nline 0,1 999,007\nclue curve 2,3 2,3 4,5\nname b\ncircle 6,7 999")
  expect drawing.names.map(name => name.text) == ["GRAN ♥", "B"]
  expect drawing.shapes == [
    Shape { ink: :giveaway, figure: :line([(0, 1), (999, 7)]) },
    Shape { ink: :outline, figure: :curve([(2, 3), (2, 3), (4, 5)]) },
    Shape { ink: :giveaway, figure: :circle((6, 7), 999) },
  ]
}

test "case, spaces, comments, line endings and the names' places make no difference" {
  lines = boat.lines()
  text = each(
    boat.upper_ascii(),
    boat.replace("\n", "\r\n") + "\r",
    boat.replace(" ", " \t ").replace("\n", "\t \n\n \n  "),
    boat.replace("line", "line" + " ".repeat(70_000)),
    "\u{feff}{boat}",
    "{boat}\n \t#name dinghy\n#{"x ".repeat(70_000)}",
    lines[4..].join("\n") + "\n" + lines[1..4].join("\n"),
  )
  expect Drawing(text) == Drawing(boat)
}

test "only a comment can have bytes that aren't text" {
  expect Drawing(concat(["# caf", [u8(0xe9), 0], "\n{boat}"])) == Drawing(boat)
  expect refusal(concat(["\nname caf", [u8(0xe9)], "\n{boat}"]))?.line_number == 2
}

test "the text can come in pieces of any size" {
  var draft = Draft()
  for piece in "\u{feff}{boat.replace("\n", " \r\n")}".bytes.chunks(each(1..9)) { draft.add(piece) }
  expect draft.finish() == Drawing(boat)
}

test "the first faulty line is given, counting every line" {
  (line, fault) = each(
    (each("line 5,5", "line 5,5 5,5", "curve 5,5 05,5", "clue line"), Fault.too_few_points),
    (each("curve 0,0 1000,4", "line 0,0 2.5,4", "line 0,0 +1,1", "line 0,0 -0,1"), Fault.bad_point),
    (each("line 0,0 1, 1", "line 0,0 1,1,1", "line 0,0 1,1 # a", "circle 5 5"), Fault.bad_point),
    ("line 0,0 1,{"9".repeat(30)}", Fault.bad_point),
    (each("circle 5,5 0", "circle 5,5 1000", "circle 5,5", "circle 5,5 1 1"), Fault.bad_circle),
    (each("square 1,1 4", "clue name sea", "clue", "clue clue circle 1,1 4"), Fault.unknown_word),
    ("name dinghy", Fault.too_many_names),
    (each("name", "name ?!", "name <3"), Fault.wordless_name),
    ("name 50%", Fault.bad_name(:no_glyph('%'))),
    ("name {"x".repeat(37)}", Fault.bad_name(:too_long(37))),
    ("x".repeat(70_000), Fault.too_long),
  )
  expect refusal("{boat}\n{line}") == BadDrawing { line_number: 10, fault }
  expect refusal("\r\n{boat}\n \n{line}\nnonsense\n") == BadDrawing { line_number: 12, fault }
}

test "a drawing needs a name and a giveaway" {
  (text, fault) = each(
    (each("", "# name a", "circle 1,1 1"), Fault.no_name),
    (each("name a", "name a\nclue circle 1,1 1"), Fault.no_giveaway),
  )
  expect refusal(text) == BadDrawing { line_number: none, fault }
}

test "400 points are allowed, with repeats and clues counted, and a circle as one" {
  most = "name a\nline{" 0,0".repeat(395)} 1,1\nclue curve 0,0 1,1 0,0\ncircle 5,5 5\n"
  expect refusal(most) is none
  expect refusal(most + each("circle 1,1 1", "clue line 0,0 1,1"))
    == BadDrawing { line_number: 5, fault: :too_many_points }
}
