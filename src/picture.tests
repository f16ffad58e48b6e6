import ./spline { legacy_curve }

test "a hand only nudges each stroke, and keeps its ink" (seed: u32) {
  picture = strokes(:outline, [oval(86.0, 50.0, 11.0, 11.0), legacy_curve([(-96, 9), (72, 91)])])
    + strokes(:giveaway, [
      legacy_curve([(0, 20), (0, 23)]),
      legacy_curve([(-60, 80), (-50, 60), (-40, 80)]),
    ])
  var rng = random.new(seed)
  drawn = hand_drawn(picture, edit rng)
  expect drawn.map(stroke => stroke.ink) == picture.map(stroke => stroke.ink)
  for index, stroke in picture {
    expect stroke.path.all(at => drawn[index].path.any(other => distance(at, other) < 4.5))
    expect drawn[index].path.all(at => stroke.path.any(other => distance(at, other) < 4.5))
  }
}
