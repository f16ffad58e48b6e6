import random
import ./drawing { Drawing }
import ./fixtures { Digit, Scale, all_near, boat, many_sided_ring }
import ./picture { hand_drawn }

fn picture_of(shapes: Str) -> Picture { picture(Drawing("name test\n{shapes}").shapes) }

fn points_of(strokes: [Stroke]) -> Path { strokes.flat_map(stroke => stroke.path) }

fn expect_bounds(strokes: [Stroke], low: Point, high: Point) {
  (least, most) = bounds(points_of(strokes))
  expect distance(least, low) < 0.4 and distance(most, high) < 0.4
}

test "a drawing fills the ice left of the house in proportion, and is centered there" {
  (shapes, low, high) = each(
    ("line 0,5 9,5", point(14.0, 50.0), point(160.0, 50.0)),
    ("line 5,0 5,0 5,9", point(87.0, 12.0), point(87.0, 88.0)),
    ("curve 998,999 999,998", point(49.0, 12.0), point(125.0, 88.0)),
    ("line 0,0 900,0\nclue line 0,0 0,90", point(14.0, 42.7), point(160.0, 57.3)),
    ("circle 0,0 {each(1, 999)}", point(49.0, 12.0), point(125.0, 88.0)),
  )
  expect_bounds(picture_of(shapes), low, high)
}

test "a curve's bulges count toward its size" {
  (low, high) = bounds(points_of(picture_of("curve 0,0 9,0 9,9 0,9 0,0")))
  expect distance(low, point(49.0, 12.0)) < 0.1 and distance(high, point(125.0, 88.0)) < 0.1
}

test "the boat's sides are straight giveaways, and its round sun is a clue at the upper right" {
  strokes = picture(Drawing(boat).shapes)
  sides = strokes.filter(stroke => stroke.ink is :giveaway)
  expect sides.size == 4 + 3 + 3
  for side in sides {
    along = (side.path[1] - side.path[0]).normalize_or_zero()
    expect side.path.all(at => along.cross(at - side.path[0]).abs() < 0.001)
  }

  // The boat is about 94 high, from the top of the sun to the deepest trough.
  sun = strokes.last() else panic("it has strokes")
  expect sun.ink is :outline
  expect sun.path.all(at => distance(at, point(137.5, 20.08)).is_near(8.08, 0.1))
}

test "a repeated point changes nothing" {
  kind = each("line", "curve")
  expect picture_of("{kind} 0,0 0,0 50,9 50,9 50,9 20,40 0,0 0,0")
    == picture_of("{kind} 0,0 50,9 20,40 0,0")
}

type Knots = List<Knot> where it.size <= 10

test "a curve is the spline through its points" (others: Knots) {
  knots: List<Knot> = [(499, 500), (500, 500)] + others
  shapes = Drawing("name test\ncurve {knots.map(((x, y)) => "{x},{y}").join(" ")}").shapes

  var points = knots.map(((x, y)) => point(F64(x), F64(y)))
  points.dedup()
  expect path_of(shapes[0].figure) == spline.curve(points)
}

test "a corner ends a stroke exactly, however close together the points around it are" {
  step = each(1, 2, 5, 190)
  down = List.filled_by(190 / step, i => "0,{i * step}")
  across = List.filled_by(190 / step + 1, i => "{i * step},190")
  strokes = picture_of("line {down.join(" ")} {across.join(" ")}")
  expect strokes.size == 2 and distance(strokes[1].path[0], point(49.0, 88.0)) < 0.001
  expect strokes[0].path.last() == strokes[1].path[0]
}

test "a ring of many points isn't cut at each one, and overlaps at its joins" {
  [first, second] = picture_of(many_sided_ring()) else panic("two stones share it")
  expect first.path.last_items(3) == second.path.first_items(3)
  expect second.path.last_items(2) == first.path[1..3]
}

test "a shape that's too small to make out is a dot" {
  tiny = each("circle 500,500 1", "line 500,500 501,500 500,501", "curve 500,500 500,501 500,500")
  dot = picture_of("circle 500,500 999\n{tiny}").last() else panic("it has strokes")
  expect dot.path.size == 2 and dot.path.all(at => distance(at, point(87.0, 50.0)) < 0.5)
}

type Scrawl = List<(Digit, Digit)> where 1 <= it.size <= 8

test "any line follows its points, in strokes that a stone can line up with" (
  scrawls: [(Scrawl, Scale); 3],
  seed: u32,
) {
  lines = scrawls.map(((steps, scale)) => {
    [(0, 0), (1, 0)] + steps.map(((x, y)) => (x * scale.times, y * scale.times))
  })

  // This frame makes the zoom 0.076, and puts 0,0 at 49,12.
  frame = "clue circle 500,500 500\n"
  text = lines.map(knots => "line " + knots.map(((x, y)) => "{x},{y}").join(" ")).join("\n")
  var wanted = List<Point>()
  for knots in lines {
    corners = knots.map(((x, y)) => point(49.0, 12.0) + point(F64(x), F64(y)) * 0.076)
    for i in 1..corners.size {
      for part in 0..=200 {
        wanted.push(corners[i - 1].mix(corners[i], F64(part) / 200.0))
      }
    }
  }

  strokes = picture_of(frame + text)
  drawn = points_of(strokes.filter(stroke => stroke.ink is :giveaway))
  expect all_near(drawn, wanted, 1.0) and all_near(wanted, drawn, 1.5)

  var rng = random.new(seed)
  expect hand_drawn(strokes, edit rng).all(stroke => stroke.path.size >= 2)
}
