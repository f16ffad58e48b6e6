import random
import ./drawing { Drawing }
import ./fixtures { all_near, boat, many_sided_ring, rounded_box, small }
import ./picture { hand_drawn }

fn picture_of(shapes: Str) -> Picture { picture(Drawing("name test\n{shapes}").shapes) }

fn points_of(strokes: [Stroke]) -> Path { strokes.flat_map(stroke => stroke.path) }

fn expect_bounds(strokes: [Stroke], low: Point, high: Point) {
  (least, most) = bounds(points_of(strokes))
  expect distance(least, low) < 0.4 and distance(most, high) < 0.4
}

test "a drawing fills the ice left of the house in proportion, and is centered there" {
  (shapes, low, high) = each(
    ("line 0,5 9,5", point(14.0, 50.0), point(160.0, 50.0)),
    ("line 5,0 5,0 5,9", point(87.0, 12.0), point(87.0, 88.0)),
    ("curve 998,999 999,998", point(49.0, 12.0), point(125.0, 88.0)),
    ("line 0,0 900,0\nclue line 0,0 0,90", point(14.0, 42.7), point(160.0, 57.3)),
    ("circle 0,0 {each(1, 999)}", point(49.0, 12.0), point(125.0, 88.0)),
  )
  expect_bounds(picture_of(shapes), low, high)
}

test "a curve's bulges count toward its size" {
  (low, high) = bounds(points_of(picture_of("curve 0,0 9,0 9,9 0,9 0,0")))
  expect distance(low, point(49.0, 12.0)) < 0.1 and distance(high, point(125.0, 88.0)) < 0.1
}

test "the boat's sides are straight giveaways, and its round sun is a clue at the upper right" {
  strokes = picture(Drawing(boat).shapes)
  sides = strokes.filter(stroke => stroke.ink is :giveaway)
  expect sides.size == 4 + 3 + 3
  for side in sides {
    along = (side.path[1] - side.path[0]).normalize_or_zero()
    expect side.path.all(at => along.cross(at - side.path[0]).abs() < 0.001)
  }

  // The boat is about 94 high, from the top of the sun to the deepest trough.
  sun = strokes.last() else panic("it has strokes")
  expect sun.ink is :outline
  expect sun.path.all(at => distance(at, point(137.5, 20.08)).is_near(8.08, 0.1))
}

test "a repeated point changes nothing" {
  kind = each("line", "curve")
  expect picture_of("{kind} 0,0 0,0 50,9 50,9 50,9 20,40 0,0 0,0")
    == picture_of("{kind} 0,0 50,9 20,40 0,0")
}

test "a corner ends a stroke exactly, however close together the points around it are" {
  step = each(1, 2, 5, 190)
  down = List.filled_by(190 / step, i => "0,{i * step}")
  across = List.filled_by(190 / step + 1, i => "{i * step},190")
  strokes = picture_of("line {down.join(" ")} {across.join(" ")}")
  expect strokes.size == 2 and distance(strokes[1].path[0], point(49.0, 88.0)) < 0.001
  expect strokes[0].path.last() == strokes[1].path[0]
}

test "a ring of many points isn't cut at each one, and overlaps at its joins" {
  [first, second] = picture_of(many_sided_ring()) else panic("two stones share it")
  expect first.path.last_items(3) == second.path.first_items(3)
  expect second.path.last_items(2) == first.path[1..3]
}

test "a shape that's too small to make out is a dot" {
  tiny = each("circle 500,500 1", "line 500,500 501,500 500,501", "curve 500,500 500,501 500,500")
  dot = picture_of("circle 500,500 999\n{tiny}").last() else panic("it has strokes")
  expect dot.path.size == 2 and dot.path.all(at => distance(at, point(87.0, 50.0)) < 0.5)
}

// Points that are a few apart make tiny shapes, next to ones that are hundreds apart.
type Step = Int where 0 <= it <= 9
type Scrawl = List<(Step, Step)> where 1 <= it.size <= 8

table Scale | times: Int {
  tiny      | 1
  small     | 5
  large     | 111
}

test "any line follows its points, in strokes that a stone can line up with" (
  scrawls: [(Scrawl, Scale); 3],
  seed: u32,
) {
  lines = scrawls.map(((steps, scale)) => {
    [(0, 0), (1, 0)] + steps.map(((x, y)) => (x * scale.times, y * scale.times))
  })

  // This frame makes the zoom 0.076, and puts 0,0 at 49,12.
  frame = "clue circle 500,500 500\n"
  text = lines.map(knots => "line " + knots.map(((x, y)) => "{x},{y}").join(" ")).join("\n")
  var wanted = List<Point>()
  for knots in lines {
    corners = knots.map(((x, y)) => point(49.0, 12.0) + point(F64(x), F64(y)) * 0.076)
    for i in 1..corners.size {
      for part in 0..=200 {
        wanted.push(corners[i - 1].mix(corners[i], F64(part) / 200.0))
      }
    }
  }

  strokes = picture_of(frame + text)
  drawn = points_of(strokes.filter(stroke => stroke.ink is :giveaway))
  expect all_near(drawn, wanted, 1.0) and all_near(wanted, drawn, 1.5)

  var rng = random.new(seed)
  expect hand_drawn(strokes, edit rng).all(stroke => stroke.path.size >= 2)
}

// The line that a curve's strokes are cut from, in the drawing's own units.
fn curve_of(knots: Str) -> Path {
  path_of(Drawing("name test\ncurve {knots}").shapes[0].figure)
}

// Where a path goes through itself.
fn crossings(path: [Point]) -> List<Point> {
  var found = List<Point>()
  for i in 1..path.size {
    for j in i + 2..path.size {
      (step, other, gap) = (path[i] - path[i - 1], path[j] - path[j - 1], path[j - 1] - path[i - 1])
      closes_loop = i == 1 and j == path.size - 1 and path[j] == path[0]
      if step.cross(other).abs() < 1e-12 or closes_loop { continue }
      (along, along_other) =
        (gap.cross(other) / step.cross(other), gap.cross(step) / step.cross(other))
      if -1e-9 <= along <= 1.0 + 1e-9 and -1e-9 <= along_other <= 1.0 + 1e-9 {
        at = path[i - 1] + step * along
        if found.all(known => distance(known, at) > 0.001) { found.push(at) }
      }
    }
  }

  found
}

test "an arch or a hill rises to one top and falls again" {
  path = curve_of(each("0,100 100,0 101,0 200,100", "0,100 95,0 105,0 200,100"))
  top = path.find_min_by(at => at.y) else panic("it has points")
  for i in 1..path.size {
    expect path[i].x > path[i - 1].x and (path[i].y < path[i - 1].y) == (i <= top)
  }
}

test "a hill's top is round, however close together its points are" {
  path = curve_of("0,450 450,0 {450 + each(1, 5, 45)},0 950,450")
  for i in 2..path.size {
    turn = turn_between(heading_of(path[i - 1] - path[i - 2]), heading_of(path[i] - path[i - 1]))
    expect turn.abs() < 2000
  }
}

test "a box with rounded corners is one ring, with nothing sticking out" {
  path = curve_of(rounded_box)
  expect path.first() == path.last() and crossings(path).is_empty()

  // It only ever turns right, and never sharply.
  headings = List.filled_by(path.size - 1, i => heading_of(path[i + 1] - path[i]))
  for i, heading in headings {
    expect 0 <= turn_between(heading, headings[(i + 1) % headings.size]) < 1000
  }

  expect path.all(at => -8.0 < at.x < 208.0 and -8.0 < at.y < 108.0)
}

test "a figure of eight crosses itself once, in the middle" {
  [middle] = crossings(curve_of("0,0 100,60 100,0 0,60 0,0")) else panic("it crosses once")
  expect distance(middle, point(50.0, 30.0)) < 0.001
}

type Strides = List<(Step, Step, Scale)> where 2 <= it.size <= 9

// A ramble's points are any distance apart, from one unit to hundreds.
fn ramble(strides: Strides, is_loop: Bool) -> Path {
  var knots: Path = [point(499.0, 500.0), point(500.0, 500.0)], x = 500, y = 500
  for (across, down, scale) in strides {
    x = (x + (across - 4) * scale.times).floor_mod(1000)
    y = (y + (down - 4) * scale.times).floor_mod(1000)
    knots.push(point(F64(x), F64(y)))
  }

  if is_loop { knots.push(knots[0]) }
  knots.dedup()
  knots
}

fn curve_through(knots: [Point]) -> Path { curve_of(knots.map(at => "{at.x},{at.y}").join(" ")) }

test "any curve visits its points in order, and never doubles back between two" (
  strides: Strides,
  is_loop: Bool,
) {
  knots = ramble(strides, is_loop)
  path = curve_through(knots)
  expect path[0] == knots[0]

  var reached = 0
  for i in 1..path.size {
    way = knots[reached + 1] - knots[reached]
    expect (path[i] - path[i - 1]).dot(way) > 0.0

    // Nor does it go far out of its way.
    expect (path[i] - knots[reached]).cross(way).abs() <= way.length_squared() / 4.0
    if distance(path[i], knots[reached + 1]) < 1e-9 { reached += 1 }
  }

  expect reached == knots.size - 1
}

// Whether straight lines through the points would cross, touch or retrace each other.
fn leads_across_itself(knots: [Point]) -> Bool {
  ways = List.filled_by(knots.size - 1, i => knots[i + 1] - knots[i])
  turns = if knots.first() == knots.last() { ways.size } else { ways.size - 1 }
  for i in 0..turns {
    next = ways[(i + 1) % ways.size]
    if ways[i].cross(next) == 0.0 and ways[i].dot(next) < 0.0 { return true }
  }

  not crossings(knots).is_empty()
}

test "no curve has a loop unless its points lead it across itself" (rambles: [(Strides, Bool); 8]) {
  for (strides, is_loop) in rambles {
    knots = ramble(strides, is_loop)
    if not leads_across_itself(knots) { expect crossings(curve_through(knots)).is_empty() }
  }
}

test "a side that would swing out across another is pulled clear of it" {
  knots = each("0,110 0,10 100,10 10,5", "26,28 124,80 62,41 84,18", "0,999 0,1 999,1 0,0")
  expect crossings(curve_of(knots)).is_empty()
}

test "a curve that comes back through its start only meets itself there" {
  knots = [(499.0, 500.0), (500.0, 500.0), (55.0, 167.0), (499.0, 500.0), (475.0, 500.0)].map(
    ((x, y)) => point(x, y)
  )
  expect leads_across_itself(knots) and crossings(curve_through(knots)) == [knots[0]]
}
