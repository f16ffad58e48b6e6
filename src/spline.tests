import ./fixtures { Digit, Scale, rounded_box }
import ./geometry { distance, heading_of, turn_between }
import ./picture { evenly_spaced, spacing }

test "a legacy curve passes through its knots, in even steps" {
  path = evenly_spaced(legacy_curve([(0, 0), (20, 10), (30, 40)]))
  for knot in [point(0.0, 0.0), point(20.0, 10.0), point(30.0, 40.0)] {
    expect path.any(at => distance(at, knot) <= spacing)
  }

  for i in 1..path.size {
    expect distance(path[i - 1], path[i]).is_near(spacing, 0.001)
  }
}

// Reads points that are written as in a drawing.
fn knots_of(text: Str) -> Path {
  text.words().map(word => {
    [x, y] = word.split(',').filter_map(number => number.to_float()) else panic("it's X,Y")
    point(x, y)
  })
}

fn curve_of(knots: Str) -> Path { curve(knots_of(knots)) }

// Where a path goes through itself.
fn crossings(path: [Point]) -> List<Point> {
  var found = List<Point>()
  for i in 1..path.size {
    for j in i + 2..path.size {
      (step, other, gap) = (path[i] - path[i - 1], path[j] - path[j - 1], path[j - 1] - path[i - 1])
      closes_loop = i == 1 and j == path.size - 1 and path[j] == path[0]
      if step.cross(other).abs() < 1e-12 or closes_loop { continue }
      (along, along_other) =
        (gap.cross(other) / step.cross(other), gap.cross(step) / step.cross(other))
      if -1e-9 <= along <= 1.0 + 1e-9 and -1e-9 <= along_other <= 1.0 + 1e-9 {
        at = path[i - 1] + step * along
        if found.all(known => distance(known, at) > 0.001) { found.push(at) }
      }
    }
  }

  found
}

test "an arch or a hill rises to one top and falls again" {
  path = curve_of(each("0,100 100,0 101,0 200,100", "0,100 95,0 105,0 200,100"))
  top = path.find_min_by(at => at.y) else panic("it has points")
  for i in 1..path.size {
    expect path[i].x > path[i - 1].x and (path[i].y < path[i - 1].y) == (i <= top)
  }
}

test "a hill's top is round, however close together its points are" {
  path = curve_of("0,450 450,0 {450 + each(1, 5, 45)},0 950,450")
  for i in 2..path.size {
    turn = turn_between(heading_of(path[i - 1] - path[i - 2]), heading_of(path[i] - path[i - 1]))
    expect turn.abs() < 2000
  }
}

test "a box with rounded corners is one ring, with nothing sticking out" {
  path = curve_of(rounded_box)
  expect path.first() == path.last() and crossings(path).is_empty()

  // It only ever turns right, and never sharply.
  headings = List.filled_by(path.size - 1, i => heading_of(path[i + 1] - path[i]))
  for i, heading in headings {
    expect 0 <= turn_between(heading, headings[(i + 1) % headings.size]) < 1000
  }

  expect path.all(at => -8.0 < at.x < 208.0 and -8.0 < at.y < 108.0)
}

test "a figure of eight crosses itself once, in the middle" {
  [middle] = crossings(curve_of("0,0 100,60 100,0 0,60 0,0")) else panic("it crosses once")
  expect distance(middle, point(50.0, 30.0)) < 0.001
}

type Strides = List<(Digit, Digit, Scale)> where 2 <= it.size <= 9

// A ramble's points are any distance apart, from one unit to hundreds.
fn ramble(strides: Strides, is_loop: Bool) -> Path {
  var knots: Path = [point(499.0, 500.0), point(500.0, 500.0)], x = 500, y = 500
  for (across, down, scale) in strides {
    x = (x + (across - 4) * scale.times).floor_mod(1000)
    y = (y + (down - 4) * scale.times).floor_mod(1000)
    knots.push(point(F64(x), F64(y)))
  }

  if is_loop { knots.push(knots[0]) }
  knots.dedup()
  knots
}

test "any curve visits its points in order, and never doubles back between two" (
  strides: Strides,
  is_loop: Bool,
) {
  knots = ramble(strides, is_loop)
  path = curve(knots)
  expect path[0] == knots[0]

  var reached = 0
  for i in 1..path.size {
    way = knots[reached + 1] - knots[reached]
    expect (path[i] - path[i - 1]).dot(way) > 0.0

    // Nor does it go far out of its way.
    expect (path[i] - knots[reached]).cross(way).abs() <= way.length_squared() / 4.0
    if distance(path[i], knots[reached + 1]) < 1e-9 { reached += 1 }
  }

  expect reached == knots.size - 1
}

// Whether straight lines through the points would cross, touch or retrace each other.
fn leads_across_itself(knots: [Point]) -> Bool {
  ways = List.filled_by(knots.size - 1, i => knots[i + 1] - knots[i])
  turns = if knots.first() == knots.last() { ways.size } else { ways.size - 1 }
  for i in 0..turns {
    next = ways[(i + 1) % ways.size]
    if ways[i].cross(next) == 0.0 and ways[i].dot(next) < 0.0 { return true }
  }

  not crossings(knots).is_empty()
}

test "no curve has a loop unless its points lead it across itself" (rambles: [(Strides, Bool); 8]) {
  for (strides, is_loop) in rambles {
    knots = ramble(strides, is_loop)
    if not leads_across_itself(knots) { expect crossings(curve(knots)).is_empty() }
  }
}

test "a side that would swing out across another is pulled clear of it" {
  knots = each("0,110 0,10 100,10 10,5", "26,28 124,80 62,41 84,18", "0,999 0,1 999,1 0,0")
  expect crossings(curve_of(knots)).is_empty()
}

test "a curve that comes back through its start only meets itself there" {
  knots = knots_of("499,500 500,500 55,167 499,500 475,500")
  expect leads_across_itself(knots) and crossings(curve(knots)) == [knots[0]]
}
