import ./geometry { Heading }
import ./picture { strokes }
import ./spline { legacy_curve }

fn arch() -> Stroke {
  strokes(:outline, [legacy_curve([(-20, 60), (0, 35), (20, 60)])])[0]
}

fn stone_heading(heading: Heading) -> Stone {
  Stone { at: point(30.0, 50.0), heading, speed: 1100, spin: :clockwise }
}

// Follows the route for at most so many ticks, and returns the steps that left wax.
fn drive(edit route: Route, edit stone: Stone, ticks: Size) -> List<(Point, Point)> {
  var wax = List<(Point, Point)>()
  for _ in 0..ticks {
    move = route.follow(stone) else break
    from = stone.at
    stone = stone.glided(move.sweep)
    if move.crayon is not none { wax.push((from, stone.at)) }
  }

  wax
}

fn ends_of(steps: [(Point, Point)]) -> Path {
  steps.map(step => step.0) + steps.map(step => step.1)
}

fn is_near_any(at: Point, others: [Point]) -> Bool {
  others.any(other => distance(at, other) <= tolerance)
}

test "whichever way it's facing, a stone draws its stroke and nothing else" (heading: Heading) {
  var stone = stone_heading(heading)
  var route = Route.to(arch(), stone, 7.0) else panic("there's room")
  wax = drive(edit route, edit stone, 1000)
  expect route.leftover() is none
  expect arch().path.all(at => is_near_any(at, ends_of(wax)))
  expect wax.all(step => is_near_any(step.1, arch().path))
}

test "a stone that's knocked off its line stops drawing, and leaves the rest" {
  var stone = stone_heading(0)
  var route = Route.to(arch(), stone, 7.0) else panic("there's room")
  wax = drive(edit route, edit stone, 100)
  stone.at += point(3.0, 3.0)
  expect route.follow(stone) is none

  rest = route.leftover() else panic("it isn't finished")
  expect 0 < rest.path.size < arch().path.size
  expect arch().path.all(at => is_near_any(at, ends_of(wax) + rest.path))
}

test "there's no route through the boards" {
  expect Route.to(arch(), Stone { ..stone_heading(27_000), at: point(30.0, 2.0) }, 7.0) is none
}
