// Turns a drawing's shapes into the strokes of a picture. It never sees the drawing's names.
import ./drawing { Figure, Knot, Shape }
import ./geometry { Point, distance, heading_of, point, rink_width, turn_between }
import ./picture { Path, Picture, Stroke, evenly_spaced, oval, spacing }
import ./sheet { button, house_radius }
import ./spline

// The ice left of the house. The margin leaves a stone room to line up with any stroke, even after
// the lean, and keeps the drawing clear of the ducks.
const ice = point(button.x - house_radius, rink_width)
const margin = point(14.0, 12.0)

// A stone would round off a turn that's sharper than this, in hundredths of a degree.
const gentlest_corner = 3500

// A turn is measured over this distance each way, so that wiggles too small to see don't count.
const corner_arm = 2.0

// A stroke is cut if it has more steps between its points than this, which is about half a throw.
const most_steps = 300

// The ends of a loop overlap, and so do the parts of a long stroke, so that the join doesn't show.
const overlap_steps = 2

// A path that keeps this near its start is drawn as a dot.
const dot_size = 1.0

pub fn picture(shapes: [Shape]) -> Picture {
  require not shapes.is_empty()

  paths = shapes.map(shape => path_of(shape.figure))
  (low, high) = bounds(paths.flat_map(path => path))

  // A level or upright line divides by zero one way, and the other way then decides.
  room = (ice - margin * 2.0).over(high - low)
  zoom = min(room.x, room.y)

  var strokes: Picture = []
  for index, shape in shapes {
    path = paths[index].map(at => ice / 2.0 + (at - low.mix(high, 0.5)) * zoom)
    pieces = if shape.figure is :line(_) { cut_at_corners(path) } else { [path] }
    for piece in pieces.flat_map(piece => shared_out(stepped(piece))) {
      strokes.push(Stroke { ink: shape.ink, path: at_least_a_dot(piece) })
    }
  }

  strokes
}

fn path_of(figure: Figure) -> Path {
  match figure {
    :line(knots) => without_repeats(knots)
    :curve(knots) => spline.curve(without_repeats(knots))
    :circle((x, y), radius) => oval(F64(x), F64(y), F64(radius), F64(radius))
  }
}

// There's no direction from a knot to its repeat.
fn without_repeats(knots: [Knot]) -> Path {
  var distinct = knots.map(((x, y)) => point(F64(x), F64(y)))
  distinct.dedup()
  distinct
}

fn bounds(points: [Point]) -> (Point, Point) {
  var low = points[0], high = points[0]
  for at in points { (low, high) = (low.min(at), high.max(at)) }
  (low, high)
}

// A stone can't turn a corner, so each corner ends a stroke. Each stroke costs the stones a trip,
// so the gentle turns are left whole.
fn cut_at_corners(path: [Point]) -> List<Path> {
  turns = List.filled_by(path.size, index => turn_at(path, index))
  var pieces = List<Path>(), start = 0
  for index in 1..path.size - 1 {
    // The points just before and after a corner seem to turn too, but not as sharply.
    (before, after) = arms(path, index)
    is_sharpest = turns[before + 1..index].all(turn => turn < turns[index])
      and turns[index..after].all(turn => turn <= turns[index])
    if turns[index] > gentlest_corner and is_sharpest {
      pieces.push(path[start..=index])
      start = index
    }
  }

  pieces + [path[start..]]
}

// The nearest points before and after this one that are an arm away, or else the path's ends.
fn arms(path: [Point], index: Size) -> (Size, Size) {
  before = path[..index].find_last_where(at => distance(at, path[index]) >= corner_arm) else 0
  ahead = path[index..].find_where(at => distance(at, path[index]) >= corner_arm)
  (before, ahead.map(steps => index + steps) else path.size - 1)
}

fn turn_at(path: [Point], index: Size) -> Int {
  if index == 0 or index == path.size - 1 { return 0 }
  (before, after) = arms(path, index)
  turn_between(heading_of(path[index] - path[before]), heading_of(path[after] - path[index])).abs()
}

// Even steps that reach the end of the path, and go a little past it around a loop.
fn stepped(path: [Point]) -> Path {
  end = path[path.size - 1]
  even = evenly_spaced(path) + [end]
  if distance(path[0], end) < spacing { even + even[1..].first_items(overlap_steps) } else { even }
}

// Only one stone at a time can draw a stroke, and one throw can't finish a long one. So a picture
// that's all one line would take an end for each throw, if it weren't cut into equal parts.
fn shared_out(even: [Point]) -> List<Path> {
  steps = even.size - 1
  parts = steps.ceil_div(most_steps)
  List.filled_by(parts, part => {
    copy even[max(part * steps / parts - overlap_steps, 0)..=(part + 1) * steps / parts]
  })
}

// A stroke needs two points to have a direction, so a dot is the shortest dash that has them.
fn at_least_a_dot(path: [Point]) -> Path {
  if path.any(at => distance(at, path[0]) >= dot_size) { return path }
  (low, high) = bounds(path)
  [low.mix(high, 0.5) - point(0.3, 0.0), low.mix(high, 0.5) + point(0.3, 0.0)]
}
