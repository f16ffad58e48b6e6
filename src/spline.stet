// Smooth lines through knots. One that ends where it began is a loop. New code should use `curve`.
import ./geometry { Point, point }
import ./picture { Path }

// A straight line between two points.
data Segment { from: Point, to: Point }

// The curve along a chord, which is the segment from one knot to the next. `leaving` and `arriving`
// say how it swings out at each end, and are scaled by its slack. With none left, it's straight.
data Span { chord: Segment, leaving: Point, arriving: Point, slack: Size }

const full_slack = 16

// With any less swing, a bend at two close knots would look like a corner.
const least_share = 0.2

// A cubic Bézier curve's tangent at either end is this many times the way to its control point.
const tangent_ratio = 3.0

const steps_per_chord = 24

// The knots may be any distance apart, but neighbors have to differ. The line never doubles back
// between two, and has no loop unless they lead it across itself.
pub fn curve(knots: [Point]) -> Path {
  require knots.size >= 2

  spans = List.filled_by(knots.size - 1, i => {
    (from, to) = (knots[i], knots[i + 1])
    (before, after) = neighbors(knots, i)
    Span {
      chord: Segment { from, to },
      leaving: swing(before, from, to),
      arriving: swing(after, to, from),
      slack: full_slack,
    }
  })

  knots[..1] + untangled(spans).flat_map(path => copy path[1..])
}

// A uniform Catmull-Rom spline, which overshoots knots that are close together. It's only kept for
// the portraits, the font and the stationery, since a seed's stones have to travel as they did.
pub fn legacy_curve(knots: [(F64, F64)]) -> Path {
  require knots.size >= 2

  points = knots.map(((x, y)) => point(x, y))
  var path: Path = [points[0]]
  for i in 0..points.size - 1 {
    (from, to) = (points[i], points[i + 1])
    (before, after) = neighbors(points, i)
    leaving = uniform_swing(before else from, to)
    arriving = uniform_swing(after else to, from)
    path.extend(bezier(from, from + leaving, to + arriving, to))
  }

  path
}

// The knots before and after the chord that starts at knot `i`. Only an open end lacks one.
fn neighbors(knots: [Point], i: Size) -> (Point?, Point?) {
  last = knots.size - 1
  is_loop = knots[0] == knots[last]
  before = if i > 0 { some(knots[i - 1]) } else if is_loop { some(knots[last - 1]) } else { none }
  after = if i + 1 < last { some(knots[i + 2]) } else if is_loop { some(knots[1]) } else { none }
  (before, after)
}

// The way from a knot to its control point, where the tangent is half of the way from the previous
// knot to the next. At an open end, the knot stands in for its missing neighbor.
fn uniform_swing(previous: Point, next: Point) -> Point { (next - previous) / 2.0 / tangent_ratio }

// The way from a knot to its control point, as in a centripetal Catmull-Rom spline. It heads
// halfway between the two chords, and for less than this one's length, so the curve can't double
// back. The nearer the previous knot is, the less it swings.
fn swing(previous: Point?, knot: Point, next: Point) -> Point {
  ahead = next - knot
  behind = knot - (previous else return uniform_swing(knot, next))
  share = behind.length().sqrt() / (behind.length().sqrt() + ahead.length().sqrt())
  reach = max(share, least_share) * ahead.length() / tangent_ratio
  (behind.normalize_or_zero() + ahead.normalize_or_zero()) * reach
}

// Points along a cubic Bézier curve. They leave out `from`, and the last is `to`, give or take a
// rounding error.
fn bezier(from: Point, leaving: Point, arriving: Point, to: Point) -> Path {
  List.filled_by(steps_per_chord, step => {
    t = F64(step + 1) / F64(steps_per_chord)
    middle = leaving.mix(arriving, t)
    from.mix(leaving, t).mix(middle, t).mix(middle.mix(arriving.mix(to, t), t), t)
  })
}

fn Span.path(self) -> Path {
  Segment { from, to } = @chord
  part = F64(@slack) / F64(full_slack)
  points = bezier(from, from + @leaving * part, to + @arriving * part, to)

  // Neighbors have to share an end exactly, or they might seem to cross there.
  [from] + points[..points.size - 1] + [to]
}

// A span can swing out across another, though the knots never lead there. Both are then pulled
// tighter, until they're clear of each other. Returns each span's path.
fn untangled(take spans: List<Span>) -> List<Path> {
  var paths = spans.map(span => span.path()), moved = List.filled_by(spans.size, i => i)
  while not moved.is_empty() {
    var tangled = Set<Int>()
    for i in moved {
      for j in 0..spans.size {
        if not may_meet(spans[i].chord, spans[j].chord) and paths_cross(paths[i], paths[j]) {
          tangled.extend([i, j])
        }
      }
    }

    moved = tangled.keys().filter(i => spans[i].slack > 0)
    for i in moved {
      spans[i].slack /= 2
      paths[i] = spans[i].path()
    }
  }

  paths
}

// Whether the knots lead one chord across the other, or along the same line.
fn may_meet(one: Segment, other: Segment) -> Bool {
  crosses(one, other) or (one.side(other.from) == 0.0 and one.side(other.to) == 0.0)
}

fn paths_cross(one: [Point], other: [Point]) -> Bool {
  // Most steps are wide of the whole band that the other path keeps to, which is quick to see.
  axis = Segment { from: other[0], to: other[other.size - 1] }
  var low = 0.0, high = 0.0
  for at in other {
    (low, high) = (min(low, axis.side(at)), max(high, axis.side(at)))
  }

  for i in 1..one.size {
    step = Segment { from: one[i - 1], to: one[i] }
    (start, end) = (axis.side(step.from), axis.side(step.to))
    if max(start, end) < low or min(start, end) > high { continue }
    for j in 1..other.size {
      if crosses(step, Segment { from: other[j - 1], to: other[j] }) { return true }
    }
  }

  false
}

// It's enough for one to end on the other, but not for them to share an end.
fn crosses(one: Segment, other: Segment) -> Bool {
  astride_one = one.side(other.from) * one.side(other.to)
  if astride_one > 0.0 { return false }
  astride_other = other.side(one.from) * other.side(one.to)
  astride_other <= 0.0 and astride_one + astride_other < 0.0
}

// This is positive on one side of the segment's line, negative on the other, and zero on it.
fn Segment.side(self, at: Point) -> F64 { (@to - @from).cross(at - @from) }
