// A drawing's curve: a smooth line through knots that may be any distance apart.
import ./geometry { Point }
import ./picture { Path, bezier }

// The way from one knot to the next.
data Chord { from: Point, to: Point }

// The curve along one chord. `leaving` and `arriving` say how it swings out at each end, and are
// scaled by its slack. With none left, it's straight.
data Span { chord: Chord, leaving: Point, arriving: Point, slack: Size }

const full_slack = 16

// With any less swing, a bend at two close knots would look like a corner.
const least_share = 0.2

// Neighboring knots have to differ. If it ends where it began, it's a loop.
pub fn through(knots: [Point]) -> Path {
  require knots.size >= 2

  last = knots.size - 1
  is_loop = knots[0] == knots[last]
  spans = List.filled_by(last, i => {
    (from, to) = (knots[i], knots[i + 1])
    before = if i > 0 { some(knots[i - 1]) } else if is_loop { some(knots[last - 1]) } else { none }
    after = if i + 1 < last { some(knots[i + 2]) } else if is_loop { some(knots[1]) } else { none }
    Span {
      chord: Chord { from, to },
      leaving: swing(before, from, to),
      arriving: swing(after, to, from),
      slack: full_slack,
    }
  })

  knots[..1] + untangled(spans).flat_map(path => copy path[1..])
}

// How the curve sets off from a knot toward the next, as in a centripetal Catmull-Rom spline. It
// heads halfway between the two chords, and for less than this one's length, so it can't double
// back. The nearer the previous knot is, the less it swings.
fn swing(previous: Point?, knot: Point, next: Point) -> Point {
  ahead = next - knot
  behind = knot - (previous else return ahead / 6.0)
  share = behind.length().sqrt() / (behind.length().sqrt() + ahead.length().sqrt())
  reach = max(share, least_share) * ahead.length() / 3.0
  (behind.normalize_or_zero() + ahead.normalize_or_zero()) * reach
}

fn Span.path(self) -> Path {
  Chord { from, to } = @chord
  part = F64(@slack) / F64(full_slack)
  points = bezier(from, from + @leaving * part, to + @arriving * part, to)

  // Neighbors have to share an end exactly, or they might seem to cross there.
  [from] + points[..points.size - 1] + [to]
}

// A span can swing out across another, though the knots never lead there. Both are then pulled
// tighter, until they're clear of each other. Returns each span's path.
fn untangled(take spans: List<Span>) -> List<Path> {
  var paths = spans.map(span => span.path()), moved = List.filled_by(spans.size, i => i)
  while not moved.is_empty() {
    var tangled = Set<Int>()
    for i in moved {
      for j in 0..spans.size {
        if not may_meet(spans[i].chord, spans[j].chord) and paths_cross(paths[i], paths[j]) {
          tangled.extend([i, j])
        }
      }
    }

    moved = tangled.keys().filter(i => spans[i].slack > 0)
    for i in moved {
      spans[i].slack /= 2
      paths[i] = spans[i].path()
    }
  }

  paths
}

// Whether the knots lead one chord across the other, or along the same line.
fn may_meet(one: Chord, other: Chord) -> Bool {
  crosses(one, other) or (one.side(other.from) == 0.0 and one.side(other.to) == 0.0)
}

fn paths_cross(one: [Point], other: [Point]) -> Bool {
  // Most steps are wide of the whole band that the other path keeps to, which is quick to see.
  axis = Chord { from: other[0], to: other[other.size - 1] }
  var low = 0.0, high = 0.0
  for at in other {
    (low, high) = (min(low, axis.side(at)), max(high, axis.side(at)))
  }

  for i in 1..one.size {
    step = Chord { from: one[i - 1], to: one[i] }
    (start, end) = (axis.side(step.from), axis.side(step.to))
    if max(start, end) < low or min(start, end) > high { continue }
    for j in 1..other.size {
      if crosses(step, Chord { from: other[j - 1], to: other[j] }) { return true }
    }
  }

  false
}

// It's enough for one to end on the other, but not for them to share an end.
fn crosses(one: Chord, other: Chord) -> Bool {
  astride_one = one.side(other.from) * one.side(other.to)
  if astride_one > 0.0 { return false }
  astride_other = other.side(one.from) * other.side(one.to)
  astride_other <= 0.0 and astride_one + astride_other < 0.0
}

// This is positive on one side of the chord's line, negative on the other, and zero on it.
fn Chord.side(self, at: Point) -> F64 { (@to - @from).cross(at - @from) }
