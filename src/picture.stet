// A picture is what the stones mean to draw. It's never shown: only their wax is.
import math { tau }
import random { Rng }
import ./geometry { Point, distance, point, rink_length }
import ./sheet { Ink }

pub type Path = List<Point>

// One line that a stone can follow without a corner. Its points are evenly spaced.
pub data Stroke { ink: Ink, path: Path }

pub type Picture = List<Stroke>

// The distance between neighboring points of a stroke.
pub const spacing = 0.5

// A dot of an 80-column terminal is about this wide, so wax that's any farther off would show.
pub const max_stray = 1.5

const samples = 24

// A smooth line through the knots (a Catmull-Rom spline). If it ends where it began, it's a loop.
// It overshoots knots that are close together, so it's only for the portraits, the font and the
// stationery, whose strokes mustn't change. A drawing's curve is in spline.stet.
pub fn curve(knots: [(F64, F64)]) -> Path {
  require knots.size >= 2

  points = knots.map(((x, y)) => point(x, y))
  last = points.size - 1
  is_loop = points[0] == points[last]
  var path: Path = [points[0]]
  for i in 0..last {
    (from, to) = (points[i], points[i + 1])
    before = if i > 0 { points[i - 1] } else if is_loop { points[last - 1] } else { from }
    after = if i + 1 < last { points[i + 2] } else if is_loop { points[1] } else { to }
    path.extend(bezier(from, from + (to - before) / 6.0, to - (after - from) / 6.0, to))
  }

  path
}

// Points along a cubic Bézier curve. They leave out `from`, and the last is `to`, give or take a
// rounding error.
pub fn bezier(from: Point, leaving: Point, arriving: Point, to: Point) -> Path {
  List.filled_by(samples, step => {
    t = F64(step + 1) / F64(samples)
    middle = leaving.mix(arriving, t)
    from.mix(leaving, t).mix(middle, t).mix(middle.mix(arriving.mix(to, t), t), t)
  })
}

pub fn oval(x: F64, y: F64, half_width: F64, half_height: F64) -> Path {
  List.filled_by(2 * samples + 1, step => {
    angle = tau * F64(step) / F64(2 * samples)
    point(x + half_width * angle.sin(), y - half_height * angle.cos())
  })
}

// Makes strokes of paths that measure x from the middle of the rink.
pub fn strokes(ink: Ink, paths: [Path]) -> Picture {
  paths.map(path => Stroke {
    ink,
    path: evenly_spaced(path.map(at => point(rink_length / 2.0 + at.x, at.y))),
  })
}

// The same, with the mirror image of each.
pub fn pairs(ink: Ink, paths: [Path]) -> Picture {
  half = strokes(ink, paths)
  half + mirrored(half)
}

pub fn mirrored(picture: [Stroke]) -> Picture {
  warped(picture, at => point(rink_length - at.x, at.y))
}

// Gives the picture a lean and a wobble, so that no two matches draw it quite alike.
pub fn hand_drawn(picture: [Stroke], edit rng: Rng) -> Picture {
  lean = (rng.float() - 0.5) * 0.14
  (across, down) = (rng.float() * tau, rng.float() * tau)
  warped(
    picture,
    at => point(
      at.x + lean * (at.y - 50.0) + 0.8 * (at.y / 11.0 + across).sin(),
      at.y + 0.9 * (at.x / 17.0 + down).sin(),
    ),
  )
}

fn warped(picture: [Stroke], warp: fn(Point) -> Point) -> Picture {
  picture.map(stroke => Stroke { ..stroke, path: evenly_spaced(stroke.path.map(warp)) })
}

pub fn evenly_spaced(path: [Point]) -> Path {
  require not path.is_empty()

  var even: Path = [path[0]], pen = path[0]
  for next in path {
    while distance(pen, next) >= spacing {
      pen = pen.mix(next, spacing / distance(pen, next))
      even.push(pen)
    }
  }

  even
}

pub fn length(path: [Point]) -> F64 { F64(path.size) * spacing }

test "a curve passes through its knots, in even steps" {
  path = evenly_spaced(curve([(0, 0), (20, 10), (30, 40)]))
  for knot in [point(0.0, 0.0), point(20.0, 10.0), point(30.0, 40.0)] {
    expect path.any(at => distance(at, knot) <= spacing)
  }

  for i in 1..path.size {
    expect distance(path[i - 1], path[i]).is_near(spacing, 0.001)
  }
}

test "a hand only nudges each stroke, and keeps its ink" (seed: u32) {
  picture = strokes(:outline, [oval(86.0, 50.0, 11.0, 11.0), curve([(-96, 9), (72, 91)])])
    + strokes(:giveaway, [curve([(0, 20), (0, 23)]), curve([(-60, 80), (-50, 60), (-40, 80)])])
  var rng = random.new(seed)
  drawn = hand_drawn(picture, edit rng)
  expect drawn.map(stroke => stroke.ink) == picture.map(stroke => stroke.ink)
  for index, stroke in picture {
    expect stroke.path.all(at => drawn[index].path.any(other => distance(at, other) < 4.5))
    expect drawn[index].path.all(at => stroke.path.any(other => distance(at, other) < 4.5))
  }
}
