// A picture is what the stones mean to draw. It's never shown: only their wax is.
import math { tau }
import random { Rng }
import ./geometry { Point, distance, point, rink_length }
import ./sheet { Ink }

pub type Path = List<Point>

// One line that a stone can follow without a corner. Its points are evenly spaced.
pub data Stroke { ink: Ink, path: Path }

pub type Picture = List<Stroke>

// The distance between neighboring points of a stroke.
pub const spacing = 0.5

// A dot of an 80-column terminal is about this wide, so wax that's any farther off would show.
pub const max_stray = 1.5

const oval_steps = 48

pub fn oval(x: F64, y: F64, half_width: F64, half_height: F64) -> Path {
  List.filled_by(oval_steps + 1, step => {
    angle = tau * F64(step) / F64(oval_steps)
    point(x + half_width * angle.sin(), y - half_height * angle.cos())
  })
}

// Makes strokes of paths that measure x from the middle of the rink.
pub fn strokes(ink: Ink, paths: [Path]) -> Picture {
  paths.map(path => Stroke {
    ink,
    path: evenly_spaced(path.map(at => point(rink_length / 2.0 + at.x, at.y))),
  })
}

// The same, with the mirror image of each.
pub fn pairs(ink: Ink, paths: [Path]) -> Picture {
  half = strokes(ink, paths)
  half + mirrored(half)
}

pub fn mirrored(picture: [Stroke]) -> Picture {
  warped(picture, at => point(rink_length - at.x, at.y))
}

// Gives the picture a lean and a wobble, so that no two matches draw it quite alike.
pub fn hand_drawn(picture: [Stroke], edit rng: Rng) -> Picture {
  lean = (rng.float() - 0.5) * 0.14
  (across, down) = (rng.float() * tau, rng.float() * tau)
  warped(
    picture,
    at => point(
      at.x + lean * (at.y - 50.0) + 0.8 * (at.y / 11.0 + across).sin(),
      at.y + 0.9 * (at.x / 17.0 + down).sin(),
    ),
  )
}

fn warped(picture: [Stroke], warp: fn(Point) -> Point) -> Picture {
  picture.map(stroke => Stroke { ..stroke, path: evenly_spaced(stroke.path.map(warp)) })
}

pub fn evenly_spaced(path: [Point]) -> Path {
  require not path.is_empty()

  var even: Path = [path[0]], pen = path[0]
  for next in path {
    while distance(pen, next) >= spacing {
      pen = pen.mix(next, spacing / distance(pen, next))
      even.push(pen)
    }
  }

  even
}

pub fn length(path: [Point]) -> F64 { F64(path.size) * spacing }
