// Points and headings on the ice. x runs from the hack toward the house, and y runs down the
// screen.
import vectors { Vec2 }

pub type Point = Vec2<F64>

// The area that a stone's center can be in. The boards are just outside it.
pub const rink_length = 220.0
pub const rink_width = 100.0

// Angles are in hundredths of a degree, clockwise on the screen. They're whole numbers so that the
// laws of motion can be stated exactly.
pub const full_turn = 36_000
pub const half_turn = 18_000

pub type Heading = Int where 0 <= it < full_turn

pub fn point(x: F64, y: F64) -> Point { Vec2 { x, y } }

pub fn distance(a: Point, b: Point) -> F64 { (a - b).length() }

pub fn is_on_rink(at: Point) -> Bool { 0.0 < at.x < rink_length and 0.0 < at.y < rink_width }

pub fn distance_to_boards(at: Point) -> F64 {
  min(min(at.x, rink_length - at.x), min(at.y, rink_width - at.y))
}

pub fn direction(heading: Heading) -> Point {
  angle = (F64(heading) / 100.0).to_radians()
  point(angle.cos(), angle.sin())
}

pub fn heading_of(vector: Point) -> Heading {
  hundredths = (vector.y.atan2(vector.x).to_degrees() * 100.0).round()
  (hundredths.to_int() else panic("a vector on the ice is finite")).floor_mod(full_turn)
}

// The shortest turn from one heading to another.
pub fn turn_between(from: Heading, to: Heading) -> Int {
  claim -half_turn <= result < half_turn
  claim (from + result).floor_mod(full_turn) == to

  (to - from + half_turn).floor_mod(full_turn) - half_turn
}

expect turn_between(35_900, 100) == 200
expect turn_between(100, 35_900) == -200

test "a heading survives the trip through a vector" (heading: Heading) {
  expect heading_of(direction(heading)) == heading
}
