// Reads letters from their shapes, without the font. It knows them from specimen.txt, which has
// each character's name above a picture of it. If you change a letter, redraw it there by hand.
import ./geometry { Point, distance, point }

data Shape { letter: Char, points: List<Point> }

// In the font's units. The specimen has the same spacing as a line of a message.
const slot_width = 9
const slot_height = 10

const specimen: [u8] = embed "specimen.txt"
const shapes = shapes_in(specimen.utf8_lossy())

fn shapes_in(text: Str) -> List<Shape> {
  var found = List<Shape>()
  for band in text.lines().chunks(1 + slot_height) {
    rows = band.map(line => line.char_list())
    for left in 0..rows[0].size by slot_width {
      var points = List<Point>()
      for y, row in rows[1..] {
        for x in 0..slot_width {
          if row.get(left + x) == '#' { points.push(point(F64(x), F64(y))) }
        }
      }

      found.push(Shape { letter: rows[0][left], points })
    }
  }

  found
}

pub fn known_letters() -> List<Char> { shapes.map(shape => shape.letter) }

// Reads a line whose top is at y = 0, and whose middle is at x = 0. Returns none if any of its ink
// isn't part of a letter.
pub fn read_line(ink: [Point]) -> Text? { read_slots(ink, 15) else read_slots(ink, 14) }

fn read_slots(ink: [Point], count: Size) -> Text? {
  var slots = List.filled(count, List<Point>())
  for at in ink {
    slot = (at.x / F64(slot_width) + F64(count) / 2.0).floor()
    edit points = slots.get(try slot.to_int()) else return none
    points.push(at - point((slot - F64(count - 1) / 2.0) * F64(slot_width) - 3.0, 0.0))
  }

  var line = ""
  for points in slots { line.push_char(try read_letter(points)) }
  line.trim()
}

fn read_letter(ink: [Point]) -> Char? {
  if ink.is_empty() { return ' ' }
  alike = shapes.filter(shape => lies_on(shape.points, ink) and lies_on(ink, shape.points))
  alike.min_by(shape => mean_gap(ink, shape.points) + mean_gap(shape.points, ink))?.letter
}

fn lies_on(points: [Point], others: [Point]) -> Bool {
  points.all(at => others.any(other => distance(at, other) <= 1.0))
}

fn mean_gap(points: [Point], others: [Point]) -> F64 {
  points.sum(at => others.map(other => distance(at, other)).min() else 0.0) / F64(points.size)
}
