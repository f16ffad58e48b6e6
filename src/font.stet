// Letters that a stone can draw. Each is a few smooth strokes, since a stone can't turn a corner.
import ./picture { Path }
import ./spline { legacy_curve }

pub const glyph_width = 6.0
pub const glyph_height = 8.0

// Commas separate the strokes, and each knot is two digits: across from 0 to 6, and down from 0
// to 8, which is the baseline.
table outline(letter: Char) -> Str? {
  'A'  => "08 30, 30 68, 15 55"
  'B'  => "00 08, 00 40 52 34 04, 04 44 66 48 08"
  'C'  => "61 30 02 06 38 67"
  'D'  => "00 08, 00 30 62 66 38 08"
  'E'  => "00 08, 00 60, 04 44, 08 68"
  'F'  => "00 08, 00 60, 04 44"
  'G'  => "61 30 02 06 38 67 65, 35 65"
  'H'  => "00 08, 60 68, 04 64"
  'I'  => "30 38, 10 50, 18 58"
  'J'  => "50 55 47 28 06"
  'K'  => "00 08, 60 05, 23 68"
  'L'  => "00 08, 08 68"
  'M'  => "08 00, 00 35, 35 60, 60 68"
  'N'  => "08 00, 00 68, 68 60"
  'O'  => "30 62 66 38 06 02 30"
  'P'  => "00 08, 00 40 62 44 04"
  'Q'  => "30 62 66 38 06 02 30, 35 69"
  'R'  => "00 08, 00 40 62 44 04, 24 68"
  'S'  => "61 30 02 34 66 38 07"
  'T'  => "00 60, 30 38"
  'U'  => "00 05 17 38 57 65 60"
  'V'  => "00 38, 38 60"
  'W'  => "00 18, 18 33, 33 58, 58 60"
  'X'  => "00 68, 60 08"
  'Y'  => "00 34, 60 34, 34 38"
  'Z'  => "00 60, 60 08, 08 68"
  '0'  => "30 52 56 38 16 12 30"
  '1'  => "12 30, 30 38, 18 58"
  '2'  => "02 30 62 35 08, 08 68"
  '3'  => "01 30 52 24, 24 66 38 07"
  '4'  => "30 05, 05 65, 52 58"
  '5'  => "60 10, 10 03, 03 43 66 38 07"
  '6'  => "50 21 05 28 58 65 34 05"
  '7'  => "00 60, 60 28"
  '8'  => "30 52 34 06 38 66 34 12 30"
  '9'  => "18 47 63 40 10 03 34 63"
  '.'  => "27 28"
  ','  => "37 19"
  '!'  => "30 35, 37 38"
  '?'  => "02 30 62 34 35, 37 38"
  '\'' => "30 22"
  '"'  => "10 12, 40 42"
  '-'  => "14 54"
  '+'  => "04 64, 32 36"
  '='  => "03 63, 06 66"
  ':'  => "32 33, 36 37"
  '/'  => "60 08"
  '('  => "40 24 48"
  ')'  => "20 44 28"
  '&'  => "68 23 11 30 41 14 06 28 65"
  '♥'  => "33 11 03 15 38, 33 51 63 55 38"
  ' '  => ""
  else => none
}

pub fn can_draw(letter: Char) -> Bool { outline(letter) is not none }

// Returns none for a character that the font doesn't have.
pub fn glyph(letter: Char) -> List<Path>? {
  text = try outline(letter)
  if text.is_empty() { return [] }
  text.split(',').map(stroke => legacy_curve(stroke.words().map(parse_knot)))
}

fn parse_knot(digits: Str) -> (F64, F64) { (F64(digits[0] - '0'), F64(digits[1] - '0')) }
