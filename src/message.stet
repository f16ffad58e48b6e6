// A note for the stones to smuggle, and the picture that spells it out.
import system
import ./font { can_draw, glyph, glyph_height, glyph_width }
import ./geometry { Point, point }
import ./picture { Path, Picture, oval, strokes }
import ./spline { legacy_curve }

// Any message fits on three lines of twelve.
pub const most_characters = 36
const most_lines = 3

// A line may run past twelve to keep words whole. Any longer than this, and its letters would be
// too small to read in a terminal of 80 by 24.
const longest_line = 15

// The text is in capitals, with single spaces between its words.
pub type Message { pub readonly text: Text }

pub type Unwritable = blank | too_long(Size) | no_glyph(Char)

pub Unwritable is Shown {
  fn text(self) -> LogLine {
    match self {
      :blank => "the message is blank"
      :too_long(size) => "the stones can carry {most_characters} characters, and that's {size}"
      :no_glyph(letter) => "the stones can't draw {system.unquoted_line(shown(letter))}. Try A-Z, 0-9 and . , ! ? ' - : &"
    }
  }
}

fn shown(letter: Char) -> Text {
  if letter.is_unsafe_to_print() { "that character" } else { "\"{letter}\"" }
}

// How the stones would write it.
pub fn spelling(typed: Str) -> Text {
  typed.upper_ascii().replace("<3", "♥").replace("’", "'").words().list().join(" ")
}

pub fn Message.new(typed: Str) -> Message {
  text = spelling(typed)
  if text.is_empty() { fail Unwritable.blank }
  for letter in text.chars {
    if not can_draw(letter) { fail Unwritable.no_glyph(letter) }
  }

  if text.char_count() > most_characters { fail Unwritable.too_long(text.char_count()) }
  Message { text }
}

// The letters go to the left of the house. As in a portrait, x is measured from the rink's middle.
const page_center = point(-12.0, 50.0)
const page_size = point(154.0, 64.0)
const advance = glyph_width + 3.0
const line_height = glyph_height + 3.5

// Splits as few words as it can, and then makes the letters largest. The second search could do
// that for any message, but it breaks ties differently, and a ticket that has been sent has to keep
// its layout.
fn Message.lines(self) -> List<Text> { in_whole_words(@text) else with_words_split(@text) }

// Wraps the words at every width. Between layouts that tie, it takes the one that was wrapped
// narrowest. Returns none if a word has to be split.
fn in_whole_words(text: Str) -> List<Text>? {
  layouts = List.filled_by(longest_line, extra => wrapped(text, extra + 1)).filter(fits)
  layouts.max_by(lines => scale(lines).x)
}

fn wrapped(text: Str, width: Size) -> List<Text> {
  var lines = List<Text>()
  for word in text.words() {
    if lines.last() is some(line) and line.char_count() + 1 + word.char_count() <= width {
      lines[lines.size - 1] += " {word}"
    } else {
      lines.push(word)
    }
  }

  lines
}

data Layout { lines: List<Text>, split_words: Size }

// Ends the lines at every letter. Between layouts that tie, it takes the one with the tallest
// letters, then the fewest pieces of words, then the narrowest, and then the top-heaviest.
fn with_words_split(text: Str) -> List<Text> {
  letters = text.char_list()
  var layouts = List<Layout>()
  for ends in line_ends(most_lines, 1, letters.size) {
    lines = lines_ending_at(ends, letters)
    if not fits(lines) { continue }

    split = Set.of(ends.filter_map(at => word_split_at(letters, at)))
    layouts.push(Layout { lines, split_words: split.size })
  }

  best = layouts.min_by(layout => {
    zoom = scale(layout.lines)
    pieces = layout.lines.sum(line => line.words().count())
    (layout.split_words, -zoom.x, -zoom.y, pieces, widest(layout.lines))
  }) else panic("any message fits on three lines of twelve")

  best.lines
}

// Every way for so many lines to end, at `earliest` or later, with the top-heaviest first. The last
// line always ends at `last`, and a line may be empty.
fn line_ends(lines: Size, earliest: Size, last: Size) -> List<List<Size>> {
  if lines == 1 { return [[last]] }

  var ways = List<List<Size>>()
  for end in reverse earliest..=last {
    for later in line_ends(lines - 1, end, last) { ways.push([end] + later) }
  }

  ways
}

// Leaves out the spaces at each end of a line, and any line that's empty.
fn lines_ending_at(ends: [Size], letters: [Char]) -> List<Text> {
  var lines = List<Text>(), start = 0
  for end in ends {
    var line = ""
    for letter in letters[start..end] { line.push_char(letter) }
    if not line.is_blank() { lines.push(line.trim()) }
    start = end
  }

  lines
}

// Which word would be split by a line that ends after so many letters, if any would.
fn word_split_at(letters: [Char], at: Size) -> Size? {
  if at == letters.size or letters[at - 1] == ' ' or letters[at] == ' ' { return none }
  letters[..at].count(letter => letter == ' ')
}

fn fits(lines: [Text]) -> Bool { lines.size <= most_lines and widest(lines) <= longest_line }

fn widest(lines: [Text]) -> Size { lines.map(line => line.char_count()).max() else 0 }

fn line_width(letters: Size) -> F64 { F64(letters - 1) * advance + glyph_width }

fn block_height(lines: Size) -> F64 { F64(lines - 1) * line_height + glyph_height }

// Fills the page, but never squashes a letter, or stretches it to more than twice its height.
fn scale(lines: [Text]) -> Point {
  across = page_size.x / line_width(widest(lines))
  down = page_size.y / block_height(lines.size)
  point(min(across, down), min(down, 2.0 * across))
}

pub fn Message.picture(self) -> Picture {
  lines = @lines()
  zoom = scale(lines)
  var paths = List<Path>()
  for row, line in lines {
    corner = point(-line_width(line.char_count()), -block_height(lines.size)) / 2.0
    for column, letter in line.char_list() {
      origin = corner + point(F64(column) * advance, F64(row) * line_height)
      for path in glyph(letter) else panic("a message has only letters that can be drawn") {
        paths.push(path.map(at => page_center + (origin + at).times(zoom)))
      }
    }
  }

  stationery() + strokes(:giveaway, paths)
}

// A wavy border, and a seal around the button. They give the spectators something to misread.
fn stationery() -> Picture {
  strokes(:outline, [
    wave(9.0),
    wave(91.0),
    legacy_curve([(-96, 9), (-102, 22), (-97, 36), (-102, 50), (-97, 64), (-102, 78), (-96, 91)]),
    oval(86.0, 50.0, 11.0, 11.0),
    legacy_curve([(72, 9), (84, 16), (80, 28), (86, 39)]),
    legacy_curve([(82, 61), (79, 76), (72, 91)]),
    legacy_curve([(90, 61), (93, 72), (101, 80)]),
  ])
}

fn wave(y: F64) -> Path {
  legacy_curve(
    List.filled_by(13, crest => (-96.0 + 14.0 * F64(crest), y + [0.0, 2.5, 0.0, -2.5][crest % 4]))
  )
}
