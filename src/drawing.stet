// A spectator's own drawing, and the lines of text that it's written in. README.md has the format.
import ./message { Message, Unwritable }
import ./sheet { Ink }
import ./words { has_words }

const most_names = 3
const most_points = 400

pub type Coordinate = Int where 0 <= it <= 999
pub type Radius = Int where 1 <= it <= 999
pub type Knot = (Coordinate, Coordinate)

pub type Figure = line(List<Knot>) | curve(List<Knot>) | circle(Knot, Radius)

pub data Shape { ink: Ink, figure: Figure }

pub type Drawing { pub readonly names: List<Message>, pub readonly shapes: List<Shape> }
  claim 1 <= @names.size <= 3
  claim @shapes.any(shape => shape.ink is :giveaway)
  claim @shapes.sum(point_count) <= 400

pub type Fault =
  | unknown_word
  | bad_name(Unwritable)
  | wordless_name
  | too_many_names
  | bad_point
  | bad_circle
  | too_few_points
  | too_many_points
  | too_long
  | no_name
  | no_giveaway

// None of these quotes the faulty line, since "line 5,5" would read as a line's number.
pub Fault is Shown {
  fn text(self) -> LogLine {
    match self {
      :unknown_word => "expected name, line, curve or circle, and only a shape can be a clue"
      :bad_name(reason) => "{reason}"
      :wordless_name => "a name needs a letter or a digit"
      :too_many_names => "a drawing has at most {most_names} names"
      :bad_point => "a point is X,Y, with whole numbers from 0 to 999"
      :bad_circle => "a circle has a center, and then a radius from 1 to 999"
      :too_few_points => "a line or a curve needs two different points"
      :too_many_points => "a drawing has at most {most_points} points"
      :too_long => "that's far too long for a name or a shape"
      :no_name => "the drawing needs a name"
      :no_giveaway => "the drawing needs a shape that isn't a clue"
    }
  }
}

pub data BadDrawing { line_number: Size?, fault: Fault }

pub BadDrawing is Shown {
  fn text(self) -> LogLine {
    if @line_number is some(number) { "line {number}: {@fault}" } else { "{@fault}" }
  }
}

pub fn Drawing.new(text: [u8]) -> Drawing {
  var draft = Draft()
  draft.add(text)
  draft.finish()
}

// The drawing as it would be written, with no comments or extra spaces.
pub fn Drawing.text(self) -> Text {
  (@names.map(name => "name {name.text}") + @shapes.map(shape_text)).join("\n")
}

fn shape_text(shape: Shape) -> Text {
  figure = match shape.figure {
    :line(knots) => "line {knots.map(knot_text).join(" ")}"
    :curve(knots) => "curve {knots.map(knot_text).join(" ")}"
    :circle(center, radius) => "circle {knot_text(center)} {radius}"
  }

  if shape.ink is :giveaway { figure } else { "clue {figure}" }
}

fn knot_text(knot: Knot) -> Text { "{knot.0},{knot.1}" }

// A drawing that's being read. It keeps neither comments nor extra spaces, so a file of any size
// takes little memory, and an endless line is found to be faulty.
pub type Draft {
  names: List<Message> = [],
  shapes: List<Shape> = [],
  line: List<u8> = [],
  line_number: Size = 1,
}
  claim @names.size <= most_names and @shapes.sum(point_count) <= most_points

// Without its extra spaces, a line with all 400 points has at most 3,211 bytes.
const longest_line = 65_536

pub fn Draft.new() -> Draft { Draft {} }

// The text can be cut into pieces anywhere.
pub fn Draft.add(edit self, piece: [u8]) {
  for byte in piece {
    if byte == '\n' {
      @end_line()
    } else if not @can_skip(byte) {
      if @line.size == longest_line { fail @faulty(:too_long) }
      @line.push(byte)
      if @line_number == 1 and @line == "\u{feff}".bytes { @line.clear() }
    }
  }
}

fn Draft.can_skip(self, byte: u8) -> Bool {
  last = @line.last() else return byte.is_space()
  @line[0] == '#' or (last.is_space() and byte.is_space())
}

pub fn Draft.finish(take self) -> Drawing {
  @end_line()
  if @names.is_empty() { fail BadDrawing { line_number: none, fault: :no_name } }
  if not @shapes.any(shape => shape.ink is :giveaway) {
    fail BadDrawing { line_number: none, fault: :no_giveaway }
  }

  Drawing { names: @names, shapes: @shapes }
}

fn Draft.faulty(self, fault: Fault) -> BadDrawing {
  BadDrawing { line_number: @line_number, fault }
}

fn Draft.end_line(edit self) {
  line = @line.utf8_lossy().lower_ascii()
  @take_words(line.words().list()) catch fault { fail @faulty(fault) }
  @line.clear()
  @line_number += 1
}

fn Draft.take_words(edit self, words: [Str]) {
  match words {
    [] | ["#"] => {}
    ["name", ..] => {
      name = parse_name(words[1..].join(" "))
      if @names.size == most_names { fail Fault.too_many_names }
      @names.push(name)
    }
    ["clue", ..] => @take_shape(Shape { ink: :outline, figure: parse_figure(words[1..]) })
    else => @take_shape(Shape { ink: :giveaway, figure: parse_figure(words) })
  }
}

fn Draft.take_shape(edit self, take shape: Shape) {
  if @shapes.sum(point_count) + point_count(shape) > most_points { fail Fault.too_many_points }
  @shapes.push(shape)
}

fn point_count(shape: Shape) -> Size {
  match shape.figure {
    :line(knots) | :curve(knots) => knots.size
    :circle(_, _) => 1
  }
}

fn parse_name(typed: Str) -> Message {
  name = Message(typed) catch reason {
    fail if reason is :blank { Fault.wordless_name } else { Fault.bad_name(reason) }
  }

  // This looks at the spelling, where the 3 of a heart is no longer a digit.
  if not has_words(name.text) { fail Fault.wordless_name }
  name
}

fn parse_figure(words: [Str]) -> Figure {
  match words {
    ["line", ..] => :line(parse_knots(words[1..]))
    ["curve", ..] => :curve(parse_knots(words[1..]))
    ["circle", center, radius] => :circle(
      parse_knot(center) else fail Fault.bad_point,
      parse_radius(radius) else fail Fault.bad_circle,
    )
    ["circle", ..] => fail Fault.bad_circle
    else => fail Fault.unknown_word
  }
}

fn parse_knots(words: [Str]) -> List<Knot> {
  knots = words.map(word => parse_knot(word) else fail Fault.bad_point)
  if knots.all(knot => knot == knots[0]) { fail Fault.too_few_points }
  knots
}

fn parse_knot(word: Str) -> Knot? {
  (x, some(y)) = word.cut(',') else return none
  (try Coordinate.of(try x.parse_digits(10)), try Coordinate.of(try y.parse_digits(10)))
}

fn parse_radius(word: Str) -> Radius? { Radius.of(try word.parse_digits(10)) }
