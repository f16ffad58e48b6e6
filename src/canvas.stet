// A grid of colored characters, which becomes whole lines of text.

// The codes are from the 256-color palette.
pub table Color | code: Int {
  black         | 16
  slate         | 240
  gray          | 246
  white         | 231
  ice           | 255
  frost         | 252
  sky           | 153
  slush         | 117
  shallows      | 32
  deep          | 25
  lagoon        | 26
  mist          | 195
  salmon        | 210
  purple        | 91
  magenta       | 163
  teal          | 30
  red           | 160
  pink          | 217
  orange        | 202
  yellow        | 220
  cream         | 230
  green         | 28
  tan           | 180
  brown         | 94
}

data Cell { glyph: Char, ink: Color, paper: Color }

pub type Canvas { pub readonly width: Size, pub readonly height: Size, cells: List<Cell> }

// A Braille character is a grid of dots, two across and four down.
pub const dots_across = 2
pub const dots_down = 4

const no_dots: u32 = 0x2800
const dot_bits: [[u32; 2]; 4] = [[0x01, 0x08], [0x02, 0x10], [0x04, 0x20], [0x40, 0x80]]

pub fn Canvas.new(width: Size, height: Size, paper: Color) -> Canvas {
  Canvas {
    width,
    height,
    cells: List.filled(width * height, Cell { glyph: ' ', ink: paper, paper }),
  }
}

// Whatever is drawn outside the canvas is cut off.
fn Canvas.index(self, column: Int, row: Int) -> Int? {
  if 0 <= column < @width and 0 <= row < @height { row * @width + column } else { none }
}

// Keeps the cell's background, unless it's given one. Black turns pale on deep water.
pub fn Canvas.put(edit self, column: Int, row: Int, glyph: Char, ink: Color, paper: Color? = none) {
  index = @index(column, row) else return
  behind = paper else @cells[index].paper
  is_lost = ink is :black and behind is :deep | :lagoon | :shallows
  @cells[index] = Cell { glyph, ink: if is_lost { :cream } else { ink }, paper: behind }
}

pub fn Canvas.write(edit self, column: Int, row: Int, text: Str, ink: Color, paper: Color? = none) {
  for offset, glyph in text.char_list() { @put(column + offset, row, glyph, ink, paper) }
}

// Draws a figure whose last line is on the given row. Its spaces are see-through.
pub fn Canvas.stamp(edit self, column: Int, bottom_row: Int, figure: [Str], ink: Color) {
  for index, line in figure {
    for offset, glyph in line.char_list() {
      if glyph != ' ' {
        @put(column + offset, bottom_row + 1 - figure.size + index, glyph, ink)
      }
    }
  }
}

// Adds a dot to a cell's other dots, or replaces any other character.
pub fn Canvas.dot(edit self, x: Size, y: Size, ink: Color) {
  (column, row) = (x / dots_across, y / dots_down)
  index = @index(column, row) else return
  glyph = @cells[index].glyph
  dots = if is_dots(glyph) { u32(Int(glyph)) } else { no_dots }
  more = Char.of(dots | dot_bits[y % dots_down][x % dots_across]) else panic("Braille is valid")
  @put(column, row, more, ink)
}

fn is_dots(glyph: Char) -> Bool { no_dots <= Int(glyph) <= no_dots + 0xff }

pub fn Canvas.has_dots(self) -> Bool { @cells.any(cell => is_dots(cell.glyph)) }

pub fn Canvas.lines(self, has_color: Bool) -> List<Text> {
  List.filled_by(@height, row => {
    cells = @cells[row * @width..(row + 1) * @width]
    if has_color { colored_line(cells) } else { plain_line(cells) }
  })
}

fn plain_line(cells: [Cell]) -> Text {
  var line = ""
  for cell in cells { line.push_char(cell.glyph) }
  line.trim_end()
}

fn colored_line(cells: [Cell]) -> Text {
  var line = "", ink: Color? = none, paper: Color? = none
  for cell in cells {
    if paper != cell.paper {
      line.add("\u{1b}[48;5;{cell.paper.code}m")
      paper = cell.paper
    }

    if ink != cell.ink and cell.glyph != ' ' {
      line.add("\u{1b}[38;5;{cell.ink.code}m")
      ink = cell.ink
    }

    line.push_char(cell.glyph)
  }

  line + "\u{1b}[0m"
}

test "figures are see-through, and cut off at the edges" {
  var canvas = Canvas(4, 2, :ice)
  canvas.write(-1, 1, "abcdef", :black)
  canvas.stamp(1, 1, ["gone", " o", "/ \\"], :red)
  expect canvas.lines(false) == ["  o", "b/d\\"]
}

test "dots share a cell, and a colored line ends by resetting the colors" {
  var canvas = Canvas(2, 1, :deep)
  canvas.dot(0, 0, :white)
  canvas.dot(1, 3, :white)
  expect canvas.lines(true) == ["\u{1b}[48;5;25m\u{1b}[38;5;231m⢁ \u{1b}[0m"]
}
