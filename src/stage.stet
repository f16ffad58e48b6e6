// Where everything goes in a frame: the sky, the rink between its boards, and the captions.
import ./canvas { dots_across, dots_down }
import ./geometry { Point, point, rink_length, rink_width }

// The smallest frame leaves a spare column and row in a terminal of 80 by 24.
pub const least_width = 79
pub const least_height = 23

// A larger rink would only look emptier.
const most_rows = 60

const board_rows = 2
const caption_rows = 2

// `left`, `top`, `columns` and `rows` are those of the ice.
pub data Stage { width: Size, left: Size, top: Size, columns: Size, rows: Size }

// A dot's place in a frame, across and down.
pub type Dot = (Size, Size)

// The largest stage that fits, without stretching the picture much.
pub fn Stage.within(width: Int, height: Int) -> Stage {
  require width >= least_width and height >= least_height

  sky_rows = if height < 30 { 3 } else { 5 }
  rows = min(min(height - sky_rows - board_rows - caption_rows, (width - 2) / 4), most_rows)
  columns = min(width - 2, rows * 5)
  Stage { width: columns + 2, left: 1, top: sky_rows + 1, columns, rows }
}

// The sideline stands on this row, which is just above the boards.
pub fn Stage.ground_row(self) -> Int { @top - 2 }

pub fn Stage.bench_row(self) -> Int { @top + @rows }

pub fn Stage.height(self) -> Size { @bench_row() + 1 + caption_rows }

// A stone that's against the boards is shown in the last dot before them.
pub fn Stage.dot_of(self, at: Point) -> Dot {
  (across, down) = (@columns * dots_across, @rows * dots_down)
  (
    @left * dots_across + (at.x / rink_length * F64(across)).to_int_clamped(0, across - 1),
    @top * dots_down + (at.y / rink_width * F64(down)).to_int_clamped(0, down - 1),
  )
}

// The dots of one step of a stone. They're close enough to leave no gaps on the largest stage.
pub fn Stage.dots_along(self, from: Point, to: Point) -> [Dot; 5] {
  [
    @dot_of(from.mix(to, 0.0)),
    @dot_of(from.mix(to, 0.25)),
    @dot_of(from.mix(to, 0.5)),
    @dot_of(from.mix(to, 0.75)),
    @dot_of(from.mix(to, 1.0)),
  ]
}

pub fn cell_of_dot(dot: Dot) -> (Size, Size) { (dot.0 / dots_across, dot.1 / dots_down) }

pub fn Stage.cell_of(self, at: Point) -> (Size, Size) { cell_of_dot(@dot_of(at)) }

pub fn Stage.center_of(self, column: Int, row: Int) -> Point {
  point(
    (F64(column - @left) + 0.5) / F64(@columns) * rink_length,
    (F64(row - @top) + 0.5) / F64(@rows) * rink_width,
  )
}

// A number from 0 to 99 that looks random, for the unevenness of a crayon.
pub fn scribble(column: Int, row: Int, salt: Int) -> Int {
  mixed = u64.wrap(column * 7919 + row * 104_729 + salt * 1_299_709) *% 0x9e37_79b9_7f4a_7c15
  Int((((mixed ^ (mixed >> 29)) *% 0xbf58_476d_1ce4_e5b9) >> 33) % 100)
}
