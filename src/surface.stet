// Draws the rink itself: the ice and its paint, the water, and the wax.
import ./canvas { Canvas, Color }
import ./geometry { Point, distance, point }
import ./sheet { button, house_radius }
import ./stage { Stage, scribble }
import ./tape { Mark }
import ./thaw { Thaw }

const hog_lines = [46.0, 152.0]

pub fn draw_ice(edit canvas: Canvas, stage: Stage) {
  for row in stage.top..stage.top + stage.rows {
    for column in stage.left..stage.left + stage.columns {
      (glyph, ink, paper) = paint(stage.center_of(column, row), scribble(column, row, 0))
      canvas.put(column, row, glyph, ink, paper)
    }

    for x in hog_lines {
      (column, _) = stage.cell_of(point(x, 0.0))
      canvas.put(column, row, [':', '|', ';', '!'][scribble(column, row, 1) % 4], :pink)
    }
  }
}

fn paint(at: Point, grain: Int) -> (Char, Color, Color) {
  ring = distance(at, button) / house_radius + F64(grain - 50) / 1500.0
  if 0.7 < ring < 1.0 {
    return (if grain < 75 { '/' } else { '%' }, :slush, :mist)
  }

  if ring < 0.38 {
    return (if grain < 75 { '\\' } else { '%' }, :salmon, :pink)
  }

  (if grain < 3 { '\'' } else { ' ' }, :frost, :ice)
}

fn is_flooded(stage: Stage, thaw: Thaw, tick: Size, column: Int, row: Int) -> Bool {
  thaw.is_wet(thaw.spot(stage.center_of(column, row)), tick)
}

// The water washes out the paint, and shows the wax that it has reached.
pub fn draw_water(edit canvas: Canvas, stage: Stage, thaw: Thaw, tick: Size) {
  wet = List.filled_by(stage.rows, y => List.filled_by(stage.columns, x => {
    is_flooded(stage, thaw, tick, stage.left + x, stage.top + y)
  }))

  for y, line in wet {
    for x, is_wet in line {
      if not is_wet { continue }
      (column, row) = (stage.left + x, stage.top + y)
      is_shore = [(x - 1, y), (x + 1, y), (x, y - 1), (x, y + 1)].any(
        ((beside, below)) => wet.get(below)?.get(beside) == false
      )
      if is_shore {
        canvas.put(column, row, '~', :slush, :shallows)
      } else {
        has_ripple = scribble(column + tick / 24 + row, row, 2) < 3

        // Slanting bands, as if the blue had been colored in by hand.
        is_pale = (column + 2 * row + scribble(column, row, 3) / 40) % 11 < 3
        paper: Color = if is_pale { :lagoon } else { :deep }
        canvas.put(column, row, if has_ripple { '~' } else { ' ' }, :shallows, paper)
      }
    }
  }

  for mark in thaw.visible_wax(tick) {
    for at in points_of(mark) {
      (column, row) = stage.cell_of(at)
      if wet[row - stage.top][column - stage.left] { draw_dot(edit canvas, stage, at, :white) }
    }
  }
}

// The replay shows wax on dry ice, in a color.
pub fn draw_mark(edit canvas: Canvas, stage: Stage, mark: Mark, color: Color) {
  for at in points_of(mark) { draw_dot(edit canvas, stage, at, color) }
}

// These are close enough to leave no gaps on the largest stage.
fn points_of(mark: Mark) -> List<Point> {
  List.filled_by(5, step => mark.from.mix(mark.to, F64(step) / 4.0))
}

fn draw_dot(edit canvas: Canvas, stage: Stage, at: Point, color: Color) {
  (x, y) = stage.dot_of(at)
  canvas.dot(x, y, color)
}
