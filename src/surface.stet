// Draws the rink itself: the ice and its paint, the water, and the wax.
import ./canvas { Canvas, Color }
import ./geometry { Point, distance, point }
import ./puddles { Puddles }
import ./sheet { button, house_radius }
import ./stage { Stage, scribble }
import ./tape { Mark }

const hog_lines = [46.0, 152.0]

pub fn draw_ice(edit canvas: Canvas, stage: Stage) {
  for row in stage.top..stage.top + stage.rows {
    for column in stage.left..stage.left + stage.columns {
      (glyph, ink, paper) = paint(stage.center_of(column, row), scribble(column, row, 0))
      canvas.put(column, row, glyph, ink, paper)
    }

    for x in hog_lines {
      (column, _) = stage.cell_of(point(x, 0.0))
      canvas.put(column, row, [':', '|', ';', '!'][scribble(column, row, 1) % 4], :pink)
    }
  }
}

fn paint(at: Point, grain: Int) -> (Char, Color, Color) {
  ring = distance(at, button) / house_radius + F64(grain - 50) / 1500.0
  if 0.7 < ring < 1.0 {
    return (if grain < 75 { '/' } else { '%' }, :slush, :mist)
  }

  if ring < 0.38 {
    return (if grain < 75 { '\\' } else { '%' }, :salmon, :pink)
  }

  (if grain < 3 { '\'' } else { ' ' }, :frost, :ice)
}

// The water washes out the paint, and shows the wax that it has reached.
pub fn draw_water(edit canvas: Canvas, puddles: Puddles, tick: Size) {
  claim before Canvas.dot(_, x, y, _) { puddles.visible_dots(tick).has((x, y)) }

  stage = puddles.stage
  for row in stage.top..stage.top + stage.rows {
    for column in stage.left..stage.left + stage.columns {
      if puddles.is_wet(column, row, tick) != true { continue }
      is_shore = [(-1, 0), (1, 0), (0, -1), (0, 1)].any(
        ((across, down)) => puddles.is_wet(column + across, row + down, tick) == false
      )
      if is_shore {
        canvas.put(column, row, '~', :slush, :shallows)
      } else {
        has_ripple = scribble(column + tick / 24 + row, row, 2) < 3

        // Slanting bands, as if the blue had been colored in by hand.
        is_pale = (column + 2 * row + scribble(column, row, 3) / 40) % 11 < 3
        paper: Color = if is_pale { :lagoon } else { :deep }
        canvas.put(column, row, if has_ripple { '~' } else { ' ' }, :shallows, paper)
      }
    }
  }

  for (x, y) in puddles.visible_dots(tick) { canvas.dot(x, y, :white) }
}

// The replay shows wax on dry ice, in a color.
pub fn draw_mark(edit canvas: Canvas, stage: Stage, mark: Mark, color: Color) {
  claim before Canvas.dot(_, x, y, _) { stage.dots_along(mark.from, mark.to).has((x, y)) }

  for (x, y) in stage.dots_along(mark.from, mark.to) { canvas.dot(x, y, color) }
}
