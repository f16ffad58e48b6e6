import random
import ./canvas { is_dots }
import ./fixtures { portrait_game, small }
import ./game { Game }
import ./thaw { Thaw, flood_ticks }

fn puddles_of(game: Game) -> Puddles {
  var rng = random.new(1)
  Puddles(Thaw(game, edit rng), game.tape.wax, small)
}

fn rink_at(puddles: Puddles, tick: Size) -> Canvas {
  var canvas = Canvas(small.width, small.height(), :black)
  draw_ice(edit canvas, small)
  draw_water(edit canvas, puddles, tick)
  canvas
}

fn dotted_cells(canvas: Canvas) -> Set<(Int, Int)> {
  var cells = Set<(Int, Int)>()
  for row, line in canvas.lines(false) {
    for column, glyph in line.char_list() {
      if is_dots(glyph) { cells.add((column, row)) }
    }
  }

  cells
}

test "wax never shows on dry ice" {
  (_, game) = portrait_game(:walrus, each(0..2))
  puddles = puddles_of(game)
  for tick in 0..game.final_throw_tick + flood_ticks by 97 {
    for (column, row) in dotted_cells(rink_at(puddles, tick)) {
      expect puddles.is_wet(column, row, tick) == true
    }
  }
}

test "the flooded rink has a line wherever a crayon went, and only where a stone did" {
  (_, game) = portrait_game(:walrus, each(0..2))
  lines = dotted_cells(rink_at(puddles_of(game), game.final_throw_tick + flood_ticks))
  var traveled = Set<(Int, Int)>()
  for tick in 1..game.tape.snapshots.size {
    for id, stone in game.sheet_at(tick).stones {
      now = stone else continue
      was = game.sheet_at(tick - 1).stones[id] else continue
      for part in 0..=16 {
        traveled.add(small.cell_of(was.at.mix(now.at, F64(part) / 16.0)))
      }

      if game.sheet_at(tick).orders.crayons[id] is not none {
        expect lines.has(small.cell_of(now.at))
      }
    }
  }

  expect lines.size > 200 and traveled.has_all(lines)
}
