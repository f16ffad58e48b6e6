import random
import ./fixtures { dots_in, portrait_game, small, text_of }
import ./game { Game }
import ./stage { cell_of_dot }
import ./thaw { Thaw, flood_ticks }

fn puddles_of(game: Game) -> Puddles {
  var rng = random.new(1)
  Puddles(Thaw(game, edit rng), game.tape.wax, small)
}

// The cells of the bare rink that show wax at this tick.
fn waxed_cells(puddles: Puddles, tick: Size) -> Set<(Size, Size)> {
  var canvas = Canvas(small.width, small.height(), :black)
  draw_ice(edit canvas, small)
  draw_water(edit canvas, puddles, tick)
  Set.of(dots_in(text_of(canvas)).map(cell_of_dot))
}

test "wax never shows on dry ice" {
  (_, game) = portrait_game(:walrus, each(0..2))
  puddles = puddles_of(game)
  for tick in 0..game.final_throw_tick + flood_ticks by 97 {
    for (column, row) in waxed_cells(puddles, tick) {
      expect puddles.is_wet(column, row, tick) == true
    }
  }
}

test "the flooded rink has a line wherever a crayon went, and only where a stone did" {
  (_, game) = portrait_game(:walrus, each(0..2))
  lines = waxed_cells(puddles_of(game), game.final_throw_tick + flood_ticks)
  var traveled = Set<(Size, Size)>()
  for tick in 1..game.tape.snapshots.size {
    for id, stone in game.sheet_at(tick).stones {
      now = stone else continue
      was = game.sheet_at(tick - 1).stones[id] else continue
      for part in 0..=16 {
        traveled.add(small.cell_of(was.at.mix(now.at, F64(part) / 16.0)))
      }

      if game.sheet_at(tick).orders.crayons[id] is not none {
        expect lines.has(small.cell_of(now.at))
      }
    }
  }

  expect lines.size > 200 and traveled.has_all(lines)
}
