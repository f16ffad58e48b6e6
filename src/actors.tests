import random
import ./fixtures { note_show, portrait_game, small, text_of }

fn drawn(draw: fn(edit Canvas)) -> Text {
  var canvas = Canvas(small.width, small.height(), :ice)
  draw(edit canvas)
  text_of(canvas)
}

test "stones are dazed by a knock, and then look at each other" {
  (_, game) = portrait_game(:walrus, 1)
  tick = game.tape.snapshots.find_where(sheet => sheet.knocks[1] is not none) else panic("Brutus")
  expect drawn((edit canvas) => draw_stones(edit canvas, small, game, tick)).contains("xx")

  var glances = 0
  for later, sheet in game.tape.snapshots {
    other = sheet.neighbor(0) else continue
    if eyes(game, later, 0) == "<<" and eyes(game, later, other) == ">>" { glances += 1 }
  }

  expect glances > 0
}

test "the sweepers start in shoes, and end in boots" {
  (_, game) = portrait_game(:walrus, 1)
  expect drawn((edit canvas) => draw_crew(edit canvas, small, game, 0)).count("J L") == 0
  late = game.final_throw_tick - 1
  expect drawn((edit canvas) => draw_crew(edit canvas, small, game, late)).count("J L") == 4
}

test "the ducks start to move in before the final stone" {
  seed = each(0..5)
  (_, game) = portrait_game(:walrus, seed)
  var rng = random.new(seed)
  thaw = Thaw(game, edit rng)
  puddles = Puddles(thaw, game.tape.wax, small)
  expect drawn((edit canvas) => draw_ducks(edit canvas, small, game, puddles, 500)).is_blank()
  expect duck_tick(game, thaw, 0) + flight_ticks < game.final_throw_tick
}

test "a duck comes on time where the stage holds the water back, and hovers until it can land" {
  afternoon = note_show("Pub at 8?", 2)
  (game, puddles) = (afternoon.game, afternoon.puddles)
  (tick, figures) = each(
    (duck_tick(game, puddles.thaw, 0) + flight_ticks, [`\v/`, "-v-"]),
    (afternoon.reveal_tick(), [`\_o<`, ">o_/"]),
  )
  ducks = drawn((edit canvas) => draw_ducks(edit canvas, small, game, puddles, tick))
  (column, row) = small.cell_of(berths[0])
  corner = ducks.lines()[row][column - 3..]
  expect figures.any(figure => corner.contains(figure))
}
