// The same tape again, on ice that stays dry, with each stone's wax in a color of its own.
import ./actors
import ./canvas { Canvas, Color }
import ./cast { Player, player }
import ./game { Game }
import ./script { Captions }
import ./sideline { bench_column, sideline_column }
import ./stage { Stage }
import ./surface

table crayon(owner: Player) -> Color {
  :agnes   => :red
  :brutus  => :black
  :fenella => :magenta
  :dougal  => :green
  :pebble  => :orange
  :gneiss  => :teal
  :morag   => :purple
  :rocco   => :lagoon
}

pub fn frame(game: Game, stage: Stage, tick: Size) -> Canvas uses nothing {
  // Each dot is from a step that a stone has already taken.
  claim before Canvas.dot(_, x, y, _) {
    any mark in game.tape.wax {
      mark.tick <= tick and stage.dots_along(mark.from, mark.to).has((x, y))
    }
  }

  var canvas = Canvas(stage.width, stage.height(), :cream)
  sideline.draw_sideline(edit canvas, stage, game, tick)
  sideline.draw_umpire(edit canvas, sideline_column(stage, 32), stage.ground_row(), :staring)
  for id, owner in Player.all {
    name = " {owner.title} "
    canvas.write(
      bench_column(stage, id) - name.size / 2,
      stage.bench_row(),
      name,
      :white,
      crayon(owner),
    )
  }

  surface.draw_ice(edit canvas, stage)
  for mark in game.tape.wax {
    if mark.tick <= tick {
      surface.draw_mark(edit canvas, stage, mark, crayon(player(mark.stone)))
    }
  }

  if tick < game.final_throw_tick { actors.draw_crew(edit canvas, stage, game, tick) }
  actors.draw_stones(edit canvas, stage, game, tick)
  canvas
}

pub fn captions(game: Game, tick: Size) -> Captions uses nothing {
  var artists = List<Str>()
  for id, ink in game.sheet_at(tick).orders.crayons {
    if ink is not none { artists.push(player(id).title) }
  }

  aside = if tick >= game.final_throw_tick {
    "Every line was a stone's own path. They only lifted their crayons in between."
  } else if artists.is_empty() {
    "Crayons up. Everyone acts natural."
  } else {
    "Crayon down: {artists.join(", ")}"
  }

  Captions { narration: "The replay, with the wax showing.", aside }
}

// Stills catch the stones in the act, at even steps through the wax.
pub fn highlights(game: Game) -> List<Size> {
  steps = 12
  wax = game.tape.wax
  List.filled_by(steps, step => wax[(step + 1) * wax.size / (steps + 1)].tick)
    + [game.tape.last_tick()]
}
