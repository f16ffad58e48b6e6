// One afternoon's entertainment, which can be drawn at any tick.
import random
import ./actors
import ./canvas { Canvas }
import ./game { Game }
import ./picture { hand_drawn }
import ./portrait { Animal }
import ./sideline { Mood, sideline_column }
import ./stage { Stage }
import ./surface
import ./thaw { Thaw, flood_ticks }

pub data Show { seed: Size, animal: Animal, game: Game, thaw: Thaw }

pub fn Show.new(seed: Size) -> Show {
  var rng = random.new(seed)
  animal = Animal.walrus
  played = game.play(hand_drawn(animal.portrait(), edit rng), edit rng)
  Show { seed, animal, thaw: Thaw(played, edit rng), game: played }
}

pub fn Show.reveal_tick(self) -> Size { @game.final_throw_tick + flood_ticks }

pub fn Show.last_tick(self) -> Size { @reveal_tick() }

pub fn Show.frame(self, stage: Stage, tick: Size) -> Canvas {
  var canvas = Canvas(stage.width, stage.height(), :cream)
  sideline.draw_sideline(edit canvas, stage, @game, tick)
  sideline.draw_bench(edit canvas, stage, @game, tick)
  sideline.draw_umpire(edit canvas, sideline_column(stage, 32), stage.ground_row(), @mood(tick))
  surface.draw_ice(edit canvas, stage)
  surface.draw_water(edit canvas, stage, @thaw, tick)
  if tick < @game.final_throw_tick {
    actors.draw_spray(edit canvas, stage, @game, tick)
    actors.draw_crew(edit canvas, stage, @game, tick)
  } else {
    actors.draw_wake(edit canvas, stage, @game, tick)
  }

  actors.draw_ducks(edit canvas, stage, @game, @thaw, tick)
  actors.draw_stones(edit canvas, stage, @game, tick)
  canvas
}

fn Show.mood(self, tick: Size) -> Mood {
  if tick >= @reveal_tick() - 120 { return :staring }
  if @game.ends.any(end => 0 <= tick - end.last_tick < 90) { :whistling } else { :calm }
}
