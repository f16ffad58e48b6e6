// One afternoon's entertainment, which can be drawn at any tick.
import random
import ./actors
import ./canvas { Canvas }
import ./effort { Effort, tries }
import ./game { Game }
import ./picture { hand_drawn }
import ./puddles { Puddles, are_dots_of }
import ./revenge { Revenge, march_ticks }
import ./sideline { Mood, sideline_column }
import ./stage { Stage }
import ./subject { Subject }
import ./surface
import ./thaw { Thaw, flood_ticks }

// Which match to play.
pub data Booking { seed: u32, subject: Subject, is_from_ticket: Bool = false }

pub type Show {
  pub readonly seed: u32,
  pub subject: Subject,
  pub readonly game: Game,
  pub readonly puddles: Puddles,
  pub readonly revenge: Revenge,
}
  claim @puddles.thaw.final_throw_tick == @game.final_throw_tick
  claim are_dots_of(@puddles.wax, @game.tape.wax, @puddles.stage)
  claim are_dots_of(
    @puddles.giveaways,
    @game.tape.wax.filter(mark => mark.ink is :giveaway),
    @puddles.stage,
  )

// It can use no clock and no outside randomness, so its arguments decide everything. Returns none
// if the subject is too much to draw.
pub fn Show.of(booking: Booking, stage: Stage) -> Show? uses nothing {
  claim if booking.subject is :drawing(_) and result is some(show) { show.game.ends.size <= 10 }

  for effort in tries(booking.subject, booking.is_from_ticket) {
    if try_once(booking, stage, effort) is some(show) { return show }
  }

  none
}

fn try_once(booking: Booking, stage: Stage, effort: Effort) -> Show? {
  claim if result is some(show) { show.game.ends.size <= effort.most_ends }

  var rng = random.new(booking.seed)

  revenge = Revenge.all[rng.below(Revenge.all.size)]
  played = try game.play(hand_drawn(booking.subject.picture(), edit rng), effort, edit rng)
  puddles = Puddles(Thaw(played, edit rng), played.tape.wax, stage)
  Show { seed: booking.seed, subject: booking.subject, game: played, puddles, revenge }
}

pub fn Show.reveal_tick(self) -> Size { @game.final_throw_tick + flood_ticks }

// The picture gets some time to itself first.
pub fn Show.revenge_tick(self) -> Size { @reveal_tick() + 420 }

pub fn Show.last_tick(self) -> Size { @revenge_tick() + march_ticks + 200 }

pub fn Show.frame(self, tick: Size) -> Canvas uses nothing {
  // The only dots in a frame are those that the water shows at that very tick, and until the final
  // stone they keep the secret.
  claim before Canvas.dot(_, x, y, _) {
    shown = @puddles.visible_dots(tick)
    shown.has((x, y)) and (tick >= @game.final_throw_tick or @puddles.keeps_secret(shown))
  }

  stage = @puddles.stage
  var canvas = Canvas(stage.width, stage.height(), :cream)
  sideline.draw_sideline(edit canvas, stage, @game, tick)
  sideline.draw_bench(edit canvas, stage, @game, tick)
  if @mood(tick) is some(mood) {
    sideline.draw_umpire(edit canvas, sideline_column(stage, 32), stage.ground_row(), mood)
  }

  surface.draw_ice(edit canvas, stage)
  surface.draw_water(edit canvas, @puddles, tick)
  @draw_foreground(edit canvas, tick)
  canvas
}

// This is all that can come in front of the wax.
fn Show.draw_foreground(self, edit canvas: Canvas, tick: Size) {
  stage = @puddles.stage
  if tick < @game.final_throw_tick {
    actors.draw_spray(edit canvas, stage, @game, tick)
    actors.draw_crew(edit canvas, stage, @game, tick)
  } else {
    actors.draw_wake(edit canvas, stage, @game, tick)
  }

  // The ducks go in front, or a stone that stopped in a corner could hide one for a whole end.
  actors.draw_stones(edit canvas, stage, @game, tick)
  actors.draw_ducks(edit canvas, stage, @game, @puddles, tick)
  if tick >= @revenge_tick() {
    @revenge.draw(edit canvas, stage, tick - @revenge_tick(), @game.final_stone)
  }
}

// Whether every frame from `from` until `to` shows some of the wax that was wet by the first. It's
// far quicker than drawing them whole.
pub fn Show.keeps_wax_in_view(self, from: Size, to: Size) -> Bool {
  wax = @puddles.visible_dots(from)
  var canvas = Canvas(@puddles.stage.width, @puddles.stage.height(), :deep)
  for tick in from..to {
    // These replace whatever covered them at the last tick.
    for (x, y) in wax { canvas.dot(x, y, :white) }
    @draw_foreground(edit canvas, tick)
    if not canvas.has_dots() { return false }
  }

  true
}

// It's none while the umpire is away from his post.
fn Show.mood(self, tick: Size) -> Mood? {
  if tick >= @revenge_tick() + march_ticks { return :smug }
  if tick >= @revenge_tick() { return none }
  if tick >= @revenge_tick() - 150 { return :furious }
  if tick >= @reveal_tick() - 120 { return :staring }
  if @game.ends.any(end => 0 <= tick - end.last_tick < 90) { :whistling } else { :calm }
}
