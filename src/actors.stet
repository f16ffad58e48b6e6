// Draws whoever is on the rink: stones, sweepers and ducks.
import ./canvas { Canvas }
import ./cast { player }
import ./game { Game }
import ./geometry { Point, direction, is_on_rink, point }
import ./puddles { Puddles }
import ./sheet { Broom, StoneId, stone_count }
import ./stage { Stage, scribble }
import ./thaw { Thaw, wake_speed }

// A knock leaves a stone dazed for this many ticks.
const dazed_ticks = 24

// The eyes of a stone that's in play.
fn eyes(game: Game, tick: Size, id: StoneId) -> Str {
  if was_knocked(game, tick, id, dazed_ticks) { return "xx" }
  sheet = game.sheet_at(tick)
  other = sheet.neighbor(id) else return player(id).eyes
  is_left =
    sheet.stones[other] is some(seen) and sheet.stones[id] is some(own) and seen.at.x < own.at.x
  if is_left { "<<" } else { ">>" }
}

fn was_knocked(game: Game, tick: Size, id: StoneId, ticks: Size) -> Bool {
  for earlier in max(tick - ticks, 0)..=tick {
    if game.sheet_at(earlier).knocks[id] is not none { return true }
  }

  false
}

// A stone is four characters wide, and `column` is its third.
pub fn draw_stone_at(edit canvas: Canvas, column: Int, row: Int, id: StoneId, look: Str) {
  team = player(id).team
  canvas.write(column - 2, row, "{team.left}{look}{team.right}", team.ink, team.paper)
}

pub fn draw_stones(edit canvas: Canvas, stage: Stage, game: Game, tick: Size) {
  stones = game.sheet_at(tick).stones
  for id in 0..stone_count {
    stone = stones[id] else continue
    (column, row) = stage.cell_of(stone.at)
    if was_knocked(game, tick, id, dazed_ticks / 2) {
      canvas.stamp(column - 3, row + 1, ["\\ *  /", "", "/  * \\"], :orange)
    } else {
      is_turned = stone.is_moving() and (tick / 20 + id) % 2 == 0
      canvas.write(column - 1, row - 1, if is_turned { "_," } else { ",_" }, :gray)
    }
  }

  // The faces go on last, so that one stone's handle can't hide another.
  for id in 0..stone_count {
    stone = stones[id] else continue
    (column, row) = stage.cell_of(stone.at)
    draw_stone_at(edit canvas, column.clamp(2, stage.width - 2), row, id, eyes(game, tick, id))
  }
}

// A stone throws up a little snow, or a splash. It's too short to give away a line.
pub fn draw_spray(edit canvas: Canvas, stage: Stage, game: Game, tick: Size) {
  for ago in 6..min(24, tick) by 3 {
    for stone in game.sheet_at(tick - ago).stones {
      if stone is some(moving) and moving.is_moving() {
        (column, row) = stage.cell_of(moving.at)
        canvas.put(column, row, if ago < 15 { ':' } else { '.' }, :gray)
      }
    }
  }
}

pub fn draw_wake(edit canvas: Canvas, stage: Stage, game: Game, tick: Size) {
  for ago in 4..min(72, tick - game.final_throw_tick) {
    stone = game.sheet_at(tick - ago).stones[game.final_stone] else continue
    if not stone.is_moving() { continue }
    spread = direction(stone.heading).perpendicular() * (wake_speed * F64(ago))
    for at in [stone.at + spread, stone.at - spread] {
      (column, row) = stage.cell_of(at)
      if is_on_rink(at) {
        canvas.put(column, row, if ago < 40 { '=' } else { '~' }, :deep, :slush)
      }
    }
  }
}

// Draws a stick figure whose middle is at the column and row.
pub fn draw_sweeper(edit canvas: Canvas, column: Int, row: Int, pose: [Str], has_boots: Bool) {
  canvas.stamp(column - pose[1].size / 2, row + 1, pose, :black)
  if has_boots {
    canvas.put(column - 1, row + 1, 'J', :white, :green)
    canvas.put(column + 1, row + 1, 'L', :white, :green)
  }
}

pub fn draw_crew(edit canvas: Canvas, stage: Stage, game: Game, tick: Size) {
  brooms = game.sheet_at(tick).orders.brooms
  earlier = game.sheet_at(max(tick - 1, 0)).orders.brooms
  changing = tick - game.boots_tick()
  for index, broom in brooms {
    (column, row) = stage.cell_of(broom.at)

    // They change one after another, hopping on one leg.
    has_boots = changing > 60 + 30 * index
    beat = (tick / 10 + index) % 2
    pose = if changing > 0 and not has_boots {
      [["  o/ ", " /|  ", " / > "], [" \\o  ", "  |\\ ", " < \\ "]][beat]
    } else if broom.at == earlier[index].at {
      ["  o |", " /|-|", " / \\#"]
    } else {
      chasing_pose(game, tick, broom, beat)
    }

    draw_sweeper(
      edit canvas,
      column,
      row.clamp(stage.top + 1, stage.bench_row() - 2),
      pose,
      has_boots,
    )
  }
}

fn chasing_pose(game: Game, tick: Size, broom: Broom, beat: Int) -> [Str; 3] {
  brushing =
    broom.brushing else return [[" \\o/ ", "  |  ", " / > "], [" _o_ ", "  |  ", " < \\ "]][beat]

  is_left = game.sheet_at(tick).stones[brushing.stone] is some(stone) and stone.at.x < broom.at.x
  if is_left {
    [["   o   ", "  /|>  ", "#// \\  "], ["   o   ", "#-/|>  ", "  / >  "]][beat]
  } else {
    [["   o   ", "  <|\\  ", "  / \\\\#"], ["   o   ", "  <|\\-#", "  < \\  "]][beat]
  }
}

// The ducks keep to the corners, where they won't hide the picture.
const berths = [point(206.0, 6.0), point(12.0, 5.0), point(210.0, 89.0), point(32.0, 3.0)]
pub const flight_ticks = 60

// When a duck sets out, which is the same on every stage. It waits for the thaw to reach its berth.
pub fn duck_tick(game: Game, thaw: Thaw, duck: Int) -> Size {
  berth = thaw.spot(berths[duck])
  var tick = game.final_throw_tick / 2 + 130 * duck
  while not thaw.is_wet(berth, tick) { tick += 1 }
  tick
}

pub fn draw_ducks(edit canvas: Canvas, stage: Stage, game: Game, puddles: Puddles, tick: Size) {
  for duck, berth in berths {
    flown = tick - duck_tick(game, puddles.thaw, duck)
    if flown < 0 { continue }

    (column, row) = stage.cell_of(berth)

    // If this stage holds the water back, the duck hovers over its berth until it can land.
    has_water = puddles.thaw.is_wet(puddles.thaw.spot(berth), tick, puddles.dot_limit)
    if flown < flight_ticks or not has_water {
      left = max(flight_ticks - flown, 0)
      wings = if flown / 10 % 2 == 0 { "\\v/" } else { "-v-" }
      canvas.write(column + left / 3, row - row * left / flight_ticks, wings, :brown)
    } else {
      drift = (flown / 45 + duck) % 4
      draw_duck(edit canvas, column + [0, 1, 0, -1][drift], row, drift >= 1 and drift <= 2)
      if scribble(duck, flown / 50, 4) < 15 { canvas.write(column - 2, row - 1, "quack", :orange) }
    }
  }
}

pub fn draw_duck(edit canvas: Canvas, column: Int, row: Int, faces_left: Bool) {
  canvas.write(column - 2, row, if faces_left { ">o_/" } else { "\\_o<" }, :yellow)
  if faces_left {
    canvas.put(column - 2, row, '>', :orange)
  } else {
    canvas.put(column + 1, row, '<', :orange)
  }
}
