// Draws everything around the rink: the sky, the boards, and the business on the sideline.
import ./actors { draw_stone_at, draw_sweeper }
import ./canvas { Canvas }
import ./cast { Team, player }
import ./game { Game }
import ./sheet { StoneId, broom_count, stone_count }
import ./stage { Stage, least_width, scribble }

// How far the afternoon has got. It's 100 at the final throw.
fn warmth(game: Game, tick: Size) -> Int { min(100 * tick / game.final_throw_tick, 100) }

// The sideline is laid out for the narrowest stage, and spreads out on a wider one.
pub fn sideline_column(stage: Stage, column: Int) -> Int { column * stage.width / least_width }

pub fn draw_sideline(edit canvas: Canvas, stage: Stage, game: Game, tick: Size) {
  heat = warmth(game, tick)
  draw_sky(edit canvas, stage, tick)
  draw_sun(edit canvas, stage, heat, tick)
  draw_score(edit canvas, stage, game, tick)
  draw_snowman(edit canvas, stage, heat)
  draw_stall(edit canvas, stage, game, tick)
  draw_boards(edit canvas, stage)

  // The sweepers climb out to watch the final stone.
  if tick >= game.final_throw_tick {
    for index in 0..broom_count {
      pose = if (tick / 30 + index) % 3 == 0 { ["\\o/", " | ", ""] } else { [" o ", "/|\\", ""] }
      column = sideline_column(stage, 41 + 5 * index)
      draw_sweeper(edit canvas, column, stage.ground_row() - 1, pose, true)
    }
  }
}

fn draw_sky(edit canvas: Canvas, stage: Stage, tick: Size) {
  for row in 0..=stage.ground_row() {
    for column in 0..stage.width {
      is_missed = scribble((column + 3 * row) / 9, row, 5) < 12
      canvas.put(column, row, ' ', :sky, if is_missed { :mist } else { :sky })
    }
  }

  if stage.ground_row() > 2 {
    for start in [18, 50] {
      column = sideline_column(stage, start) + tick / 300
      canvas.stamp(column, 1, ["  .-~-._", "(___,___)"], :white)
    }
  }
}

// The small sun is partly off the top of the page.
fn draw_sun(edit canvas: Canvas, stage: Stage, heat: Int, tick: Size) {
  is_flaring = tick / 30 % 2 == 0
  rays = if is_flaring {
    ["  \\   |  ,", "", "--          -", "", " /    !   \\_"]
  } else {
    ["  `.  !   /", "", " -          ~~", "", " ,'   |   `."]
  }

  top = if stage.ground_row() > 2 { 0 } else { -1 }
  canvas.stamp(0, top + 4, rays, :orange)
  eyes = if heat < 60 { "o  O" } else { "#--#" }
  canvas.write(4, top + 1, ".-~~-.", :orange, :yellow)
  canvas.write(2, top + 2, "(  {eyes}  )", :brown, :yellow)
  canvas.write(3, top + 3, "`.\\__,'", :orange, :yellow)
}

fn draw_score(edit canvas: Canvas, stage: Stage, game: Game, tick: Size) {
  column = sideline_column(stage, 16)
  for team in Team.all {
    points = game.ends.count(end => end.last_tick <= tick and end.scorer == team)
    line = " {team.title.pad_end(6)}{"{points}".pad_start(2)} "
    canvas.write(column, stage.ground_row() - 2 + Int(team), line, team.ink, team.paper)
  }

  canvas.stamp(column, stage.ground_row(), [" |      /"], :brown)
}

fn draw_snowman(edit canvas: Canvas, stage: Stage, heat: Int) {
  figure = match heat {
    0..=34 => [" _H_ ", "(\">) ", "( : )"]
    35..=64 => ["  _H_", " (\">)", "(_:_)"]
    65..=89 => ["", " _H_ ", "(\"v_)"]
    else => ["", "", "~_H_>"]
  }

  canvas.stamp(sideline_column(stage, 60), stage.ground_row(), figure, :slate)
}

// The stall sells whatever the afternoon calls for.
fn draw_stall(edit canvas: Canvas, stage: Stage, game: Game, tick: Size) {
  wares = if tick >= game.final_throw_tick {
    "CANOES"
  } else if warmth(game, tick) >= 70 and tick >= game.boots_tick() + 400 {
    "BREAD!"
  } else if tick >= game.boots_tick() {
    "BOOTS!"
  } else {
    "COCOA!"
  }

  column = stage.width - 11
  canvas.write(column, stage.ground_row() - 2, "/\\/\\/\\/\\/\\", :red, :cream)
  canvas.stamp(column, stage.ground_row() - 1, [" |  \\o  |"], :black)
  canvas.write(column + 1, stage.ground_row(), " {wares} ", :cream, :brown)
}

fn draw_boards(edit canvas: Canvas, stage: Stage) {
  for row in [stage.top - 1, stage.bench_row()] {
    for column in 0..stage.width {
      canvas.put(column, row, ['=', '=', '-', '_'][scribble(column, row, 6) % 4], :brown, :tan)
    }
  }

  for row in stage.top..stage.bench_row() {
    for column in [0, stage.width - 1] {
      canvas.put(column, row, ['|', '|', '!', ')'][scribble(column, row, 6) % 4], :brown, :tan)
    }
  }
}

pub fn bench_column(stage: Stage, id: StoneId) -> Int {
  (2 * id + 1) * stage.width / (2 * stone_count)
}

// The stones that aren't in play sit along the near boards.
pub fn draw_bench(edit canvas: Canvas, stage: Stage, game: Game, tick: Size) {
  for id, stone in game.sheet_at(tick).stones {
    if stone is none {
      draw_stone_at(edit canvas, bench_column(stage, id), stage.bench_row(), id, player(id).eyes)
    }
  }
}

pub table Mood | cap: Str  | face: Str  | body: Str {
  calm         | "  _n__ " | " (-m-) "  | " /|||\\ "
  whistling    | "  _n__ " | " (>m<)o"  | " /|||/ "
  staring      | "  _n__ " | " (OmO) "  | " /|||\\ "
  furious      | "~ _n__~" | "\\(>M<)/" | "  |||  "
  smug         | "  _n__ " | " (^m^) "  | " <|||> "
}

pub fn draw_umpire(edit canvas: Canvas, column: Int, feet_row: Int, mood: Mood) {
  canvas.stamp(column - 3, feet_row, [mood.cap, mood.face, mood.body], :black)
  canvas.write(column - 1, feet_row, "|||", :black, :white)
  if mood is :furious {
    canvas.write(column - 2, feet_row - 1, mood.face[1..6], :white, :red)
  }
}
