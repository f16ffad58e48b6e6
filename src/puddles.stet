// The thaw as one stage shows it. The thaw counts the stones' steps, but a spectator counts dots: a
// fast step makes several, and slow ones share one. So each stage has a ceiling for the water,
// which keeps the secret in dots too. Nothing else about a match depends on the stage.
import ./stage { Dot, Stage, cell_of_dot }
import ./tape { Mark }
import ./thaw { Level, Spot, Thaw, highest_level }

// A dot that has wax, with the spot of the cell that it's in.
data Speck { dot: Dot, spot: Spot, is_giveaway: Bool }

pub type Puddles {
  pub readonly stage: Stage,
  pub readonly thaw: Thaw,
  // The spot at the center of each cell of the ice, row by row.
  spots: List<List<Spot>>,
  specks: List<Speck>,
  pub readonly ceiling: Level,
}

pub fn Puddles.new(take thaw: Thaw, wax: [Mark], stage: Stage) -> Puddles {
  spots = List.filled_by(stage.rows, y => List.filled_by(stage.columns, x => {
    thaw.spot(stage.center_of(stage.left + x, stage.top + y))
  }))

  giveaways = dots_of(stage, wax.filter(mark => mark.ink is :giveaway))
  specks = dots_of(stage, wax).map(dot => {
    (column, row) = cell_of_dot(dot)
    Speck {
      dot,
      spot: spots[row - stage.top][column - stage.left],
      is_giveaway: giveaways.has(dot),
    }
  })

  Puddles { stage, thaw, spots, ceiling: safe_ceiling(specks), specks }
}

fn dots_of(stage: Stage, marks: [Mark]) -> Set<Dot> {
  var dots = Set<Dot>()
  for mark in marks { dots.extend(stage.dots_along(mark.from, mark.to)) }
  dots
}

// It stops a little short of a third, since the ducks and the final stone hide a few dots at the
// end.
fn safe_ceiling(specks: [Speck]) -> Level {
  all_giveaways = specks.count(speck => speck.is_giveaway)
  for level in reverse 1..highest_level {
    shown = specks.count(speck => speck.spot.height < level)
    given_away = specks.count(speck => speck.spot.height < level and speck.is_giveaway)
    if 100 * shown <= 32 * specks.size and given_away <= all_giveaways / 20 { return level }
  }

  0
}

// Returns none for a cell that isn't on the ice.
pub fn Puddles.is_wet(self, column: Int, row: Int, tick: Size) -> Bool? {
  spot = try @spots.get(row - @stage.top)?.get(column - @stage.left)
  @thaw.is_wet(spot, tick, @ceiling)
}

// The dots of the wax that the thaw has reached, in the cells that are under water.
pub fn Puddles.visible_dots(self, tick: Size) -> List<Dot> {
  reached = dots_of(@stage, @thaw.visible_wax(tick))
  @specks
    .filter(speck => reached.has(speck.dot) and @thaw.is_wet(speck.spot, tick, @ceiling))
    .map(speck => speck.dot)
}
