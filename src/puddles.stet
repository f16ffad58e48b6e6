// The thaw as one stage shows it. The thaw counts the stones' steps, but a spectator counts dots: a
// fast step makes several, and slow ones share one. So each stage has its own limit for the
// water, which keeps the secret in dots too. The stones don't depend on the stage.
import ./stage { Dot, Stage, cell_of_dot }
import ./tape { Mark }
import ./thaw { Spot, Thaw }
import ./waterline { Level, Sample, highest_safe_level, is_safe_level }

// A dot that has wax, with the spot of the cell that it's in.
data Speck { dot: Dot, spot: Spot, is_giveaway: Bool }

fn Speck.sample(self) -> Sample { Sample { height: @spot.height, is_giveaway: @is_giveaway } }

pub type Puddles {
  pub readonly stage: Stage,
  pub readonly thaw: Thaw,
  // The spot at the center of each cell of the ice, row by row.
  spots: List<List<Spot>>,
  specks: List<Speck>,
  // The highest level that keeps the secret in dots. The water is held there until the final throw.
  pub readonly dot_limit: Level,
  // The dots that the whole picture has, and those of its giveaways.
  pub readonly wax: Set<Dot>,
  pub readonly giveaways: Set<Dot>,
}
  claim @specks.map(speck => speck.dot) == @wax.keys()
  claim every speck in @specks { speck.is_giveaway == @giveaways.has(speck.dot) }
  claim is_safe_level(@specks.map(speck => speck.sample()), @dot_limit)

// These are at most a third of the picture's dots, and at most a twentieth of its giveaways.
pub spec fn Puddles.keeps_secret(self, shown: [Dot]) -> Bool {
  3 * shown.size <= @wax.size
    and 20 * shown.count(dot => @giveaways.has(dot))
      <= @wax.keys().count(dot => @giveaways.has(dot))
}

// The dots are those of the marks, and no others.
pub spec fn are_dots_of(dots: Set<Dot>, marks: [Mark], stage: Stage) -> Bool {
  every dot: Dot {
    dots.has(dot) == any mark in marks { stage.dots_along(mark.from, mark.to).has(dot) }
  }
}

pub fn Puddles.new(take thaw: Thaw, marks: [Mark], stage: Stage) -> Puddles {
  claim identical(result.thaw, old thaw) and result.stage == stage
  claim are_dots_of(result.wax, marks, stage)
  claim are_dots_of(result.giveaways, marks.filter(mark => mark.ink is :giveaway), stage)

  spots = List.filled_by(stage.rows, y => List.filled_by(stage.columns, x => {
    thaw.spot(stage.center_of(stage.left + x, stage.top + y))
  }))

  wax = dots_of(stage, marks)
  giveaways = dots_of(stage, marks.filter(mark => mark.ink is :giveaway))
  specks = wax.keys().map(dot => {
    (column, row) = cell_of_dot(dot)
    Speck {
      dot,
      spot: spots[row - stage.top][column - stage.left],
      is_giveaway: giveaways.has(dot),
    }
  })

  dot_limit = highest_safe_level(specks.map(speck => speck.sample()), :dots)
  Puddles { stage, thaw, spots, dot_limit, specks, wax, giveaways }
}

fn dots_of(stage: Stage, marks: [Mark]) -> Set<Dot> {
  claim are_dots_of(result, marks, stage)

  var dots = Set<Dot>()
  for mark in marks { dots.extend(stage.dots_along(mark.from, mark.to)) }
  dots
}

// Returns none for a cell that isn't on the ice.
pub fn Puddles.is_wet(self, column: Int, row: Int, tick: Size) -> Bool? {
  spot = try @spots.get(row - @stage.top)?.get(column - @stage.left)
  @thaw.is_wet(spot, tick, @dot_limit)
}

// The dots of the wax that the thaw has reached, in the cells that are under water.
pub fn Puddles.visible_dots(self, tick: Size) -> List<Dot> {
  claim every dot in result { @wax.has(dot) }
  claim if tick < @thaw.final_throw_tick { @keeps_secret(result) }

  // Those frames all draw from the specks below the limit, so they can't add up to more.
  claim if tick < @thaw.final_throw_tick {
    every dot in result {
      any speck in @specks { speck.dot == dot and speck.spot.height < @dot_limit }
    }
  }

  reached = dots_of(@stage, @thaw.visible_wax(tick))
  shown =
    @specks.filter(speck => reached.has(speck.dot) and @thaw.is_wet(speck.spot, tick, @dot_limit))
  spec samples = @specks.map(speck => speck.sample())
  prove samples.count(sample => sample.height < @dot_limit)
    == @specks.count(speck => speck.spot.height < @dot_limit)
  prove samples.count(sample => sample.height < @dot_limit and sample.is_giveaway)
    == @specks.count(speck => speck.spot.height < @dot_limit and speck.is_giveaway)
  prove samples.count(sample => sample.is_giveaway) == @specks.count(speck => speck.is_giveaway)
  prove @wax.keys().count(dot => @giveaways.has(dot)) == @specks.count(speck => speck.is_giveaway)
  prove shown.count(speck => @giveaways.has(speck.dot)) == shown.count(speck => speck.is_giveaway)
  prove if tick < @thaw.final_throw_tick {
    shown.count(speck => speck.is_giveaway)
      <= @specks.count(speck => speck.spot.height < @dot_limit and speck.is_giveaway)
  }

  shown.map(speck => speck.dot)
}
