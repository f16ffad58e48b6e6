// The meltwater, and the wax that it gives away. The water creeps in from the boards, but only as
// far as the secret allows. The final stone's wake floods the island that's left.
import math { tau }
import random { Rng }
import ./game { Game }
import ./geometry { Point, distance, rink_length, rink_width }
import ./tape { Mark }
import ./waterline { Level, Sample, highest_safe_level, is_safe_level, max_level }

// The whole rink is under water this many ticks after the final throw.
pub const flood_ticks = 420

const first_drip_tick = 400

// In units per tick. It's slower than the stone, which is what makes the wake a V.
pub const wake_speed = 0.22

type Delay = Int where 0 <= it <= flood_ticks

// A place goes under when the water rises above it, or `wake_delay` ticks after the final throw.
pub type Spot { pub readonly height: Level, wake_delay: Delay }

// The phases give each rink its own bays and headlands. The ice is thicker around the hills, which
// are a sample of the giveaways, so that the water can show more of everything else. They're too
// broad for the shore to trace a line. The track is the final stone's.
type Terrain { phases: List<F64>, hills: List<Point>, track: List<Point> }

const hill_height = 230.0
const hill_radius = 16.0

// One step that left wax, with the spot where it ended.
data Trace { mark: Mark, spot: Spot }

fn Trace.sample(self) -> Sample {
  Sample { height: @spot.height, is_giveaway: @mark.ink is :giveaway }
}

pub type Thaw {
  terrain: Terrain,
  traces: List<Trace>,
  // The highest level that keeps the secret in steps. The water reaches it at the final throw.
  step_limit: Level,
  pub readonly final_throw_tick: Size,
}
  claim is_safe_level(@traces.map(trace => trace.sample()), @step_limit)

pub fn Thaw.new(game: Game, edit rng: Rng) -> Thaw {
  claim identical(result.traces.map(trace => trace.mark), game.tape.wax)
  claim result.final_throw_tick == game.final_throw_tick

  last_run = game.tape.snapshots[game.final_throw_tick..]
  terrain = Terrain {
    phases: List.filled_by(4, _ => rng.float() * tau),
    hills: game.tape.wax.filter(mark => mark.ink is :giveaway).chunks(11).map(marks => marks[0].to),
    track: last_run.filter_map(sheet => sheet.stones[game.final_stone]?.at),
  }

  traces = game.tape.wax.map(mark => Trace { mark, spot: terrain.spot(mark.to) })
  high_water = highest_safe_level(traces.map(trace => trace.sample()), :steps)
  Thaw { terrain, traces, step_limit: high_water, final_throw_tick: game.final_throw_tick }
}

fn Terrain.spot(self, at: Point) -> Spot {
  // The ends of the rink melt faster than its sides, and its corners fastest.
  from_end = 0.55 * min(at.x, rink_length - at.x) + 1.0
  from_side = min(at.y, rink_width - at.y) + 1.0
  inland = from_end * from_side / from_end.hypot(from_side)
  bays = (at.x / 6.5 + @phases[0] + 1.5 * (at.y / 13.0 + @phases[1]).sin()).sin()
    + 0.7 * (at.y / 5.5 + @phases[2] + 1.5 * (at.x / 19.0 + @phases[3]).sin()).sin()

  var hill = 0.0
  for top in @hills {
    hill = max(hill, 1.0 - (top - at).length_squared() / hill_radius.powi(2))
  }

  var delay = F64.infinity()
  for tick in 0..@track.size by 6 {
    delay = min(delay, F64(tick) + distance(@track[tick], at) / wake_speed)
  }

  Spot {
    height: (12.0 * inland * (0.5 * bays).exp() + hill_height * hill).to_int_clamped(0, max_level),
    wake_delay: delay.to_int_clamped(0, flood_ticks),
  }
}

pub fn Thaw.spot(self, at: Point) -> Spot { @terrain.spot(at) }

fn Thaw.level(self, tick: Size) -> Level {
  claim result <= @step_limit

  if tick <= first_drip_tick { return 0 }
  if tick >= @final_throw_tick { return @step_limit }
  @step_limit * (tick - first_drip_tick) / (@final_throw_tick - first_drip_tick)
}

// A stage may hold the water at a lower limit. Only the final stone's wake reaches what's above it.
pub fn Thaw.is_wet(self, spot: Spot, tick: Size, dot_limit: Level = max_level) -> Bool {
  spot.height < min(@level(tick), dot_limit) or tick >= @final_throw_tick + spot.wake_delay
}

// The wax that has been laid by this tick, and is under water.
pub fn Thaw.visible_wax(self, tick: Size) -> List<Mark> {
  claim every mark in result {
    any trace in @traces { identical(trace.mark, mark) }
  }

  claim if tick < @final_throw_tick {
    3 * result.size <= @traces.size
      and 20 * result.count(mark => mark.ink is :giveaway)
        <= @traces.count(trace => trace.mark.ink is :giveaway)
  }

  claim if tick >= @final_throw_tick + flood_ticks {
    result.size == @traces.count(trace => trace.mark.tick <= tick)
  }

  var visible = List<Mark>()
  for done, trace in @traces {
    invariant if tick < @final_throw_tick {
      visible.size <= @traces[..done].count(seen => seen.spot.height < @step_limit)
        and visible.count(mark => mark.ink is :giveaway) <= @traces[..done].count(
          seen => seen.spot.height < @step_limit and seen.mark.ink is :giveaway
        )
    }

    if trace.mark.tick <= tick and @is_wet(trace.spot, tick) { visible.push(trace.mark) }
  }

  visible
}
