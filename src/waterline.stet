// How high the water may rise before the final stone, and still keep the secret. The thaw finds one
// limit by counting the stones' steps, and the puddles find another by counting a stage's dots.

// No place on the rink is higher than this.
pub const max_level = 1000

// The height of the water, or how far it has to rise to cover a place.
pub type Level = Int where 0 <= it <= max_level

// One step or one dot of wax, which shows when the water is above it.
pub data Sample { height: Level, is_giveaway: Bool }

// Water at this level shows at most a third of the wax, and at most a twentieth of the giveaways.
pub spec fn is_safe_level(wax: [Sample], level: Int) -> Bool {
  3 * wax.count(sample => sample.height < level) <= wax.size
    and 20 * wax.count(sample => sample.height < level and sample.is_giveaway)
      <= wax.count(sample => sample.is_giveaway)
}

// What the samples are, and the share of them that may show. Dots stop a little short of a third,
// since the ducks and the final stone hide a few at the end.
pub table Measure | shown: Size | out_of: Size {
  steps           | 1           | 3
  dots            | 32          | 100
}

// One in this many of the giveaways may show, by either measure.
const giveaways_per_shown = 20

pub fn highest_safe_level(wax: [Sample], measure: Measure) -> Level {
  claim is_safe_level(wax, result)

  most_shown = wax.size * measure.shown / measure.out_of
  giveaways = wax.filter(sample => sample.is_giveaway)
  most_given_away = giveaways.size / giveaways_per_shown
  for level in reverse 1..max_level {
    shown = wax.count(sample => sample.height < level)
    given_away = giveaways.count(sample => sample.height < level)
    if shown <= most_shown and given_away <= most_given_away { return level }
  }

  0
}
