import ./fixtures { portrait_game }
import ./geometry { point }
import ./portrait { Animal }

fn thawing(animal: Animal, seed: Int) -> (Game, Thaw) {
  (_, game) = portrait_game(animal, seed)
  var rng = random.new(seed)
  (game, Thaw(game, edit rng))
}

test "some lines show before the final stone, but not many, and then all do" {
  (game, thaw) = thawing(each(Animal.all), each(0..3))
  wax = game.tape.wax
  expect thaw.visible_wax(first_drip_tick).is_empty()

  teaser = thaw.visible_wax(game.final_throw_tick - 1)
  expect wax.size / 5 <= teaser.size <= wax.size / 3
  expect 20 * teaser.count(mark => mark.ink is :giveaway)
    <= wax.count(mark => mark.ink is :giveaway)
  expect thaw.visible_wax(game.final_throw_tick + flood_ticks) == wax
}

test "the water comes from the edges, never goes back, and takes the middle last" {
  (game, thaw) = thawing(:walrus, each(0..3))
  corner = thaw.spot(point(2.0, 2.0))
  middle = thaw.spot(point(110.0, 50.0))
  expect not thaw.is_wet(corner, 0)
  expect thaw.is_wet(corner, game.final_throw_tick / 2)
  expect not thaw.is_wet(middle, game.final_throw_tick)
  expect List.filled_by(game.final_throw_tick + flood_ticks, tick => thaw.level(tick)).is_sorted()
}
