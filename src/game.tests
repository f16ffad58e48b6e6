import ./crew { running_speed }
import ./effort { full_effort }
import ./fixtures { expect_faithful, portrait_game }
import ./picture { hand_drawn }
import ./portrait { Animal }

test "the stones draw the whole picture, and nothing else" (animal: Animal, seed: u32) {
  (picture, played) = portrait_game(animal, seed)
  expect_faithful(picture, played)
}

fn recording(played: Game) -> List<(Stones, [StoneId?; stone_count], Orders)> {
  played.tape.snapshots.map(sheet => (sheet.stones, sheet.knocks, sheet.orders))
}

test "a seed gives the same match every time, and another seed gives another" {
  (_, first) = portrait_game(:walrus, 5)
  expect recording(portrait_game(:walrus, 5).1) == recording(first)
  expect portrait_game(:walrus, 6).1.tape.wax != first.tape.wax
}

test "stones knock each other, and one that was knocked goes on to draw" {
  (_, played) = portrait_game(:walrus, each(0..5))
  snapshots = played.tape.snapshots
  expect snapshots.count(sheet => sheet.knocks.any(knock => knock is not none)) >= 10

  var was_woken = [false; stone_count], has_drawn = false
  for tick in 1..snapshots.size {
    for id in 0..stone_count {
      was = snapshots[tick - 1].stones[id]
      if was is none { was_woken[id] = false }
      if was?.speed == 0 and snapshots[tick].knocks[id] is not none { was_woken[id] = true }
      if was_woken[id] and snapshots[tick].orders.crayons[id] is not none { has_drawn = true }
    }
  }

  expect has_drawn
}

test "nobody jumps: a sweeper runs, and a stone is slower than that" {
  snapshots = portrait_game(:walrus, each(0..3)).1.tape.snapshots
  for tick in 1..snapshots.size {
    (before, after) = (snapshots[tick - 1], snapshots[tick])
    for index, broom in after.orders.brooms {
      expect distance(broom.at, before.orders.brooms[index].at) <= running_speed + 0.001
    }

    for id, stone in after.stones {
      if stone is some(now) and before.stones[id] is some(was) {
        expect distance(now.at, was.at) < running_speed
      }
    }
  }
}

test "the final stone curls onto the button, alone and unswept" {
  (_, played) = portrait_game(:walrus, each(0..4))
  stones = played.tape.now().stones.filter_map(stone => stone)
  expect stones.size == 1 and distance(stones[0].at, button) < 0.5
  for sheet in played.tape.snapshots[played.final_throw_tick..] {
    expect sheet.orders.brooms.all(broom => broom.brushing is none)
  }
}

test "every end is over and cleared away before the final stone" (animal: Animal, seed: u32) {
  (_, played) = portrait_game(animal, seed)
  expect played.ends.all(end => end.last_tick < played.final_throw_tick)
  expect played.sheet_at(played.final_throw_tick - 1).stones.all(stone => stone is none)
}

test "the stone that's nearest the button scores, if it's in the house" {
  var stones: Stones = [none; stone_count]
  expect scorer(stones) is none
  stones[0] = Stone { at: button + point(23.0, 0.0), heading: 0, speed: 0, spin: :clockwise }
  expect scorer(stones) is none
  stones[1] = Stone { at: button + point(0.0, 21.0), heading: 0, speed: 0, spin: :clockwise }
  expect scorer(stones) == :yellow
}

test "a match may take all of the ends that it's allowed, and no more" {
  needed = portrait_game(:walrus, 1).1.ends.size
  allowed = each(needed - 1, needed)
  var rng = random.new(1)
  effort = Effort { ..full_effort, most_ends: allowed }
  played = play(hand_drawn(Animal.walrus.portrait(), edit rng), effort, edit rng)
  expect played?.ends.size == if allowed == needed { some(needed) } else { none }
}
