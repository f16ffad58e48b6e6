// The sweepers, who run after whichever stones are moving.
import ./geometry { Point, direction, distance, point, rink_length, rink_width }
import ./sheet {
  Broom, Brushing, StoneId, Stones, broom_count, broom_reach, delivers, hack, stone_count,
}
import ./stone { Stone, Sweep }

// In units per tick.
pub const running_speed = 1.9

const elbow_room = 12.0

// `side` is 1 on the stone's right, and -1 on its left.
data Sweeper { at: Point, stone: StoneId? = none, side: F64 = 1.0 }

pub type Crew { sweepers: List<Sweeper> }

pub fn Crew.new() -> Crew {
  Crew { sweepers: List.filled_by(broom_count, index => Sweeper { at: waiting_place(index) }) }
}

fn waiting_place(index: Int) -> Point {
  hack + point(6.0 + 18.0 * F64(index / 2), if index % 2 == 0 { -20.0 } else { 20.0 })
}

pub fn Crew.is_ready_for_a_throw(self) -> Bool {
  @sweepers.any(sweeper => sweeper.stone is none and distance(sweeper.at, hack) < 40.0)
}

// Gives each moving stone the nearest sweeper who's free, and has everyone take a step.
pub fn Crew.chase(edit self, stones: Stones) {
  for edit sweeper in @sweepers {
    if sweeper.stone is some(id) and not (stones[id]?.is_moving() else false) {
      sweeper.stone = none
    }
  }

  for id in 0..stone_count {
    stone = stones[id] else continue
    if not stone.is_moving() or @sweepers.any(sweeper => sweeper.stone == id) { continue }
    nearest =
      @sweepers.find_min_by(sweeper => (sweeper.stone is not none, distance(sweeper.at, stone.at)))
    if nearest is some(index) and @sweepers[index].stone is none { @sweepers[index].stone = id }
  }

  for index, edit sweeper in @sweepers {
    goal = if sweeper.stone is some(id) and stones[id] is some(stone) {
      beside(stone, sweeper.side)
    } else {
      waiting_place(index)
    }

    gap = goal - sweeper.at
    sweeper.at += gap.normalize_or_zero() * min(gap.length(), running_speed)
  }
}

fn beside(stone: Stone, side: F64) -> Point {
  ahead = direction(stone.heading)
  spot = stone.at + point(-ahead.y, ahead.x) * (side * elbow_room)
  spot.max(point(0.0, 0.0)).min(point(rink_length, rink_width))
}

pub fn Crew.can_reach(self, id: StoneId, at: Point) -> Bool {
  @sweepers.any(sweeper => sweeper.stone == id and distance(sweeper.at, at) <= broom_reach)
}

// Does the sweeping that each stone wants. A sweeper keeps to the outside of a turn, which is why
// the stones seem to be swerving away.
pub fn Crew.brush(edit self, sweeps: [Sweep?; stone_count]) -> [Broom; broom_count] {
  claim every id in 0..stone_count {
    every at: Point {
      if sweeps[id] is some(sweep) and (old self).can_reach(id, at) {
        delivers(result, id, at, sweep)
      }
    }
  }

  var brooms = [Broom { at: hack }; broom_count]
  for index, edit sweeper in @sweepers {
    brooms[index].at = sweeper.at
    id = sweeper.stone else continue
    sweep = sweeps[id] else continue
    brooms[index].brushing = Brushing { stone: id, sweep }
    if sweep.abs() > 300 { sweeper.side = -F64(sweep.sign()) }
  }

  brooms
}

test "one sweeper runs to a moving stone, and takes the outside of its turn" {
  var crew = Crew(), stones: Stones = [none; stone_count]
  var sweeps: [Sweep?; stone_count] = [none; stone_count]
  at = point(100.0, 50.0)
  stones[5] = Stone { at, heading: 0, speed: 500, spin: :clockwise }
  sweeps[5] = 900
  crew.chase(stones)
  expect not crew.can_reach(5, at)

  for _ in 0..60 {
    _ = crew.brush(sweeps)
    crew.chase(stones)
  }

  expect crew.can_reach(5, at)
  expect crew.brush(sweeps).filter(broom => broom.brushing is not none).map(broom => broom.at.y)
    == [38.0]
}
