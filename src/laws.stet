// The laws of the game, which the sheet is proved to keep. They spell out their own arithmetic, so
// that a slip in the code that moves a stone can't change them too.
import ./geometry { Heading, Point, direction, distance, full_turn, point }
import ./geometry { rink_length, rink_width }
import ./sheet { Broom, Brushing, Orders, Snapshot, StoneId, Stones }
import ./sheet { broom_count, broom_reach, hack, stone_count }
import ./stone { Stone, Sweep, max_sweep, radius }

// In each tick a stone glides, and then it bounces off whatever it has run into.
pub spec fn is_lawful(before: Snapshot, after: Snapshot, id: StoneId) -> Bool {
  glides(id, before.stones[id], after.arrivals[id], after.orders)
    and is_knock_real(after.arrivals, after.knocks, id)
    and bounces(after.arrivals, id, after.knocks[id], after.stones[id])
}

// A stone enters play only at the hack when it's thrown, and leaves only when it's collected at
// rest. In between, it slides one step along the course that its curl and a broom give it.
pub spec fn glides(id: StoneId, before: Stone?, after: Stone?, orders: Orders) -> Bool {
  was = before else return if after is some(thrown) { is_thrown(id, thrown, orders) } else { true }
  now = after else return was.speed == 0 and orders.collects
  if was.speed == 0 { return identical(now, was) }

  slides(was, now, 0) or any broom in orders.brooms {
    broom.brushing is some(brushing)
      and brushing.stone == id
      and distance(broom.at, was.at) <= broom_reach
      and slides(was, now, brushing.sweep)
  }
}

spec fn is_thrown(id: StoneId, stone: Stone, orders: Orders) -> Bool {
  orders.throw is some(throw)
    and throw.stone == id
    and identical(stone.at, hack)
    and stone.heading == throw.heading
    and stone.speed == throw.speed
    and stone.spin == throw.spin
}

spec fn slides(was: Stone, now: Stone, sweep: Int) -> Bool {
  course = (was.heading + was.spin.curl + sweep).floor_mod(full_turn)
  -max_sweep <= sweep <= max_sweep
    and identical(now.at, was.at + velocity(course, was.speed))
    and now.heading == course
    and now.speed < was.speed
    and now.spin == was.spin
}

pub spec fn is_swept(id: StoneId, at: Point, brooms: [Broom; broom_count], sweep: Sweep) -> Bool {
  any broom in brooms {
    broom.brushing == Brushing { stone: id, sweep } and distance(broom.at, at) <= broom_reach
  }
}

// A knock takes two stones that have run into each other, and both of them feel it. Two that meet
// can't be spared one, unless a third is in the pile-up.
spec fn is_knock_real(stones: Stones, knocks: [StoneId?; stone_count], id: StoneId) -> Bool {
  if knocks[id] is some(other) { return knocks[other] == id and runs_into(stones, id, other) }
  every other in 0..stone_count {
    not (runs_only_into(stones, id, other) and runs_only_into(stones, other, id))
  }
}

spec fn runs_only_into(stones: Stones, id: StoneId, other: StoneId) -> Bool {
  every each in 0..stone_count { runs_into(stones, id, each) == (each == other) }
}

// Touching isn't enough: the gap between the two has to be closing.
pub spec fn runs_into(stones: Stones, id: StoneId, other_id: StoneId) -> Bool {
  other_id != id
    and stones[id] is some(stone)
    and stones[other_id] is some(other)
    and distance(stone.at, other.at) <= 2.0 * radius
    and (motion(stone) - motion(other)).dot(line_between(stone, other)) > 0.01
}

// A knock trades two stones' speeds along the line between them, and the boards mirror a stone
// that's heading into them. Any other stone is left exactly as it arrived.
pub spec fn bounces(stones: Stones, id: StoneId, knock: StoneId?, after: Stone?) -> Bool {
  was = stones[id] else return after is none
  now = after else return false
  own = motion(was)
  if knock is some(other_id) and stones[other_id] is some(other) {
    line = line_between(was, other)
    return is_sent_off(was, now, own + line * (motion(other) - own).dot(line))
  }

  hits_end = (was.at.x <= 0.0 and own.x < 0.0) or (was.at.x >= rink_length and own.x > 0.0)
  hits_side = (was.at.y <= 0.0 and own.y < 0.0) or (was.at.y >= rink_width and own.y > 0.0)
  if was.speed == 0 or not (hits_end or hits_side) { return identical(now, was) }

  mirrored = point(if hits_end { -own.x } else { own.x }, if hits_side { -own.y } else { own.y })
  is_sent_off(was, now, mirrored)
}

spec fn is_sent_off(was: Stone, now: Stone, new_motion: Point) -> Bool {
  angle = (new_motion.y.atan2(new_motion.x).to_degrees() * 100.0).round().to_int() else return false
  identical(now.at, was.at)
    and now.spin == was.spin
    and now.heading == angle.floor_mod(full_turn)
    and (new_motion.length() * 1000.0).round().to_int(0, 1 << 40) == now.speed
}

spec fn line_between(stone: Stone, other: Stone) -> Point {
  (other.at - stone.at).normalize_or_zero()
}

spec fn motion(stone: Stone) -> Point { velocity(stone.heading, stone.speed) }

spec fn velocity(heading: Heading, speed: Size) -> Point {
  direction(heading) * (F64(speed) / 1000.0)
}
