// The sheet of ice, one tick at a time. Orders are the only way to affect it, and they can't move a
// stone that's in play except through a broom.
import ./geometry { Heading, Point, distance, point }
import ./laws { bounces, glides, is_lawful, is_swept, runs_into }
import ./stone { Spin, Stone, Sweep, are_touching }

pub const stone_count = 8
pub const broom_count = 4
pub const broom_reach = 15.0

pub const hack = point(2.0, 50.0)
pub const button = point(196.0, 50.0)
pub const house_radius = 22.0

pub type StoneId = Int where 0 <= it < stone_count

// A giveaway is a line that would tell a spectator what the picture is.
pub type Ink = outline | giveaway

pub data Throw { stone: StoneId, heading: Heading, speed: Size, spin: Spin }
pub data Brushing { stone: StoneId, sweep: Sweep }
pub data Broom { at: Point, brushing: Brushing? = none }

pub data Orders {
  brooms: [Broom; broom_count],
  // The stones that press their crayons to the ice in this tick.
  crayons: [Ink?; stone_count] = [none; stone_count],
  throw: Throw? = none,
  // Takes the resting stones off the ice.
  collects: Bool = false,
}

// A stone is none while it's on the bench.
pub type Stones = [Stone?; stone_count]

// A broom that's in reach gives the stone this sweep, and no broom gives it another.
pub spec fn delivers(brooms: [Broom; broom_count], id: StoneId, at: Point, sweep: Sweep) -> Bool {
  is_swept(id, at, brooms, sweep) and every broom in brooms {
    if broom.brushing is some(brushing) and brushing.stone == id { brushing.sweep == sweep }
  }
}

// A stone that gets the sweep that it asked for ends up where it expected to.
pub spec fn goes_as_asked(id: StoneId, before: Stone?, after: Stone?, orders: Orders) -> Bool {
  was = before else return true
  every sweep: Sweep {
    if was.is_moving() and delivers(orders.brooms, id, was.at, sweep) {
      after is some(now) and identical(now.at, was.glided(sweep).at)
    }
  }
}

// The sweep that a stone gets, from the first broom that's brushing for it and can reach it.
fn sweep_for(id: StoneId, at: Point, brooms: [Broom; broom_count]) -> Sweep? {
  claim every sweep: Sweep {
    if delivers(brooms, id, at, sweep) { result == sweep }
  }

  claim if result is some(sweep) { is_swept(id, at, brooms, sweep) }

  for broom in brooms {
    if broom.brushing is some(brushing) and brushing.stone == id {
      if distance(broom.at, at) <= broom_reach { return brushing.sweep }
    }
  }

  none
}

// Where a stone gets to in this tick, before any collision.
fn moved(id: StoneId, before: Stone?, orders: Orders) -> Stone? {
  claim glides(id, before, result, orders)
  claim goes_as_asked(id, before, result, orders)

  stone = before else {
    throw = try orders.throw
    if throw.stone != id { return none }
    return Stone { at: hack, heading: throw.heading, speed: throw.speed, spin: throw.spin }
  }

  if orders.collects and not stone.is_moving() { return none }
  stone.glided(sweep_for(id, stone.at, orders.brooms))
}

// The first stone that this one is running into, or that's running into it.
fn first_contact(stones: Stones, id: StoneId) -> StoneId? {
  claim if result is some(other) { runs_into(stones, id, other) }
  claim if result is none {
    every other in 0..stone_count { not runs_into(stones, id, other) }
  }

  stone = try stones[id]
  for other_id in 0..stone_count {
    other = stones[other_id] else continue
    if other_id != id and are_touching(stone.at, other.at) and stone.is_closing_on(other) {
      return other_id
    }
  }

  none
}

// Stones collide in pairs. In a pile-up, the others get their turn in the next tick.
fn partner(stones: Stones, id: StoneId) -> StoneId? {
  other = try first_contact(stones, id)
  if first_contact(stones, other) == id { other } else { none }
}

fn bounced(stones: Stones, id: StoneId, knock: StoneId?) -> Stone? {
  claim bounces(stones, id, knock, result)

  stone = try stones[id]
  if knock is some(other_id) and stones[other_id] is some(other) { return stone.knocked_by(other) }
  if stone.is_hitting_boards() { stone.rebounded() } else { stone }
}

pub data Snapshot {
  stones: Stones = [none; stone_count],
  // What each stone collided with in the tick that led here.
  knocks: [StoneId?; stone_count] = [none; stone_count],
  // The stones as they were just before those collisions.
  arrivals: ProofOnly<Stones> = proof_only([none; stone_count]),
  orders: Orders,
}

pub fn Snapshot.next(self, orders: Orders) -> Snapshot {
  require orders.throw is none or @is_hack_clear()
  claim every id in 0..stone_count { is_lawful(self, result, id) }
  claim every id in 0..stone_count { goes_as_asked(id, @stones[id], result.stones[id], orders) }
  claim identical(result.orders, orders)

  var glided: Stones = [none; stone_count]
  for id in 0..stone_count {
    invariant every done in 0..id { glides(done, @stones[done], glided[done], orders) }

    glided[id] = moved(id, @stones[id], orders)
  }

  var next = Snapshot { arrivals: proof_only(glided), orders }
  for id in 0..stone_count {
    invariant every done in 0..id { next.knocks[done] == partner(glided, done) }
    invariant every done in 0..id { bounces(glided, done, next.knocks[done], next.stones[done]) }

    next.knocks[id] = partner(glided, id)
    next.stones[id] = bounced(glided, id, next.knocks[id])
  }

  next
}

pub fn Snapshot.is_still(self) -> Bool { @stones.all(stone => not (stone?.is_moving() else false)) }

// Whether there's room to put a stone down for a throw.
pub fn Snapshot.is_hack_clear(self) -> Bool {
  not @stones.any(stone => stone is some(out) and are_touching(out.at, hack))
}

// The nearest other stone, if it's close enough to exchange a glance with.
pub fn Snapshot.neighbor(self, id: StoneId) -> StoneId? {
  stone = try @stones[id]
  var nearest: StoneId? = none, gap = 30.0
  for other_id, other in @stones {
    if other_id != id and other is some(out) and distance(stone.at, out.at) < gap {
      nearest = other_id
      gap = distance(stone.at, out.at)
    }
  }

  nearest
}
