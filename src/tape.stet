// The recording of a match. The show and the replay both play it, and it's the only source of wax.
import ./geometry { Point }
import ./laws { is_lawful }
import ./sheet { Ink, Orders, Snapshot, StoneId, goes_as_asked, stone_count }

// The wax that one stone left in one tick.
pub data Mark { tick: Size, stone: StoneId, from: Point, to: Point, ink: Ink }

pub type Tape { pub readonly snapshots: List<Snapshot>, pub readonly wax: List<Mark> }
  claim @snapshots.size > 0
  claim every tick in 1..@snapshots.size {
    every id in 0..stone_count { is_lawful(@snapshots[tick - 1], @snapshots[tick], id) }
  }
  claim every mark in @wax { was_traveled(@snapshots, mark) }

spec fn was_traveled(snapshots: [Snapshot], mark: Mark) -> Bool {
  1 <= mark.tick < snapshots.size and is_step(snapshots[mark.tick - 1], snapshots[mark.tick], mark)
}

spec fn is_step(before: Snapshot, after: Snapshot, mark: Mark) -> Bool {
  before.stones[mark.stone] is some(was)
    and after.stones[mark.stone] is some(now)
    and identical(mark.from, was.at)
    and identical(mark.to, now.at)
}

// Starts with clean ice, and every stone on the bench.
pub fn Tape.new(orders: Orders) -> Tape { Tape { snapshots: [Snapshot { orders }], wax: [] } }

pub fn Tape.last_tick(self) -> Size { @snapshots.size - 1 }

pub fn Tape.now(self) -> Snapshot { @snapshots[@last_tick()] }

pub fn Tape.record(edit self, orders: Orders) {
  claim every id in 0..stone_count {
    goes_as_asked(id, (old self).now().stones[id], @now().stones[id], orders)
  }

  claim @snapshots.size == (old @snapshots).size + 1 and identical(@now().orders, orders)
  claim (old @snapshots).is_prefix_of(@snapshots)
  claim (old @wax).is_prefix_of(@wax)
  claim every mark in @wax[(old @wax).size..] {
    orders.crayons[mark.stone] == mark.ink and is_step((old self).now(), @now(), mark)
  }

  claim every id in 0..stone_count {
    if orders.crayons[id] is not none
        and (old self).now().stones[id] is some(was)
        and was.is_moving() {
      any mark in @wax[(old @wax).size..] { mark.stone == id }
    }
  }

  before = @now()
  after = before.next(orders)
  marks = marks_between(before, after, @snapshots.size)
  @snapshots.push(after)
  @wax.append(marks)
}

spec fn presses(before: Snapshot, after: Snapshot, id: StoneId) -> Bool {
  after.orders.crayons[id] is not none
    and before.stones[id] is some(was)
    and was.is_moving()
    and after.stones[id] is not none
}

fn marks_between(before: Snapshot, after: Snapshot, tick: Size) -> List<Mark> {
  claim every mark in result {
    mark.tick == tick
      and after.orders.crayons[mark.stone] == mark.ink
      and is_step(before, after, mark)
  }

  claim every id in 0..stone_count {
    if presses(before, after, id) {
      any mark in result { mark.stone == id }
    }
  }

  var marks = List<Mark>()
  for stone in 0..stone_count {
    ink = after.orders.crayons[stone] else continue
    was = before.stones[stone] else continue
    now = after.stones[stone] else continue
    if was.is_moving() {
      marks.push(Mark { tick, stone, from: was.at, to: now.at, ink })
    }
  }

  marks
}
