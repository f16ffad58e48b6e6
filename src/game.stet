// Plays a whole match: as many ends as the picture takes, and then one last stone.
import random { Rng }
import ./cast { Team, player }
import ./conspiracy { Conspiracy, is_on_line }
import ./crew { Crew }
import ./effort { Effort }
import ./geometry { Point, distance, full_turn, heading_of, point }
import ./likeness { has_no_gaps, has_no_strays, is_in, is_waxed }
import ./route { Move, covers }
import ./picture { Picture }
import ./sheet {
  Ink, Orders, Snapshot, StoneId, Stones, Throw, button, hack, house_radius, stone_count,
}
import ./stone { Spin, Stone, Sweep }
import ./tape { Tape }

// These are in ticks.
const opening_pause = 330
const pause_between_ends = 200
const throw_gap = 75

// `first_tick` has the first throw, and every stone is at rest by `last_tick`.
pub data End { first_tick: Size, last_tick: Size, scorer: Team? }

pub data Game { tape: Tape, ends: List<End>, final_stone: StoneId, final_throw_tick: Size }

type Rink { tape: Tape, crew: Crew, conspiracy: Conspiracy }
  claim has_no_strays(@tape.wax, @conspiracy.picture)
  claim every ink: Ink, at: Point {
    if is_in(@conspiracy.picture, ink, at) {
      @conspiracy.owes(ink, at) or is_waxed(@tape.wax, ink, at)
    }
  }

// The secret is kept until this tick, so it has to be the last throw's, with all of the wax laid.
spec fn is_final_throw(tape: Tape, tick: Size) -> Bool {
  tick < tape.snapshots.size
    and tape.snapshots[tick].orders.throw is not none
    and (every later in tick + 1..tape.snapshots.size {
      tape.snapshots[later].orders.throw is none
    })
    and (every mark in tape.wax { mark.tick < tick })
}

// Returns none if the stones run out of ends before they've finished the picture.
pub fn play(take picture: Picture, effort: Effort, edit rng: Rng) -> Game? {
  claim if result is some(game) { has_no_strays(game.tape.wax, old picture) }
  claim if result is some(game) { has_no_gaps(game.tape.wax, old picture) }
  claim if result is some(game) { is_final_throw(game.tape, game.final_throw_tick) }
  claim if result is some(game) { game.ends.size <= effort.most_ends }

  var crew = Crew()
  tape = Tape(Orders { brooms: crew.brush([none; stone_count]) })
  conspiracy = Conspiracy(picture, effort.most_routes, random.new(rng.next()))
  var rink = Rink { tape, crew, conspiracy }
  rink.pause(opening_pause)

  var ends = List<End>()
  while not rink.conspiracy.is_finished() {
    if ends.size == effort.most_ends { return none }
    ends.push(rink.play_end(effort.least_speed, edit rng))
    rink.pause(pause_between_ends)
  }

  final_stone = rng.below(stone_count)
  final_throw_tick = rink.tape.last_tick() + 1
  rink.play_final_stone(final_stone, any_spin(edit rng))
  Game { tape: rink.tape, ends, final_stone, final_throw_tick }
}

// After the final stone has stopped, the sheet stays as it is.
pub fn Game.sheet_at(self, tick: Size) -> Snapshot { @tape.snapshots[min(tick, @tape.last_tick())] }

// The sweepers change their shoes once the first end is over.
pub fn Game.boots_tick(self) -> Size { @ends[0].last_tick }

fn any_spin(edit rng: Rng) -> Spin { Spin.all[rng.below(2)] }

fn Rink.tick(edit self, throw: Throw? = none, collects: Bool = false) {
  sheet = @tape.now()
  @crew.chase(sheet.stones)

  var sweeps: [Sweep?; stone_count] = [none; stone_count]
  var crayons: [Ink?; stone_count] = [none; stone_count]
  for id in 0..stone_count {
    invariant identical(@conspiracy.picture, old @conspiracy.picture)
    invariant every done in 0..stone_count {
      is_on_line(
        Move { sweep: sweeps[done], crayon: crayons[done] },
        sheet.stones[done],
        @conspiracy.picture,
      )
    }

    // A stone that draws has a sweeper in reach, so the sheet will move it just as it planned.
    invariant every done in 0..stone_count {
      if crayons[done] is not none {
        sheet.stones[done] is some(stone) and stone.is_moving() and @crew.can_reach(done, stone.at)
      }
    }

    invariant every ink: Ink, at: Point {
      if (old @conspiracy).owes(ink, at) {
        @conspiracy.owes(ink, at) or any done in 0..id {
          covers(Move { sweep: sweeps[done], crayon: crayons[done] }, sheet.stones[done], ink, at)
        }
      }
    }

    move = @conspiracy.next_move(id, sheet, @crew)
    sweeps[id] = move.sweep
    crayons[id] = move.crayon
  }

  if throw is some(thrown) { @conspiracy.note_throw(thrown.stone) }
  @tape.record(Orders { brooms: @crew.brush(sweeps), crayons, throw, collects })
}

// The stones stay out for most of the pause, while the umpire looks them over.
fn Rink.pause(edit self, ticks: Size) {
  for left in reverse 0..ticks { @tick(collects: left < 30) }
}

fn Rink.play_end(edit self, least_speed: Size, edit rng: Rng) -> End {
  first_tick = @tape.last_tick() + 1
  lead = rng.below(stone_count)
  var thrown = 0, next_throw = 0
  loop {
    // A stone that stops on the hack cuts the end short, unless another knocks it away.
    wants_throw =
      thrown < stone_count and @conspiracy.has_strokes_to_give() and @tape.now().is_hack_clear()
    if wants_throw and @tape.last_tick() >= next_throw and @crew.is_ready_for_a_throw() {
      id = (lead + thrown) % stone_count
      heading = rng.between(-1500, 1500).floor_mod(full_turn)
      speed = max(player(id).speed, least_speed)
      @tick(Throw { stone: id, heading, speed, spin: any_spin(edit rng) })
      thrown += 1
      next_throw = @tape.last_tick() + throw_gap
    } else if wants_throw or not @tape.now().is_still() {
      @tick()
    } else {
      // One more tick lets a stone that has just stopped hand back its stroke.
      @tick()
      return End { first_tick, last_tick: @tape.last_tick(), scorer: scorer(@tape.now().stones) }
    }
  }
}

// The team with the stone that's nearest the button, if that's in the house.
fn scorer(stones: Stones) -> Team? {
  gaps = stones.map(stone => stone.map(out => distance(out.at, button)) else F64.infinity())
  nearest = try gaps.find_min_by(gap => gap)
  if gaps[nearest] <= house_radius { player(nearest).team } else { none }
}

// Nobody sweeps this one. The crew only watches.
fn Rink.play_final_stone(edit self, id: StoneId, spin: Spin) {
  claim is_final_throw(@tape, (old @tape).snapshots.size)

  brooms = @crew.brush([none; stone_count])
  @tape.record(Orders { brooms, throw: perfect_throw(id, spin) })
  while not @tape.now().is_still() { @tape.record(Orders { brooms }) }
}

// Finds the speed that goes as far as the button, and then aims off by as much as the stone curls.
fn perfect_throw(id: StoneId, spin: Spin) -> Throw {
  var speed = 900
  while free_run(speed, spin).length() < distance(hack, button) { speed += 1 }
  heading = (heading_of(button - hack) - heading_of(free_run(speed, spin))).floor_mod(full_turn)
  Throw { stone: id, heading, speed, spin }
}

fn free_run(speed: Size, spin: Spin) -> Point {
  var stone = Stone { at: point(0.0, 0.0), heading: 0, speed, spin }
  while stone.is_moving() { stone = stone.glided(none) }
  stone.at
}
