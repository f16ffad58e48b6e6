// What the stones are really up to. They share one list of strokes, and each takes whichever it can
// reach. Nothing is planned around collisions: a stone that's knocked off its line puts the rest
// back on the list, and the stone that it hit gets the speed to draw something else.
import random { Rng }
import ./cast { player }
import ./crew { Crew }
import ./geometry { Point, distance, distance_to_boards, is_on_rink, point }
import ./likeness { has_point, is_beside, is_in, is_part_of }
import ./picture { Picture, Stroke, length }
import ./route { Move, Route, covers, sweep_toward }
import ./sheet { Ink, Snapshot, StoneId, button, house_radius, stone_count }
import ./stone { Stone, radius }

type Errand =
  // The stone is left to its curl for so many ticks, and then it looks for something to do.
  | coasting(Size)
  | drawing(Route)
  // The stone is heading for a spot where it will clip a resting one.
  | charging(StoneId, Point)

pub type Conspiracy {
  pub readonly picture: ProofOnly<Picture>,
  undrawn: Picture,
  errands: List<Errand>,
  // How many routes a stone may weigh up each time that it looks for a stroke.
  most_routes: Size?,
  rng: Rng,
}
  claim every stroke in @undrawn { is_part_of(@picture, stroke.ink, stroke.path) }
  claim every errand in @errands { keeps_to(errand, @picture) }

spec fn keeps_to(errand: Errand, picture: [Stroke]) -> Bool {
  if errand is :drawing(route) { is_part_of(picture, route.ink, route.stroke()) } else { true }
}

// A point is owed while it's on the list, or ahead of a stone that's drawing.
pub spec fn Conspiracy.owes(self, ink: Ink, at: Point) -> Bool {
  is_in(@undrawn, ink, at) or any errand in @errands { includes(errand, ink, at) }
}

spec fn includes(errand: Errand, ink: Ink, at: Point) -> Bool {
  errand is :drawing(route) and route.owes(ink, at)
}

// A stone only presses its crayon for a swept step that starts and ends beside the picture.
pub spec fn is_on_line(move: Move, before: Stone?, picture: [Stroke]) -> Bool {
  ink = move.crayon else return true
  stone = before else return false
  move.sweep is not none
    and is_beside(picture, ink, stone.at)
    and is_beside(picture, ink, stone.glided(move.sweep).at)
}

// For this many ticks, a throw looks like an honest shot.
const innocent_ticks = 18
const thinking_ticks = 6
const tightest_turn = 4.8

// Strokes near the boards come first, so that they're laid before the water gets there, and the
// giveaways come last. These weigh that against the length of the trip.
const cost_of_depth = 1.2
const cost_of_giveaway = 45.0

// A stone only takes a stroke if it can finish it, or draw this much of it.
const worthwhile_length = 20.0

const nothing = Move { sweep: none, crayon: none }

pub fn Conspiracy.new(take picture: Picture, most_routes: Size?, take rng: Rng) -> Conspiracy {
  claim identical(result.picture, old picture)
  claim every ink: Ink, at: Point {
    if is_in(old picture, ink, at) { result.owes(ink, at) }
  }

  Conspiracy {
    picture: proof_only(picture),
    undrawn: picture,
    errands: List.filled(stone_count, Errand.coasting(0)),
    most_routes,
    rng,
  }
}

pub fn Conspiracy.has_strokes_to_give(self) -> Bool { not @undrawn.is_empty() }

pub fn Conspiracy.is_finished(self) -> Bool {
  claim if result {
    every ink: Ink, at: Point { not @owes(ink, at) }
  }

  @undrawn.is_empty() and @errands.all(errand => errand is not :drawing(_))
}

pub fn Conspiracy.note_throw(edit self, id: StoneId) {
  claim every ink: Ink, at: Point {
    if (old self).owes(ink, at) { @owes(ink, at) }
  }

  @give_up(id)
  @errands[id] = :coasting(innocent_ticks)
}

// What one stone wants from its sweeper and its crayon in the next tick.
pub fn Conspiracy.next_move(edit self, id: StoneId, sheet: Snapshot, crew: Crew) -> Move {
  claim identical(@picture, old @picture)
  claim is_on_line(result, sheet.stones[id], @picture)
  claim every ink: Ink, at: Point {
    if (old self).owes(ink, at) { @owes(ink, at) or covers(result, sheet.stones[id], ink, at) }
  }

  claim if result.crayon is not none {
    sheet.stones[id] is some(stone) and stone.is_moving() and crew.can_reach(id, stone.at)
  }

  stone = sheet.stones[id] else return nothing
  if not stone.is_moving() or sheet.knocks[id] is not none or not crew.can_reach(id, stone.at) {
    @give_up(id)
    return nothing
  }

  if @errands[id] is :coasting(0) { @errands[id] = @choose_errand(id, stone, sheet) }
  @pursue_errand(id, stone, sheet) else {
    @give_up(id)
    nothing
  }
}

fn Conspiracy.pursue_errand(edit self, id: StoneId, stone: Stone, sheet: Snapshot) -> Move? {
  claim if result is some(move) { is_on_line(move, stone, @picture) }
  claim every ink: Ink, at: Point {
    if (old self).owes(ink, at) { @owes(ink, at) or covers(result, stone, ink, at) }
  }

  match edit @errands[id] {
    :drawing(route) => route.follow(stone)
    :charging(victim, spot) => {
      if sheet.stones[victim]?.speed != 0 { return none }
      steer(stone, spot)
    }
    :coasting(ticks) => {
      ticks = max(ticks - 1, 0)
      shun_the_house(stone)
    }
  }
}

fn Conspiracy.give_up(edit self, id: StoneId) {
  claim every ink: Ink, at: Point {
    if (old self).owes(ink, at) { @owes(ink, at) }
  }

  if @errands[id] is :drawing(route) and route.leftover() is some(rest) { @undrawn.push(rest) }
  @errands[id] = :coasting(0)
}

// A good shot would attract attention.
fn shun_the_house(stone: Stone) -> Move {
  if distance(stone.at, button) > house_radius + 12.0 { return nothing }
  steer(stone, stone.at + (stone.at - button))
}

// The target may be beyond the boards. Sweeping on toward it would undo each rebound.
fn steer(stone: Stone, target: Point) -> Move {
  if not is_on_rink(stone.at) { return nothing }
  Move { sweep: sweep_toward(stone, target), crayon: none }
}

fn Conspiracy.choose_errand(edit self, id: StoneId, stone: Stone, sheet: Snapshot) -> Errand {
  claim keeps_to(result, @picture)
  claim every ink: Ink, at: Point {
    if is_in(old @undrawn, ink, at) { is_in(@undrawn, ink, at) or includes(result, ink, at) }
  }

  charge = @plan_charge(stone, sheet)
  if charge is some(errand) and @rng.below(100) < player(id).temper { return errand }
  if @take_stroke(stone, player(id).flourish) is some(route) { return :drawing(route) }
  charge else :coasting(thinking_ticks)
}

// Picks a resting stone, and a glancing blow that will send it toward the next stroke.
fn Conspiracy.plan_charge(self, stone: Stone, sheet: Snapshot) -> Errand? {
  claim result is not some(:drawing(_))

  for victim in 0..stone_count {
    target = sheet.stones[victim] else continue
    gap = target.at - stone.at
    if target.is_moving() or not 15.0 < gap.length() < stone.range() * 0.7 { continue }

    wanted = try @undrawn.min_by(stroke => distance(stroke.path[0], target.at))
    side = 1.0.copysign(gap.cross(wanted.path[0] - target.at))
    knock = gap.normalize_or_zero().rotate(point(0.75, 0.66 * side))
    return :charging(victim, target.at - knock * (1.7 * radius))
  }

  none
}

data Offer { index: Size, route: Route, cost: F64 }

fn Conspiracy.take_stroke(edit self, stone: Stone, flourish: F64) -> Route? {
  claim if result is some(route) { is_part_of(@picture, route.ink, route.stroke()) }
  claim every ink: Ink, at: Point {
    if is_in(old @undrawn, ink, at) {
      is_in(@undrawn, ink, at) or (result is some(route) and route.owes(ink, at))
    }
  }

  chosen = try best_offer(@undrawn, stone, flourish, @most_routes)
  _ = @undrawn.remove(chosen.index)
  chosen.route
}

// The route draws the stroke that it's offered for, in one direction or the other.
spec fn is_fair(offer: Offer, strokes: [Stroke]) -> Bool {
  stroke = strokes.get(offer.index) else return false
  offer.route.ink == stroke.ink
    and (every at in offer.route.stroke() { has_point(stroke.path, at) })
    and (every at in stroke.path { offer.route.owes(stroke.ink, at) })
}

fn best_offer(strokes: [Stroke], stone: Stone, flourish: F64, most_routes: Size?) -> Offer? {
  claim if result is some(offer) { is_fair(offer, strokes) }

  var best: Offer? = none, routes = 0
  for index, stroke in strokes {
    for way in [stroke, Stroke { ..stroke, path: stroke.path.reversed() }] {
      // A route is costly to work out, and can't be shorter than a straight line.
      to_beat = best?.cost else F64.infinity()
      spare = stone.range() - min(length(way.path), worthwhile_length)
      longest_trip = min(spare, to_beat - reluctance(way))
      if distance(stone.at, way.path[0]) >= longest_trip { continue }
      if most_routes == routes { return best }

      routes += 1
      route = Route.to(way, stone, flourish) else Route.to(way, stone, tightest_turn) else continue
      trip = route.lead_in_length()
      if trip < longest_trip { best = Offer { index, route, cost: trip + reluctance(way) } }
    }
  }

  best
}

fn reluctance(stroke: Stroke) -> F64 {
  depth =
    min(distance_to_boards(stroke.path[0]), distance_to_boards(stroke.path[stroke.path.size - 1]))
  cost_of_depth * depth + if stroke.ink is :giveaway { cost_of_giveaway } else { 0.0 }
}
