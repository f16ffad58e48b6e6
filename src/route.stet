// How a stone gets to a stroke and follows it. A route only asks for sweeps: the sheet decides what
// really happens, and the route gives up if the stone ends up anywhere else.
import math { tau }
import ./geometry { Point, distance, heading_of, is_on_rink, point, turn_between }
import ./likeness { has_point, is_close }
import ./picture { Path, Stroke, evenly_spaced, length, max_stray }
import ./sheet { Ink }
import ./stone { Stone, Sweep, max_sweep }

// A stone lifts its crayon if it would be farther than this from its stroke.
pub const tolerance = 0.8

// On the way to the stroke it can be sloppier, and let its curl carry it for a while.
const lead_in_tolerance = 3.0
const ignored_sweep = 700

// The stone lines up with its stroke this far before it.
const run_up = 2.5

// These count points of the path.
const look_ahead = 3
const careful_points = 12

// An end of a stroke that's this short isn't worth another trip, if the wax already reaches it.
const stub_points = 3

pub type Route {
  pub readonly ink: Ink,
  // The lead-in, and then the stroke.
  path: Path,
  stroke_start: Size,
  // The point that the stone is nearest.
  reached: Size = 0,
  // The stroke has wax beside it before this point.
  drawn_to: Size,
}
  claim @stroke_start <= @drawn_to <= @path.size

pub spec fn Route.stroke(self) -> [Point] { @path[@stroke_start..] }

pub spec fn Route.owes(self, ink: Ink, at: Point) -> Bool {
  ink == @ink and has_point(@path[@drawn_to..], at)
}

pub data Move { sweep: Sweep?, crayon: Ink? }

// Whether this move of the stone leaves wax beside the point.
pub spec fn covers(move: Move?, before: Stone?, ink: Ink, at: Point) -> Bool {
  move is some(made)
    and made.crayon == ink
    and before is some(stone)
    and (is_close(stone.at, at) or is_close(stone.glided(made.sweep).at, at))
}

// Returns none if every way to the start of the stroke would hit the boards.
pub fn Route.to(stroke: Stroke, stone: Stone, turn_radius: F64) -> Route? {
  claim if result is some(route) {
    route.ink == stroke.ink and identical(route.stroke(), stroke.path[..])
  }

  claim if result is some(route) {
    every at in stroke.path { route.owes(stroke.ink, at) }
  }

  along = (stroke.path[1] - stroke.path[0]).normalize_or_zero()
  start = Pose { at: stone.at, angle: angle_of(stone.velocity()) }
  goal = Pose { at: stroke.path[0] - along * run_up, angle: angle_of(along) }
  ways = [(1.0, 1.0), (1.0, -1.0), (-1.0, 1.0), (-1.0, -1.0)]
    .filter_map(((first, second)) => swerve(start, goal, first * turn_radius, second * turn_radius))
    .filter(way => way.all(is_on_rink))
  shortest = try ways.min_by(way => way.size)
  lead_in = evenly_spaced(shortest + [stroke.path[0]])
  Route {
    ink: stroke.ink,
    path: lead_in + stroke.path,
    stroke_start: lead_in.size,
    drawn_to: lead_in.size,
  }
}

pub fn Route.lead_in_length(self) -> F64 { length(@path[..@stroke_start]) }

// What to do in this tick. Returns none once the stroke is finished or the stone has strayed.
pub fn Route.follow(edit self, stone: Stone) -> Move? {
  claim @ink == old @ink and identical(@stroke(), (old self).stroke())
  claim if result is some(move) and move.crayon is some(ink) {
    ink == @ink
      and move.sweep is not none
      and (any at in @stroke() { is_close(stone.at, at) })
      and (any at in @stroke() { is_close(stone.glided(move.sweep).at, at) })
  }

  claim every ink: Ink, at: Point {
    if (old self).owes(ink, at) { @owes(ink, at) or covers(result, stone, ink, at) }
  }

  last = @path.size - 1
  if @reached == last { return none }

  needed = sweep_toward(stone, @path[min(@reached + look_ahead, last)])
  is_careful = @reached + careful_points >= @stroke_start
  sweep = if is_careful or needed.abs() > ignored_sweep { needed } else { 0 }
  next = stone.glided(sweep).at
  nearby = @path[@reached..min(@reached + 2 * look_ahead, @path.size)]
  nearest = @reached + (nearby.find_min_by(at => distance(at, next)) else panic("it isn't empty"))

  is_drawing = nearest >= @stroke_start
  limit = if is_drawing { tolerance } else { lead_in_tolerance }
  if not is_within(stone.at, @path[@reached], limit) or not is_within(next, @path[nearest], limit) {
    return none
  }

  if is_drawing {
    // A fast stone's first step can begin well short of the stroke, and then it has to come again.
    if not is_within(stone.at, @path[max(@reached, @stroke_start)], max_stray) { return none }

    if not spans(stone.at, next, @path[@drawn_to..max(@drawn_to, nearest)]) { return none }
    is_done = @path.size - nearest <= stub_points and spans(stone.at, next, @path[nearest..])
    @drawn_to = if is_done { @path.size } else { max(@drawn_to, nearest) }
  }

  @reached = nearest
  Move { sweep, crayon: if is_drawing { @ink } else { none } }
}

fn is_within(at: Point, goal: Point, limit: F64) -> Bool { distance(at, goal) <= limit }

// Whether a step leaves wax beside all of the points.
fn spans(from: Point, to: Point, points: [Point]) -> Bool {
  points.all(at => is_within(from, at, max_stray) or is_within(to, at, max_stray))
}

// What's left for another stone to draw.
pub fn Route.leftover(self) -> Stroke? {
  claim if result is some(rest) {
    rest.ink == @ink and every at in rest.path { has_point(@stroke(), at) }
  }

  claim every ink: Ink, at: Point {
    if @owes(ink, at) {
      result is some(rest) and rest.ink == ink and has_point(rest.path, at)
    }
  }

  if @drawn_to == @path.size { none } else { Stroke { ink: @ink, path: @path[@drawn_to..] } }
}

// The sweep that comes closest to pointing the stone at the target, allowing for its curl.
pub fn sweep_toward(stone: Stone, target: Point) -> Sweep {
  turn = turn_between(stone.heading, heading_of(target - stone.at))
  (turn - stone.spin.curl).clamp(-max_sweep, max_sweep)
}

// Unlike a heading, this angle is in radians.
data Pose { at: Point, angle: F64 }

fn angle_of(vector: Point) -> F64 { vector.y.atan2(vector.x) }

fn to_the_right(angle: F64) -> Point { point(-angle.sin(), angle.cos()) }

// A turn, a straight and a turn (a Dubins path). A positive radius turns clockwise.
fn swerve(start: Pose, goal: Pose, first_radius: F64, second_radius: F64) -> Path? {
  first_center = start.at + to_the_right(start.angle) * first_radius
  second_center = goal.at + to_the_right(goal.angle) * second_radius
  between = second_center - first_center
  shift = second_radius - first_radius
  if between.length() <= shift.abs() { return none }

  straight = angle_of(between) - (shift / between.length()).asin()
  evenly_spaced(
    arc(first_center, first_radius, start.angle, straight)
      + arc(second_center, second_radius, straight, goal.angle)
  )
}

fn arc(center: Point, radius: F64, from: F64, to: F64) -> Path {
  steps = 16
  turn = ((to - from) * radius.sign()).floor_mod(tau) * radius.sign()
  List.filled_by(steps + 1, i => center - to_the_right(from + turn * F64(i) / F64(steps)) * radius)
}
