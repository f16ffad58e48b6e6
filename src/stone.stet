// How one stone moves: it curls, it's swept, it slows down and it bounces.
import ./geometry { Heading, Point, direction, distance, full_turn, heading_of, point }
import ./geometry { rink_length, rink_width }

pub const radius = 3.5

// Speeds are in thousandths of a unit per tick, and friction takes some off in each tick.
const friction = 3
const swept_friction = 2
const stall_speed = 150

// A broom makes a stone swerve away from it by this angle in a tick. 0 only helps the stone carry.
pub const max_sweep = 1500

pub type Sweep = Int where -max_sweep <= it <= max_sweep

// The curl is an angle per tick, so the path bends more as the stone slows, as on real ice.
pub table Spin     | curl: Int {
  clockwise        | 15
  counterclockwise | -15
}

pub data Stone { at: Point, heading: Heading, speed: Size, spin: Spin }

pub fn Stone.is_moving(self) -> Bool { @speed > 0 }

// The distance that the stone covers in its next tick.
pub fn Stone.pace(self) -> F64 { F64(@speed) / 1000.0 }

pub fn Stone.velocity(self) -> Point { direction(@heading) * @pace() }

// About how much farther the stone can go, if it's swept all the way.
pub fn Stone.range(self) -> F64 {
  speed = F64(@speed)
  max(speed * speed - F64(stall_speed * stall_speed), 0.0) / F64(2000 * swept_friction)
}

// The stone a tick later, if it hits nothing.
pub fn Stone.glided(self, sweep: Sweep?) -> Stone {
  claim result.speed <= @speed
  claim if @is_moving() { result.speed < @speed } else { identical(result, self) }

  if not @is_moving() { return self }

  heading = (@heading + @spin.curl + (sweep else 0)).floor_mod(full_turn)
  slowed = @speed - if sweep is none { friction } else { swept_friction }
  Stone {
    at: @at + direction(heading) * @pace(),
    heading,
    speed: if slowed < stall_speed { 0 } else { slowed },
    spin: @spin,
  }
}

pub fn are_touching(a: Point, b: Point) -> Bool { distance(a, b) <= 2.0 * radius }

// Stones that touch don't collide if they're already moving apart, or barely closing.
pub fn Stone.is_closing_on(self, other: Stone) -> Bool {
  (@velocity() - other.velocity()).dot((other.at - @at).normalize_or_zero()) > 0.01
}

// The stones weigh the same, so they trade their speeds along the line between their centers.
pub fn Stone.knocked_by(self, other: Stone) -> Stone {
  line = (other.at - @at).normalize_or_zero()
  @with_velocity(@velocity() + line * (other.velocity() - @velocity()).dot(line))
}

// A stone that's against the boards has no more to do with them once it's heading back in.
pub fn Stone.is_hitting_boards(self) -> Bool {
  velocity = @velocity()
  @is_moving()
    and (is_outward(velocity.x, @at.x, rink_length) or is_outward(velocity.y, @at.y, rink_width))
}

// Turns back whatever part of the stone's motion is taking it into the boards.
pub fn Stone.rebounded(self) -> Stone {
  velocity = @velocity()
  @with_velocity(
    point(inward(velocity.x, @at.x, rink_length), inward(velocity.y, @at.y, rink_width))
  )
}

fn is_outward(speed: F64, position: F64, limit: F64) -> Bool {
  if speed < 0.0 { position <= 0.0 } else { speed > 0.0 and position >= limit }
}

fn inward(speed: F64, position: F64, limit: F64) -> F64 {
  if is_outward(speed, position, limit) { -speed } else { speed }
}

fn Stone.with_velocity(self, velocity: Point) -> Stone {
  speed = (velocity.length() * 1000.0).round().to_int(0, 1 << 40) else panic("a speed is finite")
  Stone { ..self, heading: heading_of(velocity), speed }
}
