// How hard the stones try to draw a subject, and how many tries they get.
import ./subject { Subject }

// The ends that the stones may take, the routes that they weigh up at a time, and the least speed
// that they're thrown at, whatever their own.
pub data Effort { most_ends: Size, most_routes: Size?, least_speed: Size = 0 }

// This is for portraits and messages. Even the longest message takes fewer than half of these ends.
pub const full_effort = Effort { most_ends: 30, most_routes: none }

// A drawing can have hundreds of strokes in one place, which are all about as good as each other.
// Weighing up a route to each would take too long, and an ordinary drawing seldom needs many.
const drawing_effort = Effort { most_ends: 10, most_routes: 32 }

// A stone that's any faster could stray too far in one step.
pub const hardest_throws = Effort { ..drawing_effort, least_speed: 1500 }

// The stones make each of these efforts in turn, until one finishes the picture.
pub fn tries(about: Subject, is_from_ticket: Bool) -> List<Effort> {
  :drawing(drawing) = about else return [full_effort]

  // A ticket may have been sent when its curves had another shape, which just fitted in ten ends.
  // It still has to play.
  has_curve = drawing.shapes.any(shape => shape.figure is :curve(_))
  if is_from_ticket and has_curve { [drawing_effort, hardest_throws] } else { [drawing_effort] }
}
