// Helpers for the tests of whole matches.
import math { tau }
import random
import ./canvas { Canvas }
import ./drawing { Drawing }
import ./effort { full_effort }
import ./game { Game }
import ./geometry { Point, distance }
import ./message { Message }
import ./picture { Picture, hand_drawn }
import ./portrait { Animal }
import ./revenge { Revenge }
import ./sheet { Ink }
import ./show { Booking, Show }
import ./stage { Dot, Stage, least_height, least_width }
import ./subject { Subject }

// The stages of a terminal of 80 by 24, and of a pipe.
pub const small = Stage.within(least_width, least_height)
pub const piped = Stage.within(102, 33)

// The room for any stage. A stage stops growing at 302 by 69, so these only go a little past that.
pub type Width = Int where least_width <= it <= 334
pub type Height = Int where least_height <= it <= 86

pub fn portrait_game(animal: Animal, seed: Int) -> (Picture, Game) {
  var rng = random.new(seed)
  picture = hand_drawn(animal.portrait(), edit rng)
  (picture, game.play(picture, full_effort, edit rng) else panic("they finish"))
}

// Whether each of the points is within `gap` of one of the others. The gap can be up to 4.
pub fn all_near(points: [Point], others: [Point], gap: F64) -> Bool {
  var squares = Map<(Int, Int), List<Point>>()
  for other in others { squares.get_or_insert(square_of(other), []).push(other) }
  points.all(at => {
    (x, y) = square_of(at)
    [-1, 0, 1].any(dx => [-1, 0, 1].any(dy => {
      squares.get((x + dx, y + dy)) is some(near) and near.any(other => distance(at, other) <= gap)
    }))
  })
}

fn square_of(at: Point) -> (Int, Int) {
  ((at.x / 4.0).floor().to_int_clamped(), (at.y / 4.0).floor().to_int_clamped())
}

// What the stones of a show were meant to draw. This repeats the show's first random choices.
pub fn intended_picture(afternoon: Show) -> Picture {
  var rng = random.new(afternoon.seed)
  _ = rng.below(Revenge.all.size)
  hand_drawn(afternoon.subject.picture(), edit rng)
}

// A dot of an 80-column terminal is about 1.5 wide, so neither a gap nor a stray can be more. The
// inks are compared separately, since the thaw only hides the wax that's marked as a giveaway.
pub fn expect_faithful(picture: Picture, played: Game, has_clues: Bool = true) {
  for ink in Ink.all {
    wanted = picture.filter(stroke => stroke.ink == ink).flat_map(stroke => stroke.path)
    drawn = played.tape.wax.filter(mark => mark.ink == ink).flat_map(mark => [mark.from, mark.to])
    expect drawn.is_empty() == (ink is :outline and not has_clues)
    expect all_near(drawn, wanted, 1.5)
    expect all_near(wanted, drawn, 1.5)
  }
}

// A frame as it's printed without color.
pub fn text_of(canvas: Canvas) -> Text { canvas.lines(false).join("\n") }

// Reads the Braille in a frame, as a spectator does.
pub fn dots_in(frame: Str) -> Set<Dot> {
  places = [(0, 0), (0, 1), (0, 2), (1, 0), (1, 1), (1, 2), (0, 3), (1, 3)]
  var dots = Set<Dot>()
  for row, line in frame.lines() {
    for column, glyph in line.char_list() {
      if glyph is not '\u{2800}'..='⣿' { continue }
      for bit, (x, y) in places {
        if ((Int(glyph) >> bit) & 1) == 1 { dots.add((2 * column + x, 4 * row + y)) }
      }
    }
  }

  dots
}

// Whether there's a whole duck in a frame without color, swimming or flying.
pub fn has_duck(frame: Str) -> Bool {
  [`\_o<`, ">o_/", `\v/`, "-v-"].any(duck => frame.contains(duck))
}

fn booked(subject: Subject, seed: u32, stage: Stage) -> Show {
  Show.of(Booking { seed, subject }, stage) else panic("it isn't too much to draw")
}

pub fn portrait_show(seed: u32, stage: Stage = small) -> Show {
  booked(Subject.portrait_for(seed), seed, stage)
}

pub fn note_show(words: Str, seed: u32, stage: Stage = small) -> Show {
  booked(:note(Message(words)), seed, stage)
}

pub fn drawing_show(text: Str, seed: u32, stage: Stage = small) -> Show {
  booked(:drawing(Drawing(text)), seed, stage)
}

pub type Kind = portrait | note | drawing

// The words are the note, or the boat's first name.
pub fn show_of(kind: Kind, words: Str, seed: u32, stage: Stage) -> Show {
  match kind {
    :portrait => portrait_show(seed, stage)
    :note => note_show(words, seed, stage)
    :drawing => drawing_show(boat.replace("sailing boat", words), seed, stage)
  }
}

// Generated points are digits times a scale. Those that are a few apart make tiny shapes, next to
// ones that are hundreds apart.
pub type Digit = Int where 0 <= it <= 9

pub table Scale | times: Int {
  tiny          | 1
  small         | 5
  large         | 111
}

// A line through 200 points around a circle, and back to the first.
pub fn many_sided_ring() -> Text {
  knots = List.filled_by(201, i => {
    angle = tau * F64(i % 200) / 200.0
    "{(500.0 + 400.0 * angle.cos()).round()},{(500.0 + 400.0 * angle.sin()).round()}"
  })

  "line {knots.join(" ")}"
}

// A curve that goes from side to side of the ice, through so many points.
pub fn zigzag_curve(points: Size) -> Text {
  "curve " + List.filled_by(points, i => "{i % 2 * 999},{i * 520 / points}").join(" ")
}

// The points of a curve, which are close together at each corner.
pub const rounded_box = "10,0 190,0 200,10 200,90 190,100 10,100 0,90 0,10 10,0"

pub const boat = """
  # For Gran
  name sailing boat
  name boat
  name yacht
  line 20,70 120,70 105,88 35,88 20,70
  line 70,70 70,5 112,62 70,62
  line 64,14 30,62 64,62 64,14
  clue curve 0,96 20,92 45,98 70,93 95,98 120,92 140,96
  clue circle 135,14 10
  """
