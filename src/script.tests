import ./drawing { Drawing }
import ./fixtures {
  Height, Kind, Width, boat, dots_in, drawing_show, has_duck, note_show, piped, portrait_show,
  show_of, small, text_of,
}
import ./message { Message }
import ./stage { Stage, least_height, least_width }
import ./subject { Subject }

test "captions fit, stay up long enough to read, and are all in the highlights" (
  seed: u16,
  kind: Kind,
) {
  afternoon = show_of(kind, "W".repeat(36), seed, small)
  script = Script(afternoon)
  shown = script.highlights().map(tick => script.captions(tick))
  expect shown.all(both => max(both.narration.size, both.aside.size) <= least_width - 2)
  expect script.narration.all(line => shown.any(both => both.narration == line.words))
  expect script.remarks.all(remark => shown.any(both => both.aside.contains(remark.words)))
  for ticks in [
    script.narration.map(line => line.tick),
    script.remarks.map(remark => remark.tick),
  ] {
    for i in 1..ticks.size { expect ticks[i] - ticks[i - 1] >= reading_ticks }
  }
}

test "nobody names the picture before the flood" (seed: u16, kind: Kind) {
  afternoon = show_of(kind, "zebra", seed, small)
  secret = match afternoon.subject {
    :portrait(animal) => animal.name
    :note(_) | :drawing(_) => "ZEBRA"
  }

  script = Script(afternoon)
  for tick in script.highlights() {
    both = script.captions(tick)
    if tick < afternoon.reveal_tick() { expect not (both.narration + both.aside).contains(secret) }
  }

  expect script.captions(afternoon.reveal_tick()).narration.contains(secret)
}

test "the stones never repeat themselves, and most of them get a word in" {
  said = Script(portrait_show(u32(each(0..4)))).remarks
  expect Set.of(said.map(remark => remark.words)).size == said.size
  expect Set.of(said.map(remark => remark.speaker)).size >= 6
}

fn without_wax_lines(script: Script) -> Script {
  Script { ..script, narration: script.narration.filter(line => not line.points_at_wax) }
}

test "the terminal's size changes no stone, and only the captions that point out wax" (
  seed: u32,
  kind: Kind,
  width: Width,
  height: Height,
) {
  narrow = show_of(kind, "Pub at 8?", seed, small)
  wide = show_of(kind, "Pub at 8?", seed, Stage.within(width, height))
  expect narrow.game.tape.wax == wide.game.tape.wax
  expect without_wax_lines(Script(narrow)) == without_wax_lines(Script(wide))
}

test "a birthday message, whose wax shows on both stages, has all the same captions on them" {
  (seed, note) = (u32(each(1, 21)), "Happy birthday Gran <3")
  (narrow, wide) = (note_show(note, seed), note_show(note, seed, Stage.within(200, 60)))
  expect narrow.game.tape.wax == wide.game.tape.wax
  expect Script(narrow) == Script(wide)
}

test "until the flood, no caption or frame depends on the subject, except through the wax" {
  afternoon = note_show("zebra", u32(each(1..=2)))
  var swapped = copy afternoon
  swapped.subject =
    each(Subject.portrait(:owl), Subject.note(Message("Pub at 8?")), Subject.drawing(Drawing(boat)))
  (script, other) = (Script(afternoon), Script(swapped))
  for tick in 0..afternoon.reveal_tick() { expect script.captions(tick) == other.captions(tick) }
  for tick in 0..afternoon.reveal_tick() by 170 {
    expect afternoon.frame(tick).lines(true) == swapped.frame(tick).lines(true)
  }
}

// The frame in which the commentator first says these words, if he ever does.
fn frame_captioned(afternoon: Show, words: Str) -> Text? {
  line = try Script(afternoon).narration.first_where(line => line.words.contains(words))
  text_of(afternoon.frame(line.tick))
}

test "wax that's only just under the shore isn't announced as a line" {
  frame = frame_captioned(portrait_show(115), "a white line") else panic("he notices")
  expect not dots_in(frame).is_empty()
}

test "the lines that the commentator points out can be seen, on any stage" (
  seed: u32,
  kind: Kind,
  width: Width,
  height: Height,
) {
  for sized in [small, Stage.within(width, height)] {
    afternoon = show_of(kind, "Pub at 8?", seed, sized)
    for (words, least_dots) in [("a white line", 10), ("a curve there", 40)] {
      frame = frame_captioned(afternoon, words) else continue
      expect dots_in(frame).size >= least_dots
    }
  }
}

// Looks at the caption's first frame, and then at some more for as long as it stays up.
fn expect_ducks_if_announced(afternoon: Show) {
  script = Script(afternoon)
  index = script.narration.find_where(line => line.words.contains("Ducks are moving")) else return
  for tick in script.narration[index].tick..script.narration[index + 1].tick by 25 {
    expect has_duck(text_of(afternoon.frame(tick)))
  }
}

test "there's a duck in the frame whenever ducks are announced, on any stage" (
  seed: u32,
  kind: Kind,
  width: Width,
  height: Height,
) {
  for sized in [small, Stage.within(width, height)] {
    expect_ducks_if_announced(show_of(kind, "Pub at 8?", seed, sized))
  }
}

test "a stone that stops in the duck's corner doesn't hide it for the whole caption" {
  expect_ducks_if_announced(note_show("Pub at 8?", each(685, 815)))
}

test "the walrus's commentator points out a line and a curve when he always has" {
  narration = Script(portrait_show(1, each(small, piped))).narration
  expect narration.size == 20
  expect narration[8..=10].map(line => (line.tick, line.words.first_bytes(12)))
    == [(1790, "Odd. There's"), (2190, "A line here,"), (2404, "Ducks are mo")]
}

type Repeats = Int where 10 <= it <= 40
type Offset = Int where 0 <= it <= 12

// Figures hide the most ice on a small stage, and its hundreds of frames are quick to draw.
type CrampedWidth = Int where least_width <= it <= 142
type CrampedHeight = Int where least_height <= it <= 38

// A clue that's drawn again and again lays plenty of wax, which one stone or sweeper can hide.
test "any frame in which the commentator points out a line or a curve shows some wax" (
  repeats: Repeats,
  from: (Offset, Offset),
  length: Offset,
  seed: u32,
  width: CrampedWidth,
  height: CrampedHeight,
) {
  clue = "clue line {from.0},{8 * from.1} {from.0 + 1 + length},{8 * from.1}\n"
  sized = Stage.within(width, height)
  afternoon = drawing_show("name t\ncircle 100,50 50\n{clue.repeat(repeats)}", seed, sized)
  script = Script(afternoon)
  for tick in 0..afternoon.game.final_throw_tick by 4 {
    words = script.captions(tick).narration
    if words.contains("line") or words.contains("curve") {
      expect not dots_in(text_of(afternoon.frame(tick))).is_empty()
    }
  }
}
