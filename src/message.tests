import random
import ./effort { full_effort }
import ./fixtures { expect_faithful }
import ./game
import ./geometry { rink_length }
import ./picture { hand_drawn }
import ./reader { known_letters, read_line }
import ./subject { Subject }

const alphabet = "ABCDEFGHIJKLMNOPQRSTUVWXYZ0123456789.,!?'\"-+=:/()&♥ "

type Length = Int where 1 <= it <= most_characters

expect Message("  hi\t Bob <3 ").text == "HI BOB ♥"
expect Message(" \t") fails :blank
expect Message("café") fails :no_glyph('é')
expect Message("x".repeat(37)) fails :too_long(37)
expect Message("happy birthday Gran").lines() == ["HAPPY", "BIRTHDAY", "GRAN"]
expect Message("congratulations").lines() == ["CONGRATULATIONS"]
expect Message("antidisestablishment").lines() == ["ANTIDIS", "ESTABLI", "SHMENT"]

fn random_message(length: Length, seed: u32) -> Message {
  var rng = random.new(seed), text = "E"
  letters = alphabet.char_list()
  for _ in 1..length {
    text.push_char(if rng.chance(0.15) { ' ' } else { letters[rng.below(letters.size)] })
  }

  Message(text) catch _ { panic("it's short and in the alphabet") }
}

fn expect_drawn(note: Message, seed: Int) {
  var rng = random.new(seed)
  wanted = hand_drawn(note.picture(), edit rng)
  expect_faithful(wanted, game.play(wanted, full_effort, edit rng) else panic("they finish"))
}

test "laying out a message loses no letter" (length: Length, seed: u32) {
  note = random_message(length, seed)
  expect note.lines().join("").replace(" ", "") == note.text.replace(" ", "")
  expect note.lines().size <= most_lines and widest(note.lines()) <= longest_line
}

test "the stones draw all of any message" (length: Length, seed: u32) {
  expect_drawn(random_message(length, seed), seed)
}

test "the stones draw every character, at its largest and its smallest" {
  letter = alphabet.trim().char_list()[each(0..alphabet.char_count() - 1)]
  expect_drawn(Message("{letter}"), 1)
  expect_drawn(Message("{"{letter}".repeat(15)} {"{letter}".repeat(15)} {"{letter}".repeat(4)}"), 1)
}

// Reads the giveaways of the picture that a show would draw. The layout only lends its ruled lines.
fn read_back(note: Message) -> List<Text> {
  (count, zoom) = (note.lines().size, scale(note.lines()))
  var rows = List.filled(count, List<Point>())
  for stroke in Subject.note(note).picture() {
    if stroke.ink is not :giveaway { continue }
    for at in stroke.path {
      // The letters are inside the border and clear of the seal.
      expect 18.0 < at.x < 178.0 and 9.0 < at.y < 91.0

      y = (at.y - page_center.y) / zoom.y + block_height(count) / 2.0
      row = ((y + 1.0) / line_height).floor()
      x = (at.x - rink_length / 2.0 - page_center.x) / zoom.x
      rows[row.to_int() else panic("it's finite")].push(point(x, y - row * line_height))
    }
  }

  // At any less, a letter would be under four dots wide on the smallest stage.
  expect min(zoom.x, zoom.y) >= 1.1
  rows.map(ink => read_line(ink) else "(illegible)")
}

// Tries every way to break the words into three lines.
fn fits_unsplit(text: Str) -> Bool {
  words = text.words().list()
  for first in 0..=words.size {
    for second in first..=words.size {
      lines = [words[..first], words[first..second], words[second..]]
      if lines.all(line => line.join(" ").char_count() <= 15) { return true }
    }
  }

  false
}

test "the picture of a message spells it out" {
  expect read_back(Message("Happy birthday Gran <3")) == ["HAPPY", "BIRTHDAY", "GRAN ♥"]
  expect read_back(Message("Congratulations on your new job Sam!"))
    == ["CONGRATULATIONS", "ON YOUR NEW", "JOB SAM!"]
}

test "any message can be read from its picture, in whole words if they fit" (
  length: Length,
  seed: u32,
) {
  note = random_message(length, seed)
  lines = read_back(note)
  expect lines.join("").replace(" ", "") == note.text.replace(" ", "")
  expect lines.all(line => note.text.contains(line))
  if fits_unsplit(note.text) { expect lines.join(" ") == note.text }
}

test "every character looks like itself, at its largest and its smallest" {
  letter = "{alphabet.trim().char_list()[each(0..alphabet.char_count() - 1)]}"
  expect read_back(Message(letter)) == [letter]

  lines = [letter.repeat(15), letter.repeat(15), letter.repeat(4)]
  expect read_back(Message(lines.join(" "))).join(" ") == lines.join(" ")
}

test "the font has no character that the specimen lacks" {
  for code in 0..0x3000 {
    letter = Char.of(u32(code)) else continue
    expect can_draw(letter) == (letter == ' ' or known_letters().has(letter))
  }
}

table Piece | typed: Str    | drawn: Str? {
  word      | "Kilimanjaro" | "KILIMANJARO"
  letter    | "q"           | "Q"
  heart     | "<3"          | "♥"
  curly     | "it’s"        | "IT'S"
  accent    | "né"          | none
  less      | "<"           | none
}

type Pieces = List<Piece> where it.size <= 8

test "a message is taken whole, or refused" (pieces: Pieces) {
  typed = pieces.map(piece => piece.typed).join(" \t")
  wanted = pieces.filter_map(piece => piece.drawn).join(" ")
  if pieces.all(piece => piece.drawn is not none) and 1 <= wanted.char_count() <= 36 {
    expect Message(typed).text == wanted
  } else {
    expect Message(typed) fails _
  }
}

test "a word that would fit whole isn't split because another has to be" {
  expect read_back(Message("Congratulations! Love you Gran"))
    == ["CONGRATULAT", "IONS! LOVE", "YOU GRAN"]
  expect read_back(Message("Birthday greetings darling Margaret"))
    == ["BIRTHDAY GREE", "TINGS DARLING", "MARGARET"]
  expect read_back(Message("W".repeat(36))) == List.filled(3, "W".repeat(12))
}

test "whole words keep their layout, though the search that splits words would choose another" {
  note = Message("Congratulations to you all")
  expect note.lines() == ["CONGRATULATIONS", "TO YOU", "ALL"]
  expect with_words_split(note.text) == ["CONGRATULATIONS", "TO YOU ALL"]
}

type WordLength = Int where 1 <= it <= 20
type WordLengths = List<WordLength> where 1 <= it.size <= 8

// Every way to deal a text out to three lines, a character at a time.
fn every_layout(text: Str) -> List<List<Text>> {
  var layouts: List<List<Text>> = [[""]]
  for letter in text.chars {
    layouts = layouts.flat_map(lines => {
      last = lines.size - 1
      [lines[..last] + [lines[last] + "{letter}"], lines + ["{letter}"]].filter(
        next => next.size <= 3 and next.all(line => line.trim().char_count() <= 15)
      )
    })
  }

  layouts.map(lines => lines.map(line => Text(line.trim())).filter(line => not line.is_empty()))
}

test "any message has as few words split as possible, in letters as large as that allows" (
  lengths: WordLengths,
) {
  // Each word has a letter of its own, so one that's split has its letter on several lines.
  initials = ["A", "B", "C", "D", "E", "F", "G", "H"]
  words = List.filled_by(lengths.size, index => initials[index].repeat(lengths[index]))
  note = Message(words.join(" ").first_bytes(most_characters))

  lines = note.lines()
  layouts = every_layout(note.text)
  expect layouts.has(lines)

  splits = layouts.map(layout => {
    initials.count(initial => layout.count(line => line.contains(initial)) > 1)
  })

  for index, layout in layouts {
    if layout == lines { expect splits[index] == splits.min() }
    if splits[index] == splits.min() { expect scale(layout).x <= scale(lines).x }
  }
}
