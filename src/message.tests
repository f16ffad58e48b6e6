import random
import ./fixtures { expect_faithful }
import ./game
import ./picture { hand_drawn }

const alphabet = "ABCDEFGHIJKLMNOPQRSTUVWXYZ0123456789.,!?'\"-+=:/()&♥ "

type Length = Int where 1 <= it <= most_characters

expect Message("  hi\t Bob <3 ").text == "HI BOB ♥"
expect Message(" \t") fails :blank
expect Message("café") fails :no_glyph('é')
expect Message("x".repeat(37)) fails :too_long(37)
expect Message("happy birthday Gran").lines() == ["HAPPY", "BIRTHDAY", "GRAN"]
expect Message("congratulations").lines() == ["CONGRATULATIONS"]
expect Message("antidisestablishment").lines() == ["ANTIDIS", "ESTABLI", "SHMENT"]

fn random_message(length: Length, seed: u32) -> Message {
  var rng = random.new(seed), text = "E"
  letters = alphabet.char_list()
  for _ in 1..length {
    text.push_char(if rng.chance(0.15) { ' ' } else { letters[rng.below(letters.size)] })
  }

  Message(text) catch _ { panic("it's short and in the alphabet") }
}

fn expect_drawn(note: Message, seed: Int) {
  var rng = random.new(seed)
  wanted = hand_drawn(note.picture(), edit rng)
  expect_faithful(wanted, game.play(wanted, edit rng))
}

test "laying out a message loses no letter" (length: Length, seed: u32) {
  note = random_message(length, seed)
  expect note.lines().join("").replace(" ", "") == note.text.replace(" ", "")
  expect note.lines().size <= most_lines and widest(note.lines()) <= longest_line
}

test "the stones draw all of any message" (length: Length, seed: u32) {
  expect_drawn(random_message(length, seed), seed)
}

test "the stones draw every character, at its largest and its smallest" {
  letter = alphabet.trim().char_list()[each(0..alphabet.char_count() - 1)]
  expect_drawn(Message("{letter}"), 1)
  expect_drawn(Message("{"{letter}".repeat(15)} {"{letter}".repeat(15)} {"{letter}".repeat(4)}"), 1)
}
