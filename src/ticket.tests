import ./drawing { Coordinate, Radius }
import ./fixtures { boat }

table Word | text: Str {
  name     | "Bob"
  heart    | "<3"
  shout    | "it's 5:30!"
}

test "a ticket reads back as it was written" (seed: u32, words: [Word; 3]) {
  ticket = Ticket { seed, subject: :note(Message(words.map(word => word.text).join(" "))) }
  expect Ticket.read(ticket.code()) == ticket
  expect Ticket.read(" {ticket.code().upper_ascii()}\n") == ticket
}

test "a ticket with one wrong letter, or without its end, is refused" {
  code = Ticket { seed: 7, subject: :note(Message("see you at the rink")) }.code()
  at = each(0..code.size)
  expect Ticket.read(code[..at]) is none
  for letter in "abcdefghijklmnopqrstuvwxyz234567!".chars {
    typo = "{code[..at]}{letter}{code[at + 1..]}"
    if typo != code { expect Ticket.read(typo) is none }
  }
}

test "decoding a ticket's letters doesn't show its words" (seed: u32) {
  code = Ticket { seed, subject: :note(Message("surprise birthday")) }.code()
  bytes = codec.from_base32_exact(code.upper_ascii(), unpadded) else panic("it's base 32")
  expect not bytes.contains("SURPRISE") and not bytes.contains("BIRTHDAY")
}

test "a ticket carries every character, and the message with the most bytes" {
  text = each("abcdefghijklmnopqrstuvwxyz0123456789", ".,!?'\"-+=:/()& <3 ’", "<3".repeat(36))
  ticket = Ticket { seed: each(0, 4_294_967_295), subject: :note(Message(text)) }
  expect Ticket.read(ticket.code()) == ticket
}

test "a message's ticket comes out as it always has" {
  expect Ticket { seed: 1, subject: :note(Message("Pub at 8?")) }.code()
    == "4njm4jbl2janj7lqmcuou6uyrq3a"
}

type Knots = List<(Coordinate, Coordinate)> where 1 <= it.size <= 6
type Stencil = line(Knots) | curve(Knots) | circle(Coordinate, Coordinate, Radius)
type Stencils = List<(Bool, Stencil)> where it.size <= 8

fn written(stencil: Stencil) -> Text {
  match stencil {
    :line(knots) => "LINE 0,0 999,1 " + knots.map(((x, y)) => "{x},{y}").join("\t")
    :curve(knots) => "curve 1,0 0,0 " + knots.map(((x, y)) => "0{x},{y}").join(" ")
    :circle(x, y, radius) => "circle {x},{y} {radius}"
  }
}

test "a drawing's ticket reads back as it was written" (
  seed: u32,
  names: [Word; 3],
  stencils: Stencils,
) {
  lines = stencils.map(
    ((is_clue, stencil)) => (if is_clue { "clue " } else { "" }) + written(stencil)
  ) + names.map(name => "name a {name.text}")
  ticket = Ticket { seed, subject: :drawing(Drawing("circle 1,2 3\n" + lines.join("\n"))) }
  expect Ticket.read(ticket.code()) == ticket
}

test "a drawing's ticket shows none of it, and doesn't hold its comments" (seed: u32) {
  code = Ticket { seed, subject: :drawing(Drawing(boat)) }.code()
  bytes = codec.from_base32_exact(code.upper_ascii(), unpadded) else panic("it's base 32")
  expect ["SAILING", "YACHT", "circle", "120,70"].all(part => not bytes.contains(part))
  expect Ticket { seed, subject: :drawing(Drawing(boat.replace("Gran", "you"))) }.code() == code
}

test "a drawing's ticket with a wrong letter, or without its end, is refused" {
  code = Ticket { seed: 7, subject: :drawing(Drawing(boat)) }.code()
  for at in 0..code.size {
    expect Ticket.read(code[..at]) is none
    expect Ticket.read("{code[..at]}{if code[at] == 'a' { "b" } else { "a" }}{code[at + 1..]}")
      is none
  }
}

test "a homemade ticket with a bad drawing is refused, though its checksum is right" {
  (text, is_good) = each(
    ("name a\nline 5,5 5,6", true),
    (each("", "name a", "name a\nline 5,5 5,5", "name a\ncircle 5,5 0", "line 5,5 5,6"), false),
  )
  contents = concat([u32(1).be_bytes(), drawing_mark, text])
  checksum = crc.crc32(0, contents)
  code = codec.base32_with(concat([checksum.be_bytes(), scrambled(contents, checksum)]), unpadded)
  expect (Ticket.read(code) is not none) == is_good
}

table Gap   | text: Str {
  space     | " "
  tab       | "\t"
  line_feed | "\n"
  windows   | "\r\n"
  indent    | "\r\n    "
  hard      | "\u{a0}"
}

test "gaps anywhere in a ticket change nothing, whether it's whole or cut short" (
  seed: u32,
  has_drawing: Bool,
  gaps: List<(u16, Gap)>,
  lost: u8,
) {
  subject: Subject = if has_drawing { :drawing(Drawing(boat)) } else { :note(Message("Pub at 8?")) }
  ticket = Ticket { seed, subject }
  code = ticket.code()
  for kept in [code.size, Int(lost) % code.size] {
    var pieces = code[..kept].char_list().map(letter => "{letter}")
    for (at, gap) in gaps { pieces.insert(Int(at) % (pieces.size + 1), gap.text) }
    expect Ticket.read(pieces.join("")) == if kept == code.size { some(ticket) } else { none }
  }
}
