table Word | text: Str {
  name     | "Bob"
  heart    | "<3"
  shout    | "it's 5:30!"
}

test "a ticket reads back as it was written" (seed: u32, words: [Word; 3]) {
  ticket = Ticket { seed, message: Message(words.map(word => word.text).join(" ")) }
  expect Ticket.read(ticket.code()) == ticket
  expect Ticket.read(" {ticket.code().upper_ascii()}\n") == ticket
}

test "a ticket with one wrong letter, or without its end, is refused" {
  code = Ticket { seed: 7, message: Message("see you at the rink") }.code()
  at = each(0..code.size)
  expect Ticket.read(code[..at]) is none
  for letter in "abcdefghijklmnopqrstuvwxyz234567!".chars {
    typo = "{code[..at]}{letter}{code[at + 1..]}"
    if typo != code { expect Ticket.read(typo) is none }
  }
}

test "decoding a ticket's letters doesn't show its words" (seed: u32) {
  code = Ticket { seed, message: Message("surprise birthday") }.code()
  bytes = codec.from_base32_exact(code.upper_ascii(), unpadded) else panic("it's base 32")
  expect not bytes.contains("SURPRISE") and not bytes.contains("BIRTHDAY")
}

test "a ticket carries every character, and the message with the most bytes" {
  text = each("abcdefghijklmnopqrstuvwxyz0123456789", ".,!?'\"-+=:/()& <3 ’", "<3".repeat(36))
  ticket = Ticket { seed: each(0, 4_294_967_295), message: Message(text) }
  expect Ticket.read(ticket.code()) == ticket
}
