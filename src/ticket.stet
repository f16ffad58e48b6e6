// A ticket holds a seed and a message or a drawing, so that a friend can play the match without
// seeing either. It's scrambled against a glance, and isn't encrypted.
import codec { Base32Options }
import crc
import random
import ./drawing { Drawing }
import ./message { Message }
import ./subject { Subject }

// A portrait needs no ticket, since its seed is all that there is to send.
pub data Ticket { seed: u32, subject: Subject } where subject is not :portrait(_)

// This comes before a drawing's text, and no message can start with it.
const drawing_mark = "\n"

const unpadded = Base32Options { hex: false, padded: false }

// The code is a checksum, and then the seed and the text, which are scrambled by that checksum.
pub fn Ticket.code(self) -> Text {
  text = match @subject {
    :portrait(_) => panic("no ticket holds a portrait")
    :note(note) => copy note.text
    :drawing(drawing) => drawing_mark + drawing.text()
  }

  contents = concat([@seed.be_bytes(), text])
  checksum = crc.crc32(0, contents)
  codec.base32_with(concat([checksum.be_bytes(), scrambled(contents, checksum)]), unpadded)
    .lower_ascii()
}

// Returns none if the code was mistyped or cut short. An e-mail may have wrapped or indented it.
pub fn Ticket.read(code: Str) -> Ticket? {
  var letters = ""
  for letter in code.chars {
    if not letter.is_space() { letters.push_char(letter) }
  }

  bytes = try codec.from_base32_exact(letters.upper_ascii(), unpadded)
  checksum = try bytes.be32(0)
  contents = scrambled(bytes[4..], checksum)
  if crc.crc32(0, contents) != checksum { return none }

  seed = try contents.be32(0)
  subject = parse_subject(try contents[4..].utf8()) catch _ { return none }
  Ticket { seed, subject }
}

// Anyone can make a ticket with the right checksum, so its text is held to the usual rules.
fn parse_subject(text: Str) -> Subject {
  if text.starts_with(drawing_mark) { :drawing(Drawing(text)) } else { :note(Message(text)) }
}

// Scrambling twice with one key gives the bytes back.
fn scrambled(bytes: [u8], key: u32) -> List<u8> {
  var rng = random.new(key)
  mask = rng.bytes(bytes.size)
  List.filled_by(bytes.size, at => bytes[at] ^ mask[at])
}
