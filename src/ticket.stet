// A ticket holds a seed and a message, so that a friend can play the match without typing the
// message. It's scrambled against a glance, and isn't encrypted.
import codec { Base32Options }
import crc
import random
import ./message { Message }

pub data Ticket { seed: u32, message: Message }

const unpadded = Base32Options { hex: false, padded: false }

// The code is a checksum, and then the seed and the text, which are scrambled by that checksum.
pub fn Ticket.code(self) -> Text {
  contents = concat([@seed.be_bytes(), @message.text])
  checksum = crc.crc32(0, contents)
  codec.base32_with(concat([checksum.be_bytes(), scrambled(contents, checksum)]), unpadded)
    .lower_ascii()
}

// Returns none if the code was mistyped or cut short.
pub fn Ticket.read(code: Str) -> Ticket? {
  bytes = try codec.from_base32_exact(code.trim().upper_ascii(), unpadded)
  checksum = try bytes.be32(0)
  contents = scrambled(bytes[4..], checksum)
  if crc.crc32(0, contents) != checksum { return none }

  seed = try contents.be32(0)
  message = Message(try contents[4..].utf8()) catch _ { return none }
  Ticket { seed, message }
}

// Scrambling twice with one key gives the bytes back.
fn scrambled(bytes: [u8], key: u32) -> List<u8> {
  var rng = random.new(key)
  mask = rng.bytes(bytes.size)
  List.filled_by(bytes.size, at => bytes[at] ^ mask[at])
}
