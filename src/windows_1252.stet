// The character set of .puz files before version 2.0.

// The characters of the bytes 0x80 to 0x9f. Every other byte is its own code point, and so are the
// five here that Windows leaves undefined.
const extras: List<Char> = "€\u{81}‚ƒ„…†‡ˆ‰Š‹Œ\u{8d}Ž\u{8f}\u{90}‘’“”•–—˜™š›œ\u{9d}žŸ".char_list()

pub fn decode(bytes: [u8]) -> Text {
  var text = ""
  for byte in bytes {
    text.push_char(if byte is 0x80..=0x9f { extras[byte - 0x80] } else { Char(byte) })
  }

  text
}

// Returns none if the text has a character that this set lacks.
pub fn encode(text: Str) -> List<u8>? {
  var bytes = List<u8>()
  for char in text.chars {
    code = Int(char)
    bytes.push(
      if code is 0..=0x7f | 0xa0..=0xff { u8(code) } else { u8(0x80 + try extras.find(char)) }
    )
  }

  bytes
}

expect decode([0x80, 0x93, 0x97, 0x9f, 0xa9, 0xe9]) == "€“—Ÿ©é"
expect encode(each("♥", "\u{80}")) is none

test "every byte reads back the same" {
  bytes = List.filled_by(256, code => u8(code))
  expect encode(decode(bytes)) == bytes
}
