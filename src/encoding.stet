// Some Windows programs save text as UTF-16. That's converted to UTF-8 to be searched, and back
// again to be saved. Any other text is left as the bytes that it is.
import system

pub type Encoding = bytes | utf16_little | utf16_big

// Goes by the byte-order mark, so the start of a file is enough.
pub fn Encoding.of(start: [u8]) -> Encoding {
  match start {
    [0xff, 0xfe, ..] => :utf16_little
    [0xfe, 0xff, ..] => :utf16_big
    else => :bytes
  }
}

// Returns none for what isn't text, or couldn't be written back exactly.
pub fn Encoding.decode(self, take stored: List<u8>) -> List<u8>? {
  claim if self is :bytes and result is some(text) { text == old stored }

  if self is :bytes {
    return if stored.has(0) { none } else { stored }
  }

  var units = List<u16>()
  for at in 0..stored.size by 2 {
    units.push(try if self is :utf16_big { stored.be16(at) } else { stored.le16(at) })
  }

  text = Text.from_utf16(units)
  if units.has(0) or text.to_utf16() != units { none } else { text.into_bytes() }
}

// Returns none if the text has bytes that this encoding can't hold.
pub fn Encoding.encode(self, take text: List<u8>) -> List<u8>? {
  claim if self is :bytes { result == old text }

  if self is :bytes { return text }

  var stored = List<u8>()
  for unit in (try text.utf8()).to_utf16() {
    if self is :utf16_big { stored.put_be16(unit) } else { stored.put_le16(unit) }
  }

  stored
}

// How a path's bytes are read: as Linux reads a file's name, or as older programs wrote their
// texts. Windows-1252 has all of Latin-1's letters and marks.
pub type Alphabet = raw | windows_1252

pub fn Alphabet.text_of(self, written: [u8]) -> Text {
  if self is :raw { return system.decode_file_name(written) }

  var text = ""
  for byte in written { text.push_char(windows_1252[Int(byte)]) }
  text
}

// Returns none if the alphabet lacks one of the characters.
pub fn Alphabet.bytes_of(self, text: Str) -> List<u8>? {
  if self is :raw { return system.raw_name_bytes(text) }

  var written = List<u8>()
  for c in text.chars { written.push(u8(try windows_1252.find(c))) }
  written
}

// The bytes from 0x80 to 0x9f. Five of them are unused, and stay Latin-1's controls.
const windows_extras = "€\u{81}‚ƒ„…†‡ˆ‰Š‹Œ\u{8d}Ž\u{8f}\u{90}‘’“”•–—˜™š›œ\u{9d}žŸ"

// Each byte's character.
pub const windows_1252: List<Char> =
  List.filled_by(256, n => windows_extras.char_list().get(n - 0x80) else Char(u8(n)))

expect Encoding.utf16_big.decode([0xfe, 0xff, 0, 'a']) == copy "\u{feff}a".bytes
expect Encoding.utf16_little.decode([0xff, 0xfe, 0x00, 0xd8]) is none

test "what's read is written back exactly" (encoding: Encoding, stored: List<u8>) {
  if encoding.decode(stored) is some(text) { expect encoding.encode(text) == stored }
}
