// How a text is stored, and how its bytes are read. UTF-16 is converted to UTF-8 to be searched,
// and back again to be saved. Any other text is left as the bytes that it is.
import system

// A `legacy` text is in some older encoding, which nothing tells. It's read both by its bytes and
// as Windows-1252.
pub type Encoding = utf8 | legacy | utf16_little | utf16_big

pub fn Encoding.of(stored: [u8]) -> Encoding {
  if marked_utf16(stored) is some(utf16) { return utf16 }
  if stored.utf8() is none { :legacy } else { :utf8 }
}

fn marked_utf16(start: [u8]) -> Encoding? {
  match start {
    [0xff, 0xfe, ..] => :utf16_little
    [0xfe, 0xff, ..] => :utf16_big
    else => none
  }
}

// The start of a file is enough to rule out most that aren't text.
pub fn may_begin_text(start: [u8]) -> Bool { marked_utf16(start) is not none or not start.has(0) }

// Whether the two would store one text as the same bytes. A text in UTF-8 becomes a legacy one if
// it gains a name that isn't UTF-8.
pub fn Encoding.stores_like(self, other: Encoding) -> Bool {
  self == other or (self is :utf8 | :legacy and other is :utf8 | :legacy)
}

// Returns the byte's character in Windows-1252, if the text is also read that way.
pub fn Encoding.legacy_char(self, byte: u8) -> Char? {
  if self is :legacy { windows_1252[Int(byte)] } else { none }
}

// Returns none for what isn't text, or couldn't be written back exactly.
pub fn Encoding.decode(self, take stored: List<u8>) -> List<u8>? {
  claim if self is :utf8 | :legacy and result is some(text) { text == old stored }

  if self is :utf8 | :legacy {
    return if stored.has(0) { none } else { stored }
  }

  var units = List<u16>()
  for at in 0..stored.size by 2 {
    units.push(try if self is :utf16_big { stored.be16(at) } else { stored.le16(at) })
  }

  text = Text.from_utf16(units)
  if units.has(0) or text.to_utf16() != units { none } else { text.into_bytes() }
}

// Returns none if the text has bytes that this encoding can't hold.
pub fn Encoding.encode(self, take text: List<u8>) -> List<u8>? {
  claim if self is :utf8 | :legacy { result == old text }

  if self is :utf8 | :legacy { return text }

  var stored = List<u8>()
  for unit in (try text.utf8()).to_utf16() {
    if self is :utf16_big { stored.put_be16(unit) } else { stored.put_le16(unit) }
  }

  stored
}

// How one path is read: as Linux reads a file's name, or in Windows-1252, which has all of
// Latin-1's letters and marks. A legacy text may have paths of both kinds.
pub type Alphabet = raw | windows_1252

// Whether a path that's written like this has a reading of its own in that alphabet.
pub fn Encoding.is_read_in(self, alphabet: Alphabet, written: [u8]) -> Bool {
  alphabet is :raw or (self is :legacy and not written.is_ascii())
}

pub fn Alphabet.text_of(self, written: [u8]) -> Text {
  if self is :raw { return system.decode_file_name(written) }

  var text = ""
  for byte in written { text.push_char(windows_1252[Int(byte)]) }
  text
}

// Returns none if the alphabet lacks one of the characters.
pub fn Alphabet.bytes_of(self, text: Str) -> List<u8>? {
  if self is :raw { return system.raw_name_bytes(text) }

  var written = List<u8>()
  for c in text.chars { written.push(u8(try windows_1252.find(c))) }
  written
}

// The bytes from 0x80 to 0x9f. Five of them are unused, and stay Latin-1's controls.
const windows_extras = "€\u{81}‚ƒ„…†‡ˆ‰Š‹Œ\u{8d}Ž\u{8f}\u{90}‘’“”•–—˜™š›œ\u{9d}žŸ"

// Each byte's character.
const windows_1252: List<Char> =
  List.filled_by(256, n => windows_extras.char_list().get(n - 0x80) else Char(u8(n)))

expect Encoding.utf16_big.decode([0xfe, 0xff, 0, 'a']) == copy "\u{feff}a".bytes
expect Encoding.utf16_little.decode([0xff, 0xfe, 0x00, 0xd8]) is none

test "what's read is written back exactly" (encoding: Encoding, stored: List<u8>) {
  if encoding.decode(stored) is some(text) { expect encoding.encode(text) == stored }
}
