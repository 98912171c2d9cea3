// Tells a text's syntax, and reads and writes the escapes of XML and JSON.
import codec
import html
import json

pub type Syntax = prose | plain | csv | xml | json

// `extension` is in lower case.
pub fn Syntax.of(extension: Str, text: [u8]) -> Syntax {
  match extension {
    "txt" | "md" => :prose
    "csv" => :csv
    "json" => :json
    "xmp" | "xml" => :xml
    else => Syntax.of_contents((text.strip_prefix("\u{feff}") else text).trim_start())
  }
}

// Many editors give XML or JSON an extension of their own.
fn Syntax.of_contents(text: [u8]) -> Syntax {
  match text {
    ['<', ..] => :xml
    ['{' | '[', ..] if json.find_error(text.utf8_lossy(), from_request: false) is none => :json
    else => :plain
  }
}

const markup = ascii_set("&<>\"'")

pub fn Syntax.escape(self, path: Str) -> Text {
  match self {
    :xml => codec.escape_markup(path, markup)
    :json => {
      quoted = json.quote(path)
      quoted[1..quoted.size - 1]
    }
    :prose | :plain | :csv => path
  }
}

pub fn Syntax.unescape(self, take written: Text) -> Text? {
  match self {
    :xml => html.unescape_attribute(written)
    :json => json.try_decode<Text>("\"{written}\"")
    :prose | :plain | :csv => written
  }
}

// Returns the character that the escape at the start of `text` stands for, and the escape's size.
pub fn Syntax.first_escape(self, text: [u8]) -> (Char, Size)? {
  shape =
    try Shape.all.first_where(shape => shape.syntax == self and text.starts_with(shape.opening))
  escape = try shape.at_start_of(text)
  (try @char_of(escape), escape.size)
}

// Returns the character that `text` ends with, which may be written as an escape.
pub fn Syntax.last_char(self, text: [u8]) -> Char? {
  for shape in Shape.all {
    if shape.syntax == self
        and shape.at_end_of(text) is some(escape)
        and @char_of(escape) is some(c) {
      return c
    }
  }

  if text.last() is some(last) and last < 0x80 { return Char(last) }

  tail = text.last_items(4)
  at = try tail.find_last_where(byte => byte is not 0x80..=0xbf)
  (c, size) = try tail.decode_char(at)
  if at + size == tail.size { c } else { none }
}

// Returns none unless it stands for just one character.
fn Syntax.char_of(self, escape: [u8]) -> Char? {
  [c] = (try @unescape(escape.utf8_lossy())).char_list() else return none
  c
}

// What an escape looks like. One with no `closing` is always `max_size` bytes long.
table Shape | syntax: Syntax | opening: Str | closing: u8? | max_size: Size {
  numbered  | :json          | `\u`         | none         | `\u00a0`.size
  short     | :json          | `\`          | none         | `\n`.size
  entity    | :xml           | "&"          | ';'          | "&#x0010ffff;".size
}

// `text` begins with the shape's opening.
fn Shape.at_start_of(self, text: [u8]) -> [u8]? {
  head = text.first_items(@max_size)
  closing = @closing else return head
  head[..(try head.find(closing)) + 1]
}

fn Shape.at_end_of(self, text: [u8]) -> [u8]? {
  if @closing is some(closing) {
    if text.last() != closing { return none }
    tail = text.last_items(@max_size)
    return tail[try tail.find_last(@opening[0])..]
  }

  at = text.size - @max_size
  if at < 0 or text[at] != @opening[0] { return none }

  // A backslash that's escaped itself opens nothing.
  is_escaped = (at - text[..at].trim_end_chars(`\`).size) % 2 == 1
  if is_escaped { none } else { text[at..] }
}
