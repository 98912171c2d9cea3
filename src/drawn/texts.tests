// Writes paths into drawn texts as other programs would, and reads them back as those programs
// would. None of this calls the code that finds or rewrites references.
import json

pub type Format = plain | xml | json | markdown

pub fn Format.of(path: Str) -> Format {
  match path.cut_last('.').1 else "" {
    "xmp" => :xml
    "json" => :json
    "md" => :markdown
    else => :plain
  }
}

// What's around the path on a line. A line has the first wording of its format that it fits.
pub table Wording | format: Format | before: Str                | behind: Str {
  sentence        | :plain         | "Gran is also in "         | ", at the lake."
  key             | :plain         | "Preset="                  | ""
  windows         | :plain         | "Fichier lié="             | "\r"
  quoted          | :plain         | "Note=\"She is in "        | "\""
  slashed         | :plain         | "On 3/6/1962: "            | "."
  climbing        | :plain         | "From ../negatives to "    | ""
  french          | :plain         | "Voir «\u{a0}"             | "\u{a0}»"
  curly           | :plain         | "Like “"                   | "”…"
  sourced         | :plain         | "http://x.org/?f=a.tif "   | " http://x.org/F:b.tif"
  bare            | :plain         | ""                         | ""
  attribute       | :xml           | `<x n="&#233;" from="`     | `"/>`
  apostrophes     | :xml           | "<x from='"                | "' to='&lt;'/>"
  element         | :xml           | "<from>"                   | "</from>"
  remark          | :xml           | "<n>Mum &amp; Dad are in " | "</n>"
  member          | :json          | `"from": "`                | `",`
  comment         | :json          | `"n": "\"Mum\"\tis in `    | `",`
  next_line       | :json          | `"n": "Same day:\n`        | `\nSharp.",`
  item            | :json          | `["\u00e9", "`             | `", 1.5e3]`
  picture         | :markdown      | "![Gran, 50%]("            | ")"
  link            | :markdown      | "(See [this]("             | ` "the lake").`
  code            | :markdown      | "*Gran* is in `"           | "`."
}

pub fn Wording.of(format: Format, choice: u8) -> Wording {
  fitting = Wording.all.filter(wording => wording.format == format)
  fitting[Int(choice) % fitting.size]
}

pub type Style = relative | absolute | file_url | localhost_url

// `path` is absolute unless the style is relative. Some programs escape more than they have to.
pub fn Wording.line(self, style: Style, path: Str, escapes_more: Bool) -> Text {
  var written: Text = path

  // In a setting's quotes or tags, a name that follows a word would be the end of a longer name.
  if self is :quoted | :remark | :comment and path[0] is not '.' | '/' { written.insert(0, "./") }
  if self is :picture | :link or style is :file_url | :localhost_url {
    written = as_url(written, escapes_more)
  }

  if style is :file_url { written.insert(0, "file://") }
  if style is :localhost_url { written.insert(0, "file://localhost") }
  "{@before}{@format.escape(written, escapes_more)}{@behind}"
}

// Returns what `line` was given. It fails the test if the format's reader would balk.
pub fn read_line(format: Format, line: Str) -> (Wording, Style, Text) {
  wording = Wording.all.first_where(
    w => w.format == format and line.starts_with(w.before) and line.ends_with(w.behind)
  ) else panic("the words around a path have changed: {line}")
  written = format.unescape(line.trim_prefix(wording.before).trim_suffix(wording.behind))
  if written.strip_prefix("file://localhost") is some(url) {
    return (wording, :localhost_url, from_url(url))
  }

  if written.strip_prefix("file://") is some(url) { return (wording, :file_url, from_url(url)) }

  style: Style = if written.starts_with("/") { :absolute } else { :relative }
  (wording, style, if wording is :picture | :link { from_url(written) } else { written })
}

const not_in_urls = ascii_set(" #?()")

fn as_url(path: Str, escapes_more: Bool) -> Text {
  url = path
    .replace("%", "%25")
    .replace(" ", "%20")
    .replace("#", "%23")
    .replace("'", "%27")
    .replace("(", "%28")
    .replace(")", "%29")
  if escapes_more { url.replace("é", "%c3%a9").replace("&", "%26") } else { url }
}

fn from_url(url: Str) -> Text {
  expect url.bytes.find_in(not_in_urls) is none
  url.bytes.percent_decode()?.into_text() else panic("{url} isn't a URL")
}

const entities: List<(Text, Text)> = [
  ("'", "&#39;"),
  ("'", "&apos;"),
  ("é", "&#233;"),
  ("&", "&amp;"),
]

fn Format.escape(self, path: Str, escapes_more: Bool) -> Text {
  match self {
    :xml => {
      escaped = path.replace("&", "&amp;").replace("'", "&apos;")
      if escapes_more { escaped.replace("é", "&#233;") } else { escaped }
    }
    :json if escapes_more => path.replace("/", `\/`).replace("é", `\u00e9`)
    :json | :plain | :markdown => path
  }
}

fn Format.unescape(self, written: Str) -> Text {
  match self {
    :xml => {
      expect written.count("&") == entities.sum(((_, entity)) => written.count(entity))
      expect not written.has('\'')
      var path: Text = written
      for (character, entity) in entities { path = path.replace(entity, character) }
      path
    }
    :json => json.decode_strict<Text>("\"{written}\"") catch e { panic("{written}: {e}") }
    :plain | :markdown => written
  }
}

// How a text is saved. All but the first begin with a byte-order mark.
pub type Coding = utf8 | marked_utf8 | utf16_little | utf16_big

pub fn Coding.stored(self, text: Str) -> List<u8> {
  marked = "\u{feff}{text}"
  match self {
    :utf8 => text.bytes
    :marked_utf8 => marked.bytes
    :utf16_little => marked.to_utf16().flat_map(unit => copy unit.le_bytes()[..])
    :utf16_big => marked.to_utf16().flat_map(unit => copy unit.be_bytes()[..])
  }
}

pub fn read_text(stored: [u8]) -> (Coding, Text) {
  coding = Coding.all.last_where(coding => stored.starts_with(coding.stored(""))) else never
  rest = stored[coding.stored("").size..]
  text = match coding {
    :utf8 | :marked_utf8 => rest.utf8_lossy()
    :utf16_little => Text.from_utf16(rest.chunks(2).map(pair => pair.le16(0) else 0))
    :utf16_big => Text.from_utf16(rest.chunks(2).map(pair => pair.be16(0) else 0))
  }

  expect coding.stored(text) == stored
  (coding, text)
}

// The code points of Windows-1252's bytes from 0x80 to 0x9f, as Python's cp1252 has them.
const windows_codes: List<Int> = [
  0x20ac, 0x81, 0x201a, 0x192, 0x201e, 0x2026, 0x2020, 0x2021, 0x2c6, 0x2030, 0x160,
  0x2039, 0x152, 0x8d, 0x17d, 0x8f, 0x90, 0x2018, 0x2019, 0x201c, 0x201d, 0x2022,
  0x2013, 0x2014, 0x2dc, 0x2122, 0x161, 0x203a, 0x153, 0x9d, 0x17e, 0x178,
]

// All of its characters beyond ASCII, in order.
pub const windows_characters: List<Char> =
  List.filled_by(128, n => Char.of(u32(windows_codes.get(n) else (128 + n))) else never)

pub fn in_windows_1252(text: Str) -> List<u8> {
  text.char_list().map(c => {
    u8(if Int(c) < 128 { Int(c) } else { 128 + (windows_characters.find(c) else never) })
  })
}
