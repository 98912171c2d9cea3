import json
import unicode
import ./drawn/texts

const existing: List<Text> = [
  "/p/roll/a.tif",
  "/p/roll/b.tif",
  "/p/roll/Mum & Dad é.tif",
  "/p/roll/gran's a.tif",
  "/p/roll/a.tif copy.jpg",
  "/p/presets/warm.pp3",
]

const tree = Tree { folders: Set.of<Text>(["/p/presets", "/p/roll", "/p/roll/old box"]) }

type NoFolders {}

NoFolders is Folders {
  fn look_up(self, _path: Str) -> Found { :nothing }
}

with Folders = NoFolders {}

const in_roll = Place { folder: "/p/roll", home: "/p/roll" }

fn targets(file_name: Str, text: [u8], place: Place = in_roll) -> List<Text> {
  document = Document.of(file_name, copy text) else panic("it isn't text")
  found = document.references(place, tree, path => existing.has(path))
  found.map(reference => reference.target.trim_prefix("/p/roll/"))
}

test "a name is found however it's set off" {
  text = each(
    "a.tif",
    "Source=a.tif\r\n",
    `<x DerivedFrom="a.tif"/>`,
    "<x>a.tif</x>",
    "src: 'a.tif'",
    "Gran is in a.tif.",
    "\u{feff}a.tif",
    "see “a.tif”",
    "[gran](./a.tif)",
    "f=/p/roll/a.tif",
    "f=../roll/a.tif",
    "file:///p/roll/a.tif",
    "f=file:a.tif",
  )
  expect targets("x.pp3", text) == ["a.tif"]
}

// Every character of Unicode's first plane that has one of these categories.
fn characters(categories: [unicode.Category]) -> List<Char> {
  var found = List<Char>()
  for code in 0..=0xffff {
    if Char.of(u32(code)) is some(c) and categories.has(unicode.category(c)) { found.push(c) }
  }

  found
}

// As Python writes JSON, with an escape for all but printable ASCII.
fn ascii_json(text: Str) -> Text {
  escaped = json.quote(text).char_list().map(c => {
    if Int(c) < 0x80 { "{c}" } else { "\\u{Int(c).hex(4)}" }
  })

  "\{\"note\": {escaped.join("")}}"
}

// XML with a number for all but letters and dots.
fn ascii_xml(text: Str) -> Text {
  escaped = text.char_list().map(c => if c is 'a'..='z' | '.' { "{c}" } else { "&#{Int(c)};" })
  "<note>{escaped.join("")}</note>"
}

test "any space, quote or bracket sets a name off, in a note, in XML and in JSON by any name" {
  json_file = each("x.json", "x.on1")
  marks = characters([
    :space_separator,
    :line_separator,
    :initial_punctuation,
    :final_punctuation,
    :open_punctuation,
    :close_punctuation,
  ])

  for mark in marks + ['\n', '\r', '\t', '"'] {
    note = "see{mark}a.tif{mark}too"
    expect targets("x.txt", note) == ["a.tif"]
    expect targets("x.xmp", ascii_xml(note)) == ["a.tif"]
    expect targets(json_file, ascii_json(note)) == ["a.tif"]
  }
}

test "a name doesn't begin after a letter or an accent, even one that's escaped" {
  letter = each("", "n")
  for mark in characters([:lowercase_letter, :nonspacing_mark]) + ['\\'] {
    note = "{mark}{letter}a.tif"
    expect targets("x.txt", note) == [] and targets("x.json", ascii_json(note)) == []
    expect targets("x.xmp", ascii_xml(note)) == []
  }
}

test "any two characters around a name count in Windows-1252 as they do in UTF-8" {
  (file_name, start, end) =
    each(("x.txt", "", ""), ("x.xmp", `<x f="`, `"/>`), ("x.on1", `["\n.\/b.tif", "`, `"]`))
  name = each("a.tif", "Mum & Dad é.tif")
  for mark in texts.windows_characters {
    for other in "É“ ".chars {
      for text in ["{start}{other}{mark}{name}{other}{end}", "{start}{other}{name}{mark}{end}"] {
        stored = texts.in_windows_1252(text)
        if stored.utf8() is none {
          expect targets(file_name, stored) == targets(file_name, text)
        }
      }
    }
  }
}

const upper_bytes: List<u8> = List.filled_by(128, n => u8(128 + n))

expect Alphabet.windows_1252.text_of(upper_bytes).char_list() == texts.windows_characters
expect Alphabet.windows_1252.bytes_of(Alphabet.windows_1252.text_of(upper_bytes)) == upper_bytes
expect Alphabet.windows_1252.bytes_of("Łódź") is none

test "part of another name isn't a reference" {
  text = each(
    "aa.tif",
    "a.tiff",
    "a.tif.bak",
    "a.tif_2",
    "old-a.tif",
    "other/a.tif",
    `C:\scans\a.tif`,
    "éa.tif",
    "http://p/roll/a.tif",
    `f="copy of a.tif"`,
    "/q/roll/a.tif",
  )
  expect targets("x.pp3", text) == []
}

// What may come before a name in a web address.
table Crumb | text: Str {
  page      | "/wiki/File:"
  query     | "?file="
  next      | "&f="
  comma     | ","
  semicolon | ";"
  bar       | "|"
  dash      | "–"
  up        | "=../"
  local     | "=file:///p/roll/"
  absolute  | "=/p/roll/"
  name      | ":a.tif"
}

fn as_cell(text: Str, separator: Str) -> Text {
  if text.contains(separator) or text.has('"') { "\"{text.replace("\"", "\"\"")}\"" } else { text }
}

test "no reference begins in a web address, and one may begin right after it" (
  crumbs: List<Crumb>,
) {
  scheme = each("http://", "https://", "HTTPS://")
  address = "{scheme}example.org{crumbs.map(crumb => crumb.text).join("")}a.tif"
  for mark in " \t\n\u{a0}\"'`“”«»()[]\{}<>".chars {
    note = "b.tif,{address}{mark}b.tif too"
    stored = texts.in_windows_1252("{note} à")
    expect targets("x.txt", note) == ["b.tif", "b.tif"]
    expect targets("x.txt", stored) == ["b.tif", "b.tif"]
    expect targets("x.xmp", ascii_xml(note)) == ["b.tif", "b.tif"]
    expect targets("x.json", ascii_json(note).replace("/", `\/`)) == ["b.tif", "b.tif"]
  }

  for separator in [",", ";"] {
    cells: List<Str> = [`"Gran, left; Mum"`, `5" wide`, as_cell(address, separator), "b.tif"]
    expect targets("x.csv", cells.join(separator)) == ["b.tif"]
  }
}

expect targets("x.txt", "http:a.tif, https:/x,b.tif") == ["a.tif", "b.tif"]

test "the longest name wins" {
  expect targets("x.txt", "see gran's a.tif and a.tif copy.jpg, b.tif")
    == ["gran's a.tif", "a.tif copy.jpg", "b.tif"]
  expect targets("x.xmp", `f="a.tif b.tif"`) == ["a.tif", "b.tif"]
}

test "a reference is the path alone, whatever stands before it" {
  words = each("see ", "k=", "k: ", "a/b or ", "../raw or ", "“", "50% of ", "see\n")
  path = each("../../p/roll/a.tif", "./b.tif", "/p/roll/b.tif", "../../../icc/my film.icc")
  (syntax, quote) = each((Syntax.prose, ""), (:plain, ""), (:plain, "\""), (:xml, "\""))
  text = "{quote}{words}{path}{quote}"
  found = Document { bytes: text.bytes, syntax }.references(in_roll, tree, p => existing.has(p))
  expect found.map(reference => Text(text[reference.start..reference.end])) == [Text(path)]
}

expect targets("x.json", `["see ..\/..\/p\/roll\/a.tif"]`) == ["a.tif"]
expect targets("x.txt", "see old box/../a.tif or .hidden/../b.tif") == ["a.tif", "b.tif"]
expect targets("x.txt", "see../../a.tif #../../a.tif ../x or#../../roll/a.tif") == []

test "escapes are read" {
  (file_name, text) = each(
    ("x.xmp", `<x f="Mum &amp; Dad &#233;.tif"/>`),
    ("x.json", `{"f": ".\/Mum & Dad \u00e9.tif"}`),
    ("x.md", "[x](Mum%20%26%20Dad%20%C3%A9.tif)"),
  )
  expect targets(file_name, text) == ["Mum & Dad é.tif"]
}

expect targets("x.pp3", "../../icc/my film.icc a.tif") == ["/icc/my film.icc", "a.tif"]
expect targets("x.pp3", "a.tif", Place { folder: "/p/roll/edits", home: "/p/roll" }) == ["a.tif"]

table Piece | text: Str {
  name      | "a.tif"
  tail      | " copy.jpg"
  up        | "../"
  space     | " "
  quote     | "\""
  dot       | "."
  odd       | "%é&\\"
}

test "references are in order and apart" (pieces: List<Piece>, syntax: Syntax) {
  bytes = pieces.map(piece => piece.text).join("").into_bytes()
  var at = 0
  for reference in Document { bytes, syntax }.references(
    in_roll,
    tree,
    path => existing.has(path),
  ) {
    expect at <= reference.start < reference.end <= bytes.size
    at = reference.end
  }
}
