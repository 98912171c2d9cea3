// Finds the names of other files inside a text. Every editor has its own format, so this parses
// none of them. It looks for something that ends like a file name, and reads leftward from there
// for the longest path that leads to a file. That way a name may have spaces in it.
//
// Its part addresses finds the web addresses to pass over, and its part rewriting writes new paths.
part addresses, rewriting

import system
import unicode
import ./csv_cells
import ./encoding { Alphabet, Encoding }
import ./escapes { Syntax }
import ./links { Folders, Found, Route }
import ./names
import ./paths

// `bytes` are already decoded, and `encoding` is how the file stores them.
pub data Document {
  bytes: List<u8>,
  syntax: Syntax,
  encoding: Encoding = :utf8,
  misreads_hash: Bool = false,  // Its reader may take a # for a fragment or a comment.
}

// Returns none if the file isn't text.
pub fn Document.of(file_name: Str, take stored: List<u8>) -> Document? {
  encoding = Encoding.of(stored)
  bytes = try encoding.decode(stored)
  extension = names.extension_of(file_name).lower_ascii()
  syntax = Syntax.of(extension, bytes)
  misreads_hash = extension is "html" | "htm" | "yaml" | "yml"
  Document { bytes, syntax, encoding, misreads_hash }
}

// Where a document is. A relative path in it starts from its folder, or else from its home.
pub data Place { folder: Text, home: Text }

// The folders that were surveyed, and the paths where the survey stopped, such as a link or a
// hidden folder.
pub data Tree { folders: Set<Text>, unseen: Set<Text> = Set() }

fn Tree.hides(self, path: Str) -> Bool {
  var above = path
  while not above.is_empty() {
    if @unseen.has(above) { return true }
    above = paths.folder_of(above)
  }

  false
}

// The survey has seen all that's in its own folders, so only other paths are looked up.
fn Tree.look_up(self, path: Str) -> Found {
  if @folders.has(path) { return :folder }
  if @folders.has(paths.folder_of(path)) and not @unseen.has(path) { return :nothing }
  Folders.look_up(path)
}

fn Tree.route(self, base: Str, path: Str) -> Route {
  links.route(base, path, folder => @look_up(folder))
}

pub type Anchor = folder | home | absolute

// The document's bytes from `start` to `end` are `path`, once their escapes are read. That leads
// from `anchor`, through any linked folders, to the absolute path `target`. If no file is known
// there, nothing shows where the path really ends, and it may run on into the words after it.
// `twin` is another file that the same bytes name in Windows-1252, if both are there. The text
// is tied to that one too, but only `target` is kept up.
pub data Reference {
  start: Size,
  end: Size,
  path: Text,
  target: Text,
  anchor: Anchor,
  is_url: Bool,
  passes_link: Bool,
  alphabet: Alphabet,
  is_known: Bool = false,
  twin: Text? = none,
}

pub spec fn Reference.names(self, path: Text) -> Bool { @target == path or @twin == path }

// Linux's limits on a name and a path, allowing for escapes.
const max_name_bytes = 255 * 3
pub const max_path_bytes = 4096

const alphanumerics = ascii_set_where(c => c is 'a'..='z' | 'A'..='Z' | '0'..='9')
const openers = ascii_set(" \t\r\n\"'`=:;,<>()[]\{}|*")
const never_in_paths = ascii_set("\t\r\n\"<>|")

// Returns the references in order. They don't overlap. `exists` says where there's a file.
pub fn Document.references(
  self,
  place: Place,
  tree: Tree,
  exists: fn(Str) -> Bool,
) -> List<Reference> {
  claim @has_paths_at(result)

  addresses = @addresses()
  var found = List<Reference>()
  for dot, byte in @bytes {
    if byte != '.' { continue }
    end = @bytes.skip(dot + 1, alphanumerics)
    if not @bytes[dot + 1..end].any(c => c.is_letter()) or not @ends_name(end) { continue }
    if @syntax is :json and @bytes[end..].starts_with(`\/`) { continue }  // That was a folder.
    reference = @longest_reference(end, found, addresses, place, tree, exists) else continue

    // The one before was only the beginning of this name, as in "a.tif copy.jpg".
    if found.last() is some(last) and last.end > reference.start { _ = found.pop() }
    found.push(reference)
  }

  found
}

pub spec fn Document.has_paths_at(self, found: [Reference]) -> Bool {
  (every reference in found { @is_one_path(reference) })
    and every at in 1..found.size { found[at - 1].end <= found[at].start }
}

// A reference never takes in a line break, a tab, a double quote or a tag's bracket.
spec fn Document.is_one_path(self, reference: Reference) -> Bool {
  reference.start < reference.end <= @bytes.size and every at in reference.start..reference.end {
    @bytes[at] is not '\n' | '\r' | '\t' | '"' | '<' | '>'
  }
}

// A relative path counts even if no file is known there, if it begins with ../, passes a link or
// leads where the survey didn't go. It begins at the nearest such place, since one before that
// begins another path.
fn Document.longest_reference(
  self,
  end: Size,
  earlier: [Reference],
  addresses: [Address],
  place: Place,
  tree: Tree,
  exists: fn(Str) -> Bool,
) -> Reference? {
  proved require end <= @bytes.size
  claim if result is some(reference) {
    @is_one_path(reference) and reference.start >= (earlier.get(earlier.size - 2)?.end else 0)
  }

  previous_end = earlier.last()?.end else 0
  lowest_start = max(earlier.get(earlier.size - 2)?.end else 0, end - max_path_bytes)
  var known: Reference? = none, unknown: Reference? = none, name_size = 0
  for start in reverse lowest_start..end {
    invariant every at in start..end { @bytes[at] is not '\n' | '\r' | '\t' | '"' | '<' | '>' }

    name_size = if @bytes[start] == '/' { 0 } else { name_size + 1 }
    if never_in_paths.has(@bytes[start]) or name_size > max_name_bytes { break }
    if not @may_start(start, end, previous_end) or is_in_address(addresses, start) { continue }

    readings = @readings(start, end, place, tree)
    if readings.first_where(reading => exists(reading.target)) is some(reading) {
      twin =
        readings.first_where(other => other.alphabet != reading.alphabet and exists(other.target))
      known = Reference { ..reading, is_known: true, twin: twin.map(other => copy other.target) }
    } else if unknown is none and start >= previous_end {
      unknown = @unknown_reading(start, readings, tree)
    }
  }

  known else unknown
}

fn Document.unknown_reading(self, start: Size, readings: [Reference], tree: Tree) -> Reference? {
  claim if result is some(reading) { readings.has(reading) }

  hidden = readings.filter(reading => {
    reading.anchor is not :absolute and (reading.passes_link or tree.hides(reading.target))
  })

  if hidden.is_empty() and not @climbs(start) { return none }

  fitting = if hidden.is_empty() { readings } else { hidden[..] }
  is_link = @is_markdown_link(start)
  fitting.first_where(reading => reading.is_url == is_link) else fitting.first()
}

fn Document.ends_name(self, end: Size) -> Bool {
  rest = @bytes[end..]
  next = rest.first() else return true
  if next == '.' {
    return not (rest.get(1) is some(after) and alphanumerics.has(after))
  }

  if next >= 0x80 {
    return (rest.decode_char(0) is some((c, _)) and sets_off(c)) or @is_legacy_mark(next)
  }

  next is not '_' | '-' | '/' | '~'
}

fn Document.may_start(self, start: Size, end: Size, previous_end: Size) -> Bool {
  before = @bytes[..start]
  if @is_file_url(start) { return true }
  if @bytes[start..].starts_with("//") or @bytes[start..].starts_with(`\/\/`) { return false }
  if before.is_empty() { return true }
  is_plainly_path = @bytes[start] is '.' | '/' or @bytes[start..].starts_with(`\/`)
  if @ends_longer_name(start, end, previous_end) and not is_plainly_path { return false }

  (@syntax.last_char(before) is some(c) and sets_off(c)) or @is_legacy_mark(@bytes[start - 1])
}

// Whether the byte is a space or a punctuation mark beyond ASCII, in a legacy text.
fn Document.is_legacy_mark(self, byte: u8) -> Bool {
  byte >= 0x80 and @encoding.legacy_char(byte) is some(c) and sets_off(c)
}

// Beyond ASCII, that's any space or punctuation, or the byte-order mark.
fn sets_off(c: Char) -> Bool {
  if Int(c) < 0x80 { return openers.has(u8(Int(c))) }
  c.is_space() or c == '\u{feff}' or unicode.category(c).label.starts_with("P")
}

// Whether a name here would only be the end of one. A setting such as "copy of a.tif" names a file
// of its own, even if that's missing.
fn Document.ends_longer_name(self, start: Size, end: Size, previous_end: Size) -> Bool {
  before = @bytes[..start]
  is_quoted_value = @syntax is not :prose and @bytes.get(end) is some('"' | '<')
  follows_word = before.ends_with(" ") and before.get(start - 2) is some(c) and alphanumerics.has(c)
  is_quoted_value and follows_word and start - 1 != previous_end
}

// Some programs write every slash in JSON as \/.
fn Document.climbs(self, start: Size) -> Bool {
  @bytes[start..].starts_with("../") or (@syntax is :json and @bytes[start..].starts_with(`..\/`))
}

fn Document.is_file_url(self, start: Size) -> Bool {
  before = @bytes[..start].strip_suffix("localhost") else @bytes[..start]
  before.ends_with("file://") or before.ends_with(`file:\/\/`)
}

fn Document.is_markdown_link(self, start: Size) -> Bool { @bytes[..start].ends_with("](") }

// Returns what these bytes could refer to, with the likeliest first.
fn Document.readings(self, start: Size, end: Size, place: Place, tree: Tree) -> List<Reference> {
  claim every reading in result { reading.start == start and reading.end == end }

  var spellings = List<(Text, Bool, Alphabet)>()
  is_file_url = @is_file_url(start)
  for alphabet in Alphabet.all {
    if not @encoding.is_read_in(alphabet, @bytes[start..end]) { continue }
    written = @syntax.unescape(alphabet.text_of(@bytes[start..end])) else continue
    if not is_file_url { spellings.push((written, false, alphabet)) }
    if (is_file_url or written.has('%')) and from_url(written) is some(decoded) {
      spellings.push((decoded, true, alphabet))
    }
  }

  var readings = List<Reference>()
  for (path, is_url, alphabet) in spellings {
    anchors: List<Anchor> = if path.starts_with("/") { [:absolute] } else { [:folder, :home] }
    for anchor in anchors {
      way = tree.route(place.base(anchor), path)
      if not way.detours.all(folder => may_be_folder(folder, tree)) { continue }
      passes_link = not way.links.is_empty()
      readings.push(Reference {
        start,
        end,
        path,
        target: way.end,
        anchor,
        is_url,
        passes_link,
        alphabet,
      })
    }
  }

  readings
}

fn from_url(url: Str) -> Text? { system.decode_file_name(try url.bytes.percent_decode()) }

const word_characters =
  ascii_set_where(c => c is 'a'..='z' | 'A'..='Z' | '0'..='9' | '.' | '_' | '-')

// In "see ../../a.tif", "see .." is no folder for the second `..` to leave. A folder may be on a
// disk that isn't there, so a name that's one plain word is trusted too.
fn may_be_folder(path: Str, tree: Tree) -> Bool {
  name = paths.name_of(path)
  tree.look_up(path) is :folder
    or (name.bytes.all(c => word_characters.has(c)) and not name.ends_with("."))
}

fn Place.base(self, anchor: Anchor) -> Str {
  match anchor {
    :folder => @folder
    :home => @home
    :absolute => ""
  }
}
