// Moves drawn frames, and checks how the paths in their texts are rewritten.
import csv
import system
import ./drawn/archives { Folder, Mention, Pattern, Roll, Shelf, Sketch, shelf_of, unseen_profiles }
import ./drawn/orders { Order, request_for, request_of }
import ./drawn/shelves {
  DrawnFolders, applied, archive_of, bytes_at, change_in, change_on, followed,
}
import ./drawn/texts as drawn_texts { Coding, Format, Wording }
import ./escapes { Syntax }
import ./links { Folders }
import ./models/rules { checked_change, expect_rules_kept }
import ./paths

with Folders = DrawnFolders {}

test "wherever a frame goes, its paths to files that the program can't see lead there" (
  sketch: Sketch,
  mention: Mention,
  stops: [Folder; 3],
) {
  var scan = "{sketch.folder.path}/{sketch.title.text}.tif"
  var shelf = shelf_of([(sketch.folder, sketch.title)], [])
  text = Sketch { ..sketch, pattern: each(Pattern.sidecar, :note, :recipe, :story, :edit_folder) }
  line = Mention { ..mention, style: :relative }.line(text, each(unseen_profiles))
  shelf[text.path()] = text.coding.stored("#text\n{line}")
  for folder in stops {
    archive = archive_of(shelf)
    request = request_of(scan, :move(folder.path))
    change = change_in(archive, request)
    expect_rules_kept(shelf, request, change)
    shelf = applied(shelf, change)
    scan = "{folder.path}/{sketch.title.text}.tif"
  }
}

// Whether the way from `home` to `target` also leads to a file from home's folder edits.
fn is_read_from_own_folder(shelf: Shelf, home: Str, target: Str) -> Bool {
  shelf.has(paths.resolve("{home}/edits", paths.relative(home, target)))
}

// The note lies in the folder edits, and gives the way to b.tif from a.tif's folder.
test "a path that starts from the scans' folder leads to the same file, or the move is refused" (
  homes: (Folder, Folder),
  bystander: Folder,
  to: Folder,
  wording: u8,
) {
  (a, b) = ("{homes.0.path}/a.tif", "{homes.1.path}/b.tif")
  var shelf = shelf_of([(homes.0, :a), (homes.1, :b), (bystander, :b)], [])
  note = "edits/a.{each("pp3", "xmp", "json", "md")}"
  format = Format.of(note)
  line = Wording.of(format, wording).line(:relative, paths.relative(homes.0.path, b), false)
  shelf["{homes.0.path}/{note}"] = line.bytes
  if is_read_from_own_folder(shelf, homes.0.path, b) { return }

  archive = archive_of(shelf)
  moved = each(a, b)
  request = request_of(moved, :move(to.path))
  home = if moved == a { to.path } else { homes.0.path }
  change = change_in(archive, request) catch Refusal(_) {
    _ = shelf.swap_remove(moved)
    expect is_read_from_own_folder(shelf, home, if moved == b { "{to.path}/b.tif" } else { b })
    return
  }

  after = applied(shelf, change)
  (_, _, path) = drawn_texts.read_line(format, bytes_at(after, "{home}/{note}").utf8_lossy())
  expect bytes_at(after, followed(after, home, path)) == bytes_at(shelf, b)
}

table Scrap | text: Str {
  words     | " and so "
  slashes   | "//"
  dot       | "/./"
  bracket   | ")"
  quote     | "'"
  percent   | "%20"
  entity    | "&#233;"
  escape    | `\u00e9`
  accent    | "é"
  name      | "film.icc,"
}

test "whatever follows a path to an unknown file, a move changes only how far it climbs" (
  to: Folder,
  syntax: Syntax,
  scraps: [Scrap; 5],
) {
  from = each(Folder.roll, :june, :box)
  before = each("See ", "[raw](", "k='")
  rest = "raw{scraps.map(scrap => scrap.text).join("")}x.icc"
  name = match syntax {
    :prose => "a.txt"
    :plain => "a.pp3"
    :csv => "a.csv"
    :xml => "a.xmp"
    :json => "a.json"
  }

  shelf = Map.of_pairs<Text, List<u8>>([
    ("{from.path}/a.tif", []),
    ("{from.path}/{name}", "{before}{paths.relative(from.path, "/p")}{rest}".bytes),
  ])
  archive = archive_of(shelf)
  request = request_of("{from.path}/a.tif", :move(to.path))
  after = applied(shelf, change_in(archive, request))
  expect bytes_at(after, "{to.path}/{name}").utf8_lossy()
    == "{before}{paths.relative(to.path, "/p")}{rest}"
}

// Texts whose readers take some character for more than a part of a name.
table Holder    | file_name: Str | before: Str                      | behind: Str {
  commas        | "n.csv"        | "year,file,note\n1962,"          | ",lake; sharp\n"
  semicolons    | "n.CSV"        | "year;file;note\n1962;"          | ";lake, sharp\n"
  one_column    | "n.csv"        | ""                               | "\n"
  quoted_cell   | "n.csv"        | "1962,\"Gran\nis \"\"here\"\": " | ", left\"\n"
  after_quotes  | "n.csv"        | "\"Gran, left\","                | "\n"
  single_quotes | "n.toml"       | "title = \"Mum's\"\nnote = '"    | "'\n"
  after_words   | "n.toml"       | "note = 'see "                   | " too'\n"
  double_quotes | "n.toml"       | "note = \"it's "                 | " too\"\n"
  no_quotes     | "n.ini"        | "a = 'b'\nGran's file = "        | "\n"
}

// Whether the text's own reader would see this path, written as it is.
fn Holder.can_hold(self, path: Str) -> Bool {
  match self {
    :single_quotes | :after_words => not path.has('\'')
    :double_quotes => not path.has('\\')
    :no_quotes => true
    else => {
      separator: csv.Separator = if self is :semicolons { ';' } else { ',' }
      rows = csv.rows("{@before}{path}{@behind}", separator) catch _ { return false }
      rows.any(row => row.any(cell => cell.contains(path)))
    }
  }
}

test "a move is refused just if a text's own reader would misread the new path" {
  holder = each(Holder.all)
  text_path = "/p/{holder.file_name}"
  shelf = Map.of_pairs<Text, List<u8>>([
    ("/p/a.tif", []),
    ("/p/b.tif", []),
    ("/p/b.txt", holder.file_name.bytes),
    (text_path, "{holder.before}./a.tif{holder.behind}".bytes),
  ])

  archive = archive_of(shelf)
  for mark in ` !#$%&'()*+,-.:;=?@[\]^_{}~é`.chars {
    request = request_of("/p/a.tif", :move("/p/x{mark}y"))
    path = "./x{mark}y/a.tif"
    if holder.can_hold(path) {
      after = applied(shelf, change_in(archive, request))
      expect bytes_at(after, text_path).utf8_lossy() == "{holder.before}{path}{holder.behind}"
    } else {
      expect change_in(archive, request) fails Refusal { .. }
    }
  }
}

// Texts whose readers may take a # in a path for the start of something else.
table Page | file_name: Str | before: Str     | behind: Str | ends_at_hash: Bool {
  html     | "n.html"       | `<img src="`    | `">`        | true
  htm      | "N.HTM"        | "See <img src=" | ">"         | true
  yaml     | "n.yaml"       | "scan: "        | "\n"        | true
  yml      | "n.yml"        | `{"scan": "`    | `"}`        | true
  sidecar  | "n.xmp"        | `<x from="`     | `"/>`       | false
  note     | "n.html.txt"   | "#1 is "        | "."         | false
}

// The last is a name in Latin-1.
const folder_names: List<Text> = ["x", "x #2", "#3", "#2 #3", "x's", "é", "é é", "ë", "\u{10fee9}"]

test "a move is refused just if it adds a # or an accent that the text's reader would misread" {
  page = each(Page.all)
  coding: Coding? = each(none, :utf8, :utf16_big)  // With none, it's in Latin-1.
  is_url = each(false, true)
  for from in folder_names {
    // UTF-16 and JSON can't hold a name in Latin-1, and it would keep a text from being UTF-8.
    if from == folder_names[8] and (coding is not none or page is :yml) { continue }
    for to in folder_names {
      if to == folder_names[8] and (coding is some(:utf16_big) or page is :yml) { continue }
      old_url = "file:///p/{system.raw_name_bytes(from).percent_encode()}"
      line = "{page.before}{if is_url { old_url } else { "./{from}" }}/a.tif{page.behind}"
      stored = coding?.stored(line) else concat([system.raw_name_bytes(line), " ", [0xe0]])
      archive = archive_of(Map.of_pairs<Text, List<u8>>([
        ("/p/{from}/a.tif", []),
        ("/p/b.tif", []),
        ("/p/b.txt", page.file_name.bytes),
        ("/p/{page.file_name}", stored),
      ]))

      adds_hash = page.ends_at_hash and to.count("#") > from.count("#")
      adds_accent =
        coding is none and ["é", "ë", folder_names[8]].any(c => to.count(c) > from.count(c))
      request = request_of("/p/{from}/a.tif", :move("/p/{to}"))
      if (adds_hash or adds_accent) and not is_url {
        expect change_in(archive, request) fails Refusal { .. }
      } else {
        expect change_in(archive, request).steps.size == if from == to { 0 } else { 2 }
      }
    }
  }
}

fn in_windows_1252(shelf: Shelf) -> Shelf {
  Map.of_pairs(shelf.map((path, stored) => {
    (copy path, drawn_texts.in_windows_1252(stored.utf8_lossy()))
  }))
}

fn count_accents(stored: [u8]) -> Int { stored.utf8_lossy().count("é") }

// Each text's first line has an accent, so none passes for UTF-8.
test "texts in Windows-1252 have the same owners and updates as in UTF-8, unless an accent is added" (
  roll: Roll,
  order: Order,
) {
  var shelf = roll.shelf()
  for _, edit stored in shelf { stored = "#à{drawn_texts.read_text(stored).1}".into_bytes() }
  windows_shelf = in_windows_1252(shelf)
  (archive, windows_archive) = (archive_of(shelf), archive_of(windows_shelf))
  for path, file in archive.files { expect windows_archive.file(path).standing == file.standing }

  request = request_for(order, archive) else return
  change = checked_change(shelf, request) else return
  adds_accent = change.steps.any(step => {
    was = shelf[step.from].split('\n').map(line => count_accents(line))
    now = (step.contents else shelf[step.from]).split('\n').map(line => count_accents(line))
    List.filled_by(was.size, at => now[at] > was[at]).has(true)
  })

  windows_change = change_on(windows_shelf, request) catch Refusal(refusal) {
    expect adds_accent and refusal.message.contains("can't be written")
    return
  }

  expect not adds_accent
    and applied(windows_shelf, windows_change) == in_windows_1252(applied(shelf, change))
}
