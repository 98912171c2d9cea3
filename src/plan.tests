// Runs drawn commands on drawn archives, in memory, and checks each against the models.
import csv
import system
import ./drawn/archives {
  Folder, Mention, Pattern, Roll, Shelf, Sketch, Title, in_two_folders, named_after, shelf_of,
  unseen_profiles,
}
import ./drawn/orders { Album, Order, Picks, request_for, request_of }
import ./drawn/shelves {
  DrawnFolders, applied, archive_of, bytes_at, change_in, change_on, followed, meaning,
  with_new_copies,
}
import ./drawn/texts as drawn_texts { Coding, Format, Wording }
import ./links { Folders }
import ./models/excuses { is_fair_copy_refusal, may_copy_again }
import ./models/only_new { expect_first_suffixes }
import ./models/ownership { expect_true_standings, home_and_title, in_bin, is_scan }
import ./models/rules { checked_change, expect_rules_kept }
import ./references { Syntax }

with Folders = DrawnFolders {}

test "any commands keep the rules" (
  scans: [(Folder, Title); 4],
  sketches: [Sketch; 8],
  orders: [Order; 5],
) {
  var shelf = shelf_of(scans, sketches)
  for order in orders {
    request = request_for(order, archive_of(shelf)) else return
    shelf = applied(shelf, checked_change(shelf, request) else continue)
  }
}

// The scans lie in a folder or two, and a command takes whole folders.
test "a roll keeps the rules" (
  titles: [Title; 5],
  sketches: [Sketch; 8],
  folders: (Folder, Folder),
  orders: [Order; 3],
) {
  scans = in_two_folders(titles, folders)
  var shelf = shelf_of(scans, named_after(scans, sketches, count: 5))
  for order in orders {
    if order is :rename(_, _) { continue }
    archive = archive_of(shelf)
    picked = request_for(order, archive) else return
    rolls = picked.scans.map(scan => Text(paths.folder_of(scan)))
    request = Request {
      ..picked,
      scans: Set.of(archive.files.keys().filter(path => {
        archive.file(path).standing is :scan and rolls.has(paths.folder_of(path))
      })),
    }

    shelf = applied(shelf, checked_change(shelf, request) else continue)
  }
}

// The identities of a scan's companions, and of those among them that are named after it.
fn companions_of(shelf: Shelf, scan: Str) -> (Set<Text>, Set<Text>) {
  var all = Set<Text>(), named = Set<Text>()
  for path, file in archive_of(shelf).files {
    :owned(owners, named_after) = file.standing else continue
    if owners.has(scan) { _ = all.add(meaning(shelf, path)[0]) }
    if named_after == scan { _ = named.add(meaning(shelf, path)[0]) }
  }

  (all, named)
}

// Most of the files here are named after a scan, and other frames may be in the bin already.
test "a frame that's discarded and moved straight back has the same companions" (
  scans: [(Folder, Title); 4],
  sketches: [Sketch; 8],
  earlier: [u8; 2],
  later: Order,
) {
  var shelf = shelf_of(scans, named_after(scans[..3], sketches, count: 6))
  for choice in earlier[..each(0..=2)] {
    request = request_for(:discard(Picks { first: choice }), archive_of(shelf)) else return
    shelf = applied(shelf, checked_change(shelf, request) else continue)
  }

  if request_for(later, archive_of(shelf)) is some(request) { _ = checked_change(shelf, request) }

  scan = "{scans[0].0.path}/{scans[0].1.text}.tif"
  if not shelf.has(scan) { return }
  discard = checked_change(shelf, request_of(scan, :discard)) else return
  if discard.steps[0].to != in_bin(scan) { return }

  binned = applied(shelf, discard)
  request = request_of(in_bin(scan), :move(scans[0].0.path))
  back = checked_change(binned, request) else return
  if back.steps[0].to == scan {
    // One from another folder comes back beside the scan, where its name may fit for the first
    // time.
    (had, were_named) = companions_of(shelf, scan)
    (has, are_named) = companions_of(applied(binned, back), scan)
    expect has == had and are_named.has_all(were_named)
  } else {
    // Only another scan can hold its title, though a member with a name of its own may clash too.
    files = binned.keys()
    expect files.any(path => is_scan(files, path) and home_and_title(path) == home_and_title(scan))
      or back.steps.any(step => {
        step.from != step.to and home_and_title(step.from).1 != scans[0].1.text
      })
  }
}

// The list names each of its scans twice, and some of them are in the bin.
test "a list passes its claims on, but listing files in a catalog never changes whose they are" (
  scans: [(Folder, Title); 4],
  sketches: [Sketch; 8],
  list: (Folder, Title),
  picks: [u8; 6],
) {
  var shelf = shelf_of(scans, sketches)
  drawn = shelf.keys().filter(path => not unseen_profiles.has(path))
  count = each(2, 9, 10)
  frames =
    List.filled_by(count, n => "/p/{if n % 3 == 0 { ".discarded" } else { "roll" }}/f{n}.tif")
  for frame in frames { shelf[frame] = [] }
  unlisted = archive_of(shelf)

  path = "{list.0.path}/{list.1.text}.sums"
  listed = frames + frames + picks.map(pick => copy drawn[Int(pick) % drawn.size])
  shelf[path] = "#list\n{listed.join("\n")}".bytes
  archive = archive_of(shelf)
  expect_true_standings(shelf, archive)

  is_named =
    drawn.any(other => is_scan(drawn, other) and home_and_title(other) == home_and_title(path))
  if count == 10 and not is_named {
    for other, file in unlisted.files { expect archive.file(other).standing == file.standing }
  }
}

test "wherever a frame goes, its paths to files that the program can't see lead there" (
  sketch: Sketch,
  mention: Mention,
  stops: [Folder; 3],
) {
  var scan = "{sketch.folder.path}/{sketch.title.text}.tif"
  var shelf = shelf_of([(sketch.folder, sketch.title)], [])
  text = Sketch { ..sketch, pattern: each(Pattern.sidecar, :note, :recipe, :story, :edit_folder) }
  line = Mention { ..mention, style: :relative }.line(text, each(unseen_profiles))
  shelf[text.path()] = text.coding.stored("#text\n{line}")
  for folder in stops {
    archive = archive_of(shelf)
    request = request_of(scan, :move(folder.path))
    change = change_in(archive, request)
    expect_rules_kept(shelf, request, change)
    shelf = applied(shelf, change)
    scan = "{folder.path}/{sketch.title.text}.tif"
  }
}

// The note lies in the folder edits, and gives the way to b.tif from a.tif's folder.
test "a path that starts from the scans' folder leads to the same file, or the move is refused" (
  homes: (Folder, Folder),
  bystander: Folder,
  to: Folder,
  wording: u8,
) {
  (a, b) = ("{homes.0.path}/a.tif", "{homes.1.path}/b.tif")
  var shelf = shelf_of([(homes.0, :a), (homes.1, :b), (bystander, :b)], [])
  note = "edits/a.{each("pp3", "xmp", "json", "md")}"
  format = Format.of(note)
  line = Wording.of(format, wording).line(:relative, paths.relative(homes.0.path, b), false)
  shelf["{homes.0.path}/{note}"] = line.bytes
  if is_read_from_own_folder(shelf, homes.0.path, b) { return }

  archive = archive_of(shelf)
  moved = each(a, b)
  request = request_of(moved, :move(to.path))
  home = if moved == a { to.path } else { homes.0.path }
  change = change_in(archive, request) catch Refusal(_) {
    _ = shelf.swap_remove(moved)
    expect is_read_from_own_folder(shelf, home, if moved == b { "{to.path}/b.tif" } else { b })
    return
  }

  after = applied(shelf, change)
  (_, _, path) = drawn_texts.read_line(format, bytes_at(after, "{home}/{note}").utf8_lossy())
  expect bytes_at(after, followed(after, home, path)) == bytes_at(shelf, b)
}

// Whether the way from `home` to `target` also leads to a file from home's folder edits.
fn is_read_from_own_folder(shelf: Shelf, home: Str, target: Str) -> Bool {
  shelf.has(paths.resolve("{home}/edits", paths.relative(home, target)))
}

table Scrap | text: Str {
  words     | " and so "
  slashes   | "//"
  dot       | "/./"
  bracket   | ")"
  quote     | "'"
  percent   | "%20"
  entity    | "&#233;"
  escape    | `\u00e9`
  accent    | "é"
  name      | "film.icc,"
}

test "whatever follows a path to an unknown file, a move changes only how far it climbs" (
  to: Folder,
  syntax: Syntax,
  scraps: [Scrap; 5],
) {
  from = each(Folder.roll, :june, :box)
  before = each("See ", "[raw](", "k='")
  rest = "raw{scraps.map(scrap => scrap.text).join("")}x.icc"
  name = match syntax {
    :prose => "a.txt"
    :plain => "a.pp3"
    :csv => "a.csv"
    :xml => "a.xmp"
    :json => "a.json"
  }

  shelf = Map.of_pairs<Text, List<u8>>([
    ("{from.path}/a.tif", []),
    ("{from.path}/{name}", "{before}{paths.relative(from.path, "/p")}{rest}".bytes),
  ])
  archive = archive_of(shelf)
  request = request_of("{from.path}/a.tif", :move(to.path))
  after = applied(shelf, change_in(archive, request))
  expect bytes_at(after, "{to.path}/{name}").utf8_lossy()
    == "{before}{paths.relative(to.path, "/p")}{rest}"
}

// Texts whose readers take some character for more than a part of a name.
table Holder    | file_name: Str | before: Str                      | behind: Str {
  commas        | "n.csv"        | "year,file,note\n1962,"          | ",lake; sharp\n"
  semicolons    | "n.CSV"        | "year;file;note\n1962;"          | ";lake, sharp\n"
  one_column    | "n.csv"        | ""                               | "\n"
  quoted_cell   | "n.csv"        | "1962,\"Gran\nis \"\"here\"\": " | ", left\"\n"
  after_quotes  | "n.csv"        | "\"Gran, left\","                | "\n"
  single_quotes | "n.toml"       | "title = \"Mum's\"\nnote = '"    | "'\n"
  after_words   | "n.toml"       | "note = 'see "                   | " too'\n"
  double_quotes | "n.toml"       | "note = \"it's "                 | " too\"\n"
  no_quotes     | "n.ini"        | "a = 'b'\nGran's file = "        | "\n"
}

// Whether the text's own reader would see this path, written as it is.
fn Holder.can_hold(self, path: Str) -> Bool {
  match self {
    :single_quotes | :after_words => not path.has('\'')
    :double_quotes => not path.has('\\')
    :no_quotes => true
    else => {
      separator: csv.Separator = if self is :semicolons { ';' } else { ',' }
      rows = csv.rows("{@before}{path}{@behind}", separator) catch _ { return false }
      rows.any(row => row.any(cell => cell.contains(path)))
    }
  }
}

test "a move is refused just if a text's own reader would misread the new path" {
  holder = each(Holder.all)
  text_path = "/p/{holder.file_name}"
  shelf = Map.of_pairs<Text, List<u8>>([
    ("/p/a.tif", []),
    ("/p/b.tif", []),
    ("/p/b.txt", holder.file_name.bytes),
    (text_path, "{holder.before}./a.tif{holder.behind}".bytes),
  ])

  archive = archive_of(shelf)
  for mark in ` !#$%&'()*+,-.:;=?@[\]^_{}~é`.chars {
    request = request_of("/p/a.tif", :move("/p/x{mark}y"))
    path = "./x{mark}y/a.tif"
    if holder.can_hold(path) {
      after = applied(shelf, change_in(archive, request))
      expect bytes_at(after, text_path).utf8_lossy() == "{holder.before}{path}{holder.behind}"
    } else {
      expect change_in(archive, request) fails Refusal { .. }
    }
  }
}

// Texts whose readers may take a # in a path for the start of something else.
table Page | file_name: Str | before: Str     | behind: Str | ends_at_hash: Bool {
  html     | "n.html"       | `<img src="`    | `">`        | true
  htm      | "N.HTM"        | "See <img src=" | ">"         | true
  yaml     | "n.yaml"       | "scan: "        | "\n"        | true
  yml      | "n.yml"        | `{"scan": "`    | `"}`        | true
  sidecar  | "n.xmp"        | `<x from="`     | `"/>`       | false
  note     | "n.html.txt"   | "#1 is "        | "."         | false
}

// The last is a name in Latin-1.
const folder_names: List<Text> = ["x", "x #2", "#3", "#2 #3", "x's", "é", "é é", "ë", "\u{10fee9}"]

test "a move is refused just if it adds a # or an accent that the text's reader would misread" {
  page = each(Page.all)
  coding: Coding? = each(none, :utf8, :utf16_big)  // With none, it's in Latin-1.
  is_url = each(false, true)
  for from in folder_names {
    // UTF-16 and JSON can't hold a name in Latin-1, and it would keep a text from being UTF-8.
    if from == folder_names[8] and (coding is not none or page is :yml) { continue }
    for to in folder_names {
      if to == folder_names[8] and (coding is some(:utf16_big) or page is :yml) { continue }
      old_url = "file:///p/{system.raw_name_bytes(from).percent_encode()}"
      line = "{page.before}{if is_url { old_url } else { "./{from}" }}/a.tif{page.behind}"
      stored = coding?.stored(line) else concat([system.raw_name_bytes(line), " ", [0xe0]])
      archive = archive_of(Map.of_pairs<Text, List<u8>>([
        ("/p/{from}/a.tif", []),
        ("/p/b.tif", []),
        ("/p/b.txt", page.file_name.bytes),
        ("/p/{page.file_name}", stored),
      ]))

      adds_hash = page.ends_at_hash and to.count("#") > from.count("#")
      adds_accent =
        coding is none and ["é", "ë", folder_names[8]].any(c => to.count(c) > from.count(c))
      request = request_of("/p/{from}/a.tif", :move("/p/{to}"))
      if (adds_hash or adds_accent) and not is_url {
        expect change_in(archive, request) fails Refusal { .. }
      } else {
        expect change_in(archive, request).steps.size == if from == to { 0 } else { 2 }
      }
    }
  }
}

fn in_windows_1252(shelf: Shelf) -> Shelf {
  Map.of_pairs(shelf.map((path, stored) => {
    (copy path, drawn_texts.in_windows_1252(stored.utf8_lossy()))
  }))
}

fn count_accents(stored: [u8]) -> Int { stored.utf8_lossy().count("é") }

// Each text's first line has an accent, so none passes for UTF-8.
test "texts in Windows-1252 have the same owners and updates as in UTF-8, unless an accent is added" (
  roll: Roll,
  order: Order,
) {
  var shelf = roll.shelf()
  for _, edit stored in shelf { stored = "#à{drawn_texts.read_text(stored).1}".into_bytes() }
  windows_shelf = in_windows_1252(shelf)
  (archive, windows_archive) = (archive_of(shelf), archive_of(windows_shelf))
  for path, file in archive.files { expect windows_archive.file(path).standing == file.standing }

  request = request_for(order, archive) else return
  change = checked_change(shelf, request) else return
  adds_accent = change.steps.any(step => {
    was = shelf[step.from].split('\n').map(line => count_accents(line))
    now = (step.contents else shelf[step.from]).split('\n').map(line => count_accents(line))
    List.filled_by(was.size, at => now[at] > was[at]).has(true)
  })

  windows_change = change_on(windows_shelf, request) catch Refusal(refusal) {
    expect adds_accent and refusal.message.contains("can't be written")
    return
  }

  expect not adds_accent
    and applied(windows_shelf, windows_change) == in_windows_1252(applied(shelf, change))
}

// Returns none if the copy is fairly refused.
fn planned_copy(shelf: Shelf, request: Request) -> Change? {
  change_on(shelf, request) catch Refusal(refusal) {
    expect is_fair_copy_refusal(refusal)
    none
  }
}

// Each bit of `left_out` drops a scan, but never the last one.
fn some_scans(shelf: Shelf, left_out: u8) -> List<Text> {
  files = shelf.keys()
  var scans = List<Text>()
  for at, scan in files.filter(path => is_scan(files, path)) {
    if at == 0 or (Int(left_out) >> (at % 8)) & 1 == 0 { scans.push(scan) }
  }

  scans
}

test "--new copies a roll to an empty folder as a plain copy does, and then changes nothing" (
  roll: Roll,
  left_out: u8,
) {
  shelf = roll.shelf()
  album = each(Album.all)
  scans = some_scans(shelf, each(0, left_out))
  first = planned_copy(shelf, album.request(scans))
  expect first == planned_copy(shelf, album.request(scans, only_new: false))

  change = first else return
  expect planned_copy(with_new_copies(shelf, change), album.request(scans))?.steps
    == change.steps.map(step => Step { ..step, is_there: true })
}

// What happens between one copy and the next.
type Event =
  | nothing
  | edit_original(u8)
  | edit_copy(u8)
  | delete_copy(u8)
  | write_note(Title)
  | plain_copy

fn Event.happen(self, edit shelf: Shelf, originals: [Text], request: Request, album: Album) {
  copies = shelf.keys().filter(path => not originals.has(path))
  path: Text = match self {
    :edit_original(n) => originals[Int(n) % originals.size]
    :edit_copy(n) | :delete_copy(n) if not copies.is_empty() => copies[Int(n) % copies.size]
    :write_note(title) => "{album.path}/{title.text}_notes.txt"
    :plain_copy => {
      shelf =
        applied(shelf, planned_copy(shelf, Request { ..request, only_new: false }) else return)
      return
    }
    else => return
  }

  if self is :delete_copy(_) {
    _ = shelf.swap_remove(path)
  } else {
    (coding, text) = drawn_texts.read_text(shelf.get(path) else [])
    shelf[path] = coding.stored("#{text}")
  }
}

test "whatever happens between copies, --new copies just what isn't there" (
  roll: Roll,
  history: [(Event, u8, Bool); 4],
) {
  var shelf = roll.shelf()
  start = copy shelf
  album = each(Album.all)
  for (event, left_out, is_whole) in history {
    request = album.request(some_scans(start, if is_whole { 0 } else { left_out }))
    event.happen(edit shelf, start.keys(), request, album)
    change = planned_copy(shelf, request) else continue
    if album is :stick { expect_first_suffixes(shelf, request, change) }
    shelf = with_new_copies(shelf, change)

    if may_copy_again(archive_of(shelf), request, roll) { continue }
    expect planned_copy(shelf, request) is some(again) and again.steps.all(step => step.is_there)
  }
}

// Presets and profiles that frames share. Each bit of `uses` has a text name one of them.
const supplies: List<Text> = [
  "presets/warm.ini", "presets/soft.ini", "profiles/film.icc", "paper.icc",
]

fn settings_at(path: Str, uses: u8) -> List<u8> {
  var text = "#{paths.name_of(path).cut('.').0}"
  for at, supply in supplies {
    if (Int(uses) >> at) & 1 == 1 {
      text.add("\nPreset={paths.relative(paths.folder_of(path), "/p/{supply}")}")
    }
  }

  text.into_bytes()
}

// Before each copy, one more frame is scanned. The presets use profiles, and may use each other.
test "whichever of an album's frames are copied with --new, no file comes to the stick twice" (
  presets: [u8; 2],
  history: [(u8, u8, Bool); 5],
) {
  var shelf: Shelf = Map()
  for at, supply in supplies {
    shelf["/p/{supply}"] = settings_at("/p/{supply}", presets.get(at) else 0)
  }

  var scans = List<Text>(), copied = Set<Text>()
  for n, (uses, left_out, is_reversed) in history {
    scans.push("/p/roll/f{n}.tif")
    shelf["/p/roll/f{n}.tif"] = "#scan {n}".bytes
    shelf["/p/roll/f{n}.pp3"] = settings_at("/p/roll/f{n}.pp3", uses)
    chosen = scans.filter(scan => {
      at = scans.find(scan) else never
      at == n or (Int(left_out) >> at) & 1 == 0
    })

    request = Album.stick.request(if is_reversed { chosen.reversed() } else { chosen })
    change = planned_copy(shelf, request) else panic("it's refused")
    for step in change.steps { expect step.is_there != copied.add(step.from) }
    shelf = with_new_copies(shelf, change)

    new_paths = Map.of(change.steps, step => (copy step.from, copy step.to))
    for from, to in new_paths { expect meaning(shelf, to) == meaning(shelf, from, new_paths) }
  }
}
