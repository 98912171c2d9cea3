// Copies drawn rolls with `--new`, again and again.
import ./drawn/archives { Roll, Shelf, Title }
import ./drawn/orders { Album }
import ./drawn/shelves { DrawnFolders, applied, archive_of, change_on, meaning, with_new_copies }
import ./drawn/texts as drawn_texts
import ./journal { Change }
import ./links { Folders }
import ./models/excuses { is_fair_copy_refusal, may_copy_again }
import ./models/only_new { expect_first_suffixes }
import ./models/ownership { is_scan }
import ./plan { Request }

with Folders = DrawnFolders {}

// Returns none if the copy is fairly refused.
fn planned_copy(shelf: Shelf, request: Request) -> Change? {
  change_on(shelf, request) catch Refusal(refusal) {
    expect is_fair_copy_refusal(refusal)
    none
  }
}

// Each bit of `left_out` drops a scan, but never the last one.
fn some_scans(shelf: Shelf, left_out: u8) -> List<Text> {
  files = shelf.keys()
  var scans = List<Text>()
  for at, scan in files.filter(path => is_scan(files, path)) {
    if at == 0 or (Int(left_out) >> (at % 8)) & 1 == 0 { scans.push(scan) }
  }

  scans
}

test "--new copies a roll to an empty folder as a plain copy does, and then changes nothing" (
  roll: Roll,
  left_out: u8,
) {
  shelf = roll.shelf()
  album = each(Album.all)
  scans = some_scans(shelf, each(0, left_out))
  first = planned_copy(shelf, album.request(scans))
  expect first == planned_copy(shelf, album.request(scans, only_new: false))

  change = first else return
  expect planned_copy(with_new_copies(shelf, change), album.request(scans))?.steps
    == change.steps.map(step => Step { ..step, is_there: true })
}

// What happens between one copy and the next.
type Event =
  | nothing
  | edit_original(u8)
  | edit_copy(u8)
  | delete_copy(u8)
  | write_note(Title)
  | plain_copy

fn Event.happen(self, edit shelf: Shelf, originals: [Text], request: Request, album: Album) {
  copies = shelf.keys().filter(path => not originals.has(path))
  path: Text = match self {
    :edit_original(n) => originals[Int(n) % originals.size]
    :edit_copy(n) | :delete_copy(n) if not copies.is_empty() => copies[Int(n) % copies.size]
    :write_note(title) => "{album.path}/{title.text}_notes.txt"
    :plain_copy => {
      shelf =
        applied(shelf, planned_copy(shelf, Request { ..request, only_new: false }) else return)
      return
    }
    else => return
  }

  if self is :delete_copy(_) {
    _ = shelf.swap_remove(path)
  } else {
    (coding, text) = drawn_texts.read_text(shelf.get(path) else [])
    shelf[path] = coding.stored("#{text}")
  }
}

test "whatever happens between copies, --new copies just what isn't there" (
  roll: Roll,
  history: [(Event, u8, Bool); 4],
) {
  var shelf = roll.shelf()
  start = copy shelf
  album = each(Album.all)
  for (event, left_out, is_whole) in history {
    request = album.request(some_scans(start, if is_whole { 0 } else { left_out }))
    event.happen(edit shelf, start.keys(), request, album)
    change = planned_copy(shelf, request) else continue
    if album is :stick { expect_first_suffixes(shelf, request, change) }
    shelf = with_new_copies(shelf, change)

    if may_copy_again(archive_of(shelf), request, roll) { continue }
    expect planned_copy(shelf, request) is some(again) and again.steps.all(step => step.is_there)
  }
}

// Presets and profiles that frames share. Each bit of `uses` has a text name one of them.
const supplies: List<Text> = [
  "presets/warm.ini", "presets/soft.ini", "profiles/film.icc", "paper.icc",
]

fn settings_at(path: Str, uses: u8) -> List<u8> {
  var text = "#{paths.name_of(path).cut('.').0}"
  for at, supply in supplies {
    if (Int(uses) >> at) & 1 == 1 {
      text.add("\nPreset={paths.relative(paths.folder_of(path), "/p/{supply}")}")
    }
  }

  text.into_bytes()
}

// Before each copy, one more frame is scanned. The presets use profiles, and may use each other.
test "whichever of an album's frames are copied with --new, no file comes to the stick twice" (
  presets: [u8; 2],
  history: [(u8, u8, Bool); 5],
) {
  var shelf: Shelf = Map()
  for at, supply in supplies {
    shelf["/p/{supply}"] = settings_at("/p/{supply}", presets.get(at) else 0)
  }

  var scans = List<Text>(), copied = Set<Text>()
  for n, (uses, left_out, is_reversed) in history {
    scans.push("/p/roll/f{n}.tif")
    shelf["/p/roll/f{n}.tif"] = "#scan {n}".bytes
    shelf["/p/roll/f{n}.pp3"] = settings_at("/p/roll/f{n}.pp3", uses)
    chosen = scans.filter(scan => {
      at = scans.find(scan) else never
      at == n or (Int(left_out) >> at) & 1 == 0
    })

    request = Album.stick.request(if is_reversed { chosen.reversed() } else { chosen })
    change = planned_copy(shelf, request) else panic("it's refused")
    for step in change.steps { expect step.is_there != copied.add(step.from) }
    shelf = with_new_copies(shelf, change)

    new_paths = Map.of(change.steps, step => (copy step.from, copy step.to))
    for from, to in new_paths { expect meaning(shelf, to) == meaning(shelf, from, new_paths) }
  }
}
