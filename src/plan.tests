// Runs generated commands on generated archives, in memory, and checks the rules of NOTES.md after
// each one. Every file's first line is its identity, and every other line is a path to a file.
import system { FileTime }
import ./survey { Entry, Stamp }
import ./references { Document }

table Folder | path: Str {
  top        | "/p"
  roll       | "/p/roll"
  box        | "/p/old box"
}

table Title | text: Str {
  a         | "a"
  second    | "a-2"
  b         | "b"
  spaced    | "Mum & b"
}

table Pattern | before: Str | behind: Str {
  raw         | ""          | ".dng"
  sidecar     | ""          | ".xmp"
  spelled     | ""          | ".tif.pp3"
  note        | ""          | "_notes.txt"
  export      | ""          | ".jpg"
  print       | "prints/"   | "_8x10.jpg"
  preset      | ""          | "warm.ini"
}

data Sketch { folder: Folder, title: Title, pattern: Pattern, refers_to: (u8?, u8?) }

type Order = move(u8, Folder) | rename(u8, Title) | duplicate(u8, Folder) | discard(u8)

// The text of each file, by path.
type Shelf = Map<Text, Text>

fn shelf_of(scans: [(Folder, Title)], sketches: [Sketch]) -> Shelf {
  var shelf = Shelf()
  for (folder, title) in scans { shelf["{folder.path}/{title.text}.tif"] = "" }
  for sketch in sketches { shelf[sketch.path()] = "" }

  all_paths = shelf.keys()
  for index, path in all_paths { shelf[path] = "#{index}" }
  for sketch in sketches {
    if sketch.pattern is :raw | :export | :print { continue }
    for choice in [sketch.refers_to.0, sketch.refers_to.1] {
      target = all_paths[Int(choice else continue) % all_paths.size]
      written = paths.relative(sketch.folder.path, target)
      shelf.get_or_insert(sketch.path(), "").add("\n{written}")
    }
  }

  shelf
}

fn Sketch.path(self) -> Text {
  "{@folder.path}/{@pattern.before}{@title.text}{@pattern.behind}"
}

fn archive_of(shelf: Shelf) -> Archive {
  stamp = Stamp { size: 0, modified: FileTime.from_seconds(0) }
  Archive("/p", shelf.map((path, text) => Entry {
    path,
    kind: :file,
    stamp,
    document: Document { bytes: text.bytes, syntax: :plain },
  }))
}

fn applied(shelf: Shelf, change: Change) -> Shelf {
  var after = copy shelf
  if not change.keeps_originals {
    for step in change.steps { _ = after.swap_remove(step.from) }
  }

  for step in change.steps {
    expect not after.has(step.to)
    after[step.to] = step.contents?.utf8_lossy() else text_at(shelf, step.from)
  }

  after
}

fn text_at(shelf: Shelf, path: Str) -> Text { shelf.get(path) else panic("{path} is missing") }

// The identity of the file, and then that of each file that it refers to.
fn identities(shelf: Shelf, path: Str) -> List<Text> {
  text = text_at(shelf, path)
  targets = text.lines()[1..].map(line => paths.resolve(paths.folder_of(path), line))
  ([Text(path)] + targets).map(target => Text(text_at(shelf, target).cut('\n').0))
}

fn request_for(order: Order, archive: Archive) -> Request? {
  scans = archive.files.keys().filter(path => archive.file(path).standing is :scan)
  if scans.is_empty() { return none }
  (choice, action): (u8, Action) = match order {
    :move(n, folder) => (n, :move(folder.path))
    :rename(n, title) => (n, :rename(title.text))
    :duplicate(n, folder) => (n, :duplicate(folder.path))
    :discard(n) => (n, :discard)
  }

  Request { scan: scans[Int(choice) % scans.size], action }
}

fn expect_rules_kept(shelf: Shelf, request: Request, change: Change) {
  after = applied(shelf, change)
  (old_archive, new_archive) = (archive_of(shelf), archive_of(after))
  new_paths = Map.of(change.steps, step => (copy step.from, copy step.to))
  for path, file in old_archive.files {
    new_path = new_paths.get(path) else path
    expect identities(after, new_path) == identities(shelf, path)
    if change.keeps_originals { expect text_at(after, path) == text_at(shelf, path) }

    :owned(owners, _) = file.standing else {
      expect new_path == path or path == request.scan
      continue
    }

    if not owners.has(request.scan) { expect new_path == path }
    if owners.any(owner => owner != request.scan and not owner.contains(".discarded")) {
      expect not new_path.contains(".discarded") or path.contains(".discarded")
    }

    // The frame still has every companion that was its alone.
    if owners == [request.scan] {
      scan = new_paths.get(request.scan) else request.scan
      expect new_archive.file(new_path).standing.claimants().has(scan)
    }
  }
}

test "any commands keep the rules" (
  scans: [(Folder, Title); 4],
  sketches: [Sketch; 8],
  orders: [Order; 5],
) {
  var shelf = shelf_of(scans, sketches)
  for order in orders {
    archive = archive_of(shelf)
    request = request_for(order, archive) else return
    change = change_for(archive, archive, request) catch Refusal(refusal) {
      expect refusal.message.contains("the same name")
        or refusal.message.ends_with("already discarded")
      continue
    }

    expect_rules_kept(shelf, request, change)
    shelf = applied(shelf, change)
  }
}
