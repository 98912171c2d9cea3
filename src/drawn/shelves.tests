// Plans and applies changes to a drawn archive, in memory, and reads its texts back.
import system { FileTime }
import ../contents { Contents }
import ../families { Archive }
import ../journal { Change }
import ../links { Folders, Found }
import ../paths
import ../plan { Plan, Request }
import ../references { Document }
import ../survey { Entry, Stamp }
import ./archives {
  Folder, Shelf, Shortcut, hidden_folder, linked_folder, listed_links, unseen_profiles,
}
import ./texts as drawn_texts { Format }

pub data DrawnFolders {}

pub DrawnFolders is Folders {
  fn look_up(self, path: Str) -> Found {
    if path == hidden_folder { return :folder }
    if path == linked_folder { return :link("/elsewhere") }
    link = Shortcut.all.first_where(link => link.path == path) else return :nothing
    :link(link.folder.path)
  }
}

type ShelfContents { shelf: Shelf }

ShelfContents is Contents {
  fn exists(self, path: Str) -> Bool { @shelf.has(path) }

  fn enters_archive(self, path: Str) -> Bool { path.starts_with("/p/") }

  fn is_same(edit self, original: Str, path: Str) -> Bool { @shelf.get(path) == @shelf[original] }

  fn text_at(self, path: Str) -> Document? {
    Document.of(paths.name_of(path), try @shelf.get(path))
  }
}

pub fn archive_of(shelf: Shelf, top: Str = "/p") -> Archive {
  stamp = Stamp { size: 0, modified: FileTime.from_seconds(0) }
  folders =
    Folder.all.map(folder => Entry { path: folder.path, kind: :folder, stamp, document: none })
  files = shelf.map((path, stored) => Entry {
    path,
    kind: :file,
    stamp,
    document: Document.of(paths.name_of(path), stored),
  })

  specials = listed_links.map(path => Entry { path, kind: :special, stamp, document: none })
  hidden = Entry { path: hidden_folder, kind: :ignored, stamp, document: none }
  seen = folders + files.filter(entry => not unseen_profiles.has(entry.path)) + specials + [hidden]
  Archive(top, seen.filter(entry => entry.path.starts_with("{top}/")))
}

// Of a folder outside, the program only sees the names at its top.
fn outside_of(shelf: Shelf, request: Request) -> Archive? {
  :export(top) = request.action else return none
  entries = archive_of(shelf, top: top).files
    .values()
    .filter(file => file.home == top)
    .map(file => Entry { ..file.entry, document: none })
  Archive(top, entries)
}

pub fn change_on(shelf: Shelf, request: Request) -> Change {
  var disk = ShelfContents { shelf }
  Plan(archive_of(shelf), outside_of(shelf, request), request, edit disk).change
}

// For a request that compares no files.
pub fn change_in(archive: Archive, request: Request) -> Change {
  var disk = ShelfContents { shelf: Map() }
  Plan(archive, none, request, edit disk).change
}

pub fn applied(shelf: Shelf, change: Change) -> Shelf {
  var after = copy shelf
  if not change.keeps_originals {
    for step in change.steps { _ = after.swap_remove(step.from) }
  }

  for step in change.steps {
    expect not after.has(step.to)
    after[step.to] = step.contents else bytes_at(shelf, step.from)
  }

  after
}

// Like `applied`, but expects each file that's already there to have its copy's bytes.
pub fn with_new_copies(shelf: Shelf, change: Change) -> Shelf {
  for step in change.steps {
    if step.is_there {
      expect shelf.get(step.to) == (step.contents else bytes_at(shelf, step.from))
    }
  }

  applied(shelf, Change { ..change, steps: change.steps.filter(step => not step.is_there) })
}

pub fn bytes_at(shelf: Shelf, path: Str) -> List<u8> {
  shelf.get(path) else panic("{path} is missing")
}

// Follows a path as Linux does, which only passes through folders that are there.
pub fn followed(shelf: Shelf, folder: Str, path: Str) -> Text {
  var reached: Text = if path.starts_with("/") { "" } else { folder }
  for name in path.split('/') {
    expect Folder.all.any(known => known.path == reached)
      or shelf.any((file, _) => file.starts_with("{reached}/"))
    reached = paths.resolve(reached, name)
    if Shortcut.all.first_where(link => link.path == reached) is some(link) {
      reached = link.folder.path
    }
  }

  reached
}

// How the file is saved, and each line's wording, its style and the place that it leads to, or the
// place that `new_paths` takes that to.
pub fn meaning(shelf: Shelf, path: Str, new_paths: Map<Text, Text> = Map()) -> List<Text> {
  (coding, text) = drawn_texts.read_text(bytes_at(shelf, path))
  text.split('\n').map(line => {
    if line.starts_with("#") { return "{line} in {coding}" }
    (wording, style, written) = drawn_texts.read_line(Format.of(path), line)
    target = followed(shelf, paths.folder_of(path), written)
    expect shelf.has(target)
    "{wording}, {style}: {new_paths.get(target) else target}"
  })
}
