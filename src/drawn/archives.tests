// Draws archives from a few folders and titles, so that names often clash. Every file's first line
// is its identity, and every other line is a path to a file, in some wording of the file's format.
import ../paths
import ./texts { Coding, Format, Style, Wording }

// The bytes of each file, inside the archive or outside, by path.
pub type Shelf = Map<Text, List<u8>>

pub table Folder | path: Str {
  top            | "/p"
  roll           | "/p/roll"
  june           | "/p/roll/june"
  box            | "/p/old box"
}

pub table Title | text: Str {
  a             | "a"
  second        | "a-2"
  b             | "b"
  spaced        | "Mum & b"
  odd           | "Mémé's 50% (#1)"
}

pub table Pattern | before: Str | behind: Str {
  raw             | ""          | ".dng"
  sidecar         | ""          | ".xmp"
  spelled         | ""          | ".tif.pp3"
  note            | ""          | "_notes.txt"
  recipe          | ""          | ".json"
  story           | ""          | ".md"
  edit_folder     | "edits/"    | ".pp3"
  export          | ""          | ".jpg"
  print           | "prints/"   | "_8x10.jpg"
  preset          | ""          | "warm.ini"
}

// The program never sees these files, but has to keep a relative path leading to them. One is
// outside the archive, one in a hidden folder and one behind a link.
pub const unseen_profiles: List<Text> = [
  "/icc/Mum & Mémé.icc",
  "{hidden_folder}/Mum & Mémé.icc",
  "{linked_folder}/Mum & Mémé.icc",
]

pub const hidden_folder = "/p/roll/.icc"

pub const linked_folder = "/p/old box/link"

// Links to the archive's folders.
pub table Shortcut | path: Str         | folder: Folder {
  outside          | "/Mum & Mémé"     | :top
  inside           | "/p/old box/best" | :june
  hidden           | "/p/roll/.icc/up" | :roll
}

// The links that the survey sees.
pub const listed_links: List<Text> = [linked_folder, Shortcut.inside.path]

pub data Sketch {
  folder: Folder,
  title: Title,
  pattern: Pattern,
  coding: Coding,
  refers_to: (Mention?, Mention?),
}

pub fn Sketch.path(self) -> Text {
  "{@folder.path}/{@pattern.before}{@title.text}{@pattern.behind}"
}

// A path may go by way of another folder, as old box/../a.tif does, or through a link.
pub type Detour = folder(Folder) | link(Shortcut)

pub data Mention { target: u8, wording: u8, style: Style, by_way_of: Detour?, escapes_more: Bool }

pub fn Mention.line(self, sketch: Sketch, target: Str) -> Text {
  folder = paths.folder_of(sketch.path())
  detour = if unseen_profiles.has(target) { none } else { @by_way_of }
  (via, reached): (Str, Str) = match detour {
    some(:folder(other)) => (other.path, other.path)
    some(:link(link)) => (link.path, link.folder.path)
    none => (folder, folder)
  }

  var path = paths.relative(reached, target)
  if @style is not :relative {
    path = if detour is none { target } else { "{via}/{path}" }
  } else if via != folder {
    path.insert(0, paths.relative(folder, via).trim_suffix("/") + "/")
  }

  // With no known file after it, this wording's own ../negatives is the path that's kept up.
  var wording = Wording.of(Format.of(sketch.path()), @wording)
  if wording is :climbing and unseen_profiles.has(target) and @style is not :relative {
    wording = :bare
  }

  wording.line(@style, path, @escapes_more)
}

pub fn shelf_of(scans: [(Folder, Title)], sketches: [Sketch]) -> Shelf {
  var texts = Map<Text, Text>(), codings = Map<Text, Coding>()
  for (folder, title) in scans { texts["{folder.path}/{title.text}.tif"] = "" }
  for sketch in sketches { texts[sketch.path()] = "" }
  for path in unseen_profiles { texts[path] = "" }

  all_paths = texts.keys()
  for index, path in all_paths { texts[path] = "#{index}" }
  for sketch in sketches {
    if sketch.pattern is :raw | :export | :print { continue }
    codings[sketch.path()] = sketch.coding
    for choice in [sketch.refers_to.0, sketch.refers_to.1] {
      mention = choice else continue
      line = mention.line(sketch, all_paths[Int(mention.target) % all_paths.size])
      texts.get_or_insert(sketch.path(), "").add("\n{line}")
    }
  }

  Map.of_pairs(
    texts.map((path, text) => (copy path, (codings.get(path) else Coding.utf8).stored(text)))
  )
}

// The first three scans lie in the first folder.
pub fn in_two_folders(titles: [Title], folders: (Folder, Folder)) -> List<(Folder, Title)> {
  List.filled_by(titles.size, n => (if n < 3 { folders.0 } else { folders.1 }, titles[n]))
}

// Gives the first `count` sketches the folder and the title of each scan in turn.
pub fn named_after(scans: [(Folder, Title)], sketches: [Sketch], count: Size) -> List<Sketch> {
  List.filled_by(sketches.size, n => {
    (folder, title) = scans[n % scans.size]
    if n < count { Sketch { ..sketches[n], folder, title } } else { sketches[n] }
  })
}

// The scans lie in a folder or two, and most other files are named after one. With `are_alike`,
// all the scans have the same bytes.
pub data Roll {
  titles: [Title; 5],
  sketches: [Sketch; 8],
  folders: (Folder, Folder),
  are_alike: Bool,
}

pub fn Roll.shelf(self) -> Shelf {
  scans = in_two_folders(@titles, @folders)
  var shelf = shelf_of(scans, named_after(scans[..4], @sketches, count: 6))
  for path, edit stored in shelf {
    if @are_alike and path.ends_with(".tif") { stored = copy "#scan".bytes }
  }

  shelf
}
