// Follows a path as Linux does, through any linked folders on its way.
import file_details
import io
import system
import unix
import ./paths

// Whether there's a folder at a path. A link to one has that folder's real path.
pub type Found = folder | link(Text) | nothing

pub port Folders {
  // The path is absolute, and only its last name may be a link.
  look_up(path: Str) -> Found
}

// Asks the disk, once for each path.
pub type DiskFolders { answers: Map<Text, Found> }

pub fn DiskFolders.new() -> DiskFolders { DiskFolders { answers: Map() } }

pub DiskFolders is Folders {
  fn look_up(edit self, path: Str) -> Found { @answers.get_or_insert_by(path, () => on_disk(path)) }
}

// A text may name any path at all, so a lookup that fails is no error.
pub fn on_disk(path: Str) -> Found {
  // Nothing is opened.
  claim never uses files except [file_details.metadata, io.real_path]

  place = system.any_path(path)
  {
    match file_details.metadata(place, follow: false)?.kind {
      some(:folder) => Found.folder
      some(:link) if file_details.metadata(place, follow: true)?.kind is some(:folder) =>
        Found.link(paths.resolve("", io.real_path(place)))
      else => Found.nothing
    }
  } catch _ {
    :nothing
  }
}

// Describes what's at an absolute path, without opening it. Returns none if that can't be told.
pub fn metadata_at(path: Str) -> unix.Metadata? {
  file_details.metadata(system.any_path(path), follow: false) catch _ { none }
}

// The first `size` bytes of a path end with a link and its slash, and lead to `folder`.
pub data Link { size: Size, folder: Text }

// `detours` are the folders that the path goes into, only to leave them again by `..`.
pub data Route { end: Text, links: List<Link> = [], detours: List<Text> = [] }

// Follows `path` from the real folder `start`. Its last name is never followed. Where there's no
// folder, it goes on by the spelling.
pub fn route(start: Str, path: Str, look_up: fn(Str) -> Found) -> Route {
  var way = Route { end: if path.starts_with("/") { "" } else { start } }
  var size = 0, depth = 0, missing_depth = 0
  for part in path.split('/') {
    size += part.size + 1
    if part is "" | "." { continue }
    if part == ".." {
      if depth > 0 { way.detours.push(way.end) }
      way.end.truncate(paths.folder_of(way.end).size)
      depth = max(depth - 1, 0)
      missing_depth = max(missing_depth - 1, 0)
      continue
    }

    way.end.add("/{part}")
    depth += 1
    if size > path.size { break }
    match if missing_depth > 0 { Found.nothing } else { look_up(way.end) } {
      :folder => {}
      :link(folder) => {
        way.end = folder
        way.links.push(Link { size, folder })
      }
      :nothing => missing_depth += 1
    }
  }

  way
}

expect route("/a/b", "../c/./d/../../../e/f.tif", _ => :nothing)
  == Route { end: "/e/f.tif", detours: ["/a/c/d", "/a/c"] }

expect route("/a", "x/../y", _ => :link("/b/c"))
  == Route { end: "/b/y", links: [Link { size: 2, folder: "/b/c" }], detours: ["/b/c"] }
