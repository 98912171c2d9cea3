// Reads what's in an archive from the disk.
import io
import system { FileTime }
import ./encoding
import ./names
import ./paths
import ./references { Document }
import ./refusal { Refusal }

// Tells whether a file has changed. It has no inode, since a FAT stick doesn't keep those.
pub data Stamp { size: Int, modified: FileTime }

pub fn Stamp.of(stat: io.Stat) -> Stamp { Stamp { size: stat.size, modified: stat.modified } }

// A link, a pipe or a device is `special`. It's never opened, followed or moved. Of what's
// `ignored`, such as a hidden folder, only the name is known.
pub type Kind = file | folder | special | ignored

// Only a text file has a `document`.
pub data Entry { path: Text, kind: Kind, stamp: Stamp, document: Document? }

// An open folder, and its absolute path.
pub data Root { folder: io.Folder, top: Text }

pub fn Root.open(path: Path) -> Root {
  Root { folder: io.Folder.open_to_edit(path), top: paths.resolve("", io.real_path(path)) }
}

// Returns an absolute path as `folder` takes it.
pub fn Root.inside(self, path: Str) -> Text {
  paths.below(@top, path) else panic("the path is outside the open folder")
}

// Like `stat_at`, for an absolute path.
pub fn Root.stat(self, path: Str) -> io.Stat? { stat_at(@folder, @inside(path)) }

// No file can have a path that's too long or leads through a link, so nothing is there. That's left
// for the change itself to report, and mustn't keep a family from being put back.
pub fn stat_at(folder: io.Folder, path: Str) -> io.Stat? {
  folder.stat(path) catch io.Error { reason: :invalid | :link, .. } { none }
}

// Anything that can't be read fails the survey, since it might show that a companion is shared.
pub fn Root.entries(self) -> List<Entry> {
  var entries = @listing(is_surveyed)
  for edit entry in entries {
    if entry.kind is :file { entry.document = @document(@inside(entry.path)) }
  }

  entries
}

// Only the names that a frame could clash with at the top. The folder may be a whole disk, or hold
// other people's files, so no file is read.
pub fn Root.top_entries(self) -> List<Entry> {
  @listing(folder => names.home_of(@top, "{@top}/{folder}") == @top)
}

fn Root.listing(self, enter: fn(Str) -> Bool) -> List<Entry> {
  found = @folder.walk(enter: folder => enter(folder))

  // Another journal's files are hidden, so some family here would look incomplete.
  if found.first_where(entry => paths.name_of(entry.name).starts_with(".negatives-"))
      is some(hidden) {
    fail Refusal(
      "{hidden.name} belongs to an unfinished change; run a command in the archive where it began"
    )
  }

  found.map(entry => Entry {
    path: "{@top}/{entry.name}",
    kind: match entry.stat.kind {
      _ if not is_surveyed(entry.name) => :ignored
      :file => :file
      :folder => :folder
      else => :special
    },
    stamp: Stamp.of(entry.stat),
    document: none,
  })
}

// These may look like text, but would be damaged if a name in them changed its length.
const page_formats: List<Text> = ["pdf", "ps", "eps", "rtf"]

// Settings have many extensions, so a file is taken for text if it has no zero character. Its start
// is enough to rule out most others, which may be very large.
pub fn Root.document(self, path: Str) -> Document? {
  file_name = paths.name_of(path).lower_ascii()
  extension = names.extension_of(file_name)
  if names.format_of(extension) is not :other or page_formats.has(extension) { return none }

  file = @folder.open(path)
  start = file.read_exact(0, 4096) else []
  if not encoding.may_begin_text(start) { return none }
  Document.of(file_name, file.read_all())
}

// Discarded frames are kept in this folder at the top of the archive. It's surveyed too, so that
// their references stay right and they can be brought back.
pub const bin = ".discarded"

// Takes a path below the top of the archive.
pub fn is_surveyed(path: Str) -> Bool {
  (first, rest) = path.cut('/')
  outside_bin = if first == bin { rest else "" } else { path }
  not outside_bin.split('/').any(name => name.starts_with(".") or name == "lost+found")
}

table Part | name: Str {
  roll     | "roll"
  hidden   | ".Trash-1000"
  salvage  | "lost+found"
  alike    | "lost+found 2"
}

// Any folder may be the top of a disk.
test "what's left out at the top is left out in every folder" (parts: List<Part>) {
  path = parts.map(part => "{part.name}/").join("") + "a.tif"
  is_wanted = parts.all(part => part is :roll | :alike)
  expect is_surveyed(path) == is_wanted and is_surveyed("{bin}/{path}") == is_wanted
}
