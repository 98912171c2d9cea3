// Reads what's in an archive from the disk.
import io
import system { FileTime }
import ./paths

// Tells whether a file has changed. It has no inode, since a FAT stick doesn't keep those.
pub data Stamp { size: Int, modified: FileTime }

pub fn Stamp.of(stat: io.Stat) -> Stamp { Stamp { size: stat.size, modified: stat.modified } }

// A link, a pipe or a device is `special`. It's never opened, followed or moved.
pub type Kind = file | folder | special

pub data Entry { path: Text, kind: Kind, stamp: Stamp }

// An open folder, and its absolute path.
pub data Root { folder: io.Folder, top: Text }

pub fn Root.open(path: Path) -> Root {
  Root { folder: io.Folder.open_to_edit(path), top: paths.resolve("", io.real_path(path)) }
}

// Anything that can't be read fails the survey, since it might show that a companion is shared.
pub fn Root.entries(self) -> List<Entry> {
  found = @folder.walk(enter: is_visible).filter(entry => is_visible(entry.name))
  found.map(entry => Entry {
    path: "{@top}/{entry.name}",
    kind: match entry.stat.kind {
      :file => :file
      :folder => :folder
      else => :special
    },
    stamp: Stamp.of(entry.stat),
  })
}

fn is_visible(path: Str) -> Bool {
  path != "lost+found" and not paths.name_of(path).starts_with(".")
}
