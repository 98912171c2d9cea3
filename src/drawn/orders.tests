// Draws commands, and turns them into requests about the scans that an archive has.
import ../families { Archive }
import ../plan { Request }
import ../travel { Action }
import ./archives { Folder, Title }

pub type Order =
  | move(Picks, Folder)
  | rename(u8, Title)
  | duplicate(Picks, Folder)
  | export(Picks, Outside)
  | discard(Picks)

// A folder outside the archive, which is /p.
pub table Outside | path: Str {
  stick           | "/stick"
  above           | ""
}

// One scan or several.
pub data Picks { first: u8, others: [u8?; 3] = [none; 3] }

pub fn request_for(order: Order, archive: Archive) -> Request? {
  scans = archive.files.keys().filter(path => archive.file(path).standing is :scan)
  if scans.is_empty() { return none }
  (picks, action): (Picks, Action) = match order {
    :move(picks, folder) => (picks, :move(folder.path))
    :rename(first, title) => (Picks { first }, :rename(title.text))
    :duplicate(picks, folder) => (picks, :duplicate(folder.path))
    :export(picks, outside) => (picks, :export(outside.path))
    :discard(picks) => (picks, :discard)
  }

  choices = [picks.first] + picks.others.filter_map(choice => choice)
  Request { scans: Set.of(choices.map(n => copy scans[Int(n) % scans.size])), action }
}

pub fn request_of(scan: Str, action: Action) -> Request {
  Request { scans: Set.of<Text>([scan]), action }
}

// Empty folders to copy to.
pub table Album | path: Str {
  inside        | "/p/album"
  stick         | "/stick"
}

pub fn Album.request(self, scans: [Text], only_new: Bool = true) -> Request {
  action: Action = if self is :inside { :duplicate(@path) } else { :export(@path) }
  Request { scans: Set.of(scans), action, only_new }
}
