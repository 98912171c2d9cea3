// Decides which companions go with a frame.
import ./families { Archive, Standing }

// A folder is an absolute path. A duplicate is a copy within the archive, and an export one
// outside.
pub type Action =
  | move(folder: Text)
  | rename(title: Text)
  | discard
  | duplicate(folder: Text)
  | export(folder: Text)

pub fn Action.keeps_originals(self) -> Bool { self is :duplicate(_) | :export(_) }

// Whether a frame other than `scan`, which hasn't been discarded, has a claim on the companion.
pub fn is_shared(archive: Archive, standing: Standing, scan: Str) -> Bool {
  standing.claimants().any(claimant => claimant != scan and not archive.is_discarded(claimant))
}

fn travels(archive: Archive, standing: Standing, scan: Str, action: Action) -> Bool {
  :owned(owners, named_after) = standing else return false
  if not owners.has(scan) { return false }

  match action {
    :move(_) | :rename(_) | :duplicate(_) =>
      named_after == scan or not is_shared(archive, standing, scan)
    :discard => not is_shared(archive, standing, scan)
    :export(_) => true
  }
}

// Returns the paths of the companions that go with the scan.
pub fn companions(archive: Archive, scan: Str, action: Action) -> List<Text> {
  // Only this frame's certain companions go, so no doubtful one, stray or other scan does.
  claim every path in result {
    archive.files.get(path) is some(file)
      and file.standing is :owned(owners, _)
      and owners.has(scan)
  }

  // A companion is never discarded while another frame that claims it remains.
  claim if action is :discard {
    every path in result {
      archive.files.get(path) is some(file) and every claimant in file.standing.claimants() {
        claimant == scan or claimant.starts_with("{archive.top}/.discarded/")
      }
    }
  }

  // A companion of this frame alone is never left behind.
  claim every path, file in archive.files {
    if file.standing is :owned([owner], _) and owner == scan { result.has(path) }
  }

  // Nor is one that's named after this frame, when the frame is filed or renamed.
  claim if action is :move(_) | :rename(_) {
    every path, file in archive.files {
      if file.standing is :owned(owners, named_after) and owners.has(scan) and named_after == scan {
        result.has(path)
      }
    }
  }

  claim result.all_distinct(path => path)

  var going = List<Text>()
  for path, file in archive.files {
    if travels(archive, file.standing, scan, action) { going.push(path) }
  }

  going
}
