// Decides which companions go with which frame.
import ./families { Archive, File, Standing }

// A folder is an absolute path. A duplicate is a copy within the archive, and an export one
// outside.
pub type Action =
  | move(folder: Text)
  | rename(title: Text)
  | discard
  | duplicate(folder: Text)
  | export(folder: Text)

pub fn Action.keeps_originals(self) -> Bool { self is :duplicate(_) | :export(_) }

// A companion goes where `frame` takes it. It's a member of that frame's family, unless it
// `is_alone`, and so a family of its own.
pub data Traveler { path: Text, frame: Text, is_alone: Bool = false }

// The path of the family's scan, or of its only file.
pub fn Traveler.family(self) -> Str {
  if @is_alone { @path } else { @frame }
}

// Whether a frame that's neither going nor discarded has a claim on the companion.
pub fn is_shared(archive: Archive, standing: Standing, going: Set<Text>) -> Bool {
  standing.claimants().any(scan => not going.has(scan) and not archive.is_discarded(scan))
}

// Returns none if the file stays.
fn traveler(archive: Archive, file: File, going: Set<Text>, action: Action) -> Traveler? {
  :owned(owners, named_after) = file.standing else return none
  takers = owners.filter(owner => going.has(owner))
  last = try takers.max_by(owner => going.position(owner) else never)
  is_needed = is_shared(archive, file.standing, going)
  path = file.entry.path
  if is_needed and action is :discard { return none }
  if named_after is some(frame) and takers.has(frame) { return Traveler { path, frame } }
  if is_needed and action is not :export(_) { return none }
  Traveler { path, frame: last, is_alone: takers.size > 1 and not is_needed }
}

// Returns the companions that go with the scans in `going`, by path.
pub fn companions(archive: Archive, going: Set<Text>, action: Action) -> List<Traveler> {
  // Only these frames' certain companions go, so no doubtful one, stray or other scan does.
  claim every one in result {
    going.has(one.frame)
      and archive.files.get(one.path) is some(file)
      and file.standing is :owned(owners, _)
      and owners.has(one.frame)
  }

  // A companion is never discarded while another frame that claims it remains.
  claim if action is :discard {
    every one in result {
      archive.files.get(one.path) is some(file) and every claimant in file.standing.claimants() {
        going.has(claimant) or claimant.starts_with("{archive.top}/.discarded/")
      }
    }
  }

  // A companion of these frames alone is never left behind.
  claim every path, file in archive.files {
    if file.standing is :owned(owners, _)
        and not owners.is_empty()
        and every owner in owners { going.has(owner) } {
      any one in result { one.path == path }
    }
  }

  // One that belongs to a single frame is in that frame's family.
  claim every one in result {
    if archive.files.get(one.path) is some(file) and file.standing is :owned([_], _) {
      not one.is_alone
    }
  }

  // So is one that's named after a frame, when the frame is filed or renamed.
  claim if action is :move(_) | :rename(_) {
    every path, file in archive.files {
      if file.standing is :owned(owners, some(frame)) and owners.has(frame) and going.has(frame) {
        any one in result { one.path == path and one.frame == frame and not one.is_alone }
      }
    }
  }

  // No file goes twice.
  claim result.all_distinct(one => one.path)

  var travelers = List<Traveler>()
  for _, file in archive.files {
    if traveler(archive, file, going, action) is some(one) { travelers.push(one) }
  }

  travelers
}

// Returns all that goes, a family at a time: first each frame with its scan in front, and then the
// files that go on their own.
pub fn in_family_order(archive: Archive, going: Set<Text>, action: Action) -> List<Traveler> {
  proved require every path in going {
    archive.files.get(path) is some(file) and file.standing is :scan
  }

  claim every scan in going {
    any one in result { one.is_scan(scan) }
  }

  claim every one in companions(archive, going, action) { result.has(one) }
  claim every one in result {
    (going.has(one.path) and one.is_scan(one.path)) or companions(archive, going, action).has(one)
  }

  claim result.all_distinct(one => one.path)

  scans = going.keys().map(path => Traveler { path, frame: path })
  var travelers = scans + companions(archive, going, action)
  prove travelers.all_distinct(one => one.path)

  travelers.sort_by_int(one => going.position(one.family()) else going.size)
  travelers
}

pub spec fn Traveler.is_scan(self, scan: Text) -> Bool {
  @path == scan and @frame == scan and not @is_alone
}
