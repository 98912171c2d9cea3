// Chooses the suffixes for `copy --new`, where a file that's just like a copy stands in for it.
//
// What a text's copy would hold depends on the suffixes of the files that it names. And whether a
// file is in the way depends on whether it's another member's copy. So each file with a member's
// name is taken on trust until every group has a suffix. If that then turns out wrong, it's noted,
// and they all choose again.
import ./contents { Contents }
import ./families { Archive, Key }
import ./journal { Step }
import ./naming { Group, Slot, Taken }
import ./relink

pub type Search {
  archive: read Archive,
  destination: read Archive,
  slots: [Slot],
  awaiting: read Map<Text, List<Text>>,
  taken: Taken,
  scans: Map<Group, List<Slot>>,
}

// `awaiting` has the texts that already name a path where there's no file, by that path.
pub fn Search.new(
  archive: Archive,
  destination: Archive,
  slots: [Slot],
  awaiting: Map<Text, List<Text>>,
) -> Search {
  scans = slots
    .filter(slot => archive.file(slot.from).standing is :scan)
    .group_by(slot => copy slot.group)
  Search { archive, destination, slots, awaiting, taken: Taken(destination, Set()), scans }
}

// A group and one of its suffixes.
type Choice = (Group, Text)

// With its group's suffix, each member is either already there or has a free name.
pub fn Search.suffixes(self, edit disk: any Contents) -> Map<Group, Text> {
  folders = Taken(@destination, Set.of(@destination.files.keys()))
  wanted = Set.of(@slots.map(slot => slot.path("")))
  var trusted =
    Set.of(@destination.files.keys().filter(path => naming.is_wanted_with_any_suffix(wanted, path)))
  var ruled_out = Set<Choice>()
  loop {
    suffixes = naming.free_suffixes(@slots, folders, (slot, path) => {
      ruled_out.has((slot.group, slot.suffix_in(path)))
        or @is_in_way(slot, path, trusted, edit disk)
    })

    strangers = @strangers(suffixes, edit disk)
    if not strangers.is_empty() {
      trusted = trusted.difference(strangers)
      continue
    }

    wrong = @wrong_groups(suffixes, disk)
    if wrong.is_empty() { return suffixes }
    for group in wrong { _ = ruled_out.add((group, suffixes[group])) }
  }
}

pub fn is_occupied(destination: Archive, path: Str, disk: any Contents) -> Bool {
  destination.files.has(path) or disk.exists(path)
}

fn Search.is_in_way(
  self,
  slot: Slot,
  path: Str,
  trusted: Set<Text>,
  edit disk: any Contents,
) -> Bool {
  if not is_occupied(@destination, path, disk) {
    return not @rivals(slot, path, edit disk).all(rival => trusted.has(rival))
  }

  @archive.file(slot.from).references.is_empty() and not disk.is_same(slot.from, path)
}

// Returns the files that keep a member from a free path, by their titles or their references. Those
// with the title of a scan that's already there don't.
fn Search.rivals(self, slot: Slot, path: Str, edit disk: any Contents) -> List<Text> {
  var rivals = @taken.rivals(slot, path) + (@awaiting.get(path) else [])
  if not rivals.is_empty()
      and @key_of_scan_there(slot.group, slot.suffix_in(path), edit disk) is some(key) {
    rivals.retain(rival => {
      file = @destination.file(rival)
      file.key() != key and file.short_key() != key
    })
  }

  rivals
}

fn Search.key_of_scan_there(self, group: Group, suffix: Str, edit disk: any Contents) -> Key? {
  for scan in try @scans.get(group) {
    path = scan.path(suffix)
    if disk.is_same(scan.from, path) { return naming.key_at(@destination.top, path) }
  }

  none
}

// Returns the rivals that were trusted, but don't stand in for any member.
fn Search.strangers(self, suffixes: Map<Group, Text>, edit disk: any Contents) -> Set<Text> {
  var rivals = Set<Text>(), filled = Set<Text>()
  for slot in @slots {
    path = slot.path(suffixes[slot.group])
    if is_occupied(@destination, path, disk) {
      _ = filled.add(path)
    } else {
      rivals.extend(@rivals(slot, path, edit disk))
    }
  }

  rivals.difference(filled)
}

// Returns the groups with a text that's there, but isn't what its copy would be.
fn Search.wrong_groups(self, suffixes: Map<Group, Text>, disk: any Contents) -> Set<Group> {
  new_paths = Map.of(@slots, slot => (copy slot.from, slot.path(suffixes[slot.group])))
  var wrong = Set<Group>()
  for slot in @slots {
    file = @archive.file(slot.from)
    path = new_paths[slot.from]
    if file.references.is_empty() or not is_occupied(@destination, path, disk) { continue }
    place = families.place_of(@destination.top, path)
    is_right = disk.text_at(path) is some(found)
      and relink.may_become(file, found, place, @archive.tree, target => {
        [new_paths.get(target) else target]
      })

    if not is_right { _ = wrong.add(slot.group) }
  }

  wrong
}

// Whether the step's new path already holds just what the step would put there.
pub fn is_done(step: Step, edit disk: any Contents) -> Bool {
  contents = step.contents else return disk.is_same(step.from, step.to)
  disk.text_at(step.to) is some(found) and found.encoding.encode(found.bytes) == contents
}
