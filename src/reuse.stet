// Chooses the suffixes for `copy --new`, where a file that's just like a copy stands in for it.
//
// What a text's copy would hold depends on the suffixes of the files that it names. So each text
// that's there is taken to be right until every group has a suffix. If one then turns out wrong,
// its group loses that suffix, and they all choose again.
import ./contents { Contents }
import ./families { Archive }
import ./journal { Step }
import ./naming { Group, Slot, Taken }
import ./relink

// `awaiting` has the texts that already name a path where there's no file, by that path.
pub data Search {
  archive: read Archive,
  destination: read Archive,
  slots: [Slot],
  taken: read Taken,
  awaiting: read Map<Text, List<Text>>,
}

// A group and one of its suffixes.
type Choice = (Group, Text)

// With its group's suffix, each member is either already there or has a free name.
pub fn Search.suffixes(self, edit disk: any Contents) -> Map<Group, Text> {
  folders = Taken(@destination, Set.of(@destination.files.keys()))
  var ruled_out = Set<Choice>()
  loop {
    suffixes = naming.free_suffixes(@slots, folders, (slot, path) => {
      ruled_out.has((slot.group, slot.suffix_in(path))) or @is_in_way(slot, path, edit disk)
    })

    wrong = @wrong_groups(suffixes, disk)
    if wrong.is_empty() { return suffixes }
    for group in wrong { _ = ruled_out.add((group, suffixes[group])) }
  }
}

pub fn is_occupied(destination: Archive, path: Str, disk: any Contents) -> Bool {
  destination.files.has(path) or disk.exists(path)
}

fn Search.is_in_way(self, slot: Slot, path: Str, edit disk: any Contents) -> Bool {
  if not is_occupied(@destination, path, disk) {
    return @taken.blocks(slot, path) or @awaiting.has(path)
  }

  @archive.file(slot.from).references.is_empty() and not disk.is_same(slot.from, path)
}

// Returns the groups with a text that's there, but isn't what its copy would be.
fn Search.wrong_groups(self, suffixes: Map<Group, Text>, disk: any Contents) -> Set<Group> {
  new_paths = Map.of(@slots, slot => (copy slot.from, slot.path(suffixes[slot.group])))
  var wrong = Set<Group>()
  for slot in @slots {
    file = @archive.file(slot.from)
    path = new_paths[slot.from]
    if file.references.is_empty() or not is_occupied(@destination, path, disk) { continue }
    place = families.place_of(@destination.top, path)
    is_right = disk.text_at(path) is some(found)
      and relink.may_become(file, found, place, @archive.tree, target => {
        [new_paths.get(target) else target]
      })

    if not is_right { _ = wrong.add(slot.group) }
  }

  wrong
}

// Whether the step's new path already holds just what the step would put there.
pub fn is_done(step: Step, edit disk: any Contents) -> Bool {
  contents = step.contents else return disk.is_same(step.from, step.to)
  disk.text_at(step.to) is some(found) and found.encoding.encode(found.bytes) == contents
}
