// Chooses the suffixes for `copy --new`, where a file that's just like a copy stands in for it.
//
// What a text's copy would hold depends on the suffixes of the files that it names. And whether a
// file is in the way depends on whether it's another member's copy. So each file with a member's
// name is taken on trust until every group has a suffix. If that then turns out wrong, it's noted,
// and they all choose again.
import ./contents { Contents }
import ./families { Archive, Key }
import ./journal { Step }
import ./naming { Group, Slot, Taken }
import ./references { Document }
import ./relink

pub type Search {
  archive: read Archive,
  destination: read Archive,
  slots: [Slot],
  awaiting: read Map<Text, List<Text>>,
  taken: Taken,
  slots_by_path: Map<Text, Slot>,
  scans: Map<Group, List<Slot>>,
}

// `awaiting` has the texts that already name a path where there's no file, by that path.
pub fn Search.new(
  archive: Archive,
  destination: Archive,
  slots: [Slot],
  awaiting: Map<Text, List<Text>>,
) -> Search {
  scans = slots
    .filter(slot => archive.file(slot.from).standing is :scan)
    .group_by(slot => copy slot.group)
  Search {
    archive,
    destination,
    slots,
    awaiting,
    taken: Taken(destination, Set()),
    slots_by_path: Map.of(slots, slot => (copy slot.from, slot)),
    scans,
  }
}

// A group and one of its suffixes.
type Choice = (Group, Text)

// With its group's suffix, each member is either already there or has a free name.
pub fn Search.suffixes(self, edit disk: any Contents) -> Map<Group, Text> {
  folders = Taken(@destination, Set.of(@destination.files.keys()))
  wanted = Set.of(@slots.map(slot => slot.path("")))
  var trusted =
    Set.of(@destination.files.keys().filter(path => naming.is_wanted_with_any_suffix(wanted, path)))
  var ruled_out = Set<Choice>()
  loop {
    suffixes = naming.free_suffixes(@slots, folders, (slot, path) => {
      choice: Choice = (slot.group, slot.suffix_in(path))
      if not ruled_out.has(choice) and @is_in_way(slot, path, trusted, edit disk) {
        _ = ruled_out.add(choice)
      }

      ruled_out.has(choice)
    })

    strangers = @strangers(suffixes, edit disk)
    if not strangers.is_empty() {
      trusted = trusted.difference(strangers)
      continue
    }

    wrong = @wrong_groups(suffixes, ruled_out, disk)
    if wrong.is_empty() { return suffixes }
    for group in wrong { _ = ruled_out.add((group, suffixes[group])) }
  }
}

pub fn is_occupied(destination: Archive, path: Str, disk: any Contents) -> Bool {
  destination.files.has(path) or disk.exists(path)
}

fn Search.is_in_way(
  self,
  slot: Slot,
  path: Str,
  trusted: Set<Text>,
  edit disk: any Contents,
) -> Bool {
  if not is_occupied(@destination, path, disk) {
    return not @rivals(slot, path, edit disk).all(rival => trusted.has(rival))
  }

  @archive.file(slot.from).references.is_empty() and not disk.is_same(slot.from, path)
}

// Returns the files that keep a member from a free path, by their titles or their references. Those
// with the title of a scan that's already there don't.
fn Search.rivals(self, slot: Slot, path: Str, edit disk: any Contents) -> List<Text> {
  var rivals = @taken.rivals(slot, path) + (@awaiting.get(path) else [])
  if not rivals.is_empty()
      and @key_of_scan_there(slot.group, slot.suffix_in(path), edit disk) is some(key) {
    rivals.retain(rival => {
      file = @destination.file(rival)
      file.key() != key and file.short_key() != key
    })
  }

  rivals
}

fn Search.key_of_scan_there(self, group: Group, suffix: Str, edit disk: any Contents) -> Key? {
  for scan in try @scans.get(group) {
    path = scan.path(suffix)
    if disk.is_same(scan.from, path) { return naming.key_at(@destination.top, path) }
  }

  none
}

// Returns the rivals that were trusted, but don't stand in for any member.
fn Search.strangers(self, suffixes: Map<Group, Text>, edit disk: any Contents) -> Set<Text> {
  var rivals = Set<Text>(), filled = Set<Text>()
  for slot in @slots {
    path = slot.path(suffixes[slot.group])
    if is_occupied(@destination, path, disk) {
      _ = filled.add(path)
    } else {
      rivals.extend(@rivals(slot, path, edit disk))
    }
  }

  rivals.difference(filled)
}

// A member that names other files, and the text that's at its new path, if that file is text.
data Pair { slot: Slot, found: Document? }

// Returns the groups that have to give up their suffixes, for a text that isn't what its copy would
// be. A text may only look wrong because a file that it names has yet to give up its own, so that
// group goes first.
fn Search.wrong_groups(
  self,
  suffixes: Map<Group, Text>,
  ruled_out: Set<Choice>,
  disk: any Contents,
) -> Set<Group> {
  var misfits = List<Pair>(), followers = Map<Group, List<Group>>()
  for slot in @slots {
    references = @archive.file(slot.from).references
    path = slot.path(suffixes[slot.group])
    if references.is_empty() or not is_occupied(@destination, path, disk) { continue }
    pair = Pair { slot, found: disk.text_at(path) }
    if not @fits(pair, suffixes, group => [suffixes[group]]) {
      misfits.push(pair)
      continue
    }

    for reference in references {
      named = @slots_by_path.get(reference.target) else continue
      followers.get_or_insert(named.group, []).push(slot.group)
    }
  }

  unsettled = with_followers(misfits, followers)
  hopeless = misfits.filter(pair => {
    written = naming.suffixes_in(pair.found?.bytes else [])
    not @fits(pair, suffixes, group => {
      if group == pair.slot.group or not unsettled.has(group) { return [suffixes[group]] }
      written.filter(suffix => not ruled_out.has((group, suffix)))
    })
  })

  // Texts that all wait for each other give way together.
  if hopeless.is_empty() { unsettled } else { with_followers(hopeless, followers) }
}

// Whether the text that's there is the member's copy, if each group that it names has one of its
// `choices` for a suffix.
fn Search.fits(
  self,
  pair: Pair,
  suffixes: Map<Group, Text>,
  choices: fn(Group) -> List<Text>,
) -> Bool {
  found = pair.found else return false
  place = families.place_of(@destination.top, pair.slot.path(suffixes[pair.slot.group]))
  relink.may_become(@archive.file(pair.slot.from), found, place, @archive.tree, target => {
    named = @slots_by_path.get(target) else return [target]
    choices(named.group).map(suffix => named.path(suffix))
  })
}

// A group's followers have a text that's only right while it keeps its suffix.
fn with_followers(pairs: [Pair], followers: Map<Group, List<Group>>) -> Set<Group> {
  var groups = Set<Group>(), waiting = pairs.map(pair => copy pair.slot.group)
  while waiting.pop() is some(group) {
    if groups.add(group) and followers.get(group) is some(more) { waiting.extend(more) }
  }

  groups
}

// Whether the step's new path already holds just what the step would put there.
pub fn is_done(step: Step, edit disk: any Contents) -> Bool {
  contents = step.contents else return disk.is_same(step.from, step.to)
  disk.text_at(step.to) is some(found) and found.encoding.encode(found.bytes) == contents
}
