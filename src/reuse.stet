// Chooses the suffixes for `copy --new`, where a file that's just like a copy stands in for it.
//
// What a text's copy would hold depends on the suffixes of the files that it names. And whether a
// file is in the way depends on whether it's another member's copy. So each file with a member's
// name is taken on trust until every group has a suffix. If that then turns out wrong, it's noted,
// and they all choose again.
part shared_copies

import system
import ./contents { Contents }
import ./families { Archive, File }
import ./journal { Step }
import ./naming { Group, Slot, Taken }
import ./paths
import ./refusal { Refusal }
import ./relink

pub type Search {
  archive: read Archive,
  destination: read Archive,
  slots: List<Slot>,  // those that take a suffix
  awaiting: read Map<Text, List<Text>>,
  shared_copies: Map<Text, Text>,
  slots_by_path: Map<Text, Slot>,
  members: Map<Group, List<Slot>>,
  taken_by_anything: Taken,
  taken_by_folders: Taken,  // These names stay taken whatever the files turn out to hold.
}

// `awaiting` has the texts that already name a path where there's no file, by that path.
// `shared_copies` has the shared files whose copies are settled on, with those copies' paths.
pub fn Search.new(
  archive: Archive,
  destination: Archive,
  slots: [Slot],
  awaiting: Map<Text, List<Text>>,
  shared_copies: Map<Text, Text> = Map(),
) -> Search {
  claim identical(result.archive, archive) and identical(result.destination, destination)
  claim result.taken_by_folders.top == destination.top
  claim every slot in slots { shared_copies.has(slot.from) or result.slots.has(slot) }

  rest = slots.filter(slot => not shared_copies.has(slot.from))
  Search {
    archive,
    destination,
    slots: rest,
    awaiting,
    shared_copies,
    slots_by_path: Map.of(slots, slot => (copy slot.from, slot)),
    members: rest.group_by(slot => copy slot.group),
    taken_by_anything: Taken(destination, Set()),
    taken_by_folders: Taken(destination, Set.of(destination.files.keys())),
  }
}

// A group and one of its suffixes.
type Choice = (Group, Text)

// What's known so far. `trusted` has the files that may yet stand in for a member.
data Findings {
  trusted: Set<Text>,
  ruled_out: Set<Choice> = Set(),
  needs: Map<Choice, List<Choice>?> = Map(),
}

// With its group's suffix, each member is either already there or has a free name.
pub fn Search.suffixes(self, edit disk: any Contents) -> Map<Group, Text> {
  claim if succeeds { @keeps_apart(result) }

  wanted = Set.of(@slots.map(slot => slot.path("")))
  trusted = @destination.files.keys().filter(path => naming.is_wanted_with_any_suffix(wanted, path))
  var known = Findings { trusted: Set.of(trusted) }, given_up = List<Choice>()
  loop {
    suffixes = @first_suffixes(edit known, edit disk)
    strangers = @strangers(suffixes, edit disk)
    if not strangers.is_empty() {
      known.trusted = known.trusted.difference(strangers)
      continue
    }

    wrong = @wrong_groups(suffixes, edit known, edit disk)
    if wrong.is_empty() { return @retried(suffixes, given_up, edit known, edit disk) }
    for group in wrong {
      _ = known.ruled_out.add((group, suffixes[group]))
      given_up.push((group, suffixes[group]))
    }
  }
}

// No member gets a title that it holds against a member of another group.
pub spec fn Search.keeps_apart(self, suffixes: Map<Group, Text>) -> Bool {
  every one in @slots {
    every other in @slots {
      naming.are_apart(@taken_by_folders.top, suffixes, one, other)
    }
  }
}

// Gives each group the first suffix that isn't known to be wrong.
fn Search.first_suffixes(self, edit known: Findings, edit disk: any Contents) -> Map<Group, Text> {
  claim if succeeds { @keeps_apart(result) }

  naming.free_suffixes(
    @slots,
    @taken_by_folders,
    (slot, path) => @rules_out(slot, path, edit known, edit disk),
  )
}

// A group may have given up a suffix that suits it, now that the others have settled. It has that
// back if this upsets nothing else.
fn Search.retried(
  self,
  take suffixes: Map<Group, Text>,
  take given_up: List<Choice>,
  edit known: Findings,
  edit disk: any Contents,
) -> Map<Group, Text> {
  proved require @keeps_apart(suffixes)
  claim if succeeds { @keeps_apart(result) }

  loop {
    at = given_up.find_where(choice => {
      needs = @needs(choice, edit known, disk) else return false
      needs.all(need => need == choice or (need.0 != choice.0 and need.1 == suffixes[need.0]))
    }) else return suffixes

    choice = given_up.remove(at)
    _ = known.ruled_out.swap_remove(choice)
    trial = @first_suffixes(edit known, edit disk)
    if @strangers(trial, edit disk).is_empty()
        and @wrong_groups(trial, edit known, edit disk).is_empty() {
      suffixes = trial
    } else {
      _ = known.ruled_out.add(choice)
    }
  }
}

fn is_occupied(destination: Archive, path: Str, disk: any Contents) -> Bool {
  destination.files.has(path) or disk.exists(path)
}

// Whether the member can't have this path, whatever the other groups choose. A text that names
// other files isn't compared yet.
fn Search.rules_out(
  self,
  slot: Slot,
  path: Str,
  edit known: Findings,
  edit disk: any Contents,
) -> Bool {
  choice: Choice = (slot.group, slot.suffix_in(path))
  if known.ruled_out.has(choice) { return true }

  is_in_way = if is_occupied(@destination, path, disk) {
    @archive.file(slot.from).references.is_empty() and not disk.is_same(slot.from, path)
  } else {
    not @rivals(slot, path, edit disk).all(rival => known.trusted.has(rival))
  }

  if is_in_way { _ = known.ruled_out.add(choice) }
  is_in_way
}

// Returns the files that keep a member from a free path, by their titles or their references. Its
// group's own files don't, and nor do those with the title of a scan of theirs that's there, or a
// shared file that had this title with it before.
fn Search.rivals(self, slot: Slot, path: Str, edit disk: any Contents) -> List<Text> {
  var rivals = @taken_by_anything.rivals(slot, path) + (@awaiting.get(path) else [])
  for from, its_path in @shared_copies {
    if rivals.is_empty() { break }
    if @slots_by_path[from].is_kin(slot) { rivals.retain(rival => rival != its_path) }
  }

  for member in @members[slot.group] {
    if rivals.is_empty() { break }
    its_path = member.path(slot.suffix_in(path))
    rivals.retain(rival => rival != its_path)
    if @archive.file(member.from).standing is :scan and disk.is_same(member.from, its_path) {
      key = naming.key_at(@destination.top, its_path)
      rivals.retain(rival => {
        file = @destination.file(rival)
        file.key() != key and file.short_key() != key
      })
    }
  }

  rivals
}

// Returns the rivals that were trusted, but don't stand in for any member.
fn Search.strangers(self, suffixes: Map<Group, Text>, edit disk: any Contents) -> Set<Text> {
  var rivals = Set<Text>(), filled = Set<Text>()
  for slot in @slots {
    path = slot.path(suffixes[slot.group])
    if is_occupied(@destination, path, disk) {
      _ = filled.add(path)
    } else {
      rivals.extend(@rivals(slot, path, edit disk))
    }
  }

  rivals.difference(filled)
}

// Returns the choices that it takes for the texts that are there to be this group's copies, or none
// if no choices would do.
fn Search.needs(self, choice: Choice, edit known: Findings, disk: any Contents) -> List<Choice>? {
  known.needs.get_or_insert_by(choice, () => {
    var needs = Set<Choice>()
    for slot in @members[choice.0] {
      file = @archive.file(slot.from)
      path = slot.path(choice.1)
      if file.references.is_empty() or not is_occupied(@destination, path, disk) { continue }
      targets = try @targets_in(path, file, Map(), disk)
      for at, reference in file.references {
        if @shared_copies.has(reference.target) { continue }
        named = @slots_by_path.get(reference.target) else continue
        _ = needs.add((named.group, named.suffix_in(targets[at])))
      }
    }

    needs.keys()
  })
}

// Returns where each of the file's references would have to lead for the text at `path` to be its
// copy, or none if nothing would do. A member may have a suffix, or one of its `options`.
fn Search.targets_in(
  self,
  path: Str,
  file: File,
  options: Map<Text, List<Text>>,
  disk: any Contents,
) -> List<Text>? {
  place = families.place_of(@destination.top, path)
  relink.paths_to_become(file, try disk.text_at(path), place, @archive.tree, (target, line) => {
    if @shared_copies.get(target) is some(there) { return [there] }
    named = @slots_by_path.get(target) else return [target]
    naming.suffixes_in(line).map(suffix => named.path(suffix)) + (options.get(target) else [])
  })
}

// Returns a choice with all that it needs, however indirectly, or none if they can't all be had.
fn Search.with_needs(
  self,
  first: Choice,
  edit known: Findings,
  edit disk: any Contents,
) -> Map<Group, Text>? {
  var all = Map<Group, Text>(), waiting: List<Choice> = [first]
  while waiting.pop() is some((group, suffix)) {
    if all.get(group) == suffix { continue }
    if all.has(group)
        or @members[group].any(slot => @rules_out(slot, slot.path(suffix), edit known, edit disk)) {
      return none
    }

    all[group] = suffix
    waiting.extend(try @needs((group, suffix), edit known, disk))
  }

  all
}

// Returns the groups that have to give up their suffixes, if any text that's there isn't what its
// copy would be. It may only look wrong because a file that it names has yet to give up its own.
fn Search.wrong_groups(
  self,
  suffixes: Map<Group, Text>,
  edit known: Findings,
  edit disk: any Contents,
) -> Set<Group> {
  var mismatched = List<Group>(), followers = Map<Group, List<Group>>()
  for group, suffix in suffixes {
    if @needs((group, suffix), edit known, disk) is some(needs)
        and needs.all(((other, its)) => suffixes[other] == its) {
      for (other, _) in needs { followers.get_or_insert(other, []).push(group) }
    } else {
      mismatched.push(group)
    }
  }

  // A group is likely to get what it needs if that only moves unsettled ones to later suffixes.
  unsettled = with_followers(mismatched, followers)
  var impossible = List<Group>(), unlikely = List<Group>(), likely = List<Map<Group, Text>>()
  for group in mismatched {
    match @with_needs((group, suffixes[group]), edit known, edit disk) {
      none => impossible.push(group)
      some(needs)
        if needs.all((other, suffix) => {
          suffix == suffixes[other]
            or (unsettled.has(other) and naming.is_earlier(suffixes[other], suffix))
        }) => likely.push(needs)
      some(_) => unlikely.push(group)
    }
  }

  if not impossible.is_empty() { return with_followers(impossible, followers) }
  if not unlikely.is_empty() { return with_followers(unlikely, followers) }

  // They all wait for each other, so the one that leaves the least to copy has its way.
  winner = likely.min_by(needs => @count_missing(needs, disk)) else return Set()
  with_followers(winner.keys().filter(group => winner[group] != suffixes[group]), followers)
}

fn Search.count_missing(self, suffixes: Map<Group, Text>, disk: any Contents) -> Int {
  paths = suffixes.keys().flat_map(group => @members[group].map(slot => slot.path(suffixes[group])))
  paths.count(path => not is_occupied(@destination, path, disk))
}

// A group's followers have a text that's only right while it keeps its suffix.
fn with_followers(take waiting: List<Group>, followers: Map<Group, List<Group>>) -> Set<Group> {
  var groups = Set<Group>()
  while waiting.pop() is some(group) {
    if groups.add(group) and followers.get(group) is some(more) { waiting.extend(more) }
  }

  groups
}

// Returns the new paths where there's a file already.
pub fn occupied(destination: Archive, new_paths: Map<Text, Text>, disk: any Contents) -> Set<Text> {
  claim if succeeds {
    every _, path in new_paths { result.has(path) or not destination.files.has(path) }
  }

  var there = Set<Text>()
  for _, path in new_paths {
    if is_occupied(destination, path, disk) { _ = there.add(path) }
  }

  there
}

// The search isn't taken at its word. Each file that it found is held against the copy itself.
pub fn ensure_done(steps: [Step], edit disk: any Contents) {
  claim if succeeds {
    every step in steps {
      if step.is_there { is_done(step, _) returned true }
    }
  }

  for step in steps {
    if step.is_there and not is_done(step, edit disk) {
      fail Refusal("another program has just changed {step.to}")
    }
  }
}

// Whether the step's new path already holds just what the step would put there.
pub fn is_done(step: Step, edit disk: any Contents) -> Bool {
  contents = step.contents else return disk.is_same(step.from, step.to)
  disk.text_at(step.to) is some(text) and text.encoding.encode(text.bytes) == contents
}
