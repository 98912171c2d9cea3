// Chooses the paths that families will have, with one suffix for all of one if a name is taken.
import ./families { Archive, File, Key }
import ./names { Name }
import ./paths
import ./refusal { Refusal }

// The names that the files which aren't leaving have a hold on. It isn't enough for a path to be
// free: a scan that arrived beside a stray of the same title would adopt it, and one beside another
// scan of that title would cast doubt on the companions of both.
pub type Taken {
  pub readonly top: Text,
  paths: Set<Text> = Set(),
  titles: Titles = Titles {},
  short_titles: Titles = Titles {},
}

// A file's hold on a title. `origin` is where a file that goes had the title before, and `path` is
// that of a file that stays.
data Holder { discarded_frame: Text?, origin: Key? = none, path: Text? = none }

// Files that go don't hold a title against each other if they already share it. Nor do a discarded
// frame and the files that are named after it.
fn Holder.tolerates(self, other: Holder) -> Bool {
  (@origin is not none and @origin == other.origin)
    or (@discarded_frame is not none and @discarded_frame == other.discarded_frame)
}

type Titles { holders: Map<Key, List<Holder>> = Map() }

spec fn Titles.has(self, key: Key, holder: Holder) -> Bool {
  @holders.get(key) is some(holders) and holders.has(holder)
}

fn Titles.add(edit self, key: Key, take holder: Holder) {
  claim @has(key, old holder)
  claim every other: Key, its: Holder {
    if (old self).has(other, its) { @has(other, its) }
  }

  @holders.get_or_insert(key, []).push(holder)
}

fn Titles.blocks(self, key: Key, newcomer: Holder) -> Bool {
  @holders.get(key) is some(holders) and holders.any(holder => not holder.tolerates(newcomer))
}

fn Titles.rivals(self, key: Key, newcomer: Holder) -> List<Text> {
  holders = @holders.get(key) else return []
  holders.filter_map(holder => if holder.tolerates(newcomer) { none } else { copy holder.path })
}

pub fn Taken.new(archive: Archive, leaving: Set<Text>) -> Taken {
  // Every file that stays holds on to its path.
  claim every path, _ in archive.files { leaving.has(path) or result.paths.has(path) }
  claim result.top == archive.top

  var taken = Taken { top: archive.top, paths: archive.tree.folders }
  for path, file in archive.files {
    if leaving.has(path) { continue }
    _ = taken.paths.add(path)
    holder = Holder { discarded_frame: archive.discarded_frame(file), path }
    taken.titles.add(file.key(), holder)
    if file.short_key() is some(key) { taken.short_titles.add(key, holder) }
  }

  taken
}

// The home and the title that a file would have at `path`.
pub fn key_at(top: Str, path: Str) -> Key {
  (names.home_of(top, paths.folder_of(path)), Name(paths.name_of(path)).title)
}

fn short_key_at(top: Str, path: Str) -> Key? {
  short = try Name(paths.name_of(path)).short_title
  (names.home_of(top, paths.folder_of(path)), short)
}

fn Taken.add(edit self, slot: Slot, path: Str) {
  claim @top == old @top and @titles.has(key_at(@top, path), slot.holder())
  claim every key: Key, holder: Holder {
    if (old @titles).has(key, holder) { @titles.has(key, holder) }
  }

  _ = @paths.add(path)
  @titles.add(key_at(@top, path), slot.holder())
  if short_key_at(@top, path) is some(key) { @short_titles.add(key, slot.short_holder()) }
}

spec fn Taken.tolerates(self, slot: Slot, key: Key) -> Bool {
  every holder: Holder {
    if @titles.has(key, holder) { holder.tolerates(slot.holder()) }
  }
}

fn Taken.blocks(self, slot: Slot, path: Str) -> Bool {
  claim result or (not @paths.has(path) and @tolerates(slot, key_at(@top, path)))

  if @paths.has(path) { return true }

  key = key_at(@top, path)
  @titles.blocks(key, slot.holder())
    or @short_titles.blocks(key, slot.holder())
    or (short_key_at(@top, path) is some(short) and @titles.blocks(short, slot.short_holder()))
}

// Returns the staying files whose titles block the member from `path`.
pub fn Taken.rivals(self, slot: Slot, path: Str) -> List<Text> {
  key = key_at(@top, path)
  found = @titles.rivals(key, slot.holder()) + @short_titles.rivals(key, slot.holder())
  short = short_key_at(@top, path) else return found
  found + @titles.rivals(short, slot.short_holder())
}

// The families that get one suffix: those of the scans with a title in one folder, or else a file
// that goes on its own.
pub type Group = scans(Key) | file(Text)

// A member's new path is `head`, then its group's suffix, then `tail`.
pub data Slot {
  from: Text,
  head: Text,
  tail: Text,
  group: Group,
  family: Text,  // the path of the family's scan, or of its only file
  old_key: Key,
  old_short_key: Key?,
  discarded_frame: Text? = none,  // the frame in the bin that the member is, or is named after
}

fn Slot.holder(self) -> Holder {
  Holder { discarded_frame: @discarded_frame, origin: @old_key }
}

fn Slot.short_holder(self) -> Holder { Holder { ..@holder(), origin: @old_short_key } }

// Whether the two members' copies hold no title against each other.
pub fn Slot.is_kin(self, other: Slot) -> Bool {
  @group == other.group
    or @old_key == other.old_key
    or @old_short_key == other.old_key
    or other.old_short_key == @old_key
}

// The suffix follows the scan's title in a name that begins with that, so the names still match.
// A file in a companion folder, such as prints, goes to one of the same name in `home`.
pub fn Slot.new(member: File, scan: File, home: Str, new_title: Str? = none) -> Slot {
  from = member.entry.path
  folder = "{home}{paths.folder_of(from)[member.home.size..]}"
  file_name = paths.name_of(from)
  is_titled = carries_title(member, scan)
  title_size = if is_titled { scan.name.title.size } else { member.name.title.size }
  title = if is_titled and new_title is some(given) { given } else { file_name[..title_size] }
  tail = file_name[title_size..]

  // A title with a dot in it would be cut short in a name with no extension.
  if not Name("{title}{tail}").title.starts_with(title.lower_ascii()) {
    fail Refusal("{from} would be left with a name that doesn't match its frame's")
  }

  Slot {
    from,
    head: "{folder}/{title}",
    tail,
    group: :scans(scan.key()),
    family: scan.entry.path,
    old_key: member.key(),
    old_short_key: member.short_key(),
  }
}

pub const shared_mark = "_shared_"

// Like `new`, for a copy of a shared companion. Its name begins as frame12_shared_, so
// that it clashes neither with the frame's own files nor with the copy that the next frame brings.
pub fn Slot.for_private_copy(member: File, scan: File, home: Str) -> Slot {
  slot = Slot(member, scan, home)
  if carries_title(member, scan) { return slot }

  title = paths.name_of(scan.entry.path)[..scan.name.title.size]
  Slot {
    ..slot,
    head: "{paths.folder_of(slot.head)}/{title}",
    tail: "{shared_mark}{paths.name_of(slot.from)}",
  }
}

const unfit_for_titles = ascii_set("/\\\"<>|")

// Returns the title that the user means, who may have typed the scan's extension after it.
pub fn checked_title(given: Str, scan: File) -> Text {
  extensions = paths.name_of(scan.entry.path)[scan.name.title.size..]
  has_extensions = given.lower_ascii().ends_with(extensions.lower_ascii())
  title = if has_extensions { given[..given.size - extensions.size] } else { given }
  is_odd = title.has_controls() or title.bytes.find_in(unfit_for_titles) is not none
  if is_odd or title.is_empty() or title.starts_with(".") or title != title.trim() {
    fail Refusal("'{given}' can't be a scan's name")
  }

  name = Name("{title}{extensions}")
  if name.has_label or name.title != title.lower_ascii() {
    fail Refusal("{title}{extensions} would be taken for a companion")
  }

  title
}

// This takes in more than the names that make a companion, such as darktable's frame12_01.tif.xmp.
fn carries_title(member: File, scan: File) -> Bool {
  rest = member.name.title.strip_prefix(scan.name.title) else return false
  next = rest.get(0) else return true
  names.separators.has(next)
}

pub fn Slot.path(self, suffix: Str) -> Text { "{@head}{suffix}{@tail}" }

pub fn Slot.suffix_in(self, path: Str) -> Str { path[@head.size..path.size - @tail.size] }

pub spec fn Slot.is_filled_by(self, path: Str, suffix: Str) -> Bool {
  path.bytes == @head.bytes + suffix.bytes + @tail.bytes
}

const digits = ascii_set("0123456789")

// Whether `path` is one of `wanted`, with a suffix or without.
pub fn is_wanted_with_any_suffix(wanted: Set<Text>, path: Str) -> Bool {
  for at in paths.folder_of(path).size..path.size {
    if path[at] != '-' { continue }
    end = path.bytes.skip(at + 1, digits)
    if end > at + 1 and wanted.has("{path[..at]}{path[end..]}") { return true }
  }

  wanted.has(path)
}

// Returns all that may be a suffix in a text, and "" for a name that has none.
pub fn suffixes_in(text: [u8]) -> List<Text> {
  var found = Set.of<Text>([""])
  for at, byte in text {
    if byte != '-' { continue }
    end = text.skip(at + 1, digits)
    if end > at + 1 { _ = found.add(text[at..end].utf8_lossy()) }
  }

  found.keys()
}

pub fn is_earlier(suffix: Str, other: Str) -> Bool { (suffix.size, suffix) < (other.size, other) }

// Returns each group's suffix: "" if all its names are free, or else -2, -3 and so on.
// `turns_down` may rule out a path that's free.
pub fn free_suffixes<E>(
  slots: [Slot],
  taken: Taken,
  turns_down: fn(Slot, Str) -> Bool fails E,
) -> Map<Group, Text> {
  // With its group's suffix, no member lands on a path that's taken.
  claim if succeeds {
    every slot in slots {
      result.get(slot.group) is some(suffix) and not taken.paths.has(slot.path(suffix))
    }
  }

  // Nor does one get a title that it holds against a member of another group.
  claim if succeeds {
    every one in slots {
      every other in slots { are_apart(taken.top, result, one, other) }
    }
  }

  members_by_group = slots.group_by(slot => copy slot.group)
  var suffixes = Map<Group, Text>(), given = Taken { top: taken.top }
  prove every slot in slots {
    members_by_group.get(slot.group) is some(members) and members.has(slot)
  }

  prove every group, members in members_by_group {
    every slot in members { slot.group == group }
  }

  // Those that can keep their names do so first, so that no suffix pushes one of them off its own.
  for pass in 0..2 {
    invariant given.top == taken.top and is_settled(slots, suffixes, taken, given)
    invariant pass < 2 or every group, _ in members_by_group { suffixes.has(group) }

    for group, members in members_by_group {
      invariant given.top == taken.top and is_settled(slots, suffixes, taken, given)
      invariant pass == 0
        or every done, _ in members_by_group { _rest.has(done) or suffixes.has(done) }

      if suffixes.has(group) { continue }
      suffix = free_suffix(members, taken, given, turns_down, may_add: pass > 0) else continue
      spec before = given
      given.add_all(members, suffix)
      prove every slot in slots { slot.group != group or members.has(slot) }
      prove every one in slots {
        every other in members {
          if suffixes.get(one.group) is some(its)
              and key_at(taken.top, one.path(its)) == key_at(taken.top, other.path(suffix)) {
            one.holder().tolerates(other.holder()) and other.holder().tolerates(one.holder())
          }
        }
      }

      suffixes[group] = suffix
    }
  }

  suffixes
}

// What holds of the groups that have their suffixes so far.
spec fn is_settled(slots: [Slot], suffixes: Map<Group, Text>, taken: Taken, given: Taken) -> Bool {
  (every slot in slots {
    if suffixes.get(slot.group) is some(suffix) {
      not taken.paths.has(slot.path(suffix))
        and given.titles.has(key_at(taken.top, slot.path(suffix)), slot.holder())
    }
  })
    and every one in slots {
      every other in slots { are_apart(taken.top, suffixes, one, other) }
    }
}

pub spec fn are_apart(top: Text, suffixes: Map<Group, Text>, one: Slot, other: Slot) -> Bool {
  if one.group != other.group
      and suffixes.get(one.group) is some(suffix)
      and suffixes.get(other.group) is some(its)
      and key_at(top, one.path(suffix)) == key_at(top, other.path(its)) {
    one.old_key == other.old_key
      or (one.discarded_frame is not none and one.discarded_frame == other.discarded_frame)
  }
}

fn Taken.add_all(edit self, members: [Slot], suffix: Str) {
  claim @top == old @top
  claim every slot in members { @titles.has(key_at(@top, slot.path(suffix)), slot.holder()) }
  claim every key: Key, holder: Holder {
    if (old @titles).has(key, holder) { @titles.has(key, holder) }
  }

  for slot in members { @add(slot, slot.path(suffix)) }
}

// `taken` has the names of the files that stay, and `given` those of the groups before this one.
// Returns none if the group needs a suffix, and mayn't add one.
fn free_suffix<E>(
  members: [Slot],
  taken: Taken,
  given: Taken,
  turns_down: fn(Slot, Str) -> Bool fails E,
  may_add: Bool,
) -> Text? {
  claim if succeeds and may_add { result is not none }
  claim if succeeds and result is some(suffix) {
    every slot in members {
      not taken.paths.has(slot.path(suffix))
        and given.tolerates(slot, key_at(given.top, slot.path(suffix)))
    }
  }

  var suffix = "", number = 1
  while members.any(slot => {
    path = slot.path(suffix)

    // A member that keeps its path is no more in the way of those that stay than it was.
    is_taken = if path == slot.from { taken.paths.has(path) } else { taken.blocks(slot, path) }
    is_taken or given.blocks(slot, path) or turns_down(slot, path)
  }) {
    if not may_add { return none }
    number += 1
    suffix = "-{number}"
  }

  suffix
}

pub spec fn is_placed(
  targets: Map<Text, Text>,
  slot: Slot,
  suffixes: Map<Group, Text>,
  shared_copies: Map<Text, Text>,
) -> Bool {
  targets.get(slot.from) is some(to)
    and if shared_copies.get(slot.from) is some(there) {
      to == there
    } else {
      suffixes.get(slot.group) is some(suffix)
        and to == slot.path(suffix)
        and slot.is_filled_by(to, suffix)
    }
}

// Returns each member's new path. Two members may come from different folders with the same name.
// Those in `shared_copies` are already at a path, which may serve several.
pub fn new_paths(
  slots: [Slot],
  suffixes: Map<Group, Text>,
  shared_copies: Map<Text, Text>,
) -> Map<Text, Text> {
  proved require slots.all_distinct(slot => slot.from)
  claim if succeeds {
    every slot in slots { is_placed(result, slot, suffixes, shared_copies) }
  }

  claim if succeeds {
    every from, _ in result {
      any slot in slots { slot.from == from }
    }
  }

  // No two land on one path.
  claim if succeeds {
    every from, to in result {
      every other, its in result {
        from == other or to != its or shared_copies.has(from) or shared_copies.has(other)
      }
    }
  }

  var sources = Map<Text, Text>(), targets = Map<Text, Text>()
  for at, slot in slots {
    invariant every from, to in targets { shared_copies.has(from) or sources.get(to) == from }
    invariant every done in slots[..at] { is_placed(targets, done, suffixes, shared_copies) }

    if shared_copies.get(slot.from) is some(there) {
      targets[slot.from] = there
      continue
    }

    path = slot.path(suffixes[slot.group])
    if sources.get(path) is some(other) {
      fail Refusal("{other} and {slot.from} would have the same name")
    }

    sources[path] = slot.from
    targets[slot.from] = path
  }

  targets
}
