// A plain model of which files go in which family, and of the names that they get.
import ../drawn/archives { Shelf }
import ../families { Archive }
import ../journal { Change }
import ../paths
import ../plan { Request }
import ./ownership { home_and_title, in_bin }

// Every member has the name that it should, with the first suffix that clashes with nothing.
pub fn expect_true_names(archive: Archive, shelf: Shelf, request: Request, change: Change) {
  all = families_of(archive, request)
  leaving = if change.keeps_originals { [] } else { all.flat_map(family => copy family.members) }
  staying = shelf.keys().filter(path => not leaving.has(path))
  var given = Map<Text, Text>()
  for last_number in [1, 99] {
    for family in all {
      if given.has(family.members[0]) { continue }
      together = all.filter(other => family.shares_suffix_with(other))
      for number in 1..=last_number {
        suffix = if number == 1 { "" } else { "-{number}" }
        wanted = together.flat_map(one => one.members.map(member => {
          (copy member, wanted_path(archive, request, one.frame, member, suffix))
        }))

        if wanted.all(((member, path)) => is_free(archive, member, path, staying, given)) {
          for (member, path) in wanted { given[member] = path }
          break
        }
      }
    }
  }

  wanted = all.flat_map(family => family.members.map(member => (copy member, copy given[member])))
  made = change.steps.map(step => (copy step.from, copy step.to))
  expect made.filter(((from, to)) => from != to) == wanted.filter(((from, to)) => from != to)
}

// A family's files, the frame that takes them, and whether that frame is one of them.
pub data Family { members: List<Text>, frame: Text, has_frame: Bool }

pub fn Family.shares_suffix_with(self, other: Family) -> Bool {
  is_twin = home_and_title(other.frame) == home_and_title(@frame)
  other == self or (other.has_frame and @has_frame and is_twin)
}

pub fn families_of(archive: Archive, request: Request) -> List<Family> {
  going = going_of(request)
  var all = going.map(frame => Family { members: [frame], frame, has_frame: true })
  for path, file in archive.files {
    :owned(owners, named_after) = file.standing else continue
    last = going.find_last_where(frame => owners.has(frame)) else continue
    namesake = going.find_where(frame => named_after == frame)
    if is_shared(owners, going) {
      if request.action is :discard { continue }
      if namesake is none and request.action is not :export(_) { continue }
    } else if namesake is none and going.count(frame => owners.has(frame)) > 1 {
      all.push(Family { members: [path], frame: going[last], has_frame: false })
      continue
    }

    all[namesake else last].members.push(path)
  }

  all
}

// The frames that aren't already where a move or a rename would put them.
pub fn going_of(request: Request) -> List<Text> {
  request.scans.keys().filter(scan => match request.action {
    :move(folder) => paths.folder_of(scan) != folder
    :rename(title) => home_and_title(scan).1 != title
    else => true
  })
}

pub fn is_shared(owners: [Text], going: [Text]) -> Bool {
  owners.any(owner => not going.has(owner) and not owner.contains(".discarded"))
}

pub fn wanted_path(
  archive: Archive,
  request: Request,
  scan: Str,
  member: Str,
  suffix: Str,
) -> Text {
  (old_home, _) = home_and_title(member)
  (scan_home, scan_title) = home_and_title(scan)
  home: Text = match request.action {
    :move(folder) | :duplicate(folder) | :export(folder) => folder
    :rename(_) => old_home
    :discard =>
      discarded_frame(archive, member).map(own => home_and_title(own).0) else in_bin(scan_home)
  }

  folder = "{home}{paths.folder_of(member).trim_prefix(old_home)}"
  name = paths.name_of(member)
  if name.strip_prefix(scan_title) is some(rest) and rest[0] is '.' | '_' | '-' {
    title = if request.action is :rename(given) { given } else { scan_title }
    return "{folder}/{title}{suffix}{rest}"
  }

  if request.action is :export(_)
      and is_shared(archive.file(member).standing.claimants(), going_of(request)) {
    return "{folder}/{scan_title}{suffix}_shared_{name}"
  }

  // With no scan of its own, a name such as b_8x10 is all title.
  own_title = name.cut('.').0.trim_suffix("_notes")
  "{folder}/{own_title}{suffix}{name.trim_prefix(own_title)}"
}

pub fn is_free(
  archive: Archive,
  member: Str,
  path: Str,
  staying: [Text],
  given: Map<Text, Text>,
) -> Bool {
  if staying.has(path) or given.values().has(path) { return false }

  frame = discarded_frame(archive, member)
  rivals = given
      .filter((from, _) => home_and_title(from) != home_and_title(member))
      .map((from, to) => (copy from, copy to))
    + staying.filter(_ => path != member).map(other => (copy other, copy other))
  rivals.all(((was, now)) => {
    is_kin = frame is not none and frame == discarded_frame(archive, was)
    is_kin or home_and_title(now) != home_and_title(path)
  })
}

// The discarded frame that a file is, or is named after.
fn discarded_frame(archive: Archive, path: Str) -> Text? {
  frame: Text = match (try archive.files.get(path)).standing {
    :scan => path
    :owned(_, some(scan)) => scan
    else => return none
  }

  if frame.contains(".discarded") { frame } else { none }
}
