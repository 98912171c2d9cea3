// A plain model of the suffixes that `copy --new` gives on a stick. It takes a copy's bytes from
// the real `relink`, which the other models check.
import ../drawn/archives { Shelf }
import ../drawn/orders { Album }
import ../drawn/shelves { archive_of, bytes_at }
import ../families { Archive }
import ../journal { Change }
import ../paths
import ../plan { Request }
import ../relink
import ./excuses { is_circular, is_deadlocked, is_tangled }
import ./new_names { families_of, is_free, wanted_path }
import ./ownership { home_and_title }

// Works out from README.md and NOTES.md that each family may have its suffix, and no earlier one,
// given where the others are. No text is read on a stick, so none there awaits a name.
pub fn expect_first_suffixes(shelf: Shelf, request: Request, change: Change) {
  archive = archive_of(shelf)
  given = Map.of(change.steps, step => (copy step.from, copy step.to))
  expect given.keys() == families_of(archive, request).flat_map(family => copy family.members)

  // A shared file that's named after no frame is there if one of its names has the right bytes.
  var choices: List<List<Text>> = [[]]
  for step in change.steps {
    if archive.file(step.from).standing is not :owned([_, _, ..], none) { continue }
    name = paths.name_of(step.from)
    copies = shelf.keys().filter(path => {
      var new_paths = copy given
      new_paths[step.from] = path
      paths.folder_of(path) == paths.folder_of(step.to)
        and (paths.name_of(path) == name or path.ends_with("_shared_{name}"))
        and shelf[path] == copy_of(archive, shelf, step.from, new_paths)
    })

    expect step.is_there or copies.is_empty() or is_circular(archive, request, step.from)
    if not step.is_there { continue }

    // Under any other name, it was found by its usual suffix or by the one that its family has now.
    with_it = choices.map(found => found + [step.from])
    choices = if copies.has(step.to) { with_it } else { choices + with_it }
  }

  // It then takes no suffix, unless each has the name that it would get anyway.
  expect choices.any(found => has_first_suffixes(archive, shelf, request, given, found))
    or has_first_suffixes(archive, shelf, request, given, [])
}

fn has_first_suffixes(
  archive: Archive,
  shelf: Shelf,
  request: Request,
  given: Map<Text, Text>,
  left_out: [Text],
) -> Bool {
  all = families_of(archive, request)
  is_plain = not is_tangled(archive, request)
  for family in all {
    together = all.filter(other => family.shares_suffix_with(other))
    apart = left_out.filter(path => not together.any(one => one.members.has(path)))
    for number in 1..=99 {
      suffix = if number == 1 { "" } else { "-{number}" }
      wanted = Map.of_pairs(together.flat_map(one => {
        one.members.filter(member => not left_out.has(member)).map(member => {
          (copy member, wanted_path(archive, request, one.frame, member, suffix))
        })
      }))

      is_given = wanted.all((member, path) => given[member] == path)
      if (is_given or (is_plain and not is_deadlocked(archive, shelf, wanted, given)))
          and may_arrive(archive, shelf, wanted, given, left_out, apart) != is_given {
        return false
      }

      if is_given { break }
      if number == 99 { return false }
    }
  }

  true
}

// Whether these members could have the paths in `wanted`, if the others keep those in `given`.
// The shared files in `found` are there already. Those in `apart` came with other families, and
// hold their titles as any file there does.
fn may_arrive(
  archive: Archive,
  shelf: Shelf,
  wanted: Map<Text, Text>,
  given: Map<Text, Text>,
  found: [Text],
  apart: [Text],
) -> Bool {
  others = given.filter((from, _) => not wanted.has(from) and not found.has(from))
  var new_paths = copy given
  for member, path in wanted { new_paths[member] = path }
  there = wanted.keys()
    .filter(member => shelf.get(wanted[member]) == copy_of(archive, shelf, member, new_paths))
  titles = there
    .filter(member => archive.file(member).standing is :scan)
    .map(scan => home_and_title(wanted[scan]))
  strangers = shelf.keys()
    .filter(path => not new_paths.values().has(path) and not titles.has(home_and_title(path)))
  wanted.all((member, path) => {
    if there.has(member) { return is_free(archive, member, path, [], others) }
    rivals = apart
      .filter(from => home_and_title(from) != home_and_title(member))
      .map(from => copy given[from])
      .filter(other => not titles.has(home_and_title(other)))
    not shelf.has(path) and is_free(archive, member, path, strangers + rivals, others)
  })
}

// The bytes that a plain copy would write on the stick.
fn copy_of(archive: Archive, shelf: Shelf, member: Str, new_paths: Map<Text, Text>) -> List<u8> {
  relink.updated_text(
    archive.file(member),
    families.place_of(Album.stick.path, new_paths[member]),
    archive.tree,
    new_paths,
    path => archive.files.has(path) or new_paths.values().has(path),
    _ => true,
  ) else bytes_at(shelf, member)
}
