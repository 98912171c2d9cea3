// The cases in which the models excuse the program from a check, and so what they leave unchecked.
import ../drawn/archives { Roll, Shelf }
import ../drawn/orders { Album }
import ../families { Archive }
import ../plan { Request }
import ../refusal { Refusal }
import ./new_names { families_of }
import ./ownership { home_and_title }

// Skips: every check of the command's change, since there's none.
//
// It goes by the message, so no model confirms that two members would have had one name.
pub fn is_fair_refusal(refusal: Refusal) -> Bool {
  refusal.message.contains("the same name") or refusal.message.ends_with("already discarded")
}

// Skips: every check of one copy in the tests of `--new`.
//
// This goes by the message too.
pub fn is_fair_copy_refusal(refusal: Refusal) -> Bool {
  refusal.message.contains("the same name") or is_stale(refusal)
}

// Once a copy has been deleted, a text in the album may have a stale path to it, and another that
// now leads to some other frame, whose companion it has become.
fn is_stale(refusal: Refusal) -> Bool {
  refusal.message.starts_with("{Album.inside.path}/")
    and refusal.message.contains("would come to refer to {Album.inside.path}/")
}

// Skips: that the frame still has a claim on each shared companion that went with it.
//
// It may only have had that claim by way of a doubtful file, which stays.
pub fn has_doubtful_file(archive: Archive, scan: Str) -> Bool {
  archive.files.any((_, file) => file.standing is :doubtful(scans) and scans.has(scan))
}

// Skips: that repeating a `copy --new` changes nothing, in the histories with edits and deletions.
// That's always checked of a copy to an empty folder.
//
// Only bytes tell copies apart, so a frame may settle on another's if their scans are alike.
pub fn may_copy_again(archive: Archive, request: Request, roll: Roll) -> Bool {
  is_tangled(archive, request) or roll.are_alike
}

// Skips: that no family could have had an earlier suffix with `--new`. The one that it has is still
// checked.
//
// Whether a text names another family's file, while two families vie for one title. Then one's
// suffix can push another off its own, and so change what the first one's text should say. Several
// answers may fit the rules then, or none, and they don't say which to give.
pub fn is_tangled(archive: Archive, request: Request) -> Bool {
  all = families_of(archive, request)
  var do_vie = false, names_other = false
  for one in all {
    for other in all.filter(other => not one.shares_suffix_with(other)) {
      titles = other.members.map(path => Text(home_and_title(path).1.trim_suffix("-2")))
      for path in one.members {
        if titles.has(home_and_title(path).1.trim_suffix("-2")) { do_vie = true }
        if archive.file(path).references.any(found => other.members.has(found.target)) {
          names_other = true
        }
      }
    }
  }

  do_vie and names_other
}

// Skips: that these members couldn't have had the earlier suffix in `wanted`.
//
// Whether these members name another family, whose text that's there names them by their paths in
// `given`. Only one of the two can have its first suffix then, and NOTES.md says which.
pub fn is_deadlocked(
  archive: Archive,
  shelf: Shelf,
  wanted: Map<Text, Text>,
  given: Map<Text, Text>,
) -> Bool {
  others = given.keys().filter(path => not wanted.has(path))
  wanted.any((member, path) => {
    shelf.has(path) and archive.file(member).references.any(found => others.has(found.target))
  })
    and others.any(other => {
      shelf.has(given[other])
        and archive.file(other).references.any(found => wanted.has(found.target))
    })
}

// Skips: that `--new` takes a shared text's copy if the stick has one.
//
// Whether a shared text names a family whose suffix depends on that text in turn, however
// indirectly. A copy of it may then be right only as long as it isn't taken, so no answer fits.
pub fn is_circular(archive: Archive, request: Request, text: Str) -> Bool {
  all = families_of(archive, request)
  var reached = Set<Text>(), waiting = archive.file(text).references.map(found => copy found.target)
  while waiting.pop() is some(path) {
    family = all.first_where(one => one.members.has(path)) else continue
    if path == text or not reached.add(path) { continue }
    for one in all.filter(other => family.shares_suffix_with(other)) {
      named = one.members.flat_map(
        member => archive.file(member).references.map(found => copy found.target)
      )
      if one.members.has(text) or named.has(text) { return true }
      waiting.extend(named)
    }
  }

  false
}
