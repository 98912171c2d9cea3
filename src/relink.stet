// Brings the references in a text up to date with files that have new paths.
import ./families { Archive, File }
import ./references { Document, Place, Reference, Tree }
import ./refusal { Refusal }

// Returns the file's text as it should be at `place`, or none if it's right as it is. `new_paths`
// says where files go, `will_exist` which paths there will be afterward, and `may_refer_to` which
// of those a stale reference may lead to, such as its own family's.
pub fn updated_text(
  file: File,
  place: Place,
  tree: Tree,
  new_paths: Map<Text, Text>,
  will_exist: fn(Str) -> Bool,
  may_refer_to: fn(Str) -> Bool,
) -> List<u8>? {
  claim if succeeds and result is some(stored) { keeps_words(file, stored) }

  document = try file.entry.document
  old_place = file.place()
  var bytes = List<u8>(), copied_to: Size = 0, intended = Map<Size, Text>()
  spec var spellings: List<List<u8>> = []
  for at, reference in file.references {
    invariant spellings.size == at and copied_to == end_of(file.references, at)
    invariant bytes == spliced(document.bytes, file.references, spellings)

    target = new_paths.get(reference.target) else reference.target
    bytes.extend(document.bytes[copied_to..reference.start])
    intended[bytes.size] = target
    spelling = document.spelling(reference, copied_to, old_place, place, tree, target)
      else fail unwritable(file, target)
    if document.adds_misread_character(reference, spelling) { fail unwritable(file, target) }
    bytes.extend(spelling)
    spec spellings = spellings + [spelling]
    copied_to = reference.end
  }

  bytes.extend(document.bytes[copied_to..])
  updated = Document { ..document, bytes }

  // Reading the text back catches a name that its format can't hold, and a stale reference that
  // would begin to lead to a stranger. One that leads to the family itself does no harm, and nor
  // does a second path to a file outside the archive, which is only found because of the first.
  targets = Set.of(intended.values())
  for found in updated.references(place, tree, path => targets.has(path) or will_exist(path)) {
    is_outside = targets.has(found.target) and not will_exist(found.target)
    if intended.get(found.start) == found.target {
      _ = intended.swap_remove(found.start)
    } else if not is_outside and not may_refer_to(found.target) {
      fail Refusal("{file.entry.path} would come to refer to {found.target}, which it doesn't now")
    }
  }

  if intended.values().first() is some(target) { fail unwritable(file, target) }
  if updated.bytes == document.bytes { return none }
  document.encoding.encode(updated.bytes)
    else fail Refusal("{file.entry.path} is in UTF-16, which can't hold the new name")
}

// Returns the new path that each of the file's references would need for its text to become `found`
// at `place`, or none if there are no such paths. `candidates` gives the paths that a file could
// have, and is shown the line of `found` from where that file is named.
pub fn paths_to_become(
  file: File,
  found: Document,
  place: Place,
  tree: Tree,
  candidates: fn(Str, [u8]) -> List<Text>,
) -> List<Text>? {
  document = try file.entry.document
  old_place = file.place()
  var rest: [u8] = found.bytes, matched_to: Size = 0, targets = List<Text>()
  for reference in file.references {
    rest = try rest.strip_prefix(document.bytes[matched_to..reference.start])
    line = rest.first_items(references.max_path_bytes).cut('\n').0
    paths = candidates(reference.target, line)
    target = try paths.first_where(path => {
      document.spelling(reference, matched_to, old_place, place, tree, path) is some(spelling)
        and rest.starts_with(spelling)
    })

    rest =
      rest[(try document.spelling(reference, matched_to, old_place, place, tree, target)).size..]
    targets.push(target)
    matched_to = reference.end
  }

  if rest == document.bytes[matched_to..] and found.encoding.stores_like(document.encoding) {
    targets
  } else {
    none
  }
}

// What stands in the place of each reference.
pub spec data Spellings { items: List<List<u8>> }

// `stored` is the file's text in its own encoding, with nothing changed outside its references.
pub spec fn keeps_words(file: File, stored: List<u8>) -> Bool {
  file.entry.document is some(document) and any spellings: Spellings, text: List<u8> {
    is_respelled(document.bytes, file.references, spellings, text)
      and document.encoding.encode(text) == stored
  }
}

spec fn is_respelled(was: [u8], found: [Reference], spellings: Spellings, now: [u8]) -> Bool {
  spellings.items.size == found.size
    and now
      == spliced(was, found, spellings.items) + between(was, end_of(found, found.size), was.size)
}

// The text as far as the last of these spellings, with each in the place of its reference.
spec fn spliced(text: [u8], found: [Reference], spellings: [List<u8>]) -> [u8] {
  at = spellings.size - 1
  reference = found.get(at) else return []
  spliced(text, found, spellings[..at])
    + between(text, end_of(found, at), reference.start)
    + spellings[at]
}

spec fn end_of(found: [Reference], count: Int) -> Int { found.get(count - 1)?.end else 0 }

spec fn between(text: [u8], start: Int, end: Int) -> [u8] {
  if 0 <= start <= end <= text.size { text[start..end] } else { [] }
}

fn unwritable(file: File, target: Str) -> Refusal {
  Refusal("a reference to {target} can't be written in {file.entry.path}")
}

// Finds the texts that already name a path where there's no file, and so would seem to belong to a
// frame that arrived there. Returns them by that path, for each one that `may_arrive` accepts.
pub fn awaiting_texts(archive: Archive, may_arrive: fn(Str) -> Bool) -> Map<Text, List<Text>> {
  var texts = Map<Text, List<Text>>()
  for path, file in archive.files {
    document = file.entry.document else continue

    // A name may hide a shorter one, as "Mum & b.tif" does b.tif, so the text is read again
    // without those that were found.
    var awaited = Set<Text>()
    loop {
      found = document.references(file.place(), archive.tree, target => {
        archive.files.has(target) or (may_arrive(target) and not awaited.has(target))
      })

      count = awaited.size
      for reference in found {
        if not archive.files.has(reference.target) and may_arrive(reference.target) {
          _ = awaited.add(reference.target)
        }
      }

      if awaited.size == count { break }
    }

    for target in awaited { texts.get_or_insert(target, []).push(path) }
  }

  texts
}
