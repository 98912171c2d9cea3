// Turns a command into the change that carries it out, without touching the disk.
import ./families { Archive, File }
import ./journal { Change, Step }
import ./names
import ./naming { Slot, Taken }
import ./paths
import ./refusal { Refusal }
import ./relink
import ./survey
import ./travel { Action }

// `scan` is an absolute path.
pub data Request { scan: Text, action: Action }

// `destination` is the archive itself, except in an export.
pub fn change_for(archive: Archive, destination: Archive, request: Request) -> Change {
  scan = scan_at(archive, request.scan)
  members = [request.scan] + travel.companions(archive, request.scan, request.action)
  slots = slots_for(archive, scan, members.map(path => archive.file(path)), request.action)
  keeps_originals = request.action.keeps_originals()
  if slots[0].path("") == request.scan and not keeps_originals {
    return Change { steps: [], keeps_originals }
  }

  leaving = if keeps_originals { Set<Text>() } else { Set.of(members) }
  suffix = naming.free_suffix(
    slots,
    Taken(destination, leaving),
    candidates => relink.is_awaited(destination, leaving, candidates),
  )

  new_paths = Map.of(slots, slot => (copy slot.from, slot.path(suffix)))
  arriving = Set.of(new_paths.values())
  var steps = List<Step>()
  for from in members + left_referring(archive, leaving) {
    file = archive.file(from)
    to = new_paths.get(from) else from
    contents = relink.updated_text(
      file,
      families.place_of(destination.top, to),
      archive.folders,
      new_paths,
      path => {
        exists = archive.files.has(path) or destination.files.has(path)
        arriving.has(path) or (exists and not leaving.has(path))
      },
    )

    if to != from or contents is not none {
      steps.push(Step { from, to, seen: file.entry.stamp, contents })
    }
  }

  Change { steps, keeps_originals }
}

// Returns the texts that stay behind and refer to a file that's leaving.
fn left_referring(archive: Archive, leaving: Set<Text>) -> List<Text> {
  archive.files.keys().filter(path => {
    references = archive.file(path).references
    not leaving.has(path) and references.any(reference => leaving.has(reference.target))
  })
}

fn scan_at(archive: Archive, path: Str) -> read File {
  file = archive.files.get(path) else fail Refusal("{path} isn't a file in the archive")
  if file.standing is not :scan { fail Refusal("{archive.shown(path)} isn't a scan") }
  file
}

fn slots_for(archive: Archive, scan: File, members: [read File], action: Action) -> List<Slot> {
  match action {
    :move(folder) | :duplicate(folder) => {
      ensure_scans_belong_in(archive, folder)
      members.map(member => Slot(member, scan, folder))
    }
    :export(folder) => members.map(member => {
      is_shared = travel.is_shared(archive, member.standing, scan.entry.path)
      if is_shared {
        Slot.for_private_copy(member, scan, folder)
      } else {
        Slot(member, scan, folder)
      }
    })
    :rename(given) => {
      title = naming.checked_title(given, scan)
      members.map(member => Slot(member, scan, member.home, title))
    }
    :discard => {
      path = scan.entry.path
      if archive.is_discarded(path) { fail Refusal("{archive.shown(path)} is already discarded") }
      members.map(member => Slot(member, scan, archive.bin() + scan.home[archive.top.size..]))
    }
  }
}

// In a hidden folder or a companion folder, the scan would no longer be found as one. Only a
// discard may use the bin, since a move can take a shared companion along.
fn ensure_scans_belong_in(archive: Archive, folder: Str) {
  inside = paths.below(archive.top, folder) else fail Refusal(
    "{folder} is outside the archive; name a folder above both with --archive, or copy and then discard"
  )
  is_for_scans = survey.is_surveyed(inside) and names.home_of(archive.top, folder) == folder
  if not is_for_scans or archive.is_discarded("{folder}/") or archive.files.has(folder) {
    fail Refusal("{inside} isn't a folder for scans")
  }
}
