// Turns a command into the change that carries it out, without changing the disk.
import ./contents { Contents }
import ./families { Archive, File }
import ./journal { Change, Step }
import ./layout { Layout }
import ./names
import ./naming { Group, Slot }
import ./paths
import ./refusal { Refusal }
import ./relink
import ./reuse
import ./survey
import ./travel { Action, Traveler }

// `scans` are absolute paths, in the order that they're taken. With `only_new`, a copy leaves out
// the files that are already there.
pub data Request { scans: Set<Text>, action: Action, only_new: Bool = false }
  where not only_new or action.keeps_originals()

// `archive` has the owners that the change was decided by, and a report has to go by those too.
pub data Plan { archive: Archive, request: Request, change: Change }

// Only an export has an `outside`, which is its folder. `disk` is only asked about a copy.
pub fn Plan.new(
  take archive: Archive,
  outside: Archive?,
  take request: Request,
  edit disk: any Contents,
) -> Plan {
  if request.only_new and request.action is :duplicate(folder) {
    archive.drop_claims_through_doubts(folder, request.scans)
  }

  change = change_for(archive, outside else archive, request, edit disk)
  Plan { archive, request, change }
}

// A member that keeps its path needs no step.
spec fn goes_to(steps: [Step], slot: Slot, suffix: Text) -> Bool {
  (slot.is_filled_by(slot.from, suffix) or any step in steps { step.from == slot.from })
    and every step in steps { step.from != slot.from or slot.is_filled_by(step.to, suffix) }
}

// A shared file that's named after no frame may be outside the archive already, by another name.
spec fn has_shared_copy_outside(
  archive: Archive,
  request: Request,
  steps: [Step],
  slot: Slot,
) -> Bool {
  request.only_new
    and request.action is :export(_)
    and archive.files.get(slot.from) is some(file)
    and file.standing is :owned(owners, none)
    and owners.size > 1
    and any step in steps { step.from == slot.from and step.is_there }
}

spec fn all_go_to_slots(
  archive: Archive,
  request: Request,
  steps: [Step],
  slots: [Slot],
  suffixes: Map<Group, Text>,
) -> Bool {
  every slot in slots {
    (suffixes.get(slot.group) is some(suffix) and goes_to(steps, slot, suffix))
      or has_shared_copy_outside(archive, request, steps, slot)
  }
}

// The step also has the stamp of the file that was read, so the journal can tell if that's stale.
spec fn keeps_words(archive: Archive, step: Step) -> Bool {
  archive.files.get(step.from) is some(file)
    and step.seen == file.entry.stamp
    and if step.contents is some(stored) { relink.keeps_words(file, stored) }
}

// `destination` is the archive itself, except in an export.
fn change_for(
  archive: Archive,
  destination: Archive,
  request: Request,
  edit disk: any Contents,
) -> Change {
  // Only the scans that aren't already there move, with their certain companions. So no doubtful
  // one, stray or other frame does.
  claim if succeeds {
    going_scans(archive, request) returns going and every step in result.steps {
      step.to == step.from
        or going.has(step.from)
        or (archive.files.get(step.from) is some(file)
          and file.standing is :owned(owners, _)
          and any owner in owners { going.has(owner) })
    }
  }

  // A companion is never discarded while another frame that claims it remains.
  claim if succeeds and request.action is :discard {
    going_scans(archive, request) returns going and every step in result.steps {
      if step.to != step.from and archive.files.get(step.from) is some(file) {
        every claimant in file.standing.claimants() {
          going.has(claimant) or claimant.starts_with("{archive.top}/.discarded/")
        }
      }
    }
  }

  // Every member goes to its slot, and each group of families with one suffix. If all the scans are
  // already there, nothing changes.
  claim if succeeds {
    going_scans(archive, request) returns going
      and if going.is_empty() {
        result.steps.is_empty()
      } else {
        slots_for(archive, going, request.action) returns slots and any suffixes: Map<Group, Text> {
          all_go_to_slots(archive, request, result.steps, slots, suffixes)
        }
      }
  }

  // Two frames never arrive under one title, unless they already shared it in one folder.
  claim if succeeds {
    every first in result.steps {
      every second in result.steps {
        if first.to != first.from
            and second.to != second.from
            and archive.files.get(first.from) is some(one)
            and archive.files.get(second.from) is some(other)
            and one.standing is :scan
            and other.standing is :scan
            and one.key() != other.key() {
          naming.key_at(destination.top, first.to) != naming.key_at(destination.top, second.to)
        }
      }
    }
  }

  // No file goes to the path of a surveyed file, unless that's a member which is leaving it. One
  // that's already there doesn't go.
  claim if succeeds {
    every step in result.steps {
      if step.to != step.from and not step.is_there and destination.files.has(step.to) {
        not result.keeps_originals
          and any other in result.steps { other.from == step.to and other.to != other.from }
      }
    }
  }

  // Only with `only_new` is a file said to be there, and then only once it has passed the
  // comparison with what the step would have written.
  claim if succeeds {
    every step in result.steps {
      if step.is_there { request.only_new and reuse.is_done(step, _) returned true }
    }
  }

  // A rewritten text differs only in its references.
  claim if succeeds {
    every step in result.steps { keeps_words(archive, step) }
  }

  // A copy to a folder outside puts no file in the archive.
  claim if succeeds and request.action is :export(_) {
    every step in result.steps { step.is_there or not step.to.starts_with("{archive.top}/") }
  }

  // A copy leaves the originals, and nothing else does.
  claim if succeeds {
    result.keeps_originals == (request.action is :duplicate(_) | :export(_))
  }

  going = going_scans(archive, request)
  keeps_originals = request.action.keeps_originals()
  if going.is_empty() { return Change { steps: [], keeps_originals } }

  slots = slots_for(archive, going, request.action)
  chosen = if request.only_new {
    layout.among_earlier_copies(archive, destination, slots, request.action, edit disk)
  } else {
    layout.at_free_names(destination, slots, request.action)
  }

  spec companions = travel.companions(archive, going, request.action)
  prove every from, _ in chosen.new_paths {
    going.has(from) or any one in companions { one.path == from }
  }

  proof frames_stay_apart(archive, destination, slots, chosen)
  steps = steps_for(archive, destination, chosen)
  if request.action is :export(_) { ensure_outside(archive, steps, disk) }
  reuse.ensure_done(steps, edit disk)
  proof members_go_to_slots(archive, destination, request, slots, chosen, steps)
  prove every from, to in chosen.new_paths {
    every other, its in chosen.new_paths { from == other or to != its or keeps_originals }
  }

  prove every _, to in chosen.new_paths {
    not destination.files.has(to) or chosen.leaving.has(to) or chosen.there.has(to)
  }

  prove every path in chosen.leaving { not keeps_originals and chosen.new_paths.has(path) }
  Change { steps, keeps_originals }
}

// Returns the request's scans, but for those that are already where it would move them.
pub fn going_scans(archive: Archive, request: Request) -> Set<Text> {
  claim if succeeds {
    every path in result {
      request.scans.has(path) and archive.files.get(path) is some(file) and file.standing is :scan
    }
  }

  claim if succeeds {
    every path in request.scans {
      archive.files.get(path) is some(scan)
        and slot_for(archive, scan, scan, request.scans, request.action) returns slot
        and result.has(path)
          == (request.action.keeps_originals() or not slot.is_filled_by(path, ""))
    }
  }

  var going = Set<Text>()
  for path in request.scans {
    scan = scan_at(archive, path)
    slot = slot_for(archive, scan, scan, request.scans, request.action)
    if request.action.keeps_originals() or slot.path("") != path { _ = going.add(path) }
  }

  going
}

// Returns a step for each member that gets a new path, and for each text that needs rewriting.
fn steps_for(archive: Archive, destination: Archive, chosen: Layout) -> List<Step> {
  claim if succeeds {
    every step in result { step.to == (chosen.new_paths.get(step.from) else step.from) }
  }

  claim if succeeds {
    every from, to in chosen.new_paths {
      (to == from and not chosen.there.has(to)) or any step in result { step.from == from }
    }
  }

  claim if succeeds {
    every step in result {
      keeps_words(archive, step) and step.is_there == chosen.there.has(step.to)
    }
  }

  Layout { new_paths, family_by_path, leaving, there, .. } = chosen
  family_by_new_path =
    Map.of_pairs(new_paths.map((from, to) => (copy to, copy family_by_path[from])))
  var steps = List<Step>()
  for from in new_paths.keys() + left_referring(archive, leaving) {
    file = archive.file(from)
    to = new_paths.get(from) else from
    contents = relink.updated_text(
      file,
      families.place_of(destination.top, to),
      archive.tree,
      new_paths,
      path => {
        exists = archive.files.has(path) or destination.files.has(path)
        family_by_new_path.has(path) or (exists and not leaving.has(path))
      },
      path => {
        // A copy that's already there may go on naming any file that it does now.
        if there.has(to) and (archive.files.has(path) or destination.files.has(path)) {
          return true
        }

        // A text that stays has had its say in the new names, so any of them will do.
        family_by_new_path.get(path) is some(family)
          and (family_by_path.get(from) else family) == family
      },
    )

    if to != from or contents is not none or there.has(to) {
      steps.push(Step { from, to, seen: file.entry.stamp, contents, is_there: there.has(to) })
    }
  }

  steps
}

// The archive may be one of the companion folders of the folder above it, such as prints.
fn ensure_outside(archive: Archive, steps: [Step], disk: any Contents) {
  claim if succeeds {
    every step in steps { step.is_there or not step.to.starts_with("{archive.top}/") }
  }

  for step in steps {
    if step.is_there { continue }
    if step.to.starts_with("{archive.top}/") or disk.enters_archive(step.to) {
      fail Refusal("{archive.shown(step.from)} would land inside the archive, at {step.to}")
    }
  }
}

// Returns the texts that stay behind and refer to a file that's leaving.
fn left_referring(archive: Archive, leaving: Set<Text>) -> List<Text> {
  archive.files.keys().filter(path => {
    references = archive.file(path).references
    not leaving.has(path) and references.any(reference => leaving.has(reference.target))
  })
}

fn scan_at(archive: Archive, path: Str) -> read File {
  file = archive.files.get(path) else fail Refusal("{path} isn't a file in the archive")
  if file.standing is not :scan { fail Refusal("{archive.shown(path)} isn't a scan") }
  file
}

// A scan's slot is in the group of its title, and no other scan is its discarded frame.
spec fn is_scans_slot(archive: Archive, slot: Slot) -> Bool {
  if archive.files.get(slot.from) is some(file) and file.standing is :scan {
    slot.old_key == file.key()
      and slot.group == :scans(file.key())
      and (slot.discarded_frame is none or slot.discarded_frame == slot.from)
  }
}

spec fn is_slot_of(archive: Archive, slot: Slot, one: Traveler) -> Bool {
  slot.from == one.path
    and slot.family == one.family()
    and if one.is_alone {
      slot.group == :file(one.path)
    } else {
      archive.files.get(one.frame) is some(scan) and slot.group == :scans(scan.key())
    }
}

// Returns a slot for each file that goes, a family at a time.
fn slots_for(archive: Archive, going: Set<Text>, action: Action) -> List<Slot> {
  proved require every path in going {
    archive.files.get(path) is some(file) and file.standing is :scan
  }

  claim if succeeds {
    spec travelers = travel.in_family_order(archive, going, action)
    result.size == travelers.size
      and every at, slot in result { is_slot_of(archive, slot, travelers[at]) }
  }

  claim if succeeds {
    every slot in result { is_scans_slot(archive, slot) }
  }

  claim if succeeds { result.all_distinct(slot => slot.from) }

  travelers = travel.in_family_order(archive, going, action)
  var slots = List<Slot>()
  for at, one in travelers {
    invariant slots.size == at
    invariant every done, slot in slots { is_slot_of(archive, slot, travelers[done]) }
    invariant every slot in slots { is_scans_slot(archive, slot) }

    slot = slot_for(archive, archive.file(one.frame), archive.file(one.path), going, action)
    slots.push(
      if one.is_alone { Slot { ..slot, group: :file(one.path), family: one.path } } else { slot }
    )
  }

  slots
}

fn slot_for(archive: Archive, scan: File, member: File, going: Set<Text>, action: Action) -> Slot {
  claim if succeeds {
    result.from == member.entry.path
      and result.family == scan.entry.path
      and result.group == :scans(scan.key())
      and result.old_key == member.key()
      and result.discarded_frame == archive.discarded_frame(member)
  }

  discarded_frame = archive.discarded_frame(member)
  slot = match action {
    :move(folder) | :duplicate(folder) => {
      ensure_scans_belong_in(archive, folder)
      Slot(member, scan, folder)
    }
    :export(folder) => if travel.is_shared(archive, member.standing, going) {
      Slot.for_private_copy(member, scan, folder)
    } else {
      Slot(member, scan, folder)
    }
    :rename(given) => Slot(member, scan, member.home, naming.checked_title(given, scan))
    :discard => {
      path = scan.entry.path
      if archive.is_discarded(path) { fail Refusal("{archive.shown(path)} is already discarded") }
      own_home = discarded_frame.map(frame => copy archive.file(frame).home)
      Slot(member, scan, own_home else scan.home_in_bin)
    }
  }

  Slot { ..slot, discarded_frame }
}

// In a hidden folder or a companion folder, the scan would no longer be found as one. Only a
// discard may use the bin, since a move can take a shared companion along.
fn ensure_scans_belong_in(archive: Archive, folder: Str) {
  inside = paths.below(archive.top, folder) else fail Refusal(
    "{folder} is outside the archive; name a folder above both with --archive, or copy and then discard"
  )
  is_for_scans = survey.is_surveyed(inside) and names.home_of(archive.top, folder) == folder
  if not is_for_scans or archive.is_discarded("{folder}/") or archive.files.has(folder) {
    fail Refusal("{inside} isn't a folder for scans")
  }
}

proof fn frames_stay_apart(archive: Archive, destination: Archive, slots: [Slot], chosen: Layout) {
  require chosen.fits(destination, slots), every slot in slots { is_scans_slot(archive, slot) }
  require every from, _ in chosen.places.shared_copies {
    reuse.may_have_another_name(archive, from)
  }

  claim every from, to in chosen.new_paths {
    every other, its in chosen.new_paths {
      if archive.files.get(from) is some(one)
          and archive.files.get(other) is some(two)
          and one.standing is :scan
          and two.standing is :scan
          and one.key() != two.key() {
        naming.key_at(destination.top, to) != naming.key_at(destination.top, its)
      }
    }
  }
}

proof fn members_go_to_slots(
  archive: Archive,
  destination: Archive,
  request: Request,
  slots: [Slot],
  chosen: Layout,
  steps: [Step],
) {
  require chosen.fits(destination, slots)
  require every from, path in chosen.places.shared_copies {
    request.only_new
      and request.action is :export(_)
      and reuse.may_have_another_name(archive, from)
      and chosen.there.has(path)
  }

  require every step in steps {
    step.to == (chosen.new_paths.get(step.from) else step.from)
      and step.is_there == chosen.there.has(step.to)
  }

  require every from, to in chosen.new_paths {
    (to == from and not chosen.there.has(to)) or any step in steps { step.from == from }
  }

  claim all_go_to_slots(archive, request, steps, slots, chosen.places.suffixes)
}
