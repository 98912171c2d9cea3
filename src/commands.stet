// Runs each command under the archive's lock, and returns what to print.
import io
import ./contents { DiskContents }
import ./families { Archive }
import ./journal
import ./plan { Request }
import ./report
import ./selection
import ./survey { Root }
import ./travel { Action }

pub fn list(root: Root) -> Text {
  _lock = root.folder.lock()
  report.families(settled_archive(root))
}

pub fn check(root: Root) -> Text {
  _lock = root.folder.lock()
  report.loose_ends(settled_archive(root))
}

// `operands` are the real paths of the scans, or of their folders.
pub fn change(
  root: Root,
  operands: [Text],
  action: Action,
  only_new: Bool,
  is_dry_run: Bool,
) -> Text {
  claim if is_dry_run { journal.carry_out never called }

  _lock = root.folder.lock()
  var archive = settled_archive(root)
  scans = if action is :rename(_) { Set.of(operands) } else { selection.scans(archive, operands) }
  if only_new and action is :duplicate(folder) { archive.drop_claims_through_doubts(folder, scans) }
  request = Request { scans, action, only_new }
  var disk = DiskContents(root, root)
  change = plan.change_for(archive, archive, request, edit disk)
  if not is_dry_run { journal.carry_out(root, root, change) }
  report.change(archive, request, change)
}

// The archive doesn't change, so the journal is kept in the folder outside.
pub fn export(
  root: Root,
  operands: [Text],
  outside: Root,
  only_new: Bool,
  is_dry_run: Bool,
) -> Text {
  claim if is_dry_run { journal.carry_out never called }

  // Two exports in opposite directions would otherwise wait for each other.
  _first_lock = if root.top < outside.top { root.folder.lock() } else { outside.folder.lock() }
  _second_lock = if root.top < outside.top { outside.folder.lock() } else { root.folder.lock() }
  archive = settled_archive(root)
  settle(outside)

  request = Request {
    scans: selection.scans(archive, operands),
    action: :export(outside.top),
    only_new,
  }

  destination = Archive(outside.top, outside.top_entries())
  var disk = DiskContents(root, outside)
  change = plan.change_for(archive, destination, request, edit disk)
  if not is_dry_run { journal.carry_out(root, outside, change) }
  report.change(archive, request, change)
}

fn settled_archive(root: Root) -> Archive {
  settle(root)
  Archive(root.top, root.entries())
}

fn settle(root: Root) {
  match journal.recover(root.folder) {
    :put_back => io.print_error("negatives: an interrupted change has been put back")
    :finished => io.print_error("negatives: an interrupted change has been finished")
    :nothing_pending => {}
  }
}
