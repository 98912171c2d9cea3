// Runs each command under the archive's lock, and returns what to print.
import io
import ./contents { DiskContents }
import ./families { Archive }
import ./journal
import ./plan { Plan, Request }
import ./report
import ./selection
import ./survey { Root }
import ./travel { Action }

pub fn list(root: Root) -> Text {
  _lock = root.folder.lock()
  report.families(settled_archive(root))
}

pub fn check(root: Root) -> Text {
  _lock = root.folder.lock()
  report.loose_ends(settled_archive(root))
}

// `operands` are the real paths of the scans, or of their folders.
pub fn change(
  root: Root,
  operands: [Text],
  action: Action,
  only_new: Bool,
  is_dry_run: Bool,
) -> Text {
  claim if is_dry_run { journal.carry_out never called }

  _lock = root.folder.lock()
  archive = settled_archive(root)
  scans = if action is :rename(_) { Set.of(operands) } else { selection.scans(archive, operands) }
  perform(Request { scans, action, only_new }, root, archive, root, none, is_dry_run)
}

// The archive doesn't change, so the journal is kept in the folder outside.
pub fn export(
  root: Root,
  operands: [Text],
  outside: Root,
  only_new: Bool,
  is_dry_run: Bool,
) -> Text {
  claim if is_dry_run { journal.carry_out never called }

  // Two exports in opposite directions would otherwise wait for each other.
  _first_lock = if root.top < outside.top { root.folder.lock() } else { outside.folder.lock() }
  _second_lock = if root.top < outside.top { outside.folder.lock() } else { root.folder.lock() }
  archive = settled_archive(root)
  settle(outside)

  request = Request {
    scans: selection.scans(archive, operands),
    action: :export(outside.top),
    only_new,
  }

  perform(request, root, archive, outside, Archive(outside.top, outside.top_entries()), is_dry_run)
}

// Plans the change, makes it unless this is a dry run, and reports it. `outside` is what's in
// `destination`, if that isn't `source` itself.
fn perform(
  take request: Request,
  source: Root,
  take archive: Archive,
  destination: Root,
  outside: Archive?,
  is_dry_run: Bool,
) -> Text {
  var disk = DiskContents(source, destination)
  planned = Plan(archive, outside, request, edit disk)
  if not is_dry_run { journal.carry_out(source, destination, planned.change) }
  report.change(planned.archive, planned.request, planned.change)
}

fn settled_archive(root: Root) -> Archive {
  settle(root)
  Archive(root.top, root.entries())
}

fn settle(root: Root) {
  match journal.recover(root.folder) {
    :put_back => io.print_error("negatives: an interrupted change has been put back")
    :finished => io.print_error("negatives: an interrupted change has been finished")
    :nothing_pending => {}
  }
}
