// Runs each command under the archive's lock, and returns what to print.
import io
import ./families { Archive }
import ./journal
import ./plan { Request }
import ./report
import ./survey { Root }

pub fn list(root: Root) -> Text {
  _lock = root.folder.lock()
  report.families(settled_archive(root))
}

pub fn check(root: Root) -> Text {
  _lock = root.folder.lock()
  report.loose_ends(settled_archive(root))
}

pub fn change(root: Root, request: Request) -> Text {
  _lock = root.folder.lock()
  archive = settled_archive(root)
  change = plan.change_for(archive, request)
  if not change.steps.is_empty() { journal.carry_out(root, root, change) }
  report.change(archive, request, change)
}

fn settled_archive(root: Root) -> Archive {
  match journal.recover(root.folder) {
    :put_back => io.print_error("negatives: an interrupted change has been put back")
    :finished => io.print_error("negatives: an interrupted change has been finished")
    :nothing_pending => {}
  }

  Archive(root.top, root.entries())
}
