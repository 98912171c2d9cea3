import cli
import file_details
import io
import sockets
import system
import ./commands
import ./journal { Unsettled }
import ./links { DiskFolders, Folders }
import ./paths
import ./plan
import ./refusal { Refusal }
import ./survey { Root }
import ./travel { Action }

// These are the only ways in which the program changes a disk. None of them replaces a file, or
// opens an existing one for writing.
claim never uses files except [
  files.read,
  file_details.set_metadata,
  io.File.add,
  io.File.close,
  io.File.sync,
  io.Folder.create_new,
  io.Folder.lock,
  io.Folder.make_folders,
  io.Folder.open_to_edit,
  io.Folder.remove,
  io.Folder.remove_folder_if_empty,
  io.Folder.rename_new,
  io.Folder.sync,
]

// It only deletes files that have its own hidden names.
claim before io.Folder.remove(_, path, _) { path.contains(".negatives-") }

// Every rename has such a name at one end, which is how recovery tells whether it has happened.
claim before io.Folder.rename_new(_, from, to, _) {
  from.contains(".negatives-") or to.contains(".negatives-")
}

// The only change that it starts is the one that was planned, so the plan's claims hold of that.
claim before journal.carry_out(_, _, change) {
  last plan.change_for returned planned and identical(planned, change)
}

// Moves, copies or discards scans together with their edits, notes and print files.
data Options {
  archive: cli.File?,  // the folder that holds all the scans, if it isn't the current one
  dry_run: Bool,       // only show what would happen
  only_new: Bool,      // with copy, leave out the files that are already there
  command: Command,
} where not only_new or command is :copy(_, _), "--new only goes with copy"

type Command =
  | list  // show each scan with its companions
  | check  // show stray companions, and those that two scans could both claim
  | move(scans: Scans, folder: cli.File)  // file frames in another folder
  | rename(scan: cli.File, name: Text)  // give a frame another name
  | copy(scans: Scans, folder: cli.File)  // copy frames to a folder
  | discard(scans: Scans)  // put frames in the folder .discarded

// A folder stands for the scans that are directly in it.
type Scans = List<cli.File> where it.size > 0

Options is cli.Cli {
  archive as "-a --archive FOLDER",
  dry_run as "-n --dry-run",
  only_new as "--new",
  command as "COMMAND"
}

// Returns what to print.
fn run(options: Options) -> Text {
  // Whichever command it is, the option reaches it.
  claim if options.dry_run { journal.carry_out never called }

  root = Root.open(options.archive?.path() else ".")
  match options.command {
    :list => commands.list(root)
    :check => commands.check(root)
    :move(scans, folder) => change(scans, :move(locate(folder)), options, root)
    :rename(scan, name) => commands.change(
      root,
      [locate_scan(scan)],
      :rename(name),
      only_new: false,
      is_dry_run: options.dry_run,
    )
    :copy(scans, folder) => {
      destination = locate(folder)
      if paths.below(root.top, destination) is none {
        return commands.export(
          root,
          locate_scans(scans),
          Root.open(folder.path()),
          options.only_new,
          options.dry_run,
        )
      }

      change(scans, :duplicate(destination), options, root)
    }
    :discard(scans) => change(scans, :discard, options, root)
  }
}

fn change(scans: [cli.File], action: Action, options: Options, root: Root) -> Text {
  commands.change(root, locate_scans(scans), action, options.only_new, options.dry_run)
}

// A folder may be named by a link to it.
fn locate_scans(scans: [cli.File]) -> List<Text> {
  scans.map(scan => if is_folder(scan) { locate(scan) } else { locate_scan(scan) })
}

// What can't be looked up is left for `locate_scan` to report.
fn is_folder(operand: cli.File) -> Bool {
  (io.stat(operand.path()) catch _ { none })?.kind is some(:folder)
}

fn real_path(path: Path) -> Text { paths.resolve("", io.real_path(path)) }

// A link is a stray, and doesn't stand for the frame that it leads to.
fn locate_scan(scan: cli.File) -> Text {
  if file_details.metadata(scan.path(), follow: false)?.kind is some(:link) {
    fail Refusal("{scan.text()} is a link, not a scan")
  }

  locate(scan)
}

// Returns the real path of an operand. It may be missing: a folder may be new, and a scan may
// be hidden by a change that's under way or was interrupted.
fn locate(operand: cli.File) -> Text {
  real_path(operand.path()) catch io.Error { reason: :missing, .. } {
    links.route(real_path("."), "{operand.text()}/", links.on_disk).end
  }
}

fn complain(exit_code: u8, message: Str) -> u8 {
  io.report(exit_code, "negatives: {system.unquoted_line(message)}")
}

fn run_and_report(options: Options) -> u8 {
  output = with Folders = DiskFolders() { run(options) } catch e {
    return match e {
      Refusal(refusal) => complain(1, refusal.message)
      io.Error(error) => complain(1, "{error}")
      Unsettled(unsettled) => complain(
        3,
        "a change is unfinished, and the next command will settle it once this is mended: {unsettled.cause}",
      )
    }
  }

  io.with_stdout(add => add(output)) catch e { return complain(4, "the output was lost: {e}") }
  0
}

fn main() -> u8 {
  options = cli.read<Options>("negatives") catch e { return cli.report(e) }

  // A signal cancels the work, which then finishes or puts everything back before it ends.
  (exit_code, received) =
    sockets.until_signal([:int, :term, :hup], 1m, () => run_and_report(options))
  if received is some(signal) { Signals.exit_with_signal(signal) }
  exit_code
}
