import cli
import io
import ./families { Archive }
import ./report
import ./survey { Root }

// Moves, copies or discards a scan together with its edits, notes and print files.
data Options {
  archive: cli.File?,  // the folder that holds all the scans, if it isn't the current one
  command: Command,
}

type Command =
  | list   // show each scan with its companions
  | check  // show stray companions, and those that two scans could both claim

Options is cli.Cli { archive as "-a --archive FOLDER", command as "COMMAND" }

// Returns what to print.
fn run(options: Options) -> Text {
  root = Root.open(options.archive?.path() else ".")
  archive = Archive(root.top, root.entries())
  match options.command {
    :list => report.families(archive)
    :check => report.loose_ends(archive)
  }
}

fn main() -> u8 {
  options = cli.read<Options>("negatives") catch e { return cli.report(e) }
  output = run(options) catch e { return io.report(1, "negatives: {e}") }
  io.with_stdout(add => add(output)) catch e { return io.report(1, "negatives: {e}") }
  0
}
