// The text that the commands print.
import printf
import ./families { Archive }
import ./paths

// Returns a path as the archive's owner would write it, and safe to show in a terminal.
pub fn shown(top: Str, path: Str) -> Text {
  printf.replace_control_chars(paths.below(top, path) else path)
}

// Each scan, with its companions indented below it.
pub fn families(archive: Archive) -> Text {
  var lines_by_scan = Map<Text, Text>()
  for path, file in archive.files {
    if file.standing is :scan { lines_by_scan[path] = "{shown(archive.top, path)}\n" }
  }

  for path, file in archive.files {
    :owned(owners, _) = file.standing else continue
    for owner in owners {
      edit lines = lines_by_scan.get(owner) else continue
      lines.add("  {shown(archive.top, path)}{if owners.size > 1 { " (shared)" } else { "" }}\n")
    }
  }

  lines_by_scan.values().join("")
}

// The companions that no scan claims, and those that several could.
pub fn loose_ends(archive: Archive) -> Text {
  var lines = ""
  for path, file in archive.files {
    match file.standing {
      :stray => lines.add("stray {shown(archive.top, path)}\n")
      :doubtful(claimants) => {
        choices = claimants.map(scan => shown(archive.top, scan)).join(" or ")
        lines.add("doubtful {shown(archive.top, path)}: {choices}\n")
      }
      :scan | :owned(_, _) => {}
    }
  }

  lines
}
