// The text that the commands print.
import ./families { Archive }
import ./journal { Change }
import ./plan { Request }

// Each scan, with its companions indented below it.
pub fn families(archive: Archive) -> Text {
  var lines_by_scan = Map<Text, Text>()
  for path, file in archive.files {
    if file.standing is :scan { lines_by_scan[path] = "{archive.shown(path)}\n" }
  }

  for path, file in archive.files {
    :owned(owners, _) = file.standing else continue
    for owner in owners {
      edit lines = lines_by_scan.get(owner) else continue
      lines.add("  {archive.shown(path)}{if owners.size > 1 { " (shared)" } else { "" }}\n")
    }
  }

  lines_by_scan.values().join("")
}

// The companions that no scan claims, and those that several could.
pub fn loose_ends(archive: Archive) -> Text {
  var lines = ""
  for path, file in archive.files {
    match file.standing {
      :stray => lines.add("stray {archive.shown(path)}\n")
      :doubtful(claimants) => {
        choices = claimants.map(scan => archive.shown(scan)).join(" or ")
        lines.add("doubtful {archive.shown(path)}: {choices}\n")
      }
      :scan | :owned(_, _) => {}
    }
  }

  lines
}

// What happens to each file that the frame has a claim on.
pub fn change(archive: Archive, request: Request, made: Change) -> Text {
  if made.steps.is_empty() { return "{archive.shown(request.scan)} is already there\n" }

  var lines = "", going = Set<Text>()
  for step in made.steps {
    if step.from == step.to { continue }
    lines.add("{archive.shown(step.from)} -> {archive.shown(step.to)}\n")
    _ = going.add(step.from)
  }

  for path, file in archive.files {
    if going.has(path) or not file.standing.claimants().has(request.scan) { continue }
    reason = if file.standing is :doubtful(_) { "doubtful" } else { "shared" }
    lines.add("{archive.shown(path)} stays ({reason})\n")
  }

  for step in made.steps {
    if step.contents is not none {
      lines.add("updated references in {archive.shown(step.to)}\n")
    }
  }

  lines
}
