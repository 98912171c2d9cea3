// The text that the commands print.
import ./families { Archive }
import ./journal { Change }
import ./plan { Request }
import ./travel

// Each scan that remains, with its companions indented below it.
pub fn families(archive: Archive) -> Text {
  var lines_by_scan = Map<Text, Text>()
  for path, file in archive.files {
    if file.standing is :scan and not archive.is_discarded(path) {
      lines_by_scan[path] = "{archive.shown(path)}\n"
    }
  }

  for path, file in archive.files {
    :owned(owners, _) = file.standing else continue
    remark = if owners.count(owner => lines_by_scan.has(owner)) > 1 { " (shared)" } else { "" }
    for owner in owners {
      if edit lines_by_scan.get(owner) is some(lines) {
        lines.add("  {archive.shown(path)}{remark}\n")
      }
    }
  }

  lines_by_scan.values().join("")
}

// The companions that no remaining scan claims, and those that several could.
pub fn loose_ends(archive: Archive) -> Text {
  var lines = ""
  for path, file in archive.files {
    if archive.is_discarded(path) or file.standing is :scan { continue }
    claimants = file.standing.claimants()
    if claimants.all(scan => archive.is_discarded(scan)) {
      lines.add("stray {archive.shown(path)}\n")
    } else if file.standing is :doubtful(_) {
      choices = claimants.map(scan => archive.shown(scan)).join(" or ")
      lines.add("doubtful {archive.shown(path)}: {choices}\n")
    }
  }

  lines
}

// What happens to each file that the frames have a claim on. One that no staying frame claims, and
// that keeps its path, isn't mentioned.
pub fn change(archive: Archive, request: Request, made: Change) -> Text {
  going = if made.steps.is_empty() { Set<Text>() } else { plan.going_scans(archive, request) }
  var lines = "", gone = Set<Text>()
  for scan in request.scans {
    if not going.has(scan) { lines.add("{archive.shown(scan)} is already there\n") }
  }

  for step in made.steps {
    if step.from == step.to and not step.is_there { continue }
    verb = if step.is_there { "is already at" } else { "->" }
    lines.add("{archive.shown(step.from)} {verb} {archive.shown(step.to)}\n")
    _ = gone.add(step.from)
  }

  for path, file in archive.files {
    if gone.has(path) or not file.standing.claimants().any(scan => going.has(scan)) { continue }
    if file.standing is :doubtful(_) {
      lines.add("{archive.shown(path)} stays (doubtful)\n")
    } else if travel.is_shared(archive, file.standing, going) {
      lines.add("{archive.shown(path)} stays (shared)\n")
    }
  }

  // A single frame's lines are in the steps' order, even for a member that keeps its path.
  var rewritten = made.steps.filter_map(step => {
    if step.contents is none or step.is_there { none } else { copy step.to }
  })

  if request.scans.size > 1 {
    kept =
      Set.of(made.steps.filter_map(step => if step.from == step.to { copy step.to } else { none }))
    rewritten.sort_by(path => if kept.has(path) { path[..] } else { "" })
  }

  for path in rewritten { lines.add("updated references in {archive.shown(path)}\n") }
  lines
}
