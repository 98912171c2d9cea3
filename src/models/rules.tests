// Checks a planned change, and what's printed for it, against the rules of NOTES.md.
import ../drawn/archives { Pattern, Shelf, listed_links }
import ../drawn/shelves { applied, archive_of, bytes_at, change_on, meaning }
import ../drawn/texts as drawn_texts
import ../families { Archive }
import ../journal { Change }
import ../paths
import ../plan { Request }
import ../refusal { Refusal }
import ../report
import ./excuses { has_doubtful_file, is_fair_refusal }
import ./new_names { expect_true_names, going_of, is_shared }
import ./ownership { expect_true_standings, home_and_title }

// Returns none if the command is fairly refused.
pub fn checked_change(shelf: Shelf, request: Request) -> Change? {
  archive = archive_of(shelf)
  expect_true_standings(shelf, archive)
  change = change_on(shelf, request) catch Refusal(refusal) {
    expect is_fair_refusal(refusal)
    return none
  }

  expect_rules_kept(shelf, request, change)
  expect_namesakes_kept(archive, request, change)
  expect_true_names(archive, shelf, request, change)
  expect_true_report(archive, request, change)
  change
}

pub fn expect_rules_kept(shelf: Shelf, request: Request, change: Change) {
  after = applied(shelf, change)
  going = going_of(request)
  archive_before = archive_of(shelf)
  archive_after = archive_of(after, top: if request.action is :export(top) { top } else { "/p" })
  new_paths = Map.of(change.steps, step => (copy step.from, copy step.to))
  expect change.keeps_originals == (request.action is :duplicate(_) | :export(_))
  for path, stored in shelf {
    if change.keeps_originals or not archive_before.files.has(path) {
      expect bytes_at(after, path) == stored
    }
  }

  for path, file in archive_before.files {
    if listed_links.has(path) { continue }
    new_path = new_paths.get(path) else path
    if new_path != path or not change.keeps_originals {
      expect meaning(after, new_path) == meaning(shelf, path, new_paths)
      if new_path == path { expect_other_paths_untouched(shelf, after, path, new_paths) }
    }

    :owned(owners, _) = file.standing else {
      expect new_path == path or going.has(path)
      continue
    }

    if not owners.any(owner => going.has(owner)) { expect new_path == path }
    if is_shared(owners, going) {
      expect not new_path.contains(".discarded") or path.contains(".discarded")
    }

    // The frames still have every companion that was theirs alone.
    if owners.all(owner => going.has(owner)) {
      claimants = archive_after.file(new_path).standing.claimants()
      for owner in owners {
        expect claimants.has(new_paths.get(owner) else owner)
          or (owners.size > 1 and has_doubtful_file(archive_before, owner))
      }
    }
  }

  // No frame has another's title, unless it did before.
  for scan in going {
    arrived = new_paths.get(scan) else scan
    expect archive_after.file(arrived).standing is :scan
    for other in going {
      expect (home_and_title(arrived) == home_and_title(new_paths.get(other) else other))
        == (home_and_title(scan) == home_and_title(other))
    }
  }
}

// In a text that stays, a path to a file that stays keeps its detours and its escapes.
fn expect_other_paths_untouched(shelf: Shelf, after: Shelf, path: Str, new_paths: Map<Text, Text>) {
  (was, now) = (meaning(shelf, path), meaning(shelf, path, new_paths))
  (_, old_text) = drawn_texts.read_text(bytes_at(shelf, path))
  (_, new_text) = drawn_texts.read_text(bytes_at(after, path))
  for at, line in old_text.split('\n') {
    if was[at] == now[at] { expect new_text.split('\n').get(at) == line }
  }
}

// Goes by the names alone, and not by who the program thinks owns a file.
fn expect_namesakes_kept(archive: Archive, request: Request, change: Change) {
  new_paths = Map.of(change.steps, step => (copy step.from, copy step.to))
  scans = archive.files.keys().filter(path => archive.file(path).standing is :scan)
  for scan in scans {
    for pattern in Pattern.all {
      if pattern is :preset { continue }  // Its title is its own.
      path = pattern.path_beside(scan)
      fitting = scans.filter(other => pattern.path_beside(other) == path)
      is_spelled = pattern is :spelled and scan.ends_with(".tif")
      if not archive.files.has(path) or scans.has(path) or (fitting.size > 1 and not is_spelled) {
        continue
      }

      new_path = new_paths.get(path) else path
      if request.scans.has(scan) and request.action is :move(_) | :rename(_) {
        expect new_path == pattern.path_beside(new_paths.get(scan) else scan)
      } else if not request.scans.has(scan) and not archive.is_discarded(scan) {
        // A copy outside the archive brings copies of the shared ones along.
        expect new_path == path or request.action is :export(_)
      }
    }
  }
}

fn Pattern.path_beside(self, scan: Str) -> Text {
  "{paths.folder_of(scan)}/{@before}{paths.name_of(scan).cut_last('.').0}{@behind}"
}

// What the command prints has to agree with what `list` showed before it.
fn expect_true_report(archive: Archive, request: Request, change: Change) {
  if change.steps.is_empty() { return }

  var frames_by_companion = Map<Text, List<Text>>(), frame = ""
  for line in report.families(archive).lines() {
    if line.strip_prefix("  ") is some(companion) {
      frames_by_companion.get_or_insert(companion.trim_suffix(" (shared)"), []).push(frame)
    } else {
      frame = line
    }
  }

  lines = report.change(archive, request, change).lines().map(line => Text(line))
  going = going_of(request).map(scan => archive.shown(scan))
  for path in archive.files.keys().map(path => archive.shown(path)) {
    frames = frames_by_companion.get(path) else []
    has_other_frame = frames.any(other => not going.has(other))
    if lines.has("{path} stays (shared)") {
      expect has_other_frame
    } else if has_other_frame and frames.any(other => going.has(other)) {
      expect lines.any(line => line.starts_with("{path} -> "))
    }
  }

  if request.scans.size > 1 { expect lines == roll_lines(archive, request, change, lines) }
}

// What's printed for several frames, with the `stays` lines that are in `printed`.
fn roll_lines(archive: Archive, request: Request, change: Change, printed: [Text]) -> List<Text> {
  there = request.scans.keys().filter(scan => not going_of(request).has(scan))
  went = change.steps.filter(step => step.from != step.to)
  others = change.steps.filter(step => step.from == step.to).sorted_by(step => copy step.to)
  stays = archive.files.keys().flat_map(path => {
    ["shared", "doubtful"].map(why => "{archive.shown(path)} stays ({why})")
  })

  there.map(scan => "{archive.shown(scan)} is already there")
    + went.map(step => "{archive.shown(step.from)} -> {archive.shown(step.to)}")
    + stays.filter(line => printed.has(line))
    + (went + others)
      .filter(step => step.contents is not none)
      .map(step => "updated references in {archive.shown(step.to)}")
}
