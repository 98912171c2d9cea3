// Gives each companion its standing, from its name and the scans that it mentions.
part of families

fn mark_companions(edit files: Map<Text, File>, scans: Map<Key, List<Text>>) {
  proved require lists_scans(scans, files)
  claim every path, file in files {
    (old files).get(path) is some(was)
      and identical(file.entry, was.entry)
      and identical(file.references, was.references)
  }

  claim mentions_are_claims(files)
  claim namesakes_are_owned(files)
  claim discarded_namesakes_are_owned(files)
  claim used_files_are_claimed(files)

  standings = standings_of(files, scans)
  set_standings(edit files, standings)
  prove every path: Text { is_scan(files, path) == is_scan(old files, path) }

  prove every _, file in files {
    every scan: Text {
      if is_only_scan(old files, scan, file.key()) {
        scans.get(file.key()) is some([only]) and only == scan
      }
    }
  } by {
    only_scan_is_listed(scans, old files, scan, file.key())
  }

  prove every _, file in files {
    every scan: Text {
      if fits_no_scan_beside(files, file)
          and is_only_scan(files, scan, (file.home_in_bin, file.name.title)) {
        scans_of_title(file, scans) is some([only]) and only == scan
      }
    }
  } by {
    discarded_scan_is_listed(scans, files, file, scan)
  }

  prove every _, file in files {
    if names_ten_scans(old files, file.references) { names_ten_scans(files, file.references) }
  }

  prove every path, file in files {
    every reference in file.references {
      if passes_claims_on(files, file, file.standing) and is_companion(files, reference.target) {
        every scan in file.standing.claimants() { is_claimed(standings, reference.target, scan) }
      }
    }
  } by {
    prove (old files).get(path) is some(was)
      and was.is_companion()
      and identical(was.references, file.references)
  }

  prove every path, file in files {
    every scan: Text {
      if file.is_companion() and is_claimed(standings, path, scan) {
        file.standing.claimants().has(scan)
      }
    }
  }
}

fn set_standings(edit files: Map<Text, File>, standings: Map<Text, Standing>) {
  claim every path, _ in old files { files.has(path) }
  claim every path, file in files {
    (old files).get(path) is some(was)
      and identical(file, File { ..was, standing: file.standing })
      and if was.is_companion() {
        standings.get(path) is some(standing) and identical(file.standing, standing)
      } else {
        identical(file.standing, was.standing)
      }
  }

  for path, edit file in files {
    if file.is_companion() {
      file.standing = standings.get(path) else panic("it has no standing")
    }
  }
}

// Returns the standing of each companion.
fn standings_of(files: Map<Text, File>, scans: Map<Key, List<Text>>) -> Map<Text, Standing> {
  claim every _, standing in result { standing is not :scan }
  claim every path, file in files {
    every reference in file.references {
      if file.is_companion() and is_scan(files, reference.target) {
        is_claimed(result, path, reference.target)
      }
    }
  }

  claim every path, file in files {
    if file.is_companion() and scans_of_title(file, scans) is some([scan]) {
      result.get(path) is some(standing) and is_named_after(standing, scan)
    }
  }

  claim every path, file in files {
    every reference in file.references {
      if result.get(path) is some(standing)
          and passes_claims_on(files, file, standing)
          and is_companion(files, reference.target) {
        every scan in standing.claimants() { is_claimed(result, reference.target, scan) }
      }
    }
  }

  var standings = judged(files, scans)
  used = uses_by_path(files, scans, standings)
  pass_on_claims(edit standings, used)

  prove every path, file in files {
    every reference in file.references {
      if standings.get(path) is some(standing)
          and passes_claims_on(files, file, standing)
          and is_companion(files, reference.target) {
        lists(used, path, reference.target)
      }
    }
  }

  standings
}

// Returns what each companion's own name and text say of it.
fn judged(files: Map<Text, File>, scans: Map<Key, List<Text>>) -> Map<Text, Standing> {
  claim every _, standing in result { standing is not :scan }
  claim every path, file in files {
    if file.is_companion() {
      result.get(path) is some(standing) and is_judged(file, standing, files, scans)
    }
  }

  var standings = Map<Text, Standing>()
  for path, file in files {
    if not file.is_companion() { continue }
    mentioned = file.mentioned_scans(files)
    standing = judge(file.namesakes(scans), mentioned)
    standings[path] = standing
  }

  standings
}

spec fn is_judged(
  file: File,
  standing: Standing,
  files: Map<Text, File>,
  scans: Map<Key, List<Text>>,
) -> Bool {
  (every reference in file.references {
    if is_scan(files, reference.target) { standing.claimants().has(reference.target) }
  })
    and (if scans_of_title(file, scans) is some([scan]) { is_named_after(standing, scan) })
    and (if standing is :owned(owners, none) and owners.size >= 10 {
      names_ten_scans(files, file.references)
    })
}

// The scans that have the file's whole title: beside it, or in the bin if its name fits none there.
spec fn scans_of_title(file: File, scans: Map<Key, List<Text>>) -> List<Text>? {
  if scans.has(file.key()) or (file.short_key() is some(key) and scans.has(key)) {
    return scans.get(file.key())
  }

  scans.get((file.home_in_bin, file.name.title))
}

// Returns the scans that this file may be named after. A discarded one only counts if no other
// fits.
fn File.namesakes(self, scans: Map<Key, List<Text>>) -> List<Text> {
  claim if scans_of_title(self, scans) is some([scan]) { result is [only] and only == scan }

  beside = @fitting_scans(@home, scans)
  if not beside.is_empty() { return beside }
  discarded = @fitting_scans(@home_in_bin, scans)
  if discarded.size == 1 { discarded } else { [] }
}

// Returns the scans in `home` that this file's name fits. If the name spells one out in full, as
// frame12.tif.xmp does, that rules out the others.
fn File.fitting_scans(self, home: Str, scans: Map<Key, List<Text>>) -> List<Text> {
  same_title = scans.get((home, @name.title))
    else scans.get((home, @name.short_title else return []))
    else return []
  own_name = paths.name_of(@entry.path).lower_ascii()
  spelled = same_title.filter(scan => own_name.starts_with("{paths.name_of(scan).lower_ascii()}."))
  if spelled.is_empty() { same_title } else { spelled }
}

fn File.mentioned_scans(self, files: Map<Text, File>) -> List<Text> {
  claim every reference in @references {
    if is_scan(files, reference.target) { result.has(reference.target) }
  }

  claim result.all_distinct(scan => scan)
  claim every scan in result {
    is_scan(files, scan) and any reference in @references { reference.names(scan) }
  }

  twins = @references.filter_map(reference => copy reference.twin)
  targets = Set.of(@references.map(reference => reference.target) + twins).keys()
  targets.filter(target => files.get(target)?.standing is some(:scan))
}

// Weighs what a companion's name says against what its text says.
fn judge(namesakes: [Text], mentioned: [Text]) -> Standing {
  // No scan that has a claim is overlooked.
  claim every scan in mentioned { result.claimants().has(scan) }
  claim if mentioned.is_empty() {
    every scan in namesakes { result.claimants().has(scan) }
  }

  // Nothing that a text says can take it away from the one scan that it's named after.
  claim if namesakes is [scan] {
    result is :owned(owners, named_after) and owners.has(scan) and named_after == scan
  }

  // A name that fits two scans gives the file to neither, unless the text mentions one of them.
  claim (result is :doubtful(_))
    == (namesakes.size > 1 and not namesakes.any(scan => mentioned.has(scan)))

  if namesakes.is_empty() {
    return if mentioned.is_empty() { :stray } else { :owned(mentioned, none) }
  }

  if namesakes is [only] {
    var owners: List<Text> = mentioned
    owners.push_unique(only)
    return :owned(owners, only)
  }

  match namesakes.filter(scan => mentioned.has(scan)) {
    [] => :doubtful(namesakes + mentioned)
    [scan] => :owned(mentioned, scan)
    else => :owned(mentioned, none)
  }
}

proof fn only_scan_is_listed(
  scans: Map<Key, List<Text>>,
  files: Map<Text, File>,
  scan: Text,
  key: Key,
) {
  require lists_scans(scans, files), is_only_scan(files, scan, key)
  claim scans.get(key) is some([only]) and only == scan

  if scans.get(key) is some(found) { prove found.has(scan) }
}

proof fn discarded_scan_is_listed(
  scans: Map<Key, List<Text>>,
  files: Map<Text, File>,
  file: File,
  scan: Text,
) {
  require lists_scans(scans, files), fits_no_scan_beside(files, file)
  require is_only_scan(files, scan, (file.home_in_bin, file.name.title))
  claim scans_of_title(file, scans) is some([only]) and only == scan

  only_scan_is_listed(scans, files, scan, (file.home_in_bin, file.name.title))
}
