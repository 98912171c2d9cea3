// Passes a frame's claims on to the files that its companions use.
part of families

const min_catalog_scans = 10

// Returns the companions that each companion uses, as settings use a preset or a mask. A catalog
// only lists files, and uses none.
fn uses_by_path(
  files: Map<Text, File>,
  scans: Map<Key, List<Text>>,
  standings: Map<Text, Standing>,
) -> Map<Text, List<Text>> {
  claim every path, standing in standings {
    if files.get(path) is some(file)
        and not (standing is :owned(owners, none) and owners.size >= 10) {
      every reference in file.references {
        if standings.has(reference.target) { lists(result, path, reference.target) }
      }
    }
  }

  var used = Map<Text, List<Text>>()
  for path, standing in standings {
    spec before = used
    file = files.get(path) else panic("a standing has no file")
    if file.is_catalog(standing, scans) { continue }
    for at, reference in file.references {
      invariant every done: Text, other: Text {
        if lists(before, done, other) { lists(used, done, other) }
      }

      invariant every earlier in file.references[..at] {
        if standings.has(earlier.target) { lists(used, path, earlier.target) }
      }

      if reference.twin is some(twin) and standings.has(twin) {
        used.get_or_insert(path, []).push(twin)
      }

      if standings.has(reference.target) { used.get_or_insert(path, []).push(reference.target) }
    }
  }

  used
}

// `standing` is what the file's own name and text say of it. A note that mentions both scans of its
// title has no `named_after`, but it isn't a catalog.
fn File.is_catalog(self, standing: Standing, scans: Map<Key, List<Text>>) -> Bool {
  :owned(mentioned, none) = standing else return false
  mentioned.size >= min_catalog_scans and @fitting_scans(@home, scans).is_empty()
}

spec fn keeps_claims(was: Standing, now: Standing) -> Bool {
  (every scan in was.claimants() { now.claimants().has(scan) }) and match was {
    :owned(_, named_after) => now is :owned(_, still) and still == named_after
    :doubtful(_) => now is :doubtful(_)
    :scan | :stray => true
  }
}

spec fn lists(map: Map<Text, List<Text>>, key: Text, item: Text) -> Bool {
  map.get(key) is some(items) and items.has(item)
}

spec fn is_claimed(standings: Map<Text, Standing>, path: Text, scan: Text) -> Bool {
  standings.get(path) is some(standing) and standing.claimants().has(scan)
}

// A scan also claims whatever its companions use, however indirectly. A file that's only reached
// through a doubtful one is doubtful too.
fn pass_on_claims(edit standings: Map<Text, Standing>, used: Map<Text, List<Text>>) {
  // No claimant is dropped, no file loses the scan that it's named after, and no doubt is lifted.
  claim every path, was in old standings {
    standings.get(path) is some(now) and keeps_claims(was, now)
  }

  claim every path, now in standings {
    now is not :scan or (old standings).get(path) is some(:scan)
  }

  // Whoever claims a file claims those that it uses.
  claim every path: Text, target: Text, scan: Text {
    if is_claimed(standings, path, scan) and lists(used, path, target) {
      is_claimed(standings, target, scan)
    }
  }

  var owned = List<Text>(), doubtful = Set<Text>()
  for path, standing in standings {
    if standing is :owned(_, _) { owned.push(path) }
    if standing is :doubtful(_) { _ = doubtful.add(path) }
  }

  prove every path, standing in standings { owned.has(path) == (standing is :owned(_, _)) }
  prove every path, standing in standings { doubtful.has(path) == (standing is :doubtful(_)) }
  certain = reachable(owned, used, doubtful)
  all_claimants = claimants_by_path(claims_by_scan(standings), used)
  prove every path: Text, scan: Text {
    if is_claimed(standings, path, scan) { lists(all_claimants, path, scan) }
  }

  for path, claimants in all_claimants {
    invariant every other, was in old standings {
      standings.get(other) is some(now) and keeps_claims(was, now)
    }

    invariant every other: Text, scan: Text {
      if is_claimed(standings, other, scan) { lists(all_claimants, other, scan) }
    }

    invariant every other: Text, scan: Text {
      if lists(all_claimants, other, scan) and not _rest.has(other) {
        is_claimed(standings, other, scan)
      }
    }

    named_after: Text? = if standings.get(path) is some(:owned(_, scan)) { scan } else { none }
    standings[path] = if certain.has(path) {
      :owned(claimants.sorted(), named_after)
    } else {
      :doubtful(claimants.sorted())
    }
  }
}

// Returns the companions that each scan claims directly.
fn claims_by_scan(standings: Map<Text, Standing>) -> Map<Text, List<Text>> {
  claim every path: Text, scan: Text {
    if is_claimed(standings, path, scan) { lists(result, scan, path) }
  }

  var claims = Map<Text, List<Text>>()
  for path, standing in standings {
    invariant every done: Text, scan: Text {
      if is_claimed(standings, done, scan) and not _rest.has(done) { lists(claims, scan, done) }
    }

    spec before = claims
    for at, scan in standing.claimants() {
      invariant every done: Text, other: Text {
        if lists(before, other, done) { lists(claims, other, done) }
      }

      invariant every other in standing.claimants()[..at] { lists(claims, other, path) }

      claims.get_or_insert(scan, []).push(path)
    }
  }

  claims
}

fn claimants_by_path(
  claims: Map<Text, List<Text>>,
  used: Map<Text, List<Text>>,
) -> Map<Text, List<Text>> {
  claim every path: Text, scan: Text {
    if lists(claims, scan, path) { lists(result, path, scan) }
  }

  claim every path: Text, target: Text, scan: Text {
    if lists(result, path, scan) and lists(used, path, target) { lists(result, target, scan) }
  }

  var claimants = Map<Text, List<Text>>()
  for scan, claimed in claims {
    invariant every path: Text, done: Text {
      if lists(claims, done, path) and not _rest.has(done) { lists(claimants, path, done) }
    }

    invariant every path: Text, target: Text, done: Text {
      if lists(claimants, path, done) and lists(used, path, target) {
        lists(claimants, target, done)
      }
    }

    spec before = claimants
    reached = reachable(claimed, used, Set())
    for path in reached {
      invariant every other: Text, done: Text {
        lists(claimants, other, done)
          == (lists(before, other, done)
            or (done == scan and reached.has(other) and not _rest.has(other)))
      }

      claimants.get_or_insert(path, []).push(scan)
    }
  }

  claimants
}

fn reachable(starts: [Text], used: Map<Text, List<Text>>, barred: Set<Text>) -> Set<Text> {
  claim every path in starts { barred.has(path) or result.has(path) }
  claim every path in result { not barred.has(path) }
  claim every path in result {
    if used.get(path) is some(targets) {
      every target in targets { barred.has(target) or result.has(target) }
    }
  }

  var reached = Set<Text>(), waiting: List<Text> = starts
  while waiting.pop() is some(path) {
    invariant every start in starts {
      barred.has(start) or reached.has(start) or waiting.has(start)
    }

    invariant every done in reached { not barred.has(done) }
    invariant every done in reached {
      if used.get(done) is some(targets) {
        every target in targets {
          barred.has(target) or reached.has(target) or waiting.has(target)
        }
      }
    }

    if barred.has(path) or not reached.add(path) { continue }
    if used.get(path) is some(targets) { waiting.extend(targets) }
  }

  reached
}
