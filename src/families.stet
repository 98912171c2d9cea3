// Works out which files are scans, and which scans each other file belongs to.
import printf
import ./names { Name }
import ./paths
import ./references { Place, Reference }
import ./survey { Entry }

// Scans are given by their paths. `named_after` is the owner whose title the companion carries.
pub type Standing =
  | scan
  | owned(owners: List<Text>, named_after: Text?)
  | doubtful(claimants: List<Text>)
  | stray

pub data File {
  entry: Entry,
  name: Name,
  home: Text,
  references: List<Reference> = [],
  standing: Standing = :stray,
}

pub type Archive {
  pub readonly top: Text,
  pub readonly files: Map<Text, File>,
  pub readonly folders: Set<Text>,
}
  claim every path, file in @files { file.entry.path == path }

// A home folder and a title.
pub type Key = (Text, Text)

pub fn Archive.new(top: Str, take entries: List<Entry>) -> Archive {
  claim mentions_are_claims(result.files)
  claim namesakes_are_owned(result.files)
  claim used_files_are_claimed(result.files)

  var files = Map<Text, File>(), folders = Set<Text>()
  for entry in take entries {
    if entry.kind is :folder {
      _ = folders.add(entry.path)
      continue
    }

    path = copy entry.path
    home = names.home_of(top, paths.folder_of(path))
    files[path] = File { entry, name: Name(paths.name_of(path)), home }
  }

  known = Set.of(files.keys())
  for _, edit file in files {
    document = file.entry.document else continue
    file.references = document.references(file.place(), folders, target => known.has(target))
  }

  scans = mark_scans(edit files)
  mark_companions(edit files, scans)
  Archive { top, files, folders }
}

// Each scan that a companion's text names has a claim on it.
spec fn mentions_are_claims(files: Map<Text, File>) -> Bool {
  every _, file in files {
    every reference in file.references {
      if file.is_companion() and is_scan(files, reference.target) {
        file.standing.claimants().has(reference.target)
      }
    }
  }
}

// A companion that has the home and the title of just one scan belongs to that scan.
spec fn namesakes_are_owned(files: Map<Text, File>) -> Bool {
  every _, file in files {
    every scan: Text {
      if file.is_companion() and is_only_scan(files, scan, file.key()) {
        is_named_after(file.standing, scan)
      }
    }
  }
}

// Whoever claims a companion claims the companions that it names, unless it's a catalog.
spec fn used_files_are_claimed(files: Map<Text, File>) -> Bool {
  every _, file in files {
    every reference in file.references {
      if passes_claims_on(files, file, file.standing)
          and files.get(reference.target) is some(target)
          and target.is_companion() {
        every scan in file.standing.claimants() { target.standing.claimants().has(scan) }
      }
    }
  }
}

// A catalog names several scans, and is named after none of them.
spec fn passes_claims_on(files: Map<Text, File>, file: File, standing: Standing) -> Bool {
  file.is_companion()
    and not (standing is :owned(_, none) and names_two_scans(files, file.references))
}

spec fn is_companion(files: Map<Text, File>, path: Text) -> Bool {
  files.get(path) is some(file) and file.is_companion()
}

spec fn is_scan(files: Map<Text, File>, path: Text) -> Bool {
  files.get(path) is some(file) and file.standing is :scan
}

spec fn is_only_scan(files: Map<Text, File>, scan: Text, key: Key) -> Bool {
  files.has(scan) and every path, file in files {
    (file.standing is :scan and file.key() == key) == (path == scan)
  }
}

spec fn is_named_after(standing: Standing, scan: Text) -> Bool {
  standing is :owned(owners, named_after) and owners.has(scan) and named_after == scan
}

spec fn names_two_scans(files: Map<Text, File>, found: [Reference]) -> Bool {
  any first in found {
    any second in found {
      first.target != second.target
        and is_scan(files, first.target)
        and is_scan(files, second.target)
    }
  }
}

// `scans` has each scan once, under its own key, and nothing else.
spec fn lists_scans(scans: Map<Key, List<Text>>, files: Map<Text, File>) -> Bool {
  (every path, file in files {
    if file.standing is :scan { scans.get(file.key()) is some(found) and found.has(path) }
  })
    and every key, found in scans {
      found.all_distinct(path => path) and every path in found {
        files.get(path) is some(file) and file.standing is :scan and file.key() == key
      }
    }
}

proof fn only_scan_is_listed(
  scans: Map<Key, List<Text>>,
  files: Map<Text, File>,
  scan: Text,
  key: Key,
) {
  require lists_scans(scans, files), is_only_scan(files, scan, key)
  claim scans.get(key) is some([only]) and only == scan

  if scans.get(key) is some(found) { prove found.has(scan) }
}

fn mark_companions(edit files: Map<Text, File>, scans: Map<Key, List<Text>>) {
  proved require lists_scans(scans, files)
  claim every path, file in files {
    (old files).get(path) is some(was)
      and identical(file.entry, was.entry)
      and identical(file.references, was.references)
  }

  claim mentions_are_claims(files)
  claim namesakes_are_owned(files)
  claim used_files_are_claimed(files)

  standings = standings_of(files, scans)
  set_standings(edit files, standings)
  prove every path: Text { is_scan(files, path) == is_scan(old files, path) }

  prove every _, file in files {
    every scan: Text {
      if is_only_scan(old files, scan, file.key()) {
        scans.get(file.key()) is some([only]) and only == scan
      }
    }
  } by {
    only_scan_is_listed(scans, old files, scan, file.key())
  }

  prove every _, file in files {
    if names_two_scans(old files, file.references) { names_two_scans(files, file.references) }
  }

  prove every path, file in files {
    every reference in file.references {
      if passes_claims_on(files, file, file.standing) and is_companion(files, reference.target) {
        every scan in file.standing.claimants() { is_claimed(standings, reference.target, scan) }
      }
    }
  } by {
    prove (old files).get(path) is some(was)
      and was.is_companion()
      and identical(was.references, file.references)
  }

  prove every path, file in files {
    every scan: Text {
      if file.is_companion() and is_claimed(standings, path, scan) {
        file.standing.claimants().has(scan)
      }
    }
  }
}

fn set_standings(edit files: Map<Text, File>, standings: Map<Text, Standing>) {
  claim every path, _ in old files { files.has(path) }
  claim every path, file in files {
    (old files).get(path) is some(was)
      and identical(file, File { ..was, standing: file.standing })
      and if was.is_companion() {
        standings.get(path) is some(standing) and identical(file.standing, standing)
      } else {
        identical(file.standing, was.standing)
      }
  }

  for path, edit file in files {
    if file.is_companion() {
      file.standing = standings.get(path) else panic("it has no standing")
    }
  }
}

// Returns the standing of each companion.
fn standings_of(files: Map<Text, File>, scans: Map<Key, List<Text>>) -> Map<Text, Standing> {
  claim every _, standing in result { standing is not :scan }
  claim every path, file in files {
    every reference in file.references {
      if file.is_companion() and is_scan(files, reference.target) {
        is_claimed(result, path, reference.target)
      }
    }
  }

  claim every path, file in files {
    if file.is_companion() and scans.get(file.key()) is some([scan]) {
      result.get(path) is some(standing) and is_named_after(standing, scan)
    }
  }

  claim every path, file in files {
    every reference in file.references {
      if result.get(path) is some(standing)
          and passes_claims_on(files, file, standing)
          and is_companion(files, reference.target) {
        every scan in standing.claimants() { is_claimed(result, reference.target, scan) }
      }
    }
  }

  var standings = judged(files, scans)
  used = uses_by_path(files, standings)
  pass_on_claims(edit standings, used)

  prove every path, file in files {
    every reference in file.references {
      if standings.get(path) is some(standing)
          and passes_claims_on(files, file, standing)
          and is_companion(files, reference.target) {
        lists(used, path, reference.target)
      }
    }
  }

  standings
}

// Returns what each companion's own name and text say of it.
fn judged(files: Map<Text, File>, scans: Map<Key, List<Text>>) -> Map<Text, Standing> {
  claim every _, standing in result { standing is not :scan }
  claim every path, file in files {
    if file.is_companion() {
      result.get(path) is some(standing) and is_judged(file, standing, files, scans)
    }
  }

  var standings = Map<Text, Standing>()
  for path, file in files {
    if not file.is_companion() { continue }
    mentioned = file.mentioned_scans(files)
    standing = judge(file.namesakes(scans), mentioned)
    prove if mentioned.size > 1 {
      mentioned[0] != mentioned[1] and names_two_scans(files, file.references)
    }

    standings[path] = standing
  }

  standings
}

spec fn is_judged(
  file: File,
  standing: Standing,
  files: Map<Text, File>,
  scans: Map<Key, List<Text>>,
) -> Bool {
  (every reference in file.references {
    if is_scan(files, reference.target) { standing.claimants().has(reference.target) }
  })
    and (if scans.get(file.key()) is some([scan]) { is_named_after(standing, scan) })
    and (if standing is :owned(owners, none) and owners.size > 1 {
      names_two_scans(files, file.references)
    })
}

pub fn Archive.file(self, path: Str) -> read File {
  @files.get(path) else panic("the path didn't come from this archive")
}

pub fn Archive.bin(self) -> Text { "{@top}/{survey.bin}" }

pub fn Archive.is_discarded(self, path: Str) -> Bool { path.starts_with("{@bin()}/") }

// Returns a path as the archive's owner would write it, and safe to show in a terminal.
pub fn Archive.shown(self, path: Str) -> Text {
  printf.replace_control_chars(paths.below(@top, path) else path)
}

pub fn place_of(top: Str, path: Str) -> Place {
  folder = paths.folder_of(path)
  Place { folder, home: names.home_of(top, folder) }
}

// Returns the scans, by home and title.
fn mark_scans(edit files: Map<Text, File>) -> Map<Key, List<Text>> {
  proved require every _, file in files { file.standing is :stray }
  claim every path, file in files {
    (old files).get(path) is some(was) and identical(file, File { ..was, standing: file.standing })
  }

  claim lists_scans(result, files)

  var pictures = Set<Key>(), masters = Set<Key>()
  for _, file in files {
    if not file.may_be_scan() { continue }
    _ = pictures.add(file.key())
    if file.name.format is :master { _ = masters.add(file.key()) }
  }

  var scans = Map<Key, List<Text>>()
  for path, edit file in files {
    is_export = file.name.format is :export and masters.has(file.key())
    is_variant = file.short_key() is some(key) and pictures.has(key)
    if file.may_be_scan() and not is_export and not is_variant {
      file.standing = :scan
      scans.get_or_insert(file.key(), []).push(path)
    }
  }

  scans
}

pub fn File.place(self) -> Place { Place { folder: paths.folder_of(@entry.path), home: @home } }

pub fn File.key(self) -> Key { (@home, @name.title) }

pub fn File.short_key(self) -> Key? { (@home, try @name.short_title) }

fn File.may_be_scan(self) -> Bool {
  is_picture = @entry.kind is :file and @name.format is not :other
  is_picture and not @name.has_label and @home == paths.folder_of(@entry.path)
}

fn File.is_companion(self) -> Bool { @entry.kind is :file and @standing is not :scan }

// Returns the scans that this file may be named after. If the name spells one out in full, as
// frame12.tif.xmp does, that rules out the others.
fn File.namesakes(self, scans: Map<Key, List<Text>>) -> List<Text> {
  claim if scans.get(@key()) is some([scan]) { result is [only] and only == scan }

  same_title = scans.get(@key()) else scans.get(@short_key() else return []) else return []
  own_name = paths.name_of(@entry.path).lower_ascii()
  spelled = same_title.filter(scan => own_name.starts_with("{paths.name_of(scan).lower_ascii()}."))
  if spelled.is_empty() { same_title } else { spelled }
}

fn File.mentioned_scans(self, files: Map<Text, File>) -> List<Text> {
  claim every reference in @references {
    if is_scan(files, reference.target) { result.has(reference.target) }
  }

  claim result.all_distinct(scan => scan)
  claim every scan in result {
    is_scan(files, scan) and any reference in @references { reference.target == scan }
  }

  targets = Set.of(@references.map(reference => reference.target)).keys()
  targets.filter(target => files.get(target)?.standing is some(:scan))
}

// Weighs what a companion's name says against what its text says.
fn judge(namesakes: [Text], mentioned: [Text]) -> Standing {
  // No scan that has a claim is overlooked.
  claim every scan in mentioned { result.claimants().has(scan) }
  claim if mentioned.is_empty() {
    every scan in namesakes { result.claimants().has(scan) }
  }

  // Nothing that a text says can take it away from the one scan that it's named after.
  claim if namesakes is [scan] {
    result is :owned(owners, named_after) and owners.has(scan) and named_after == scan
  }

  // A name that fits two scans gives the file to neither, unless the text mentions one of them.
  claim (result is :doubtful(_))
    == (namesakes.size > 1 and not namesakes.any(scan => mentioned.has(scan)))

  if namesakes.is_empty() {
    return if mentioned.is_empty() { :stray } else { :owned(mentioned, none) }
  }

  if namesakes is [only] {
    var owners: List<Text> = mentioned
    owners.push_unique(only)
    return :owned(owners, only)
  }

  match namesakes.filter(scan => mentioned.has(scan)) {
    [] => :doubtful(namesakes + mentioned)
    [scan] => :owned(mentioned, scan)
    else => :owned(mentioned, none)
  }
}

pub fn Standing.claimants(self) -> [Text] {
  // The claims about sharing are stated with this, so it mustn't leave anyone out.
  claim if self is :owned(scans, _) | :doubtful(scans) { result == scans }

  match self {
    :owned(scans, _) | :doubtful(scans) => scans
    :scan | :stray => []
  }
}

// Returns the companions that each companion uses, as settings use a preset or a mask. A catalog of
// several frames doesn't use the files that have a frame already, or all would share everything.
fn uses_by_path(files: Map<Text, File>, standings: Map<Text, Standing>) -> Map<Text, List<Text>> {
  claim every path, standing in standings {
    if files.get(path) is some(file)
        and not (standing is :owned(owners, none) and owners.size > 1) {
      every reference in file.references {
        if standings.has(reference.target) { lists(result, path, reference.target) }
      }
    }
  }

  var used = Map<Text, List<Text>>()
  for path, standing in standings {
    spec before = used
    file = files.get(path) else panic("a standing has no file")
    is_catalog = standing is :owned(owners, none) and owners.size > 1
    for at, reference in file.references {
      invariant every done: Text, other: Text {
        if lists(before, done, other) { lists(used, done, other) }
      }

      invariant every earlier in file.references[..at] {
        if not is_catalog and standings.has(earlier.target) { lists(used, path, earlier.target) }
      }

      target = standings.get(reference.target) else continue
      if target is :stray or not is_catalog { used.get_or_insert(path, []).push(reference.target) }
    }
  }

  used
}

spec fn keeps_claims(was: Standing, now: Standing) -> Bool {
  (every scan in was.claimants() { now.claimants().has(scan) }) and match was {
    :owned(_, named_after) => now is :owned(_, still) and still == named_after
    :doubtful(_) => now is :doubtful(_)
    :scan | :stray => true
  }
}

spec fn lists(map: Map<Text, List<Text>>, key: Text, item: Text) -> Bool {
  map.get(key) is some(items) and items.has(item)
}

spec fn is_claimed(standings: Map<Text, Standing>, path: Text, scan: Text) -> Bool {
  standings.get(path) is some(standing) and standing.claimants().has(scan)
}

// A scan also claims whatever its companions use, however indirectly. A file that's only reached
// through a doubtful one is doubtful too.
fn pass_on_claims(edit standings: Map<Text, Standing>, used: Map<Text, List<Text>>) {
  // No claimant is dropped, no file loses the scan that it's named after, and no doubt is lifted.
  claim every path, was in old standings {
    standings.get(path) is some(now) and keeps_claims(was, now)
  }

  claim every path, now in standings {
    now is not :scan or (old standings).get(path) is some(:scan)
  }

  // Whoever claims a file claims those that it uses.
  claim every path: Text, target: Text, scan: Text {
    if is_claimed(standings, path, scan) and lists(used, path, target) {
      is_claimed(standings, target, scan)
    }
  }

  var owned = List<Text>(), doubtful = Set<Text>()
  for path, standing in standings {
    if standing is :owned(_, _) { owned.push(path) }
    if standing is :doubtful(_) { _ = doubtful.add(path) }
  }

  prove every path, standing in standings { owned.has(path) == (standing is :owned(_, _)) }
  prove every path, standing in standings { doubtful.has(path) == (standing is :doubtful(_)) }
  certain = reachable(owned, used, doubtful)
  all_claimants = claimants_by_path(claims_by_scan(standings), used)
  prove every path: Text, scan: Text {
    if is_claimed(standings, path, scan) { lists(all_claimants, path, scan) }
  }

  for path, claimants in all_claimants {
    invariant every other, was in old standings {
      standings.get(other) is some(now) and keeps_claims(was, now)
    }

    invariant every other: Text, scan: Text {
      if is_claimed(standings, other, scan) { lists(all_claimants, other, scan) }
    }

    invariant every other: Text, scan: Text {
      if lists(all_claimants, other, scan) and not _rest.has(other) {
        is_claimed(standings, other, scan)
      }
    }

    named_after: Text? = if standings.get(path) is some(:owned(_, scan)) { scan } else { none }
    standings[path] = if certain.has(path) {
      :owned(claimants.sorted(), named_after)
    } else {
      :doubtful(claimants.sorted())
    }
  }
}

// Returns the companions that each scan claims directly.
fn claims_by_scan(standings: Map<Text, Standing>) -> Map<Text, List<Text>> {
  claim every path: Text, scan: Text {
    if is_claimed(standings, path, scan) { lists(result, scan, path) }
  }

  var claims = Map<Text, List<Text>>()
  for path, standing in standings {
    invariant every done: Text, scan: Text {
      if is_claimed(standings, done, scan) and not _rest.has(done) { lists(claims, scan, done) }
    }

    spec before = claims
    for at, scan in standing.claimants() {
      invariant every done: Text, other: Text {
        if lists(before, other, done) { lists(claims, other, done) }
      }

      invariant every other in standing.claimants()[..at] { lists(claims, other, path) }

      claims.get_or_insert(scan, []).push(path)
    }
  }

  claims
}

fn claimants_by_path(
  claims: Map<Text, List<Text>>,
  used: Map<Text, List<Text>>,
) -> Map<Text, List<Text>> {
  claim every path: Text, scan: Text {
    if lists(claims, scan, path) { lists(result, path, scan) }
  }

  claim every path: Text, target: Text, scan: Text {
    if lists(result, path, scan) and lists(used, path, target) { lists(result, target, scan) }
  }

  var claimants = Map<Text, List<Text>>()
  for scan, claimed in claims {
    invariant every path: Text, done: Text {
      if lists(claims, done, path) and not _rest.has(done) { lists(claimants, path, done) }
    }

    invariant every path: Text, target: Text, done: Text {
      if lists(claimants, path, done) and lists(used, path, target) {
        lists(claimants, target, done)
      }
    }

    spec before = claimants
    reached = reachable(claimed, used, Set())
    for path in reached {
      invariant every other: Text, done: Text {
        lists(claimants, other, done)
          == (lists(before, other, done)
            or (done == scan and reached.has(other) and not _rest.has(other)))
      }

      claimants.get_or_insert(path, []).push(scan)
    }
  }

  claimants
}

fn reachable(starts: [Text], used: Map<Text, List<Text>>, barred: Set<Text>) -> Set<Text> {
  claim every path in starts { barred.has(path) or result.has(path) }
  claim every path in result { not barred.has(path) }
  claim every path in result {
    if used.get(path) is some(targets) {
      every target in targets { barred.has(target) or result.has(target) }
    }
  }

  var reached = Set<Text>(), waiting: List<Text> = starts
  while waiting.pop() is some(path) {
    invariant every start in starts {
      barred.has(start) or reached.has(start) or waiting.has(start)
    }

    invariant every done in reached { not barred.has(done) }
    invariant every done in reached {
      if used.get(done) is some(targets) {
        every target in targets {
          barred.has(target) or reached.has(target) or waiting.has(target)
        }
      }
    }

    if barred.has(path) or not reached.add(path) { continue }
    if used.get(path) is some(targets) { waiting.extend(targets) }
  }

  reached
}
