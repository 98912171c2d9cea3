// Works out which files are scans, and which scans each other file belongs to.
import printf
import ./names { Name }
import ./paths
import ./references { Place, Reference }
import ./survey { Entry }

// Scans are given by their paths. `named_after` is the owner whose title the companion carries.
pub type Standing =
  | scan
  | owned(owners: List<Text>, named_after: Text?)
  | doubtful(claimants: List<Text>)
  | stray

pub data File {
  entry: Entry,
  name: Name,
  home: Text,
  references: List<Reference> = [],
  standing: Standing = :stray,
}

pub type Archive {
  pub readonly top: Text,
  pub readonly files: Map<Text, File>,
  pub readonly folders: Set<Text>,
}
  claim every path, file in @files { file.entry.path == path }

// A home folder and a title.
pub type Key = (Text, Text)

pub fn Archive.new(top: Str, take entries: List<Entry>) -> Archive {
  var files = Map<Text, File>(), folders = Set<Text>()
  for entry in take entries {
    if entry.kind is :folder {
      _ = folders.add(entry.path)
      continue
    }

    path = copy entry.path
    home = names.home_of(top, paths.folder_of(path))
    files[path] = File { entry, name: Name(paths.name_of(path)), home }
  }

  known = Set.of(files.keys())
  for _, edit file in files {
    document = file.entry.document else continue
    file.references = document.references(file.place(), folders, target => known.has(target))
  }

  scans = mark_scans(edit files)
  var standings = Map<Text, Standing>()
  for path, file in files {
    if not file.is_companion() { continue }
    standings[path] = judge(file.namesakes(scans), file.mentioned_scans(files))
  }

  pass_on_claims(edit standings, uses_by_path(files, standings))
  for path, edit file in files {
    if standings.swap_remove(path) is some(standing) { file.standing = standing }
  }

  Archive { top, files, folders }
}

pub fn Archive.file(self, path: Str) -> read File {
  @files.get(path) else panic("the path didn't come from this archive")
}

pub fn Archive.bin(self) -> Text { "{@top}/{survey.bin}" }

pub fn Archive.is_discarded(self, path: Str) -> Bool { path.starts_with("{@bin()}/") }

// Returns a path as the archive's owner would write it, and safe to show in a terminal.
pub fn Archive.shown(self, path: Str) -> Text {
  printf.replace_control_chars(paths.below(@top, path) else path)
}

pub fn place_of(top: Str, path: Str) -> Place {
  folder = paths.folder_of(path)
  Place { folder, home: names.home_of(top, folder) }
}

// Returns the scans, by home and title.
fn mark_scans(edit files: Map<Text, File>) -> Map<Key, List<Text>> {
  var pictures = Set<Key>(), masters = Set<Key>()
  for _, file in files {
    if not file.may_be_scan() { continue }
    _ = pictures.add(file.key())
    if file.name.format is :master { _ = masters.add(file.key()) }
  }

  var scans = Map<Key, List<Text>>()
  for path, edit file in files {
    is_export = file.name.format is :export and masters.has(file.key())
    is_variant = file.short_key() is some(key) and pictures.has(key)
    if file.may_be_scan() and not is_export and not is_variant {
      file.standing = :scan
      scans.get_or_insert(file.key(), []).push(path)
    }
  }

  scans
}

pub fn File.place(self) -> Place { Place { folder: paths.folder_of(@entry.path), home: @home } }

pub fn File.key(self) -> Key { (@home, @name.title) }

pub fn File.short_key(self) -> Key? { (@home, try @name.short_title) }

fn File.may_be_scan(self) -> Bool {
  is_picture = @entry.kind is :file and @name.format is not :other
  is_picture and not @name.has_label and @home == paths.folder_of(@entry.path)
}

fn File.is_companion(self) -> Bool { @entry.kind is :file and @standing is not :scan }

// Returns the scans that this file may be named after. If the name spells one out in full, as
// frame12.tif.xmp does, that rules out the others.
fn File.namesakes(self, scans: Map<Key, List<Text>>) -> List<Text> {
  same_title = scans.get(@key()) else scans.get(@short_key() else return []) else return []
  own_name = paths.name_of(@entry.path).lower_ascii()
  spelled = same_title.filter(scan => own_name.starts_with("{paths.name_of(scan).lower_ascii()}."))
  if spelled.is_empty() { same_title } else { spelled }
}

fn File.mentioned_scans(self, files: Map<Text, File>) -> List<Text> {
  targets = Set.of(@references.map(reference => reference.target)).keys()
  targets.filter(target => files.get(target)?.standing is some(:scan))
}

// Weighs what a companion's name says against what its text says.
fn judge(namesakes: [Text], mentioned: [Text]) -> Standing {
  // No scan that has a claim is overlooked.
  claim every scan in mentioned { result.claimants().has(scan) }
  claim if mentioned.is_empty() {
    every scan in namesakes { result.claimants().has(scan) }
  }

  // Nothing that a text says can take it away from the one scan that it's named after.
  claim if namesakes is [scan] {
    result is :owned(owners, named_after) and owners.has(scan) and named_after == scan
  }

  // A name that fits two scans gives the file to neither, unless the text mentions one of them.
  claim (result is :doubtful(_))
    == (namesakes.size > 1 and not namesakes.any(scan => mentioned.has(scan)))

  if namesakes.is_empty() {
    return if mentioned.is_empty() { :stray } else { :owned(mentioned, none) }
  }

  if namesakes is [only] {
    var owners: List<Text> = mentioned
    owners.push_unique(only)
    return :owned(owners, only)
  }

  match namesakes.filter(scan => mentioned.has(scan)) {
    [] => :doubtful(namesakes + mentioned)
    [scan] => :owned(mentioned, scan)
    else => :owned(mentioned, none)
  }
}

pub fn Standing.claimants(self) -> [Text] {
  match self {
    :owned(scans, _) | :doubtful(scans) => scans
    :scan | :stray => []
  }
}

// Returns the companions that each companion uses, as settings use a preset or a mask. A catalog of
// several frames doesn't use the files that have a frame already, or all would share everything.
fn uses_by_path(files: Map<Text, File>, standings: Map<Text, Standing>) -> Map<Text, List<Text>> {
  var used = Map<Text, List<Text>>()
  for path, standing in standings {
    file = files.get(path) else panic("a standing has no file")
    is_catalog = standing is :owned(owners, none) and owners.size > 1
    for reference in file.references {
      target = standings.get(reference.target) else continue
      if target is :stray or not is_catalog { used.get_or_insert(path, []).push(reference.target) }
    }
  }

  used
}

spec fn keeps_claims(was: Standing, now: Standing) -> Bool {
  (every scan in was.claimants() { now.claimants().has(scan) }) and match was {
    :owned(_, named_after) => now is :owned(_, still) and still == named_after
    :doubtful(_) => now is :doubtful(_)
    :scan | :stray => true
  }
}

spec fn lists(map: Map<Text, List<Text>>, key: Text, item: Text) -> Bool {
  map.get(key) is some(items) and items.has(item)
}

spec fn is_claimed(standings: Map<Text, Standing>, path: Text, scan: Text) -> Bool {
  standings.get(path) is some(standing) and standing.claimants().has(scan)
}

// A scan also claims whatever its companions use, however indirectly. A file that's only reached
// through a doubtful one is doubtful too.
fn pass_on_claims(edit standings: Map<Text, Standing>, used: Map<Text, List<Text>>) {
  // No claimant is dropped, no file loses the scan that it's named after, and no doubt is lifted.
  claim every path, was in old standings {
    standings.get(path) is some(now) and keeps_claims(was, now)
  }

  // Whoever claims a file claims those that it uses.
  claim every path: Text, target: Text, scan: Text {
    if is_claimed(standings, path, scan) and lists(used, path, target) {
      is_claimed(standings, target, scan)
    }
  }

  var owned = List<Text>(), doubtful = Set<Text>()
  for path, standing in standings {
    if standing is :owned(_, _) { owned.push(path) }
    if standing is :doubtful(_) { _ = doubtful.add(path) }
  }

  prove every path, standing in standings { owned.has(path) == (standing is :owned(_, _)) }
  prove every path, standing in standings { doubtful.has(path) == (standing is :doubtful(_)) }
  certain = reachable(owned, used, doubtful)
  all_claimants = claimants_by_path(claims_by_scan(standings), used)
  prove every path: Text, scan: Text {
    if is_claimed(standings, path, scan) { lists(all_claimants, path, scan) }
  }

  for path, claimants in all_claimants {
    invariant every other, was in old standings {
      standings.get(other) is some(now) and keeps_claims(was, now)
    }

    invariant every other: Text, scan: Text {
      if is_claimed(standings, other, scan) { lists(all_claimants, other, scan) }
    }

    invariant every other: Text, scan: Text {
      if lists(all_claimants, other, scan) and not _rest.has(other) {
        is_claimed(standings, other, scan)
      }
    }

    named_after: Text? = if standings.get(path) is some(:owned(_, scan)) { scan } else { none }
    standings[path] = if certain.has(path) {
      :owned(claimants.sorted(), named_after)
    } else {
      :doubtful(claimants.sorted())
    }
  }
}

fn claims_by_scan(standings: Map<Text, Standing>) -> Map<Text, List<Text>> {
  claim every path: Text, scan: Text {
    if is_claimed(standings, path, scan) { lists(result, scan, path) }
  }

  var claims = Map<Text, List<Text>>()
  for path, standing in standings {
    invariant every done: Text, scan: Text {
      if is_claimed(standings, done, scan) and not _rest.has(done) { lists(claims, scan, done) }
    }

    spec before = claims
    for at, scan in standing.claimants() {
      invariant every done: Text, other: Text {
        if lists(before, other, done) { lists(claims, other, done) }
      }

      invariant every other in standing.claimants()[..at] { lists(claims, other, path) }

      claims.get_or_insert(scan, []).push(path)
    }
  }

  claims
}

fn claimants_by_path(
  claims: Map<Text, List<Text>>,
  used: Map<Text, List<Text>>,
) -> Map<Text, List<Text>> {
  claim every path: Text, scan: Text {
    if lists(claims, scan, path) { lists(result, path, scan) }
  }

  claim every path: Text, target: Text, scan: Text {
    if lists(result, path, scan) and lists(used, path, target) { lists(result, target, scan) }
  }

  var claimants = Map<Text, List<Text>>()
  for scan, claimed in claims {
    invariant every path: Text, done: Text {
      if lists(claims, done, path) and not _rest.has(done) { lists(claimants, path, done) }
    }

    invariant every path: Text, target: Text, done: Text {
      if lists(claimants, path, done) and lists(used, path, target) {
        lists(claimants, target, done)
      }
    }

    spec before = claimants
    reached = reachable(claimed, used, Set())
    for path in reached {
      invariant every other: Text, done: Text {
        lists(claimants, other, done)
          == (lists(before, other, done)
            or (done == scan and reached.has(other) and not _rest.has(other)))
      }

      claimants.get_or_insert(path, []).push(scan)
    }
  }

  claimants
}

fn reachable(starts: [Text], used: Map<Text, List<Text>>, barred: Set<Text>) -> Set<Text> {
  claim every path in starts { barred.has(path) or result.has(path) }
  claim every path in result { not barred.has(path) }
  claim every path in result {
    if used.get(path) is some(targets) {
      every target in targets { barred.has(target) or result.has(target) }
    }
  }

  var reached = Set<Text>(), waiting: List<Text> = starts
  while waiting.pop() is some(path) {
    invariant every start in starts {
      barred.has(start) or reached.has(start) or waiting.has(start)
    }

    invariant every done in reached { not barred.has(done) }
    invariant every done in reached {
      if used.get(done) is some(targets) {
        every target in targets {
          barred.has(target) or reached.has(target) or waiting.has(target)
        }
      }
    }

    if barred.has(path) or not reached.add(path) { continue }
    if used.get(path) is some(targets) { waiting.extend(targets) }
  }

  reached
}
