// Works out which files are scans, and which scans each other file belongs to.
part owners, sharing

import printf
import ./names { Name }
import ./paths
import ./references { Place, Reference, Tree }
import ./survey { Entry }

// Scans are given by their paths. `named_after` is the owner whose title the companion carries.
pub type Standing =
  | scan
  | owned(owners: List<Text>, named_after: Text?)
  | doubtful(claimants: List<Text>)
  | stray

pub data File {
  entry: Entry,
  name: Name,
  home: Text,
  home_in_bin: Text,  // the bin's folder of the same path
  references: List<Reference> = [],
  standing: Standing = :stray,
}

pub type Archive {
  pub readonly top: Text,
  pub readonly files: Map<Text, File>,
  pub readonly tree: Tree,
}
  claim every path, file in @files { file.entry.path == path }
  claim every _, file in @files {
    if file.entry.document is some(text) { text.has_paths_at(file.references) }
  }

// A home folder and a title.
pub type Key = (Text, Text)

pub fn Archive.new(top: Str, take entries: List<Entry>) -> Archive {
  claim mentions_are_claims(result.files)
  claim namesakes_are_owned(result.files)
  claim discarded_namesakes_are_owned(result.files)
  claim used_files_are_claimed(result.files)

  var files = Map<Text, File>(), tree = Tree { folders: Set.of<Text>([top]) }
  for entry in take entries {
    if entry.kind is :folder { _ = tree.folders.add(entry.path) }
    if entry.kind is :special | :ignored { _ = tree.unseen.add(entry.path) }
    if entry.kind is :folder | :ignored { continue }

    path = copy entry.path
    home = names.home_of(top, paths.folder_of(path))
    home_in_bin = "{top}/{survey.bin}{home[top.size..]}"
    files[path] = File { entry, name: Name(paths.name_of(path)), home, home_in_bin }
  }

  known = Set.of(files.keys())
  for _, edit file in files {
    document = file.entry.document else continue
    file.references = document.references(file.place(), tree, target => known.has(target))
  }

  scans = mark_scans(edit files)
  mark_companions(edit files, scans)
  Archive { top, files, tree }
}

// A doubtful file stays, so a copy that names it names the original. That gives the copy's frame a
// claim on whatever the original uses, which the next copy would then leave out as shared. This
// drops such claims of the frames in `folder`, apart from `scans`.
pub fn Archive.drop_claims_through_doubts(edit self, folder: Str, scans: Set<Text>) {
  doubtful = Set.of(@files.keys().filter(path => {
    file = @file(path)
    file.standing is :doubtful(_) and file.home != folder
  }))

  copies = @files.keys().filter(path => {
    file = @file(path)
    file.home == folder
      and not file.standing.claimants().any(scan => scans.has(scan))
      and file.references.any(reference => doubtful.has(reference.target))
  })

  if copies.is_empty() { return }

  var files = copy @files
  for path in copies {
    files[path].references.retain(reference => not doubtful.has(reference.target))
  }

  scans_by_key =
    files.keys().filter(path => files[path].standing is :scan).group_by(path => files[path].key())
  set_standings(edit @files, standings_of(files, scans_by_key))
}

pub fn Archive.file(self, path: Str) -> read File {
  @files.get(path) else panic("the path didn't come from this archive")
}

pub fn Archive.bin(self) -> Text { "{@top}/{survey.bin}" }

pub fn Archive.is_discarded(self, path: Str) -> Bool { path.starts_with("{@bin()}/") }

// Returns the discarded frame that a file is, or is named after.
pub fn Archive.discarded_frame(self, file: File) -> Text? {
  frame = match file.standing {
    :scan => file.entry.path
    :owned(_, named_after) => try named_after
    :doubtful(_) | :stray => return none
  }

  if @is_discarded(frame) { frame } else { none }
}

// Returns a path as the archive's owner would write it, and safe to show in a terminal.
pub fn Archive.shown(self, path: Str) -> Text {
  printf.replace_control_chars(paths.below(@top, path) else path)
}

pub fn place_of(top: Str, path: Str) -> Place {
  folder = paths.folder_of(path)
  Place { folder, home: names.home_of(top, folder) }
}

// Returns the scans, by home and title.
fn mark_scans(edit files: Map<Text, File>) -> Map<Key, List<Text>> {
  proved require every _, file in files { file.standing is :stray }
  claim every path, file in files {
    (old files).get(path) is some(was) and identical(file, File { ..was, standing: file.standing })
  }

  claim lists_scans(result, files)

  var pictures = Set<Key>(), masters = Set<Key>()
  for _, file in files {
    if not file.may_be_scan() { continue }
    _ = pictures.add(file.key())
    if file.name.format is :master { _ = masters.add(file.key()) }
  }

  var scans = Map<Key, List<Text>>()
  for path, edit file in files {
    is_export = file.name.format is :export and masters.has(file.key())
    is_variant = file.short_key() is some(key) and pictures.has(key)
    if file.may_be_scan() and not is_export and not is_variant {
      file.standing = :scan
      scans.get_or_insert(file.key(), []).push(path)
    }
  }

  scans
}

pub fn File.place(self) -> Place { Place { folder: paths.folder_of(@entry.path), home: @home } }

pub fn File.key(self) -> Key { (@home, @name.title) }

pub fn File.short_key(self) -> Key? { (@home, try @name.short_title) }

fn File.may_be_scan(self) -> Bool {
  is_picture = @entry.kind is :file and @name.format is not :other
  is_picture and not @name.has_label and @home == paths.folder_of(@entry.path)
}

fn File.is_companion(self) -> Bool { @entry.kind is :file and @standing is not :scan }

pub fn Standing.claimants(self) -> [Text] {
  // The claims about sharing are stated with this, so it mustn't leave anyone out.
  claim if self is :owned(scans, _) | :doubtful(scans) { result == scans }

  match self {
    :owned(scans, _) | :doubtful(scans) => scans
    :scan | :stray => []
  }
}

// Each scan that a companion's text names has a claim on it.
spec fn mentions_are_claims(files: Map<Text, File>) -> Bool {
  every _, file in files {
    every reference in file.references {
      if file.is_companion() and is_scan(files, reference.target) {
        file.standing.claimants().has(reference.target)
      }
    }
  }
}

// A companion that has the home and the title of just one scan belongs to that scan.
spec fn namesakes_are_owned(files: Map<Text, File>) -> Bool {
  every _, file in files {
    every scan: Text {
      if file.is_companion() and is_only_scan(files, scan, file.key()) {
        is_named_after(file.standing, scan)
      }
    }
  }
}

// So does one that has no scan of its title beside it, and just one in the bin's folder of the
// same path.
spec fn discarded_namesakes_are_owned(files: Map<Text, File>) -> Bool {
  every _, file in files {
    every scan: Text {
      if file.is_companion()
          and fits_no_scan_beside(files, file)
          and is_only_scan(files, scan, (file.home_in_bin, file.name.title)) {
        is_named_after(file.standing, scan)
      }
    }
  }
}

spec fn fits_no_scan_beside(files: Map<Text, File>, file: File) -> Bool {
  every _, other in files {
    if other.standing is :scan {
      other.key() != file.key() and file.short_key() != other.key()
    }
  }
}

// Whoever claims a companion claims the companions that it names, unless it's a catalog.
spec fn used_files_are_claimed(files: Map<Text, File>) -> Bool {
  every _, file in files {
    every reference in file.references {
      if passes_claims_on(files, file, file.standing)
          and files.get(reference.target) is some(target)
          and target.is_companion() {
        every scan in file.standing.claimants() { target.standing.claimants().has(scan) }
      }
    }
  }
}

// A catalog names ten or more scans, and is named after none of them.
spec fn passes_claims_on(files: Map<Text, File>, file: File, standing: Standing) -> Bool {
  file.is_companion()
    and not (standing is :owned(_, none) and names_ten_scans(files, file.references))
}

spec fn is_companion(files: Map<Text, File>, path: Text) -> Bool {
  files.get(path) is some(file) and file.is_companion()
}

spec fn is_scan(files: Map<Text, File>, path: Text) -> Bool {
  files.get(path) is some(file) and file.standing is :scan
}

spec fn is_only_scan(files: Map<Text, File>, scan: Text, key: Key) -> Bool {
  files.has(scan) and every path, file in files {
    (file.standing is :scan and file.key() == key) == (path == scan)
  }
}

spec fn is_named_after(standing: Standing, scan: Text) -> Bool {
  standing is :owned(owners, named_after) and owners.has(scan) and named_after == scan
}

spec fn names_ten_scans(files: Map<Text, File>, found: [Reference]) -> Bool {
  any scans: List<Text> { scans.size >= 10 and names_scans(files, found, scans) }
}

spec fn names_scans(files: Map<Text, File>, found: [Reference], scans: [Text]) -> Bool {
  scans.all_distinct(scan => scan) and every scan in scans {
    is_scan(files, scan) and any reference in found { reference.names(scan) }
  }
}

// `scans` has each scan once, under its own key, and nothing else.
spec fn lists_scans(scans: Map<Key, List<Text>>, files: Map<Text, File>) -> Bool {
  (every path, file in files {
    if file.standing is :scan { scans.get(file.key()) is some(found) and found.has(path) }
  })
    and every key, found in scans {
      not found.is_empty() and found.all_distinct(path => path) and every path in found {
        files.get(path) is some(file) and file.standing is :scan and file.key() == key
      }
    }
}
