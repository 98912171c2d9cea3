// Works out which files are scans, and which scans each other file belongs to.
import ./names { Name }
import ./paths
import ./survey { Entry }

// Scans are given by their paths. `named_after` is the owner whose title the companion carries.
pub type Standing =
  | scan
  | owned(owners: List<Text>, named_after: Text?)
  | doubtful(claimants: List<Text>)
  | stray

pub data File { entry: Entry, name: Name, home: Text, standing: Standing = :stray }

// `files` is keyed by path.
pub data Archive { top: Text, files: Map<Text, File> }

// A home folder and a title.
type Key = (Text, Text)

pub fn Archive.new(top: Str, take entries: List<Entry>) -> Archive {
  var files = Map<Text, File>()
  for entry in take entries {
    if entry.kind is :folder { continue }
    path = copy entry.path
    home = names.home_of(top, paths.folder_of(path))
    files[path] = File { entry, name: Name(paths.name_of(path)), home }
  }

  scans = mark_scans(edit files)
  for _, edit file in files {
    if file.is_companion() { file.standing = judge(file.namesakes(scans)) }
  }

  Archive { top, files }
}

// Returns the scans, by home and title.
fn mark_scans(edit files: Map<Text, File>) -> Map<Key, List<Text>> {
  var pictures = Set<Key>(), masters = Set<Key>()
  for _, file in files {
    if not file.may_be_scan() { continue }
    _ = pictures.add(file.key())
    if file.name.format is :master { _ = masters.add(file.key()) }
  }

  var scans = Map<Key, List<Text>>()
  for path, edit file in files {
    is_export = file.name.format is :export and masters.has(file.key())
    is_variant = file.short_key() is some(key) and pictures.has(key)
    if file.may_be_scan() and not is_export and not is_variant {
      file.standing = :scan
      scans.get_or_insert(file.key(), []).push(path)
    }
  }

  scans
}

fn File.key(self) -> Key { (@home, @name.title) }

fn File.short_key(self) -> Key? { (@home, try @name.short_title) }

fn File.may_be_scan(self) -> Bool {
  is_picture = @entry.kind is :file and @name.format is not :other
  is_picture and not @name.has_label and @home == paths.folder_of(@entry.path)
}

fn File.is_companion(self) -> Bool { @entry.kind is :file and @standing is not :scan }

// Returns the scans that this file may be named after. If the name spells one out in full, as
// frame12.tif.xmp does, that rules out the others.
fn File.namesakes(self, scans: Map<Key, List<Text>>) -> List<Text> {
  same_title = scans.get(@key()) else scans.get(@short_key() else return []) else return []
  own_name = paths.name_of(@entry.path).lower_ascii()
  spelled = same_title.filter(scan => own_name.starts_with("{paths.name_of(scan).lower_ascii()}."))
  if spelled.is_empty() { same_title } else { spelled }
}

fn judge(namesakes: [Text]) -> Standing {
  match namesakes {
    [] => :stray
    [scan] => :owned([scan], scan)
    else => :doubtful(namesakes)
  }
}
