// Works out which frames a command's operands stand for.
import system
import ./families { Archive }
import ./paths
import ./refusal { Refusal }

// Returns the scans in the order that they were named. Any other file that isn't passed over is
// returned too, for the plan to refuse.
pub fn scans(archive: Archive, operands: [Text]) -> Set<Text> {
  scans_by_folder = archive.files.keys()
    .filter(path => archive.file(path).standing is :scan)
    .group_by(path => Text(paths.folder_of(path)))

  var named = Set<Text>()
  for path in operands {
    if not archive.tree.folders.has(path) {
      _ = named.add(path)
    } else if scans_by_folder.get(path) is some(found) {
      named.extend(found.sorted_by(scan => system.raw_name_bytes(scan)))
    } else {
      fail Refusal("{if path == archive.top { "." } else { archive.shown(path) }} has no scans")
    }
  }

  Set.of(named.keys().filter(path => not is_claimed(archive, path, named)))
}

fn is_claimed(archive: Archive, path: Str, named: Set<Text>) -> Bool {
  archive.files.get(path) is some(file) and file.standing.claimants().any(scan => named.has(scan))
}
