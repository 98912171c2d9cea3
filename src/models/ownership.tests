// A plain model of which drawn files are scans, and whose each other file is.
import ../drawn/archives { Shelf, listed_links }
import ../drawn/shelves { meaning }
import ../families { Archive }
import ../paths

// Works out from README.md who has a claim on each file, and which files are doubtful.
pub fn expect_true_standings(shelf: Shelf, archive: Archive) {
  files = archive.files.keys()
  scans = files.filter(path => is_scan(files, path))
  companions = files.filter(path => not scans.has(path))
  var claims = Set<(Text, Text)>(), certain = Set<Text>(), doubtful = Set<Text>()
  var catalogs = Set<Text>(), mentions = List<(Text, Text)>(), namesakes = Map<Text, Text>()
  for path in companions {
    targets = targets_of(shelf, path)
    for target in targets { mentions.push((path, target)) }
    mentioned = scans.filter(scan => targets.has(scan))
    var fitting = scans_fitting(scans, path)
    if fitting.is_empty() and scans_fitting(scans, in_bin(path)) is [scan] { fitting = [scan] }
    if fitting.any(scan => mentioned.has(scan)) { fitting.retain(scan => mentioned.has(scan)) }
    if fitting is [scan] { namesakes[path] = scan }
    for scan in fitting + mentioned { _ = claims.add((scan, path)) }
    if fitting.size > 1 and not mentioned.has(fitting[0]) {
      _ = doubtful.add(path)
    } else if not (fitting + mentioned).is_empty() {
      _ = certain.add(path)
      if fitting.is_empty() and mentioned.size >= 10 { _ = catalogs.add(path) }
    }
  }

  links = mentions.filter(((path, target)) => companions.has(target) and not catalogs.has(path))
  var count = -1
  while claims.size + certain.size > count {
    count = claims.size + certain.size
    for (path, target) in links {
      for scan in scans {
        if claims.has((scan, path)) { _ = claims.add((scan, target)) }
      }

      if certain.has(path) and not doubtful.has(target) { _ = certain.add(target) }
    }
  }

  for path, file in archive.files {
    claimants = scans.filter(scan => claims.has((scan, path))).sorted()
    match file.standing {
      :scan => expect scans.has(path)
      :owned(owners, named_after) =>
        expect certain.has(path) and owners == claimants and named_after == namesakes.get(path)
      :doubtful(found) => expect not certain.has(path) and found == claimants and found.size > 1
      :stray => expect companions.has(path) and claimants.is_empty()
    }
  }
}

pub fn is_scan(files: [Text], path: Str) -> Bool {
  (stem, extension) = path.cut_last('.')
  has_master = files.has("{stem}.tif") or files.has("{stem}.dng")
  extension is some("tif" | "dng")
    or (extension == "jpg" and not has_master and not path.contains("/prints/"))
}

fn scans_fitting(scans: [Text], path: Str) -> List<Text> {
  same_title = scans.filter(scan => home_and_title(scan) == home_and_title(path))
  spelled = same_title.filter(scan => path.starts_with("{scan}."))
  if spelled.is_empty() { same_title } else { spelled }
}

fn targets_of(shelf: Shelf, path: Str) -> List<Text> {
  if listed_links.has(path) { return [] }
  meaning(shelf, path)[1..].map(line => Text(line.cut_text(": ").1 else ""))
}

// This only knows the drawn names.
pub fn home_and_title(path: Str) -> (Text, Text) {
  stem = paths.name_of(path).cut('.').0
  home = paths.folder_of(path).trim_suffix("/prints").trim_suffix("/edits")
  (home, stem.trim_suffix("_notes").trim_suffix("_8x10"))
}

pub fn in_bin(path: Str) -> Text { "/p/.discarded{path.trim_prefix("/p")}" }
