// Runs drawn commands on drawn archives, in memory, and checks each against the models.
import ./drawn/archives {
  Folder, Shelf, Sketch, Title, in_two_folders, named_after, shelf_of, unseen_profiles,
}
import ./drawn/orders { Order, Picks, request_for, request_of }
import ./drawn/shelves { DrawnFolders, applied, archive_of, meaning }
import ./links { Folders }
import ./models/ownership { expect_true_standings, home_and_title, in_bin, is_scan }
import ./models/rules { checked_change }

with Folders = DrawnFolders {}

test "any commands keep the rules" (
  scans: [(Folder, Title); 4],
  sketches: [Sketch; 8],
  orders: [Order; 5],
) {
  var shelf = shelf_of(scans, sketches)
  for order in orders {
    request = request_for(order, archive_of(shelf)) else return
    shelf = applied(shelf, checked_change(shelf, request) else continue)
  }
}

// The scans lie in a folder or two, and a command takes whole folders.
test "a roll keeps the rules" (
  titles: [Title; 5],
  sketches: [Sketch; 8],
  folders: (Folder, Folder),
  orders: [Order; 3],
) {
  scans = in_two_folders(titles, folders)
  var shelf = shelf_of(scans, named_after(scans, sketches, count: 5))
  for order in orders {
    if order is :rename(_, _) { continue }
    archive = archive_of(shelf)
    picked = request_for(order, archive) else return
    rolls = picked.scans.map(scan => Text(paths.folder_of(scan)))
    request = Request {
      ..picked,
      scans: Set.of(archive.files.keys().filter(path => {
        archive.file(path).standing is :scan and rolls.has(paths.folder_of(path))
      })),
    }

    shelf = applied(shelf, checked_change(shelf, request) else continue)
  }
}

// The identities of a scan's companions, and of those among them that are named after it.
fn companions_of(shelf: Shelf, scan: Str) -> (Set<Text>, Set<Text>) {
  var all = Set<Text>(), named = Set<Text>()
  for path, file in archive_of(shelf).files {
    :owned(owners, named_after) = file.standing else continue
    if owners.has(scan) { _ = all.add(meaning(shelf, path)[0]) }
    if named_after == scan { _ = named.add(meaning(shelf, path)[0]) }
  }

  (all, named)
}

// Most of the files here are named after a scan, and other frames may be in the bin already.
test "a frame that's discarded and moved straight back has the same companions" (
  scans: [(Folder, Title); 4],
  sketches: [Sketch; 8],
  earlier: [u8; 2],
  later: Order,
) {
  var shelf = shelf_of(scans, named_after(scans[..3], sketches, count: 6))
  for choice in earlier[..each(0..=2)] {
    request = request_for(:discard(Picks { first: choice }), archive_of(shelf)) else return
    shelf = applied(shelf, checked_change(shelf, request) else continue)
  }

  if request_for(later, archive_of(shelf)) is some(request) { _ = checked_change(shelf, request) }

  scan = "{scans[0].0.path}/{scans[0].1.text}.tif"
  if not shelf.has(scan) { return }
  discard = checked_change(shelf, request_of(scan, :discard)) else return
  if discard.steps[0].to != in_bin(scan) { return }

  binned = applied(shelf, discard)
  request = request_of(in_bin(scan), :move(scans[0].0.path))
  back = checked_change(binned, request) else return
  if back.steps[0].to == scan {
    // One from another folder comes back beside the scan, where its name may fit for the first
    // time.
    (had, were_named) = companions_of(shelf, scan)
    (has, are_named) = companions_of(applied(binned, back), scan)
    expect has == had and are_named.has_all(were_named)
  } else {
    // Only another scan can hold its title, though a member with a name of its own may clash too.
    files = binned.keys()
    expect files.any(path => is_scan(files, path) and home_and_title(path) == home_and_title(scan))
      or back.steps.any(step => {
        step.from != step.to and home_and_title(step.from).1 != scans[0].1.text
      })
  }
}

// The list names each of its scans twice, and some of them are in the bin.
test "a list passes its claims on, but listing files in a catalog never changes whose they are" (
  scans: [(Folder, Title); 4],
  sketches: [Sketch; 8],
  list: (Folder, Title),
  picks: [u8; 6],
) {
  var shelf = shelf_of(scans, sketches)
  drawn = shelf.keys().filter(path => not unseen_profiles.has(path))
  count = each(2, 9, 10)
  frames =
    List.filled_by(count, n => "/p/{if n % 3 == 0 { ".discarded" } else { "roll" }}/f{n}.tif")
  for frame in frames { shelf[frame] = [] }
  unlisted = archive_of(shelf)

  path = "{list.0.path}/{list.1.text}.sums"
  listed = frames + frames + picks.map(pick => copy drawn[Int(pick) % drawn.size])
  shelf[path] = "#list\n{listed.join("\n")}".bytes
  archive = archive_of(shelf)
  expect_true_standings(shelf, archive)

  is_named =
    drawn.any(other => is_scan(drawn, other) and home_and_title(other) == home_and_title(path))
  if count == 10 and not is_named {
    for other, file in unlisted.files { expect archive.file(other).standing == file.standing }
  }
}
