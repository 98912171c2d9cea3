import system { FakeDisk }

const before: List<(Text, Text)> = [("a.tif", "scan"), ("a.xmp", "old"), ("roll.txt", "was")]

const after: List<(Text, Text)> = [
  ("new/box/a.tif", "scan"),
  ("new/box/a.xmp", "new"),
  ("roll.txt", "is"),
]

fn starting_disk() -> FakeDisk {
  var disk = FakeDisk.new()
  for (path, text) in before { disk.files[path] = copy text.bytes }
  disk
}

with Fs, Disk, FileInfo, FileControl = starting_disk()

fn files_on_disk() -> List<(Text, Text)> {
  Fs.files.map((path, bytes) => (copy path, bytes.utf8_lossy())).sorted()
}

fn step(from: Str, to: Str, contents: Str?) -> Step {
  Step {
    from: "/here/{from}",
    to: "/here/{to}",
    seen: Stamp.of(Root.open(".").folder.stat(from) else panic("no such file")),
    contents: contents.map(text => copy text.bytes),
  }
}

fn filing() -> Change {
  steps: List<Step> = [
    step("a.tif", "new/box/a.tif", none),
    step("a.xmp", "new/box/a.xmp", "new"),
    step("roll.txt", "roll.txt", "is"),
  ]

  Change { steps, keeps_originals: false }
}

fn carry_out_here(change: Change) {
  root = Root.open(".")
  carry_out(root, root, change)
}

fn recover_here() -> Recovery { recover(Root.open(".").folder) }

// A folder that's missing can't be mounted, and the fake doesn't say so.
fn mount_second_disk() {
  io.make_folders("new")
  Fs.mount("new")
}

test "files move, on one disk or between two" {
  has_two_disks = each(false, true)
  if has_two_disks { mount_second_disk() }
  scan = io.stat("a.tif") else panic("no such file")
  carry_out_here(filing())
  expect has_two_disks == (io.stat("new/box/a.tif")?.is_same_file(scan) == false)
  expect files_on_disk() == after
}

test "a power cut at any point leaves all or nothing" {
  Fs.supports_new_renames = each(true, false)
  if each(false, true) { mount_second_disk() }
  change = filing()
  cut = each(0..=160)
  Disk.power_loss_after = cut
  is_reported_done = {
    carry_out_here(change)
    true
  } catch _ {
    false
  }

  if cut == 160 { expect files_on_disk() == after }  // So no point was left out.
  Disk.restart(each(0..3))
  _ = recover_here()
  expect files_on_disk() == after or (not is_reported_done and files_on_disk() == before)
}

test "a name that's taken at the last moment puts everything back" {
  change = filing()
  Fs.files["new/box/a.xmp"] = copy "theirs".bytes
  expect carry_out_here(change) fails io.Error { reason: :exists, .. }
  expect files_on_disk() == (before + [("new/box/a.xmp", "theirs")]).sorted()
}

test "a file that has changed since the survey stops the change" {
  change = filing()
  io.save("roll.txt", "was, and more")
  expect carry_out_here(change) fails Refusal { .. }
  expect io.read_text("roll.txt") == "was, and more" and io.exists("a.tif")
}

// Leaves the change as a kill would, just before it's done.
fn interrupt(change: Change) {
  root = Root.open(".")
  var journal = Journal(root, change, false)
  journal.gather(root, root, change)
  journal.place(root.folder)
  root.folder.rename_new(done_file, placing_file)
}

test "an edit that's made after a crash is kept" {
  interrupt(filing())
  io.save("roll.txt", "is, and more")
  expect recover_here() == :put_back
  expect files_on_disk() == before + [("roll.txt.edited", "is, and more")]
}

test "a new file under an old name isn't overwritten, and recovery waits for it to go" {
  interrupt(filing())
  io.save("a.tif", "the next scan")
  expect recover_here() fails Unsettled { .. }
  io.rename_new("a.tif", "z.tif")
  expect recover_here() == :put_back
  expect files_on_disk() == before + [("z.tif", "the next scan")]
}

test "a change is put back even on a full disk" {
  interrupt(filing())
  Fs.free_bytes = 0
  expect recover_here() == :put_back
  expect files_on_disk() == before and not io.exists("new")
}

test "a folder that was emptied and then removed is made again" {
  carry_out_here(filing())
  interrupt(Change { steps: [step("new/box/a.tif", "a.tif", none)], keeps_originals: false })
  io.remove_tree("new")
  expect recover_here() == :put_back
  expect io.read_text("new/box/a.tif") == "scan" and not io.exists("a.tif")
}
