import sim
import system { FakeDisk }

const before: List<(Text, Text)> = [("a.tif", "scan"), ("a.xmp", "old"), ("roll.txt", "was")]

const after: List<(Text, Text)> = [
  ("new/box/a.tif", "scan"),
  ("new/box/a.xmp", "new"),
  ("roll.txt", "is"),
]

fn starting_disk() -> FakeDisk {
  var disk = FakeDisk.new()
  for (path, text) in before { disk.files[path] = copy text.bytes }
  disk
}

with Fs, Disk, FileInfo, FileControl = starting_disk()

fn files_on_disk() -> List<(Text, Text)> {
  Fs.files.map((path, bytes) => (copy path, bytes.utf8_lossy())).sorted()
}

fn step(from: Str, to: Str, contents: Str?) -> Step {
  Step {
    from: "/here/{from}",
    to: "/here/{to}",
    seen: Stamp.of(Root.open(".").folder.stat(from) else panic("no such file")),
    contents: contents.map(text => copy text.bytes),
  }
}

fn filing() -> Change {
  steps: List<Step> = [
    step("a.tif", "new/box/a.tif", none),
    step("a.xmp", "new/box/a.xmp", "new"),
    step("roll.txt", "roll.txt", "is"),
  ]

  Change { steps, keeps_originals: false }
}

fn carry_out_here(change: Change) {
  root = Root.open(".")
  carry_out(root, root, change)
}

fn recover_here() -> Recovery { recover(Root.open(".").folder) }

// A folder that's missing can't be mounted, and the fake doesn't say so.
fn mount_second_disk() {
  io.make_folders("new")
  Fs.mount("new")
}

test "files move, on one disk or between two" {
  has_two_disks = each(false, true)
  if has_two_disks { mount_second_disk() }
  scan = io.stat("a.tif") else panic("no such file")
  carry_out_here(filing())
  expect has_two_disks == (io.stat("new/box/a.tif")?.is_same_file(scan) == false)
  expect files_on_disk() == after
}

test "a power cut at any point leaves all or nothing" {
  Fs.supports_new_renames = each(true, false)
  if each(false, true) { mount_second_disk() }
  change = filing()
  cut = each(0..=160)
  Disk.power_loss_after = cut
  is_reported_done = {
    carry_out_here(change)
    true
  } catch _ {
    false
  }

  if cut == 160 { expect files_on_disk() == after }  // So no point was left out.
  Disk.restart(each(0..3))
  _ = recover_here()
  expect files_on_disk() == after or (not is_reported_done and files_on_disk() == before)
}

test "a name that's taken at the last moment puts everything back" {
  change = filing()
  Fs.files["new/box/a.xmp"] = copy "theirs".bytes
  expect carry_out_here(change) fails io.Error { reason: :exists, .. }
  expect files_on_disk() == (before + [("new/box/a.xmp", "theirs")]).sorted()
}

test "a file that has changed since the survey stops the change" {
  change = filing()
  io.save("roll.txt", "was, and more")
  expect carry_out_here(change) fails Refusal { .. }
  expect io.read_text("roll.txt") == "was, and more" and io.exists("a.tif")
}

// Leaves the change as a kill would, just before it's done.
fn interrupt(change: Change, crosses_disks: Bool = false) {
  root = Root.open(".")
  var journal = Journal(root, root, change, crosses_disks)
  journal.gather(root, root, change)
  journal.place(root.folder)
  root.folder.rename_new(done_file, placing_file)
}

test "an edit that's made after a crash is kept" {
  interrupt(filing())
  io.save("roll.txt", "is, and more")
  expect recover_here() == :put_back
  expect files_on_disk() == before + [("roll.txt.edited", "is, and more")]
}

test "an edit after a crash is kept beside an earlier one, even if recovery loses power" {
  io.save("roll.txt.edited", "earlier")
  interrupt(filing())
  io.save("roll.txt", "later")
  cut = each(0..=80)
  root = Root.open(".")
  Disk.power_loss_after = cut
  first_try = recover(root.folder) catch Unsettled(_) { :nothing_pending }
  if cut == 80 { expect first_try == :put_back }  // So no point was left out.

  Disk.restart(each(0..3))
  _ = recover_here()
  expect files_on_disk()
    == before + [("roll.txt.edited", "earlier"), ("roll.txt.edited.edited", "later")]
}

test "a file that an editor has open for writing isn't removed when a change is put back" {
  interrupt(filing())
  file = io.open_to_write("roll.txt")
  expect recover_here() == :put_back
  file.add(", and more")
  expect files_on_disk() == before + [("roll.txt.edited", "is, and more")]
}

test "a file that an editor has open for writing stops the change" {
  change = filing()
  _file = io.open_to_write("roll.txt")
  expect carry_out_here(change) fails Refusal { message: "another program is writing roll.txt" }
  expect files_on_disk() == before
}

test "a new file under an old name isn't overwritten, and recovery waits for it to go" {
  interrupt(filing())
  io.save("a.tif", "the next scan")
  expect recover_here() fails Unsettled { .. }
  io.rename_new("a.tif", "z.tif")
  expect recover_here() == :put_back
  expect files_on_disk() == before + [("z.tif", "the next scan")]
}

test "a change is put back even on a full disk" {
  interrupt(filing())
  Fs.free_bytes = 0
  expect recover_here() == :put_back
  expect files_on_disk() == before and not io.exists("new")
}

test "a folder that was emptied and then removed is made again" {
  carry_out_here(filing())
  interrupt(Change { steps: [step("new/box/a.tif", "a.tif", none)], keeps_originals: false })
  io.remove_tree("new")
  expect recover_here() == :put_back
  expect io.read_text("new/box/a.tif") == "scan" and not io.exists("a.tif")
}

test "a rewritten file is kept if its hidden original was removed with that folder" {
  carry_out_here(filing())
  steps = [step("new/box/a.tif", "a.tif", none), step("new/box/a.xmp", "a.xmp", "newer")]
  interrupt(Change { steps, keeps_originals: false })
  io.remove_tree("new")

  var expected: List<(Text, Text)> = [("a.xmp.kept", "newer"), ("new/box/a.tif", "scan")]
  if each(false, true) {
    io.make_folders("new/box")
    io.save("new/box/a.xmp", "the next frame's")
    expected.push(("new/box/a.xmp", "the next frame's"))
  }

  expect recover_here() == :put_back
  expect files_on_disk() == expected + [("roll.txt", "is")]
}

test "a file on another disk isn't taken for a hidden original that has gone" {
  mount_second_disk()
  io.save("new/b.tif", "another scan")

  // The first try at a move between two disks ends at its first rename across.
  expect interrupt(Change {
    steps: [step("new/b.tif", "b.tif", none)],
    keeps_originals: false,
  }) fails io.Error { reason: :cross_device, .. }

  for name in io.list_names("new") { io.remove("new/{name}") }
  io.save("b.tif", "from the backup")
  expect recover_here() == :put_back
  expect io.read_text("b.tif") == "from the backup"
}

// The fake can't unmount a disk, so it's moved aside. As on Linux, an empty folder is left.
fn without_disk(path: Str, scene: fn()) {
  root = Root.open(".")
  root.folder.rename_new(path, "unplugged")
  root.folder.make_folders(path)
  scene()
  expect root.folder.remove_folder_if_empty(path)
  root.folder.rename_new("unplugged", path)
}

test "recovery waits for a disk that isn't mounted" {
  mount_second_disk()
  io.save("new/b.tif", "another scan")
  interrupt(Change { steps: [step("new/b.tif", "new/c.tif", none)], keeps_originals: false })
  without_disk("new", () => {
    expect recover_here() fails Unsettled { cause: "the disk at new isn't mounted" }
  })

  expect recover_here() == :put_back
  expect io.list_names("new") == ["b.tif"]
}

test "a file in the place of a disk that has gone for good ends the wait" {
  mount_second_disk()
  interrupt(filing(), crosses_disks: true)
  without_disk("new", () => {
    io.save("new/gone", "")
    expect recover_here() == :put_back
    io.remove("new/gone")
  })

  expect files_on_disk().filter(file => not file.0.starts_with("new/")) == before
}

// The first four hold a file at the start. With so few, a step often goes to the name that another
// is leaving, or to one that stays taken.
table Spot | path: Str {
  a        | "a"
  b        | "b"
  inner_a  | "in/a"
  inner_b  | "in/b"
  inner_c  | "in/c"
  new_a    | "new/box/a"
  new_b    | "new/b"
}

type Filled = Spot where Int(it) < 4
type Manner = move | duplicate | export
type Fault = power_cut | failed_change

data Drawn {
  manner: Manner,
  moves: [(Filled, Spot, Bool); 3],  // The last part says whether the text is rewritten.
  has_two_disks: Bool,
  is_mounted_late: Bool,  // The second disk isn't there yet for the first command after the fault.
  supports_new_renames: Bool,
}

// A copy outside goes to the folder "in", as if that were a stick.
fn Drawn.root(self) -> Root {
  Root.open(if @manner is :export { "in" } else { "." })
}

fn Drawn.change(self) -> Change {
  var steps = List<Step>()
  for (from, to, is_rewritten) in @moves {
    path: Text = if @manner is :export { "in/{to.path}" } else { to.path }
    next = step(from.path, path, if is_rewritten { "{from} rewritten" } else { none })
    if steps.all(other => other.from != next.from and other.to != next.to) { steps.push(next) }
  }

  Change { steps, keeps_originals: @manner is not :move }
}

fn Drawn.disk(self) -> FakeDisk {
  var disk = FakeDisk.new()
  for spot in Spot.all[..4] { disk.files[spot.path] = copy "{spot}".bytes }
  if @has_two_disks { disk.mount("in") }
  disk.supports_new_renames = @supports_new_renames
  disk
}

// Returns none if the change would overwrite a file.
fn files_after(files: [(Text, Text)], change: Change) -> List<(Text, Text)>? {
  was = Map.of(files, ((path, text)) => ("/here/{path}", copy text))
  var now = copy was
  now.retain((path, _) => change.keeps_originals or change.steps.all(step => step.from != path))
  for step in change.steps {
    if now.has(step.to) { return none }
    now[step.to] = step.contents?.utf8_lossy() else was.get(step.from) else panic("no such file")
  }

  now.map((path, text) => (Text(path.trim_prefix("/here/")), copy text)).sorted()
}

type Outcome = done | put_back | unsettled

fn outcome_of(drawn: Drawn, change: Change) -> Outcome {
  carry_out(Root.open("."), drawn.root(), change) catch e {
    return if e is Unsettled(_) { :unsettled } else { :put_back }
  }

  :done
}

// The power also goes during the first try at recovery.
fn recover_despite_power_cut(drawn: Drawn) {
  root = drawn.root()
  Disk.power_loss_after = Sim.below(40)
  _ = recover(root.folder) catch Unsettled(_) { :nothing_pending }
  Disk.restart(Sim.below(4))
  _ = recover(drawn.root().folder)
}

// Returns false if the change ended before the fault came.
fn expect_all_or_nothing(drawn: Drawn, fault: Fault, point: Int) -> Bool {
  with Fs, Disk, FileInfo, FileControl = drawn.disk() {
    (change, was, start) = (drawn.change(), files_on_disk(), Fs.changes_tried)
    whole = files_after(was, change)
    match fault {
      :power_cut => Disk.power_loss_after = point
      :failed_change => Fs.failing_changes = [point]
    }

    outcome = outcome_of(drawn, change)
    has_met_fault = Fs.changes_tried - start >= point
    if not has_met_fault { expect (outcome is :done) == (whole is not none) }
    if fault is :failed_change and outcome is :put_back { expect files_on_disk() == was }

    Fs.failing_changes = []
    Disk.restart(Sim.below(4))
    if drawn.has_two_disks and drawn.is_mounted_late {
      without_disk("in", () => {
        _ = recover_here() catch Unsettled(_) { :nothing_pending }
      })
    }

    recover_despite_power_cut(drawn)

    now = files_on_disk()
    match outcome {
      :done => expect now == whole
      :put_back => expect now == was
      :unsettled => expect now == was or now == whole
    }

    has_met_fault
  }
}

test "any change is all or nothing, wherever the power goes or the disk fails" (
  drawn: Drawn,
  fault: Fault,
) {
  var point = 0
  while expect_all_or_nothing(drawn, fault, point) { point += 1 }
  expect point > 10  // So the faults did come.
}

// Returns the spots whose file is whole under some name that fits, as it was or as it's rewritten.
fn spots_with_a_version(fits: fn(Str) -> Bool) -> List<Spot> {
  Spot.all.filter(spot => files_on_disk()
    .any(((path, text)) => { fits(path) and text.trim_suffix(" rewritten") == "{spot}" }))
}

// Returns false if the move ended before the power went.
fn expect_last_copies_kept(drawn: Drawn, point: Int) -> Bool {
  with Fs, Disk, FileInfo, FileControl = drawn.disk() {
    (change, start) = (drawn.change(), Fs.changes_tried)
    Disk.power_loss_after = point
    _ = outcome_of(drawn, change)
    has_met_fault = Fs.changes_tried - start >= point
    Disk.restart(Sim.below(4))

    for name in io.list_names("in") { io.remove_tree("in/{name}") }

    // Once a move is done, an original that's still hidden is only waiting to be removed.
    if io.exists(done_file) { return has_met_fault }

    left = spots_with_a_version(_ => true)
    recover_despite_power_cut(drawn)
    expect spots_with_a_version(path => not path.contains(".negatives-")) == left
    has_met_fault
  }
}

test "putting a move back never removes the last copy of a file" (drawn: Drawn) {
  var point = 0
  while expect_last_copies_kept(Drawn { ..drawn, manner: :move }, point) { point += 1 }
  expect point > 10  // So the faults did come.
}

fn copying() -> Change { Change { steps: filing().steps[..2], keeps_originals: true } }

test "recovery waits for the disk that a copy's original is on" {
  mount_second_disk()
  io.save("new/b.tif", "another scan")
  interrupt(Change { steps: [step("new/b.tif", "b.tif", none)], keeps_originals: true })
  without_disk("new", () => {
    expect recover_here() fails Unsettled { cause: "the disk at new isn't mounted" }
  })

  expect recover_here() == :put_back
  expect files_on_disk() == (before + [("new/b.tif", "another scan")]).sorted()
}

test "a copy that an earlier release began is kept, since its journal names no originals" {
  interrupt(copying())
  journal = load(io.Folder.open_to_edit("."), placing_file) else panic("there's no journal")
  items = journal.items.map(item => Item { ..item, kind: :copied_untraced })
  for name in [gathering_file, placing_file] {
    io.save("./{name}", json.encode(Journal { ..journal, items }.saved()))
  }

  expect recover_here() == :put_back
  expect files_on_disk()
    == (before + [("new/box/a.tif.kept", "scan"), ("new/box/a.xmp.kept", "new")]).sorted()
}

// The item goes to c, and its hidden files are named by their roles. `names` are the files that are
// left, each with the role that it had.
test "each kind of item is settled from a journal as the releases have written it" {
  renamed = `{"from":"b","to":"c","is_fresh":false}`
  replaced = `{"from":"b","to":"c","is_fresh":true}`
  edited = `{"from":"b","to":"c","is_fresh":true,"written":{"size":9,"modified":"0"}}`
  untraced = `{"to":"c","is_fresh":true}`
  copied = `{"to":"c","is_fresh":true,"original":`
    + `{"path":"b","seen":{"size":3,"modified":"0"},"changed":"0","copy_size":3}}`
  (item, stage, roles, names): (Str, Str, Str, Str) = each(
    (renamed, placing_file, "old", "b=old"),
    (replaced, placing_file, "old new", "b=old"),
    (replaced, gathering_file, "new", "c.kept=new"),
    (replaced, done_file, "old", ""),
    (edited, placing_file, "old new", "b=old c.edited=new"),
    (copied[..], gathering_file, "new", "c.kept=new"),
    (untraced, gathering_file, "new", ""),
    (untraced, placing_file, "new", "c.kept=new"),
  )

  for role in roles.words() { io.save("./.negatives-7-{role}-0", role) }
  for name in [gathering_file, stage] {
    io.save("./{name}", `{"id":7,"new_folders":[],"items":[` + item + "]}")
  }

  expect recover_here() == if stage == done_file { Recovery.finished } else { :put_back }
  left = files_on_disk().filter(file => not before.has(file))
  expect left.map(((path, text)) => "{path}={text}").join(" ") == names
}

// What becomes of an original before its copy is put back. A double has its size and its date.
type Fate = deleted | edited | replaced_by_double

fn Fate.befall(self, path: Str) {
  folder = io.Folder.open_to_edit(".")
  stat = folder.stat(path) else panic("no such file")
  folder.remove(path)
  if self is :deleted { return }

  file = folder.create_new(path, replacing: none)
  file.add("?".repeat(if self is :edited { 99 } else { stat.size }))
  if self is :replaced_by_double { file_details.set_metadata(file, modified: stat.modified) }
  file.sync()
  folder.sync(paths.folder_of(path))
}

// Returns false if the copy ended before the power went.
fn expect_only_last_copies_kept(drawn: Drawn, fate: Fate, point: Int) -> Bool {
  with Fs, Disk, FileInfo, FileControl = drawn.disk() {
    (change, was, start) = (drawn.change(), files_on_disk(), Fs.changes_tried)
    Disk.power_loss_after = point
    _ = outcome_of(drawn, change)
    has_met_fault = Fs.changes_tried - start >= point
    Disk.restart(Sim.below(4))

    spot = drawn.moves[0].0
    fate.befall(spot.path)
    left = spots_with_a_version(_ => true)
    recover_despite_power_cut(drawn)
    expect spots_with_a_version(path => not path.contains(".negatives-")) == left

    // Besides that file's copy, which is whole, it's all or nothing.
    (now, first) = (files_on_disk(), change.steps[0])
    is_kept = now.any(file => "/here/{file.0}".starts_with("{first.to}.kept"))
    others = now.filter(file => file.0 != spot.path and not file.0.ends_with(".kept"))
    expect others == was.filter(file => file.0 != spot.path)
      or (not is_kept and others == files_after(was, change)?.filter(file => file.0 != spot.path))
    for (path, text) in now.filter(file => file.0.ends_with(".kept")) {
      expect "/here/{path}".starts_with(first.to) and text.trim_suffix(" rewritten") == "{spot}"
    }

    has_met_fault
  }
}

test "putting a copy back keeps the last copy of a file, and nothing else" (
  drawn: Drawn,
  is_outside: Bool,
  fate: Fate,
) {
  copying = Drawn { ..drawn, manner: if is_outside { :export } else { :duplicate } }
  var point = 0
  while expect_only_last_copies_kept(copying, fate, point) { point += 1 }
  expect point > 10  // So the faults did come.
}
