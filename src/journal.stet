// Changes several files completely or not at all. A change has three stages, and a journal file at
// the top of the archive tells the next run which one was reached.
//
// 1. Gathering. New contents are written under hidden names, and the originals take hidden names.
// 2. Placing. The hidden files take their final names.
// 3. Done. The originals that new contents have replaced are removed.
//
// Until it's done, a change is undone backward. Every rename has a hidden name at one end, which
// nobody else uses, so whether that name exists shows whether the rename has happened.
//
// Its part disposal decides which new files are kept then, and saved_journal has the file's format.
part disposal, saved_journal

import file_details
import io
import json { Json }
import printf
import system { FileTime }
import tasks
import ./links
import ./paths
import ./refusal { Refusal }
import ./survey { Root, Stamp }

// Paths are absolute. `seen` is the file as it was surveyed, and `contents` replace its own. A
// copy that `is_there` already is only reported.
pub data Step {
  from: Text,
  to: Text,
  seen: Stamp,
  contents: List<u8>? = none,
  is_there: Bool = false,
}

pub data Change { steps: List<Step>, keeps_originals: Bool }

// A change could be neither finished nor put back yet. Its journal stays for the next run.
pub data Unsettled { cause: Text }

pub type Recovery = nothing_pending | put_back | finished

const draft_file = ".negatives-draft"
const gathering_file = ".negatives-gathering"
const placing_file = ".negatives-placing"
const done_file = ".negatives-done"

// Paths are relative to the journal's folder, so the disk may be mounted elsewhere next time.
// `mounts` are the folders on the way to any item where another disk begins.
data Journal { id: u32, new_folders: List<Text>, items: List<Item>, mounts: List<Text> }

// `written` describes the item's new file, once the placing has begun.
data Item { kind: Kind, to: Text, written: Stamp? = none }

type Kind =
  | renamed(from: Text)   // The original itself arrives.
  | replaced(from: Text)  // A new file takes the original's place, rewritten or on another disk.
  | copied(Original)      // A new file arrives, and the original stays.
  | copied_untraced       // An earlier release began this copy, and didn't note its original.

fn Kind.has_new_file(self) -> Bool { self is not :renamed(_) }

// Returns the path that the original leaves, if it does.
fn Kind.vacated(self) -> Str? {
  match self {
    :renamed(from) | :replaced(from) => from
    :copied(_) | :copied_untraced => none
  }
}

// The file that a copy is made from. Its path is absolute if it's outside the journal's folder.
// `changed` is its ctime, which tells it from another file with the same size and date.
data Original { path: Text, seen: Stamp, changed: FileTime, copy_size: Int }

fn Original.new(source: Root, root: Root, step: Step) -> Original {
  path = source.inside(step.from)
  found =
    file_details.metadata_in(source.folder, path) else fail source.folder.error(path, :missing)
  Original {
    path: paths.below(root.top, step.from) else step.from,
    seen: step.seen,
    changed: found.changed,
    copy_size: step.contents?.size else step.seen.size,
  }
}

// One that can't be looked up may be on a disk that has failed, so its copy is needed too.
fn Original.is_in_place(self, folder: io.Folder) -> Bool {
  lookup = if @path.starts_with("/") {
    links.metadata_at(@path)
  } else {
    file_details.metadata_in(folder, @path) catch _ { none }
  }

  lookup is some(found)
    and Stamp { size: found.size, modified: found.modified } == @seen
    and found.changed == @changed
}

fn Journal.hidden(self, beside: Str, role: Str, index: Int) -> Text {
  "{beside[..beside.size - paths.name_of(beside).size]}.negatives-{@id}-{role}-{index}"
}

fn Journal.lifted(self, index: Int, from: Str) -> Text { @hidden(from, "old", index) }

fn Journal.arriving(self, index: Int, item: Item) -> Text {
  if item.kind is :renamed(from) { return @lifted(index, from) }
  @hidden(item.to, "new", index)
}

// The files come from `source`, which is `root` itself unless they're copied. The caller holds the
// locks, and has called `recover`.
pub fn carry_out(source: Root, root: Root, change: Change) {
  rest = Change { ..change, steps: change.steps.filter(step => not step.is_there) }
  if rest.steps.is_empty() { return }

  // Only a rename can tell for sure that two folders are on different mounts.
  attempt(source, root, rest, crosses_disks: false) catch io.Error { reason: :cross_device, .. } {
    attempt(source, root, rest, crosses_disks: true)
  }
}

fn attempt(source: Root, root: Root, change: Change, crosses_disks: Bool) {
  var journal = Journal(source, root, change, crosses_disks)
  {
    journal.gather(source, root, change)
    journal.place(root.folder)
  } catch e {
    if recover(root.folder) is not :finished { fail e }
    return
  }

  tasks.uncanceled(forever, () => journal.finish(root.folder)) catch e {
    Log.line("negatives: the change is made, but the next command will have to tidy up: {e}")
  }
}

fn Journal.new(source: Root, root: Root, change: Change, crosses_disks: Bool) -> Journal {
  var folders = Set<Text>(), items = List<Item>()
  for step in change.steps {
    to = root.inside(step.to)
    folders.extend(paths.folders_above(to))
    if paths.below(root.top, step.from) is some(from) { folders.extend(paths.folders_above(from)) }
    must_copy = crosses_disks and paths.folder_of(step.from) != paths.folder_of(step.to)
    kind: Kind = if change.keeps_originals {
      :copied(Original(source, root, step))
    } else if must_copy or step.contents is not none {
      :replaced(root.inside(step.from))
    } else {
      :renamed(root.inside(step.from))
    }

    items.push(Item { kind, to })
  }

  new_folders = folders.keys().filter(path => not root.folder.exists(path))
  mounts = folders.keys().filter(path => is_mount(root.folder, path))
  Journal { id: u32(Random.below(1 << 32)), new_folders, items, mounts }
}

fn is_mount(folder: io.Folder, path: Str) -> Bool {
  stat = folder.stat(path) else return false
  folder.stat(paths.folder_of(path))?.device != stat.device
}

fn Journal.gather(edit self, source: Root, root: Root, change: Change) {
  for step in change.steps { ensure_unchanged(source, source.inside(step.from), step) }
  @save(root.folder, gathering_file)
  for folder in @new_folders { root.folder.make_folders(folder) }
  for index, step in change.steps {
    if not @items[index].kind.has_new_file() { continue }
    (original, hidden) = (source.inside(step.from), @arriving(index, @items[index]))
    @items[index].written = write_fresh(source, step, root.folder, hidden)
    ensure_unchanged(source, original, step) catch e {
      // What was read during an edit is no version of the file, so it mustn't be kept as one.
      if source.folder.exists(original) { root.folder.remove(hidden) }
      fail e
    }
  }

  for index, step in change.steps {
    from = @items[index].kind.vacated() else continue
    root.folder.rename_new(from, @lifted(index, from))

    // No editor can open it under this name, so no later edit can be lost with it.
    ensure_unchanged(root, @lifted(index, from), step)
  }
}

fn ensure_unchanged(root: Root, path: Str, step: Step) {
  if root.folder.is_open_for_writing(path) == true {
    fail Refusal("another program is writing {root.inside(step.from)}")
  }

  if root.folder.stat(path).map(stat => Stamp.of(stat)) != step.seen {
    fail Refusal("another program has just changed {root.inside(step.from)}")
  }
}

// The new file has the original's permissions and attributes, and a plain copy has its date too.
fn write_fresh(source: Root, step: Step, folder: io.Folder, path: Str) -> Stamp {
  original = source.inside(step.from)
  file = folder.create_new(path, replacing: original, replacing_in: source.folder)
  if step.contents is some(contents) {
    file.add(contents)
  } else {
    source.folder.open(original).read_with(chunk => {
      _ = tasks.yield_now()
      if tasks.is_canceled() { fail file.error(:canceled) }
      file.add(chunk)
    })

    // Some network disks don't let their users set dates.
    file_details.set_metadata(file, modified: step.seen.modified) catch io.Error {
      reason: :denied | :unsupported,
      ..,
    } {}
  }

  file.sync()
  file.close()
  folder.sync(paths.folder_of(path))
  Stamp.of(folder.stat(path) else fail folder.error(path, :missing))
}

fn Journal.place(self, folder: io.Folder) {
  @save(folder, placing_file)
  for index, item in @items { folder.rename_new(@arriving(index, item), item.to) }
  folder.rename_new(placing_file, done_file)
}

fn Journal.save(self, folder: io.Folder, name: Str) {
  file = folder.create_new(draft_file, replacing: none)
  file.add(json.encode(@saved()))
  file.sync()
  file.close()
  folder.rename_new(draft_file, name)
}

// Settles the change that was interrupted here, if any. It writes no data, so it works on a full
// disk, and it can be interrupted itself.
pub fn recover(folder: io.Folder) -> Recovery {
  tasks.uncanceled(forever, () => settle(folder)) catch io.Error(error) {
    fail Unsettled { cause: "{error}" }
  }
}

fn settle(folder: io.Folder) -> Recovery {
  if folder.exists(draft_file) { folder.remove(draft_file) }
  if load(folder, done_file) is some(journal) {
    journal.finish(folder)
    return :finished
  }

  if load(folder, placing_file) is some(journal) { journal.undo_placing(folder) }
  journal = load(folder, gathering_file) else return :nothing_pending
  journal.undo_gathering(folder)
  :put_back
}

// A run that was killed may not have synced its last change, so this syncs before relying on it.
fn load(folder: io.Folder, name: Str) -> Journal? {
  stored = folder.read(name) catch io.Error { reason: :missing, .. } { return none }
  folder.sync()
  saved = json.decode_saved<SavedJournal>(stored) catch _ { fail folder.error(name, :invalid) }
  for path in saved.mounts { ensure_mounted(folder, path) }
  saved.journal()
}

// Without its disk, the files there would seem to have gone. A folder that has files in it will do
// too, since the archive may have been copied to one disk.
fn ensure_mounted(folder: io.Folder, path: Str) {
  if is_mount(folder, path) { return }
  if not folder.exists(path) or folder.list_names(path).is_empty() {
    fail Unsettled { cause: "the disk at {printf.replace_control_chars(path)} isn't mounted" }
  }
}

fn Journal.finish(self, folder: io.Folder) {
  for index, item in @items {
    if item.kind is :replaced(from) { folder.remove(@lifted(index, from)) }
  }

  for name in [gathering_file, placing_file, done_file] { folder.remove(name) }
}

fn Journal.undo_placing(self, folder: io.Folder) {
  for index, item in @items {
    hidden = @arriving(index, item)
    drop_second_name(folder, hidden, item.to)
    if folder.exists(hidden) {
      folder.sync(paths.folder_of(hidden))
    } else if survey.stat_at(folder, item.to) is not none {
      hide_again(folder, item.to, hidden)
    } else if item.kind is :renamed(_) {
      Log.line("negatives: {item.to} is no longer there, so it isn't put back")
    }

    // This waits until the file is hidden, or an edit could be saved just after the verdict.
    @dispose_of_new_file(folder, index, item, :placing)
    sync_destination(folder, item.to)
  }

  folder.remove(placing_file)
}

// The folder that the family left may have been tidied away since the change was interrupted.
fn hide_again(folder: io.Folder, path: Str, hidden: Str) {
  parent = paths.folder_of(hidden)
  if folder.stat(parent) is none { folder.make_folders(parent) }

  // No rename can have brought a file to another disk, so that one is someone else's.
  folder.rename_new(path, hidden) catch io.Error { reason: :cross_device, .. } {}
}

fn Journal.undo_gathering(self, folder: io.Folder) {
  for index, item in @items {
    @dispose_of_new_file(folder, index, item, :gathering)
    sync_destination(folder, item.to)
    from = item.kind.vacated() else continue
    hidden = @lifted(index, from)
    drop_second_name(folder, hidden, from)
    if folder.exists(hidden) { folder.rename_new(hidden, from) }
    folder.sync(paths.folder_of(from))
  }

  for new_folder in reverse @new_folders {
    if survey.stat_at(folder, new_folder) is not none {
      _ = folder.remove_folder_if_empty(new_folder)
    }

    sync_destination(folder, new_folder)
  }

  folder.remove(gathering_file)
}

fn sync_destination(folder: io.Folder, path: Str) {
  parent = paths.folder_of(path)
  if survey.stat_at(folder, parent)?.kind is some(:folder) { folder.sync(parent) }
}

// On some disks, a rename that's interrupted leaves the file with both names.
fn drop_second_name(folder: io.Folder, hidden: Str, visible: Str) {
  first = folder.stat(hidden) else return
  second = survey.stat_at(folder, visible) else return
  if first.is_same_file(second) {
    folder.sync(paths.folder_of(visible))
    folder.remove(hidden)
  }
}
