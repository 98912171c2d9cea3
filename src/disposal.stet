// Keeps or deletes the new files of a change that's put back. One may be the only version of a file
// that's left, since a folder that holds only hidden originals looks empty, and may be tidied away.
part of journal

// The stage that's being undone. Undoing the placing is always followed by undoing the gathering.
type Stage = placing | gathering

type Verdict =
  | leave  // There's no new file, or it waits for the gathering to be undone.
  | delete
  | keep_as_edited
  | keep_as_original_is_gone(from: Text)
  | keep_as_original_may_differ

fn Journal.verdict(self, folder: io.Folder, index: Int, item: Item, stage: Stage) -> Verdict {
  if not item.kind.has_new_file() { return :leave }

  hidden = @arriving(index, item)

  // This is asked first, or an editor could save and close the file between the two lookups.
  is_open = stage is :placing and folder.is_open_for_writing(hidden) == true
  stat = survey.stat_at(folder, hidden) else return :leave
  is_edited = item.written is some(written) and (is_open or Stamp.of(stat) != written)
  match (stage, item.kind) {
    (:placing, _) if is_edited => :keep_as_edited

    // Every original was lifted before this stage, so a file under its old name is another one.
    (:placing, :replaced(from)) if not folder.exists(@lifted(index, from)) =>
      :keep_as_original_is_gone(from)

    // Nothing in an earlier release's journal shows that a copy can be spared.
    (:placing, :copied_untraced) => :keep_as_original_may_differ
    (:placing, _) => :leave

    (:gathering, :replaced(from))
      if not folder.exists(from) and not folder.exists(@lifted(index, from)) =>
        :keep_as_original_is_gone(from)

    // A copy that was cut short is no version of its original.
    (:gathering, :copied(original))
      if stat.size == original.copy_size and not original.is_in_place(folder) =>
        :keep_as_original_may_differ
    (:gathering, _) => :delete
  }
}

fn Journal.dispose_of_new_file(self, folder: io.Folder, index: Int, item: Item, stage: Stage) {
  (hidden, to) = (@arriving(index, item), item.to)
  match @verdict(folder, index, item, stage) {
    :leave => {}
    :delete => folder.remove(hidden)
    :keep_as_edited => {
      kept = keep(folder, hidden, to, ".edited")
      Log.line("negatives: {to} was edited meanwhile, so that version is kept as {kept}")
    }
    :keep_as_original_is_gone(from) => {
      kept = keep(folder, hidden, to, ".kept")
      Log.line("negatives: the original of {from} has gone, so its copy is kept as {kept}")
    }
    :keep_as_original_may_differ => {
      kept = keep(folder, hidden, to, ".kept")
      Log.line(
        "negatives: the original of {to} may have gone or changed, so the copy is kept as {kept}"
      )
    }
  }
}

// Saves a new file from being removed, and returns its name, which is `path` with an ending.
fn keep(folder: io.Folder, hidden: Str, path: Str, ending: Str) -> Text {
  var kept = "{path}{ending}"
  while folder.exists(kept) { kept.add(ending) }
  folder.rename_new(hidden, kept)
  kept
}
