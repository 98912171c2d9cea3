// The journal as its file has it. Any release may have left one, so the fields stay as they are.
part of journal

data SavedJournal {
  id: u32,
  new_folders: List<Text>,
  items: List<SavedItem>,
  mounts: List<Text> = [],
}

SavedJournal is Json { is_saved = true }

data SavedItem {
  from: Text?,
  to: Text,
  is_fresh: Bool,
  written: Stamp? = none,
  original: Original? = none,
}

fn Journal.saved(self) -> SavedJournal {
  items = @items.map(item => SavedItem {
    from: item.kind.vacated(),
    to: item.to,
    is_fresh: item.kind.has_new_file(),
    written: item.written,
    original: if item.kind is :copied(original) { original } else { none },
  })

  SavedJournal { id: @id, new_folders: @new_folders, items, mounts: @mounts }
}

fn SavedJournal.journal(self) -> Journal {
  items = @items.map(item => Item { kind: item.kind(), to: item.to, written: item.written })
  Journal { id: @id, new_folders: @new_folders, items, mounts: @mounts }
}

fn SavedItem.kind(self) -> Kind {
  if @from is some(from) {
    return if @is_fresh { :replaced(from) } else { :renamed(from) }
  }

  if @original is some(original) { :copied(original) } else { :copied_untraced }
}
