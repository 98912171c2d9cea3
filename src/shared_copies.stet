// Finds the shared files that are already in a folder outside, whichever frame brought them there.
//
// Whether a text is right depends on the paths of the files that it names, and theirs may depend on
// its own. So each shared file tries its names in turn, and keeps one until that proves wrong.
part of reuse

// `shared_copies` has the shared files that are already there, with their copies' paths. They take
// no suffix. Any other file that's already there is at the path that its suffix gives it.
pub data Places { suffixes: Map<Group, Text>, shared_copies: Map<Text, Text> = Map() }

// A file that's a shared file's copy, if each file in `needs` gets the path that it has there.
data Candidate { at: Size, path: Text, needs: List<(Text, Text)> }

// A file that several frames own, and that's named after none, gets its name outside from whichever
// frame brings it. Unlike `travel.is_shared`, this doesn't depend on which frames go or remain.
pub fn may_have_another_name(archive: Archive, path: Str) -> Bool {
  archive.files.get(path) is some(file)
    and file.standing is :owned(owners, none)
    and owners.size > 1
}

// No member that takes a suffix gets a title that it holds against one of another group.
pub spec fn are_apart(
  top: Text,
  slots: [Slot],
  suffixes: Map<Group, Text>,
  shared_copies: Map<Text, Text>,
) -> Bool {
  every one in slots {
    every other in slots {
      shared_copies.has(one.from)
        or shared_copies.has(other.from)
        or naming.are_apart(top, suffixes, one, other)
    }
  }
}

// Like `suffixes`, for a copy outside the archive.
pub fn Search.places_outside(self, edit disk: any Contents) -> Places {
  proved require @taken_by_folders.top == @destination.top
  claim if succeeds {
    are_apart(@taken_by_folders.top, @slots, result.suffixes, result.shared_copies)
  }

  claim if succeeds {
    every from, _ in result.shared_copies { may_have_another_name(@archive, from) }
  }

  usual = @suffixes(edit disk)
  (options, unsuffixed) = (@shared_options(usual), @shared_options(Map()))
  places = @places_among(options, usual, edit disk)
  if options == unsuffixed or @is_all_there(places, disk) { return places }

  // An earlier run's texts may name another copy of a shared file, and only that gives their family
  // its usual suffix. It mustn't come again because a third copy has that suffix.
  earlier = @places_among(unsuffixed, usual, edit disk)
  if @is_all_there(earlier, disk) { earlier } else { places }
}

fn Search.is_all_there(self, places: Places, disk: any Contents) -> Bool {
  @slots.all(slot => {
    places.shared_copies.has(slot.from)
      or is_occupied(@destination, @path_with(slot.from, places.suffixes), disk)
  })
}

// `usual` has the suffixes for when every shared file goes with its family.
fn Search.places_among(
  self,
  options: Map<Text, List<Text>>,
  usual: Map<Group, Text>,
  edit disk: any Contents,
) -> Places {
  proved require @taken_by_folders.top == @destination.top and @keeps_apart(usual)
  claim if succeeds {
    are_apart(@taken_by_folders.top, @slots, result.suffixes, result.shared_copies)
  }

  claim if succeeds {
    every from, _ in result.shared_copies { options.has(from) }
  }

  var candidates = Map<Text, Candidate>(), to_try = options.keys()
  loop {
    invariant every from, _ in candidates { options.has(from) }

    for from in to_try {
      first = candidates.get(from).map(last => last.at + 1) else 0
      match @next_candidate(from, options, first, edit disk) {
        some(candidate) => candidates[from] = candidate
        none => _ = candidates.swap_remove(from)
      }
    }

    shared_copies =
      Map.of_pairs(candidates.map((from, candidate) => (copy from, copy candidate.path)))
    if shared_copies.all((from, path) => path == @path_with(from, usual)) {
      return Places { suffixes: usual }
    }

    // These are wrong whatever the frames' suffixes, and would mislead the search for those.
    to_try =
      files_to_retry(candidates, (target, path) => (shared_copies.get(target) else path) == path)
    if not to_try.is_empty() { continue }

    suffixes = Search(@archive, @destination, @slots, @awaiting, shared_copies).suffixes(edit disk)
    to_try = files_to_retry(
      candidates,
      (target, path) => shared_copies.has(target) or @path_with(target, suffixes) == path,
    )
    if to_try.is_empty() { return Places { suffixes, shared_copies } }
  }
}

fn Search.path_with(self, from: Str, suffixes: Map<Group, Text>) -> Text {
  slot = @slots_by_path.get(from) else return from
  slot.path(suffixes[slot.group])
}

// Returns the paths where each shared file may be, with the best first.
fn Search.shared_options(self, suffixes: Map<Group, Text>) -> Map<Text, List<Text>> {
  claim every from, _ in result { may_have_another_name(@archive, from) }

  // These are in lower case, since the disk may ignore it. It's then asked for the exact spelling.
  var titles_by_path = Map<Text, List<Text>>()
  for path, _ in @destination.files {
    name = paths.name_of(path)
    for at in 1..name.size {
      if not name.bytes[at..].starts_with(naming.shared_mark) { continue }
      plain = "{paths.folder_of(path)}/{name[at + naming.shared_mark.size..]}"
      titles_by_path.get_or_insert(plain.lower_ascii(), []).push(name[..at])
    }
  }

  Map.of(@slots.filter(slot => may_have_another_name(@archive, slot.from)), slot => {
    (folder, name) = (paths.folder_of(slot.head), paths.name_of(slot.from))
    plain = "{folder}/{name}"
    titles = titles_by_path.get(plain.lower_ascii()) else []
    others = titles.map(title => "{folder}/{title}{naming.shared_mark}{name}") + [plain]
    own: List<Text> = [slot.path(suffixes.get(slot.group) else ""), slot.path("")]
    (copy slot.from, Set.of(own + others.sorted_by(path => system.raw_name_bytes(path))).keys())
  })
}

// Returns the first of the file's options, from `first` on, that could be its copy.
fn Search.next_candidate(
  self,
  from: Str,
  options: Map<Text, List<Text>>,
  first: Size,
  edit disk: any Contents,
) -> Candidate? {
  require options.has(from)

  file = @archive.file(from)
  for at in first..options[from].size {
    path = options[from][at]
    if file.references.is_empty() {
      if disk.is_same(from, path) { return Candidate { at, path, needs: [] } }
    } else if @targets_in(path, file, options, disk) is some(targets) {
      needs = List.filled_by(targets.size, n => (copy file.references[n].target, copy targets[n]))
      return Candidate { at, path, needs }
    }
  }

  none
}

// Returns the files that have to give up their candidates. One that needs another such file waits,
// since that one's next may suit it, unless they all wait.
fn files_to_retry(candidates: Map<Text, Candidate>, is_met: fn(Str, Str) -> Bool) -> List<Text> {
  wrong = Set.of(candidates.keys().filter(from => {
    not candidates[from].needs.all(((target, path)) => is_met(target, path))
  }))

  ready = wrong.keys().filter(from => {
    candidates[from].needs.all(((target, _)) => target == from or not wrong.has(target))
  })

  if ready.is_empty() { copy wrong.keys().first_items(1) } else { ready }
}
