// Gives each file that goes its new path: a free one, or with `--new`, one that may hold its copy.
import ./contents { Contents }
import ./families { Archive }
import ./naming { Slot, Taken }
import ./relink
import ./reuse { Places, Search }
import ./travel { Action }

// Both maps are keyed by a member's old path.
pub data Layout {
  places: Places,
  new_paths: Map<Text, Text>,
  family_by_path: Map<Text, Text>,
  leaving: Set<Text> = Set(),  // the old paths that come free
  there: Set<Text> = Set(),    // the new paths that hold their copies already
}

// Gives each group the first suffix at which all its names are free.
pub fn at_free_names(destination: Archive, slots: [Slot], action: Action) -> Layout {
  proved require slots.all_distinct(slot => slot.from)
  claim if succeeds { result.fits(destination, slots) }
  claim if succeeds {
    result.there.is_empty() and result.places.shared_copies.is_empty()
  }

  claim if succeeds {
    every path in result.leaving { not action.keeps_originals() and result.new_paths.has(path) }
  }

  // No two members land on one path.
  claim if succeeds {
    every from, to in result.new_paths {
      every other, its in result.new_paths { from == other or to != its }
    }
  }

  leaving = if action.keeps_originals() {
    Set<Text>()
  } else {
    Set.of(slots.map(slot => copy slot.from))
  }

  family_by_path = families_in(slots)
  awaiting = awaiting_texts(destination, slots)
  suffixes = naming.free_suffixes(
    slots,
    Taken(destination, leaving),
    (slot, path) => awaiting.get(path) is some(texts) and texts.any(text => {
      not leaving.has(text) or family_by_path.get(text) != slot.family
    }),
  )

  new_paths = naming.new_paths(slots, suffixes, Map())
  Layout { places: Places { suffixes }, new_paths, family_by_path, leaving }
}

// Gives each group the first suffix at which each member is already there, or has a free name.
pub fn among_earlier_copies(
  archive: Archive,
  destination: Archive,
  slots: [Slot],
  action: Action,
  edit disk: any Contents,
) -> Layout {
  proved require slots.all_distinct(slot => slot.from)
  claim if succeeds {
    result.fits(destination, slots) and result.leaving.is_empty()
  }

  claim if succeeds {
    every from, path in result.places.shared_copies {
      action is :export(_) and reuse.may_have_another_name(archive, from) and result.there.has(path)
    }
  }

  awaiting = awaiting_texts(destination, slots)
  search = Search(archive, destination, slots, awaiting)
  places = if action is :export(_) {
    search.places_outside(edit disk)
  } else {
    Places { suffixes: search.suffixes(edit disk) }
  }

  prove reuse.are_apart(destination.top, slots, places.suffixes, places.shared_copies)
  new_paths = naming.new_paths(slots, places.suffixes, places.shared_copies)
  var there = reuse.occupied(destination, new_paths, disk)
  there.extend(places.shared_copies.values())
  Layout { places, new_paths, family_by_path: families_in(slots), there }
}

fn families_in(slots: [Slot]) -> Map<Text, Text> {
  Map.of(slots, slot => (copy slot.from, copy slot.family))
}

// Returns the texts that already name a path which a member could get, by that path.
fn awaiting_texts(destination: Archive, slots: [Slot]) -> Map<Text, List<Text>> {
  wanted = Set.of(slots.map(slot => slot.path("")))
  relink.awaiting_texts(destination, path => naming.is_wanted_with_any_suffix(wanted, path))
}

// Just the members have new paths, as `places` gives them. No title clashes with another group's,
// and no path with a file that stays, unless that's the member's copy.
pub spec fn Layout.fits(self, destination: Archive, slots: [Slot]) -> Bool {
  (every slot in slots {
    naming.is_placed(@new_paths, slot, @places.suffixes, @places.shared_copies)
  })
    and (every from, _ in @new_paths {
      any slot in slots { slot.from == from }
    })
    and reuse.are_apart(destination.top, slots, @places.suffixes, @places.shared_copies)
    and every _, to in @new_paths {
      not destination.files.has(to) or @leaving.has(to) or @there.has(to)
    }
}
