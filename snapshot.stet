// A ledger as a record has it, which is built up from one set of changes after another.

import ./ledger { Entry }

pub data Snapshot {
  entries: Map<u64, Entry> = Map(),
  // The letters whose reprint orders haven't been taken, oldest first.
  reprints: List<u64> = [],
}

pub data Changes {
  // Each entry that has changed, as it is now.
  entries: List<Entry>,
  // The orders that are waiting are this many of those that were, and then the new ones.
  kept_reprints: Size,
  new_reprints: List<u64>,
}

pub fn Snapshot.apply(edit self, changes: Changes) {
  claim every to: Snapshot {
    if changes.lead(old self, to) { identical(self, to) }
  }

  proof maps_go_by_entries()
  spec ids = changes.entries.map(entry => entry.letter.id)
  for at, entry in changes.entries {
    invariant every done in changes.entries[..at] {
      @entries.get(done.letter.id) is some(now)
        and now.letter.id == done.letter.id
        and changes.entries.has(now)
    }

    invariant every id: u64 {
      ids[..at].has(id) or @entries.get(id) == (old @entries).get(id)
    }

    invariant if ids.all(id => (old @entries).has(id)) { @entries.keys() == (old @entries).keys() }
    invariant if (old @entries).is_empty() and has_no_repeats(ids) { @entries.keys() == ids[..at] }

    @entries[entry.letter.id] = entry
  }

  @reprints.truncate(changes.kept_reprints)
  @reprints.extend(changes.new_reprints)
}

// Whether these are all the changes between two snapshots of one ledger, or from an empty one.
pub spec fn Changes.lead(self, from: Snapshot, to: Snapshot) -> Bool {
  ids = @entries.map(entry => entry.letter.id)
  (every entry in @entries { to.entries.get(entry.letter.id) == entry })
    and (every id: u64 { ids.has(id) or to.entries.get(id) == from.entries.get(id) })
    and to.entries.keys() == (if from.entries.is_empty() { ids } else { from.entries.keys() })
    and @kept_reprints <= from.reprints.size
    and to.reprints == from.reprints[..@kept_reprints] + @new_reprints
}

spec fn has_no_repeats(ids: [u64]) -> Bool {
  every at, id in ids {
    every other in 0..at { ids[other] != id }
  }
}
