// A ledger as a record has it, which is built up from one set of changes after another.

import ./ledger { Entry }

pub data Snapshot {
  entries: Map<u64, Entry> = Map(),
  // The letters whose reprint orders haven't been taken, oldest first.
  reprints: List<u64> = [],
}

pub data Changes {
  // Each entry that has changed, as it is now.
  entries: List<Entry>,
  // The orders that are waiting are this many of those that were, and then the new ones.
  kept_reprints: Size,
  new_reprints: List<u64>,
}

pub fn Snapshot.apply(edit self, changes: Changes) {
  for entry in changes.entries { @entries[entry.letter.id] = entry }
  @reprints.truncate(changes.kept_reprints)
  @reprints.extend(changes.new_reprints)
}
