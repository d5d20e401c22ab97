// What the parts of a job's record hold. Where the paper is isn't among it, since nobody could rely
// on that after a restart.

import bytes { Bytes }
import ./frames { BadRecord }
import ./ledger { Ledger }
import ./machine { Layout, Paper }
import ./snapshot { Changes, Snapshot }

// Its changes have every letter on the list.
pub data FirstPart is Bytes { job: u64, layout: Layout, paper: Paper, progress: Part }

pub data Part is Bytes { changes: Changes, is_closed: Bool }

// A job as it was at its record's last whole part.
pub data Saved { job: u64, layout: Layout, paper: Paper, snapshot: Snapshot, is_closed: Bool }

// Reads the bodies of a record's whole frames.
pub fn read(bodies: [[u8]]) -> Saved fails BadRecord {
  claim (fails :never_begun) == bodies.is_empty()

  body = bodies.first() else fail :never_begun
  var saved = Saved.from_first_part(body)
  for later in bodies[1..] { saved = saved.with_part(later) }
  saved
}

pub fn Saved.from_first_part(body: [u8]) -> Saved fails BadRecord {
  FirstPart { job, layout, paper, progress } = bytes.try_decode<FirstPart>(body) else fail :damaged
  var snapshot = Snapshot {}
  snapshot.apply(progress.changes)
  Saved { job, layout, paper, snapshot, is_closed: progress.is_closed }
}

pub fn Saved.with_part(take self, body: [u8]) -> Saved fails BadRecord {
  part = bytes.try_decode<Part>(body) else fail :damaged
  @snapshot.apply(part.changes)
  @is_closed = part.is_closed
  self
}

// Returns the body of a job's next part.
pub fn next_body(edit ledger: Ledger, layout: Layout, paper: Paper, is_closed: Bool) -> List<u8> {
  spec snapshot = Snapshot { entries: old ledger.entries, reprints: old ledger.reprints }
  spec now = Saved { job: old ledger.job, layout, paper, snapshot, is_closed }

  claim ledger.job == old ledger.job and ledger.matches(snapshot)
  claim ledger.changed is not none and identical(ledger.saved, snapshot)

  // Each part takes a reader from the job as it was at the last one to the job as it is now.
  claim if old ledger.changed is none {
    identical(Saved.from_first_part(result), now)
  } else {
    every was_closed: Bool {
      identical(
        Saved { ..now, snapshot: old ledger.saved, is_closed: was_closed }.with_part(result),
        now,
      )
    }
  }

  is_first = ledger.changed is none
  part = Part { changes: ledger.take_changes(), is_closed }
  if is_first {
    bytes.encode(FirstPart { job: ledger.job, layout, paper, progress: part })
  } else {
    bytes.encode(part)
  }
}
