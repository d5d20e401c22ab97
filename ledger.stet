// The mailing list, and what has become of each letter on it.

import ./rules { is_at, is_good_list, is_reordered }
import ./snapshot { Changes, Snapshot }

// One line of the mailing list. Each page is one sheet of paper.
pub data Letter { id: u64, pages: u16, has_leaflet: Bool }

// One printing of one letter. The first printing is number 1.
pub data Piece { job: u64, letter: u64, printing: Int }

pub type Stage =
  // Its current printing is expected at the reader.
  | awaited
  // Its current printing is in the gatherer or on the track.
  | on_line
  // A reprint has been ordered, and the caller hasn't yet taken the order.
  | to_reprint
  // The gate was told to mail it, and nobody has yet said whether it reached the tray.
  | sent
  | mailed
  | withdrawn

// A letter, the only printing of it that may still be mailed, and how far that has got.
pub data Entry { letter: Letter, printing: Int, stage: Stage }

// What's wrong with a mailing list. Each case holds the letter's id.
pub type BadList = listed_twice(u64) | no_pages(u64)

// Why a request about a letter was refused. Nothing has changed.
pub type Refusal =
  | unknown_letter
  // The piece is from another job, or isn't the letter's current printing.
  | wrong_printing
  | wrong_stage(Stage)

// The job set against its mailing list. Each letter is counted in one of the three.
pub data Reconciliation {
  mailed: Int,
  withdrawn: Int,
  // The letters that keep the job open, in the list's order.
  outstanding: List<Entry>,
}

pub type Ledger {
  pub readonly job: u64,
  pub readonly entries: Map<u64, Entry>,
  // The letters whose reprint orders haven't been taken. Some may since have been withdrawn.
  pub readonly reprints: List<u64> = [],
  // The letters whose entries have changed since `take_changes`. Until its first call they all
  // count as changed, so a job whose record isn't kept has nothing to note.
  pub readonly changed: Set<u64>? = none,
  // How many of `reprints` were already there at that call.
  saved_reprints: Size = 0,
  // The ledger as it was then, which only the proofs keep.
  pub readonly saved: ProofOnly<Snapshot> = proof_only(Snapshot {}),
}
  claim @saved_reprints <= @reprints.size
  // No change goes unnoted.
  claim differs_only_in(@entries, @changed, @saved)
  claim starts_as_saved(@reprints, @saved_reprints, @saved)
  claim every id, entry in @entries { entry.letter.id == id and entry.letter.pages >= 1 }
  claim every pub method except [take_changes] {
    identical(@saved, old @saved) and (@changed is none) == (old @changed is none)
  }
  // No reprint order is lost.
  claim every id, entry in @entries {
    if entry.stage is :to_reprint { @reprints.has(id) }
  }

// These two are opaque, since the proofs of a job's other calls are slower if they look inside.
spec fn differs_only_in(entries: Map<u64, Entry>, changed: Set<u64>?, saved: Snapshot) -> Bool {
  opaque

  ids = changed else return saved.entries.is_empty() and saved.reprints.is_empty()
  entries.keys() == saved.entries.keys()
    and every id: u64 { ids.has(id) or entries.get(id) == saved.entries.get(id) }
}

spec fn starts_as_saved(reprints: [u64], count: Size, saved: Snapshot) -> Bool {
  opaque

  count <= reprints.size
    and count <= saved.reprints.size
    and reprints[..count] == saved.reprints[..count]
}

pub fn Ledger.new(job: u64, letters: [Letter]) -> Ledger fails BadList {
  claim succeeds == is_good_list(letters)
  claim if succeeds { result.job == job and result.entries.size == letters.size }
  claim if succeeds { result.entries.keys() == letters.map(letter => letter.id) }
  claim if succeeds {
    every letter in letters {
      result.entries.get(letter.id) == Entry { letter, printing: 1, stage: :awaited }
    }
  }

  var entries = Map<u64, Entry>()
  for at, letter in letters {
    // So an id that's already there really was listed before.
    invariant every id, _ in entries {
      any other in 0..at { letters[other].id == id }
    }

    if letter.pages == 0 { fail :no_pages(letter.id) }
    if entries.has(letter.id) { fail :listed_twice(letter.id) }
    entries[letter.id] = Entry { letter, printing: 1, stage: :awaited }
  }

  Ledger { job, entries }
}

// Makes a ledger that carries on from a snapshot, unless no ledger could have been in that state.
pub fn Ledger.from_snapshot(job: u64, take snapshot: Snapshot) -> Ledger? {
  claim if result is some(ledger) {
    ledger.job == job
      and ledger.changed is not none
      and ledger.matches(snapshot)
      and identical(ledger.saved, snapshot)
  }

  claim (result is not none) == is_sound_snapshot(snapshot)

  spec saved = snapshot
  Snapshot { entries, reprints } = take snapshot
  ordered = Set.of(reprints)
  for id, entry in entries {
    if entry.letter.id != id or entry.letter.pages == 0 { return none }

    // There has to be a number for its next printing.
    if not 1 <= entry.printing < Int.max_value() { return none }
    if entry.stage is :to_reprint and not ordered.has(id) { return none }
  }

  saved_reprints = reprints.size
  Ledger { job, entries, reprints, changed: Set(), saved_reprints, saved: proof_only(saved) }
}

// Whether a ledger could be in this state, with a number left for each letter's next printing.
pub spec fn is_sound_snapshot(snapshot: Snapshot) -> Bool {
  every id, entry in snapshot.entries {
    entry.letter.id == id
      and entry.letter.pages >= 1
      and 1 <= entry.printing < Int.max_value()
      and (if entry.stage is :to_reprint { snapshot.reprints.has(id) })
  }
}

// Whether a snapshot has the same entries and the same waiting orders, both in the same order.
pub spec fn Ledger.matches(self, snapshot: Snapshot) -> Bool {
  identical(snapshot.entries, @entries) and snapshot.reprints == @reprints
}

// Returns what has changed since the last call. The first call gives every entry.
pub fn Ledger.take_changes(edit self) -> Changes {
  claim result.lead(old @saved, @saved)
  claim @changed is not none and @matches(@saved)
  claim @job == old @job and identical(@entries, old @entries) and @reprints == old @reprints

  changes = Changes {
    entries: if @changed is some(ids) {
      ids.filter_map(id => @entries.get(id))
    } else {
      @entries.values()
    },
    kept_reprints: @saved_reprints,
    new_reprints: copy @reprints[@saved_reprints..],
  }

  // It's a new set, since clearing one takes as long as it ever was large.
  @changed = Set()
  @saved_reprints = @reprints.size
  @saved = proof_only(Snapshot { entries: @entries, reprints: @reprints })
  changes
}

fn note_change(edit changed: Set<u64>?, id: u64) {
  if edit changed is some(ids) { ids.add(id) }
}

// Returns the letter's entry if `piece` is its current printing.
pub fn Ledger.current(self, piece: Piece) -> Entry? {
  entry = try @entries.get(piece.letter)
  if piece.job == @job and piece.printing == entry.printing { entry } else { none }
}

// Returns the letter if `piece` is its current printing, and is on its way through the machine.
pub fn Ledger.on_line(self, piece: Piece) -> Letter? {
  entry = try @current(piece)
  if entry.stage is :on_line { entry.letter } else { none }
}

// Records that a sheet of `piece` was gathered.
pub fn Ledger.put_on_line(edit self, piece: Piece) {
  proved require @current(piece) is some(entry) and entry.stage is :awaited | :on_line

  @entries[piece.letter].stage = :on_line
  note_change(edit @changed, piece.letter)
}

// Records that the gate has been told to mail `piece`.
pub fn Ledger.send(edit self, piece: Piece) {
  proved require @on_line(piece) is not none

  @entries[piece.letter].stage = :sent
  note_change(edit @changed, piece.letter)
}

pub fn Ledger.confirm_mailed(edit self, piece: Piece) fails Refusal {
  _ = @sent_entry(piece)
  @entries[piece.letter].stage = :mailed
  note_change(edit @changed, piece.letter)
}

pub fn Ledger.report_not_mailed(edit self, piece: Piece) fails Refusal {
  @supersede(@sent_entry(piece))
}

// The printing has to match, or a late report about one envelope could settle the next.
fn Ledger.sent_entry(self, piece: Piece) -> Entry fails Refusal {
  if not @entries.has(piece.letter) { fail :unknown_letter }
  entry = @current(piece) else fail :wrong_printing
  if entry.stage is not :sent { fail :wrong_stage(entry.stage) }
  entry
}

// Orders a reprint because `piece` can't be used, unless its letter no longer depends on it.
pub fn Ledger.spoil(edit self, piece: Piece) {
  if @current(piece) is some(entry) and entry.stage is :awaited | :on_line { @supersede(entry) }
}

// Orders a new printing, which makes every earlier one stale. If an order is already waiting to be
// taken, that one will do.
pub fn Ledger.reprint(edit self, id: u64) fails Refusal {
  entry = @entries.get(id) else fail :unknown_letter
  match entry.stage {
    :awaited | :on_line => @supersede(entry)
    :to_reprint => {}
    :sent | :mailed | :withdrawn => fail :wrong_stage(entry.stage)
  }
}

fn Ledger.supersede(edit self, entry: Entry) {
  proved require @entries.get(entry.letter.id) == entry

  printing = entry.printing.checked_add(1) else panic("no letter is printed 2^63 times")
  @reprints.push(entry.letter.id)
  @entries[entry.letter.id] = Entry { ..entry, printing, stage: :to_reprint }
  note_change(edit @changed, entry.letter.id)
}

pub fn Ledger.withdraw(edit self, id: u64) fails Refusal {
  edit entry = @entries.get(id) else fail :unknown_letter
  match entry.stage {
    :awaited | :on_line | :to_reprint | :withdrawn => entry.stage = :withdrawn
    :sent | :mailed => fail :wrong_stage(entry.stage)
  }

  note_change(edit @changed, id)
}

// Hands over the waiting reprint orders, oldest first. Their sheets are expected from now on.
pub fn Ledger.take_reprints(edit self) -> List<Piece> {
  claim every id: u64 {
    @entries.get(id) == (old @entries).get(id).map(was => handed_over(was))
  }

  claim every id, was in old @entries {
    if was.stage is :to_reprint {
      result.has(Piece { job: @job, letter: id, printing: was.printing })
    }
  }

  claim every piece in result { is_at(old self, piece, :to_reprint) }
  claim every at, piece in result { not result[..at].has(piece) }

  var orders = List<Piece>()
  for at, id in @reprints {
    invariant every other: u64 {
      @entries.get(other) == (old @entries).get(other)
        .map(was => if @reprints[..at].has(other) { handed_over(was) } else { was })
    }

    invariant every other, was in old @entries {
      if was.stage is :to_reprint and @reprints[..at].has(other) {
        orders.has(Piece { job: @job, letter: other, printing: was.printing })
      }
    }

    invariant every piece in orders {
      is_at(old self, piece, :to_reprint) and @reprints[..at].has(piece.letter)
    }

    invariant every given, piece in orders { not orders[..given].has(piece) }

    if edit @entries.get(id) is some(entry) and entry.stage is :to_reprint {
      entry.stage = :awaited
      note_change(edit @changed, id)
      orders.push(Piece { job: @job, letter: id, printing: entry.printing })
    }
  }

  @reprints.clear()
  @saved_reprints = 0
  orders
}

spec fn handed_over(entry: Entry) -> Entry {
  if entry.stage is :to_reprint { Entry { ..entry, stage: :awaited } } else { entry }
}

// Orders a reprint of each letter that's at `stage`, in the list's order.
pub fn Ledger.spoil_all(edit self, stage: Stage) {
  proved require stage is :awaited | :on_line

  claim @job == old @job and @entries.keys() == (old @entries).keys()
  claim every id, was in old @entries {
    @entries.get(id) is some(now)
      and if was.stage == stage { is_reordered(was, now) } else { now == was }
  }

  pieces = @pieces_at(stage)
  for at, piece in pieces {
    invariant @job == old @job and @entries.keys() == (old @entries).keys()
    invariant every id, was in old @entries {
      @entries.get(id) is some(now)
        and if pieces[..at].has(Piece { job: @job, letter: id, printing: was.printing }) {
          is_reordered(was, now)
        } else {
          now == was
        }
    }

    @spoil(piece)
  }
}

// Returns the printings that are at `stage`, in the list's order.
fn Ledger.pieces_at(self, stage: Stage) -> List<Piece> {
  claim every piece: Piece { result.has(piece) == is_at(self, piece, stage) }

  @entries.filter_map((id, entry) => {
    if entry.stage == stage {
      Piece { job: @job, letter: id, printing: entry.printing }
    } else {
      none
    }
  })
}

pub fn Ledger.reconcile(self) -> Reconciliation {
  entries = @entries.values()
  Reconciliation {
    mailed: entries.count(entry => entry.stage is :mailed),
    withdrawn: entries.count(entry => entry.stage is :withdrawn),
    outstanding: entries.filter(entry => entry.stage is not :mailed | :withdrawn),
  }
}
