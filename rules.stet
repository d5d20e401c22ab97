// The terms that the claims in envelopes.stet are stated in. They're written from the rules in
// NOTES.md, and call none of the functions that make the decisions.

import ./ledger { Entry, Ledger, Letter, Piece, Reconciliation, Stage }
import ./machine { Layout, Paper }
import ./pocket { Pocket, Sheet }

// Whether `piece` is the latest printing of one of this job's letters, which is at `stage`.
pub spec fn is_at(ledger: Ledger, piece: Piece, stage: Stage) -> Bool {
  piece.job == ledger.job
    and ledger.entries.get(piece.letter) is some(entry)
    and entry.printing == piece.printing
    and entry.stage == stage
}

// Whether a pocket was given each page that the list has for a letter, once, all from the printing
// `piece`, and no other sheet.
pub spec fn holds_exactly(ledger: Ledger, pocket: Pocket, piece: Piece) -> Bool {
  ledger.entries.get(piece.letter) is some(entry)
    and pocket.sheets().size == entry.letter.pages
    and every at, sheet in pocket.sheets() { sheet.piece == piece and sheet.page == at + 1 }
}

// Whether a pocket holds sheets of a letter that's still wanted, and has been clear of every jam.
pub spec fn is_live(ledger: Ledger, pocket: Pocket) -> Bool {
  pocket.bundle is some(bundle) and is_at(ledger, bundle.piece, :on_line) and not pocket.is_doubtful
}

// Whether a pocket holds a whole letter that's still wanted, and has been clear of every jam.
pub spec fn is_sound(ledger: Ledger, pocket: Pocket) -> Bool {
  pocket.bundle is some(bundle)
    and holds_exactly(ledger, pocket, bundle.piece)
    and is_at(ledger, bundle.piece, :on_line)
    and not pocket.is_doubtful
}

// Whether the gatherer has to be emptied before it can take another sheet.
pub spec fn is_due_out(ledger: Ledger, pocket: Pocket) -> Bool {
  is_sound(ledger, pocket) or not (is_empty(pocket) or is_live(ledger, pocket))
}

// Whether a sheet is from the latest printing of a letter that's expected or on the line.
pub spec fn is_current(ledger: Ledger, sheet: Sheet) -> Bool {
  is_at(ledger, sheet.piece, :awaited) or is_at(ledger, sheet.piece, :on_line)
}

// Whether a sheet is the next page of the letter in the gatherer, or can begin one in an empty
// gatherer.
pub spec fn is_next(ledger: Ledger, gatherer: Pocket, sheet: Sheet) -> Bool {
  is_at(ledger, sheet.piece, if is_empty(gatherer) { :awaited } else { :on_line })
    and sheet.pages == ledger.entries[sheet.piece.letter].letter.pages
    and sheet.page == gatherer.sheets().size + 1
    and (if gatherer.bundle is some(bundle) { bundle.piece == sheet.piece })
}

// Whether a pocket has no sheets, and can't have caught any in a jam.
pub spec fn is_empty(pocket: Pocket) -> Bool { pocket.bundle is none and not pocket.is_doubtful }

// Whether a pocket has the same sheets as before, and is still in doubt if it was.
pub spec fn keeps_paper_and_doubt(was: Pocket, now: Pocket) -> Bool {
  identical(now.bundle, was.bundle) and if was.is_doubtful { now.is_doubtful }
}

// Whether a jam may have disturbed a station.
pub spec fn is_near(layout: Layout, jam: Int, station: Int) -> Bool {
  jam < 0 or jam > layout.gate or (jam - station).abs() <= layout.jam_reach
}

pub spec fn is_settled(entry: Entry) -> Bool { entry.stage is :mailed | :withdrawn }

// Whether an account counts the letters that are mailed and withdrawn, and names the rest in order.
pub spec fn is_account_of(ledger: Ledger, account: Reconciliation) -> Bool {
  entries = ledger.entries.values()
  account.mailed == entries.count(entry => entry.stage is :mailed)
    and account.withdrawn == entries.count(entry => entry.stage is :withdrawn)
    and account.outstanding == entries.filter(entry => not is_settled(entry))
}

// Whether a letter's entry may go from `was` to `now`. Each reprint takes the next printing's
// number, so none is used again, and a letter that was mailed or withdrawn stays so.
pub spec fn may_become(was: Entry, now: Entry) -> Bool {
  now.letter == was.letter
    and if now.stage is :to_reprint and was.stage is not :to_reprint {
      now.printing == was.printing + 1
    } else {
      now.printing == was.printing
    }
    and (if is_settled(was) { now == was })
}

// Whether the list has the same letters as before, and each entry has changed only as it may.
pub spec fn follows(before: Ledger, after: Ledger) -> Bool {
  after.job == before.job
    and (every id, _ in after.entries { before.entries.has(id) })
    and every id, was in before.entries {
      after.entries.get(id) is some(now) and may_become(was, now)
    }
}

// Whether an entry has gone from `was` to `now` by an order for its next printing.
pub spec fn is_reordered(was: Entry, now: Entry) -> Bool {
  now.letter == was.letter and now.printing == was.printing + 1 and now.stage is :to_reprint
}

// Whether each letter that was at `stage` is still there, with the same entry.
pub spec fn none_leave(stage: Stage, before: Ledger, after: Ledger) -> Bool {
  every id, was in before.entries {
    if was.stage == stage { after.entries.get(id) == was }
  }
}

// Whether each letter that's now at `stage` was already there, with the same entry.
pub spec fn none_reach(stage: Stage, before: Ledger, after: Ledger) -> Bool {
  every id, now in after.entries {
    if now.stage == stage { before.entries.get(id) == now }
  }
}

// Whether the only letters that have changed were on the line, and have been reordered or sent.
pub spec fn changes_only_line(before: Ledger, after: Ledger) -> Bool {
  after.job == before.job
    and after.entries.keys() == before.entries.keys()
    and every id, was in before.entries {
      after.entries.get(id) is some(now)
        and (now == was
          or (was.stage is :on_line
            and (is_reordered(was, now) or now == Entry { ..was, stage: :sent })))
    }
}

pub proof fn line_changes_add_up(first: Ledger, second: Ledger, third: Ledger) {
  require changes_only_line(first, second) and changes_only_line(second, third)

  claim changes_only_line(first, third)
}

pub proof fn line_changes_keep_the_rest(before: Ledger, after: Ledger) {
  require changes_only_line(before, after)

  claim follows(before, after)
  claim none_reach(:mailed, before, after) and none_reach(:withdrawn, before, after)
  claim none_leave(:sent, before, after) and none_leave(:to_reprint, before, after)
  claim none_leave(:awaited, before, after) and none_reach(:awaited, before, after)
}

// Whether each letter that's thought to be on the line has its paper in one of the first `count`
// pockets.
pub spec fn is_all_tracked(ledger: Ledger, pockets: [Pocket], count: Int) -> Bool {
  every id, entry in ledger.entries {
    if entry.stage is :on_line {
      any at in 0..min(count, pockets.size) {
        pockets[at].bundle?.piece == Piece { job: ledger.job, letter: id, printing: entry.printing }
      }
    }
  }
}

// Whether the ledger knows that `piece` has been in the gatherer, or is past being gathered.
pub spec fn was_gathered(ledger: Ledger, piece: Piece) -> Bool {
  piece.job == ledger.job
    and ledger.entries.get(piece.letter) is some(entry)
    and (piece.printing < entry.printing
      or (piece.printing == entry.printing and entry.stage is not :awaited | :to_reprint))
}

// Whether every entry but one letter's is as it was.
pub spec fn is_only_change(before: Ledger, after: Ledger, letter: u64) -> Bool {
  every id: u64 {
    id == letter or after.entries.get(id) == before.entries.get(id)
  }
}

// Whether a reading at the reader is nearer to one sheet than to none or to two.
pub spec fn is_single(paper: Paper, reading: u32) -> Bool {
  error = (Int(reading) - paper.flat_sheet).abs()
  error < reading and error < (Int(reading) - 2 * paper.flat_sheet).abs()
}

// What an envelope reads if each sheet is as thin as it may be, and the gauge is as low.
pub spec fn lowest_reading(paper: Paper, sheets: Int, leaflets: Int) -> Int {
  thinnest = paper.folded_sheet - paper.allowance
  paper.empty_envelope + sheets * thinnest + leaflets * paper.leaflet - paper.tolerance
}

pub spec fn highest_reading(paper: Paper, sheets: Int, leaflets: Int) -> Int {
  thickest = paper.folded_sheet + paper.allowance
  paper.empty_envelope + sheets * thickest + leaflets * paper.leaflet + paper.tolerance
}

// Whether the gauge could give this reading for an envelope with these contents.
pub spec fn could_read(paper: Paper, sheets: Int, leaflets: Int, reading: u32) -> Bool {
  lowest_reading(paper, sheets, leaflets) <= reading <= highest_reading(paper, sheets, leaflets)
}

// Whether one more sheet always reads higher than this many can, and so does one more leaflet if
// the job has any.
pub spec fn is_countable(paper: Paper, sheets: Int, uses_leaflets: Bool) -> Bool {
  highest = highest_reading(paper, sheets, 0)
  highest < lowest_reading(paper, sheets + 1, 0)
    and (if uses_leaflets { highest < lowest_reading(paper, sheets, 1) })
}

pub spec fn leaflets_of(letter: Letter) -> Int {
  if letter.has_leaflet { 1 } else { 0 }
}

// Whether a reading at the gauge is right for an envelope that holds all of a letter.
pub spec fn is_right(paper: Paper, letter: Letter, reading: u32) -> Bool {
  could_read(paper, letter.pages, leaflets_of(letter), reading)
}

pub spec fn leaflets_ordered(pocket: Pocket) -> Int {
  if pocket.was_leaflet_ordered { 1 } else { 0 }
}

// Whether each letter from station `first` on that's still wanted, and is listed with a leaflet,
// has had it ordered.
pub spec fn has_all_leaflets(ledger: Ledger, pockets: [Pocket], first: Int) -> Bool {
  every at, pocket in pockets {
    if at >= first and is_live(ledger, pocket) and pocket.bundle is some(bundle) {
      pocket.was_leaflet_ordered == ledger.entries[bundle.piece.letter].letter.has_leaflet
    }
  }
}

// What a pocket should read, by what was put in it.
spec fn due_reading(paper: Paper, pocket: Pocket) -> Int {
  paper.empty_envelope
    + pocket.sheets().size * paper.folded_sheet
    + leaflets_ordered(pocket) * paper.leaflet
}

// Whether a pocket has gathered sheets, isn't in doubt, and reads half a folded sheet or more under
// what was put in it.
pub spec fn reads_short(paper: Paper, pocket: Pocket, reading: u32) -> Bool {
  pocket.sheets().size > 0
    and not pocket.is_doubtful
    and 2 * reading + paper.folded_sheet <= 2 * due_reading(paper, pocket)
}

// Whether a pocket has gathered sheets, isn't in doubt, and reads half a folded sheet or more over
// what was put in it, or as thick as it could with one more sheet.
pub spec fn reads_thick(paper: Paper, pocket: Pocket, reading: u32) -> Bool {
  sheets = pocket.sheets().size
  sheets > 0
    and not pocket.is_doubtful
    and (2 * reading >= 2 * due_reading(paper, pocket) + paper.folded_sheet
      or reading >= lowest_reading(paper, sheets + 1, leaflets_ordered(pocket)))
}

// Whether a machine's stations are in order, and its sensors can count the paper of a job.
pub spec fn is_usable(layout: Layout, paper: Paper, uses_leaflets: Bool) -> Bool {
  0 < layout.leaflet_feeder < layout.gauge < layout.sealer < layout.gate
    and paper.flat_sheet > 0
    and 2 * paper.tolerance < paper.folded_sheet
    and (if uses_leaflets { 2 * paper.tolerance < paper.leaflet })
}

// Whether each letter on a list has pages, and an id of its own.
pub spec fn is_good_list(letters: [Letter]) -> Bool {
  every at, letter in letters {
    letter.pages > 0 and every other in 0..at { letters[other].id != letter.id }
  }
}

// Whether this many sheets and a leaflet differ by more than the gauge could overlook, in a letter
// of this length. README.md gives this as the way to choose an allowance.
pub spec fn differs_from_leaflet(paper: Paper, pages: Int, sheets: Int) -> Bool {
  (sheets * paper.folded_sheet - paper.leaflet).abs()
    > 2 * paper.tolerance + (2 * pages + sheets) * paper.allowance
}
