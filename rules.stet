// The terms that the claims in envelopes.stet are stated in. They're written from the rules in
// NOTES.md, and call none of the functions that make the decisions.

import ./ledger { Entry, Ledger, Piece, Stage }
import ./machine { Layout }
import ./pocket { Pocket }

// Whether `piece` is the latest printing of one of this job's letters, which is at `stage`.
pub spec fn is_at(ledger: Ledger, piece: Piece, stage: Stage) -> Bool {
  piece.job == ledger.job
    and ledger.entries.get(piece.letter) is some(entry)
    and entry.printing == piece.printing
    and entry.stage == stage
}

// Whether a pocket was given each page that the list has for a letter, once, all from the printing
// `piece`, and no other sheet.
pub spec fn holds_exactly(ledger: Ledger, pocket: Pocket, piece: Piece) -> Bool {
  ledger.entries.get(piece.letter) is some(entry)
    and pocket.sheets().size == entry.letter.pages
    and every at, sheet in pocket.sheets() { sheet.piece == piece and sheet.page == at + 1 }
}

// Whether a pocket holds a whole letter that's still wanted, and has been clear of every jam.
pub spec fn is_sound(ledger: Ledger, pocket: Pocket) -> Bool {
  pocket.bundle is some(bundle)
    and holds_exactly(ledger, pocket, bundle.piece)
    and is_at(ledger, bundle.piece, :on_line)
    and not pocket.is_doubtful
}

// Whether a pocket has the same sheets as before, and is still in doubt if it was.
pub spec fn carries_on(was: Pocket, now: Pocket) -> Bool {
  identical(now.bundle, was.bundle) and if was.is_doubtful { now.is_doubtful }
}

// Whether a jam may have disturbed a station.
pub spec fn is_near(layout: Layout, jam: Int, station: Int) -> Bool {
  jam < 0 or jam > layout.gate or (jam - station).abs() <= layout.jam_reach
}
