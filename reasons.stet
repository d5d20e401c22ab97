// Why paper is diverted.

import ./ledger { Entry, Ledger, Piece }
import ./pocket { Pocket, Sheet }

pub type Reason =
  // The sheet's code couldn't be read.
  | unreadable
  // The code names a job, a letter, a printing or a page that this job never asked for.
  | unknown
  // The code and the mailing list disagree about how many pages the letter has.
  | wrong_page_count
  // A reprint has been ordered since.
  | superseded
  | withdrawn
  // Another copy of this page has already been gathered.
  | duplicate
  | missing_pages
  | wrong_thickness
  // The gauge never reported on the envelope.
  | unmeasured
  | jam

// Returns the entry of the letter that's still in need of this sheet's printing.
pub fn entry_for(ledger: Ledger, sheet: Sheet) -> Entry fails Reason {
  entry = ledger.current(sheet.piece) else fail why_not_current(ledger, sheet.piece)
  match entry.stage {
    :awaited | :on_line => {}
    :to_reprint => fail :unknown  // The printer hasn't been told of this printing yet.
    :sent | :mailed => fail :duplicate
    :withdrawn => fail :withdrawn
  }

  if sheet.pages != entry.letter.pages { fail :wrong_page_count }
  if not 1 <= sheet.page <= sheet.pages { fail :unknown }
  entry
}

fn why_not_current(ledger: Ledger, piece: Piece) -> Reason {
  entry = ledger.entries.get(piece.letter) else return :unknown
  if piece.job == ledger.job and 1 <= piece.printing < entry.printing {
    :superseded
  } else {
    :unknown
  }
}

// Explains why a pocket that has reached the gate isn't mailed. A fault in its paper comes before
// the reprint that the fault led to.
pub fn why_diverted(ledger: Ledger, pocket: Pocket) -> Reason {
  if pocket.is_doubtful { return :jam }
  bundle = pocket.bundle else panic("an empty pocket isn't diverted")
  entry = ledger.entries.get(bundle.piece.letter) else panic("only listed letters are gathered")
  if entry.stage is :withdrawn { return :withdrawn }
  if bundle.size < entry.letter.pages { return :missing_pages }
  match pocket.progress {
    :missed_gauge => :unmeasured
    :wrong_thickness => :wrong_thickness
    :open | :right_thickness | :sealed => :superseded
  }
}
