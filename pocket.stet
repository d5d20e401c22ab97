// What the gatherer, or one pocket of the track, holds.

import ./ledger { Ledger, Letter, Piece }

// The code on a sheet, which says that it's page `page` of `pages`. Pages count from 1.
pub data Sheet { piece: Piece, page: u16, pages: u16 }

// The sheets that were gathered for one envelope.
pub type Bundle {
  pub readonly piece: Piece,
  pub readonly size: u16,
  // The code of each sheet that went in, which only the proofs keep.
  pub readonly sheets: ProofOnly<List<Sheet>>,
}
  // They're the first pages of one printing of one letter, in order.
  claim @sheets.size == @size and @size >= 1
  claim every at, sheet in @sheets { sheet.piece == @piece and sheet.page == at + 1 }

pub type Progress = open | right_thickness | wrong_thickness | missed_gauge | sealed

pub data Pocket {
  bundle: Bundle? = none,
  progress: Progress = :open,
  // The feeder was told to add a leaflet. That stays so, whatever then becomes of the letter.
  was_leaflet_ordered: Bool = false,
  // A jam may have changed what's here. Even without a bundle, there may be loose paper.
  is_doubtful: Bool = false,
}

// Returns the letter that's here, if this copy of it may still be mailed. The ledger is asked each
// time, so that a reprint or a withdrawal takes effect wherever the paper is.
pub fn Pocket.live_letter(self, ledger: Ledger) -> Letter? {
  if @is_doubtful { return none }
  bundle = try @bundle
  ledger.on_line(bundle.piece)
}

// Whether all of a letter that may still be mailed is here.
pub fn Pocket.is_complete(self, ledger: Ledger) -> Bool {
  @bundle is some(bundle) and @live_letter(ledger) is some(letter) and bundle.size == letter.pages
}

// Whether there may be anything here that has to leave the machine.
pub fn Pocket.is_occupied(self) -> Bool { @bundle is not none or @is_doubtful }

// Returns how many sheets of `piece` are here.
pub fn Pocket.count(self, piece: Piece) -> u16 {
  if @bundle is some(bundle) and bundle.piece == piece { bundle.size } else { 0 }
}

pub spec fn Pocket.sheets(self) -> [Sheet] {
  if @bundle is some(bundle) { bundle.sheets } else { [] }
}

pub fn Pocket.add(edit self, sheet: Sheet) {
  proved require if @bundle is some(bundle) { bundle.piece == sheet.piece }
  proved require sheet.page == @count(sheet.piece) + 1

  @bundle = Bundle { piece: sheet.piece, size: sheet.page, sheets: proof_only(@sheets() + [sheet]) }
}
