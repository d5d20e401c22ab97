// Where a machine's stations are, and how thick its paper should measure.

import ./ledger { Letter }
import ./rules {
  could_read, differs_from_leaflet, highest_reading, is_countable, is_right, is_single, is_usable,
  leaflets_of,
}

// The gatherer is station 0, and the track's stations count up from 1 to the gate.
pub data Layout {
  leaflet_feeder: u16,
  // It measures a stuffed envelope that's still open.
  gauge: u16,
  sealer: u16,
  // It diverts whatever reaches it, unless it's told to mail an envelope.
  gate: u16,
  // How many stations to each side of a jam its paper may have been pushed.
  jam_reach: u16,
}

// Thicknesses, all in one unit, such as micrometers.
pub data Paper {
  // One sheet, as it's measured at the reader.
  flat_sheet: u32,
  // What a sheet adds to an envelope at the gauge, once it's folded.
  folded_sheet: u32,
  leaflet: u32,
  empty_envelope: u32,
  // How far the gauge's reading of a good envelope may be out, either way, before any allowance.
  tolerance: u32,
  // How much thicker or thinner than `folded_sheet` each sheet may be. A reading may be out by this
  // much more for each page of its letter.
  allowance: u32 = 0,
}

pub type BadMachine =
  // The order has to be gatherer, leaflet feeder, gauge, sealer, gate.
  | stations_out_of_order
  | no_sheet_thickness
  // The tolerance has to be under half of a folded sheet, and under half of a leaflet if the job
  // has any. Otherwise one too many or too few could pass for the gauge's own error.
  | tolerance_too_wide
  // The allowances of the longest letter add up to so much that a sheet or a leaflet too many or
  // too few could pass. It needs a smaller allowance. README.md gives the limit.
  | allowance_too_wide

pub fn Layout.is_in_order(self) -> Bool { 0 < @leaflet_feeder < @gauge < @sealer < @gate }

// Whether a jam may have disturbed a station. One at an unknown place may have disturbed any.
pub fn Layout.is_in_reach(self, jam: Int, station: Int) -> Bool {
  not 0 <= jam <= @gate or jam - @jam_reach <= station <= jam + @jam_reach
}

// Fails unless this machine could tell a good envelope from a bad one, for each of these letters.
pub fn check(layout: Layout, paper: Paper, letters: [Letter]) fails BadMachine {
  spec has_leaflets = letters.any(letter => letter.has_leaflet)

  claim succeeds
    == (is_usable(layout, paper, has_leaflets)
      and every letter in letters { is_countable(paper, letter.pages, has_leaflets) })
  claim if succeeds {
    layout.is_in_order() and paper.can_detect(paper.folded_sheet)
  }

  claim if succeeds and has_leaflets { paper.can_detect(paper.leaflet) }

  uses_leaflets = letters.any(letter => letter.has_leaflet)
  if not layout.is_in_order() { fail :stations_out_of_order }
  if paper.flat_sheet == 0 or paper.folded_sheet == 0 { fail :no_sheet_thickness }
  if not paper.can_detect(paper.folded_sheet) { fail :tolerance_too_wide }
  if uses_leaflets and not paper.can_detect(paper.leaflet) { fail :tolerance_too_wide }
  if not letters.all(letter => paper.can_count(letter.pages, uses_leaflets)) {
    fail :allowance_too_wide
  }
}

pub fn Paper.can_detect(self, thickness: u32) -> Bool { 2 * Int(@tolerance) < thickness }

// Whether the gauge could tell a letter of this length from one with a sheet or a leaflet too many
// or too few. The closest call is between its thickest reading and the thinnest of one more sheet,
// which has an allowance of its own.
pub fn Paper.can_count(self, pages: u16, uses_leaflets: Bool) -> Bool {
  claim result == is_countable(self, pages, uses_leaflets)

  spread = 2 * @margin(pages)
  spread + @allowance < @folded_sheet and (not uses_leaflets or spread < @leaflet)
}

// How far the reading of a good envelope with this many sheets may be out, either way.
fn Paper.margin(self, sheets: u16) -> Int { Int(@tolerance) + Int(sheets) * @allowance }

// Whether a reading at the reader is nearer to one sheet than to none or to two.
pub fn Paper.is_one_sheet(self, reading: u32) -> Bool {
  claim result == is_single(self, reading)

  2 * (Int(reading) - @flat_sheet).abs() < @flat_sheet
}

// Whether a reading at the gauge is right for an envelope that holds all of this letter.
pub fn Paper.fits(self, letter: Letter, reading: u32) -> Bool {
  claim result == is_right(self, letter, reading)

  (Int(reading) - @envelope_with(letter.pages, letter.has_leaflet)).abs() <= @margin(letter.pages)
}

// Whether a reading at the gauge shows paper in a pocket. The machine may feed envelopes to pockets
// that have no letter, so an empty envelope doesn't count.
pub fn Paper.shows_contents(self, reading: u32) -> Bool {
  // No empty envelope stops the line, and any thicker reading does.
  claim result == (reading >= @empty_envelope and not could_read(self, 0, 0, reading))

  // So a stray sheet in an envelope can't go unnoticed.
  claim every sheets: u16 {
    if sheets > 0 and is_countable(self, 0, false) and could_read(self, sheets, 0, reading) {
      result
    }
  }

  reading > Int(@empty_envelope) + @tolerance
}

// Whether a reading at the gauge is half a folded sheet or more under an envelope with these
// contents.
pub fn Paper.is_short(self, sheets: u16, has_leaflet: Bool, reading: u32) -> Bool {
  2 * (@envelope_with(sheets, has_leaflet) - reading) >= @folded_sheet
}

// Whether a reading at the gauge is half a folded sheet or more over an envelope with these
// contents, or as much as one more sheet could give. That's less if a long letter's paper is thin.
pub fn Paper.is_thick(self, sheets: u16, has_leaflet: Bool, reading: u32) -> Bool {
  spec leaflets = if has_leaflet { 1 } else { 0 }

  // It's never true of what's right, and always true of more sheets, with at least that leaflet.
  claim if is_countable(self, sheets, false)
      and reading <= highest_reading(self, sheets, leaflets) {
    not result
  }

  claim every more_sheets: u32 {
    every more_leaflets: u32 {
      if is_countable(self, sheets, false)
          and more_sheets > sheets
          and more_leaflets >= leaflets
          and could_read(self, more_sheets, more_leaflets, reading) {
        result
      }
    }
  }

  excess = Int(reading) - @envelope_with(sheets, has_leaflet)
  2 * excess >= @folded_sheet or excess >= Int(@folded_sheet) - @allowance - @margin(sheets)
}

fn Paper.envelope_with(self, sheets: u16, has_leaflet: Bool) -> Int {
  leaflet = if has_leaflet { Int(@leaflet) } else { 0 }
  Int(@empty_envelope) + Int(sheets) * @folded_sheet + leaflet
}

// Suppose that the gauge is within its tolerance, that each sheet is within the allowance, and that
// an envelope has the right leaflet. It then passes if it has as many sheets as its letter, and
// never otherwise.
pub proof fn gauge_counts_sheets(paper: Paper, letter: Letter, sheets: u32, reading: u32) {
  require is_countable(paper, letter.pages, false)
  require could_read(paper, sheets, leaflets_of(letter), reading)

  claim paper.fits(letter, reading) == (sheets == letter.pages)
}

// In the same way, an envelope that has the right sheets passes just if it has the right leaflet.
pub proof fn gauge_counts_leaflets(paper: Paper, letter: Letter, leaflets: u32, reading: u32) {
  require is_countable(paper, letter.pages, true)
  require could_read(paper, letter.pages, leaflets, reading)

  claim paper.fits(letter, reading) == (leaflets == leaflets_of(letter))
}

// The gauge only sees their total. A missing leaflet passes only if stray sheets make up for its
// thickness, to within twice the tolerance, plus an allowance for each page and each sheet.
pub proof fn only_sheets_hide_a_leaflet(paper: Paper, letter: Letter, sheets: u32, reading: u32) {
  spec stray_thickness = (sheets - letter.pages) * Int(paper.folded_sheet)

  require letter.has_leaflet and could_read(paper, sheets, 0, reading)

  claim if paper.fits(letter, reading) {
    (stray_thickness - paper.leaflet).abs()
      <= 2 * paper.tolerance + (letter.pages + sheets) * paper.allowance
  }
}

// Suppose that a leaflet is between `n` and `n + 1` sheets thick, and that both differ enough from
// it in the job's longest letter. Then no sheets make up for one leaflet too few or too many.
pub proof fn narrow_allowance_hides_nothing(
  paper: Paper,
  longest: u16,
  n: u32,
  letter: Letter,
  sheets: u32,
  leaflets: u32,
  reading: u32,
) {
  require letter.pages <= longest and is_countable(paper, longest, true)
  require n * paper.folded_sheet <= paper.leaflet < (n + 1) * paper.folded_sheet
  require differs_from_leaflet(paper, longest, n) and differs_from_leaflet(paper, longest, n + 1)
  require (leaflets - leaflets_of(letter)).abs() == 1
  require could_read(paper, sheets, leaflets, reading)

  claim not paper.fits(letter, reading)

  spec apart = (Int(sheets) - letter.pages).abs()

  // Any other number of sheets is further from a leaflet, by more than its allowances.
  prove paper.allowance <= paper.folded_sheet
  prove differs_from_leaflet(paper, longest, apart)
}
