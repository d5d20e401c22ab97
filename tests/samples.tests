// A small job that the tests share. Letter n has n pages, and only letter 2 has a leaflet.

import ../envelopes { Job, SheetOrder }
import ../ledger { Letter, Piece }
import ../machine { Layout, Paper }
import ../pocket { Sheet }

pub const job_id: u64 = 7

pub const layout = Layout { leaflet_feeder: 2, gauge: 3, sealer: 4, gate: 6, jam_reach: 1 }

pub const paper = Paper {
  flat_sheet: 100,
  folded_sheet: 300,
  leaflet: 450,
  empty_envelope: 200,
  tolerance: 60,
}

pub const letters: List<Letter> = [
  Letter { id: 1, pages: 1, has_leaflet: false },
  Letter { id: 2, pages: 2, has_leaflet: true },
  Letter { id: 3, pages: 3, has_leaflet: false },
]

pub fn new_job() -> Job { Job.new(job_id, letters, layout, paper) }

pub fn piece(letter: u64, printing: Int = 1) -> Piece { Piece { job: job_id, letter, printing } }

pub fn sheet(letter: u64, page: u16, printing: Int = 1) -> Sheet {
  Sheet { piece: piece(letter, printing), page, pages: u16(letter) }
}

// Reports a sheet of the right thickness.
pub fn feed(edit job: Job, letter: u64, page: u16, printing: Int = 1) -> SheetOrder {
  job.read_sheet(sheet(letter, page, printing), paper.flat_sheet)
}
