// A small job that the tests share. Letter n has n pages, and only letter 2 has a leaflet.

import ../envelopes { GateOrder, Diversion, Job, Orders, SheetOrder }
import ../ledger { Letter, Piece }
import ../machine { Layout, Paper }
import ../pocket { Sheet }
import ../reasons { Reason }

pub const job_id: u64 = 7

pub const layout = Layout { leaflet_feeder: 2, gauge: 3, sealer: 4, gate: 6, jam_reach: 1 }

pub const paper = Paper {
  flat_sheet: 100,
  folded_sheet: 300,
  leaflet: 450,
  empty_envelope: 200,
  tolerance: 60,
}

pub const letters: List<Letter> = [
  Letter { id: 1, pages: 1, has_leaflet: false },
  Letter { id: 2, pages: 2, has_leaflet: true },
  Letter { id: 3, pages: 3, has_leaflet: false },
]

pub fn new_job() -> Job { Job.new(job_id, letters, layout, paper) }

pub fn piece(letter: u64, printing: Int = 1) -> Piece { Piece { job: job_id, letter, printing } }

pub fn sheet(letter: u64, page: u16, printing: Int = 1) -> Sheet {
  Sheet { piece: piece(letter, printing), page, pages: u16(letter) }
}

// Reports a sheet of the right thickness.
pub fn feed(edit job: Job, letter: u64, page: u16, printing: Int = 1) -> SheetOrder {
  job.read_sheet(sheet(letter, page, printing), paper.flat_sheet)
}

// What the gauge should read for a letter.
pub fn thickness_of(letter: u64) -> u32 {
  u32(200 + 300 * letter + if letter == 2 { 450 } else { 0 })
}

// Feeds all of a letter, and moves it to a station. The gauge reads right if it gets that far.
pub fn bring_to(edit job: Job, letter: u64, station: Int, printing: Int = 1) -> List<Orders> {
  for page in 1..=letter { _ = feed(edit job, letter, u16(page), printing) }
  var orders = List<Orders>()
  for reached in 1..=station {
    orders.append(move(edit job))
    if reached == layout.gauge { expect job.measure(thickness_of(letter)) == :carry_on }
  }

  orders
}

pub fn move(edit job: Job, times: Int = 1) -> List<Orders> {
  var orders = List<Orders>()
  for _ in 0..times { orders.push(job.advance((job.last_move else 0) +% 1)) }
  orders
}

pub const idle = Orders {
  release: false,
  add_leaflet: false,
  seal: false,
  gate: :idle,
  stop: false,
}

// Leaves out the moves at which the gate had nothing to do.
pub fn gate_orders(orders: [Orders]) -> List<GateOrder> {
  orders.map(each => each.gate).filter(gate => gate is not :idle)
}

pub fn diverted(letter: u64, reason: Reason) -> GateOrder {
  :divert(Diversion { piece: piece(letter), reason })
}
