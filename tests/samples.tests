// The machines, lists and jobs that the tests share, and the calls that drive a job.

import ../envelopes { GateOrder, Diversion, Job, Orders, SheetOrder }
import ../ledger { Letter, Piece }
import ../machine { Layout, Paper }
import ../pocket { Sheet }
import ../reasons { Reason }

pub const job_id: u64 = 7

// A shorter track than the controller's, for the tests that list the orders of each move.
pub const short_layout = Layout { leaflet_feeder: 2, gauge: 3, sealer: 4, gate: 6, jam_reach: 1 }

// The stations of the controller's sample machine, in hosts/c/simulator.c.
pub const controller_layout = Layout {
  leaflet_feeder: 2,
  gauge: 4,
  sealer: 5,
  gate: 7,
  jam_reach: 1,
}

// It has no allowance.
pub const paper = Paper {
  flat_sheet: 100,
  folded_sheet: 300,
  leaflet: 450,
  empty_envelope: 200,
  tolerance: 60,
}

pub const controller_paper = Paper { ..paper, allowance: 6 }

pub fn job_of(
  list: [Letter],
  layout: Layout = controller_layout,
  lot: Paper = paper,
  id: u64 = job_id,
) -> Job {
  Job.new(id, list, layout, lot)
}

// Makes letters with the same contents, whose ids count from 1.
pub fn alike(count: Int, pages: u16 = 1, has_leaflet: Bool = false) -> List<Letter> {
  List.filled_by(count, at => Letter { id: u64(at + 1), pages, has_leaflet })
}

// Its id is its number of pages.
pub fn letter_of(pages: u16, has_leaflet: Bool = false) -> Letter {
  Letter { id: pages, pages, has_leaflet }
}

pub const letters: List<Letter> = [letter_of(1), letter_of(2, true), letter_of(3)]

// `sheet`, `feed`, `thickness_of` and `bring_to` are for this job.
pub fn small_job() -> Job { job_of(letters, short_layout) }

pub fn piece(letter: u64, printing: Int = 1) -> Piece { Piece { job: job_id, letter, printing } }

pub fn sheet(letter: u64, page: u16, printing: Int = 1) -> Sheet {
  Sheet { piece: piece(letter, printing), page, pages: u16(letter) }
}

// Reports a sheet of the right thickness.
pub fn feed(edit job: Job, letter: u64, page: u16, printing: Int = 1) -> SheetOrder {
  job.read_sheet(sheet(letter, page, printing), paper.flat_sheet)
}

// What the gauge should read for a letter.
pub fn thickness_of(letter: u64) -> u32 {
  u32(200 + 300 * letter + if letter == 2 { 450 } else { 0 })
}

// Feeds all of a letter, and moves it to a station. The gauge reads right if it gets that far.
pub fn bring_to(edit job: Job, letter: u64, station: Int, printing: Int = 1) -> List<Orders> {
  for page in 1..=letter { _ = feed(edit job, letter, u16(page), printing) }
  var orders = List<Orders>()
  for reached in 1..=station {
    orders.append(move(edit job))
    if reached == short_layout.gauge { expect job.measure(thickness_of(letter)) == :carry_on }
  }

  orders
}

// The small job, with letter 1 sealed at station 5, letter 2 open at station 2, and letter 3 being
// gathered.
pub fn busy_job() -> Job {
  var job = small_job()
  _ = bring_to(edit job, 1, 3)
  _ = bring_to(edit job, 2, 2)
  _ = feed(edit job, 3, 1)
  job
}

// Feeds all of a letter, which has to be gathered.
pub fn gather(edit job: Job, printing: Piece) {
  pages = job.look_up(printing.letter)?.letter.pages else panic("it's on the list")
  for page in 1..=pages {
    expect job.read_sheet(Sheet { piece: printing, page, pages }, paper.flat_sheet) == :gather
  }
}

// Moves the track, with the count that the job expects next.
pub fn move(edit job: Job, times: Int = 1) -> List<Orders> {
  var orders = List<Orders>()
  for _ in 0..times { orders.push(job.advance((job.last_move else 0) +% 1)) }
  orders
}

pub const idle = Orders {
  release: false,
  add_leaflet: false,
  seal: false,
  gate: :idle,
  stop: false,
}

// Leaves out the moves at which the gate had nothing to do.
pub fn gate_orders(orders: [Orders]) -> List<GateOrder> {
  orders.map(each => each.gate).filter(gate => gate is not :idle)
}

pub fn diverted(letter: u64, reason: Reason) -> GateOrder {
  :divert(Diversion { piece: piece(letter), reason })
}
