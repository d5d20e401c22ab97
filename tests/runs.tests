// A job that keeps its record, for the tests of restarts. It has ten letters of one page, and runs
// on the sample controller's machine.

import ../envelopes { Diversion, Job, Orders, SheetOrder }
import ../ledger { Letter, Piece, Stage }
import ../machine { Layout }
import ../pocket { Sheet }
import ./samples { job_id, paper }

pub const layout = Layout { leaflet_feeder: 2, gauge: 4, sealer: 5, gate: 7, jam_reach: 1 }

pub fn one_page_letters(count: Int) -> List<Letter> {
  List.filled_by(count, at => Letter { id: u64(at + 1), pages: 1, has_leaflet: false })
}

pub data Run {
  id: u64,
  job: Job,
  parts: List<List<u8>> = [],
  next_move: u32 = 1,
  // The letters that went through the gate.
  tray: List<u64> = [],
}

pub fn Run.new(id: u64 = job_id, count: Int = 10) -> Run {
  Run { id, job: Job.new(id, one_page_letters(count), layout, paper) }
}

pub fn Run.store(edit self) { @parts.push(@job.next_part()) }

pub fn Run.record(self) -> List<u8> { @parts.join([]) }

pub fn Run.restart(edit self) {
  restored = Job.restore(@record())
  expect restored.size_to_keep == @record().size
  @job = restored.job
  @next_move = 0
}

pub fn Run.feed(edit self, letter: u64, printing: Int = 1) -> SheetOrder {
  sheet = Sheet { piece: Piece { job: @id, letter, printing }, page: 1, pages: 1 }
  @job.read_sheet(sheet, paper.flat_sheet)
}

// Moves the track, and leaves any order for the gate to the caller.
pub fn Run.move(edit self) -> Orders {
  orders = @job.advance(@next_move)
  @next_move += 1
  orders
}

pub fn Run.measure(edit self) {
  expect @job.measure(paper.empty_envelope + paper.folded_sheet) == :carry_on
}

pub fn Run.mail(edit self, piece: Piece) {
  @store()
  @tray.push(piece.letter)
  @job.confirm_mailed(piece)
}

pub fn Run.state_of(self, letter: u64) -> (Int, Stage) {
  entry = @job.look_up(letter) else panic("it's on the list")
  (entry.printing, entry.stage)
}

// Releases a letter at each move, until the ninth tells the gate to mail letter 3. Then it stores
// the record, which is the first case of the ticket.
pub fn up_to_third_letter(id: u64 = job_id) -> Run {
  var run = Run.new(id)
  run.store()
  for letter in 1..=9 {
    expect run.feed(u64(letter)) == :gather
    orders = run.move()
    expect orders.release
    if letter >= layout.gauge { run.measure() }
    if orders.gate is :mail(piece) {
      if piece.letter == 3 { run.store() } else { run.mail(piece) }
    }
  }

  run
}

// Resumes a restored job, and moves the track until nothing is in doubt.
pub fn Run.empty_the_line(edit self) {
  @job.resume()
  for _ in 0..=layout.gate { _ = @move() }
}

pub type Outcome = mailed | diverted | stopped

// Takes a letter through an empty machine, with this reading at the gauge. If it's diverted, that
// has to be for its thickness.
pub fn Run.pass_through(edit self, piece: Piece, reading: u32) -> Outcome {
  pages = @job.look_up(piece.letter)?.letter.pages else panic("it's on the list")
  for page in 1..=pages {
    expect @job.read_sheet(Sheet { piece, page, pages }, paper.flat_sheet) == :gather
  }

  for _ in 0..layout.gauge { _ = @move() }
  if @job.measure(reading) is :stop { return :stopped }
  is_sealed = @move().seal
  for _ in (layout.sealer + 1)..layout.gate { _ = @move() }
  gate = @move().gate
  expect gate
    == if is_sealed { :mail(piece) } else { :divert(Diversion { piece, reason: :wrong_thickness }) }
  if is_sealed { @mail(piece) }
  expect not @move().stop
  if is_sealed { :mailed } else { :diverted }
}

// Resumes a restored job, and mails the letters that are ordered, one at a time.
pub fn Run.mail_the_rest(edit self) {
  @job.resume()
  @job.end_of_feed()
  for _ in 0..=layout.gate { _ = @move() }
  for piece in @job.take_reprints() {
    expect @feed(piece.letter, piece.printing) == :gather
    for station in 1..layout.gate {
      _ = @move()
      if station == layout.gauge { @measure() }
    }

    expect @move().gate == :mail(piece)
    @mail(piece)
  }

  _ = @move()
}
