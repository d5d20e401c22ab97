// A job on the controller's machine, with its record and its mail tray.

import ../envelopes { Diversion, Job, SheetOrder }
import ../ledger { Letter, Piece, Stage }
import ../machine { Paper }
import ../pocket { Sheet }
import ./samples { alike, controller_layout, gather, job_id, job_of, move, paper }

pub data Run {
  id: u64,
  job: Job,
  parts: List<List<u8>> = [],
  // The letters that went through the gate.
  tray: List<u64> = [],
}

pub fn Run.new(list: [Letter], lot: Paper = paper, id: u64 = job_id) -> Run {
  Run { id, job: job_of(list, lot: lot, id: id) }
}

// What the gauge should read for a letter of one page.
const one_page_reading = paper.empty_envelope + paper.folded_sheet

pub fn Run.store(edit self) { @parts.push(@job.next_part()) }

pub fn Run.record(self) -> List<u8> { @parts.join([]) }

pub fn Run.restart(edit self) {
  restored = Job.restore(@record())
  expect restored.size_to_keep == @record().size
  @job = restored.job
}

// Reports the sheet of a letter that has one page.
pub fn Run.feed(edit self, letter: u64, printing: Int = 1) -> SheetOrder {
  sheet = Sheet { piece: Piece { job: @id, letter, printing }, page: 1, pages: 1 }
  @job.read_sheet(sheet, paper.flat_sheet)
}

pub fn Run.mail(edit self, piece: Piece) {
  @store()
  @tray.push(piece.letter)
  @job.confirm_mailed(piece)
}

pub fn Run.state_of(self, letter: u64) -> (Int, Stage) {
  entry = @job.look_up(letter) else panic("it's on the list")
  (entry.printing, entry.stage)
}

// Begins ten letters of one page, and releases one at each move, until the ninth tells the gate to
// mail letter 3. Then it stores the record.
pub fn up_to_third_letter(id: u64 = job_id) -> Run {
  var run = Run.new(alike(10), id: id)
  run.store()
  for letter in 1..=9 {
    expect run.feed(u64(letter)) == :gather
    orders = move(edit run.job)[0]
    expect orders.release
    if letter >= controller_layout.gauge { expect run.job.measure(one_page_reading) == :carry_on }
    if orders.gate is :mail(piece) {
      if piece.letter == 3 { run.store() } else { run.mail(piece) }
    }
  }

  run
}

// Resumes a restored job, and moves the track until nothing is in doubt.
pub fn Run.empty_the_line(edit self) {
  @job.resume()
  _ = move(edit @job, controller_layout.gate + 1)
}

pub type Outcome = mailed | diverted | stopped

// Takes a letter through an empty machine, with this reading at the gauge. If it's diverted, that
// has to be for its thickness.
pub fn Run.pass_through(edit self, piece: Piece, reading: u32) -> Outcome {
  gather(edit @job, piece)
  _ = move(edit @job, controller_layout.gauge)
  if @job.measure(reading) is :stop { return :stopped }
  orders = move(edit @job, controller_layout.gate - controller_layout.gauge)
  is_sealed = orders[0].seal
  gate = orders[orders.size - 1].gate
  expect gate
    == if is_sealed { :mail(piece) } else { :divert(Diversion { piece, reason: :wrong_thickness }) }
  if is_sealed { @mail(piece) }
  expect not move(edit @job)[0].stop
  if is_sealed { :mailed } else { :diverted }
}

// Resumes a restored job whose letters have one page, and mails those that are left, one at a time.
pub fn Run.mail_the_rest(edit self) {
  @empty_the_line()
  @job.end_of_feed()
  for piece in @job.take_reprints() { expect @pass_through(piece, one_page_reading) == :mailed }
}
