// Short readings at the gauge, on the same machine as hosts/c/simulator.c.

import ../envelopes { Doubtful, Job, Orders }
import ../ledger { Letter }
import ../machine { Layout }
import ../pocket { Sheet }
import ./samples { job_id, move, paper, piece }

const layout = Layout { leaflet_feeder: 2, gauge: 4, sealer: 5, gate: 7, jam_reach: 1 }

// The letters are all alike, and their ids count from 1.
fn job_of(count: Int, pages: u16, has_leaflet: Bool) -> Job {
  letters = List.filled_by(count, at => Letter { id: u64(at + 1), pages, has_leaflet })
  Job.new(job_id, letters, layout, paper)
}

fn gather_two_pages(edit job: Job, letter: u64) {
  for page in 1..=2 {
    sheet = Sheet { piece: piece(letter), page: u16(page), pages: 2 }
    expect job.read_sheet(sheet, paper.flat_sheet) == :gather
  }
}

fn sends_nothing(orders: [Orders]) -> Bool {
  not orders.any(each => each.seal or each.gate is :mail(_))
}

test "a letter that reads a sheet short stops the letters behind it, which may have its page" {
  var job = job_of(10, 2, false)
  for letter in 1..=4 {
    gather_two_pages(edit job, u64(letter))
    expect move(edit job)[0].release
  }

  expect job.measure(500) == :stop
  expect job.doubtful() == [
    Doubtful { station: 1, piece: piece(4), condition: :unsealed },
    Doubtful { station: 2, piece: piece(3), condition: :unsealed },
    Doubtful { station: 3, piece: piece(2), condition: :unsealed },
    Doubtful { station: 4, piece: piece(1), condition: :unsealed },
  ]
  expect job.take_reprints() == [piece(4, 2), piece(3, 2), piece(2, 2), piece(1, 2)]

  job.resume()
  for _ in 0..8 {
    expect sends_nothing(move(edit job)) and job.measure(800) == :carry_on
  }

  expect job.is_line_clear()
}
