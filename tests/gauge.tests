// Which readings at the gauge pass, cost a reprint or stop the line, with and without an allowance.

import ../envelopes { Doubtful, GaugeOrder, Job, Orders }
import ../ledger { Letter }
import ../machine { Paper }
import ../pocket { Sheet }
import ./runs { Outcome, Run }
import ./samples {
  alike, busy_job, controller_paper, gather, job_of, letter_of, move, paper, piece,
}

// Releases a letter of two pages, and moves it to a station.
fn job_with_letter_at(station: Int, has_leaflet: Bool) -> Job {
  var job = job_of(alike(1, 2, has_leaflet))
  gather(edit job, piece(1))
  _ = move(edit job, station)
  job
}

fn sends_nothing(orders: [Orders]) -> Bool {
  not orders.any(each => each.seal or each.gate is :mail(_))
}

test "a letter that's out by a sheet stops the letters behind it, which may have traded pages" {
  var job = job_of(alike(10, 2))
  for letter in 1..=4 {
    gather(edit job, piece(u64(letter)))
    expect move(edit job)[0].release
  }

  expect job.measure(each(500, 1100)) == :stop
  expect job.doubtful() == [
    Doubtful { station: 1, piece: piece(4), condition: :unsealed },
    Doubtful { station: 2, piece: piece(3), condition: :unsealed },
    Doubtful { station: 3, piece: piece(2), condition: :unsealed },
    Doubtful { station: 4, piece: piece(1), condition: :unsealed },
  ]
  expect job.take_reprints() == [piece(4, 2), piece(3, 2), piece(2, 2), piece(1, 2)]

  job.resume()
  for _ in 2..=4 {
    expect sends_nothing(move(edit job)) and job.measure(800) == :carry_on
  }

  expect sends_nothing(move(edit job, 5)) and job.is_line_clear()
}

test "a letter passes, is reprinted alone or stops the line, by how far out it reads" {
  (reading, order, reprinted) = each<(u32, GaugeOrder, List<u64>)>(
    (740, :carry_on, []),
    (739, :carry_on, [1]),
    (651, :carry_on, [1]),
    (949, :carry_on, [1]),
    (950, :stop, [2, 1]),
    (1100, :stop, [2, 1]),
    (650, :stop, [2, 1]),
    (0, :stop, [2, 1]),
  )

  var job = job_of(alike(2, 2))
  gather(edit job, piece(1))
  _ = move(edit job, 4)
  gather(edit job, piece(2))
  expect job.measure(reading) == order
  expect job.take_reprints() == reprinted.map(letter => piece(letter, 2))

  orders = move(edit job)[0]
  expect orders.seal == reprinted.is_empty() and orders.stop == (order is :stop)
}

test "a pocket that's already in doubt isn't judged" {
  var job = job_with_letter_at(4, false)
  job.jam(4)
  job.resume()
  expect job.measure(each(0, 1100)) == :carry_on and not move(edit job)[0].stop
}

test "a missed leaflet stops the line only if it's as thick as half a sheet" {
  (leaflet, order) = each<(u32, GaugeOrder)>((450, :stop), (150, :stop), (149, :carry_on))
  var job = job_of(alike(1, 2, true), lot: Paper { ..paper, leaflet })
  gather(edit job, piece(1))
  _ = move(edit job, 4)
  expect job.measure(800) == order and job.take_reprints() == [piece(1, 2)]
}

test "a short or thick reading stops the line whatever the pocket read before" {
  var job = job_with_letter_at(4, true)
  expect job.measure(each(1250, 1101, 1399)) == :carry_on
  expect job.measure(each(1100, 0, 1400, 1550)) == :stop
  expect job.take_reprints() == [piece(1, 2)]
}

test "an unfinished letter is judged by the sheets that were gathered" {
  var job = job_of(alike(1, 3, true))
  first = Sheet { piece: piece(1), page: 1, pages: 3 }
  expect job.read_sheet(first, 100) == :gather
  expect job.read_sheet(Sheet { ..first, page: 3 }, 100) == :divert(:missing_pages)
  expect not move(edit job, 4).any(orders => orders.add_leaflet)
  expect job.measure(each(500, 351, 649)) == :carry_on
  expect job.measure(each(350, 650)) == :stop
}

test "a withdrawn or superseded letter is judged with a leaflet just if one was ordered" {
  (station, right, short) = each<(Int, u32, u32)>((1, 800, 500), (2, 1250, 800), (3, 1250, 800))
  var job = job_with_letter_at(station, true)
  is_withdrawn = each(false, true)
  if is_withdrawn { job.withdraw(1) } else { job.reprint(1) }
  _ = move(edit job, 4 - station)

  expect job.measure(each(right, right + 149)) == :carry_on
  expect job.measure(each(short, right + 150)) == :stop
  expect job.take_reprints() == if is_withdrawn { [] } else { [piece(1, 2)] }
  expect job.look_up(1)?.stage == if is_withdrawn { :withdrawn } else { :awaited }
}

test "paper in a pocket that should be empty puts the whole line in doubt" {
  var job = busy_job()
  expect job.measure(0) == :carry_on and job.doubtful() == []
  expect job.measure(500) == :stop and job.doubtful().size == 3

  // Loose paper is to be expected there now.
  job.resume()
  expect job.measure(500) == :carry_on
}

// Runs a letter in a job of its own, and checks that it's reprinted unless it's mailed.
fn outcome_of(letter: Letter, reading: u32, lot: Paper = controller_paper) -> Outcome {
  var run = Run.new([letter], lot)
  outcome = run.pass_through(piece(letter.id), reading)
  expect run.state_of(letter.id) == if outcome is :mailed { (1, :mailed) } else { (2, :to_reprint) }
  outcome
}

test "a letter of one page gets one allowance" {
  expect outcome_of(letter_of(1), each(434, 566)) == :mailed
  expect outcome_of(letter_of(1), each(433, 567)) == :diverted
}

test "a letter of twelve pages gets twelve, and still stops the line at half a sheet short" {
  expect outcome_of(letter_of(12), each(3668, 3932)) == :mailed
  expect outcome_of(letter_of(12), each(3651, 3667, 3933)) == :diverted
  expect outcome_of(letter_of(12), 3650) == :stopped
}

test "a letter of two pages stops the line at half a sheet over" {
  expect outcome_of(letter_of(2), 872) == :mailed
  expect outcome_of(letter_of(2), each(873, 949)) == :diverted
  expect outcome_of(letter_of(2), each(950, 1100, u32.max_value())) == :stopped
  expect outcome_of(letter_of(2, true), 1700) == :stopped
}

test "a long letter stops the line sooner, where it could have one more thin sheet" {
  lot = Paper { ..controller_paper, allowance: 7 }
  expect outcome_of(letter_of(12), 3944, lot) == :mailed
  expect outcome_of(letter_of(12), each(3945, 3948), lot) == :diverted
  expect outcome_of(letter_of(12), 3949, lot) == :stopped
}

test "a leaflet gets no allowance" {
  expect outcome_of(letter_of(1, true), each(884, 1016)) == :mailed
  expect outcome_of(letter_of(1, true), each(883, 1017)) == :diverted
}

test "a pocket that should be empty gets no allowance" {
  (reading, order) = each<(u32, GaugeOrder)>((260, :carry_on), (261, :stop))
  var job = job_of([letter_of(12)], lot: controller_paper)
  expect job.measure(reading) == order
}

test "the longest letter that's accepted still has its sheets counted" {
  longest = letter_of(14)
  expect outcome_of(longest, each(200 + 14 * 294 - 60, 200 + 14 * 306 + 60)) == :mailed
  expect outcome_of(longest, 200 + 15 * 294 - 60) == :stopped
  expect outcome_of(longest, 200 + 13 * 306 + 60) == :stopped
}

test "the widest allowance that's accepted still stops the line for a thin sheet too many" {
  widest = Paper { ..controller_paper, allowance: 59 }
  expect outcome_of(letter_of(1), 200 + 2 * 241 - 60, widest) == :stopped
}
