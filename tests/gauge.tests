// Short and thick readings at the gauge, on the same machine as hosts/c/simulator.c.

import ../envelopes { Doubtful, GaugeOrder, Job, Orders, whole_line }
import ../machine { Paper }
import ../pocket { Sheet }
import ./samples { alike, gather, job_of, move, paper, piece }

// Releases a letter of two pages, and moves it to a station.
fn job_with_letter_at(station: Int, has_leaflet: Bool) -> Job {
  var job = job_of(alike(1, 2, has_leaflet))
  gather(edit job, piece(1))
  _ = move(edit job, station)
  job
}

fn sends_nothing(orders: [Orders]) -> Bool {
  not orders.any(each => each.seal or each.gate is :mail(_))
}

test "a letter that's out by a sheet stops the letters behind it, which may have traded pages" {
  var job = job_of(alike(10, 2))
  for letter in 1..=4 {
    gather(edit job, piece(u64(letter)))
    expect move(edit job)[0].release
  }

  expect job.measure(each(500, 1100)) == :stop
  expect job.doubtful() == [
    Doubtful { station: 1, piece: piece(4), condition: :unsealed },
    Doubtful { station: 2, piece: piece(3), condition: :unsealed },
    Doubtful { station: 3, piece: piece(2), condition: :unsealed },
    Doubtful { station: 4, piece: piece(1), condition: :unsealed },
  ]
  expect job.take_reprints() == [piece(4, 2), piece(3, 2), piece(2, 2), piece(1, 2)]

  job.resume()
  for _ in 2..=4 {
    expect sends_nothing(move(edit job)) and job.measure(800) == :carry_on
  }

  expect sends_nothing(move(edit job, 5)) and job.is_line_clear()
}

test "a letter passes, is reprinted alone or stops the line, by how far out it reads" {
  (reading, order, reprinted) = each<(u32, GaugeOrder, List<u64>)>(
    (740, :carry_on, []),
    (739, :carry_on, [1]),
    (651, :carry_on, [1]),
    (949, :carry_on, [1]),
    (950, :stop, [2, 1]),
    (1100, :stop, [2, 1]),
    (650, :stop, [2, 1]),
    (0, :stop, [2, 1]),
  )

  var job = job_of(alike(2, 2))
  gather(edit job, piece(1))
  _ = move(edit job, 4)
  gather(edit job, piece(2))
  expect job.measure(reading) == order
  expect job.take_reprints() == reprinted.map(letter => piece(letter, 2))

  orders = move(edit job)[0]
  expect orders.seal == reprinted.is_empty() and orders.stop == (order is :stop)
}

test "a pocket that's already in doubt isn't judged" {
  var job = job_with_letter_at(4, false)
  job.jam(4)
  job.resume()
  expect job.measure(each(0, 1100)) == :carry_on and not move(edit job)[0].stop
}

test "a missed leaflet stops the line only if it's as thick as half a sheet" {
  (leaflet, order) = each<(u32, GaugeOrder)>((450, :stop), (150, :stop), (149, :carry_on))
  var job = job_of(alike(1, 2, true), lot: Paper { ..paper, leaflet })
  gather(edit job, piece(1))
  _ = move(edit job, 4)
  expect job.measure(800) == order and job.take_reprints() == [piece(1, 2)]
}

test "a short or thick reading stops the line whatever the pocket read before" {
  var job = job_with_letter_at(4, true)
  expect job.measure(each(1250, 1101, 1399)) == :carry_on
  expect job.measure(each(1100, 0, 1400, 1550)) == :stop
  expect job.take_reprints() == [piece(1, 2)]
}

test "an unfinished letter is judged by the sheets that were gathered" {
  var job = job_of(alike(1, 3, true))
  first = Sheet { piece: piece(1), page: 1, pages: 3 }
  expect job.read_sheet(first, 100) == :gather
  expect job.read_sheet(Sheet { ..first, page: 3 }, 100) == :divert(:missing_pages)
  expect not move(edit job, 4).any(orders => orders.add_leaflet)
  expect job.measure(each(500, 351, 649)) == :carry_on
  expect job.measure(each(350, 650)) == :stop
}

test "a withdrawn or superseded letter is judged with a leaflet just if one was ordered" {
  (station, right, short) = each<(Int, u32, u32)>((1, 800, 500), (2, 1250, 800), (3, 1250, 800))
  var job = job_with_letter_at(station, true)
  is_withdrawn = each(false, true)
  if is_withdrawn { job.withdraw(1) } else { job.reprint(1) }
  _ = move(edit job, 4 - station)

  expect job.measure(each(right, right + 149)) == :carry_on
  expect job.measure(each(short, right + 150)) == :stop
  expect job.take_reprints() == if is_withdrawn { [] } else { [piece(1, 2)] }
  expect job.look_up(1)?.stage == if is_withdrawn { :withdrawn } else { :awaited }
}

// The first page of letter 1 has to wait for this many moves. So does any other sheet.
fn expect_wait(edit job: Job, moves: Int) {
  first = Sheet { piece: piece(1), page: 1, pages: 2 }
  job.resume()
  for _ in 0..moves {
    expect job.read_sheet(first, 100) == :wait and job.read_sheet(none, 100) == :wait
    _ = move(edit job)
  }

  expect job.read_sheet(first, 100) == :gather
}

test "sheets wait while the pocket at station 1 is in doubt, since the gauge won't judge it" {
  (station, moves) = each((whole_line, 2), (0, 2), (1, 2), (2, 1), (3, 0))
  var job = job_of(alike(10, 2))
  job.jam(station)
  expect_wait(edit job, moves)
}

test "they wait for two moves after a restart, or a stop at the gauge" {
  var job = job_of(alike(10, 2))
  if each(true, false) {
    job = Job.restore(job.next_part()).job
  } else {
    expect job.measure(500) == :stop
  }

  expect_wait(edit job, 2)
}

test "a letter that's partly gathered waits for station 1 too, and then carries on" {
  var job = job_of(alike(10, 2))
  first = Sheet { piece: piece(1), page: 1, pages: 2 }
  expect job.read_sheet(first, 100) == :gather
  job.jam(2)
  job.resume()
  expect job.read_sheet(Sheet { ..first, page: 2 }, 100) == :wait
  expect not move(edit job)[0].release
  expect job.read_sheet(Sheet { ..first, page: 2 }, 100) == :gather and job.take_reprints() == []
}
