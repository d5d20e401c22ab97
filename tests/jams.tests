import ../envelopes { Diversion, Doubtful, GateOrder, Orders, whole_line }
import ./samples {
  bring_to, busy_job, diverted, feed, gate_orders, idle, move, piece, small_job, thickness_of,
}

const loose_paper: GateOrder = :divert(Diversion { piece: none, reason: :jam })

test "a jam spoils what's within its reach, and nothing else" {
  var job = busy_job()
  job.jam(4)
  expect job.doubtful() == [Doubtful { station: 5, piece: piece(1), condition: :sealed }]
  expect job.take_reprints() == [piece(1, 2)]

  job.resume()
  expect gate_orders(move(edit job)) == [diverted(1, :jam)]
  expect job.measure(thickness_of(2)) == :carry_on
  expect gate_orders(move(edit job, 9)) == [loose_paper, loose_paper, :mail(piece(2))]
  expect job.doubtful() == [] and feed(edit job, 3, 2) == :gather
}

test "a jam in an unknown place spoils the whole line" {
  var job = busy_job()
  job.jam(each(whole_line, 7, Int.min_value(), Int.max_value()))
  expect job.doubtful() == [
    Doubtful { station: 0, piece: piece(3), condition: :unsealed },
    Doubtful { station: 2, piece: piece(2), condition: :unsealed },
    Doubtful { station: 5, piece: piece(1), condition: :sealed },
  ]
  expect job.take_reprints() == [piece(3, 2), piece(2, 2), piece(1, 2)]

  job.resume()
  expect not move(edit job, 7).any(orders => orders.seal or orders.gate is :mail(_))
  expect job.is_line_clear()
}

test "an envelope in a jam is listed even if its letter was withdrawn" {
  var job = busy_job()
  if each(false, true) { job.withdraw(1) }
  job.jam(5)
  job.withdraw(1)
  expect job.doubtful() == [Doubtful { station: 5, piece: piece(1), condition: :sealed }]
  expect job.take_reprints() == []
}

test "a jam that's reported twice orders one reprint" {
  var job = busy_job()
  job.jam(5)
  expect job.take_reprints() == [piece(1, 2)]
  job.jam(6)
  expect job.take_reprints() == []
}

test "sheets wait until a jam is cleared" {
  var job = small_job()
  job.jam(5)
  expect feed(edit job, 1, 1) == :wait
  job.resume()
  expect feed(edit job, 1, 1) == :gather
}

test "a jam beside an empty gatherer has it emptied before the next letter" {
  var job = small_job()
  job.jam(1)
  job.resume()
  expect feed(edit job, 1, 1) == :wait
  expect move(edit job) == [Orders { ..idle, release: true }]
  expect feed(edit job, 1, 1) == :wait and move(edit job) == [idle]
  expect feed(edit job, 1, 1) == :gather
}

test "an envelope that may have reached the tray isn't reprinted until someone has looked" {
  var job = small_job()
  _ = bring_to(edit job, 1, 6)
  job.jam(6)
  expect job.doubtful() == [Doubtful { station: 6, piece: piece(1), condition: :maybe_in_tray }]
  expect job.take_reprints() == []

  is_found = each(false, true)
  if is_found { job.confirm_mailed(piece(1)) } else { job.report_not_mailed(piece(1)) }
  expect job.take_reprints().is_empty() == is_found
  expect job.doubtful().is_empty() == is_found
}

test "a skipped or repeated move puts the whole line in doubt" {
  var job = busy_job()
  expect job.advance(each(5, 7, 0)) == Orders { ..idle, gate: diverted(1, :jam), stop: true }
  expect job.take_reprints().size == 3

  job.resume()
  expect not move(edit job)[0].stop
}

test "the count of moves may start anywhere, and wraps around" {
  var job = small_job()
  for count in [u32.max_value(), 0, 1] { expect job.advance(count) == idle }
}

test "moving the track during a jam puts the whole line in doubt" {
  var job = busy_job()
  job.jam(0)
  expect move(edit job) == [Orders { ..idle, gate: diverted(1, :jam), stop: true }]
  expect job.take_reprints().size == 3
}

type Call = read_sheet | measure | take_reprints | reprint | withdraw | end_of_feed | close

test "no call but resume ends a jam" {
  var job = busy_job()
  job.jam(0)
  match each(Call.all) {
    :read_sheet => _ = feed(edit job, 3, 2)
    :measure => _ = job.measure(0)
    :take_reprints => _ = job.take_reprints()
    :reprint => job.reprint(2)
    :withdraw => job.withdraw(2)
    :end_of_feed => job.end_of_feed()
    :close => expect job.close() fails :letters_outstanding(3)
  }

  expect move(edit job) == [Orders { ..idle, gate: diverted(1, :jam), stop: true }]
}

test "a move that's lost while a jam is cleared puts the whole line in doubt" {
  var job = busy_job()
  job.jam(0)
  job.resume()
  expect job.advance(7) == Orders { ..idle, gate: diverted(1, :jam), stop: true }
}
