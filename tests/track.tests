import ../envelopes { Orders }
import ../machine { Layout }
import ./samples {
  bring_to, diverted, feed, gate_orders, idle, job_of, letters, move, piece, short_layout,
  small_job, thickness_of,
}

test "a sound letter is released, given its leaflet, sealed and mailed" {
  var job = small_job()
  expect bring_to(edit job, 2, 7) == [
    Orders { ..idle, release: true },
    Orders { ..idle, add_leaflet: true },
    idle,
    Orders { ..idle, seal: true },
    idle,
    Orders { ..idle, gate: :mail(piece(2)) },
    idle,
  ]

  expect job.look_up(2)?.stage == :sent and job.take_reprints() == []
}

test "each order is given at the station that the layout names" {
  machine = each(
    Layout { leaflet_feeder: 1, gauge: 2, sealer: 3, gate: 4, jam_reach: 0 },
    Layout { leaflet_feeder: 4, gauge: 7, sealer: 9, gate: 12, jam_reach: 2 },
  )

  var job = job_of(letters, machine)
  expect feed(edit job, 2, 1) == :gather and feed(edit job, 2, 2) == :gather
  for station in 1..=machine.gate {
    expect move(edit job)[0] == Orders {
      release: station == 1,
      add_leaflet: station == machine.leaflet_feeder,
      seal: station == machine.sealer,
      gate: if station == machine.gate { :mail(piece(2)) } else { :idle },
      stop: false,
    }

    if station == machine.gauge { expect job.measure(thickness_of(2)) == :carry_on }
  }
}

test "a letter without a leaflet isn't given one" {
  var job = small_job()
  expect not bring_to(edit job, 3, 6).any(orders => orders.add_leaflet)
}

test "the gatherer keeps an unfinished letter while the track moves" {
  var job = small_job()
  expect feed(edit job, 2, 1) == :gather
  expect move(edit job, 9).all(orders => orders == idle)
  expect feed(edit job, 2, 2) == :gather
  expect move(edit job)[0].release
}

test "a letter that was cut short travels unsealed, and makes way for the next" {
  var job = small_job()
  expect feed(edit job, 2, 1) == :gather and feed(edit job, 3, 1) == :wait
  expect move(edit job)[0].release
  expect feed(edit job, 3, 1) == :gather
  expect move(edit job, 5)
    == [idle, idle, idle, idle, Orders { ..idle, gate: diverted(2, :missing_pages) }]
}

test "one wrong reading spoils an envelope, whatever the others say" {
  right = thickness_of(2)
  (short, thick) = (right - 149, right + 149)  // Any further out would stop the line.
  var job = small_job()
  _ = bring_to(edit job, 2, 2)
  _ = move(edit job)
  for reading in each<List<u32>>([thick], [short], [short, right], [right, short]) {
    expect job.measure(reading) == :carry_on
  }

  expect move(edit job, 3) == [idle, idle, Orders { ..idle, gate: diverted(2, :wrong_thickness) }]
  expect job.take_reprints() == [piece(2, 2)]
}

test "an envelope that was never measured isn't sealed" {
  var job = small_job()
  _ = bring_to(edit job, 1, 2)
  expect move(edit job, 4) == [idle, idle, idle, Orders { ..idle, gate: diverted(1, :unmeasured) }]
  expect job.take_reprints() == [piece(1, 2)]
}

test "a reprint or a withdrawal diverts the letter from any station before the gate" {
  var job = small_job()
  _ = bring_to(edit job, 2, each(0..Int(short_layout.gate)))
  is_withdrawn = each(false, true)
  if is_withdrawn { job.withdraw(2) } else { job.reprint(2) }

  orders = move(edit job, 7)
  expect not orders.any(each => each.seal or each.add_leaflet)
  expect gate_orders(orders) == [diverted(2, if is_withdrawn { :withdrawn } else { :superseded })]
}

test "an earlier printing on the track doesn't spoil the reprint behind it" {
  var job = small_job()
  _ = bring_to(edit job, 1, 1)
  job.reprint(1)
  expect job.take_reprints() == [piece(1, 2)]
  expect gate_orders(bring_to(edit job, 1, 6, 2)) == [diverted(1, :superseded), :mail(piece(1, 2))]
  expect job.take_reprints() == []
}

test "a second copy of a letter is diverted, and the first goes on" {
  var job = small_job()
  _ = bring_to(edit job, 1, each(1..=7))
  expect feed(edit job, 1, 1) == :divert(:duplicate)
  expect job.take_reprints() == []
}

test "it's too late to reprint or withdraw a letter at the gate" {
  var job = small_job()
  _ = bring_to(edit job, 1, 6)
  expect job.reprint(1) fails :wrong_stage(:sent)
  expect job.withdraw(1) fails :wrong_stage(:sent)
}
