import ../envelopes { Diversion, whole_line }
import ../ledger { Letter, Reconciliation }
import ../machine { Layout, Paper }
import ./runs { Run, up_to_third_letter }
import ./samples { alike, controller_layout, idle, move, paper, piece }

fn restarted_at_third_letter() -> Run {
  var run = up_to_third_letter()
  run.restart()
  run
}

test "a restart keeps each letter's place, and reprints those that were on the line" {
  var run = restarted_at_third_letter()
  expect run.job.reconcile().mailed == 2
  expect run.state_of(3) == (1, :sent) and run.state_of(10) == (1, :awaited)
  expect run.job.doubtful() == []
  expect run.job.take_reprints() == [4, 5, 6, 7, 8, 9].map(letter => piece(u64(letter), 2))
}

test "a restart stops the line, and empties all of it at the gate" {
  var run = restarted_at_third_letter()
  expect run.feed(10) == :wait
  run.job.resume()
  expect run.feed(10) == :wait
  for count in 0..7 {
    orders = run.job.advance(u32(count))
    expect run.job.last_move == u32(count) and not orders.stop and orders.release == (count == 0)
    expect orders.gate == :divert(Diversion { piece: none, reason: :jam })
    expect not run.job.is_line_clear()
  }

  expect move(edit run.job) == [idle] and run.job.is_line_clear()
  expect run.feed(4) == :divert(:superseded) and run.feed(1) == :divert(:duplicate)
  expect run.feed(10) == :gather
}

test "a restored job stops again if the track moves before it's resumed" {
  var run = restarted_at_third_letter()
  expect move(edit run.job)[0].stop
}

test "a letter that the gate was told to mail waits for the caller, through any restarts" {
  var run = restarted_at_third_letter()
  for _ in 0..each(0, 1, 2) {
    if each(false, true) { run.store() }
    run.restart()
  }

  expect run.job.withdraw(3) fails :wrong_stage(:sent)
  expect run.job.reprint(3) fails :wrong_stage(:sent)
  run.mail_the_rest()
  expect run.state_of(3) == (1, :sent)
  expect run.job.close() fails :letters_outstanding(1)

  is_in_tray = each(true, false)
  if is_in_tray {
    run.tray.push(3)
    run.job.confirm_mailed(piece(3))
  } else {
    run.job.report_not_mailed(piece(3))
    expect run.state_of(3) == (2, :to_reprint)
  }

  run.mail_the_rest()
  expect run.state_of(3) == (if is_in_tray { 1 } else { 2 }, :mailed)
  expect run.job.close().mailed == 10 and run.tray.sorted() == [1, 2, 3, 4, 5, 6, 7, 8, 9, 10]
}

test "a restart keeps withdrawals, and reprints whether or not they were handed over" {
  var run = Run.new(alike(10))
  if each(false, true) { run.store() }
  run.job.withdraw(5)
  run.job.reprint(6)
  expect run.job.take_reprints() == [piece(6, 2)]
  run.job.reprint(7)
  expect run.feed(2) == :gather
  for _ in 0..each(1, 2) {
    run.store()
    run.restart()
  }

  expect run.job.take_reprints() == [piece(7, 2), piece(2, 2)] and run.job.take_reprints() == []
  run.job.resume()
  _ = move(edit run.job, 2)
  expect run.feed(5) == :divert(:withdrawn)
  for letter in [2, 6, 7] { expect run.feed(u64(letter)) == :divert(:superseded) }
  if each(true, false) {
    expect run.feed(6, 2) == :gather
  } else {
    run.job.end_of_feed()
    expect run.job.take_reprints().has(piece(6, 3))
  }
}

test "the letters on the line are reprinted in the list's order, after the waiting orders" {
  var run = Run.new(alike(5).reversed())
  for letter in [3, 5, 4] {
    expect run.feed(u64(letter)) == :gather
    _ = move(edit run.job)
  }

  for letter in [1, 2] {
    run.job.reprint(u64(letter))
    run.store()
  }

  run.restart()
  expect run.job.take_reprints().map(order => order.letter) == [1, 2, 5, 4, 3]
}

test "a closed job comes back closed, with a clear line and the same account" {
  var run = restarted_at_third_letter()
  run.job.confirm_mailed(piece(3))
  run.job.withdraw(10)
  run.mail_the_rest()
  account = run.job.close()
  expect account == Reconciliation { mailed: 9, withdrawn: 1, outstanding: [] }
  if each(false, true) { run.job.jam(whole_line) }
  for _ in 0..2 {
    run.store()
    run.restart()
    expect run.job.is_closed() and run.job.is_line_clear() and run.job.reconcile() == account
    expect run.job.close() == account and run.feed(1) == :divert(:duplicate)
  }
}

test "a job whose close wasn't stored has to empty the line again, even with no letters" {
  var run = Run.new([])
  run.store()
  _ = run.job.close()
  run.restart()
  expect not run.job.is_closed()
  expect run.job.close() fails :line_not_clear
}

test "a restored job says what differs from the way that it was begun" {
  job = restarted_at_third_letter().job
  letters = alike(10)
  expect job.mismatch(7, letters, controller_layout, paper) is none
  expect job.mismatch(8, letters, controller_layout, paper) == :other_id
  expect job.mismatch(7, letters, Layout { ..controller_layout, jam_reach: 2 }, paper)
    == :other_stations
  expect job.mismatch(7, letters, controller_layout, Paper { ..paper, leaflet: 451 })
    == :other_paper

  other: List<Letter> = each(
    alike(9),
    alike(11),
    letters.reversed(),
    letters.map(letter => Letter { ..letter, pages: if letter.id == 4 { 2 } else { 1 } }),
    letters.map(letter => Letter { ..letter, has_leaflet: letter.id == 10 }),
  )

  expect job.mismatch(7, other, controller_layout, paper) == :other_list
}
