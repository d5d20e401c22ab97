import ../envelopes { Job }
import ../ledger { Piece, Reconciliation }
import ./samples {
  bring_to, feed, gate_orders, job_of, letters, move, piece, short_layout, small_job,
}

fn mail(edit job: Job, letter: u64) {
  _ = bring_to(edit job, letter, 7)
  job.confirm_mailed(piece(letter))
}

test "a job closes when its last letter is mailed or withdrawn, and not before" {
  var job = small_job()
  expect job.close() fails :letters_outstanding(3)
  mail(edit job, 1)
  job.withdraw(2)
  _ = bring_to(edit job, 3, 7)
  expect job.close() fails :letters_outstanding(1)
  expect not job.is_closed()

  job.confirm_mailed(piece(3))
  expect job.close() == Reconciliation { mailed: 2, withdrawn: 1, outstanding: [] }
  expect job.is_closed() and feed(edit job, 1, 1) == :divert(:duplicate)
}

test "an empty list closes at once" {
  var job = job_of([], short_layout)
  expect job.close() == Reconciliation { mailed: 0, withdrawn: 0, outstanding: [] }
}

test "a job doesn't close with a withdrawn letter still in the machine" {
  var job = small_job()
  expect feed(edit job, 3, 1) == :gather
  for letter in 1..=3 { job.withdraw(u64(letter)) }
  expect job.close() fails :line_not_clear
  _ = move(edit job, 7)
  expect job.close().withdrawn == 3
}

test "a reconciliation says where each outstanding letter is" {
  var job = small_job()
  mail(edit job, 2)
  _ = bring_to(edit job, 3, 1)
  account = job.reconcile()
  expect account.mailed == 1 and account.withdrawn == 0
  expect account.outstanding.map(entry => (entry.letter.id, entry.stage))
    == [(1, :awaited), (3, :on_line)]
}

test "outstanding letters keep the list's order, whatever has happened to them" {
  var job = job_of([letters[2], letters[0], letters[1]], short_layout)
  _ = bring_to(edit job, 2, 6)
  job.reprint(3)
  expect job.reconcile().outstanding.map(entry => (entry.letter.id, entry.stage))
    == [(3, :to_reprint), (1, :awaited), (2, :sent)]
}

test "the end of the feed reprints letters that were never seen or never finished" {
  var job = small_job()
  _ = bring_to(edit job, 2, 1)
  expect feed(edit job, 3, 1) == :gather
  job.end_of_feed()
  expect job.take_reprints() == [piece(1, 2), piece(3, 2)]
}

test "the end of the feed leaves a complete letter in the gatherer alone" {
  var job = small_job()
  expect feed(edit job, 1, 1) == :gather
  job.end_of_feed()
  expect job.take_reprints() == [piece(2, 2), piece(3, 2)]
}

test "only a letter that the gate sent can be confirmed, and that's final" {
  var job = small_job()
  expect job.confirm_mailed(piece(1)) fails :wrong_stage(:awaited)
  expect job.confirm_mailed(piece(9)) fails :unknown_letter
  _ = bring_to(edit job, 1, 6)
  expect job.confirm_mailed(Piece { ..piece(1), job: 8 }) fails :wrong_printing
  job.confirm_mailed(piece(1))
  expect job.report_not_mailed(piece(1)) fails :wrong_stage(:mailed)
  expect job.reprint(1) fails :wrong_stage(:mailed)
  expect job.withdraw(1) fails :wrong_stage(:mailed)
}

test "an envelope that missed the tray is reprinted, and late reports of it are refused" {
  var job = small_job()
  _ = bring_to(edit job, 1, 6)
  job.report_not_mailed(piece(1))
  expect job.take_reprints() == [piece(1, 2)]
  expect gate_orders(bring_to(edit job, 1, 6, 2)) == [:mail(piece(1, 2))]
  expect job.report_not_mailed(piece(1)) fails :wrong_printing
  expect job.confirm_mailed(piece(1)) fails :wrong_printing
  job.confirm_mailed(piece(1, 2))
}
