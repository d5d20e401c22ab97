import ../envelopes { Job, whole_line }
import ../ledger { Piece }
import ../machine { Layout, Paper }
import ../pocket { Sheet }
import ../reasons { Reason }
import ./samples {
  alike, controller_layout, controller_paper, feed, job_of, letter_of, letters, move, paper, piece,
  sheet, short_layout, small_job,
}

test "a job needs a sound list and a sound machine" {
  expect Job.new(7, letters + letters, short_layout, paper) fails :listed_twice(1)
  expect Job.new(7, letters, Layout { ..short_layout, gate: 0 }, paper) fails :stations_out_of_order
}

test "a job is refused for its stations, then its tolerance, its allowance and its list" {
  repeated = alike(1, 2) + alike(1, 2)
  list = repeated + [letter_of(15)]
  wide = Paper { ..controller_paper, tolerance: 150 }
  expect job_of(list, Layout { ..controller_layout, gate: 5 }, wide) fails :stations_out_of_order
  expect job_of(list, lot: wide) fails :tolerance_too_wide
  expect job_of(list, lot: controller_paper) fails :allowance_too_wide
  expect job_of(repeated, lot: controller_paper) fails :listed_twice(1)
  expect job_of([], lot: wide) fails :tolerance_too_wide
}

test "a job needs a thickness for leaflets only if one of its letters has one" {
  no_leaflets = Paper { ..paper, leaflet: 0 }
  expect Job.new(7, letters, short_layout, no_leaflets) fails :tolerance_too_wide
  expect Job.new(7, letters[..1], short_layout, no_leaflets) succeeds
}

test "a letter's pages are gathered, and then the next sheet waits" {
  var job = small_job()
  for page in 1..=3 { expect feed(edit job, 3, u16(page)) == :gather }
  expect feed(edit job, 1, 1) == :wait
  expect job.look_up(3)?.stage == :on_line and job.look_up(1)?.stage == :awaited
  expect job.take_reprints() == []
}

test "a stray sheet is diverted, and the letter around it carries on" {
  (stray, reason) = each<(Sheet?, Reason)>(
    (none, :unreadable),
    (Sheet { ..sheet(2, 2), piece: Piece { ..piece(2), job: 8 } }, :unknown),
    (sheet(4, 2), :unknown),
    (sheet(2, 2, 0), :unknown),
    (sheet(2, 2, 2), :unknown),
    (sheet(2, 0), :unknown),
    (sheet(2, 3), :unknown),
    (Sheet { ..sheet(2, 2), pages: 3 }, :wrong_page_count),
    (sheet(2, 1), :duplicate),
  )

  var job = small_job()
  expect feed(edit job, 2, 1) == :gather
  expect job.read_sheet(stray, 100) == :divert(reason)
  expect feed(edit job, 2, 2) == :gather
  expect job.take_reprints() == []
}

test "an unreadable page in the middle of a letter leads to a reprint" {
  var job = small_job()
  expect feed(edit job, 3, 1) == :gather
  expect job.read_sheet(none, 100) == :divert(:unreadable)
  expect feed(edit job, 3, 3) == :divert(:missing_pages)
  expect job.take_reprints() == [piece(3, 2)]
}

test "a letter without its first page is reprinted once" {
  var job = small_job()
  expect feed(edit job, 3, 2) == :divert(:missing_pages)
  expect feed(edit job, 3, 3) == :divert(:superseded)
  expect job.take_reprints() == [piece(3, 2)]
}

test "a letter without its last page is reprinted when the next one begins" {
  var job = small_job()
  expect feed(edit job, 2, 1) == :gather
  expect feed(edit job, 3, 1) == :wait
  expect job.take_reprints() == [piece(2, 2)]
}

test "two sheets that are stuck together are diverted" {
  var job = small_job()
  expect job.read_sheet(sheet(1, 1), 200) == :divert(:wrong_thickness)
  expect job.take_reprints() == [piece(1, 2)]
}

test "only the latest printing is gathered, and only once its order has been taken" {
  var job = small_job()
  job.reprint(2)
  expect feed(edit job, 2, 1) == :divert(:superseded)
  expect feed(edit job, 2, 1, 2) == :divert(:unknown)
  expect job.take_reprints() == [piece(2, 2)]
  expect feed(edit job, 2, 1, 2) == :gather
  expect feed(edit job, 2, 2) == :divert(:superseded)
  expect feed(edit job, 2, 2, 2) == :gather
}

test "a withdrawn letter's sheets are diverted" {
  var job = small_job()
  job.withdraw(1)
  expect feed(edit job, 1, 1) == :divert(:withdrawn)
}

// The first page of letter 1 has to wait for this many moves. So does any other sheet.
fn expect_wait(edit job: Job, moves: Int) {
  first = Sheet { piece: piece(1), page: 1, pages: 2 }
  job.resume()
  for _ in 0..moves {
    expect job.read_sheet(first, 100) == :wait and job.read_sheet(none, 100) == :wait
    _ = move(edit job)
  }

  expect job.read_sheet(first, 100) == :gather
}

test "sheets wait while the pocket at station 1 is in doubt, since the gauge won't judge it" {
  (station, moves) = each((whole_line, 2), (0, 2), (1, 2), (2, 1), (3, 0))
  var job = job_of(alike(10, 2))
  job.jam(station)
  expect_wait(edit job, moves)
}

test "they wait for two moves after a restart, or a stop at the gauge" {
  var job = job_of(alike(10, 2))
  if each(true, false) {
    job = Job.restore(job.next_part()).job
  } else {
    expect job.measure(500) == :stop
  }

  expect_wait(edit job, 2)
}

test "a letter that's partly gathered waits for station 1 too, and then carries on" {
  var job = job_of(alike(10, 2))
  first = Sheet { piece: piece(1), page: 1, pages: 2 }
  expect job.read_sheet(first, 100) == :gather
  job.jam(2)
  job.resume()
  expect job.read_sheet(Sheet { ..first, page: 2 }, 100) == :wait
  expect not move(edit job)[0].release
  expect job.read_sheet(Sheet { ..first, page: 2 }, 100) == :gather and job.take_reprints() == []
}
