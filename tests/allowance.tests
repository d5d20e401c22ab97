// Jobs on paper that runs a little thick or thin, and the limits on their allowance. gauge.tests
// has the single readings.

import ../ledger { Letter }
import ../machine { Paper }
import ./runs { Run }
import ./samples { controller_layout, controller_paper, job_id, job_of, letter_of, piece }

test "a sheet at the reader gets no allowance" {
  expect controller_paper.is_one_sheet(each(51, 149))
    and not controller_paper.is_one_sheet(each(50, 150))
}

test "a lot that's thick or thin costs no reprint, unless there's no allowance for it" {
  (sheet, allowance, reprinted) =
    each<(u32, u32, List<u64>)>((306, 6, []), (294, 6, []), (306, 0, [11, 12]))

  letters = List.filled_by(12, at => letter_of(u16(at + 1)))
  var run = Run.new(letters, Paper { ..controller_paper, allowance })
  for letter in letters {
    outcome = run.pass_through(piece(letter.id), 200 + sheet * letter.pages)
    expect outcome == if reprinted.has(letter.id) { :diverted } else { :mailed }
  }

  expect run.job.take_reprints() == reprinted.map(letter => piece(letter, 2))
  if reprinted.is_empty() { expect run.job.close().mailed == 12 }
}

test "a restored job has its allowance, and paper with another is other paper" {
  letters = [letter_of(12)]
  var run = Run.new(letters, controller_paper)
  run.store()
  run.restart()
  expect run.job.mismatch(job_id, letters, controller_layout, controller_paper) is none
  other = Paper { ..controller_paper, allowance: each(5, 0) }
  expect run.job.mismatch(job_id, letters, controller_layout, other) == :other_paper
  run.empty_the_line()
  expect run.pass_through(piece(12), 3932) == :mailed
}

test "a job is refused if a stray sheet could pass in any of its letters" {
  long = letter_of(each(15, 40, u16.max_value()))
  letters: List<Letter> = each([long], [letter_of(1), long, letter_of(2)])
  expect job_of(letters, lot: controller_paper) fails :allowance_too_wide
  _ = job_of(letters, lot: Paper { ..controller_paper, allowance: 0 })
}

// With an allowance of 60, one thick sheet and two thin ones can both read 620.
test "the stray sheet's own allowance counts toward the limit" {
  too_wide = Paper { ..controller_paper, allowance: 60 }
  expect job_of([letter_of(1)], lot: too_wide) fails :allowance_too_wide
  _ = job_of([letter_of(1)], lot: Paper { ..controller_paper, allowance: 59 })
}

test "a job with leaflets is refused if one too many or too few could pass" {
  letters: List<Letter> = each([letter_of(12, true)], [letter_of(12), letter_of(1, true)])
  expect job_of(letters, lot: Paper { ..controller_paper, leaflet: 264 }) fails :allowance_too_wide
  _ = job_of(letters, lot: Paper { ..controller_paper, leaflet: 265 })
  _ = job_of([letter_of(12)], lot: Paper { ..controller_paper, leaflet: 0 })
}

// Whether any reading of these contents passes for the letter.
fn could_pass(lot: Paper, letter: Letter, sheets: Int, leaflets: Int) -> Bool {
  due = 200 + sheets * 300 + leaflets * 450
  error = 60 + sheets * lot.allowance
  for reading in (due - error)..=(due + error) {
    if lot.fits(letter, u32(reading)) { return true }
  }

  false
}

test "README.md gives the longest letter in which no sheet can stand in for a leaflet" {
  (allowance, most) = each<(u32, u16)>((1, 13), (2, 6), (3, 3), (4, 2), (6, 1), (7, 1), (10, 0))

  lot = Paper { ..controller_paper, allowance }
  for pages in 1..=(most + 1) {
    letter = letter_of(pages, true)
    hides_missed_leaflet = [1, 2, 3].any(more => could_pass(lot, letter, more + pages, 0))
    expect hides_missed_leaflet == (pages > most)
    if pages <= most {
      for sheets in 0..pages { expect not could_pass(lot, letter, sheets, 2) }
    }
  }
}

test "an empty list is accepted with any allowance" {
  _ = job_of([], lot: Paper { ..controller_paper, allowance: u32.max_value() })
}
