// A record from before paper had an allowance. Don't write it again with a later build.

import codec
import ../envelopes { Job }
import ../ledger { Letter }
import ./runs { Run }
import ./samples { controller_layout, controller_paper, job_id, paper, piece }

const letters: List<Letter> = [
  Letter { id: 1, pages: 1, has_leaflet: false },
  Letter { id: 2, pages: 12, has_leaflet: false },
]

// Its three parts were stored at the start, before letter 1 was mailed, and after.
const old_hex: List<Text> = [
  "454e564c494e45310000000000000064ffffffffffffff9b844e8595863eb608f282d6ac63ec0083f162438a",
  "abed0040a203ee07771239b501c0c290832f3ed85daaf601010001c0c290832f3ed85daaf60c020085551980",
  "294830365d3a5e19c201192c0118c81864183c854048f550a9a1d5a472fd05020401070770dce800024fa463",
  "70dce800024fa4630000000000000025ffffffffffffffda82d6ac63ec0083f162438aabed0040a103ee0777",
  "1239b501c01ecd832f3ed85daaf601010092218d08a0e281b0",
  "92218d08a0e281b00000000000000025ffffffffffffffda82d6ac63ec0083f162438aabed0040a103ee0777",
  "1239b501c06502832f3ed85daaf60101000a2669724d105e1b",
]

fn old_run() -> Run {
  stored = codec.from_hex(old_hex.join("")) else panic("it's hex")
  Run { id: job_id, job: Job.restore(stored).job, parts: [stored] }
}

test "an old record restores, and its job carries on and can be restarted again" {
  var run = old_run()
  expect run.job.mismatch(job_id, letters, controller_layout, paper) is none
  expect run.job.mismatch(job_id, letters, controller_layout, controller_paper) == :other_paper
  expect run.state_of(1) == (1, :mailed) and run.state_of(2) == (1, :awaited)
  run.empty_the_line()
  expect run.pass_through(piece(2), 3861) == :diverted
  expect run.job.take_reprints() == [piece(2, 2)]

  if each(false, true) {
    run.store()
    run.restart()
    run.empty_the_line()
  }

  expect run.pass_through(piece(2, 2), 3860) == :mailed
  account = run.job.close()
  run.store()
  run.restart()
  expect run.job.is_closed() and run.job.reconcile() == account and account.mailed == 2
  expect run.job.mismatch(job_id, letters, controller_layout, paper) is none
}
