fn letter(id: u64, pages: u16 = 1) -> Letter { Letter { id, pages, has_leaflet: false } }

fn piece(id: u64, printing: Int) -> Piece { Piece { job: 7, letter: id, printing } }

fn two_letters() -> Ledger { Ledger.new(7, [letter(10), letter(20)]) }

test "a list with a repeated or empty letter is refused" {
  expect Ledger.new(7, [letter(1), letter(2), letter(1)]) fails :listed_twice(1)
  expect Ledger.new(7, [letter(1), letter(2, 0)]) fails :no_pages(2)
}

test "reprint orders are handed over once, oldest first" {
  var ledger = two_letters()
  for id in [20, 10, 20] { ledger.reprint(u64(id)) }
  expect ledger.take_reprints() == [piece(20, 2), piece(10, 2)]
  expect ledger.take_reprints() == []

  ledger.reprint(10)
  expect ledger.take_reprints() == [piece(10, 3)]
}

test "a withdrawn letter isn't reprinted, even if the order was already waiting" {
  var ledger = two_letters()
  ledger.reprint(10)
  ledger.withdraw(10)
  ledger.withdraw(10)
  expect ledger.reprint(10) fails :wrong_stage(:withdrawn)
  expect ledger.take_reprints() == []
}

test "a letter that isn't on the list can't be reprinted or withdrawn" {
  var ledger = two_letters()
  expect ledger.reprint(30) fails :unknown_letter
  expect ledger.withdraw(30) fails :unknown_letter
}

type LetterId = Int where 0 <= it <= 3

type Step =
  | gather
  | send
  | confirm
  | miss
  | reprint
  | withdraw
  | hand_over
  | end_feed
  | save
  | restore

fn Ledger.try_step(edit self, step: Step, id: u64) {
  entry = @entries[id]
  current = piece(id, entry.printing)
  match step {
    :gather => if entry.stage is :awaited { @put_on_line(current) }
    :send => if entry.stage is :on_line { @send(current) }
    :confirm => @confirm_mailed(current) catch _ {}
    :miss => @report_not_mailed(current) catch _ {}
    :reprint => @reprint(id) catch _ {}
    :withdraw => @withdraw(id) catch _ {}
    :hand_over => _ = @take_reprints()
    :end_feed => @spoil_all(:awaited)
    :save | :restore => {}
  }
}

test "a ledger's changes bring a snapshot up to date" (steps: List<(Step, LetterId)>) {
  var ledger = Ledger.new(7, [letter(2), letter(0), letter(3), letter(1)]), snapshot = Snapshot {}
  for (step, id) in steps + [(Step.save, 0)] {
    ledger.try_step(step, u64(id))
    if step is not :save | :restore { continue }
    snapshot.apply(ledger.take_changes())
    expect snapshot.entries.values() == ledger.entries.values()
    expect snapshot.reprints == ledger.reprints
    if step is :restore {
      ledger = Ledger.from_snapshot(7, snapshot) else panic("it was refused")
    }
  }
}

test "changes don't repeat the entries or the orders that were given before" {
  var ledger = two_letters()
  ledger.reprint(10)
  expect ledger.take_changes().entries.size == 2
  expect ledger.take_changes() == Changes { entries: [], kept_reprints: 1, new_reprints: [] }

  ledger.reprint(20)
  reordered = Entry { letter: letter(20), printing: 2, stage: :to_reprint }
  expect ledger.take_changes()
    == Changes { entries: [reordered], kept_reprints: 1, new_reprints: [20] }
}

test "a snapshot that no ledger could have left is refused" {
  sound = Entry { letter: letter(10), printing: 1, stage: :on_line }
  entry = each(
    sound,
    Entry { ..sound, letter: letter(20) },
    Entry { ..sound, letter: letter(10, 0) },
    Entry { ..sound, printing: 0 },
    Entry { ..sound, printing: Int.max_value() },
    Entry { ..sound, stage: :to_reprint },
  )

  var snapshot = Snapshot {}
  snapshot.entries[10] = entry
  expect (Ledger.from_snapshot(7, snapshot) is not none) == (entry == sound)
}
