fn letter(id: u64, pages: u16 = 1) -> Letter { Letter { id, pages, has_leaflet: false } }

fn piece(id: u64, printing: Int) -> Piece { Piece { job: 7, letter: id, printing } }

fn two_letters() -> Ledger { Ledger.new(7, [letter(10), letter(20)]) }

test "a list with a repeated or empty letter is refused" {
  expect Ledger.new(7, [letter(1), letter(2), letter(1)]) fails :listed_twice(1)
  expect Ledger.new(7, [letter(1), letter(2, 0)]) fails :no_pages(2)
}

test "reprint orders are handed over once, oldest first" {
  var ledger = two_letters()
  for id in [20, 10, 20] { ledger.reprint(u64(id)) }
  expect ledger.take_reprints() == [piece(20, 2), piece(10, 2)]
  expect ledger.take_reprints() == []

  ledger.reprint(10)
  expect ledger.take_reprints() == [piece(10, 3)]
}

test "a withdrawn letter isn't reprinted, even if the order was already waiting" {
  var ledger = two_letters()
  ledger.reprint(10)
  ledger.withdraw(10)
  ledger.withdraw(10)
  expect ledger.reprint(10) fails :wrong_stage(:withdrawn)
  expect ledger.take_reprints() == []
}

test "a letter that isn't on the list can't be reprinted or withdrawn" {
  var ledger = two_letters()
  expect ledger.reprint(30) fails :unknown_letter
  expect ledger.withdraw(30) fails :unknown_letter
}
