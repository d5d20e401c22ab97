// Runs whole jobs on a model of the machine that has real sheets in it, and many faults. The model
// does only what it's told, and judges the library by the paper that ends up in each envelope.

import random
import ../envelopes { Job, Orders, whole_line }
import ../ledger { Letter, Piece }
import ../pocket { Sheet }
import ./samples { job_id, layout, paper }

type Envelope {
  sheets: List<Sheet> = [],
  leaflets: Int = 0,
  is_sealed: Bool = false,
  was_in_jam: Bool = false,
}

type Room {
  job: Job,
  // A letter's id is its position here.
  letters: List<Letter>,
  rng: random.Rng,
  // Each fault happens at one chance in this many, or never if it's 0.
  odds: Int,
  feeder: List<Sheet> = [],
  reject_bin: List<Sheet> = [],
  // The gatherer, and then the track.
  stations: List<Envelope>,
  moves: u32 = 0,
  tray: List<Piece> = [],
  // The latest printing that was ordered of each letter.
  printings: List<Int>,
  withdrawn: Set<u64> = Set(),
}

fn Room.new(seed: u64, count: Int, odds: Int) -> Room {
  var rng = random.new(seed), letters = List<Letter>()
  for id in 0..count {
    letters.push(Letter {
      id: u64(id),
      pages: u16(1 + rng.below(4)),
      has_leaflet: rng.below(2) == 0,
    })
  }

  job = Job.new(job_id, letters, layout, paper)
  stations = List.filled(Int(layout.gate) + 1, Envelope {})
  var room = Room { job, letters, rng, odds, stations, printings: List.filled(count, 1) }
  for letter in letters {
    room.print(Piece { job: job_id, letter: letter.id, printing: 1 })
  }

  room
}

fn Room.goes_wrong(edit self) -> Bool { @odds > 0 and @rng.below(@odds) == 0 }

fn Room.sheets_of(self, piece: Piece) -> List<Sheet> {
  pages = @letters[Int(piece.letter)].pages
  List.filled_by(pages, at => Sheet { piece, page: u16(at + 1), pages })
}

// The printer may lose a sheet, or print it twice.
fn Room.print(edit self, piece: Piece) {
  for sheet in @sheets_of(piece) {
    if not @goes_wrong() { @feeder.push(sheet) }
    if @goes_wrong() { @feeder.push(sheet) }
  }
}

fn Room.print_reprints(edit self) {
  for piece in @job.take_reprints() {
    expect piece.printing == @printings[Int(piece.letter)] + 1 and not @withdrawn.has(piece.letter)
    @printings[Int(piece.letter)] = piece.printing
    @print(piece)
  }
}

// The reader may miss a code, or pull a second sheet along under the first.
fn Room.feed(edit self) {
  if @feeder.is_empty() { return }
  count = if @feeder.size > 1 and @goes_wrong() { 2 } else { 1 }
  code = if @goes_wrong() { none } else { some(@feeder[0]) }
  match @job.read_sheet(code, u32(count * 100 - 20 + @rng.below(41))) {
    :wait => return
    :gather => @stations[0].sheets.extend(@feeder[..count])
    :divert(_) => @reject_bin.extend(@feeder[..count])
  }

  @feeder.remove_range(0, count)
}

// The report of a move may be lost.
fn Room.move(edit self) {
  @reject_bin.extend(@stations.remove(layout.gate).sheets)
  @stations.insert(1, Envelope {})
  @moves += 1
  if @goes_wrong() { return }

  orders = @job.advance(@moves)
  @print_reprints()
  @obey(orders)
  if orders.stop or @measure() { @job.resume() }
}

fn Room.obey(edit self, orders: Orders) {
  if orders.release { @stations.swap(0, 1) }
  if orders.add_leaflet and not @goes_wrong() { @stations[layout.leaflet_feeder].leaflets += 1 }
  if orders.seal {
    _ = @inspect(@stations[layout.sealer])
    @stations[layout.sealer].is_sealed = true
  }

  :mail(piece) = orders.gate else return
  expect @inspect(@stations[layout.gate]) == piece and @stations[layout.gate].is_sealed
  if @goes_wrong() {
    @job.report_not_mailed(piece)
  } else {
    @stations[layout.gate] = Envelope {}
    @tray.push(piece)
    @job.confirm_mailed(piece)
  }
}

// Opens an envelope that's about to be sealed or mailed, and returns whose it is.
fn Room.inspect(self, envelope: Envelope) -> Piece {
  piece = envelope.sheets[0].piece
  expect envelope.sheets == @sheets_of(piece)
  expect envelope.leaflets == if @letters[Int(piece.letter)].has_leaflet { 1 } else { 0 }
  expect piece.printing == @printings[Int(piece.letter)] and not @withdrawn.has(piece.letter)
  expect not envelope.was_in_jam
  piece
}

// The gauge is out by up to its tolerance, and may not report at all. Returns whether to stop.
fn Room.measure(edit self) -> Bool {
  if @goes_wrong() { return false }
  envelope = @stations[layout.gauge]
  actual = 200 + 300 * envelope.sheets.size + 450 * envelope.leaflets
  @job.measure(u32(actual - 60 + @rng.below(121))) is :stop
}

// Trades sheets between the pockets around a station, which the gauge couldn't notice.
fn Room.jam(edit self) {
  station = @rng.below(@stations.size)
  (first, last) = (max(station - 1, 0), min(station + 1, Int(layout.gate)))
  for at in first..=last {
    @stations[at].was_in_jam = true
    if @stations[at].sheets.pop() is some(sheet) {
      @stations[first + @rng.below(last - first + 1)].sheets.push(sheet)
    }
  }

  @job.jam(if @goes_wrong() { whole_line } else { station })
  if @goes_wrong() { @move() }
  @job.resume()
}

// An operator reprints or withdraws a letter, feeds old paper again, or drops a sheet in a pocket.
fn Room.meddle(edit self) {
  letter = u64(@rng.below(@letters.size))
  is_in_tray = @tray.any(piece => piece.letter == letter)
  match @rng.below(4) {
    0 => if not is_in_tray and not @withdrawn.has(letter) { @job.reprint(letter) }
    1 => if not is_in_tray {
      @job.withdraw(letter)
      @withdrawn.add(letter)
    }
    2 => @feeder = replace(edit @reject_bin, []) + @feeder
    else => if @reject_bin.pop() is some(sheet) {
      @stations[@rng.below(layout.gauge)].sheets.push(sheet)
    }
  }
}

fn Room.run(edit self, cycles: Int) {
  for _ in 0..cycles {
    for _ in 0..=@rng.below(3) { @feed() }
    @move()
    if @goes_wrong() { @jam() }
    if @goes_wrong() { @meddle() }
    if @feeder.is_empty() { @job.end_of_feed() }
    @print_reprints()
  }
}

// Runs without faults until the job closes, and checks the tray against the list.
fn Room.finish(edit self) {
  @odds = 0
  for _ in 0..1000 {
    @run(1)
    if @job.reconcile().outstanding.is_empty() and @job.is_line_clear() { break }
  }

  account = @job.close()
  wanted = @letters.map(letter => letter.id).filter(id => not @withdrawn.has(id))
  expect @tray.map(piece => piece.letter).sorted() == wanted
  expect account.mailed == @tray.size and account.withdrawn == @withdrawn.size
}

type LetterCount = Int where 1 <= it <= 15
type Odds = Int where 4 <= it <= 40

test "whatever goes wrong, each letter that's wanted is mailed once, whole and alone" (
  seed: u64,
  count: LetterCount,
  odds: Odds,
) {
  var room = Room.new(seed, count, odds)
  room.run(80)
  room.finish()
}

test "nothing is reprinted or diverted if nothing goes wrong" (seed: u64, count: LetterCount) {
  var room = Room.new(seed, count, 0)
  room.finish()
  expect room.reject_bin == [] and room.printings.all(printing => printing == 1)
}

test "a long job gets most of its letters out while the faults go on" {
  var room = Room.new(each(1, 2, 3), 200, 50)
  room.run(2000)  // Many of these go on the reject bin, which is fed again and again.
  expect room.tray.size > 180 and room.printings.any(printing => printing > 2)
  room.finish()
}
