// Runs whole jobs on a model of the machine that has real sheets in it, and many faults. The model
// does only what it's told, and judges the library by the paper that ends up in each envelope.
// `Room.leaves_out` says which faults it's spared, and why.

import random
import ../envelopes { Job, Orders, whole_line }
import ../ledger { Letter, Piece }
import ../machine { Layout, Paper }
import ../pocket { Sheet }
import ./samples { job_id }

type Envelope {
  sheets: List<Sheet> = [],
  leaflets: Int = 0,
  missed_leaflet: Bool = false,
  // How many of the sheets were dropped in, and never passed the reader.
  strays: Int = 0,
  has_late_sheet: Bool = false,
  is_sealed: Bool = false,
  was_in_jam: Bool = false,
}

type Room {
  job: Job,
  layout: Layout,
  paper: Paper,
  // How much thicker than declared this lot's folded sheets really are.
  drift: Int = 0,
  // A letter's id is its position here.
  letters: List<Letter>,
  rng: random.Rng,
  // Each fault happens at one chance in this many, or never if it's 0.
  odds: Int,
  // The gatherer keeps back its last sheet at one release in this many, or never if it's 0.
  keep_back_odds: Int = 0,
  // It closes late at one release in this many, or never if it's 0. The next sheet then runs on
  // into the pocket at station 1, unless the track moves first.
  late_odds: Int = 0,
  is_gatherer_open: Bool = false,
  feeder: List<Sheet> = [],
  reject_bin: List<Sheet> = [],
  // The gatherer, and then the track.
  stations: List<Envelope>,
  moves: u32 = 0,
  tray: List<Piece> = [],
  // The latest printing that was ordered of each letter.
  printings: List<Int>,
  withdrawn: Set<u64> = Set(),
  // The printings that an operator has been told are replaced.
  replaced: Set<Piece> = Set(),
  keeps_record: Bool = false,
  record: List<u8> = [],
  // The job as it was at the record's last whole part.
  stored_job: Job? = none,
  // The power fails at one chance in this many, or never if it's 0.
  power_odds: Int = 0,
}

// The faults that the model sometimes leaves out.
type Fault = jam | lost_move | lost_reading | stray_sheet | missed_leaflet(Envelope)

// The gauge only sees a total, so some faults hide each other, and no program could then keep a
// wrong page out of the mail. They're among README.md's limits, and this is the only place that
// excuses them. The model has none of the other faults that are listed there, such as a trade of
// sheets that trips no sensor, a second leaflet, or paper that's lost or gained after the gauge.
// Nor does any test have a gatherer both keep sheets back and close late, which is such a trade.
fn Room.leaves_out(self, fault: Fault) -> Bool {
  match fault {
    // A gatherer that keeps sheets back or closes late only makes its first envelope short or
    // thick. Each of these could hide that one from the gauge.
    :jam | :lost_move | :lost_reading | :stray_sheet => @keep_back_odds > 0 or @late_odds > 0
    // So could a missed leaflet, if that envelope took a late sheet.
    :missed_leaflet(envelope) if envelope.has_late_sheet => true
    // An envelope without its leaflet reads as a good one if stray sheets make up the thickness.
    :missed_leaflet(envelope) => @could_strays_pass_for_leaflet(envelope)
  }
}

fn Room.could_strays_pass_for_leaflet(self, envelope: Envelope) -> Bool {
  sheets = envelope.sheets.size
  difference = envelope.strays * @paper.folded_sheet + sheets * @drift - @paper.leaflet
  difference.abs() <= 2 * @paper.tolerance + (sheets - envelope.strays) * @paper.allowance
}

// An envelope may gain sheets after it has missed its leaflet. So that fault can only be left out
// at the gauge, by putting the leaflet in after all.
fn Room.undo_missed_leaflet_if_left_out(edit self) {
  envelope = @stations[@layout.gauge]
  if envelope.missed_leaflet and @leaves_out(:missed_leaflet(envelope)) {
    @stations[@layout.gauge].leaflets += 1
  }
}

type PowerFailure {}

const most_pages = 4

fn Room.new(
  seed: u64,
  count: Int,
  odds: Int,
  layout: Layout = samples.short_layout,
  paper: Paper = samples.paper,
) -> Room {
  var rng = random.new(seed), letters = List<Letter>()
  for id in 0..count {
    letters.push(Letter {
      id: u64(id),
      pages: u16(1 + rng.below(most_pages)),
      has_leaflet: rng.below(2) == 0,
    })
  }

  job = Job.new(job_id, letters, layout, paper)
  stations = List.filled(Int(layout.gate) + 1, Envelope {})
  printings = List.filled(count, 1)
  var room = Room { job, layout, paper, letters, rng, odds, stations, printings }
  for letter in letters {
    room.print(Piece { job: job_id, letter: letter.id, printing: 1 })
  }

  room
}

// Makes a room whose stations and paper depend on the seed. Its lot is within the allowance.
fn Room.of_any_machine(seed: u64, count: Int, odds: Int, allowance: u32 = 0) -> Room {
  var rng = random.new(~seed)
  leaflet_feeder = u16(1 + rng.below(4))
  gauge = leaflet_feeder + u16(1 + rng.below(3))
  sealer = gauge + u16(1 + rng.below(3))
  gate = sealer + u16(1 + rng.below(3))
  layout = Layout { leaflet_feeder, gauge, sealer, gate, jam_reach: u16(rng.below(4)) }

  tolerance = u32(rng.below(100))
  spread = 2 * (tolerance + most_pages * allowance)
  paper = Paper {
    flat_sheet: u32(1 + rng.below(400)),
    folded_sheet: spread + allowance + u32(1 + rng.below(600)),
    leaflet: spread + u32(1 + rng.below(600)),
    empty_envelope: u32(rng.below(1000)),
    tolerance,
    allowance,
  }

  drift = [-Int(allowance), Int(allowance), rng.below(2 * allowance + 1) - allowance][rng.below(3)]
  Room { ..Room.new(seed, count, odds, layout, paper), drift }
}

// Tries the sample machine, and another with and without an allowance.
fn each_room(seed: u64, count: Int, odds: Int) -> Room {
  each(
    Room.new(seed, count, odds),
    Room.of_any_machine(seed, count, odds),
    Room.of_any_machine(seed, count, odds, u32(1 + seed % 100)),
  )
}

fn Room.goes_wrong(edit self) -> Bool { @odds > 0 and @rng.below(@odds) == 0 }

fn Room.suffers(edit self, fault: Fault) -> Bool { not @leaves_out(fault) and @goes_wrong() }

fn Room.loses_power(edit self) -> Bool { @power_odds > 0 and @rng.below(@power_odds) == 0 }

fn Room.risk_power(edit self) {
  if @loses_power() { fail PowerFailure {} }
}

// The power may fail with any amount of the part on the disk, short of all of it.
fn Room.store(edit self) {
  if not @keeps_record { return }
  part = @job.next_part()
  if @loses_power() {
    @record.extend(part[..@rng.below(part.size)])
    fail PowerFailure {}
  }

  @record.extend(part)
  @stored_job = @job
}

// Works out from README.md what a restart should leave of each letter, and what it should order.
fn expect_restored(take restored: Job, take stored: Job, letters: [Letter]) {
  for letter in letters {
    if stored.look_up(letter.id)?.stage == :on_line { stored.reprint(letter.id) }
    expect restored.look_up(letter.id) == stored.look_up(letter.id)
  }

  expect restored.take_reprints() == stored.take_reprints()
}

// Carries on after a power failure, which shakes the paper about and upsets the count of moves.
fn Room.restart(edit self) {
  restored = Job.restore(@record)
  expect_restored(restored.job, @stored_job else panic("a part was stored"), @letters)
  @record.truncate(restored.size_to_keep)
  @job = restored.job
  @moves = u32(@rng.below(100))
  @shake(0, Int(@layout.gate))
  for entry in @job.reconcile().outstanding {
    if entry.stage is not :sent { continue }
    piece = Piece { job: job_id, letter: entry.letter.id, printing: entry.printing }
    if @tray.has(piece) { @job.confirm_mailed(piece) } else { @job.report_not_mailed(piece) }
  }

  @job.resume()
}

// What a sensor that may be out by `error` reads.
fn Room.reading(edit self, actual: Int, error: Int) -> u32 {
  u32(max(actual - error + @rng.below(2 * error + 1), 0))
}

fn Room.sheets_of(self, piece: Piece) -> List<Sheet> {
  pages = @letters[Int(piece.letter)].pages
  List.filled_by(pages, at => Sheet { piece, page: u16(at + 1), pages })
}

// The printer may lose a sheet, or print it twice.
fn Room.print(edit self, piece: Piece) {
  for sheet in @sheets_of(piece) {
    if not @goes_wrong() { @feeder.push(sheet) }
    if @goes_wrong() { @feeder.push(sheet) }
  }
}

fn Room.print_reprints(edit self) {
  pieces = @job.take_reprints()
  if pieces.is_empty() { return }
  @store()
  for piece in pieces {
    expect piece.printing == @printings[Int(piece.letter)] + 1 and not @withdrawn.has(piece.letter)
    @printings[Int(piece.letter)] = piece.printing
  }

  for piece in pieces {
    @risk_power()
    @print(piece)
  }
}

// The reader may miss a code, or pull a second sheet along under the first.
fn Room.feed(edit self) {
  if @feeder.is_empty() { return }
  count = if @feeder.size > 1 and @goes_wrong() { 2 } else { 1 }
  code = if @goes_wrong() { none } else { some(@feeder[0]) }
  match @job.read_sheet(code, @reading(count * @paper.flat_sheet, @paper.flat_sheet / 5)) {
    :wait => return
    :gather => {
      is_late = replace(edit @is_gatherer_open, false)
      @stations[if is_late { 1 } else { 0 }].sheets.extend(@feeder[..count])
      if is_late { @stations[1].has_late_sheet = true }
    }
    :divert(_) => @reject_bin.extend(@feeder[..count])
  }

  @feeder.remove_range(0, count)
}

// The report of a move may be lost, and so may the gauge's reading.
fn Room.move(edit self) {
  @reject_bin.extend(@stations.remove(@layout.gate).sheets)
  @stations.insert(1, Envelope {})
  @moves += 1
  @is_gatherer_open = false
  if @suffers(:lost_move) { return }

  orders = @job.advance(@moves)
  @print_reprints()
  @obey(orders)
  if orders.stop {
    @job.resume()
    return
  }

  if @suffers(:lost_reading) { return }
  @undo_missed_leaflet_if_left_out()
  if @job.measure(@read_gauge()) is :stop {
    // The operator empties the gatherer.
    @reject_bin.extend(replace(edit @stations[0].sheets, []))
    @job.resume()
  }
}

fn Room.release(edit self) {
  @stations.swap(0, 1)
  is_kept_back = @keep_back_odds > 0 and @rng.below(@keep_back_odds) == 0
  if is_kept_back and @stations[1].sheets.pop() is some(sheet) { @stations[0].sheets.push(sheet) }
  @is_gatherer_open = @late_odds > 0 and @rng.below(@late_odds) == 0
}

fn Room.obey(edit self, orders: Orders) {
  if orders.release { @release() }
  if orders.add_leaflet {
    is_missed = @goes_wrong()
    edit envelope = @stations[@layout.leaflet_feeder]
    if is_missed { envelope.missed_leaflet = true } else { envelope.leaflets += 1 }
  }

  if orders.seal {
    _ = @inspect(@stations[@layout.sealer])
    @stations[@layout.sealer].is_sealed = true
  }

  :mail(piece) = orders.gate else return
  expect @inspect(@stations[@layout.gate]) == piece and @stations[@layout.gate].is_sealed
  @store()
  @risk_power()
  if @goes_wrong() {
    @job.report_not_mailed(piece)
  } else {
    @stations[@layout.gate] = Envelope {}
    @tray.push(piece)
    @risk_power()
    @job.confirm_mailed(piece)
  }
}

// Opens an envelope that's about to be sealed or mailed, and returns whose it is.
fn Room.inspect(self, envelope: Envelope) -> Piece {
  piece = envelope.sheets[0].piece
  expect envelope.sheets == @sheets_of(piece)
  expect envelope.leaflets == if @letters[Int(piece.letter)].has_leaflet { 1 } else { 0 }
  expect piece.printing == @printings[Int(piece.letter)] and not @withdrawn.has(piece.letter)
  expect not envelope.was_in_jam and not @replaced.has(piece)
  piece
}

// The gauge is out by up to its tolerance.
fn Room.read_gauge(edit self) -> u32 {
  envelope = @stations[@layout.gauge]
  contents =
    envelope.sheets.size * (@paper.folded_sheet + @drift) + envelope.leaflets * @paper.leaflet
  @reading(contents + @paper.empty_envelope, @paper.tolerance)
}

// Trades sheets between the pockets of some stations, which the gauge couldn't notice.
fn Room.shake(edit self, first: Int, last: Int) {
  for at in first..=last {
    @stations[at].was_in_jam = true
    if @stations[at].sheets.pop() is some(sheet) {
      @stations[first + @rng.below(last - first + 1)].sheets.push(sheet)
    }
  }
}

fn Room.jam(edit self) {
  station = @rng.below(@stations.size)
  @shake(max(station - @layout.jam_reach, 0), min(station + @layout.jam_reach, Int(@layout.gate)))
  @job.jam(if @goes_wrong() { whole_line } else { station })
  if @goes_wrong() { @move() }
  @job.resume()
}

// An operator reprints or withdraws a letter, feeds old paper again, or drops a sheet in a pocket.
fn Room.meddle(edit self) {
  letter = u64(@rng.below(@letters.size))
  is_in_tray = @tray.any(piece => piece.letter == letter)
  match @rng.below(4) {
    0 => if not is_in_tray and not @withdrawn.has(letter) {
      @job.reprint(letter)
      @store()
      @replaced.add(Piece { job: job_id, letter, printing: @printings[Int(letter)] })
    }
    1 => if not is_in_tray {
      @job.withdraw(letter)
      @store()
      @withdrawn.add(letter)
    }
    2 => @feeder = replace(edit @reject_bin, []) + @feeder
    else => if not @leaves_out(:stray_sheet) and @reject_bin.pop() is some(sheet) {
      station = @rng.below(@layout.gauge)
      @stations[station].sheets.push(sheet)
      @stations[station].strays += 1
    }
  }
}

fn Room.cycle(edit self) {
  for _ in 0..=@rng.below(3) { @feed() }
  @move()
  if @suffers(:jam) { @jam() }
  if @goes_wrong() { @meddle() }
  @risk_power()
  if @feeder.is_empty() { @job.end_of_feed() }
  @print_reprints()
}

fn Room.run(edit self, cycles: Int) {
  for _ in 0..cycles {
    @cycle() catch PowerFailure(_) { @restart() }
  }
}

// Runs without faults until the job closes, and checks the tray against the list.
fn Room.finish(edit self) {
  @odds = 0
  @keep_back_odds = 0
  @late_odds = 0
  @power_odds = 0
  for _ in 0..1000 {
    @run(1)
    if @job.reconcile().outstanding.is_empty() and @job.is_line_clear() { break }
  }

  account = @job.close()
  wanted = @letters.map(letter => letter.id).filter(id => not @withdrawn.has(id))
  expect @tray.map(piece => piece.letter).sorted() == wanted
  expect account.mailed == @tray.size and account.withdrawn == @withdrawn.size
}

type LetterCount = Int where 1 <= it <= 15
type Odds = Int where 4 <= it <= 40

test "whatever goes wrong, each letter that's wanted is mailed once, whole and alone" (
  seed: u64,
  count: LetterCount,
  odds: Odds,
) {
  var room = each_room(seed, count, odds)
  room.run(80)
  room.finish()
}

test "a sheet that the gatherer keeps back never goes out with another letter" (
  seed: u64,
  count: LetterCount,
  odds: Odds,
) {
  var room = each_room(seed, count, odds)
  room.keep_back_odds = each(1, 2, 5)
  room.run(80)
  room.finish()
}

test "a sheet that runs on from the gatherer never goes out with another letter" (
  seed: u64,
  count: LetterCount,
  odds: Odds,
) {
  var room = each_room(seed, count, odds)
  room.late_odds = each(1, 2, 5)
  room.keeps_record = true
  room.store()
  room.power_odds = each(0, 20)
  room.run(80)
  room.finish()
}

test "wherever the power fails, each letter that's wanted is mailed once, whole and alone" (
  seed: u64,
  count: LetterCount,
  odds: Odds,
) {
  var room = each_room(seed, count, odds)
  room.keeps_record = true
  room.store()
  room.power_odds = each(5, 20, 80)
  room.run(120)
  room.finish()
}

test "keeping the record changes no answer" (seed: u64, count: LetterCount, odds: Odds) {
  var plain = Room.of_any_machine(seed, count, odds, each(0, 6))
  var recorded = Room { ..plain, keeps_record: true }
  for _ in 0..80 {
    plain.run(1)
    recorded.run(1)
    expect recorded.job.reconcile() == plain.job.reconcile() and recorded.stations == plain.stations
  }

  expect recorded.tray == plain.tray and recorded.reject_bin == plain.reject_bin
}

test "nothing is reprinted or diverted if nothing goes wrong" (seed: u64, count: LetterCount) {
  var room = each_room(seed, count, 0)
  room.finish()
  expect room.reject_bin == [] and room.printings.all(printing => printing == 1)
}

test "a long job gets most of its letters out while the faults go on" {
  var room = Room.new(each(1, 2, 3), 200, 50)
  room.run(2000)  // Many of these go on the reject bin, which is fed again and again.
  expect room.tray.size > 180 and room.printings.any(printing => printing > 2)
  room.finish()
}
