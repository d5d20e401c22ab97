// Follows printed sheets through a folding and stuffing machine. The C program that runs the
// machine reports what its sensors see, and does what the answers say.

// A panic would lose the job's record of what has been mailed.
must only panic explicitly

import ./frames { BadRecord }
import ./ledger {
  BadList, Entry, Ledger, Letter, Piece, Reconciliation, Refusal, is_sound_snapshot,
}
import ./machine { BadMachine, Layout, Paper }
import ./pocket { Pocket, Sheet }
import ./reasons { Reason }
import ./record { Saved }
import ./rules {
  changes_only_line, could_read, follows, has_all_leaflets, is_account_of, is_all_tracked, is_at,
  is_countable, is_current, is_due_out, is_empty, is_good_list, is_live, is_near, is_next,
  is_only_change, is_reordered, is_right, is_settled, is_single, is_sound, is_usable,
  keeps_paper_and_doubt, leaflets_ordered, line_changes_add_up, line_changes_keep_the_rest,
  none_leave, none_reach, reads_short, reads_thick, was_gathered,
}
import ./snapshot { Snapshot }

// What to do with the sheet that's at the reader.
pub type SheetOrder =
  | gather
  // Hold it at the reader, and report it again after the track's next move.
  | wait
  // Send it to the reject bin, so that it never enters the gatherer.
  | divert(Reason)

// What to do after a move of the track, and before the next. If the machine jams before it's all
// done, don't seal or mail an envelope that `doubtful` then lists. Settle one that was to be mailed
// by `report_not_mailed`.
pub data Orders {
  // Fold what's in the gatherer into the pocket at station 1.
  release: Bool,
  add_leaflet: Bool,
  seal: Bool,
  gate: GateOrder,
  // Stop the machine, and go on as after a jam of the whole line.
  stop: Bool,
}

pub type GateOrder =
  // Nothing should be there. The gate stays set to divert.
  | idle
  // Drop the envelope in the mail tray, and set the gate back to divert. Then say what became of
  // it, by `confirm_mailed` or `report_not_mailed`. Report any jam first, since one that reached
  // the open gate means that this envelope, and each that `doubtful` lists, has to come out of the
  // tray.
  | mail(Piece)
  | divert(Diversion)

// There's no piece if the pocket should be empty, but may have caught loose paper in a jam.
pub data Diversion { piece: Piece?, reason: Reason }

pub type GaugeOrder =
  | carry_on
  // Stop the machine, and have the operator look for a loose sheet and empty the gatherer. Then go
  // on as after a jam of the whole line.
  | stop

// An envelope, or sheets on their way to one, that a jam may have disturbed.
pub data Doubtful { station: Int, piece: Piece, condition: Condition }

pub type Condition =
  // These two won't be mailed. They may be taken out, or left for the gate to divert.
  | unsealed
  | sealed
  // The gate had already been told to mail it, so no reprint was ordered. If the gate was opened,
  // someone has to take it out of the tray. Then settle it by `report_not_mailed`.
  | maybe_in_tray

pub type CantClose =
  // This many letters are neither mailed nor withdrawn.
  | letters_outstanding(Int)
  // There may be paper in the machine, which could get into the next job's envelopes.
  | line_not_clear

pub data Restored {
  job: Job,
  // How many bytes the record's whole parts take up. Cut it to that size before adding to it.
  size_to_keep: Size,
}

// What a job was made with that isn't what the caller has now.
pub type Mismatch = other_id | other_list | other_stations | other_paper

// One run of a mailing list through one machine.
pub type Job {
  layout: Layout,
  paper: Paper,
  ledger: Ledger,
  // What's at each station, from the gatherer to the gate.
  pockets: List<Pocket>,
  // The number of the track's last move, once one has been reported.
  pub readonly last_move: u32? = none,
  is_jammed: Bool = false,
  was_closed: Bool = false,
  // What ties the next part of its record to the last.
  link: u64 = frames.first_link,
}
  claim @layout.is_in_order() and @pockets.size == @layout.gate + 1
  claim @paper.can_detect(@paper.folded_sheet)
  claim every _, entry in @ledger.entries {
    is_countable(@paper, entry.letter.pages, entry.letter.has_leaflet)
  }
  claim every method { @layout == old @layout and @paper == old @paper }
  // Paper only moves when a sheet is gathered or the track moves.
  claim every pub method except [read_sheet, advance] {
    every at, was in old @pockets { keeps_paper_and_doubt(was, @pockets[at]) }
  }
  // An envelope is only passed by the gauge, and only sealed at a move.
  claim every pub method except [measure, advance] {
    every at, was in old @pockets { @pockets[at].progress == was.progress }
  }
  claim every at in 0..@layout.gauge { @pockets[at].progress is :open }
  // A leaflet is only ordered at a move, at its feeder, and for a letter that's listed with one.
  claim every pub method except [advance] {
    every at, was in old @pockets { @pockets[at].was_leaflet_ordered == was.was_leaflet_ordered }
  }
  claim every at in 0..@layout.leaflet_feeder { not @pockets[at].was_leaflet_ordered }
  claim every pocket in @pockets {
    if pocket.was_leaflet_ordered {
      pocket.bundle is some(bundle)
        and @ledger.entries.get(bundle.piece.letter) is some(entry)
        and entry.letter.has_leaflet
    }
  }
  // No letter that's still wanted passes the feeder without that order. `new` and `restore` begin
  // with this true.
  claim every pub method {
    if has_all_leaflets(old @ledger, old @pockets, @layout.leaflet_feeder) {
      has_all_leaflets(@ledger, @pockets, @layout.leaflet_feeder)
    }
  }
  claim every pocket in @pockets {
    if pocket.bundle is some(bundle) {
      @ledger.entries.get(bundle.piece.letter) is some(entry) and bundle.size <= entry.letter.pages
    }
  }
  // A letter only leaves the gatherer unfinished once it has been given up.
  claim every at in first_station..@pockets.size {
    if is_live(@ledger, @pockets[at]) { is_sound(@ledger, @pockets[at]) }
  }
  // No letter depends on paper that's in doubt.
  claim every pocket in @pockets {
    if pocket.is_doubtful and pocket.bundle is some(bundle) {
      not is_at(@ledger, bundle.piece, :on_line)
    }
  }
  // No printing is gathered twice.
  claim every pocket in @pockets {
    if pocket.bundle is some(bundle) { was_gathered(@ledger, bundle.piece) }
  }
  claim every at, pocket in @pockets {
    every other in 0..at {
      pocket.bundle is none or pocket.bundle?.piece != @pockets[other].bundle?.piece
    }
  }
  claim every method { follows(old @ledger, @ledger) }
  claim every method { @ledger.entries.keys() == (old @ledger).entries.keys() }
  // There's one way to become mailed, and one to become withdrawn.
  claim every pub method except [confirm_mailed] { none_reach(:mailed, old @ledger, @ledger) }
  claim every pub method except [withdraw] { none_reach(:withdrawn, old @ledger, @ledger) }
  // Only the gate sends a letter, and only the caller's word about the tray settles it.
  claim every pub method except [advance] { none_reach(:sent, old @ledger, @ledger) }
  claim every pub method except [confirm_mailed, report_not_mailed] {
    none_leave(:sent, old @ledger, @ledger)
  }
  // A letter is only expected again once the caller has been given the order to reprint it.
  claim every pub method except [take_reprints] { none_reach(:awaited, old @ledger, @ledger) }
  // Until then the order stays as it is, however often the letter is spoiled or asked for.
  claim every pub method except [take_reprints, withdraw] {
    none_leave(:to_reprint, old @ledger, @ledger)
  }
  // Nothing that happens on the track gives up on a letter that's still to be fed.
  claim every pub method except [read_sheet, reprint, withdraw, end_of_feed] {
    none_leave(:awaited, old @ledger, @ledger)
  }
  // No letter is left waiting for paper that has gone.
  claim every pub method {
    if is_all_tracked(old @ledger, old @pockets, @layout.gate) {
      is_all_tracked(@ledger, @pockets, @layout.gate)
    }
  }
  // Only `resume` ends a jam, and only three calls can begin one or put paper in doubt.
  claim every pub method except [resume] {
    if old @is_jammed { @is_jammed }
  }
  claim every pub method except [advance, measure, jam] {
    if @is_jammed { old @is_jammed }
  }
  claim every pub method except [read_sheet, advance, measure, jam] {
    identical(@pockets, old @pockets)
  }
  // No call forgets the count of moves, which would hide the loss of the next one.
  claim every pub method except [advance] { @last_move == old @last_move }
  claim every pub method except [close] { @was_closed == old @was_closed }
  // Nothing is taken as recorded until it has been given in a part.
  claim every method except [next_part] {
    @link == old @link
      and identical(@ledger.saved, old @ledger.saved)
      and (@ledger.changed is none) == (old @ledger.changed is none)
  }
  claim if @was_closed {
    every _, entry in @ledger.entries { is_settled(entry) }
  }

const gatherer = 0

// The gatherer's sheets are released into the pocket here, at station 1.
const first_station = 1

// Begins a job on an empty machine. Printing 1 of each letter is expected, in any order.
export fn Job.new(id: u64, letters: [Letter], layout: Layout, paper: Paper) -> Job
    fails BadList | BadMachine {
  spec has_leaflets = letters.any(letter => letter.has_leaflet)

  claim succeeds
    == (is_good_list(letters)
      and is_usable(layout, paper, has_leaflets)
      and every letter in letters { is_countable(paper, letter.pages, has_leaflets) })
  claim if succeeds { is_all_tracked(result.ledger, result.pockets, layout.gate) }
  claim if succeeds {
    has_all_leaflets(result.ledger, result.pockets, layout.leaflet_feeder)
  }

  claim if succeeds { result.layout == layout and result.paper == paper }
  claim if succeeds { result.pockets.all(pocket => identical(pocket, Pocket {})) }
  claim if succeeds {
    result.last_move is none and not result.is_jammed and not result.was_closed
  }

  claim if succeeds {
    result.ledger.job == id and result.ledger.entries.size == letters.size
  }

  claim if succeeds {
    result.ledger.entries.keys() == letters.map(letter => letter.id)
  }

  claim if succeeds {
    every letter in letters {
      result.ledger.entries.get(letter.id) == Entry { letter, printing: 1, stage: :awaited }
    }
  }

  machine.check(layout, paper, letters)
  pockets = List.filled(Int(layout.gate) + 1, Pocket {})
  Job { layout, paper, ledger: Ledger.new(id, letters), pockets }
}

// Reports the sheet at the reader, with its thickness. `code` is none if it couldn't be read.
export fn Job.read_sheet(edit self, code: Sheet?, thickness: u32) -> SheetOrder {
  spec held = (old @pockets)[gatherer].sheets()
  spec is_ready = not old @is_jammed
    and not is_due_out(old @ledger, (old @pockets)[gatherer])
    and not (old @pockets)[first_station].is_doubtful

  // The record of the gatherer has just the sheets that it was told to take.
  claim @pockets[gatherer].sheets()
    == if result is :gather and code is some(sheet) { held + [sheet] } else { held }
  claim @pockets[gatherer].is_doubtful == (old @pockets)[gatherer].is_doubtful
  claim every at in first_station..@pockets.size { identical(@pockets[at], (old @pockets)[at]) }

  // Only the latest printing of a letter that's still wanted is gathered.
  claim if result is :gather {
    code is some(sheet)
      and (is_at(old @ledger, sheet.piece, :awaited) or is_at(old @ledger, sheet.piece, :on_line))
      and sheet.pages == @ledger.entries[sheet.piece.letter].letter.pages
  }

  // It may run on into the pocket at station 1. Neither place is one that the gauge would ignore.
  claim if result is :gather {
    not @pockets[gatherer].is_doubtful and not @pockets[first_station].is_doubtful
  }

  // Exactly the single sheets that the gatherer needs next are gathered.
  claim (result is :gather)
    == (is_ready
      and code is some(sheet)
      and is_next(old @ledger, (old @pockets)[gatherer], sheet)
      and is_single(@paper, thickness))
  claim if result is :gather { is_live(@ledger, @pockets[gatherer]) }

  // A sheet only waits for a `resume`, or for a move that will empty the gatherer or take a
  // doubtful pocket away from it.
  claim if not is_ready { result is :wait and identical(self, old self) }
  claim if result is :wait {
    @is_jammed or is_due_out(@ledger, @pockets[gatherer]) or @pockets[first_station].is_doubtful
  }

  // A sheet that's unreadable, foreign or stale is diverted alone.
  claim if is_ready and not (code is some(sheet) and is_current(old @ledger, sheet)) {
    result is :divert(_) and identical(self, old self)
  }

  // A sheet can cost a reprint of its own letter, or of the one that it has to wait behind.
  claim if code is some(sheet) and result is not :wait {
    is_only_change(old @ledger, @ledger, sheet.piece.letter)
  }

  claim if result is :wait and @pockets[gatherer].bundle is some(bundle) {
    is_only_change(old @ledger, @ledger, bundle.piece.letter)
  }

  // It never costs a letter that has left the gatherer, even if it's a second copy.
  claim every at in first_station..@pockets.size {
    if is_live(old @ledger, (old @pockets)[at]) { is_live(@ledger, @pockets[at]) }
  }

  if @is_jammed or @is_ready_to_release() { return :wait }

  // If the gatherer closed late, the sheet would fall where the gauge wouldn't notice it.
  if @pockets[first_station].is_doubtful { return :wait }
  sheet = code else return :divert(:unreadable)
  entry = reasons.entry_for(@ledger, sheet) catch reason { return :divert(reason) }

  gathered = @pockets[gatherer].count(sheet.piece)
  is_on_track = entry.stage is :on_line and gathered == 0
  if is_on_track or sheet.page <= gathered { return :divert(:duplicate) }

  // The letter needs this sheet, so it can't do without a reprint if the sheet is diverted.
  if not @paper.is_one_sheet(thickness) {
    @ledger.spoil(sheet.piece)
    return :divert(:wrong_thickness)
  }

  if sheet.page - 1 != gathered {
    @ledger.spoil(sheet.piece)
    return :divert(:missing_pages)
  }

  // Another letter has begun, so the rest of the one in the gatherer isn't coming.
  if @pockets[gatherer].bundle is some(unfinished) and unfinished.piece != sheet.piece {
    @ledger.spoil(unfinished.piece)
    return :wait
  }

  @ledger.put_on_line(sheet.piece)
  @pockets[gatherer].add(sheet)
  :gather
}

// Whether the gatherer holds something that's either complete or spoiled.
fn Job.is_ready_to_release(self) -> Bool {
  claim result == is_due_out(@ledger, @pockets[gatherer])

  pocket = @pockets[gatherer]
  pocket.is_occupied() and (pocket.is_complete(@ledger) or pocket.live_letter(@ledger) is none)
}

// Reports that the track has moved on by one station, and says what each station has to do.
// `move` is the machine's own count of its moves, which may start anywhere and wrap around. If it
// skips or repeats, or the track moves during a jam, the whole line is in doubt.
export fn Job.advance(edit self, move: u32) -> Orders {
  spec for_feeder = old @pockets[@layout.leaflet_feeder - 1]
  spec for_sealer = old @pockets[@layout.sealer - 1]
  spec for_gate = old @pockets[@layout.gate - 1]

  // The record of each pocket moves with it.
  claim every at in 2..@pockets.size { keeps_paper_and_doubt((old @pockets)[at - 1], @pockets[at]) }
  claim keeps_paper_and_doubt(
    (old @pockets)[gatherer],
    @pockets[if result.release { first_station } else { gatherer }],
  )
  claim @pockets[if result.release { gatherer } else { first_station }].bundle is none

  // A move that's in step puts nothing in doubt, and only spoils a letter that missed the gauge.
  claim if not result.stop {
    every at in 2..@layout.gate {
      if is_live(old @ledger, (old @pockets)[at - 1]) and (at != @layout.sealer or result.seal) {
        is_live(@ledger, @pockets[at])
      }
    }
  }

  claim if not result.stop and is_live(old @ledger, (old @pockets)[gatherer]) {
    is_live(@ledger, @pockets[if result.release { first_station } else { gatherer }])
  }

  claim result.stop or is_empty(@pockets[if result.release { gatherer } else { first_station }])

  // The gatherer is released as soon as it has a whole letter, or paper that's no longer wanted.
  claim result.release == (not result.stop and is_due_out(old @ledger, (old @pockets)[gatherer]))

  // Exactly the sound letters that are listed with a leaflet are given one, as they reach its
  // feeder.
  claim result.add_leaflet
    == (not result.stop
      and is_sound(old @ledger, for_feeder)
      and for_feeder.bundle is some(bundle)
      and (old @ledger).entries[bundle.piece.letter].letter.has_leaflet)

  // The record of that order moves with the pocket.
  claim @pockets[@layout.leaflet_feeder].was_leaflet_ordered == result.add_leaflet
  claim every at in (@layout.leaflet_feeder + 1)..@pockets.size {
    @pockets[at].was_leaflet_ordered == (old @pockets)[at - 1].was_leaflet_ordered
  }

  // Exactly the sound envelopes that the gauge has passed are sealed.
  claim result.seal
    == (not result.stop
      and is_sound(old @ledger, for_sealer)
      and for_sealer.progress is :right_thickness)
  claim every at in 2..@pockets.size {
    at == @layout.sealer or @pockets[at].progress == (old @pockets)[at - 1].progress
  }

  claim if @pockets[@layout.sealer].progress is :sealed {
    result.seal or for_sealer.progress is :sealed
  }

  claim if result.seal { @pockets[@layout.sealer].progress is :sealed }

  // Nothing is mailed unless it's sealed and still sound, and all other paper is diverted.
  claim if result.gate is :mail(piece) {
    for_gate.bundle?.piece == piece
      and is_sound(old @ledger, for_gate)
      and for_gate.progress is :sealed
      and is_at(@ledger, piece, :sent)
      and not result.stop
  }

  claim if not result.stop and is_sound(old @ledger, for_gate) and for_gate.progress is :sealed {
    result.gate is :mail(_)
  }

  claim every id, entry in @ledger.entries {
    if entry.stage is :sent {
      (old @ledger).entries.get(id) == entry or (result.gate is :mail(piece) and piece.letter == id)
    }
  }

  claim if result.gate is :idle { for_gate.bundle is none and not for_gate.is_doubtful }
  claim if result.gate is :divert(diversion) { diversion.piece == for_gate.bundle?.piece }

  // The line stops just when it was jammed, or the count isn't the next one.
  claim result.stop
    == (old @is_jammed or (old @last_move is some(last) and move != (last + 1) % (1 << 32)))
  claim @last_move == move and @is_jammed == result.stop
  claim if result.stop {
    every pocket in @pockets { pocket.is_doubtful }
  }

  is_in_step = not @is_jammed and (@last_move is none or @last_move == move -% 1)
  @last_move = move
  release = is_in_step and @is_ready_to_release()
  @shift(release)
  if not is_in_step { @jam(whole_line) }
  prove if old is_all_tracked(@ledger, @pockets, @layout.gate) {
    is_all_tracked(@ledger, @pockets, @pockets.size)
  }

  prove every at in 2..@pockets.size {
    identical(@pockets[at], Pocket {
      ..(old @pockets)[at - 1],
      is_doubtful: @pockets[at].is_doubtful,
    })
  }

  // This keeps the proof quick.
  prove keeps_paper_and_doubt(
    (old @pockets)[gatherer],
    @pockets[if release { first_station } else { gatherer }],
  )

  add_leaflet = @work_feeder()
  prove every at in (@layout.leaflet_feeder + 1)..@pockets.size {
    @pockets[at].was_leaflet_ordered == (old @pockets)[at - 1].was_leaflet_ordered
  }

  spec before_sealer = @ledger
  seal = @work_sealer()
  proof line_changes_add_up(old @ledger, before_sealer, @ledger)
  spec before_gate = @ledger
  gate = @work_gate()
  proof line_changes_add_up(old @ledger, before_gate, @ledger)
  proof line_changes_keep_the_rest(old @ledger, @ledger)
  Orders { release, add_leaflet, seal, gate, stop: not is_in_step }
}

// Moves each pocket on. The one at station 1 is new, and stays empty unless it gets the gatherer's
// sheets.
fn Job.shift(edit self, release: Bool) {
  proved require if release { is_due_out(@ledger, @pockets[gatherer]) }

  claim if is_all_tracked(@ledger, old @pockets, @layout.gate) {
    is_all_tracked(@ledger, @pockets, @pockets.size)
  }

  _ = @pockets.pop()
  @pockets.insert(if release { gatherer } else { first_station }, Pocket {})
}

fn Job.work_feeder(edit self) -> Bool {
  spec here = old @pockets[@layout.leaflet_feeder]

  claim result
    == (is_sound(@ledger, here)
      and here.bundle is some(bundle)
      and @ledger.entries[bundle.piece.letter].letter.has_leaflet)
  claim @pockets[@layout.leaflet_feeder].was_leaflet_ordered == result

  edit pocket = @pockets[@layout.leaflet_feeder]
  pocket.was_leaflet_ordered = pocket.live_letter(@ledger)?.has_leaflet else false
  pocket.was_leaflet_ordered
}

fn Job.work_sealer(edit self) -> Bool {
  spec here = old @pockets[@layout.sealer]

  claim result == (is_sound(old @ledger, here) and here.progress is :right_thickness)
  claim (@pockets[@layout.sealer].progress is :sealed) == result or here.progress is :sealed
  claim if result { @pockets[@layout.sealer].progress is :sealed }
  claim every at, was in old @pockets {
    identical(
      @pockets[at],
      if at == @layout.sealer { Pocket { ..was, progress: @pockets[at].progress } } else { was },
    )
  }

  claim is_sound(@ledger, @pockets[@layout.gate]) == is_sound(old @ledger, @pockets[@layout.gate])
  claim changes_only_line(old @ledger, @ledger) and none_reach(:sent, old @ledger, @ledger)
  claim every at, was in old @pockets {
    if is_live(old @ledger, was) and (at != @layout.sealer or result) {
      is_live(@ledger, @pockets[at])
    }
  }

  claim if old is_all_tracked(@ledger, @pockets, @pockets.size) {
    is_all_tracked(@ledger, @pockets, @pockets.size)
  }

  edit pocket = @pockets[@layout.sealer]
  bundle = pocket.bundle else return false
  if not pocket.is_complete(@ledger) { return false }
  if pocket.progress is :right_thickness {
    pocket.progress = :sealed
    return true
  }

  @ledger.spoil(bundle.piece)
  pocket.progress = :missed_gauge
  false
}

fn Job.work_gate(edit self) -> GateOrder {
  spec here = old @pockets[@layout.gate]

  claim (result is :mail(_)) == (is_sound(old @ledger, here) and here.progress is :sealed)
  claim (result is :idle) == is_empty(here)
  claim if result is :mail(piece) { here.bundle?.piece == piece and is_at(@ledger, piece, :sent) }
  claim if result is :divert(diversion) { diversion.piece == here.bundle?.piece }
  claim changes_only_line(old @ledger, @ledger)
  claim every id, entry in @ledger.entries {
    if entry.stage is :sent {
      (old @ledger).entries.get(id) == entry or (result is :mail(piece) and piece.letter == id)
    }
  }

  claim every at in 0..@layout.gate {
    if is_live(old @ledger, (old @pockets)[at]) { is_live(@ledger, @pockets[at]) }
  }

  claim if old is_all_tracked(@ledger, @pockets, @pockets.size) {
    is_all_tracked(@ledger, @pockets, @layout.gate)
  }

  pocket = @pockets[@layout.gate]
  if not pocket.is_occupied() { return :idle }
  if pocket.bundle is some(bundle) and pocket.is_complete(@ledger) and pocket.progress is :sealed {
    @ledger.send(bundle.piece)
    return :mail(bundle.piece)
  }

  // Whatever went wrong should have led to a reprint already, but this is the last chance.
  if pocket.bundle is some(bundle) { @ledger.spoil(bundle.piece) }
  :divert(Diversion { piece: pocket.bundle?.piece, reason: reasons.why_diverted(@ledger, pocket) })
}

// Reports the gauge's reading of the pocket that's under it. An envelope is only sealed if it was
// measured, and every reading of it was right. The whole line is put in doubt if there's paper in a
// pocket that should be empty, or if a pocket may have a sheet too few or too many, since any other
// may then have the wrong one. That's half a folded sheet or more from what was put in it, or as
// thick as it could read with one more sheet. A pocket that's already in doubt isn't judged.
export fn Job.measure(edit self, thickness: u32) -> GaugeOrder {
  spec gauged = old @pockets[@layout.gauge]

  claim every at, was in old @pockets {
    @pockets[at].progress == was.progress
      or at == @layout.gauge and @pockets[at].progress is not :sealed
  }

  claim if gauged.progress is not :right_thickness
      and @pockets[@layout.gauge].progress is :right_thickness {
    @pockets[@layout.gauge].bundle is some(bundle)
      and is_right(@paper, @ledger.entries[bundle.piece.letter].letter, thickness)
  }

  // A sound envelope passes if its reading is right, and otherwise it's reprinted.
  claim if gauged.bundle is some(bundle) and is_sound(old @ledger, gauged) {
    if is_right(@paper, (old @ledger).entries[bundle.piece.letter].letter, thickness) {
      if has_all_leaflets(old @ledger, old @pockets, @layout.leaflet_feeder) {
        @pockets[@layout.gauge].progress is :right_thickness and identical(@ledger, old @ledger)
      }
    } else {
      @ledger.entries[bundle.piece.letter].stage is :to_reprint
    }
  }

  // If the gauge is within its tolerance and the paper within its allowance, any lost sheet stops
  // the line, with or without the leaflet, whether or not the letter is still wanted.
  claim every sheets in 0..gauged.sheets().size {
    every leaflets in 0..=leaflets_ordered(gauged) {
      if could_read(@paper, sheets, leaflets, thickness) { gauged.is_doubtful or result is :stop }
    }
  }

  // So does any sheet too many, unless the pocket has also missed its leaflet.
  claim every sheets: u32 {
    every leaflets: u32 {
      if 0 < gauged.sheets().size < sheets
          and leaflets >= leaflets_ordered(gauged)
          and could_read(@paper, sheets, leaflets, thickness) {
        gauged.is_doubtful or result is :stop
      }
    }
  }

  // It never stops the line for a pocket that holds what was put in it.
  claim if could_read(@paper, gauged.sheets().size, leaflets_ordered(gauged), thickness) {
    result is :carry_on
  }

  // The line stops just when a pocket reads short or thick, or one that should be empty is thicker
  // than an empty envelope.
  claim (result is :stop)
    == (reads_short(@paper, gauged, thickness)
      or reads_thick(@paper, gauged, thickness)
      or (is_empty(gauged) and thickness > @paper.empty_envelope + @paper.tolerance))
  claim @is_jammed == (old @is_jammed or result is :stop)
  claim every at, pocket in @pockets {
    pocket.is_doubtful == ((old @pockets)[at].is_doubtful or result is :stop)
  }

  // Otherwise a reading only bears on the letter that's under the gauge, if that copy is wanted.
  claim if result is :carry_on {
    if is_live(old @ledger, gauged) and @pockets[@layout.gauge].bundle is some(bundle) {
      is_only_change(old @ledger, @ledger, bundle.piece.letter)
    } else {
      identical(self, old self)
    }
  }

  if @shows_misplaced_paper(thickness) {
    @jam(whole_line)
    return :stop
  }

  @judge_thickness(thickness)
  :carry_on
}

// Whether the pocket at the gauge has lost paper, or gained some. Nothing can be expected of one
// that's in doubt.
fn Job.shows_misplaced_paper(self, thickness: u32) -> Bool {
  pocket = @pockets[@layout.gauge]
  if pocket.is_doubtful { return false }
  bundle = pocket.bundle else return @paper.shows_contents(thickness)
  @paper.is_short(bundle.size, pocket.was_leaflet_ordered, thickness)
    or @paper.is_thick(bundle.size, pocket.was_leaflet_ordered, thickness)
}

fn Job.judge_thickness(edit self, thickness: u32) {
  edit pocket = @pockets[@layout.gauge]
  bundle = pocket.bundle else return
  letter = pocket.live_letter(@ledger) else return
  if @paper.fits(letter, thickness) {
    pocket.progress = :right_thickness
  } else {
    pocket.progress = :wrong_thickness
    @ledger.spoil(bundle.piece)
  }
}

// Stands for the station of a jam that could be anywhere.
export const whole_line = -1

// Reports a jam at a station, and orders reprints of the letters within its reach. Call it for each
// sensor that has tripped, before the machine does anything more. If it jammed during a move, call
// it before that move's `advance`. A station that the machine lacks is taken as `whole_line`.
export fn Job.jam(edit self, station: Int) {
  // Just the pockets within its reach are put in doubt, and no letter is left depending on one.
  claim every at, pocket in @pockets {
    pocket.is_doubtful == ((old @pockets)[at].is_doubtful or is_near(@layout, station, at))
  }

  claim every at, pocket in @pockets {
    if is_near(@layout, station, at) and pocket.bundle is some(bundle) {
      not is_at(@ledger, bundle.piece, :on_line)
    }
  }

  claim @is_jammed and none_reach(:awaited, old @ledger, @ledger)

  // Each letter beyond its reach carries on.
  claim every at, was in old @pockets {
    if is_live(old @ledger, was) and not is_near(@layout, station, at) {
      is_live(@ledger, @pockets[at])
    }
  }

  claim every id, was in old @ledger.entries {
    @ledger.entries[id] == was or (was.stage is :on_line and is_reordered(was, @ledger.entries[id]))
  }

  @is_jammed = true
  for at in 0..@pockets.size {
    invariant none_reach(:awaited, old @ledger, @ledger)

    // This keeps the proof quick.
    invariant every id, was in old @ledger.entries {
      @ledger.entries.get(id) is some(now)
        and (now == was or (was.stage is :on_line and is_reordered(was, now)))
    }

    if not @layout.is_in_reach(station, at) { continue }
    @pockets[at].is_doubtful = true
    if @pockets[at].bundle is some(bundle) { @ledger.spoil(bundle.piece) }
  }
}

// Lists the envelopes on the line that a jam may have disturbed, from the gatherer to the gate.
export fn Job.doubtful(self) -> List<Doubtful> {
  // Each one is listed once, whatever has become of its letter, unless it was seen in the tray.
  claim every at, pocket in @pockets {
    result.any(listed => listed.station == at)
      == (pocket.is_doubtful
        and pocket.bundle is some(bundle)
        and not is_at(@ledger, bundle.piece, :mailed))
  }

  claim every at in 1..result.size { result[at - 1].station < result[at].station }

  // Each line of the list says truly what's at its station.
  claim every listed in result {
    @pockets.get(listed.station) is some(pocket)
      and pocket.bundle?.piece == listed.piece
      and (listed.condition is :maybe_in_tray) == is_at(@ledger, listed.piece, :sent)
      and (if listed.condition is :sealed { pocket.progress is :sealed })
      and (if listed.condition is :unsealed { pocket.progress is not :sealed })
  }

  // So an operator who takes one out leaves no letter waiting for it.
  claim every listed in result { not is_at(@ledger, listed.piece, :on_line) }

  var found = List<Doubtful>()
  for station, pocket in @pockets {
    if not pocket.is_doubtful { continue }
    bundle = pocket.bundle else continue
    condition: Condition = match @ledger.current(bundle.piece)?.stage {
      some(:mailed) => continue
      some(:sent) => :maybe_in_tray
      else => if pocket.progress is :sealed { :sealed } else { :unsealed }
    }

    found.push(Doubtful { station, piece: bundle.piece, condition })
  }

  found
}

// Reports that the jam has been cleared, and that nothing was put back in the machine.
export fn Job.resume(edit self) {
  claim identical(self, Job { ..old self, is_jammed: false })

  @is_jammed = false
}

// Reports that an envelope which the gate was told to mail has been seen in the tray. Don't
// confirm one that `doubtful` lists.
export fn Job.confirm_mailed(edit self, piece: Piece) fails Refusal {
  claim succeeds == is_at(old @ledger, piece, :sent)
  claim if succeeds { is_at(@ledger, piece, :mailed) } else { identical(self, old self) }
  claim is_only_change(old @ledger, @ledger, piece.letter)

  @ledger.confirm_mailed(piece)
}

// Reports that an envelope which the gate was told to mail isn't in the tray, and orders a reprint.
// Have someone look first, since the letter goes out twice if it's there after all.
export fn Job.report_not_mailed(edit self, piece: Piece) fails Refusal {
  claim succeeds == is_at(old @ledger, piece, :sent)
  claim if succeeds {
    @ledger.entries[piece.letter].stage is :to_reprint
  } else {
    identical(self, old self)
  }

  claim is_only_change(old @ledger, @ledger, piece.letter)

  @ledger.report_not_mailed(piece)
}

// Orders a reprint by hand. It's too late once the gate has been told to mail the letter.
export fn Job.reprint(edit self, letter: u64) fails Refusal {
  claim succeeds
    == ((old @ledger).entries.get(letter) is some(was)
      and was.stage is :awaited | :on_line | :to_reprint)
  claim if succeeds {
    @ledger.entries[letter].stage is :to_reprint
  } else {
    identical(self, old self)
  }

  claim is_only_change(old @ledger, @ledger, letter)

  @ledger.reprint(letter)
}

// Takes a letter out of the job for good, so that its paper is diverted. It's too late once the
// gate has been told to mail it.
export fn Job.withdraw(edit self, letter: u64) fails Refusal {
  claim succeeds
    == ((old @ledger).entries.get(letter) is some(was) and was.stage is not :sent | :mailed)
  claim if succeeds {
    @ledger.entries[letter].stage is :withdrawn
  } else {
    identical(self, old self)
  }

  claim is_only_change(old @ledger, @ledger, letter)

  @ledger.withdraw(letter)
}

// Hands over the reprint orders that are waiting, oldest first. Each is given once, and all of its
// letter's pages have to be printed with the new printing's number.
export fn Job.take_reprints(edit self) -> List<Piece> {
  claim every id, was in old @ledger.entries {
    if was.stage is :to_reprint {
      result.has(Piece { job: @ledger.job, letter: id, printing: was.printing })
    }
  }

  // No order is given twice, or unless it was waiting.
  claim every piece in result {
    is_at(old @ledger, piece, :to_reprint) and is_at(@ledger, piece, :awaited)
  }

  claim every at, piece in result { not result[..at].has(piece) }

  // It touches no other letter.
  claim every id, was in old @ledger.entries {
    was.stage is :to_reprint or @ledger.entries[id] == was
  }

  @ledger.take_reprints()
}

// Returns how far a letter has got, or none if it isn't on the list.
export fn Job.look_up(self, letter: u64) -> Entry? { @ledger.entries.get(letter) }

// Reports that all that was printed has been fed, and orders a reprint of each letter that's still
// short of sheets. That includes any reprint that was taken and hasn't arrived.
export fn Job.end_of_feed(edit self) {
  spec last = (old @pockets)[gatherer]
  spec is_unfinished = is_live(old @ledger, last) and not is_sound(old @ledger, last)

  claim every id, was in old @ledger.entries {
    if was.stage is :awaited or (is_unfinished and last.bundle?.piece.letter == id) {
      is_reordered(was, @ledger.entries[id])
    } else {
      @ledger.entries[id] == was
    }
  }

  @ledger.spoil_all(:awaited)
  pocket = @pockets[gatherer]
  if pocket.bundle is some(bundle) and not pocket.is_complete(@ledger) {
    @ledger.spoil(bundle.piece)
  }
}

// Whether the gatherer and the track are empty. If they aren't, keep the track moving.
export fn Job.is_line_clear(self) -> Bool {
  claim result == every pocket in @pockets { is_empty(pocket) }

  not @pockets.any(pocket => pocket.is_occupied())
}

// Sets the job against its mailing list, at any time.
export fn Job.reconcile(self) -> Reconciliation {
  claim is_account_of(@ledger, result)

  // No letter is missed or counted twice, and each that has yet to go out is named.
  claim result.mailed + result.withdrawn + result.outstanding.size == @ledger.entries.size
  claim every _, entry in @ledger.entries { result.outstanding.has(entry) != is_settled(entry) }

  @ledger.reconcile()
}

// Closes the job, and gives its final account. Any sheet that turns up afterward is diverted.
export fn Job.close(edit self) -> Reconciliation fails CantClose {
  spec is_all_settled = every _, entry in old @ledger.entries { is_settled(entry) }
  spec is_all_empty = every pocket in old @pockets { is_empty(pocket) }

  claim succeeds == (is_all_settled and is_all_empty)
  claim identical(self, if succeeds { Job { ..old self, was_closed: true } } else { old self })
  claim if succeeds { is_account_of(@ledger, result) }

  account = @ledger.reconcile()
  if not account.outstanding.is_empty() { fail :letters_outstanding(account.outstanding.size) }
  if not @is_line_clear() { fail :line_not_clear }
  @was_closed = true
  account
}

export fn Job.is_closed(self) -> Bool {
  claim if result {
    every _, entry in @ledger.entries { is_settled(entry) }
  }

  @was_closed
}

// Gives the next part of the job's record. Each is given once, and has to be added to the record's
// end. Store one, and wait until it's safe, before you print anything, open the gate to the tray,
// or tell an operator that a withdrawal, a reprint or the close is done.
export fn Job.next_part(edit self) -> List<u8> {
  spec snapshot = Snapshot { entries: old @ledger.entries, reprints: old @ledger.reprints }
  spec now = Saved {
    job: old @ledger.job,
    layout: old @layout,
    paper: old @paper,
    snapshot,
    is_closed: old @was_closed,
  }

  // It changes nothing but what has been recorded.
  claim identical(self, Job { ..old self, ledger: @ledger, link: @link })
  claim @ledger.job == old @ledger.job and @ledger.matches(snapshot)
  claim @ledger.changed is not none and identical(@ledger.saved, snapshot)

  // It takes a reader from the job as it was at the last part to the job as it is now.
  claim if old @ledger.changed is none {
    identical(Saved.from_first_part(frames.body_of(result)), now)
  } else {
    every was_closed: Bool {
      identical(
        Saved { ..now, snapshot: old @ledger.saved, is_closed: was_closed }.with_part(
          frames.body_of(result)
        ),
        now,
      )
    }
  }

  claim frames.is_whole(result, old @link) and frames.frame_size(result) == result.size

  frames.wrap(record.next_body(edit @ledger, @layout, @paper, @was_closed), edit @link)
}

// Makes a job from its record, as it was at the last whole part. The letters that were on the line
// are reprinted, and each that the gate was told to mail waits for `confirm_mailed` or
// `report_not_mailed`. Unless it was closed, the job is stopped as after a jam of the whole line,
// though `doubtful` lists nothing.
export fn Job.restore(stored: [u8]) -> Restored fails BadRecord {
  spec sound_size = frames.whole_size(stored, frames.first_link)

  claim never panics
  claim if sound_size is none { fails :damaged }
  claim (fails :never_begun) == (sound_size == 0)
  claim if succeeds { sound_size == result.size_to_keep }
  claim if succeeds {
    result.job.is_restored_from(record.read(frames.split(stored).bodies))
  }

  claim if frames.split(stored) returns found and record.read(found.bodies) returns saved {
    succeeds == is_possible(saved)
  }

  whole = frames.split(stored)
  job = Job.from_saved(record.read(whole.bodies), whole.next_link) else fail :damaged
  Restored { job, size_to_keep: whole.size }
}

// Returns none if no job could have been in that state. A checksum doesn't rule that out, since
// anyone can work one out.
fn Job.from_saved(take saved: Saved, link: u64) -> Job? {
  claim (result is not none) == is_possible(saved)
  claim if result is some(restored) { restored.is_restored_from(saved) and restored.link == link }
  claim if result is some(restored) {
    restored.ledger.changed is not none and identical(restored.ledger.saved, saved.snapshot)
  }

  Saved { job, layout, paper, snapshot, is_closed } = take saved
  var ledger = try Ledger.from_snapshot(job, snapshot)
  letters = ledger.entries.map((_, entry) => entry.letter)
  machine.check(layout, paper, letters) catch _ { return none }
  if is_closed and ledger.entries.any((_, entry) => entry.stage is not :mailed | :withdrawn) {
    return none
  }

  ledger.spoil_all(:on_line)
  pockets = List.filled(Int(layout.gate) + 1, Pocket { is_doubtful: not is_closed })
  Job { layout, paper, ledger, pockets, is_jammed: not is_closed, was_closed: is_closed, link }
}

// Whether a job could have been in this state.
spec fn is_possible(saved: Saved) -> Bool {
  uses_leaflets = any _, entry in saved.snapshot.entries { entry.letter.has_leaflet }
  is_sound_snapshot(saved.snapshot)
    and is_usable(saved.layout, saved.paper, uses_leaflets)
    and (every _, entry in saved.snapshot.entries {
      is_countable(saved.paper, entry.letter.pages, uses_leaflets)
    })
    and (if saved.is_closed {
      every _, entry in saved.snapshot.entries { is_settled(entry) }
    })
}

// Whether a job is what a restart should make of the one that was saved.
spec fn Job.is_restored_from(self, saved: Saved) -> Bool {
  @ledger.job == saved.job
    and @layout == saved.layout
    and @paper == saved.paper
    and @ledger.entries.keys() == saved.snapshot.entries.keys()
    and (every id, was in saved.snapshot.entries {
      @ledger.entries.get(id) is some(now)
        and if was.stage is :on_line { is_reordered(was, now) } else { now == was }
    })
    and is_all_tracked(@ledger, @pockets, @layout.gate)
    and has_all_leaflets(@ledger, @pockets, @layout.leaflet_feeder)
    and (every pocket in @pockets {
      pocket.bundle is none and pocket.is_doubtful != saved.is_closed
    })
    and @is_jammed != saved.is_closed
    and @was_closed == saved.is_closed
    and @last_move is none
}

// A record with a changed byte in any of its whole parts never gives a job.
pub proof fn changed_record_is_refused(stored: [u8], changed: [u8], at: Int, byte: u8) {
  require Job.restore(stored) returns restored and 0 <= at < restored.size_to_keep
  require byte != stored[at] and changed == stored.with_item_at(at, byte)

  claim Job.restore(changed) fails :damaged

  frames.changed_byte_is_damage(stored, frames.first_link, at, byte)
}

// Returns the first of these that isn't what the job was begun with, or none if they all are. Ask
// before you carry on with a job that was restored.
export fn Job.mismatch(
  self,
  id: u64,
  letters: [Letter],
  layout: Layout,
  paper: Paper,
) -> Mismatch? {
  claim (result is none)
    == (id == @ledger.job
      and layout == @layout
      and paper == @paper
      and letters == @ledger.entries.values().map(entry => entry.letter))

  if id != @ledger.job { return :other_id }
  if @ledger.entries.map((_, entry) => entry.letter) != letters { return :other_list }
  if layout != @layout { return :other_stations }
  if paper != @paper { return :other_paper }
  none
}
