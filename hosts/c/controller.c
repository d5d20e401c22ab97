// Runs the machine for one job. It reports what the sensors see, and does what the library says.
#include "controller.h"

#include <errno.h>
#include <inttypes.h>
#include <stdarg.h>
#include <stdlib.h>
#include <string.h>
#include "disk.h"
#include "machine.h"

// The library would go on reprinting forever, so a person is asked each time a letter has failed this often.
enum { PRINTINGS_PER_TRY = 8 };

typedef struct {
  uint64_t id;
  envelopes_Job job;
  FILE *log;
  // Where to say why the job can't go on. It's the log, or stderr if there's none.
  FILE *errors;
  Totals totals;
} Run;

static const char *const reasons[] = {
  [envelopes_Reason_unreadable] = "unreadable mark",
  [envelopes_Reason_unknown] = "not of this job",
  [envelopes_Reason_wrong_page_count] = "page count differs from the list",
  [envelopes_Reason_superseded] = "earlier printing",
  [envelopes_Reason_withdrawn] = "withdrawn",
  [envelopes_Reason_duplicate] = "duplicate",
  [envelopes_Reason_missing_pages] = "pages missing",
  [envelopes_Reason_wrong_thickness] = "wrong thickness",
  [envelopes_Reason_unmeasured] = "never measured",
  [envelopes_Reason_jam] = "was in a jam",
};

static const char *const mismatches[] = {
  [envelopes_Mismatch_other_id] = "the job's id differs",
  [envelopes_Mismatch_other_list] = "the list differs",
  [envelopes_Mismatch_other_stations] = "the stations differ",
  [envelopes_Mismatch_other_paper] = "the paper differs",
};

// The operator may be waiting to read a line, so none is left in a buffer. `log` may be NULL.
__attribute__((format(printf, 2, 3))) static void say(FILE *log, const char *format, ...) {
  if (!log) return;
  va_list arguments;
  va_start(arguments, format);
  vfprintf(log, format, arguments);
  va_end(arguments);
  fflush(log);
}

// Says what's wrong with the job's record, and returns false.
static bool give_up(const Run *run, const char *what, const char *why) {
  say(run->errors, "the record of job %" PRIu64 " %s: %s\n", run->id, what, why);
  return false;
}

// The controller only asks for what the library has just made possible, so a refusal is its own bug.
static void insist(envelopes_NothingOrRefusal answer) {
  if (answer.kind == envelopes_NothingOrRefusal_ok) return;
  fprintf(stderr, "The tracker refused a request, with code %d.\n", answer.failed.kind);
  abort();
}

// Tells the library of a jam, and returns whether there was one.
static bool report_jam(Run *run) {
  int64_t station;
  if (!machine_is_jammed(&station)) return false;
  say(run->log, "jam at station %" PRId64 "\n", station);
  envelopes_Job_jam(&run->job, station);
  return true;
}

static bool is_in_doubt(const Run *run, int64_t station) {
  envelopes_DoubtfulList doubtful = envelopes_Job_doubtful(&run->job);
  bool is_listed = false;
  for (size_t i = 0; i < doubtful.size; i++) is_listed |= doubtful.data[i].station == station;
  envelopes_drop_DoubtfulList(&doubtful);
  return is_listed;
}

static void name_doubtful(const Run *run) {
  envelopes_DoubtfulList doubtful = envelopes_Job_doubtful(&run->job);
  for (size_t i = 0; i < doubtful.size; i++) {
    say(run->log, "  letter %" PRIu64 " at station %" PRId64 " is doubtful\n",
        doubtful.data[i].piece.letter, doubtful.data[i].station);
  }
  envelopes_drop_DoubtfulList(&doubtful);
}

static void clear_line(Run *run) {
  operator_clear_line();
  envelopes_Job_resume(&run->job);
  run->totals.stops++;
}

static void recover(Run *run) {
  name_doubtful(run);
  clear_line(run);
}

// This comes between each step or wait and the machine's next step. A jam that's reported any later
// may be too late to stop an envelope, or be blamed on pockets that have since moved into its place.
static void clear_jams(Run *run) {
  while (report_jam(run)) recover(run);
}

// Makes all that has happened safe. That's a wait, so the caller has to clear any jam afterward. If it
// can't be made safe, the machine mustn't take another step, so each caller returns false too.
static bool store(Run *run) {
  envelopes_U8List part = envelopes_Job_next_part(&run->job);
  bool is_safe = disk_add(run->id, part.data, part.size) || give_up(run, "can't be stored", strerror(errno));
  envelopes_drop_U8List(&part);
  return is_safe;
}

// Feeds sheets until one has to wait, or the feeder is empty.
static void feed(Run *run) {
  envelopes_SheetOrNone code;
  uint32_t thickness;
  while (machine_scan(&code, &thickness)) {
    envelopes_SheetOrder order = envelopes_Job_read_sheet(&run->job, code, thickness);
    if (order.kind == envelopes_SheetOrder_wait) return;
    if (order.kind == envelopes_SheetOrder_gather) {
      machine_gather_sheet();
    } else {
      say(run->log, "divert a sheet: %s\n", reasons[order.divert]);
      machine_divert_sheet();
    }
    clear_jams(run);
  }

  // This printer works at once. With a slower one, wait for its queue to empty too.
  envelopes_Job_end_of_feed(&run->job);
}

// A jam at the open gate may have pushed any doubtful envelope through it, including the one being mailed.
static void take_doubtful_from_tray(const Run *run) {
  envelopes_DoubtfulList doubtful = envelopes_Job_doubtful(&run->job);
  for (size_t i = 0; i < doubtful.size; i++) {
    say(run->log, "take letter %" PRIu64 " out of the tray, if it's there\n", doubtful.data[i].piece.letter);
  }
  operator_take_from_tray(&doubtful);
  envelopes_drop_DoubtfulList(&doubtful);
}

// This takes the place of clear_jams from when the gate is opened until its envelope is settled.
// Returns whether any jam reached the gate. If so, the operator has taken that envelope out of the tray.
static bool clear_jams_at_open_gate(Run *run) {
  bool has_reached_gate = false;
  while (report_jam(run)) {
    name_doubtful(run);
    has_reached_gate |= is_in_doubt(run, machine_layout.gate);
    if (has_reached_gate) take_doubtful_from_tray(run);
    clear_line(run);
  }
  return has_reached_gate;
}

// What became of an envelope that the library said to mail. Only one that's in the tray counts as mailed.
typedef enum { IN_TRAY, NEVER_REACHED_TRAY, TAKEN_OUT } Outcome;

// Opens the gate, unless a jam has already disturbed the envelope. Once a jam has reached the open
// gate, it doesn't matter what the tray's sensor or the operator saw.
static Outcome send_through_gate(Run *run, envelopes_Piece piece) {
  if (is_in_doubt(run, machine_layout.gate)) return NEVER_REACHED_TRAY;

  bool is_seen = machine_mail();
  if (clear_jams_at_open_gate(run)) return TAKEN_OUT;
  if (is_seen) return IN_TRAY;

  bool is_found = operator_finds_in_tray(piece);
  if (clear_jams_at_open_gate(run)) return TAKEN_OUT;
  return is_found ? IN_TRAY : NEVER_REACHED_TRAY;
}

static void settle(Run *run, envelopes_Piece piece, Outcome outcome) {
  if (outcome == NEVER_REACHED_TRAY) say(run->log, "letter %" PRIu64 " never reached the tray\n", piece.letter);
  insist(outcome == IN_TRAY ? envelopes_Job_confirm_mailed(&run->job, &piece)
                            : envelopes_Job_report_not_mailed(&run->job, &piece));
}

static bool mail(Run *run, envelopes_Piece piece) {
  if (!store(run)) return false;
  clear_jams(run);
  Outcome outcome = send_through_gate(run, piece);
  if (outcome == IN_TRAY) {
    say(run->log, "mail letter %" PRIu64 ", printing %" PRId64 "\n", piece.letter, piece.printing);
  }
  settle(run, piece, outcome);
  return true;
}

// One order may jam the machine, and disturb an envelope that's still to be sealed or mailed.
static bool obey(Run *run, envelopes_Orders orders) {
  if (orders.release) machine_release();
  clear_jams(run);
  if (orders.add_leaflet) machine_add_leaflet();
  clear_jams(run);
  if (orders.seal && !is_in_doubt(run, machine_layout.sealer)) machine_seal();
  clear_jams(run);
  return orders.gate.kind != envelopes_GateOrder_mail || mail(run, orders.gate.mail);
}

static bool move_track(Run *run) {
  uint32_t move = machine_move();
  // Nobody can say which pockets a jam caught while they were moving. It's reported before the move,
  // so that the library stops the line and doubts them all.
  bool has_jammed = report_jam(run);
  envelopes_Orders orders = envelopes_Job_advance(&run->job, move);
  if (orders.gate.kind == envelopes_GateOrder_divert && orders.gate.divert.piece.is_some) {
    say(run->log, "divert letter %" PRIu64 ": %s\n", orders.gate.divert.piece.value.letter,
        reasons[orders.gate.divert.reason]);
  }

  if (orders.stop) {
    if (!has_jammed) say(run->log, "stop: the track is out of step\n");
    recover(run);
  } else {
    if (!obey(run, orders)) return false;
    if (envelopes_Job_measure(&run->job, machine_read_gauge()) == envelopes_GaugeOrder_stop) {
      // A sheet that's left in the gatherer could go out with a later letter.
      say(run->log, "stop at the gauge: look for a loose sheet, and empty the gatherer\n");
      operator_empty_gatherer();
      recover(run);
    }
  }
  clear_jams(run);
  return true;
}

// The letter has to be on the list.
static envelopes_Entry entry_of(const Run *run, uint64_t letter) {
  return envelopes_Job_look_up(&run->job, letter).value;
}

static bool reprint_or_withdraw(Run *run, const envelopes_PieceList *orders) {
  // Every question comes before the orders are stored. Otherwise a restart would take a printing
  // that nobody had agreed to as lost, and go on to the next without asking.
  for (size_t i = 0; i < orders->size; i++) {
    envelopes_Piece piece = orders->data[i];
    int64_t failed = piece.printing - 1;
    if (failed % PRINTINGS_PER_TRY == 0 && operator_withdraws(piece.letter, failed)) {
      insist(envelopes_Job_withdraw(&run->job, piece.letter));
    }
  }

  if (!store(run)) return false;
  clear_jams(run);
  for (size_t i = 0; i < orders->size; i++) {
    envelopes_Piece piece = orders->data[i];
    envelopes_Entry entry = entry_of(run, piece.letter);
    if (entry.stage == envelopes_Stage_withdrawn) {
      say(run->log, "withdraw letter %" PRIu64 ", to be mailed by hand\n", piece.letter);
    } else {
      say(run->log, "reprint letter %" PRIu64 "\n", piece.letter);
      machine_print(piece, entry.letter.pages);
      run->totals.reprints++;
    }
  }
  return true;
}

static bool print_reprints(Run *run) {
  envelopes_PieceList orders = envelopes_Job_take_reprints(&run->job);
  bool is_safe = orders.size == 0 || reprint_or_withdraw(run, &orders);
  envelopes_drop_PieceList(&orders);
  return is_safe;
}

static bool try_to_close(Run *run) {
  // Closing reads the whole list, so it's only tried when it might work.
  if (!envelopes_Job_is_line_clear(&run->job)) return false;
  envelopes_ReconciliationOrCantClose closed = envelopes_Job_close(&run->job);
  if (closed.kind != envelopes_ReconciliationOrCantClose_ok) return false;

  run->totals.mailed = closed.ok.mailed;
  run->totals.withdrawn = closed.ok.withdrawn;
  envelopes_drop_Reconciliation(&closed.ok);
  return true;
}

static bool run_to_close(Run *run) {
  while (!try_to_close(run)) {
    feed(run);
    if (!move_track(run) || !print_reprints(run)) return false;
  }
  if (!store(run)) return false;
  clear_jams(run);
  return true;
}

static bool keep(const Run *run, size_t size) {
  return disk_keep(run->id, size) || give_up(run, "can't be stored", strerror(errno));
}

static bool begin_afresh(Run *run, envelopes_LetterSlice letters) {
  if (!keep(run, 0) || !store(run)) return false;
  clear_jams(run);
  for (size_t i = 0; i < letters.size; i++) {
    envelopes_Letter letter = letters.data[i];
    machine_print((envelopes_Piece){.job = run->id, .letter = letter.id, .printing = 1}, letter.pages);
  }
  return run_to_close(run);
}

// The operator may have missed word of a withdrawal, so it's given again after any restart.
static void name_if_withdrawn(const Run *run, envelopes_Entry entry) {
  if (entry.stage == envelopes_Stage_withdrawn) say(run->log, "letter %" PRIu64 " stays withdrawn\n", entry.letter.id);
}

// A letter that the gate was told to mail may have gone out long ago, since a confirmation isn't
// stored until the next part.
static void settle_if_sent(Run *run, envelopes_Entry entry) {
  if (entry.stage != envelopes_Stage_sent) return;
  envelopes_Piece piece = {.job = run->id, .letter = entry.letter.id, .printing = entry.printing};
  say(run->log, "look in the tray for letter %" PRIu64 ", and among the envelopes that were taken from the tray\n",
      piece.letter);
  settle(run, piece, operator_finds_in_tray(piece) ? IN_TRAY : NEVER_REACHED_TRAY);
}

static bool restart_open_job(Run *run, envelopes_LetterSlice letters) {
  say(run->log, "restart: clear the line, and empty the gatherer\n");
  operator_empty_gatherer();
  recover(run);
  for (size_t i = 0; i < letters.size; i++) {
    envelopes_Entry entry = entry_of(run, letters.data[i].id);
    name_if_withdrawn(run, entry);
    settle_if_sent(run, entry);
  }
  clear_jams(run);
  return run_to_close(run);
}

static bool restart_closed_job(Run *run, envelopes_LetterSlice letters) {
  for (size_t i = 0; i < letters.size; i++) name_if_withdrawn(run, entry_of(run, letters.data[i].id));
  // Closing it again only gives its counts.
  bool is_closed = try_to_close(run);
  clear_jams(run);
  return is_closed;
}

static bool carry_on(Run *run, envelopes_LetterSlice letters, size_t size_to_keep) {
  envelopes_MismatchOrNone mismatch =
      envelopes_Job_mismatch(&run->job, run->id, letters, &machine_layout, &machine_paper);
  if (mismatch.is_some) return give_up(run, "can't be used", mismatches[mismatch.value]);

  // What was read may not be safe yet, if only the last controller stopped and not the power.
  if (!keep(run, size_to_keep)) return false;
  return envelopes_Job_is_closed(&run->job) ? restart_closed_job(run, letters) : restart_open_job(run, letters);
}

// Returns false. A machine that runs other lists may refuse this one for its allowance, so that's said.
static bool refuse(const Run *run, envelopes_BadListOrBadMachine why) {
  if (why.kind == envelopes_BadListOrBadMachine_BadMachine &&
      why.BadMachine == envelopes_BadMachine_allowance_too_wide) {
    say(run->errors, "job %" PRIu64 " has a letter that's too long for the allowance\n", run->id);
  }
  return false;
}

bool run_job(uint64_t id, envelopes_LetterSlice letters, FILE *log, Totals *totals) {
  Run run = {.id = id, .log = log, .errors = log ? log : stderr};
  uint8_t *record;
  size_t size;
  if (!disk_read(id, &record, &size)) return give_up(&run, "can't be read", strerror(errno));
  envelopes_RestoredOrBadRecord restored = envelopes_Job_restore((envelopes_Bytes){record, size});
  free(record);

  bool is_closed;
  if (restored.kind == envelopes_RestoredOrBadRecord_ok) {
    run.job = restored.ok.job;
    is_closed = carry_on(&run, letters, restored.ok.size_to_keep);
  } else if (restored.failed == envelopes_BadRecord_never_begun) {
    envelopes_JobOrBadListOrBadMachine made = envelopes_Job_new(id, letters, &machine_layout, &machine_paper);
    if (made.kind != envelopes_JobOrBadListOrBadMachine_ok) return refuse(&run, made.failed);
    run.job = made.ok;
    is_closed = begin_afresh(&run, letters);
  } else {
    return give_up(&run, "can't be used", "it's damaged");
  }

  if (is_closed) *totals = run.totals;
  envelopes_drop_Job(&run.job);
  return is_closed;
}
