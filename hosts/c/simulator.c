// It has its state first, then the rules that simulator.h lists, and then the calls of machine.h.
#include "simulator.h"

#include <setjmp.h>
#include <stdio.h>
#include <stdlib.h>
#include <string.h>
#include <sys/stat.h>
#include "machine.h"

enum { LEAFLET_FEEDER = 2, GAUGE = 4, SEALER = 5, GATE = 7, POCKET_SIZE = 64 };

// A test may ask for longer letters than simulator_begin makes up.
enum { MOST_RANDOM_PAGES = 5 };

const envelopes_Layout machine_layout = {
  .leaflet_feeder = LEAFLET_FEEDER, .gauge = GAUGE, .sealer = SEALER, .gate = GATE, .jam_reach = 1,
};

// test/hosts.sh runs some of the tests again with an allowance of 0.
#ifndef ALLOWANCE
#define ALLOWANCE 6
#endif

const envelopes_Paper machine_paper = {
  .flat_sheet = 100, .folded_sheet = 300, .leaflet = 450, .empty_envelope = 200, .tolerance = 60,
  .allowance = ALLOWANCE,
};

typedef struct {
  envelopes_Sheet sheets[POCKET_SIZE];
  int size, leaflets;
  // What it should hold, by the steps that the machine was told to take.
  envelopes_Piece piece;
  int sheets_gathered, leaflets_ordered;
  bool is_sealed, is_in_doubt;
} Pocket;

// What has really become of one letter.
typedef struct {
  // The printing that's in the tray, or 0.
  int64_t in_tray;
  bool is_disturbed;
  // Its last printing, and how often the operator has chosen to try it again.
  int printings, tries;
  bool is_withdrawn;
  // Whether there has been a restart since its last printing, and since the operator's last answer.
  bool may_skip_printing, may_be_asked_again;
} Fate;

static struct {
  // Both of these go by a letter's id.
  envelopes_Letter *letters;
  Fate *fates;
  size_t count;
} list;

// The paper in the machine, and what its sensors have seen.
static struct {
  envelopes_Sheet *feeder;
  size_t fed, printed, capacity;
  // How many sheets the reader is holding, which is 2 if they're stuck together.
  int held;
  Pocket stations[GATE + 1];
  bool is_gatherer_open;
  uint32_t moves;
  // A bit for each station whose jam the controller hasn't yet been given, and for each whose jam it
  // has been given, but hasn't had cleared.
  unsigned tripped, uncleared;
  // How many envelopes are in the tray, and how many of those a jam may have disturbed.
  int64_t tray_size, disturbed;
} machine;

// The faults that come at random.
static struct {
  uint64_t state;
  unsigned odds;
} chance;

// The faults that a test has asked for. simulator.h describes each.
static struct {
  int drift;
  bool is_gauge_exact, is_out_of_leaflets;
  struct { uint64_t letter; int64_t printings; } smudge;
  struct { Step step; int steps_left; unsigned stations; bool pushes; } jam;
  // A bit for each release to come, which is set if the gatherer will keep back a sheet.
  unsigned keeps_back;
  // The gatherer closes late until this comes down to 0.
  int emptyings_until_mended;
  size_t sticky_sheet;
  uint32_t skipping_move, loose_sheet_move;
  int64_t misfeeding_release, missing_opening, unseen_opening;
} plan;

static struct {
  int patience;
  void (*watch)(Request request);
} operator;

static struct {
  // It fails when this comes down to 0.
  int64_t steps_left;
  jmp_buf failure;
} power;

static Tally tally;

#define RESET(state) memset(&(state), 0, sizeof(state))

static void require(bool is_true, const char *what) {
  if (is_true) return;
  fprintf(stderr, "Simulator: %s.\n", what);
  abort();
}

static unsigned below(unsigned limit) {
  chance.state = chance.state * 6364136223846793005u + 1442695040888963407u;
  return (unsigned)(chance.state >> 33) % limit;
}

static bool goes_wrong(void) { return chance.odds && below(chance.odds) == 0; }

// ---- The paper

static void put(Pocket *pocket, envelopes_Sheet sheet) {
  require(pocket->size < POCKET_SIZE, "a pocket overflowed");
  pocket->sheets[pocket->size++] = sheet;
}

static void empty(Pocket *pocket) {
  pocket->size = pocket->leaflets = pocket->sheets_gathered = pocket->leaflets_ordered = 0;
  pocket->is_sealed = pocket->is_in_doubt = false;
}

static uint32_t envelope_with(int sheets, int leaflets) {
  return machine_paper.empty_envelope + sheets * machine_paper.folded_sheet + leaflets * machine_paper.leaflet;
}

static void drop_in_tray(Pocket *pocket) {
  if (!pocket->sheets_gathered) return;
  Fate *fate = &list.fates[pocket->piece.letter];
  require(!fate->in_tray, "a letter is in the tray twice");
  fate->in_tray = pocket->piece.printing;
  fate->is_disturbed = pocket->is_in_doubt;
  machine.tray_size++;
  machine.disturbed += fate->is_disturbed;
  empty(pocket);
}

static void take_from_tray(uint64_t letter) {
  Fate *fate = &list.fates[letter];
  machine.tray_size--;
  machine.disturbed -= fate->is_disturbed;
  fate->in_tray = 0;
  fate->is_disturbed = false;
}

static void doubt_whole_line(void) {
  for (int at = 0; at <= GATE; at++) machine.stations[at].is_in_doubt = true;
}

// ---- The rules that the controller is held to. Only a rule's own functions change its flags.

// Rule: after a stop or a restart, the operator clears the line before the machine's next step. A job
// mustn't end with a stop uncleared either, but a closed one is restarted without the operator.
static struct { bool is_due_for_stop, is_due_for_restart; } clearing;

static void demand_clearing_for_stop(void) { clearing.is_due_for_stop = true; }

static void demand_clearing_for_restart(void) { clearing.is_due_for_restart = true; }

// A jam that the controller hasn't yet been given needs a clearing of its own.
static void note_clearing(void) {
  clearing.is_due_for_stop = machine.tripped != 0;
  clearing.is_due_for_restart = false;
}

static void check_cleared_for_step(void) {
  require(!clearing.is_due_for_stop && !clearing.is_due_for_restart,
          "the machine was driven on before the operator had cleared it");
}

static void check_cleared_for_end(void) {
  require(!clearing.is_due_for_stop, "the job ended with the machine stopped");
}

// Rule: the operator is only sent to the tray for something that has happened since the machine's last
// step began.
static struct { bool has_restarted, has_gate_opened, is_envelope_unseen, has_gate_jammed; } lately;

static void note_step(Step step) {
  RESET(lately);
  lately.has_gate_opened = step == MAILING;
}

static void note_restart(void) { lately.has_restarted = true; }

static void note_unseen_envelope(void) { lately.is_envelope_unseen = true; }

static void note_jam_at_gate(void) { lately.has_gate_jammed = true; }

static void check_reason_to_look(void) {
  require(lately.is_envelope_unseen || lately.has_restarted,
          "the operator was sent to the tray late, or for no reason");
}

static void check_reason_to_take_out(void) {
  require(lately.has_gate_opened && lately.has_gate_jammed, "letters were taken out of the tray for no reason");
}

// Rule: after a stop at the gauge or a restart, and at no other time, the operator empties the gatherer
// before the machine's next step.
static struct { bool is_due; } emptying;

static void demand_emptying(void) { emptying.is_due = true; }

static void note_emptying(void) {
  require(emptying.is_due || lately.has_restarted, "the gatherer was emptied for no reason");
  emptying.is_due = false;
}

static void check_emptied(void) {
  require(!emptying.is_due, "the machine was driven on before the operator had emptied the gatherer");
}

// Rule: the gauge stops the line for a pocket that may have a sheet too many or too few. This is worked
// out from NOTES.md, without asking the library.
static bool calls_for_stop(const Pocket *pocket, uint32_t reading) {
  uint32_t due = envelope_with(pocket->sheets_gathered, pocket->leaflets_ordered);
  if (pocket->sheets_gathered == 0) return reading > due + machine_paper.tolerance;
  uint32_t margin = machine_paper.tolerance + pocket->sheets_gathered * machine_paper.allowance;
  uint32_t thinnest_with_one_more = due - margin + machine_paper.folded_sheet - machine_paper.allowance;
  return 2 * llabs((long long)reading - due) >= machine_paper.folded_sheet || reading >= thinnest_with_one_more;
}

// Rule: an envelope is only sealed or mailed with one whole letter that's still wanted.
static void inspect(const Pocket *pocket) {
  require(!pocket->is_in_doubt, "an envelope is in doubt");
  require(pocket->size > 0, "an envelope is empty");
  envelopes_Piece piece = pocket->sheets[0].piece;
  envelopes_Letter letter = list.letters[piece.letter];
  require(pocket->size == letter.pages, "an envelope has the wrong number of sheets");
  require(pocket->leaflets == letter.has_leaflet, "an envelope has the wrong number of leaflets");
  for (int i = 0; i < pocket->size; i++) {
    envelopes_Sheet sheet = pocket->sheets[i];
    require(sheet.piece.letter == piece.letter && sheet.piece.printing == piece.printing && sheet.page == i + 1,
            "an envelope has a stray sheet");
  }
  require(!list.fates[piece.letter].in_tray, "a letter is going out twice");
  require(!list.fates[piece.letter].is_withdrawn, "a letter is going out after it was withdrawn");
  require(piece.printing == list.fates[piece.letter].printings, "an earlier printing is going out");
}

// Rule: a letter's printings come in turn, and the operator is asked about it after each eight. A
// restart may lose a printing, or an answer.
static int printings_allowed(const Fate *fate) { return 8 * (fate->tries + 1); }

// Whether a letter can have had this many printings, counting any that a restart lost.
static bool has_had(const Fate *fate, int64_t printings) {
  return printings == fate->printings || (fate->may_skip_printing && printings > fate->printings);
}

static void excuse_losses_of_restart(Fate *fate) { fate->may_skip_printing = fate->may_be_asked_again = true; }

static void note_printing(envelopes_Piece piece) {
  Fate *fate = &list.fates[piece.letter];
  require(has_had(fate, piece.printing - 1), "a printing was repeated or skipped");
  require(piece.printing <= printings_allowed(fate), "a letter was tried again, and nobody chose that");
  require(!fate->is_withdrawn, "a letter was printed after it was withdrawn");
  fate->printings = piece.printing;
  fate->may_skip_printing = false;
}

// Returns whether the operator has answered this question before.
static bool note_question(Fate *fate, int64_t printings) {
  int64_t last_question = printings_allowed(fate) - (fate->is_withdrawn ? 0 : 8);
  bool is_new = printings == printings_allowed(fate) && !fate->is_withdrawn;
  bool is_repeat = printings == last_question && fate->may_be_asked_again;
  require((is_new || is_repeat) && !fate->in_tray, "the operator was asked for no reason");
  require(has_had(fate, printings), "the operator was given the wrong number of printings");
  fate->may_be_asked_again = false;
  return is_repeat;
}

// Rule: each line is in the log's file by the next step or wait.
static FILE *watched_log;

void simulator_watch_log(FILE *log) { watched_log = log; }

static void check_log(void) {
  if (!watched_log) return;
  struct stat status;
  require(fstat(fileno(watched_log), &status) == 0 && status.st_size == ftell(watched_log),
          "a line isn't in the log's file yet");
}

// ---- The power

static void use_power(void) {
  if (power.steps_left > 0 && --power.steps_left == 0) longjmp(power.failure, 1);
}

bool simulator_fail_power(int64_t step, Loss loss, uint64_t id, FILE *log, Totals *totals) {
  if (setjmp(power.failure)) {
    simulated_disk_lose_power(loss);
    simulator_restart();
    return true;
  }

  power.steps_left = step;
  require(run_job(id, (envelopes_LetterSlice){list.letters + 1, list.count}, log, totals), "the job didn't run");
  power.steps_left = 0;
  return false;
}

void simulator_restart(void) {
  simulated_disk_mend();
  machine.moves = below(2) ? 0 : UINT32_MAX - below(8);
  note_restart();
  machine.tripped |= machine.uncleared;
  for (size_t id = 1; id <= list.count; id++) {
    excuse_losses_of_restart(&list.fates[id]);
    if (list.fates[id].is_disturbed) take_from_tray(id);
  }

  // A job that has printed nothing may begin afresh.
  if (machine.printed == 0) return;
  demand_clearing_for_restart();
  demand_emptying();
  doubt_whole_line();
}

// ---- Jams, and what every step and wait has in common

// A jam trades a sheet with a neighboring station, which leaves both pockets as thick as they were.
static void jam(int station) {
  tally.jams++;
  machine.tripped |= 1u << station;
  demand_clearing_for_stop();
  if (GATE - station <= machine_layout.jam_reach) note_jam_at_gate();
  for (int at = 0; at <= GATE; at++) {
    if (abs(at - station) <= machine_layout.jam_reach) machine.stations[at].is_in_doubt = true;
  }

  Pocket *here = &machine.stations[station], *next = station < GATE ? here + 1 : here - 1;
  if (here->size && next->size && !plan.jam.pushes) {
    envelopes_Sheet traded = here->sheets[0];
    here->sheets[0] = next->sheets[0];
    next->sheets[0] = traded;
  }
}

static void stop_whole_line(void) {
  demand_clearing_for_stop();
  doubt_whole_line();
}

static void risk_jam(Step step) {
  // A cycle has several steps, and about one chance in `odds` of a jam. It may trip more sensors.
  if (goes_wrong() && below(STEP_KINDS) == 0) {
    do jam(below(GATE + 1)); while (below(4) == 0);
  }

  if (step != plan.jam.step || --plan.jam.steps_left != 0) return;
  for (int station = 0; station <= GATE; station++) {
    if (plan.jam.stations >> station & 1) jam(station);
  }
}

// This comes before each thing that the machine, the printer or the operator does.
static void begin_step(void) {
  require(!simulated_disk_has_failed(), "the job went on after the disk had failed");
  check_log();
  use_power();
  tally.steps++;
}

static void end_step(Step step) {
  check_cleared_for_step();
  check_emptied();
  require(!machine.disturbed, "the machine was driven on while the tray had a disturbed envelope");
  note_step(step);
  risk_jam(step);
}

static void wait_for_disk(void) {
  check_log();
  use_power();
  risk_jam(WAITING_FOR_DISK);
}

// ---- The machine and its printer

void machine_print(envelopes_Piece piece, uint16_t pages) {
  begin_step();
  require(!machine.tripped, "a letter was printed before a jam was dealt with");
  require(!machine.disturbed, "a letter was printed while the tray had a disturbed envelope");
  note_printing(piece);
  tally.printings++;

  if (machine.printed + pages > machine.capacity) {
    machine.capacity = 2 * (machine.printed + pages);
    machine.feeder = realloc(machine.feeder, machine.capacity * sizeof *machine.feeder);
    require(machine.feeder, "out of memory");
  }
  for (int page = 1; page <= pages; page++) {
    use_power();
    machine.feeder[machine.printed++] = (envelopes_Sheet){.piece = piece, .page = page, .pages = pages};
  }
}

bool machine_scan(envelopes_SheetOrNone *code, uint32_t *thickness) {
  begin_step();
  require(!machine.tripped, "a sheet was read before a jam was dealt with");
  if (plan.misfeeding_release && tally.releases == plan.misfeeding_release) {
    plan.misfeeding_release = 0;
    return false;
  }
  if (machine.fed == machine.printed) return false;
  bool is_planned = machine.fed + 1 == plan.sticky_sheet;
  machine.held = machine.fed + 1 < machine.printed && (is_planned || goes_wrong()) ? 2 : 1;
  code->value = machine.feeder[machine.fed];
  envelopes_Piece piece = code->value.piece;
  bool is_smudged = (plan.smudge.letter == EVERY_LETTER || piece.letter == plan.smudge.letter) &&
                    piece.printing <= plan.smudge.printings;
  code->is_some = !goes_wrong() && !is_smudged;
  *thickness = machine.held * machine_paper.flat_sheet - 10 + (is_planned ? 10 : below(21));
  return true;
}

void machine_gather_sheet(void) {
  begin_step();
  require(machine.held == 1, "a double feed entered the gatherer");
  require(!machine.stations[1].is_in_doubt, "a sheet could have run on into a pocket that's in doubt");
  machine.stations[0].piece = machine.feeder[machine.fed].piece;
  put(&machine.stations[machine.is_gatherer_open ? 1 : 0], machine.feeder[machine.fed++]);
  machine.is_gatherer_open = false;
  machine.stations[0].sheets_gathered++;
  end_step(GATHERING);
}

void machine_divert_sheet(void) {
  begin_step();
  machine.fed += machine.held;
  tally.rejected_pairs += machine.held == 2;
  end_step(DIVERTING);
}

uint32_t machine_move(void) {
  begin_step();
  machine.is_gatherer_open = false;
  tally.moves++;
  int distance = plan.skipping_move && machine.moves + 1 == plan.skipping_move ? 2 : 1;
  for (int i = 0; i < distance; i++) {
    memmove(&machine.stations[2], &machine.stations[1], (GATE - 1) * sizeof(Pocket));
    empty(&machine.stations[1]);
    machine.moves++;
  }
  if (plan.loose_sheet_move && machine.moves == plan.loose_sheet_move) {
    put(&machine.stations[GAUGE], (envelopes_Sheet){0});
  }
  end_step(MOVING);
  if (distance > 1 || machine.tripped) stop_whole_line();
  return machine.moves;
}

void machine_release(void) {
  begin_step();
  tally.releases++;
  Pocket *gatherer = &machine.stations[0], *pocket = &machine.stations[1];
  *pocket = *gatherer;
  empty(gatherer);
  if (plan.keeps_back & 1 && pocket->size) put(gatherer, pocket->sheets[--pocket->size]);
  plan.keeps_back >>= 1;
  machine.is_gatherer_open = plan.emptyings_until_mended > 0;
  end_step(RELEASING);
}

void machine_add_leaflet(void) {
  begin_step();
  machine.stations[LEAFLET_FEEDER].leaflets += !goes_wrong() && !plan.is_out_of_leaflets;
  machine.stations[LEAFLET_FEEDER].leaflets_ordered++;
  end_step(ADDING_LEAFLET);
}

uint32_t machine_read_gauge(void) {
  begin_step();
  const Pocket *pocket = &machine.stations[GAUGE];
  // A jam during this step is only reported after the reading.
  bool is_judged = !pocket->is_in_doubt;
  end_step(MEASURING);
  int error = plan.is_gauge_exact ? 0 : (int)below(81) - 40;
  uint32_t reading = envelope_with(pocket->size, pocket->leaflets) + pocket->size * plan.drift + error;
  if (is_judged && calls_for_stop(pocket, reading)) {
    stop_whole_line();
    demand_emptying();
  }
  return reading;
}

void machine_seal(void) {
  begin_step();
  inspect(&machine.stations[SEALER]);
  machine.stations[SEALER].is_sealed = true;
  end_step(SEALING);
}

// The envelope may stick in the gate, or the tray's sensor may miss it. A jam catches it on its way,
// and may push the next one in after it.
bool machine_mail(void) {
  begin_step();
  inspect(&machine.stations[GATE]);
  require(machine.stations[GATE].is_sealed, "an open envelope is going out");
  bool is_stuck = ++tally.gate_openings == plan.missing_opening || goes_wrong();
  end_step(MAILING);
  bool is_next_pushed = lately.has_gate_jammed && (plan.jam.pushes || (chance.odds && below(2)));
  if (is_next_pushed) drop_in_tray(&machine.stations[GATE - 1]);
  if (!is_stuck) drop_in_tray(&machine.stations[GATE]);
  bool is_unseen = is_stuck || tally.gate_openings == plan.unseen_opening || goes_wrong();
  if (is_unseen) note_unseen_envelope();
  return !is_unseen;
}

bool machine_is_jammed(int64_t *station) {
  if (!machine.tripped) return false;
  *station = __builtin_ctz(machine.tripped);
  machine.tripped &= ~(1u << *station);
  machine.uncleared |= 1u << *station;
  return true;
}

// ---- The operator

// This comes before each thing that the operator does.
static void wait_for_operator(Request request) {
  begin_step();
  if (operator.watch) operator.watch(request);
  risk_jam(WAITING_FOR_OPERATOR);
}

// This operator frees the track, and leaves the doubtful envelopes for the gate to divert.
void operator_clear_line(void) {
  wait_for_operator(TO_CLEAR_LINE);
  note_clearing();
  machine.uncleared = 0;
  tally.clearings++;
}

void operator_empty_gatherer(void) {
  wait_for_operator(TO_EMPTY_GATHERER);
  note_emptying();
  machine.stations[0].size = 0;
  if (plan.emptyings_until_mended > 0) plan.emptyings_until_mended--;
}

bool operator_finds_in_tray(envelopes_Piece piece) {
  wait_for_operator(TO_LOOK_IN_TRAY);
  check_reason_to_look();
  // A jam shakes an envelope that's stuck into the tray.
  if (!lately.has_restarted && lately.has_gate_jammed) drop_in_tray(&machine.stations[GATE]);
  empty(&machine.stations[GATE]);
  return list.fates[piece.letter].in_tray == piece.printing;
}

void operator_take_from_tray(const envelopes_DoubtfulList *letters) {
  check_reason_to_take_out();
  wait_for_operator(TO_TAKE_FROM_TRAY);
  empty(&machine.stations[GATE]);
  for (size_t i = 0; i < letters->size; i++) {
    envelopes_Piece piece = letters->data[i].piece;
    uint64_t bit = UINT64_C(1) << piece.letter % 64;
    tally.sought |= bit;
    // The operator goes by the name in the window, and can't see which printing it is.
    if (!list.fates[piece.letter].in_tray) continue;
    tally.taken |= bit;
    take_from_tray(piece.letter);
  }
}

bool operator_withdraws(uint64_t letter, int64_t printings) {
  wait_for_operator(TO_CHOOSE);
  Fate *fate = &list.fates[letter];
  bool is_repeat = note_question(fate, printings);
  tally.questions++;
  plan.is_out_of_leaflets = false;
  if (is_repeat) return fate->is_withdrawn;
  fate->is_withdrawn = fate->tries == operator.patience;
  if (!fate->is_withdrawn) fate->tries++;
  return fate->is_withdrawn;
}

// ---- Beginning a simulation, planning its faults, and ending it

envelopes_LetterSlice simulator_begin(size_t letter_count, uint64_t seed, unsigned odds) {
  RESET(list);
  RESET(machine);
  RESET(chance);
  RESET(plan);
  RESET(operator);
  RESET(power);
  RESET(tally);
  RESET(clearing);
  RESET(lately);
  RESET(emptying);
  watched_log = NULL;
  simulated_disk_erase();
  simulated_disk_before_sync(wait_for_disk);
  chance.state = seed;
  chance.odds = odds;
  list.count = letter_count;
  list.letters = calloc(letter_count + 1, sizeof *list.letters);
  list.fates = calloc(letter_count + 1, sizeof *list.fates);
  require(list.letters && list.fates, "out of memory");
  for (size_t id = 1; id <= letter_count; id++) {
    list.letters[id].id = id;
    list.letters[id].pages = 1 + below(MOST_RANDOM_PAGES);
    list.letters[id].has_leaflet = below(3) == 0;
  }
  return (envelopes_LetterSlice){list.letters + 1, letter_count};
}

void simulator_make_alike(uint16_t pages, bool has_leaflet) {
  for (size_t id = 1; id <= list.count; id++) {
    list.letters[id].pages = pages;
    list.letters[id].has_leaflet = has_leaflet;
  }
}

void simulator_vary_lengths(uint16_t most_pages) {
  for (size_t id = 1; id <= list.count; id++) list.letters[id].pages = 1 + (id - 1) % most_pages;
}

void simulator_set_drift(int drift) { plan.drift = drift; }

void simulator_make_gauge_exact(void) { plan.is_gauge_exact = true; }

void simulator_close_late(int nth) { plan.emptyings_until_mended = nth; }

void simulator_keep_back(unsigned releases) { plan.keeps_back = releases; }

void simulator_smudge(uint64_t letter, int64_t printings) {
  plan.smudge.letter = letter;
  plan.smudge.printings = printings;
}

void simulator_run_out_of_leaflets(void) { plan.is_out_of_leaflets = true; }

void simulator_set_patience(int tries) { operator.patience = tries; }

void simulator_plan_jam(Step step, int nth, unsigned stations) {
  plan.jam.step = step;
  plan.jam.steps_left = nth;
  plan.jam.stations = stations;
}

void simulator_plan_push(void) { plan.jam.pushes = true; }

void simulator_plan_skip(uint32_t move) { plan.skipping_move = move; }

void simulator_plan_loose_sheet(uint32_t move) { plan.loose_sheet_move = move; }

void simulator_plan_double_feed(size_t sheet) { plan.sticky_sheet = sheet; }

void simulator_plan_misfeed(int64_t nth) { plan.misfeeding_release = nth; }

void simulator_plan_miss(int64_t nth) { plan.missing_opening = nth; }

void simulator_plan_unseen(int64_t nth) { plan.unseen_opening = nth; }

void simulator_watch_operator(void (*watch)(Request request)) { operator.watch = watch; }

Tally simulator_tally(void) { return tally; }

void simulator_abandon(void) {
  check_log();
  free(list.letters);
  free(list.fates);
  free(machine.feeder);
}

int64_t simulator_end(void) {
  check_cleared_for_end();
  require(!machine.disturbed, "the job ended with an envelope in the tray that a jam may have disturbed");
  for (size_t id = 1; id <= list.count; id++) {
    require(list.fates[id].in_tray || list.fates[id].is_withdrawn, "a letter was given up, and nobody chose that");
  }
  simulator_abandon();
  return machine.tray_size;
}
