// Tests the library through its C header, and the controller on the simulated machine.
#include <inttypes.h>
#include "support.h"

static const envelopes_Letter one_page = {.id = 41, .pages = 1, .has_leaflet = false};

static envelopes_JobOrBadListOrBadMachine new_job(const envelopes_Letter *letters, size_t count) {
  return envelopes_Job_new(JOB, (envelopes_LetterSlice){letters, count}, &machine_layout, &machine_paper);
}

static envelopes_SheetOrder read_sheet(envelopes_Job *job, envelopes_Piece piece, uint16_t page, uint16_t pages) {
  envelopes_SheetOrNone code = {.is_some = true, .value = {.piece = piece, .page = page, .pages = pages}};
  return envelopes_Job_read_sheet(job, code, machine_paper.flat_sheet);
}

// Moves a one-page letter from the gatherer to a station, and returns the last orders.
static envelopes_Orders bring_to(envelopes_Job *job, uint32_t *moves, int station) {
  envelopes_Orders orders = {0};
  for (int reached = 1; reached <= station; reached++) {
    orders = envelopes_Job_advance(job, ++*moves);
    if (reached == machine_layout.gauge) {
      envelopes_Job_measure(job, machine_paper.empty_envelope + machine_paper.folded_sheet);
    }
  }
  return orders;
}

static void a_bad_list_is_refused(void) {
  envelopes_JobOrBadListOrBadMachine made = new_job((envelopes_Letter[]){one_page, one_page}, 2);
  EXPECT(made.kind == envelopes_JobOrBadListOrBadMachine_failed);
  EXPECT(made.failed.kind == envelopes_BadListOrBadMachine_BadList);
  EXPECT(made.failed.BadList.kind == envelopes_BadList_listed_twice && made.failed.BadList.listed_twice == 41);
}

static void a_sealed_envelope_in_a_jam_is_replaced(void) {
  envelopes_Job job = new_job(&one_page, 1).ok;
  envelopes_Piece first = {.job = JOB, .letter = 41, .printing = 1};
  uint32_t moves = 0;
  EXPECT(read_sheet(&job, first, 1, 1).kind == envelopes_SheetOrder_gather);
  EXPECT(bring_to(&job, &moves, machine_layout.sealer).seal);

  envelopes_Job_jam(&job, machine_layout.sealer);
  envelopes_DoubtfulList doubtful = envelopes_Job_doubtful(&job);
  EXPECT(doubtful.size == 1 && doubtful.data[0].condition == envelopes_Condition_sealed);
  envelopes_drop_DoubtfulList(&doubtful);
  envelopes_Job_resume(&job);

  envelopes_PieceList reprints = envelopes_Job_take_reprints(&job);
  EXPECT(reprints.size == 1 && reprints.data[0].letter == 41 && reprints.data[0].printing == 2);
  envelopes_Piece second = reprints.data[0];
  envelopes_drop_PieceList(&reprints);

  envelopes_SheetOrder stale = read_sheet(&job, first, 1, 1);
  EXPECT(stale.kind == envelopes_SheetOrder_divert && stale.divert == envelopes_Reason_superseded);
  EXPECT(read_sheet(&job, second, 1, 1).kind == envelopes_SheetOrder_gather);
  envelopes_GateOrder gate = bring_to(&job, &moves, machine_layout.gate).gate;
  EXPECT(gate.kind == envelopes_GateOrder_mail && gate.mail.printing == 2);

  envelopes_ReconciliationOrCantClose closed = envelopes_Job_close(&job);
  EXPECT(closed.kind == envelopes_ReconciliationOrCantClose_failed);
  EXPECT(closed.failed.kind == envelopes_CantClose_letters_outstanding && closed.failed.letters_outstanding == 1);

  EXPECT(envelopes_Job_confirm_mailed(&job, &second).kind == envelopes_NothingOrRefusal_ok);
  envelopes_Job_advance(&job, ++moves);
  closed = envelopes_Job_close(&job);
  EXPECT(closed.kind == envelopes_ReconciliationOrCantClose_ok && closed.ok.mailed == 1);
  envelopes_drop_Reconciliation(&closed.ok);
  envelopes_drop_Job(&job);
}

// A sensor can report any number at all, and none may end the process.
static void wild_readings_are_answered(void) {
  envelopes_Job job = new_job(&one_page, 1).ok;
  const int64_t printings[] = {INT64_MIN, -1, 0, INT64_MAX};
  for (int i = 0; i < 4; i++) {
    envelopes_Piece piece = {.job = JOB, .letter = 41, .printing = printings[i]};
    envelopes_SheetOrder order = read_sheet(&job, piece, UINT16_MAX, 0);
    EXPECT(order.kind == envelopes_SheetOrder_divert && order.divert == envelopes_Reason_unknown);
  }

  EXPECT(envelopes_Job_measure(&job, UINT32_MAX) == envelopes_GaugeOrder_stop);
  envelopes_Job_jam(&job, INT64_MIN);
  envelopes_Job_jam(&job, INT64_MAX);
  EXPECT(envelopes_Job_advance(&job, UINT32_MAX).stop);
  envelopes_drop_Job(&job);
}

static Totals simulate(size_t count, uint64_t seed, unsigned odds, int patience) {
  envelopes_LetterSlice letters = begin_job(count, seed, odds);
  simulator_set_patience(patience);
  return finish_job(letters, NULL);
}

static void a_faultless_job_reprints_nothing(void) {
  Totals totals = simulate(1000, 1, 0, 0);
  EXPECT(totals.mailed == 1000 && totals.reprints == 0 && totals.stops == 0);
  EXPECT(simulator_tally().clearings == 0 && simulator_tally().moves == 1000 + machine_layout.gate);
}

static void faulty_jobs_all_close(void) {
  for (unsigned seed = 0; seed < 2000; seed++) simulate(seed % 50, seed, 5 + seed % 37, seed % 3);
}

// Runs a job of ten letters, in which letter 4 is unreadable for some printings.
static Totals simulate_smudge(int64_t printings, int patience, bool has_log) {
  envelopes_LetterSlice letters = begin_job(10, 1, 0);
  simulator_smudge(4, printings);
  simulator_set_patience(patience);
  return finish_job(letters, has_log ? test_log : NULL);
}

static void the_operator_chooses_after_each_eight_printings(bool has_log) {
  Totals totals = simulate_smudge(INT64_MAX, 0, has_log);
  EXPECT(simulator_tally().questions == 1 && totals.mailed == 9 && totals.withdrawn == 1 && totals.reprints == 7);
  totals = simulate_smudge(INT64_MAX, 1, has_log);
  EXPECT(simulator_tally().questions == 2 && totals.mailed == 9 && totals.withdrawn == 1 && totals.reprints == 15);
  totals = simulate_smudge(INT64_MAX, 2, has_log);
  EXPECT(simulator_tally().questions == 3 && totals.mailed == 9 && totals.withdrawn == 1 && totals.reprints == 23);

  totals = simulate_smudge(9, 1, has_log);
  EXPECT(simulator_tally().questions == 1 && totals.mailed == 10 && totals.withdrawn == 0 && totals.reprints == 9);
  totals = simulate_smudge(7, 0, has_log);
  EXPECT(simulator_tally().questions == 0 && totals.mailed == 10 && totals.withdrawn == 0 && totals.reprints == 7);
}

static void an_empty_leaflet_feeder_waits_for_the_operator(void) {
  envelopes_LetterSlice letters = begin_job(10, 1, 0);
  simulator_make_alike(2, true);
  simulator_run_out_of_leaflets();
  simulator_set_patience(1);
  mail_all(letters, NULL);
}

// The simulator aborts if an envelope is sealed or mailed with a sheet that the jam traded.
static void survives_jam(Step step, int nth, unsigned stations) {
  envelopes_LetterSlice letters = begin_job(10, 1, 0);
  simulator_plan_jam(step, nth, stations);
  EXPECT(mail_all(letters, NULL).reprints >= 2);
}

static void a_jam_lets_no_stray_page_out(void) {
  survives_jam(GATHERING, 8, 1 << 0);
  survives_jam(MOVING, 7, 1 << 6);
  survives_jam(MEASURING, 7, 1 << 0 | 1 << 4);
  survives_jam(MOVING, 6, 1 << 5);
}

// Runs a job in which one letter is unreadable, so that it takes every kind of step.
static Totals simulate_jam(Step step, int nth, unsigned stations) {
  envelopes_LetterSlice letters = begin_job(12, 1, 0);
  simulator_smudge(4, INT64_MAX);
  simulator_plan_jam(step, nth, stations);
  Totals totals = finish_job(letters, NULL);
  EXPECT(totals.withdrawn == 1);
  return totals;
}

// Tries each step of a job with each sensor, and each pair of them.
static void a_jam_at_any_step_costs_only_what_it_disturbed(void) {
  int64_t usual_reprints = simulate_jam(MOVING, 1, 0).reprints;
  for (Step step = 0; step < STEP_KINDS; step++) {
    for (int first = 0; first <= machine_layout.gate; first++) {
      for (int second = first; second <= machine_layout.gate; second++) {
        // Nobody can say where the paper was when a move jammed, so that costs the whole line.
        int within_reach = (first == second ? 1 : 2) * (2 * machine_layout.jam_reach + 1);
        int disturbed = step == MOVING ? machine_layout.gate + 1 : within_reach;

        int nth = 0;
        Totals totals;
        do {
          totals = simulate_jam(step, ++nth, 1 << first | 1 << second);
          EXPECT(totals.reprints <= usual_reprints + disturbed);
        } while (totals.stops > 0);
        EXPECT(nth > 1);
      }
    }
  }
}

// Only letter 1 reads short. Each of the next three has a page of the one before it.
static void a_sheet_that_is_kept_back_stops_the_line(void) {
  envelopes_LetterSlice letters = begin_job(10, 1, 0);
  simulator_make_alike(2, false);
  simulator_keep_back(0xf);
  Totals totals = mail_all(letters, test_log);
  EXPECT(totals.stops == 1 && totals.reprints == 4);
  EXPECT(has_said_first("stop at the gauge: look for a loose sheet, and empty the gatherer\n"
                        "  letter 4 at station 1 is doubtful\n"
                        "  letter 3 at station 2 is doubtful\n"
                        "  letter 2 at station 3 is doubtful\n"
                        "  letter 1 at station 4 is doubtful\n"));
}

// Tries each way of keeping sheets back in a job's first twelve releases. Some go on through a stop,
// and would pass a page on unnoticed if the operator hadn't emptied the gatherer.
static void no_sheet_that_is_kept_back_goes_out(void) {
  for (unsigned releases = 1; releases < 1 << 12; releases++) {
    envelopes_LetterSlice letters = begin_job(12, releases, 0);
    simulator_keep_back(releases);
    EXPECT(mail_all(letters, NULL).stops > 0);
  }
}

// Ten letters take 17 moves, and the first only gives the count that the rest have to follow.
static void a_skipped_move_stops_the_line(void) {
  for (uint32_t move = 2; move <= 17; move++) {
    envelopes_LetterSlice letters = begin_job(10, 1, 0);
    simulator_plan_skip(move);
    mail_all(letters, NULL);
    EXPECT(simulator_tally().clearings == 1);
  }
}

// Moves 4 to 13 bring a letter to the gauge, and the rest bring an empty pocket.
static void a_loose_sheet_in_any_pocket_stops_the_line(void) {
  for (uint32_t move = 1; move <= 17; move++) {
    envelopes_LetterSlice letters = begin_job(10, 1, 0);
    simulator_plan_loose_sheet(move);
    mail_all(letters, NULL);
    EXPECT(simulator_tally().clearings == 1);
  }
}

// The pair may be one letter's pages, or the last of one and the first of the next.
static void a_double_feed_goes_to_the_reject_bin(void) {
  for (size_t sheet = 1; sheet < 20; sheet++) {
    envelopes_LetterSlice letters = begin_job(10, 1, 0);
    simulator_make_alike(2, false);
    simulator_plan_double_feed(sheet);
    EXPECT(mail_all(letters, NULL).stops == 0);
    EXPECT(simulator_tally().rejected_pairs == 1);
  }
}

static void a_million_letters_go_out(void) {
  Totals totals = simulate(1000000, 1, 200, 0);
  EXPECT(totals.mailed == 1000000 && totals.reprints > 0 && totals.stops > 0);
  printf("a million letters: %" PRId64 " reprints, %" PRId64 " stops\n", totals.reprints, totals.stops);
}

int main(void) {
  a_bad_list_is_refused();
  a_sealed_envelope_in_a_jam_is_replaced();
  wild_readings_are_answered();
  a_faultless_job_reprints_nothing();
  faulty_jobs_all_close();
  the_operator_chooses_after_each_eight_printings(false);
  the_operator_chooses_after_each_eight_printings(true);
  an_empty_leaflet_feeder_waits_for_the_operator();
  a_jam_lets_no_stray_page_out();
  a_jam_at_any_step_costs_only_what_it_disturbed();
  a_sheet_that_is_kept_back_stops_the_line();
  no_sheet_that_is_kept_back_goes_out();
  a_skipped_move_stops_the_line();
  a_loose_sheet_in_any_pocket_stops_the_line();
  a_double_feed_goes_to_the_reject_bin();
  a_million_letters_go_out();
  return 0;
}
