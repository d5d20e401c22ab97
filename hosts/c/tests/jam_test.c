// Tests the controller with jams, at any step or wait, and with a move that skips a station.
#include "support.h"

enum { COUNT = 10 };

// The simulator aborts if an envelope is sealed or mailed with a sheet that the jam traded.
static void survives_jam(Step step, int nth, unsigned stations) {
  envelopes_LetterSlice letters = begin_job(10, 1, 0);
  simulator_plan_jam(step, nth, stations);
  EXPECT(mail_all(letters, NULL).reprints >= 2);
}

static void a_jam_lets_no_stray_page_out(void) {
  survives_jam(GATHERING, 8, 1 << 0);
  survives_jam(MOVING, 7, 1 << 6);
  survives_jam(MEASURING, 7, 1 << 0 | 1 << 4);
  survives_jam(MOVING, 6, 1 << 5);
}

// Runs a job in which one letter is unreadable, so that it takes every kind of step.
static Totals simulate_jam(Step step, int nth, unsigned stations) {
  envelopes_LetterSlice letters = begin_job(12, 1, 0);
  simulator_smudge(4, INT64_MAX);
  simulator_plan_jam(step, nth, stations);
  Totals totals = finish_job(letters, NULL);
  EXPECT(totals.withdrawn == 1);
  return totals;
}

// Tries each step of a job with each sensor, and each pair of them.
static void a_jam_at_any_step_costs_only_what_it_disturbed(void) {
  int64_t usual_reprints = simulate_jam(MOVING, 1, 0).reprints;
  for (Step step = 0; step < STEP_KINDS; step++) {
    for (int first = 0; first <= machine_layout.gate; first++) {
      for (int second = first; second <= machine_layout.gate; second++) {
        // Nobody can say where the paper was when a move jammed, so that costs the whole line.
        int within_reach = (first == second ? 1 : 2) * (2 * machine_layout.jam_reach + 1);
        int disturbed = step == MOVING ? machine_layout.gate + 1 : within_reach;

        int nth = 0;
        Totals totals;
        do {
          totals = simulate_jam(step, ++nth, 1 << first | 1 << second);
          EXPECT(totals.reprints <= usual_reprints + disturbed);
        } while (totals.stops > 0);
        EXPECT(nth > 1);
      }
    }
  }
}

// Ten letters take 17 moves, and the first only gives the count that the rest have to follow.
static void a_skipped_move_stops_the_line(void) {
  for (uint32_t move = 2; move <= 17; move++) {
    envelopes_LetterSlice letters = begin_job(10, 1, 0);
    simulator_plan_skip(move);
    mail_all(letters, NULL);
    EXPECT(simulator_tally().clearings == 1);
  }
}

// The first three waits are for the empty record, its name and its first part.
static void a_jam_during_the_wait_for_the_disk_keeps_the_gate_shut(bool has_log) {
  envelopes_LetterSlice letters = begin_plain_job(COUNT);
  simulator_plan_jam(WAITING_FOR_DISK, 4, 1 << 7);
  Totals totals = mail_all(letters, has_log ? test_log : NULL);
  EXPECT(totals.stops == 1 && totals.reprints == 2 && simulator_tally().gate_openings == COUNT);
  EXPECT(simulator_tally().sought == 0);
  EXPECT(!has_log || (has_said("mail letter 1, printing 2\n") && has_said("mail letter 2, printing 2\n")));
}

static void expect_only_clearing(Request request) { EXPECT(request == TO_CLEAR_LINE); }

// Letter 1 is at the gate while letter 3 is sealed.
static void a_jam_at_the_shut_gate_sends_nobody_to_the_tray(void) {
  envelopes_LetterSlice letters = begin_plain_job(COUNT);
  simulator_plan_jam(SEALING, 3, 1 << 7);
  simulator_watch_operator(expect_only_clearing);
  EXPECT(mail_all(letters, test_log).stops == 1);
  EXPECT(has_said_first("jam at station 7\n"
                        "  letter 2 at station 6 is doubtful\n"
                        "  letter 1 at station 7 is doubtful\n"
                        "letter 1 never reached the tray\n"
                        "reprint letter 2\n"
                        "reprint letter 1\n"));
}

static void a_jam_at_the_open_gate_sends_the_operator_to_the_tray(bool has_log, bool pushes) {
  envelopes_LetterSlice letters = begin_plain_job(COUNT);
  simulator_plan_jam(MAILING, 1, 1 << 7);
  if (pushes) simulator_plan_push();
  Totals totals = mail_all(letters, has_log ? test_log : NULL);
  EXPECT(totals.stops == 1 && totals.reprints == 2);
  EXPECT(simulator_tally().sought == (1 << 1 | 1 << 2) && simulator_tally().taken == (1u << 1 | pushes << 2));
  EXPECT(!has_log || has_said_first("jam at station 7\n"
                                    "  letter 2 at station 6 is doubtful\n"
                                    "  letter 1 at station 7 is doubtful\n"
                                    "take letter 2 out of the tray, if it's there\n"
                                    "take letter 1 out of the tray, if it's there\n"
                                    "reprint letter 2\n"
                                    "reprint letter 1\n"));
}

static void a_jam_far_from_the_open_gate_does_not(bool has_log) {
  envelopes_LetterSlice letters = begin_plain_job(COUNT);
  simulator_plan_jam(MAILING, 1, 1 << 2);
  Totals totals = mail_all(letters, has_log ? test_log : NULL);
  EXPECT(totals.stops == 1 && totals.reprints == 3 && simulator_tally().sought == 0);
  EXPECT(!has_log || (has_said("mail letter 1, printing 1\n") && !has_said("tray")));
}

static void a_jam_while_the_operator_looks_has_the_letter_taken_out_though_it_was_found(void) {
  envelopes_LetterSlice letters = begin_plain_job(COUNT);
  simulator_plan_unseen(1);
  simulator_plan_jam(WAITING_FOR_OPERATOR, 1, 1 << 7);
  Totals totals = mail_all(letters, test_log);
  EXPECT(totals.reprints == 2 && totals.stops == 1);
  EXPECT(simulator_tally().sought == (1 << 1 | 1 << 2) && simulator_tally().taken == 1 << 1);
  EXPECT(has_said("take letter 2 out of the tray, if it's there\ntake letter 1 out of the tray, if it's there\n"));
  EXPECT(!has_said("mail letter 1, printing 1\n") && !has_said("never reached the tray"));
}

// Tries each letter with each set of sensors, whether or not its envelope sticks in the gate.
static void no_jam_leaves_a_disturbed_envelope_in_the_tray(bool pushes, bool sticks) {
  for (int letter = 1; letter <= COUNT; letter++) {
    for (unsigned stations = 1; stations < 1 << 8; stations++) {
      envelopes_LetterSlice letters = begin_plain_job(COUNT);
      simulator_plan_jam(MAILING, letter, stations);
      if (pushes) simulator_plan_push();
      if (sticks) simulator_plan_miss(letter);
      mail_all(letters, NULL);
      bool reaches_gate = stations >= 1 << 6;
      EXPECT((simulator_tally().sought >> letter & 1) == reaches_gate);
    }
  }
}

// The simulator aborts if a letter goes out twice, or not at all.
static void the_power_may_fail_at_any_step_of_a_job_with_such_a_jam(void) {
  bool has_failed = true;
  for (int64_t step = 1; has_failed; step++) {
    envelopes_LetterSlice letters = begin_plain_job(COUNT);
    simulator_plan_jam(MAILING, 1, 1 << 7);
    simulator_plan_push();
    Totals totals;
    has_failed = simulator_fail_power(step, step % LOSS_KINDS, JOB, NULL, &totals);
    mail_all(letters, NULL);
  }
}

// The last wait for the disk comes after those for the first part and for each letter.
static void a_jam_as_the_close_is_stored_is_cleared_even_if_the_power_fails(void) {
  bool has_failed = true;
  for (int64_t step = 1; has_failed; step++) {
    envelopes_LetterSlice letters = begin_plain_job(COUNT);
    simulator_plan_jam(WAITING_FOR_DISK, 3 + COUNT + 1, 1 << 5);
    Totals totals;
    has_failed = simulator_fail_power(step, KEEPS_ALL, JOB, NULL, &totals);
    EXPECT(has_failed || (totals.stops == 1 && simulator_tally().moves == COUNT + 7));
    mail_all(letters, NULL);
  }
}

// The operator is called for a stop at the gauge, an envelope that the tray's sensor doesn't see, a
// letter that can't be read, and a restart.
static Tally run_troubled_job(int64_t steps_of_power, Step wait, int nth, unsigned stations) {
  envelopes_LetterSlice letters = begin_plain_job(COUNT);
  simulator_keep_back(1);
  simulator_plan_miss(2);
  simulator_smudge(9, 8);
  simulator_set_patience(2);
  simulator_plan_jam(wait, nth, stations);
  Totals totals;
  EXPECT(simulator_fail_power(steps_of_power, KEEPS_ALL, JOB, NULL, &totals));
  mail_all(letters, test_log);
  return simulator_tally();
}

// Tries each wait with each set of sensors. The simulator aborts if the machine takes a step, or the
// job ends, with a jam that wasn't cleared.
static void a_jam_during_any_wait_is_cleared_before_the_next_step(void) {
  // The restart comes when it will send the operator to the tray too.
  int64_t steps = 0;
  Tally usual;
  do usual = run_troubled_job(++steps, WAITING_FOR_DISK, 0, 0); while (!has_said("look in the tray"));
  EXPECT(usual.clearings == 2 && usual.questions == 1 && usual.gate_openings == COUNT + 1);

  for (Step wait = WAITING_FOR_DISK; wait <= WAITING_FOR_OPERATOR; wait++) {
    for (unsigned stations = 1; stations < 1 << 8; stations++) {
      int nth = 1;
      while (run_troubled_job(steps, wait, nth, stations).jams > 0) nth++;
      EXPECT(nth > 7);
    }
  }
}

int main(void) {
  a_jam_lets_no_stray_page_out();
  a_jam_at_any_step_costs_only_what_it_disturbed();
  a_skipped_move_stops_the_line();
  for (int has_log = 0; has_log <= 1; has_log++) {
    a_jam_during_the_wait_for_the_disk_keeps_the_gate_shut(has_log);
    a_jam_at_the_open_gate_sends_the_operator_to_the_tray(has_log, false);
    a_jam_at_the_open_gate_sends_the_operator_to_the_tray(has_log, true);
    a_jam_far_from_the_open_gate_does_not(has_log);
  }
  a_jam_at_the_shut_gate_sends_nobody_to_the_tray();
  a_jam_while_the_operator_looks_has_the_letter_taken_out_though_it_was_found();
  for (int pushes = 0; pushes <= 1; pushes++) {
    no_jam_leaves_a_disturbed_envelope_in_the_tray(pushes, false);
    no_jam_leaves_a_disturbed_envelope_in_the_tray(pushes, true);
  }
  the_power_may_fail_at_any_step_of_a_job_with_such_a_jam();
  a_jam_during_any_wait_is_cleared_before_the_next_step();
  a_jam_as_the_close_is_stored_is_cleared_even_if_the_power_fails();
  return 0;
}
