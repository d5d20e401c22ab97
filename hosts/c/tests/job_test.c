// Tests whole jobs, and what the controller does about letters that keep failing.
#include <inttypes.h>
#include <unistd.h>
#include "support.h"

static Totals simulate(size_t count, uint64_t seed, unsigned odds, int patience) {
  envelopes_LetterSlice letters = begin_job(count, seed, odds);
  simulator_set_patience(patience);
  return finish_job(letters, NULL);
}

static void a_faultless_job_reprints_nothing(void) {
  Totals totals = simulate(1000, 1, 0, 0);
  EXPECT(totals.mailed == 1000 && totals.reprints == 0 && totals.stops == 0);
  EXPECT(simulator_tally().clearings == 0 && simulator_tally().moves == 1000 + machine_layout.gate);
}

static void faulty_jobs_all_close(void) {
  for (unsigned seed = 0; seed < 2000; seed++) simulate(seed % 50, seed, 5 + seed % 37, seed % 3);
}

static void a_bad_list_is_refused_in_silence(envelopes_Letter last, bool has_log) {
  envelopes_Letter letters[10];
  memcpy(letters, begin_plain_job(10).data, sizeof letters);
  letters[9] = last;
  expect_failure_with_stderr_in_log((envelopes_LetterSlice){letters, 10}, has_log);
  EXPECT(has_said_only("") && simulator_tally().steps == 0 && access(record_path(), F_OK) != 0);
  simulator_abandon();
}

static void a_reader_that_once_finds_no_sheet_has_the_rest_reprinted(void) {
  envelopes_LetterSlice letters = begin_plain_job(10);
  simulator_plan_misfeed(5);
  Totals totals = mail_all(letters, test_log);
  EXPECT(totals.reprints == 5 && totals.stops == 0);
  EXPECT(has_said_first("reprint letter 6\nreprint letter 7\nreprint letter 8\nreprint letter 9\nreprint letter 10\n"));
  EXPECT(times_said("divert a sheet: earlier printing\n") == 10 && times_said("divert") == 10);
}

// The simulator aborts if the operator is asked about a letter that hasn't had just eight printings.
static void expect_eighty_printings(Request request) {
  EXPECT(request == TO_CHOOSE && simulator_tally().printings == 80);
}

static void a_list_that_cannot_be_read_is_printed_eight_times_before_any_question(void) {
  envelopes_LetterSlice letters = begin_plain_job(10);
  simulator_smudge(EVERY_LETTER, INT64_MAX);
  simulator_watch_operator(expect_eighty_printings);
  Totals totals = finish_job(letters, NULL);
  EXPECT(totals.mailed == 0 && totals.withdrawn == 10);
  EXPECT(simulator_tally().questions == 10 && simulator_tally().printings == 80);
}

// Runs a job of ten letters, in which letter 4 is unreadable for some printings.
static Totals simulate_smudge(int64_t printings, int patience, bool has_log) {
  envelopes_LetterSlice letters = begin_job(10, 1, 0);
  simulator_smudge(4, printings);
  simulator_set_patience(patience);
  return finish_job(letters, has_log ? test_log : NULL);
}

static void the_operator_chooses_after_each_eight_printings(bool has_log) {
  Totals totals = simulate_smudge(INT64_MAX, 0, has_log);
  EXPECT(simulator_tally().questions == 1 && totals.mailed == 9 && totals.withdrawn == 1 && totals.reprints == 7);
  totals = simulate_smudge(INT64_MAX, 1, has_log);
  EXPECT(simulator_tally().questions == 2 && totals.mailed == 9 && totals.withdrawn == 1 && totals.reprints == 15);
  totals = simulate_smudge(INT64_MAX, 2, has_log);
  EXPECT(simulator_tally().questions == 3 && totals.mailed == 9 && totals.withdrawn == 1 && totals.reprints == 23);

  totals = simulate_smudge(9, 1, has_log);
  EXPECT(simulator_tally().questions == 1 && totals.mailed == 10 && totals.withdrawn == 0 && totals.reprints == 9);
  totals = simulate_smudge(7, 0, has_log);
  EXPECT(simulator_tally().questions == 0 && totals.mailed == 10 && totals.withdrawn == 0 && totals.reprints == 7);
}

static void an_empty_leaflet_feeder_waits_for_the_operator(void) {
  envelopes_LetterSlice letters = begin_job(10, 1, 0);
  simulator_make_alike(2, true);
  simulator_run_out_of_leaflets();
  simulator_set_patience(1);
  mail_all(letters, NULL);
}

static void a_million_letters_go_out(void) {
  Totals totals = simulate(1000000, 1, 200, 0);
  EXPECT(totals.mailed == 1000000 && totals.reprints > 0 && totals.stops > 0);
  printf("a million letters: %" PRId64 " reprints, %" PRId64 " stops\n", totals.reprints, totals.stops);
}

int main(void) {
  a_faultless_job_reprints_nothing();
  faulty_jobs_all_close();
  for (int has_log = 0; has_log <= 1; has_log++) {
    a_bad_list_is_refused_in_silence((envelopes_Letter){.id = 1, .pages = 2}, has_log);
    a_bad_list_is_refused_in_silence((envelopes_Letter){.id = 10, .pages = 0}, has_log);
    the_operator_chooses_after_each_eight_printings(has_log);
  }
  a_reader_that_once_finds_no_sheet_has_the_rest_reprinted();
  a_list_that_cannot_be_read_is_printed_eight_times_before_any_question();
  an_empty_leaflet_feeder_waits_for_the_operator();
  a_million_letters_go_out();
  return 0;
}
