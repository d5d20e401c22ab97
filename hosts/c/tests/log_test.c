// Tests what the operator can read in the controller's log, when that's a file.
#include "support.h"

static envelopes_LetterSlice begin_with_file(void) {
  envelopes_LetterSlice letters = begin_plain_job(10);
  begin_log_in_file();
  return letters;
}

// What the file has to have whenever the operator is given one kind of request.
static struct { Request request; const char *text; int checks; } due;

static void check_due(Request request) {
  if (request != due.request) return;
  EXPECT(has_said(due.text));
  due.checks++;
}

static void expect_in_file_at(Request request, const char *text, envelopes_LetterSlice letters) {
  due.request = request;
  due.text = text;
  due.checks = 0;
  simulator_watch_operator(check_due);
  mail_all(letters, test_log);
  EXPECT(due.checks == 1);
}

static void the_request_to_look_for_a_letter_is_there_during_the_wait(void) {
  envelopes_LetterSlice letters = fail_power_after_first_mailing(begin_with_file);
  expect_in_file_at(TO_LOOK_IN_TRAY,
                    "look in the tray for letter 1, and among the envelopes that were taken from the tray\n", letters);
}

static void the_doubtful_letters_are_there_while_a_jam_is_cleared(void) {
  envelopes_LetterSlice letters = begin_with_file();
  simulator_plan_jam(MAILING, 1, 1 << 7);
  expect_in_file_at(TO_CLEAR_LINE,
                    "  letter 2 at station 6 is doubtful\n  letter 1 at station 7 is doubtful\n", letters);
}

static void no_line_is_held_back_in_any_job(void) {
  for (unsigned seed = 0; seed < 200; seed++) {
    begin_log_in_file();
    envelopes_LetterSlice letters = simulator_begin(seed % 20, seed, 5 + seed % 23);
    simulator_watch_log(test_log);
    Totals totals;
    if (simulator_fail_power(1 + seed, seed % LOSS_KINDS, JOB, test_log, &totals)) {
      EXPECT(run_job(JOB, letters, test_log, &totals));
    }
    EXPECT(simulator_end() == totals.mailed);
  }
}

static void nor_is_the_reason_for_giving_up(void) {
  Totals totals;
  envelopes_LetterSlice letters = begin_with_file();
  simulated_disk_plan_error(2);
  EXPECT(!run_job(JOB, letters, test_log, &totals) && has_said("can't be stored"));
  simulator_abandon();

  letters = begin_with_file();
  simulator_make_alike(15, false);
  EXPECT(!run_job(JOB, letters, test_log, &totals) && has_said("too long for the allowance"));
  simulator_abandon();
}

static void the_reason_goes_to_stderr_if_there_is_no_log(void) {
  envelopes_LetterSlice letters = begin_plain_job(10);
  simulated_disk_plan_error(2);
  expect_failure_with_stderr_in_log(letters, false);
  EXPECT(has_said_first("the record of job 7 can't be stored: "));
  simulator_abandon();

  letters = begin_plain_job(10);
  simulator_make_alike(15, false);
  expect_failure_with_stderr_in_log(letters, false);
  EXPECT(has_said_only("job 7 has a letter that's too long for the allowance\n"));
  simulator_abandon();
}

// Nothing follows the storing of the close, so a job that ran to its end is as good as one killed there.
static void a_closed_job_names_its_withdrawn_letter(void) {
  envelopes_LetterSlice letters = begin_with_file();
  simulator_smudge(4, INT64_MAX);
  Totals totals;
  EXPECT(run_job(JOB, letters, test_log, &totals) && totals.reprints == 7);
  int64_t steps = simulator_tally().steps;

  simulator_restart();
  begin_log_in_file();
  EXPECT(run_job(JOB, letters, test_log, &totals) && totals.mailed == 9 && totals.withdrawn == 1);
  const char *line = "letter 4 stays withdrawn\n";
  EXPECT(has_said_only(line) && ftell(test_log) == (long)strlen(line));
  EXPECT(simulator_tally().steps == steps && simulator_end() == 9);
}

int main(void) {
  the_request_to_look_for_a_letter_is_there_during_the_wait();
  the_doubtful_letters_are_there_while_a_jam_is_cleared();
  no_line_is_held_back_in_any_job();
  nor_is_the_reason_for_giving_up();
  the_reason_goes_to_stderr_if_there_is_no_log();
  a_closed_job_names_its_withdrawn_letter();
  return 0;
}
