// Tests what the operator can read in the controller's log, when that's a file.
#include <string.h>
#include <unistd.h>
#include "controller.h"
#include "expect.h"
#include "simulator.h"

enum { JOB = 7, COUNT = 10 };

static FILE *log_file;

static void begin_log(void) {
  if (log_file) fclose(log_file);
  log_file = tmpfile();
  EXPECT(log_file);
}

// Reads the file as another program would, without whatever is still in the stream's buffer.
static bool is_in_file(const char *text) {
  static char contents[1 << 16];
  ssize_t size = pread(fileno(log_file), contents, sizeof contents - 1, 0);
  EXPECT(size >= 0);
  contents[size] = 0;
  return strstr(contents, text);
}

static envelopes_LetterSlice begin(void) {
  begin_log();
  envelopes_LetterSlice letters = simulator_begin(COUNT, 1, 0);
  simulator_make_alike(2, false);
  simulator_make_gauge_exact();
  return letters;
}

// What the file has to have whenever the operator is given one kind of request.
static struct { Request request; const char *text; int checks; } due;

static void check_due(Request request) {
  if (request != due.request) return;
  EXPECT(is_in_file(due.text));
  due.checks++;
}

static void expect_in_file_at(Request request, const char *text, envelopes_LetterSlice letters) {
  due.request = request;
  due.text = text;
  due.checks = 0;
  simulator_watch_operator(check_due);
  Totals totals;
  EXPECT(run_job(JOB, letters, log_file, &totals) && simulator_end() == COUNT && due.checks == 1);
}

// The controller is stopped at the first step after the gate has mailed letter 1.
static void the_request_to_look_for_a_letter_is_there_during_the_wait(void) {
  envelopes_LetterSlice letters;
  for (int64_t step = 1;; step++) {
    letters = begin();
    Totals totals;
    EXPECT(simulator_fail_power(step, KEEPS_ALL, JOB, NULL, &totals));
    if (simulator_tally().gate_openings == 1) break;
    simulator_abandon();
  }

  expect_in_file_at(TO_LOOK_IN_TRAY,
                    "look in the tray for letter 1, and among the envelopes that were taken from the tray\n", letters);
}

static void the_doubtful_letters_are_there_while_a_jam_is_cleared(void) {
  envelopes_LetterSlice letters = begin();
  simulator_plan_jam(MAILING, 1, 1 << 7);
  expect_in_file_at(TO_CLEAR_LINE,
                    "  letter 2 at station 6 is doubtful\n  letter 1 at station 7 is doubtful\n", letters);
}

static void no_line_is_held_back_in_any_job(void) {
  for (unsigned seed = 0; seed < 200; seed++) {
    begin_log();
    envelopes_LetterSlice letters = simulator_begin(seed % 20, seed, 5 + seed % 23);
    simulator_watch_log(log_file);
    Totals totals;
    if (simulator_fail_power(1 + seed, seed % LOSS_KINDS, JOB, log_file, &totals)) {
      EXPECT(run_job(JOB, letters, log_file, &totals));
    }
    EXPECT(simulator_end() == totals.mailed);
  }
}

static void nor_is_the_reason_for_giving_up(void) {
  Totals totals;
  envelopes_LetterSlice letters = begin();
  simulated_disk_plan_error(2);
  EXPECT(!run_job(JOB, letters, log_file, &totals) && is_in_file("can't be stored"));
  simulator_abandon();

  letters = begin();
  simulator_make_alike(15, false);
  EXPECT(!run_job(JOB, letters, log_file, &totals) && is_in_file("too long for the allowance"));
  simulator_abandon();
}

// Nothing follows the storing of the close, so a job that ran to its end is as good as one killed there.
static void a_closed_job_names_its_withdrawn_letter(void) {
  envelopes_LetterSlice letters = begin();
  simulator_smudge(4, INT64_MAX);
  Totals totals;
  EXPECT(run_job(JOB, letters, log_file, &totals) && totals.reprints == 7);
  int64_t steps = simulator_tally().steps;

  simulator_restart();
  begin_log();
  EXPECT(run_job(JOB, letters, log_file, &totals) && totals.mailed == 9 && totals.withdrawn == 1);
  const char *line = "letter 4 stays withdrawn\n";
  EXPECT(is_in_file(line) && ftell(log_file) == (long)strlen(line));
  EXPECT(simulator_tally().steps == steps && simulator_end() == 9);
}

int main(void) {
  the_request_to_look_for_a_letter_is_there_during_the_wait();
  the_doubtful_letters_are_there_while_a_jam_is_cleared();
  no_line_is_held_back_in_any_job();
  nor_is_the_reason_for_giving_up();
  a_closed_job_names_its_withdrawn_letter();
  return 0;
}
