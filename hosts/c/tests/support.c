#include "support.h"

#include <limits.h>
#include <unistd.h>

void expect(bool is_true, const char *condition, const char *file, int line) {
  if (is_true) return;
  fprintf(stderr, "%s:%d: failed: %s\n", file, line, condition);
  exit(1);
}

FILE *test_log;
static char log_text[1 << 16];

static void close_log(void) {
  EXPECT(!test_log || fclose(test_log) == 0);
  log_text[0] = 0;
}

void begin_log(void) {
  close_log();
  EXPECT((test_log = fmemopen(log_text, sizeof log_text, "w")));
}

void begin_log_in_file(void) {
  close_log();
  EXPECT((test_log = tmpfile()));
}

const char *said(void) {
  // A log that filled its memory would seem to lack its last lines.
  EXPECT(!ferror(test_log));
  int file = fileno(test_log);
  if (file >= 0) {
    ssize_t size = pread(file, log_text, sizeof log_text - 1, 0);
    EXPECT(size >= 0);
    log_text[size] = 0;
  }
  return log_text;
}

bool has_said(const char *text) { return strstr(said(), text); }

bool has_said_first(const char *text) { return strncmp(said(), text, strlen(text)) == 0; }

bool has_said_only(const char *text) { return strcmp(said(), text) == 0; }

int times_said(const char *text) {
  int times = 0;
  for (const char *rest = said(); (rest = strstr(rest, text)); rest++) times++;
  return times;
}

const char *record_path(void) {
  static char path[PATH_MAX];
  snprintf(path, sizeof path, "%s/%d.record", machine_record_folder(), JOB);
  return path;
}

envelopes_LetterSlice begin_job(size_t count, uint64_t seed, unsigned odds) {
  begin_log();
  return simulator_begin(count, seed, odds);
}

envelopes_LetterSlice begin_plain_job(size_t count) {
  envelopes_LetterSlice letters = begin_job(count, 1, 0);
  simulator_make_alike(2, false);
  simulator_make_gauge_exact();
  return letters;
}

Totals finish_job(envelopes_LetterSlice letters, FILE *log) {
  Totals totals;
  EXPECT(run_job(JOB, letters, log, &totals));
  EXPECT(simulator_end() == totals.mailed);
  EXPECT(totals.mailed + totals.withdrawn == (int64_t)letters.size);
  return totals;
}

Totals mail_all(envelopes_LetterSlice letters, FILE *log) {
  Totals totals = finish_job(letters, log);
  EXPECT(totals.withdrawn == 0);
  return totals;
}

void expect_failure_with_stderr_in_log(envelopes_LetterSlice letters, bool has_log) {
  begin_log_in_file();
  int real_stderr = dup(STDERR_FILENO);
  EXPECT(real_stderr >= 0 && dup2(fileno(test_log), STDERR_FILENO) >= 0);
  Totals totals;
  bool is_closed = run_job(JOB, letters, has_log ? test_log : NULL, &totals);
  EXPECT(dup2(real_stderr, STDERR_FILENO) >= 0 && close(real_stderr) == 0);
  EXPECT(!is_closed);
}

envelopes_LetterSlice fail_power_after_first_mailing(envelopes_LetterSlice (*begin)(void)) {
  for (int64_t step = 1;; step++) {
    envelopes_LetterSlice letters = begin();
    Totals totals;
    EXPECT(simulator_fail_power(step, KEEPS_ALL, JOB, NULL, &totals));
    if (simulator_tally().gate_openings == 1) return letters;
    simulator_abandon();
  }
}
