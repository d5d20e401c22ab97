// Tests the controller's record, and how it carries a job on from one.
#include <string.h>
#include "controller.h"
#include "disk.h"
#include "expect.h"
#include "machine.h"
#include "simulated_disk.h"
#include "simulator.h"

enum { JOB = 7 };

// What the controller has said since the last `begin`.
static char said[1 << 16];
static FILE *log_file;

static envelopes_LetterSlice begin(size_t count, uint64_t seed, unsigned odds) {
  if (log_file) fclose(log_file);
  said[0] = 0;
  log_file = fmemopen(said, sizeof said, "w");
  EXPECT(log_file);
  return simulator_begin(count, seed, odds);
}

static envelopes_LetterSlice begin_ten_of_one_page(void) {
  envelopes_LetterSlice letters = begin(10, 1, 0);
  simulator_make_alike(1, false);
  return letters;
}

static bool has_said(const char *text) {
  EXPECT(fflush(log_file) == 0);
  return strstr(said, text);
}

static envelopes_Job stored_job(void) {
  uint8_t *data;
  size_t size;
  EXPECT(disk_read(JOB, &data, &size));
  envelopes_RestoredOrBadRecord restored = envelopes_Job_restore((envelopes_Bytes){data, size});
  free(data);
  EXPECT(restored.kind == envelopes_RestoredOrBadRecord_ok);
  return restored.ok.job;
}

static void the_close_is_stored(void) {
  Totals totals;
  EXPECT(run_job(JOB, begin_ten_of_one_page(), NULL, &totals) && simulator_end() == 10);
  envelopes_Job job = stored_job();
  EXPECT(envelopes_Job_is_closed(&job));
  envelopes_drop_Job(&job);
}

// One part has the list, and the next two come before letters 1 and 2.
static void a_full_disk_keeps_the_gate_shut(void) {
  envelopes_LetterSlice letters = begin_ten_of_one_page();
  simulated_disk_plan_full(3, 0);
  Totals totals;
  EXPECT(!run_job(JOB, letters, log_file, &totals) && has_said("the record of job 7 can't be stored"));
  EXPECT(simulator_tally().gate_openings == 2);

  simulator_restart();
  EXPECT(run_job(JOB, letters, log_file, &totals) && has_said("look in the tray for letter 2\n"));
  EXPECT(totals.mailed == 10 && simulator_end() == 10);
}

// Letter 4 is unreadable, so there's a part for the list, for each of nine letters and seven
// reprints, for the withdrawal and for the close. The simulator aborts at any step after a failure.
static void nothing_follows_a_part_that_was_not_stored(void) {
  for (int part = 1; part <= 19; part++) {
    for (int fault = 0; fault < 3; fault++) {
      envelopes_LetterSlice letters = begin_ten_of_one_page();
      simulator_smudge(4, INT64_MAX);
      if (fault == 0) simulated_disk_plan_error(part);
      else simulated_disk_plan_full(part - 1, fault == 1 ? 0 : 30);
      Totals totals;
      EXPECT(!run_job(JOB, letters, log_file, &totals) && has_said("can't be stored"));
      EXPECT(has_said("withdraw letter 4") == (part == 19));

      simulator_restart();
      EXPECT(run_job(JOB, letters, log_file, &totals));
      EXPECT(totals.mailed == 9 && totals.withdrawn == 1 && simulator_end() == 9);
    }
  }
}

int main(void) {
  the_close_is_stored();
  a_full_disk_keeps_the_gate_shut();
  nothing_follows_a_part_that_was_not_stored();
  return 0;
}
