// Tests the controller with jams that come at the gate, or while it waits. It's built with an
// allowance of 6.
#include <string.h>
#include "controller.h"
#include "expect.h"
#include "simulator.h"

enum { JOB = 7, COUNT = 10 };

static char said[1 << 16];

static envelopes_LetterSlice begin(void) {
  envelopes_LetterSlice letters = simulator_begin(COUNT, 1, 0);
  simulator_make_alike(2, false);
  simulator_make_gauge_exact();
  return letters;
}

// Runs a job, and checks that all its letters are mailed. The simulator opens each envelope.
static Totals mail_all(envelopes_LetterSlice letters, bool has_log) {
  FILE *log = has_log ? fmemopen(said, sizeof said, "w") : NULL;
  Totals totals;
  EXPECT(run_job(JOB, letters, log, &totals) && (!has_log || fclose(log) == 0));
  EXPECT(simulator_end() == COUNT && totals.mailed == COUNT);
  return totals;
}

// The first three waits are for the empty record, its name and its first part.
static void a_jam_during_the_wait_for_the_disk_keeps_the_gate_shut(bool has_log) {
  envelopes_LetterSlice letters = begin();
  simulator_plan_jam(WAITING_FOR_DISK, 4, 1 << 7);
  Totals totals = mail_all(letters, has_log);
  EXPECT(totals.stops == 1 && totals.reprints == 2 && simulator_tally().gate_openings == COUNT);
  EXPECT(!has_log || (strstr(said, "mail letter 1, printing 2\n") && strstr(said, "mail letter 2, printing 2\n")));
}

int main(void) {
  for (int has_log = 0; has_log <= 1; has_log++) {
    a_jam_during_the_wait_for_the_disk_keeps_the_gate_shut(has_log);
  }
  return 0;
}
