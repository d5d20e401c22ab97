// Tests the controller on paper that runs thick or thin.
#include <string.h>
#include "controller.h"
#include "expect.h"
#include "machine.h"
#include "simulator.h"

enum { JOB = 7, LONGEST = 14 };

static envelopes_LetterSlice begin(size_t count, uint16_t most_pages, int drift, uint64_t seed) {
  envelopes_LetterSlice letters = simulator_begin(count, seed, 0);
  simulator_vary_lengths(most_pages);
  simulator_set_drift(drift);
  return letters;
}

static void a_sound_lot_costs_nothing(int64_t count, uint16_t most_pages, int drift) {
  Totals totals;
  EXPECT(run_job(JOB, begin(count, most_pages, drift, 1), NULL, &totals) && simulator_end() == count);
  EXPECT(totals.mailed == count && totals.reprints == 0 && totals.stops == 0);
}

// The simulator opens each envelope, and aborts if it has a sheet too many or too few.
static void a_sheet_that_is_lost_or_stray_is_still_found(int drift) {
  for (unsigned at = 0; at < LONGEST; at++) {
    envelopes_LetterSlice letters = begin(LONGEST, LONGEST, drift, at);
    simulator_keep_back(1u << at);
    Totals totals;
    EXPECT(run_job(JOB, letters, NULL, &totals) && simulator_end() == LONGEST && totals.stops == 1);

    letters = begin(LONGEST, LONGEST, drift, at);
    simulator_plan_loose_sheet(machine_layout.gauge + at);
    EXPECT(run_job(JOB, letters, NULL, &totals) && simulator_end() == LONGEST);
    // Up to two letters are between it and the gate, and up to three are behind it.
    int ahead = at < 2 ? at : 2, behind = at + 3 < LONGEST ? 3 : LONGEST - 1 - at;
    EXPECT(totals.reprints == ahead + 1 + behind && totals.stops == 1);
  }
}

static void the_allowance_outlasts_a_restart(int drift) {
  envelopes_LetterSlice letters = begin(LONGEST, LONGEST, drift, 1);
  Totals totals;
  EXPECT(simulator_fail_power(200, KEEPS_ALL, JOB, NULL, &totals) && run_job(JOB, letters, NULL, &totals));
  EXPECT(simulator_end() == LONGEST && totals.mailed == LONGEST && simulator_tally().clearings == 1);
}

static void a_letter_that_is_too_long_is_refused_before_anything_is_printed(void) {
  char said[256] = "";
  FILE *log = fmemopen(said, sizeof said, "w");
  Totals totals;
  EXPECT(log && !run_job(JOB, begin(20, LONGEST + 1, 0, 1), log, &totals) && fclose(log) == 0);
  EXPECT(strcmp(said, "job 7 has a letter that's too long for the allowance\n") == 0);
  EXPECT(simulator_tally().steps == 0);
  simulator_abandon();
}

int main(void) {
  EXPECT(machine_paper.allowance == 6);
  for (int drift = -6; drift <= 6; drift += 6) {
    a_sound_lot_costs_nothing(12, 12, drift);
    a_sound_lot_costs_nothing(20000, LONGEST, drift);
    a_sheet_that_is_lost_or_stray_is_still_found(drift);
    the_allowance_outlasts_a_restart(drift);
  }
  a_letter_that_is_too_long_is_refused_before_anything_is_printed();
  return 0;
}
