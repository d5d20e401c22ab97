// Tests the controller on paper that runs thick or thin.
#include "support.h"

enum { LONGEST = 14 };

static envelopes_LetterSlice begin_on_lot(size_t count, uint16_t most_pages, int drift, uint64_t seed) {
  envelopes_LetterSlice letters = begin_job(count, seed, 0);
  simulator_vary_lengths(most_pages);
  simulator_set_drift(drift);
  return letters;
}

static void a_sound_lot_costs_nothing(size_t count, uint16_t most_pages, int drift) {
  Totals totals = mail_all(begin_on_lot(count, most_pages, drift, 1), NULL);
  EXPECT(totals.reprints == 0 && totals.stops == 0);
}

// The simulator opens each envelope, and aborts if it has a sheet too many or too few.
static void a_sheet_that_is_lost_or_stray_is_still_found(int drift) {
  for (unsigned at = 0; at < LONGEST; at++) {
    envelopes_LetterSlice letters = begin_on_lot(LONGEST, LONGEST, drift, at);
    simulator_keep_back(1u << at);
    EXPECT(mail_all(letters, NULL).stops == 1);

    letters = begin_on_lot(LONGEST, LONGEST, drift, at);
    simulator_plan_loose_sheet(machine_layout.gauge + at);
    Totals totals = mail_all(letters, NULL);
    // Up to two letters are between it and the gate, and up to three are behind it.
    int ahead = at < 2 ? at : 2, behind = at + 3 < LONGEST ? 3 : LONGEST - 1 - at;
    EXPECT(totals.reprints == ahead + 1 + behind && totals.stops == 1);
  }
}

static void the_allowance_outlasts_a_restart(int drift) {
  envelopes_LetterSlice letters = begin_on_lot(LONGEST, LONGEST, drift, 1);
  Totals totals;
  EXPECT(simulator_fail_power(200, KEEPS_ALL, JOB, NULL, &totals));
  mail_all(letters, NULL);
  EXPECT(simulator_tally().clearings == 1);
}

static void a_letter_that_is_too_long_is_refused_before_anything_is_printed(void) {
  envelopes_LetterSlice letters = begin_on_lot(20, LONGEST + 1, 0, 1);
  Totals totals;
  EXPECT(!run_job(JOB, letters, test_log, &totals));
  EXPECT(has_said_only("job 7 has a letter that's too long for the allowance\n"));
  EXPECT(simulator_tally().steps == 0);
  simulator_abandon();
}

int main(void) {
  EXPECT(machine_paper.allowance == 6);
  for (int drift = -6; drift <= 6; drift += 6) {
    a_sound_lot_costs_nothing(12, 12, drift);
    a_sound_lot_costs_nothing(20000, LONGEST, drift);
    a_sheet_that_is_lost_or_stray_is_still_found(drift);
    the_allowance_outlasts_a_restart(drift);
  }
  a_letter_that_is_too_long_is_refused_before_anything_is_printed();
  return 0;
}
