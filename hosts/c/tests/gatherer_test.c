// Tests the controller with a gatherer that closes late.
#include <string.h>
#include "controller.h"
#include "expect.h"
#include "simulator.h"

enum { JOB = 7, COUNT = 1000 };

static char said[1 << 16];

static envelopes_LetterSlice begin(void) {
  envelopes_LetterSlice letters = simulator_begin(COUNT, 1, 0);
  simulator_make_alike(2, false);
  simulator_make_gauge_exact();
  return letters;
}

// Only letter 1 reads thick. Each of the others has a page of the one behind it, in place of its own.
static void a_gatherer_that_closes_late_stops_the_line(void) {
  envelopes_LetterSlice letters = begin();
  simulator_close_late(1);
  FILE *log = fmemopen(said, sizeof said, "w");
  Totals totals;
  EXPECT(log && run_job(JOB, letters, log, &totals) && fclose(log) == 0);
  EXPECT(simulator_end() == COUNT && totals.mailed == COUNT && totals.stops == 1 && totals.reprints == 4);
  EXPECT(strstr(said, "stop at the gauge: look for a loose sheet, and empty the gatherer\n"
                      "  letter 4 at station 1 is doubtful\n"
                      "  letter 3 at station 2 is doubtful\n"
                      "  letter 2 at station 3 is doubtful\n"
                      "  letter 1 at station 4 is doubtful\n") == said);
}

static void it_stops_again_until_the_gatherer_is_put_right(void) {
  envelopes_LetterSlice letters = begin();
  simulator_close_late(3);
  FILE *log = fmemopen(said, sizeof said, "w");
  Totals totals;
  EXPECT(log && run_job(JOB, letters, log, &totals) && fclose(log) == 0);
  EXPECT(simulator_end() == COUNT && totals.mailed == COUNT && totals.stops == 3);
  const char *first_mailing = strstr(said, "mail letter");
  EXPECT(first_mailing && !strstr(first_mailing, "stop at the gauge"));
}

int main(void) {
  a_gatherer_that_closes_late_stops_the_line();
  it_stops_again_until_the_gatherer_is_put_right();
  return 0;
}
