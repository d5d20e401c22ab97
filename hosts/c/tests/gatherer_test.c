// Tests the controller with a gatherer that closes late.
#include "support.h"

// Only letter 1 reads thick. Each of the others has a page of the one behind it, in place of its own.
static void a_gatherer_that_closes_late_stops_the_line(void) {
  envelopes_LetterSlice letters = begin_plain_job(1000);
  simulator_close_late(1);
  Totals totals = mail_all(letters, test_log);
  EXPECT(totals.stops == 1 && totals.reprints == 4);
  EXPECT(has_said_first("stop at the gauge: look for a loose sheet, and empty the gatherer\n"
                        "  letter 4 at station 1 is doubtful\n"
                        "  letter 3 at station 2 is doubtful\n"
                        "  letter 2 at station 3 is doubtful\n"
                        "  letter 1 at station 4 is doubtful\n"));
}

static void it_stops_again_until_the_gatherer_is_put_right(void) {
  envelopes_LetterSlice letters = begin_plain_job(1000);
  simulator_close_late(3);
  EXPECT(mail_all(letters, test_log).stops == 3);
  const char *first_mailing = strstr(said(), "mail letter");
  EXPECT(first_mailing && !strstr(first_mailing, "stop at the gauge"));
}

int main(void) {
  a_gatherer_that_closes_late_stops_the_line();
  it_stops_again_until_the_gatherer_is_put_right();
  return 0;
}
