// Tests the controller with sheets that go astray and trip no sensor, in the gatherer or near it.
#include "support.h"

static const char stop_at_first_letter[] =
    "stop at the gauge: look for a loose sheet, and empty the gatherer\n"
    "  letter 4 at station 1 is doubtful\n"
    "  letter 3 at station 2 is doubtful\n"
    "  letter 2 at station 3 is doubtful\n"
    "  letter 1 at station 4 is doubtful\n";

// Only letter 1 reads thick. Each of the others has a page of the one behind it, in place of its own.
static void a_gatherer_that_closes_late_stops_the_line(void) {
  envelopes_LetterSlice letters = begin_plain_job(1000);
  simulator_close_late(1);
  Totals totals = mail_all(letters, test_log);
  EXPECT(totals.stops == 1 && totals.reprints == 4);
  EXPECT(has_said_first(stop_at_first_letter));
}

static void it_stops_again_until_the_gatherer_is_put_right(void) {
  envelopes_LetterSlice letters = begin_plain_job(1000);
  simulator_close_late(3);
  EXPECT(mail_all(letters, test_log).stops == 3);
  const char *first_mailing = strstr(said(), "mail letter");
  EXPECT(first_mailing && !strstr(first_mailing, "stop at the gauge"));
}

// Only letter 1 reads short. Each of the next three has a page of the one before it.
static void a_sheet_that_is_kept_back_stops_the_line(void) {
  envelopes_LetterSlice letters = begin_job(10, 1, 0);
  simulator_make_alike(2, false);
  simulator_keep_back(0xf);
  Totals totals = mail_all(letters, test_log);
  EXPECT(totals.stops == 1 && totals.reprints == 4);
  EXPECT(has_said_first(stop_at_first_letter));
}

// Tries each way of keeping sheets back in a job's first twelve releases. Some go on through a stop,
// and would pass a page on unnoticed if the operator hadn't emptied the gatherer.
static void no_sheet_that_is_kept_back_goes_out(void) {
  for (unsigned releases = 1; releases < 1 << 12; releases++) {
    envelopes_LetterSlice letters = begin_job(12, releases, 0);
    simulator_keep_back(releases);
    EXPECT(mail_all(letters, NULL).stops > 0);
  }
}

// Moves 4 to 13 bring a letter to the gauge, and the rest bring an empty pocket.
static void a_loose_sheet_in_any_pocket_stops_the_line(void) {
  for (uint32_t move = 1; move <= 17; move++) {
    envelopes_LetterSlice letters = begin_job(10, 1, 0);
    simulator_plan_loose_sheet(move);
    mail_all(letters, NULL);
    EXPECT(simulator_tally().clearings == 1);
  }
}

// The pair may be one letter's pages, or the last of one and the first of the next.
static void a_double_feed_goes_to_the_reject_bin(void) {
  for (size_t sheet = 1; sheet < 20; sheet++) {
    envelopes_LetterSlice letters = begin_job(10, 1, 0);
    simulator_make_alike(2, false);
    simulator_plan_double_feed(sheet);
    EXPECT(mail_all(letters, NULL).stops == 0);
    EXPECT(simulator_tally().rejected_pairs == 1);
  }
}

int main(void) {
  a_gatherer_that_closes_late_stops_the_line();
  it_stops_again_until_the_gatherer_is_put_right();
  a_sheet_that_is_kept_back_stops_the_line();
  no_sheet_that_is_kept_back_goes_out();
  a_loose_sheet_in_any_pocket_stops_the_line();
  a_double_feed_goes_to_the_reject_bin();
  return 0;
}
