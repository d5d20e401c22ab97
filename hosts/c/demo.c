// Mails a dozen letters on a simulated machine that often goes wrong, and prints what happens.
// The power fails partway through, and the controller is started again.
#include <inttypes.h>
#include "controller.h"
#include "simulator.h"

int main(void) {
  Totals totals;
  envelopes_LetterSlice letters = simulator_begin(12, 7, 25);
  if (simulator_fail_power(230, KEEPS_HALF, 2027, stdout, &totals)) {
    puts("the power fails");
    if (!run_job(2027, letters, stdout, &totals)) return 1;
  }
  simulator_end();

  printf("closed: %" PRId64 " mailed, %" PRId64 " withdrawn, %" PRId64 " reprints since the restart\n",
         totals.mailed, totals.withdrawn, totals.reprints);
  return 0;
}
