// Mails a dozen letters on a simulated machine that often goes wrong, and prints what happens.
#include <inttypes.h>
#include "controller.h"
#include "simulator.h"

int main(void) {
  Totals totals;
  bool has_run = run_job(2027, simulator_begin(12, 18, 25), stdout, &totals);
  simulator_end();
  if (!has_run) return 1;

  printf("closed: %" PRId64 " mailed, %" PRId64 " withdrawn, %" PRId64 " reprints\n", totals.mailed,
         totals.withdrawn, totals.reprints);
  return 0;
}
