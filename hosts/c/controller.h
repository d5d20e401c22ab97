#ifndef CONTROLLER_H
#define CONTROLLER_H

#include <stdio.h>
#include "envelopes.h"

typedef struct {
  int64_t mailed, withdrawn;
  // These two count from the last time that the controller was started.
  int64_t reprints, stops;
} Totals;

// Prints a mailing list and runs it through the machine until the job closes. If the job has a
// record, it carries on from there instead. What the operator should know goes to `log`, unless
// that's NULL, and each line is flushed. Returns false if the job can't begin, or its record can't be
// used or stored. What's wrong with a record or the allowance goes to stderr if there's no log.
bool run_job(uint64_t id, envelopes_LetterSlice letters, FILE *log, Totals *totals);

#endif
