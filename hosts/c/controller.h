#ifndef CONTROLLER_H
#define CONTROLLER_H

#include <stdio.h>
#include "envelopes.h"

typedef struct {
  int64_t mailed, withdrawn, reprints, stops;
} Totals;

// Prints a mailing list and runs it through the machine until the job closes. What the operator
// should know goes to `log`, unless that's NULL. Returns false if the job can't begin or its record
// can't be kept, and tells `log` or else stderr what's wrong with the record.
bool run_job(uint64_t id, envelopes_LetterSlice letters, FILE *log, Totals *totals);

#endif
