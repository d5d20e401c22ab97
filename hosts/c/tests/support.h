// What the C tests share.
#ifndef SUPPORT_H
#define SUPPORT_H

#include <stdio.h>
#include <stdlib.h>
#include <string.h>
#include "controller.h"
#include "machine.h"
#include "simulator.h"

enum { JOB = 7 };

#define EXPECT(condition) expect(condition, #condition, __FILE__, __LINE__)

void expect(bool is_true, const char *condition, const char *file, int line);

// The log to give to the controller.
extern FILE *test_log;

// Empties the log. It's kept in memory, since a simulated disk that's full limits every file.
void begin_log(void);

// Empties the log, and keeps it in a real file until it's next begun.
void begin_log_in_file(void);

// What has reached the log since it was begun, without whatever is still in its stream's buffer.
const char *said(void);

bool has_said(const char *text);
bool has_said_first(const char *text);
bool has_said_only(const char *text);
int times_said(const char *text);

// Where the controller keeps the job's record.
const char *record_path(void);

// Begins a log and a simulation, as simulator_begin describes.
envelopes_LetterSlice begin_job(size_t count, uint64_t seed, unsigned odds);

// The same, with letters of two pages and no leaflet, an exact gauge, and no fault that isn't planned.
envelopes_LetterSlice begin_plain_job(size_t count);

// Runs a job to its close, and ends the simulation. The simulator opens each envelope, and this checks
// the job's account against the tray and the list. `log` may be NULL.
Totals finish_job(envelopes_LetterSlice letters, FILE *log);

// The same, for a job whose letters all have to be mailed.
Totals mail_all(envelopes_LetterSlice letters, FILE *log);

// Runs a job that has to fail, and copies what it writes to stderr into a new log in a file.
void expect_failure_with_stderr_in_log(envelopes_LetterSlice letters, bool has_log);

// Begins a job, and has the power fail at the first step after the gate has mailed a letter.
envelopes_LetterSlice fail_power_after_first_mailing(envelopes_LetterSlice (*begin)(void));

#endif
