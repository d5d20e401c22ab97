// The machine, as the controller sees it. simulator.c stands in for the hardware and its operator.
#ifndef MACHINE_H
#define MACHINE_H

#include "envelopes.h"

extern const envelopes_Layout machine_layout;
extern const envelopes_Paper machine_paper;

// The folder for the records of jobs. It has to exist, on a disk that outlasts a power cut.
const char *machine_record_folder(void);

// Prints all of a letter's pages, and puts them at the back of the feeder.
void machine_print(envelopes_Piece piece, uint16_t pages);

// Reads the sheet at the front of the feeder, which stays there. Returns false if there's none.
bool machine_scan(envelopes_SheetOrNone *code, uint32_t *thickness);
void machine_gather_sheet(void);
void machine_divert_sheet(void);

// Moves the track on by one station, and returns the count of its moves. Whatever was still at the
// gate falls in the reject bin.
uint32_t machine_move(void);
void machine_release(void);
void machine_add_leaflet(void);
uint32_t machine_read_gauge(void);
void machine_seal(void);

// Opens the gate to the mail tray for one envelope. Returns whether the tray's sensor saw it.
bool machine_mail(void);

// Returns whether the machine has jammed, and where. It's asked between each step, or wait for the
// disk or the operator, and the next step. If several sensors have tripped, give each at a call of its
// own, even if the operator has cleared them all by then, or else give `envelopes_whole_line`. After
// a restart, give any jam again that hadn't been cleared.
bool machine_is_jammed(int64_t *station);

// The rest wait for the operator.
void operator_clear_line(void);

// Tells the operator to look for a loose sheet and empty the gatherer, after a stop at the gauge
// or a restart.
void operator_empty_gatherer(void);

// An operator who looks in the tray takes the envelope out of the machine if it's stuck on the way.
// After a restart, they also have to look among the envelopes that have been taken from the tray.
bool operator_finds_in_tray(envelopes_Piece piece);

// Names these letters to the operator after a jam at the open gate, and waits until none of them is
// in the tray or stuck on the way there. If the tray has been emptied since, the operator has to look
// among those envelopes too. Any loose paper has to come out with them.
void operator_take_from_tray(const envelopes_DoubtfulList *letters);

// Asks about a letter that has been printed this many times in vain. Returns true if the operator
// chooses to withdraw it, and false to try again. A withdrawal isn't done until the log says so.
bool operator_withdraws(uint64_t letter, int64_t printings);

#endif
