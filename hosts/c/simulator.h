// A machine with simulated paper, which any step or wait may jam. It aborts if:
// - An envelope that it seals or mails holds anything but one whole letter, is in doubt, or is for a
//   letter that's withdrawn, has been printed again or is already in the tray.
// - Two sheets that are stuck together enter the gatherer.
// - A sheet is gathered while the pocket at station 1 is in doubt.
// - It's driven on after a jam, a skipped move or a reading that should stop the line, before the
//   operator has cleared it. Printing counts too.
// - It's driven on, or a letter is printed, while the tray has an envelope that a jam may have
//   disturbed. Or the operator is asked to take letters out, though no jam reached the open gate.
// - It, the printer or the operator is given anything to do after the disk has failed.
// - After a restart, it's driven on before the operator has cleared the line, emptied the gatherer
//   and looked in the tray.
// - The printer is given a printing twice, or one that's withdrawn.
// - The operator isn't asked about a letter just when it has had eight more printings. A restart may
//   lose a printing, or an answer.
// - A job ends with a letter that's neither in the tray nor withdrawn by the operator, or with an
//   envelope in the tray that a jam may have disturbed.
#ifndef SIMULATOR_H
#define SIMULATOR_H

#include "controller.h"
#include "simulated_disk.h"

// Makes up a mailing list, whose ids count from 1, and empties the machine and its disk.
// Each fault happens at one chance in `odds`, or never if that's 0. The list lasts until
// simulator_end.
envelopes_LetterSlice simulator_begin(size_t letter_count, uint64_t seed, unsigned odds);

// Gives every letter on the list the same contents.
void simulator_make_alike(uint16_t pages, bool has_leaflet);

// Gives the letters each length in turn, from one page up to this many.
void simulator_vary_lengths(uint16_t most_pages);

// Makes each folded sheet this much thicker than `machine_paper` says, or thinner if it's negative.
void simulator_set_drift(int drift);

// Takes away the gauge's own error, which is otherwise up to 40 either way.
void simulator_make_gauge_exact(void);

// Has the gatherer close late, which trips no sensor. After each release, the first sheet that's
// gathered before the next move falls into the pocket at station 1. The operator puts that right at
// the `nth` request to empty the gatherer, counting from 1.
void simulator_close_late(int nth);

// Has the gatherer keep back its last sheet at some of its releases, which trips no sensor.
// `releases` has a bit for each, and the lowest is for the first.
void simulator_keep_back(unsigned releases);

enum { EVERY_LETTER = 0 };

// Makes one letter, or every letter, unreadable in its first so many printings.
void simulator_smudge(uint64_t letter, int64_t printings);

// Empties the leaflet feeder. The operator fills it when first asked whether to withdraw a letter.
void simulator_run_out_of_leaflets(void);

// Has the operator try each letter again this many times before withdrawing it. It begins as 0.
void simulator_set_patience(int tries);

// The steps and waits during which the machine can jam.
typedef enum {
  GATHERING, DIVERTING, MOVING, RELEASING, ADDING_LEAFLET, MEASURING, SEALING, MAILING,
  WAITING_FOR_DISK, WAITING_FOR_OPERATOR, STEP_KINDS,
} Step;

// Jams the machine the `nth` time that it takes a step, counting from 1. `stations` has a bit for
// each station whose sensor trips.
void simulator_plan_jam(Step step, int nth, unsigned stations);

// Has a jam at the open gate push the next envelope into the tray too, and trade no sheet.
void simulator_plan_push(void);

// Has one move, counting from 1, take the track two stations and add two to its count. No sensor trips.
void simulator_plan_skip(uint32_t move);

// Drops a sheet in the pocket that a move brings to the gauge. No sensor trips.
void simulator_plan_loose_sheet(uint32_t move);

// Sticks one sheet, counting from 1, to the next. They read as exactly two.
void simulator_plan_double_feed(size_t sheet);

// Has the reader find no sheet, just once, after the gatherer's `nth` release, counting from 1.
void simulator_plan_misfeed(int64_t nth);

// Has the envelope stick in the gate the `nth` time that it's opened, counting from 1.
void simulator_plan_miss(int64_t nth);

// Has the tray's sensor overlook the envelope the `nth` time that the gate is opened, counting from 1.
void simulator_plan_unseen(int64_t nth);

// What the controller can wait for the operator to do.
typedef enum { TO_CLEAR_LINE, TO_EMPTY_GATHERER, TO_LOOK_IN_TRAY, TO_TAKE_FROM_TRAY, TO_CHOOSE } Request;

// Has a function called as each of those waits begins.
void simulator_watch_operator(void (*watch)(Request request));

// Has the simulator abort if this log's file lacks anything that was written to it, at any step or
// wait, or when the simulation is freed.
void simulator_watch_log(FILE *log);

// Runs the controller, and has the power fail at a step of the machine, the printer, the operator or
// the disk, counting from 1. Each page that's printed is a step. Returns true if it failed, with the
// machine ready for a restart, or false if the job closed first. The controller's memory isn't freed.
bool simulator_fail_power(int64_t step, Loss loss, uint64_t id, FILE *log, Totals *totals);

// Readies the machine for a controller that's started again. Its paper stays where it is, but can't
// be trusted, its count of moves starts again, and its disk is mended. No record tells of a jam
// at the open gate, so the operator first takes out what one has disturbed, as README.md asks.
void simulator_restart(void);

// What has happened since simulator_begin.
typedef struct {
  // How many things the machine, the printer and the operator have been told to do.
  int64_t steps;
  int64_t printings, releases, moves, gate_openings, jams;
  // How often the operator was asked whether to withdraw a letter.
  int64_t questions;
  // How often the operator cleared the line.
  int64_t clearings;
  // How many double feeds the reader sent to the reject bin.
  int64_t rejected_pairs;
  // A bit for each letter that the operator was asked to take out of the tray, and for each that was
  // there. A letter's bit is its id, modulo 64.
  uint64_t sought, taken;
} Tally;

Tally simulator_tally(void);

// Frees the simulation of a job that was left unfinished.
void simulator_abandon(void);

// Frees the simulation, and returns how many envelopes were in the tray.
int64_t simulator_end(void);

#endif
