// Tests the library through its C header, without the controller.
#include "support.h"

static const envelopes_Letter one_page = {.id = 41, .pages = 1, .has_leaflet = false};

static envelopes_JobOrBadListOrBadMachine new_job(const envelopes_Letter *letters, size_t count) {
  return envelopes_Job_new(JOB, (envelopes_LetterSlice){letters, count}, &machine_layout, &machine_paper);
}

static envelopes_SheetOrder read_sheet(envelopes_Job *job, envelopes_Piece piece, uint16_t page, uint16_t pages) {
  envelopes_SheetOrNone code = {.is_some = true, .value = {.piece = piece, .page = page, .pages = pages}};
  return envelopes_Job_read_sheet(job, code, machine_paper.flat_sheet);
}

// Moves a one-page letter from the gatherer to a station, and returns the last orders.
static envelopes_Orders bring_to(envelopes_Job *job, uint32_t *moves, int station) {
  envelopes_Orders orders = {0};
  for (int reached = 1; reached <= station; reached++) {
    orders = envelopes_Job_advance(job, ++*moves);
    if (reached == machine_layout.gauge) {
      envelopes_Job_measure(job, machine_paper.empty_envelope + machine_paper.folded_sheet);
    }
  }
  return orders;
}

static void a_bad_list_is_refused(void) {
  envelopes_JobOrBadListOrBadMachine made = new_job((envelopes_Letter[]){one_page, one_page}, 2);
  EXPECT(made.kind == envelopes_JobOrBadListOrBadMachine_failed);
  EXPECT(made.failed.kind == envelopes_BadListOrBadMachine_BadList);
  EXPECT(made.failed.BadList.kind == envelopes_BadList_listed_twice && made.failed.BadList.listed_twice == 41);
}

static void a_sealed_envelope_in_a_jam_is_replaced(void) {
  envelopes_Job job = new_job(&one_page, 1).ok;
  envelopes_Piece first = {.job = JOB, .letter = 41, .printing = 1};
  uint32_t moves = 0;
  EXPECT(read_sheet(&job, first, 1, 1).kind == envelopes_SheetOrder_gather);
  EXPECT(bring_to(&job, &moves, machine_layout.sealer).seal);

  envelopes_Job_jam(&job, machine_layout.sealer);
  envelopes_DoubtfulList doubtful = envelopes_Job_doubtful(&job);
  EXPECT(doubtful.size == 1 && doubtful.data[0].condition == envelopes_Condition_sealed);
  envelopes_drop_DoubtfulList(&doubtful);
  envelopes_Job_resume(&job);

  envelopes_PieceList reprints = envelopes_Job_take_reprints(&job);
  EXPECT(reprints.size == 1 && reprints.data[0].letter == 41 && reprints.data[0].printing == 2);
  envelopes_Piece second = reprints.data[0];
  envelopes_drop_PieceList(&reprints);

  envelopes_SheetOrder stale = read_sheet(&job, first, 1, 1);
  EXPECT(stale.kind == envelopes_SheetOrder_divert && stale.divert == envelopes_Reason_superseded);
  EXPECT(read_sheet(&job, second, 1, 1).kind == envelopes_SheetOrder_gather);
  envelopes_GateOrder gate = bring_to(&job, &moves, machine_layout.gate).gate;
  EXPECT(gate.kind == envelopes_GateOrder_mail && gate.mail.printing == 2);

  envelopes_ReconciliationOrCantClose closed = envelopes_Job_close(&job);
  EXPECT(closed.kind == envelopes_ReconciliationOrCantClose_failed);
  EXPECT(closed.failed.kind == envelopes_CantClose_letters_outstanding && closed.failed.letters_outstanding == 1);

  EXPECT(envelopes_Job_confirm_mailed(&job, &second).kind == envelopes_NothingOrRefusal_ok);
  envelopes_Job_advance(&job, ++moves);
  closed = envelopes_Job_close(&job);
  EXPECT(closed.kind == envelopes_ReconciliationOrCantClose_ok && closed.ok.mailed == 1);
  envelopes_drop_Reconciliation(&closed.ok);
  envelopes_drop_Job(&job);
}

// A sensor can report any number at all, and none may end the process.
static void wild_readings_are_answered(void) {
  envelopes_Job job = new_job(&one_page, 1).ok;
  const int64_t printings[] = {INT64_MIN, -1, 0, INT64_MAX};
  for (int i = 0; i < 4; i++) {
    envelopes_Piece piece = {.job = JOB, .letter = 41, .printing = printings[i]};
    envelopes_SheetOrder order = read_sheet(&job, piece, UINT16_MAX, 0);
    EXPECT(order.kind == envelopes_SheetOrder_divert && order.divert == envelopes_Reason_unknown);
  }

  EXPECT(envelopes_Job_measure(&job, UINT32_MAX) == envelopes_GaugeOrder_stop);
  envelopes_Job_jam(&job, INT64_MIN);
  envelopes_Job_jam(&job, INT64_MAX);
  EXPECT(envelopes_Job_advance(&job, UINT32_MAX).stop);
  envelopes_drop_Job(&job);
}

int main(void) {
  a_bad_list_is_refused();
  a_sealed_envelope_in_a_jam_is_replaced();
  wild_readings_are_answered();
  return 0;
}
