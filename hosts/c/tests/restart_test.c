// Tests the controller's record, and how it carries a job on from one.
#include <inttypes.h>
#include <sys/stat.h>
#include <time.h>
#include <unistd.h>
#include "disk.h"
#include "support.h"

static envelopes_LetterSlice begin_ten_of_one_page(void) {
  envelopes_LetterSlice letters = begin_job(10, 1, 0);
  simulator_make_alike(1, false);
  return letters;
}

static envelopes_Job stored_job(void) {
  uint8_t *data;
  size_t size;
  EXPECT(disk_read(JOB, &data, &size));
  envelopes_RestoredOrBadRecord restored = envelopes_Job_restore((envelopes_Bytes){data, size});
  free(data);
  EXPECT(restored.kind == envelopes_RestoredOrBadRecord_ok);
  return restored.ok.job;
}

static void the_close_is_stored(void) {
  mail_all(begin_ten_of_one_page(), NULL);
  envelopes_Job job = stored_job();
  EXPECT(envelopes_Job_is_closed(&job));
  envelopes_drop_Job(&job);
}

// One part has the list, and the next two come before letters 1 and 2.
static void a_full_disk_keeps_the_gate_shut(void) {
  envelopes_LetterSlice letters = begin_ten_of_one_page();
  simulated_disk_plan_full(3, 0);
  Totals totals;
  EXPECT(!run_job(JOB, letters, test_log, &totals) && has_said("the record of job 7 can't be stored"));
  EXPECT(simulator_tally().gate_openings == 2);

  simulator_restart();
  mail_all(letters, test_log);
  EXPECT(has_said("look in the tray for letter 2, and among the envelopes that were taken from the tray\n"));
}

static void the_operator_is_sent_to_the_envelopes_that_were_taken_away_too(void) {
  envelopes_LetterSlice letters = fail_power_after_first_mailing(begin_ten_of_one_page);
  mail_all(letters, test_log);
  EXPECT(has_said("look in the tray for letter 1, and among the envelopes that were taken from the tray\n"));
}

// Letter 4 is unreadable, so there's a part for the list, for each of nine letters and seven
// reprints, for the withdrawal and for the close. The simulator aborts at any step after a failure.
static void nothing_follows_a_part_that_was_not_stored(void) {
  for (int part = 1; part <= 19; part++) {
    for (int fault = 0; fault < 3; fault++) {
      envelopes_LetterSlice letters = begin_ten_of_one_page();
      simulator_smudge(4, INT64_MAX);
      if (fault == 0) simulated_disk_plan_error(part);
      else simulated_disk_plan_full(part - 1, fault == 1 ? 0 : 30);
      Totals totals;
      EXPECT(!run_job(JOB, letters, test_log, &totals) && has_said("can't be stored"));
      EXPECT(has_said("withdraw letter 4") == (part == 19));

      simulator_restart();
      EXPECT(finish_job(letters, test_log).withdrawn == 1);
    }
  }
}

// Runs the controller with a new log. It has to do nothing, and leave the record as it was.
static bool run_idly(envelopes_LetterSlice letters, Totals *totals) {
  uint8_t *before, *after;
  size_t size, size_after;
  EXPECT(disk_read(JOB, &before, &size));
  int64_t steps = simulator_tally().steps;
  begin_log();
  bool is_closed = run_job(JOB, letters, test_log, totals);
  EXPECT(simulator_tally().steps == steps);
  EXPECT(disk_read(JOB, &after, &size_after) && size_after == size && memcmp(before, after, size) == 0);
  free(before);
  free(after);
  return is_closed;
}

static void expect_refusal(envelopes_LetterSlice letters, const char *why) {
  Totals totals;
  EXPECT(!run_idly(letters, &totals) && has_said(why));
}

static void nothing_says_that_a_job_was_already_closed(void) {
  envelopes_LetterSlice letters = begin_plain_job(10);
  Totals totals, again;
  EXPECT(run_job(JOB, letters, test_log, &totals) && totals.mailed == 10);
  simulator_restart();
  EXPECT(run_idly(letters, &again) && again.mailed == 10 && has_said_only(""));
  EXPECT(simulator_end() == 10);
}

static void a_closed_job_only_gives_its_counts(void) {
  envelopes_LetterSlice letters = begin_ten_of_one_page();
  simulator_smudge(5, INT64_MAX);
  Totals totals, again;
  EXPECT(run_job(JOB, letters, NULL, &totals) && totals.mailed == 9 && totals.withdrawn == 1);
  int64_t steps = simulator_tally().steps;
  simulator_restart();
  simulated_disk_plan_full(19, 0);
  EXPECT(run_job(JOB, letters, NULL, &again) && again.mailed == 9 && again.withdrawn == 1);
  EXPECT(simulator_tally().steps == steps);

  envelopes_Letter other[10];
  memcpy(other, letters.data, sizeof other);
  other[3].pages = 2;
  expect_refusal((envelopes_LetterSlice){other, 10}, "the list differs");
  EXPECT(simulator_end() == 9);
}

static void put_on_disk(const envelopes_U8List *parts, int count) {
  EXPECT(disk_keep(JOB, 0));
  for (int i = 0; i < count; i++) EXPECT(disk_add(JOB, parts[i].data, parts[i].size));
}

// Releases a letter at each move, up to the ninth. There's a part at the start and before each of
// the three letters that the gate is told to mail.
static void record_nine_moves(uint64_t id, envelopes_LetterSlice letters, const envelopes_Layout *layout,
                              const envelopes_Paper *paper, envelopes_U8List parts[4]) {
  envelopes_Job job = envelopes_Job_new(id, letters, layout, paper).ok;
  parts[0] = envelopes_Job_next_part(&job);
  for (uint32_t move = 1; move <= 9; move++) {
    envelopes_Sheet sheet = {.piece = {.job = id, .letter = move, .printing = 1}, .page = 1, .pages = 1};
    envelopes_Job_read_sheet(&job, (envelopes_SheetOrNone){.is_some = true, .value = sheet}, paper->flat_sheet);
    envelopes_GateOrder gate = envelopes_Job_advance(&job, move).gate;
    if (move >= layout->gauge) envelopes_Job_measure(&job, paper->empty_envelope + paper->folded_sheet);
    EXPECT((gate.kind == envelopes_GateOrder_mail) == (move >= 7));
    if (move < 7) continue;
    parts[move - 6] = envelopes_Job_next_part(&job);
    envelopes_Job_confirm_mailed(&job, &gate.mail);
  }
  envelopes_drop_Job(&job);
}

static void drop_parts(envelopes_U8List parts[4]) {
  for (int i = 0; i < 4; i++) envelopes_drop_U8List(&parts[i]);
}

static void a_damaged_record_is_left_alone(void) {
  envelopes_LetterSlice letters = begin_ten_of_one_page();
  envelopes_U8List parts[4], foreign[4];
  record_nine_moves(JOB, letters, &machine_layout, &machine_paper, parts);
  record_nine_moves(JOB + 1, letters, &machine_layout, &machine_paper, foreign);
  for (int part = 0; part < 4; part++) {
    for (size_t at = 0; at < parts[part].size; at++) {
      parts[part].data[at] ^= 0x40;
      put_on_disk(parts, 4);
      expect_refusal(letters, "it's damaged");
      parts[part].data[at] ^= 0x40;
    }
  }

  put_on_disk((envelopes_U8List[]){parts[0], parts[2], parts[3]}, 3);
  expect_refusal(letters, "it's damaged");
  put_on_disk((envelopes_U8List[]){parts[0], parts[1], parts[2], parts[3], parts[3]}, 5);
  expect_refusal(letters, "it's damaged");
  put_on_disk((envelopes_U8List[]){parts[0], parts[1], parts[2], foreign[3]}, 4);
  expect_refusal(letters, "it's damaged");
  drop_parts(parts);
  drop_parts(foreign);
  simulator_abandon();
}

// Its last part is cut short, and even that has to stay.
static void refuses_record_of(uint64_t id, size_t count, envelopes_Layout layout, envelopes_Paper paper,
                              const char *why) {
  envelopes_LetterSlice letters = begin_ten_of_one_page();
  envelopes_U8List parts[4];
  record_nine_moves(id, (envelopes_LetterSlice){letters.data, count}, &layout, &paper, parts);
  parts[3].size--;
  put_on_disk(parts, 4);
  expect_refusal(letters, why);
  drop_parts(parts);
  simulator_abandon();
}

static void a_record_of_something_else_is_left_alone(void) {
  envelopes_Layout layout = machine_layout;
  layout.sealer++;
  envelopes_Paper paper = machine_paper;
  paper.leaflet++;
  refuses_record_of(JOB + 1, 10, machine_layout, machine_paper, "the job's id differs");
  refuses_record_of(JOB, 9, machine_layout, machine_paper, "the list differs");
  refuses_record_of(JOB, 10, layout, machine_paper, "the stations differ");
  refuses_record_of(JOB, 10, machine_layout, paper, "the paper differs");
  paper = machine_paper;
  paper.allowance++;
  refuses_record_of(JOB, 10, machine_layout, paper, "the paper differs");
}

// Permissions wouldn't stop every user, so the record is a folder, a link to itself, or in a folder
// that has gone.
static void a_record_that_cannot_be_read_is_not_taken_for_none(void) {
  const char *path = record_path();
  for (int fault = 0; fault < 3; fault++) {
    envelopes_LetterSlice letters = begin_ten_of_one_page();
    EXPECT((fault == 0 ? mkdir(path, 0700) : fault == 1 ? symlink(path, path) : rmdir(machine_record_folder())) == 0);
    Totals totals;
    EXPECT(!run_job(JOB, letters, test_log, &totals) && has_said("can't be read") && simulator_tally().steps == 0);
    EXPECT((fault == 2 ? mkdir(machine_record_folder(), 0700) : fault == 1 ? unlink(path) : rmdir(path)) == 0);
    simulator_abandon();
  }
}

static envelopes_LetterSlice begin_troubled_job(void) {
  envelopes_LetterSlice letters = begin_job(12, 1, 0);
  simulator_plan_jam(SEALING, 3, 1 << 3);
  simulator_smudge(9, 1);
  simulator_plan_miss(2);
  return letters;
}

static void the_troubled_job_has_each_trouble(void) {
  envelopes_LetterSlice letters = begin_troubled_job();
  unsigned lengths = 0, leaflets = 0;
  for (size_t i = 0; i < letters.size; i++) {
    lengths |= 1u << letters.data[i].pages;
    leaflets += letters.data[i].has_leaflet;
  }
  EXPECT(lengths & 1 << 1 && lengths & 1 << 5 && leaflets > 0 && leaflets < 12);

  mail_all(letters, test_log);
  EXPECT(has_said("is doubtful") && has_said("unreadable mark") && has_said("never reached the tray"));
}

// The simulator opens each envelope, and aborts if a letter goes out twice or a printing is repeated.
static void the_power_may_fail_at_any_step_and_again_soon_after(void) {
  for (int64_t step = 1;; step++) {
    for (Loss loss = 0; loss < LOSS_KINDS; loss++) {
      for (int64_t next = 1; next <= 16; next++) {
        envelopes_LetterSlice letters = begin_troubled_job();
        Totals totals;
        bool has_failed = simulator_fail_power(step, loss, JOB, NULL, &totals);
        if (has_failed && simulator_fail_power(next, (loss + next) % LOSS_KINDS, JOB, NULL, &totals)) {
          EXPECT(run_job(JOB, letters, NULL, &totals));
        }
        EXPECT(totals.mailed == 12 && totals.withdrawn == 0 && simulator_end() == 12);
        if (has_failed) continue;
        EXPECT(step > 200);
        return;
      }
    }
  }
}

// The simulator aborts if letter 4 is printed a ninth or a seventeenth time without the operator's
// say, or at all once they've chosen to withdraw it.
static void no_restart_gets_past_the_operator(void) {
  bool has_failed = true;
  for (int64_t step = 1; has_failed; step++) {
    for (Loss loss = 0; loss < LOSS_KINDS; loss++) {
      envelopes_LetterSlice letters = begin_ten_of_one_page();
      simulator_smudge(4, INT64_MAX);
      simulator_set_patience(1);
      Totals totals;
      has_failed = simulator_fail_power(step, loss, JOB, test_log, &totals);
      bool was_told = has_said("withdraw letter 4");
      int64_t questions = simulator_tally().questions;
      if (has_failed) EXPECT(run_job(JOB, letters, test_log, &totals));
      EXPECT(has_said("withdraw letter 4") || has_said("letter 4 stays withdrawn"));
      EXPECT(!was_told || simulator_tally().questions == questions);
      EXPECT(totals.mailed == 9 && totals.withdrawn == 1 && simulator_end() == 9);
    }
  }
}

// Both letters are up for their ninth printing at once, so the power may fail between the questions.
static void no_restart_gets_past_a_second_question(void) {
  bool has_failed = true;
  for (int64_t step = 1; has_failed; step++) {
    envelopes_LetterSlice letters = begin_job(2, 1, 0);
    simulator_make_alike(1, true);
    simulator_run_out_of_leaflets();
    simulator_set_patience(1);
    Totals totals;
    has_failed = simulator_fail_power(step, KEEPS_ALL, JOB, NULL, &totals);
    if (has_failed) EXPECT(run_job(JOB, letters, NULL, &totals));
    EXPECT(has_failed || simulator_tally().questions == 2);
    EXPECT(totals.mailed == 2 && simulator_end() == 2);
  }
}

static void faulty_jobs_close_however_often_the_power_fails(void) {
  for (unsigned seed = 0; seed < 1000; seed++) {
    envelopes_LetterSlice letters = begin_job(seed % 30, seed, 8 + seed % 37);
    simulator_set_patience(seed % 3);
    Totals totals;
    // The power lasts a little longer each time.
    for (int64_t step = 1 + seed % 11; simulator_fail_power(step, step % LOSS_KINDS, JOB, NULL, &totals);) {
      step += 1 + seed % 13;
    }
    EXPECT(totals.mailed + totals.withdrawn == (int64_t)letters.size && simulator_end() == totals.mailed);
  }
}

// Returns how many letters the record has as withdrawn. The log has to name just those.
static int64_t expect_withdrawals_named(envelopes_LetterSlice letters) {
  envelopes_Job job = stored_job();
  int64_t withdrawn = 0;
  for (size_t i = 0; i < letters.size; i++) {
    uint64_t id = letters.data[i].id;
    char now[64], earlier[64];
    snprintf(now, sizeof now, "withdraw letter %" PRIu64 ",", id);
    snprintf(earlier, sizeof earlier, "letter %" PRIu64 " stays withdrawn", id);
    bool is_withdrawn = envelopes_Job_look_up(&job, id).value.stage == envelopes_Stage_withdrawn;
    EXPECT((has_said(now) || has_said(earlier)) == is_withdrawn);
    withdrawn += is_withdrawn;
  }
  envelopes_drop_Job(&job);
  return withdrawn;
}

// The first run's log is lost. The last step that's tried is past the job's end.
static void the_log_of_any_restart_names_each_withdrawn_letter(void) {
  int64_t most_withdrawn = 0;
  for (unsigned seed = 0; seed < 6; seed++) {
    bool has_failed = true;
    for (int64_t step = 1; has_failed; step++) {
      envelopes_LetterSlice letters = begin_job(5, seed, 6);
      simulator_smudge(4, INT64_MAX);
      Totals totals;
      has_failed = simulator_fail_power(step, KEEPS_ALL, JOB, NULL, &totals);
      if (!has_failed) simulator_restart();
      EXPECT(run_job(JOB, letters, test_log, &totals) && expect_withdrawals_named(letters) == totals.withdrawn);
      EXPECT(simulator_end() == totals.mailed);
      if (totals.withdrawn > most_withdrawn) most_withdrawn = totals.withdrawn;
    }
  }
  EXPECT(most_withdrawn > 1);
}

// Letter 2 was being mailed, and the letters on each side of it had been withdrawn.
static void a_restart_names_and_asks_for_letters_in_the_order_of_the_list(void) {
  envelopes_LetterSlice letters = begin_job(3, 1, 0);
  simulator_make_alike(1, false);
  envelopes_Job job = envelopes_Job_new(JOB, letters, &machine_layout, &machine_paper).ok;
  envelopes_Sheet sheet = {.piece = {.job = JOB, .letter = 2, .printing = 1}, .page = 1, .pages = 1};
  envelopes_Job_read_sheet(&job, (envelopes_SheetOrNone){.is_some = true, .value = sheet}, machine_paper.flat_sheet);
  for (uint32_t move = 1; move <= machine_layout.gate; move++) {
    envelopes_Job_advance(&job, move);
    if (move == machine_layout.gauge) {
      envelopes_Job_measure(&job, machine_paper.empty_envelope + machine_paper.folded_sheet);
    }
  }
  envelopes_Job_withdraw(&job, 1);
  envelopes_Job_withdraw(&job, 3);
  envelopes_U8List part = envelopes_Job_next_part(&job);
  put_on_disk(&part, 1);
  envelopes_drop_U8List(&part);
  envelopes_drop_Job(&job);

  simulator_restart();
  Totals totals;
  EXPECT(run_job(JOB, letters, test_log, &totals));
  EXPECT(has_said_first("restart: clear the line, and empty the gatherer\n"
                        "letter 1 stays withdrawn\n"
                        "look in the tray for letter 2, and among the envelopes that were taken from the tray\n"
                        "letter 2 never reached the tray\n"
                        "letter 3 stays withdrawn\n"));
  simulator_abandon();
}

static void a_million_letters_are_restored(void) {
  envelopes_LetterSlice letters = begin_job(1000000, 1, 0);
  simulator_make_alike(1, false);
  EXPECT(mail_all(letters, NULL).stops == 0);

  uint8_t *data;
  size_t size;
  EXPECT(disk_read(JOB, &data, &size) && size < 200 * 1000 * 1000);
  clock_t start = clock();
  envelopes_RestoredOrBadRecord restored = envelopes_Job_restore((envelopes_Bytes){data, size});
  double seconds = (double)(clock() - start) / CLOCKS_PER_SEC;
  free(data);
  EXPECT(restored.kind == envelopes_RestoredOrBadRecord_ok && seconds < 10);

  envelopes_Reconciliation account = envelopes_Job_reconcile(&restored.ok.job);
  EXPECT(envelopes_Job_is_closed(&restored.ok.job) && account.mailed == 1000000);
  envelopes_drop_Reconciliation(&account);
  envelopes_drop_Restored(&restored.ok);
  printf("a million letters: a record of %zu bytes, restored in %.1f s\n", size, seconds);
}

int main(void) {
  the_close_is_stored();
  a_full_disk_keeps_the_gate_shut();
  the_operator_is_sent_to_the_envelopes_that_were_taken_away_too();
  nothing_follows_a_part_that_was_not_stored();
  nothing_says_that_a_job_was_already_closed();
  a_closed_job_only_gives_its_counts();
  a_damaged_record_is_left_alone();
  a_record_of_something_else_is_left_alone();
  a_record_that_cannot_be_read_is_not_taken_for_none();
  the_troubled_job_has_each_trouble();
  the_power_may_fail_at_any_step_and_again_soon_after();
  no_restart_gets_past_the_operator();
  no_restart_gets_past_a_second_question();
  faulty_jobs_close_however_often_the_power_fails();
  the_log_of_any_restart_names_each_withdrawn_letter();
  a_restart_names_and_asks_for_letters_in_the_order_of_the_list();
  a_million_letters_are_restored();
  return 0;
}
