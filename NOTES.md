# Notes

## Open questions
None.

## Rules that must always hold
1. An envelope is sealed only with all of one letter's pages, from one printing, and nobody else's.
2. Once a reprint is ordered, the earlier printing is diverted wherever it appears.
3. A job closes only when every letter is mailed or withdrawn.
4. Nobody is sent the same letter twice, or a letter that was withdrawn.
5. An envelope that a jam may have disturbed is never sent on to the mail. While the power holds, the
   controller counts no envelope as mailed that a reported jam may have disturbed.
6. No letter is forgotten: one that's spoiled is reprinted, and one that's sound goes out.
7. Once the gauge finds a sheet missing, or a sheet too many, in a pocket that wasn't in doubt, nothing
   then on the line gets a new order to be sealed or mailed.
8. A job in which nothing goes wrong never stops, reprints nothing, and takes just one move for each
   letter, plus those that clear the track. Paper that's within its allowance hasn't gone wrong.
9. No letter is withdrawn unless a person chose it.
10. Wherever the power fails, and however often, nobody is sent a letter twice or a withdrawn one, no
    letter is forgotten, and once a reprint has gone to the printer or been promised to an operator,
    the earlier printing stays diverted. The one exception is a power failure after a jam at the open
    gate, before the operator has taken its envelopes out of the tray (README.md).
11. A record with a changed byte never gives a job, unless the byte is in a last part that was also
    cut short. That part is dropped.
12. A job that's never restarted gets the same answers whether or not its record is kept.
13. A record that was written before there was an allowance restores with an allowance of 0, and its
    job carries on and can be restarted again.

## Other rules
These are the rules that neither SPEC.md nor README.md gives. README.md explains the words.

### Beginning a job
- A job is refused for the first of these that applies. An empty list is accepted if the machine is.
  1. Its stations aren't in order.
  2. Its sheets have no thickness.
  3. Its tolerance isn't under half of a folded sheet, or of a leaflet if the job has any.
  4. Its allowance fails step 3 in README.md.
  5. Its list repeats an id, or has a letter of no pages.

### On the line
- A letter's pages have to arrive in rising order. Letters may arrive in any order.
- A sheet is diverted alone if it's unreadable, foreign, stale or a duplicate, or if its page count
  differs from the list's. Its own letter stays as it was, and the letter in the gatherer carries on.
  That one is reprinted once a later page or another letter shows a gap.
- A spoiled letter in the gatherer goes down the track unsealed, without a leaflet, to be diverted.
- An envelope that the gauge didn't report on, or had any wrong reading of, is reprinted.
- The gauge stops the line for a pocket that isn't already in doubt, in just these cases:
  - It should be empty, and reads thicker than an empty envelope plus the tolerance.
  - It has gathered sheets, and reads half a folded sheet or more from what's due, whatever the
    allowance, or as thick as it could with one more sheet, given the tolerance and the allowance.
    What's due is an empty envelope, those sheets, and a leaflet if one was ordered for it. That goes for
    unfinished, superseded or withdrawn paper too, and for a missed or second leaflet.
- An empty pocket or gatherer that's in doubt may hold loose paper, so it's emptied at the gate too.
- An envelope that the gate was told to mail is never reprinted by itself, even after a jam. Until
  the caller says whether it's in the tray, it can't be withdrawn or reprinted, and the job stays open.
- Asking for a reprint while the letter's last order is still untaken orders nothing more.

### The record
- The first part may be asked for at any time, and has all that has happened by then. Every call for the
  next part gives one that has to be stored, even if nothing has happened.
- Bytes that can't be the start of a record, or of its next part, are damage, however few they are.
- A record is another job's if its id, list, stations or paper differ. The same letters in another order
  are another list, and paper with another allowance is other paper.
- After a restart, the letters that were on the line are reprinted in the list's order, after any orders
  that were waiting. A reprint that was handed over is still expected, until `end_of_feed` orders another.

### The controller
- The gate counts as open until the letter that it mailed is settled, which includes any wait for the
  operator. After a jam that reaches it, the controller names that letter and each doubtful one, even
  from an earlier jam, and waits for them to be taken out of the tray before the line is cleared. It
  asks again at each further sensor.
- A jam after the job has closed is cleared by the operator, and the track isn't moved.
- An operator's choice to withdraw a letter or try it again is asked for again if the power fails
  before it's stored.
- When it asks for a letter after a restart, its log says to look among the envelopes that were taken
  from the tray too.
- Each line is in its log as soon as it's said, even if the log is a file.
