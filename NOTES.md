# Notes

## Open questions
None.

## Rules that must always hold
1. An envelope is sealed only with all of one letter's pages, from one printing, and nobody else's.
2. Once a reprint is ordered, the earlier printing is diverted wherever it appears.
3. A job closes only when every letter is mailed or withdrawn.
4. Nobody is sent the same letter twice, or a letter that was withdrawn.
5. An envelope that a jam may have disturbed is never sent on to the mail. While the power holds, the
   controller counts no envelope as mailed that a reported jam may have disturbed.
6. No letter is forgotten: one that's spoiled is reprinted, and one that's sound goes out.
7. Once the gauge finds a sheet missing, or a sheet too many, in a pocket that wasn't in doubt, nothing
   then on the line gets a new order to be sealed or mailed.
8. A job in which nothing goes wrong never stops, reprints nothing, and takes just one move for each
   letter, plus those that clear the track. Paper that's within its allowance hasn't gone wrong.
9. No letter is withdrawn unless a person chose it.
10. Wherever the power fails, and however often, nobody is sent a letter twice or a withdrawn one, no
    letter is forgotten, and once a reprint has gone to the printer or been promised to an operator,
    the earlier printing stays diverted. The one exception is a power failure after a jam at the open
    gate, before the operator has taken its envelopes out of the tray (README.md).
11. A record with a changed byte never gives a job, unless the byte is in a last part that was also
    cut short. That part is dropped.
12. A job that's never restarted gets the same answers whether or not its record is kept.
13. A record that was written before there was an allowance restores with an allowance of 0, and its
    job carries on and can be restarted again.

## Other rules
- A letter's pages have to arrive in rising order. Letters may arrive in any order.
- A sheet that's unreadable, foreign, stale or a duplicate is diverted alone, and the letter in the
  gatherer carries on. That letter is reprinted once a later page or another letter shows a gap.
- A sheet whose page count differs from the list's is diverted, and its letter stays outstanding.
- Every sheet waits at the reader while the pocket at station 1 is in doubt, whatever put it in doubt.
- A sheet is taken as single if it measures nearer to one sheet than to none or to two.
- A spoiled letter in the gatherer goes down the track unsealed, without a leaflet, to be diverted.
- A reading is right if it's out, either way, by no more than the letter's *margin*: the tolerance
  plus one allowance for each page. The leaflet and the envelope get no allowance.
- An envelope that the gauge didn't report on, or had any wrong reading of, is reprinted.
- A pocket with gathered sheets should read as an empty envelope, plus those sheets, plus a leaflet
  if one was ordered for it. Half a folded sheet or more under or over that counts as a jam of the
  whole line, whatever the allowance. So does a reading as thick as it could be with one more sheet,
  given the tolerance and the allowance. That goes for unfinished, superseded or withdrawn paper, and
  for a missed or second leaflet that reads that far out. A pocket that's already in doubt isn't judged.
- Paper in a pocket that should be empty, or any move before `resume`, counts as a jam of the whole line.
- A jam that comes while the controller waits, for the disk or the operator, is dealt with before the
  machine's next step. Once the job has closed, the operator clears it, and the track isn't moved.
- An empty pocket or gatherer near a jam may hold loose paper, so it's emptied at the gate too.
- An envelope that the gate was told to mail is never reprinted by itself, even after a jam. Until
  the caller says whether it's in the tray, it can't be withdrawn or reprinted, and the job stays open.
- A jam that reaches the gate counts as coming while it's mailing until that letter is settled, which
  includes any wait for the operator. The controller then names that letter and each doubtful one,
  even from an earlier jam, and waits for them to be taken out of the tray before the line is cleared.
  It asks again at each further sensor. Then they're reprinted.
- Asking for a reprint while the letter's last order is still untaken orders nothing more.
- A list that repeats an id or has a letter of no pages is refused. An empty list is accepted.
- A machine is refused unless its stations are in order, its sheets have a thickness, and its
  tolerance is under half of a folded sheet, and under half of a leaflet if the job has any.
- A job is also refused unless, for each letter, twice its margin plus one more allowance is under a
  folded sheet, and twice its margin is under a leaflet if the job has any.
- No job is refused because a stray sheet could hide a missed leaflet, or a second leaflet a lost page.
- The first part of a record may be asked for at any time, and has all that has happened by then.
- Every call for the next part gives one that has to be stored, even if nothing has happened.
- Bytes that can't be the start of a record, or of its next part, are damage, however few they are.
- A list with the same letters in another order is another list.
- Paper with another allowance is other paper.
- The controller refuses a record that has another job's id, as it does one for another list.
- An operator's choice to withdraw a letter or try it again is asked for again if the power fails
  before it's stored.
- Each line is in the controller's log as soon as it's said, even if the log is a file.
- After a restart, the controller's log names each withdrawn letter again, in case word of it was lost.
  That goes for a closed job too.
- The tray may be emptied while a job runs. So when the controller asks for a letter after a restart,
  it says to look among the envelopes that were taken from the tray too.
