# Notes

## Open questions
- **How should a job survive a restart of the C program?** The owner wants it to, but it doesn't yet.
  It lives in memory, and the library saves nothing. The same calls always give the same answers, so
  a caller can log its calls, make them again, and then report a jam of the whole line. Starting the
  same list afresh would mail its letters again, and the sample controller keeps no such log.

## Rules that must always hold
1. An envelope is sealed only with all of one letter's pages, from one printing, and nobody else's.
2. Once a reprint is ordered, the earlier printing is diverted wherever it appears.
3. A job closes only when every letter is mailed or withdrawn.
4. Nobody is sent the same letter twice, or a letter that was withdrawn.
5. An envelope that a jam may have disturbed is never sent on to the mail.
6. No letter is forgotten: one that's spoiled is reprinted, and one that's sound goes out.
7. Once the gauge finds a sheet missing from a pocket that wasn't in doubt, nothing then on the line
   gets a new order to be sealed or mailed.
8. A job in which nothing goes wrong never stops, and reprints nothing.
9. No letter is withdrawn unless a person chose it.

## Other rules
- A letter's pages have to arrive in rising order. Letters may arrive in any order.
- A sheet that's unreadable, foreign, stale or a duplicate is diverted alone, and the letter in the
  gatherer carries on. That letter is reprinted once a later page or another letter shows a gap.
- A sheet whose page count differs from the list's is diverted, and its letter stays outstanding.
- A sheet is taken as single if it measures nearer to one sheet than to none or to two.
- A spoiled letter in the gatherer goes down the track unsealed, without a leaflet, to be diverted.
- An envelope that the gauge didn't report on, or had any wrong reading of, is reprinted.
- A pocket with gathered sheets should read as an empty envelope, plus those sheets, plus a leaflet
  if one was ordered for it. Half a folded sheet or more under that counts as a jam of the whole line.
  That goes for unfinished, superseded or withdrawn paper, and for a missed leaflet that reads that
  short. A pocket that's already in doubt isn't judged.
- Paper in a pocket that should be empty, or any move before `resume`, counts as a jam of the whole line.
- An empty pocket or gatherer near a jam may hold loose paper, so it's emptied at the gate too.
- An envelope that the gate was told to mail is never reprinted by itself, even after a jam. Until
  the caller says whether it's in the tray, it can't be withdrawn or reprinted, and the job stays open.
- Asking for a reprint while the letter's last order is still untaken orders nothing more.
- A list that repeats an id or has a letter of no pages is refused. An empty list is accepted.
- A machine is refused unless its stations are in order, its sheets have a thickness, and its
  tolerance is under half of a folded sheet, and under half of a leaflet if the job has any.
