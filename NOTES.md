# Notes

## Open questions
SPEC.md is a brief, so each of these was decided without the owner.

- **Should a job be refused if its leaflet is as thick as a whole number of sheets?** If the feeder
  misses such a leaflet, and stray sheets get into the same envelope without the reader or a jam
  showing it, the gauge reads right. Someone else's page is then mailed, against rule 1. It takes a
  leaflet within twice the gauge's tolerance of one or more folded sheets. We accept those jobs,
  since refusing would rule out any leaflet on the letters' own paper. A sensor on the leaflet feeder
  would close the gap, by reporting each miss as a jam there. A second leaflet can hide a lost page
  in the same way.
- **Must a job survive a restart of the C program?** It lives in memory, and the library saves
  nothing. The same calls always give the same answers, so a caller can log its calls, make them
  again, and then report a jam of the whole line. Starting the same list afresh would mail its
  letters again, and the sample controller keeps no such log.
- **What does a sheet's code hold?** We assume the job, the letter, the printing, and "page 2 of 5".
  The C program decodes the mark, and reports one that fails its checksum as unreadable. Two copies
  of a page that bear the same code can't be told apart, and count as one printing. So each job
  needs an id that no earlier job had.
- **What does the machine look like?** We assume a reader that can hold or divert a sheet, a
  gatherer, and a track whose pockets all move together, past one leaflet feeder, a thickness gauge,
  a sealer and a gate. Envelopes have windows, so there's no printed address to match. It would take
  more sensors to notice two pockets that trade a sheet, or paper that slips in after the gauge.
- **Should `doubtful` keep an envelope that may be in the tray?** It drops it at the next move, even
  if nobody has found it. `reconcile` still names the letter, and the job stays open.
- **When is a letter mailed?** When the caller confirms that its envelope is in the mail tray. That's
  final, so a letter that's damaged later needs a new job. One that's found in the tray after
  `report_not_mailed` can't be confirmed, and goes out twice unless it's taken out or withdrawn.

## Rules that must always hold
1. An envelope is sealed only with all of one letter's pages, from one printing, and nobody else's.
2. Once a reprint is ordered, the earlier printing is diverted wherever it appears.
3. A job closes only when every letter is mailed or withdrawn.
4. Nobody is sent the same letter twice, or a letter that was withdrawn.
5. An envelope that a jam may have disturbed is never sent on to the mail.
6. No letter is forgotten: one that's spoiled is reprinted, and one that's sound goes out.
7. Once the gauge finds a sheet missing from a pocket that wasn't in doubt, nothing then on the line
   gets a new order to be sealed or mailed.
8. A job in which nothing goes wrong never stops, and reprints nothing.
9. No letter is withdrawn unless a person chose it.

## Other rules
- A letter's pages have to arrive in rising order. Letters may arrive in any order.
- A sheet that's unreadable, foreign, stale or a duplicate is diverted alone, and the letter in the
  gatherer carries on. That letter is reprinted once a later page or another letter shows a gap.
- A sheet whose page count differs from the list's is diverted, and its letter stays outstanding.
- A sheet is taken as single if it measures nearer to one sheet than to none or to two.
- A spoiled letter in the gatherer goes down the track unsealed, without a leaflet, to be diverted.
- An envelope that the gauge didn't report on, or had any wrong reading of, is reprinted.
- A pocket with gathered sheets should read as an empty envelope, plus those sheets, plus a leaflet
  if one was ordered for it. Half a folded sheet or more under that counts as a jam of the whole line.
  That goes for unfinished, superseded or withdrawn paper, and for a missed leaflet that reads that
  short. A pocket that's already in doubt isn't judged.
- Paper in a pocket that should be empty, or any move before `resume`, counts as a jam of the whole line.
- An empty pocket or gatherer near a jam may hold loose paper, so it's emptied at the gate too.
- An envelope that the gate was told to mail is never reprinted by itself, even after a jam. Until
  the caller says whether it's in the tray, it can't be withdrawn or reprinted, and the job stays open.
- Asking for a reprint while the letter's last order is still untaken orders nothing more.
- A list that repeats an id or has a letter of no pages is refused. An empty list is accepted.
- A machine is refused unless its stations are in order, its sheets have a thickness, and its
  tolerance is under half of a folded sheet, and under half of a leaflet if the job has any.
