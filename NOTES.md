# Notes

## Open questions
SPEC.md is a brief, so each of these was decided without the owner.

- **Must a job survive a restart of the C program?** It lives in memory, and the library saves
  nothing. The same calls always give the same answers, so a caller can log its calls, make them
  again, and then report a jam of the whole line. Starting the same list afresh would mail its
  letters again.
- **What does a sheet's code hold?** We assume the job, the letter, the printing, and "page 2 of 5".
  The C program decodes the mark, and reports one that fails its checksum as unreadable. Two copies
  of a page that bear the same code can't be told apart, and count as one printing.
- **What does the machine look like?** We assume a reader that can hold or divert a sheet, a
  gatherer, and a track whose pockets all move together, past one leaflet feeder, a thickness gauge,
  a sealer and a gate. Envelopes have windows, so there's no printed address to match.
- **When is a letter mailed?** When the caller confirms that its envelope is in the mail tray. That's
  final, so a letter that's damaged later needs a new job.
- **How often may a letter be reprinted?** Without limit. Someone has to withdraw one that always fails.

## Rules that must always hold
1. An envelope is sealed only with all of one letter's pages, from one printing, and nobody else's.
2. Once a reprint is ordered, the earlier printing is diverted wherever it appears.
3. A job closes only when every letter is mailed or withdrawn.
4. Nobody is sent the same letter twice, or a letter that was withdrawn.
5. An envelope that a jam may have disturbed is never sent on to the mail.
6. No letter is forgotten: one that's spoiled is reprinted, and one that's sound goes out.
