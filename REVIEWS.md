# Reviews

## 2027-01-09, of 3149e87
I read the library, its claims and the C, and called the released library from C. I tried an empty
list, a letter of 65,535 pages, a track of 65,535 stations, 2,000,000 letters with ids that differ
only in their high bits, and 50,000 runs of random calls, each made twice to compare the answers. I
ran the C tests under the address and undefined-behavior sanitizers. I also put scripted hardware
behind machine.h, with the sample layout and ten letters of two pages, and tried each named gap on it.

### Bugs
I found none in the library itself, and one in the controller that README.md says to start from.
It has since been fixed.

**1. The controller seals and mails someone else's page after a jam that the machine reports.** In
each case the jam trades a sheet between two neighboring pockets, and `machine_is_jammed` gives its
station as soon as it's asked. Those envelopes should be diverted and reprinted, by SPEC.md's first
rule and NOTES.md's fifth. Each job closed with all ten letters counted as mailed.

| The jam | What happened |
|-|-|
| At the gatherer, as the 4th sheet goes in | Letter 1 was sealed and mailed with a page of letter 2 |
| At station 6, during the 7th move | Letter 1 was mailed with a page of letter 2 |
| At stations 2 and 6 at once, given one at each call | Letter 2 was mailed with a page of letter 3 |
| At the sealer, during the 6th move | Letter 2 was sealed with a page of letter 3, and then diverted |

### For the owner to decide
The first three also mail someone else's page, with no jam to warn of it.
1. **Should a short envelope stop the line?** I had the gatherer keep back its last sheet five times
   running. The gauge failed letter 1 as short, and the line carried on. The next four envelopes were
   the right thickness, and each was mailed with a page of the letter before. Stopping would have
   caught them, at the cost of reprinting the whole line for each short reading. I'd stop.
2. **Should a leaflet as thick as a whole number of sheets be refused?** With a leaflet as thick as
   one sheet, a missed leaflet and a stray sheet passed the gauge. So did two leaflets and a lost
   page, which NOTES.md doesn't mention, and that letter went out a page short.
3. **Does the machine need more sensors?** Two pockets that traded a sheet without a jam were both
   mailed. So was an envelope that gained a sheet after the gauge. No library could tell.
4. **May the controller withdraw letters by itself?** It does after eight printings. With an empty
   leaflet feeder, it printed each letter eight times, withdrew all ten, and closed the job without
   once stopping for the operator. Only its log, if it has one, says which to mail by hand.
5. **Should an envelope that turns up in the tray late count as mailed?** After `report_not_mailed`,
   `confirm_mailed` refuses it. The letter goes out twice, or is withdrawn and counted as that.
6. **Should `doubtful` keep an envelope that may be in the tray?** I jammed the gate and moved the
   track once, and it left the list unsettled. `reconcile` still names it, and the job stays open.
7. **Must a job survive a restart?** Making the same calls again gave the same answers, as NOTES.md
   says. But the controller logs no calls, so starting it again mails the whole list again.
