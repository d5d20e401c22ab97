# Reviews

## 2027-01-09, of 3149e87
I read the library, its claims and the C, and called the released library from C. I tried an empty
list, a letter of 65,535 pages, a track of 65,535 stations, 2,000,000 letters with ids that differ
only in their high bits, and 50,000 runs of random calls, each made twice to compare the answers. I
ran the C tests under the address and undefined-behavior sanitizers. I also put scripted hardware
behind machine.h, with the sample layout and ten letters of two pages, and tried each named gap on it.

### Bugs
I found none in the library itself, and one in the controller that README.md says to start from.
It has since been fixed.

**1. The controller seals and mails someone else's page after a jam that the machine reports.** In
each case the jam trades a sheet between two neighboring pockets, and `machine_is_jammed` gives its
station as soon as it's asked. Those envelopes should be diverted and reprinted, by SPEC.md's first
rule and NOTES.md's fifth. Each job closed with all ten letters counted as mailed.

| The jam | What happened |
|-|-|
| At the gatherer, as the 4th sheet goes in | Letter 1 was sealed and mailed with a page of letter 2 |
| At station 6, during the 7th move | Letter 1 was mailed with a page of letter 2 |
| At stations 2 and 6 at once, given one at each call | Letter 2 was mailed with a page of letter 3 |
| At the sealer, during the 6th move | Letter 2 was sealed with a page of letter 3, and then diverted |

### For the owner to decide
The first three also mail someone else's page, with no jam to warn of it.
1. **Should a short envelope stop the line?** I had the gatherer keep back its last sheet five times
   running. The gauge failed letter 1 as short, and the line carried on. The next four envelopes were
   the right thickness, and each was mailed with a page of the letter before. Stopping would have
   caught them, at the cost of reprinting the whole line for each short reading. I'd stop.
2. **Should a leaflet as thick as a whole number of sheets be refused?** With a leaflet as thick as
   one sheet, a missed leaflet and a stray sheet passed the gauge. So did two leaflets and a lost
   page, which NOTES.md doesn't mention, and that letter went out a page short.
3. **Does the machine need more sensors?** Two pockets that traded a sheet without a jam were both
   mailed. So was an envelope that gained a sheet after the gauge. No library could tell.
4. **May the controller withdraw letters by itself?** It does after eight printings. With an empty
   leaflet feeder, it printed each letter eight times, withdrew all ten, and closed the job without
   once stopping for the operator. Only its log, if it has one, says which to mail by hand.
5. **Should an envelope that turns up in the tray late count as mailed?** After `report_not_mailed`,
   `confirm_mailed` refuses it. The letter goes out twice, or is withdrawn and counted as that.
6. **Should `doubtful` keep an envelope that may be in the tray?** I jammed the gate and moved the
   track once, and it left the list unsettled. `reconcile` still names it, and the job stays open.
7. **Must a job survive a restart?** Making the same calls again gave the same answers, as NOTES.md
   says. But the controller logs no calls, so starting it again mails the whole list again.

## 2027-01-09, of 53a1807
I read the library, its claims and the C, and called the released library from C. I tried each reading
within 480 of the right one, for letters of 1 to 32 pages and allowances of 0 to 12. With an allowance
of 0, 200,000 runs of random calls, restarts and cut records gave the same answers as the build from
before the allowance. That build's record of 3,000,000 letters restored, twice over, and so did a new
one of 20,000,000 (1.85 GB, in 10 s). I then ran the controller as a real process, under the address
and undefined-behavior sanitizers, with scripted hardware and a real `fsync`. I killed it, ran two at
once, and deleted, replaced and linked its record. The cases below use the sample machine and an
allowance of 6, with ten letters of one page unless they say otherwise.

### Bugs
I found none in the library itself, and two small ones in what the controller tells the operator.
Both have since been fixed.

**1. If the log is a file, the request to look for a letter isn't in it while the controller waits.**
- Input: give `run_job` stdout as its log, as the demo does, and redirect that to a file. Kill the
  controller just after the gate has mailed letter 1. Start it again, and read the file while
  `operator_finds_in_tray` is waiting.
- Right: it names letter 1, the tray, and the envelopes that were taken from the tray. README.md says
  that the log "says so when it asks", as does the ticket's case 8. An operator who looks only in the
  tray has the letter mailed twice.
- What happened: the file was empty. The request appeared only after the operator had answered.

**2. A restart after the close doesn't name the withdrawn letters.**
- Input: make letter 4 unreadable, and have the operator withdraw it after eight printings. With the
  same log, kill the controller just after the close is stored, and start it again.
- Right: the log names letter 4, which has to be mailed by hand. NOTES.md says, "After a restart, the
  controller's log names each withdrawn letter again, in case word of it was lost."
- What happened: it gave nine mailed and one withdrawn, and the log of both runs was empty, so nothing
  said which letter. Killed one part earlier, it says "letter 4 stays withdrawn".

### For the owner to decide
1. **Should a job be refused if its allowance lets sheets pass for a leaflet?** NOTES.md asks this too.
   On sheets of 306, a seven-page letter that missed its leaflet and gained a stranger's page was
   mailed, with an exact gauge. So was one of two pages, with the gauge 60 high. It also works the
   other way, which NOTES.md doesn't mention: on sheets of 294 with the gauge 60 low, a three-page letter
   that lost a page and gained a leaflet was mailed. None of these passes with an allowance of 0.
   I'd refuse such a job, since it breaks SPEC.md's first rule on figures that used to keep it.
2. **Is it right to refuse a whole job for one long letter?** This is NOTES.md's other question. The
   limit is where README.md says, and a letter of 15 pages was refused before anything was printed.
   With a leaflet of 200 it comes at 7 pages. I'd keep it.
3. **Should a second controller be locked out?** README.md says to run only one, and nothing checks.
   Two that started together, each with its own machine, mailed all ten letters twice. Each reported
   ten mailed, and the record that they left was damaged.
4. **Should beginning a job be a separate request from carrying one on?** After five letters I left
   the record's folder in place but empty, as a disk that isn't mounted there would. The controller
   mailed those five again without a warning. It did the same once the record had been deleted.
5. **Should the operator check the tray after a jam at the open gate?** I had one push the next sealed
   envelope into the tray too. It was listed as doubtful and reprinted, the log said that it was
   diverted, and that letter went out twice.
6. **Should there be a way on from a record that ends in zeros?** Some disks leave that after a power
   cut. It's refused as damaged, as README.md says, and nothing then tells which letters went out.

The gaps that were accepted earlier are still there. With letter 1 in doubt from a jam, a gatherer
that kept back four sheets in a row mailed three letters with someone else's page. A letter that lost
a page after the gauge was mailed without it.

## 2027-01-09, of 1502744
The code is as it was at the last review, so I looked where that one didn't. I ran the controller on
28 other machines (gates at 4 to 30, jam reaches of 1 to 65,535), for 7,000 jobs, most of them with
faults or power cuts. I called the released library from eight threads at once, from a new thread at
each move, and with junk in its structs' padding, under Valgrind and Helgrind too. I ran it out of
memory inside `envelopes_TRY`, and took bytes out of the middle of records. I then scripted faults
that the simulator lacks. The cases below use the sample machine, an allowance of 6, an exact gauge
and letters of two pages, unless they say otherwise.

### Bugs
I found none in the library itself, and one in the controller. It has since been fixed.

**1. A jam that comes while the controller waits for the disk doesn't keep the gate shut.**
- Input: ten letters. During the `fsync` just before letter 1 is mailed, trip the sensor at station 7,
  and trade a sheet between stations 6 and 7, as the simulator's jams do. From then on,
  `machine_is_jammed` gives station 7 as soon as it's asked.
- Right: letters 1 and 2 are diverted and reprinted, as they are if the same jam comes just before,
  during `machine_seal`. That's NOTES.md's fifth rule, and README.md says that the caller mustn't mail
  such an envelope if a jam comes before the order is carried out.
- What happened: the gate opened with the sensor tripped, and letter 1 was mailed with a page of
  letter 2. The log then named only letter 2 as doubtful, and the job closed with ten mailed.

### For the owner to decide
1. **Should an envelope that reads a sheet too thick stop the line, as a short one does?** I had the
   gatherer close late, so that each letter's first sheet ran on into the pocket that had just been
   released. Letter 1 read 300 over and was reprinted, and the line carried on. Each envelope after it
   was the right thickness, with the next letter's first page. **Of 1,000 letters, 996 were mailed with
   someone else's page,** and the job closed with all counted as mailed. It's the same with an
   allowance of 0, and four late closings in a row are enough to mail one. README.md's "loses one sheet
   and gains another" covers it, but here one fault does it, and the gauge saw it begin. I'd stop.
2. **Should an envelope that the gate jams on be listed as doubtful, even if it reaches the tray?** I
   had bug 1's jam come as the gate was mailing letter 1. It was confirmed with a page of letter 2,
   and only letter 2 was listed. It was still in the tray, where an operator could have checked it.
3. **Should a record with a hole in it count as never begun?** With ten of 1,000 letters mailed, I took
   4,096 bytes out of the middle of its first part, as a copy that skips a bad block would. The later
   parts were whole. The controller wrote over the record, and mailed those ten again with no warning.
4. **Should the controller say that a job was already closed?** Given a closed job's id and list again,
   as a monthly mailing might by mistake, it printed and logged nothing, and reported ten mailed.
5. **Should a long run of failures stop the line?** With a reader that could read no mark, a list of
   20,000 was printed eight times over before the first question to the operator, who was then asked
   about each letter. Sheets of 350 did the same.
6. **Should the operator be asked before the rest of the list is reprinted?** I had `machine_scan` find
   no sheet just once, five letters into 20,000, as a misfeed or an empty hopper would. The other
   19,995 were printed again, and their first printing was diverted. A tripped jam sensor didn't prevent it.
7. **Should the controller say why it refuses a list?** For a repeated id, or a letter of no pages,
   `run_job` returned false and wrote nothing to its log or stderr. The library does give it the id.
