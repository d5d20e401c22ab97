# Envelope Line Tracker

This is a library for the C program that runs a folding and stuffing machine. Its purpose is that
each letter on a mailing list goes out once, whole, and with nobody else's page. The program reports
what the machine's sensors see. The library says when to gather, add a leaflet, seal or divert, orders
reprints, and accounts for every letter.

    reader -> gatherer -> leaflet feeder -> gauge -> sealer -> gate -> mail tray
      |       station 0                                         |
      +-> reject bin                                            +-> reject bin

- A *job* is one run of a mailing list. Each page is one sheet, and envelopes have windows.
- A *printing* is one numbered copy of a letter. A reprint is the next printing, and replaces the last.
- The *reader* scans each sheet's mark, a code which gives its job, letter, printing and "page 2 of 5".
- The *gatherer* collects a letter's sheets, and releases them into a *pocket* of the track. Each *move*
  takes all the pockets on by one *station*. The gatherer and the track together are the *line*.
- The *gauge* measures an envelope's thickness, which is the only check on what it holds.
- To *divert* paper is to send it to the reject bin.
- Paper is *doubtful*, or in doubt, if a jam or a stop may have disturbed it.
- To *withdraw* a letter is to take it out of the job for good, so that it can be mailed by hand.
- A job's *record* is the bytes that let it carry on after a restart. It grows by one *part* at a time.
- The *controller* is the C program that comes with the library, and the *operator* tends the machine.

## Try it
Run this in the project's folder. It proves, tests and builds the library, which takes a minute or two
the first time. It then mails a dozen letters on a simulated machine that often goes wrong.

```sh
stet release --lib c envelopes.stet -o dist/c
cc -O2 -iquote dist/c hosts/c/demo.c hosts/c/controller.c hosts/c/disk.c \
  hosts/c/simulator.c hosts/c/simulated_disk.c dist/c/libenvelopes.a -pthread -o dist/demo
dist/demo
```

This is part of what it prints:

    jam at station 2
      letter 4 at station 1 is doubtful
      letter 3 at station 2 is doubtful
      letter 2 at station 3 is doubtful
    ...
    mail letter 6, printing 1
    the power fails
    restart: clear the line, and empty the gatherer
    ...
    closed: 12 mailed, 0 withdrawn, 12 reprints since the restart

## Run a job on your machine
Copy controller.c, disk.c and their headers from hosts/c/, and write the functions that
[machine.h](hosts/c/machine.h) declares for your hardware. Leave out the two simulated files, since one
replaces `fsync`. Then call `run_job` with an id, the mailing list and a log, as demo.c does.

- Give each job an id that no earlier job had, since copies with the same code count as one printing.
- Decode each sheet's code yourself, and report one that fails its checksum as unreadable.
- Set `jam_reach` to the furthest that a jam can push paper, and choose the allowance as shown below.
- Run only one controller at a time, and never delete a record or put back an old copy.

The controller keeps the record as ID.record in `machine_record_folder`, and carries on from it if it's
there. If it's damaged, can't be read or belongs to another job, the controller says which, runs nothing
and leaves it alone. Don't start that list afresh, since letters may have gone out. The controller also
stops, and says why, if it can't store a part.

### What the operator has to do
- After a jam, clear the line. Doubtful envelopes may be taken out, or left for the gate to divert.
  Leave any other unwanted letter for the gate, since its pocket would read short at the gauge.
- After a stop at the gauge, look for a loose sheet, empty the gatherer and clear the line.
- After a jam at the open gate, take each letter that the controller names out of the tray. If the power
  fails first, do that before the restart. The log has their names, unless it was cut off too.
- After a restart, clear the line and empty the gatherer.
- When asked for a letter, look in the tray. After a restart, also look among the envelopes that were
  taken from it, however long ago.
- If an envelope turns up in the tray after it was reported missing, take it out.
- After each eight printings of a letter, choose whether to withdraw it or try again. Printings that were
  lost to a jam, a stop or a restart count too.
- Mail the withdrawn letters by hand. The log names them again after any restart, even of a closed job.

## Call the library yourself
A program of your own has the duties above, and these, which the controller already carries out. The
generated dist/c/envelopes.h documents each call, and their names begin with `envelopes_Job_`.

| When | Call | What it gives |
|-|-|-|
| A job begins | `new` | A job, from the list, the stations and the paper's thicknesses |
| A sheet is at the reader | `read_sheet` | Whether to gather, divert or hold it |
| The track has moved | `advance` | Whether to release, add a leaflet, seal, mail, divert or stop |
| The gauge has a reading | `measure` | Whether to carry on or stop |
| An envelope was sent to the tray | `confirm_mailed`, `report_not_mailed` | |
| The machine jams or stops | `jam`, `doubtful`, and then `resume` | The doubtful envelopes |
| The printer can take work | `take_reprints` | The printings to make |
| An operator steps in | `reprint`, `withdraw`, `look_up` | |
| Nothing more is coming from the printer | `end_of_feed` | Reprint orders for what never arrived |
| The job may be over | `is_line_clear`, `reconcile`, `close`, `is_closed` | The counts, and the outstanding letters |
| Something has to outlast a power cut | `next_part` | Bytes to add to the record's end |
| The program starts again | `restore`, `mismatch` | The job, and whether it's the one that you meant |

**Jams.** Look for a jam after each step of the machine, and after each wait for the disk or the
operator. Report every tripped sensor before the next step.
- If the track jammed while it moved, call `jam` and then `advance`.
- An order isn't called back, so don't seal or mail an envelope that `doubtful` has since listed. Settle
  one that was to be mailed by `report_not_mailed`.
- Report every jam before `confirm_mailed`, which believes whatever it's told. If `doubtful` then lists
  the envelope, ignore the tray's sensor, and wait until the operator has taken every listed letter out
  of the tray. Only then call `report_not_mailed`, and print the reprints.
- When an answer says stop, go on as after a jam of the whole line.

**The record.** Store `next_part`, and wait until it's safe, before you print anything, open the gate to
the tray, or tell an operator that a withdrawal, a reprint or the close is done. Each part is given only
once, so stop if you can't store it. After a restart, do this:
1. Call `restore`, which gives the job as it was at the last whole part. A record that's empty or stops
   within its first part is refused as `never_begun`, and its job can begin afresh. Any other fault is
   `damaged`.
2. Check the job with `mismatch`, and cut the record to `size_to_keep` before you add to it. A closed job
   comes back closed, with a clear line.
3. Have the operator clear the line and empty the gatherer, though `doubtful` lists nothing, and then
   call `resume`. The count of moves may start anywhere.
4. Have the operator look for each letter that `reconcile` gives as `sent`, and settle it by
   `confirm_mailed` or `report_not_mailed`.

The library puts no limit on reprints, and only a person should withdraw a letter. Use a job from one
thread at a time. Free it, and each list, part or reconciliation, with its `envelopes_drop_` function.
Don't call `end_of_feed`, `reconcile`, `close` or `mismatch` at every move of a large job, since they read
the whole list. Ship what `stet release` makes, since `stet build` skips the proofs.

[NOTES.md](NOTES.md) has the rest of the rules.

## Choose the allowance
No two lots of paper are quite alike. The paper's `allowance` is how much thicker or thinner than
`folded_sheet` each sheet may be, and its `tolerance` covers all other error. An envelope passes the gauge
if it's out by no more than its *margin*, which is the tolerance plus one allowance for each page.

1. Keep the tolerance for what doesn't grow with the letter: the gauge, the envelope and the leaflet.
2. Measure a stack of folded sheets from each lot, and divide by their number. Set `folded_sheet`
   midway between the thickest lot and the thinnest, and the allowance to half their difference,
   rounded up. Sheets of 294 to 306 give 300 and 6.
3. Check it against the job's longest letter. Twice its margin, plus one more allowance, has to be under
   a folded sheet. If the job has any leaflets, twice that margin has to be under a leaflet too.
   Otherwise `new` refuses the job as `allowance_too_wide`.
4. If the job has leaflets, check that sheets can't stand in for one. Take the two whole numbers of sheets
   that are nearest to a leaflet's thickness, one on each side. For each such number `n`, with `pages`
   from the longest letter, this has to hold. If it fails even at 0, use a leaflet of another thickness.

       2 × tolerance + (2 × pages + n) × allowance  <  |n × folded_sheet − leaflet|

The simulated machine has sheets of 300, a leaflet of 450 and a tolerance of 60, which give these lengths:

| Allowance | 0 | 1 | 2 | 3 | 4 | 6 | 7 | 10 |
|-|-|-|-|-|-|-|-|-|
| Most pages that meet step 3 | Any | 89 | 44 | 29 | 21 | 14 | 12 | 8 |
| Most pages that meet step 4 | Any | 13 | 6 | 3 | 2 | 1 | 1 | None |

Run longer letters as a job of their own, on one lot that you've measured, so that they need less
allowance. Don't just declare less than the paper needs. The allowance can't change once a job has begun.

## Limits
### Someone else's page can be mailed
The gauge only sees a total, and no other sensor would notice these:
- The gatherer may keep passing each letter's last sheet on to the next letter, or keep closing late, so
  that each first sheet runs on into the letter ahead. Only the first envelope then reads wrong, and
  **the rest go out with each other's pages** unless it stops the line. It won't if a jam puts it in doubt,
  if the gauge gives no reading of it, or if another fault makes up its thickness, such as a stray sheet,
  a lost sheet or a missed leaflet. The same can follow if a sheet is left in the gatherer after a stop.
- An envelope may lose one sheet and gain another without a jam, as when two pockets trade a sheet.
- Paper may slip in after the gauge.
- Stray sheets may hide a missed leaflet, unless the allowance meets step 4 above. No job is refused
  for failing that step, even if its leaflet is exactly as thick as some sheets. With the figures above and
  an allowance of 6, it can happen from two pages up.
- If the paper is outside its allowance, a long letter with a stray sheet may pass. Sound letters are
  also reprinted.

The record doesn't tell of a jam at the open gate. If the power fails before those envelopes are out of
the tray, a restart only asks for the letter that was being mailed. If that's found, it counts as mailed,
though it may have someone else's page. One that was pushed in after it goes out twice.

### A letter can go out short, or twice
- A page may fall out after the gauge. A second leaflet may also hide a lost page, unless the allowance
  meets step 4. With the figures above and an allowance of 6, it can from three pages up.
- A record that has lost stored parts from its end looks like an earlier one, so the letters that went
  out since are mailed again.
- A record that has been deleted or cut within its first part counts as never begun, so all its letters
  are mailed again. So does one that has lost so much from within its first part that it's shorter than
  that part.
- The last confirmation before a restart may not have been stored, so that letter goes out twice if the
  operator doesn't find it.
- Nothing locks out a second controller, which would mail the same letters.
- An envelope that was reported missing can't be confirmed later, so its letter goes out twice unless the
  operator takes it out.

### Other limits
- If the reader finds no sheet just once, the controller reprints the rest of the list.
- If no mark can be read, the whole list is printed eight times before the operator is asked.
- The controller doesn't say that a job was already closed, or why it refuses a repeated id or a letter
  of no pages.
- A confirmation is final, so a letter that's damaged later needs a new job.
- Once the count of moves has gone wrong, the stations that `doubtful` gives may be wrong too. An envelope
  that was sent to the tray leaves that list at the next move, though `reconcile` still names it.
- A part that was cut short has no checksum, so it's dropped whether or not a byte of it changed. A disk
  that leaves other bytes in place of a part, such as zeros, gives a damaged record.
- The checksums catch accidents, but not someone who rewrites a record on purpose.
- A record from before there was an allowance has to be finished with an allowance of 0. A build from
  before then refuses this one's records as `damaged`.
- A call aborts the process, unless it's inside `envelopes_TRY`, if memory runs out or one of three
  assumptions that are checked at run time fails. They are that no letter is printed 2^63 times, that an
  empty pocket isn't diverted, and that only listed letters are gathered. Nothing else can make one panic.

## What's proved
Stet proves *claims*, which are rules about the library's source that never run. They hold within one job,
for any calls, readings, stations and paper. They're about the orders that the library gives, from what
it has been told. So they rely on the duties above, on the caller doing as it's ordered, and on codes
being read correctly or not at all. They don't cover the compiled library or any C.

**Nothing wrong goes out.**
- An envelope is sealed only if the sheets gathered for it were all of one letter's pages, from one
  printing, and no others, and the gauge has passed it. Only a sealed envelope is sent to the tray.
- Once a reprint is ordered or a letter is withdrawn, the earlier paper is never gathered, sealed or
  sent to the tray. Any of it that reaches the gate is diverted.
- A letter is sent to the tray again only after the caller has reported that the first envelope isn't
  there. One that's mailed or withdrawn stays so, and only `withdraw` withdraws one.
- A sheet is gathered only if it measures nearer to one sheet than to none or to two.

**The gauge counts sheets,** so long as the paper is within its allowance and tolerance.
- A reading passes just when it's within its letter's margin. So an envelope fails if it has the wrong
  number of sheets or, in a job with leaflets, of leaflets. If both are wrong it may pass, but if step 4
  is met, one leaflet too many or too few fails with any number of sheets.
- Unless it's already in doubt, a pocket that's measured stops the line if it has lost a sheet and gained
  nothing, or if it has its letter's sheets, any leaflet that was ordered, and more sheets besides.
- The gauge stops the line in just the cases that NOTES.md gives, and never for a pocket that holds just
  what was ordered into it.

**Jams are contained.**
- A jam puts whatever is within its reach in doubt, and letters beyond it carry on. The whole line is put
  in doubt if the track moves during a jam, the count of moves skips or repeats, or the gauge says stop.
- No new order is given to seal or mail an envelope that's in doubt.
- Every sheet waits until `resume` ends a jam, and also while the pocket at station 1 is in doubt.
- `doubtful` lists each envelope in doubt that's on the line and isn't confirmed as mailed, once, with its
  station, printing and condition.

**Nothing is lost.**
- A job is accepted just when it meets the rule in NOTES.md.
- Unless sheets have to wait, the one that the gatherer needs next is gathered, and a whole letter is
  released. It's given a leaflet just if the list says so. If the gauge passes it, it's sealed and sent to
  the tray, unless a jam, a wrong reading or an operator stops it.
- A letter whose paper is put in doubt, or diverted at the gate, is reprinted, unless it was withdrawn
  or already sent to the tray. `end_of_feed` reprints just the letters that are still short of sheets.
- `take_reprints` gives each order that's still wanted, once, and no others.
- `reconcile` counts the letters that are mailed and withdrawn, and names the rest in the list's order. A
  job closes just when every letter is mailed or withdrawn, and the line is empty.

**The record leaves out no change.**
- Its first part has the job's id, list, stations and paper, each letter's progress, the waiting reprint
  orders and whether it's closed. Each later part has all that has changed since. Asking for a part
  changes no letter, no order and nothing on the line.
- `restore` keeps each letter as it read it, except that it orders a reprint of those that were on the
  line. Unless the job was closed, it's stopped with every pocket in doubt. The rules above then hold of it.
- A good record is refused as damaged if any one byte of its whole parts is changed, and cutting it short
  never makes a checksum fail. No bytes make `restore` panic.

The header lists the claims. It wrongly heads those that begin with `every method` or `every pub method`
as "not proved". A release fails unless they're proved, as `stet prove --list-claims` shows.

## What's only tested
- **A restart gives back the job that was stored.** No proof says that the parts join up into a record that
  `restore` accepts and reads in order, or that no letter is mailed twice or forgotten across restarts.
- A part that's repeated, missing or another job's is refused, and a record from before there was an
  allowance restores. Later parts stay small, and keeping a record changes no answer.
- A whole job gets done, with no stop, reprint or extra move if nothing goes wrong.
- A double feed or a gap in the pages costs a reprint at once, and a duplicate sheet costs nothing.
- The reasons for diverting or refusing, the order of reprints and the answers of `look_up` are right, and
  `is_closed` is true after a close.
- All of the C code is only tested, including how it handles jams, the operator and the record.

`stet prove --thorough` runs the proofs, and `stet test --thorough --scripts` runs the tests.
tests/paper.tests runs whole jobs on a model with many faults, and opens each envelope. It leaves out the
faults that the gauge would miss. The C tests jam the simulated machine at each step, cut its power and
fill its disk. Their `fsync` is simulated, so none shows how a real disk behaves or how long it takes, and
the controller waits for it once for each letter. A million letters take about three seconds and 260 MB
there, and leave a record of 123 MB, which restores in half a second.

## Files
| File | What it has |
|-|-|
| envelopes.stet | The job, and every call that C can make |
| ledger.stet | The mailing list, and how far each letter has got |
| machine.stet, pocket.stet, reasons.stet | How thickness is judged, what a station holds, and why paper is diverted |
| record.stet, snapshot.stet, frames.stet | What a record's parts hold, and the checksums around them |
| saved/ | The record's types, so that old records keep opening |
| rules.stet | The terms that the claims are stated in |
| tests/ | The tests of whole jobs, in Stet |
| hosts/c/ | The controller and its disk, the simulated machine and the demo |
| hosts/c/tests/ | The C tests, which test/hosts.sh builds and runs |
