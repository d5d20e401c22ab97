# Envelope Line Tracker

A library for the C program that runs a folding and stuffing machine. The program reports sheet
codes, thickness readings, moves of the track and jams. The library says when to gather, add a
leaflet, seal or divert, orders reprints, and reconciles the job against its mailing list.

    reader -> gatherer -> leaflet feeder -> gauge -> sealer -> gate -> mail tray
      |       station 0                                         |
      +-> reject bin                                            +-> reject bin

The reader can hold or divert a sheet, and the track's pockets all move together. There's one leaflet
feeder, and the gauge is the only check on what an envelope holds. Envelopes have windows, so there's
no printed address to match.

A sheet's code holds the job, the letter, the printing, and "page 2 of 5". The C program decodes it,
and reports one that fails its checksum as unreadable. Two copies of a page that bear the same code
count as one printing, so each job needs an id that no earlier job had.

## Try it
This proves, tests and builds the library, which takes about a minute the first time. It then mails
a dozen letters on a simulated machine that often goes wrong, and loses power partway through.

```sh
stet release --lib c envelopes.stet -o dist/c
cc -O2 -iquote dist/c hosts/c/demo.c hosts/c/controller.c hosts/c/disk.c \
  hosts/c/simulator.c hosts/c/simulated_disk.c dist/c/libenvelopes.a -pthread -o dist/demo
dist/demo
```

Part of what it prints:

    jam at station 2
      letter 4 at station 1 is doubtful
      letter 3 at station 2 is doubtful
      letter 2 at station 3 is doubtful
    ...
    divert letter 4: was in a jam
    mail letter 5, printing 1
    mail letter 6, printing 1
    the power fails
    restart: clear the line, and empty the gatherer
    look in the tray for letter 6, and among the envelopes that were taken from the tray

## Call it from C
Start from [hosts/c/controller.c](hosts/c/controller.c), and put your hardware behind
[machine.h](hosts/c/machine.h). Link it with disk.c, and leave out the two simulated files, since one
of them replaces `fsync`. The generated dist/c/envelopes.h documents each call. Their names begin
with `envelopes_Job_`.

| When | Call | What it gives |
|-|-|-|
| A job begins | `new` | A job, from the mailing list, the stations and the paper's thicknesses |
| A sheet is at the reader | `read_sheet` | Gather it, divert it, or hold it until the next move |
| The track has moved | `advance` | Whether to release the gatherer, add a leaflet, seal, mail, divert or stop |
| The gauge has a reading | `measure` | Whether to carry on or stop |
| An envelope was sent to the tray | `confirm_mailed` or `report_not_mailed` | |
| The machine jams | `jam`, `doubtful`, and then `resume` | The doubtful envelopes, with their stations |
| The printer can take work | `take_reprints` | The letters to print again, with their new printing numbers |
| An operator steps in | `reprint`, `withdraw`, `look_up` | |
| Nothing more is coming from the printer | `end_of_feed` | Reprint orders for the letters that never arrived |
| The job may be over | `is_line_clear`, `reconcile`, `close`, `is_closed` | The counts, and each letter that's outstanding |
| Something has to outlast a power cut | `next_part` | Bytes to add to the end of the job's record |
| The program starts again | `restore`, `mismatch` | The job, from its record, and whether it's the one that you meant |

Look for a jam after each step that the machine takes, and after each wait for the disk or the
operator. Report every tripped sensor before the next step. Otherwise an envelope can go out with
someone else's page.
- If the track jammed while it moved, call `jam` and then `advance`. The whole line is then in doubt.
- If a jam comes while a move's orders are being carried out, don't seal or mail an envelope that
  `doubtful` lists. Settle one that was to be mailed by `report_not_mailed`.
- **If a jam that reaches the gate comes as it's mailing, the tray's sensor settles nothing.** So
  report every jam before you call `confirm_mailed`. If `doubtful` then lists the envelope, name it
  and each other one on that list to the operator, and wait until they're out of the tray. Any of
  them may have been pushed in, or have another's page. Only then call `report_not_mailed`, and print
  the reprints. The library can't see the tray, and doesn't refuse a confirmation.

When `measure` says stop, a pocket has lost paper, or has some that it shouldn't. Have the operator
**look for a loose sheet and empty the gatherer**, and then go on as after a jam of the whole line.
Sheets then wait for two moves, so that a gatherer which closes late will stop the line again.
Leave a withdrawn or superseded letter for the gate to divert, unless `doubtful` lists it. If it's
taken out before the gauge, its pocket reads short.

A letter is mailed only once it's confirmed. That's final, so one that's damaged later needs a new
job. An envelope that turns up in the tray after `report_not_mailed` is an earlier printing, and
can't be confirmed. The operator has to take it out, or the letter goes out twice.

The library puts no limit on reprints, and only a person should withdraw a letter. Before a letter's
ninth printing, and after each further eight, the controller waits for the operator to choose:
withdraw it, or try again. Printings that were lost to a jam, a stop or a restart count too.

Use a job from one thread at a time. Free it, and each list, part or reconciliation that you're given,
with the matching `envelopes_drop_` function. `end_of_feed`, `reconcile`, `close` and `mismatch` read
the whole mailing list, so don't call them at every move of a large job.

The header also lists the library's *claims*, which are rules that Stet proves of its source. They
never run. You may see some of them headed "not proved":
- `stet build`, in place of `stet release`, is quicker because it skips the proofs. Its header says
  that of every claim, so ship the release.
- A release's header still says it of the claims on `envelopes_Job` that begin with `every method` or
  `every pub method`. That label is wrong. They're proved for each call, and if one can't be, the
  release fails. `stet prove --list-claims` shows them among those that are proved.

[NOTES.md](NOTES.md) has the rest of the rules.

## Choose the allowance
No two lots of paper are quite alike. The paper's `allowance` is how much thicker or thinner than
`folded_sheet` each sheet may be. An envelope passes the gauge if it's out by no more than its
*margin*, which is the tolerance plus one allowance for each page.

1. Keep the tolerance for what doesn't grow with the letter: the gauge, the envelope and the leaflet.
2. Measure a stack of folded sheets from each lot, and divide by their number. Set `folded_sheet`
   midway between the thickest lot and the thinnest, and the allowance to half their difference,
   rounded up. Sheets of 294 to 306 give 300 and 6.
3. Check it against the job's longest letter. **Twice its margin, plus one more allowance, has to be
   under a folded sheet.** If the job has any leaflets, twice that margin has to be under a leaflet too.
4. If the job has leaflets, check that sheets can't stand in for one, since no job is refused for that.
   **A stray sheet can hide a missed leaflet, so that someone else's page is mailed. A second leaflet
   can hide a lost page, so that a letter goes out short.** To rule out both, take the two whole numbers
   of sheets that are nearest to a leaflet's thickness, one on each side. For each such number `n`, with
   `pages` from the longest letter, this has to hold:

       2 × tolerance + (2 × pages + n) × allowance  <  |n × folded_sheet − leaflet|

   A leaflet of 450 is 150 from one sheet of 300, and from two. With a tolerance of 60, that needs
   (2 × pages + 2) × allowance to be under 30, so letters of two pages can have an allowance of 4. If
   even 0 is too much, use a leaflet of another thickness.

Past the limit in step 3, a sheet or a leaflet too many could read the same as a good envelope, so
`new` refuses the job as `allowance_too_wide`. With sheets of 300 and a tolerance of 60:

| Allowance | 0 | 1 | 2 | 3 | 4 | 6 | 7 | 10 |
|-|-|-|-|-|-|-|-|-|
| Most pages | Any | 89 | 44 | 29 | 21 | 14 | 12 | 8 |
| Most that meet step 4, with a leaflet of 450 | Any | 13 | 6 | 3 | 2 | 1 | 1 | None |

Run longer letters as a job of their own, on one lot that you've measured, so that they need less
allowance. Don't just declare less than the paper needs. Sound letters are then reprinted, and a long
one with a stray sheet may pass. The allowance can't change once a job has begun.

## Carry on after a restart
A job's record is bytes that you keep, since the library touches no disk. Store `next_part` at its
end, and **wait until it's safe, before you print anything, open the gate to the tray, or tell an
operator that a withdrawal, a reprint or the close is done.** The first part has the list, and each
later one has only what has changed. A part is given once. If you can't store it, stop.

`restore` gives the job as it was at the last whole part, and how many bytes to keep. Cut the record
to that size before you add to it.
- The letters that were on the line are reprinted, in the list's order, after any orders that were
  waiting. A reprint that was handed over is still expected, until `end_of_feed` orders another.
- A letter that the gate was told to mail stays at the stage `sent`, and `reconcile` names it. Have
  the operator look for it, and call `confirm_mailed` or `report_not_mailed`.
- The job is stopped as after a jam of the whole line, though `doubtful` lists nothing. Have the
  operator clear the line and empty the gatherer, and then `resume`. The gatherer and every pocket are
  emptied at the gate, and the count of moves may start anywhere.
- A closed job comes back closed, with a clear line.
- A record from before there was an allowance restores with an allowance of 0, so finish that job with
  0. A build from before then refuses the record of a job that this one began, as `damaged`.

A record that's empty or stops within its first part is refused as `never_begun`, and its job can
begin afresh. Anything else that's wrong is refused as `damaged`. Letters may have gone out, so don't
start that list again.

The controller keeps each record in `machine_record_folder`, as ID.record, and carries on if it finds
one. If the record is damaged, can't be read, or was made for another id, list, stations or paper, it
says which, runs nothing and leaves it alone. If a part can't be stored, it says so and stops. After
any restart, even of a closed job, its log names each withdrawn letter. Run only one controller at a
time.

### What a record can't tell
- **One that has lost stored parts from its end looks like an earlier one,** and the letters that went
  out since are mailed again. So never put back an old copy. One that has been deleted, or cut within
  its first part, starts the whole list again.
- The last confirmation may not have been stored, however long ago it was. So the operator has to
  look among the envelopes that were taken from the tray too, or that letter goes out twice. The
  controller's log says so when it asks for a letter after a restart.
- **It doesn't tell of a jam at the open gate.** If the power fails before the operator has taken those
  envelopes out of the tray, a restart only asks for the letter that was being mailed. If that's
  found, it counts as mailed, though it may have someone else's page. One that was pushed in after it
  is reprinted, and goes out twice. So an operator who saw such a jam has to take them out before the
  restart. The controller's log names them, unless the power failed first.
- A part that was cut short has no checksum, so a changed byte in it may not be noticed. It's dropped
  either way. A disk that leaves other bytes in place of a part, such as zeros, gives a damaged record.
- Its checksums catch accidents, but not someone who rewrites it on purpose.

## What's proved
These hold within one job, for any order of calls, with any codes and readings, on any layout and
paper. They're about the orders that the library gives, from what it has been told.

Nothing wrong goes out:
- An envelope is sealed only if the sheets gathered for it were all of one letter's pages, from one
  printing, and no others, and the gauge has passed it. Only a sealed envelope is sent to the tray.
- Once a reprint is ordered or a letter is withdrawn, the earlier paper is never gathered, sealed or
  sent to the tray. Any of it that reaches the gate is diverted, even if it was already sealed.
- A letter is sent to the tray a second time only after the caller has reported that the first
  envelope isn't there. One that's mailed or withdrawn stays so.
- A sheet is gathered only if it measures nearer to one sheet than to none or to two.
- A reading passes just when it's within its letter's margin.

The gauge, so long as each sheet is within the allowance and all other error is within the tolerance:
- An envelope with the wrong number of sheets fails. In a job with leaflets, so does one with the
  wrong number of leaflets. If both numbers are wrong, it may pass. But if the allowance meets step 4
  above, one leaflet too many or too few fails with any number of sheets.
- The line stops for a pocket that's measured after it has lost a sheet and gained nothing, unless it
  was already in doubt.
- It stops in the same way for a letter's pocket that has more sheets than were gathered for it, and
  any leaflet that was ordered.
- The gauge never stops the line for a pocket that holds just what was ordered into it.

Jams:
- A jam puts whatever is within its reach in doubt. Letters beyond its reach carry on.
- The whole line is put in doubt if the track moves during a jam, if the count of moves skips or
  repeats, or if the gauge says stop.
- The gauge says stop in just two cases, and never for a pocket that's already in doubt. One is a
  pocket that should be empty, and reads thicker than an empty envelope could. The other is a pocket
  with sheets that reads half a folded sheet or more under or over its envelope and what was ordered
  into it, or as thick as it could with one more sheet.
- Once an envelope is in doubt, no new order is given to seal it or send it to the tray.
- Only `resume` ends a jam. Until then no sheet is gathered. Every sheet also waits while the pocket
  at station 1 is in doubt.
- `doubtful` lists each envelope in doubt that's still on the line, once, with its station, printing
  and condition. It leaves out one that's confirmed as mailed.

Nothing is lost:
- A job is accepted just when its list, its machine and its allowance meet the rules in NOTES.md.
- While the line runs, the sheet that the gatherer needs next is gathered, unless station 1 is in
  doubt, and a whole letter is released. It's given a leaflet at the feeder just if the list says so.
  If the gauge passes it, it's sealed and sent to the tray, unless a jam, a wrong reading or an
  operator stops it.
- A letter whose paper is put in doubt, or diverted at the gate, is reprinted, unless it was withdrawn
  or had already been sent to the tray.
- `end_of_feed` reprints just the letters that are still short of sheets.
- A letter is only ever withdrawn by a call of `withdraw`.
- `take_reprints` gives each order that's still wanted, once, and no others.
- A reconciliation counts the letters that are mailed and withdrawn, and names each of the rest, in
  the list's order. A job closes just when every letter is mailed or withdrawn, and the line is empty.

Restarts:
- No change is left out of the record. Its first part has the job's id, list, stations and paper, each
  letter's printing and stage, the waiting reprint orders and whether the job is closed. Each later
  part has all that has changed since the one before.
- Asking for a part changes no letter, no order and nothing on the line.
- `restore` keeps each letter at the printing and stage that it read, except that it orders a reprint
  of each one that was on the line. Unless the job was closed, it's stopped with every pocket in doubt.
  From there on, all the rules above hold of it.
- A good record is refused as damaged if any one byte of its whole parts is changed. Cutting it short
  never makes a checksum fail.
- No bytes make `restore` panic.

**That a restart gives back the job that was stored is only tested.** No proof says that the parts
join up into a record that `restore` accepts, or that it reads them all, in order.

### Where the proofs stop
They cover the Stet source, and not the compiled library or any C. They rely on the caller doing as
it's ordered and reporting jams at once, on codes being read correctly or not at all, on each job
having a new id, and on `jam_reach` and the allowance being wide enough.

An order that has been given isn't called back. If a jam comes before it's carried out, it's up to
the caller not to seal or mail that envelope.

The gauge only sees a total, so someone else's page can still be mailed if:
- The gatherer keeps passing each letter's last sheet on to the next letter. Only the first envelope
  is short, and it doesn't stop the line if a jam has put it in doubt, if the gauge gives no reading
  of it, or if other paper makes up its thickness. The same can follow a stop at which the operator
  leaves a sheet in the gatherer.
- The gatherer keeps closing late, so that each letter's first sheet runs on into the letter ahead.
  Only the first envelope is thick, and it doesn't stop the line if a jam puts it in doubt after it
  has taken the sheet, if the gauge gives no reading of it, or if it has also lost a sheet or missed
  its leaflet. **The letters behind it then measure right, and go out with each other's pages.**
- An envelope loses one sheet and gains another in some other way that trips no sensor, as when two
  pockets trade a sheet.
- Paper slips in after the gauge.
- Stray sheets hide a missing leaflet. It's proved that they'd have to match its thickness to within
  twice the tolerance, plus an allowance for each of the letter's pages and each sheet in the envelope.
  **So an allowance makes this easier.** With sheets of 300, a leaflet of 450 and a tolerance of 60, it
  can't happen at an allowance of 0. At 6, it can in a letter of two pages or more.

A letter can also go out a page short, if the page falls out after the gauge or a leaflet too many
hides its loss. With those figures and an allowance of 6, a leaflet can do that from three pages up.

A job is accepted even if its leaflet is as thick as a whole number of sheets, and the machine has no
other sensor that would notice any of these.

`doubtful` isn't the whole picture in two cases. Once the count of moves has gone wrong, its stations
may be wrong too. And it lists only what's on the line, so an envelope that was sent to the tray
leaves the list at the next move, even if nobody has found it. `reconcile` still names that letter.

## What's only tested
- That a whole job gets done, and with no stop, reprint or extra move if nothing goes wrong. Each step
  of a sound letter is proved, but not a run of them.
- When a sheet that's diverted costs its own letter a reprint at once, as a double feed or a gap in
  the pages does, and that a duplicate leaves the letter in the gatherer alone.
- The reasons given for diverting or refusing, the order of reprints, and `look_up`.
- That `is_closed` is true after a close. It's proved to be false while a letter is outstanding.
- That no letter is mailed twice or forgotten across restarts, which also depends on when the caller
  stores the record.
- That a record from before there was an allowance restores, and can be added to.
- That a part which is repeated, missing or from another job is refused. A 64-bit checksum decides.
- That a job gives the same answers with or without its record, and that later parts stay small.
- The C code. That includes asking the operator before any letter is withdrawn, and to empty the
  gatherer after a stop at the gauge, looking for a jam after each wait, having the tray checked after
  a jam at the open gate, and all of the controller's storing and restarting.

tests/paper.tests runs whole jobs on a model with real sheets and many faults, on machines of many
layouts and papers, and opens each envelope. Its lots may run thick or thin, and its gatherer may keep
sheets back or close late, but it has none of the faults above that the gauge would miss. Its power
also fails, at random.

test/hosts.sh runs the demo and the C tests on a release. They jam each step of a job at each sensor
and each pair of sensors, and each wait at each set of them. They skip a move, drop a loose sheet under
the gauge and stick two sheets together at each point of a job, and have the gatherer keep sheets back
or close late. They jam the open gate at each letter, and check at each step that a log in a file is up
to date. They also run a job of a million letters, which took about three seconds and 260 MB with its
simulator and its record. With an allowance of 6, they mail 20,000 letters of up to 14 pages on paper
that's 2% thick or thin, with no reprint.

They cut the power at each step of a job, and again soon after, and fill the disk at each part. The
records are real files, but `fsync` is simulated, so no test shows how a real disk behaves or how long
it waits. The controller waits for it once for each letter that's mailed. The record of a million
letters was 123 MB, and restored in half a second.

## What's checked at run time
No reading can make a call panic. Three assumptions are checked at run time: that no letter is
printed 2^63 times, that an empty pocket isn't diverted, and that only listed letters are gathered.
A call aborts the process if one of those fails or memory runs out, unless it's inside `envelopes_TRY`.

## Files
| File | What it has |
|-|-|
| envelopes.stet | The job, and every call that C can make |
| frames.stet | The checksums around each part of a record |
| ledger.stet | The mailing list, and each letter's printing and stage |
| machine.stet | The stations, and how thickness is judged |
| pocket.stet | What one station holds |
| reasons.stet | Why paper is diverted |
| record.stet | What the parts of a record hold. saved/ has their types, so that old records keep opening |
| rules.stet | The terms that the claims are stated in |
| snapshot.stet | A ledger as its record has it |
| hosts/c/ | The controller and its disk, a simulated machine and the demo |
| hosts/c/tests/ | The C tests |
