# pallets

Forklift drivers lose time when a pallet isn't where their screen says it is. This command compares a
scan of a warehouse's racks with the recorded pallet locations. It explains the mismatches as swaps,
wrong levels, opposite sides or runs shifted by one bay, and says what to move or rebook. A misplaced
pallet is rebooked where it stands if that slot can hold it, so drivers get only the moves that
safety needs. The command prints a report, and changes no file.

## Checking a count
Build the command, and give it three CSV files: the slots with their limits, the stock records and
the scan. From this folder, that is:

    stet build -o tmp/pallets
    tmp/pallets example/slots.csv example/records.csv example/scan.csv

It prints this report:

    The scan shows what is in 14 of 16 slots.
    To do: 1 move, 8 corrections, 1 slot to block, 2 checks.

    WHAT HAPPENED
      Run of 3, one bay on  P101  booked in A-L-1-2  found in A-L-2-2
                            P102  booked in A-L-2-2  found in A-L-3-2
                            P103  booked in A-L-3-2  found in A-L-4-2
      Swap                  P202  booked in A-R-1-2  found in A-R-1-1
                            P201  booked in A-R-1-1  found in A-R-1-2
      Opposite side         P301  booked in A-L-2-1  found in A-R-2-1
      Wrong level           P401  booked in A-R-3-1  found in A-R-3-2

    DRIVERS: make these moves, in this order
      1.  P201  from A-R-1-2  to A-L-2-1  too heavy (950 kg, limit 600 kg)

    OFFICE: block these slots until they have been checked
      A-R-2-2  holds P999, which can't be booked yet

    OFFICE: post these corrections together, after any moves
      P101  from A-L-1-2  to A-L-2-2
      P102  from A-L-2-2  to A-L-3-2
      P103  from A-L-3-2  to A-L-4-2
      P201  from A-R-1-1  to A-L-2-1      once it has been moved
      P202  from A-R-1-2  to A-R-1-1
      P301  from A-L-2-1  to A-R-2-1
      P401  from A-R-3-1  to A-R-3-2
      P502  from A-L-3-1  to no location

    CHECK: go and look
      Identify P999  it's in A-R-2-2, but not in the records
      Find P502      it was booked in A-L-3-1

A pallet is *booked* in the slot that the records give for it, and a *correction* changes that. The
drivers make their moves first, and then the office posts the corrections. A *check* is something that
the files can't settle, so someone has to go and look.

To *block* a slot is to mark it in the stock system so that nothing is sent there until it has been
checked. A slot with no booking looks empty on a driver's screen, so the report asks for a block where
something may still be standing in one.

To take a pallet to *the floor* is to lift it out of the racks and set it down. Sometimes it just waits
there while its new slot is cleared, as in a swap. But if no slot is known to hold it, it stays on the
floor, and has no location in the records.

`--show drivers` and `--show office` print just those parts. `--show csv` prints the blocks and the
corrections for a stock system, as `action,slot,pallet,after_move`. Its actions are `block`, `unbook`
and `book`, to be posted in order once the moves are done.

The exit code is 0 if there's nothing to do, 1 if there is, 2 for bad input and 3 if output was lost.
It's 141 if the output's reader went away, as with `| head`.

## The files
The files are comma-separated UTF-8 with a header row. Columns may be in any order, and others are
ignored, but no two may have the same name. A bad row stops the run, with its file and line.

| File | Columns | |
|-|-|-|
| SLOTS | `slot,aisle,side,bay,level,max_height_mm,max_weight_kg` | `side` is L or R. `bay` counts pallet positions along the aisle by ones, and equal numbers face each other. List the aisles in the order that they stand. A limit of 0 closes the slot: every recorded pallet has to come out, measured or not. |
| RECORDS | `pallet,slot,height_mm,weight_kg` | A blank slot is no location, and the slot may be an `--outside` place. A blank or 0 measure is unknown. |
| SCAN | `slot,pallet` | Write `EMPTY` for an empty slot. A slot that's left out, or has a blank pallet, wasn't scanned. A scan with no readings at all stops the run. With `--movements`, each reading needs a `time` too. |
| `--movements` | `time,pallet,from,to` | A `from` or `to` that's blank or an `--outside` place is outside the racks. Rows may be in any order, and equal times go by the file's. The pallet needn't be in the records. |

Times are written exactly like `2027-01-06 09:30:00`, or with `T` for the space.

## Counting while the drivers work
A count takes hours. Give the command the stock system's log of movements, and a scan with times, so
that pallets that were properly moved meanwhile don't show as misplaced. The records have to include
those movements already. There's one log: a second `--movements`, even of the same file, stops the run
with exit code 2.

    tmp/pallets example/slots.csv example/records.csv example/timed-scan.csv \
      --movements example/movements.csv

It prints this report:

    The scan shows what is in 1 of 16 slots.
    Movements overtook the scan of 3 slots.
    To do: 0 moves, 0 corrections, 1 slot to block, 1 check.

    OFFICE: block these slots until they have been checked
      A-R-2-2  isn't known to be empty

    CHECK: go and look
      Rescan A-R-2-2  it was read as P999 before P700 moved at 2027-01-06 09:40:00

A reading is *overtaken* if a movement at its time or later names its slot or its pallet, and is
otherwise *current*. An overtaken reading is set aside, unless a current one had already put it in
doubt, and a slot with no reading left counts as unscanned. Here P502 was moved after both of its
slots were read, which needs nothing done. But P700 was shipped from a slot where P999 had been read,
so the wrong pallet may have gone. NOTES.md has the exact rules.

## The dock and the staging lanes
Give `--outside NAME` once for each place that's outside the racks, and the records and the log may
then name it. It works with every view, with or without `--movements`.

    tmp/pallets example/slots.csv example/dock-records.csv example/dock-scan.csv \
      --outside DOCK --outside STAGE-1

Those records book P701 and P702 at the dock, and P703 in a staging lane. The scan finds P701 in the
racks, so the command prints:

    The scan shows what is in 2 of 16 slots.
    To do: 0 moves, 1 correction, 0 slots to block, 0 checks.

    WHAT HAPPENED
      Elsewhere  P701  booked in DOCK  found in A-L-2-1

    OFFICE: post these corrections together, after any moves
      P701  from DOCK  to A-L-2-1

Such a place holds any number of pallets, of any size, measured or not. The count doesn't cover it, so
a pallet that's booked there isn't missing, and the place is never blocked, listed for scanning or
counted as a slot. No driver is sent there, and no pallet is newly booked there. The scan may not name
it.

Bookings there are left be, with two exceptions:
- If the scan finds the pallet in the racks, it's misplaced like any other. It loses the booking, so
  the CSV may have a row such as `unbook,DOCK,P2,`.
- No pallet keeps two locations. One that isn't found, and is booked in a slot too, keeps just the
  booking outside. One that's booked at two places outside keeps neither, and has to be found.

Names are read and compared as slot labels are, so `dock` isn't `DOCK`, and a place that's neither
given nor in the slots file is a bad row. A name that's blank, has a control character or is in the
slots file stops the run with exit code 2.

## Limits
The command trusts its files, and doesn't notice any of these mistakes:
- The records, given in place of the scan, can pass as a scan.
- Records that are behind the log aren't noticed, and nor is another day's log.
- Unlogged movements and clock changes can't be allowed for. The scanners and the stock system have
  to be on one clock, which mustn't be changed during the count, as for summer time.
- An export that's cut short can't be detected. A last row that's cut from 900 kg to 9 reads as a
  light pallet.
- A point in a weight is always a decimal point, so `1.100` is 1.1 kg.

The report leaves some things out:
- `--show csv` and `--show drivers` leave out the checks.
- An unmeasured pallet that's found in its recorded slot isn't listed for measuring, unless it has to
  come out.
- A pallet that's left with no location isn't mentioned by later counts until it's read again.
- A pallet that's booked in quarantine, and found in the racks, is rebooked with no check.

The moves have limits too:
- Only a slot's own height and weight limits are checked, and not the total load on a beam or a bay.
- The list of moves isn't always the shortest possible.
- A safe pallet that makes room may take the recorded slot of one that ends on the floor. No more
  pallets end there because of it, but the office may have an extra correction.

An ordinary count of 100,000 slots takes under a second, even with as many movements. Making room in a
full warehouse is slower, and the more so the more sizes of slot it has:
- If the pallets are shuffled at random, it takes 10 to 45 seconds for 100,000 slots of five sizes,
  and lowered limits can take that to a minute.
- It takes about 35 seconds for 20,000 shuffled slots of 300 sizes, and about 12 for 4,000 that all
  differ. In that last case, twice the slots take some eight times as long.
- With hundreds of sizes of slot, a whole warehouse that's one bay out is slow too.

## What is proved and what is tested
The proofs about the plan start once the files have been read, and stop at its moves, corrections and
blocks. They take the scan to be true, and any change since a reading to be in the log. With
`--movements`, they're about the readings that aren't set aside. A pallet is *found* if it was read in
a slot, and no other reading contradicts that. src/promises.stet has the plan's exact claims.

**These rules are proved** for every input:
- Just the readings that no other contradicts are used. So a slot only counts as empty if every
  reading of it says so, or a move has emptied it.
- A pallet only gets a new booking in the scanned slot where it stands after the moves, and only if
  its height and weight are known and within the limits. One that's found is always booked where it
  then stands, if that slot can hold it.
- After the corrections, no pallet has two locations, no slot has two pallets, and no booking
  disagrees with what's known to be in the racks or on the floor. A right record isn't touched.
- A slot that wasn't scanned keeps its booking, unless its pallet was found elsewhere or one of the two
  was booked twice.
- A slot that ends with no booking, and isn't known to be empty, is blocked if it was booked or read,
  or if its movement doesn't fit its reading. No other slot is blocked.
- No place outside the racks is blocked or gets a new booking. A pallet that's booked at just one, and
  isn't found, keeps that booking.
- Readings are set aside just as NOTES.md says, and an overtaken one is never taken as true.
- No label that's read holds a character that's unsafe to print, each reading and booking names a
  known place, and no report is printed unless the scan has a reading.

Three single steps are proved too, while the code around them is only tested. A pallet's rows give it
the largest of each measure. Rounding its measures for the search never changes which sizes of slot
hold it. Of the slots that are free at its turn, it picks a recorded one that can hold it, and
otherwise the nearest that can.

**These rules are checked on every run,** by rehearsing the moves before anything is printed. It's
proved that a plan that gets through keeps them. One that didn't would stop the command with exit code
101 and no report, and it's only tested that this never happens.
- Each move takes a pallet from where it is by then, to the floor or to a scanned slot that's empty by
  then and can hold it. With `--movements`, the pallet and the slots all have current readings.
- No recorded pallet that's found is left in a closed slot, or in one that it's known to overload.
- A pallet is only moved if it's too much for its slot, or stands safely where it isn't booked.
- No pallet ends on the floor while a recorded slot that can hold it goes to another overloaded pallet
  that isn't booked there.

**The rest is only tested,** by examples, and against plain models on random warehouses of up to 48
slots. The scripts in test/ also try the built command on up to 100,000 slots. The tests check that:
- Each row, measure, time and option is read rightly, and bad ones are refused with exit code 2.
- As few pallets as possible are left on the floor, and no safe pallet moves that could have stayed.
- The mismatches have the right names, the list of checks and its warnings are right, and so is the
  judgment of which movements don't fit their readings.
- With `--movements`, the plan is made from all of the readings that remain, and a count in which
  nobody makes a mistake leaves nothing to do.
- The report, the CSV and the exit code say what the plan does.

To check a change, run `stet prove --thorough` and then `stet test --thorough --scripts`.
