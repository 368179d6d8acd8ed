# pallets

Compares a scan of the racks with the recorded pallet locations. It explains the mismatches as swaps,
wrong levels, opposite sides or runs shifted by one bay, and says what to move or rebook. A misplaced
pallet is rebooked where it stands if that slot can hold it, so drivers get only the moves that
safety needs. The command changes no file.

    stet build -o tmp/pallets
    tmp/pallets example/slots.csv example/records.csv example/scan.csv

prints

    The scan shows what is in 14 of 16 slots.
    To do: 1 move, 8 corrections, 1 slot to block, 2 checks.

    WHAT HAPPENED
      Run of 3, one bay on  P101  booked in A-L-1-2  found in A-L-2-2
                            P102  booked in A-L-2-2  found in A-L-3-2
                            P103  booked in A-L-3-2  found in A-L-4-2
      Swap                  P202  booked in A-R-1-2  found in A-R-1-1
                            P201  booked in A-R-1-1  found in A-R-1-2
      Opposite side         P301  booked in A-L-2-1  found in A-R-2-1
      Wrong level           P401  booked in A-R-3-1  found in A-R-3-2

    DRIVERS: make these moves, in this order
      1.  P201  from A-R-1-2  to A-L-2-1  too heavy (950 kg, limit 600 kg)

    OFFICE: block these slots until they have been checked
      A-R-2-2  holds P999, which can't be booked yet

    OFFICE: post these corrections together, after any moves
      P101  from A-L-1-2  to A-L-2-2
      P102  from A-L-2-2  to A-L-3-2
      P103  from A-L-3-2  to A-L-4-2
      P201  from A-R-1-1  to A-L-2-1      once it has been moved
      P202  from A-R-1-2  to A-R-1-1
      P301  from A-L-2-1  to A-R-2-1
      P401  from A-R-3-1  to A-R-3-2
      P502  from A-L-3-1  to no location

    CHECK: go and look
      Identify P999  it's in A-R-2-2, but not in the records
      Find P502      it was booked in A-L-3-1

`--show drivers` and `--show office` print just those parts. `--show csv` prints the blocks and the
corrections for a stock system, as `action,slot,pallet,after_move`. Its actions are `block`, `unbook`
and `book`, to be posted in order once the moves are done.

The exit code is 0 if there's nothing to do, 1 if there is, 2 for bad input and 3 if output was lost.
It's 141 if the output's reader went away, as with `| head`.

## Counting while the drivers work
A count takes hours. Give the command the stock system's log of movements, and a scan with times, so
that pallets that were properly moved meanwhile don't show as misplaced. The records have to include
those movements already. There's one log: a second `--movements`, even of the same file, stops the run
with exit code 2.

    tmp/pallets example/slots.csv example/records.csv example/timed-scan.csv \
      --movements example/movements.csv

prints

    The scan shows what is in 1 of 16 slots.
    Movements overtook the scan of 3 slots.
    To do: 0 moves, 0 corrections, 1 slot to block, 1 check.

    OFFICE: block these slots until they have been checked
      A-R-2-2  isn't known to be empty

    CHECK: go and look
      Rescan A-R-2-2  it was read as P999 before P700 moved at 2027-01-06 09:40:00

A reading is *overtaken* if a movement at its time or later names its slot or its pallet, and is
otherwise *current*. An overtaken reading is set aside, unless a current one had already put it in
doubt, and a slot with no reading left counts as unscanned. Here P502 was moved after both of its
slots were read, which needs nothing done. But P700 was shipped from a slot where P999 had been read,
so the wrong pallet may have gone. NOTES.md has the exact rules.

## The dock and the staging lanes
Give `--outside NAME` once for each place that's outside the racks, and the records and the log may
then name it. It works with every view, with or without `--movements`.

    tmp/pallets example/slots.csv example/dock-records.csv example/dock-scan.csv \
      --outside DOCK --outside STAGE-1

Those records book P701 and P702 at the dock, and P703 in a staging lane. The scan finds P701 in the
racks, so the command prints:

    The scan shows what is in 2 of 16 slots.
    To do: 0 moves, 1 correction, 0 slots to block, 0 checks.

    WHAT HAPPENED
      Elsewhere  P701  booked in DOCK  found in A-L-2-1

    OFFICE: post these corrections together, after any moves
      P701  from DOCK  to A-L-2-1

Such a place holds any number of pallets, of any size, measured or not. The count doesn't cover it, so
a pallet that's booked there isn't missing, and the place is never blocked, listed for scanning or
counted as a slot. No driver is sent there, and no pallet is newly booked there. The scan may not name
it.

Bookings there are left be, with two exceptions:
- If the scan finds the pallet in the racks, it's misplaced like any other. It loses the booking, so
  the CSV may have a row such as `unbook,DOCK,P2,`.
- No pallet keeps two locations. One that isn't found, and is booked in a slot too, keeps just the
  booking outside. One that's booked at two places outside keeps neither, and has to be found.

Names are read and compared as slot labels are, so `dock` isn't `DOCK`, and a place that's neither
given nor in the slots file is a bad row. A name that's blank, has a control character or is in the
slots file stops the run with exit code 2.

## The files
They are comma-separated UTF-8 with a header row. Columns may be in any order, and others are ignored,
but no two may have the same name.

| File | Columns | |
|-|-|-|
| SLOTS | `slot,aisle,side,bay,level,max_height_mm,max_weight_kg` | `side` is L or R. `bay` counts pallet positions along the aisle by ones, and equal numbers face each other. List the aisles in the order that they stand. A limit of 0 closes the slot: every recorded pallet has to come out, measured or not. |
| RECORDS | `pallet,slot,height_mm,weight_kg` | A blank slot is no location, and the slot may be an `--outside` place. A blank or 0 measure is unknown. |
| SCAN | `slot,pallet` | Write `EMPTY` for an empty slot. A slot that's left out, or has a blank pallet, wasn't scanned. A scan with no readings at all stops the run. With `--movements`, each reading needs a `time` too. |
| `--movements` | `time,pallet,from,to` | A `from` or `to` that's blank or an `--outside` place is outside the racks. Rows may be in any order, and equal times go by the file's. The pallet needn't be in the records. |

Times are written exactly like `2027-01-06 09:30:00`, or with `T` for the space.

## Limits
The command trusts its files, and doesn't notice any of these mistakes:
- The records, given in place of the scan, can pass as a scan.
- Records that are behind the log aren't noticed, and nor is another day's log.
- Unlogged movements and clock changes can't be allowed for. The scanners and the stock system have
  to be on one clock, which mustn't be changed during the count, as for summer time.
- An export that's cut short can't be detected. A last row that's cut from 900 kg to 9 reads as a
  light pallet.
- A point in a weight is always a decimal point, so `1.100` is 1.1 kg.

The report leaves some things out:
- `--show csv` and `--show drivers` leave out the checks.
- An unmeasured pallet that's found in its recorded slot isn't listed for measuring, unless it has to
  come out.
- A pallet that's left with no location isn't mentioned by later counts until it's read again.
- A pallet that's booked in quarantine, and found in the racks, is rebooked with no check.

The moves aren't always the best ones:
- The list of moves isn't always the shortest possible.
- A safe pallet that makes room may take the recorded slot of one that ends on the floor. No more
  pallets end there because of it, but the office may have an extra correction.

An ordinary count of 100,000 slots takes under a second, even with as many movements. Making room in a
full warehouse is slower, and the more so the more sizes of slot it has:
- If the pallets are shuffled at random, it takes 10 to 45 seconds for 100,000 slots of five sizes,
  and lowered limits can take that to a minute.
- It takes about 35 seconds for 20,000 shuffled slots of 300 sizes, and about 12 for 4,000 that all
  differ. In that last case, twice the slots take some eight times as long.
- With hundreds of sizes of slot, a whole warehouse that's one bay out is slow too.

## How sure it is
**Proved,** of reading the files and `--outside`:
- No label that's read holds a character that's unsafe to print.
- Each reading is of a slot in the slots file. Each booking is in such a slot or at an `--outside`
  place, and no name is both. That a row with any other name stops the run is only tested.
- No report is printed unless the scan has a reading. The exit code and the message are only tested.

The other proofs start once the files have been read, and stop at the plan: the moves, corrections and
blocks. That each row and measure is read rightly, and the printed report and exit code, are only
tested. The proofs take the scan to be true, and any change since a reading to be in the log.

Below, a pallet is *found* if it was read in a slot, and no other reading contradicts that.

**Proved,** of the plan (`make` in src/plan.stet):
- The plan uses every reading that no other contradicts, and no others. So a slot only counts as empty
  if every reading of it says so, or a move has emptied it.
- A pallet only gets a new booking in the scanned slot where it stands after the moves, and only if
  its height and weight are both known and within that slot's limits.
- A pallet that's found is booked where it stands after the moves, if that slot can hold it. It gets
  no correction if that was already its only booking.
- After the corrections, no pallet has two locations and no slot has two pallets, even if the records
  began that way. Pallets may share a place outside the racks.
- No booking is left that disagrees with what's known to be in the racks or on the floor after the
  moves.
- A slot that wasn't scanned keeps its booking, unless its pallet was found elsewhere, or the slot or
  the pallet was booked twice.
- A slot that ends with no booking, and isn't known to be empty, is blocked if it was booked or read,
  or if its movement doesn't fit its reading. No other slot is blocked.
- No place outside the racks is blocked or gets a new booking.
- A pallet that's booked at just one place outside the racks, and isn't found, keeps that booking. If
  it has no other, it gets no correction. That it gets no check is only tested.

**Proved,** with `--movements` (`sift` in src/sifting.stet, and `make_with_movements` in src/plan.stet):
- Every current reading remains. An overtaken one is set aside, unless it disagrees with a current
  one that was taken no later than the movement that overtook it.
- An overtaken reading is never taken as what a slot holds, even if it remains.
- A pallet only gets a new booking where a current reading has it, or where a driver takes it.
- A pallet's only booking is left alone if neither the pallet nor its slot has a current reading,
  unless the slot is booked twice.

With `--movements`, the other rules about the plan are about the readings that remain. It's only
tested that the plan is made from all of those, and is passed on unchanged.

**Proved of one step,** while the code around it is only tested:
- Given the free slots, a pallet that has to move picks its recorded one if that can hold it, and
  otherwise the nearest that can, by aisle, bay, level and side. Which slots are free, which pallet
  picks first, and where one goes when no free slot will do, are only tested.
- The search for a slot rounds a pallet's measures up to save time. That never changes which of the
  sizes of slot that it's given can hold the pallet.
- If a pallet has several rows in the records, the larger of each measure is kept. A 0 doesn't count
  as a measure.

**Checked on every run,** by rehearsing the moves before anything is printed. It's proved that a plan
that gets through the rehearsal keeps these rules. One that didn't would stop the command with exit
code 101 and no report, and it's only tested that this never happens.
- Each move takes a pallet from where it is by then, to the floor or to a scanned slot that's empty by
  then and can hold it. So no driver is sent to a place outside the racks.
- With `--movements`, a driver is only sent to or from a slot that has a current reading, and for a
  pallet that has one.
- No pallet that's found is left in a slot whose limits its recorded height or weight is over.
- No recorded pallet that's found is left in, booked into or sent to a slot with a limit of 0,
  measured or not.
- A pallet is only moved if it's too much for its slot, or stands safely in a slot where it isn't
  booked. So one that's safe in its recorded slot stays there, and keeps that booking.
- No pallet ends on the floor while a recorded slot that can hold it goes to another overloaded pallet
  that isn't booked there.

**Only tested,** by examples and on random warehouses of up to 48 slots in up to three aisles:
- The choice of moves. As few pallets as possible are left on the floor, by comparison with an
  exhaustive search and a plain matching. If any one safe pallet that's moved stayed put, another
  pallet would lose its place. No slot is left empty that would have suited a moved pallet better,
  and only a ring costs an extra move. If each moved pallet has one recorded slot, and all could be in
  theirs, they are.
- The name of each mismatch, and the list of checks, against plain models.
- That each Rescan line warns of just the pallets that it names as read, and that are too much for
  the slot.
- Which movements don't fit their readings, the checks for those, and the count of overtaken slots,
  against a plain model.
- That a count in which nobody makes a mistake leaves nothing to do, by playing such counts at random.
  test/movements.py plays one of 100,000 slots.
- That a pallet whose one booking is outside the racks, and that isn't found, changes nothing in the
  plan, and that one that's booked at two such places keeps neither. test/outside.py tries 100,000
  bookings outside the racks.
- Reading the log, the times and the names after `--outside`, by examples.
- That a second `--movements` stops the run with no report, on random command lines.
- Reading the other files, by writing warehouses out and reading them back, and by padding their
  labels with spaces and invisible characters.
- Printing the plan, by reading the moves, corrections and blocks back, and posting the CSV a row at
  a time. test/size.py also acts on what the built command prints for 20,000 slots.
