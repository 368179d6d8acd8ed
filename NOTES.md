# Notes

## Rules that must always hold
With `--movements`, rules 1 to 8 hold of the readings that remain once some are set aside.

1. A pallet is rebooked or sent only to a slot that can safely hold it.
2. A slot that wasn't scanned is never treated as empty.
3. After the corrections, no pallet has two locations and no slot has two pallets.
4. A driver is never sent to a slot that's still full, or for a pallet that isn't there.
5. No pallet is left standing in a slot that it's known to be too much for. Every recorded pallet,
   measured or not, is too much for a closed slot, which has either limit at 0. So none that the scan
   finds is left in, booked into or sent to one.
6. After the moves and the corrections, no record disagrees with what's known to be in the racks.
7. A pallet that's safe in its recorded slot is left alone, and so is its record.
8. No pallet ends on the floor so that another overloaded pallet, not booked there, can have its
   recorded slot, if that slot can hold it. That covers a slot that's cleared to make room, or is
   booked twice.
9. No move or correction takes an overtaken reading as true. A driver is only sent to or from a slot
   that has a current reading.
10. If the records began right, every pallet stands safely, every reading was true when taken, and
    every movement was made as logged, then there's nothing to do, however they interleave in
    different seconds.
11. No label that's read, from any file or from `--outside`, holds a character that's unsafe to print.
12. No driver is sent to a place outside the racks, and no pallet gets a new booking there. A pallet
    with no room goes to the floor.
13. A place that's neither in the slots file nor given by `--outside` stops the run, with its file
    and line.
14. A run that has more than one log never prints a report. Nor does one whose scan has no readings,
    which stops with that file's name. `EMPTY` is a reading, and so is one that's in doubt or set aside.

## Other rules

### Moves
- A pallet that's exactly at a limit fits, so the height limit has to allow for lifting clearance.
- A pallet that has to move goes to its recorded slot if that's free and can hold it, and otherwise to
  the nearest that can: by aisle, then bay, then level, and then on its own side. That matters more
  than fewer moves, so two swapped pallets that can't stay are swapped back, though other slots are
  free. Pallets that block each other like that cost one more move, since one waits on the floor.
- A contested slot goes to a pallet that's booked there, and otherwise to the one whose slot comes
  first in the slots file. Pallets that only make room take their turns last. A pallet gives up what it
  got to one that has no other free slot when its turn comes. Rule 8 outranks all of that, and changes
  which pallet goes to the floor, but never how many.
- A safe pallet is only moved to make room if it's in the wrong slot itself, and another would
  otherwise be left on the floor, however the rest of the pallets that move were arranged. It stays
  put if it would only have made room for one that rule 8 sends to the floor.
- Where no known measure is over a limit, the reason given is `too much for a closed slot`.

### Bookings, blocks and checks
- A pallet that isn't where it's recorded, and wasn't seen anywhere else, stays in the records with no
  location, and someone is asked to look for it. It's never written off.
- If the records book a slot or a pallet twice, and the scan can't say which is right, none of those
  bookings in the racks is kept, and their slots are blocked until they're scanned. If the scan rules
  out all but one of a pallet's bookings, that one is kept, even if its slot wasn't scanned and is too
  small for it. It's printed as a correction, but it isn't a new booking.
- A misplaced pallet with an unknown measure is neither moved nor rebooked. It loses its old booking,
  its slot is blocked, and someone is asked to measure it. If it's already known to be too much for the
  slot, it goes to the floor instead of blocking the slot, and still has to be measured.
- A pallet that isn't in the records is neither moved nor booked, even out of a closed slot, and its
  slot is blocked.
- If a slot is read in two ways, or a pallet in two slots, those slots count as unscanned, and someone
  is asked to rescan them. The last reading doesn't win. Repeating a reading does no harm.
- Every Rescan line ends with a warning for each recorded pallet that it names as read in the slot,
  and that's too much for it, in the order named: `; P1 would be too heavy (900 kg, limit 600 kg)`.
  The reason is worded as for a move. A warning adds no move, correction, block or check.
- A slot that has neither a booking nor a reading is left alone: it isn't used, blocked or listed.
- A booking that would overload its slot is raised as a check if the slot wasn't scanned.

### Mismatches
- A run is two or more neighbors on one beam, all one bay out the same way. An empty or unscanned
  slot ends it. Two pallets in each other's slots are a swap, and never part of a run.
- Only a pallet with exactly one booking is explained. The others just get a correction.

### Input
- Labels are compared exactly, apart from spaces of any kind and invisible characters around them. A
  label that has nothing else is blank. Column names, sides and `EMPTY` may be in any case.
- Heights are whole millimeters, and weights have at most three decimal places.
- If a pallet's rows in the records give different measures, the largest of each is used.
- If `--show` is given more than once, the last one counts.

### With `--movements`
- A movement never shows what a slot holds.
- A reading is overtaken by the first movement that can overtake it. It's kept, so that the doubt
  stays, just if it disagrees with a current reading taken no later than that movement.
- The summary counts the slots whose readings were all set aside, but they alone aren't work to do.
- Such a slot is judged by its latest reading, or the last in the file on a tie. The movement that
  overtook it fits if it takes that pallet from that slot (even to put it back) or, for `EMPTY`,
  brings a pallet into it from elsewhere. If it doesn't fit, the slot is to be rescanned, in place of
  any "it loses a booking" check, and is blocked if it ends with no booking.
- A missing or bad time, or a movement whose pallet is blank or `EMPTY`, is a bad row. What can't be
  seen around a time is dropped, as it is around a label. A time has no zone, fraction or leap second,
  and its `T` is a capital.
- A scan's row that has no pallet isn't a reading, so its time may be blank. A malformed one is still
  refused.

### With `--outside`
- If a pallet keeps its booking outside the racks, and loses one in a slot, that slot is blocked and
  listed as for any lost booking. One that's booked at two or more places outside, and isn't found,
  loses its bookings in slots too. Readings that are in doubt don't count as finding a pallet.
- If a pallet's one booking is outside the racks, and it's found in them, its mismatch is called
  "Elsewhere".
- A name may be repeated or unused. The message for one that's refused mentions `--outside`.
