# Notes

## Open questions
SPEC.md is a brief, so these were decided here. The owner may want otherwise.

- **What does "safely hold" cover?** Only the slot's own height and weight limits, and a pallet that
  is exactly at a limit fits. So the height limit has to allow for lifting clearance already. The
  total load on a beam or a bay isn't checked.
- **What happens to a pallet that isn't where it's recorded, and wasn't seen anywhere else?** It
  stays in the records with no location, and someone is asked to look for it. It's never written off.
- **What if the records book a slot or a pallet twice, and the scan can't say which is right?** None
  of those bookings is kept, and their slots are blocked until they're scanned. Keeping one would be
  a guess.
- **May a pallet that's safe be moved to make room for one that isn't?** Only if it's in the wrong
  slot itself, and the other would otherwise be left on the floor, however the rest of the pallets
  that move were arranged. Another choice of safe pallets might still have taken fewer moves.
- **Which matters more, fewer moves or pallets in their recorded and nearest slots?** The slots do.
  So two swapped pallets that can't stay are swapped back in three moves, though two would do if
  other slots were free. The other way would save drivers moves, and give the office more to post.
- **What does a slot's limit of 0 mean?** That it holds nothing, so any measured pallet in it is taken
  out, even from its recorded slot. A pallet's measure of 0 means unknown. If the slots file uses 0
  that way too, such a slot should instead be left as it is and never filled.
- **May a double booking be settled on an unscanned slot that's too small for the pallet?** It is, if
  the scan rules out the pallet's other bookings, and someone is asked to scan it. It's an old
  booking, but the office reads it as a correction to that slot. It could be dropped and blocked.
- **Can an export be cut short?** It's taken to be whole. A last row that's cut from 900 kg to 9 reads
  as a light pallet. Refusing a file with no final line break would catch that, but would also refuse
  some good files.
- **Does the scan cover the racks as they are now?** It's taken to. The files have no times, so a
  pallet that was properly moved between the scan and the export shows as misplaced.

## Rules that must always hold
1. A pallet is rebooked or sent only to a slot that can safely hold it.
2. A slot that wasn't scanned is never treated as empty.
3. After the corrections, no pallet has two locations and no slot has two pallets.
4. A driver is never sent to a slot that's still full, or for a pallet that isn't there.
5. No pallet is left standing in a slot that it's known to be too tall or too heavy for.
6. After the moves and the corrections, no record disagrees with what's known to be in the racks.
7. A pallet that's safe in its recorded slot is left alone, and so is its record.

## Other rules
- A pallet that has to move goes to its recorded slot if that's free and can hold it, and otherwise to
  the nearest that can: by aisle, then bay, then level, and then on its own side. It gives up either
  to a pallet that has no other free slot when its turn comes.
- If two pallets want the same free slot, one that's booked there gets it, and otherwise the one whose
  slot comes first in the slots file. Pallets that only move to make room take their turns last.
- A pallet for which no room can be made goes to the floor, and has no location in the records.
- Pallets that block each other, as in a swap, cost one more move: one waits on the floor.
- A misplaced pallet with an unknown measure is neither moved nor rebooked. It loses its old booking,
  its slot is blocked, and someone is asked to measure it. If its known measure is already too much
  for the slot, it goes to the floor instead of blocking the slot, and still has to be measured.
- A pallet that isn't in the records is neither moved nor booked, and its slot is blocked.
- If a slot is read in two ways, or a pallet in two slots, those slots count as unscanned, and someone
  is asked to rescan them. The last reading doesn't win. Repeating a reading does no harm.
- A slot that has neither a booking nor a reading is left alone: it isn't used, blocked or listed.
- A booking that would overload its slot is raised as a check if the slot wasn't scanned.
- If the scan rules out all but one of a pallet's bookings, that one is kept, even if its slot wasn't
  scanned. It's printed as a correction, but it isn't a new booking.
- A pallet that had no location and wasn't seen isn't reported.
- If a pallet's rows in the records give different measures, the largest of each is used.
- A run is two or more neighbors on one beam, all one bay out the same way. An empty or unscanned
  slot ends it. Two pallets in each other's slots are a swap, and never part of a run.
- Only a pallet with exactly one booking is explained. The others just get a correction.
- Labels are compared exactly, apart from spaces of any kind and invisible characters around them. A
  label that has nothing else is blank. Column names, sides and `EMPTY` may be in any case.
- A bad row stops the run, with its file and line. That includes a slot that isn't in the slots file,
  so a dock or a staging area has to be exported as no location.
- Heights are whole millimeters, and weights have at most three decimal places.
