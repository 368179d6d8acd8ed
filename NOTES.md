# Notes

## Open questions
SPEC.md is a brief, so these were decided here. The owner may want otherwise.

- **What does "safely hold" cover?** Only the slot's own height and weight limits, and a pallet that
  is exactly at a limit fits. So the height limit has to allow for lifting clearance already. The
  total load on a beam or a bay isn't checked.
- **What happens to a pallet that isn't where it's recorded, and wasn't seen anywhere else?** It
  stays in the records with no location, and someone is asked to look for it. It's never written off.
- **What if the records book a slot or a pallet twice, and the scan can't say which is right?** None
  of those bookings is kept, and their slots are blocked until they're scanned. Keeping one would be
  a guess.
- **May a pallet that's safe be moved to make room for one that isn't?** Only if it's in the wrong
  slot itself, and the other would otherwise be left on the floor.

## Rules that must always hold
1. A pallet is rebooked or sent only to a slot that can safely hold it.
2. A slot that wasn't scanned is never treated as empty.
3. After the corrections, no pallet has two locations and no slot has two pallets.
4. A driver is never sent to a slot that's still full, or for a pallet that isn't there.
5. No pallet is left standing in a slot that it's known to be too tall or too heavy for.
6. After the moves and the corrections, no record disagrees with what's known to be in the racks.
7. A pallet that's safe in its recorded slot is left alone, and so is its record.
