The scan shows what is in 1 of 16 slots.
Movements overtook the scan of 3 slots.
To do: 0 moves, 0 corrections, 1 slot to block, 1 check.

OFFICE: block these slots until they have been checked
  A-R-2-2  isn't known to be empty

CHECK: go and look
  Rescan A-R-2-2  it was read as P999 before P700 moved at 2027-01-06 09:40:00
