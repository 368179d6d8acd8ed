The scan shows what is in 2 of 16 slots.
To do: 0 moves, 1 correction, 0 slots to block, 0 checks.

WHAT HAPPENED
  Elsewhere  P701  booked in DOCK  found in A-L-2-1

OFFICE: post these corrections together, after any moves
  P701  from DOCK  to A-L-2-1
