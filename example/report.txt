The scan shows what is in 14 of 16 slots.
To do: 1 move, 8 corrections, 1 slot to block, 2 checks.

WHAT HAPPENED
  Run of 3, one bay on  P101  booked in A-L-1-2  found in A-L-2-2
                        P102  booked in A-L-2-2  found in A-L-3-2
                        P103  booked in A-L-3-2  found in A-L-4-2
  Swap                  P202  booked in A-R-1-2  found in A-R-1-1
                        P201  booked in A-R-1-1  found in A-R-1-2
  Opposite side         P301  booked in A-L-2-1  found in A-R-2-1
  Wrong level           P401  booked in A-R-3-1  found in A-R-3-2

DRIVERS: make these moves, in this order
  1.  P201  from A-R-1-2  to A-L-2-1  too heavy (950 kg, limit 600 kg)

OFFICE: block these slots until they have been checked
  A-R-2-2  holds P999, which can't be booked yet

OFFICE: post these corrections together, after any moves
  P101  from A-L-1-2  to A-L-2-2
  P102  from A-L-2-2  to A-L-3-2
  P103  from A-L-3-2  to A-L-4-2
  P201  from A-R-1-1  to A-L-2-1      once it has been moved
  P202  from A-R-1-2  to A-R-1-1
  P301  from A-L-2-1  to A-R-2-1
  P401  from A-R-3-1  to A-R-3-2
  P502  from A-L-3-1  to no location

CHECK: go and look
  Identify P999  it's in A-R-2-2, but not in the records
  Find P502      it was booked in A-L-3-1
