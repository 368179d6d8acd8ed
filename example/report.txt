The scan shows what is in 14 of 16 slots.

WHAT HAPPENED
  Run of 3, one bay on  P101  booked in A-L-1-2  found in A-L-2-2
                        P102  booked in A-L-2-2  found in A-L-3-2
                        P103  booked in A-L-3-2  found in A-L-4-2
  Swap                  P202  booked in A-R-1-2  found in A-R-1-1
                        P201  booked in A-R-1-1  found in A-R-1-2
  Opposite side         P301  booked in A-L-2-1  found in A-R-2-1
  Wrong level           P401  booked in A-R-3-1  found in A-R-3-2
