slot,pallet,time
A-L-1-1,P501,2027-01-06 09:00:00
A-L-3-1,EMPTY,2027-01-06 09:01:00
A-R-2-1,P502,2027-01-06 09:02:00
A-R-2-2,P999,2027-01-06 09:03:00
