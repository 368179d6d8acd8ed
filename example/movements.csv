time,pallet,from,to
2027-01-06 09:30:00,P502,A-R-2-1,A-L-3-1
2027-01-06 09:40:00,P700,A-R-2-2,
