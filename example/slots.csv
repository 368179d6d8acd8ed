slot,aisle,side,bay,level,max_height_mm,max_weight_kg
A-L-1-1,A,L,1,1,1900,1200
A-L-1-2,A,L,1,2,1400,600
A-L-2-1,A,L,2,1,1900,1200
A-L-2-2,A,L,2,2,1400,600
A-L-3-1,A,L,3,1,1900,1200
A-L-3-2,A,L,3,2,1400,600
A-L-4-1,A,L,4,1,1900,1200
A-L-4-2,A,L,4,2,1400,600
A-R-1-1,A,R,1,1,1900,1200
A-R-1-2,A,R,1,2,1400,600
A-R-2-1,A,R,2,1,1900,1200
A-R-2-2,A,R,2,2,1400,600
A-R-3-1,A,R,3,1,1900,1200
A-R-3-2,A,R,3,2,1400,600
A-R-4-1,A,R,4,1,1900,1200
A-R-4-2,A,R,4,2,1400,600
