pallet,slot,height_mm,weight_kg
P101,A-L-1-2,1200,400
P102,A-L-2-2,1250,450
P103,A-L-3-2,1100,380
P201,A-R-1-1,1300,950
P202,A-R-1-2,1000,300
P301,A-L-2-1,1800,700
P401,A-R-3-1,1200,520.5
P501,A-L-1-1,1600,800
P502,A-L-3-1,1500,640
P503,A-L-4-1,1700,1100
P601,A-R-4-1,1500,900
