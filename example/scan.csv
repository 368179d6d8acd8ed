slot,pallet
A-L-1-1,P501
A-L-1-2,EMPTY
A-L-2-1,EMPTY
A-L-2-2,P101
A-L-3-1,EMPTY
A-L-3-2,P102
A-L-4-1,P503
A-L-4-2,P103
A-R-1-1,P202
A-R-1-2,P201
A-R-2-1,P301
A-R-2-2,P999
A-R-3-1,EMPTY
A-R-3-2,P401
