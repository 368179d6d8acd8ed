slot,pallet
A-L-1-1,P501
A-L-2-1,P701
