pallet,slot,height_mm,weight_kg
P501,A-L-1-1,1600,800
P701,DOCK,1200,500
P702,DOCK,1200,500
P703,STAGE-1,,
