pier,off_reliability,on_reliability
Harbour,4,exact
Mill Quay,2,2
Gull Point,1,1
North Isle,4,4
