trip,capacity,pier,off,on,head_count,km_to_next
0715,120,Harbour,0,88,,2.4
0715,120,Mill Quay,12,31,,3.1
0715,120,Gull Point,40,9,,1.8
0715,120,North Isle,36,0,,
0830,120,Harbour,0,14,,2.4
0830,120,Mill Quay,20,2,,3.1
0830,120,Gull Point,1,19,,1.8
0830,120,North Isle,18,0,,
1700,120,North Isle,0,64,,1.8
1700,120,Gull Point,6,55,124,3.1
1700,120,Mill Quay,35,27,,2.4
1700,120,Harbour,112,0,,
1815,120,Harbour,0,52,55,2.4
1815,120,Mill Quay,52,0,,
