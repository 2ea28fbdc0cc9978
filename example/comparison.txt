Trip 0715, capacity 120
  Crossing                  km  Old load  New load  Change  Head count
  Harbour - Mill Quay      2.4        88        88       0
  Mill Quay - Gull Point   3.1       107        93     -14
  Gull Point - North Isle  1.8        76        39     -37
  Old:  busiest Mill Quay - Gull Point with 107, crowded, 679.7 passenger-km
  New:  busiest Mill Quay - Gull Point with 93, comfortable, 569.7 passenger-km

Trip 0830, capacity 120
  Crossing                  km  Old load  New load  Change  Head count
  Harbour - Mill Quay      2.4        14        14       0
  Mill Quay - Gull Point   3.1        -4         2      +6
  Gull Point - North Isle  1.8        14        18      +4
  Old:  busiest Harbour - Mill Quay with 14, comfortable, 46.4 passenger-km
  New:  busiest Gull Point - North Isle with 18, comfortable, 72.2 passenger-km

Trip 1700, capacity 120
  Crossing                  km  Old load  New load  Change  Head count
  North Isle - Gull Point  1.8        64        65      +1
  Gull Point - Mill Quay   3.1       113       124     +11         124
  Mill Quay - Harbour      2.4       105       113      +8
  Old:  busiest Gull Point - Mill Quay with 113, crowded, 717.5 passenger-km
  New:  busiest Gull Point - Mill Quay with 124, over capacity, 772.6 passenger-km

Trip 1815, capacity 120
  Crossing              km  Old load  New load  Change  Head count
  Harbour - Mill Quay  2.4        52         ?       ?          55
  Old:  busiest Harbour - Mill Quay with 52, comfortable, 124.8 passenger-km
  New:  contradictory, as the exact counts can't lead from an empty boat at Harbour to the head count of 55 at Harbour

Totals for 3 balanced trips
  Old passenger-km                    1,443.6
  New passenger-km                    1,414.5
  Trips whose busiest crossing moves        1
  Trips with a negative old load            1

Trips whose crowding status changes (crowded from 80%): 2
  0715  crowded (107 of 120)  ->  comfortable (93 of 120)
  1700  crowded (113 of 120)  ->  over capacity (124 of 120)

Trips with uncertain loads: 0

Contradictory trips: 1
  1815  the exact counts can't lead from an empty boat at Harbour to the head count of 55 at Harbour
