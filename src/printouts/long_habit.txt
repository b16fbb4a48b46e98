THE BACK GARDEN LAUNDRY CUP, after 1 storm

#  Neighbour     Points  Played  Won  Soaked  Splashes  Stampedes  Habit
1  The Major     13,166       8    1       0         4          1  run when seconds 15 or runners 3
2  Bald Derek    12,687       8    2       1         4          0  run when drops 1
3  Mrs Nimbus    11,798       8    0      12         0          1  run carefully when clouds 7
4  Gran          11,087       8    1      17         0          1  bluff when seconds 4, run carefully when clouds 7 and runners 1 or Bald Derek runs and clouds 6 or drops 3
5  Nervous Nell  10,285       8    0       6         4          0  run when runners 1
6  Auntie Pru    10,160       8    1       7         4          0  run when clouds 6 and runners 1
7  Sly Sid        8,916       8    1      14         4          5  bluff when clouds 5, run when drops 2
8  Dot            8,363       8    2      15         3          0  run when runners 2

HIGHLIGHT: Match 7 of 8, with 3 lead changes

Garden  Neighbour     Points  Washing
     1  Dot                0  pants rain, shirt rain, sheet rain, sock rain, sock rain, sheet rain
     2  Nervous Nell       0  pants rain, shirt rain, sock rain, sock rain, sheet rain, sheet rain
     3  Sly Sid          402  sheet rain, sheet rain, shirt 402, sock pool, sock pool, pants pool
     4  Auntie Pru      2257  sock 194, sheet 594, pants 203, shirt 414, sheet 636, sock 216
     5  Bald Derek      2226  sheet 579, pants 198, sock 201, sheet 615, shirt 420, sock 213
     6  The Major       1352  sheet 492, shirt 338, sheet 522, pants pool, sock pool, sock pool
     7  Mrs Nimbus      1549  sheet 558, pants 192, sock 196, sheet 603, sock rain, shirt rain
     8  Gran            1721  pants 205, sock 209, sheet 642, sock 219, shirt 446, sheet rain

INQUIRY: The Major started it, and 3 neighbours followed.
