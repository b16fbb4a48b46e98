THE BACK GARDEN LAUNDRY CUP, after 1 storm

#  Neighbour     Points  Played  Won  Soaked  Splashes  Stampedes  Habit
1  Mrs Nimbus    10,892       7    2       3         0          1  run carefully when clouds 7
2  Sly Sid        9,994       7    2       0         4          1  bluff when clouds 5, run when drops 2
3  Bald Derek     9,780       7    2       0         4          4  run when drops 1
4  Auntie Pru     9,508       7    1       6         3          0  run when clouds 6 and runners 1
5  The Major      9,426       7    0       3         4          0  run when seconds 15 or runners 3
6  Nervous Nell   4,674       7    0      18         4          0  run when runners 1
7  Dot            2,116       7    0      32         2          0  run when runners 2

REPLAY: Match 5 of 7, with 1 lead change

Garden  Neighbour     Points  Washing
     1  Bald Derek      1487  sock 124, sheet 384, pants 133, shirt 274, sock 140, sheet 432
     2  The Major       1406  sock 165, sock 168, sheet 516, sheet rain, pants 183, shirt 374
     3  Sly Sid         1174  shirt 280, sheet 435, pants 150, sock 153, sock 156, sheet pool
     4  Mrs Nimbus       828  pants 131, sheet 411, shirt 286, sheet rain, sock rain, sock rain
     5  Nervous Nell       0  shirt rain, sheet rain, sheet rain, sock rain, pants rain, sock rain
     6  Dot                0  sheet rain, sock rain, pants rain, shirt rain, sock rain, sheet rain
     7  Auntie Pru         0  shirt rain, sheet rain, sock rain, pants rain, sheet rain, sock rain

INQUIRY: Sly Sid went first, but nobody followed.
