THE BACK GARDEN LAUNDRY CUP, after 1 storm

#  Neighbour     Points  Played  Won  Soaked  Splashes  Stampedes  Habit
1  Mrs Nimbus    16,719       9    3       0         0          3  run carefully when clouds 7
2  Bald Derek    14,600       9    1       0         5          0  run when drops 1
3  Sly Sid       13,611       9    3       7         5          2  bluff when clouds 5, run when drops 2
4  The Major     10,414       9    0       0         5          0  run when seconds 15 or runners 3
5  Auntie Pru    10,365       9    1       0         5          0  run when clouds 6 and runners 1
6  Nervous Nell   8,197       9    1       4         5          0  run when runners 1
7  Dot            5,567       9    0      18         4          0  run when runners 2
8  Rip                0       9    0      54         0          4  bluff when seconds 3, run when drops 14
8  Van                0       9    0      54         0          0  run when seconds 999

REPLAY: Match 9 of 9, with 1 lead change

Garden  Neighbour     Points  Washing
     1  Sly Sid         1339  shirt 320, pants 164, sock 167, sheet 513, sock 175, sheet pool
     2  Auntie Pru       527  pants 37, sock 40, sheet 132, sock 48, sheet 156, shirt 114
     3  The Major        288  sock 43, shirt 92, sheet 153, sheet pool, sock pool, pants pool
     4  Mrs Nimbus      1707  shirt 262, pants 135, sock 139, sock 142, sheet 441, sheet 588
     5  Nervous Nell     474  sock 33, shirt 72, sheet 123, sheet 141, sock 51, pants 54
     6  Dot                0  sock rain, sock rain, sheet rain, sheet rain, shirt rain, pants rain
     7  Van                0  sheet rain, sock rain, sheet rain, pants rain, shirt rain, sock rain
     8  Bald Derek      1266  sheet 624, shirt 426, sock 216, sheet pool, pants pool, sock pool
     9  Rip                0  shirt rain, sock rain, sheet rain, sheet rain, sock rain, pants rain

INQUIRY: Sly Sid started it with an empty basket, and 3 neighbours followed.

FORM: Rip

Match  Garden  Place  Points   Rain  Pool  Ran  Because  Saw
    1       8     =8       0  2,984     0    -  never    -
    2       7     =8       0  2,905     0    -  never    -
    3       6     =8       0  2,866     0    -  never    -
    4       5     =8       0  2,759     0    -  never    -
    5       4     =8       0  2,673     0    -  never    -
    6       3     =7       0  2,597     0    -  never    -
    7       2     =8       0  2,502     0    -  never    -
    8       1     =6       0  2,469     0    -  never    -
    9       9     =7       0  3,071     0    -  never    -

Because   Matches  Won  Points    Rain  Pool  Average
drops 14        0    0       0       0     0        -
never           9    0       0  24,826     0        0
all             9    0       0  24,826     0        0
