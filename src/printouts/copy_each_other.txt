THE BACK GARDEN LAUNDRY CUP, after 1 storm

#  Neighbour     Points  Played  Won  Soaked  Splashes  Stampedes  Habit
1  Bald Derek    15,316       9    2       1         4          1  run when drops 1
2  The Major     15,113       9    0       0         4          2  run when seconds 15 or runners 3
3  Nervous Nell  14,464       9    1       0         4          0  run when runners 1
4  Mrs Nimbus    13,049       9    0      14         0          4  run carefully when clouds 7
5  Auntie Pru    12,607       9    3       9         4          0  run when clouds 6 and runners 1
6  Sly Sid       11,611       9    3      14         4          2  bluff when clouds 5, run when drops 2
7  Dot            6,217       9    0      29         3          0  run when runners 2
8  Vi                 0       9    0      54         0          0  run when Len runs
8  Len                0       9    0      54         0          0  run when Vi runs

HIGHLIGHT: Match 1 of 9, with 2 lead changes

Garden  Neighbour     Points  Washing
     1  Auntie Pru         0  pants rain, shirt rain, sheet rain, sock rain, sock rain, sheet rain
     2  Vi                 0  pants rain, shirt rain, sock rain, sock rain, sheet rain, sheet rain
     3  Dot                0  sheet rain, sheet rain, shirt rain, sock pool, sock pool, pants pool
     4  Bald Derek      2312  sock 199, sheet 609, pants 208, shirt 424, sheet 651, sock 221
     5  Len                0  sheet rain, pants rain, sock rain, sheet rain, shirt rain, sock rain
     6  Mrs Nimbus      1944  sheet 531, shirt 366, sheet 567, pants 238, sock 242, sock rain
     7  Nervous Nell    1489  sheet 540, pants 185, sock 188, sheet 576, sock pool, shirt pool
     8  Sly Sid          465  pants 231, sock 234, sheet rain, sock rain, shirt rain, sheet pool
     9  The Major       1947  sock 166, sheet 510, sock 174, pants 177, sheet 546, shirt 374

INQUIRY: Mrs Nimbus started it, and 3 neighbours followed.

FORM: Vi

Match  Garden  Place  Points   Rain  Pool  Ran  Because  Saw
    1       2     =6       0  2,628     0    -  never    -
    2       1     =8       0  2,505     0    -  never    -
    3       9     =6       0  3,121     0    -  never    -
    4       8     =7       0  3,029     0    -  never    -
    5       7     =7       0  2,944     0    -  never    -
    6       6     =8       0  2,899     0    -  never    -
    7       5     =8       0  2,843     0    -  never    -
    8       4     =7       0  2,743     0    -  never    -
    9       3     =8       0  2,650     0    -  never    -

Because   Matches  Won  Points    Rain  Pool  Average
Len runs        0    0       0       0     0        -
never           9    0       0  25,362     0        0
all             9    0       0  25,362     0        0
