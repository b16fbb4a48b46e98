THE BACK GARDEN LAUNDRY CUP, after 1 storm

#  Neighbour     Points  Played  Won  Soaked  Splashes  Stampedes  Habit
1  Bald Derek    18,624       8    4       0         2          0  run when drops 1
2  Sly Sid       17,278       8    3       7         2          2  bluff when clouds 5, run when drops 2
3  Mrs Nimbus     8,726       8    0       0         0          1  run carefully when clouds 7
4  The Major      8,550       8    1       0         2          0  run when seconds 15 or runners 3
5  Gran           8,165       8    0       0         0          5  run carefully when Sly Sid runs or clouds 5
6  Auntie Pru     8,007       8    0       0         2          0  run when clouds 6 and runners 1
7  Dot            6,970       8    0       0         2          0  run when runners 2
8  Nervous Nell   6,808       8    0       0         2          0  run when runners 1

REPLAY: Match 8 of 8, with 0 lead changes

Garden  Neighbour     Points  Washing
     1  Sly Sid          430  pants 209, sheet rain, sock rain, sock 221, sheet pool, shirt pool
     2  The Major       1033  pants 83, sheet 264, sock 92, shirt 190, sock 98, sheet 306
     3  Mrs Nimbus       997  shirt 118, sheet 195, sock 70, sheet 360, sock 125, pants 129
     4  Auntie Pru       396  shirt 124, sock 65, sheet 207, sheet pool, sock pool, pants pool
     5  Nervous Nell     844  sock 65, pants 68, sock 71, shirt 148, sheet 237, sheet 255
     6  Bald Derek      2720  sock 237, shirt 480, sheet 735, sheet 753, pants 256, sock 259
     7  Dot              963  pants 76, shirt 160, sock 83, sock 86, sheet 270, sheet 288
     8  Gran             764  sock 45, sheet 150, shirt 112, sock 60, pants 64, sheet 333

INQUIRY: Sly Sid started it with an empty basket, and 5 neighbours followed.

FORM: Gran

Match  Garden  Place  Points  Rain  Pool  Ran  Because       Saw
    1       7      3   1,246     0     0  7.0  clouds 5      -
    2       6      6   1,239     0     0  6.3  clouds 5      -
    3       5      6   1,124     0     0  5.6  clouds 5      -
    4       4      6   1,071     0     0  4.8  clouds 5      -
    5       3      6     997     0     0  4.0  clouds 5      -
    6       2      6     859     0     0  3.3  clouds 5      -
    7       1      6     865     0     0  2.6  clouds 5      -
    8       8      6     764     0     0  2.7  Sly Sid runs  Sly Sid

Because       Matches  Won  Points  Rain  Pool  Average
Sly Sid runs        1    0     764     0     0      764
clouds 5            7    0   7,401     0     0    1,057
never               0    0       0     0     0        -
all                 8    0   8,165     0     0    1,020
