THE BACK GARDEN LAUNDRY CUP, after 1 storm

#  Neighbour     Points  Played  Won  Soaked  Splashes  Stampedes  Habit
1  The Major     13,507       9    1       0         4          0  run when seconds 15 or runners 3
2  Dot           13,270       9    3       0         4          0  run when runners 2
3  Bald Derek    12,974       9    1       2         4          0  run when drops 1
4  Len           12,431       9    1       0         4          0  run when clouds 9
5  Vi            12,371       9    0       0         4          0  run when Len runs and clouds 6 or clouds 9
6  Sly Sid       11,901       9    3       9         4          8  bluff when clouds 5, run when drops 2
7  Mrs Nimbus     9,407       9    0       0         0          1  run carefully when clouds 7
8  Nervous Nell   7,306       9    0       0         4          0  run when runners 1
9  Auntie Pru     6,222       9    0       0         4          0  run when clouds 6 and runners 1

REPLAY: Match 9 of 9, with 1 lead change

Garden  Neighbour     Points  Washing
     1  Len             1374  pants 114, sock 117, shirt 240, sheet 375, sheet 393, sock 135
     2  Bald Derek      1825  pants 155, sock 158, sheet 486, shirt 334, sheet 516, sock 176
     3  Nervous Nell     637  sock 85, shirt 176, sock 91, sheet 285, sheet pool, pants pool
     4  Sly Sid         2010  sheet 519, pants 178, shirt 364, sock 185, sock 188, sheet 576
     5  Auntie Pru       823  sock 64, sheet 204, shirt 146, pants 77, sheet 246, sock 86
     6  Mrs Nimbus      1038  sheet 216, sheet 240, sock 85, sock 88, shirt 270, pants 139
     7  The Major       1203  pants 165, shirt 338, sheet 522, sock 178, sheet pool, sock pool
     8  Dot             1300  sock 179, sheet 549, pants 188, shirt 384, sheet pool, sock pool
     9  Vi              1039  shirt 336, pants 172, sheet 531, sheet pool, sock pool, sock pool

INQUIRY: Sly Sid started it with an empty basket, and 2 neighbours followed.

FORM: Vi

Match  Garden  Place  Points  Rain  Pool   Ran  Because                Saw
    1       8      4   1,251     0   764  15.7  clouds 9               -
    2       7      6   1,189     0   724  14.8  clouds 9               -
    3       6      4   1,765     0     0  13.9  clouds 9               -
    4       5      3   1,725     0     0  13.2  clouds 9               -
    5       4      4   1,614     0     0  12.4  clouds 9               -
    6       3      6     952     0   589  11.5  clouds 9               -
    7       2      5   1,462     0     0  10.7  clouds 9               -
    8       1      3   1,374     0     0   9.9  clouds 9               -
    9       9      6   1,039     0   926  15.4  Len runs and clouds 6  Len

Because                Matches  Won  Points  Rain   Pool  Average
Len runs and clouds 6        1    0   1,039     0    926    1,039
clouds 9                     8    0  11,332     0  2,077    1,416
never                        0    0       0     0      0        -
all                          9    0  12,371     0  3,003    1,374
