THE BACK GARDEN LAUNDRY CUP, after 1 storm

#  Neighbour     Points  Played  Won  Soaked  Splashes  Stampedes  Habit
1  Mrs Nimbus    11,106       8    3       0         0          4  run carefully when clouds 7
2  Auntie Pru     7,996       8    1       0         6          0  run when clouds 6 and runners 1
3  Nervous Nell   6,179       8    2      13         6          0  run when runners 1
4  The Major      5,894       8    1      16         6          2  run when seconds 15 or runners 3
5  Dot            3,542       8    1      21         6          0  run when runners 2
6  Bald Derek     1,574       8    0      31         6          1  run when drops 1
7  Gran           1,073       8    0      32         6          0  run when Bald Derek runs and runners 1
8  Sly Sid            0       8    0      35         6          1  bluff when clouds 5, run when drops 2

REPLAY: Match 4 of 8, with 1 lead change

Garden  Neighbour     Points  Washing
     1  Dot                0  shirt rain, pants rain, sock rain, sock rain, sheet rain, sheet pool
     2  Gran               0  sock rain, sock rain, shirt rain, sheet rain, sheet rain, pants rain
     3  Nervous Nell       0  pants rain, shirt rain, sheet rain, sock rain, sheet pool, sock pool
     4  The Major          0  sheet rain, sheet rain, pants rain, shirt pool, sock pool, sock pool
     5  Bald Derek         0  sock rain, sheet rain, pants rain, sock rain, sheet pool, shirt pool
     6  Sly Sid            0  sock rain, sheet rain, shirt rain, sock rain, pants rain, sheet rain
     7  Auntie Pru       731  pants 116, sheet 363, shirt 252, sheet pool, sock pool, sock pool
     8  Mrs Nimbus      1687  shirt 252, sock 130, sock 133, sheet 414, sheet 564, pants 194

INQUIRY: Bald Derek started it, and 2 neighbours followed.

FORM: Gran

Match  Garden  Place  Points   Rain  Pool   Ran  Because                        Saw
    1       5     =5       0  2,386     0  19.4  Bald Derek runs and runners 1  Bald Derek
    2       4     =5       0  2,330     0  19.4  Bald Derek runs and runners 1  Bald Derek
    3       3     =6       0  2,252     0  19.4  Bald Derek runs and runners 1  Bald Derek
    4       2     =3       0  2,210     0  18.7  Bald Derek runs and runners 1  Bald Derek
    5       1     =5       0  2,156     0  17.6  Bald Derek runs and runners 1  Bald Derek
    6       8     =4       0  1,523   917  19.7  Bald Derek runs and runners 1  Bald Derek
    7       7      3   1,073      0   951  15.9  Bald Derek runs and runners 1  Bald Derek
    8       6     =6       0  2,543     0  21.0  Bald Derek runs and runners 1  Bald Derek

Because                        Matches  Won  Points    Rain   Pool  Average
Bald Derek runs and runners 1        8    0   1,073  15,400  1,868      134
never                                0    0       0       0      0        -
all                                  8    0   1,073  15,400  1,868      134
