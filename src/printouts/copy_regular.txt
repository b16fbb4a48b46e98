THE BACK GARDEN LAUNDRY CUP, after 1 storm

#  Neighbour     Points  Played  Won  Soaked  Splashes  Stampedes  Habit
1  Sly Sid       14,504       8    3       0         1          3  bluff when clouds 5, run when drops 2
2  Bald Derek    13,740       8    5       0         1          0  run when drops 1
3  Gran          13,453       8    0       0         1          0  run when Bald Derek runs or drops 1
4  The Major      8,086       8    0       2         1          0  run when seconds 15 or runners 3
5  Dot            8,002       8    0       2         1          0  run when runners 2
6  Mrs Nimbus     7,098       8    0       0         0          5  run carefully when clouds 7
7  Auntie Pru     6,327       8    0       0         1          0  run when clouds 6 and runners 1
8  Nervous Nell   5,622       8    0       0         1          0  run when runners 1

REPLAY: Match 6 of 8, with 0 lead changes

Garden  Neighbour     Points  Washing
     1  Bald Derek      1515  sock 126, pants 129, sock 132, sheet 408, shirt 282, sheet 438
     2  Mrs Nimbus       672  pants 36, sock 40, sheet 135, sock 50, shirt 108, sheet 303
     3  Nervous Nell     761  sheet 180, sock 64, pants 67, sock 70, sheet 222, shirt 158
     4  The Major        873  sock 68, shirt 142, pants 75, sheet 240, sheet 258, sock 90
     5  Dot              885  sock 68, sock 71, pants 74, sheet 237, shirt 168, sheet 267
     6  Sly Sid         2010  sock 171, pants 174, sock 177, shirt 360, sheet 555, sheet 573
     7  Auntie Pru       843  sock 66, shirt 138, sock 72, sheet 228, pants 81, sheet 258
     8  Gran             979  sock 133, sock 136, shirt 278, sheet 432, sheet pool, pants pool

INQUIRY: Sly Sid started it with an empty basket, and 4 neighbours followed.

FORM: Gran

Match  Garden  Place  Points  Rain  Pool   Ran  Because          Saw
    1       5      2   1,908     0     0  14.5  drops 1          -
    2       4      2   1,830     0     0  13.9  drops 1          -
    3       3      2   1,762     0     0  13.7  drops 1          -
    4       2      2   1,583     0     0  11.9  drops 1          -
    5       1      3   1,515     0     0  11.2  drops 1          -
    6       8      3     979     0   605  11.8  Bald Derek runs  Bald Derek
    7       7      2   1,965     0     0  15.3  drops 1          -
    8       6      2   1,911     0     0  14.7  drops 1          -

Because          Matches  Won  Points  Rain  Pool  Average
Bald Derek runs        1    0     979     0   605      979
drops 1                7    0  12,474     0     0    1,782
never                  0    0       0     0     0        -
all                    8    0  13,453     0   605    1,681
