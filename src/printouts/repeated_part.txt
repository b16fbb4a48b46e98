THE BACK GARDEN LAUNDRY CUP, after 1 storm

#  Neighbour     Points  Played  Won  Soaked  Splashes  Stampedes  Habit
1  Bald Derek    14,091       8    2       0         4          1  run when drops 1
2  Vi            13,389       8    0       0         0          0  run carefully when runners 1 and seconds 12 or seconds 12 or runners 2 or seconds 12
3  Sly Sid       13,245       8    4       9         4          2  bluff when clouds 5, run when drops 2
4  The Major     11,486       8    1       0         4          0  run when seconds 15 or runners 3
5  Auntie Pru    10,424       8    0       0         4          0  run when clouds 6 and runners 1
6  Mrs Nimbus     9,968       8    0       0         0          5  run carefully when clouds 7
7  Nervous Nell   9,265       8    0       0         4          0  run when runners 1
8  Dot            8,804       8    1      10         3          0  run when runners 2

REPLAY: Match 7 of 8, with 0 lead changes

Garden  Neighbour     Points  Washing
     1  Sly Sid         2289  shirt 396, sheet 609, sock 207, sock 210, pants 213, sheet 654
     2  Bald Derek      1404  sock 193, pants 196, shirt 400, sheet 615, sheet pool, sock pool
     3  Auntie Pru      1691  sheet 435, sock 149, sock 152, shirt 310, sheet 480, pants 165
     4  Nervous Nell    1161  sock 138, shirt 282, sheet 438, sock 150, pants 153, sheet pool
     5  The Major       1835  sock 156, sheet 480, shirt 330, pants 169, sock 172, sheet 528
     6  Mrs Nimbus      1342  sock 97, sheet 306, sheet 330, pants 116, shirt 326, sock 167
     7  Vi              1847  sock 139, sock 142, shirt 292, sheet 456, sheet 609, pants 209
     8  Dot             1757  sock 148, pants 151, shirt 310, sock 158, sheet 486, sheet 504

INQUIRY: Mrs Nimbus started it, and 4 neighbours followed.

FORM: Vi

Match  Garden  Place  Points  Rain  Pool   Ran  Because     Saw
    1       5      2   1,809     0     0  12.0  seconds 12  -
    2       4      3   1,406     0     0   8.4  runners 2   Nervous Nell, Mrs Nimbus
    3       3     =2   1,783     0     0  12.0  seconds 12  -
    4       2      5   1,181     0     0   5.9  runners 2   Mrs Nimbus, Dot, Sly Sid
    5       1      2   1,763     0     0  12.0  seconds 12  -
    6       8      3   1,796     0     0  12.0  seconds 12  -
    7       7      2   1,847     0     0  12.0  seconds 12  -
    8       6      3   1,804     0     0  12.0  seconds 12  -

Because                   Matches  Won  Points  Rain  Pool  Average
runners 1 and seconds 12        0    0       0     0     0        -
seconds 12                      6    0  10,802     0     0    1,800
runners 2                       2    0   2,587     0     0    1,293
seconds 12                      0    0       0     0     0        -
never                           0    0       0     0     0        -
all                             8    0  13,389     0     0    1,673
