THE BACK GARDEN LAUNDRY CUP, after 1 storm

#  Neighbour     Points  Played  Won  Soaked  Splashes  Stampedes  Habit
1  The Major     13,166       8    1       0         4          1  run when seconds 15 or runners 3
2  Bald Derek    12,687       8    1       1         4          0  run when drops 1
3  Mrs Nimbus    11,798       8    0      12         0          1  run carefully when clouds 7
4  Nervous Nell  11,189       8    0       6         4          0  run when runners 1
5  Gran          10,929       8    2       9         4          0  bluff when Mrs Nimbus runs and runners 1, run when drops 2
6  Auntie Pru    10,160       8    1       7         4          0  run when clouds 6 and runners 1
7  Dot            9,311       8    2      15         3          0  run when runners 2
8  Sly Sid        8,916       8    1      14         4          6  bluff when clouds 5, run when drops 2

REPLAY: Match 2 of 8, with 1 lead change

Garden  Neighbour     Points  Washing
     1  Auntie Pru      1433  pants 119, shirt 246, sheet 384, sock 132, sock 135, sheet 417
     2  Bald Derek       930  pants 73, shirt 154, sock 80, sock 83, sheet 261, sheet 279
     3  The Major       1352  sheet 492, sheet 510, shirt 350, sock pool, sock pool, pants pool
     4  Mrs Nimbus      1225  sock 167, sheet 516, pants 178, shirt 364, sheet rain, sock rain
     5  Gran            2292  sheet 597, pants 204, sock 207, sheet 633, shirt 432, sock 219
     6  Dot             1544  sheet 564, shirt 386, sheet 594, pants pool, sock pool, sock pool
     7  Nervous Nell    1505  sheet 546, pants 187, sock 190, sheet 582, sock pool, shirt pool
     8  Sly Sid          465  pants 231, sock 234, sheet rain, sock rain, shirt rain, sheet pool

INQUIRY: Sly Sid started it with an empty basket, and 2 neighbours followed.

FORM: Gran

Match  Garden  Place  Points   Rain  Pool   Ran  Because  Saw
    1       6      8       0  1,784   708  20.6  drops 2  -
    2       5      1   2,292      0     0  19.1  drops 2  -
    3       4      1   2,345      0     0  19.1  drops 2  -
    4       3      7     402  1,158   621  17.6  drops 2  -
    5       2      3   2,041      0     0  16.7  drops 2  -
    6       1      3   1,781    378     0  17.0  drops 2  -
    7       8      3   1,839      0   723  21.7  drops 2  -
    8       7      7     229  1,612   726  21.3  drops 2  -

Because  Matches  Won  Points   Rain   Pool  Average
drops 2        8    2  10,929  4,932  2,778    1,366
never          0    0       0      0      0        -
all            8    2  10,929  4,932  2,778    1,366
