THE BACK GARDEN LAUNDRY CUP, after 1 storm

#  Neighbour     Points  Played  Won  Soaked  Splashes  Stampedes  Habit
1  Mrs Nimbus    16,730       8    0       0         0          4  run carefully when clouds 7
2  Bald Derek    15,162       8    3       1         4          0  run when drops 1
3  Nervous Nell  13,657       8    1       6         3          0  run when runners 1
4  Auntie Pru    13,518       8    1       6         3          0  run when clouds 6 and runners 1
5  The Major     12,807       8    0       0         4          3  run when seconds 15 or runners 3
6  Sly Sid       12,228       8    3       9         4          1  bluff when clouds 5, run when drops 2
7  Gran          10,697       8    0      12         3          0  run when runners 2 or Dot runs
8  Dot            9,039       8    0      18         3          0  run when runners 2

HIGHLIGHT: Match 7 of 8, with 1 lead change

Garden  Neighbour     Points  Washing
     1  Mrs Nimbus      1800  sheet 411, sock 142, shirt 292, pants 150, sheet 600, sock 205
     2  Gran            1019  sock 198, shirt 402, pants 205, sheet rain, sock 214, sheet pool
     3  Sly Sid         2326  sheet 609, sock 207, sheet 633, sock 215, pants 218, shirt 444
     4  The Major       1353  sheet 489, pants 168, sock 171, sheet 525, shirt pool, sock pool
     5  Dot             2224  shirt 382, pants 195, sock 198, sock 201, sheet 615, sheet 633
     6  Nervous Nell    2609  sock 226, sheet 690, pants 235, sheet 720, sock 244, shirt 494
     7  Auntie Pru      2681  sock 232, pants 235, sock 238, sheet 726, sheet 744, shirt 506
     8  Bald Derek       978  sock 237, sheet rain, sheet 741, shirt pool, sock pool, pants pool

INQUIRY: Mrs Nimbus started it, and 4 neighbours followed.

FORM: Gran

Match  Garden  Place  Points   Rain  Pool   Ran  Because    Saw
    1       8      8       0  3,227     0     -  never      -
    2       7      3   2,241      0     0  17.7  runners 2  Mrs Nimbus, Sly Sid
    3       6      3   2,125      0     0  16.6  runners 2  Sly Sid, The Major
    4       5      3   2,026      0     0  15.9  runners 2  Mrs Nimbus, Sly Sid
    5       4      5   1,465      0   585  16.4  runners 2  Mrs Nimbus, The Major
    6       3      5   1,821    648     0  20.4  runners 2  Bald Derek, The Major
    7       2      7   1,019    630   654  18.3  Dot runs   Dot
    8       1      8       0  1,464   888  19.2  runners 2  Sly Sid, Dot, Nervous Nell

Because    Matches  Won  Points   Rain   Pool  Average
runners 2        6    0   9,678  2,112  1,473    1,613
Dot runs         1    0   1,019    630    654    1,019
never            1    0       0  3,227      0        0
all              8    0  10,697  5,969  2,127    1,337
