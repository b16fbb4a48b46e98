THE BACK GARDEN LAUNDRY CUP, after 1 storm

#  Neighbour      Points  Played  Won  Soaked  Splashes  Stampedes  Habit
1  Sly Sid        18,757       8    2       5         1          2  bluff when clouds 5, run when drops 2
2  Bald Derek     18,415       8    4       0         1          1  run when drops 1
3  Auntie Pru     15,632       8    1       0         1          0  run when clouds 6 and runners 1
4  The Major      14,520       8    1       0         1          0  run when seconds 15 or runners 3
5  Mrs Nimbus     14,209       8    0       0         0          5  run carefully when clouds 7
6  Nervous Nell   11,912       8    0       0         1          0  run when runners 1
7  Tom and Jerry   8,818       8    0      28         0          0  run carefully when drops 2
8  Dot             4,771       8    0      33         1          0  run when runners 2

REPLAY: Match 5 of 8, with 2 lead changes

Garden  Neighbour      Points  Washing
     1  Sly Sid          2479  shirt 430, sock 218, pants 221, sheet 678, sock 230, sheet 702
     2  Auntie Pru       2083  sock 178, shirt 362, pants 185, sheet 570, sheet 588, sock 200
     3  The Major        1020  pants 164, sheet 507, sock 173, sock 176, sheet pool, shirt pool
     4  Bald Derek       2621  sock 228, sheet 696, shirt 474, sheet 726, pants 247, sock 250
     5  Nervous Nell     1782  sock 151, sock 154, sheet 474, shirt 326, sheet 504, pants 173
     6  Mrs Nimbus       1865  pants 144, sock 148, sheet 459, sheet 483, shirt 418, sock 213
     7  Tom and Jerry    2062  sheet 753, sheet 777, sock 264, pants 268, sock rain, shirt rain
     8  Dot                 0  sock rain, pants rain, sock rain, sheet rain, sheet rain, shirt rain

INQUIRY: Mrs Nimbus started it, and 1 neighbour followed.

FORM: Tom and Jerry

Match  Garden  Place  Points   Rain  Pool   Ran  Because  Saw
    1       3      6   1,208  1,607     0  21.5  drops 2  -
    2       2      7     747  2,092     0  21.6  drops 2  -
    3       1      7   1,602  1,045     0  20.0  drops 2  -
    4       8      7   1,391  1,815     0  24.9  drops 2  -
    5       7      4   2,062    928     0  23.3  drops 2  -
    6       6      7     514  2,523     0  23.5  drops 2  -
    7       5      6   1,048  1,995     0  23.8  drops 2  -
    8       4      7     246  2,705     0  22.8  drops 2  -

Because  Matches  Won  Points    Rain  Pool  Average
drops 2        8    0   8,818  14,710     0    1,102
never          0    0       0       0     0        -
all            8    0   8,818  14,710     0    1,102
