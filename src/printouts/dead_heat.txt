THE BACK GARDEN LAUNDRY CUP, after 2 storms

#  Neighbour     Points  Played  Won  Soaked  Splashes  Stampedes  Habit
1  The Major     22,140      14    4       0         7          3  run when seconds 15 or runners 3
2  Bald Derek    22,038      14    5      18         7          2  run when drops 1
3  Mrs Nimbus    21,313      14    1       3         0          9  run carefully when clouds 7
4  Auntie Pru    21,128      14    1      12         6          0  run when clouds 6 and runners 1
5  Nervous Nell  18,082      14    0       6         6          0  run when runners 1
6  Dot           15,106      14    1      28         6          0  run when runners 2
7  Sly Sid       10,929      14    1      47         7          0  bluff when clouds 5, run when drops 2

REPLAY: Match 13 of 14, with 0 lead changes

Garden  Neighbour     Points  Washing
     1  Sly Sid         2103  sock rain, shirt 404, sheet 621, sheet 639, pants 218, sock 221
     2  The Major       1347  sheet 489, sheet 507, pants 174, sock 177, shirt pool, sock pool
     3  Auntie Pru      2294  sock 197, sock 200, sheet 612, shirt 418, pants 213, sheet 654
     4  Nervous Nell    1663  pants 200, sock 203, sheet 621, sock 211, shirt 428, sheet pool
     5  Mrs Nimbus      2294  sock 184, sheet 567, sock 194, sheet 597, pants 248, shirt 504
     6  Dot             2270  shirt 392, sock 199, sock 202, sheet 618, pants 211, sheet 648
     7  Bald Derek      1891  sheet 693, shirt 472, sock 239, sock 242, pants 245, sheet pool

INQUIRY: Mrs Nimbus started it, and 3 neighbours followed.

FORM: Auntie Pru

Match  Garden  Place  Points   Rain  Pool   Ran  Because                 Saw
    1       6     =3       0  3,184     0  28.1  clouds 6 and runners 1  Bald Derek, Dot
    2       5      3   1,578      0   627  17.4  clouds 6 and runners 1  Mrs Nimbus
    3       4      3   1,282      0   784  16.6  clouds 6 and runners 1  Mrs Nimbus, The Major
    4       3      4   1,077      0   960  15.8  clouds 6 and runners 1  Dot, Mrs Nimbus, Bald Derek
    5       2      2   1,938      0     0  14.9  clouds 6 and runners 1  Dot, Mrs Nimbus
    6       1      1   1,811      0     0  14.0  clouds 6 and runners 1  Mrs Nimbus
    7       7     =4       0  3,304     0  29.9  clouds 6 and runners 1  Dot
    8       1      2   2,192      0     0  17.4  clouds 6 and runners 1  Nervous Nell, Mrs Nimbus
    9       7      6   1,579      0   633  18.0  clouds 6 and runners 1  The Major
   10       6      2   2,160      0     0  17.2  clouds 6 and runners 1  Sly Sid, The Major
   11       5      3   2,183      0     0  17.3  clouds 6 and runners 1  Nervous Nell
   12       4      6   1,527      0   606  16.7  clouds 6 and runners 1  The Major
   13       3     =1   2,294      0     0  18.2  clouds 6 and runners 1  Mrs Nimbus
   14       2      6   1,507      0   603  17.0  clouds 6 and runners 1  Mrs Nimbus

Because                 Matches  Won  Points   Rain   Pool  Average
clouds 6 and runners 1       14    1  21,128  6,488  4,213    1,509
never                         0    0       0      0      0        -
all                          14    1  21,128  6,488  4,213    1,509
