THE BACK GARDEN LAUNDRY CUP, after 1 storm

#  Neighbour     Points  Played  Won  Soaked  Splashes  Stampedes  Habit
1  The Major     13,166       8    1       0         4          2  run when seconds 15 or runners 3
2  Bald Derek    12,687       8    1       1         4          0  run when drops 1
3  Mrs Nimbus    11,798       8    0      12         0          0  run carefully when clouds 7
4  Nervous Nell  11,317       8    0       6         4          0  run when runners 1
5  Auntie Pru    10,160       8    2       7         4          0  run when clouds 6 and runners 1
6  Sly Sid        8,916       8    1      14         4          6  bluff when clouds 5, run when drops 2
7  Dot            8,862       8    1      16         3          0  run when runners 2
8  Gran           5,981       8    2      27         2          0  run when Dot runs and Dot runs and runners 1 and runners 2

REPLAY: Match 1 of 8, with 2 lead changes

Garden  Neighbour     Points  Washing
     1  Sly Sid         1781  pants 185, shirt rain, sheet 582, sock 198, sock 201, sheet 615
     2  Auntie Pru      1513  pants 126, shirt 260, sock 133, sock 136, sheet 420, sheet 438
     3  Bald Derek       584  sheet 204, sheet 222, shirt 158, sock pool, sock pool, pants pool
     4  The Major       1949  sock 166, sheet 510, pants 175, shirt 358, sheet 552, sock 188
     5  Mrs Nimbus      1649  sheet 507, pants 175, sock 179, sheet 552, shirt rain, sock 236
     6  Gran            1608  sheet 588, shirt 402, sheet 618, pants pool, sock pool, sock pool
     7  Dot             1569  sheet 570, pants 195, sock 198, sheet 606, sock pool, shirt pool
     8  Nervous Nell    1711  pants 206, sock 209, sheet 639, sock 217, shirt 440, sheet pool

INQUIRY: The Major started it, and 3 neighbours followed.

FORM: Gran

Match  Garden  Place  Points   Rain  Pool   Ran  Because                                            Saw
    1       6      5   1,608      0   642  18.2  Dot runs and Dot runs and runners 1 and runners 2  Sly Sid, The Major, Mrs Nimbus, Dot
    2       5      1   2,226      0     0  18.0  Dot runs and Dot runs and runners 1 and runners 2  The Major, Mrs Nimbus, Dot
    3       4      1   2,147      0     0  16.8  Dot runs and Dot runs and runners 1 and runners 2  Dot, Nervous Nell
    4       3     =7       0  1,632   648  18.5  Dot runs and Dot runs and runners 1 and runners 2  Dot, Nervous Nell
    5       2     =7       0  2,459     0  19.7  Dot runs and Dot runs and runners 1 and runners 2  Dot, Nervous Nell, Sly Sid
    6       1      8       0  2,368     0  18.9  Dot runs and Dot runs and runners 1 and runners 2  Dot, Auntie Pru, The Major
    7       8     =6       0  3,029     0     -  never                                              -
    8       7     =7       0  2,944     0     -  never                                              -

Because                                            Matches  Won  Points    Rain   Pool  Average
Dot runs and Dot runs and runners 1 and runners 2        6    2   5,981   6,459  1,290      996
never                                                    2    0       0   5,973      0        0
all                                                      8    2   5,981  12,432  1,290      747
