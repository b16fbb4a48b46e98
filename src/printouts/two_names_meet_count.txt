THE BACK GARDEN LAUNDRY CUP, after 1 storm

#  Neighbour     Points  Played  Won  Soaked  Splashes  Stampedes  Habit
1  Mrs Nimbus    14,471       8    3       0         0          2  run carefully when clouds 7
2  Bald Derek    12,058       8    0       0         5          0  run when drops 1
3  Gran          11,863       8    2       0         5          0  run when runners 2 and Sly Sid runs and Nervous Nell runs or clouds 9
4  Sly Sid       10,915       8    2       7         5          6  bluff when clouds 5, run when drops 2
5  The Major     10,294       8    0       0         5          0  run when seconds 15 or runners 3
6  Dot            7,781       8    1       8         4          0  run when runners 2
7  Nervous Nell   6,394       8    0       3         5          0  run when runners 1
8  Auntie Pru     4,825       8    0       6         5          0  run when clouds 6 and runners 1

REPLAY: Match 1 of 8, with 1 lead change

Garden  Neighbour     Points  Washing
     1  Nervous Nell    1011  shirt 238, pants 123, sock 126, sheet 390, sock 134, sheet pool
     2  Mrs Nimbus      1637  pants 115, sock 119, sheet 372, sock 129, sheet 534, shirt 368
     3  Dot              780  sock 125, shirt 256, sheet 399, sheet pool, sock pool, pants pool
     4  The Major       1103  shirt 260, pants 134, sock 137, sock 140, sheet 432, sheet pool
     5  Gran            2091  sock 180, shirt 366, sheet 564, sheet 582, sock 198, pants 201
     6  Bald Derek      1623  sock 195, sock 198, sheet 606, sheet 624, shirt pool, pants pool
     7  Auntie Pru      1186  sheet rain, sock 227, sheet rain, pants 236, shirt 480, sock 243
     8  Sly Sid          444  sheet rain, shirt 444, sock rain, sheet pool, pants pool, sock pool

INQUIRY: Mrs Nimbus started it, and 3 neighbours followed.

FORM: Gran

Match  Garden  Place  Points  Rain   Pool   Ran  Because                                           Saw
    1       5      1   2,091     0      0  16.4  clouds 9                                          -
    2       4      5   1,415     0    567  15.6  clouds 9                                          -
    3       3      7   1,002     0    891  14.8  clouds 9                                          -
    4       2      3   1,814     0      0  14.0  clouds 9                                          -
    5       1      7     539     0    237   4.6  runners 2 and Sly Sid runs and Nervous Nell runs  Sly Sid, Nervous Nell
    6       8      4   1,230     0  1,083  18.8  clouds 9                                          -
    7       7      1   2,229     0      0  18.0  clouds 9                                          -
    8       6      2   1,543     0    613  17.1  clouds 9                                          -

Because                                           Matches  Won  Points  Rain   Pool  Average
runners 2 and Sly Sid runs and Nervous Nell runs        1    0     539     0    237      539
clouds 9                                                7    2  11,324     0  3,154    1,617
never                                                   0    0       0     0      0        -
all                                                     8    2  11,863     0  3,391    1,482
