THE BACK GARDEN LAUNDRY CUP, after 2 storms

#  Neighbour     Points  Played  Won  Soaked  Splashes  Stampedes  Habit
1  The Major     25,879      16    1       0         7          4  run when seconds 15 or runners 3
2  Gran          25,743      16    2       2         7          2  run when clouds 7 and runners 1 or drops 1
3  Mrs Nimbus    25,090      16    1      23         0          1  run carefully when clouds 7
4  Dot           23,694      16    2      12         6          0  run when runners 2
5  Auntie Pru    23,564      16    2       7         7          0  run when clouds 6 and runners 1
6  Bald Derek    23,286      16    5      17         7          0  run when drops 1
7  Nervous Nell  22,086      16    1       6         7          0  run when runners 1
8  Sly Sid       12,256      16    2      50         7          9  bluff when clouds 5, run when drops 2

HIGHLIGHT: Match 7 of 16, with 3 lead changes

Garden  Neighbour     Points  Washing
     1  Dot                0  pants rain, shirt rain, sheet rain, sock rain, sock rain, sheet rain
     2  Nervous Nell       0  pants rain, shirt rain, sock rain, sock rain, sheet rain, sheet rain
     3  Sly Sid          402  sheet rain, sheet rain, shirt 402, sock pool, sock pool, pants pool
     4  Auntie Pru      2257  sock 194, sheet 594, pants 203, shirt 414, sheet 636, sock 216
     5  Bald Derek      2226  sheet 579, pants 198, sock 201, sheet 615, shirt 420, sock 213
     6  The Major       1352  sheet 492, shirt 338, sheet 522, pants pool, sock pool, sock pool
     7  Mrs Nimbus      1549  sheet 558, pants 192, sock 196, sheet 603, sock rain, shirt rain
     8  Gran            1679  pants 202, sock 205, sheet 627, sock 213, shirt 432, sheet pool

INQUIRY: The Major started it, and 3 neighbours followed.

FORM: Gran

Match  Garden  Place  Points  Rain  Pool   Ran  Because                 Saw
    1       6      7   1,432     0   576  16.0  clouds 7 and runners 1  Mrs Nimbus
    2       5      1   2,160     0     0  17.4  clouds 7 and runners 1  The Major, Mrs Nimbus, Nervous Nell
    3       4      1   2,147     0     0  16.8  clouds 7 and runners 1  Dot, Nervous Nell
    4       3      7     584     0   255   5.4  drops 1                 -
    5       2      8     930     0     0   5.8  drops 1                 -
    6       1      2   2,038     0     0  15.9  drops 1                 -
    7       8      3   1,679     0   663  18.8  clouds 7 and runners 1  Mrs Nimbus
    8       7      6   1,505     0   600  16.8  clouds 7 and runners 1  Mrs Nimbus
    9       8      2   2,267     0     0  18.1  clouds 7 and runners 1  Dot
   10       7      2   2,168     0     0  17.1  clouds 7 and runners 1  Dot, Mrs Nimbus
   11       6      7   1,122     0   995  16.4  clouds 7 and runners 1  Mrs Nimbus, The Major
   12       5      5   1,231     0   748  15.5  clouds 7 and runners 1  Mrs Nimbus
   13       4      3   2,016     0     0  15.8  clouds 7 and runners 1  The Major
   14       3      3   2,025     0     0  16.2  clouds 7 and runners 1  Mrs Nimbus
   15       2      7   1,050     0   649  13.1  clouds 7 and runners 1  Mrs Nimbus
   16       1      5   1,389   773     0  16.9  clouds 7 and runners 1  The Major

Because                 Matches  Won  Points  Rain   Pool  Average
clouds 7 and runners 1       13    2  22,191   773  4,231    1,707
drops 1                       3    0   3,552     0    255    1,184
never                         0    0       0     0      0        -
all                          16    2  25,743   773  4,486    1,608
