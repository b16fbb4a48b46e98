THE BACK GARDEN LAUNDRY CUP, after 1 storm

#  Neighbour     Points  Played  Won  Soaked  Splashes  Stampedes  Habit
1  Bald Derek    14,091       8    3       0         4          0  run when drops 1
2  Sly Sid       13,245       8    4       9         4          2  bluff when clouds 5, run when drops 2
3  Auntie Pru    10,424       8    0       0         4          0  run when clouds 6 and runners 1
4  The Major     10,387       8    1       0         4          1  run when seconds 15 or runners 3
5  Mrs Nimbus     9,968       8    0       0         0          5  run carefully when clouds 7
6  Nervous Nell   9,225       8    0       0         4          0  run when runners 1
7  Dot            8,250       8    0       4         4          0  run when runners 2
8  Len            6,835       8    0       0         4          0  bluff when Mrs Nimbus runs, run when clouds 7

REPLAY: Match 4 of 8, with 1 lead change

Garden  Neighbour     Points  Washing
     1  Mrs Nimbus       960  shirt 128, sheet 210, sock 75, sock 78, pants 82, sheet 387
     2  Len              536  sock 69, pants 72, shirt 152, sheet 243, sheet pool, sock pool
     3  Dot              723  sheet 171, sock 61, sock 64, shirt 134, sheet 216, pants 77
     4  Sly Sid         1745  sock 211, shirt 428, sheet 657, sock 223, pants 226, sheet pool
     5  Bald Derek       625  sock 46, sheet 150, shirt 110, pants 59, sock 62, sheet 198
     6  Auntie Pru      1425  sock 171, sheet 525, sheet 543, pants 186, shirt pool, sock pool
     7  Nervous Nell    1245  sock 171, sock 174, shirt 354, sheet 546, sheet pool, pants pool
     8  The Major       1933  sock 164, pants 167, shirt 342, sock 174, sheet 534, sheet 552

INQUIRY: The Major started it, and 2 neighbours followed.

FORM: Len

Match  Garden  Place  Points  Rain  Pool  Ran  Because   Saw
    1       5      5   1,087     0     0  7.2  clouds 7  -
    2       4      6     705     0   303  6.6  clouds 7  -
    3       3      6     899     0     0  6.0  clouds 7  -
    4       2      8     536     0   352  5.4  clouds 7  -
    5       1      8     782     0     0  4.7  clouds 7  -
    6       8      6   1,284     0     0  9.1  clouds 7  -
    7       7      8     741     0   469  8.4  clouds 7  -
    8       6      7     801     0   339  7.8  clouds 7  -

Because   Matches  Won  Points  Rain   Pool  Average
clouds 7        8    0   6,835     0  1,463      854
never           0    0       0     0      0        -
all             8    0   6,835     0  1,463      854
