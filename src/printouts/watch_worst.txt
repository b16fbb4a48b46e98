THE BACK GARDEN LAUNDRY CUP, after 1 storm

#  Neighbour     Points  Played  Won  Soaked  Splashes  Stampedes  Habit
1  The Major      7,505       7    4      11         3          0  run when seconds 15 or runners 3
2  Mrs Nimbus     7,192       7    2      16         0          5  run carefully when clouds 7
3  Nervous Nell   2,783       7    0      22         3          0  run when runners 1
4  Bald Derek     2,691       7    1      28         3          0  run when drops 1
5  Auntie Pru     2,626       7    0      22         3          0  run when clouds 6 and runners 1
6  Dot              853       7    0      30         3          0  run when runners 2
7  Sly Sid            0       7    0      34         3          2  bluff when clouds 5, run when drops 2

REPLAY: Match 2 of 7, with 1 lead change

Garden  Neighbour     Points  Washing
     1  Nervous Nell       0  pants rain, sock rain, sheet rain, shirt rain, sheet pool, sock pool
     2  The Major          0  sheet rain, shirt rain, sheet rain, pants pool, sock pool, sock pool
     3  Mrs Nimbus       794  sock 126, shirt 260, sheet 408, sheet rain, sock rain, pants rain
     4  Bald Derek      1488  pants rain, sheet 537, sock 183, shirt rain, sock 189, sheet 579
     5  Dot                0  sheet rain, pants rain, sock rain, sock rain, shirt rain, sheet rain
     6  Sly Sid            0  sock rain, sheet rain, sheet rain, shirt rain, pants rain, sock rain
     7  Auntie Pru         0  sheet rain, sheet rain, shirt rain, sock rain, pants rain, sock rain

INQUIRY: Mrs Nimbus started it, and 2 neighbours followed.

FORM: Sly Sid

Match  Garden  Place  Points   Rain  Pool   Ran  Because  Saw
    1       7     =3       0  2,312     0  18.8  drops 2  -
    2       6     =3       0  2,314     0  18.8  drops 2  -
    3       5     =2       0  2,221     0  17.8  drops 2  -
    4       4     =5       0  2,122     0  16.6  drops 2  -
    5       3     =4       0  2,111     0  16.7  drops 2  -
    6       2      7       0  1,531   367  14.9  drops 2  -
    7       1     =5       0  1,759   187  15.1  drops 2  -

Because  Matches  Won  Points    Rain  Pool  Average
drops 2        7    0       0  14,370   554        0
never          0    0       0       0     0        -
all            7    0       0  14,370   554        0
