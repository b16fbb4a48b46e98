THE BACK GARDEN LAUNDRY CUP, after 1 storm

#  Neighbour     Points  Played  Won  Soaked  Splashes  Stampedes  Habit
1  Auntie Pru    12,150       7    1       0         3          0  run when clouds 6 and runners 1
2  The Major     11,791       7    1       0         3          3  run when seconds 15 or runners 3
3  Bald Derek    10,904       7    1       1         3          1  run when drops 1
4  Mrs Nimbus    10,189       7    0      11         0          2  run carefully when clouds 7
5  Nervous Nell   9,405       7    1       2         3          0  run when runners 1
6  Sly Sid        8,451       7    1      11         3          1  bluff when clouds 5, run when drops 2
7  Dot            8,198       7    2       9         3          0  run when runners 2

REPLAY: Match 1 of 7, with 0 lead changes

Garden  Neighbour     Points  Washing
     1  Bald Derek      2038  pants 174, shirt 356, sheet 549, sock 187, sock 190, sheet 582
     2  The Major       1942  pants 165, shirt 338, sock 172, sock 175, sheet 537, sheet 555
     3  Auntie Pru      1472  sheet 537, sheet 555, shirt 380, sock pool, sock pool, pants pool
     4  Mrs Nimbus      1225  sock 167, sheet 516, pants 178, shirt 364, sheet rain, sock rain
     5  Sly Sid         2347  sheet 612, pants 209, sock 212, sheet 648, shirt 442, sock 224
     6  Dot             1256  sheet 456, shirt 314, sheet 486, pants pool, sock pool, sock pool
     7  Nervous Nell    1217  sheet 438, pants 151, sock 154, sheet 474, sock pool, shirt pool

INQUIRY: Sly Sid started it with an empty basket, and 2 neighbours followed.
