THE BACK GARDEN LAUNDRY CUP, after 12 storms

#  Neighbour      Points  Played  Won  Soaked  Splashes  Stampedes  Habit
1  The Major     131,235      84   10      24        30         10  run when seconds 15 or runners 3
2  Bald Derek    124,187      84   27      94        30          6  run when drops 1
3  Mrs Nimbus    123,339      84    7      30         0         46  run carefully when clouds 7
4  Auntie Pru    116,183      84    9      38        29          0  run when clouds 6 and runners 1
5  Nervous Nell  105,199      84    6      34        29          0  run when runners 1
6  Sly Sid        95,480      84   17     201        30         22  bluff when clouds 5, run when drops 2
7  Dot            92,558      84    7     120        29          0  run when runners 2

HIGHLIGHT: Match 43 of 84, with 7 lead changes

Garden  Neighbour     Points  Washing
     1  The Major          0  shirt rain, sheet rain, sheet rain, sock rain, sock rain, pants rain
     2  Mrs Nimbus       825  sock 131, sheet 408, sock 141, pants 145, sheet rain, shirt rain
     3  Auntie Pru       898  shirt 142, pants 75, sheet 240, sheet 258, sock 90, sock 93
     4  Dot              518  shirt 116, sock 61, sock 64, sheet 204, pants 73, sheet pool
     5  Sly Sid            0  sock rain, shirt rain, sock rain, sheet rain, sheet rain, pants rain
     6  Nervous Nell     475  shirt 106, sock 56, sheet 180, pants 65, sock 68, sheet pool
     7  Bald Derek         0  shirt rain, sheet rain, sheet rain, pants pool, sock pool, sock pool

INQUIRY: Sly Sid started it with an empty basket, and 3 neighbours followed.
