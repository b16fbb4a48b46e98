THE BACK GARDEN LAUNDRY CUP, after 17 storms

#  Neighbour      Points  Played  Won  Soaked  Splashes  Stampedes  Habit
1  Mrs Nimbus    174,724     119   17     100         0         72  run carefully when clouds 7
2  Bald Derek    169,313     119   30     111        56         10  run when drops 1
3  The Major     162,211     119   15      86        56         12  run when seconds 15 or runners 3
4  Sly Sid       142,970     119   30     241        56         25  bluff when clouds 5, run when drops 2
5  Nervous Nell  139,274     119    9     112        55          0  run when runners 1
6  Auntie Pru    130,834     119    8     147        54          0  run when clouds 6 and runners 1
7  Dot           121,926     119    9     226        52          0  run when runners 2

REPLAY: Match 116 of 119, with 0 lead changes

Garden  Neighbour     Points  Washing
     1  Bald Derek         0  pants rain, sock rain, sock rain, sheet rain, sheet rain, shirt rain
     2  Auntie Pru         0  sheet rain, sheet rain, sock rain, sock rain, shirt pool, pants pool
     3  Mrs Nimbus         0  sock rain, sheet rain, sock rain, pants rain, shirt rain, sheet rain
     4  Dot                0  shirt rain, sock rain, sheet rain, pants rain, sheet rain, sock rain
     5  Nervous Nell       0  sheet rain, sock rain, sheet rain, shirt rain, sock rain, pants rain
     6  The Major          0  sheet rain, sock rain, shirt rain, sock rain, pants rain, sheet pool
     7  Sly Sid            0  sock rain, pants rain, sock rain, shirt rain, sheet rain, sheet rain

INQUIRY: Mrs Nimbus started it, and 2 neighbours followed.
