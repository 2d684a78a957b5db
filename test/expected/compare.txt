guess     X won  O won  stalled  unfinished   turns  forced  passes  choices
usual       524    476        0           0   114.5    32.2     9.1     73.2
long        529    471        0           0   134.5    35.2    10.4     88.8
swap        548    452        0           0   110.0    29.8     8.7     71.5
backlog       0      0     1000           0    48.7     8.0    40.7      0.0
walls         8     10      982           0    91.0    24.7    20.4     45.9
no-pass     490    510        0           0    99.1    29.5     0.0     69.6
doubled       0      0        0        1000  1000.0   282.6    74.2    643.1

With seed 1, each first differs from the usual rules on:
long     turn 14, in the legal moves
swap     turn 25, in the board
backlog  turn 2, in the legal moves
walls    turn 14, in the legal moves
no-pass  turn 8, in the legal moves
doubled  turn 0, in the legal moves

Where a lone piece can't finish, or has dead ends:
doubled  X can't finish, with dead ends on squares 2 (c1), 0 (a1), 9 (b2), 11 (d2), 13 (f2), 15 (h2), 6 (g1)
doubled  O can't finish, with dead ends on squares 18 (c3), 16 (a3), 9 (b2), 11 (d2), 13 (f2), 15 (h2), 22 (g3)
