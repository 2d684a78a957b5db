    a b c d e f g h
  1 * . . .     * .   X: 7 waiting, 0 finished
  2 . . . * . . . .
  3 * . . .     * .   O: 7 waiting, 0 finished
Turn 0: you throw 1.
  1) start to d1
Type a number, u to undo, or q to quit.
Turn 1: O throws 2: start to c3 (forced)
    a b c d e f g h
  1 * . . X     * .   X: 6 waiting, 0 finished
  2 . . . * . . . .
  3 * . O .     * .   O: 6 waiting, 0 finished
Turn 2: you throw 2.
  1) d1 to b1
  2) start to c1
Type a number, u to undo, or q to quit.
That isn't one of the moves.
    a b c d e f g h
  1 * . . X     * .   X: 6 waiting, 0 finished
  2 . . . * . . . .
  3 * . O .     * .   O: 6 waiting, 0 finished
Turn 2: you throw 2.
  1) d1 to b1
  2) start to c1
Type a number, u to undo, or q to quit.
Turn 3: O throws 2: c3 to a3 (forced)
Turn 4: O throws 3: a3 to c2
    a b c d e f g h
  1 * . X X     * .   X: 5 waiting, 0 finished
  2 . . O * . . . .
  3 * . . .     * .   O: 6 waiting, 0 finished
Turn 5: you throw 3.
  1) c1 to a2
  2) d1 to a1
  3) start to b1
Type a number, u to undo, or q to quit.
    a b c d e f g h
  1 * . . X     * .   X: 6 waiting, 0 finished
  2 . . . * . . . .
  3 * . O .     * .   O: 6 waiting, 0 finished
Turn 2: you throw 2.
  1) d1 to b1
  2) start to c1
Type a number, u to undo, or q to quit.
    a b c d e f g h
  1 * . . X     * .   X: 6 waiting, 0 finished
  2 . . . * . . . .
  3 * . O .     * .   O: 6 waiting, 0 finished
Left in play after 2 turns.
