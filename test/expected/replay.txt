Turn 0: X throws 1: start to d1 (forced)
Turn 1: O throws 2: start to c3 (forced)
Turn 2: X throws 2: start to c1 (forced)
Turn 3: O throws 2: pass (forced)
Turn 4: X throws 3: start to b1 (forced)
Turn 5: O throws 3: start to b3 (forced)
Turn 6: X throws 1: pass (forced)
Turn 7: O throws 2: pass (forced)
Turn 8: X throws 0: pass (forced)
Turn 9: O throws 1: start to d3 (forced)
Turn 10: X throws 2: pass (forced)
Turn 11: O throws 0: pass (forced)
Turn 12: X throws 2: pass (forced)
Turn 13: O throws 3: pass (forced)
Turn 14: X throws 1: pass (forced)
Turn 15: O throws 2: pass (forced)
Turn 16: X throws 2: pass (forced)
Turn 17: O throws 2: pass (forced)
Turn 18: X throws 0: pass (forced)
Turn 19: O throws 4: start to a3 (forced)
Turn 20: O throws 2: pass (forced)
Turn 21: X throws 2: pass (forced)
Turn 22: O throws 3: pass (forced)
Turn 23: X throws 0: pass (forced)
Turn 24: O throws 2: pass (forced)
Turn 25: X throws 3: pass (forced)
Turn 26: O throws 2: pass (forced)
Turn 27: X throws 4: start to a1 (forced)
    a b c d e f g h
  1 X X X X     * .   X: 3 waiting, 0 finished
  2 . . . * . . . .
  3 O O O O     * .   O: 3 waiting, 0 finished
Stalled, with every piece stuck, after 28 turns.
