# Notes

## Open questions
SPEC.md is a brief, so these were decided without the owner.

- **What is a stall?** Here, either nobody could move again whatever was thrown, or a player has no
  move and the rules forbid passing. A game in which pieces keep moving but nobody gets home isn't
  called stalled. It runs to the turn limit, and is unfinished.
- **What are "the same throws"?** The same number of marks showing on the same turn, whoever throws.
  Each reconstruction scores the marks in its own way. The sticks are all alike.
- **When do two reconstructions differ?** As soon as an onlooker could tell: the thrower, the moves
  on offer, the move made, the board or the ending. Different moves on offer count even if the same
  one is then played.
- **Do pieces ever begin on the board,** as in some accounts of senet? Not here. All begin waiting.

## Rules that must always hold
1. Every piece is waiting, on a square of its owner's route, or finished. None is lost or added.
2. Undo restores the position and the coming throws exactly.
3. A player passes only when the chosen rules allow it.
4. A game cut off at the turn limit is unfinished, never a draw, and nobody wins with a piece left.
5. Reconstructions that are given the same throws see the same throw on every turn.
6. Only a listed move can be played, and a refused one changes nothing.
7. The turn reported as the first difference is a real difference, and no earlier turn is.
