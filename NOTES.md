# Notes

## Open questions
SPEC.md is a brief, so these were decided without the owner.

- **What is a stall?** Here, either nobody could move again whatever was thrown, or a player has no
  move and the rules forbid passing. A game in which pieces keep moving but nobody gets home isn't
  called stalled. It runs to the turn limit, and is unfinished.
- **What are "the same throws"?** The same number of marks showing on the same turn, whoever throws.
  Each reconstruction scores the marks in its own way. The sticks are all alike.
- **When do two reconstructions differ?** As soon as an onlooker could tell: the thrower, the moves
  on offer, the move made, the board or the ending. Different moves on offer count even if the same
  one is then played.
- **Do pieces ever begin on the board,** as in some accounts of senet? Not here. All begin waiting.
- **Is a game that deadlocks on its last throw stalled?** Here it's unfinished, since the record or
  the limit ran out. So a real game whose record stops at its deadlock is never called stalled.
- **Is being cut off a difference?** Here it is. The same rules and throws, with limits of 50 and
  1,000 turns, differ in the ending on turn 50. The alternative is to treat that game as just behind.
- **Is a turn with one move forced, if passing at will is allowed?** Here the pass makes it a choice,
  so such rules show no forced moves, though the automatic players never take that pass.
- **Does a throw worth no steps need a right to pass?** Here it does, so with passing forbidden
  nearly every game of Ur stalls on its first blank throw.
- **Should a safe or extra-throw square that's on no route be refused?** Here it has no effect, so
  variants can share a list, but a mistyped square goes unnoticed.

## Rules that must always hold
1. Every piece is waiting, on a square of its owner's route, or finished. None is lost or added.
2. Undo restores the position and the coming throws exactly.
3. A player passes only when the chosen rules allow it.
4. A game cut off at the turn limit is unfinished, never a draw, and nobody wins with a piece left.
5. Reconstructions that are given the same throws see the same throw on every turn.
6. Only a listed move can be played, and a refused one changes nothing.
7. The turn reported as the first difference is a real difference, and no earlier turn is.
8. A survey counts each of its games once, as a win, a stall or unfinished.
9. No turn limit aborts the caller. One over 2^56 is taken as 2^56, and a negative one is refused,
   with a reason of its own that's only given if there's no other fault.

## Other rules
The header's comments give each choice of rule. These are the cases between them.

- The first route's player begins, and the game ends as soon as one player has finished every piece.
- A win on the last allowed turn is a win. Any other game that reaches the limit is unfinished, even
  if it would have stalled on the next turn. So is one whose recorded throws run out.
- A throw worth no steps moves nothing, so it stalls a game in which passing is forbidden. But if it
  can enter, and pieces enter on the first square, it brings one on.
- A deadlock is judged by every throw that has a score, even if the recorded throws don't include it.
- Pieces at the same step of a route give one move, so choosing among them isn't counted as a choice.
- A bounce that would end where it began, or off the start of the route, isn't a move.
- A barrier only stops a piece from passing over it. Capturing and sharing decide whether a piece can
  stop there. A piece on a safe square can still be a barrier.
- A throw that earns another and also lands on an extra-throw square earns just one. A piece that's
  swapped onto such a square earns nothing.
- With recorded throws, a random player always draws the lots of seed 0. So it plays a seed's game
  differently from a record of the same throws.
- Seeds that are 0x78DDE6E5FD29F054 apart give the same throws, shifted by a turn. Every fourth
  multiple of the hashing constant 0x9E3779B97F4A7C15 is, so number seeds plainly, as 1, 2, 3.
- Waiting pieces aren't compared, so games with different numbers of pieces or of players differ only
  once that changes the thrower, the moves on offer or the ending.
- A game that's still being played doesn't differ from another just by being behind it. The thrower,
  throw and moves that it's waiting on are compared, though.
- Two games that stall for want of a pass differ if another player or another throw stalled them. In
  any other pair that ends alike, it doesn't matter who would have thrown next, or what.
