# Notes

## Rules that must always hold
1. Every piece is waiting, on a square of its owner's route, or finished. None is lost or added.
2. Pieces never stack or share a square against the rules, in the opening or after any move.
3. Only a listed move can be played, and a pass is listed only when the chosen rules allow it. Any
   other move is refused and changes nothing, whatever numbers it holds.
4. Undo restores the position and the coming throws exactly, even after a jump and its captures. It
   goes back to the opening, and no further.
5. Nobody wins with a piece left. A win on the last allowed turn is a win. Any other game that reaches
   the turn limit is unfinished, never a draw, even if it would have stalled on the next turn.
6. No turn limit, and no step in an opening or a jump, aborts the caller. A limit over 100,000 is taken
   as 100,000, in games and surveys alike. A negative one is refused, with a reason of its own that's
   only given if there's no other fault. A bad opening and a bad jump each have a reason that names
   the player. For a shared square, that's the later player.
7. Reconstructions that are given the same throws see the same number of marks on every turn, whoever
   throws. Each scores the marks in its own way.
8. The turn reported as the first difference is a real difference, and no earlier turn is.
9. A survey counts each of its games once, as a win, a stall or unfinished. Every turn is counted once,
   as a forced move, a forced pass, a move or pass, or a choice among two or more moves of pieces.
10. The report says that a lone piece can finish just when some run of throws brings it home from
    each place where one of its player's pieces begins. Its dead ends are exactly the places on its
    route that it can reach from any of those, themselves included, and can't finish from. It says
    that a waiting piece can finish just when some run of throws brings it on and home.
11. The wary player never takes a setback when it could move a piece without one. If every move of a
    piece is a setback, it passes just when passing is at will, and some throw that has a score would
    let it move a piece without one. Where no setback is on offer, it plays exactly as the hunter does.

## Other rules
The header's comments give each choice of rule. These are the cases between them that neither SPEC.md
nor README.md gives.

Beginning
- The first route's player begins, and the game ends as soon as one player has finished every piece.
- Beginning on a square captures nothing, earns no throw and takes no jump.
- An opening stacks or shares by square, so two steps that name one square count as the same.

Throws
- The sticks are all alike.
- Seeds that are 0x78DDE6E5FD29F054 apart give the same throws, shifted by a turn. Every fourth
  multiple of the hashing constant 0x9E3779B97F4A7C15 is, so number seeds plainly, as 1, 2, 3.
- A throw worth no steps moves nothing, so it needs a right to pass, and stalls a game in which
  passing is forbidden. But if it can enter, and pieces enter on the first square, it brings one on.
- A throw that earns another and also lands on an extra-throw square earns just one.

Moves
- Pieces at the same step of a route give one move, so choosing among them isn't counted as a choice.
- Pieces are foremost or hindmost by where they set off, and not by where their moves end.
- It isn't a move if the throw alone, or the throw and its jump, would leave the piece where it was, or
  if it would bounce off the start of the route. That goes by step, so a jump to another visit to the
  same square is a move.
- A barrier only stops a piece from passing over it. Capturing and sharing decide whether a piece can
  stop there. A piece on a safe square can still be a barrier.
- A piece takes a jump even if it comes to it by entering or bouncing. The jump passes over nothing.
- A jump can't lead to the finish, which is off the route. Nor does step -1 mean waiting.
- In a swap, the square that the attacker left is the one that it set off from, even if it jumped. The
  piece that's swapped takes no jump and earns no throw there.

Stalls
- A game in which the rules still allow a move isn't stalled, even if its players keep passing by
  choice, or no piece can ever finish.
- A deadlock is judged by every throw that has a score, even if the record doesn't include it. So a
  game whose record runs out before the turn limit is stalled if no throw could ever move a piece
  again, whatever the rule on passing. With passing forbidden, it's enough that the next thrower is
  stuck on every throw, since nobody else would get the sticks.

Lone pieces
- A lone piece that jumps off to wait goes on from there, even if no piece begins there.
- With no opening, a lone piece that can't enter can't finish, and has no dead ends.

Differences
- Openings are compared by their squares, before anything else, even if neither game has a turn.
- Different moves on offer count even if the same one is then played. Moves that jump from different
  squares, or of which only one jumps, are different moves.
- Being cut off is a difference. The same rules and throws, with limits of 50 and 1,000 turns, differ
  in the ending on turn 50.
- Games with different numbers of players differ only once that changes the thrower, the moves on
  offer, the board or the ending.
- A game that's still being played doesn't differ from another just by being behind it.
- Two games that stall for want of a pass differ if another player or another throw stalled them. In
  any other pair that ends alike, it doesn't matter who would have thrown next, or what.
