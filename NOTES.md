# Notes

## Open questions
None.

## Rules that must always hold
1. Every piece is waiting, on a square of its owner's route, or finished. None is lost or added.
2. Undo restores the position and the coming throws exactly, even after a jump and its captures. It
   goes back to the opening, and no further.
3. A player passes only when the chosen rules allow it.
4. A game cut off at the turn limit is unfinished, never a draw, and nobody wins with a piece left.
5. Reconstructions that are given the same throws see the same throw on every turn.
6. Only a listed move can be played. Any other is refused and changes nothing, whatever numbers it
   holds.
7. The turn reported as the first difference is a real difference, and no earlier turn is.
8. A survey counts each of its games once, as a win, a stall or unfinished.
9. No turn limit aborts the caller. One over 100,000 is taken as 100,000, in games and surveys alike.
   A negative one is refused, with a reason of its own that's only given if there's no other fault.
10. The report says that a lone piece can finish just when some run of throws brings it home from
    each place where one of its player's pieces begins. Its dead ends are exactly the places on its
    route that it can reach from any of those, themselves included, and can't finish from. It says
    that a waiting piece can finish just when some run of throws brings it on and home.
11. Every turn is counted once: as a forced move, a forced pass, a move or pass, or a choice. A choice
    has two or more moves of pieces.
12. Pieces never stack or share a square against the rules, in the opening or after any move.
13. No step in an opening or a jump aborts the caller. A bad opening and a bad jump are refused, each
    with a reason of its own that names the player. For a shared square, that's the later player.
14. The wary player never takes a setback when it could move a piece without one. If every move of a
    piece is a setback, it passes just when passing is at will, and some throw that has a score would
    let it move a piece without one.
15. Where no setback is ever on offer, the wary player plays exactly the hunter's game.

## Other rules
The header's comments give each choice of rule. These are the cases between them.

- Beginning on a square captures nothing, earns no throw and takes no jump.
- An opening stacks or shares by square, so two steps that name one square count as the same.
- A move takes one jump at most, even if it comes by entering or bouncing. A piece that's swapped onto
  a jump's start stays there.
- A jump's start counts as passed over, so a barrier there blocks the move, and nothing is captured or
  earned there. The jump itself passes over nothing.
- Stacking, sharing, safety, capture and extra throws are judged at a jump's end. For a swap, the
  square that the attacker left is the one that it set off from.
- It isn't a move if the throw alone, or the throw and its jump, would leave the piece where it was.
  That goes by step, so a jump to another visit to the same square is a move.
- A jump can't lead to the finish, which is off the route. Nor does step -1 mean waiting.
- Only the wary player takes account of where a move ends. The foremost piece is the one that sets off
  foremost.
- A setback is a move that leaves its piece on an earlier step than it set off from, or waiting,
  whatever it captures or earns. Only its two ends count, so a bounce back onto a jump that carries
  the piece ahead isn't one. Nor is any move that enters or finishes a piece.
- A wary player who must take a setback takes the hunter's, even if another would lose fewer steps.
- Passing by choice never makes a game stalled, since the rules still allow a move.
- A turn is counted by the moves on offer, including those that the wary player sets aside.
- The first route's player begins, and the game ends as soon as one player has finished every piece.
- A win on the last allowed turn is a win. Any other game that reaches the limit is unfinished, even
  if it would have stalled on the next turn.
- A game stalls if nobody could move again whatever was thrown, or if a player has no move and the
  rules forbid passing. One in which pieces keep moving isn't stalled, even if none can ever finish.
  It runs to the turn limit, and is unfinished.
- A game whose record runs out before the turn limit is stalled by deadlock if no throw could ever
  move a piece again, whatever the rule on passing. Otherwise it's unfinished. With passing forbidden,
  it's enough that the next thrower is stuck on every throw, since nobody else would get the sticks.
- A number of pieces, sticks or marks, a score's steps or a turn's number aborts the caller if it's
  negative or over 2^56.
- A throw worth no steps moves nothing, so it needs a right to pass, and stalls a game in which
  passing is forbidden. But if it can enter, and pieces enter on the first square, it brings one on.
- A deadlock is judged by every throw that has a score, even if the recorded throws don't include it.
- Pieces at the same step of a route give one move, so choosing among them isn't counted as a choice.
- A bounce that would end where it began, or off the start of the route, isn't a move.
- A barrier only stops a piece from passing over it. Capturing and sharing decide whether a piece can
  stop there. A piece on a safe square can still be a barrier.
- A throw that earns another and also lands on an extra-throw square earns just one. A piece that's
  swapped onto such a square earns nothing.
- A safe or extra-throw square that's on no route is allowed and has no effect, since a board's marks
  stay put while other routes are tried.
- A lone piece takes jumps. For `can_finish` and the dead ends, it's tried from waiting only if one of
  its player's pieces begins there, though it may come to wait by a jump, and go on from there.
- Waiting is never a dead end, since it isn't a place on the route. So with no opening, a lone piece
  that can't enter can't finish, and has no dead ends. That holds even if a jump strands a piece
  there, so if another way leads home, only `can_finish_from_waiting` shows it.
- "The same throws" are the same number of marks showing on the same turn, whoever throws. Each
  reconstruction scores the marks in its own way. The sticks are all alike.
- With recorded throws, a random player always draws the lots of seed 0. So it plays a seed's game
  differently from a record of the same throws.
- Seeds that are 0x78DDE6E5FD29F054 apart give the same throws, shifted by a turn. Every fourth
  multiple of the hashing constant 0x9E3779B97F4A7C15 is, so number seeds plainly, as 1, 2, 3.
- Two reconstructions differ as soon as an onlooker could tell: by the opening, the thrower, the
  throw, the moves on offer, the move made, the board or the ending. Different moves on offer count
  even if the same one is then played.
- Openings are compared by their squares, as boards are. If they differ, that's on turn 0 and before
  anything else, even if neither game has a turn.
- Moves that jump from different squares, or of which only one jumps, are different moves.
- Being cut off is a difference. The same rules and throws, with limits of 50 and 1,000 turns, differ
  in the ending on turn 50.
- Waiting pieces aren't compared, so games with different numbers of pieces or of players differ only
  once that changes the thrower, the moves on offer or the ending.
- A game that's still being played doesn't differ from another just by being behind it. The thrower,
  throw and moves that it's waiting on are compared, though.
- Two games that stall for want of a pass differ if another player or another throw stalled them. In
  any other pair that ends alike, it doesn't matter who would have thrown next, or what.
- A caller that gets only a warning still compiles. C that fills a Route by position gets no opening
  or jumps, and `-Wextra` warns of the fields left out.
