# Reviews

## 2027-01-09, at 9212c0d
No bug was found. Everything was tried from C, against the release build.

### What was tried
- 42,000 random reconstructions (960,000 turns), against a model written afresh for this review. They
  had one to four players, every choice of rule, routes that loop or meet head on, openings, jumps,
  extreme squares, steps and seeds, and all five strategies, with undos and stale moves mixed in.
  Moves, positions, replays, summaries, surveys, lone pieces, refused openings and first differences
  all agreed. 6,000 of them ran under AddressSanitizer.
- README.md's figures for Ur and senet, its first example, and the ticket's cases 1 to 3. All held.
- The throws of 2,000 seeds. Neighboring turns and seeds look independent, biased sticks keep their
  odds, and a random player's picks don't follow the throw.
- A game of a million turns, compared and undone (about 1 s, and 774 bytes a turn), a survey of
  200,000 seeds (4.7 s), four threads playing at once, and `ur` with bad input and repeated undos.

### Known gaps, for the owner to decide
README.md or NOTES.md names each of these. They're listed, worst first, because they could hurt a user.

1. **With no turn limit, a guess that can't be won aborts the caller.** README.md says "For no limit,
   pass `INT64_MAX`". With that limit and ur.c's `doubled` guess, `Game_play_out` filled a 2 GB
   allowance in 2 s and aborted with "ancient: Memory", which would lose the historian's unsaved
   notes. `survey` was still running when it was stopped after 20 s. Should README.md go on offering
   "no limit" without a warning beside it?
2. **Wary players can make a sound guess look as if it never ends.** Take two separate routes of 10
   squares, three pieces each, one stick worth 2 or 3 steps, entry by the throw, no stacking, finishing
   by bounce and passing at will. On seeds 1 to 1,000 with a limit of 1,000, hunters finish every game,
   and `lone_pieces` says "can finish, no dead ends". Wary players leave 859 unfinished, since the only
   way home from the last square is a bounce back. By README.md's advice on unfinished games, she'd
   take that for a slow game. This is the second open question in NOTES.md.
3. **`lone_pieces` can give the all-clear to a game that mostly stalls.** One route of 10 squares, one
   piece that opens on step 0, a jump from step 5 off to wait, and scores of 1 and 2 that can't enter.
   It says "can finish, no dead ends", and 639 of 1,000 games stall. The owner has already kept this.
4. **A mistyped safe square changes the results without warning.** In senet with wary players, 62 in
   place of 26 takes X's wins from 487 to 465 of 1,000.
5. **The same rules and throws can be said to differ.** Senet with random players on seed 1, and on a
   record of that seed's throws, differs on turn 1, in the move, since a record draws the lots of seed
   0. Only NOTES.md says so.
6. **A wary player who may not pass can take the worse setback.** Offered steps 25 to 0 and 10 to 9,
   both by jumps, it takes the first. This is the first open question in NOTES.md.

## 2027-01-09, at cb991ce
No bug was found. This review looked where the one above didn't, again from C and against the release
build. The six gaps above are still open.

### What was tried
- Known answers. For Ur with one piece a side, the exact odds and length were worked out for fair and
  for biased sticks. Surveys of 200,000 seeds came within two standard errors of all four figures.
- Changing one thing, in 62,907 random reconstructions (3.4 million turns). Renumbering the squares
  left the summaries alone. Reversing the lists of openings, jumps and marked squares, or leaving junk
  in the unused bytes of setups and moves, gave the same games. A changed throw or a lower limit was
  reported as the first difference, on just that turn.
- Running out of memory inside `ancient_TRY`, with no heap, at each allocation in turn (up to the 400th)
  in twelve of the calls. Nothing crashed, and the game could always be played on to its usual end.
- About 204,000 seeds, including negative ones, those near powers of two and the extremes. None repeats
  another's throws, even shifted by up to 31 turns.
- Growing one argument at a time, up to a million squares or recorded throws, 2,048 sticks, 32 players
  and 640 pieces a side. A turn's time grows with the square of the pieces on the board, and is under
  a millisecond at 640. Nothing was unexpectedly slow.
- `ur` built in twelve ways (C99 to C2x, static, LTO and UBSan among them) and as a shared object, and
  the header as C++. Long sessions of `ur play`, with undos, ran clean under valgrind for each guess.

### More known gaps, for the owner to decide
README.md, NOTES.md or the header allows each of these. They're listed, worst first, because they could
hurt a user.

7. **A capture can take a piece out of the game for good, and the results don't show it.** Take
   README.md's senet, with no score able to enter, as she might well set it, since every piece begins
   on the board. A piece that falls in the water and captures on square 15 can't swap its victim, who
   is sent off to wait for ever. That first happens on seed 3, turn 215. With two hunters on seeds 1 to
   1,000, it happens in 553 games. 93 of those stall, and 460 are counted as ordinary wins, over a
   player who could no longer finish. `lone_pieces` says "can finish, no dead ends" for both players.
   Unlike gap 3, no jump leads off to wait. README.md says that other pieces can block or rescue a
   piece, but not that they can strand it.
8. **README.md's way to tell a hopeless guess from a slow one can give the wrong idea.** Take senet
   with no openings, seven pieces a side, and `comes_first`. It can never be won, since only five
   squares can be entered on and pieces can't stack. But captures keep pieces moving, so each strategy
   leaves all 1,000 games unfinished, and none stalled, as do 20 games of a million turns.
   `lone_pieces` says "can finish, no dead ends", so she'd take it for a slow game. README.md does warn
   that other pieces are left out.
9. **A person's bad move can abort the caller.** In senet, `Game_play` with a move from or to step -1,
   as when her program fails to find a typed square on the route, aborts and doesn't give `not_legal`.
   The header gives a step's range, but NOTES.md's list of what aborts leaves this out. A score of -1
   steps (a backward throw), a -1 in a record and `Game_throw_at` for turn -1 abort too, which the
   owner has already kept.
10. **README.md doesn't say what `ancient_TRY` can cost.** With a heap, which is how she'd cap the memory
    of gap 1, one stopped call loses every game made with that heap. After `Game_throw_at` for turn -1,
    a finished game's `Game_summary` gave `ancient_HEAP_LOST`. Only ancient_rt.h warns of that.
