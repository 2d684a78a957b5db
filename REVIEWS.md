# Reviews

## 2027-01-09, at 9212c0d
No bug was found. Everything was tried from C, against the release build.

### What was tried
- 42,000 random reconstructions (960,000 turns), against a model written afresh for this review. They
  had one to four players, every choice of rule, routes that loop or meet head on, openings, jumps,
  extreme squares, steps and seeds, and all five strategies, with undos and stale moves mixed in.
  Moves, positions, replays, summaries, surveys, lone pieces, refused openings and first differences
  all agreed. 6,000 of them ran under AddressSanitizer.
- README.md's figures for Ur and senet, its first example, and the ticket's cases 1 to 3. All held.
- The throws of 2,000 seeds. Neighboring turns and seeds look independent, biased sticks keep their
  odds, and a random player's picks don't follow the throw.
- A game of a million turns, compared and undone (about 1 s, and 774 bytes a turn), a survey of
  200,000 seeds (4.7 s), four threads playing at once, and `ur` with bad input and repeated undos.

### Known gaps, for the owner to decide
README.md or NOTES.md names each of these. They're listed, worst first, because they could hurt a user.

1. **With no turn limit, a guess that can't be won aborts the caller.** README.md says "For no limit,
   pass `INT64_MAX`". With that limit and ur.c's `doubled` guess, `Game_play_out` filled a 2 GB
   allowance in 2 s and aborted with "ancient: Memory", which would lose the historian's unsaved
   notes. `survey` was still running when it was stopped after 20 s. Should README.md go on offering
   "no limit" without a warning beside it?
2. **Wary players can make a sound guess look as if it never ends.** Take two separate routes of 10
   squares, three pieces each, one stick worth 2 or 3 steps, entry by the throw, no stacking, finishing
   by bounce and passing at will. On seeds 1 to 1,000 with a limit of 1,000, hunters finish every game,
   and `lone_pieces` says "can finish, no dead ends". Wary players leave 859 unfinished, since the only
   way home from the last square is a bounce back. By README.md's advice on unfinished games, she'd
   take that for a slow game. This is the second open question in NOTES.md.
3. **`lone_pieces` can give the all-clear to a game that mostly stalls.** One route of 10 squares, one
   piece that opens on step 0, a jump from step 5 off to wait, and scores of 1 and 2 that can't enter.
   It says "can finish, no dead ends", and 639 of 1,000 games stall. The owner has already kept this.
4. **A mistyped safe square changes the results without warning.** In senet with wary players, 62 in
   place of 26 takes X's wins from 487 to 465 of 1,000.
5. **The same rules and throws can be said to differ.** Senet with random players on seed 1, and on a
   record of that seed's throws, differs on turn 1, in the move, since a record draws the lots of seed
   0. Only NOTES.md says so.
6. **A wary player who may not pass can take the worse setback.** Offered steps 25 to 0 and 10 to 9,
   both by jumps, it takes the first. This is the first open question in NOTES.md.
