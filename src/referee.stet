// Takes turns: what a player may do, who throws next, and when the game is over.

import ./moves { Advance, advances, make_advance }
import ./position { Position }
import ./rulebook
import ./rules { Passing, Route, Rules }
import ./throws { Throws }

// All that a game depends on, apart from the players' choices.
pub data Setup {
  rules: Rules,
  throws: Throws,
  // The most turns that are played. One over 100,000, such as INT64_MAX, is taken as 100,000. A
  // negative one is refused. It's an Int and not a Size, so that no limit aborts the caller.
  turn_limit: Int,
}

pub type Move = pass | advance(Advance)

pub spec fn Move.fits(self, route: Route) -> Bool {
  :advance(advance) = self else return true
  advance.to.fits(route)
}

pub spec fn Move.captured(self) -> Int {
  :advance(advance) = self else return 0
  advance.captures
}

// Whether a turn's legal moves may be these, as far as passing goes.
pub spec fn permits(passing: Passing, options: [Move]) -> Bool {
  match passing {
    :forbidden => not options.has(:pass)
    :when_stuck => not options.has(:pass) or options.size == 1
    :at_will => true
  }
}

// One throw, and what was done with it. A turn's number is its index in the replay.
pub data Turn {
  player: Size,
  // How many marks showed.
  marks: Size,
  // The legal moves. If there's just one, the turn was forced.
  options: List<Move>,
  move: Move,
  after: Position,
}

pub spec fn Turn.piece_move_count(self) -> Int { @options.count(option => option is :advance(_)) }

// `deadlock` means that no throw could ever move a piece again, even if the record of throws ends
// there. `cannot_pass` means that a player has thrown and has no move, and the rules forbid
// passing.
pub type Stall = deadlock | cannot_pass

pub type Cutoff = turn_limit | out_of_throws

// There are no draws. `won` holds the first player to finish every piece.
pub type Status = playing | won(Size) | stalled(Stall) | unfinished(Cutoff)

// How a game stands, and the moves that its next throw allows.
pub data Outlook { status: Status, moves: List<Move> }

// Whether a turn's throw has a score, if there's a throw for that turn.
pub spec fn Setup.has_score_on(self, turn: Size) -> Bool {
  if @throws.marks_at(turn) is some(marks) { marks < @rules.scores.size }
}

pub fn Setup.outlook(self, position: Position) -> Outlook {
  proved require position.fits(@rules) and @rules.has_sound_jumps()
  proved require @has_score_on(position.turn)
  claim every move in result.moves { move.fits(@rules.routes[position.player]) }
  claim result.moves.is_empty() == (result.status is not :playing)
  claim rulebook.stands(self, position, result.status)

  // The moves are all that the rules allow and no others, and that goes for the pass too.
  claim if result.status is :playing { rulebook.offers(self, position, result.moves) }
  claim permits(@rules.passing, result.moves)

  // Only bringing every piece home wins. Short of that, reaching the limit leaves a game
  // unfinished.
  spec has_winner = any side in position.sides { side.has_finished_all() }
  claim (result.status is :won(_)) == has_winner
  claim if result.status is :won(winner) { position.sides[winner].has_finished_all() }
  claim (result.status == :unfinished(:turn_limit))
    == (not has_winner and position.turn >= @turn_limit)

  if position.sides.find_where(side => side.is_home()) is some(winner) { return over(:won(winner)) }
  if position.turn >= @turn_limit { return over(:unfinished(:turn_limit)) }
  marks = @throws.marks_at(position.turn) else {
    is_stuck = is_deadlocked(@rules, position)
    return over(if is_stuck { :stalled(:deadlock) } else { :unfinished(:out_of_throws) })
  }

  var moves = advances(@rules, position, position.player, @rules.scores[marks])
    .map(advance => Move.advance(advance))
  if moves.is_empty() {
    if @rules.passing is :forbidden { return over(:stalled(:cannot_pass)) }
    if is_deadlocked(@rules, position) { return over(:stalled(:deadlock)) }
  }

  if moves.is_empty() or @rules.passing is :at_will { moves.push(:pass) }
  Outlook { status: :playing, moves }
}

fn over(status: Status) -> Outlook { Outlook { status, moves: [] } }

fn is_deadlocked(rules: Rules, position: Position) -> Bool {
  proved require position.fits(rules) and rules.has_sound_jumps()
  claim result == rulebook.is_frozen(rules, position)

  // If nobody may pass, or every throw earns another, the other players' moves are no way out.
  can_hand_over =
    rules.passing is not :forbidden and rules.scores.any(score => not score.throws_again)
  for player in 0..position.sides.size {
    if player != position.player and not can_hand_over { continue }
    for score in rules.scores {
      if not advances(rules, position, player, score).is_empty() { return false }
    }
  }

  true
}

// Returns the throw of a game that's still being played.
pub fn Setup.marks(self, position: Position) -> Size {
  @throws.marks_at(position.turn) else panic("a game that's being played has a throw")
}

// Plays one of the moves that `outlook` lists.
pub fn Setup.play(self, edit position: Position, move: Move) {
  proved require @has_score_on(position.turn)
  proved require position.fits(@rules) and move.fits(@rules.routes[position.player])
  claim position.fits(@rules) and position.turn == old position.turn + 1
  claim rulebook.plays(self, old position, move, position)

  var throws_again = @rules.scores[@marks(position)].throws_again
  if move is :advance(advance) {
    make_advance(@rules, edit position, advance)
    if advance.to.square() is some(square) and @rules.extra_throw_squares.has(square) {
      throws_again = true
    }
  }

  if not throws_again {
    position.player = (position.player + 1) % position.sides.size
  }

  position.turn += 1
}
