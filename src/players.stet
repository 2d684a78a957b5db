// Simple automatic players.

import ./moves { Advance }
import ./position { Position }
import ./referee { Move, Setup, Turn }
import ./rulebook
import ./rules { Rules }
import ./throws { Throws }

// `foremost` and `hindmost` move the piece that's nearest to the finish, or farthest from it.
// `hunter` captures as many pieces as it can, and otherwise plays as `foremost`. `random` moves any
// piece, and picks the same way whenever it's given the same seed, turn and moves. None of those
// four passes if it can move.
// `wary` avoids setbacks. A setback is a move, by a jump or a bounce, that leaves its piece waiting
// or on an earlier step of its route than it set off from, whatever it captures or earns. `wary`
// chooses among the other moves as `hunter` does. If there are none, it takes the setback that
// `hunter` would, unless passing is at will and there's something to wait for. That is, some throw
// that has a score would let it move a piece without a setback, with all the pieces where they are.
pub type Strategy = foremost | hindmost | hunter | random | wary

spec fn advances_among(options: [Move]) -> [Advance] {
  options.filter_map(move => if move is :advance(advance) { advance } else { none })
}

// The moves that a strategy doesn't set aside.
pub spec fn Strategy.considers(self, options: [Move], rules: Rules, position: Position) -> [Move] {
  has_better = any move in options {
    match move {
      :pass => rulebook.has_something_to_wait_for(rules, position)
      :advance(_) => not rulebook.is_setback(move)
    }
  }

  if self is :wary and has_better {
    options.filter(move => not rulebook.is_setback(move))
  } else {
    options
  }
}

spec fn Strategy.prefers(self, chosen: Advance, among: [Advance]) -> Bool {
  match self {
    :foremost => among.first() == chosen
    :hindmost => among.last() == chosen
    :hunter | :wary => among.all(other => other.captures <= chosen.captures)
      and among.first_where(other => other.captures == chosen.captures) == chosen
    :random => among.has(chosen)
  }
}

spec fn Strategy.picks(self, chosen: Move, among: [Move]) -> Bool {
  match chosen {
    :pass => every move in among { move is :pass }
    :advance(advance) => @prefers(advance, advances_among(among))
  }
}

// Whether a turn's move is one that this strategy would make. For `random`, that's any piece's.
pub spec fn Strategy.made(self, turn: Turn, rules: Rules, before: Position) -> Bool {
  @picks(turn.move, @considers(turn.options, rules, before))
}

// Picks one of a turn's legal moves, which come foremost first.
pub fn Strategy.choose(self, options: [Move], setup: Setup, position: Position) -> Move {
  require not options.is_empty()
  proved require position.fits(setup.rules) and setup.rules.has_sound_jumps()
  claim options.has(result)
  claim @picks(result, @considers(options, setup.rules, position))

  if self is :wary and has_setbacks_to_avoid(options, setup.rules, position) {
    return @favorite(options.filter(move => not is_setback(move)), setup.throws, position.turn)
  }

  @favorite(options, setup.throws, position.turn)
}

fn Strategy.favorite(self, options: [Move], throws: Throws, turn: Size) -> Move {
  require not options.is_empty()
  claim options.has(result)
  claim @picks(result, options)

  advances = options.filter_map(move => if move is :advance(advance) { advance } else { none })
  if advances.is_empty() { return :pass }

  :advance(match self {
    :foremost => advances[0]
    :hindmost => advances[advances.size - 1]
    :hunter | :wary => advances.max_by(advance => advance.captures) else panic("there's a move")
    :random => advances[throws.lot_at(turn, advances.size)]
  })
}

// Returns whether a turn offers a setback, and also something that a wary player would sooner do.
fn has_setbacks_to_avoid(options: [Move], rules: Rules, position: Position) -> Bool {
  proved require position.fits(rules) and rules.has_sound_jumps()

  if not options.any(move => is_setback(move)) { return false }
  if options.any(move => move is :advance(_) and not is_setback(move)) { return true }

  // This comes last, since it lists the moves for every throw.
  options.has(:pass) and has_something_to_wait_for(rules, position)
}

fn is_setback(move: Move) -> Bool {
  claim result == rulebook.is_setback(move)

  :advance(advance) = move else return false
  :on_board(start) = advance.from else return false
  match advance.to {
    :waiting => true
    :on_board(end) => end.step < start.step
    :finished => false
  }
}

fn has_something_to_wait_for(rules: Rules, position: Position) -> Bool {
  proved require position.fits(rules) and rules.has_sound_jumps()
  claim result == rulebook.has_something_to_wait_for(rules, position)

  for score in rules.scores {
    offered = moves.advances(rules, position, position.player, score)
    if offered.any(advance => not is_setback(:advance(advance))) { return true }
  }

  false
}
