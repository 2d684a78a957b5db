// Simple automatic players.

import ./moves { Advance }
import ./referee { Move, Turn }
import ./throws { Throws }

// `foremost` and `hindmost` move the piece that's nearest to the finish, or farthest from it.
// `hunter` captures as many pieces as it can, and otherwise plays as `foremost`. `random` moves any
// piece, and picks the same way whenever it's given the same seed, turn and moves. None of those
// four passes if it can move.
// `wary` avoids setbacks. A setback is a move, by a jump or a bounce, that leaves its piece waiting
// or on an earlier step of its route than it set off from, whatever it captures or earns. `wary`
// chooses among the other moves as `hunter` does. If there are none, it passes if the rules allow
// that, and otherwise takes the setback that `hunter` would.
pub type Strategy = foremost | hindmost | hunter | random | wary

spec fn piece_moves(moves: [Move]) -> [Advance] {
  moves.filter_map(move => if move is :advance(advance) { advance } else { none })
}

pub spec fn loses_ground(move: Move) -> Bool {
  move is :advance(advance)
    and advance.from is :on_board(start)
    and (advance.to is :waiting or (advance.to is :on_board(end) and end.step < start.step))
}

// The moves that a strategy doesn't set aside.
pub spec fn Strategy.considers(self, moves: [Move]) -> [Move] {
  if self is not :wary or moves.all(move => loses_ground(move)) { return moves }
  moves.filter(move => not loses_ground(move))
}

spec fn Strategy.prefers(self, chosen: Advance, among: [Advance]) -> Bool {
  match self {
    :foremost => among.first() == chosen
    :hindmost => among.last() == chosen
    :hunter | :wary => among.all(other => other.captures <= chosen.captures)
      and among.first_where(other => other.captures == chosen.captures) == chosen
    :random => among.has(chosen)
  }
}

spec fn Strategy.picks(self, chosen: Move, options: [Move]) -> Bool {
  match chosen {
    :pass => every option in @considers(options) { option is :pass }
    :advance(advance) => @prefers(advance, piece_moves(@considers(options)))
  }
}

// Whether a turn's move is one that this strategy would make. For `random`, that's any piece's.
pub spec fn Strategy.made(self, turn: Turn) -> Bool { @picks(turn.move, turn.options) }

fn is_setback(move: Move) -> Bool {
  :advance(advance) = move else return false
  :on_board(start) = advance.from else return false
  match advance.to {
    :waiting => true
    :on_board(end) => end.step < start.step
    :finished => false
  }
}

// Picks one of a turn's legal moves, which come foremost first.
pub fn Strategy.choose(self, moves: [Move], throws: Throws, turn: Size) -> Move {
  require not moves.is_empty()
  claim moves.has(result)
  claim @picks(result, moves)

  if self is :wary {
    // These include the pass, if the rules allow one.
    others = moves.filter(move => not is_setback(move))
    if not others.is_empty() { return @favorite(others, throws, turn) }
  }

  @favorite(moves, throws, turn)
}

fn Strategy.favorite(self, moves: [Move], throws: Throws, turn: Size) -> Move {
  require not moves.is_empty()
  claim moves.has(result)
  claim if result is :pass {
    every move in moves { move is :pass }
  }

  claim if result is :advance(advance) { @prefers(advance, piece_moves(moves)) }

  advances = moves.filter_map(move => if move is :advance(advance) { advance } else { none })
  if advances.is_empty() { return :pass }

  :advance(match self {
    :foremost => advances[0]
    :hindmost => advances[advances.size - 1]
    :hunter | :wary => advances.max_by(advance => advance.captures) else panic("there's a move")
    :random => advances[throws.lot_at(turn, advances.size)]
  })
}
