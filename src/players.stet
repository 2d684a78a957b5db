// Simple automatic players.

import ./moves { Advance }
import ./referee { Move, Turn }
import ./throws { Throws }

// `foremost` and `hindmost` move the piece that's nearest to the finish, or farthest from it.
// `hunter` captures as many pieces as it can, and otherwise plays as `foremost`. `random` moves any
// piece, and picks the same way whenever it's given the same seed, turn and moves. None of them
// passes if it can move.
pub type Strategy = foremost | hindmost | hunter | random

spec fn piece_moves(moves: [Move]) -> [Advance] {
  moves.filter_map(move => if move is :advance(advance) { advance } else { none })
}

spec fn Strategy.prefers(self, chosen: Advance, among: [Advance]) -> Bool {
  match self {
    :foremost => among.first() == chosen
    :hindmost => among.last() == chosen
    :hunter => among.all(other => other.captures <= chosen.captures)
      and among.first_where(other => other.captures == chosen.captures) == chosen
    :random => among.has(chosen)
  }
}

// Whether a turn's move is one that this strategy would make. For `random`, that's any piece's.
pub spec fn Strategy.made(self, turn: Turn) -> Bool {
  match turn.move {
    :pass => every option in turn.options { option is :pass }
    :advance(advance) => @prefers(advance, piece_moves(turn.options))
  }
}

// Picks one of a turn's legal moves, which come foremost first.
pub fn Strategy.choose(self, moves: [Move], throws: Throws, turn: Size) -> Move {
  require not moves.is_empty()
  claim moves.has(result)
  claim if result is :pass {
    every move in moves { move is :pass }
  }

  claim if result is :advance(advance) { @prefers(advance, piece_moves(moves)) }

  advances = moves.filter_map(move => if move is :advance(advance) { advance } else { none })
  if advances.is_empty() { return :pass }

  :advance(match self {
    :foremost => advances[0]
    :hindmost => advances[advances.size - 1]
    :hunter => advances.max_by(advance => advance.captures) else panic("there's a move")
    :random => advances[throws.lot_at(turn, advances.size)]
  })
}
