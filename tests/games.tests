// Ways to begin, play and look at a game, which the tests share.

import ../ancient { Game, first_difference }
import ../src/difference { Aspect }
import ../src/players { Strategy }
import ../src/referee { Move, Setup }
import ../src/rules { Rules }
import ../src/throws { Throws }

pub fn begun(rules: Rules, throws: Throws, turn_limit: Int = 1000) -> Game {
  Game.new(Setup { rules, throws, turn_limit })
}

// Returns a game that's over, in which every player had the same strategy.
pub fn played(
  rules: Rules,
  throws: Throws,
  strategy: Strategy = :foremost,
  turn_limit: Int = 1000,
) -> Game {
  var game = begun(rules, throws, turn_limit)
  game.play_out(List.filled(rules.routes.size, strategy))
  game
}

pub fn moves_made(game: Game) -> List<Move> { game.replay().map(turn => turn.move) }

pub const finished = Int.max_value()

// Returns the step of each player's pieces, with -1 for one that's waiting, or else `finished`.
pub fn steps_of(game: Game) -> List<List<Int>> {
  game.position().sides.map(side => side.pieces.map(place => match place {
    :waiting => -1
    :on_board(spot) => spot.step
    :finished => finished
  }))
}

// Returns where two games first differ. It checks that their order doesn't matter, too.
pub fn parting(a: Game, b: Game) -> (Size, Aspect)? {
  expect first_difference(a, b) == first_difference(b, a)
  first_difference(a, b).map(found => (found.turn, found.aspect))
}
