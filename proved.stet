// Rules that span several calls.

import ./ancient { Game }
import ./src/players { Strategy }
import ./src/referee { Move }

// Undoing a move gives back the very same game, and so the same position and coming throws.
pub fn undo_restores_a_move(before: Game, move: Move, turn: Size) -> Bool {
  claim result

  var game = copy before
  game.play(move) catch _ { return game == before }
  game.undo() and is_restored(game, before, turn)
}

pub fn undo_restores_an_automatic_move(before: Game, strategy: Strategy, turn: Size) -> Bool {
  claim result

  var game = copy before
  if not game.play_auto(strategy) { return game == before }
  game.undo() and is_restored(game, before, turn)
}

fn is_restored(game: Game, before: Game, turn: Size) -> Bool {
  game == before
    and game.position() == before.position()
    and game.throw_at(turn) == before.throw_at(turn)
}
