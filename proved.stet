// Rules that span several calls.

import ./ancient { Game }
import ./src/moves { Advance }
import ./src/players { Strategy }
import ./src/position { Place, Position, Side, Spot }
import ./src/referee { Move, Setup, Turn }
import ./src/rulebook { progress }
import ./src/rules { Rules, Score }

// Undoing a move gives back the very same game, and so the same position and coming throws.
pub fn undo_restores_a_move(before: Game, move: Move, turn: Size) -> Bool {
  claim result

  var game = copy before
  game.play(move) catch _ { return game == before }
  game.undo() and is_restored(game, before, turn)
}

pub fn undo_restores_an_automatic_move(before: Game, strategy: Strategy, turn: Size) -> Bool {
  claim result

  var game = copy before
  if not game.play_auto(strategy) { return game == before }
  game.undo() and is_restored(game, before, turn)
}

fn is_restored(game: Game, before: Game, turn: Size) -> Bool {
  game == before
    and game.position() == before.position()
    and game.throw_at(turn) == before.throw_at(turn)
}

// What the rules are there to prevent, whichever way they're worded in the rulebook.
pub proof fn a_move_does_no_harm(
  rules: Rules,
  before: Position,
  score: Score,
  advance: Advance,
  after: [Side],
) {
  require before.fits(rules)
  require rulebook.allows(rules, before, before.player, score, advance)
  require rulebook.leads_to(rules, before, advance, after)

  // A move isn't a pass in disguise.
  claim after[before.player] != before.sides[before.player]

  // A finished piece stays finished.
  claim every owner, side in before.sides {
    every piece, place in side.pieces {
      if place is :finished { after[owner].pieces[piece] is :finished }
    }
  }

  // An opposing piece is only ever driven back, and never from a safe square.
  claim every owner, side in before.sides {
    every piece, place in side.pieces {
      if owner != before.player and after[owner].pieces[piece] != place {
        place is :on_board(spot)
          and progress(rules.routes[owner], after[owner].pieces[piece]) < spot.step
          and rules.capturing.effect is not :no_capture
          and not rules.capturing.safe_squares.has(spot.square)
      }
    }
  }

  // The captures that a move is listed with are the opposing pieces that it moves.
  claim advance.captures == range_list(0, after.size)
    .sum(owner => if owner == before.player { 0 } else { displaced(before.sides, after, owner) })
}

spec fn displaced(before: [Side], after: [Side], owner: Int) -> Int {
  was = before.get(owner) else return 0
  now = after.get(owner) else return 0
  range_list(0, was.pieces.size).count(piece => was.pieces.get(piece) != now.pieces.get(piece))
}

// The report on a lone piece is about the moves that a game would allow it, with no other piece of
// its owner's and every opposing one off the board.
pub proof fn a_lone_piece_moves_as_in_a_game(
  rules: Rules,
  position: Position,
  player: Size,
  score: Score,
  from: Place,
  to: Place,
) {
  require position.fits(rules) and player < rules.routes.size
  require rules.routes[player].has_sound_jumps()
  require position.sides[player].pieces == [from] and to.fits(rules.routes[player])
  require every owner, side in position.sides {
    every place in side.pieces { owner == player or place is not :on_board(_) }
  }

  spec route = rules.routes[player]
  spec is_carried =
    rulebook.carries(rules, route, score, progress(route, from), progress(route, to))
  claim is_carried == any advance: Advance {
    advance.to == to and rulebook.allows(rules, position, player, score, advance)
  }

  claim every advance: Advance {
    if rulebook.allows(rules, position, player, score, advance) { advance.captures == 0 }
  }

  // The move is the one that jumps from where the throw lands, if a jump starts there.
  prove every landing, square in route.squares {
    if rulebook.lands_on(rules, route, score, progress(route, from), landing)
        and rulebook.jumps_to(route, landing, progress(route, to))
        and to != from {
      rulebook.allows(rules, position, player, score, Advance {
        from,
        to,
        captures: 0,
        jumped_from: Spot { step: landing, square },
      })
    }
  }

  prove if rulebook.lands_on(rules, route, score, progress(route, from), progress(route, to))
      and not rulebook.starts_a_jump(route, progress(route, to)) {
    rulebook.allows(rules, position, player, score, Advance { from, to, captures: 0 })
  }
}

// None of a wary player's pieces loses ground on its turn, if the rules let it move ahead, or pass
// and wait for a throw that would.
pub proof fn a_wary_player_loses_no_ground(setup: Setup, before: Position, turn: Turn) {
  require before.fits(setup.rules) and rulebook.is_by_the_rules(setup, before, turn)
  require Strategy.wary.made(turn, setup.rules, before)

  spec route = setup.rules.routes[before.player]
  spec can_move_ahead = rulebook.coming_score(setup, before) is some(score)
    and any advance: Advance {
      rulebook.allows(setup.rules, before, before.player, score, advance)
        and progress(route, advance.to) > progress(route, advance.from)
    }

  spec can_wait =
    setup.rules.passing is :at_will and rulebook.has_something_to_wait_for(setup.rules, before)
  claim if can_move_ahead or can_wait {
    every piece, place in before.sides[before.player].pieces {
      progress(route, turn.after.sides[before.player].pieces[piece]) >= progress(route, place)
    }
  }

  prove rulebook.offers(setup, before, turn.options)
  prove rulebook.plays(setup, before, turn.move, turn.after)
  prove if can_move_ahead or can_wait { not rulebook.is_setback(turn.move) }
  prove if turn.move is :advance(_) { turn.options.has(turn.move) }
  prove if turn.move is :advance(advance) {
    advance.from is not :finished and advance.from.fits(route)
  }
}

// On a turn that offers no setback, a wary player makes the hunter's move.
pub proof fn a_wary_player_otherwise_hunts(setup: Setup, before: Position, turn: Turn) {
  require before.fits(setup.rules) and setup.rules.has_sound_jumps()
  require not turn.options.is_empty()
  require every option in turn.options { not rulebook.is_setback(option) }

  claim Strategy.wary.made(turn, setup.rules, before)
    == Strategy.hunter.made(turn, setup.rules, before)
  claim Strategy.wary.choose(turn.options, setup, before)
    == Strategy.hunter.choose(turn.options, setup, before)
}
