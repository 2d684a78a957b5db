// Measures reconstructions: how games end, how long they last, and how much choice they leave.

part proofs/survey

import ./players { Strategy }
import ./position { Position }
import ./referee { Move, Setup, Status }
import ./rules { BadSetup, Rules, capped_turn_limit, max_turn_limit }
import ./throws { Seeded, Sticks }

// Every turn is a forced move, a forced pass, a move or pass, or a choice.
pub data Tally {
  turns: Size = 0,
  // Turns on which the only legal move was to move a piece.
  forced_moves: Size = 0,
  // Turns on which the only legal move was to pass.
  forced_passes: Size = 0,
  // Turns with two or more moves of pieces, whether or not a pass was allowed too.
  choices: Size = 0,
  // How many pieces were captured.
  captures: Size = 0,
  // Turns that offered just one piece's move and a pass. Only passing at will gives any. It was
  // added after `captures` and has to stay here, since C callers rely on the order of the fields.
  moves_or_passes: Size = 0,
  // How many jumps were taken.
  jumps: Size = 0,
}

pub spec fn Tally.adds_up(self) -> Bool {
  @turns == @forced_moves + @forced_passes + @moves_or_passes + @choices
}

pub fn Tally.count_turn(edit self, options: [Move], move: Move) {
  @turns += 1
  piece_move_count = options.count(option => option is not :pass)
  if piece_move_count > 1 {
    @choices += 1
  } else if piece_move_count == 0 {
    @forced_passes += 1
  } else if options.has(:pass) {
    @moves_or_passes += 1
  } else {
    @forced_moves += 1
  }

  if move is :advance(advance) {
    captures = i128(@captures) + advance.captures
    @captures = Size.of(captures) else panic("no game lasts for 2^56 captures")
    if advance.jumped_from is not none { @jumps += 1 }
  }
}

pub data Summary { status: Status, tally: Tally }

// A surveyed game has ended by the limit, and one that reached it was won or is unfinished. Its
// throws come from a seed, so they can't have run out.
spec fn Summary.keeps_to(self, turn_limit: Int) -> Bool {
  @status is not :playing
    and @status != :unfinished(:out_of_throws)
    and @tally.adds_up()
    and @tally.turns <= turn_limit
    and (@status == :unfinished(:turn_limit))
      == (@tally.turns == turn_limit and @status is not :won(_))
}

pub data Survey {
  // One for each seed, in order. To watch one of them, play a Game with its seed.
  games: List<Summary>,
  // How many games each player won.
  wins: List<Size>,
  stalled: Size,
  unfinished: Size,
}

// Has automatic players, one for each route, play a game for each seed. Survey each variant with
// the same sticks and seeds, and they all get the same throws. The turn limit is as in a Setup,
// so one over 100,000 is taken as 100,000.
export fn survey(
  rules: Rules,
  sticks: Sticks,
  seeds: [Int],
  strategies: [Strategy],
  turn_limit: Int,
) -> Survey fails BadSetup {
  claim terminates
  spec is_playable =
    rules.is_sound() and rules.suits_sticks(sticks) and strategies.size == rules.routes.size
  claim succeeds == (is_playable and turn_limit >= 0)
  claim (fails :negative_turn_limit) == (is_playable and turn_limit < 0)
  claim if succeeds {
    result.games.size == seeds.size
      and every game in result.games { game.keeps_to(min(turn_limit, 100_000)) }
  }

  // Each total counts the games that ended its way.
  claim if succeeds {
    result.wins.size == rules.routes.size
      and every player, wins in result.wins {
        wins == result.games.count(game => game.status == :won(player))
      }
      and result.stalled == result.games.count(game => game.status is :stalled(_))
      and result.unfinished == result.games.count(game => game.status is :unfinished(_))
  }

  // No game is left out of the totals, or counted twice.
  claim if succeeds {
    result.wins.sum() + result.stalled + result.unfinished == seeds.size
  }

  rules.check_for_survey(sticks, strategies.size, turn_limit)

  var games = List<Summary>()
  if seeds.first() is some(first) {
    // One setup serves every game, since making another would copy the rules.
    var setup = Setup {
      rules,
      throws: :seeded(Seeded { sticks, seed: first }),
      turn_limit: capped_turn_limit(turn_limit),
    }

    for seed in seeds {
      setup.throws = :seeded(Seeded { sticks, seed })
      games.push(summarize(setup, strategies))
    }
  }

  wins: List<Size> =
    List.filled_by(rules.routes.size, player => games.count(game => game.status == :won(player)))

  proof wins_add_up(games, wins)
  proof endings_add_up(games, wins.size)
  Survey {
    wins,
    stalled: games.count(game => game.status is :stalled(_)),
    unfinished: games.count(game => game.status is :unfinished(_)),
    games,
  }
}

// This keeps no replay, so a game that never ends takes no more memory than a short one.
fn summarize(setup: Setup, strategies: [Strategy]) -> Summary {
  proved require setup.rules.is_sound() and strategies.size == setup.rules.routes.size
  proved require setup.throws is :seeded(seeded) and setup.rules.suits_sticks(seeded.sticks)
  proved require 0 <= setup.turn_limit <= max_turn_limit
  claim result.keeps_to(setup.turn_limit)
  claim if result.status is :won(winner) { winner < setup.rules.routes.size }

  var position = Position.start(setup.rules), tally = Tally {}
  loop {
    decreases setup.turn_limit - position.turn

    outlook = setup.outlook(position)
    if outlook.status is not :playing { return Summary { status: outlook.status, tally } }

    move = strategies[position.player].choose(outlook.moves, setup, position)
    tally.count_turn(outlook.moves, move)
    setup.play(edit position, move)
  }
}
