// Compares what one of the library's calls says with what its others show, on random
// reconstructions.

import ../ancient { Game, first_difference }
import ../src/difference { Aspect, Difference }
import ../src/players { Strategy }
import ../src/referee { Move, Status }
import ../src/rules { Passing, Rules }
import ../src/survey { survey }
import ../src/throws { Seeded, Sticks }
import ./draw { Trial, on_both_kinds, pick }
import ./games { begun, played }

// Whether more throws would move a piece. It tries each throw for each player, after passes by the
// players before.
fn could_go_on(rules: Rules, record: List<Size>) -> Bool {
  for waits in 0..rules.routes.size {
    for passed in 0..rules.scores.size {
      for marks in 0..rules.scores.size {
        more: List<Size> = List.filled_by(waits + 1, at => if at < waits { passed } else { marks })
        turns = played(rules, :recorded(record + more)).replay()
        if turns[record.size..].any(turn => turn.move != :pass) { return true }
      }
    }
  }

  false
}

// Plays a game, and then again with its record cut to the throws that were played.
fn stop_at_last_turn(edit trial: Trial) -> (Passing, Status) {
  rules = trial.rules
  record = trial.random_record(trial.rng.below(30))
  used = played(rules, :recorded(record)).replay().map(turn => turn.marks)
  status = played(rules, :recorded(used)).status()
  if status is not :won(_) {
    expect status
      == if could_go_on(rules, used) { :unfinished(:out_of_throws) } else { :stalled(:deadlock) }
  }

  (rules.passing, status)
}

test "a game is out of throws just when more throws could move a piece" {
  set_time_limit(120s)
  endings = on_both_kinds(1000, stop_at_last_turn)
  for passing in Passing.all {
    expect endings.has((passing, :stalled(:deadlock)))
    expect endings.has((passing, :unfinished(:out_of_throws)))
  }
}

// A survey has a loop of its own, which keeps no replay. Returns the games' endings.
fn survey_both(edit trial: Trial) -> List<Status> {
  rules = trial.rules
  sticks = Sticks { count: rules.scores.size - 1, marked_per_thousand: trial.rng.between(1, 999) }
  seeds = List.filled_by(3, _ => trial.rng.between(-1000, 1000))
  strategies = List.filled_by(rules.routes.size, _ => pick(edit trial.rng, Strategy.all))
  turn_limit = trial.rng.below(60)

  found = survey(rules, sticks, seeds, strategies, turn_limit)
  for at, summary in found.games {
    throws = Seeded { sticks, seed: seeds[at] }
    var game = begun(rules, :seeded(throws), turn_limit)
    game.play_out(strategies)
    expect summary == game.summary()
  }

  expect found.wins.sum() + found.stalled + found.unfinished == seeds.size
  found.games.map(summary => summary.status)
}

test "a survey gives the results of its games played one by one, however they end" {
  set_time_limit(120s)
  endings = on_both_kinds(1000, survey_both).flat_map(ended => ended)
  expect endings.has(:won(0)) and endings.has(:won(2))
  expect endings.has(:stalled(:deadlock)) and endings.has(:stalled(:cannot_pass))
  expect endings.has(:unfinished(:turn_limit))
}

// What's on the screen of someone who follows a game through the library's other calls.
data Screen {
  status: Status,
  player: Size,
  marks: Size?,
  options: List<Text>,
  // The owner and square of each piece on the board.
  board: List<(Int, Int)>,
}

fn describe(move: Move) -> Text {
  :advance(advance) = move else return "pass"
  ends =
    [advance.from, advance.to].map(place => if place is :on_board(spot) { spot.square } else { -1 })
  by_way_of = if advance.jumped_from is some(spot) { spot.square } else { -1 }
  "{ends} by way of {by_way_of}, capturing {advance.captures}"
}

fn screen_of(game: Game) -> Screen {
  position = game.position()
  var board = List<(Int, Int)>()
  for owner, side in position.sides {
    for place in side.pieces {
      if place is :on_board(spot) { board.push((owner, spot.square)) }
    }
  }

  Screen {
    status: game.status(),
    player: position.player,
    marks: game.throw_at(position.turn),
    options: game.legal_moves().map(move => describe(move)).sorted(),
    board: board.sorted(),
  }
}

fn noticed_before_moving(a: Screen, b: Screen) -> Aspect? {
  if a.status != b.status { return :ending }
  if a.status is :won(_) | :unfinished(_) | :stalled(:deadlock) { return none }
  if a.player != b.player { return :player }
  if a.marks != b.marks { return :marks }
  if a.options != b.options { :options } else { none }
}

// Plays two variants side by side, and asks for their first difference whenever either has moved.
// Returns how the first stood before the turn on which they parted, and what differed.
fn watch_both(edit trial: Trial) -> (Status, Aspect?) {
  setup = trial.random_setup()
  var a = Game.new(setup), b = Game.new(trial.varied(setup))
  b_strategy = pick(edit trial.rng, Strategy.all)
  loop {
    turn = a.position().turn
    status = a.status()
    var noticed = noticed_before_moving(screen_of(a), screen_of(b))
    if turn == 0 and screen_of(a).board != screen_of(b).board { noticed = :opening }
    expect_parting(a, b, turn, noticed)
    _ = a.play_auto(:foremost)
    expect_parting(a, b, turn, noticed)
    _ = b.play_auto(b_strategy)

    if noticed is none and status is :playing {
      if describe(a.replay()[turn].move) != describe(b.replay()[turn].move) {
        noticed = :move
      } else if screen_of(a).board != screen_of(b).board {
        noticed = :board
      } else {
        continue
      }
    }

    expect_parting(a, b, turn, noticed)
    return (status, noticed)
  }
}

fn expect_parting(a: Game, b: Game, turn: Size, noticed: Aspect?) {
  expected = noticed.map(aspect => Difference { turn, aspect })
  expect first_difference(a, b) == expected and first_difference(b, a) == expected
}

test "two games are said to differ just when someone who follows both can first tell them apart" {
  set_time_limit(120s)
  partings = on_both_kinds(3000, watch_both)
  for aspect in Aspect.all { expect partings.has((:playing, aspect)) }

  stuck = Status.stalled(:cannot_pass)
  expect partings.has((stuck, :player)) and partings.has((stuck, :marks))
  expect partings.has((stuck, none)) and partings.has((:stalled(:deadlock), none))
}
