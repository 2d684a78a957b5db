// Playing, undoing and summing up a Game. The other tests of whole games are in tests/, by subject.

import ./src/position { Place, Spot }
import ./src/rules { Route, Rules }
import ./src/samples { fair_throws, plain_score, track, walk }
import ./tests/games { begun, moves_made, played }

// A game of one piece each, with captures.
fn duel(record: List<Size>) -> Game {
  var rules = Rules { ..track(), pieces: 1 }
  rules.capturing.effect = :send_back
  begun(rules, :recorded(record))
}

fn Game.play_first(edit self, turns: Size) {
  for _ in 0..turns { @play(@legal_moves()[0]) }
}

test "a replay has each throw, move and position" {
  var game = duel([3, 3, 0, 4])
  game.play_first(4)
  expect game.status() == :won(1)

  turns = game.replay()
  expect turns.map(turn => (turn.player, turn.marks)) == [(0, 3), (1, 3), (0, 0), (1, 4)]

  third_square = Place.on_board(Spot { step: 2, square: 12 })
  expect turns[1].move == walk(:waiting, third_square, captures: 1)
  expect turns[1].after.sides.map(side => side.pieces[0]) == [:waiting, third_square]
  expect turns[2].options == [Move.pass]
  expect turns[3].after == game.position()
}

test "undo takes back a win and a capture, and stops at the start" {
  var game = duel([3, 3, 0, 4])
  game.play_first(1)
  before = copy game
  game.play_first(3)
  for _ in 0..3 { expect game.undo() }
  expect game == before and game.status() == :playing
  expect game.undo() and not game.undo()
  expect game == duel([3, 3, 0, 4])
}

test "after an undo the same throws come, whatever is played" (seed: Int) {
  rules = Rules { ..track(), pieces: 9, passing: :at_will }
  var game = begun(rules, fair_throws(seed), turn_limit: 100)
  game.play_first(8)
  throws = game.replay().map(turn => turn.marks)

  while game.undo() {}
  for _ in 0..8 { game.play(:pass) }
  expect game.replay().map(turn => turn.marks) == throws
  for turn, marks in throws { expect game.throw_at(turn) == marks }
}

test "a game that's undone is played out the same way again" (seed: Int) {
  var game = played(track(), fair_throws(seed), :random, turn_limit: 100)
  first = copy game
  for _ in 0..5 { _ = game.undo() }
  game.play_out([:random, :random])
  expect game == first
}

test "an automatic player takes over from a person, and stops at the end" {
  var game = duel([3, 3, 0, 4, 1])
  game.play_first(1)
  expect game.play_auto(:hindmost) and game.replay().size == 2
  game.play_out([:random, :hunter])
  expect game.status() == :won(1)
  expect not game.play_auto(:foremost) and game.replay().size == 4
}

test "each player follows their own strategy" {
  var rules = track()
  rules.blocking.can_share = true
  var game = begun(rules, :recorded([2, 2, 1, 1]))
  game.play_out([:foremost, :hindmost])
  squares = game.position().sides.map(side => side.pieces.filter_map(place => place.square()))
  expect squares == [[12], [11, 10]]
}

test "random players move differently from seed to seed, even if every throw is worth the same" {
  var rules = Rules { ..track(), pieces: 9, scores: List.filled(5, plain_score(1)) }
  rules.blocking.can_share = true

  var seen = List<List<Move>>()
  for seed in 0..10 {
    moves = moves_made(played(rules, fair_throws(seed), :random, turn_limit: 100))
    expect not seen.has(moves)
    seen.push(moves)
  }
}

test "a summary tells forced moves from forced passes and choices" {
  var game = duel([3, 3, 0, 4])
  game.play_first(4)
  tally = Tally { turns: 4, forced_moves: 3, forced_passes: 1, choices: 0, captures: 1 }
  expect game.summary() == Summary { status: :won(1), tally }

  // Two waiting pieces are no choice, but one on the board and one waiting are.
  game = begun(track(), :recorded([1, 0, 2]))
  game.play_first(3)
  expect game.summary().tally == Tally { turns: 3, forced_moves: 1, forced_passes: 1, choices: 1 }
}

test "one piece's move and a pass isn't a choice, whichever is played" {
  var rules = Rules {
    ..track(),
    routes: [Route { squares: [1, 2, 3, 4, 5, 6] }],
    passing: :at_will,
  }

  rules.scores.truncate(3)
  var game = played(rules, :recorded([1, 0, 2]))
  expect game.summary().tally
    == Tally { turns: 3, moves_or_passes: 1, forced_passes: 1, choices: 1 }

  while game.undo() {}
  for _ in 0..3 { game.play(:pass) }
  expect game.summary().tally == Tally { turns: 3, moves_or_passes: 2, forced_passes: 1 }
}

test "a move that captures two pieces counts as two captures" {
  var rules = track()
  rules.blocking.can_stack = true
  rules.capturing.effect = :send_back
  game = played(rules, :recorded([2, 0, 2, 2]), :hindmost)
  expect game.position().sides[0].pieces == [Place.waiting, Place.waiting]
  expect game.summary().tally.captures == 2
}
