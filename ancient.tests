import ./src/moves { Advance }
import ./src/position { Place, Spot }
import ./src/rules { Passing, Route, Rules }
import ./src/samples {
  at_square, fair_sticks, fair_throws, first_seeds, hunters, jump, jump_off, plain_score, race,
  senet, ten_squares, track, walk,
}
import ./src/throws { Sticks }
import ./tests/games { begun, moves_made, parting, played, steps_of }

// A game of one piece each, with captures.
fn duel(record: List<Size>) -> Game {
  var rules = Rules { ..track(), pieces: 1 }
  rules.capturing.effect = :send_back
  begun(rules, :recorded(record))
}

fn Game.play_first(edit self, turns: Size) {
  for _ in 0..turns { @play(@legal_moves()[0]) }
}

test "a replay has each throw, move and position" {
  var game = duel([3, 3, 0, 4])
  game.play_first(4)
  expect game.status() == :won(1)

  turns = game.replay()
  expect turns.map(turn => (turn.player, turn.marks)) == [(0, 3), (1, 3), (0, 0), (1, 4)]

  third_square = Place.on_board(Spot { step: 2, square: 12 })
  expect turns[1].move == walk(:waiting, third_square, captures: 1)
  expect turns[1].after.sides.map(side => side.pieces[0]) == [:waiting, third_square]
  expect turns[2].options == [Move.pass]
  expect turns[3].after == game.position()
}

test "undo takes back a win and a capture, and stops at the start" {
  var game = duel([3, 3, 0, 4])
  game.play_first(1)
  before = copy game
  game.play_first(3)
  for _ in 0..3 { expect game.undo() }
  expect game == before and game.status() == :playing
  expect game.undo() and not game.undo()
  expect game == duel([3, 3, 0, 4])
}

test "after an undo the same throws come, whatever is played" (seed: Int) {
  rules = Rules { ..track(), pieces: 9, passing: :at_will }
  var game = begun(rules, fair_throws(seed), turn_limit: 100)
  game.play_first(8)
  throws = game.replay().map(turn => turn.marks)

  while game.undo() {}
  for _ in 0..8 { game.play(:pass) }
  expect game.replay().map(turn => turn.marks) == throws
  for turn, marks in throws { expect game.throw_at(turn) == marks }
}

test "an automatic player takes over from a person, and stops at the end" {
  var game = duel([3, 3, 0, 4, 1])
  game.play_first(1)
  expect game.play_auto(:hindmost) and game.replay().size == 2
  game.play_out([:random, :hunter])
  expect game.status() == :won(1)
  expect not game.play_auto(:foremost) and game.replay().size == 4
}

test "each player follows their own strategy" {
  var rules = track()
  rules.blocking.can_share = true
  var game = begun(rules, :recorded([2, 2, 1, 1]))
  game.play_out([:foremost, :hindmost])
  squares = game.position().sides.map(side => side.pieces.filter_map(place => place.square()))
  expect squares == [[12], [11, 10]]
}

test "a game that's undone is played out the same way again" (seed: Int) {
  var game = played(track(), fair_throws(seed), :random, turn_limit: 100)
  first = copy game
  for _ in 0..5 { _ = game.undo() }
  game.play_out([:random, :random])
  expect game == first
}

test "random players move differently from seed to seed, even if every throw is worth the same" {
  var rules = Rules { ..track(), pieces: 9, scores: List.filled(5, plain_score(1)) }
  rules.blocking.can_share = true

  var seen = List<List<Move>>()
  for seed in 0..10 {
    moves = moves_made(played(rules, fair_throws(seed), :random, turn_limit: 100))
    expect not seen.has(moves)
    seen.push(moves)
  }
}

test "a summary tells forced moves from forced passes and choices" {
  var game = duel([3, 3, 0, 4])
  game.play_first(4)
  tally = Tally { turns: 4, forced_moves: 3, forced_passes: 1, choices: 0, captures: 1 }
  expect game.summary() == Summary { status: :won(1), tally }

  // Two waiting pieces are no choice, but one on the board and one waiting are.
  game = begun(track(), :recorded([1, 0, 2]))
  game.play_first(3)
  expect game.summary().tally == Tally { turns: 3, forced_moves: 1, forced_passes: 1, choices: 1 }
}

test "one piece's move and a pass isn't a choice, whichever is played" {
  var rules = Rules {
    ..track(),
    routes: [Route { squares: [1, 2, 3, 4, 5, 6] }],
    passing: :at_will,
  }

  rules.scores.truncate(3)
  var game = played(rules, :recorded([1, 0, 2]))
  expect game.summary().tally
    == Tally { turns: 3, moves_or_passes: 1, forced_passes: 1, choices: 1 }

  while game.undo() {}
  for _ in 0..3 { game.play(:pass) }
  expect game.summary().tally == Tally { turns: 3, moves_or_passes: 2, forced_passes: 1 }
}

test "a move that captures two pieces counts as two captures" {
  var rules = track()
  rules.blocking.can_stack = true
  rules.capturing.effect = :send_back
  game = played(rules, :recorded([2, 0, 2, 2]), :hindmost)
  expect game.position().sides[0].pieces == [Place.waiting, Place.waiting]
  expect game.summary().tally.captures == 2
}

test "wary players part from hunters where a hunter walks into senet's water" {
  wary = played(senet(), fair_throws(4), :wary)
  hunting = played(senet(), fair_throws(4), :hunter)
  expect parting(wary, hunting) == (136, :move)

  turn = wary.replay()[136]
  expect turn.player == 1
  expect turn.move is :advance(dry) and (dry.from, dry.to) == (at_square(18), at_square(23))
  expect hunting.replay()[136].move == :advance(Advance {
    from: at_square(22),
    to: at_square(15),
    captures: 1,
    jumped_from: Spot { step: 26, square: 27 },
  })

  tally = Tally { turns: 310, forced_moves: 14, forced_passes: 1, choices: 295, captures: 222 }
  expect wary.summary() == Summary { status: :won(1), tally }
}

// X has pieces on steps 5 and 0, and a 2 takes the first to a jump back onto O's piece.
fn pitfall() -> Rules {
  routes = [ten_squares(opening: [5, 0], jumps: [jump(7, 3)]), ten_squares(opening: [3])]
  race(routes, pieces: 2, worth: [0, 1, 2, 3])
}

test "a wary player turns down a jump back or off the board, and that counts as a choice" {
  var rules = pitfall()
  leads_off = each(false, true)
  if leads_off { rules.routes[0].jumps = [jump_off(7)] }
  runs_down = each(false, true)
  if runs_down {
    for edit route in rules.routes { route.squares.reverse() }
  }

  expect steps_of(played(rules, :recorded([2]), :hunter))
    == if leads_off { [[-1, 0], [3, -1]] } else { [[3, 0], [-1, -1]] }

  var game = begun(rules, :recorded([2]))
  expect game.play_auto(:wary) and steps_of(game) == [[5, 2], [3, -1]]
  expect game.summary().tally == Tally { turns: 1, choices: 1 }
}

test "a jump back that leaves a piece ahead of where it set off isn't a setback" {
  var rules = pitfall()
  rules.routes[0].jumps = [jump(7, 6)]
  game = played(rules, :recorded([2]), :wary)
  expect steps_of(game) == [[6, 0], [3, -1]] and game.summary().tally.jumps == 1
}

test "a jump back is a setback even if it earns a throw, or ends on the square that it left" {
  var looping = pitfall()
  looping.routes[0].squares[3] = looping.routes[0].squares[5]
  rules = each(Rules { ..pitfall(), extra_throw_squares: [4] }, looping)
  expect steps_of(played(rules, :recorded([2]), :hunter))[0] == [3, 0]
  expect steps_of(played(rules, :recorded([2]), :wary))[0] == [5, 2]
}

test "a bounce is a setback just when it leaves the piece behind, after any jump" {
  var rules = race([ten_squares(opening: [9, 0])], pieces: 2, worth: [0, 1, 2, 3])
  rules.finishing = :bounce
  expect steps_of(played(rules, :recorded([3]), :hunter)) == [[8, 0]]
  expect steps_of(played(rules, :recorded([3]), :wary)) == [[9, 3]]

  rules.routes[0].opening = [8, 0]
  expect steps_of(played(rules, :recorded([3]), :wary)) == [[9, 0]]

  rules.scores[3].steps = 5
  expect steps_of(played(rules, :recorded([3]), :wary)) == [[8, 5]]
  rules.routes[0].jumps = [jump(7, 9)]
  expect steps_of(played(rules, :recorded([3]), :wary)) == [[9, 0]]
}

// X's one piece is alone in the game, on step 5, and a 2 takes it to a jump back.
fn lone_pitfall(passing: Passing) -> Rules {
  route = ten_squares(opening: [5], jumps: [jump(7, 3)])
  Rules { ..race([route], pieces: 1, worth: [0, 1, 2, 3]), passing }
}

test "a wary player who may pass at will does so to avoid a setback" {
  game = played(lone_pitfall(:at_will), :recorded([2, 3, 2]), :wary)
  expect moves_made(game)
    == [:pass, walk(at_square(6), at_square(9)), walk(at_square(9), :finished)]
  expect game.summary()
    == Summary { status: :won(0), tally: Tally { turns: 3, moves_or_passes: 3 } }
}

test "a wary player who may not pass takes a setback that's its only move" {
  game = played(lone_pitfall(each(:forbidden, :when_stuck)), :recorded([2]), :wary)
  expect steps_of(game) == [[3]]
  expect game.summary().tally == Tally { turns: 1, forced_moves: 1, jumps: 1 }
}

test "a game in which a wary player passes for ever is unfinished, and not stalled" {
  var rules = Rules { ..lone_pitfall(:at_will), scores: List.filled(5, plain_score(2)) }
  rules.scores[4] = plain_score(1)  // It waits for four marks, which these sticks hardly ever show.
  lopsided = Sticks { count: 4, marked_per_thousand: 1 }

  tally = Tally { turns: 100, moves_or_passes: 100 }
  summary = Summary { status: :unfinished(:turn_limit), tally }
  expect played(rules, :recorded(List.filled(101, 2)), :wary, turn_limit: 100).summary() == summary
  expect survey.survey(rules, lopsided, [1], [:wary], 100).games == [summary]
  expect played(rules, :recorded([2]), :wary).status() == :unfinished(:out_of_throws)
}

test "a wary player waits for any of its pieces to move ahead, but not for one that's blocked" {
  routes = [ten_squares(opening: [5, 0], jumps: [jump_off(7)]), ten_squares(opening: [2, 6])]
  var rules = Rules { ..race(routes, pieces: 2, worth: [2, 1]), passing: :at_will }
  rules.capturing.effect = :no_capture
  expect steps_of(played(rules, :recorded([0]), :wary))[0] == [5, 0]

  // Now O's pieces stand on every square that X could move ahead to. O's own moves don't count.
  rules.pieces = 3
  rules.routes[1].opening = [1, 2, 6]
  expect steps_of(played(rules, :recorded([0]), :wary))[0] == [-1, 0, -1]
}

test "a wary player bounces back if no throw could do better, and otherwise waits for one" {
  var rules = race([ten_squares(opening: [9])], pieces: 1, worth: [2, 3])
  rules.finishing = :bounce
  rules.passing = :at_will

  tally = Tally { turns: 2, moves_or_passes: 2 }
  game = played(rules, :recorded([1, 0]), :wary)
  expect moves_made(game) == [walk(at_square(10), at_square(9)), walk(at_square(9), :finished)]
  expect game.summary() == Summary { status: :won(0), tally }

  // The record doesn't include this throw.
  rules.scores.push(plain_score(1))
  waiting = played(rules, :recorded([1, 0]), :wary)
  expect moves_made(waiting) == [Move.pass, Move.pass]
  expect waiting.status() == :unfinished(:out_of_throws)
}

fn is_all_clear(rules: Rules) -> Bool {
  lone.lone_pieces(rules)
    .all(piece => piece.can_finish and piece.dead_ends.is_empty() and piece.can_finish_from_waiting)
}

// README.md warns of this and the next.
test "the lone piece's report can be all clear for a guess that can never be won" {
  set_time_limit(120s)
  var rules = Rules { ..senet(), pieces: 7 }
  rules.entering.comes_first = true
  for edit route in rules.routes { route.opening.clear() }
  expect is_all_clear(rules)
  expect survey.survey(rules, fair_sticks, first_seeds(1000), hunters, 1000).unfinished == 1000
}

test "the players' own choices can keep a game going, though the report is all clear" {
  // The way home from step 4 begins with a 3, and a jump back to step 0. A 1 leads to step 5, from
  // which every throw jumps back to step 4.
  jumps = [jump(7, 0), jump(6, 4), jump(8, 4), jump(1, 9), jump(3, 9)]
  route = ten_squares(opening: [4], jumps: jumps)
  rules = Rules { ..race([route], pieces: 1, worth: [1, 1, 3, 3, 3]), passing: :at_will }
  expect is_all_clear(rules)

  seeds = first_seeds(20)
  expect survey.survey(rules, fair_sticks, seeds, [:hunter], 1000).wins == [20]
  expect survey.survey(rules, fair_sticks, seeds, [:wary], 1000).unfinished == 20
}
