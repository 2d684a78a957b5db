// The wary player in whole games. src/players.tests has each strategy's choice among given moves.

import ../src/moves { Advance }
import ../src/position { Spot }
import ../src/referee { Move }
import ../src/rules { Passing, Rules }
import ../src/samples {
  at_square, fair_throws, jump, jump_off, plain_score, race, senet, ten_squares, walk,
}
import ../src/survey { Summary, Tally, survey }
import ../src/throws { Sticks }
import ./games { begun, moves_made, parting, played, steps_of }

// X has pieces on steps 5 and 0, and a 2 takes the first to a jump back onto O's piece.
fn pitfall() -> Rules {
  routes = [ten_squares(opening: [5, 0], jumps: [jump(7, 3)]), ten_squares(opening: [3])]
  race(routes, pieces: 2, worth: [0, 1, 2, 3])
}

test "a wary player turns down a jump back or off the board, and that counts as a choice" {
  var rules = pitfall()
  leads_off = each(false, true)
  if leads_off { rules.routes[0].jumps = [jump_off(7)] }
  runs_down = each(false, true)
  if runs_down {
    for edit route in rules.routes { route.squares.reverse() }
  }

  expect steps_of(played(rules, :recorded([2]), :hunter))
    == if leads_off { [[-1, 0], [3, -1]] } else { [[3, 0], [-1, -1]] }

  var game = begun(rules, :recorded([2]))
  expect game.play_auto(:wary) and steps_of(game) == [[5, 2], [3, -1]]
  expect game.summary().tally == Tally { turns: 1, choices: 1 }
}

test "a jump back that leaves a piece ahead of where it set off isn't a setback" {
  var rules = pitfall()
  rules.routes[0].jumps = [jump(7, 6)]
  game = played(rules, :recorded([2]), :wary)
  expect steps_of(game) == [[6, 0], [3, -1]] and game.summary().tally.jumps == 1
}

test "a jump back is a setback even if it earns a throw, or ends on the square that it left" {
  var looping = pitfall()
  looping.routes[0].squares[3] = looping.routes[0].squares[5]
  rules = each(Rules { ..pitfall(), extra_throw_squares: [4] }, looping)
  expect steps_of(played(rules, :recorded([2]), :hunter))[0] == [3, 0]
  expect steps_of(played(rules, :recorded([2]), :wary))[0] == [5, 2]
}

test "a bounce is a setback just when it leaves the piece behind, after any jump" {
  var rules = race([ten_squares(opening: [9, 0])], pieces: 2, worth: [0, 1, 2, 3])
  rules.finishing = :bounce
  expect steps_of(played(rules, :recorded([3]), :hunter)) == [[8, 0]]
  expect steps_of(played(rules, :recorded([3]), :wary)) == [[9, 3]]

  rules.routes[0].opening = [8, 0]
  expect steps_of(played(rules, :recorded([3]), :wary)) == [[9, 0]]

  rules.scores[3].steps = 5
  expect steps_of(played(rules, :recorded([3]), :wary)) == [[8, 5]]
  rules.routes[0].jumps = [jump(7, 9)]
  expect steps_of(played(rules, :recorded([3]), :wary)) == [[9, 0]]
}

// X's one piece is alone in the game, on step 5, and a 2 takes it to a jump back.
fn lone_pitfall(passing: Passing) -> Rules {
  route = ten_squares(opening: [5], jumps: [jump(7, 3)])
  Rules { ..race([route], pieces: 1, worth: [0, 1, 2, 3]), passing }
}

test "a wary player who may pass at will does so to avoid a setback" {
  game = played(lone_pitfall(:at_will), :recorded([2, 3, 2]), :wary)
  expect moves_made(game)
    == [:pass, walk(at_square(6), at_square(9)), walk(at_square(9), :finished)]
  expect game.summary()
    == Summary { status: :won(0), tally: Tally { turns: 3, moves_or_passes: 3 } }
}

test "a wary player who may not pass takes a setback that's its only move" {
  game = played(lone_pitfall(each(:forbidden, :when_stuck)), :recorded([2]), :wary)
  expect steps_of(game) == [[3]]
  expect game.summary().tally == Tally { turns: 1, forced_moves: 1, jumps: 1 }
}

test "a game in which a wary player passes for ever is unfinished, and not stalled" {
  var rules = Rules { ..lone_pitfall(:at_will), scores: List.filled(5, plain_score(2)) }
  rules.scores[4] = plain_score(1)  // It waits for four marks, which these sticks hardly ever show.
  lopsided = Sticks { count: 4, marked_per_thousand: 1 }

  tally = Tally { turns: 100, moves_or_passes: 100 }
  summary = Summary { status: :unfinished(:turn_limit), tally }
  expect played(rules, :recorded(List.filled(101, 2)), :wary, turn_limit: 100).summary() == summary
  expect survey(rules, lopsided, [1], [:wary], 100).games == [summary]
  expect played(rules, :recorded([2]), :wary).status() == :unfinished(:out_of_throws)
}

test "a wary player waits for any of its pieces to move ahead, but not for one that's blocked" {
  routes = [ten_squares(opening: [5, 0], jumps: [jump_off(7)]), ten_squares(opening: [2, 6])]
  var rules = Rules { ..race(routes, pieces: 2, worth: [2, 1]), passing: :at_will }
  rules.capturing.effect = :no_capture
  expect steps_of(played(rules, :recorded([0]), :wary))[0] == [5, 0]

  // Now O's pieces stand on every square that X could move ahead to. O's own moves don't count.
  rules.pieces = 3
  rules.routes[1].opening = [1, 2, 6]
  expect steps_of(played(rules, :recorded([0]), :wary))[0] == [-1, 0, -1]
}

test "a wary player doesn't wait for a throw that a barrier would block" {
  routes = [ten_squares(opening: [2], jumps: [jump(4, 0)]), ten_squares(opening: [5])]
  var rules = Rules { ..race(routes, pieces: 1, worth: [2, 4]), passing: :at_will }
  is_barred = each(false, true)
  if is_barred { rules.blocking.barrier = :any_opponent }

  game = played(rules, :recorded([0]), :wary)
  expect steps_of(game) == [[if is_barred { 0 } else { 2 }], [5]]
  expect game.summary().tally == Tally { turns: 1, moves_or_passes: 1, jumps: Int(is_barred) }
}

test "a wary player bounces back if no throw could do better, and otherwise waits for one" {
  var rules = race([ten_squares(opening: [9])], pieces: 1, worth: [2, 3])
  rules.finishing = :bounce
  rules.passing = :at_will

  tally = Tally { turns: 2, moves_or_passes: 2 }
  game = played(rules, :recorded([1, 0]), :wary)
  expect moves_made(game) == [walk(at_square(10), at_square(9)), walk(at_square(9), :finished)]
  expect game.summary() == Summary { status: :won(0), tally }

  // The record doesn't include this throw.
  rules.scores.push(plain_score(1))
  waiting = played(rules, :recorded([1, 0]), :wary)
  expect moves_made(waiting) == [Move.pass, Move.pass]
  expect waiting.status() == :unfinished(:out_of_throws)
}

test "wary players part from hunters where a hunter walks into senet's water" {
  wary = played(senet(), fair_throws(4), :wary)
  hunting = played(senet(), fair_throws(4), :hunter)
  expect parting(wary, hunting) == (136, :move)

  turn = wary.replay()[136]
  expect turn.player == 1
  expect turn.move is :advance(dry) and (dry.from, dry.to) == (at_square(18), at_square(23))
  expect hunting.replay()[136].move == :advance(Advance {
    from: at_square(22),
    to: at_square(15),
    captures: 1,
    jumped_from: Spot { step: 26, square: 27 },
  })

  tally = Tally { turns: 310, forced_moves: 14, forced_passes: 1, choices: 295, captures: 222 }
  expect wary.summary() == Summary { status: :won(1), tally }
}
