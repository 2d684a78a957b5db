// Games in which pieces begin on the board, or take jumps.

import ../src/moves { Advance }
import ../src/position { Spot }
import ../src/referee { Move }
import ../src/rules { Rules }
import ../src/samples {
  at_square, fair_throws, jump, jump_off, race, senet, ten_squares, track, walk,
}
import ../src/survey { Summary, Tally }
import ./games { begun, finished, played, steps_of }

test "pieces begin as the opening lists them and the rest wait, and undo goes no further back" {
  var rules = Rules { ..track(), pieces: 3 }
  rules.routes[0].opening = [4, 1]
  var game = played(rules, :recorded([1, 2, 1]))
  expect steps_of(game) == [[finished, 1, -1], [-1, -1, -1]]

  for _ in 0..3 { expect game.undo() }
  expect not game.undo() and steps_of(game) == [[4, 1, -1], [-1, -1, -1]]
}

test "beginning on a square captures nothing and earns no throw" {
  var rules = Rules { ..track(), extra_throw_squares: [12] }
  rules.capturing.effect = :send_back
  rules.blocking.can_share = true
  for edit route in rules.routes { route.opening = [2] }

  game = played(rules, :recorded([0]))
  expect steps_of(game) == [[2, -1], [2, -1]]
  expect game.position().player == 1 and game.summary().tally.captures == 0
}

// X has a piece on square 1, and throws a 2, which reaches a jump from square 3 to square 8. O has
// a piece on each of those.
fn shortcut() -> Rules {
  routes = [ten_squares(opening: [0], jumps: [jump(2, 7)]), ten_squares(opening: [2, 7])]
  race(routes, pieces: 2, worth: [0, 1, 2, 3])
}

const entry = walk(:waiting, at_square(2))

const leap_to_8 = Move.advance(Advance {
  from: at_square(1),
  to: at_square(8),
  captures: 1,
  jumped_from: Spot { step: 2, square: 3 },
})

test "a jump captures at its end and not at its start, and is undone" {
  var rules = shortcut()
  rules.capturing.effect = each(:send_back, :swap)
  var game = begun(rules, :recorded([2]))
  expect game.legal_moves() == [leap_to_8, entry]

  game.play(leap_to_8)
  expect steps_of(game) == [[7, -1], [2, if rules.capturing.effect is :swap { 0 } else { -1 }]]
  expect game.undo() and game == begun(rules, :recorded([2]))
  expect steps_of(game) == [[0, -1], [2, 7]]
}

test "a jump earns a throw at its end and not at its start" {
  square = each(3, 8)
  var game = begun(Rules { ..shortcut(), extra_throw_squares: [square] }, :recorded([2]))
  game.play(leap_to_8)
  expect game.position().player == if square == 8 { 0 } else { 1 }
}

test "a jump can't start on a barrier or end on a safe opponent, but can clear a barrier" {
  var barred = shortcut(), safe = shortcut()
  barred.blocking.barrier = :any_opponent
  safe.capturing.safe_squares = [8]
  expect begun(each(barred, safe), :recorded([2])).legal_moves() == [entry]

  barred.routes[1].opening = [4, 7]
  expect begun(barred, :recorded([2])).legal_moves() == [leap_to_8, entry]
}

test "a piece jumps off to wait, enters by a jump, and takes none without moving" {
  route = ten_squares(opening: [2], jumps: [jump(2, 7), jump(7, 2), jump(4, 3), jump_off(5)])
  rules = race([route], pieces: 1, worth: [0, 1, 2, 3])
  game = played(rules, :recorded([0, 1, 1, 2, 3, 3]))

  expect game.replay().map(turn => turn.after.sides[0].pieces[0])
    == [at_square(3), at_square(4), at_square(4), :waiting, at_square(8), :finished]
  tally = Tally { turns: 6, forced_moves: 4, forced_passes: 2, jumps: 2 }
  expect game.summary() == Summary { status: :won(0), tally }
}

test "a game of senet is played to a win, and undone to its opening" {
  var game = played(senet(), fair_throws(1), :hunter)
  turns = game.replay()
  expect turns[0].player == 0 and turns[0].marks == 1 and turns[0].options.size == 5
  expect turns[0].options.all(move => move is :advance(advance) and advance.captures == 1)

  water = Spot { step: 26, square: 27 }
  expect turns[78].player == 1
  expect turns[78].move is :advance(advance)
    and (advance.from, advance.to, advance.jumped_from) == (at_square(22), at_square(15), water)

  tally = Tally {
    turns: 414,
    forced_moves: 31,
    forced_passes: 3,
    choices: 380,
    captures: 295,
    jumps: 7,
  }

  expect game.summary() == Summary { status: :won(1), tally }

  for _ in 0..414 { expect game.undo() }
  expect steps_of(game) == [[0, 2, 4, 6, 8], [1, 3, 5, 7, 9]] and not game.undo()
}
