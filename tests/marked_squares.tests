// Safe squares and extra-throw squares in whole games.

import ../src/rules { Rules }
import ../src/samples { at_square, fair_throws, race, senet, ten_squares, walk }
import ./games { played }

test "a safe or extra-throw square that's on no route has no effect" {
  var marked = Rules { ..senet(), extra_throw_squares: [0, 62] }
  marked.capturing.safe_squares.push(62)
  expect played(marked, fair_throws(1), :hunter).replay()
    == played(senet(), fair_throws(1), :hunter).replay()
}

test "a throw that earns another and lands on an extra-throw square earns just one" {
  var rules = race([ten_squares(opening: [0]), ten_squares(opening: [7])], pieces: 1, worth: [1, 2])
  rules.scores[1].throws_again = true
  rules.extra_throw_squares = [3]

  turns = played(rules, :recorded([1, 0, 0]), :hunter).replay()
  expect turns[0].move == walk(at_square(1), at_square(3))
  expect turns.map(turn => turn.player) == [0, 0, 1]
}

test "a piece that's swapped onto an extra-throw square earns nothing" {
  var rules = race([ten_squares(opening: [2]), ten_squares(opening: [3])], pieces: 1, worth: [1])
  rules.capturing.effect = :swap
  rules.extra_throw_squares = [3]

  turns = played(rules, :recorded([0, 0, 0]), :hunter).replay()
  for turn in turns {
    expect turn.after.sides[1 - turn.player].pieces == [at_square(3)]
  }

  expect turns.map(turn => turn.player) == [0, 1, 0]
}
