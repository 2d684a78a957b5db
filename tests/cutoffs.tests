// Games that reach their turn limit, or the end of their record.

import ../ancient { first_difference }
import ../src/samples { doubled_ur, fair_sticks, fair_throws, hunters, usual_ur }
import ../src/survey { survey }
import ./games { begun, parting, played }

// With seed 1, O wins the usual game of Ur after 111 turns.
fn expect_limit_is_kept(turn_limit: Int) {
  rules = usual_ur()
  if turn_limit < 0 {
    expect begun(rules, fair_throws(1), turn_limit) fails :negative_turn_limit
    expect survey(rules, fair_sticks, [1], hunters, turn_limit) fails :negative_turn_limit
    return
  }

  game = played(rules, fair_throws(1), :hunter, turn_limit)
  expect game.status() == if turn_limit < 111 { :unfinished(:turn_limit) } else { :won(1) }
  expect game.summary().tally.turns == min(turn_limit, 111)
  expect survey(rules, fair_sticks, [1], hunters, turn_limit).games == [game.summary()]
}

test "any turn limit is kept to, or refused if it's negative" (turn_limit: Int) {
  expect_limit_is_kept(turn_limit)
}

test "the turn limits at the ends of each range are kept to or refused" {
  expect_limit_is_kept(
    each(Int.min_value(), -1, 0, 110, 111, 1 << 56, (1 << 56) + 1, Int.max_value())
  )
}

test "a game that can't be won is cut off after 100,000 turns, however great its limit" {
  set_time_limit(120s)
  longest = played(doubled_ur(), fair_throws(1), :hunter, turn_limit: 100_000)
  expect longest.status() == :unfinished(:turn_limit) and longest.position().turn == 100_000

  for turn_limit in [99_999, 100_001, Int.max_value()] {
    game = played(doubled_ur(), fair_throws(1), :hunter, turn_limit)
    expect game.status() == :unfinished(:turn_limit)
    expect game.position().turn == min(turn_limit, 100_000)
    if turn_limit > 100_000 { expect first_difference(game, longest) is none }
  }
}

test "a record that stops at its deadlock has stalled, unless it has reached the turn limit" {
  var backlog = usual_ur()
  backlog.entering.comes_first = true
  record: List<Size> = [
    1, 2, 2, 2, 3, 3, 1, 2, 0, 1, 2, 0, 2, 3, 1, 2, 2, 2, 0, 4, 2, 2, 3, 0, 2, 3, 2, 4,
  ]

  jammed = played(backlog, :recorded(record), :hunter)
  expect jammed.status() == :stalled(:deadlock) and jammed.replay().size == 28
  expect parting(jammed, played(backlog, fair_throws(1), :hunter)) is none

  short = played(backlog, :recorded(record[..27]), :hunter)
  expect short.status() == :unfinished(:out_of_throws) and short.replay().size == 27
  at_limit = played(backlog, :recorded(record), :hunter, turn_limit: 28)
  expect at_limit.status() == :unfinished(:turn_limit)
}
