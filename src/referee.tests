import ./rules { Passing }
import ./samples { plain_score, position_of, track }

const waiting = -1
const finished = 6

fn one_throw(rules: Rules, marks: Size) -> Setup {
  Setup { rules, throws: :recorded([marks]), turn_limit: 100 }
}

fn outlook_of(rules: Rules, steps: [List<Int>], marks: Size) -> Outlook {
  one_throw(rules, marks).outlook(position_of(rules, steps))
}

test "a player who can move may pass only at will" {
  rules = Rules { ..track(), passing: each(Passing.all) }
  moves = outlook_of(rules, [[0], [waiting]], 1).moves
  expect moves[0] is :advance(_)
  expect moves[1..] == if rules.passing is :at_will { [Move.pass] } else { List<Move>() }
}

test "a player who can't move passes, or stalls the game if that's forbidden" {
  rules = Rules { ..track(), passing: each(:when_stuck, :at_will) }
  expect outlook_of(rules, [[0], [1]], 1) == Outlook { status: :playing, moves: [:pass] }
  expect outlook_of(Rules { ..rules, passing: :forbidden }, [[0], [1]], 1)
    == over(:stalled(:cannot_pass))
}

// Every throw is worth two steps, so a piece at step 5 can never finish exactly.
fn track_of_twos() -> Rules { Rules { ..track(), scores: List.filled(5, plain_score(2)) } }

test "a game is deadlocked only if no player could move on any throw" {
  var rules = track_of_twos()
  expect outlook_of(rules, [[5], [3]], 0) == over(:stalled(:deadlock))
  expect outlook_of(rules, [[5], [2]], 0).status == :playing

  rules.scores[4] = plain_score(1)
  expect outlook_of(rules, [[5], [3]], 0).status == :playing
}

test "an opponent who would never get the sticks can't break a deadlock" {
  var rules = track_of_twos()
  for edit score in rules.scores { score.throws_again = true }
  expect outlook_of(rules, [[5], [2]], 0) == over(:stalled(:deadlock))
}

test "a game is unfinished at the turn limit, unless its last turn won it" {
  setup = Setup { ..one_throw(track(), 1), turn_limit: 0 }
  expect setup.outlook(position_of(track(), [[finished, 5], [0, 1]]))
    == over(:unfinished(:turn_limit))
  expect setup.outlook(position_of(track(), [[0, 1], [finished, finished]])) == over(:won(1))
}

test "a game is unfinished when its recorded throws run out" {
  position = Position { ..Position.start(track()), turn: 1 }
  expect one_throw(track(), 1).outlook(position) == over(:unfinished(:out_of_throws))
}

fn status_without_throws(rules: Rules, steps: [List<Int>]) -> Status {
  Setup { rules, throws: :recorded([]), turn_limit: 100 }.outlook(position_of(rules, steps)).status
}

test "a record that stops at a deadlock has stalled, whatever the rule on passing" {
  rules = Rules { ..track_of_twos(), passing: each(Passing.all) }
  expect status_without_throws(rules, [[5], [3]]) == :stalled(:deadlock)
  expect status_without_throws(rules, [[2], [5]]) == :unfinished(:out_of_throws)
}

test "when a record stops, an opponent's move is only a way out if the thrower may pass" {
  rules = Rules { ..track_of_twos(), passing: each(Passing.all) }
  expect status_without_throws(rules, [[5], [2]])
    == if rules.passing is :forbidden { :stalled(:deadlock) } else { :unfinished(:out_of_throws) }
}

// Plays the first listed move from the start, and returns who throws next.
fn next_player(rules: Rules, player: Size, marks: Size) -> Size {
  setup = one_throw(rules, marks)
  var position = Position { ..Position.start(rules), player }
  setup.play(edit position, setup.outlook(position).moves[0])
  expect position.turn == 1
  position.player
}

test "the sticks go round in the order of the routes" {
  var rules = track()
  rules.routes.push(rules.routes[0])
  expect [0, 1, 2].map(player => next_player(rules, player, 1)) == [1, 2, 0]
}

test "a throw or a square can earn another throw" {
  var rules = Rules { ..track(), extra_throw_squares: [11] }
  rules.scores[0].throws_again = true
  rules.scores[4].throws_again = true
  expect [0, 1, 2, 3, 4].map(marks => next_player(rules, 0, marks)) == [0, 1, 0, 1, 0]
}
