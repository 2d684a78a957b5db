// Setups and moves that are refused, and the reason that each call gives.

import ../ancient { BadMove }
import ../src/lone { lone_pieces }
import ../src/moves { Advance }
import ../src/position { Spot }
import ../src/rules { BadSetup, Rules }
import ../src/samples {
  at_square, fair_sticks, fair_throws, hunters, jump, jump_off, senet, track, walk,
}
import ../src/survey { survey }
import ../src/throws { Seeded, Sticks }
import ./games { begun, played }

test "a game can't begin under rules that can't be played" {
  expect begun(track(), :recorded([5])) fails BadSetup.unscored_throw(0)
}

test "each player needs a strategy" {
  var game = begun(track(), :recorded([3]))
  expect game.play_out([:foremost]) fails BadSetup.strategies_dont_fit_routes
  expect game == begun(track(), :recorded([3]))
}

test "a negative turn limit is only reported if there's no other fault" {
  expect begun(track(), :recorded([5]), turn_limit: -1) fails :unscored_throw(0)
  expect survey(Rules { ..track(), pieces: 0 }, fair_sticks, [], hunters, -1) fails :no_pieces
  expect survey(track(), fair_sticks, [], [:hunter], -1) fails :strategies_dont_fit_routes
  expect survey(track(), fair_sticks, [], hunters, -1) fails :negative_turn_limit
}

// Returns why rules for two players and four sticks are refused. Every call has to say the same.
fn refusal(rules: Rules) -> BadSetup? {
  _ = begun(rules, fair_throws(1), turn_limit: 9) catch why {
    expect survey(rules, fair_sticks, [1], hunters, 9) fails BadSetup(other) and other == why
    expect lone_pieces(rules) fails BadSetup(other) and other == why
    return why
  }

  _ = survey(rules, fair_sticks, [1], hunters, 9)
  _ = lone_pieces(rules)
  none
}

test "an opening with too many steps, or one that's off the route, is refused" {
  var rules = senet()
  rules.routes[1].opening.push(10)
  expect refusal(rules) == :bad_opening(1)

  rules = senet()
  rules.routes[1].opening[each(0, 4)] = each(30, -1, Int.max_value(), Int.min_value())
  expect refusal(rules) == :bad_opening(1)
  expect begun(rules, fair_throws(1), turn_limit: -1) fails :bad_opening(1)
}

test "an opening may stack or share only as the rules allow" {
  var rules = senet()
  rules.blocking.can_stack = each(false, true)
  rules.blocking.can_share = each(false, true)

  rules.routes[1].opening = [1, 1, 5, 7, 9]
  expect refusal(rules) == if rules.blocking.can_stack { none } else { BadSetup.bad_opening(1) }
  rules.routes[1].opening = [0, 3, 5, 7, 9]
  expect refusal(rules) == if rules.blocking.can_share { none } else { BadSetup.bad_opening(1) }
}

test "a jump that's off the route, leads to its own start or shares a start is refused" {
  var rules = senet()
  player: Size = each(0, 1)
  off_route = each(30, -1, Int.min_value(), Int.max_value())
  rules.routes[player].jumps = each(
    [jump(off_route, 14)],
    [jump_off(off_route)],
    [jump(26, off_route)],
    [jump(26, 26)],
    [jump(26, 14), jump(26, 14)],
    [jump(26, 14), jump(3, 4), jump_off(26)],
  )

  expect refusal(rules) == :bad_jump(player)
  expect begun(rules, fair_throws(1), turn_limit: -1) fails :bad_jump(_)
}

test "jumps may use both ends of a route, share an end, and lead to each other" {
  var rules = senet()
  rules.routes[0].jumps = [jump(0, 29), jump(29, 0), jump(5, 0), jump_off(6), jump_off(7)]
  expect refusal(rules) is none
}

test "any step is taken or refused" (opening: Int, from: Int, to: Int) {
  var opened = senet(), jumping = senet()
  opened.routes[1].opening = [opening]
  jumping.routes[0].jumps = [jump(from, to)]
  is_free = 0 <= opening < 30 and not opened.routes[0].opening.has(opening)
  expect refusal(opened) == if is_free { none } else { BadSetup.bad_opening(1) }
  is_sound = 0 <= from < 30 and 0 <= to < 30 and from != to
  expect refusal(jumping) == if is_sound { none } else { BadSetup.bad_jump(0) }
}

test "of several faults, the throws' come first, and a bad opening comes before a bad jump" {
  var rules = senet()
  rules.routes[0].jumps = [jump(26, 26)]
  rules.routes[1].opening = [30]
  expect refusal(rules) == :bad_opening(1)
  expect survey(rules, fair_sticks, [1], [:hunter], -1) fails :bad_opening(1)
  expect begun(rules, :recorded([1, 5])) fails :unscored_throw(1)

  sticks = Sticks { count: each(4, 3), marked_per_thousand: 0 }
  why: BadSetup = if sticks.count == 4 { :bad_stick_odds } else { :scores_dont_fit_sticks }
  expect begun(rules, :seeded(Seeded { sticks, seed: 1 })) fails BadSetup(other) and other == why
  expect survey(rules, sticks, [], hunters, 1000) fails BadSetup(other) and other == why
}

test "rules that leave out something needed are refused for that, whatever the throws" {
  rules = Rules { ..track(), pieces: 0 }
  expect begun(rules, :recorded([5])) fails :no_pieces
  expect survey(rules, Sticks { count: 3, marked_per_thousand: 0 }, [], hunters, 9) fails :no_pieces
}

test "a move that isn't listed is refused, and changes nothing" {
  var game = begun(track(), :recorded([3]))
  leap = walk(:waiting, :finished)
  expect game.play(each(:pass, leap)) fails BadMove.not_legal
  expect game == begun(track(), :recorded([3]))

  game.play(game.legal_moves()[0])
  expect game.play(:pass) fails BadMove.game_over
}

// Changes one of the numbers in a move along the board. The last two give it a jump.
fn with_number(take advance: Advance, which: Int, number: Int) -> Advance {
  :on_board(from) = advance.from else panic("the move starts on the board")
  :on_board(to) = advance.to else panic("the move ends on the board")
  match which {
    0 => advance.from = :on_board(Spot { ..from, step: number })
    1 => advance.from = :on_board(Spot { ..from, square: number })
    2 => advance.to = :on_board(Spot { ..to, step: number })
    3 => advance.to = :on_board(Spot { ..to, square: number })
    4 => advance.captures = number
    5 => advance.jumped_from = Spot { step: number, square: 27 }
    else => advance.jumped_from = Spot { step: 26, square: number }
  }

  advance
}

test "a move that isn't listed is refused and changes nothing, whatever its numbers" (drawn: Int) {
  listed = Advance { from: at_square(1), to: at_square(2), captures: 1 }
  opening = begun(senet(), fair_throws(1))
  expect opening.legal_moves().has(:advance(listed))

  for before in [opening, played(senet(), fair_throws(1), :hunter)] {
    why: BadMove = if before.status() is :playing { :not_legal } else { :game_over }
    var game = copy before
    for number in [drawn, -1, Int.min_value(), Int.max_value()] {
      for which in 0..7 {
        changed = with_number(listed, which, number)
        if changed == listed { continue }
        expect game.play(:advance(changed)) fails BadMove(refusal) and refusal == why
      }
    }

    expect game == before
  }
}
