// Where whole games first differ. src/difference.tests compares single turns.

import ../src/rules { Route, Rules }
import ../src/samples { dry_senet, fair_throws, senet, track }
import ../src/throws { Throws }
import ./games { parting, played }

test "a rule makes no difference until it comes into play" {
  bouncing = Rules { ..track(), finishing: :bounce }
  short = Throws.recorded([4, 0, 1])
  long = Throws.recorded([4, 0, 1, 0, 3])
  expect parting(played(track(), short), played(bouncing, short)) is none
  expect parting(played(track(), long), played(bouncing, long)) == (4, :options)
}

test "games may differ in who throws, what's thrown or what's chosen" {
  throws = Throws.recorded([2, 3, 4])
  game = played(track(), throws)
  expect parting(game, played(Rules { ..track(), extra_throw_squares: [11] }, throws))
    == (1, :player)
  expect parting(game, played(track(), :recorded([2, 1, 4]))) == (1, :marks)
  expect parting(game, played(track(), throws, :hindmost)) == (2, :move)
}

test "the same move may leave different boards" {
  var sending = track(), swapping = track()
  sending.capturing.effect = :send_back
  swapping.capturing.effect = :swap
  throws = Throws.recorded([1, 3, 2])
  expect parting(played(sending, throws), played(swapping, throws)) == (2, :board)
}

test "routes are compared by their squares" {
  var detour = track()
  detour.routes[0].squares[3] = 99
  throws = Throws.recorded([1, 0, 3])
  expect parting(played(track(), throws), played(detour, throws)) == (2, :options)

  // Twice the steps on a route that's twice as long reach the same squares.
  var doubled = track()
  for edit route in doubled.routes {
    route.squares = route.squares.flat_map(square => [-square, square])
  }

  for edit score in doubled.scores { score.steps *= 2 }
  longer = Throws.recorded([1, 2, 3, 4])
  expect parting(played(track(), longer), played(doubled, longer)) is none
}

test "openings are compared by their squares, before anything else" {
  var opened = track(), turned = track()
  opened.routes[0].opening = [0, 2]
  turned.routes[0] = Route { squares: [12, 99, 10], opening: [0, 2] }
  expect parting(played(opened, :recorded([])), played(turned, :recorded([]))) is none

  turned.routes[0].opening = [0, 1]
  other = each(turned, track())
  other_throws = Throws.recorded(each([], [1], [2]))
  expect parting(played(opened, :recorded([1])), played(other, other_throws)) == (0, :opening)
  expect parting(played(opened, :recorded([])), played(other, :recorded([]))) == (0, :opening)
}

test "the number of pieces makes no difference until one game has none to enter" {
  more = Rules { ..track(), pieces: 3 }
  throws = Throws.recorded([4, 0, 2, 0, 1])
  expect parting(played(track(), throws, :hindmost), played(more, throws, :hindmost))
    == (4, :options)
}

test "a third player makes no difference until it's their turn" {
  var three = track()
  three.routes.push(three.routes[0])
  throws = Throws.recorded([1, 2, 3])
  expect parting(played(track(), throws), played(three, throws)) == (2, :player)
}

test "a game that has ended differs from one that goes on, but one that's only behind doesn't" {
  throws = Throws.recorded([1, 0, 2])
  game = played(track(), throws)
  expect parting(game, played(Rules { ..track(), passing: :forbidden }, throws)) == (1, :ending)
  expect parting(game, played(track(), :recorded([1, 0]))) == (2, :ending)

  var behind = copy game
  _ = behind.undo()
  expect parting(game, behind) is none
}

test "games that stall for want of a pass differ if another player or another throw stalled them" {
  var strict = Rules { ..track(), passing: :forbidden }
  strict.scores[1].can_enter = false
  lucky = Rules { ..strict, extra_throw_squares: [11] }

  game = played(strict, :recorded([2, 0]))
  expect game.status() == :stalled(:cannot_pass)
  expect parting(game, played(lucky, :recorded([2, 0]))) == (1, :player)
  expect parting(game, played(strict, :recorded([2, 1]))) == (1, :marks)
  expect parting(game, played(strict, :recorded([2, 0, 4]))) is none
}

test "different moves on offer count before either has been played" {
  var exact = played(track(), :recorded([4, 0, 1, 0, 3]))
  var bouncing = played(Rules { ..track(), finishing: :bounce }, :recorded([4, 0, 1, 0, 3]))
  _ = exact.undo()
  expect parting(exact, bouncing) == (4, :options)
  _ = bouncing.undo()
  expect parting(exact, bouncing) == (4, :options)
  _ = bouncing.undo()
  expect parting(exact, bouncing) is none
}

test "senet differs by its water and its openings, but not by the order of an opening" {
  var unopened = senet(), backward = senet()
  for edit route in unopened.routes { route.opening.clear() }
  for edit route in backward.routes { route.opening.reverse() }

  game = played(senet(), fair_throws(1), :hunter)
  expect parting(game, played(dry_senet(), fair_throws(1), :hunter)) == (78, :options)
  expect parting(game, played(unopened, fair_throws(1), :hunter)) == (0, :opening)
  expect parting(game, played(backward, fair_throws(1), :hunter)) is none
}

// README.md warns of this.
test "random players play a record of a seed's throws differently, and hunters don't" {
  seeded = fair_throws(1)
  record = Throws.recorded(List.filled_by(1000, turn => {
    seeded.marks_at(turn) else panic("a seed's throws never run out")
  }))

  by_seed = played(senet(), seeded, :random)
  by_record = played(senet(), record, :random)
  expect by_seed.status() == :won(1) and by_seed.replay().size == 139
  expect by_record.status() == :won(1) and by_record.replay().size == 160
  expect parting(by_seed, by_record) == (1, :move)
  expect parting(played(senet(), seeded, :hunter), played(senet(), record, :hunter)) is none
}

test "being cut off is a difference, unless the last allowed turn wins the game" {
  turn_limit: Size = each(50, 413, 414)
  whole = played(senet(), fair_throws(1), :hunter)
  found = parting(whole, played(senet(), fair_throws(1), :hunter, turn_limit))
  expect if turn_limit == 414 { found is none } else { found == (turn_limit, :ending) }
}
