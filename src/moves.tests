import ./rules { Blocking, Capture, Finishing, Jump }
import ./samples { jump, jump_off, plain_score, position_of, track }

const waiting = -1
const finished = 6

// Lists the first player's moves, as the steps that each goes from and to.
fn moves(rules: Rules, steps: [List<Int>], marks: Size) -> List<(Int, Int)> {
  route = rules.routes[0]
  advances(rules, position_of(rules, steps), 0, rules.scores[marks])
    .map(advance => (advance.from.step_on(route), advance.to.step_on(route)))
}

fn moves_alone(rules: Rules, own: List<Int>, marks: Size) -> List<(Int, Int)> {
  moves(rules, [own, [waiting, waiting]], marks)
}

fn three_pieces() -> Rules { Rules { ..track(), pieces: 3 } }

test "moves are listed from the foremost piece back" {
  expect moves_alone(three_pieces(), [0, waiting, 3], 2) == [(3, 5), (0, 2), (waiting, 1)]
}

test "pieces at one place give one move, and a finished piece gives none" {
  expect moves_alone(three_pieces(), [waiting, finished, waiting], 1) == [(waiting, 0)]
}

test "a throw worth nothing moves nothing" { expect moves_alone(track(), [waiting, 2], 0) == [] }

test "only some throws may enter" {
  var rules = track()
  rules.scores[2].can_enter = false
  expect moves_alone(rules, [waiting, 0], 2) == [(0, 2)]
}

test "a piece may always enter on the first square, even by a throw worth no steps" {
  var rules = track()
  rules.entering.at = :first_square
  expect moves_alone(rules, [waiting, waiting], each(0, 1, 4)) == [(waiting, 0)]
}

test "entering may have to come first, even on a throw that can't enter" {
  var rules = track()
  rules.entering.comes_first = true
  expect moves_alone(rules, [waiting, 3], 1) == [(waiting, 0)]
  expect moves_alone(rules, [finished, 3], 1) == [(3, 4)]

  rules.scores[1].can_enter = false
  expect moves_alone(rules, [waiting, 3], 1) == []
}

test "an exact throw always finishes" {
  rules = Rules { ..track(), finishing: each(Finishing.all) }
  expect moves_alone(rules, [4], 2) == [(4, finished)]
}

test "a throw that's too large is useless, finishes or bounces" {
  expect moves_alone(track(), [4], 3) == []
  expect moves_alone(Rules { ..track(), finishing: :overshoot }, [4], 3) == [(4, finished)]
  expect moves_alone(Rules { ..track(), finishing: :bounce }, [4], 3) == [(4, 5)]
}

test "a bounce can't end where it began, or off the board" {
  var rules = Rules { ..track(), finishing: :bounce }
  expect moves_alone(rules, [4], 4) == []

  rules.scores[4] = plain_score(7)
  expect moves_alone(rules, [5], 4) == [(5, 0)]

  rules.scores[4] = plain_score(each(8, 1 << 56))
  expect moves_alone(rules, [5], 4) == []
}

// Makes the first player's foremost move, and returns the new step of each piece that was given.
fn after_first_move(rules: Rules, steps: [List<Int>], marks: Size) -> List<List<Int>> {
  var position = position_of(rules, steps)
  make_advance(rules, edit position, advances(rules, position, 0, rules.scores[marks])[0])
  List.filled_by(steps.size, player => {
    given = position.sides[player].pieces[..steps[player].size]
    given.map(place => place.step_on(rules.routes[player]))
  })
}

test "a move takes one piece" {
  expect after_first_move(track(), [[waiting, waiting], [waiting, 4]], 2)
    == [[1, waiting], [waiting, 4]]
}

test "a piece stops on its own side only if stacking is allowed" {
  var rules = track()
  expect moves_alone(rules, [waiting, 1], 2) == [(1, 3)]

  rules.blocking.can_stack = true
  expect moves_alone(rules, [waiting, 1], 2) == [(1, 3), (waiting, 1)]
}

test "a piece stops beside an opponent only if sharing is allowed" {
  var rules = track()
  expect moves(rules, [[0], [2]], 2) == []

  rules.blocking.can_share = true
  expect after_first_move(rules, [[0], [2]], 2) == [[2], [2]]
}

test "pieces meet by square, and not by step" {
  var rules = track()
  rules.routes[1].squares.reverse()
  expect moves(rules, [[0], [2]], 2) == [(0, 2)]
  expect moves(rules, [[0], [3]], 2) == []
}

test "on a route that loops, a piece is blocked by its fellows but not by itself" {
  var rules = track()
  rules.routes[0].squares = [10, 11, 12, 11, 10]
  expect moves_alone(rules, [1], 2) == [(1, 3)]
  expect moves_alone(rules, [1, 2], 1) == []
}

test "a barrier is one opposing piece or a pair, and never a player's own" {
  var rules = track()
  expect moves(rules, [[0], [1, 1]], 2) == [(0, 2)]

  rules.blocking.barrier = :opposing_pair
  expect moves(rules, [[0], [1, 1]], 2) == []
  expect moves(rules, [[0], [1, 2]], 3) == [(0, 3)]

  rules.blocking.barrier = :any_opponent
  expect moves(rules, [[waiting], [0]], 2) == []
  expect moves(rules, [[0, 1], [5]], 2) == [(1, 3), (0, 2)]
}

test "a barrier doesn't stop a piece from leaving it or reaching it" {
  var rules = track()
  rules.blocking = Blocking { can_stack: true, can_share: true, barrier: :any_opponent }
  expect moves(rules, [[1], [1, 3]], 2) == [(1, 3)]
}

test "a bounce can't pass a barrier on its way out or back" {
  var rules = Rules { ..track(), finishing: :bounce }
  rules.blocking.barrier = :any_opponent
  expect moves(rules, [[5], [2]], 4) == [(5, 3)]
  expect moves(rules, [[5], [4]], 4) == []
  expect moves(rules, [[4], [5]], 2) == []
}

fn capturing(effect: Capture) -> Rules {
  var rules = track()
  rules.capturing.effect = effect
  rules
}

test "a captured piece waits to enter again" {
  expect after_first_move(capturing(:send_back), [[0], [2, 3]], 2) == [[2], [waiting, 3]]
}

test "a safe square turns an attacker away, or is shared" {
  var rules = capturing(each(:send_back, :swap))
  rules.capturing.safe_squares = [12]
  expect moves(rules, [[0], [2]], 2) == []

  rules.blocking.can_share = true
  expect after_first_move(rules, [[0], [2]], 2) == [[2], [2]]
}

test "a pair is captured whole, unless pairs are safe" {
  var rules = capturing(:send_back)
  expect advances(rules, position_of(rules, [[0], [2, 2]]), 0, plain_score(2))[0].captures == 2
  expect after_first_move(rules, [[0], [2, 2]], 2) == [[2], [waiting, waiting]]

  rules.capturing.pairs_are_safe = true
  expect moves(rules, [[0], [2, 2]], 2) == []
  expect moves(rules, [[0], [2, 3]], 2) == [(0, 2)]
}

test "each opponent on a square is safe or not by itself" {
  var rules = capturing(:send_back)
  rules.routes.push(rules.routes[0])
  rules.capturing.pairs_are_safe = true
  rules.blocking.can_share = true
  expect after_first_move(rules, [[0], [2, 2], [2]], 2) == [[2], [2, 2], [waiting]]
}

test "a swap puts the victim where the attacker was" {
  expect after_first_move(capturing(:swap), [[1], [3]], 2) == [[3], [1]]
}

test "a swap sends the victim back if the attacker left no empty square" {
  expect after_first_move(capturing(:swap), [[waiting], [1]], 2) == [[1], [waiting]]
  expect after_first_move(capturing(:swap), [[1, 1], [3]], 2) == [[3, 1], [waiting]]
}

test "a swap never helps the victim forward, or takes it off its route" {
  var rules = capturing(:swap)
  rules.routes[1].squares = each([15, 14, 13, 12, 11, 10], [20, 21, 13, 14])
  expect after_first_move(rules, [[1], [2]], 2) == [[3], [waiting]]
}

test "a swap on a route that loops goes back to the latest visit" {
  var rules = capturing(:swap)
  rules.routes[1].squares = [11, 20, 11, 13, 11]
  expect after_first_move(rules, [[1], [3]], 2) == [[3], [2]]
}

// Gives the first player jumps.
fn jumping(jumps: List<Jump>, take rules: Rules = track()) -> Rules {
  rules.routes[0].jumps = jumps
  rules
}

test "a piece takes a jump that it stops, enters or bounces on, and not one that it passes" {
  rules = jumping([jump(4, 1)], Rules { ..track(), finishing: :bounce })
  expect moves_alone(rules, [2], 2) == [(2, 1)]
  expect moves_alone(rules, [5], 3) == [(5, 1)]
  expect moves_alone(rules, [2], 3) == [(2, 5)]
  expect moves_alone(jumping([jump(1, 4)]), [waiting], 2) == [(waiting, 4)]
  expect moves_alone(jumping([jump_off(3)]), [1], 2) == [(1, waiting)]
}

test "a move takes one jump at most, and says which" {
  rules = jumping([jump(4, 5), jump(2, 4)])
  found = advances(rules, position_of(rules, [[0, 1], [waiting]]), 0, plain_score(2))
  expect found.map(advance => (advance.to.square(), advance.jumped_from))
    == [(13, none), (14, Spot { step: 2, square: 12 })]
}

test "a jump serves only its own route's player, and goes by step" {
  var rules = track()
  rules.routes[1].jumps = [jump(2, 5)]
  expect moves_alone(rules, [0], 2) == [(0, 2)]

  rules = jumping([jump(3, 0)])
  rules.routes[0].squares = [10, 11, 12, 11, 13]
  expect moves_alone(rules, [waiting], 2) == [(waiting, 1)]
  expect moves_alone(rules, [1], 2) == [(1, 0)]
}

test "it's no move if the throw alone or the whole move leaves a piece where it was" {
  rules = jumping([jump(4, 2), jump_off(0)], Rules { ..track(), finishing: :bounce })
  expect moves_alone(rules, [4], each(0, 4)) == []
  expect moves_alone(rules, [2], 2) == []
  expect moves_alone(rules, [waiting], 1) == []
}

test "a piece needs room at a jump's end, and not at its start" {
  rules = jumping([jump(2, 4)])
  expect moves(rules, [[0], [2]], 2) == [(0, 4)]
  expect moves(rules, [[0], [4]], 2) == []
  expect moves_alone(rules, [0, 2], 2) == [(2, 4), (0, 4)]
  expect moves_alone(rules, [0, 4], 2) == [(4, finished)]
}

test "a barrier blocks a jump at its start, and not along it" {
  var rules = jumping([each(jump(1, 5), jump_off(1))])
  rules.blocking.barrier = :opposing_pair
  expect moves(rules, [[0], [1, 1]], 1) == []
  expect moves(rules, [[0], [1]], 1).size == 1
  expect moves(rules, [[0], [3, 3]], 1).size == 1
}

test "a piece that's swapped onto a jump's start stays there" {
  var rules = capturing(:swap)
  for edit route in rules.routes { route.jumps = [jump(1, 5)] }
  expect after_first_move(rules, [[1], [3]], 2) == [[3], [1]]
}

test "a swap after a jump back doesn't help the victim forward" {
  expect after_first_move(jumping([jump(4, 1)], capturing(:swap)), [[3], [1]], 1)
    == [[1], [waiting]]
}
