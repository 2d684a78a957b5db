import ./samples {
  doubled_ur, fair_sticks, first_seeds, hunters, jump, jump_off, plain_score, race, senet,
  ten_squares, track, usual_ur,
}
import ./survey { survey }

// Unless it's given, the answer from waiting is the same as from where the pieces begin.
fn piece(can_finish: Bool, dead_ends: [(Size, Int)] = [], from_waiting: Bool? = none) -> LonePiece {
  LonePiece {
    can_finish,
    dead_ends: dead_ends.map(((step, square)) => Spot { step, square }),
    can_finish_from_waiting: from_waiting else can_finish,
  }
}

test "the usual game of Ur has no dead ends, and with doubled throws it can't be won" {
  expect lone_pieces(usual_ur()) == [piece(true), piece(true)]
  expect lone_pieces(doubled_ur()) == [
    piece(false, [(1, 2), (3, 0), (5, 9), (7, 11), (9, 13), (11, 15), (13, 6)]),
    piece(false, [(1, 18), (3, 16), (5, 9), (7, 11), (9, 13), (11, 15), (13, 22)]),
  ]
}

fn twos_and_threes() -> Rules {
  Rules {
    ..track(),
    routes: [Route { squares: [1, 2, 3, 4, 5, 6] }],
    scores: [plain_score(2), plain_score(3)],
  }
}

test "a piece that can finish may still have a dead end, if it has to finish exactly" {
  expect lone_pieces(twos_and_threes()) == [piece(true, [(5, 6)])]
  expect lone_pieces(Rules { ..twos_and_threes(), finishing: each(:overshoot, :bounce) })
    == [piece(true)]
}

test "a piece that can't enter can't finish, and has no dead ends" {
  var rules = twos_and_threes()
  for edit score in rules.scores { score.can_enter = false }
  expect lone_pieces(rules) == [piece(false)]
}

test "each player has their own route, and a place that can't be reached isn't a dead end" {
  var rules = twos_and_threes()
  rules.routes.push(Route { squares: [11, 12] })
  expect lone_pieces(rules) == [piece(true, [(5, 6)]), piece(true, [(1, 12)])]
  rules.entering.at = :first_square
  expect lone_pieces(rules)[1] == piece(true)
}

test "the player's other pieces and the right to pass play no part" {
  var rules = Rules { ..twos_and_threes(), pieces: 1 << 56, passing: :forbidden }
  rules.entering.comes_first = true
  expect lone_pieces(rules) == [piece(true, [(5, 6)])]
}

test "the longest throw there can be only finishes a piece that may overshoot" {
  rules = Rules { ..twos_and_threes(), scores: [plain_score(1 << 56)] }
  expect lone_pieces(Rules { ..rules, finishing: each(:exact, :bounce) }) == [piece(false)]
  expect lone_pieces(Rules { ..rules, finishing: :overshoot }) == [piece(true)]
}

test "rules with a fault are refused, as for a game" {
  expect lone_pieces(Rules { ..track(), routes: [] }) fails :no_routes
  expect lone_pieces(Rules { ..track(), pieces: 0 }) fails :no_pieces
  expect lone_pieces(Rules { ..track(), scores: [] }) fails :no_scores

  var rules = track()
  rules.routes[1].squares.clear()
  expect lone_pieces(rules) fails :empty_route(1)
}

fn only_twos() -> Rules { Rules { ..twos_and_threes(), scores: [plain_score(2)] } }

fn opened_on(opening: List<Int>) -> List<LonePiece> {
  var rules = only_twos()
  rules.routes[0].opening = opening
  lone_pieces(rules)
}

test "a piece is tried from each place where one begins, and from waiting only if one does" {
  odd_steps = piece(false, [(1, 2), (3, 4), (5, 6)])
  expect opened_on([]) == [odd_steps]
  expect opened_on([0, 2]) == [piece(true, from_waiting: false)]
  expect opened_on([0]) == [odd_steps]
  expect opened_on([0, 3]) == [piece(false, [(3, 4), (5, 6)])]
}

test "a piece that can't enter keeps the others from finishing, though it's no dead end" {
  var rules = only_twos()
  rules.scores[0].can_enter = false
  rules.routes[0].opening = [0]
  expect lone_pieces(rules) == [piece(false)]
  expect lone_pieces(Rules { ..rules, pieces: 1 }) == [piece(true, from_waiting: false)]
}

test "a jump can lead a piece home, or round in a circle" {
  var rules = only_twos()
  rules.routes[0].jumps = [jump(3, 4)]
  expect lone_pieces(rules) == [piece(true)]
  rules.routes[0].jumps = [jump(5, 1)]
  expect lone_pieces(rules) == [piece(false, [(1, 2), (3, 4)])]
}

test "a piece that jumps off to wait goes on from there, though none began there" {
  var rules = Rules { ..only_twos(), pieces: 1 }
  rules.routes[0].opening = [3]
  rules.routes[0].jumps = [jump_off(5)]
  expect lone_pieces(rules) == [piece(false, [(1, 2), (3, 4)])]
  rules.entering.at = :first_square
  expect lone_pieces(rules) == [piece(true)]
}

fn without_entering(take rules: Rules) -> Rules {
  for edit score in rules.scores { score.can_enter = false }
  rules
}

test "the report on senet shows whether a piece that's sent off to wait is stranded" {
  expect lone_pieces(senet()) == [piece(true), piece(true)]
  stranded = piece(true, from_waiting: false)
  expect lone_pieces(without_entering(senet())) == [stranded, stranded]
}

test "the report shows that a jump off to wait can strand a piece" {
  rules = race([ten_squares(opening: [0], jumps: [jump_off(5)])], pieces: 1, worth: [1, 2])
  expect lone_pieces(rules) == [piece(true)]
  expect lone_pieces(without_entering(rules)) == [piece(true, from_waiting: false)]
}

test "waiting is tried though no piece can be there, and adds no dead ends" {
  var rules = race([ten_squares(opening: [0])], pieces: 1, worth: [2])
  expect lone_pieces(rules) == [piece(true, from_waiting: false)]

  rules.routes[0].opening = [1]
  rules.entering.at = :first_square
  expect lone_pieces(rules)
    == [piece(false, [(1, 2), (3, 4), (5, 6), (7, 8), (9, 10)], from_waiting: true)]
}

fn is_all_clear(rules: Rules) -> Bool {
  lone_pieces(rules)
    .all(piece => piece.can_finish and piece.dead_ends.is_empty() and piece.can_finish_from_waiting)
}

// README.md warns of this and the next.
test "the lone piece's report can be all clear for a guess that can never be won" {
  set_time_limit(120s)
  var rules = Rules { ..senet(), pieces: 7 }
  rules.entering.comes_first = true
  for edit route in rules.routes { route.opening.clear() }
  expect is_all_clear(rules)
  expect survey(rules, fair_sticks, first_seeds(1000), hunters, 1000).unfinished == 1000
}

test "the players' own choices can keep a game going, though the report is all clear" {
  // The way home from step 4 begins with a 3, and a jump back to step 0. A 1 leads to step 5, from
  // which every throw jumps back to step 4.
  jumps = [jump(7, 0), jump(6, 4), jump(8, 4), jump(1, 9), jump(3, 9)]
  route = ten_squares(opening: [4], jumps: jumps)
  rules = Rules { ..race([route], pieces: 1, worth: [1, 1, 3, 3, 3]), passing: :at_will }
  expect is_all_clear(rules)

  seeds = first_seeds(20)
  expect survey(rules, fair_sticks, seeds, [:hunter], 1000).wins == [20]
  expect survey(rules, fair_sticks, seeds, [:wary], 1000).unfinished == 20
}
