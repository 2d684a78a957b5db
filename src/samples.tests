// Rules, throws, players, moves and positions that the tests share.

import ./moves { Advance }
import ./players { Strategy }
import ./position { Place, Position, Side, Spot }
import ./referee { Move }
import ./rules { Blocking, Capturing, Entering, Jump, JumpEnd, Route, Rules, Score }
import ./throws { Seeded, Sticks, Throws }

pub fn plain_score(steps: Size) -> Score { Score { steps, can_enter: true, throws_again: false } }

// Gives what each number of marks is worth, from none up.
pub fn plain_scores(worth: [Size]) -> List<Score> { worth.map(steps => plain_score(steps)) }

// Two players with two pieces each race along the same six squares, and each mark is a step.
pub fn track() -> Rules {
  route = Route { squares: [10, 11, 12, 13, 14, 15] }
  Rules {
    routes: [route, route],
    pieces: 2,
    scores: plain_scores([0, 1, 2, 3, 4]),
    extra_throw_squares: [],
    entering: Entering { at: :by_throw, comes_first: false },
    blocking: Blocking { can_stack: false, can_share: false, barrier: :no_barrier },
    capturing: Capturing { effect: :no_capture, safe_squares: [], pairs_are_safe: false },
    finishing: :exact,
    passing: :when_stuck,
  }
}

// A route along squares 1 to 10.
pub fn ten_squares(opening: List<Int> = [], jumps: List<Jump> = []) -> Route {
  Route { squares: List.filled_by(10, step => step + 1), opening, jumps }
}

// Rules for a board that a test lays out itself. Capture sends back, and the rest is as on `track`.
pub fn race(routes: List<Route>, pieces: Size, worth: [Size]) -> Rules {
  var rules = Rules { ..track(), routes, pieces, scores: plain_scores(worth) }
  rules.capturing.effect = :send_back
  rules
}

// The guess that hosts/c/ur.c calls "usual".
pub fn usual_ur() -> Rules {
  rosettes: List<Int> = [0, 6, 11, 16, 22]
  Rules {
    ..track(),
    routes: [
      Route { squares: [3, 2, 1, 0, 8, 9, 10, 11, 12, 13, 14, 15, 7, 6] },
      Route { squares: [19, 18, 17, 16, 8, 9, 10, 11, 12, 13, 14, 15, 23, 22] },
    ],
    pieces: 7,
    extra_throw_squares: rosettes,
    capturing: Capturing { effect: :send_back, safe_squares: rosettes, pairs_are_safe: false },
  }
}

// The guess that hosts/c/ur.c calls "doubled", which can never be won.
pub fn doubled_ur() -> Rules {
  Rules { ..usual_ur(), scores: plain_scores([0, 2, 4, 6, 8]), finishing: :bounce }
}

// Senet, without the water.
pub fn dry_senet() -> Rules {
  squares = List.filled_by(30, step => step + 1)
  scores = [5, 1, 2, 3, 4].map(steps => {
    Score { ..plain_score(steps), throws_again: steps is 5 | 1 | 4 }
  })

  Rules {
    ..track(),
    routes: [
      Route { squares, opening: [0, 2, 4, 6, 8] },
      Route { squares, opening: [1, 3, 5, 7, 9] },
    ],
    pieces: 5,
    scores,
    capturing: Capturing { effect: :swap, safe_squares: [26, 28, 29, 30], pairs_are_safe: false },
  }
}

// The water is a jump from step 26, which is square 27.
pub fn senet(water: JumpEnd = :step(14)) -> Rules {
  var rules = dry_senet()
  for edit route in rules.routes { route.jumps = [Jump { from: 26, to: water }] }
  rules
}

pub fn jump(from: Int, to: Int) -> Jump { Jump { from, to: :step(to) } }

pub fn jump_off(from: Int) -> Jump { Jump { from, to: :waiting } }

pub const fair_sticks = Sticks { count: 4, marked_per_thousand: 500 }

pub fn fair_throws(seed: Int) -> Throws { :seeded(Seeded { sticks: fair_sticks, seed }) }

// Lists the seeds from 1 up.
pub fn first_seeds(count: Size) -> List<Int> { List.filled_by(count, at => at + 1) }

pub const hunters: List<Strategy> = [:hunter, :hunter]

// The place with this square, on a route whose squares count up from 1.
pub fn at_square(square: Int) -> Place { :on_board(Spot { step: square - 1, square }) }

// A move of a piece that takes no jump.
pub fn walk(from: Place, to: Place, captures: Int = 0) -> Move {
  :advance(Advance { from, to, captures })
}

// Puts each player's pieces at the given steps of their route, with the first player to throw. Any
// pieces that are left out have finished, so that the position is one that a game could hold.
pub fn position_of(rules: Rules, steps: [List<Int>]) -> Position {
  sides = List.filled_by(steps.size, player => {
    var pieces = steps[player].map(step => Place.at_step(rules.routes[player], step))
    pieces.grow_to(rules.pieces, :finished)
    expect pieces.size == rules.pieces
    Side { pieces }
  })

  Position { sides, player: 0, turn: 0 }
}
