// A reconstruction: one complete guess at how the game was played.

import ./throws { Sticks, Throws }

// A jump leads to a step of the same route, forward or back, or off the board to wait.
pub type JumpEnd = step(Int) | waiting

// A piece whose move would end on the step `from` is carried to `to` in the same move, and takes no
// second jump. The start counts as passed over, so a barrier there blocks the move, and nothing is
// captured or earned there. The jump itself passes over nothing. All else is judged at its end.
pub data Jump {
  // This, the step in `to` and the steps of an opening are Ints and not Sizes, so that a bad one is
  // refused, and doesn't abort the caller.
  from: Int,
  to: JumpEnd,
}

// The squares that one player's pieces travel, in order. Number the board as you like. A square
// that's on two routes is shared, and a route may come to a square more than once. The finish is
// one step beyond the last square.
pub data Route {
  squares: List<Int>,
  // The steps on which this player's pieces begin, first piece first. The rest begin waiting. A
  // step is an index in `squares`. Beginning somewhere captures nothing, earns no throw and takes
  // no jump.
  opening: List<Int> = [],
  // These serve only this player. A piece that's swapped onto a jump's start stays there.
  jumps: List<Jump> = [],
}

// What a throw is worth.
pub data Score {
  // How far it moves a piece.
  steps: Size,
  // Whether it can bring on a waiting piece.
  can_enter: Bool,
  // Whether the same player has the next turn, even after a pass.
  throws_again: Bool,
}

// Where a piece enters: as far along as the throw is worth, or always on the first square.
pub type Entry = by_throw | first_square

pub data Entering {
  at: Entry,
  // Whether a player has to bring on every waiting piece before moving any other.
  comes_first: Bool,
}

// What can't be passed over: nothing, any opposing piece, or two or more of one opponent's pieces
// on a square.
pub type Barrier = no_barrier | any_opponent | opposing_pair

pub data Blocking {
  // Whether a piece may stop where its owner already has one.
  can_stack: Bool,
  // Whether a piece may stop beside an opposing one that it doesn't capture.
  can_share: Bool,
  barrier: Barrier,
}

// What stopping on an opposing piece does to it. `send_back` makes it wait to enter again. `swap`
// puts it on the square that the attacker left, if that's now empty and is behind it on its own
// route, and otherwise sends it back.
pub type Capture = no_capture | send_back | swap

pub data Capturing {
  effect: Capture,
  // Squares where no piece can be captured.
  safe_squares: List<Int>,
  // Whether two or more of a player's pieces on a square are safe. If not, all are captured.
  pairs_are_safe: Bool,
}

// What becomes of a throw that's more than a piece needs to finish: it can't be used, it finishes
// the piece anyway, or the piece goes back by the steps that are left over.
pub type Finishing = exact | overshoot | bounce

// When a player may pass: not at all, only with no move to make, or on any turn.
pub type Passing = forbidden | when_stuck | at_will

pub data Rules {
  // One for each player, in the order of play.
  routes: List<Route>,
  // How many pieces each player has.
  pieces: Size,
  // One for each number of marks that can show, from none to all.
  scores: List<Score>,
  // Squares that give another throw to a player who stops on them.
  extra_throw_squares: List<Int>,
  entering: Entering,
  blocking: Blocking,
  capturing: Capturing,
  finishing: Finishing,
  passing: Passing,
}

// Why rules, or the throws, players or turn limit given with them, can't be played. C numbers
// the cases in this order, so a new one goes last.
pub type BadSetup =
  | no_routes
  // This player's route has no squares.
  | empty_route(Size)
  | no_pieces
  | no_scores
  // There has to be one score more than there are sticks.
  | scores_dont_fit_sticks
  // A stick has to be able to land either way up.
  | bad_stick_odds
  // The throw recorded for this turn shows more marks than the rules have a score for.
  | unscored_throw(Size)
  // There has to be one strategy for each route.
  | strategies_dont_fit_routes
  // This is only reported if there's no other fault.
  | negative_turn_limit
  // This player's opening has more steps than there are pieces, or a step that's off the route. Or
  // it stacks pieces, or shares a square with an earlier player's, and the rules don't allow that.
  | bad_opening(Size)
  // One of this player's jumps has a step that's off the route, or leads to its own start. Or two
  // have the same start.
  | bad_jump(Size)

// Whether the rules themselves have none of the faults that BadSetup names.
pub spec fn Rules.is_sound(self) -> Bool {
  @routes.size > 0
    and (every route in @routes { route.squares.size > 0 })
    and @pieces > 0
    and @scores.size > 0
    and @has_sound_openings()
    and @has_sound_jumps()
}

// Whether throws have none of those faults, when they're used with these rules.
pub spec fn Rules.suits_throws(self, throws: Throws) -> Bool {
  match throws {
    :seeded(seeded) => @suits_sticks(seeded.sticks)
    :recorded(record) => every marks in record { marks < @scores.size }
  }
}

pub spec fn Rules.suits_sticks(self, sticks: Sticks) -> Bool {
  sticks.count == @scores.size - 1 and 1 <= sticks.marked_per_thousand <= 999
}

pub spec fn Rules.has_sound_openings(self) -> Bool {
  every player in 0..@routes.size { @has_sound_opening(player) }
}

// Whether a player's pieces can begin as listed, once the earlier players' are on the board.
pub spec fn Rules.has_sound_opening(self, player: Int) -> Bool {
  route = @routes.get(player) else return false
  route.opening.size <= @pieces
    and every piece in 0..route.opening.size { @can_begin(player, piece) }
}

spec fn Rules.can_begin(self, player: Int, piece: Int) -> Bool {
  route = @routes.get(player) else return false
  step = route.opening.get(piece) else return false
  square = route.squares.get(step) else return false
  (@blocking.can_stack or not route.opens_on(square, piece))
    and (@blocking.can_share or not @is_taken(square, player))
}

pub spec fn Route.opens_on_route(self) -> Bool {
  every step in @opening { 0 <= step < @squares.size }
}

// Whether one of the first few pieces begins on a square.
spec fn Route.opens_on(self, square: Int, pieces: Int) -> Bool {
  any piece, step in @opening { piece < pieces and @squares.get(step) == square }
}

// Whether one of the first few players begins on a square.
spec fn Rules.is_taken(self, square: Int, players: Int) -> Bool {
  any player, route in @routes {
    player < players and route.opens_on(square, route.opening.size)
  }
}

pub spec fn Rules.has_sound_jumps(self) -> Bool {
  every route in @routes { route.has_sound_jumps() }
}

pub spec fn Route.has_sound_jumps(self) -> Bool {
  every at, jump in @jumps {
    0 <= jump.from < @squares.size
      and (if jump.to is :step(end) { 0 <= end < @squares.size and end != jump.from })
      and every earlier in 0..at { @jumps[earlier].from != jump.from }
  }
}

// Each of the next three functions checks all that one kind of call is given. Only the first fault
// is reported, so a caller would notice if the checks were put in another order.

pub fn Rules.check_alone(self) fails BadSetup {
  claim succeeds == @is_sound()

  @check_nothing_is_missing()
  @check_openings_and_jumps()
}

pub fn Rules.check_for_game(self, throws: Throws, turn_limit: Int) fails BadSetup {
  spec is_playable = @is_sound() and @suits_throws(throws)
  claim succeeds == (is_playable and turn_limit >= 0)
  claim (fails :negative_turn_limit) == (is_playable and turn_limit < 0)

  @check_nothing_is_missing()
  match throws {
    :seeded(seeded) => @check_sticks(seeded.sticks)
    :recorded(record) => @check_record(record)
  }

  @check_openings_and_jumps()
  if turn_limit < 0 { fail :negative_turn_limit }
}

pub fn Rules.check_for_survey(self, sticks: Sticks, strategy_count: Size, turn_limit: Int)
    fails BadSetup {
  spec is_playable = @is_sound() and @suits_sticks(sticks) and strategy_count == @routes.size
  claim succeeds == (is_playable and turn_limit >= 0)
  claim (fails :negative_turn_limit) == (is_playable and turn_limit < 0)

  @check_nothing_is_missing()
  @check_sticks(sticks)
  @check_openings_and_jumps()
  if strategy_count != @routes.size { fail :strategies_dont_fit_routes }
  if turn_limit < 0 { fail :negative_turn_limit }
}

fn Rules.check_nothing_is_missing(self) fails BadSetup {
  if @routes.is_empty() { fail :no_routes }
  if @routes.find_where(route => route.squares.is_empty()) is some(player) {
    fail :empty_route(player)
  }

  if @pieces == 0 { fail :no_pieces }
  if @scores.is_empty() { fail :no_scores }
}

fn Rules.check_sticks(self, sticks: Sticks) fails BadSetup {
  if @scores.size != sticks.count + 1 { fail :scores_dont_fit_sticks }
  if not 0 < sticks.marked_per_thousand < 1000 { fail :bad_stick_odds }
}

fn Rules.check_record(self, record: [Size]) fails BadSetup {
  if record.find_where(marks => marks >= @scores.size) is some(turn) { fail :unscored_throw(turn) }
}

fn Rules.check_openings_and_jumps(self) fails BadSetup {
  claim if fails :bad_opening(player) { player < @routes.size and not @has_sound_opening(player) }
  claim if fails :bad_jump(player) {
    player < @routes.size and not @routes[player].has_sound_jumps()
  }

  if @first_bad_opening() is some(player) { fail :bad_opening(player) }
  if @routes.find_where(route => route.has_bad_jump()) is some(player) { fail :bad_jump(player) }
}

fn Route.has_bad_jump(self) -> Bool {
  claim result != @has_sound_jumps()

  var starts = Set<Int>()
  for at, jump in @jumps {
    invariant every step: Int {
      starts.has(step) == any earlier in 0..at { @jumps[earlier].from == step }
    }

    if @squares.get(jump.from) is none or starts.has(jump.from) { return true }
    if jump.to is :step(end) and (@squares.get(end) is none or end == jump.from) { return true }
    starts.add(jump.from)
  }

  false
}

// Returns the first player whose pieces can't begin as listed.
fn Rules.first_bad_opening(self) -> Size? {
  claim (result is none) == @has_sound_openings()
  claim if result is some(player) { player < @routes.size and not @has_sound_opening(player) }

  var taken = Set<Int>()
  for player, route in @routes {
    invariant every square: Int { taken.has(square) == @is_taken(square, player) }

    if route.opening.size > @pieces { return player }

    var own = Set<Int>()
    for piece, step in route.opening {
      invariant every square: Int { own.has(square) == route.opens_on(square, piece) }
      invariant every earlier in 0..piece { @can_begin(player, earlier) }

      square = route.squares.get(step) else return player
      if own.has(square) and not @blocking.can_stack { return player }
      if taken.has(square) and not @blocking.can_share { return player }
      own.add(square)
    }

    taken.add_all(own)
  }

  none
}

// No game lasts for more turns than this, since a Game keeps every one of them in memory.
// The claims on Game and survey spell the number out on purpose. It's a promise to callers, and if
// they named this constant, a slip here would change what they prove.
export const max_turn_limit = 100_000

// Returns the limit that play keeps to, given the caller's.
pub fn capped_turn_limit(turn_limit: Int) -> Size {
  proved require turn_limit >= 0

  min(turn_limit, max_turn_limit)
}
