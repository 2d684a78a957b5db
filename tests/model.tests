// Plays random reconstructions on both the library and a slow model, which walks a piece one step
// at a time. The model calls none of the library's code.

import random
import ../ancient { Game, first_difference }
import ../src/difference { Aspect, Difference }
import ../src/lone { LonePiece, lone_pieces }
import ../src/players { Strategy }
import ../src/position { Place, Position, Spot }
import ../src/referee { Move, Setup, Status }
import ../src/rules {
  Barrier, Blocking, Capture, Capturing, Entering, Entry, Finishing, Jump, Passing, Route, Rules,
  Score,
}
import ../src/survey { Tally, survey }
import ../src/throws { Seeded, Sticks, Throws }
import ./games { played }

// `walked` is 0 for a waiting piece, and one more than the route's size for a finished one.
data Piece { owner: Int, walked: Int }

data Model { rules: Rules, pieces: List<Piece>, player: Int = 0 }

fn Model.goal(self, owner: Int) -> Int { @rules.routes[owner].squares.size + 1 }

fn Model.square(self, piece: Piece) -> Int? {
  @rules.routes[piece.owner].squares.get(piece.walked - 1)
}

fn Model.crowd(self, owner: Int, square: Int?) -> Int {
  @pieces.count(piece => piece.owner == owner and square is not none and @square(piece) == square)
}

fn Model.is_barrier(self, mover: Int, square: Int?) -> Bool {
  @pieces.any(
    other => other.owner != mover and match @rules.blocking.barrier {
      :no_barrier => false
      :any_opponent => @crowd(other.owner, square) > 0
      :opposing_pair => @crowd(other.owner, square) > 1
    }
  )
}

// Returns where a piece ends up, if it can get there.
fn Model.walk(self, start: Piece, score: Score) -> Piece? {
  goal = @goal(start.owner)
  is_entering = start.walked == 0
  someone_waits = @pieces.has(Piece { owner: start.owner, walked: 0 })
  if start.walked == goal or (is_entering and not score.can_enter) { return none }
  if not is_entering and someone_waits and @rules.entering.comes_first { return none }

  var piece = start, direction = 1
  steps = if is_entering and @rules.entering.at == :first_square { 1 } else { score.steps }
  for taken in 0..steps {
    if taken > 0 and @is_barrier(piece.owner, @square(piece)) { return none }
    if piece.walked == goal {
      match @rules.finishing {
        :exact => return none
        :overshoot => break
        :bounce => direction = -1
      }
    }

    piece.walked += direction
    if piece.walked == 0 { return none }
  }

  if piece == start { none } else { piece }
}

// Returns where a piece is carried to, if it has walked onto a jump's start.
fn Model.jumped(self, piece: Piece) -> Piece? {
  for jump in @rules.routes[piece.owner].jumps {
    if jump.from + 1 != piece.walked { continue }
    return Piece { ..piece, walked: if jump.to is :step(step) { step + 1 } else { 0 } }
  }

  none
}

// Returns the pieces after one of them is moved, if that's legal.
fn Model.moved(self, index: Int, score: Score) -> List<Piece>? {
  start = @pieces[index]
  var end = try @walk(start, score)
  if @jumped(end) is some(carried) {
    if carried == start or @is_barrier(start.owner, @square(end)) { return none }
    end = carried
  }

  var after = copy @pieces
  after[index] = end
  square = @square(end) else return after

  capturing = @rules.capturing
  left = @square(start)
  can_swap =
    capturing.effect == :swap and left is not none and after.all(piece => @square(piece) != left)
  for at, other in @pieces {
    if at == index or @square(other) != square { continue }
    is_safe = capturing.effect == :no_capture
      or capturing.safe_squares.has(square)
      or (capturing.pairs_are_safe and @crowd(other.owner, square) > 1)
    if other.owner == start.owner {
      if not @rules.blocking.can_stack { return none }
    } else if is_safe {
      if not @rules.blocking.can_share { return none }
    } else {
      after[at].walked -= 1
      while after[at].walked > 0 and not (can_swap and @square(after[at]) == left) {
        after[at].walked -= 1
      }
    }
  }

  after
}

// What a move leaves. A pass leaves the pieces as they were.
data Outcome { pieces: List<Piece>, player: Int, captures: Int, jumped_from: Spot? = none }

fn Model.piece_moves(self, player: Int, score: Score) -> List<Outcome> {
  var outcomes = List<Outcome>()
  for index, piece in @pieces {
    if piece.owner != player or @pieces[..index].has(piece) { continue }
    pieces = @moved(index, score) else continue
    is_lucky = @rules.extra_throw_squares.any(square => @square(pieces[index]) == square)

    var captures = 0
    for at, other in pieces {
      if at != index and other != @pieces[at] { captures += 1 }
    }

    var jumped_from: Spot? = none
    if @walk(piece, score) is some(stop) and @jumped(stop) is not none {
      jumped_from = @square(stop).map(square => Spot { step: stop.walked - 1, square })
    }

    outcomes.push(Outcome {
      pieces,
      player: @thrower_after(player, score.throws_again or is_lucky),
      captures,
      jumped_from,
    })
  }

  outcomes
}

fn Model.thrower_after(self, player: Int, throws_again: Bool) -> Int {
  if throws_again { player } else if player + 1 == @rules.routes.size { 0 } else { player + 1 }
}

fn Model.outcomes(self, score: Score) -> List<Outcome> {
  var outcomes = @piece_moves(@player, score)
  if @rules.passing == :at_will or (@rules.passing == :when_stuck and outcomes.is_empty()) {
    outcomes.push(Outcome {
      pieces: @pieces,
      player: @thrower_after(@player, score.throws_again),
      captures: 0,
    })
  }

  outcomes
}

// Follows every run of passes that the rules allow, to see whether any of them leads to a move.
fn Model.can_ever_move(self) -> Bool {
  var throwers: List<Int> = [@player], tried = 0
  while tried < throwers.size {
    player = throwers[tried]
    for score in @rules.scores {
      if not @piece_moves(player, score).is_empty() { return true }
      if @rules.passing == :forbidden { continue }
      throwers.push_unique(@thrower_after(player, score.throws_again))
    }

    tried += 1
  }

  false
}

fn Model.status(self, record: [Size], turn: Int, turn_limit: Int) -> Status {
  for owner in 0..@rules.routes.size {
    if @pieces.count(piece => piece == Piece { owner, walked: @goal(owner) }) == @rules.pieces {
      return :won(owner)
    }
  }

  if turn == turn_limit { return :unfinished(:turn_limit) }
  if turn == record.size {
    return if @can_ever_move() { :unfinished(:out_of_throws) } else { :stalled(:deadlock) }
  }

  if @outcomes(@rules.scores[record[turn]]).is_empty() { return :stalled(:cannot_pass) }
  if @can_ever_move() { :playing } else { :stalled(:deadlock) }
}

// Reads the library's position as the model's pieces.
fn Model.pieces_of(self, position: Position) -> List<Piece> {
  var pieces = List<Piece>()
  for owner, side in position.sides {
    for place in side.pieces {
      walked = match place {
        :waiting => 0
        :on_board(spot) => spot.step + 1
        :finished => @goal(owner)
      }

      pieces.push(Piece { owner, walked })
      if place is :on_board(spot) { expect @square(Piece { owner, walked }) == spot.square }
    }
  }

  pieces
}

// What the rules are there to prevent, whichever way the moves are worked out.
fn Model.expect_no_harm(self, after: [Piece]) {
  for at, piece in after {
    before = @pieces[at]
    is_sheltered = @rules.capturing.safe_squares.any(square => @square(before) == square)
    if before.walked == @goal(before.owner) { expect piece == before }
    if piece.owner != @player {
      expect piece.walked <= before.walked
      if is_sheltered or @rules.capturing.effect == :no_capture { expect piece == before }
    }
  }

  expect @first_to_crowd(after) is none
}

// Returns the owner of the first piece that stacks or shares a square against the rules.
fn Model.first_to_crowd(self, pieces: [Piece]) -> Int? {
  blocking = @rules.blocking
  for at, piece in pieces {
    for other in pieces[..at] {
      if @square(piece) is none or @square(piece) != @square(other) { continue }
      is_allowed = if other.owner == piece.owner { blocking.can_stack } else { blocking.can_share }
      if not is_allowed { return piece.owner }
    }
  }

  none
}

fn Model.opened(rules: Rules) -> Model {
  var pieces = List<Piece>()
  for owner, route in rules.routes {
    for step in route.opening { pieces.push(Piece { owner, walked: step + 1 }) }
    for _ in route.opening.size..rules.pieces { pieces.push(Piece { owner, walked: 0 }) }
  }

  Model { rules, pieces }
}

// Returns the first player whose opening has to be refused.
fn Model.bad_opener(self) -> Int? {
  for owner, route in @rules.routes {
    if route.opening.size > @rules.pieces
        or route.opening.any(step => step < 0 or step >= route.squares.size)
        or @first_to_crowd(@pieces) == owner {
      return owner
    }
  }

  none
}

fn pick<T: Copy>(edit rng: random.Rng, items: [T]) -> T { items[rng.below(items.size)] }

// The board has just seven squares, so that routes often cross and loop.
fn some_squares(edit rng: random.Rng, fewest: Int, most: Int) -> List<Int> {
  List.filled_by(rng.between(fewest, most), _ => rng.below(7))
}

// Plain rules have no openings or jumps. They're tried as often as the others, since games that
// begin with an empty board meet some rare cases more often.
fn random_rules(edit rng: random.Rng, is_plain: Bool) -> Rules {
  rules = plain_rules(edit rng)
  if is_plain { rules } else { with_jumps(edit rng, with_openings(edit rng, rules)) }
}

// Tries each seed on plain rules, and then on the others.
fn on_both_kinds<T: Owned, E>(seeds: Size, attempt: fn(Int, Bool) -> T fails E) -> List<T> fails E {
  List.filled_by(2 * seeds, at => attempt(at % seeds, at < seeds))
}

fn plain_rules(edit rng: random.Rng) -> Rules {
  common = Route { squares: some_squares(edit rng, 1, 9) }
  Rules {
    routes: List.filled_by(rng.between(1, 3), _ => {
      if rng.chance(0.5) { copy common } else { Route { squares: some_squares(edit rng, 1, 9) } }
    }),
    pieces: rng.between(1, 4),
    scores: List.filled_by(rng.between(1, 4), _ => {
      Score { steps: rng.below(6), can_enter: rng.chance(0.8), throws_again: rng.chance(0.2) }
    }),
    extra_throw_squares: some_squares(edit rng, 0, 2),
    entering: Entering { at: pick(edit rng, Entry.all), comes_first: rng.chance(0.3) },
    blocking: Blocking {
      can_stack: rng.chance(0.5),
      can_share: rng.chance(0.5),
      barrier: pick(edit rng, Barrier.all),
    },
    capturing: Capturing {
      effect: pick(edit rng, Capture.all),
      safe_squares: some_squares(edit rng, 0, 2),
      pairs_are_safe: rng.chance(0.5),
    },
    finishing: pick(edit rng, Finishing.all),
    passing: pick(edit rng, Passing.all),
  }
}

// Gives most rules some openings, with each step that's drawn and can be kept.
fn with_openings(edit rng: random.Rng, take rules: Rules) -> Rules {
  if rng.chance(0.25) { return rules }
  for player in 0..rules.routes.size {
    for _ in 0..rng.below(6) {
      rules.routes[player].opening.push(rng.below(rules.routes[player].squares.size))
      if Model.opened(rules).bad_opener() is not none { _ = rules.routes[player].opening.pop() }
    }
  }

  rules
}

// Gives most rules new jumps, from about a third of the steps.
fn with_jumps(edit rng: random.Rng, take rules: Rules) -> Rules {
  if rng.chance(0.25) { return rules }
  for edit route in rules.routes {
    route.jumps.clear()
    for from in 0..route.squares.size {
      to = rng.between(-1, route.squares.size - 1)
      if to == from or rng.chance(0.6) { continue }
      route.jumps.push(Jump { from, to: if to < 0 { :waiting } else { :step(to) } })
    }

    rng.shuffle(edit route.jumps)
  }

  rules
}

// Returns whose opening was refused.
fn open_both(seed: Int) -> Int? {
  var rng = random.new(seed)
  var rules = plain_rules(edit rng)
  for edit route in rules.routes {
    route.opening = List.filled_by(rng.below(4), _ => rng.between(-1, route.squares.size))
  }

  model = Model.opened(rules)
  game = Game.new(Setup { rules, throws: :recorded([]), turn_limit: 0 }) catch why {
    expect why is :bad_opening(player) and model.bad_opener() == player
    return model.bad_opener()
  }

  expect model.bad_opener() is none and model.pieces_of(game.position()) == model.pieces
  none
}

test "the library agrees with the model on which openings are refused, and whose" {
  refused = List.filled_by(3000, seed => open_both(seed))
  expect refused.has(none) and refused.has(0) and refused.has(2)
}

// Plays a game at random. On each turn it tries every legal move and undoes it.
fn play_both(seed: Int, is_plain: Bool) -> Status {
  var rng = random.new(seed)
  rules = random_rules(edit rng, is_plain)
  record: List<Size> = List.filled_by(rng.between(20, 60), _ => rng.below(rules.scores.size))
  turn_limit = rng.between(20, 60)

  var game = Game.new(Setup { rules, throws: :recorded(record), turn_limit })
  var model = Model.opened(rules), turn = 0, tally = Tally {}
  loop {
    status = model.status(record, turn, turn_limit)
    expect game.status() == status
    moves = game.legal_moves()
    expect moves.is_empty() == (status != :playing)
    if status != :playing {
      expect game.summary().tally == tally and game.summary().status == status
      return status
    }

    position = game.position()
    var outcomes = List<Outcome>()
    for move in moves {
      game.play(move)
      after = game.position()
      captures = if move is :advance(advance) { advance.captures } else { 0 }
      jumped_from = if move is :advance(advance) { advance.jumped_from } else { none }
      outcomes.push(Outcome {
        pieces: model.pieces_of(after),
        player: after.player,
        captures,
        jumped_from,
      })

      model.expect_no_harm(model.pieces_of(after))
      expect game.undo() and game.position() == position and game.legal_moves() == moves
    }

    expected = model.outcomes(rules.scores[record[turn]])
    expect outcomes.size == expected.size and expected.all(outcome => outcomes.has(outcome))

    chosen = rng.below(moves.size)
    game.play(moves[chosen])
    tally.turns += 1
    piece_moves = model.piece_moves(model.player, rules.scores[record[turn]]).size
    tally.choices += Int(piece_moves > 1)
    tally.moves_or_passes += Int(piece_moves == 1 and expected.size == 2)
    tally.forced_moves += Int(expected.size == 1 and expected[0].pieces != model.pieces)
    tally.forced_passes += Int(expected.size == 1 and expected[0].pieces == model.pieces)
    tally.captures += outcomes[chosen].captures
    tally.jumps += Int(outcomes[chosen].jumped_from is not none)
    model.pieces = outcomes[chosen].pieces
    model.player = outcomes[chosen].player
    turn += 1
  }
}

test "the library agrees with the model, on games that end in every way" {
  set_time_limit(120s)
  endings = on_both_kinds(3000, play_both)
  expect endings.has(:won(0)) and endings.has(:won(2))
  expect endings.has(:stalled(:deadlock)) and endings.has(:stalled(:cannot_pass))
  expect endings.has(:unfinished(:turn_limit)) and endings.has(:unfinished(:out_of_throws))
}

// Returns how far the piece that moved had walked, before and after. It's none for a pass.
fn Model.stride(self, outcome: Outcome) -> (Int, Int)? {
  for at, piece in @pieces {
    after = outcome.pieces[at]
    if piece.owner == @player and after != piece { return (piece.walked, after.walked) }
  }

  none
}

fn Model.is_setback(self, outcome: Outcome) -> Bool {
  (before, after) = @stride(outcome) else return false
  after < before
}

fn Model.has_something_to_wait_for(self) -> Bool {
  @rules.scores.any(score => @piece_moves(@player, score).any(outcome => not @is_setback(outcome)))
}

// A wary player ranks moving ahead over a setback. Passing comes between them if there's something
// to wait for, and otherwise last. Then it goes by the captures, and then by the foremost piece.
fn Model.wary_rank(self, outcome: Outcome) -> (Int, Int, Int) {
  (before, after) =
    @stride(outcome) else return (if @has_something_to_wait_for() { 0 } else { -2 }, 0, 0)
  ((after - before).sign(), outcome.captures, before)
}

// What a wary player did on a turn that offered a setback.
type Response = moved_ahead | passed | had_to_go_back | chose_to_go_back

// Plays a game between wary players. Hunters play beside them until a setback is on offer.
fn play_both_warily(seed: Int, is_plain: Bool) -> List<Response> {
  var rng = random.new(seed)
  rules = random_rules(edit rng, is_plain)
  record: List<Size> = List.filled_by(40, _ => rng.below(rules.scores.size))
  setup = Setup { rules, throws: :recorded(record), turn_limit: 40 }

  var game = Game.new(setup), hunting = Game.new(setup)
  var model = Model.opened(rules), responses = List<Response>()
  for marks in record {
    if not game.play_auto(:wary) { break }
    outcomes = model.outcomes(rules.scores[marks])
    best = outcomes.max_by(outcome => model.wary_rank(outcome)) else panic("a move was played")
    expect model.pieces_of(game.position()) == best.pieces

    if model.is_setback(best) {
      responses.push(if rules.passing is :at_will { :chose_to_go_back } else { :had_to_go_back })
    } else if outcomes.any(outcome => model.is_setback(outcome)) {
      responses.push(if best.pieces == model.pieces { :passed } else { :moved_ahead })
    }

    if responses.is_empty() { expect hunting.play_auto(:hunter) and hunting == game }
    model.pieces = best.pieces
    model.player = best.player
  }

  responses
}

test "a wary player chooses as the model does, and as a hunter until a setback is on offer" {
  set_time_limit(120s)
  responses = on_both_kinds(3000, play_both_warily).flat_map(game => game)
  for response in Response.all { expect responses.has(response) }
}

// Whether more throws would move a piece. It tries each throw for each player, after passes by the
// players before.
fn could_go_on(rules: Rules, record: List<Size>) -> Bool {
  for waits in 0..rules.routes.size {
    for passed in 0..rules.scores.size {
      for marks in 0..rules.scores.size {
        more: List<Size> = List.filled_by(waits + 1, at => if at < waits { passed } else { marks })
        turns = played(rules, :recorded(record + more)).replay()
        if turns[record.size..].any(turn => turn.move != :pass) { return true }
      }
    }
  }

  false
}

// Plays a game, and then again with its record cut to the throws that were played.
fn stop_at_last_turn(seed: Int, is_plain: Bool) -> (Passing, Status) {
  var rng = random.new(seed)
  rules = random_rules(edit rng, is_plain)
  record: List<Size> = List.filled_by(rng.below(30), _ => rng.below(rules.scores.size))
  used = played(rules, :recorded(record)).replay().map(turn => turn.marks)
  status = played(rules, :recorded(used)).status()
  if status is not :won(_) {
    expect status
      == if could_go_on(rules, used) { :unfinished(:out_of_throws) } else { :stalled(:deadlock) }
  }

  (rules.passing, status)
}

test "a game is out of throws just when more throws could move a piece" {
  set_time_limit(120s)
  endings = on_both_kinds(1000, stop_at_last_turn)
  for passing in Passing.all {
    expect endings.has((passing, :stalled(:deadlock)))
    expect endings.has((passing, :unfinished(:out_of_throws)))
  }
}

// Returns everywhere that a piece can be walked to, with no others in the game.
fn wanderings(rules: Rules, start: Piece) -> List<Piece> {
  var seen: List<Piece> = [start], tried = 0
  while tried < seen.size {
    for score in rules.scores {
      alone = Model { rules, pieces: [seen[tried]] }
      if alone.moved(0, score) is some(after) { seen.push_unique(after[0]) }
    }

    tried += 1
  }

  seen
}

fn explore_both(seed: Int, is_plain: Bool) -> List<LonePiece> {
  var rng = random.new(seed)
  rules = random_rules(edit rng, is_plain)
  expected = List.filled_by(rules.routes.size, owner => {
    squares = rules.routes[owner].squares
    home = Piece { owner, walked: squares.size + 1 }
    starts = Model.opened(rules).pieces.filter(piece => piece.owner == owner)
    reached = starts.flat_map(start => wanderings(rules, start))

    var dead_ends = List<Spot>()
    for step, square in squares {
      piece = Piece { owner, walked: step + 1 }
      if reached.has(piece) and not wanderings(rules, piece).has(home) {
        dead_ends.push(Spot { step, square })
      }
    }

    LonePiece {
      can_finish: starts.all(start => wanderings(rules, start).has(home)),
      dead_ends,
      can_finish_from_waiting: wanderings(rules, Piece { owner, walked: 0 }).has(home),
    }
  })

  expect lone_pieces(rules) == expected
  expected
}

test "the library agrees with the model on what can become of a lone piece" {
  set_time_limit(120s)
  pieces = on_both_kinds(3000, explore_both).flat_map(found => found)
  kinds = pieces.map(piece => (piece.can_finish, piece.dead_ends.is_empty()))
  answers = pieces.map(piece => (piece.can_finish, piece.can_finish_from_waiting))
  for can_finish in [false, true] {
    expect kinds.has((can_finish, false)) and kinds.has((can_finish, true))
    expect answers.has((can_finish, false)) and answers.has((can_finish, true))
  }
}

// A survey has a loop of its own, which keeps no replay. Returns the games' endings.
fn survey_both(seed: Int, is_plain: Bool) -> List<Status> {
  var rng = random.new(seed)
  rules = random_rules(edit rng, is_plain)
  sticks = Sticks { count: rules.scores.size - 1, marked_per_thousand: rng.between(1, 999) }
  seeds = List.filled_by(3, _ => rng.between(-1000, 1000))
  strategies = List.filled_by(rules.routes.size, _ => pick(edit rng, Strategy.all))
  turn_limit = rng.below(60)

  found = survey(rules, sticks, seeds, strategies, turn_limit)
  for at, summary in found.games {
    throws = Seeded { sticks, seed: seeds[at] }
    var game = Game.new(Setup { rules, throws: :seeded(throws), turn_limit })
    game.play_out(strategies)
    expect summary == game.summary()
  }

  expect found.wins.sum() + found.stalled + found.unfinished == seeds.size
  found.games.map(summary => summary.status)
}

test "a survey gives the results of its games played one by one, however they end" {
  set_time_limit(120s)
  endings = on_both_kinds(1000, survey_both).flat_map(ended => ended)
  expect endings.has(:won(0)) and endings.has(:won(2))
  expect endings.has(:stalled(:deadlock)) and endings.has(:stalled(:cannot_pass))
  expect endings.has(:unfinished(:turn_limit))
}

// What's on the screen of someone who follows a game through the library's other calls.
data Screen {
  status: Status,
  player: Size,
  marks: Size?,
  options: List<Text>,
  // The owner and square of each piece on the board.
  board: List<(Int, Int)>,
}

fn describe(move: Move) -> Text {
  :advance(advance) = move else return "pass"
  ends =
    [advance.from, advance.to].map(place => if place is :on_board(spot) { spot.square } else { -1 })
  by_way_of = if advance.jumped_from is some(spot) { spot.square } else { -1 }
  "{ends} by way of {by_way_of}, capturing {advance.captures}"
}

fn screen_of(game: Game) -> Screen {
  position = game.position()
  var board = List<(Int, Int)>()
  for owner, side in position.sides {
    for place in side.pieces {
      if place is :on_board(spot) { board.push((owner, spot.square)) }
    }
  }

  Screen {
    status: game.status(),
    player: position.player,
    marks: game.throw_at(position.turn),
    options: game.legal_moves().map(move => describe(move)).sorted(),
    board: board.sorted(),
  }
}

fn noticed_before_moving(a: Screen, b: Screen) -> Aspect? {
  if a.status != b.status { return :ending }
  if a.status is :won(_) | :unfinished(_) | :stalled(:deadlock) { return none }
  if a.player != b.player { return :player }
  if a.marks != b.marks { return :marks }
  if a.options != b.options { :options } else { none }
}

fn without_openings(take rules: Rules) -> Rules {
  for edit route in rules.routes { route.opening.clear() }
  rules
}

// Returns a setup with one thing drawn afresh, and without its openings if they no longer fit.
fn varied(edit rng: random.Rng, setup: Setup, is_plain: Bool) -> Setup {
  other = random_rules(edit rng, is_plain)
  var variant = copy setup
  edit rules = variant.rules
  match rng.below(if is_plain { 10 } else { 12 }) {
    0 => rules.routes = other.routes
    1 => rules.pieces = other.pieces
    2 => rules.extra_throw_squares = other.extra_throw_squares
    3 => rules.entering = other.entering
    4 => rules.blocking = other.blocking
    5 => rules.capturing = other.capturing
    6 => rules.finishing = other.finishing
    7 => rules.passing = other.passing
    8 => variant.throws = random_record(edit rng, setup.rules)
    9 => variant.turn_limit = rng.below(30)
    10 => rules.routes = with_openings(edit rng, without_openings(rules)).routes
    else => rules.routes = with_jumps(edit rng, rules).routes
  }

  if Model.opened(variant.rules).bad_opener() is not none {
    variant.rules = without_openings(variant.rules)
  }

  variant
}

fn random_record(edit rng: random.Rng, rules: Rules) -> Throws {
  :recorded(List.filled_by(rng.between(20, 30), _ => rng.below(rules.scores.size)))
}

// Plays two variants side by side, and asks for their first difference whenever either has moved.
// Returns how the first stood before the turn on which they parted, and what differed.
fn watch_both(seed: Int, is_plain: Bool) -> (Status, Aspect?) {
  var rng = random.new(seed)
  rules = random_rules(edit rng, is_plain)
  setup = Setup { rules, throws: random_record(edit rng, rules), turn_limit: rng.below(30) }
  var a = Game.new(setup), b = Game.new(varied(edit rng, setup, is_plain))
  b_strategy = pick(edit rng, Strategy.all)
  loop {
    turn = a.position().turn
    status = a.status()
    var noticed = noticed_before_moving(screen_of(a), screen_of(b))
    if turn == 0 and screen_of(a).board != screen_of(b).board { noticed = :opening }
    expect_parting(a, b, turn, noticed)
    _ = a.play_auto(:foremost)
    expect_parting(a, b, turn, noticed)
    _ = b.play_auto(b_strategy)

    if noticed is none and status is :playing {
      if describe(a.replay()[turn].move) != describe(b.replay()[turn].move) {
        noticed = :move
      } else if screen_of(a).board != screen_of(b).board {
        noticed = :board
      } else {
        continue
      }
    }

    expect_parting(a, b, turn, noticed)
    return (status, noticed)
  }
}

fn expect_parting(a: Game, b: Game, turn: Size, noticed: Aspect?) {
  expected = noticed.map(aspect => Difference { turn, aspect })
  expect first_difference(a, b) == expected and first_difference(b, a) == expected
}

test "two games are said to differ just when someone who follows both can first tell them apart" {
  set_time_limit(120s)
  partings = on_both_kinds(3000, watch_both)
  for aspect in Aspect.all { expect partings.has((:playing, aspect)) }

  stuck = Status.stalled(:cannot_pass)
  expect partings.has((stuck, :player)) and partings.has((stuck, :marks))
  expect partings.has((stuck, none)) and partings.has((:stalled(:deadlock), none))
}
