// A slow model of the rules, which walks a piece one step at a time. It calls none of the library's
// code, so that one slip can't change both. against_model.tests compares the two.

import ../src/position { Spot }
import ../src/referee { Status }
import ../src/rules { Rules, Score }
import ../src/survey { Tally }

// `walked` is 0 for a waiting piece, and one more than the route's size for a finished one.
pub data Piece { owner: Int, walked: Int }

pub data Model { rules: Rules, pieces: List<Piece>, player: Int = 0 }

pub fn Model.goal(self, owner: Int) -> Int { @rules.routes[owner].squares.size + 1 }

pub fn Model.square(self, piece: Piece) -> Int? {
  @rules.routes[piece.owner].squares.get(piece.walked - 1)
}

fn Model.crowd(self, owner: Int, square: Int?) -> Int {
  @pieces.count(piece => piece.owner == owner and square is not none and @square(piece) == square)
}

fn Model.is_barrier(self, mover: Int, square: Int?) -> Bool {
  @pieces.any(
    other => other.owner != mover and match @rules.blocking.barrier {
      :no_barrier => false
      :any_opponent => @crowd(other.owner, square) > 0
      :opposing_pair => @crowd(other.owner, square) > 1
    }
  )
}

// Returns where a piece ends up, if it can get there.
fn Model.walk(self, start: Piece, score: Score) -> Piece? {
  goal = @goal(start.owner)
  is_entering = start.walked == 0
  someone_waits = @pieces.has(Piece { owner: start.owner, walked: 0 })
  if start.walked == goal or (is_entering and not score.can_enter) { return none }
  if not is_entering and someone_waits and @rules.entering.comes_first { return none }

  var piece = start, direction = 1
  steps = if is_entering and @rules.entering.at == :first_square { 1 } else { score.steps }
  for taken in 0..steps {
    if taken > 0 and @is_barrier(piece.owner, @square(piece)) { return none }
    if piece.walked == goal {
      match @rules.finishing {
        :exact => return none
        :overshoot => break
        :bounce => direction = -1
      }
    }

    piece.walked += direction
    if piece.walked == 0 { return none }
  }

  if piece == start { none } else { piece }
}

// Returns where a piece is carried to, if it has walked onto a jump's start.
fn Model.jumped(self, piece: Piece) -> Piece? {
  for jump in @rules.routes[piece.owner].jumps {
    if jump.from + 1 != piece.walked { continue }
    return Piece { ..piece, walked: if jump.to is :step(step) { step + 1 } else { 0 } }
  }

  none
}

// Returns the pieces after one of them is moved, if that's legal.
fn Model.moved(self, index: Int, score: Score) -> List<Piece>? {
  start = @pieces[index]
  var end = try @walk(start, score)
  if @jumped(end) is some(carried) {
    if carried == start or @is_barrier(start.owner, @square(end)) { return none }
    end = carried
  }

  var after = copy @pieces
  after[index] = end
  square = @square(end) else return after

  capturing = @rules.capturing
  left = @square(start)
  can_swap =
    capturing.effect == :swap and left is not none and after.all(piece => @square(piece) != left)
  for at, other in @pieces {
    if at == index or @square(other) != square { continue }
    is_safe = capturing.effect == :no_capture
      or capturing.safe_squares.has(square)
      or (capturing.pairs_are_safe and @crowd(other.owner, square) > 1)
    if other.owner == start.owner {
      if not @rules.blocking.can_stack { return none }
    } else if is_safe {
      if not @rules.blocking.can_share { return none }
    } else {
      after[at].walked -= 1
      while after[at].walked > 0 and not (can_swap and @square(after[at]) == left) {
        after[at].walked -= 1
      }
    }
  }

  after
}

// What a move leaves. A pass leaves the pieces as they were.
pub data Outcome { pieces: List<Piece>, player: Int, captures: Int, jumped_from: Spot? = none }

fn Model.piece_moves(self, player: Int, score: Score) -> List<Outcome> {
  var outcomes = List<Outcome>()
  for index, piece in @pieces {
    if piece.owner != player or @pieces[..index].has(piece) { continue }
    pieces = @moved(index, score) else continue
    is_lucky = @rules.extra_throw_squares.any(square => @square(pieces[index]) == square)

    var captures = 0
    for at, other in pieces {
      if at != index and other != @pieces[at] { captures += 1 }
    }

    var jumped_from: Spot? = none
    if @walk(piece, score) is some(stop) and @jumped(stop) is not none {
      jumped_from = @square(stop).map(square => Spot { step: stop.walked - 1, square })
    }

    outcomes.push(Outcome {
      pieces,
      player: @thrower_after(player, score.throws_again or is_lucky),
      captures,
      jumped_from,
    })
  }

  outcomes
}

fn Model.thrower_after(self, player: Int, throws_again: Bool) -> Int {
  if throws_again { player } else if player + 1 == @rules.routes.size { 0 } else { player + 1 }
}

pub fn Model.outcomes(self, score: Score) -> List<Outcome> {
  var outcomes = @piece_moves(@player, score)
  if @rules.passing == :at_will or (@rules.passing == :when_stuck and outcomes.is_empty()) {
    outcomes.push(Outcome {
      pieces: @pieces,
      player: @thrower_after(@player, score.throws_again),
      captures: 0,
    })
  }

  outcomes
}

pub fn Model.play(edit self, outcome: Outcome) {
  @pieces = outcome.pieces
  @player = outcome.player
}

// Adds the coming turn to a tally, given its throw and what's done with it.
pub fn Model.count_turn(self, edit tally: Tally, score: Score, chosen: Outcome) {
  outcomes = @outcomes(score)
  movable = @piece_moves(@player, score).size
  tally.turns += 1
  tally.choices += Int(movable > 1)
  tally.moves_or_passes += Int(movable == 1 and outcomes.size == 2)
  tally.forced_moves += Int(outcomes.size == 1 and outcomes[0].pieces != @pieces)
  tally.forced_passes += Int(outcomes.size == 1 and outcomes[0].pieces == @pieces)
  tally.captures += chosen.captures
  tally.jumps += Int(chosen.jumped_from is not none)
}

// Follows every run of passes that the rules allow, to see whether any of them leads to a move.
fn Model.can_ever_move(self) -> Bool {
  var throwers: List<Int> = [@player], tried = 0
  while tried < throwers.size {
    player = throwers[tried]
    for score in @rules.scores {
      if not @piece_moves(player, score).is_empty() { return true }
      if @rules.passing == :forbidden { continue }
      throwers.push_unique(@thrower_after(player, score.throws_again))
    }

    tried += 1
  }

  false
}

pub fn Model.status(self, record: [Size], turn: Int, turn_limit: Int) -> Status {
  for owner in 0..@rules.routes.size {
    if @pieces.count(piece => piece == Piece { owner, walked: @goal(owner) }) == @rules.pieces {
      return :won(owner)
    }
  }

  if turn == turn_limit { return :unfinished(:turn_limit) }
  if turn == record.size {
    return if @can_ever_move() { :unfinished(:out_of_throws) } else { :stalled(:deadlock) }
  }

  if @outcomes(@rules.scores[record[turn]]).is_empty() { return :stalled(:cannot_pass) }
  if @can_ever_move() { :playing } else { :stalled(:deadlock) }
}

// Returns the owner of the first piece that stacks or shares a square against the rules.
pub fn Model.first_to_crowd(self, pieces: [Piece]) -> Int? {
  blocking = @rules.blocking
  for at, piece in pieces {
    for other in pieces[..at] {
      if @square(piece) is none or @square(piece) != @square(other) { continue }
      is_allowed = if other.owner == piece.owner { blocking.can_stack } else { blocking.can_share }
      if not is_allowed { return piece.owner }
    }
  }

  none
}

pub fn Model.opened(rules: Rules) -> Model {
  var pieces = List<Piece>()
  for owner, route in rules.routes {
    for step in route.opening { pieces.push(Piece { owner, walked: step + 1 }) }
    for _ in route.opening.size..rules.pieces { pieces.push(Piece { owner, walked: 0 }) }
  }

  Model { rules, pieces }
}

// Returns the first player whose opening has to be refused.
pub fn Model.bad_opener(self) -> Int? {
  for owner, route in @rules.routes {
    if route.opening.size > @rules.pieces
        or route.opening.any(step => step < 0 or step >= route.squares.size)
        or @first_to_crowd(@pieces) == owner {
      return owner
    }
  }

  none
}

// Returns how far the piece that moved had walked, before and after. It's none for a pass.
fn Model.stride(self, outcome: Outcome) -> (Int, Int)? {
  for at, piece in @pieces {
    after = outcome.pieces[at]
    if piece.owner == @player and after != piece { return (piece.walked, after.walked) }
  }

  none
}

pub fn Model.is_setback(self, outcome: Outcome) -> Bool {
  (before, after) = @stride(outcome) else return false
  after < before
}

fn Model.has_something_to_wait_for(self) -> Bool {
  @rules.scores.any(score => @piece_moves(@player, score).any(outcome => not @is_setback(outcome)))
}

// A wary player ranks moving ahead over a setback. Passing comes between them if there's something
// to wait for, and otherwise last. Then it goes by the captures, and then by the foremost piece.
pub fn Model.wary_rank(self, outcome: Outcome) -> (Int, Int, Int) {
  (before, after) =
    @stride(outcome) else return (if @has_something_to_wait_for() { 0 } else { -2 }, 0, 0)
  ((after - before).sign(), outcome.captures, before)
}

// Returns everywhere that a piece can be walked to, with no others in the game.
pub fn wanderings(rules: Rules, start: Piece) -> List<Piece> {
  var seen: List<Piece> = [start], tried = 0
  while tried < seen.size {
    for score in rules.scores {
      alone = Model { rules, pieces: [seen[tried]] }
      if alone.moved(0, score) is some(after) { seen.push_unique(after[0]) }
    }

    tried += 1
  }

  seen
}
