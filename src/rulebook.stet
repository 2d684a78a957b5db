// Says which moves the rules allow, what they do and when a game is over, for the claims on
// moves.stet, referee.stet, players.stet, lone.stet and Game. It calls none of the code that it
// judges, so that one slip can't change both. It takes the throws as given.

part proofs/rulebook

import ./moves { Advance }
import ./position { Place, Position, Side }
import ./referee { Move, Setup, Status, Turn }
import ./rules { Route, Rules, Score }

// Whether a player may use a throw for this move.
pub spec fn allows(
  rules: Rules,
  position: Position,
  player: Int,
  score: Score,
  advance: Advance,
) -> Bool {
  opaque

  claim if result {
    0 <= player < position.sides.size and position.sides[player].pieces.has(advance.from)
  }

  claim if result {
    player < rules.routes.size and advance.to.fits(rules.routes[player])
  }

  route = rules.routes.get(player) else return false
  side = position.sides.get(player) else return false
  start = progress(route, advance.from)
  end = progress(route, advance.to)
  landing = if advance.jumped_from is some(spot) { spot.step } else { end }
  reach = if advance.from is :waiting and rules.entering.at is :first_square {
    0
  } else {
    start + score.steps
  }

  side.pieces.has(advance.from)
    and may_set_off(rules, side, score, advance.from)
    and advance.to.fits(route)
    and landing >= 0
    and landing != start
    and end != start
    and ends_at(rules, route.squares.size, reach, landing)
    and way_is_clear(rules, position, player, route, min(start, landing) + 1, reach)
    and (if advance.jumped_from is some(spot) {
      route.squares.get(spot.step) == spot.square
        and jumps_to(route, landing, end)
        and is_open(rules, position, player, spot.square)
    } else {
      not starts_a_jump(route, landing)
    })
    and may_stop(rules, position, player, advance)
}

pub spec fn starts_a_jump(route: Route, step: Int) -> Bool {
  any jump in route.jumps { jump.from == step }
}

// Whether a jump leads from one step to another, which is -1 for waiting.
pub spec fn jumps_to(route: Route, start: Int, end: Int) -> Bool {
  any jump in route.jumps {
    jump.from == start and end == if jump.to is :step(step) { step } else { -1 }
  }
}

// How far along its route a piece is.
pub spec fn progress(route: Route, place: Place) -> Int {
  match place {
    :waiting => -1
    :on_board(spot) => spot.step
    :finished => route.squares.size
  }
}

pub spec fn may_set_off(rules: Rules, side: Side, score: Score, from: Place) -> Bool {
  match from {
    :waiting => score.can_enter
    :on_board(_) => not (rules.entering.comes_first and side.pieces.has(:waiting))
    :finished => false
  }
}

// `reach` is the step that the throw would carry a piece to, if the route never ended.
pub spec fn ends_at(rules: Rules, finish: Int, reach: Int, end: Int) -> Bool {
  if reach <= finish { return end == reach }
  match rules.finishing {
    :exact => false
    :overshoot => end == finish
    :bounce => finish - end == reach - finish
  }
}

// Whether no opponent has a barrier on the steps `first..reach` of a player's route.
pub spec fn way_is_clear(
  rules: Rules,
  position: Position,
  player: Int,
  route: Route,
  first: Int,
  reach: Int,
) -> Bool {
  every step, square in route.squares {
    if first <= step < reach { is_open(rules, position, player, square) }
  }
}

// Whether no opponent has a barrier on a square.
pub spec fn is_open(rules: Rules, position: Position, player: Int, square: Int) -> Bool {
  every owner, side in position.sides { owner == player or not bars(rules, side, square) }
}

spec fn bars(rules: Rules, side: Side, square: Int) -> Bool {
  match rules.blocking.barrier {
    :no_barrier => false
    :any_opponent => crowd(side, square) > 0
    :opposing_pair => crowd(side, square) > 1
  }
}

// Whether there's room where a move ends, and it says how many pieces it captures there.
pub spec fn may_stop(rules: Rules, position: Position, player: Int, advance: Advance) -> Bool {
  :on_board(spot) = advance.to else return advance.captures == 0
  has_room(rules, position, player, advance.from, spot.square)
    and advance.captures == victims(rules, position, player, spot.square, position.sides.size)
}

pub spec fn has_room(
  rules: Rules,
  position: Position,
  player: Int,
  from: Place,
  square: Int,
) -> Bool {
  every owner, side in position.sides {
    if owner == player {
      rules.blocking.can_stack or crowd(side, square) <= Int(is_on(from, square))
    } else {
      rules.blocking.can_share or crowd(side, square) == 0 or not is_safe(rules, side, square)
    }
  }
}

// How many pieces the first `sides` players lose if this player stops on a square.
pub spec fn victims(rules: Rules, position: Position, player: Int, square: Int, sides: Int) -> Int {
  range_list(0, sides).sum(owner => losses(rules, position, player, square, owner))
}

pub spec fn losses(rules: Rules, position: Position, player: Int, square: Int, owner: Int) -> Int {
  side = position.sides.get(owner) else return 0
  if owner == player or is_safe(rules, side, square) { 0 } else { crowd(side, square) }
}

pub spec fn is_safe(rules: Rules, side: Side, square: Int) -> Bool {
  rules.capturing.effect is :no_capture
    or rules.capturing.safe_squares.has(square)
    or (rules.capturing.pairs_are_safe and crowd(side, square) > 1)
}

pub spec fn crowd(side: Side, square: Int) -> Int {
  side.pieces.count(place => is_on(place, square))
}

pub spec fn is_on(place: Place, square: Int) -> Bool {
  place is :on_board(spot) and spot.square == square
}

// Whether no two pieces stack or share a square against the rules.
pub spec fn is_orderly(rules: Rules, sides: [Side]) -> Bool {
  opaque

  every owner, side in sides {
    every other_owner, other_side in sides {
      every piece, place in side.pieces {
        every other_piece, other_place in other_side.pieces {
          if place is :on_board(spot) and is_on(other_place, spot.square) {
            may_meet(rules, owner, piece, other_owner, other_piece)
          }
        }
      }
    }
  }
}

spec fn may_meet(rules: Rules, owner: Int, piece: Int, other_owner: Int, other_piece: Int) -> Bool {
  if owner != other_owner { return rules.blocking.can_share }
  piece == other_piece or rules.blocking.can_stack
}

// Whether a move by the player whose turn it is leaves the pieces like this. Each keeps its index.
pub spec fn leads_to(rules: Rules, before: Position, advance: Advance, after: [Side]) -> Bool {
  after.size == before.sides.size
    and every owner, side in after { side_follows(rules, before, advance, owner, side) }
}

pub spec fn side_follows(
  rules: Rules,
  before: Position,
  advance: Advance,
  owner: Int,
  after: Side,
) -> Bool {
  side = before.sides.get(owner) else return false
  route = rules.routes.get(owner) else return false
  if owner == before.player {
    piece = side.pieces.find(advance.from) else return false
    return after.pieces == side.pieces.with_item_at(piece, advance.to)
  }

  :on_board(target) = advance.to else return after == side
  if is_safe(rules, side, target.square) { return after == side }
  is_driven_back(route, side, target.square, refuge(rules, before, advance), after)
}

// Whether the pieces on a square have been captured, and no others have moved.
pub spec fn is_driven_back(
  route: Route,
  side: Side,
  square: Int,
  refuge: Int?,
  after: Side,
) -> Bool {
  after.pieces.size == side.pieces.size and every piece, place in side.pieces {
    if is_on(place, square) {
      falls_back_to(route, progress(route, place), refuge, after.pieces[piece])
    } else {
      after.pieces[piece] == place
    }
  }
}

// A captured piece goes to its route's latest visit to the refuge, or waits if there was none.
pub spec fn falls_back_to(route: Route, start: Int, refuge: Int?, to: Place) -> Bool {
  end = progress(route, to)
  (to is :waiting or (to is :on_board(spot) and spot.square == refuge and to.fits(route)))
    and end < start
    and every step, square in route.squares {
      if end < step < start { square != refuge }
    }
}

// The square that a swap leaves empty, if there is one.
pub spec fn refuge(rules: Rules, before: Position, advance: Advance) -> Int? {
  :on_board(left) = advance.from else return none
  is_emptied = not is_on(advance.to, left.square) and every owner, side in before.sides {
    crowd(side, left.square) == Int(owner == before.player)
  }

  if rules.capturing.effect is :swap and is_emptied { left.square } else { none }
}

pub spec fn can_move(rules: Rules, position: Position, player: Int, score: Score) -> Bool {
  any advance: Advance { allows(rules, position, player, score, advance) }
}

// Whether a move leaves its piece waiting, or on an earlier step than it set off from.
pub spec fn is_setback(move: Move) -> Bool {
  move is :advance(advance)
    and advance.from is :on_board(start)
    and (advance.to is :waiting or (advance.to is :on_board(end) and end.step < start.step))
}

// Whether some throw would let the player whose turn it is move a piece ahead, as the board stands.
pub spec fn has_something_to_wait_for(rules: Rules, position: Position) -> Bool {
  route = rules.routes.get(position.player) else return false
  any score in rules.scores {
    any advance: Advance {
      allows(rules, position, position.player, score, advance)
        and progress(route, advance.to) > progress(route, advance.from)
    }
  }
}

// Whether nobody who could get the sticks by passing has a move, whatever they threw.
pub spec fn is_frozen(rules: Rules, position: Position) -> Bool {
  sticks_go_round = rules.passing is not :forbidden
    and any score in rules.scores { not score.throws_again }
  every player in 0..position.sides.size {
    if player == position.player or sticks_go_round {
      every score in rules.scores { not can_move(rules, position, player, score) }
    }
  }
}

// What the coming throw is worth, or none if there isn't one.
pub spec fn coming_score(setup: Setup, position: Position) -> Score? {
  marks = setup.throws.marks_at(position.turn) else return none
  setup.rules.scores.get(marks)
}

// Whether this is how a game stands.
pub spec fn stands(setup: Setup, position: Position, status: Status) -> Bool {
  if position.sides.find_where(side => side.has_finished_all()) is some(first) {
    return status is :won(winner) and winner == first
  }

  if position.turn >= setup.turn_limit { return status == :unfinished(:turn_limit) }
  score = coming_score(setup, position) else {
    if is_frozen(setup.rules, position) { return status == :stalled(:deadlock) }
    return status == :unfinished(:out_of_throws)
  }

  if can_move(setup.rules, position, position.player, score) { return status is :playing }
  if setup.rules.passing is :forbidden { return status == :stalled(:cannot_pass) }
  if is_frozen(setup.rules, position) { status == :stalled(:deadlock) } else { status is :playing }
}

// Whether these are all of the moves that the coming throw allows, and no others.
pub spec fn offers(setup: Setup, position: Position, moves: [Move]) -> Bool {
  rules = setup.rules
  score = coming_score(setup, position) else return false
  route = rules.routes.get(position.player) else return false
  may_pass = match rules.passing {
    :forbidden => false
    :when_stuck => not can_move(rules, position, position.player, score)
    :at_will => true
  }

  moves.has(:pass) == may_pass
    and every advance: Advance {
      moves.has(:advance(advance)) == allows(rules, position, position.player, score, advance)
    }
    and is_in_order(route, moves)
}

// The foremost piece's move comes first and a pass last, and nothing is listed twice.
pub spec fn is_in_order(route: Route, moves: [Move]) -> Bool {
  every at in 1..moves.size {
    moves[at - 1] is :advance(earlier)
      and if moves[at] is :advance(later) {
        progress(route, earlier.from) > progress(route, later.from)
      }
  }
}

// Whether playing a move takes a game from one position to the other.
pub spec fn plays(setup: Setup, before: Position, move: Move, after: Position) -> Bool {
  rules = setup.rules
  score = coming_score(setup, before) else return false
  is_lucky = move is :advance(made)
    and made.to is :on_board(spot)
    and rules.extra_throw_squares.has(spot.square)
  next = if before.player + 1 == before.sides.size { 0 } else { before.player + 1 }

  after.turn == before.turn + 1
    and after.player == if score.throws_again or is_lucky { before.player } else { next }
    and match move {
      :pass => after.sides == before.sides
      :advance(advance) => leads_to(rules, before, advance, after.sides)
    }
}

// Whether a turn was played by the rules, in a game that wasn't yet over.
pub spec fn is_by_the_rules(setup: Setup, before: Position, turn: Turn) -> Bool {
  opaque

  stands(setup, before, :playing)
    and turn.player == before.player
    and offers(setup, before, turn.options)
    and plays(setup, before, turn.move, turn.after)
}

// Whether a throw, with any jump that follows it, can take a piece that's alone in the game from
// one step of its route to another. It waits at step -1, and has finished at the route's size.
pub spec fn carries(rules: Rules, route: Route, score: Score, start: Int, end: Int) -> Bool {
  end != start and any landing in 0..=route.squares.size {
    lands_on(rules, route, score, start, landing)
      and if starts_a_jump(route, landing) { jumps_to(route, landing, end) } else { end == landing }
  }
}

// Whether the throw alone can take such a piece from one step to another.
pub spec fn lands_on(rules: Rules, route: Route, score: Score, start: Int, end: Int) -> Bool {
  reach = if start == -1 and rules.entering.at is :first_square { 0 } else { start + score.steps }
  -1 <= start < route.squares.size
    and (start >= 0 or score.can_enter)
    and end >= 0
    and end != start
    and ends_at(rules, route.squares.size, reach, end)
}

pub spec fn is_one_throw(rules: Rules, route: Route, start: Int, end: Int) -> Bool {
  any score in rules.scores { carries(rules, route, score, start, end) }
}

// The steps that a lone piece stops on, however many there are.
pub spec data Run { stops: List<Int> }

pub spec fn is_run(rules: Rules, route: Route, run: Run, start: Int, end: Int) -> Bool {
  run.stops.size > 0
    and run.stops[0] == start
    and run.stops[run.stops.size - 1] == end
    and every at in 1..run.stops.size {
      is_one_throw(rules, route, run.stops[at - 1], run.stops[at])
    }
}

// Whether some run of throws takes a lone piece from one step to another.
pub spec fn can_get(rules: Rules, route: Route, start: Int, end: Int) -> Bool {
  any run: Run { is_run(rules, route, run, start, end) }
}

// Whether one of a player's pieces begins at a step, which is -1 for waiting.
pub spec fn begins_at(rules: Rules, route: Route, step: Int) -> Bool {
  route.opening.has(step) or (step == -1 and route.opening.size < rules.pieces)
}

// Whether a lone piece can get to a step from somewhere that one of its owner's pieces begins.
pub spec fn can_reach(rules: Rules, route: Route, step: Int) -> Bool {
  any start in -1..route.squares.size {
    begins_at(rules, route, start) and can_get(rules, route, start, step)
  }
}
