// How a throw can move a piece, and what that does to the board.

import ./position { Place, Position, Side, Spot }
import ./rulebook { allows, progress }
import ./rules { Route, Rules, Score }

// A move of one piece. A player's pieces are alike, so it only says where the piece comes from.
pub data Advance {
  from: Place,
  // Where it ends up, after any jump.
  to: Place,
  // How many opposing pieces it captures. It's an Int and not a Size, so that a move with a bad
  // count is refused, and doesn't abort the caller.
  captures: Int,
  // The start of the jump that it takes, if it takes one.
  jumped_from: Spot? = none,
}

// Lists the ways that a player can use a throw, from the foremost piece to the hindmost. Pieces at
// the same place give one move between them, since picking among those is no real choice.
pub fn advances(rules: Rules, position: Position, player: Size, score: Score) -> List<Advance> {
  proved require position.fits(rules) and player < rules.routes.size
  proved require rules.routes[player].has_sound_jumps()
  claim every advance in result { advance.to.fits(rules.routes[player]) }

  // Every listed move is allowed, and no allowed move is left out.
  claim every advance in result { allows(rules, position, player, score, advance) }
  claim every advance: Advance {
    if allows(rules, position, player, score, advance) { result.has(advance) }
  }

  claim result.is_empty() != rulebook.can_move(rules, position, player, score)

  // They come foremost first, and no two are from the same place.
  claim every at in 1..result.size {
    progress(rules.routes[player], result[at - 1].from)
      > progress(rules.routes[player], result[at].from)
  }

  route = rules.routes[player]
  var places = List<Place>()
  for at, place in position.sides[player].pieces {
    invariant every seen in position.sides[player].pieces[..at] { places.has(seen) }
    invariant every kept in places { position.sides[player].pieces.has(kept) }
    invariant every i in 0..places.size {
      every j in 0..i { places[i] != places[j] }
    }

    places.push_unique(place)
  }

  places.sort_with((a, b) => a.step_on(route) > b.step_on(route))

  // No two places on a route are at the same step, so the order is strict.
  prove every i in 0..places.size {
    every j in 0..i { progress(route, places[j]) > progress(route, places[i]) }
  }

  var found = List<Advance>()
  for at, from in places {
    invariant every advance: Advance {
      if places[..at].has(advance.from) and allows(rules, position, player, score, advance) {
        found.has(advance)
      }
    }

    invariant every advance in found {
      every later in at..places.size {
        progress(route, advance.from) > progress(route, places[later])
      }
    }

    if advance_from(rules, position, player, score, from) is some(advance) { found.push(advance) }
  }

  found
}

fn advance_from(
  rules: Rules,
  position: Position,
  player: Size,
  score: Score,
  from: Place,
) -> Advance? {
  proved require position.fits(rules) and player < rules.routes.size
  proved require rules.routes[player].has_sound_jumps()
  proved require position.sides[player].pieces.has(from)
  claim if result is some(advance) {
    advance.from == from and allows(rules, position, player, score, advance)
  }

  claim every advance: Advance {
    if advance.from == from and allows(rules, position, player, score, advance) {
      result == advance
    }
  }

  steps = try steps_allowed(rules, position.sides[player].pieces, score, from)
  landing = try destination(rules, rules.routes[player], from, steps)
  if is_barred(rules, position, player, from, landing, steps) { return none }

  (to, jumped_from) = try take_any_jump(rules.routes[player], from, landing)
  if jumped_from is some(spot) and has_barrier(rules, position, player, spot.square) { return none }

  square = to.square() else return Advance { from, to, captures: 0, jumped_from }
  captures = try captures_by_stopping(rules, position, player, from, square)
  Advance { from, to, captures, jumped_from }
}

// Returns where a throw takes a piece that's alone in the game, or none if it can't use the throw.
pub fn move_alone(rules: Rules, route: Route, score: Score, from: Place) -> Place? {
  proved require from.fits(route) and route.has_sound_jumps()
  claim every end: Int {
    rulebook.carries(rules, route, score, progress(route, from), end)
      == (result is some(to) and progress(route, to) == end)
  }

  landing = try destination(rules, route, from, try steps_allowed(rules, [from], score, from))
  (to, _) = try take_any_jump(route, from, landing)
  to
}

// Returns how far a throw carries the piece at `from`, or none if that piece can't use it.
fn steps_allowed(rules: Rules, pieces: [Place], score: Score, from: Place) -> Size? {
  match from {
    :waiting if not score.can_enter => none
    :waiting => if rules.entering.at is :first_square { 1 } else { score.steps }
    :on_board(_) if rules.entering.comes_first and pieces.has(:waiting) => none
    :on_board(_) => score.steps
    :finished => none
  }
}

// Returns where the throw alone takes a piece, before any jump.
fn destination(rules: Rules, route: Route, from: Place, steps: Size) -> Place? {
  proved require from.fits(route)

  start = from.step_on(route)
  finish = route.squares.size
  var end = start + steps
  if end > finish {
    end = match rules.finishing {
      :exact => return none
      :overshoot => finish
      :bounce => finish - (end - finish)
    }
  }

  // A piece can't bounce off the board. Nor can it end where it began, which would be a pass that
  // the rules hadn't allowed.
  if end < 0 or end == start { return none }
  Place.at_step(route, end)
}

// Returns where a move ends, and the start of its jump if it takes one. Returns none if the jump
// would bring the piece back to where it was.
fn take_any_jump(route: Route, from: Place, landing: Place) -> (Place, Spot?)? {
  :on_board(spot) = landing else return (landing, none)
  jump = route.jumps.first_where(jump => jump.from == spot.step) else return (landing, none)
  to = if jump.to is :step(end) { Place.at_step(route, end) } else { Place.waiting }
  if to == from { none } else { (to, spot) }
}

// Returns whether the throw alone would take a piece over a barrier.
fn is_barred(
  rules: Rules,
  position: Position,
  player: Size,
  from: Place,
  to: Place,
  steps: Size,
) -> Bool {
  proved require player < rules.routes.size
  spec way = rules.routes[player]
  proved require from.fits(way) and to.fits(way)
  claim result != rulebook.way_is_clear(
    rules,
    position,
    player,
    way,
    min(progress(way, from), progress(way, to)) + 1,
    progress(way, from) + steps,
  )

  if rules.blocking.barrier is :no_barrier { return false }

  // A bounce passes every square up to the finish, and may come back beyond where it began.
  route = rules.routes[player]
  start = from.step_on(route)
  for step in min(start, to.step_on(route)) + 1..min(start + steps, route.squares.size) {
    if has_barrier(rules, position, player, route.squares[step]) { return true }
  }

  false
}

// Returns whether an opponent keeps this player from passing over a square.
fn has_barrier(rules: Rules, position: Position, player: Size, square: Int) -> Bool {
  claim result != rulebook.is_open(rules, position, player, square)

  barrier_size = match rules.blocking.barrier {
    :no_barrier => return false
    :any_opponent => 1
    :opposing_pair => 2
  }

  for owner, side in position.sides {
    if owner != player and side.count_on(square) >= barrier_size { return true }
  }

  false
}

// Returns how many pieces are captured by stopping on a square, or none if the piece can't stop
// there.
fn captures_by_stopping(
  rules: Rules,
  position: Position,
  player: Size,
  from: Place,
  square: Int,
) -> Size? {
  claim (result is not none) == rulebook.has_room(rules, position, player, from, square)
  claim if result is some(captures) {
    captures == rulebook.victims(rules, position, player, square, position.sides.size)
  }

  var captures: Size = 0
  for owner, side in position.sides {
    count = side.count_on(square)
    if owner == player {
      // A route that loops can bring a piece back to the square that it's leaving.
      others = if from.square() == square { count - 1 } else { count }
      if others > 0 and not rules.blocking.can_stack { return none }
    } else if is_exposed(rules, side, square) {
      captures = Size.of(captures + count) else panic("the captured pieces all fit in memory")
    } else if count > 0 and not rules.blocking.can_share {
      return none
    }
  }

  captures
}

// Returns whether any pieces that this side has on a square can be captured there.
fn is_exposed(rules: Rules, side: Side, square: Int) -> Bool {
  rules.capturing.effect is not :no_capture
    and not rules.capturing.safe_squares.has(square)
    and not (rules.capturing.pairs_are_safe and side.count_on(square) >= 2)
}

// Makes one of the moves that `advances` lists for the player whose turn it is.
pub fn make_advance(rules: Rules, edit position: Position, advance: Advance) {
  proved require position.fits(rules) and advance.to.fits(rules.routes[position.player])
  claim position.fits(rules)
  claim position.player == old position.player and position.turn == old position.turn
  claim rulebook.leads_to(rules, old position, advance, position.sides)

  spec before = position
  edit pieces = position.sides[position.player].pieces
  piece = pieces.find(advance.from) else panic("a listed move starts where a piece is")
  pieces[piece] = advance.to

  square = advance.to.square() else return
  refuge = swap_square(rules, position, advance.from)

  // The code looks for an empty square after the move, and the rulebook works it out from before.
  prove every owner, side in position.sides {
    if advance.from is :on_board(left) {
      rulebook.crowd(side, left.square)
        == rulebook.crowd(before.sides[owner], left.square)
          + if owner == before.player { Int(left.square == square) - 1 } else { 0 }
    }
  }

  prove refuge == rulebook.refuge(rules, before, advance)
  for owner in 0..position.sides.size {
    invariant every at, side in position.sides {
      if at < owner or at == before.player {
        rulebook.side_follows(rules, before, advance, at, side)
      } else {
        side == before.sides[at]
      }
    }

    if owner != position.player and is_exposed(rules, position.sides[owner], square) {
      drive_back(edit position.sides[owner], rules.routes[owner], square, refuge)
    }
  }
}

// Returns the square that an attacker has left for its victims, if there is one.
fn swap_square(rules: Rules, position: Position, from: Place) -> Int? {
  if rules.capturing.effect is not :swap { return none }
  square = try from.square()
  if position.sides.all(side => side.count_on(square) == 0) { square } else { none }
}

fn drive_back(edit side: Side, route: Route, square: Int, refuge: Int?) {
  proved require side.fits(route, side.pieces.size)
  claim side.fits(route, old side.pieces.size)
  claim rulebook.is_driven_back(route, old side, square, refuge, side)

  for edit place in side.pieces {
    if place is :on_board(spot) and spot.square == square { place = retreat(route, spot, refuge) }
  }
}

fn retreat(route: Route, from: Spot, refuge: Int?) -> Place {
  proved require 0 <= from.step < route.squares.size
  claim rulebook.falls_back_to(route, from.step, refuge, result)

  square = refuge else return :waiting
  step = route.squares[..from.step].find_last_where(behind => behind == square) else return :waiting
  :on_board(Spot { step, square })
}
