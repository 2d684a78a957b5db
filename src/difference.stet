// Finds where two games part. They're compared as an onlooker sees them, by the board's squares and
// not by steps, since the same step of two routes may be different squares.

part proofs/difference

import ./position { Place, Position }
import ./referee { Move, Status, Turn }

// What differs on a turn, in the order that it would be noticed. `board` is the pieces on the board
// after the move. `ending` means that a game was over before this turn, and the other went on or
// ended another way.
pub type Aspect = player | marks | options | move | board | ending

pub data Difference { turn: Size, aspect: Aspect }

// Whether `found` is where two games first differ, or is none because they don't.
pub spec fn is_first(
  found: Difference?,
  a: [Turn],
  a_status: Status,
  b: [Turn],
  b_status: Status,
) -> Bool {
  shared = min(a.size, b.size)
  endings_differ = if a.size < b.size {
    a_status is not :playing
  } else if b.size < a.size {
    b_status is not :playing
  } else {
    a_status != b_status
  }

  first = found else return agree_before(a, b, shared) and not endings_differ
  first.turn <= shared
    and agree_before(a, b, first.turn)
    and if first.turn < shared {
      first_noticed(a[first.turn], b[first.turn]) == first.aspect
    } else {
      first.aspect is :ending and endings_differ
    }
}

spec fn agree_before(a: [Turn], b: [Turn], end: Int) -> Bool {
  every turn in 0..end { first_noticed(a[turn], b[turn]) is none }
}

// The spec functions from here on say what an onlooker sees. They call none of the code that they
// judge, so that one slip can't change both.
spec fn first_noticed(a: Turn, b: Turn) -> Aspect? {
  if a.player != b.player { return :player }
  if a.marks != b.marks { return :marks }
  if not is_permutation(sights(a.options), sights(b.options)) { return :options }
  if sight(a.move) != sight(b.move) { return :move }
  if not boards_look_alike(a.after, b.after) { return :board }
  none
}

// What can be seen of a piece's move. A square is none if it's off the board.
spec data Sight { from: Int?, to: Int?, captures: Int }

spec fn sight(move: Move) -> Sight? {
  :advance(advance) = move else return none
  Sight { from: seen_on(advance.from), to: seen_on(advance.to), captures: advance.captures }
}

spec fn sights(moves: [Move]) -> [Sight?] { moves.map(move => sight(move)) }

spec fn seen_on(place: Place) -> Int? {
  :on_board(spot) = place else return none
  spot.square
}

// Each square holds as many of each player's pieces on one board as on the other.
spec fn boards_look_alike(a: Position, b: Position) -> Bool {
  every owner in 0..max(a.sides.size, b.sides.size) {
    every square: Int {
      pieces_seen(a, owner, square) == pieces_seen(b, owner, square)
    }
  }
}

spec fn pieces_seen(position: Position, owner: Int, square: Int) -> Int {
  side = position.sides.get(owner) else return 0
  side.pieces.count(place => seen_on(place) == square)
}

// Compares two games, each given by its turns and how it stands after them.
pub fn first_between(a: [Turn], a_status: Status, b: [Turn], b_status: Status) -> Difference? {
  claim is_first(result, a, a_status, b, b_status)

  shared = min(a.size, b.size)
  for turn in 0..shared {
    if differing_aspect(a[turn], b[turn]) is some(aspect) { return Difference { turn, aspect } }
  }

  a_then: Status = if a.size > shared { :playing } else { a_status }
  b_then: Status = if b.size > shared { :playing } else { b_status }
  if a_then == b_then { none } else { Difference { turn: shared, aspect: :ending } }
}

fn differing_aspect(a: Turn, b: Turn) -> Aspect? {
  claim result == first_noticed(a, b)

  if a.player != b.player { return :player }
  if a.marks != b.marks { return :marks }
  if not same_options(a.options, b.options) { return :options }
  if not looks_same(a.move, b.move) { return :move }
  if not same_board(a.after, b.after) { return :board }
  none
}

// Moves are listed in the order of a route, which the two games needn't share.
fn same_options(a: [Move], b: [Move]) -> Bool {
  claim result == is_permutation(sights(a), sights(b))

  is_same = a.size == b.size and a.all(move => count_like(a, move) == count_like(b, move))
  prove if is_same { is_permutation(sights(a), sights(b)) } by {
    no_room_for_others(sights(a), sights(b))
  }

  is_same
}

fn count_like(moves: [Move], move: Move) -> Size {
  claim result == sights(moves).count_of(sight(move))

  moves.count(other => looks_same(other, move))
}

fn looks_same(a: Move, b: Move) -> Bool {
  claim result == (sight(a) == sight(b))

  :advance(first) = a else return b is :pass
  :advance(second) = b else return false
  first.from.square() == second.from.square()
    and first.to.square() == second.to.square()
    and first.captures == second.captures
}

fn same_board(a: Position, b: Position) -> Bool {
  claim result == boards_look_alike(a, b)

  for owner in 0..max(a.sides.size, b.sides.size) {
    a_squares = occupied_squares(a, owner)
    b_squares = occupied_squares(b, owner)
    proof counts_settle_a_sorted_list(a_squares, b_squares)
    if a_squares != b_squares { return false }
  }

  true
}

// Waiting pieces are left out, so that games with more or fewer pieces, or players, differ only
// once it matters.
fn occupied_squares(position: Position, owner: Size) -> List<Int> {
  claim result.is_sorted()
  claim every square: Int {
    result.count_of(square) == pieces_seen(position, owner, square)
  }

  side = position.sides.get(owner) else return []
  side.pieces.filter_map(place => place.square()).sorted()
}

// No game is said to part from itself, and it doesn't matter which of two is given first.
pub proof fn comparing_is_fair(a: [Turn], a_status: Status, b: [Turn], b_status: Status) {
  claim first_between(a, a_status, a, a_status) is none
  claim first_between(a, a_status, b, b_status) == first_between(b, b_status, a, a_status)
}
