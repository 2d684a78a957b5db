// Finds where two games part. They're compared as an onlooker sees them, by the board's squares and
// not by steps, since the same step of two routes may be different squares.

part proofs/difference

import ./position { Place, Position }
import ./referee { Move, Status, Turn }

// What differs on a turn. `opening` is the pieces on the board before turn 0, and is noticed before
// anything else. The rest are in the order that they would be noticed. `board` is the pieces on the
// board after the move. `ending` means that a game was over before this turn, and the other went on
// or ended another way.
// `opening` was added last and has to stay there, since C callers rely on the cases' numbers.
pub type Aspect = player | marks | options | move | board | ending | opening

pub data Difference { turn: Size, aspect: Aspect }

// How a turn begins: who throws, the marks that show, and the moves that they allow.
pub data Offer { player: Size, marks: Size, options: List<Move> }

// A game so far. `unplayed` is the turn after the last of `turns`, if it has begun.
pub data History { start: Position, turns: [Turn], status: Status, unplayed: Offer? }

// Whether `found` is where two games first differ, or is none because they don't.
pub spec fn is_first(found: Difference?, a: History, b: History) -> Bool {
  if not boards_look_alike(a.start, b.start) {
    return found == Difference { turn: 0, aspect: :opening }
  }

  shared = min(a.turns.size, b.turns.size)
  first = found else return agree_before(a.turns, b.turns, shared) and last_noticed(a, b) is none
  first.turn <= shared
    and agree_before(a.turns, b.turns, first.turn)
    and first.aspect
      == if first.turn < shared {
        first_noticed(a.turns[first.turn], b.turns[first.turn])
      } else {
        last_noticed(a, b)
      }
}

spec fn agree_before(a: [Turn], b: [Turn], end: Int) -> Bool {
  every turn in 0..end { first_noticed(a[turn], b[turn]) is none }
}

// The spec functions from here on say what an onlooker sees. They call none of the code that they
// judge, so that one slip can't change both.
spec fn first_noticed(a: Turn, b: Turn) -> Aspect? {
  if noticed_before_moving(seen_offer(a), seen_offer(b)) is some(aspect) { return aspect }
  if sight(a.move) != sight(b.move) { return :move }
  if not boards_look_alike(a.after, b.after) { return :board }
  none
}

// What's noticed on the first turn that one of the games, or both, hasn't played.
spec fn last_noticed(a: History, b: History) -> Aspect? {
  if b.turns.get(a.turns.size) is some(ahead) { return noticed_behind(a, ahead) }
  if a.turns.get(b.turns.size) is some(ahead) { return noticed_behind(b, ahead) }
  if a.status != b.status { :ending } else { noticed_before_moving(try a.unplayed, try b.unplayed) }
}

spec fn noticed_behind(game: History, ahead: Turn) -> Aspect? {
  if game.status is not :playing { return :ending }
  noticed_before_moving(try game.unplayed, seen_offer(ahead))
}

spec fn noticed_before_moving(a: Offer, b: Offer) -> Aspect? {
  if a.player != b.player { return :player }
  if a.marks != b.marks { return :marks }
  if is_permutation(sights(a.options), sights(b.options)) { none } else { :options }
}

spec fn seen_offer(turn: Turn) -> Offer {
  Offer { player: turn.player, marks: turn.marks, options: turn.options }
}

// What can be seen of a piece's move. A square is none if it's off the board.
spec data Sight { from: Int?, to: Int?, captures: Int, jumped_from: Int? }

spec fn sight(move: Move) -> Sight? {
  :advance(advance) = move else return none
  Sight {
    from: seen_on(advance.from),
    to: seen_on(advance.to),
    captures: advance.captures,
    jumped_from: if advance.jumped_from is some(spot) { spot.square } else { none },
  }
}

spec fn sights(moves: [Move]) -> [Sight?] { moves.map(move => sight(move)) }

spec fn seen_on(place: Place) -> Int? {
  :on_board(spot) = place else return none
  spot.square
}

// Each square holds as many of each player's pieces on one board as on the other.
spec fn boards_look_alike(a: Position, b: Position) -> Bool {
  every owner in 0..max(a.sides.size, b.sides.size) {
    every square: Int {
      pieces_seen(a, owner, square) == pieces_seen(b, owner, square)
    }
  }
}

spec fn pieces_seen(position: Position, owner: Int, square: Int) -> Int {
  side = position.sides.get(owner) else return 0
  side.pieces.count(place => seen_on(place) == square)
}

pub fn first_between(a: History, b: History) -> Difference? {
  claim is_first(result, a, b)

  if not same_board(a.start, b.start) { return Difference { turn: 0, aspect: :opening } }

  shared = min(a.turns.size, b.turns.size)
  for turn in 0..shared {
    if differing_aspect(a.turns[turn], b.turns[turn]) is some(aspect) {
      return Difference { turn, aspect }
    }
  }

  (a_status, a_offer) = a.before_move(shared)
  (b_status, b_offer) = b.before_move(shared)
  if a_status != b_status { return Difference { turn: shared, aspect: :ending } }
  Difference { turn: shared, aspect: try differing_offer(try a_offer, try b_offer) }
}

// Returns how a game stood on a turn that it has reached, and what was on offer.
fn History.before_move(self, turn: Size) -> (Status, Offer?) {
  played = @turns.get(turn) else return (@status, @unplayed)
  (:playing, Offer.of(played))
}

fn Offer.of(turn: Turn) -> Offer {
  Offer { player: turn.player, marks: turn.marks, options: turn.options }
}

fn differing_aspect(a: Turn, b: Turn) -> Aspect? {
  claim result == first_noticed(a, b)

  if differing_offer(Offer.of(a), Offer.of(b)) is some(aspect) { return aspect }
  if not looks_same(a.move, b.move) { return :move }
  if not same_board(a.after, b.after) { return :board }
  none
}

fn differing_offer(a: Offer, b: Offer) -> Aspect? {
  claim result == noticed_before_moving(a, b)

  if a.player != b.player { return :player }
  if a.marks != b.marks { return :marks }
  if not same_options(a.options, b.options) { return :options }
  none
}

// Moves are listed in the order of a route, which the two games needn't share.
fn same_options(a: [Move], b: [Move]) -> Bool {
  claim result == is_permutation(sights(a), sights(b))

  is_same = a.size == b.size and a.all(move => count_like(a, move) == count_like(b, move))
  prove if is_same { is_permutation(sights(a), sights(b)) } by {
    no_room_for_others(sights(a), sights(b))
  }

  is_same
}

fn count_like(moves: [Move], move: Move) -> Size {
  claim result == sights(moves).count_of(sight(move))

  moves.count(other => looks_same(other, move))
}

fn looks_same(a: Move, b: Move) -> Bool {
  claim result == (sight(a) == sight(b))

  :advance(first) = a else return b is :pass
  :advance(second) = b else return false
  first.from.square() == second.from.square()
    and first.to.square() == second.to.square()
    and first.captures == second.captures
    and first.jumped_from?.square == second.jumped_from?.square
}

fn same_board(a: Position, b: Position) -> Bool {
  claim result == boards_look_alike(a, b)

  for owner in 0..max(a.sides.size, b.sides.size) {
    a_squares = occupied_squares(a, owner)
    b_squares = occupied_squares(b, owner)
    proof counts_settle_a_sorted_list(a_squares, b_squares)
    if a_squares != b_squares { return false }
  }

  true
}

// Waiting pieces are left out, so that games with more or fewer pieces, or players, differ only
// once it matters.
fn occupied_squares(position: Position, owner: Size) -> List<Int> {
  claim result.is_sorted()
  claim every square: Int {
    result.count_of(square) == pieces_seen(position, owner, square)
  }

  side = position.sides.get(owner) else return []
  side.pieces.filter_map(place => place.square()).sorted()
}

// No game is said to part from itself, and it doesn't matter which of two is given first.
pub proof fn comparing_is_fair(a: History, b: History) {
  claim first_between(a, a) is none
  claim first_between(a, b) == first_between(b, a)
}
