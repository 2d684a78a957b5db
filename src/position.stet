// Where the pieces are, and whose turn it is.

import ./rulebook
import ./rules { Route, Rules }

// A point on a player's route: its index there, and the square that it names.
pub data Spot {
  // This is an Int and not a Size, so that a caller's move with a bad step is refused. A number
  // outside its type's range would abort the caller.
  step: Int,
  square: Int,
}

pub type Place = waiting | on_board(Spot) | finished

// One player's pieces. Each keeps its index for the whole game, so a display can follow it.
pub data Side { pieces: List<Place> }

pub data Position {
  // One for each player.
  sides: List<Side>,
  // Who throws next.
  player: Size,
  // How many turns have been played, which is also the next turn's number. A turn is one throw.
  turn: Size,
}

// A piece on the board is on its owner's route.
pub spec fn Place.fits(self, route: Route) -> Bool {
  :on_board(spot) = self else return true
  0 <= spot.step < route.squares.size and route.squares[spot.step] == spot.square
}

pub spec fn Side.fits(self, route: Route, count: Int) -> Bool {
  @pieces.size == count and every place in @pieces { place.fits(route) }
}

// Every player has all of their pieces, and each is waiting, on their route or finished.
pub spec fn Position.fits(self, rules: Rules) -> Bool {
  @player < @sides.size
    and @sides.size == rules.routes.size
    and every owner, side in @sides { side.fits(rules.routes[owner], rules.pieces) }
}

// Each piece is on the step that its route's opening gives it, or waits if that gives it none.
pub spec fn Position.is_opening(self, rules: Rules) -> Bool {
  @turn == 0 and @player == 0 and every owner, side in @sides {
    rules.routes.get(owner) is some(route) and every piece, place in side.pieces {
      if piece < route.opening.size {
        place is :on_board(spot) and spot.step == route.opening[piece]
      } else {
        place is :waiting
      }
    }
  }
}

pub fn Position.start(rules: Rules) -> Position {
  proved require rules.has_sound_openings()
  claim if rules.routes.size > 0 { result.fits(rules) }
  claim result.is_opening(rules)

  sides = rules.routes.map(route => {
    var pieces = route.opening.map(step => Place.at_step(route, step))
    pieces.grow_to(rules.pieces, :waiting)
    Side { pieces }
  })

  Position { sides, player: 0, turn: 0 }
}

// Steps count along a route from 0. A waiting piece is at step -1, and a finished one is at the
// route's size.
pub fn Place.at_step(route: Route, step: Int) -> Place {
  claim result.fits(route)

  if step < 0 { return :waiting }
  square = route.squares.get(step) else return :finished
  :on_board(Spot { step, square })
}

pub fn Place.step_on(self, route: Route) -> Int {
  match self {
    :waiting => -1
    :on_board(spot) => spot.step
    :finished => route.squares.size
  }
}

pub fn Place.square(self) -> Int? {
  if self is :on_board(spot) { spot.square } else { none }
}

pub fn Side.count_on(self, square: Int) -> Size {
  claim result == rulebook.crowd(self, square)

  @pieces.count(place => place.square() == square)
}

pub spec fn Side.has_finished_all(self) -> Bool {
  every place in @pieces { place is :finished }
}

pub fn Side.is_home(self) -> Bool { @pieces.all(place => place is :finished) }
