import ./moves { Advance }
import ./position { Place, Side, Spot }
import ./samples { walk }

// Games are compared by their squares, so most of these tests leave the step out.
fn on(square: Int, step: Size = 0) -> Place { :on_board(Spot { step, square }) }

fn turn_with(options: List<Move>, move: Move, sides: [List<Place>]) -> Turn {
  after = Position { sides: sides.map(pieces => Side { pieces }), player: 0, turn: 1 }
  Turn { player: 0, marks: 1, options, move, after }
}

// Checks that the order of the two turns doesn't matter, too.
fn compare(a: Turn, b: Turn) -> Aspect? {
  expect differing_aspect(a, b) == differing_aspect(b, a)
  differing_aspect(a, b)
}

fn compare_options(a: List<Move>, b: List<Move>) -> Aspect? {
  compare(turn_with(a, :pass, []), turn_with(b, :pass, []))
}

fn compare_boards(a: [List<Place>], b: [List<Place>]) -> Aspect? {
  compare(turn_with([], :pass, a), turn_with([], :pass, b))
}

test "moves differ by where they start, where they end and how much they capture" {
  move = walk(on(1), on(2), 1)
  other = each(
    walk(on(3), on(2), 1),
    walk(:waiting, on(2), 1),
    walk(on(1), on(3), 1),
    walk(on(1), :finished, 1),
    walk(on(1), on(2), 0),
    walk(on(1), on(2), 2),
    Move.pass,
  )

  expect compare_options([move], [other]) == :options
  expect compare(turn_with([move, other], move, []), turn_with([move, other], other, [])) == :move
}

fn leap(to: Place, square: Int, step: Size = 0) -> Move {
  :advance(Advance { from: on(1), to, captures: 0, jumped_from: Spot { step, square } })
}

test "moves differ by the square that they jump from, or if only one jumps" {
  move = leap(on(9), 2)
  other = each(leap(on(9), 3), walk(on(1), on(9)))
  expect compare_options([move], [other]) == :options
  expect compare(turn_with([move, other], move, []), turn_with([move, other], other, [])) == :move
  expect compare_options([move], [leap(on(9), 2, step: 5)]) is none
  expect compare_options([leap(:waiting, 2)], [walk(on(1), :finished)]) == :options
}

test "a move that never touches the board isn't a pass" {
  expect compare_options([walk(:waiting, :finished)], [:pass]) == :options
}

test "the steps of a move and the order of the moves make no difference" {
  expect compare_options(
    [walk(on(1, 5), on(2, 6)), walk(on(3, 0), on(4, 1))],
    [walk(on(3, 7), on(4, 9)), walk(on(1, 2), on(2, 4))],
  ) is none
}

// A route that loops can offer the same squares at two of its steps.
test "it matters how many moves look alike" {
  first = walk(on(1), on(2))
  second = walk(on(3), on(4))
  expect compare_options([first, first, second], [first, second, second]) == :options
  expect compare_options([first, first], [first, second]) == :options
  expect compare_options([first], [first, first]) == :options
}

test "it doesn't matter which of a player's pieces is on which square" {
  expect compare_boards([[on(1), on(2), :waiting]], [[:finished, on(2, 4), on(1, 5)]]) is none
}

test "it matters whose pieces are on a square, and how many" {
  expect compare_boards([[on(1)], [on(2)]], [[on(2)], [on(1)]]) == :board
  expect compare_boards([[on(1), on(1), on(2)]], [[on(1), on(2), on(2)]]) == :board
}

test "a player that only one game has counts once they have a piece on the board" {
  expect compare_boards([[on(1)]], [[on(1)], [:waiting]]) is none
  expect compare_boards([[on(1)]], [[on(1)], [on(2)]]) == :board
}

test "of several differences, the one that would be noticed first is reported" {
  move = walk(:waiting, on(1))
  turn = turn_with([move, :pass], move, [[on(1)]])
  var other = turn_with([move, :pass], :pass, [[:waiting]])
  expect compare(turn, other) == :move
  other.options = [:pass]
  expect compare(turn, other) == :options
  other.marks = 2
  expect compare(turn, other) == :marks
  other.player = 1
  expect compare(turn, other) == :player
}

test "games of the same length differ if they ended in different ways" {
  endings: List<Status> = [
    :playing,
    :won(0),
    :won(1),
    :stalled(:deadlock),
    :stalled(:cannot_pass),
    :unfinished(:turn_limit),
    :unfinished(:out_of_throws),
  ]

  a = each(endings)
  b = each(endings)
  start = Position { sides: [], player: 0, turn: 0 }
  game = History { start, turns: [], status: a, unplayed: none }
  expect first_between(game, History { ..game, status: b })
    == if a == b { none } else { Difference { turn: 0, aspect: :ending } }
}
