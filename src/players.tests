import ./position { Place, Spot }
import ./samples { fair_throws, track, walk }

// The moves needn't be the position's. Its pieces are waiting, so some throw would move one ahead.
fn Strategy.choice(self, moves: [Move], throws: Throws = fair_throws(1), turn: Size = 0) -> Move {
  setup = Setup { rules: track(), throws, turn_limit: 100 }
  @choose(moves, setup, Position { ..Position.start(setup.rules), turn })
}

fn move_from(step: Size, captures: Size) -> Move {
  walk(:on_board(Spot { step, square: step }), :finished, captures)
}

const options: List<Move> = [
  move_from(5, 0),
  move_from(4, 2),
  move_from(3, 2),
  move_from(2, 1),
  :pass,
]

test "each strategy picks its move, and the hunter's ties go to the foremost" {
  expect Strategy.foremost.choice(options) == options[0]
  expect Strategy.hunter.choice(options) == options[1]
  expect Strategy.hindmost.choice(options) == options[3]
}

test "every strategy passes when it has to" { expect each(Strategy.all).choice([:pass]) == :pass }

test "a random player picks evenly, whatever the throw, and never passes by choice" {
  throws = fair_throws(1)
  marks = each(1, 3)
  turns = List.filled_by(16_000, turn => turn).filter(turn => throws.marks_at(turn) == marks)
  picks = turns.map(turn => Strategy.random.choice(options, throws, turn))
  expect not picks.has(:pass)
  for move in options[..4] {
    expect (picks.count(pick => pick == move) - 1000).abs() < 100
  }
}

test "a random player follows the lot for the game's seed and turn" (seed: Int, turn: Size) {
  throws = fair_throws(seed)
  expect Strategy.random.choice(options, throws, turn) == options[throws.lot_at(turn, 4)]
}

// The squares run the other way from the steps.
fn at(step: Size) -> Place { :on_board(Spot { step, square: -step }) }

fn wary_choice(moves: [Move]) -> Move { Strategy.wary.choice(moves) }

test "a wary player would sooner move on, enter, finish or pass than capture by a setback" {
  setback = walk(at(5), each(at(4), at(0), :waiting), 3)
  other = each(walk(at(1), at(2)), walk(:waiting, at(0)), walk(at(1), :finished), :pass)
  expect wary_choice([setback, other]) == other
}

test "a wary player hunts among the moves that aren't setbacks, and doesn't pass if there's one" {
  moves = [
    walk(at(8), at(2), 3),
    walk(at(7), at(9)),
    walk(at(4), at(6), 2),
    walk(at(3), at(5), 2),
    :pass,
  ]

  expect wary_choice(moves) == moves[2]
}

test "a wary player with nothing but setbacks takes the one that a hunter would" {
  moves = [walk(at(8), at(7)), walk(at(6), at(0), 1), walk(at(4), at(3), 1)]
  expect wary_choice(moves) == moves[1]
}
