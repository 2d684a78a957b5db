import ./moves { Advance }
import ./position { Spot }
import ./samples { fair_throws }

fn move_from(step: Size, captures: Size) -> Move {
  :advance(Advance { from: :on_board(Spot { step, square: step }), to: :finished, captures })
}

const options: List<Move> = [
  move_from(5, 0),
  move_from(4, 2),
  move_from(3, 2),
  move_from(2, 1),
  :pass,
]

test "each strategy picks its move, and the hunter's ties go to the foremost" {
  expect Strategy.foremost.choose(options, fair_throws(1), 0) == options[0]
  expect Strategy.hunter.choose(options, fair_throws(1), 0) == options[1]
  expect Strategy.hindmost.choose(options, fair_throws(1), 0) == options[3]
}

test "every strategy passes when it has to" {
  expect each(Strategy.all).choose([:pass], fair_throws(1), 0) == :pass
}

test "a random player picks evenly, whatever the throw, and never passes by choice" {
  throws = fair_throws(1)
  marks = each(1, 3)
  turns = List.filled_by(16_000, turn => turn).filter(turn => throws.marks_at(turn) == marks)
  picks = turns.map(turn => Strategy.random.choose(options, throws, turn))
  expect not picks.has(:pass)
  for move in options[..4] {
    expect (picks.count(pick => pick == move) - 1000).abs() < 100
  }
}

test "a random player follows the lot for the game's seed and turn" (seed: Int, turn: Size) {
  throws = fair_throws(seed)
  expect Strategy.random.choose(options, throws, turn) == options[throws.lot_at(turn, 4)]
}
