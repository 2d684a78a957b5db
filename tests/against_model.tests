// Compares the library with the slow model, on random reconstructions.

import ../ancient { Game }
import ../src/lone { LonePiece, lone_pieces }
import ../src/position { Position, Spot }
import ../src/referee { Move, Status }
import ../src/rules { Score }
import ../src/survey { Summary, Tally }
import ./draw { Trial, on_both_kinds, on_one_kind }
import ./games { begun }
import ./model { Model, Outcome, Piece, wanderings }

// Reads the library's position as the model's pieces.
fn Model.pieces_of(self, position: Position) -> List<Piece> {
  var pieces = List<Piece>()
  for owner, side in position.sides {
    for place in side.pieces {
      walked = match place {
        :waiting => 0
        :on_board(spot) => spot.step + 1
        :finished => @goal(owner)
      }

      pieces.push(Piece { owner, walked })
      if place is :on_board(spot) { expect @square(Piece { owner, walked }) == spot.square }
    }
  }

  pieces
}

// Returns whose opening was refused.
fn open_both(edit trial: Trial) -> Int? {
  edit rules = trial.rules
  for edit route in rules.routes {
    route.opening =
      List.filled_by(trial.rng.below(4), _ => trial.rng.between(-1, route.squares.size))
  }

  model = Model.opened(rules)
  game = begun(rules, :recorded([]), turn_limit: 0) catch why {
    expect why is :bad_opening(player) and model.bad_opener() == player
    return model.bad_opener()
  }

  expect model.bad_opener() is none and model.pieces_of(game.position()) == model.pieces
  none
}

test "the library agrees with the model on which openings are refused, and whose" {
  refused = on_one_kind(:plain, 3000, open_both)
  expect refused.has(none) and refused.has(0) and refused.has(2)
}

// What the rules are there to prevent, whichever way the moves are worked out.
fn Model.expect_no_harm(self, after: [Piece]) {
  for at, piece in after {
    before = @pieces[at]
    is_sheltered = @rules.capturing.safe_squares.any(square => @square(before) == square)
    if before.walked == @goal(before.owner) { expect piece == before }
    if piece.owner != @player {
      expect piece.walked <= before.walked
      if is_sheltered or @rules.capturing.effect == :no_capture { expect piece == before }
    }
  }

  expect @first_to_crowd(after) is none
}

// Plays a move and undoes it, which has to restore the game. Returns what the move left.
fn try_move(edit game: Game, model: Model, move: Move) -> Outcome {
  before = game.position()
  moves = game.legal_moves()
  game.play(move)
  after = game.position()
  expect game.undo() and game.position() == before and game.legal_moves() == moves

  Outcome {
    pieces: model.pieces_of(after),
    player: after.player,
    captures: if move is :advance(advance) { advance.captures } else { 0 },
    jumped_from: if move is :advance(advance) { advance.jumped_from } else { none },
  }
}

// The library's moves have to leave just what the model's do, in any order.
fn Model.expect_outcomes(self, score: Score, outcomes: [Outcome]) {
  for outcome in outcomes { @expect_no_harm(outcome.pieces) }
  expected = @outcomes(score)
  expect outcomes.size == expected.size and expected.all(outcome => outcomes.has(outcome))
}

// Plays a game at random, and compares every legal move on the way. Returns how it ended.
fn play_both(edit trial: Trial) -> Status {
  rules = trial.rules
  record = trial.random_record(trial.rng.between(20, 60))
  turn_limit = trial.rng.between(20, 60)

  var game = begun(rules, :recorded(record), turn_limit)
  var model = Model.opened(rules), tally = Tally {}
  loop {
    status = model.status(record, tally.turns, turn_limit)
    moves = game.legal_moves()
    expect game.status() == status and moves.is_empty() == (status != :playing)
    if status != :playing {
      expect game.summary() == Summary { status, tally }
      return status
    }

    score = rules.scores[record[tally.turns]]
    outcomes = moves.map(move => try_move(edit game, model, move))
    model.expect_outcomes(score, outcomes)

    chosen = trial.rng.below(moves.size)
    game.play(moves[chosen])
    model.count_turn(edit tally, score, outcomes[chosen])
    model.play(outcomes[chosen])
  }
}

test "the library agrees with the model, on games that end in every way" {
  set_time_limit(120s)
  endings = on_both_kinds(3000, play_both)
  expect endings.has(:won(0)) and endings.has(:won(2))
  expect endings.has(:stalled(:deadlock)) and endings.has(:stalled(:cannot_pass))
  expect endings.has(:unfinished(:turn_limit)) and endings.has(:unfinished(:out_of_throws))
}

// What a wary player did on a turn that offered a setback.
type Response = moved_ahead | passed | had_to_go_back | chose_to_go_back

// Plays a game between wary players. Hunters play beside them until a setback is on offer.
fn play_both_warily(edit trial: Trial) -> List<Response> {
  rules = trial.rules
  record = trial.random_record(40)
  var game = begun(rules, :recorded(record), turn_limit: 40), hunting = copy game
  var model = Model.opened(rules), responses = List<Response>()
  for marks in record {
    if not game.play_auto(:wary) { break }
    outcomes = model.outcomes(rules.scores[marks])
    best = outcomes.max_by(outcome => model.wary_rank(outcome)) else panic("a move was played")
    expect model.pieces_of(game.position()) == best.pieces

    if model.is_setback(best) {
      responses.push(if rules.passing is :at_will { :chose_to_go_back } else { :had_to_go_back })
    } else if outcomes.any(outcome => model.is_setback(outcome)) {
      responses.push(if best.pieces == model.pieces { :passed } else { :moved_ahead })
    }

    if responses.is_empty() { expect hunting.play_auto(:hunter) and hunting == game }
    model.play(best)
  }

  responses
}

test "a wary player chooses as the model does, and as a hunter until a setback is on offer" {
  set_time_limit(120s)
  responses = on_both_kinds(3000, play_both_warily).flat_map(game => game)
  for response in Response.all { expect responses.has(response) }
}

fn explore_both(edit trial: Trial) -> List<LonePiece> {
  rules = trial.rules
  expected = List.filled_by(rules.routes.size, owner => {
    squares = rules.routes[owner].squares
    home = Piece { owner, walked: squares.size + 1 }
    starts = Model.opened(rules).pieces.filter(piece => piece.owner == owner)
    reached = starts.flat_map(start => wanderings(rules, start))

    var dead_ends = List<Spot>()
    for step, square in squares {
      piece = Piece { owner, walked: step + 1 }
      if reached.has(piece) and not wanderings(rules, piece).has(home) {
        dead_ends.push(Spot { step, square })
      }
    }

    LonePiece {
      can_finish: starts.all(start => wanderings(rules, start).has(home)),
      dead_ends,
      can_finish_from_waiting: wanderings(rules, Piece { owner, walked: 0 }).has(home),
    }
  })

  expect lone_pieces(rules) == expected
  expected
}

test "the library agrees with the model on what can become of a lone piece" {
  set_time_limit(120s)
  pieces = on_both_kinds(3000, explore_both).flat_map(found => found)
  kinds = pieces.map(piece => (piece.can_finish, piece.dead_ends.is_empty()))
  answers = pieces.map(piece => (piece.can_finish, piece.can_finish_from_waiting))
  for can_finish in [false, true] {
    expect kinds.has((can_finish, false)) and kinds.has((can_finish, true))
    expect answers.has((can_finish, false)) and answers.has((can_finish, true))
  }
}
