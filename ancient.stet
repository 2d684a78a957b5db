// Plays ancient race games under competing guesses about their rules, for a program in C.

// A panic would end the caller's program, along with any notes that it hasn't saved.
must only panic explicitly

import ./src/difference { Difference, History, Offer, first_between }
import ./src/lone  // This puts its export in the header.
import ./src/players { Strategy }
import ./src/position { Position }
import ./src/referee { Move, Setup, Status, Turn }
import ./src/rulebook
import ./src/rules { BadSetup, capped_turn_limit }
import ./src/survey { Summary, Tally }

// `not_legal` means that the move isn't among the legal moves of this turn.
pub type BadMove = game_over | not_legal

// A game under one reconstruction. It keeps its own copy of the setup, and every turn so far.
pub type Game { setup: Setup, start: Position, turns: List<Turn> }
  claim @setup.rules.is_sound() and @setup.rules.suits_throws(@setup.throws)
  // No piece is lost, added or off its route, now or anywhere in the replay.
  claim @start.fits(@setup.rules)
  claim every turn in @turns { turn.after.fits(@setup.rules) }
  // Pieces never stack or share a square against the rules, in the opening or after any move.
  claim rulebook.is_orderly(@setup.rules, @start.sides)
  claim every turn in @turns { rulebook.is_orderly(@setup.rules, turn.after.sides) }
  // No game runs past its limit, or past 100,000 turns (see max_turn_limit on spelling that out).
  claim @start.turn == 0 and @turns.size <= @setup.turn_limit <= 100_000
  claim every number, turn in @turns { turn.after.turn == number + 1 }
  // Each turn had the throw for its number, whatever the rules and the earlier moves.
  claim every number, turn in @turns { @setup.throws.marks_at(number) == turn.marks }
  // Nobody has passed unless the rules allowed it.
  claim every turn in @turns { turn.options.has(turn.move) }
  claim every turn in @turns { referee.permits(@setup.rules.passing, turn.options) }
  // The replay begins with the opening, and each turn follows from the last by the rules.
  claim @start.is_opening(@setup.rules)
  claim every number, turn in @turns {
    rulebook.is_by_the_rules(@setup, position_after(@start, @turns, number), turn)
  }

// Each method that edits a Game claims that it keeps the setup and the start, and test/header.sh
// checks that none leaves that out. One `claim every method` would do, but the C header lists any
// such claim as not proved.

// Where a game stood when it was `count` turns old.
spec fn position_after(start: Position, turns: [Turn], count: Int) -> Position {
  if 0 < count <= turns.size { turns[count - 1].after } else { start }
}

// Begins a game with the pieces as each route opens, and the first route's player to throw.
export fn Game.new(setup: Setup) -> Game fails BadSetup {
  spec is_playable = setup.rules.is_sound() and setup.rules.suits_throws(setup.throws)
  claim succeeds == (is_playable and setup.turn_limit >= 0)
  claim (fails :negative_turn_limit) == (is_playable and setup.turn_limit < 0)
  claim if succeeds {
    result.setup == Setup { ..setup, turn_limit: min(setup.turn_limit, 100_000) }
      and result.turns.is_empty()
  }

  setup.rules.check_for_game(setup.throws, setup.turn_limit)
  turn_limit = capped_turn_limit(setup.turn_limit)
  Game { setup: Setup { ..setup, turn_limit }, start: Position.start(setup.rules), turns: [] }
}

fn Game.now(self) -> read Position {
  claim result == position_after(@start, @turns, @turns.size)

  if @turns.is_empty() { @start } else { @turns[@turns.size - 1].after }
}

// Returns where every piece is, and whose turn it is.
export fn Game.position(self) -> Position {
  claim result.fits(@setup.rules) and result.turn == @turns.size
  claim result == position_after(@start, @turns, @turns.size)

  @now()
}

// Returns whether the game is still being played, or how it ended.
export fn Game.status(self) -> Status {
  spec has_winner = any side in @now().sides { side.has_finished_all() }
  claim (result is :won(_)) == has_winner
  claim if result is :won(winner) { @now().sides[winner].has_finished_all() }
  claim (result == :unfinished(:turn_limit))
    == (not has_winner and @turns.size == @setup.turn_limit)
  claim rulebook.stands(@setup, @now(), result)

  @setup.outlook(@now()).status
}

// Returns how many marks show on a turn, past or to come, or none if the record of throws has
// ended.
export fn Game.throw_at(self, turn: Size) -> Size? {
  claim result == @setup.throws.marks_at(turn)
  claim if turn < @turns.size { result == @turns[turn].marks }

  @setup.throws.marks_at(turn)
}

// Lists the moves for this turn's throw, from the foremost piece to the hindmost, and then the pass
// if it's allowed. The list is empty just when the game is over.
export fn Game.legal_moves(self) -> List<Move> {
  claim result.is_empty() != rulebook.stands(@setup, @now(), :playing)
  claim result.is_empty() or rulebook.offers(@setup, @now(), result)

  @setup.outlook(@now()).moves
}

// Plays one of the legal moves. Any other is refused, whatever its steps, squares and captures.
export fn Game.play(edit self, move: Move) fails BadMove {
  claim @setup == old @setup and @start == old @start
  claim succeeds == (old self).legal_moves().has(move)
  claim if fails { self == old self }
  claim if succeeds {
    @turns.size == old @turns.size + 1 and @turns[@turns.size - 1].move == move
  }

  claim (old @turns).is_prefix_of(@turns)
  claim (fails :game_over) == (old self).legal_moves().is_empty()

  options = @legal_moves()
  if options.is_empty() { fail :game_over }
  if not options.has(move) { fail :not_legal }
  @take_turn(options, move)
}

// Has an automatic player take this turn. Returns false if the game is over.
export fn Game.play_auto(edit self, strategy: Strategy) -> Bool {
  claim @setup == old @setup and @start == old @start
  claim result == ((old self).status() is :playing)
  claim @turns.size == old @turns.size + Int(result) and (old @turns).is_prefix_of(@turns)
  claim if result {
    strategy.made(@turns[old @turns.size], @setup.rules, (old self).now())
  }

  // No automatic player passes up a move to wait for a throw that doesn't exist.
  claim if result and @turns[old @turns.size].move is :pass and (old self).legal_moves().size > 1 {
    rulebook.has_something_to_wait_for(@setup.rules, (old self).now())
  }

  options = @legal_moves()
  if options.is_empty() { return false }
  move = strategy.choose(options, @setup, @now())
  @take_turn(options, move)
  true
}

// Has automatic players, one for each route, play until the game is over.
export fn Game.play_out(edit self, strategies: [Strategy]) fails BadSetup {
  claim @setup == old @setup and @start == old @start
  claim terminates
  claim succeeds == (strategies.size == @setup.rules.routes.size)
  claim if fails { self == old self }

  // The game is over, the earlier turns are kept, and each player followed their own strategy.
  claim if succeeds { not rulebook.stands(@setup, @now(), :playing) }
  claim (old @turns).is_prefix_of(@turns)
  claim every number in old @turns.size..@turns.size { @followed(strategies, number) }

  if strategies.size != @setup.rules.routes.size { fail :strategies_dont_fit_routes }
  loop {
    decreases @setup.turn_limit - @turns.size
    invariant every number in old @turns.size..@turns.size { @followed(strategies, number) }

    if not @play_auto(strategies[@now().player]) { return }
  }
}

// Whether a turn's move is one that its player's strategy would make.
spec fn Game.followed(self, strategies: [Strategy], number: Int) -> Bool {
  turn = @turns.get(number) else return false
  strategy = strategies.get(turn.player) else return false
  strategy.made(turn, @setup.rules, position_after(@start, @turns, number))
}

fn Game.take_turn(edit self, take options: List<Move>, move: Move) {
  proved require options == @legal_moves() and options.has(move)
  claim @setup == old @setup and @start == old @start

  var after = @position()
  @setup.play(edit after, move)
  turn = Turn { player: @now().player, marks: @setup.marks(@now()), options, move, after }
  proof rulebook.a_turn_keeps_order(@setup, @now(), turn)
  @turns.push(turn)
}

// Takes back the last turn, even if it ended the game. Returns false if there's none.
export fn Game.undo(edit self) -> Bool {
  claim @setup == old @setup and @start == old @start
  claim result == (old @turns.size > 0)
  claim @turns == (old @turns)[..max(0, old @turns.size - 1)]

  @turns.pop() is not none
}

// Returns the turns so far, without any that were undone.
export fn Game.replay(self) -> List<Turn> {
  claim result == @turns

  @turns
}

// Returns how the game stands, how long it has lasted, and how many of its turns were forced.
export fn Game.summary(self) -> Summary {
  claim result.tally.turns == @turns.size and result.tally.adds_up()
  claim result.tally.choices == @turns.count(turn => turn.piece_move_count() > 1)
  claim result.tally.forced_moves
    == @turns.count(turn => turn.options.size == 1 and turn.move is not :pass)
  claim result.tally.forced_passes
    == @turns.count(turn => turn.options.size == 1 and turn.move is :pass)
  claim result.tally.moves_or_passes
    == @turns.count(turn => turn.piece_move_count() == 1 and turn.options.has(:pass))
  claim result.tally.captures == @turns.sum(turn => turn.move.captured())
  claim result.tally.jumps
    == @turns.count(turn => turn.move is :advance(advance) and advance.jumped_from is not none)
  claim result.status == @status()

  var tally = Tally {}
  for turn in @turns { tally.count_turn(turn.options, turn.move) }
  Summary { status: @status(), tally }
}

// Returns the first turn on which two games differ, or none if they agree as far as both have got.
// That includes the throw on which a game is waiting for a move, or has stalled for want of a pass,
// though that turn isn't in its replay.
// To compare two reconstructions, play each with the same throws and strategies.
export fn first_difference(a: Game, b: Game) -> Difference? {
  claim difference.is_first(result, a.history(), b.history())

  // Games that are said to agree can't be told apart by the throw that they're waiting or stuck on.
  claim if result is none
      and a.turns.size == b.turns.size
      and a.status() is :playing | :stalled(:cannot_pass) {
    a.position().player == b.position().player
      and a.throw_at(a.turns.size) == b.throw_at(b.turns.size)
      and a.legal_moves().size == b.legal_moves().size
  }

  first_between(a.history(), b.history())
}

fn Game.history(self) -> History {
  claim result.start == @start and result.turns == @turns
  claim rulebook.stands(@setup, @now(), result.status)
  claim (result.unplayed is not none) == (result.status is :playing | :stalled(:cannot_pass))
  claim if result.unplayed is some(offer) {
    offer.player == @position().player
      and offer.marks == @throw_at(@turns.size)
      and offer.options == @legal_moves()
  }

  // It takes a throw to leave a player with no move, but a deadlock holds whatever is thrown.
  outlook = @setup.outlook(@now())
  unplayed: Offer? = match outlook.status {
    :playing | :stalled(:cannot_pass) => Offer {
      player: @now().player,
      marks: @setup.marks(@now()),
      options: outlook.moves,
    }
    :won(_) | :stalled(:deadlock) | :unfinished(_) => none
  }

  History { start: @start, turns: @turns, status: outlook.status, unplayed }
}
