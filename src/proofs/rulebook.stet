part of rulebook

// The piece that moves has room where it stops. Its victims can only meet each other, on a square
// that was left empty, and they were together before.
pub proof fn a_move_keeps_order(
  rules: Rules,
  before: Position,
  score: Score,
  advance: Advance,
  after: [Side],
) {
  require before.fits(rules), is_orderly(rules, before.sides)
  require allows(rules, before, before.player, score, advance),
    leads_to(rules, before, advance, after)
  claim is_orderly(rules, after)

  prove every owner, side in after {
    every other_owner, other_side in after {
      every piece, place in side.pieces {
        every other_piece, other_place in other_side.pieces {
          if place is :on_board(spot) and is_on(other_place, spot.square) {
            may_meet(rules, owner, piece, other_owner, other_piece)
          }
        }
      }
    }
  } by {
    if place is :on_board(spot) and is_on(other_place, spot.square) {
      two_pieces_may_meet(
        rules, before, score, advance, after, owner, piece, other_owner, other_piece, spot.square,
      )
    }
  }
}

proof fn two_pieces_may_meet(
  rules: Rules,
  before: Position,
  score: Score,
  advance: Advance,
  after: [Side],
  owner: Int,
  piece: Int,
  other_owner: Int,
  other_piece: Int,
  square: Int,
) {
  require before.fits(rules), is_orderly(rules, before.sides)
  require allows(rules, before, before.player, score, advance),
    leads_to(rules, before, advance, after)
  require 0 <= owner < after.size, 0 <= piece < after[owner].pieces.size
  require 0 <= other_owner < after.size, 0 <= other_piece < after[other_owner].pieces.size
  require is_on(after[owner].pieces[piece], square),
    is_on(after[other_owner].pieces[other_piece], square)
  claim may_meet(rules, owner, piece, other_owner, other_piece)

  how_it_got_there(rules, before, score, advance, after, owner, piece, square)
  how_it_got_there(rules, before, score, advance, after, other_owner, other_piece, square)
}

// After a move, a piece on a square has moved there, been swapped there, or stayed there.
proof fn how_it_got_there(
  rules: Rules,
  before: Position,
  score: Score,
  advance: Advance,
  after: [Side],
  owner: Int,
  piece: Int,
  square: Int,
) {
  require before.fits(rules)
  require allows(rules, before, before.player, score, advance),
    leads_to(rules, before, advance, after)
  require 0 <= owner < after.size, 0 <= piece < after[owner].pieces.size
  require is_on(after[owner].pieces[piece], square)
  claim piece < before.sides[owner].pieces.size

  spec was = before.sides[owner].pieces[piece]
  spec mover = before.sides[before.player].pieces.find(advance.from)
  claim if owner == before.player and mover == piece {
    is_on(advance.to, square)
  } else if refuge(rules, before, advance) == square {
    advance.to is :on_board(target) and target.square != square and is_on(was, target.square)
  } else {
    is_on(was, square)
      and if is_on(advance.to, square) {
        if owner == before.player { rules.blocking.can_stack } else { rules.blocking.can_share }
      }
  }
}

pub proof fn a_turn_keeps_order(setup: Setup, before: Position, turn: Turn) {
  require before.fits(setup.rules), is_orderly(setup.rules, before.sides)
  require is_by_the_rules(setup, before, turn), turn.options.has(turn.move)
  claim is_orderly(setup.rules, turn.after.sides)

  if turn.move is :advance(advance) and coming_score(setup, before) is some(score) {
    a_move_keeps_order(setup.rules, before, score, advance, turn.after.sides)
  }
}
