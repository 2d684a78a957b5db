// Draws random reconstructions, for against_model.tests and against_itself.tests.

import random
import ../src/referee { Setup }
import ../src/rules {
  Barrier, Blocking, Capture, Capturing, Entering, Entry, Finishing, Jump, Passing, Route, Rules,
  Score,
}
import ../src/throws { Throws }
import ./model { Model }

pub fn pick<T: Copy>(edit rng: random.Rng, items: [T]) -> T { items[rng.below(items.size)] }

// The board has just seven squares, so that routes often cross and loop.
fn some_squares(edit rng: random.Rng, fewest: Int, most: Int) -> List<Int> {
  List.filled_by(rng.between(fewest, most), _ => rng.below(7))
}

// Plain rules have no openings or jumps. They're tried as often as the others, since games that
// begin with an empty board meet some rare cases more often.
pub fn random_rules(edit rng: random.Rng, is_plain: Bool) -> Rules {
  rules = plain_rules(edit rng)
  if is_plain { rules } else { with_jumps(edit rng, with_openings(edit rng, rules)) }
}

// Tries each seed on plain rules, and then on the others.
pub fn on_both_kinds<T: Owned, E>(seeds: Size, attempt: fn(Int, Bool) -> T fails E) -> List<T>
    fails E {
  List.filled_by(2 * seeds, at => attempt(at % seeds, at < seeds))
}

pub fn plain_rules(edit rng: random.Rng) -> Rules {
  common = Route { squares: some_squares(edit rng, 1, 9) }
  Rules {
    routes: List.filled_by(rng.between(1, 3), _ => {
      if rng.chance(0.5) { copy common } else { Route { squares: some_squares(edit rng, 1, 9) } }
    }),
    pieces: rng.between(1, 4),
    scores: List.filled_by(rng.between(1, 4), _ => {
      Score { steps: rng.below(6), can_enter: rng.chance(0.8), throws_again: rng.chance(0.2) }
    }),
    extra_throw_squares: some_squares(edit rng, 0, 2),
    entering: Entering { at: pick(edit rng, Entry.all), comes_first: rng.chance(0.3) },
    blocking: Blocking {
      can_stack: rng.chance(0.5),
      can_share: rng.chance(0.5),
      barrier: pick(edit rng, Barrier.all),
    },
    capturing: Capturing {
      effect: pick(edit rng, Capture.all),
      safe_squares: some_squares(edit rng, 0, 2),
      pairs_are_safe: rng.chance(0.5),
    },
    finishing: pick(edit rng, Finishing.all),
    passing: pick(edit rng, Passing.all),
  }
}

// Gives most rules some openings, with each step that's drawn and can be kept.
fn with_openings(edit rng: random.Rng, take rules: Rules) -> Rules {
  if rng.chance(0.25) { return rules }
  for player in 0..rules.routes.size {
    for _ in 0..rng.below(6) {
      rules.routes[player].opening.push(rng.below(rules.routes[player].squares.size))
      if Model.opened(rules).bad_opener() is not none { _ = rules.routes[player].opening.pop() }
    }
  }

  rules
}

// Gives most rules new jumps, from about a third of the steps.
fn with_jumps(edit rng: random.Rng, take rules: Rules) -> Rules {
  if rng.chance(0.25) { return rules }
  for edit route in rules.routes {
    route.jumps.clear()
    for from in 0..route.squares.size {
      to = rng.between(-1, route.squares.size - 1)
      if to == from or rng.chance(0.6) { continue }
      route.jumps.push(Jump { from, to: if to < 0 { :waiting } else { :step(to) } })
    }

    rng.shuffle(edit route.jumps)
  }

  rules
}

fn without_openings(take rules: Rules) -> Rules {
  for edit route in rules.routes { route.opening.clear() }
  rules
}

// Returns a setup with one thing drawn afresh, and without its openings if they no longer fit.
pub fn varied(edit rng: random.Rng, setup: Setup, is_plain: Bool) -> Setup {
  other = random_rules(edit rng, is_plain)
  var variant = copy setup
  edit rules = variant.rules
  match rng.below(if is_plain { 10 } else { 12 }) {
    0 => rules.routes = other.routes
    1 => rules.pieces = other.pieces
    2 => rules.extra_throw_squares = other.extra_throw_squares
    3 => rules.entering = other.entering
    4 => rules.blocking = other.blocking
    5 => rules.capturing = other.capturing
    6 => rules.finishing = other.finishing
    7 => rules.passing = other.passing
    8 => variant.throws = random_record(edit rng, setup.rules)
    9 => variant.turn_limit = rng.below(30)
    10 => rules.routes = with_openings(edit rng, without_openings(rules)).routes
    else => rules.routes = with_jumps(edit rng, rules).routes
  }

  if Model.opened(variant.rules).bad_opener() is not none {
    variant.rules = without_openings(variant.rules)
  }

  variant
}

pub fn random_record(edit rng: random.Rng, rules: Rules) -> Throws {
  :recorded(List.filled_by(rng.between(20, 30), _ => rng.below(rules.scores.size)))
}
