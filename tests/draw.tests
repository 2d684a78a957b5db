// Draws random reconstructions, for against_model.tests and against_itself.tests.

import random
import ../src/referee { Setup }
import ../src/rules {
  Barrier, Blocking, Capture, Capturing, Entering, Entry, Finishing, Jump, Passing, Route, Rules,
  Score,
}
import ./model { Model }

// Plain rules have no openings or jumps, and most full ones have both. The two kinds are tried as
// often, since games that begin with an empty board meet some rare cases more often.
pub type Kind = plain | full

// A random reconstruction, and the generator that drew it, for whatever else a comparison draws.
pub data Trial { kind: Kind, rules: Rules, rng: random.Rng }

// Makes a comparison on the rules that each seed gives, and lists what it returns.
pub fn on_one_kind<T: Owned, E>(
  kind: Kind,
  seeds: Size,
  compare: fn(edit Trial) -> T fails E,
) -> List<T> fails E {
  List.filled_by(seeds, seed => {
    var rng = random.new(seed)
    rules = random_rules(edit rng, kind)
    var trial = Trial { kind, rules, rng }
    compare(edit trial)
  })
}

pub fn on_both_kinds<T: Owned, E>(seeds: Size, compare: fn(edit Trial) -> T fails E) -> List<T>
    fails E {
  var found = on_one_kind(:plain, seeds, compare)
  found.append(on_one_kind(:full, seeds, compare))
  found
}

// Draws a record in which every throw has a score.
pub fn Trial.random_record(edit self, size: Size) -> List<Size> {
  List.filled_by(size, _ => @rng.below(@rules.scores.size))
}

pub fn pick<T: Copy>(edit rng: random.Rng, items: [T]) -> T { items[rng.below(items.size)] }

// The board has just seven squares, so that routes often cross and loop.
fn some_squares(edit rng: random.Rng, fewest: Int, most: Int) -> List<Int> {
  List.filled_by(rng.between(fewest, most), _ => rng.below(7))
}

fn random_rules(edit rng: random.Rng, kind: Kind) -> Rules {
  rules = plain_rules(edit rng)
  match kind {
    :plain => rules
    :full => with_jumps(edit rng, with_openings(edit rng, rules))
  }
}

fn plain_rules(edit rng: random.Rng) -> Rules {
  common = Route { squares: some_squares(edit rng, 1, 9) }
  Rules {
    routes: List.filled_by(rng.between(1, 3), _ => {
      if rng.chance(0.5) { copy common } else { Route { squares: some_squares(edit rng, 1, 9) } }
    }),
    pieces: rng.between(1, 4),
    scores: List.filled_by(rng.between(1, 4), _ => {
      Score { steps: rng.below(6), can_enter: rng.chance(0.8), throws_again: rng.chance(0.2) }
    }),
    extra_throw_squares: some_squares(edit rng, 0, 2),
    entering: Entering { at: pick(edit rng, Entry.all), comes_first: rng.chance(0.3) },
    blocking: Blocking {
      can_stack: rng.chance(0.5),
      can_share: rng.chance(0.5),
      barrier: pick(edit rng, Barrier.all),
    },
    capturing: Capturing {
      effect: pick(edit rng, Capture.all),
      safe_squares: some_squares(edit rng, 0, 2),
      pairs_are_safe: rng.chance(0.5),
    },
    finishing: pick(edit rng, Finishing.all),
    passing: pick(edit rng, Passing.all),
  }
}

// Gives most rules some openings, with each step that's drawn and can be kept.
fn with_openings(edit rng: random.Rng, take rules: Rules) -> Rules {
  if rng.chance(0.25) { return rules }
  for player in 0..rules.routes.size {
    for _ in 0..rng.below(6) {
      rules.routes[player].opening.push(rng.below(rules.routes[player].squares.size))
      if Model.opened(rules).bad_opener() is not none { _ = rules.routes[player].opening.pop() }
    }
  }

  rules
}

// Gives most rules new jumps, from about a third of the steps.
fn with_jumps(edit rng: random.Rng, take rules: Rules) -> Rules {
  if rng.chance(0.25) { return rules }
  for edit route in rules.routes {
    route.jumps.clear()
    for from in 0..route.squares.size {
      to = rng.between(-1, route.squares.size - 1)
      if to == from or rng.chance(0.6) { continue }
      route.jumps.push(Jump { from, to: if to < 0 { :waiting } else { :step(to) } })
    }

    rng.shuffle(edit route.jumps)
  }

  rules
}

fn without_openings(take rules: Rules) -> Rules {
  for edit route in rules.routes { route.opening.clear() }
  rules
}

// Draws a setup whose game is short, and may be cut off by either its record or its limit.
pub fn Trial.random_setup(edit self) -> Setup {
  record = @random_record(@rng.between(20, 30))
  Setup { rules: @rules, throws: :recorded(record), turn_limit: @rng.below(30) }
}

// The things in a setup that a variant can change.
type Change =
  | routes
  | pieces
  | extra_throw_squares
  | entering
  | blocking
  | capturing
  | finishing
  | passing
  | throws
  | turn_limit
  | openings
  | jumps

// Returns a setup with one thing drawn afresh, and without its openings if they no longer fit.
// Plain rules stay plain.
pub fn Trial.varied(edit self, setup: Setup) -> Setup {
  other = random_rules(edit @rng, @kind)
  changes = Change.all.filter(change => @kind is :full or change is not :openings | :jumps)
  var variant = copy setup
  edit rules = variant.rules
  match pick(edit @rng, changes) {
    :routes => rules.routes = other.routes
    :pieces => rules.pieces = other.pieces
    :extra_throw_squares => rules.extra_throw_squares = other.extra_throw_squares
    :entering => rules.entering = other.entering
    :blocking => rules.blocking = other.blocking
    :capturing => rules.capturing = other.capturing
    :finishing => rules.finishing = other.finishing
    :passing => rules.passing = other.passing
    :throws => variant.throws = :recorded(@random_record(@rng.between(20, 30)))
    :turn_limit => variant.turn_limit = @rng.below(30)
    :openings => rules.routes = with_openings(edit @rng, without_openings(rules)).routes
    :jumps => rules.routes = with_jumps(edit @rng, rules).routes
  }

  if Model.opened(variant.rules).bad_opener() is not none {
    variant.rules = without_openings(variant.rules)
  }

  variant
}
