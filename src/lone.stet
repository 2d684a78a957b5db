// Says what can become of a lone piece, from the rules alone. That's one piece, waiting beside an
// empty board, and moved by any throws that have a score, in any order.

part proofs/lone

import graph
import ./moves { move_alone }
import ./position { Place, Spot }
import ./rulebook { Run, can_get, is_one_throw, is_run }
import ./rules { BadSetup, Route, Rules }

pub data LonePiece {
  // Whether some run of throws brings it home.
  can_finish: Bool,
  // The places on its route that it can reach and can never finish from, in route order.
  dead_ends: List<Spot>,
}

// Whether this is what can become of a lone piece on a route.
spec fn LonePiece.is_true_of(self, rules: Rules, route: Route) -> Bool {
  finish = route.squares.size
  @can_finish == can_get(rules, route, -1, finish)
    and (every spot in @dead_ends { route.squares.get(spot.step) == spot.square })
    and (every at in 1..@dead_ends.size { @dead_ends[at - 1].step < @dead_ends[at].step })
    and every step in 0..finish {
      @dead_ends.any(spot => spot.step == step)
        == (can_get(rules, route, -1, step) and not can_get(rules, route, step, finish))
    }
}

// Says for each player, in order, what can become of one piece that's alone on the board and is
// moved by any throws that have a score. Passing and whose turn it is play no part. Nor do other
// pieces, though in a game they can block a way home, and a capture can rescue one from a dead end.
export fn lone_pieces(rules: Rules) -> List<LonePiece> fails BadSetup {
  claim succeeds == rules.is_sound(:recorded([]))
  claim if succeeds {
    result.size == rules.routes.size
      and every player, piece in result { piece.is_true_of(rules, rules.routes[player]) }
  }

  rules.check(:recorded([]))  // An empty record adds no fault of its own.
  rules.routes.map(route => explore(rules, route))
}

// A bounce can carry a piece backward, so one sweep along the route wouldn't do.
fn explore(rules: Rules, route: Route) -> LonePiece {
  claim result.is_true_of(rules, route)

  finish = route.squares.size
  reached = reachable_steps(rules, route)
  leads_home = steps_that_lead_home(rules, route)

  var dead_ends = List<Spot>()
  for step, square in route.squares {
    if reached.has(step) and not leads_home.has(step) { dead_ends.push(Spot { step, square }) }
  }

  LonePiece { can_finish: reached.has(finish), dead_ends }
}

fn reachable_steps(rules: Rules, route: Route) -> Set<Int> {
  claim every step in 0..=route.squares.size { result.has(step) == can_get(rules, route, -1, step) }

  found = graph.reachable([-1], step => next_steps(rules, route, step))
  prove every from in found.keys() {
    every to in 0..=route.squares.size {
      if is_one_throw(rules, route, from, to) {
        next_steps(rules, route, from).has(to) and found.has(to)
      }
    }
  }

  proof search_finds_all_ahead(rules, route, found.keys())
  found
}

fn steps_that_lead_home(rules: Rules, route: Route) -> Set<Int> {
  spec finish = route.squares.size
  claim every step in 0..finish { result.has(step) == can_get(rules, route, step, finish) }

  sources = previous_steps(rules, route)
  found = graph.reachable([route.squares.size], step => {
    sources.get(step) else panic("the search keeps to the route")
  })

  prove every to in found.keys() {
    every from in 0..finish {
      if is_one_throw(rules, route, from, to) {
        0 <= to <= finish and sources[to].has(from) and found.has(from)
      }
    }
  }

  prove every at, from in found.keys() {
    from == finish
      or any earlier in 0..at { is_one_throw(rules, route, from, found.keys()[earlier]) }
  }

  proof search_finds_all_behind(rules, route, found.keys())
  found
}

// Lists the steps that one throw can take a piece to.
fn next_steps(rules: Rules, route: Route, step: Int) -> List<Int> {
  claim every to in result { 0 <= to <= route.squares.size }
  claim if step >= -1 {
    every to: Int { result.has(to) == is_one_throw(rules, route, step, to) }
  }

  from = Place.at_step(route, step)
  rules.scores.filter_map(score => move_alone(rules, route, score, from)?.step_on(route))
}

// Lists, for each step and then for the finish, the steps on the route that are one throw before
// it.
fn previous_steps(rules: Rules, route: Route) -> List<List<Int>> {
  claim result.size == route.squares.size + 1
  claim every to, sources in result {
    every from: Int {
      sources.has(from) == (from >= 0 and is_one_throw(rules, route, from, to))
    }
  }

  var sources = List.filled(route.squares.size + 1, List<Int>())
  for from in 0..route.squares.size {
    invariant every to, steps in sources {
      every step: Int {
        steps.has(step) == (0 <= step < from and is_one_throw(rules, route, step, to))
      }
    }

    spec before = sources
    targets = next_steps(rules, route, from)
    for at, target in targets {
      invariant every to, steps in sources {
        every step: Int {
          steps.has(step) == (before[to].has(step) or (step == from and targets[..at].has(to)))
        }
      }

      sources[target].push(from)
    }
  }

  sources
}
