// Says what can become of a lone piece, from the rules alone. That's one piece, waiting beside an
// empty board, and moved by any throws that have a score, in any order.

import graph
import ./moves { move_alone }
import ./position { Place, Spot }
import ./rules { BadSetup, Route, Rules }

pub data LonePiece {
  // Whether some run of throws brings it home.
  can_finish: Bool,
  // The places on its route that it can reach and can never finish from, in route order.
  dead_ends: List<Spot>,
}

// Says for each player, in order, what can become of one piece that's alone on the board and is
// moved by any throws that have a score. Passing and whose turn it is play no part. Nor do other
// pieces, though in a game they can block a way home, and a capture can rescue one from a dead end.
export fn lone_pieces(rules: Rules) -> List<LonePiece> fails BadSetup {
  rules.check(:recorded([]))  // An empty record adds no fault of its own.
  rules.routes.map(route => explore(rules, route))
}

// A bounce can carry a piece backward, so one sweep along the route wouldn't do.
fn explore(rules: Rules, route: Route) -> LonePiece {
  finish = route.squares.size
  reached = graph.reachable([-1], step => next_steps(rules, route, step))
  sources = previous_steps(rules, route)
  leads_home = graph.reachable([finish], step => sources.get(step) else [])

  var dead_ends = List<Spot>()
  for step, square in route.squares {
    if reached.has(step) and not leads_home.has(step) { dead_ends.push(Spot { step, square }) }
  }

  LonePiece { can_finish: reached.has(finish), dead_ends }
}

// Lists the steps that one throw can take a piece to.
fn next_steps(rules: Rules, route: Route, step: Int) -> List<Int> {
  from = Place.at_step(route, step)
  rules.scores.filter_map(score => move_alone(rules, route, score, from)?.step_on(route))
}

// Lists, for each step and then for the finish, the steps on the route that are one throw before
// it.
fn previous_steps(rules: Rules, route: Route) -> List<List<Int>> {
  var sources = List.filled(route.squares.size + 1, List<Int>())
  for from in 0..route.squares.size {
    for to in next_steps(rules, route, from) { sources[to].push(from) }
  }

  sources
}
