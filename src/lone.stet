// Says what can become of a lone piece, from the rules alone. That's one piece on an empty board,
// tried from waiting and from each place where one of its owner's begins, and moved by any throws
// that have a score, in any order.

part proofs/lone

import graph
import ./moves { move_alone }
import ./position { Place, Spot }
import ./rulebook { Run, begins_at, can_get, can_reach, is_one_throw, is_run }
import ./rules { BadSetup, Route, Rules }

pub data LonePiece {
  // Whether some run of throws brings it home, from each place where one of the player's begins.
  can_finish: Bool,
  // The places on its route that it can begin on or reach, and can never finish from, in route
  // order.
  dead_ends: List<Spot>,
  // Whether some run of throws brings it on and home from waiting, whether or not any piece begins
  // there or could be sent there. If not, a capture or a jump can strand a piece.
  can_finish_from_waiting: Bool,
}

// Whether this is what can become of a lone piece on a route.
spec fn LonePiece.is_true_of(self, rules: Rules, route: Route) -> Bool {
  finish = route.squares.size
  @can_finish == (every start in -1..finish {
    if begins_at(rules, route, start) { can_get(rules, route, start, finish) }
  })
    and @can_finish_from_waiting == can_get(rules, route, -1, finish)
    and (every spot in @dead_ends { route.squares.get(spot.step) == spot.square })
    and (every at in 1..@dead_ends.size { @dead_ends[at - 1].step < @dead_ends[at].step })
    and every step in 0..finish {
      @dead_ends.any(spot => spot.step == step)
        == (can_reach(rules, route, step) and not can_get(rules, route, step, finish))
    }
}

// Says for each player, in order, what can become of one piece that's alone on the board and is
// moved by any throws that have a score. It takes jumps. For `can_finish` and `dead_ends` it's
// tried from each step of the opening, and from waiting if a piece begins there. Passing and whose
// turn it is play no part. Nor do other pieces, though in a game they can block a way home, and a
// capture can rescue one from a dead end.
export fn lone_pieces(rules: Rules) -> List<LonePiece> fails BadSetup {
  claim succeeds == rules.is_sound()
  claim if succeeds {
    result.size == rules.routes.size
      and every player, piece in result { piece.is_true_of(rules, rules.routes[player]) }
  }

  rules.check_alone()
  rules.routes.map(route => explore(rules, route))
}

// A bounce or a jump can carry a piece backward, so one sweep along the route wouldn't do.
fn explore(rules: Rules, route: Route) -> LonePiece {
  proved require route.opens_on_route() and route.has_sound_jumps()
  claim result.is_true_of(rules, route)

  starts = starting_steps(rules, route)
  reached = reachable_steps(rules, route, starts)
  leads_home = steps_that_lead_home(rules, route)

  var dead_ends = List<Spot>()
  for step, square in route.squares {
    if reached.has(step) and not leads_home.has(step) { dead_ends.push(Spot { step, square }) }
  }

  can_finish = starts.all(start => leads_home.has(start))
  LonePiece { can_finish, dead_ends, can_finish_from_waiting: leads_home.has(-1) }
}

// Lists the steps where a player's pieces begin, with -1 for waiting.
fn starting_steps(rules: Rules, route: Route) -> List<Int> {
  claim every step: Int { result.has(step) == begins_at(rules, route, step) }

  if route.opening.size < rules.pieces { route.opening + [-1] } else { route.opening }
}

fn reachable_steps(rules: Rules, route: Route, starts: [Int]) -> Set<Int> {
  proved require route.opens_on_route() and route.has_sound_jumps()
  proved require every step: Int { starts.has(step) == begins_at(rules, route, step) }
  claim every step in 0..route.squares.size { result.has(step) == can_reach(rules, route, step) }

  found = graph.reachable(starts, step => next_steps(rules, route, step))
  prove every from in found.keys() {
    every to in -1..=route.squares.size {
      if is_one_throw(rules, route, from, to) {
        next_steps(rules, route, from).has(to) and found.has(to)
      }
    }
  }

  proof search_finds_all_ahead(rules, route, found.keys())
  found
}

fn steps_that_lead_home(rules: Rules, route: Route) -> Set<Int> {
  proved require route.has_sound_jumps()
  spec finish = route.squares.size
  claim every step in -1..finish { result.has(step) == can_get(rules, route, step, finish) }

  sources = previous_steps(rules, route)
  found = graph.reachable([route.squares.size], step => {
    if not -1 <= step <= route.squares.size { panic("the search keeps to the route") }
    sources[step + 1]
  })

  prove every to in found.keys() {
    every from in -1..finish {
      if is_one_throw(rules, route, from, to) {
        -1 <= to <= finish and sources[to + 1].has(from) and found.has(from)
      }
    }
  }

  prove every at, from in found.keys() {
    from == finish
      or any earlier in 0..at { is_one_throw(rules, route, from, found.keys()[earlier]) }
  }

  proof search_finds_all_behind(rules, route, found.keys())
  found
}

// Lists the steps that one throw can take a piece to.
fn next_steps(rules: Rules, route: Route, step: Int) -> List<Int> {
  proved require route.has_sound_jumps()
  claim every to in result { -1 <= to <= route.squares.size }
  claim if step >= -1 {
    every to: Int { result.has(to) == is_one_throw(rules, route, step, to) }
  }

  from = Place.at_step(route, step)
  rules.scores.filter_map(score => move_alone(rules, route, score, from)?.step_on(route))
}

// Lists the steps that are one throw before waiting, before each step, and before the finish. So a
// step's list is at the next index up.
fn previous_steps(rules: Rules, route: Route) -> List<List<Int>> {
  proved require route.has_sound_jumps()
  claim result.size == route.squares.size + 2
  claim every index, sources in result {
    every from: Int {
      sources.has(from) == is_one_throw(rules, route, from, index - 1)
    }
  }

  var sources = List.filled(route.squares.size + 2, List<Int>())
  for from in -1..route.squares.size {
    invariant every index, steps in sources {
      every step: Int {
        steps.has(step) == (step < from and is_one_throw(rules, route, step, index - 1))
      }
    }

    spec before = sources
    targets = next_steps(rules, route, from)
    for at, target in targets {
      invariant every index, steps in sources {
        every step: Int {
          steps.has(step)
            == (before[index].has(step) or (step == from and targets[..at].has(index - 1)))
        }
      }

      sources[target + 1].push(from)
    }
  }

  sources
}
