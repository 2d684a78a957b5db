part of lone

proof fn stays(rules: Rules, route: Route, step: Int) {
  claim can_get(rules, route, step, step)

  prove is_run(rules, route, Run { stops: [step] }, step, step)
}

proof fn goes_on(rules: Rules, route: Route, start: Int, last: Int, end: Int) {
  require can_get(rules, route, start, last), is_one_throw(rules, route, last, end)
  claim can_get(rules, route, start, end)

  prove every run: Run {
    if is_run(rules, route, run, start, last) {
      is_run(rules, route, Run { stops: run.stops + [end] }, start, end)
    }
  }
}

proof fn starts_earlier(rules: Rules, route: Route, start: Int, next: Int, end: Int) {
  require is_one_throw(rules, route, start, next), can_get(rules, route, next, end)
  claim can_get(rules, route, start, end)

  prove every run: Run {
    if is_run(rules, route, run, next, end) {
      is_run(rules, route, Run { stops: [start] + run.stops }, start, end)
    }
  }
}

proof fn reaches_next(rules: Rules, route: Route, last: Int, end: Int) {
  require can_reach(rules, route, last), is_one_throw(rules, route, last, end)
  claim can_reach(rules, route, end)

  prove every start in -1..route.squares.size {
    if can_get(rules, route, start, last) { can_get(rules, route, start, end) }
  } by {
    if can_get(rules, route, start, last) { goes_on(rules, route, start, last, end) }
  }
}

// A search misses nothing if no throw leads out of what it found, and finds nothing else if each
// step is a start or came from an earlier one.
proof fn search_finds_all_ahead(rules: Rules, route: Route, found: [Int]) {
  require route.opens_on_route()
  require every start in -1..route.squares.size {
    if begins_at(rules, route, start) { found.has(start) }
  }

  require every from in found {
    every to in -1..=route.squares.size {
      if is_one_throw(rules, route, from, to) { found.has(to) }
    }
  }

  require every at, to in found {
    begins_at(rules, route, to)
      or any earlier in 0..at { is_one_throw(rules, route, found[earlier], to) }
  }

  claim every step in 0..route.squares.size { found.has(step) == can_reach(rules, route, step) }

  prove every at in 0..found.size { can_reach(rules, route, found[at]) } by {
    is_ahead(rules, route, found, at)
  }
}

proof fn is_ahead(rules: Rules, route: Route, found: [Int], at: Int) {
  decreases at
  require route.opens_on_route(), 0 <= at < found.size
  require every i, to in found {
    begins_at(rules, route, to)
      or any earlier in 0..i { is_one_throw(rules, route, found[earlier], to) }
  }

  claim can_reach(rules, route, found[at])

  stays(rules, route, found[at])
  if found[..at].find_where(from => is_one_throw(rules, route, from, found[at])) is some(earlier) {
    is_ahead(rules, route, found, earlier)
    reaches_next(rules, route, found[earlier], found[at])
  }
}

// The same goes for a search backward from the finish.
proof fn search_finds_all_behind(rules: Rules, route: Route, found: [Int]) {
  require found.has(route.squares.size)
  require every to in found {
    every from in -1..route.squares.size {
      if is_one_throw(rules, route, from, to) { found.has(from) }
    }
  }

  require every at, from in found {
    from == route.squares.size
      or any earlier in 0..at { is_one_throw(rules, route, from, found[earlier]) }
  }

  spec finish = route.squares.size
  claim every step in -1..finish { found.has(step) == can_get(rules, route, step, finish) }

  prove every at in 0..found.size { can_get(rules, route, found[at], finish) } by {
    is_behind(rules, route, found, at)
  }
}

proof fn is_behind(rules: Rules, route: Route, found: [Int], at: Int) {
  decreases at
  require 0 <= at < found.size
  require every i, from in found {
    from == route.squares.size
      or any earlier in 0..i { is_one_throw(rules, route, from, found[earlier]) }
  }

  claim can_get(rules, route, found[at], route.squares.size)

  stays(rules, route, route.squares.size)
  if found[..at].find_where(to => is_one_throw(rules, route, found[at], to)) is some(earlier) {
    is_behind(rules, route, found, earlier)
    starts_earlier(rules, route, found[at], found[earlier], route.squares.size)
  }
}
