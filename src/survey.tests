import ../tests/games { begun }
import ./samples {
  doubled_ur, dry_senet, fair_sticks, fair_throws, first_seeds, hunters, plain_score, race, senet,
  ten_squares, track, usual_ur,
}

const racers: List<Strategy> = [:foremost, :foremost]

// One piece each, and every throw is worth the same.
fn steady(steps: Size) -> Rules {
  var rules = Rules { ..track(), pieces: 1, scores: List.filled(5, plain_score(steps)) }
  rules.blocking.can_share = true
  rules
}

test "a survey counts wins" {
  found = survey(steady(1), fair_sticks, [1, 2, 3], racers, 13)
  expect found.wins == [3, 0] and found.stalled == 0 and found.unfinished == 0
  expect found.games[2] == Summary { status: :won(0), tally: Tally { turns: 13, forced_moves: 13 } }
}

test "a game that's cut off a turn short is nobody's win" {
  found = survey(steady(1), fair_sticks, [1, 2, 3], racers, 12)
  expect found.wins == [0, 0] and found.stalled == 0 and found.unfinished == 3
}

test "a game that stalls ends there, and one that goes round forever is unfinished" {
  stuck = survey(steady(2), fair_sticks, [1], racers, 1000)
  expect stuck.stalled == 1 and stuck.unfinished == 0 and stuck.games[0].tally.turns == 6

  endless = survey(Rules { ..steady(4), finishing: :bounce }, fair_sticks, [1], racers, 1000)
  expect endless.stalled == 0 and endless.unfinished == 1 and endless.games[0].tally.turns == 1000
}

test "a game that stalls for want of a pass is counted as stalled" {
  found = survey(Rules { ..steady(2), passing: :forbidden }, fair_sticks, [1, 2], racers, 1000)
  expect found.games.all(game => game.status == :stalled(:cannot_pass))
  expect found.wins == [0, 0] and found.stalled == 2 and found.unfinished == 0
}

test "a win goes to the player who won" {
  var rules = steady(1)
  rules.routes.push(rules.routes[0])
  winner = each(1, 2)
  rules.routes[winner].squares.truncate(2)
  found = survey(rules, fair_sticks, [1, 2], [:foremost, :foremost, :foremost], 100)
  expect found.wins == if winner == 1 { [0, 2, 0] } else { [0, 0, 2] }
}

test "a survey checks its setup, even with no seeds" {
  expect survey(track(), fair_sticks, [], racers, 9).wins == [0, 0]
  expect survey(track(), fair_sticks, [], [:hunter], 9) fails :strategies_dont_fit_routes
  three_sticks = Sticks { ..fair_sticks, count: 3 }
  expect survey(track(), three_sticks, [], racers, 9) fails :scores_dont_fit_sticks
}

test "passing at will turns forced moves into moves or passes, and adds no choices" {
  set_time_limit(120s)
  rules = Rules { ..usual_ur(), passing: each(:when_stuck, :at_will) }
  found = survey(rules, fair_sticks, first_seeds(1000), hunters, 1000)
  tallies = found.games.map(game => game.tally)
  expect tallies.sum(tally => tally.turns) == 114_458
  expect tallies.sum(tally => tally.forced_passes) == 9_112
  expect tallies.sum(tally => tally.choices) == 73_180
  expect (tallies.sum(tally => tally.forced_moves), tallies.sum(tally => tally.moves_or_passes))
    == if rules.passing is :at_will { (0, 32_166) } else { (32_166, 0) }
}

// Returns the wins, turns, captures and jumps.
fn totals_of(found: Survey) -> (List<Size>, Int, Int, Int) {
  tallies = found.games.map(game => game.tally)
  (
    found.wins,
    tallies.sum(tally => tally.turns),
    tallies.sum(tally => tally.captures),
    tallies.sum(tally => tally.jumps),
  )
}

// Returns the totals of games between two players with the same strategy.
fn totals(
  rules: Rules,
  strategy: Strategy = :hunter,
  seeds: [Int] = first_seeds(1000),
) -> (List<Size>, Int, Int, Int) {
  totals_of(survey(rules, fair_sticks, seeds, [strategy, strategy], 1000))
}

test "a survey of senet counts the falls into the water" {
  set_time_limit(120s)
  expect totals(senet()) == ([471, 529], 415_411, 299_333, 6_087)
  expect totals(dry_senet()) == ([474, 526], 321_954, 235_047, 0)
  expect totals(senet(water: :waiting)) == ([484, 516], 434_940, 297_480, 5_298)
}

test "wary players keep out of senet's water when they can" {
  set_time_limit(120s)
  expect totals(senet(), :wary, [2, 4, 5, 7, 8]) == ([3, 2], 1_939, 1_461, 0)

  (_, turns, _, jumps) = totals(senet(), :wary)
  expect turns == 322_955 and jumps == 936
}

test "without the water, wary players get the hunters' results" {
  set_time_limit(120s)
  expect totals(dry_senet(), :wary) == ([474, 526], 321_954, 235_047, 0)
}

test "wary players finish a game in which the only way home may begin with a bounce back" {
  set_time_limit(120s)
  var rules = race([ten_squares(), ten_squares()], pieces: 3, worth: [2, 3])
  for edit square in rules.routes[1].squares { square += 10 }  // The players never meet.
  rules.finishing = :bounce
  rules.passing = :at_will

  stick = Sticks { ..fair_sticks, count: 1 }
  strategy: Strategy = each(:wary, :hunter)
  found = survey(rules, stick, first_seeds(1000), [strategy, strategy], 1000)
  expect found.unfinished == 0
  expect (found.wins, found.games.sum(game => game.tally.turns))
    == if strategy is :wary { ([521, 479], 34_073) } else { ([511, 489], 36_167) }
}

test "wary players who may pass at will never fall into senet's water" {
  set_time_limit(120s)
  expect totals(Rules { ..senet(), passing: :at_will }, :wary, first_seeds(200))
    == ([91, 109], 64_327, 46_629, 0)
}

test "three players of senet each follow their own strategy" {
  set_time_limit(120s)
  var rules = Rules { ..senet(), pieces: 3, passing: :at_will }
  rules.routes.push(rules.routes[0])
  for player, edit route in rules.routes { route.opening = [player, player + 3, player + 6] }

  found = survey(rules, fair_sticks, first_seeds(100), [:wary, :hunter, :hindmost], 1000)
  expect totals_of(found) == ([67, 29, 4], 19_254, 10_407, 251)
}

test "a surveyed game can be played again from its seed" (
  seed: Int,
  first: Strategy,
  second: Strategy,
) {
  var rules = Rules { ..track(), pieces: 3 }
  rules.capturing.effect = :send_back
  var game = begun(rules, fair_throws(seed), turn_limit: 60)
  game.play_out([first, second])

  found = survey(rules, fair_sticks, [7, seed], [first, second], 60)
  expect found.games[1] == game.summary()
}

test "a survey of a game that can't be won returns, though it's given the greatest limit" {
  set_time_limit(120s)
  found = survey(doubled_ur(), fair_sticks, [1], hunters, 100_001)
  expect found.games[0].tally.turns == 100_000

  ten = survey(doubled_ur(), fair_sticks, first_seeds(10), hunters, Int.max_value())
  expect ten.unfinished == 10
  expect ten.games.all(
    game => game.status == :unfinished(:turn_limit) and game.tally.turns == 100_000
  )
}
