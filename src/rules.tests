import ./samples { fair_throws, track }
import ./throws { Seeded, Sticks }

test "rules that leave out something needed are refused" {
  throws = fair_throws(1)
  track().check(throws)
  expect Rules { ..track(), routes: [] }.check(throws) fails :no_routes
  expect Rules { ..track(), pieces: 0 }.check(throws) fails :no_pieces
  expect Rules { ..track(), scores: [] }.check(:recorded([])) fails :no_scores

  var rules = track()
  rules.routes[1].squares.clear()
  expect rules.check(throws) fails :empty_route(1)
}

fn check_sticks(count: Size, marked_per_thousand: Int) {
  track().check(:seeded(Seeded { sticks: Sticks { count, marked_per_thousand }, seed: 1 }))
}

test "the sticks have to fit the scores, and be able to land either way up" {
  check_sticks(4, each(1, 999))
  expect check_sticks(each(0, 3, 5), 500) fails :scores_dont_fit_sticks
  expect check_sticks(4, each(-1, 0, 1000)) fails :bad_stick_odds
}

test "every recorded throw needs a score" {
  track().check(:recorded([0, 4]))
  expect track().check(:recorded([4, 5, 6])) fails :unscored_throw(1)
}
