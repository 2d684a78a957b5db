import ./samples { fair_throws, track }
import ./throws { Seeded }

fn Rules.check(self, throws: Throws) { @check_for_game(throws, turn_limit: 100) }

test "rules that leave out something needed are refused" {
  throws = fair_throws(1)
  track().check(throws)
  expect Rules { ..track(), routes: [] }.check(throws) fails :no_routes
  expect Rules { ..track(), pieces: 0 }.check(throws) fails :no_pieces
  expect Rules { ..track(), scores: [] }.check(:recorded([])) fails :no_scores

  var rules = track()
  rules.routes[1].squares.clear()
  expect rules.check(throws) fails :empty_route(1)
}

fn check_sticks(count: Size, marked_per_thousand: Int) {
  track().check(:seeded(Seeded { sticks: Sticks { count, marked_per_thousand }, seed: 1 }))
}

test "the sticks have to fit the scores, and be able to land either way up" {
  check_sticks(4, each(1, 999))
  expect check_sticks(each(0, 3, 5), 500) fails :scores_dont_fit_sticks
  expect check_sticks(4, each(-1, 0, 1000)) fails :bad_stick_odds
}

test "every recorded throw needs a score" {
  track().check(:recorded([0, 4]))
  expect track().check(:recorded([4, 5, 6])) fails :unscored_throw(1)
}

test "an opening stacks and shares by square, and not by step" {
  var rules = track()
  rules.routes[0] = Route { squares: [10, 11, 10], opening: [0, 2] }
  expect rules.check(fair_throws(1)) fails :bad_opening(0)
  rules.blocking.can_stack = true
  rules.check(fair_throws(1))

  rules.routes[1] = Route { squares: [12, 10], opening: [0] }
  rules.check(fair_throws(1))
  rules.routes[1].opening = [1]
  expect rules.check(fair_throws(1)) fails :bad_opening(1)
}

test "a shared square is the later player's fault, even if a capture could clear it" {
  var rules = track()
  rules.capturing.effect = :send_back
  rules.routes.push(rules.routes[0])
  rules.routes[each(0, 1)].opening = [3]
  rules.routes[2].opening = [3]
  expect rules.check(fair_throws(1)) fails :bad_opening(2)
}

test "sharing a square doesn't allow stacking on it" {
  var rules = track()
  rules.blocking.can_share = true
  rules.routes[0].opening = [3]
  rules.routes[1].opening = [3, 3]
  expect rules.check(fair_throws(1)) fails :bad_opening(1)
}
