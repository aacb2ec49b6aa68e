fn health_after(outcomes: [Outcome]) -> Health {
  var health = Health {}
  for outcome in outcomes { health = health.after(outcome) }
  health
}

// Each list is one supplier's outcomes, oldest first.
fn standings(histories: [List<Outcome>]) -> List<Standing> {
  region = histories.map(outcomes => health_after(outcomes))
  region.map(health => health.standing(region))
}

const error = Outcome.failed("status 500")
const late = Outcome.timed_out
const answer = Outcome.no_fare

test "three failures in a row bench a supplier, even the only one" {
  expect standings([[error, error]]) == [:active]
  expect standings([[error, error, answer, error, error]]) == [:active]
  expect standings([[error, error, error]]) == [:failing]
}

test "one answer brings a supplier back" {
  expect standings([[error, error, error, error, answer], [answer]]) == [:active, :active]
  expect standings([[late, late, late, answer], [answer]]) == [:active, :active]
}

test "a supplier that keeps timing out is benched while another one works" {
  expect standings([[late, late], [answer]]) == [:active, :active]
  expect standings([[late, late, late], [answer]]) == [:slow, :active]
  expect standings([[error, late, error], [answer]]) == [:slow, :active]
}

test "a slow supplier isn't benched when nobody else works" {
  expect standings([[late, late, late]]) == [:active]
  expect standings([[late, late, late, error]]) == [:active]
  expect standings([[late, late, late], []]) == [:active, :active]
  expect standings([[late, late, late], [late, late, late]]) == [:active, :active]
  expect standings([[late, late, late], [answer, error]]) == [:active, :active]
  expect standings([[late, late, late], [error, error, error]]) == [:active, :failing]
}
