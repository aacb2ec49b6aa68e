import ./helpers { config_with, repeat }
import ./region { Region }
import ./rounds { Reply }

// Each list is one supplier's outcomes, oldest first.
fn standings(histories: [List<Outcome>]) -> List<Standing> {
  names: [Str] = ["a", "b"]
  setup = config_with(names[..histories.size])
  var region = Region.new(setup, "eu")
  for at, outcomes in histories {
    for outcome in outcomes {
      repeat(edit region, setup, 1, [Reply { supplier: names[at], after_ms: 100, outcome }])
    }
  }

  region.members.map(member => region.standing(member))
}

const error = Outcome.failed("status 500")
const late = Outcome.timed_out
const answer = Outcome.no_fare
const offer = Outcome.fare(100)

test "three failures in a row bench a supplier, even the only one" {
  expect standings([[error, error]]) == [:active]
  expect standings([[error, error, answer, error, error]]) == [:active]
  expect standings([[error, error, error]]) == [:failing]
}

test "one answer brings a supplier back" {
  expect standings([[error, error, error, error, answer], [offer]]) == [:active, :active]
  expect standings([[late, late, late, answer], [offer]]) == [:active, :active]
}

test "a supplier that keeps timing out is benched while another one works and has had a fare" {
  expect standings([[late, late], [offer]]) == [:active, :active]
  expect standings([[late, late, late], [offer]]) == [:slow, :active]
  expect standings([[error, late, error], [offer, answer]]) == [:slow, :active]
  expect standings([[late, late, late], [answer]]) == [:active, :active]
}

test "a slow supplier isn't benched when nobody else works" {
  expect standings([[late, late, late]]) == [:active]
  expect standings([[late, late, late, error]]) == [:active]
  expect standings([[late, late, late], []]) == [:active, :active]
  expect standings([[late, late, late], [late, late, late]]) == [:active, :active]
  expect standings([[late, late, late], [offer, error]]) == [:active, :active]
  expect standings([[late, late, late], [error, error, error]]) == [:active, :failing]
}
