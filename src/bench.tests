import ./config { Terms }
import ./helpers { Story, config_with, region_after }
import ./rounds { Reply }

// Each list is one supplier's outcomes, oldest first.
fn standings(histories: [List<Outcome>], terms: Terms = Terms {}) -> List<Standing> {
  names: [Str] = ["a", "b", "c"]
  setup = config_with(names[..histories.size], terms)
  var story: Story = []
  for at, outcomes in histories {
    for outcome in outcomes {
      story.push((1, [Reply { supplier: names[at], after_ms: 100, outcome }]))
    }
  }

  region_after(setup, story).standings()
}

const error = Outcome.failed("status 500")
const late = Outcome.timed_out
const answer = Outcome.no_fare
const offer = Outcome.fare(100)

test "three failures in a row bench a supplier, even the only one" {
  expect standings([[error, error]]) == [:active]
  expect standings([[error, error, answer, error, error]]) == [:active]
  expect standings([[error, error, error]]) == [:failing]
}

test "one answer brings a supplier back" {
  expect standings([[error, error, error, error, answer], [offer]]) == [:active, :active]
  expect standings([[late, late, late, answer], [offer]]) == [:active, :active]
}

test "a supplier that keeps timing out is benched while another one works and has had a fare" {
  expect standings([[late, late], [offer]]) == [:active, :active]
  expect standings([[late, late, late], [offer]]) == [:slow, :active]
  expect standings([[error, late, error], [offer, answer]]) == [:slow, :active]
  expect standings([[late, late, late], [answer]]) == [:active, :active]
}

test "a slow supplier isn't benched when nobody else works" {
  expect standings([[late, late, late]]) == [:active]
  expect standings([[late, late, late, error]]) == [:active]
  expect standings([[late, late, late], []]) == [:active, :active]
  expect standings([[late, late, late], [late, late, late]]) == [:active, :active]
  expect standings([[late, late, late], [offer, error]]) == [:active, :active]
  expect standings([[late, late, late], [error, error, error]]) == [:active, :failing]
}

test "a watched supplier is benched like any other, but its fares bench nobody" {
  slow: List<Outcome> = [late, late, late]
  terms = Terms { watched: ["b"] }
  expect standings([[offer], slow], terms) == [:active, :slow]
  expect standings([[offer], [error, error, error]], terms) == [:active, :failing]
  expect standings([slow, [offer]], terms) == [:active, :active]
  expect standings([[answer], [offer], slow], Terms { watched: ["b", "c"] })
    == [:active, :active, :active]
}

test "a pinned supplier is never benched for slowness, and its fares can bench another" {
  terms = Terms { pinned: ["a"] }
  expect standings([[late, late, late], [offer]], terms) == [:active, :active]
  expect standings([[error, error, late, error, error], [offer]], terms) == [:active, :active]
  expect standings([[offer], [late, late, late]], terms) == [:active, :slow]
}

test "three errors bench a pinned supplier until it answers" {
  terms = Terms { pinned: ["a"] }
  errors: List<Outcome> = [error, error, error]
  other = each(offer, error)
  expect standings([errors, [other]], terms)[0] == :failing
  expect standings([errors + [late], [other]], terms)[0] == :failing
  expect standings([errors + [late, error, late, late, late], [other]], terms)[0] == :failing
  expect standings([errors + [late, answer, late, late, late], [other]], terms)[0] == :active
}
