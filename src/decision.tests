import ./helpers { config_with, failure, fare, repeat, timeout }
import ./rounds { Reply }

// Plays each round the given number of times, and describes the decision, as in "a b 400".
fn after(names: [Str], story: [(Int, List<Reply>)]) -> Text {
  setup = config_with(names)
  var region = Region.new(setup, "eu")
  for (times, replies) in story { repeat(edit region, setup, times, replies) }
  decision = decide(setup, region)
  "{decision.ask.map(member => member.name).join(" ")} {decision.wait_ms}"
}

fn fast_a_slow_b() -> List<Reply> { [fare("a", 200, 100), fare("b", 7000, 100)] }

test "everybody is asked for the longest wait until there are enough rounds" {
  expect after(["a", "b"], []) == "a b 10000"
  expect after(["a", "b"], [(9, fast_a_slow_b())]) == "a b 10000"
  expect after(["a", "b"], [(10, fast_a_slow_b())]) == "a 200"
}

test "a slow supplier is asked and waited for as soon as the fast one stops working" {
  outage: List<Reply> = [failure("a"), fare("b", 7000, 100)]
  expect after(["a", "b"], [(99, fast_a_slow_b()), (1, outage)]) == "b 7000"
}

test "the page isn't left with only a supplier that has just stopped working" {
  others: List<Reply> = [fare("b", 7000, 100), fare("c", 3000, 100)]
  story = [(99, others + [fare("a", 200, 100)]), (1, others + [failure("a")])]
  expect after(["a", "b", "c"], story) == "c 3000"
}

test "a benched supplier isn't asked, whatever its bargains were" {
  others: List<Reply> = [fare("a", 200, 100), fare("c", 200, 100)]
  good = (50, others + [fare("b", 400, 10)])
  expect after(["a", "b", "c"], [good, (2, others + [failure("b")])]) == "a b c 400"
  expect after(["a", "b", "c"], [good, (3, others + [failure("b")])]) == "a c 200"
}

test "the last supplier gets the longest wait when it starts to time out" {
  expect after(["a"], [(20, [fare("a", 200, 100)]), (5, [timeout("a")])]) == "a 10000"
  expect after(["a", "b"], [(20, [failure("a"), timeout("b")])]) == "b 10000"
}

test "nobody is asked if everybody keeps failing" {
  expect after(["a", "b"], [(3, [failure("a"), failure("b")])]) == " 10000"
}

test "suppliers that answer with no fares are still asked" {
  nothing = Reply { supplier: "a", after_ms: 100, outcome: :no_fare }
  expect after(["a"], [(20, [nothing])]) == "a 10000"
}
