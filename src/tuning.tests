import ./fares { Price }
import ./helpers { failure, fare, round_of, samples_for, timeout }
import ./model { Seconds }
import ./rounds { Reply, Round }

const names: List<Text> = ["a", "b", "c"]

fn anybody() -> Needs {
  Needs { one_of: List.filled(names.size, true), pinned: List.filled(names.size, false) }
}

// Describes the best plan, as in "a b 400".
fn best(history: [Round], patience: Patience = Patience {}) -> Text {
  plan = patience.best_plan(samples_for(names, history), anybody()) else return "none"
  var words = List<Text>()
  for at, name in names {
    if plan.asks[at] { words.push(name) }
  }

  "{words.join(" ")} {plan.wait_ms}"
}

test "the waits are even steps up to the longest" {
  waits = Patience {}.waits()
  expect waits.size == 50 and waits[..3] == [200, 400, 600] and waits.last() == 10_000
  expect Patience { max_wait_ms: 3 }.waits() == [1, 2, 3]
}

test "a slow supplier is waited for only if its bargains are worth the time" {
  expect best([round_of([fare("a", 200, 100), fare("b", 5200, 94.99)])]) == "a b 5200"
  expect best([round_of([fare("a", 200, 100), fare("b", 5200, 95.01)])]) == "a 200"
}

test "the value of a second moves the choice" {
  history = [round_of([fare("a", 200, 100), fare("b", 5200, 70)])]
  expect best(history, Patience { value_of_second: 10 }) == "a 200"
  expect best(history, Patience { value_of_second: 0 }) == "a b 5200"
}

test "a bargain that a faster supplier also has isn't waited for" {
  history = [round_of([fare("a", 200, 100), fare("b", 5000, 60), fare("c", 900, 60)])]
  expect best(history) == "a c 1000"
}

test "a supplier with no bargains is dropped if it holds up pages that could have been shown" {
  history = [
    round_of([fare("a", 200, 100), fare("b", 2000, 150)]),
    round_of([fare("a", 4000, 100), fare("b", 2000, 150)]),
  ]
  expect best(history) == "a 4000"
}

test "two equally slow suppliers are dropped, though dropping one alone would save nothing" {
  slow: List<Reply> = [fare("a", 4000, 150), fare("b", 4000, 150)]
  history = [200, 200, 5000].map(after_ms => round_of(slow + [fare("c", after_ms, 100)]))
  expect best(history) == "c 5000"
}

test "a supplier that's usually quick is cut off when it isn't" {
  quick = round_of([fare("a", 200, 100), fare("b", 500, 80)])
  expect best([quick, quick, round_of([fare("a", 200, 100), timeout("b")])]) == "a b 600"
}

test "a lone supplier is waited for, however much time is worth, apart from rare stragglers" {
  patience = Patience { value_of_second: 1000 }
  usual = round_of([fare("a", 3000, 100)])
  straggler = round_of([fare("a", 9000, 100)])
  expect best(List.filled(48, usual) + [straggler], patience) == "a 9000"
  expect best(List.filled(49, usual) + [straggler], patience) == "a 3000"
}

test "without fares there's no plan" {
  expect best([]) == "none"
  expect best([round_of([failure("a"), timeout("b")])]) == "none"
  expect best([round_of([fare("a", 3000, 100)])], Patience { max_wait_ms: 1000 }) == "none"
}

test "the largest prices and values don't overflow" {
  most = 1_000_000_000_000
  history = List.filled(10_000, round_of([fare("a", 1, 1_000_000_000_000), fare("b", 2, 0.01)]))
  patience = Patience { max_wait_ms: 2, value_of_second: Money.units(most * 100) }
  expect best(history, patience) == "a b 2"
}

type SmallPrice = Price where it <= 9
data Quote { seconds: Seconds, price: SmallPrice }

// Works out the cost from the README's words, in cents, or none if some page is empty.
fn model_cost(history: [[Quote; 3]], asks: [Bool], wait_seconds: Int) -> Int? {
  var cents = 0
  for quotes in history {
    asked = [0, 1, 2].filter(at => asks[at]).map(at => quotes[at])
    shown = try asked.filter(quote => quote.seconds <= wait_seconds).map(quote => quote.price).min()
    lowest = try quotes.map(quote => quote.price).min()
    slowest = try asked.map(quote => quote.seconds).max()
    cents += (shown - lowest).units + 100 * min(slowest, wait_seconds)
  }

  cents
}

test "the plan leaves no page empty, and is as good as asking everybody for any time" (
  first: [Quote; 3],
  rest: List<[Quote; 3]>,
) {
  quotes = [first] + rest
  history = quotes.map(round => {
    round_of([0, 1, 2].map(at => fare(names[at], round[at].seconds * 1000, round[at].price)))
  })

  patience = Patience { max_wait_ms: 50_000, max_empty_percent: 0 }
  plan = patience.best_plan(samples_for(names, history), anybody()) else panic("there are fares")
  cost = model_cost(quotes, plan.asks, plan.wait_ms / 1000) else panic("a page is empty")
  for seconds in 1..=5 {
    if model_cost(quotes, [true, true, true], seconds) is some(other) { expect cost <= other }
  }
}
