import ./helpers { failure, fare, round_of, samples_for, timeout }

fn estimate_for(history: [Round], asks: [Bool], wait_ms: Millis) -> Estimate {
  estimate(samples_for(["a", "b"], history), Plan { asks: copy asks, wait_ms })
}

test "a bargain is forfeited unless its supplier is asked and waited for" {
  history = [round_of([fare("a", 200, 100), fare("b", 3000, 70)])]
  expect estimate_for(history, [true, true], 2999) == Estimate { forfeited: 30, waited_ms: 2999 }
  expect estimate_for(history, [true, true], 3000) == Estimate { waited_ms: 3000 }
  expect estimate_for(history, [true, true], 9000) == Estimate { waited_ms: 3000 }
  expect estimate_for(history, [true, false], 9000) == Estimate { forfeited: 30, waited_ms: 200 }
}

test "a page that's shown before any fare is empty, and forfeits the round's whole spread" {
  history = [round_of([fare("a", 200, 100), fare("b", 3000, 70)])]
  expect estimate_for(history, [true, true], 100)
    == Estimate { forfeited: 30, empty_pages: 1, waited_ms: 100 }
}

test "offers of different rounds aren't compared" {
  history = [
    round_of([fare("a", 200, 500), failure("b")]),
    round_of([fare("a", 200, 40), fare("b", 3000, 40)]),
  ]
  expect estimate_for(history, [true, false], 200) == Estimate { waited_ms: 400 }
}

test "a round with no fares only costs time" {
  history = [round_of([failure("a"), timeout("b")])]
  expect estimate_for(history, [true, true], 800) == Estimate { waited_ms: 800 }
}

test "a supplier that can't be chosen doesn't set the price to beat" {
  history = [round_of([fare("a", 200, 100), fare("gone", 100, 1)]), round_of([timeout("gone")])]
  expect samples_for(["a", "b"], history).size == 1
  expect estimate_for(history, [true, true], 200) == Estimate { waited_ms: 200 }
}

test "waiting longer never forfeits more" (
  replies: List<(Millis, Price, Millis, Price?)>,
  asks: [Bool; 2],
  one: Millis,
  other: Millis,
) {
  history = replies.map(((a_ms, a_price, b_ms, b_price)) => round_of([
    fare("a", a_ms, a_price),
    if b_price is some(price) { fare("b", b_ms, price) } else { timeout("b") },
  ]))
  shorter = estimate_for(history, asks, min(one, other))
  longer = estimate_for(history, asks, max(one, other))
  expect 0 <= longer.forfeited <= shorter.forfeited
  expect longer.empty_pages <= shorter.empty_pages
  expect estimate_for(history, [true, true], 3_600_000).forfeited == 0
}
