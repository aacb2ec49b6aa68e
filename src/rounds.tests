fn reply(supplier: Str, outcome: Outcome) -> Reply { Reply { supplier, after_ms: 100, outcome } }

test "a bargain saves the gap to the next best offer" {
  replies = [reply("a", :fare(120)), reply("b", :fare(80)), reply("c", :fare(95.50))]
  expect find_bargain(replies) == Bargain { supplier: "b", saving: 15.50 }
}

test "a price that two suppliers offer is nobody's bargain" {
  replies = [reply("a", :fare(80)), reply("b", :fare(120)), reply("c", :fare(80))]
  expect find_bargain(replies) is none
}

test "a tie for second place doesn't spoil a bargain, however small" {
  replies = [reply("a", :fare(80)), reply("b", :fare(80)), reply("c", :fare(79.99))]
  expect find_bargain(replies) == Bargain { supplier: "c", saving: 0.01 }
}

test "a fare that nobody else has is a bargain, with no saving to measure" {
  replies = [reply("a", :timed_out), reply("b", :fare(80)), reply("c", :no_fare)]
  expect find_bargain(replies) == Bargain { supplier: "b", saving: none }
}

test "a round with no fares has no bargain" {
  expect find_bargain([reply("a", :failed("status 500"))]) is none
  expect find_bargain([]) is none
}
