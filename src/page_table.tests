import ./config { Terms }
import ./helpers { config_with, failure, fare, repeat, round_of, start, timeout }
import ./model { DrawnTerms, Responses }

test "a row names both kinds of benched supplier, but not one that's just left out" {
  setup = config_with(["slow", "good", "dear", "broken"])
  var region = Region.new(setup, "eu")
  replies = [timeout("slow"), fare("good", 300, 80), fare("dear", 5000, 90), failure("broken")]
  repeat(edit region, setup, 9, replies)
  region.record(setup, round_of(replies, start + 1h), start)

  expect row_for(setup, region) == Row {
    ask: ["good"],
    wait_ms: 400,
    benched: ["slow", "broken"],
    is_tuned: true,
    sampled_at: start + 1h,
  }
}

test "a watched supplier is in neither list, however it does" {
  setup = config_with(["good", "new"], Terms { watched: ["new"] })
  var region = Region.new(setup, "eu")
  newcomer = each(fare("new", 100, 1), timeout("new"), failure("new"))
  for round in 1..=10 {
    repeat(edit region, setup, 1, [fare("good", 300, 80), newcomer])
    row = row_for(setup, region)
    expect row.ask == ["good"] and row.benched.is_empty()
    expect row.wait_ms == if round < 10 { 10_000 } else { 400 }
  }
}

test "the row is what the same rounds would give if the region didn't have its watched suppliers" (
  history: Responses,
  drawn: DrawnTerms,
) {
  names: [Str] = ["a", "b", "c"]
  terms = drawn.terms()
  others = names.filter(name => not terms.watched.has(name))
  var setup = config_with(names, terms)
  var smaller = config_with(others, Terms { ..terms, watched: [] })
  setup.sampling = config.Sampling { min_rounds: 2, max_rounds: 6 }
  smaller.sampling = setup.sampling

  var region = Region.new(setup, "eu"), without = Region.new(smaller, "eu")
  for responses in history {
    // As in a run, a benched supplier sits some rounds out.
    replies = [0, 1, 2]
      .filter(
        at => region.rounds_done % 2 == 0 or not region.standing(region.members[at]).is_benched()
      )
      .map(at => responses[at].reply(names[at]))
    repeat(edit region, setup, 1, replies)
    repeat(edit without, smaller, 1, replies.filter(reply => others.has(reply.supplier)))
    expect row_for(setup, region) == row_for(smaller, without)
  }
}
