import ./config { Terms }
import ./helpers { config_with, failure, fare, region_after, repeat, round_of, start, timeout }
import ./model { DrawnTerms, Responses, replies_of }
import ./rounds { Reply }

test "a row names both kinds of benched supplier, but not one that's just left out" {
  setup = config_with(["slow", "good", "dear", "broken"])
  replies: List<Reply> = [
    timeout("slow"),
    fare("good", 300, 80),
    fare("dear", 5000, 90),
    failure("broken"),
  ]
  var region = region_after(setup, [(9, replies)])
  region.record(setup, round_of(replies, start + 1h), start)

  expect row_for(setup, region) == Row {
    ask: ["good"],
    wait_ms: 400,
    benched: ["slow", "broken"],
    is_tuned: true,
    sampled_at: start + 1h,
  }
}

test "a watched supplier is in neither list, however it does" {
  setup = config_with(["good", "new"], Terms { watched: ["new"] })
  newcomer = each(fare("new", 100, 1), timeout("new"), failure("new"))
  for round in 1..=10 {
    row = row_for(setup, region_after(setup, [(round, [fare("good", 300, 80), newcomer])]))
    expect row.ask == ["good"] and row.benched.is_empty()
    expect row.wait_ms == if round < 10 { 10_000 } else { 400 }
  }
}

test "the row is what the same rounds would give if the region didn't have its watched suppliers" (
  history: Responses,
  drawn: DrawnTerms,
) {
  names: [Str] = ["a", "b", "c"]
  terms = drawn.terms()
  others = names.filter(name => not terms.watched.has(name))
  var setup = config_with(names, terms)
  var smaller = config_with(others, Terms { ..terms, watched: [] })
  setup.sampling = config.Sampling { min_rounds: 2, max_rounds: 6 }
  smaller.sampling = setup.sampling

  var region = Region.new(setup, "eu"), without = Region.new(smaller, "eu")
  for responses in history {
    // As in a run, a benched supplier sits some rounds out.
    regulars = region.regulars().map(member => member.name)
    replies = replies_of(responses)
      .filter(reply => region.rounds_done % 2 == 0 or regulars.has(reply.supplier))
    repeat(edit region, setup, 1, replies)
    repeat(edit without, smaller, 1, replies.filter(reply => others.has(reply.supplier)))
    expect row_for(setup, region) == row_for(smaller, without)
  }
}
