import ./config { Terms }
import ./fares { Percent }
import ./helpers { Story, config_with, failure, fare, no_fare, region_after, timeout }
import ./model {
  BusyResponses, DrawnTerms, Response, Responses, Seconds, believed, compared_for_row, five_names,
  five_responses, has_had_fare, model_pages, story_of, model_candidates,
}
import ./rounds { Reply }

// Describes the row that these rounds give, as in "a b 400".
fn row_after(names: [Str], story: [(Int, List<Reply>)], terms: Terms = Terms {}) -> Text {
  setup = config_with(names, terms)
  decision = decide(setup, region_after(setup, story))
  "{decision.ask.map(member => member.name).join(" ")} {decision.wait_ms}"
}

fn fast_a_slow_b() -> List<Reply> { [fare("a", 200, 100), fare("b", 7000, 100)] }

test "everybody is asked for the longest wait until there are enough rounds" {
  expect row_after(["a", "b"], []) == "a b 10000"
  expect row_after(["a", "b"], [(9, fast_a_slow_b())]) == "a b 10000"
  expect row_after(["a", "b"], [(10, fast_a_slow_b())]) == "a 200"
}

test "a slow supplier is asked and waited for as soon as the fast one stops working" {
  outage: List<Reply> = [failure("a"), fare("b", 7000, 100)]
  expect row_after(["a", "b"], [(99, fast_a_slow_b()), (1, outage)]) == "a b 7000"
}

test "the page isn't left with only a supplier that has just stopped working" {
  others: List<Reply> = [fare("b", 7000, 100), fare("c", 3000, 100)]
  story = [(99, others + [fare("a", 200, 100)]), (1, others + [failure("a")])]
  expect row_after(["a", "b", "c"], story) == "a c 3000"
}

test "a benched supplier isn't asked, whatever its bargains were" {
  others: List<Reply> = [fare("a", 200, 100), fare("c", 200, 100)]
  good = (50, others + [fare("b", 400, 10)])
  expect row_after(["a", "b", "c"], [good, (2, others + [failure("b")])]) == "a b c 400"
  expect row_after(["a", "b", "c"], [good, (3, others + [failure("b")])]) == "a c 200"
  expect row_after(["a", "b", "c"], [good, (3, others + [timeout("b")])]) == "a c 200"
}

test "the last supplier gets the longest wait when it starts to time out" {
  expect row_after(["a"], [(20, [fare("a", 200, 100)]), (5, [timeout("a")])]) == "a 10000"
  expect row_after(["a", "b"], [(20, [failure("a"), timeout("b")])]) == "b 10000"
}

test "nobody is asked if everybody keeps failing" {
  expect row_after(["a", "b"], [(3, [failure("a"), failure("b")])]) == " 10000"
}

test "suppliers that answer with no fares are still asked" {
  nothing = Reply { supplier: "a", after_ms: 100, outcome: :no_fare }
  expect row_after(["a"], [(20, [nothing])]) == "a 10000"
}

// ## Suppliers that missed a search, but aren't benched

test "a supplier's bargains count until it's benched" {
  fast = fare("fast", 300, 150)
  names: [Str] = ["fast", "cheap"]
  good: List<Reply> = [fast, fare("cheap", 900, 100)]
  expect row_after(names, [(9, good), (1, [fast, failure("cheap")])]) == "fast cheap 1000"
  expect row_after(names, [(8, good), (2, [fast, timeout("cheap")])]) == "fast cheap 1000"
  expect row_after(names, [(7, good), (3, [fast, failure("cheap")])]) == "fast 400"
}

test "a supplier that missed a search is only asked if it's worth it" {
  fast = fare("fast", 300, 150)
  good: List<Reply> = [fast, fare("laggard", 8000, 200)]
  bad: List<Reply> = [fast, failure("laggard")]
  expect row_after(["fast", "laggard"], [(9, good), (1, bad)]) == "fast 400"

  story = [(9, good + [fare("cheap", 900, 100)]), (1, bad + [failure("cheap")])]
  expect row_after(["fast", "cheap", "laggard"], story) == "fast cheap 1000"
}

test "the only working supplier is waited for, beside a better one that missed a search" {
  laggard: List<Reply> = [fare("laggard", 8000, 200)]
  story = [(9, laggard + [fare("fast", 300, 150)]), (1, laggard + [failure("fast")])]
  expect row_after(["fast", "laggard"], story) == "fast laggard 8000"
}

test "the supplier with most of the fares is asked beside two that are working" {
  best = fare("main", 300, 100)
  story: Story = [
    (1, [best, fare("a", 2000, 120), no_fare("b", 2000)]),
    (1, [best, no_fare("a", 2000), fare("b", 2000, 120)]),
    (7, [best, no_fare("a", 2000), no_fare("b", 2000)]),
    (1, [failure("main"), no_fare("a", 2000), no_fare("b", 2000)]),
  ]
  expect row_after(["main", "a", "b"], story) == "main a b 2000"
}

test "a row isn't tuned if every choice leaves too many pages empty" {
  // Rounds like these are left when max_wait_ms is lowered.
  late: List<Reply> = [fare("a", 12_000, 100), no_fare("b", 500)]
  expect row_after(["a", "b"], [(9, late), (1, [failure("a"), fare("b", 500, 100)])]) == "a b 10000"
}

test "a row isn't built around working suppliers that have no fares, or too few rounds" {
  good: List<Reply> = [fare("a", 200, 100)]
  bad: List<Reply> = [failure("a")]
  nothing: List<Reply> = [no_fare("b", 100), no_fare("c", 100)]
  newcomers: List<Reply> = [fare("b", 3000, 100), fare("c", 3000, 100)]
  for story in [[(99, good + nothing), (1, bad + nothing)], [(99, good), (1, bad + newcomers)]] {
    expect row_after(["a", "b"], story) == "a b 10000"
    expect row_after(["a", "b", "c"], story) == "a b c 10000"
  }
}

test "newcomers don't need rounds of their own if the cheapest choice asks one of them" {
  newcomers: List<Reply> = [failure("a"), fare("b", 200, 80), fare("c", 3000, 100)]
  expect row_after(["a", "b", "c"], [(99, [fare("a", 200, 100)]), (1, newcomers)]) == "a b 200"
}

// ## The wait limit

const two_seconds = Terms { wait_limit_ms: 2000 }

test "the limit is an untuned row's wait, and what the 50 waits divide" {
  replies: List<Reply> = [fare("fast", 300, 150), fare("slow", 5000, 100)]
  expect row_after(["fast", "slow"], [(9, replies)], two_seconds) == "fast slow 2000"
  expect row_after(["fast", "slow"], [(10, replies)], two_seconds) == "fast 320"
  expect row_after(["fast", "slow"], [(10, replies)]) == "fast slow 5000"
}

test "the limit holds even for the only working supplier" {
  expect row_after(["a"], [(10, [fare("a", 2001, 100)])], two_seconds) == "a 2000"
  outage: List<Reply> = [failure("a"), fare("b", 7000, 100)]
  expect row_after(["a", "b"], [(99, fast_a_slow_b()), (1, outage)], two_seconds) == "a b 2000"
}

test "fares that come after the limit count toward the empty pages" {
  (soon, late) = (fare("a", 300, 100), fare("a", 3000, 100))
  expect row_after(["a"], [(1, [late]), (49, [soon])], two_seconds) == "a 320"
  expect row_after(["a"], [(1, [late]), (48, [soon])], two_seconds) == "a 2000"
}

test "only a fare within the limit lets another supplier be benched for slowness" {
  (after_ms, row) = each((2000, "b 2000"), (2001, "a b 2000"))
  story: Story = [(10, [timeout("a"), fare("b", after_ms, 100)])]
  expect row_after(["a", "b"], story, two_seconds) == row
}

test "with no limit, even a fare slower than max_wait_ms lets another supplier be benched" {
  story: Story = [(10, [timeout("a"), fare("b", 12_000, 100)])]
  expect row_after(["a", "b"], story) == "b 10000"
  expect row_after(["a", "b"], story, Terms { wait_limit_ms: 10_000 }) == "a b 10000"
}

// ## Watched suppliers

const watching_new = Terms { watched: ["new"] }

test "a watched supplier's rounds don't count toward min_rounds" {
  new: List<Reply> = [fare("new", 100, 1)]
  both = new + [fare("a", 300, 100)]
  expect row_after(["a", "new"], [(20, new), (9, both)], watching_new) == "a 10000"
  expect row_after(["a", "new"], [(20, new), (10, both)], watching_new) == "a 400"
}

test "the only working supplier is still waited for beside a watched one" {
  new: List<Reply> = [fare("new", 100, 1)]
  outage = new + [failure("a"), fare("b", 7000, 100)]
  story = [(99, new + fast_a_slow_b()), (1, outage)]
  expect row_after(["a", "b", "new"], story, watching_new) == "a b 7000"
}

// ## Pinned suppliers

const pinning_partner = Terms { pinned: ["partner"] }

test "a pinned supplier is asked, though it never had a fare within the wait" {
  partner = each(fare("partner", 5000, 150), no_fare("partner", 100), timeout("partner"))
  story: Story = [(10, [fare("a", 300, 100), partner])]
  expect row_after(["a", "partner"], story) == "a 400"
  expect row_after(["a", "partner"], story, pinning_partner) == "a partner 400"
}

test "the row is chosen with a pinned supplier's fares counted" {
  story: Story = [(10, [fare("a", 300, 100), fare("partner", 5000, 90)])]
  expect row_after(["a", "partner"], story, pinning_partner) == "a partner 5000"
}

test "the row is chosen with a pinned supplier's time counted, which makes a long wait cost more" {
  others: List<Reply> = [fare("b", 200, 101), timeout("partner")]
  story = [(9, others + [fare("a", 200, 100)]), (1, others + [fare("a", 5000, 91)])]
  expect row_after(["a", "b", "partner"], story) == "a b 5000"
  expect row_after(["a", "b", "partner"], story, pinning_partner) == "a b partner 200"
}

test "a pinned supplier may be all that the row asks" {
  others: List<Reply> = [fare("a", 2000, 150), fare("b", 2000, 150)]
  story = [(4, others + [fare("partner", 200, 100)]), (6, others + [fare("partner", 3000, 100)])]
  expect row_after(["a", "b", "partner"], story, pinning_partner) == "partner 3000"
}

test "asking a pinned supplier that works doesn't stand in for waiting for one that does" {
  others: List<Reply> = [fare("b", 3000, 100), fare("partner", 7000, 100)]
  story = [(99, others + [fare("a", 200, 100)]), (1, others + [failure("a")])]
  expect row_after(["a", "b", "partner"], story, pinning_partner) == "a b partner 3000"
}

test "a pinned supplier is waited for while it's the only one working" {
  partner: List<Reply> = [fare("partner", 7000, 100)]
  story = [(99, partner + [fare("a", 200, 100)]), (1, partner + [failure("a")])]
  expect row_after(["a", "partner"], story, pinning_partner) == "a partner 7000"
}

// ## Misprices

test "one misprice in 100 rounds isn't waited for, even while another supplier has missed a search" {
  (fast, other) = (fare("fast", 300, 600), fare("other", 500, 610))
  slow = fare("slow", 4000, 620)
  last: List<Reply> = each([fast, other, slow], [fast, failure("other"), slow])
  var setup = config_with(["fast", "other", "slow"])
  region = region_after(setup, [
    (1, [fast, other, fare("slow", 4000, 6.20)]),
    (98, [fast, other, slow]),
    (1, last),
  ])
  expect decide(setup, region).wait_ms == 4000

  setup.patience.misprice_below_percent = 50
  expect decide(setup, region).wait_ms == 400
}

test "a misprice from a pinned supplier doesn't stand in for waiting for one that works" {
  others: List<Reply> = [fare("b", 3000, 100), fare("c", 3000, 100), fare("partner", 100, 1)]
  setup = config_with(["a", "b", "c", "partner"], pinning_partner, misprice_below_percent: 50)
  region = region_after(setup, [(99, others + [fare("a", 200, 100)]), (1, others + [failure("a")])])
  expect decide(setup, region).wait_ms == 3000
}

// ## Any rounds at all

test "whoever missed a search, a tuned row leaves few pages empty and wastes no bargains or time" (
  history: Responses,
  max_empty_percent: Percent,
  max_wait_seconds: Seconds,
) {
  expect_good_rows(
    history,
    Patience { max_wait_ms: max_wait_seconds * 1000, max_empty_percent },
    Terms {},
  )
}

test "a tuned row keeps to any terms, leaves few pages empty and wastes no bargains or time" (
  history: Responses,
  max_empty_percent: Percent,
  drawn: DrawnTerms,
) {
  expect_good_rows(history, Patience { max_wait_ms: 5000, max_empty_percent }, drawn.terms())
}

test "with misprices, a tuned row leaves few pages empty and wastes no bargains or time" (
  history: BusyResponses,
  misprice_below_percent: Percent,
  drawn: DrawnTerms,
) {
  expect_good_rows(
    five_responses(history),
    Patience { max_wait_ms: 5000, misprice_below_percent },
    drawn.terms(),
  )
}

// The region as it would be if each misprice had been an answer with no offers.
fn without_misprices(setup: Config, region: Region) -> Region {
  region_after(setup, region.history.map(round => {
    watched = round.replies.filter(reply => region.terms.watched.has(reply.supplier))
    others = believed(round, compared_for_row(region), setup.patience.misprice_below_percent)
    (1, others + watched)
  }))
}

fn expect_good_rows<n>(history: [[Response; n]], patience: Patience, terms: Terms) {
  percent = patience.misprice_below_percent
  var setup = config_with(five_names[..n], terms)
  setup.patience = patience
  setup.sampling.min_rounds = 2
  for_row = Patience { ..patience, max_wait_ms: terms.wait_limit_ms else patience.max_wait_ms }

  for done in 1..=history.size {
    region = region_after(setup, story_of(history[..done]))
    row = decide(setup, region)
    candidates = model_candidates(region)
    expect row.ask.all(member => candidates.has(member))
    expect candidates.all(member => row.ask.has(member) or not terms.pinned.has(member.name))
    if not row.is_tuned {
      expect row.ask == candidates and row.wait_ms == for_row.max_wait_ms
      continue
    }

    pages = model_pages(region, row.ask, row.wait_ms, percent)
    expect pages.empty * 100 <= pages.with_fare * patience.max_empty_percent
    for wait_ms in [row.wait_ms, for_row.max_wait_ms] {
      expect pages.cost_cents() <= model_pages(region, candidates, wait_ms, percent).cost_cents()
    }

    // The only working supplier gets as long as it would if the region had no others.
    var least_ms = 0
    if candidates.filter(member => member.health.is_working) is [only] {
      alone = Config { ..config_with([only.name]), patience: for_row, sampling: setup.sampling }

      var by_itself = without_misprices(setup, region)
      by_itself.adapt(alone, "eu")
      least_ms = decide(alone, by_itself).wait_ms
      expect row.ask.has(only) and row.wait_ms >= least_ms
    }

    expect row.wait_ms == for_row.waits().first_where(wait_ms => {
      sooner = model_pages(region, row.ask, wait_ms, percent)
      wait_ms >= least_ms
        and (sooner.forfeited_cents, sooner.empty) == (pages.forfeited_cents, pages.empty)
        and row.ask.all(
          member => terms.pinned.has(member.name) or has_had_fare(region, member, wait_ms, percent)
        )
        and row.ask.any(
          member => member.health.is_working and has_had_fare(region, member, wait_ms, percent)
        )
    })
  }
}

type FewRounds = Int where 1 <= it <= 6

fn rounds_answered_by(members: [Member], history: [[Response; 3]]) -> Int {
  history.count(
    responses => (any at, response in responses {
      members.any(member => member.name == five_names[at])
        and response is not :gives_error | :times_out | :times_out_early(_)
    })
  )
}

test "min_rounds holds a row back until that many rounds are answered, and does nothing else" (
  history: Responses,
  drawn: DrawnTerms,
  min_rounds: FewRounds,
) {
  var eager = config_with(five_names[..3], drawn.terms())
  eager.sampling.min_rounds = 1
  var setup = copy eager
  setup.sampling.min_rounds = min_rounds

  for done in 1..=history.size {
    region = region_after(setup, story_of(history[..done]))
    candidates = model_candidates(region)
    working = candidates.filter(member => member.health.is_working)

    // The only working supplier needs rounds of its own.
    counted = if working.size == 1 { working } else { candidates }
    if rounds_answered_by(counted, history[..done]) < min_rounds {
      expect not decide(setup, region).is_tuned
    } else if rounds_answered_by(working, history[..done]) >= min_rounds {
      expect decide(setup, region) == decide(eager, region)
    }
  }
}

test "the row is what it would be if each misprice had been an answer with no offers" (
  history: BusyResponses,
  percent: Percent,
  drawn: DrawnTerms,
) {
  var trusting = config_with(five_names, drawn.terms())
  trusting.sampling.min_rounds = 1

  // Time is cheap enough here for even a small saving to be waited for.
  trusting.patience.value_of_second = 0.01
  var doubting = copy trusting
  doubting.patience.misprice_below_percent = percent

  quoted = region_after(doubting, story_of(five_responses(history)))

  // Benching still takes a misprice for a fare, so it can bench a slow supplier that honest answers
  // wouldn't. `expect_good_rows` covers those rows.
  honest = without_misprices(doubting, quoted)
  if honest.candidates() == quoted.candidates() {
    expect decide(doubting, quoted) == decide(trusting, honest)
  }
}
