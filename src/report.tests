import ./config { Terms }
import ./fares { Price }
import ./helpers { Story, config_with, failure, fare, no_fare, region_after, retried, timeout }
import ./model {
  BusyResponses, DrawnTerms, Response, Responses, compared_for_row, is_mispriced, five_names,
  five_responses, model_pages, model_pages_over, model_candidates, story_of,
}
import ./rounds { Reply }

fn report_on(setup: Config, story: [(Int, List<Reply>)]) -> Text {
  for_region(setup, region_after(setup, story))
}

fn five_times(story: Story) -> Story { List.filled(5, story).flat_map(each => each) }

test "the report shows each supplier's bargains, and what each wait forfeits" {
  setup = config_with(["a", "b", "c", "d"])
  story: Story = [
    (3, [fare("a", 300, 100), timeout("b"), timeout("c"), failure("d")]),
    (7, [fare("a", 300, 100), fare("b", 2100, 70), fare("c", 8000, 69)]),
    (10, [fare("a", 300, 100), fare("b", 2100, 80), fare("c", 8000, 90)]),
  ]

  expect report_on(setup, story) == """
    Region eu, from 20 rounds, in EUR
    The page asks a, b, and waits up to 2200 ms.

    Supplier  Standing             Answered  Median ms  Bargains  They saved
    a         active               20 of 20        300         3        0.00
    b         active               17 of 20       2100        10      100.00
    c         active               17 of 20       8000         7        7.00
    d         benched for failing    0 of 3          -         0        0.00

    Savings forfeited per search. A wait that isn't listed forfeits no more than the one before it.
    Wait ms  Forfeited   No fare  Mean wait ms  Asking
        200      20.85  20 of 20           200  all active
        400      20.85   0 of 20           400  all active
       2200       0.35   0 of 20          2200  all active
       8000       0.00   0 of 20          8000  all active
       2200       0.35   0 of 20          2115  the table's choice

    """
}

test "with no fares there's nothing to estimate" {
  setup = config_with(["a"])
  expect report_on(setup, []).contains("waits up to 10000 ms. This isn't tuned.")
  printed = report_on(setup, [(3, [failure("a")])])
  expect printed.contains("nobody to ask")
  expect not printed.contains("Forfeited")
}

test "one error from the supplier with most of the fares leaves no page empty" {
  setup = config_with(["main", "niche"])
  story: Story = [
    (1, [fare("main", 300, 100), fare("niche", 500, 90)]),
    (8, [fare("main", 300, 100), no_fare("niche", 500)]),
    (1, [failure("main"), no_fare("niche", 500)]),
  ]

  expect report_on(setup, story) == """
    Region eu, from 10 rounds, in EUR
    The page asks main, niche, and waits up to 600 ms.

    Supplier  Standing  Answered  Median ms  Bargains  They saved
    main      active     9 of 10        300         8        0.00
    niche     active    10 of 10        500         1       10.00

    Savings forfeited per search. A wait that isn't listed forfeits no more than the one before it.
    Wait ms  Forfeited  No fare  Mean wait ms  Asking
        200       1.00   9 of 9           200  all active
        400       1.00   0 of 9           400  all active
        600       0.00   0 of 9           500  all active
        600       0.00   0 of 9           500  the table's choice

    """
}

test "after max_wait_ms is raised, an earlier timeout isn't taken for a quick reply" {
  setup = config_with(["main", "hanging"])
  hung = Reply { ..timeout("hanging"), after_ms: 1000 }
  pair: Story = [
    (1, [fare("main", 300, 100), hung]),
    (1, [fare("main", 300, 100), fare("hanging", 300, 99)]),
  ]
  last: Story = [(1, [fare("main", 8000, 100), no_fare("hanging", 300)])]
  expect report_on(setup, five_times(pair) + last).lines()[1]
    == "The page asks main, and waits up to 8000 ms."
}

test "the heading allows for a wait between two of the 50 that forfeits less" {
  setup = config_with(["a", "b"])
  region = region_after(setup, [(10, [fare("a", 200, 100), fare("b", 2100, 70)])])
  expect model_pages(region, region.members, 2100).forfeited_cents == 0

  expect for_region(setup, region).contains("""
    A wait that isn't listed forfeits no more than the one before it.
    Wait ms  Forfeited  No fare  Mean wait ms  Asking
        200      30.00  0 of 10           200  all active
       2200       0.00  0 of 10          2100  all active
    """)
}

test "a row waits no longer than its own suppliers need" {
  setup = config_with(["a", "b", "c"])
  pair: Story = [
    (1, [no_fare("a", 2000), fare("b", 600, 101), fare("c", 3000, 101)]),
    (1, [fare("a", 2000, 105), fare("b", 2000, 100), fare("c", 200, 102)]),
  ]

  expect report_on(setup, five_times(pair)) == """
    Region eu, from 10 rounds, in EUR
    The page asks b, and waits up to 2000 ms.

    Supplier  Standing  Answered  Median ms  Bargains  They saved
    a         active    10 of 10       2000         0        0.00
    b         active    10 of 10       2000         5       10.00
    c         active    10 of 10       3000         0        0.00

    Savings forfeited per search. A wait that isn't listed forfeits no more than the one before it.
    Wait ms  Forfeited  No fare  Mean wait ms  Asking
        200       1.00  5 of 10           200  all active
        600       1.00  0 of 10           600  all active
       2000       0.00  0 of 10          2000  all active
       2000       0.00  0 of 10          1300  the table's choice

    """
}

// ## Rounds that nobody answered

fn outage() -> List<Reply> { [failure("fast"), failure("slow")] }

fn tie() -> List<Reply> { [fare("fast", 80, 100), fare("slow", 900, 100)] }

test "rounds that nobody answered don't count toward min_rounds" {
  expect report_on(config_with(["fast", "slow"]), [(9, outage()), (1, tie())]) == """
    Region eu, from 10 rounds, in EUR
    The page asks fast, slow, and waits up to 10000 ms. This isn't tuned.

    Supplier  Standing  Answered  Median ms  Bargains  They saved
    fast      active     1 of 10         80         0        0.00
    slow      active     1 of 10        900         0        0.00

    Savings forfeited per search. A wait that isn't listed forfeits no more than the one before it.
    Wait ms  Forfeited  No fare  Mean wait ms  Asking
        200       0.00   0 of 1            65  all active
      10000       0.00   0 of 1           135  the table's choice

    """
}

test "an answer with no offers or on a retry counts toward min_rounds, and all rounds are replayed" {
  story: Story = [
    (2, outage()),
    (1, tie()),
    (1, [no_fare("fast", 80), failure("slow")]),
    (1, tie()),
    (1, [retried(fare("fast", 160, 100)), failure("slow")]),
    (6, tie()),
  ]
  expect report_on(config_with(["fast", "slow"]), story) == """
    Region eu, from 12 rounds, in EUR
    The page asks fast, and waits up to 200 ms.

    Supplier  Standing  Answered  Median ms  Bargains  They saved
    fast      active     9 of 12         80         1        0.00
    slow      active     8 of 12        900         0        0.00

    Savings forfeited per search. A wait that isn't listed forfeits no more than the one before it.
    Wait ms  Forfeited  No fare  Mean wait ms  Asking
        200       0.00   0 of 8           161  all active
        200       0.00   0 of 8            81  the table's choice

    """
}

// ## Retries

test "a supplier that only answers retries isn't asked, though its bargains are listed" {
  setup = config_with(["flaky", "steady"])
  story: Story = [(10, [retried(fare("flaky", 300, 100)), fare("steady", 900, 150)])]

  expect report_on(setup, story) == """
    Region eu, from 10 rounds, in EUR
    The page asks steady, and waits up to 1000 ms.

    Supplier  Standing  Answered  Median ms  Bargains  They saved
    flaky     active     0 of 10          -        10      500.00
    steady    active    10 of 10        900         0        0.00

    Savings forfeited per search. A wait that isn't listed forfeits no more than the one before it.
    Wait ms  Forfeited   No fare  Mean wait ms  Asking
        200       0.00  10 of 10           200  all active
       1000       0.00   0 of 10           900  all active
       1000       0.00   0 of 10           900  the table's choice

    """
}

test "a retry's fare is neither on the page nor the price to beat" {
  setup = config_with(["flaky", "steady"])
  steady = fare("steady", 900, 150)
  story: Story = [
    (4, [fare("flaky", 300, 100), steady]),
    (1, [retried(fare("flaky", 380, 100)), steady]),
    (5, [fare("flaky", 300, 100), steady]),
  ]

  expect report_on(setup, story) == """
    Region eu, from 10 rounds, in EUR
    The page asks flaky, steady, and waits up to 1000 ms.

    Supplier  Standing  Answered  Median ms  Bargains  They saved
    flaky     active     9 of 10        300        10      500.00
    steady    active    10 of 10        900         0        0.00

    Savings forfeited per search. A wait that isn't listed forfeits no more than the one before it.
    Wait ms  Forfeited   No fare  Mean wait ms  Asking
        200      45.00  10 of 10           200  all active
        400       0.00   1 of 10           400  all active
       1000       0.00   0 of 10           900  all active
       1000       0.00   0 of 10           900  the table's choice

    """
}

test "a retry holds the page up, but isn't waited for" {
  setup = config_with(["only"])
  first_try: List<Reply> = [fare("only", 300, 100)]
  retry: List<Reply> = [retried(fare("only", 5000, 100))]

  expect report_on(setup, [(3, first_try), (1, retry), (5, first_try), (1, retry)]) == """
    Region eu, from 10 rounds, in EUR
    The page asks only, and waits up to 400 ms.

    Supplier  Standing  Answered  Median ms  Bargains  They saved
    only      active     8 of 10        300        10        0.00

    Savings forfeited per search. A wait that isn't listed forfeits no more than the one before it.
    Wait ms  Forfeited  No fare  Mean wait ms  Asking
        200       0.00   8 of 8           200  all active
        400       0.00   0 of 8           320  all active
        400       0.00   0 of 8           320  the table's choice

    """
}

// ## The bench

test "the only source of fares isn't benched beside a supplier that never has an offer" {
  setup = config_with(["main", "bare"])
  story: Story = [
    (7, [fare("main", 900, 100), no_fare("bare", 100)]),
    (3, [timeout("main"), no_fare("bare", 100)]),
  ]

  expect report_on(setup, story) == """
    Region eu, from 10 rounds, in EUR
    The page asks main, bare, and waits up to 10000 ms. This isn't tuned.

    Supplier  Standing  Answered  Median ms  Bargains  They saved
    main      active     7 of 10        900         7        0.00
    bare      active    10 of 10        100         0        0.00

    Savings forfeited per search. A wait that isn't listed forfeits no more than the one before it.
    Wait ms  Forfeited  No fare  Mean wait ms  Asking
        200       0.00   7 of 7           200  all active
       1000       0.00   0 of 7           930  all active
      10000       0.00   0 of 7          3630  the table's choice

    """
}

test "the only source of fares isn't benched beside a supplier whose fares all took a retry" {
  setup = config_with(["main", "flaky"])
  flaky = retried(fare("flaky", 300, 120))
  story: Story = [(7, [fare("main", 900, 100), flaky]), (3, [timeout("main"), flaky])]

  expect report_on(setup, story) == """
    Region eu, from 10 rounds, in EUR
    The page asks main, flaky, and waits up to 10000 ms. This isn't tuned.

    Supplier  Standing  Answered  Median ms  Bargains  They saved
    main      active     7 of 10        900         7      140.00
    flaky     active     0 of 10          -         3        0.00

    Savings forfeited per search. A wait that isn't listed forfeits no more than the one before it.
    Wait ms  Forfeited  No fare  Mean wait ms  Asking
        200       0.00   7 of 7           200  all active
       1000       0.00   0 of 7           930  all active
      10000       0.00   0 of 7          3630  the table's choice

    """
}

test "one first-try fare from a working supplier is enough to bench a slow one" {
  setup = config_with(["main", "niche"])
  story: Story = [
    (1, [fare("main", 900, 100), fare("niche", 500, 90)]),
    (6, [fare("main", 900, 100), no_fare("niche", 500)]),
    (3, [timeout("main"), no_fare("niche", 500)]),
  ]

  expect report_on(setup, story) == """
    Region eu, from 10 rounds, in EUR
    The page asks niche, and waits up to 600 ms.

    Supplier  Standing              Answered  Median ms  Bargains  They saved
    main      benched for slowness   7 of 10        900         6        0.00
    niche     active                10 of 10        500         1       10.00

    Savings forfeited per search. A wait that isn't listed forfeits no more than the one before it.
    Wait ms  Forfeited  No fare  Mean wait ms  Asking
        200       0.00   1 of 1           200  all active
        600       0.00   0 of 1           500  all active
        600       0.00   0 of 1           500  the table's choice

    """
}

// ## Terms

test "a watched supplier has its bargains, but isn't in the row or the table of waits" {
  setup = config_with(["fast", "newcomer"], Terms { watched: ["newcomer"] })
  story: Story = [(10, [fare("fast", 300, 150), fare("newcomer", 900, 100)])]

  expect report_on(setup, story) == """
    Region eu, from 10 rounds, in EUR
    The page asks fast, and waits up to 400 ms.

    Supplier  Standing  Answered  Median ms  Bargains  They saved
    fast      active    10 of 10        300         0        0.00
    newcomer  watched   10 of 10        900        10      500.00

    Savings forfeited per search. A wait that isn't listed forfeits no more than the one before it.
    Wait ms  Forfeited   No fare  Mean wait ms  Asking
        200       0.00  10 of 10           200  all active
        400       0.00   0 of 10           300  all active
        400       0.00   0 of 10           300  the table's choice

    What the terms cost, counting watched suppliers' fares too.
    Terms    Wait ms  Forfeited  No fare  Mean wait ms  Asking
    with         400      50.00  0 of 10           300  fast
    without     1000       0.00  0 of 10           900  fast, newcomer

    """
}

test "a slow supplier isn't benched for a watched one" {
  setup = config_with(["main", "newcomer"], Terms { watched: ["newcomer"] })
  story: Story = [
    (9, [fare("main", 300, 100), fare("newcomer", 500, 120)]),
    (3, [timeout("main"), fare("newcomer", 500, 120)]),
  ]

  expect report_on(setup, story) == """
    Region eu, from 12 rounds, in EUR
    The page asks main, and waits up to 10000 ms. This isn't tuned.

    Supplier  Standing  Answered  Median ms  Bargains  They saved
    main      active     9 of 12        300         9      180.00
    newcomer  watched   12 of 12        500         3        0.00

    Savings forfeited per search. A wait that isn't listed forfeits no more than the one before it.
    Wait ms  Forfeited  No fare  Mean wait ms  Asking
        200       0.00   9 of 9           200  all active
        400       0.00   0 of 9           325  all active
      10000       0.00   0 of 9          2725  the table's choice

    What the terms cost, counting watched suppliers' fares too.
    Terms    Wait ms  Forfeited  No fare  Mean wait ms  Asking
    with       10000       0.00  3 of 12          2725  main
    without      600      15.00  0 of 12           500  newcomer

    """
}

test "a watched supplier isn't asked even when the others are all benched" {
  setup = config_with(["main", "newcomer"], Terms { watched: ["newcomer"] })
  story: Story = [
    (9, [fare("main", 300, 100), fare("newcomer", 500, 120)]),
    (3, [failure("main"), fare("newcomer", 500, 120)]),
  ]

  expect report_on(setup, story) == """
    Region eu, from 12 rounds, in EUR
    Every supplier is benched or watched, so the page has nobody to ask.

    Supplier  Standing             Answered  Median ms  Bargains  They saved
    main      benched for failing   9 of 12        300         9      180.00
    newcomer  watched              12 of 12        500         3        0.00

    What the terms cost, counting watched suppliers' fares too.
    Terms    Wait ms  Forfeited   No fare  Mean wait ms  Asking
    with       10000       0.00  12 of 12             0  nobody
    without      600       0.00   0 of 12           500  newcomer

    """
}

test "a pinned supplier is asked however slow, unless it keeps failing" {
  setup = config_with(["fast", "cheap", "partner", "down"], Terms { pinned: ["partner", "down"] })
  others: List<Reply> = [fare("fast", 300, 150), fare("cheap", 900, 100)]
  story: Story = [
    (7, others + [fare("partner", 3000, 160), fare("down", 200, 170)]),
    (3, others + [timeout("partner"), failure("down")]),
  ]

  expect report_on(setup, story) == """
    Region eu, from 10 rounds, in EUR
    The page asks fast, cheap, partner, and waits up to 1000 ms.

    Supplier  Standing             Answered  Median ms  Bargains  They saved
    fast      active               10 of 10        300         0        0.00
    cheap     active               10 of 10        900        10      500.00
    partner   active, pinned        7 of 10       3000         0        0.00
    down      benched for failing   7 of 10        200         0        0.00

    Savings forfeited per search. A wait that isn't listed forfeits no more than the one before it.
    Wait ms  Forfeited   No fare  Mean wait ms  Asking
        200      57.00  10 of 10           200  all active
        400      50.00   0 of 10           400  all active
       1000       0.00   0 of 10          1000  all active
       1000       0.00   0 of 10          1000  the table's choice

    What the terms cost, counting watched suppliers' fares too.
    Terms    Wait ms  Forfeited  No fare  Mean wait ms  Asking
    with        1000       0.00  0 of 10          1000  fast, cheap, partner
    without     1000       0.00  0 of 10           900  fast, cheap

    """
}

test "savings that come after the wait limit are still shown, and count as forfeited" {
  setup = config_with(["fast", "slow"], Terms { wait_limit_ms: 2000 })
  story: Story = [(10, [fare("fast", 300, 150), fare("slow", 5000, 100)])]

  expect report_on(setup, story) == """
    Region eu, from 10 rounds, in EUR
    The page asks fast, and waits up to 320 ms.

    Supplier  Standing  Answered  Median ms  Bargains  They saved
    fast      active    10 of 10        300         0        0.00
    slow      active    10 of 10       5000        10      500.00

    Savings forfeited per search. A wait that isn't listed forfeits no more than the one before it.
    Wait ms  Forfeited   No fare  Mean wait ms  Asking
        200      50.00  10 of 10           200  all active
        400      50.00   0 of 10           400  all active
       5000       0.00   0 of 10          5000  all active
        320      50.00   0 of 10           300  the table's choice

    What the terms cost, counting watched suppliers' fares too.
    Terms    Wait ms  Forfeited  No fare  Mean wait ms  Asking
    with         320      50.00  0 of 10           300  fast
    without     5000       0.00  0 of 10          5000  fast, slow

    """
}

test "a slow supplier isn't benched for fares that come after the wait limit" {
  setup = config_with(["fast", "slow"], Terms { wait_limit_ms: 2000 })
  story: Story = [
    (9, [fare("fast", 300, 100), fare("slow", 3000, 120)]),
    (3, [timeout("fast"), fare("slow", 3000, 120)]),
  ]

  expect report_on(setup, story) == """
    Region eu, from 12 rounds, in EUR
    The page asks fast, slow, and waits up to 2000 ms. This isn't tuned.

    Supplier  Standing  Answered  Median ms  Bargains  They saved
    fast      active     9 of 12        300         9      180.00
    slow      active    12 of 12       3000         3        0.00

    Savings forfeited per search. A wait that isn't listed forfeits no more than the one before it.
    Wait ms  Forfeited   No fare  Mean wait ms  Asking
        200      15.00  12 of 12           200  all active
        400       0.00   3 of 12           400  all active
       3000       0.00   0 of 12          3000  all active
       2000       0.00   3 of 12          2000  the table's choice

    What the terms cost, counting watched suppliers' fares too.
    Terms    Wait ms  Forfeited  No fare  Mean wait ms  Asking
    with        2000       0.00  3 of 12          2000  fast, slow
    without     3000      15.00  0 of 12          3000  slow

    """
}

test "under all three terms, a tie still goes to the row that asks more suppliers" {
  terms = Terms { pinned: ["partner"], watched: ["newcomer"], wait_limit_ms: 1500 }
  setup = config_with(["fast", "cheap", "partner", "newcomer"], terms)
  replies: List<Reply> = [
    fare("fast", 300, 150),
    fare("cheap", 900, 140),
    fare("partner", 2500, 130),
    fare("newcomer", 700, 110),
  ]

  expect report_on(setup, [(10, replies)]) == """
    Region eu, from 10 rounds, in EUR
    The page asks fast, cheap, partner, and waits up to 900 ms.

    Supplier  Standing        Answered  Median ms  Bargains  They saved
    fast      active          10 of 10        300         0        0.00
    cheap     active          10 of 10        900         0        0.00
    partner   active, pinned  10 of 10       2500         0        0.00
    newcomer  watched         10 of 10        700        10      200.00

    Savings forfeited per search. A wait that isn't listed forfeits no more than the one before it.
    Wait ms  Forfeited   No fare  Mean wait ms  Asking
        200      20.00  10 of 10           200  all active
        400      20.00   0 of 10           400  all active
       1000      10.00   0 of 10          1000  all active
       2600       0.00   0 of 10          2500  all active
        900      10.00   0 of 10           900  the table's choice

    What the terms cost, counting watched suppliers' fares too.
    Terms    Wait ms  Forfeited  No fare  Mean wait ms  Asking
    with         900      30.00  0 of 10           900  fast, cheap, partner
    without      800       0.00  0 of 10           700  fast, newcomer

    """
}

test "the cost of the terms is left out if nobody who isn't benched has had a fare" {
  setup = config_with(["a", "new"], Terms { watched: ["new"] })
  story: Story = [
    (1, [no_fare("a", 300), fare("new", 300, 100)]),
    (3, [no_fare("a", 300), failure("new")]),
  ]
  expect report_on(setup, story[..1]).contains("What the terms cost")
  expect not report_on(setup, story).contains("What the terms cost")
}

// ## Misprices

fn doubting(below_percent: Percent, terms: Terms = Terms {}) -> Config {
  config_with(["fast", "other", "slow"], terms, below_percent)
}

fn quotes(fast: Price = 600, other: Price = 610, slow: Price = 620) -> List<Reply> {
  [fare("fast", 300, fast), fare("other", 500, other), fare("slow", 4000, slow)]
}

test "misprices are kept out of the bargains, and counted in the region's order" {
  story = [(1, quotes(slow: 6.20)), (7, quotes()), (2, quotes(fast: 6))]
  expect report_on(doubting(50), story).contains("""
    Supplier  Standing  Answered  Median ms  Bargains  They saved
    fast      active    10 of 10        300         7       70.00
    other     active    10 of 10        500         0        0.00
    slow      active    10 of 10       4000         0        0.00

    Misprices: fast 2, slow 1

    Savings forfeited
    """)
}

test "a misprice is neither a bargain nor waited for" {
  story = [(9, quotes()), (1, quotes(slow: 6.20))]
  expect report_on(doubting(50), story) == """
    Region eu, from 10 rounds, in EUR
    The page asks fast, and waits up to 400 ms.

    Supplier  Standing  Answered  Median ms  Bargains  They saved
    fast      active    10 of 10        300         9       90.00
    other     active    10 of 10        500         0        0.00
    slow      active    10 of 10       4000         0        0.00

    Misprices: slow 1

    Savings forfeited per search. A wait that isn't listed forfeits no more than the one before it.
    Wait ms  Forfeited   No fare  Mean wait ms  Asking
        200      19.00  10 of 10           200  all active
        400       0.00   0 of 10           400  all active
        400       0.00   0 of 10           300  the table's choice

    """
}

test "a fare that's exactly at the percentage isn't a misprice" {
  story = [(8, quotes()), (1, quotes(slow: 300)), (1, quotes(slow: 299.99))]
  expect report_on(doubting(50), story) == """
    Region eu, from 10 rounds, in EUR
    The page asks fast, other, slow, and waits up to 4000 ms.

    Supplier  Standing  Answered  Median ms  Bargains  They saved
    fast      active    10 of 10        300         8       80.00
    other     active    10 of 10        500         0        0.00
    slow      active    10 of 10       4000         1      300.00

    Misprices: slow 1

    Savings forfeited per search. A wait that isn't listed forfeits no more than the one before it.
    Wait ms  Forfeited   No fare  Mean wait ms  Asking
        200      48.00  10 of 10           200  all active
        400      30.00   0 of 10           400  all active
       4000       0.00   0 of 10          4000  all active
       4000       0.00   0 of 10          4000  the table's choice

    """
}

test "the lower of just two fares isn't a misprice" {
  story: Story = [
    (9, quotes()),
    (1, [fare("fast", 300, 600), no_fare("other", 500), fare("slow", 4000, 6.20)]),
  ]
  expect report_on(doubting(50), story) == """
    Region eu, from 10 rounds, in EUR
    The page asks fast, other, slow, and waits up to 4000 ms.

    Supplier  Standing  Answered  Median ms  Bargains  They saved
    fast      active    10 of 10        300         9       90.00
    other     active    10 of 10        500         0        0.00
    slow      active    10 of 10       4000         1      593.80

    Savings forfeited per search. A wait that isn't listed forfeits no more than the one before it.
    Wait ms  Forfeited   No fare  Mean wait ms  Asking
        200      77.38  10 of 10           200  all active
        400      59.38   0 of 10           400  all active
       4000       0.00   0 of 10          4000  all active
       4000       0.00   0 of 10          4000  the table's choice

    """
}

test "only the lowest fare is doubted" {
  story = [(8, quotes()), (1, quotes(other: 6.30, slow: 6.20)), (1, quotes(other: 30, slow: 1))]
  expect report_on(doubting(50), story) == """
    Region eu, from 10 rounds, in EUR
    The page asks fast, other, and waits up to 600 ms.

    Supplier  Standing  Answered  Median ms  Bargains  They saved
    fast      active    10 of 10        300         8       80.00
    other     active    10 of 10        500         0        0.00
    slow      active    10 of 10       4000         1        0.10

    Misprices: slow 1

    Savings forfeited per search. A wait that isn't listed forfeits no more than the one before it.
    Wait ms  Forfeited   No fare  Mean wait ms  Asking
        200     132.38  10 of 10           200  all active
        400     116.38   0 of 10           400  all active
        600       0.01   0 of 10           600  all active
       4000       0.00   0 of 10          4000  all active
        600       0.01   0 of 10           500  the table's choice

    """
}

test "a page that gets only a misprice is empty, and the counts are in the region's order" {
  story = [(7, quotes()), (1, quotes(slow: 6.20)), (1, quotes(fast: 6)), (1, quotes(fast: 60))]
  expect report_on(doubting(20), story) == """
    Region eu, from 10 rounds, in EUR
    The page asks fast, other, and waits up to 600 ms.

    Supplier  Standing  Answered  Median ms  Bargains  They saved
    fast      active    10 of 10        300         7       70.00
    other     active    10 of 10        500         0        0.00
    slow      active    10 of 10       4000         0        0.00

    Misprices: fast 2, slow 1

    Savings forfeited per search. A wait that isn't listed forfeits no more than the one before it.
    Wait ms  Forfeited   No fare  Mean wait ms  Asking
        200      17.00  10 of 10           200  all active
        400       2.00   2 of 10           400  all active
        600       0.00   0 of 10           600  all active
        600       0.00   0 of 10           500  the table's choice

    """
}

test "with misprice_below_percent at 0, every fare counts as quoted" {
  story = [(9, quotes()), (1, quotes(slow: 6.20))]
  expect report_on(doubting(0), story) == """
    Region eu, from 10 rounds, in EUR
    The page asks fast, other, slow, and waits up to 4000 ms.

    Supplier  Standing  Answered  Median ms  Bargains  They saved
    fast      active    10 of 10        300         9       90.00
    other     active    10 of 10        500         0        0.00
    slow      active    10 of 10       4000         1      593.80

    Savings forfeited per search. A wait that isn't listed forfeits no more than the one before it.
    Wait ms  Forfeited   No fare  Mean wait ms  Asking
        200      78.38  10 of 10           200  all active
        400      59.38   0 of 10           400  all active
       4000       0.00   0 of 10          4000  all active
       4000       0.00   0 of 10          4000  the table's choice

    """
}

test "a retry's fare can be a misprice, or show one up" {
  at = each(0..3)
  var replies = quotes(slow: 6.20)
  replies[at] = retried(replies[at])
  expect report_on(doubting(50), [(1, replies)])
    .contains("  0        0.00\n\nMisprices: slow 1\n\n")
}

test "a retry's fare shows up a misprice in the replay" {
  var replies = quotes(slow: 6.20)
  replies[1] = retried(replies[1])
  expect report_on(doubting(50), [(4, quotes()), (1, replies), (5, quotes())]) == """
    Region eu, from 10 rounds, in EUR
    The page asks fast, and waits up to 400 ms.

    Supplier  Standing  Answered  Median ms  Bargains  They saved
    fast      active    10 of 10        300         9       90.00
    other     active     9 of 10        500         0        0.00
    slow      active    10 of 10       4000         0        0.00

    Misprices: slow 1

    Savings forfeited per search. A wait that isn't listed forfeits no more than the one before it.
    Wait ms  Forfeited   No fare  Mean wait ms  Asking
        200      18.00  10 of 10           200  all active
        400       0.00   0 of 10           400  all active
        400       0.00   0 of 10           300  the table's choice

    """
}

test "the fare of a supplier that's now benched shows up a misprice in the replay" {
  var down = quotes()
  down[1] = failure("other")
  story = [(4, quotes()), (1, quotes(slow: 6.20)), (2, quotes()), (3, down)]
  expect report_on(doubting(50), story) == """
    Region eu, from 10 rounds, in EUR
    The page asks fast, and waits up to 400 ms.

    Supplier  Standing             Answered  Median ms  Bargains  They saved
    fast      active               10 of 10        300         9      120.00
    other     benched for failing   7 of 10        500         0        0.00
    slow      active               10 of 10       4000         0        0.00

    Misprices: slow 1

    Savings forfeited per search. A wait that isn't listed forfeits no more than the one before it.
    Wait ms  Forfeited   No fare  Mean wait ms  Asking
        200      18.00  10 of 10           200  all active
        400       0.00   0 of 10           400  all active
        400       0.00   0 of 10           300  the table's choice

    """
}

test "a misprice doesn't earn its supplier another's bargain" {
  usual: List<Reply> = [fare("fast", 300, 600), fare("mid", 2000, 610), fare("slow", 9000, 620)]
  odd: List<Reply> = [fare("fast", 300, 620), fare("mid", 2000, 6.20), fare("slow", 9000, 580)]
  setup = config_with(["fast", "mid", "slow"], misprice_below_percent: 50)
  expect report_on(setup, [(4, usual), (1, odd), (5, usual)]) == """
    Region eu, from 10 rounds, in EUR
    The page asks fast, and waits up to 400 ms.

    Supplier  Standing  Answered  Median ms  Bargains  They saved
    fast      active    10 of 10        300         9       90.00
    mid       active    10 of 10       2000         0        0.00
    slow      active    10 of 10       9000         0        0.00

    Misprices: mid 1

    Savings forfeited per search. A wait that isn't listed forfeits no more than the one before it.
    Wait ms  Forfeited   No fare  Mean wait ms  Asking
        200      22.00  10 of 10           200  all active
        400       4.00   0 of 10           400  all active
       9000       0.00   0 of 10          9000  all active
        400       4.00   0 of 10           300  the table's choice

    """
}

test "a supplier that only misprices isn't asked" {
  replies: List<Reply> = [fare("junk", 100, 6.20), fare("fast", 300, 620), fare("slow", 1000, 500)]
  setup = config_with(["junk", "fast", "slow"], misprice_below_percent: 50)
  expect report_on(setup, [(10, replies)]) == """
    Region eu, from 10 rounds, in EUR
    The page asks fast, slow, and waits up to 1000 ms.

    Supplier  Standing  Answered  Median ms  Bargains  They saved
    junk      active    10 of 10        100         0        0.00
    fast      active    10 of 10        300         0        0.00
    slow      active    10 of 10       1000         0        0.00

    Misprices: junk 10

    Savings forfeited per search. A wait that isn't listed forfeits no more than the one before it.
    Wait ms  Forfeited   No fare  Mean wait ms  Asking
        200     120.00  10 of 10           200  all active
        400     120.00   0 of 10           400  all active
       1000       0.00   0 of 10          1000  all active
       1000       0.00   0 of 10          1000  the table's choice

    """
}

test "a watched supplier's fare shows up a misprice in the bargains and the terms' cost, but not for the row" {
  story = [(4, quotes()), (1, quotes(slow: 6.20)), (5, quotes())]
  expect report_on(doubting(50, Terms { watched: ["other"] }), story) == """
    Region eu, from 10 rounds, in EUR
    The page asks fast, slow, and waits up to 4000 ms.

    Supplier  Standing  Answered  Median ms  Bargains  They saved
    fast      active    10 of 10        300         9       90.00
    other     watched   10 of 10        500         0        0.00
    slow      active    10 of 10       4000         0        0.00

    Misprices: slow 1

    Savings forfeited per search. A wait that isn't listed forfeits no more than the one before it.
    Wait ms  Forfeited   No fare  Mean wait ms  Asking
        200      77.38  10 of 10           200  all active
        400      59.38   0 of 10           400  all active
       4000       0.00   0 of 10          4000  all active
       4000       0.00   0 of 10          4000  the table's choice

    What the terms cost, counting watched suppliers' fares too.
    Terms    Wait ms  Forfeited  No fare  Mean wait ms  Asking
    with        4000       0.00  0 of 10          4000  fast, slow
    without      400       0.00  0 of 10           300  fast

    """
}

test "a watched supplier's fare shows up a misprice in the terms' cost even while it's benched" {
  var down = quotes()
  down[1] = failure("other")
  story = [(6, quotes()), (1, quotes(slow: 6.20)), (3, down)]
  expect report_on(doubting(50, Terms { watched: ["other"] }), story).ends_with("""
    with        4000       0.00  0 of 10          4000  fast, slow
    without      400       0.00  0 of 10           300  fast

    """)
}

test "a supplier that has left the region isn't named, and its misprice is nobody's bargain" {
  printed = report_on(doubting(50), [(1, quotes() + [fare("gone", 100, 6.20)])])
  expect not printed.contains("Misprices")
  expect printed.contains("fast      active      1 of 1        300         0        0.00")
}

// ## Any rounds at all

fn model_supplier_line(setup: Config, region: Region, member: Member) -> Text {
  var times = List<Int>(), bargains = 0, saved: Money = 0
  for round in region.history {
    own = round.reply_from(member.name) else panic("every supplier is in every round")
    if not own.was_retried and own.outcome is :fare(_) | :no_fare { times.push(own.after_ms) }
    percent = setup.patience.misprice_below_percent
    if round.replies.any(reply => is_mispriced(reply, round.replies, percent)) { continue }
    price = own.price() else continue
    others = round.replies
      .filter(reply => reply.supplier != member.name)
      .filter_map(reply => reply.price())
    if others.any(other => other <= price) { continue }
    bargains += 1
    saved += (others.min() else price) - price
  }

  median = if times.is_empty() { "-" } else { "{times.sorted()[times.size / 2]}" }
  answered = "{times.size} of {region.history.size}"
  label = match region.standing(member) {
    :active if region.terms.pinned.has(member.name) => "active, pinned"
    :active if region.terms.watched.has(member.name) => "watched"
    else => region.standing(member).label
  }

  "{member.name} {label} {answered} {median} {bargains} {saved}"
}

fn model_misprice_lines(setup: Config, region: Region) -> List<Text> {
  var counts = List<Text>()
  for at, member in region.members {
    count = region.history.count(round => {
      is_mispriced(round.replies[at], round.replies, setup.patience.misprice_below_percent)
    })

    if count > 0 { counts.push("{member.name} {count}") }
  }

  if counts.is_empty() { [] } else { ["", "Misprices: {counts.join(", ")}"] }
}

fn model_wait_line(
  setup: Config,
  compared: [Member],
  region: Region,
  ask: [Member],
  wait_ms: Int,
) -> Text {
  pages = model_pages_over(compared, region, ask, wait_ms, setup.patience.misprice_below_percent)
  count = region.history.size
  forfeited = Money.units((2 * pages.forfeited_cents + count) / (2 * count))
  "{wait_ms} {forfeited} {pages.empty} of {pages.with_fare} {pages.waited_ms / count}"
}

test "every figure that's printed is the one that a plain count gives" (history: Responses) {
  setup = config_with(["a", "b", "c"])
  region = region_after(setup, story_of(history))
  expect_tables(setup, region, plain_lines(for_region(setup, region)))
}

test "under any terms, every figure that's printed is the one that a plain count gives" (
  history: Responses,
  drawn: DrawnTerms,
) {
  expect_report(["a", "b", "c"], history, drawn, misprice_below_percent: 0)
}

test "with misprices, every figure that's printed is the one that a plain count gives" (
  history: BusyResponses,
  drawn: DrawnTerms,
  percent: Percent,
) {
  expect_report(five_names, five_responses(history), drawn, percent)
}

fn expect_report<n>(
  names: [Str],
  history: [[Response; n]],
  drawn: DrawnTerms,
  misprice_below_percent: Percent,
) {
  var setup = config_with(names, drawn.terms(), misprice_below_percent)
  setup.sampling.min_rounds = 2
  no_terms = Config { ..setup, regions: config_with(names).regions }
  region = region_after(setup, story_of(history))
  printed = for_region(setup, region)
  (tables, costs) = printed.cut_text("\nWhat the terms cost")
  expect_tables(setup, region, plain_lines(tables))

  has_terms = drawn.limit is not none or drawn.roles.any(role => role is not :plain)
  expect (costs is not none)
    == (has_terms
      and model_pages_over(region.members, region, [], 0, misprice_below_percent).with_fare > 0)

  section = costs else return
  rows = [
    ("with", decision.decide(setup, region)),
    ("without", decision.decide(no_terms, region_after(no_terms, story_of(history)))),
  ]

  expect plain_lines(section)[2..] == rows.map(((label, row)) => {
    asked = if row.ask.is_empty() {
      "nobody"
    } else {
      row.ask.map(member => member.name).join(", ")
    }

    "{label} {model_wait_line(setup, region.members, region, row.ask, row.wait_ms)} {asked}"
  })
}

fn plain_lines(text: Str) -> List<Text> { text.lines().map(line => line.words().list().join(" ")) }

fn expect_tables(setup: Config, region: Region, printed: [Text]) {
  on_suppliers = region.members.map(member => model_supplier_line(setup, region, member))
    + model_misprice_lines(setup, region)
  end = 4 + on_suppliers.size
  expect printed[4..end] == on_suppliers

  candidates = model_candidates(region)
  compared = compared_for_row(region)
  if model_pages(region, candidates, 0, setup.patience.misprice_below_percent).with_fare == 0 {
    expect printed.size == end
    return
  }

  var expected = List<Text>(), losses = List<(Int, Int)>()
  for wait_ms in 200..=10_000 by 200 {
    pages = model_pages(region, candidates, wait_ms, setup.patience.misprice_below_percent)
    if losses.has((pages.forfeited_cents, pages.empty)) { continue }
    losses.push((pages.forfeited_cents, pages.empty))
    expected.push("{model_wait_line(setup, compared, region, candidates, wait_ms)} all active")
  }

  chosen = decision.decide(setup, region)
  expected.push(
    "{model_wait_line(setup, compared, region, chosen.ask, chosen.wait_ms)} the table's choice"
  )
  expect printed[end + 3..] == expected
}

test "what the heading says of the waits that aren't listed is true" (history: Responses) {
  // The 50 waits are 300 ms apart, so most replies come between two of them.
  var setup = config_with(["a", "b", "c"])
  setup.patience.max_wait_ms = 15_000
  region = region_after(setup, story_of(history))

  (_, some(waits)) = for_region(setup, region).cut_text("Savings forfeited") else return
  expect waits.contains("A wait that isn't listed forfeits no more than the one before it.")
  listed = waits.lines().filter(line => line.ends_with("all active")).map(line => {
    line.words().first()?.to_int() else panic("a line begins with its wait")
  })

  candidates = region.candidates()
  for wait_ms in 300..=6000 by 100 {
    line_ms = listed.last_where(at => at <= wait_ms) else panic("the shortest wait is listed")
    forfeited = model_pages(region, candidates, wait_ms).forfeited_cents
    on_line = model_pages(region, candidates, line_ms).forfeited_cents
    expect forfeited <= on_line
  }
}
