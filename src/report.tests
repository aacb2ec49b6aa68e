import ./helpers { config_with, failure, fare, no_fare, repeat, timeout }

test "the report shows each supplier's bargains, and what each wait forfeits" {
  setup = config_with(["a", "b", "c", "d"])
  var region = Region.new(setup, "eu")
  repeat(edit region, setup, 3, [fare("a", 300, 100), timeout("b"), timeout("c"), failure("d")])
  repeat(edit region, setup, 7, [fare("a", 300, 100), fare("b", 2100, 70), fare("c", 8000, 69)])
  repeat(edit region, setup, 10, [fare("a", 300, 100), fare("b", 2100, 80), fare("c", 8000, 90)])

  expect for_region(setup, region) == """
    Region eu, from 20 rounds, in EUR
    The page asks a, b, and waits up to 2200 ms.

    Supplier  Standing             Answered  Median ms  Bargains  They saved
    a         active               20 of 20        300         3        0.00
    b         active               17 of 20       2100        10      100.00
    c         active               17 of 20       8000         7        7.00
    d         benched for failing    0 of 3          -         0        0.00

    Savings forfeited per search. A wait that isn't listed forfeits as much as the one before it.
    Wait ms  Forfeited   No fare  Mean wait ms  Asking
        200      20.85  20 of 20           200  all active
        400      20.85   0 of 20           400  all active
       2200       0.35   0 of 20          2200  all active
       8000       0.00   0 of 20          8000  all active
       2200       0.35   0 of 20          2115  the table's choice

    """
}

test "with no fares there's nothing to estimate" {
  setup = config_with(["a"])
  var region = Region.new(setup, "eu")
  expect for_region(setup, region).contains("waits up to 10000 ms. This isn't tuned.")
  repeat(edit region, setup, 3, [failure("a")])
  expect for_region(setup, region).contains("nobody to ask")
  expect not for_region(setup, region).contains("Forfeited")
}

test "one error from the supplier with most of the fares leaves no page empty" {
  setup = config_with(["main", "niche"])
  var region = Region.new(setup, "eu")
  repeat(edit region, setup, 1, [fare("main", 300, 100), fare("niche", 500, 90)])
  repeat(edit region, setup, 8, [fare("main", 300, 100), no_fare("niche", 500)])
  repeat(edit region, setup, 1, [failure("main"), no_fare("niche", 500)])

  expect for_region(setup, region) == """
    Region eu, from 10 rounds, in EUR
    The page asks main, niche, and waits up to 600 ms.

    Supplier  Standing  Answered  Median ms  Bargains  They saved
    main      active     9 of 10        300         8        0.00
    niche     active    10 of 10        500         1       10.00

    Savings forfeited per search. A wait that isn't listed forfeits as much as the one before it.
    Wait ms  Forfeited  No fare  Mean wait ms  Asking
        200       1.00   9 of 9           200  all active
        400       1.00   0 of 9           400  all active
        600       0.00   0 of 9           500  all active
        600       0.00   0 of 9           500  the table's choice

    """
}
