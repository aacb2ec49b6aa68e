# Supplier Patience Tuner

`patience` keeps deciding which travel suppliers a search page should ask, and how long it should wait. It sends sample searches to all of a region's suppliers at once, within their quotas, and records when each answers and whose offer wins. After every round it rewrites a table for the page. Failing suppliers are benched and tried again now and then, and a report shows the savings that each waiting time forfeits.

## Try it

`stet build` writes the program to tmp/main. The demo's pretend suppliers need Python 3, and stop after a minute.

    python3 demo/suppliers.py 8900 60 > /dev/null &
    sleep 1
    tmp/main check --config demo/config.json
    tmp/main run --config demo/config.json --data tmp/tuned --rounds 8
    tmp/main report --config demo/config.json --data tmp/tuned
    cat tmp/tuned/table.json

Without `--rounds`, `run` goes on until it gets a signal. It logs each round on standard error. `report` can be used meanwhile. The exit code is 2 for a mistake in the options or the config, and 1 if the data folder is damaged, in use or can't be written.

## The table

table.json, in the data folder, has a row for each region:

    {"regions": {"europe": {"ask": ["quick", "cheap"], "wait_ms": 400, "benched": ["stuck", "broken"],
                            "is_tuned": true, "sampled_at": "2027-01-08T02:47:05.464994Z"}}}

The page should ask the suppliers in `ask`, and show its results once all have replied or `wait_ms` has passed. When every supplier is failing, `ask` is empty, and the page should ask those in `benched`.

To choose a row, the tuner replays the region's latest rounds. A choice costs the savings that it forfeits (the page's lowest fare, less the round's lowest), plus `value_of_second` for each second that the page waits. The cheapest choice that's found wins. It tries 50 even waits and a good many sets of suppliers, but not every set.

Every supplier that isn't benched can be chosen, even if it missed its latest search, and a choice's cost and empty pages are counted over all of them. A row asks a working supplier (one that answered its latest search) if there is one. When just one is working, the row waits at least as long as it would for that one alone. If no choice keeps to `max_empty_percent`, the row isn't tuned: it asks everybody who isn't benched, for `max_wait_ms`.

## The config

demo/config.json is a whole example. `currency`, `suppliers` and `regions` are required. A supplier's `quota` allows `searches` in any `per_seconds`. It's the tuner's share alone, so the page's own searches come on top. A region's `trips` take turns, each dated `days_ahead` from today in UTC. The rest is optional:

| Setting | Default | Meaning |
|-|-|-|
| `patience.max_wait_ms` | 10000 | The longest wait, and the time limit for a sample search |
| `patience.value_of_second` | 1.00 | The saving that's worth one more second of waiting |
| `patience.max_empty_percent` | 2 | Of the rounds that had a fare, how many a choice may leave with none |
| `sampling.round_every_seconds` | 60 | The time between a region's rounds, if the quotas allow |
| `sampling.trial_every_seconds` | 600 | The time between a benched supplier's trials |
| `sampling.min_rounds` | 10 | How many rounds it takes before a region is tuned |
| `sampling.max_rounds` | 100 | How many of a region's latest rounds are kept |

## Suppliers

A search is `GET url?from=LHR&to=CDG&date=2027-01-15&currency=EUR`. The answer has status 200, and any number of offers, whose prices are above zero and have at most two decimal places:

    {"offers": [{"from": "LHR", "to": "CDG", "date": "2027-01-15", "currency": "EUR", "price": 89.90}]}

This protocol is the tuner's own, and has no sign-in, so a real supplier needs an adapter in front of it.

## What's proved, and what's tested

Proved:
- **Quotas.** A supplier's ledger allows a search exactly when it counts fewer than the quota. No period then holds more searches than the quota, provided that the quota stays the same, time doesn't go back, and each search arrives within the time that's set aside for it. Permits are only given once the file of ledgers has been saved, and a permit is used for at most one call.
- **Offers.** The price that's taken from an answer is the lowest of those for exactly the trip that was asked for.
- **The bench.** Nobody is benched for slowness unless another supplier of the region is working, and a timeout never counts as a failure.
- **The choice of suppliers.** It never has one with three failures in a row. It has a working one if there is any. A supplier without those three failures is in it, however slow, for as long as nobody else is working.
- **Empty pages.** In the rounds that are replayed, a tuned row never leaves more pages without a fare than `max_empty_percent` allows, counting the fares of everybody who isn't benched. When just one supplier is working, a tuned row also waits long enough to keep to that limit counting only that supplier's fares.
- **Waiting.** In any one round, waiting longer for the same suppliers never forfeits more.

Only tested, against fake suppliers on a simulated machine, with kills, power cuts and disk faults:
- That every search, trial and retry ends up in the right ledger, across regions and restarts.
- That rounds aren't mixed, that timeouts are told from failures, and when rounds and trials happen.
- That the replay has the right replies from each saved round, and when a row is tuned.
- How good the chosen wait and suppliers are, the report's totals, and that table.json is whole and says what was chosen.

The scripts in test/ run the built program over real sockets, on the demo and on 100 regions of 20 suppliers. Nothing tests https.
