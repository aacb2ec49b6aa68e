# Supplier Patience Tuner

`patience` keeps deciding which travel suppliers a search page should ask, and how long it should wait. It sends sample searches to all of a region's suppliers at once, within their quotas, and records when each answers and whose offer wins. After every round it rewrites a table for the page. Failing suppliers are benched and tried again now and then, and a report shows the savings that each waiting time forfeits.

## Try it

`stet build` writes the program to tmp/main. The demo's pretend suppliers need Python 3, and stop after a minute.

    python3 demo/suppliers.py 8900 60 > /dev/null &
    sleep 1
    tmp/main check --config demo/config.json
    tmp/main run --config demo/config.json --data tmp/tuned --rounds 8
    tmp/main report --config demo/config.json --data tmp/tuned
    cat tmp/tuned/table.json

Without `--rounds`, `run` goes on until it gets a signal. It logs each round on standard error. `report` can be used meanwhile. The exit code is 2 for a mistake in the options or the config, and 1 if the data folder is damaged, in use or can't be written.

## The table

table.json, in the data folder, has a row for each region:

    {"regions": {"europe": {"ask": ["quick", "cheap"], "wait_ms": 400, "benched": ["stuck", "broken"],
                            "is_tuned": true, "sampled_at": "2027-01-08T02:47:05.464994Z"}}}

The page should ask the suppliers in `ask`, and show its results once all have replied or `wait_ms` has passed. When every supplier is failing, `ask` is empty, and the page should ask those in `benched`. A row has no `sampled_at` before its region's first round.

To choose a row, the tuner replays the region's latest rounds. The page doesn't retry, so only the fares from first tries count, and a [misprice](#misprices) doesn't. A choice costs the savings that it forfeits (the page's lowest fare, less the round's lowest), plus `value_of_second` for each second that the page waits. The cheapest choice that's found wins. It tries 50 even waits and a good many sets of suppliers, but not every set. A tuned row then takes the shortest of the 50 waits at which its suppliers forfeit the same, leave as many pages empty, and keep the other rules for a row.

Every supplier that isn't benched can be chosen, even if it missed its latest search, and a choice's cost and empty pages are counted over all of them. A row asks a working supplier (one that answered its latest search) if there is one. A tuned row waits long enough for a working supplier that it asks to have had a fare. When just one is working, the row waits at least as long as it would for that one alone. If no choice keeps to `max_empty_percent`, the row isn't tuned: it asks everybody who isn't benched, for `max_wait_ms`. A region's [terms](#terms) can change who may be chosen, and the longest wait.

## The config

demo/config.json is a whole example. `currency`, `suppliers` and `regions` are required. A supplier's `quota` allows `searches` in any `per_seconds`. It's the tuner's share alone, so the page's own searches come on top. A region's `trips` take turns, each dated `days_ahead` from today in UTC. The rest is optional:

| Setting | Default | Meaning |
|-|-|-|
| `patience.max_wait_ms` | 10000 | The longest wait, and the time limit for a sample search |
| `patience.value_of_second` | 1.00 | The saving that's worth one more second of waiting |
| `patience.max_empty_percent` | 2 | Of the rounds that had a fare, how many a choice may leave with none |
| `patience.misprice_below_percent` | 0 | From 0 to 99. A lowest fare below this percentage of the next is a [misprice](#misprices) |
| `sampling.round_every_seconds` | 60 | The time between a region's rounds, if the quotas allow |
| `sampling.trial_every_seconds` | 600 | The time between a benched supplier's trials |
| `sampling.min_rounds` | 10 | How many answered rounds it takes before a region is tuned |
| `sampling.max_rounds` | 100 | How many of a region's latest rounds are kept |

A round never waits for a trial. If other regions have filled the supplier's quota, the trial is left out and goes on a waitlist, which keeps room for it in its region's next rounds. That can put off another region's round, as sharing a quota does.

Restarts don't quicken the pace of searches. A quota holds across them too, with two exceptions:
- A quota whose period is made longer counts only the searches that the shorter period still held.
- Setting the clock forward between runs frees quota early.

## Terms

A region may have `terms`, so that its row follows your agreements. Each part is optional:

    "terms": {"pinned": ["partner"], "watched": ["newcomer"], "wait_limit_ms": 1500}

They apply from the next start, also to the rounds that are already saved.

- A **pinned** supplier is asked, even if it never had a fare within the wait. The row is chosen with its time and fares counted, but needn't wait for it, unless it's the only one working. It's never benched for slowness. Three errors in a row still bench it, until it answers a trial.
- A **watched** supplier is sampled, benched and tried again like any other, and counts for bargains. It's never in the table's `ask` or `benched`. The row ignores its fares, its rounds and whether it's working, and its fares never let another be benched for slowness.
- **`wait_limit_ms`** takes the place of `max_wait_ms` for the row: it's the longest wait, an untuned row's wait, and what the row's 50 waits divide. It holds even for the only working supplier. Sample searches and the report's "all active" lines still run to `max_wait_ms`. Fares that come after the limit count toward forfeits and `max_empty_percent`, but never let another supplier be benched for slowness.

The config is refused if a name isn't one of the region's suppliers, is listed twice, or is both pinned and watched, if all of the region's suppliers are watched, or if the limit isn't a whole number from 1 to `max_wait_ms`.

In the report, a supplier that isn't benched is shown as `active, pinned` or `watched`, and the table of waits leaves the watched ones out. A region with any term (an empty list isn't one) ends with what its terms cost:

    What the terms cost, counting watched suppliers' fares too.
    Terms    Wait ms  Forfeited  No fare  Mean wait ms  Asking
    with         400      50.00  0 of 10           300  fast
    without     1000       0.00  0 of 10           900  fast, newcomer

"with" is the table's row, and "without" is the row that the same rounds would give with no terms, benching included. Both are replayed over everybody who isn't benched under the terms, watched suppliers too. The section is left out if that replay has no fare.

## Misprices

Now and then a supplier quotes a fare that nobody could book, such as 6.20 for a 620.00 trip. To keep the page from waiting for those, set a percentage:

    "patience": {"misprice_below_percent": 50}

Wherever three or more of a round's fares are compared, the lowest is then a misprice if it's below that percentage of the next lowest. One that's exactly at the percentage isn't, and nor is the lower of just two. Only the lowest is ever doubted. At 0, nothing is a misprice.

A round with a misprice has no bargain. In a replay, a misprice is no fare, but holds the page for its recorded time, so a page that gets nothing else is empty. Its supplier has still answered, and benching is the same. After a region's table of suppliers, the report counts the misprices that were kept out of the bargains, if there are any:

    Misprices: fast 2, slow 1

Bargains compare all of a round's fares. The row and the table of waits compare those of all the region's present suppliers that aren't watched, even a retry's or a benched supplier's. The cost of the terms adds the watched ones.

There's a limit to this. A watched supplier's fare never exposes a misprice for the row, and nor does that of a supplier that has left the region. If just two fares are left without those, the row believes the lower and may wait for it, even one that the report counts as a misprice.

The setting applies from the next start, also to the rounds that are already saved. Saved rounds and the log keep the fares as quoted, so going back to 0 undoes it.

## Suppliers

A search is `GET url?from=LHR&to=CDG&date=2027-01-15&currency=EUR`. The answer has status 200, and up to 16 MiB of offers, whose prices are above zero and have at most two decimal places:

    {"offers": [{"from": "LHR", "to": "CDG", "date": "2027-01-15", "currency": "EUR", "price": 89.90}]}

An offer that can't be used, such as one with a bad price or a missing field, is skipped. If there are offers and every one is skipped, the answer is an error.

This protocol is the tuner's own, and has no sign-in, so a real supplier needs an adapter in front of it.

## What's proved, and what's tested

Each rule below has what's proved, and then where that proof stops. The proofs are about calls that return, so they don't rule out a panic. A region's *candidates* are its suppliers that aren't benched or watched, and its *limit* is its `wait_limit_ms`, or else `max_wait_ms`. A watched supplier never counts as working here.

The rules on the bench, rows and the report go by the rounds as they were recorded. Three steps are only tested: recording each answer's time and price, marking a retry as one, and giving the replay all the kept rounds. So is keeping heavy work off the thread that times the answers. That thread still takes in every answer's bytes and counts every search, which can add a few milliseconds, and large answers that come together slow each other.

**Quotas.** A *permit* is the right to send one search. A supplier's *ledger* is the saved count of its searches, and its *turn* is the time of its latest round in a region.
- Nothing is sent without a permit, and a permit is used for at most one call. A search, a trial and a retry all go to the address of the permit's supplier, with the HTTP client's own retries and redirects turned off.
- A search and its retry share one time limit, of `max_wait_ms`. Neither is sent once it's up, or given longer than is left.
- Each permit is counted in its own supplier's ledger, which had room for it. The count carries on from the ledgers in the file, and is saved before the permit is given. It covers the 5 s for which the permit is good, and the search's time limit.
- A ledger allows a search exactly when it counts fewer than the quota. No period then holds more searches than the quota, provided that the quota stays the same, time doesn't go back, and each search arrives within its time limit.
- A round that has active suppliers isn't refused while they all have room to spare, and a trial is only left out of it for lack of that. A supplier's room is spare unless the waitlist has enough of other regions' trials to take it all.
- A round that the tuner couldn't finish still uses up its suppliers' turns. Each supplier's turn is saved with its count, under the round's region and starting time, before its permit is given.
- *Only tested:* that a ledger doesn't count more searches than were permitted, that turns set the pace of the next round and are kept across a restart, and that these steps add up across regions, crashes and restarts, which rests on the file's lock and the tuner's clock.

**Offers and bargains.**
- The price that's taken from an answer is the lowest of its usable offers for exactly the trip that was asked for. All of a round's searches are for the trip that it's recorded under, and each reply has its own supplier's name.
- An answer that's seen after its search's time limit is never a fare, even a retry's.
- A round is recorded with a bargain exactly when one quoted fare is lower than all its others. The bargain is that supplier's, and its saving is the gap to the next fare.
- The replay takes each round by itself, with all the replies of the suppliers that it's given, and no others. A retry's fare is never in it.
- *Only tested:* writing the query, reading the answer, which offers are skipped, and the report's table of suppliers. A bargain that's read from a saved round isn't checked again.

**Misprices.**
- A fare is taken for a misprice exactly when it's compared with at least two others, and is below the percentage of each. At 0, none is.
- A round that has a misprice among all its fares has no bargain to count, and the misprice is put down to the supplier that quoted it. Any other round keeps the bargain that it was recorded with.
- In a replay, a misprice is no fare and keeps its time, and every other first-try fare counts as quoted. A page that gets the lowest of the other fares forfeits nothing. One that asks only the mispricing supplier forfeits as much as one that asks nobody, and is empty if the replay has another fare.
- *Not ruled out:* that a row waits for a misprice that only a watched or former supplier's fare exposes.
- *Only tested:* which values the config refuses, which fares the row and the report look for a misprice among, that they're given the config's percentage, the counts in the report, and that saved rounds and the log stay as quoted.

**The bench.**
- Three errors in a row bench a supplier. So do three rounds in a row without an answer, while another supplier is working and has had a first-try fare in the region's kept rounds, within any `wait_limit_ms`. Nothing else does, so one answer brings it back.
- A pinned supplier is only benched by three errors in a row, and then stays benched until it answers.
- A supplier's record follows its own replies. A round that it sat out, or that the tuner didn't finish, leaves that record as it was.
- Once `trial_every_seconds` have passed, and its own quota allows, a benched supplier is lined up for a trial in its region's next round.
- *Not ruled out:* that this round comes much later. It waits for `round_every_seconds`, and for the quota of every supplier that isn't benched, even a watched one.
- *Only tested:* that a trial that's left out goes on the waitlist and gets its room in turn, without setting its region's pace or shutting other regions out.
- *Also only tested:* telling a timeout from an error, what's retried, which rounds are dropped, the pace of a quota, that trials reach every trip, that rounds keep happening, and finding a pinned supplier's errors in the rounds that an earlier version saved.

**Who a row asks.**
- It only asks candidates. It asks every pinned one, and a working one if there is any. A supplier that isn't watched or benched for failing is asked, however slow, for as long as no other working supplier has had a first-try fare in the kept rounds, within any `wait_limit_ms`.
- A row that isn't tuned asks every candidate, for the region's limit. A tuned one never waits longer than that. It only asks suppliers that are pinned or have had a fare within its wait. At least one that it asks is working and has had a fare that soon.
- In the rounds that are replayed, a tuned row never leaves more pages without a fare than `max_empty_percent` allows, counting the first-try fares of all the candidates, but no misprice. When just one supplier is working, it also keeps to that limit counting only that supplier's fares, and waits at least as long as it would for that one alone.

**When a row is tuned, and how well.** Say that a wait *would do* for some suppliers if asking them all for that long keeps to `max_empty_percent`, and a working one has had a fare that soon.
- A row is never tuned while nobody is working, or unless `min_rounds` of the kept rounds have an answer from a candidate. It's always tuned if there are enough answered rounds and the region's limit would do, both for the working suppliers alone and for all the candidates.
- A tuned row costs no more than asking every candidate, for any of the 50 waits that would do. At the same cost, it only takes a longer wait in order to ask more suppliers than are pinned or have had a fare within the shorter one.
- A tuned row's wait is the shortest of the 50 at which its suppliers do as well. That means that they forfeit the same and leave as many pages empty, and that a working one, and each that isn't pinned, has had a fare that soon.
- When just one supplier is working, the last two rules leave out the waits that are shorter than it would get alone.
- *Only tested:* counting the answered rounds, whether a row is tuned in the cases that the first rule leaves open, and that dropping a supplier is found when it would save more. The choice isn't always the cheapest of all.

**The table.**
- A row's `ask`, `wait_ms` and `is_tuned` are what was decided, and its `benched` has exactly the benched suppliers that aren't watched. Nobody is in both lists, and if `ask` is empty, everybody who isn't watched is in `benched`.
- A watched supplier is in neither list, and the row is what the same rounds would give if the region didn't have it.
- A region that's loaded has the config's terms, and recording a round keeps them.
- A new row goes under its own region's name, and changes no other region's row. The JSON that's saved means the table that was given.
- No file is written in place. Each is replaced whole.
- *Only tested:* which terms the config refuses, the first table of a run, that a new row is made after every round and reaches table.json, and that the file is whole after a crash.

**The report.**
- Among its "all active" lines, a longer wait never forfeits more or leaves more pages empty. Each has the replay's count of empty pages, and its mean forfeit to the nearest cent.
- Each of the 50 even waits up to `max_wait_ms` is listed, or has the same two figures as a shorter one that is. In the replay, waiting longer than a line says never forfeits more, even for a wait between two of the 50.
- *Only tested:* the line for the table's choice, what the terms cost, the other columns, and turning the figures into text.

Where the proofs on rows need a region's suppliers to have different names, that's proved of loading a region and of recording a round. It rests on the config's rules, which are checked when it's read.

The tests run the real `main` against fake suppliers on a simulated machine, with kills, power cuts and disk faults. They also compare the permits, the choice and every figure in the report's tables with slow, plain versions, on drawn histories, terms and misprices. The scripts in test/ run the built program over real sockets, on the demo and on 100 regions of 20 suppliers, half of them with terms, and with a misprice in every tenth round. They also check its times and retries against the suppliers' own clock, beside 15 MiB answers, 10,000 kept rounds and a wide outage. Nothing tests https.
