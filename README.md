# Supplier Patience Tuner

A travel site asks many suppliers for fares. Waiting for the slowest delays everybody, but a slow supplier sometimes has the best price. This program, `patience`, keeps deciding which suppliers the search page should ask in each region, and how long it should wait for them.

It does that by sampling. In each *round*, it asks a region's suppliers about the same trip at once, within their quotas, and records when each answers and whose offer wins. It then rewrites a table for the page to read. Suppliers that keep failing are benched, and a report shows the savings that each waiting time would forfeit.

## Try it

Run these commands from the top of the project. They build the program, start five pretend suppliers, sample them for eight rounds and print the report. The suppliers need Python 3 and port 8900, and stop after a minute.

    stet build
    python3 demo/suppliers.py 8900 60 > /dev/null &
    sleep 1
    tmp/main check --config demo/config.json
    tmp/main run --config demo/config.json --data tmp/tuned --rounds 8
    tmp/main report --config demo/config.json --data tmp/tuned

`check` only reads the config. `run` is the main job, and takes about 20 seconds here. It logs each round on standard error, and keeps the table in tmp/tuned/table.json. Without `--rounds`, it goes on until it gets a signal, and `report` can be used meanwhile. The exit code is 2 for a mistake in the options or the config, and 1 if the data folder is damaged, in use or can't be written.

## The report

The demo prints a report like this one. Its figures vary from run to run, since the pretend suppliers draw their times and prices at random.

    Region europe, from 8 rounds, in EUR
    The page asks quick, cheap, and waits up to 400 ms.

    Supplier  Standing              Answered  Median ms  Bargains  They saved
    quick     active                  8 of 8         59         0        0.00
    cheap     active                  8 of 8        353         8      162.86
    sluggish  active                  8 of 8        841         0        0.00
    stuck     benched for slowness    0 of 3          -         0        0.00
    broken    benched for failing     0 of 3          -         0        0.00

    Savings forfeited per search. A wait that isn't listed forfeits no more than the one before it.
    Wait ms  Forfeited  No fare  Mean wait ms  Asking
         40      29.17   8 of 8            40  all active
         80      21.35   1 of 8            80  all active
        120      21.23   0 of 8           120  all active
        320      14.43   0 of 8           320  all active
        360       7.74   0 of 8           360  all active
        400       0.00   0 of 8           400  all active
        400       0.00   0 of 8           342  the table's choice

    Region pacific, from 8 rounds, in EUR
    The page asks stuck, and waits up to 2000 ms. This isn't tuned.

    Supplier  Standing             Answered  Median ms  Bargains  They saved
    stuck     active                 0 of 8          -         0        0.00
    broken    benched for failing    0 of 3          -         0        0.00

In europe, `cheap` is worth waiting 400 ms for, and `sluggish` only costs time. In pacific, `stuck` is asked although it keeps timing out, because nobody else is working there.

The first table shows how each supplier did in the region's kept rounds.

| Column | Meaning |
|-|-|
| Standing | This says whether the supplier is active or [benched](#benching), and shows any [terms](#terms). |
| Answered | This counts the searches that it answered on the first try, even with no offers, out of the rounds that it was asked in. |
| Median ms | This is the median time of those answers. |
| Bargains | This counts the rounds in which its fare was lower than every other, even on a retry. A tie is nobody's bargain, and a fare that nobody else has is a bargain that saved nothing. |
| They saved | This adds up the gaps between those fares and the next lowest. |

The second table replays the same rounds, to show what the page would have got. It only has the suppliers that aren't benched or watched, and is left out if none of them had a fare that counts.

| Column | Meaning |
|-|-|
| Wait ms | This is the longest that the page waits. |
| Forfeited | This is how much more the page's lowest fare cost than the round's lowest, on average. A page with no fare forfeits the gap between the round's highest and lowest. |
| No fare | This counts the pages that had no fare, out of the rounds that had one. |
| Mean wait ms | This is how long the page would have waited, on average. It stops early once all that it asked have replied. |
| Asking | The "all active" lines ask every one of those suppliers. The last line asks the ones that the table chose. |

## The table

table.json, in the data folder, has a row for each region:

    {"regions": {"europe": {"ask": ["quick", "cheap"], "wait_ms": 400, "benched": ["stuck", "broken"],
                            "is_tuned": true, "sampled_at": "2027-01-08T17:34:54.562940Z"}}}

The page should ask the suppliers in `ask`, and show its results once all have replied or `wait_ms` has passed. When every supplier is failing, `ask` is empty, and the page should ask those in `benched`. A row has no `sampled_at` before its region's first round.

To choose a row, the tuner replays the region's latest rounds. The page doesn't retry, so only the fares from first tries count, and a [misprice](#misprices) doesn't. A choice costs the savings that it forfeits, plus `value_of_second` for each second that the page waits. The cheapest choice that's found wins. It tries 50 even waits and a good many sets of suppliers, but not every set. A tuned row then takes the shortest of the 50 waits at which its suppliers forfeit the same, leave as many pages empty, and keep the other rules for a row.

Every supplier that isn't benched can be chosen, even if it missed its latest search, and a choice's cost and empty pages are counted over all of them. A row asks a working supplier (one that answered its latest search) if there is one. A tuned row waits long enough for a working supplier that it asks to have had a fare. When just one is working, the row waits at least as long as it would for that one alone. A region's [terms](#terms) can change who may be chosen, and the longest wait.

A row isn't tuned before `min_rounds` rounds have been answered, while no working supplier has had a fare within the longest wait, or if no choice keeps to `max_empty_percent`. It then asks everybody who isn't benched or watched, for the longest wait.

## Benching

A benched supplier is taken out of a region's row, and out of its regular rounds. Everybody else is sampled in every round, whether or not the row asks them. Each region has its own bench.

- Three [errors](#suppliers) in a row bench a supplier *for failing*, even if it's the only one.
- Any other three rounds in a row without an answer bench it *for slowness*. That only lasts while another supplier is working and has had a first-try fare in the kept rounds. So the page's only source of fares is never benched for being slow.

Every `trial_every_seconds`, if its quota allows, a benched supplier gets a *trial*, which is one search in its region's next round. One answer brings it back, even an answer with no offers.

A round never waits for a trial. If other regions have filled the supplier's quota, the trial is left out and goes on a waitlist, which keeps room for it in its region's next rounds. That can put off another region's round, as sharing a quota does.

## The config

demo/config.json is a whole example. `currency`, `suppliers` and `regions` are required. A supplier's `quota` allows `searches` in any `per_seconds`. It's the tuner's share alone, so the page's own searches come on top. A region's `trips` take turns, each dated `days_ahead` from today in UTC. The config is read once, at the start. These settings are optional:

| Setting | Default | Meaning |
|-|-|-|
| `patience.max_wait_ms` | 10000 | The longest wait, and the time limit for a sample search |
| `patience.value_of_second` | 1.00 | The saving that's worth one more second of waiting |
| `patience.max_empty_percent` | 2 | Of the rounds that had a fare, how many a choice may leave with none |
| `patience.misprice_below_percent` | 0 | From 0 to 99. A lowest fare below this percentage of the next is a [misprice](#misprices) |
| `sampling.round_every_seconds` | 60 | The time between a region's rounds, if the quotas allow |
| `sampling.trial_every_seconds` | 600 | The time between a benched supplier's trials |
| `sampling.min_rounds` | 10 | How many answered rounds it takes before a region is tuned |
| `sampling.max_rounds` | 100 | How many of a region's latest rounds are kept |

Restarts don't quicken the pace of searches. A quota holds across them too, with two exceptions:
- A quota whose period is made longer counts only the searches that the shorter period still held.
- Setting the clock forward between runs frees quota early.

## Terms

A region may have `terms`, so that its row follows your agreements. Each part is optional:

    "terms": {"pinned": ["partner"], "watched": ["newcomer"], "wait_limit_ms": 1500}

They apply from the next start, also to the rounds that are already saved.

- A **pinned** supplier is asked, even if it never had a fare within the wait. The row is chosen with its time and fares counted, but needn't wait for it, unless it's the only one working. It's never benched for slowness. Three errors in a row still bench it, until it answers a trial.
- A **watched** supplier is sampled, benched and tried again like any other, and counts for bargains. It's never in the table's `ask` or `benched`. The row ignores its fares, its rounds and whether it's working, and its fares never let another be benched for slowness.
- **`wait_limit_ms`** takes the place of `max_wait_ms` for the row: it's the longest wait, an untuned row's wait, and what the row's 50 waits divide. It holds even for the only working supplier. Sample searches and the report's "all active" lines still run to `max_wait_ms`. Fares that come after the limit count toward forfeits and `max_empty_percent`, but never let another supplier be benched for slowness.

The config is refused if a name isn't one of the region's suppliers, is listed twice, or is both pinned and watched, if all of the region's suppliers are watched, or if the limit isn't a whole number from 1 to `max_wait_ms`.

In the report, a supplier that isn't benched is shown as `active, pinned` or `watched`, and the table of waits leaves the watched ones out. A region with any term (an empty list isn't one) ends with what its terms cost:

    What the terms cost, counting watched suppliers' fares too.
    Terms    Wait ms  Forfeited  No fare  Mean wait ms  Asking
    with         400      50.00  0 of 10           300  fast
    without     1000       0.00  0 of 10           900  fast, newcomer

"with" is the table's row, and "without" is the row that the same rounds would give with no terms, benching included. Both are replayed over everybody who isn't benched under the terms, watched suppliers too. The section is left out if that replay has no fare.

## Misprices

Now and then a supplier quotes a fare that nobody could book, such as 6.20 for a 620.00 trip. To keep the page from waiting for those, set a percentage:

    "patience": {"misprice_below_percent": 50}

Wherever three or more of a round's fares are compared, the lowest is then a misprice if it's below that percentage of the next lowest. One that's exactly at the percentage isn't, and nor is the lower of just two. Only the lowest is ever doubted. At 0, nothing is a misprice.

A round with a misprice has no bargain. In a replay, a misprice is no fare, but holds the page for its recorded time, so a page that gets nothing else is empty. Its supplier has still answered, and benching is the same. After a region's table of suppliers, the report counts the misprices that were kept out of the bargains, if there are any:

    Misprices: fast 2, slow 1

Bargains compare all of a round's fares. The row and the table of waits compare those of all the region's present suppliers that aren't watched, even a retry's or a benched supplier's. The cost of the terms adds the watched ones.

There's a limit to this. A watched supplier's fare never exposes a misprice for the row, and nor does that of a supplier that has left the region. If just two fares are left without those, the row believes the lower and may wait for it, even one that the report counts as a misprice.

The setting applies from the next start, also to the rounds that are already saved. Saved rounds and the log keep the fares as quoted, so going back to 0 undoes it.

## Suppliers

A search is `GET url?from=LHR&to=CDG&date=2027-01-15&currency=EUR`. The answer has status 200, and up to 16 MiB of offers, whose prices are above zero and have at most two decimal places:

    {"offers": [{"from": "LHR", "to": "CDG", "date": "2027-01-15", "currency": "EUR", "price": 89.90}]}

An offer that can't be used, such as one with a bad price or a missing field, is skipped. It's an *error* if there are offers and every one is skipped, if the answer isn't JSON or has no list of offers, if its status isn't 200, or if the connection is refused or breaks. Running out of time isn't an error, but slowness.

This protocol is the tuner's own, and has no sign-in, so a real supplier needs an adapter in front of it.

## Limits

- The program needs the stet-tls file that `stet build` writes beside it, even for `check`. Copy the two together.
- A trial waits for its region's next round, and so for the quotas of all the suppliers that aren't benched, even watched ones. One small quota can keep a recovered supplier on the bench for hours.
- The regions' first rounds are spread over the first `round_every_seconds` of a run, even those that are overdue. So restarts that come closer together than that can keep the last regions from being sampled.
- Choosing one row from 10,000 rounds takes about 3 s for 20 suppliers, and 15 s for 50, depending on the machine and the rounds. That's done at the start, after each round and for the report.
- Many large answers at once can take gigabytes of memory. They also slow each other, and can add to other suppliers' times.
- Running out of open files can stop the tuner. Each search uses a new connection, so allow enough for the rounds that overlap.
- Over https, an answer with no length is an error if it just ends, without TLS's closing message. A handshake has at most 10 s, whatever `max_wait_ms` is. Trouble with the tuner's own TLS is held against the suppliers, so a missing file of root certificates benches them.
- If a run had a clock that was fast, deleting quotas.json afterward leaves the tuner waiting in silence. The times in the regions' files are then in the future, and a wait for a round is never logged.

## What's proved, and what's only tested

`stet prove` proves the rules below for every input. The proofs are about calls that return, so they don't rule out a panic. Those on the bench, the rows and the report go by the rounds as they were recorded, and a watched supplier doesn't count as working in them.

- **Quotas.** Every search, trial and retry is counted on disk before it's sent, and only if its supplier's count has room. No period then holds more searches than the quota, provided that the quota stays the same, time doesn't go back, and each search arrives within its time limit. That this adds up across regions, crashes and restarts is only tested, and so is the pace of the rounds.
- **Offers.** A round's searches are all for one trip, and a fare is the lowest usable offer for exactly that trip. No retry is sent after the time limit, and an answer that's seen after it is never a fare. A round is recorded with a bargain exactly when one fare is lower than all its others. The replay never mixes two rounds, or counts a retry's fare. Writing the query, reading the answer, and recording its price, its time and whether it was a retry are only tested.
- **Misprices.** A fare is taken for a misprice exactly when it's compared with at least two others, and is below the percentage of each. A misprice among all of a round's fares leaves it with no bargain to count, and one that the replay finds is no fare there. Whose fares the replay compares, and at what percentage, is only tested.
- **The bench.** Three errors in a row bench a supplier. Three rounds in a row without an answer bench one that isn't pinned, but only while another is working and has had a first-try fare within any wait limit. Nothing else does, and one answer brings it back. It's lined up for its region's next round once its trial is due. Telling an error from a timeout is only tested, as is reading the bench from an earlier version's files. So is that rounds keep happening, and that a trial on the waitlist gets its turn.
- **Who a row asks.** A row never asks a benched or watched supplier. It asks every pinned one that isn't benched, and a working one if there is any. It never waits past its region's limit, and is what the same rounds would give without the watched suppliers.
- **How good a row is.** In the replay, a tuned row keeps to `max_empty_percent`, and waits long enough for a working supplier that it asks to have had a fare. While several are working, it costs no more than asking everybody who may be chosen, for any of the 50 waits that meets those two conditions. It isn't always the cheapest of all, and it's only tested that a supplier is dropped when that would save more.
- **The table.** A row has what was decided, under its own region's name, and every file is replaced whole. It's only tested that a new row reaches table.json after each round, and that the file is whole after a crash.
- **The report.** Among the "all active" lines, a longer wait never forfeits more or leaves more pages empty, and those two figures are the replay's. Printing them is only tested, as is the rest of the report.

Anything else on this page is at most tested, including which configs are refused. `stet prove --list-claims` lists the exact claims, which say more than this summary.

`stet test --scripts` runs the tests. Those in src/stories run the real `main` against fake suppliers on a simulated machine, with kills, power cuts and disk faults. Others compare the permits, the bench, the rows and every figure in the report's tables with slow, plain versions, on drawn rounds. The scripts in test/ run the built program over real sockets, on the demo and on 100 regions of 20 suppliers, and check its times against the suppliers' own clock. Nothing tests https.
