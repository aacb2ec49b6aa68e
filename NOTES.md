# Notes

## Open questions
None.

## Rules that must always hold
1. No supplier gets more searches than its quota allows, whatever the terms. Trials and retries count, and so do the searches of other regions and of earlier runs. Restarts don't quicken a supplier's pace.
2. An offer is only compared with offers for the same trip in the same round.
3. The only working supplier for a region is never benched for slowness, and is always asked and waited for, up to the region's wait limit. Nobody is benched for slowness unless another working supplier has had a fare that the page could get. A watched supplier doesn't count as working here.
4. A supplier that keeps failing is taken out of the table, is tried again now and then in each of its regions, and comes off the bench when it answers. Other regions' timing never keeps a trial out round after round, and a benched supplier's quota never sets its region's pace.
5. The report never says that waiting longer forfeits more savings.
6. The search page never reads a half-written table.
7. Whatever the terms, a tuned row never leaves more pages without a fare than `max_empty_percent` allows, as the report's table of waits counts them, for a page that never retries.
8. A watched supplier never reaches the table, and the row is what the same rounds would give if the region didn't have it.
9. A row asks every pinned supplier that isn't benched for failing, and never waits past its region's limit.
10. A misprice never counts as a saving, in the report or in choosing a row. By rule 8, a watched supplier's fare never makes or hides one for the row. With `misprice_below_percent` at 0, nothing is a misprice.
11. An answer or a retry that comes after the time limit is never a fare.

## Other rules

### Searches
- An answer's time includes connecting, but not the tuner's work for other suppliers or regions. It's a timeout if the tuner only sees it after the limit, or if time runs out while connecting or in the body of a 500.
- An offer for another trip or currency isn't a bad one. So an answer with one of those, and only bad offers for the trip, has no fare and isn't an error.
- A 5xx with no Retry-After, or a refused or broken connection, is retried once if the quota has room, except in a trial. The answer's time is that of both tries, without the wait to count the retry, and its supplier is then working. Once `max_wait_ms` has passed since the first try began, no retry is sent or waited for. The first error then stands, and the quota may still count the retry.
- A round that the tuner itself couldn't finish is dropped, and held against nobody. So is one in which it was frozen until over a second past a search's time limit, but a shorter pause is taken for the suppliers' time.

### Quotas and turns
- A quota is shared equally among its supplier's regions, and spread over its period. A round waits until all the suppliers that aren't benched have quota, so the tightest sets the pace.
- A search counts against the quota for the period, plus up to 1% of it, plus `max_wait_ms` and 5 s. After the period is made shorter, the earlier searches can hold up rounds for one new period.
- A round uses up its suppliers' quotas and turns as soon as its searches are counted, even if it's then dropped, or the run ends before they're sent. An unfinished round's retries only slow the pace after a restart. Turns go by the region's name, so a renamed region starts with none.
- The waitlist keeps one search of the quota for each trial on it, also after a restart. Another region's round or trial waits, and its retry isn't sent, if it came due after that trial and would still be using the room at the trial's next round. So the longest-waiting trial goes first, and takes its round's other searches with it.
- The time between two runs is taken from the machine's clock, from the first one's last search to the start of the second.

### The bench
- One first-try fare from a working supplier is enough to bench another for slowness, even a misprice. In a region with no wait limit, it may have taken longer than today's `max_wait_ms`.
- A pinned supplier whose trial times out stays benched for failing, even while nobody else is working.
- While a supplier is benched, each lap of its region's trips starts from a random one, so that its trials don't all fall on the same trip.

### Rows and the report
- A round counts toward `min_rounds` only if a supplier that may be chosen answered, even with no offers, with a misprice or on a retry. The other rounds stay in the replay, unless only watched or benched suppliers were asked. They all take up `max_rounds` places and move `sampled_at`, so an outage can leave a tuned row untuned again.
- If just one supplier is working, or the cheapest choice asks no working one that has had a fare within its wait, the row is only tuned if it could be for the working suppliers alone. They need to have answered `min_rounds` themselves, and to keep to `max_empty_percent` among themselves. The others' fares still expose their misprices.
- In the replay, a retried search or a misprice has no fare, even for the round's lowest and highest, and holds the page for its recorded time. If that leaves the round with no fare, no page counts as empty. A timeout holds the page for its whole wait.
- A supplier that sat a round out has no fare in it and costs no time, so a newcomer's savings are averaged over all the kept rounds. The same goes for one that the report's "without" line lists, but that's benched under the terms.
- The bargains' misprices are found among all of a round's fares, even those of a supplier that has left the region, but the "Misprices" line only names present ones. The terms' cost compares a watched supplier's fares even while it's benched.

### Files
- Changing `currency` drops the rounds in the old one, but not the bench.
- A damaged file or a failed save stops the tuner, and the last table stays.
