# Notes

## Open questions
None.

## Rules that must always hold
1. No supplier gets more searches than its quota allows, whatever the terms. Trials and retries count, and so do the searches of other regions and of earlier runs. Restarts don't quicken a supplier's pace.
2. An offer is only compared with offers for the same trip in the same round.
3. The only working supplier for a region is never benched for slowness, and is always asked and waited for, up to the region's wait limit. Nobody is benched for slowness unless another working supplier has had a fare that the page could get. A watched supplier doesn't count as working here.
4. A supplier that keeps failing is taken out of the table, is tried again now and then in each of its regions, and comes off the bench when it answers. Other regions' timing never keeps a trial out round after round, and a benched supplier's quota never sets its region's pace.
5. The report never says that waiting longer forfeits more savings.
6. The search page never reads a half-written table.
7. Whatever the terms, a tuned row never leaves more pages without a fare than `max_empty_percent` allows, as the report's table of waits counts them, for a page that never retries.
8. A watched supplier never reaches the table, and the row is what the same rounds would give if the region didn't have it.
9. A row asks every pinned supplier that isn't benched for failing, and never waits past its region's limit.
10. A misprice never counts as a saving, in the report or in choosing a row. By rule 8, a watched supplier's fare never exposes one for the row. With `misprice_below_percent` at 0, nothing is a misprice.
11. An answer or a retry that comes after the time limit is never a fare.

## Other rules
- A supplier is *working* in a region if it answered its latest search there, even with no offers. Benching is by region.
- Three errors in a row bench a supplier for failing. Any other three rounds in a row without an answer bench it for slowness, unless it's pinned, but only while another that isn't watched is working and has had a first-try fare in the region's kept rounds. One such fare is enough. It has to have come within the region's wait limit, but in a region with none it may have taken longer than today's `max_wait_ms`. One answer brings a supplier back.
- After three errors in a row, only an answer brings a pinned supplier back. If its trial times out, it stays benched for failing, even while nobody else is working.
- While a supplier is benched, each lap of its region's trips starts from a random one, so that its trials don't all fall on the same trip.
- An error is any status but 200, an answer that isn't JSON or has no list of offers, one whose offers are all skipped, or a connection that's refused or breaks. Running out of time, even while connecting or in the body of a 500, is slowness.
- Over https, an answer with no length is an error if its server closes without TLS's closing message. A handshake has at most 10 s. Trouble with the tuner's own TLS, such as a missing file of roots, is held against the suppliers.
- An offer for another trip or currency isn't a bad one. So an answer with one of those, and only bad offers for the trip, has no fare and isn't an error.
- A 5xx with no Retry-After, or a refused or broken connection, is retried once, if the quota has room. Both tries count toward the answer's time, but the wait to count the retry doesn't. A trial isn't retried.
- No retry is sent or waited for once `max_wait_ms` has passed since its first try began. The first error then stands, and the quota may still count the retry.
- A retry's answer counts for bargains and for working. In the replay, a retried search has no fare, either for the page or for the round's lowest and highest, and holds the page for its recorded time.
- The report's "Answered" counts the first tries that were answered, out of all the supplier's rounds, and "Median ms" is of those.
- Each search uses a new connection, and the time to connect counts toward its answer's time. The tuner's work for other suppliers or regions doesn't. An answer that the tuner only sees after the time limit is a timeout.
- A round waits until all of the region's active suppliers have quota, so the tightest quota sets the pace. A quota is shared equally among its supplier's regions, and spread over its period.
- Once a trial has been left out of a round for lack of room, one search of the quota is kept for it, also after a restart. Another region's round or trial waits, and its retry isn't sent, if it came due after that trial and would still be using the room at the trial's next round. So the longest-waiting trial goes first, and takes its round's other searches with it.
- A search counts against the quota for the period, plus up to 1% of it, plus `max_wait_ms` and 5 s. It counts even if a crash stops it from being sent.
- After a quota's period is made shorter, the earlier searches can hold up rounds for one new period.
- The time between two runs is taken from the machine's clock, from the first one's last search to the start of the second.
- The regions' first rounds are spread over the first `round_every_seconds` of a run, even those that are overdue. A wait for a round isn't logged, however long it is.
- A round that the tuner itself couldn't finish is dropped, and held against nobody. So is one in which the tuner was frozen until over a second past a search's time limit, but a shorter pause is taken for the suppliers' time. A dropped round counts against the quotas, so the next round, or trial, comes when it would after a round with no retries.
- A round uses up its suppliers' turns as soon as its searches are counted, even if a kill or a failed save then ends the run. It's held against nobody. After a restart, the retries of an unfinished round count toward the pace too. Turns go by the region's name, so a renamed region starts with none.
- A round counts toward `min_rounds` only if one of the suppliers that it's counted for answered, even with no offers, with a misprice or on a retry. The other rounds stay in the replay, and take up `max_rounds` places, so an outage can leave a tuned row untuned again.
- A row that isn't tuned asks everybody who isn't benched or watched, for the region's wait limit, or else `max_wait_ms`. That's so before `min_rounds`, while nobody is working, when the working suppliers have had no fares that soon, and when no choice keeps to `max_empty_percent`.
- If just one supplier is working, or the cheapest choice asks no working one that has had a fare within its wait, the row is only tuned if it could be for the working suppliers alone. They need to have answered `min_rounds` themselves, and to keep to `max_empty_percent` among themselves.
- When just one supplier is working, the row waits at least as long as it would if the region had no others, though their fares still expose its misprices. That's so even if it's pinned.
- A supplier that's left out of a row, but isn't benched, is still sampled in every round.
- A watched supplier's quota can set its region's pace, like any other's. A round that only it was asked in takes one of the `max_rounds` places and moves the row's `sampled_at`, but doesn't count toward `min_rounds`.
- The report's "without" line lists all that its row would ask. One of those that's benched under the terms has no fare in the replay, and costs no time.
- A tie for the lowest price is nobody's bargain. A fare that nobody else has is a bargain that saved nothing.
- Where three or more of a round's fares are compared, the lowest is a misprice if it's below `misprice_below_percent` of the next lowest. Its round has no bargain. In a replay it's no fare, and holds the page for its recorded time. For working and benching it's still an answer and a fare, so it can let another supplier be benched for slowness.
- Each comparison finds its own misprice, among just the fares that it compares. Bargains compare all of a round's fares, even those of a supplier that has left the region. The row and the table of waits compare those of all the present suppliers that aren't watched, retried and benched ones included, whoever is being replayed. The terms' cost adds the watched ones, benched or not. So a fare can be a misprice in one and not in the other, and a watched supplier's fare never makes or hides one for the row.
- The report's "Misprices" line counts those that were kept out of the bargains, for the region's present suppliers.
- Saved rounds and the log go by the fares as quoted, so the log still says that a misprice "wins".
- In the replay, a supplier that timed out holds the page for its whole wait. One that sat a round out has no fare in it and costs no time, so a newcomer's savings are averaged over all the kept rounds.
- A page with no fare forfeits the gap between the round's highest and lowest fares, leaving out a misprice. If that was the only fare in the replay, the round had none, and no page counts as empty. A benched supplier's past offers don't count as forfeited.
- The config is read once, at the start. Changing `currency` drops the rounds in the old one.
- A damaged file or a failed save, even for lack of open files, stops the tuner, and the last table stays.
