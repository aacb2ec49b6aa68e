# Notes

## Open questions
- **What should the page do when every supplier of a region is failing?** The spec says that failing suppliers are benched, so the table then lists nobody to ask. That also happens if the tuner's own network is down. The table names the benched suppliers, so a page can choose to ask them anyway.
- **Is a quota the tuner's alone?** The tuner can't see the page's searches, so the quota in the config is taken to be the share that's set aside for sampling.
- **How are real suppliers asked?** The spec gives no protocol. The tuner has one of its own, with no sign-in, so a real supplier needs an adapter in front of it.

## Rules that must always hold
1. No supplier gets more searches than its quota allows. Trials and retries count, and so do the searches of other regions and of earlier runs.
2. An offer is only compared with offers for the same trip in the same round.
3. The only working supplier for a region is never benched for slowness, or left out of the table.
4. A supplier that keeps failing is taken out of the table, is tried again now and then, and comes off the bench when it answers.
5. The report never says that waiting longer forfeits more savings.
6. The search page never reads a half-written table.

## Other rules
- A supplier is *working* in a region if it answered its latest search there, even with no offers. Benching is by region.
- Three errors in a row bench a supplier for failing. Any other three rounds in a row without an answer bench it for slowness, but only while another is working. One answer brings it back.
- An error is any status but 200, an unreadable answer, or a connection that's refused or breaks. Running out of time, even while connecting, is slowness.
- A 5xx with no Retry-After, or a refused or broken connection, is retried once in the round's remaining time, if the quota has room. Both tries count toward the answer's time. A trial isn't retried.
- Each search uses a new connection, and the time to connect counts toward its answer's time.
- A round waits until all of the region's active suppliers have quota, so the tightest quota sets the pace. A quota is shared equally among its supplier's regions, and spread over its period.
- A search counts against the quota for the period, plus up to 1% of it, plus `max_wait_ms` and 5 s. It counts even if a crash stops it from being sent.
- The time between two runs is taken from the machine's clock, so setting that forward while the tuner is stopped frees quota early.
- The regions' first rounds are spread over the first `round_every_seconds` of a run.
- A round that the tuner itself couldn't finish is dropped, and held against nobody.
- A row that isn't tuned asks everybody who isn't benched, for `max_wait_ms`. That's so before `min_rounds`, while nobody is working, and when the rounds have no fares.
- When just one supplier is working, the row is tuned for it alone.
- A supplier that's left out of a row, but isn't benched, is still sampled in every round.
- A tie for the lowest price is nobody's bargain. A fare that nobody else has is a bargain that saved nothing.
- A page with no fare forfeits the gap between the round's highest and lowest fares. A benched supplier's past offers don't count as forfeited.
- The config is read once, at the start. Changing `currency` drops the rounds in the old one.
- A damaged file or a failed save stops the tuner, and the last table stays.
