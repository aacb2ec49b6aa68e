# Reviews

## 2027-01-08, at ebeb8eb

One bug was found. Everything below was seen with the built program, against pretend suppliers on the loopback address or on saved rounds.

### Bug: one supplier's large answer falsifies the others' times

**Input.** A region has three suppliers, with `max_wait_ms` 2000, `round_every_seconds` 1, `min_rounds` 3, ample quotas and `"terms": {"watched": ["big"], "wait_limit_ms": 150}`. Use `run --rounds 6`.
- `dear` answers at once, with 100.00.
- `quick` answers after 100 ms, with 50.00.
- `big` answers after 50 ms, with 15 MiB of valid offers at 90.00. README.md allows 16 MiB.

**Right answer.** `quick` takes about 100 ms, and the row asks `dear` and `quick`. SPEC.md says that the tuner records when each answer arrives. The server's own clock showed `quick` answering at 100 ms every time. When `big` sends just one offer, the row does ask both, for 102 ms.

**What it did.** It recorded `quick` at 170 to 213 ms, in all six rounds, with no warning. The row asks only `dear`, for 3 ms, which forfeits 50.00 a search. So a watched supplier took the cheapest one off the page.

**It also goes the other way.** With no terms and `max_wait_ms` 1000, let `big` answer after 960 ms and `quick` after 1030 ms. `quick` should time out and be benched, as it is when `big` sends one offer. Instead it's recorded with a fare at 1000 ms, "6 of 6". The row asks it for 1000 ms, and the report says that this forfeits 0.00, though the page would never get that fare.

NOTES.md lets a short freeze count as the suppliers' time, but nothing froze the tuner here, and the error comes in every round. It was about 80 ms at 15 MiB, and didn't show at 1 MiB. A 16 MB list of `0`s before one good offer added 430 to 640 ms. Another region can do it too: an outage in one with 20 suppliers and 10,000 kept rounds added about 40 ms.

### For the owner to decide

These follow the ticket or NOTES.md, or may be deliberate, but could hurt. The first three use `misprice_below_percent` 50 and 100 rounds.

1. **Should the row believe a fare that the report calls a misprice?** `fast` quotes 600.00 in 300 ms, `other` 610.00 in 500 ms, and `slow` 620.00 in 4000 ms, but once 6.20. The row waits 400 ms. If `other` needed a retry in that round, is watched, or is benched later, the row waits 4000 ms again. The report then says both "Misprices: slow 1" and that 400 ms forfeits 5.94. README.md names this gap, but it's the harm that the ticket set out to stop, and rule 10 in NOTES.md reads as if it couldn't happen.
2. **Should a misprice earn its supplier another's real bargain?** `fast` quotes 600.00 in 300 ms, `mid` 610.00 in 2000 ms, and `slow` 620.00 in 9000 ms. In two rounds they quote 620.00, 6.20 and 500.00. The 6.20 counts as 500.00, so the row asks `mid` and waits 2000 ms, for a price that `mid` never offered. With 620.00 in place of 6.20, it waits 400 ms. The ticket's way of counting gives this, though it also says that a misprice never counts as a saving.
3. **Should a supplier that only misprices be the only one asked?** `junk` always quotes 6.20 in 100 ms, beside 620.00 in 300 ms and 500.00 in 1000 ms. The row asks `junk` alone, and the report says that this forfeits 0.00. No page has a fare that can be booked.
4. **Should a trial wait for other suppliers' quotas?** `main` is benched, with an ample quota and `trial_every_seconds` 1. The only other supplier is watched, with 24 searches a day. `main` got one trial, recovered a second later, and got no more in a 15 s run. The next round is an hour away, and `ask` is empty until then. README.md said that only a supplier's own quota could put off its trial, which is now corrected.
5. **Should an overdue region wait its turn again after each restart?** With four regions and `round_every_seconds` 8, eight runs of 3 s each never sampled the last two. It's the same for any restarts that come closer together than the interval.
6. **Is a 500 whose body stalls an error?** It's recorded as a timeout, which never benches a pinned supplier. NOTES.md says both that any status but 200 is an error, and that running out of time is slowness.
7. **Are the largest regions fast enough?** With 10,000 rounds, one region's report took 3 s for 20 suppliers, 18 s for 50 and 93 s for 100, timed once each. A run makes the same choice of row before its first search, and after each round.
8. **Should running out of open files stop the tuner?** With a hard limit of 1024, and 100 regions of 20 suppliers at a round a second, one run only dropped rounds. Another exited with 1, on "too many files are open" for quotas.json.

### Tried, and found right

- About 50 odd answers: prices at and past their limits, extra and repeated fields, deep nesting, bad UTF-8, cut bodies, redirects and Retry-After.
- Odd addresses, airport codes and settings, and misspelled keys.
- Files cut short, a second tuner, `nohup`, and a data folder that's a link. A link that leads out of the folder is refused, and so is a config that's inside it.
- 94 kills and stops in 90 s, with eight regions sharing four flaky suppliers. No quota was passed, as the suppliers counted, and the table was whole in all of 17,000 reads.
- 900 drawn regions with ties, retries, terms and misprices, against a separate model. Every row kept to its terms, every tuned one kept to `max_empty_percent`, and the report's line for each agreed. Where several suppliers were working, trying every set saved about 0.01 a search at most.

Not tried: a working https supplier, and setting the machine's clock.
