# Reviews

## 2027-01-08, at ebeb8eb

One bug was found. Everything below was seen with the built program, against pretend suppliers on the loopback address or on saved rounds.

### Bug: one supplier's large answer falsifies the others' times

**Input.** A region has three suppliers, with `max_wait_ms` 2000, `round_every_seconds` 1, `min_rounds` 3, ample quotas and `"terms": {"watched": ["big"], "wait_limit_ms": 150}`. Use `run --rounds 6`.
- `dear` answers at once, with 100.00.
- `quick` answers after 100 ms, with 50.00.
- `big` answers after 50 ms, with 15 MiB of valid offers at 90.00. README.md allows 16 MiB.

**Right answer.** `quick` takes about 100 ms, and the row asks `dear` and `quick`. SPEC.md says that the tuner records when each answer arrives. The server's own clock showed `quick` answering at 100 ms every time. When `big` sends just one offer, the row does ask both, for 102 ms.

**What it did.** It recorded `quick` at 170 to 213 ms, in all six rounds, with no warning. The row asks only `dear`, for 3 ms, which forfeits 50.00 a search. So a watched supplier took the cheapest one off the page.

**It also goes the other way.** With no terms and `max_wait_ms` 1000, let `big` answer after 960 ms and `quick` after 1030 ms. `quick` should time out and be benched, as it is when `big` sends one offer. Instead it's recorded with a fare at 1000 ms, "6 of 6". The row asks it for 1000 ms, and the report says that this forfeits 0.00, though the page would never get that fare.

NOTES.md lets a short freeze count as the suppliers' time, but nothing froze the tuner here, and the error comes in every round. It was about 80 ms at 15 MiB, and didn't show at 1 MiB. A 16 MB list of `0`s before one good offer added 430 to 640 ms. Another region can do it too: an outage in one with 20 suppliers and 10,000 kept rounds added about 40 ms.

### For the owner to decide

These follow the ticket or NOTES.md, or may be deliberate, but could hurt. The first three use `misprice_below_percent` 50 and 100 rounds.

1. **Should the row believe a fare that the report calls a misprice?** `fast` quotes 600.00 in 300 ms, `other` 610.00 in 500 ms, and `slow` 620.00 in 4000 ms, but once 6.20. The row waits 400 ms. If `other` needed a retry in that round, is watched, or is benched later, the row waits 4000 ms again. The report then says both "Misprices: slow 1" and that 400 ms forfeits 5.94. README.md names this gap, but it's the harm that the ticket set out to stop, and rule 10 in NOTES.md reads as if it couldn't happen.
2. **Should a misprice earn its supplier another's real bargain?** `fast` quotes 600.00 in 300 ms, `mid` 610.00 in 2000 ms, and `slow` 620.00 in 9000 ms. In two rounds they quote 620.00, 6.20 and 500.00. The 6.20 counts as 500.00, so the row asks `mid` and waits 2000 ms, for a price that `mid` never offered. With 620.00 in place of 6.20, it waits 400 ms. The ticket's way of counting gives this, though it also says that a misprice never counts as a saving.
3. **Should a supplier that only misprices be the only one asked?** `junk` always quotes 6.20 in 100 ms, beside 620.00 in 300 ms and 500.00 in 1000 ms. The row asks `junk` alone, and the report says that this forfeits 0.00. No page has a fare that can be booked.
4. **Should a trial wait for other suppliers' quotas?** `main` is benched, with an ample quota and `trial_every_seconds` 1. The only other supplier is watched, with 24 searches a day. `main` got one trial, recovered a second later, and got no more in a 15 s run. The next round is an hour away, and `ask` is empty until then. README.md said that only a supplier's own quota could put off its trial, which is now corrected.
5. **Should an overdue region wait its turn again after each restart?** With four regions and `round_every_seconds` 8, eight runs of 3 s each never sampled the last two. It's the same for any restarts that come closer together than the interval.
6. **Is a 500 whose body stalls an error?** It's recorded as a timeout, which never benches a pinned supplier. NOTES.md says both that any status but 200 is an error, and that running out of time is slowness.
7. **Are the largest regions fast enough?** With 10,000 rounds, one region's report took 3 s for 20 suppliers, 18 s for 50 and 93 s for 100, timed once each. A run makes the same choice of row before its first search, and after each round.
8. **Should running out of open files stop the tuner?** With a hard limit of 1024, and 100 regions of 20 suppliers at a round a second, one run only dropped rounds. Another exited with 1, on "too many files are open" for quotas.json.

### Tried, and found right

- About 50 odd answers: prices at and past their limits, extra and repeated fields, deep nesting, bad UTF-8, cut bodies, redirects and Retry-After.
- Odd addresses, airport codes and settings, and misspelled keys.
- Files cut short, a second tuner, `nohup`, and a data folder that's a link. A link that leads out of the folder is refused, and so is a config that's inside it.
- 94 kills and stops in 90 s, with eight regions sharing four flaky suppliers. No quota was passed, as the suppliers counted, and the table was whole in all of 17,000 reads.
- 900 drawn regions with ties, retries, terms and misprices, against a separate model. Every row kept to its terms, every tuned one kept to `max_empty_percent`, and the report's line for each agreed. Where several suppliers were working, trying every set saved about 0.01 a search at most.

Not tried: a working https supplier, and setting the machine's clock.

## 2027-01-08, second review, at 3d6238a

This looked where the first review didn't, and found two more bugs. Everything was seen with the built program, against pretend suppliers on the loopback address. The first review's bug and questions are still open.

### Bug: a recovered supplier never gets a trial in one region, while another region uses it

**Input.** `patience` and `sampling` are at their defaults. There are four regions, in this order: `a` and `b` have `cheap` and `dear`, and `c` and `d` have just `dear`. Each region has its own trip.
- `cheap` has a quota of 1 search per 1 second, and quotes 50.00 in 50 ms.
- `dear` has an ample quota, and quotes 100.00 in 50 ms.

`cheap` answers 404 for `b`'s trip until it's benched there, and is then healthy. Stop the tuner at that point, start it a minute later, and let it run for 25 minutes.

**Right answer.** `cheap` gets a trial in `b` about ten minutes after its last search there, and is back in the row. SPEC.md says that failing suppliers are tried again, as does rule 4 in NOTES.md, which also says that a quota is shared equally among its supplier's regions. This quota had been enough for both regions in every round.

**What it did.** `b` had 16 rounds after the trial was due, and none asked `cheap`. `a` asked it in every round, which was one search a minute, of the 60 that it accepts. `b`'s rounds came 15.0 s after `a`'s throughout, so nothing suggests that this would end. `b`'s row asks only `dear`, which costs 50.00 a search. The report says "benched for failing" and that 0.00 is forfeited, and the log never says that a trial was left out.

**To see it in three minutes,** leave out `d`, set `max_wait_ms` to 500 and both `round_every_seconds` and `trial_every_seconds` to 14, and stop for 15 s. There was no trial in 11 rounds. With a quota of 2 a second, the first round had one.

- It doesn't need a restart. Without one, the short version had no trial in 10 rounds, and the long version's came 7 minutes late.
- It doesn't need a quota of 1. Give the short version eight regions, with `cheap` in the first four at 3 a second, and benched in the fourth. After the restart, there was no trial in 11 rounds.

This isn't the first review's question 4, where a region's rounds are held up. Here they go on without the trial.

### Smaller bug: in a wide outage, retries are sent after the round's time is up

**Input.** There are 100 regions of the same 20 suppliers, with ample quotas, `max_wait_ms` 2000 and `round_every_seconds` 1. Each supplier answers a region's first search with a 500, and its second with a fare, both in 20 ms. Use `run --rounds 1`.

**Right answer.** NOTES.md says that a search is retried "in the round's remaining time". So no retry goes out more than 2 s after its first try.

**What it did.** In two runs, 583 and 741 of the 2000 retries reached their supplier later than that. The latest came 7.4 s after its first try, and was recorded as a fare in 46 ms, though by then the search should have ended in its error. Such a fare counts for bargains and for working, but not in the replay. With three rounds of 500s from 19 suppliers, a retry was 22 s late, and the log advised ending "the run that holds" the lock on quotas.json, though there was no other run.

It takes a heavy load or a slow disk. No retry was late with `round_every_seconds` at 5 or 60. With 100 ms added to each disk sync, 2 of a single region's 20 were.

### For the owner to decide

1. **Should rounds that nobody answered count toward `min_rounds`?** With `min_rounds` 10, both suppliers fail for nine rounds, six of them trials. In the tenth they tie. The row is then tuned from that one round: it asks only `fast`, for 80 ms.
2. **Should an https answer that just ends be an error?** A 200 with a whole, valid body and no length, from a server that then closes without TLS's closing message, is an error and is retried. Three would bench the supplier. The same answer over http is a fare. README.md doesn't mention it, and the log's advice, to "set Request.allow_close_delimited", isn't something that an operator can do.
3. **Should a TLS handshake have the whole of `max_wait_ms`?** With that at 100000, a supplier whose handshake takes 12 s is recorded as timed out, at 10000 ms.
4. **Should trouble with the tuner's own TLS bench suppliers?** With `SSL_CERT_FILE` naming a missing file, every https supplier was benched for failing. With the tuner's TLS helper process frozen for 8 s, they were all benched for slowness. The page could still have reached them.
5. **Should the tuner say when it's waiting for a long time?** Let one run have a clock that's a day fast, and the next a right one. If quotas.json is then deleted, as one might if it's damaged, the next run sends nothing and logs nothing, though its quotas are ample and a round is due every second. I watched it for 10 s, but the saved turns are a day ahead. I played the clock by editing `wall` in quotas.json.

README.md doesn't say that tmp/main needs the stet-tls file beside it, even for `check`. Without it, the program says so and exits with 101.

### Tried, and found right

- https by name and by address, an untrusted certificate, and killing the TLS helper, which is restarted.
- Over both http and https: chunks, early hints, a byte order mark, unasked-for gzip, junk for headers, exactly 16 MiB and a byte more, and huge or hostile text in a bad offer, none of which reached the log or the saved rounds.
- Answers that are late, stall or drip for 60 to 70 s, within `max_wait_ms`.
- Addresses with a query, a trailing slash or no path.
- A clock that's set back a year between runs, played as above. It neither stopped the rounds nor quickened them.
- Dropping a supplier or lowering `max_wait_ms` or `max_rounds` between runs, a changed mode on table.json, and deleting the data folder during a run, which exits with 1.
- 50,000 searches in five minutes, half by https, with errors and timeouts. Memory and open files stayed level.

Not tried: a real name server, and really setting the machine's clock.

## 2027-01-08, what came of these

The three bugs are fixed, and the rules were changed for the first review's questions 1 to 3 and the second's question 1. The owner settled the other questions as the program behaves.
