import ./helpers { start }

test "a search is counted until a whole period after it may have arrived" {
  quota = Quota { searches: 2, per_seconds: 100 }
  var ledger = Ledger {}
  expect ledger.spend(quota, start, start + 10s)
  expect ledger.spend(quota, start + 50s, start + 60s)
  expect not ledger.spend(quota, start + 110s, start + 120s)

  release = ledger.next_release(quota, start + 110s) else panic("two searches are counted")
  expect release == start + 110_001ms
  expect ledger.spend(quota, release, release + 10s)
  expect ledger.room(quota, release) == 0
}

test "a ledger stays small under a large quota" {
  quota = Quota { searches: 1_000_000, per_seconds: 1000 }
  var ledger = Ledger {}
  for second in 0..3000 {
    now = start + 1s * second
    expect ledger.spend(quota, now, now + 10s)
    expect ledger.batches.size <= 103
  }
}

type Few = Int where 1 <= it <= 4
type Tenths = Int where 0 <= it <= 30
data Search { pause: Tenths, delay: Tenths }

test "the supplier never sees more than its quota" (searches: Few, attempts: List<Search>) {
  quota = Quota { searches, per_seconds: 5 }
  var ledger = Ledger {}, now = start, arrivals = List<Moment>()
  for attempt in attempts {
    now += 100ms * attempt.pause
    if ledger.spend(quota, now, now + 3s) {
      arrivals.push(now + 100ms * attempt.delay)
    } else {
      // It only refuses when that many were sent lately.
      expect arrivals.count(at => at >= now - 8050ms) >= searches
    }
  }

  for first in arrivals {
    expect arrivals.count(at => first <= at <= first + 5s) <= searches
  }
}
