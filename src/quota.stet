// Counts the searches that one supplier has been sent, and refuses any that its quota has no room
// for.
import json { Json }

type Count = Int where 1 <= it <= 1_000_000_000
type PeriodSeconds = Int where 1 <= it <= 366 * 86_400

// The supplier accepts at most `searches` in any period of this length.
pub data Quota is Json { searches: Count, per_seconds: PeriodSeconds }

pub fn Quota.period(self) -> Duration { 1s * @per_seconds }

// Searches that are close in time share one entry, which keeps a ledger to about a hundred entries
// however large the quota is. The price is that a search may be counted this much longer.
pub fn Quota.batch_length(self) -> Duration { @period() / 100 }

// None of these searches reaches the supplier later than `sent_by`.
data Batch { sent_by: Moment, count: Count }

pub type Ledger { batches: List<Batch> = [] }
pub Ledger is Json

pub fn Ledger.new() -> Ledger { Ledger {} }

// The number of searches that are counted as reaching the supplier at `start` or later.
spec fn counted_from(batches: [Batch], start: Moment) -> Int {
  batches.sum(batch => if batch.sent_by >= start { batch.count } else { 0 })
}

pub spec fn Ledger.counts_from(self, start: Moment) -> Int { counted_from(@batches, start) }

// How many more searches the quota allows. It's below 0 if the quota has been lowered enough.
pub fn Ledger.room(self, quota: Quota, now: Moment) -> Int {
  claim result == quota.searches - counted_from(@batches, now - quota.period())

  start = now - quota.period()
  quota.searches - @batches.sum(batch => if batch.sent_by >= start { batch.count } else { 0 })
}

// Counts a search that will reach the supplier between `now` and `sent_by`. Returns false, and
// counts nothing, if there's no room for it.
pub fn Ledger.spend(edit self, quota: Quota, now: Moment, sent_by: Moment) -> Bool {
  claim result == (counted_from(old @batches, now - quota.period()) < quota.searches)
  claim if not result { @batches == old @batches }

  // The new search is counted, and none that could still matter is forgotten.
  claim every start: Moment {
    if result and start >= now - quota.period() {
      counted_from(@batches, start)
        >= counted_from(old @batches, start) + (if start <= sent_by { 1 } else { 0 })
    }
  }

  // Nothing is counted as later than this search, or it would hold up a shorter quota.
  claim every start: Moment {
    if start > sent_by {
      counted_from(@batches, start) <= counted_from(old @batches, start)
    }
  }

  if @room(quota, now) <= 0 { return false }

  @batches.retain(batch => batch.sent_by >= now - quota.period())
  batch_start = sent_by.round_down(quota.batch_length())
  if edit @batches.last() is some(batch) and batch_start <= batch.sent_by <= sent_by {
    batch = Batch { sent_by, count: batch.count + 1 }
  } else {
    @batches.push(Batch { sent_by, count: 1 })
  }

  true
}

// Returns the next moment at which a search stops being counted, if any is counted now.
pub fn Ledger.next_release(self, quota: Quota, now: Moment) -> Moment? {
  @batches.map(batch => batch.sent_by + quota.period() + 1ms).filter(at => at > now).min()
}

// `arrivals` are the moments at which the supplier really got its searches.
spec fn keeps_quota(arrivals: [Moment], quota: Quota) -> Bool {
  every end: Moment {
    arrivals.count(at => end - quota.period() <= at <= end) <= quota.searches
  }
}

spec fn accounts_for(batches: [Batch], arrivals: [Moment], quota: Quota, now: Moment) -> Bool {
  every start: Moment {
    if start >= now - quota.period() {
      arrivals.count(at => at >= start) <= counted_from(batches, start)
    }
  }
}

// The rule as the supplier sees it. An empty ledger accounts for no arrivals, and each search
// that's allowed keeps both facts true, so no period ever holds more searches than the quota.
pub proof fn never_over_quota(
  ledger: Ledger,
  arrivals: [Moment],
  quota: Quota,
  now: Moment,
  arrival: Moment,
  sent_by: Moment,
) {
  require keeps_quota(arrivals, quota), accounts_for(ledger.batches, arrivals, quota, now)
  require now <= arrival <= sent_by
  claim if after_spending(ledger, quota, now, sent_by) is some(next) {
    keeps_quota(arrivals + [arrival], quota)
      and accounts_for(next.batches, arrivals + [arrival], quota, now)
  }
}

fn after_spending(ledger: Ledger, quota: Quota, now: Moment, sent_by: Moment) -> Ledger? {
  var next = ledger
  if next.spend(quota, now, sent_by) { next } else { none }
}
