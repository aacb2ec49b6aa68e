// Replays sampled rounds, to estimate what a search page would have got under a given plan.
//
// The page asks the plan's suppliers at once. It shows its results when all of them have replied,
// or when the wait is over. It never retries, so a search that the tuner retried has no fare here.
import ./fares { Money, Price }
import ./misprices { MispriceCheck }
import ./rounds { Millis, Reply, Round }

// A search that timed out had no reply, so it holds the page up however long the wait is. The limit
// that it ran into may have been shorter than today's.
const no_reply_ms: Millis = 3_600_000

// `supplier` is a position in the list of names that the samples were made for. A retry's fare
// and a misprice have no `price`.
pub data Arrival { supplier: Size, after_ms: Millis, price: Price? }

// One round, with just the suppliers that a plan may choose from.
pub type Sample { supplier_count: Size, arrivals: List<Arrival>, lowest: Price?, highest: Price? }
  claim every arrival in @arrivals { arrival.supplier < @supplier_count }
  claim (@lowest is none) == (@highest is none)
  claim @lowest is none or any arrival in @arrivals { arrival.price == @lowest }
  claim @highest is none or any arrival in @arrivals { arrival.price == @highest }
  claim every arrival in @arrivals {
    if arrival.price is some(price) {
      @lowest is some(low) and @highest is some(high) and low <= price <= high
    }
  }

// `asks` has an entry for each supplier.
pub data Plan { asks: List<Bool>, wait_ms: Millis }

// Totals over a list of samples.
pub data Estimate {
  forfeited: Money = 0,  // what the pages' lowest fares cost above the rounds' lowest
  empty_pages: Int = 0,  // pages with no fare, though some supplier had one
  waited_ms: Int = 0,
}

pub fn Estimate.has_same_losses(self, other: Estimate) -> Bool {
  @forfeited == other.forfeited and @empty_pages == other.empty_pages
}

// The fare that a page could really have had from this reply.
spec fn real_fare(reply: Reply, round: Round, check: MispriceCheck) -> Price? {
  :fare(price) = reply.outcome else return none
  if reply.was_retried or check.rejects(price, round) { none } else { price }
}

// A page that never retries gets the same from this reply, and is held up for as long.
spec fn Arrival.is_copy_of(
  self,
  reply: Reply,
  round: Round,
  suppliers: [Text],
  check: MispriceCheck,
) -> Bool {
  suppliers.get(@supplier) == reply.supplier
    and (if reply.outcome is :timed_out {
      every wait_ms: Millis { @after_ms >= wait_ms }
    } else {
      @after_ms == reply.after_ms
    })
    and @price == real_fare(reply, round, check)
}

// The sample has all the replies that these suppliers gave in this round, and no others.
spec fn Sample.is_of(self, round: Round, suppliers: [Text], check: MispriceCheck) -> Bool {
  opaque
  (every arrival in @arrivals {
    any reply in round.replies { arrival.is_copy_of(reply, round, suppliers, check) }
  })
    and every reply in round.replies {
      if suppliers.has(reply.supplier) {
        any arrival in @arrivals { arrival.is_copy_of(reply, round, suppliers, check) }
      }
    }
}

spec fn rounds_with(history: [Round], suppliers: [Text]) -> [Round] {
  history.filter(round => round.replies.any(reply => suppliers.has(reply.supplier)))
}

// Leaves out the rounds in which none of these suppliers was asked.
pub fn samples_of(history: [Round], suppliers: [Text], check: MispriceCheck) -> List<Sample> {
  // Each round has a sample of its own, so the offers of two rounds never meet.
  claim result.size == rounds_with(history, suppliers).size
  claim every at, sample in result {
    sample.is_of(rounds_with(history, suppliers)[at], suppliers, check)
  }

  var samples = List<Sample>()
  for done, round in history {
    invariant samples.size == rounds_with(history[..done], suppliers).size
    invariant every at, sample in samples {
      sample.is_of(rounds_with(history[..done], suppliers)[at], suppliers, check)
    }

    if sample_of(round, suppliers, check) is some(sample) { samples.push(sample) }
  }

  samples
}

fn sample_of(round: Round, suppliers: [Text], check: MispriceCheck) -> Sample? {
  claim (result is not none) == round.replies.any(reply => suppliers.has(reply.supplier))
  claim if result is some(sample) {
    sample.is_of(round, suppliers, check) and sample.supplier_count == suppliers.size
  }

  misprice = check.find(round)
  arrivals = round.replies.filter_map(reply => arrival_of(reply, suppliers, misprice))
  if arrivals.is_empty() { none } else { Sample.new(suppliers.size, arrivals) }
}

fn arrival_of(reply: Reply, suppliers: [Text], misprice: Price?) -> Arrival? {
  Arrival {
    supplier: try suppliers.find(reply.supplier),
    after_ms: if reply.outcome is :timed_out { no_reply_ms } else { reply.after_ms },
    price: if reply.price() == misprice { none } else { reply.first_try_price() },
  }
}

fn Sample.new(supplier_count: Size, take arrivals: List<Arrival>) -> Sample {
  require arrivals.all(arrival => arrival.supplier < supplier_count)

  prices = arrivals.filter_map(arrival => arrival.price)
  Sample { supplier_count, arrivals, lowest: prices.min(), highest: prices.max() }
}

pub fn Sample.has_fare(self) -> Bool { @lowest is not none }

pub fn Sample.has_fare_from(self, supplier: Size, wait_ms: Millis) -> Bool {
  @arrivals.any(arrival => {
    arrival.supplier == supplier and arrival.after_ms <= wait_ms and arrival.price is not none
  })
}

spec fn is_on_page(arrival: Arrival, plan: Plan) -> Bool {
  plan.asks.get(arrival.supplier) == true and arrival.after_ms <= plan.wait_ms
}

// Some supplier had a fare, but the page has none.
pub spec fn Sample.is_left_empty(self, plan: Plan) -> Bool {
  @has_fare()
    and every arrival in @arrivals { arrival.price is none or not is_on_page(arrival, plan) }
}

// The page's lowest fare, or the round's highest if the page has none, less the round's lowest.
pub spec fn Sample.cents_forfeited(self, plan: Plan) -> Int {
  claim result >= 0

  (some(lowest), some(highest)) = (@lowest, @highest) else return 0
  on_page =
    @arrivals.filter(arrival => is_on_page(arrival, plan)).filter_map(arrival => arrival.price)
  (on_page.min() else highest).units - lowest.units
}

// The page waits for the last reply that it asked for, but no longer than the plan says.
pub spec fn Sample.page_time_ms(self, plan: Plan) -> Int {
  asked = @arrivals.filter(arrival => plan.asks.get(arrival.supplier) == true)
  min(asked.map(arrival => arrival.after_ms).max() else 0, plan.wait_ms)
}

// Returns the lowest fare on the page.
fn Sample.shown(self, plan: Plan) -> Price? {
  require plan.asks.size == @supplier_count
  claim never panics
  claim if result is some(price) {
    any arrival in @arrivals { is_on_page(arrival, plan) and arrival.price == price }
  }

  claim every arrival in @arrivals {
    if is_on_page(arrival, plan) and arrival.price is some(price) {
      result is some(lowest) and lowest <= price
    }
  }

  var shown: Price? = none
  for arrival in @arrivals {
    if not plan.asks[arrival.supplier] or arrival.after_ms > plan.wait_ms { continue }
    price = arrival.price else continue
    if price <= (shown else price) { shown = price }
  }

  shown
}

// A page with no fare forfeits all that comparing this round's offers could have saved.
fn Sample.forfeited(self, shown: Price?) -> Money {
  lowest = @lowest else return 0
  (shown else @highest else panic("a sample with a lowest price has a highest")) - lowest
}

// In any round, waiting longer for the same suppliers never forfeits more.
pub proof fn waiting_never_forfeits_more(sample: Sample, shorter: Plan, longer: Plan) {
  require shorter.asks == longer.asks, shorter.wait_ms <= longer.wait_ms
  require shorter.asks.size == sample.supplier_count
  claim sample.forfeited(sample.shown(longer)) <= sample.forfeited(sample.shown(shorter))
}

// Nor does it over all the rounds, and it leaves no more pages empty.
pub proof fn waiting_never_raises_totals(samples: [Sample], shorter: Plan, longer: Plan) {
  require shorter.asks == longer.asks, shorter.wait_ms <= longer.wait_ms
  claim samples.sum(sample => sample.cents_forfeited(longer))
    <= samples.sum(sample => sample.cents_forfeited(shorter))
  claim samples.count(sample => sample.is_left_empty(longer))
    <= samples.count(sample => sample.is_left_empty(shorter))

  prove every sample in samples {
    sample.cents_forfeited(longer) <= sample.cents_forfeited(shorter)
  }
}

// Missing a misprice costs nothing. A page that gets the lowest of the other fares forfeits none.
pub proof fn a_misprice_saves_nothing(
  round: Round,
  suppliers: [Text],
  check: MispriceCheck,
  sample: Sample,
  plan: Plan,
  best: Reply,
  price: Price,
) {
  require sample.is_of(round, suppliers, check)
  require round.replies.has(best), suppliers.has(best.supplier), best.after_ms <= plan.wait_ms
  require every at, name in suppliers { name != best.supplier or plan.asks.get(at) == true }
  require real_fare(best, round, check) == price
  require every reply in round.replies {
    if suppliers.has(reply.supplier) and reply.first_try_price() is some(other) {
      other >= price or check.rejects(other, round)
    }
  }

  claim sample.cents_forfeited(plan) == 0

  prove every arrival in sample.arrivals {
    if arrival.price is some(theirs) { theirs >= price }
  }
}

// Getting one gains nothing. A page that asks only for a misprice is as empty as one that asks
// nobody, and forfeits as much.
pub proof fn a_misprice_fills_no_page(
  round: Round,
  suppliers: [Text],
  check: MispriceCheck,
  sample: Sample,
  plan: Plan,
) {
  require sample.is_of(round, suppliers, check)
  require every at, name in suppliers {
    every reply in round.replies {
      if plan.asks.get(at) == true and reply.supplier == name and reply.outcome is :fare(price) {
        check.rejects(price, round)
      }
    }
  }

  claim sample.is_left_empty(plan) == sample.has_fare()
  claim sample.cents_forfeited(plan) == sample.cents_forfeited(Plan { ..plan, asks: [] })
}

// For the same wait, asking more suppliers never leaves more pages empty.
pub proof fn asking_more_never_empties_pages(samples: [Sample], fewer: Plan, more: Plan) {
  require fewer.wait_ms == more.wait_ms
  require every at, is_asked in fewer.asks {
    if is_asked { more.asks.get(at) == true }
  }

  claim samples.count(sample => sample.is_left_empty(more))
    <= samples.count(sample => sample.is_left_empty(fewer))
}

// In some round, this supplier had a fare within the wait.
pub spec fn has_had_fare(samples: [Sample], supplier: Int, wait_ms: Int) -> Bool {
  any sample in samples {
    any arrival in sample.arrivals {
      arrival.supplier == supplier and arrival.after_ms <= wait_ms and arrival.price is not none
    }
  }
}

// In some round, this supplier had a fare from its first try, within the limit if there is one.
pub spec fn has_first_try_fare(history: [Round], supplier: Str, limit_ms: Millis?) -> Bool {
  any round in history {
    any reply in round.replies {
      reply.supplier == supplier
        and not reply.was_retried
        and reply.outcome is :fare(_)
        and if limit_ms is some(most_ms) { reply.after_ms <= most_ms }
    }
  }
}

// A supplier only has a fare in the replay if it had one from a first try.
pub proof fn fares_are_first_tries(
  history: [Round],
  suppliers: [Text],
  check: MispriceCheck,
  at: Size,
  wait_ms: Millis,
) {
  require at < suppliers.size
  claim if has_had_fare(samples_of(history, suppliers, check), at, wait_ms) {
    has_first_try_fare(history, suppliers[at], wait_ms)
  }
}

// Leaving out suppliers that never had a fare within the wait loses nothing.
pub proof fn idle_suppliers_only_cost_time(samples: [Sample], useful: Plan, everybody: Plan) {
  require useful.wait_ms == everybody.wait_ms, useful.asks.size == everybody.asks.size
  require every is_asked in everybody.asks { is_asked }
  require every at, is_asked in useful.asks {
    is_asked or not has_had_fare(samples, at, useful.wait_ms)
  }

  claim samples.count(sample => sample.is_left_empty(useful))
    == samples.count(sample => sample.is_left_empty(everybody))
  claim samples.sum(sample => sample.cents_forfeited(useful))
    <= samples.sum(sample => sample.cents_forfeited(everybody))
  claim samples.sum(sample => sample.page_time_ms(useful))
    <= samples.sum(sample => sample.page_time_ms(everybody))

  prove every sample in samples {
    every arrival in sample.arrivals {
      arrival.price is none or is_on_page(arrival, useful) == is_on_page(arrival, everybody)
    }
  }

  prove every sample in samples {
    sample.cents_forfeited(useful) <= sample.cents_forfeited(everybody)
  }

  prove every sample in samples {
    sample.page_time_ms(useful) <= sample.page_time_ms(everybody)
  }
}

fn Sample.waited_ms(self, plan: Plan) -> Millis {
  claim result == @page_time_ms(plan)

  var last_ms: Millis = 0
  for arrival in @arrivals {
    if plan.asks[arrival.supplier] { last_ms = max(last_ms, arrival.after_ms) }
  }

  min(last_ms, plan.wait_ms)
}

pub fn estimate(samples: [Sample], plan: Plan) -> Estimate {
  claim result.empty_pages == samples.count(sample => sample.is_left_empty(plan))
  claim result.forfeited.units == samples.sum(sample => sample.cents_forfeited(plan))
  claim result.waited_ms == samples.sum(sample => sample.page_time_ms(plan))

  var total = Estimate {}
  for sample in samples {
    shown = sample.shown(plan)
    prove sample.forfeited(shown).units == sample.cents_forfeited(plan)
    total.forfeited += sample.forfeited(shown)
    if shown is none and sample.has_fare() { total.empty_pages += 1 }
    total.waited_ms += sample.waited_ms(plan)
  }

  total
}

// Returns how long this supplier usually takes to reply, or none if it was never asked.
pub fn median_ms(samples: [Sample], supplier: Size) -> Millis? {
  times = samples.filter_map(sample => {
    sample.arrivals.first_where(arrival => arrival.supplier == supplier)?.after_ms
  })

  times.sorted().get(times.size / 2)
}
