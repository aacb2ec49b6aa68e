// Replays sampled rounds, to estimate what a search page would have got under a given plan.
//
// The page asks the plan's suppliers at once. It shows its results when all of them have replied,
// or when the wait is over.
import ./fares { Money, Price }
import ./rounds { Millis, Round }

// `supplier` is a position in the list of names that the samples were made for.
pub data Arrival { supplier: Size, after_ms: Millis, price: Price? }

// One round, with just the suppliers that a plan may choose from.
pub type Sample { supplier_count: Size, arrivals: List<Arrival>, lowest: Price?, highest: Price? }
  claim every arrival in @arrivals { arrival.supplier < @supplier_count }
  claim (@lowest is none) == (@highest is none)
  claim every arrival in @arrivals {
    if arrival.price is some(price) {
      @lowest is some(low) and @highest is some(high) and low <= price <= high
    }
  }

// `asks` has an entry for each supplier.
pub data Plan { asks: List<Bool>, wait_ms: Millis }

// Totals over a list of samples.
pub data Estimate {
  forfeited: Money = 0,  // what the pages' lowest fares cost above the rounds' lowest
  empty_pages: Int = 0,  // pages with no fare, though some supplier had one
  waited_ms: Int = 0,
}

// Leaves out the rounds in which none of these suppliers was asked.
pub fn samples_of(history: [Round], suppliers: [Text]) -> List<Sample> {
  var samples = List<Sample>()
  for round in history {
    arrivals = round.replies.filter_map(reply => Arrival {
      supplier: try suppliers.find(reply.supplier),
      after_ms: reply.after_ms,
      price: reply.price(),
    })

    if not arrivals.is_empty() { samples.push(Sample.new(suppliers.size, arrivals)) }
  }

  samples
}

fn Sample.new(supplier_count: Size, take arrivals: List<Arrival>) -> Sample {
  require arrivals.all(arrival => arrival.supplier < supplier_count)

  prices = arrivals.filter_map(arrival => arrival.price)
  Sample { supplier_count, arrivals, lowest: prices.min(), highest: prices.max() }
}

pub fn Sample.has_fare(self) -> Bool { @lowest is not none }

pub fn Sample.has_fare_from(self, supplier: Size, wait_ms: Millis) -> Bool {
  @arrivals.any(arrival => {
    arrival.supplier == supplier and arrival.after_ms <= wait_ms and arrival.price is not none
  })
}

spec fn is_on_page(arrival: Arrival, plan: Plan) -> Bool {
  plan.asks.get(arrival.supplier) == true and arrival.after_ms <= plan.wait_ms
}

// Some supplier had a fare, but the page has none.
pub spec fn Sample.is_left_empty(self, plan: Plan) -> Bool {
  @has_fare()
    and every arrival in @arrivals { arrival.price is none or not is_on_page(arrival, plan) }
}

// Returns the lowest fare on the page.
fn Sample.shown(self, plan: Plan) -> Price? {
  require plan.asks.size == @supplier_count
  claim never panics
  claim if result is some(price) {
    any arrival in @arrivals { is_on_page(arrival, plan) and arrival.price == price }
  }

  claim every arrival in @arrivals {
    if is_on_page(arrival, plan) and arrival.price is some(price) {
      result is some(lowest) and lowest <= price
    }
  }

  var shown: Price? = none
  for arrival in @arrivals {
    if not plan.asks[arrival.supplier] or arrival.after_ms > plan.wait_ms { continue }
    price = arrival.price else continue
    if price <= (shown else price) { shown = price }
  }

  shown
}

// A page with no fare forfeits all that comparing this round's offers could have saved.
fn Sample.forfeited(self, shown: Price?) -> Money {
  lowest = @lowest else return 0
  (shown else @highest else panic("a sample with a lowest price has a highest")) - lowest
}

// In any round, waiting longer for the same suppliers never forfeits more.
pub proof fn waiting_never_forfeits_more(sample: Sample, shorter: Plan, longer: Plan) {
  require shorter.asks == longer.asks, shorter.wait_ms <= longer.wait_ms
  require shorter.asks.size == sample.supplier_count
  claim sample.forfeited(sample.shown(longer)) <= sample.forfeited(sample.shown(shorter))
}

// For the same wait, asking more suppliers never leaves more pages empty.
pub proof fn asking_more_never_empties_pages(samples: [Sample], fewer: Plan, more: Plan) {
  require fewer.wait_ms == more.wait_ms
  require every at, is_asked in fewer.asks {
    if is_asked { more.asks.get(at) == true }
  }

  claim samples.count(sample => sample.is_left_empty(more))
    <= samples.count(sample => sample.is_left_empty(fewer))
}

fn Sample.waited_ms(self, plan: Plan) -> Millis {
  var last_ms: Millis = 0
  for arrival in @arrivals {
    if plan.asks[arrival.supplier] { last_ms = max(last_ms, arrival.after_ms) }
  }

  min(last_ms, plan.wait_ms)
}

pub fn estimate(samples: [Sample], plan: Plan) -> Estimate {
  claim result.empty_pages == samples.count(sample => sample.is_left_empty(plan))

  var total = Estimate {}
  for sample in samples {
    shown = sample.shown(plan)
    total.forfeited += sample.forfeited(shown)
    if shown is none and sample.has_fare() { total.empty_pages += 1 }
    total.waited_ms += sample.waited_ms(plan)
  }

  total
}

// Returns how long this supplier usually takes to reply, or none if it was never asked.
pub fn median_ms(samples: [Sample], supplier: Size) -> Millis? {
  times = samples.filter_map(sample => {
    sample.arrivals.first_where(arrival => arrival.supplier == supplier)?.after_ms
  })

  times.sorted().get(times.size / 2)
}
