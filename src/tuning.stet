// Searches for the plan that would have cost the least over the sampled rounds, counting both the
// savings that it forfeits and the time that people wait.
import json { Json }
import ./fares { Money }
import ./replay { Estimate, Plan, Sample }
import ./rounds { Millis }

type MaxWait = Millis where it >= 1
type ValueOfSecond = Money where 0 <= it <= 1_000_000_000_000
type Percent = Int where 0 <= it <= 99

pub data Patience is Json {
  max_wait_ms: MaxWait = 10_000,  // also the time limit for a sample search
  value_of_second: ValueOfSecond = 1,  // the saving that's worth one more second of waiting
  max_empty_percent: Percent = 2,  // of the rounds with a fare, how many may end up showing none
}

const wait_steps = 50

// The waiting times that are considered, shortest first.
pub fn Patience.waits(self) -> List<Millis> {
  claim result.is_sorted() and result.last() == @max_wait_ms
  claim every step in 1..=50 { result.has((@max_wait_ms * step).ceil_div(50)) }

  var waits = List<Millis>()
  for step in 1..=wait_steps {
    waits.push_unique((@max_wait_ms * step).ceil_div(wait_steps))
  }

  waits
}

// What a plan has to do, whatever it costs: ask at least one of the suppliers that are marked in
// `one_of`, which has an entry for each supplier, and wait for at least `min_wait_ms`.
pub data Needs { one_of: List<Bool>, min_wait_ms: Millis = 0 }

pub fn Needs.are_met_by(self, plan: Plan) -> Bool {
  plan.asks.size == @one_of.size
    and plan.wait_ms >= @min_wait_ms
    and any at, is_marked in @one_of { is_marked and plan.asks[at] }
}

// Plans are ordered by these fields in turn, and the lowest is the best. At the same cost, asking
// more suppliers is better, since they're cover for each other.
data Rank is Ordered { cost: i128, left_out: Int, wait_ms: Millis }

// The best plan that has been tried so far.
type Choice { plan: Plan, rank: Rank }

pub spec fn Patience.keeps_empty_limit(self, samples: [Sample], plan: Plan) -> Bool {
  empty_pages = samples.count(sample => sample.is_left_empty(plan))
  empty_pages * 100 <= samples.count(sample => sample.has_fare()) * @max_empty_percent
}

// Returns none if the plan doesn't meet the needs, or leaves too many pages empty.
fn Patience.rank(self, samples: [Sample], needs: Needs, plan: Plan) -> Rank? {
  claim (result is not none) == (needs.are_met_by(plan) and @keeps_empty_limit(samples, plan))

  if not needs.are_met_by(plan) { return none }
  totals = replay.estimate(samples, plan)
  with_fares = samples.count(sample => sample.has_fare())
  if totals.empty_pages * 100 > with_fares * @max_empty_percent { return none }

  left_out = plan.asks.count(is_asked => not is_asked)
  Rank { cost: @cost(totals), left_out, wait_ms: plan.wait_ms }
}

// The cost is in thousandths of a cent, which makes it exact.
fn Patience.cost(self, totals: Estimate) -> i128 {
  i128(totals.forfeited.units) * 1000 + i128(@value_of_second.units) * totals.waited_ms
}

fn keep_better(edit best: Choice?, take plan: Plan, rank: Rank?) {
  new_rank = rank else return
  if best is some(choice) and choice.rank <= new_rank { return }
  best = Choice { plan, rank: new_rank }
}

// Trying every set of suppliers would take too long. So this starts with the fastest one that meets
// the needs, adds the others in order of speed, and then adds or drops one supplier at a time.
fn Patience.best_at(
  self,
  samples: [Sample],
  needs: Needs,
  fastest_first: [Size],
  wait_ms: Millis,
) -> Choice? {
  claim if result is some(choice) {
    needs.are_met_by(choice.plan) and @keeps_empty_limit(samples, choice.plan)
  }

  // A supplier that never had a fare this soon would only hold the page up.
  useful = fastest_first.filter(supplier => {
    samples.any(sample => sample.has_fare_from(supplier, wait_ms))
  })

  first = try useful.first_where(supplier => needs.one_of[supplier])
  var best: Choice? = none
  var fastest = Plan { asks: List.filled(fastest_first.size, false), wait_ms }
  for supplier in useful.sorted_by(supplier => supplier != first) {
    fastest.asks[supplier] = true
    keep_better(edit best, fastest, @rank(samples, needs, fastest))
  }

  for supplier in useful.reversed() {
    var changed = (try best).plan
    changed.asks[supplier] = not changed.asks[supplier]
    rank = @rank(samples, needs, changed)
    keep_better(edit best, changed, rank)
  }

  best
}

// Returns none if too few of the fares came within the longest wait, or none from a needed
// supplier.
pub fn Patience.best_plan(self, samples: [Sample], needs: Needs) -> Plan? {
  claim if result is some(plan) { needs.are_met_by(plan) and @keeps_empty_limit(samples, plan) }

  fastest_first = List
    .filled_by(needs.one_of.size, supplier => Size(supplier))
    .sorted_by(supplier => replay.median_ms(samples, supplier) else Int.max_value())

  var best: Choice? = none
  for wait_ms in @waits() {
    choice = @best_at(samples, needs, fastest_first, wait_ms) else continue
    keep_better(edit best, choice.plan, choice.rank)
  }

  best?.plan
}
