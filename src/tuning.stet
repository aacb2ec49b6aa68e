// Searches for the plan that would have cost the least over the sampled rounds, counting both the
// savings that it forfeits and the time that people wait.
import json { Json }
import ./fares { Money, Percent }
import ./replay { Estimate, Plan, Sample }
import ./rounds { Millis }

pub type MaxWait = Millis where it >= 1
type ValueOfSecond = Money where 0 <= it <= 1_000_000_000_000

pub data Patience is Json {
  max_wait_ms: MaxWait = 10_000,  // also the time limit for a sample search
  value_of_second: ValueOfSecond = 1,  // the saving that's worth one more second of waiting
  max_empty_percent: Percent = 2,  // of the rounds with a fare, how many may end up showing none
  misprice_below_percent: Percent = 0,  // of the next lowest fare
}

const wait_steps = 50

// The waiting times that are considered, shortest first.
pub fn Patience.waits(self) -> List<Millis> {
  claim result.is_sorted() and result.last() == @max_wait_ms
  claim every step in 1..=50 { result.has((@max_wait_ms * step).ceil_div(50)) }

  var waits = List<Millis>()
  for step in 1..=wait_steps {
    waits.push_unique((@max_wait_ms * step).ceil_div(wait_steps))
  }

  waits
}

// What a plan has to do, whatever it costs: ask at least one of the suppliers that are marked in
// `one_of` and all of those in `pinned`, and wait for at least `min_wait_ms`. Both lists have an
// entry for each supplier.
pub data Needs { one_of: List<Bool>, pinned: List<Bool>, min_wait_ms: Millis = 0 }
  where pinned.size == one_of.size

pub fn Needs.are_met_by(self, plan: Plan) -> Bool {
  plan.asks.size == @one_of.size
    and plan.wait_ms >= @min_wait_ms
    and (every at, is_pinned in @pinned { not is_pinned or plan.asks[at] })
    and any at, is_marked in @one_of { is_marked and plan.asks[at] }
}

// Plans are ordered by these fields in turn, and the lowest is the best. At the same cost, asking
// more suppliers is better, since they're cover for each other.
data Rank is Ordered { cost: i128, left_out: Int, wait_ms: Millis }

// The best plan that has been tried so far.
type Choice { plan: Plan, rank: Rank }

pub spec fn Patience.keeps_empty_limit(self, samples: [Sample], plan: Plan) -> Bool {
  empty_pages = samples.count(sample => sample.is_left_empty(plan))
  empty_pages * 100 <= samples.count(sample => sample.has_fare()) * @max_empty_percent
}

// The savings that a plan forfeits plus the worth of the time that it takes, in thousandths of a
// cent.
spec fn Patience.cost_of(self, samples: [Sample], plan: Plan) -> Int {
  opaque
  1000 * samples.sum(sample => sample.cents_forfeited(plan))
    + @value_of_second.units * samples.sum(sample => sample.page_time_ms(plan))
}

// The search is measured against *baselines*. A baseline asks everybody, for one of the waits that
// are considered. It keeps to the limit on empty pages, and a needed supplier has had a fare that
// soon.
pub spec fn Patience.is_baseline(self, samples: [Sample], needs: Needs, plan: Plan) -> Bool {
  plan.asks.size == needs.one_of.size
    and (every is_asked in plan.asks { is_asked })
    and (any step in 1..=50 { plan.wait_ms == (@max_wait_ms * step).ceil_div(50) })
    and plan.wait_ms >= needs.min_wait_ms
    and @keeps_empty_limit(samples, plan)
    and any at, is_marked in needs.one_of {
      is_marked and replay.has_had_fare(samples, at, plan.wait_ms)
    }
}

// The plan costs no more than the baseline. At the same cost, it only waits longer in order to ask
// more suppliers than are pinned or have had a fare within the baseline's wait.
pub spec fn Patience.is_as_good(
  self,
  samples: [Sample],
  pinned: [Bool],
  plan: Plan,
  baseline: Plan,
) -> Bool {
  opaque
  cost = @cost_of(samples, plan)
  to_beat = @cost_of(samples, baseline)
  left_out = plan.asks.count(is_asked => not is_asked)
  idle = idle_count(samples, pinned, baseline)
  cost < to_beat
    or (cost == to_beat
      and (left_out < idle or (left_out == idle and plan.wait_ms <= baseline.wait_ms)))
}

// This supplier is pinned, or has had a fare within the wait.
spec fn has_place(samples: [Sample], pinned: [Bool], at: Int, wait_ms: Millis) -> Bool {
  pinned.get(at) == true or replay.has_had_fare(samples, at, wait_ms)
}

pub spec fn asks_nobody_idle(samples: [Sample], pinned: [Bool], plan: Plan) -> Bool {
  opaque
  every at, is_asked in plan.asks {
    if is_asked { has_place(samples, pinned, at, plan.wait_ms) }
  }
}

// The plan asks one of the marked suppliers that has had a fare within its wait.
pub spec fn waits_for_one_of(samples: [Sample], one_of: [Bool], plan: Plan) -> Bool {
  any at, is_marked in one_of {
    is_marked and plan.asks.get(at) == true and replay.has_had_fare(samples, at, plan.wait_ms)
  }
}

// The plan's suppliers would do just as well with this wait. Each that isn't pinned has had a fare
// that soon, and so has a needed one.
spec fn would_do_as_well(samples: [Sample], needs: Needs, plan: Plan, wait_ms: Millis) -> Bool {
  other = Plan { ..plan, wait_ms }
  samples.sum(sample => sample.cents_forfeited(other))
      == samples.sum(sample => sample.cents_forfeited(plan))
    and samples.count(sample => sample.is_left_empty(other))
      == samples.count(sample => sample.is_left_empty(plan))
    and asks_nobody_idle(samples, needs.pinned, other)
    and waits_for_one_of(samples, needs.one_of, other)
}

// The plan has one of the waits that are considered. No shorter one from `min_wait_ms` up would do
// as well.
pub spec fn Patience.has_shortest_wait(self, samples: [Sample], needs: Needs, plan: Plan) -> Bool {
  opaque
  @waits().has(plan.wait_ms) and every wait_ms in @waits() {
    if needs.min_wait_ms <= wait_ms < plan.wait_ms {
      not would_do_as_well(samples, needs, plan, wait_ms)
    }
  }
}

// With fewer suppliers to meet the needs, no shorter wait starts to do as well.
pub proof fn stricter_needs_keep_the_wait(
  patience: Patience,
  samples: [Sample],
  loose: Needs,
  strict: Needs,
  plan: Plan,
) {
  require loose.pinned == strict.pinned, loose.min_wait_ms == strict.min_wait_ms
  require every is_marked in loose.one_of { is_marked }
  claim if patience.has_shortest_wait(samples, loose, plan) {
    patience.has_shortest_wait(samples, strict, plan)
  }
}

// How many suppliers aren't pinned, and have never had a fare within the plan's wait.
spec fn idle_count(samples: [Sample], pinned: [Bool], plan: Plan) -> Int {
  opaque
  range_list(0, plan.asks.size).count(at => not has_place(samples, pinned, at, plan.wait_ms))
}

spec fn Patience.is_rank_of(self, rank: Rank, samples: [Sample], plan: Plan) -> Bool {
  rank.cost == @cost_of(samples, plan)
    and rank.left_out == plan.asks.count(is_asked => not is_asked)
    and rank.wait_ms == plan.wait_ms
}

// The search always tries the plan that asks just those who are pinned or have had a fare within
// the wait.
proof fn useful_suppliers_suffice(
  patience: Patience,
  samples: [Sample],
  needs: Needs,
  plan: Plan,
  baseline: Plan,
) {
  require patience.is_baseline(samples, needs, baseline)
  require plan.wait_ms == baseline.wait_ms, plan.asks.size == baseline.asks.size
  require every at, is_asked in plan.asks {
    is_asked == has_place(samples, needs.pinned, at, plan.wait_ms)
  }

  claim needs.are_met_by(plan) and patience.keeps_empty_limit(samples, plan)
  claim patience.is_as_good(samples, needs.pinned, plan, baseline)

  replay.idle_suppliers_only_cost_time(samples, plan, baseline)
}

// Returns none if the plan doesn't meet the needs, or leaves too many pages empty.
fn Patience.rank(self, samples: [Sample], needs: Needs, plan: Plan) -> Rank? {
  claim (result is not none) == (needs.are_met_by(plan) and @keeps_empty_limit(samples, plan))
  claim if result is some(rank) { @is_rank_of(rank, samples, plan) }

  if not needs.are_met_by(plan) { return none }
  totals = replay.estimate(samples, plan)
  with_fares = samples.count(sample => sample.has_fare())
  if totals.empty_pages * 100 > with_fares * @max_empty_percent { return none }

  left_out = plan.asks.count(is_asked => not is_asked)
  Rank { cost: @cost(totals), left_out, wait_ms: plan.wait_ms }
}

// The cost is in thousandths of a cent, which makes it exact.
fn Patience.cost(self, totals: Estimate) -> i128 {
  i128(totals.forfeited.units) * 1000 + i128(@value_of_second.units) * totals.waited_ms
}

spec fn is_no_worse(best: Choice?, tried: Rank?) -> Bool {
  rank = tried else return true
  best is some(choice) and choice.rank <= rank
}

fn keep_better(edit best: Choice?, take plan: Plan, rank: Rank?) {
  new_rank = rank else return
  if best is some(choice) and choice.rank <= new_rank { return }
  best = Choice { plan, rank: new_rank }
}

// Trying every set of suppliers would take too long. So this starts with the pinned ones and the
// first that meets the needs, adds the others in order of speed, and then adds or drops one
// supplier at a time.
fn Patience.best_at(
  self,
  samples: [Sample],
  needs: Needs,
  fastest_first: [Size],
  wait_ms: Millis,
) -> Choice? {
  proved require fastest_first.size == needs.one_of.size
  proved require every supplier in 0..fastest_first.size { fastest_first.has(supplier) }
  claim if result is some(choice) {
    needs.are_met_by(choice.plan) and @keeps_empty_limit(samples, choice.plan)
  }

  claim if result is some(choice) {
    choice.plan.wait_ms == wait_ms
      and asks_nobody_idle(samples, needs.pinned, choice.plan)
      and waits_for_one_of(samples, needs.one_of, choice.plan)
      and @is_rank_of(choice.rank, samples, choice.plan)
  }

  claim every baseline: Plan {
    if @is_baseline(samples, needs, baseline) and baseline.wait_ms == wait_ms {
      result is some(choice) and @is_as_good(samples, needs.pinned, choice.plan, baseline)
    }
  }

  // A supplier that never had a fare this soon would only hold the page up.
  useful = fastest_first.filter(supplier => {
    samples.any(sample => sample.has_fare_from(supplier, wait_ms))
  })

  prove every at in 0..fastest_first.size {
    useful.has(at) == replay.has_had_fare(samples, at, wait_ms)
  }

  first = try useful.first_where(supplier => needs.one_of[supplier])

  // A pinned supplier is asked even if it isn't useful, but then it can't be the one that's needed.
  in_time = Needs {
    ..needs,
    one_of: List.filled_by(needs.one_of.size, at => needs.one_of[at] and useful.has(at)),
  }

  prove every at, is_marked in in_time.one_of {
    is_marked == (needs.one_of[at] and replay.has_had_fare(samples, at, wait_ms))
  }

  var best: Choice? = none
  var fastest = Plan { asks: needs.pinned, wait_ms }
  order = useful.sorted_by(supplier => supplier != first)
  for added, supplier in order {
    invariant every at, is_asked in fastest.asks {
      is_asked == (needs.pinned[at] or order[..added].has(at))
    }

    invariant if best is some(choice) { @is_rank_of(choice.rank, samples, choice.plan) }
    invariant if best is some(choice) { in_time.are_met_by(choice.plan) }
    invariant if added > 0
        and in_time.are_met_by(fastest)
        and @keeps_empty_limit(samples, fastest) {
      any tried: Rank {
        @is_rank_of(tried, samples, fastest) and is_no_worse(best, tried)
      }
    }

    fastest.asks[supplier] = true
    keep_better(edit best, fastest, @rank(samples, in_time, fastest))
  }

  prove every at, is_asked in fastest.asks {
    is_asked == has_place(samples, needs.pinned, at, wait_ms)
  }

  prove every baseline: Plan {
    if @is_baseline(samples, needs, baseline) and baseline.wait_ms == wait_ms {
      best is some(choice) and @is_as_good(samples, needs.pinned, choice.plan, baseline)
    }
  } by {
    useful_suppliers_suffice(self, samples, needs, fastest, baseline)
  }

  for supplier in useful.reversed() {
    invariant if best is some(choice) { @is_rank_of(choice.rank, samples, choice.plan) }
    invariant if best is some(choice) { in_time.are_met_by(choice.plan) }

    var changed = (try best).plan
    changed.asks[supplier] = not changed.asks[supplier]
    rank = @rank(samples, in_time, changed)
    keep_better(edit best, changed, rank)
  }

  best
}

fn has_fares_in_time(samples: [Sample], needs: Needs, plan: Plan) -> Bool {
  require plan.asks.size == needs.one_of.size
  claim result
    == (asks_nobody_idle(samples, needs.pinned, plan)
      and waits_for_one_of(samples, needs.one_of, plan))

  has_fare = List.filled_by(plan.asks.size, supplier => {
    plan.asks[supplier] and samples.any(sample => sample.has_fare_from(supplier, plan.wait_ms))
  })

  (every at, is_asked in plan.asks { not is_asked or needs.pinned[at] or has_fare[at] })
    and any at, is_marked in needs.one_of { is_marked and has_fare[at] }
}

proof fn sooner_costs_no_more(
  patience: Patience,
  samples: [Sample],
  needs: Needs,
  plan: Plan,
  wait_ms: Millis,
) {
  require wait_ms <= plan.wait_ms, would_do_as_well(samples, needs, plan, wait_ms)
  claim patience.cost_of(samples, Plan { ..plan, wait_ms }) <= patience.cost_of(samples, plan)

  sooner = Plan { ..plan, wait_ms }
  prove every sample in samples { sample.page_time_ms(sooner) <= sample.page_time_ms(plan) }
}

// The search may only come upon a set of suppliers at a longer wait than they need.
fn Patience.shortened(self, samples: [Sample], needs: Needs, plan: Plan) -> Plan {
  proved require @waits().has(plan.wait_ms), plan.wait_ms >= needs.min_wait_ms
  proved require asks_nobody_idle(samples, needs.pinned, plan)
  proved require waits_for_one_of(samples, needs.one_of, plan)
  claim result.asks == plan.asks and needs.min_wait_ms <= result.wait_ms <= plan.wait_ms
  claim would_do_as_well(samples, needs, plan, result.wait_ms)
  claim @has_shortest_wait(samples, needs, result)
  claim @keeps_empty_limit(samples, result) == @keeps_empty_limit(samples, plan)
  claim @cost_of(samples, result) <= @cost_of(samples, plan)

  totals = replay.estimate(samples, plan)
  for wait_ms in @waits() {
    if not needs.min_wait_ms <= wait_ms < plan.wait_ms { continue }
    sooner = Plan { ..plan, wait_ms }
    if replay.estimate(samples, sooner).has_same_losses(totals)
        and has_fares_in_time(samples, needs, sooner) {
      proof sooner_costs_no_more(self, samples, needs, plan, wait_ms)
      return sooner
    }
  }

  plan
}

// Returns none if too few of the fares came within the longest wait, or none from a needed
// supplier.
pub fn Patience.best_plan(self, samples: [Sample], needs: Needs) -> Plan? {
  claim if result is some(plan) { needs.are_met_by(plan) and @keeps_empty_limit(samples, plan) }

  claim if result is some(plan) {
    plan.wait_ms <= @max_wait_ms
      and asks_nobody_idle(samples, needs.pinned, plan)
      and waits_for_one_of(samples, needs.one_of, plan)
  }

  claim if result is some(plan) { @has_shortest_wait(samples, needs, plan) }

  // If there's a baseline, it finds a plan, and one that's as good as all of them.
  claim every baseline: Plan {
    if @is_baseline(samples, needs, baseline) {
      result is some(plan) and @is_as_good(samples, needs.pinned, plan, baseline)
    }
  }

  // The page waits for the pinned suppliers anyway, so they count as the fastest.
  fastest_first = List
    .filled_by(needs.one_of.size, supplier => Size(supplier))
    .sorted_by(
      supplier => (
        not needs.pinned[supplier],
        replay.median_ms(samples, supplier) else Int.max_value(),
      )
    )

  var best: Choice? = none
  waits = @waits()
  for at, wait_ms in waits {
    invariant if best is some(found) { @is_rank_of(found.rank, samples, found.plan) }
    invariant if best is some(found) {
      needs.are_met_by(found.plan) and @keeps_empty_limit(samples, found.plan)
    }

    invariant every baseline: Plan {
      if @is_baseline(samples, needs, baseline) and waits[..at].has(baseline.wait_ms) {
        best is some(found) and @is_as_good(samples, needs.pinned, found.plan, baseline)
      }
    }

    choice = @best_at(samples, needs, fastest_first, wait_ms) else continue
    keep_better(edit best, choice.plan, choice.rank)
  }

  @shortened(samples, needs, (try best).plan)
}
