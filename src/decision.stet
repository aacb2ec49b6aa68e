// Decides a region's row in the table: who the page asks, and how long it waits.
import ./config { Config }
import ./region { Member, Region }
import ./replay { Plan, Sample }
import ./rounds { Millis }
import ./tuning { Needs }

// A decision isn't tuned if there are too few rounds to go by, no supplier is working, or every
// choice leaves too many pages empty. It then asks every candidate, for the region's longest wait.
pub data Decision { ask: List<Member>, wait_ms: Millis, is_tuned: Bool }

// The plan that replays this decision over the samples of these members.
pub fn Decision.plan(self, members: [Member]) -> Plan {
  claim result.wait_ms == @wait_ms and result.asks.size == members.size
  claim every at, member in members { result.asks[at] == @ask.has(member) }

  Plan { asks: members.map(member => @ask.has(member)), wait_ms: @wait_ms }
}

spec fn keeps_failing(region: Region, member: Member) -> Bool {
  health = member.health
  not health.is_working and (health.failures == 3 or (region.pins(member) and health.was_failing))
}

spec fn works_for_page(region: Region, member: Member) -> Bool {
  member.health.is_working and not region.watches(member)
}

fn pin_marks(region: Region, members: [Member]) -> List<Bool> {
  members.map(member => region.pins(member))
}

fn needs_of(region: Region, candidates: [Member], one_of: [Member], min_wait_ms: Millis) -> Needs {
  Needs {
    one_of: candidates.map(member => one_of.has(member)),
    pinned: pin_marks(region, candidates),
    min_wait_ms,
  }
}

// The candidates have answered enough rounds, and this plan, which asks them all, would do for a
// row.
spec fn would_do(
  plan: Plan,
  setup: Config,
  region: Region,
  candidates: [Member],
  one_of: [Member],
  min_wait_ms: Millis,
) -> Bool {
  samples = region.samples(setup, candidates)
  needs = needs_of(region, candidates, one_of, min_wait_ms)
  region.answered_rounds(candidates) >= setup.sampling.min_rounds
    and region.patience(setup).is_baseline(samples, needs, plan)
}

// The decision is at least as good as each of those plans.
spec fn beats_baselines(
  chosen: Decision,
  setup: Config,
  region: Region,
  candidates: [Member],
  one_of: [Member],
  min_wait_ms: Millis,
) -> Bool {
  every baseline: Plan {
    if would_do(baseline, setup, region, candidates, one_of, min_wait_ms) {
      region.patience(setup).is_as_good(
        region.samples(setup, candidates),
        pin_marks(region, candidates),
        chosen.plan(candidates),
        baseline,
      )
    }
  }
}

pub fn decide(setup: Config, region: Region) -> Decision {
  // The page never asks a supplier that keeps failing.
  claim every member in result.ask {
    region.members.has(member) and not keeps_failing(region, member)
  }

  // Nor does it ask one that's benched for slowness.
  claim every member in result.ask { not region.benches(member) }

  // Nor one that's watched.
  claim every member in result.ask { not region.watches(member) }

  // It asks every pinned supplier that isn't benched for failing.
  claim every member in region.members {
    if region.pins(member) and not keeps_failing(region, member) { result.ask.has(member) }
  }

  // If any supplier that isn't watched is working, the page asks one that is.
  claim if region.members.any(member => works_for_page(region, member)) {
    result.ask.any(member => member.health.is_working)
  }

  // However slow a supplier is, the page asks it while no other is working.
  claim every member in region.members {
    if not keeps_failing(region, member)
        and not region.watches(member)
        and region.members.all(other => other == member or not works_for_page(region, other)) {
      result.ask.has(member)
    }
  }

  // Nor is it left out for working suppliers that have never had a fare for the page.
  claim every member in region.members {
    if not keeps_failing(region, member)
        and not region.watches(member)
        and not region.has_source_of_fares() {
      result.ask.has(member)
    }
  }

  // A tuned row keeps to the limit on empty pages, counted over all the candidates.
  claim if result.is_tuned {
    members = region.candidates()
    setup.patience.keeps_empty_limit(region.samples(setup, members), result.plan(members))
  }

  // The only working supplier gets long enough to keep to that limit with its own fares.
  claim if result.is_tuned and region.working_candidates().size == 1 {
    members = region.working_candidates()
    setup.patience.keeps_empty_limit(region.samples(setup, members), result.plan(members))
  }

  // Whoever is working, it never waits past the region's limit.
  claim result.wait_ms <= region.wait_limit_ms(setup)

  // A row that isn't tuned asks every candidate, for the longest wait.
  claim if not result.is_tuned {
    result.ask == region.candidates() and result.wait_ms == region.wait_limit_ms(setup)
  }

  // It takes enough answered rounds, and a working supplier, to tune a row.
  claim if result.is_tuned {
    region.answered_rounds(region.candidates()) >= setup.sampling.min_rounds
      and region.members.any(member => works_for_page(region, member))
  }

  // A tuned row waits long enough for a working supplier that it asks to have had a fare.
  claim if result.is_tuned {
    any member in result.ask {
      member.health.is_working
        and replay.has_first_try_fare(region.history, member.name, result.wait_ms)
    }
  }

  // That fare isn't a misprice.
  claim if result.is_tuned and region.has_distinct_members() {
    members = region.candidates()
    tuning.waits_for_one_of(
      region.samples(setup, members),
      needs_of(region, members, region.working_candidates(), 0).one_of,
      result.plan(members),
    )
  }

  // A tuned row only asks suppliers that are pinned, or have had a fare within its wait.
  claim if result.is_tuned and region.has_distinct_members() {
    members = region.candidates()
    tuning.asks_nobody_idle(
      region.samples(setup, members),
      pin_marks(region, members),
      result.plan(members),
    )
  }

  // The row is tuned if asking all the working suppliers would do for them alone, and asking
  // every candidate for the longest wait would do for the region.
  claim {
    (members, workers) = (region.candidates(), region.working_candidates())
    if (any alone: Plan { would_do(alone, setup, region, workers, workers, 0) })
        and (any together: Plan {
          would_do(together, setup, region, members, workers, region.wait_limit_ms(setup))
        }) {
      result.is_tuned
    }
  }

  // A tuned row is as good as asking every candidate, for any wait that would do.
  claim if result.is_tuned
      and region.has_distinct_members()
      and region.working_candidates().size > 1 {
    beats_baselines(result, setup, region, region.candidates(), region.working_candidates(), 0)
  }

  // If just one is working, that's so of the waits that are as long as it would get alone.
  claim if result.is_tuned
      and region.has_distinct_members()
      and region.working_candidates().size == 1 {
    only = region.working_candidates()
    tune_alone(setup, region, only) is some(alone)
      and result.wait_ms >= alone.wait_ms
      and beats_baselines(result, setup, region, region.candidates(), only, alone.wait_ms)
  }

  // A tuned row waits no longer than its own suppliers need, or than the only working one would get
  // alone.
  claim if result.is_tuned and region.has_distinct_members() {
    (members, workers) = (region.candidates(), region.working_candidates())
    least_ms = if workers.size == 1 {
      tune_alone(setup, region, workers)?.wait_ms else 0
    } else {
      0
    }

    region.patience(setup).has_shortest_wait(
      region.samples(setup, members),
      needs_of(region, members, workers, least_ms),
      result.plan(members),
    )
  }

  candidates = region.candidates()
  working = region.working_candidates()
  samples = region.samples(setup, candidates)
  prove if region.has_distinct_members() { candidates.all_distinct(member => member.name) }
  prove every baseline: Plan {
    if would_do(baseline, setup, region, candidates, working, 0) {
      would_do(baseline, setup, region, candidates, candidates, 0)
    }
  }

  if working.size > 1
      and tune(setup, region, candidates, samples, one_of: candidates) is some(cheapest)
      and waits_for_fare(cheapest, setup, region, candidates, samples, working) {
    // So the wait is also the shortest for a row that needs a working supplier.
    proof tuning.stricter_needs_keep_the_wait(
      region.patience(setup),
      samples,
      needs_of(region, candidates, candidates, 0),
      needs_of(region, candidates, working, 0),
      cheapest.plan(candidates),
    )
    return cheapest
  }

  // To build a row around the working suppliers, they need enough rounds and fares of their own.
  untuned = Decision { ask: candidates, wait_ms: region.wait_limit_ms(setup), is_tuned: false }
  by_themselves = tune_alone(setup, region, working) else return untuned

  // The others' past rounds mustn't cut the wait for the only supplier that works now.
  min_wait_ms = if working.size == 1 { by_themselves.wait_ms } else { 0 }
  chosen =
    tune(setup, region, candidates, samples, one_of: working, min_wait_ms) else return untuned

  // That supplier is still asked, for at least as long, so no more of its pages are left empty.
  prove if working.size == 1 {
    setup.patience.keeps_empty_limit(region.samples(setup, working), chosen.plan(working))
  } by {
    replay.waiting_never_raises_totals(
      region.samples(setup, working),
      by_themselves.plan(working),
      chosen.plan(working),
    )
  }

  chosen
}

// The decision asks one of `one_of` that has a fare within its wait, in the candidates' replay.
// A misprice isn't one.
fn waits_for_fare(
  chosen: Decision,
  setup: Config,
  region: Region,
  candidates: [Member],
  samples: [Sample],
  one_of: [Member],
) -> Bool {
  proved require identical(samples, region.samples(setup, candidates))
  claim if result {
    any member in chosen.ask {
      one_of.has(member) and replay.has_first_try_fare(region.history, member.name, chosen.wait_ms)
    }
  }

  claim if result {
    tuning.waits_for_one_of(
      samples,
      needs_of(region, candidates, one_of, 0).one_of,
      chosen.plan(candidates),
    )
  }

  for at, member in candidates {
    if one_of.has(member)
        and chosen.ask.has(member)
        and samples.any(sample => sample.has_fare_from(at, chosen.wait_ms)) {
      proof replay.fares_are_first_tries(
        region.history,
        candidates.map(each => each.name),
        region.misprice_check(setup),
        at,
        chosen.wait_ms,
      )
      return true
    }
  }

  false
}

// Chooses among these members, as if they were the only candidates.
fn tune_alone(setup: Config, region: Region, members: [Member]) -> Decision? {
  tune(setup, region, members, region.samples(setup, members), one_of: members)
}

// Chooses among the candidates. It asks the pinned ones, and waits for at least one of `one_of`.
// Returns none if they answered too few rounds, or if it finds no such choice that keeps to the
// limit on empty pages.
fn tune(
  setup: Config,
  region: Region,
  candidates: [Member],
  samples: [Sample],
  one_of: [Member],
  min_wait_ms: Millis = 0,
) -> Decision? {
  proved require identical(samples, region.samples(setup, candidates))
  claim if result is some(tuned) {
    tuned.ask.any(member => one_of.has(member))
      and tuned.wait_ms >= min_wait_ms
      and setup.patience.keeps_empty_limit(
        region.samples(setup, candidates),
        tuned.plan(candidates),
      )
      and every member in tuned.ask { candidates.has(member) }
  }

  claim if result is some(tuned) {
    tuned.is_tuned and tuned.wait_ms <= region.wait_limit_ms(setup)
  }

  claim if result is some(tuned) and candidates.all_distinct(member => member.name) {
    tuning.asks_nobody_idle(
      region.samples(setup, candidates),
      pin_marks(region, candidates),
      tuned.plan(candidates),
    )
      and tuning.waits_for_one_of(
        samples,
        needs_of(region, candidates, one_of, min_wait_ms).one_of,
        tuned.plan(candidates),
      )
      and beats_baselines(tuned, setup, region, candidates, one_of, min_wait_ms)
      and region.patience(setup).has_shortest_wait(
        region.samples(setup, candidates),
        needs_of(region, candidates, one_of, min_wait_ms),
        tuned.plan(candidates),
      )
  }

  claim if result is some(tuned) {
    any member in tuned.ask {
      one_of.has(member) and replay.has_first_try_fare(region.history, member.name, tuned.wait_ms)
    }
  }

  claim every member in candidates {
    if result is some(tuned) and region.pins(member) { tuned.ask.has(member) }
  }

  claim if result is not none {
    region.answered_rounds(candidates) >= setup.sampling.min_rounds
  }

  claim every baseline: Plan {
    if would_do(baseline, setup, region, candidates, one_of, min_wait_ms) { result is not none }
  }

  if region.answered_rounds(candidates) < setup.sampling.min_rounds { return none }
  needs = needs_of(region, candidates, one_of, min_wait_ms)
  plan = try region.patience(setup).best_plan(samples, needs)

  prove every at, member in candidates {
    if replay.has_had_fare(samples, at, plan.wait_ms) {
      replay.has_first_try_fare(region.history, member.name, plan.wait_ms)
    }
  } by {
    replay.fares_are_first_tries(
      region.history,
      candidates.map(each => each.name),
      region.misprice_check(setup),
      at,
      plan.wait_ms,
    )
  }

  var ask = List<Member>()
  for at, member in candidates {
    invariant every done in 0..at {
      if plan.asks.get(done) == true { ask.has(candidates[done]) }
    }

    invariant every asked in ask {
      any done in 0..at { plan.asks.get(done) == true and candidates[done] == asked }
    }

    if plan.asks[at] { ask.push(member) }
  }

  chosen = Decision { ask, wait_ms: plan.wait_ms, is_tuned: true }
  prove if candidates.all_distinct(member => member.name) { chosen.plan(candidates) == plan }
  proof replay.asking_more_never_empties_pages(samples, plan, chosen.plan(candidates))
  chosen
}
