// Decides a region's row in the table: who the page asks, and how long it waits.
import ./config { Config }
import ./region { Member, Region }
import ./replay { Plan, Sample }
import ./rounds { Millis }
import ./tuning { Needs, Patience }

// A decision isn't tuned if there are too few rounds to go by, no supplier is working, or every
// choice leaves too many pages empty. It then asks every candidate, for the region's longest wait.
pub data Decision { ask: List<Member>, wait_ms: Millis, is_tuned: Bool }

// The plan that replays this decision over the samples of these members.
pub fn Decision.plan(self, members: [Member]) -> Plan {
  claim result.wait_ms == @wait_ms and result.asks.size == members.size
  claim every at, member in members { result.asks[at] == @ask.has(member) }

  Plan { asks: members.map(member => @ask.has(member)), wait_ms: @wait_ms }
}

spec fn keeps_failing(region: Region, member: Member) -> Bool {
  health = member.health
  not health.is_working and (health.failures == 3 or (region.pins(member) and health.was_failing))
}

spec fn works_for_page(region: Region, member: Member) -> Bool {
  member.health.is_working and not region.watches(member)
}

fn pin_marks(region: Region, members: [Member]) -> List<Bool> {
  members.map(member => region.pins(member))
}

pub fn decide(setup: Config, region: Region) -> Decision {
  // The page never asks a supplier that keeps failing.
  claim every member in result.ask {
    region.members.has(member) and not keeps_failing(region, member)
  }

  // Nor does it ask one that's benched for slowness.
  claim every member in result.ask { not region.benches(member) }

  // Nor one that's watched.
  claim every member in result.ask { not region.watches(member) }

  // It asks every pinned supplier that isn't benched for failing.
  claim every member in region.members {
    if region.pins(member) and not keeps_failing(region, member) { result.ask.has(member) }
  }

  // If any supplier that isn't watched is working, the page asks one that is.
  claim if region.members.any(member => works_for_page(region, member)) {
    result.ask.any(member => member.health.is_working)
  }

  // However slow a supplier is, the page asks it while no other is working.
  claim every member in region.members {
    if not keeps_failing(region, member)
        and not region.watches(member)
        and region.members.all(other => other == member or not works_for_page(region, other)) {
      result.ask.has(member)
    }
  }

  // Nor is it left out for working suppliers that have never had a fare for the page.
  claim every member in region.members {
    if not keeps_failing(region, member)
        and not region.watches(member)
        and not region.has_source_of_fares() {
      result.ask.has(member)
    }
  }

  // A tuned row keeps to the limit on empty pages, counted over all the candidates.
  claim if result.is_tuned {
    members = region.candidates()
    setup.patience.keeps_empty_limit(region.samples(setup, members), result.plan(members))
  }

  // The only working supplier gets long enough to keep to that limit with its own fares.
  claim if result.is_tuned and region.working_candidates().size == 1 {
    members = region.working_candidates()
    setup.patience.keeps_empty_limit(region.samples(setup, members), result.plan(members))
  }

  // Whoever is working, it never waits past the region's limit.
  claim result.wait_ms <= region.wait_limit_ms(setup)

  // A row that isn't tuned asks every candidate, for the longest wait.
  claim if not result.is_tuned {
    result.ask == region.candidates() and result.wait_ms == region.wait_limit_ms(setup)
  }

  // It takes enough answered rounds, and a working supplier, to tune a row.
  claim if result.is_tuned {
    region.answered_rounds(region.candidates()) >= setup.sampling.min_rounds
      and region.members.any(member => works_for_page(region, member))
  }

  // A tuned row waits long enough for a working supplier that it asks to have had a fare.
  claim if result.is_tuned {
    any member in result.ask {
      member.health.is_working
        and replay.has_first_try_fare(region.history, member.name, result.wait_ms)
    }
  }

  // That fare isn't a misprice.
  claim if result.is_tuned and region.has_distinct_members() {
    result.waits_for_one_of(
      Shortlist(setup, region, region.candidates(), region.working_candidates())
    )
  }

  // A tuned row only asks suppliers that are pinned, or have had a fare within its wait.
  claim if result.is_tuned and region.has_distinct_members() {
    members = region.candidates()
    tuning.asks_nobody_idle(
      region.samples(setup, members),
      pin_marks(region, members),
      result.plan(members),
    )
  }

  // The row is tuned if asking all the working suppliers would do for them alone, and asking
  // every candidate for the longest wait would do for the region.
  claim {
    (members, workers) = (region.candidates(), region.working_candidates())
    if (any alone: Plan { Shortlist(setup, region, workers, workers).would_do(alone) })
        and (any together: Plan {
          Shortlist(setup, region, members, workers, region.wait_limit_ms(setup)).would_do(together)
        }) {
      result.is_tuned
    }
  }

  // A tuned row is as good as asking every candidate, for any wait that would do.
  claim if result.is_tuned
      and region.has_distinct_members()
      and region.working_candidates().size > 1 {
    result.beats_baselines(
      Shortlist(setup, region, region.candidates(), region.working_candidates())
    )
  }

  // If just one is working, that's so of the waits that are as long as it would get alone.
  claim if result.is_tuned
      and region.has_distinct_members()
      and region.working_candidates().size == 1 {
    only = region.working_candidates()
    tune_alone(setup, region, only) is some(alone)
      and result.wait_ms >= alone.wait_ms
      and result.beats_baselines(Shortlist(setup, region, region.candidates(), only, alone.wait_ms))
  }

  // A tuned row waits no longer than its own suppliers need, or than the only working one would get
  // alone.
  claim if result.is_tuned and region.has_distinct_members() {
    (members, workers) = (region.candidates(), region.working_candidates())
    least_ms = if workers.size == 1 {
      tune_alone(setup, region, workers)?.wait_ms else 0
    } else {
      0
    }

    result.has_shortest_wait(Shortlist(setup, region, members, workers, least_ms))
  }

  candidates = region.candidates()
  working = region.working_candidates()
  var shortlist = Shortlist(setup, region, candidates, one_of: candidates)
  spec for_anybody = shortlist
  prove if region.has_distinct_members() { candidates.all_distinct(member => member.name) }

  // First try the cheapest choice of all. If that waits for a working supplier anyway, the row
  // needn't be built around the working ones, which newcomers would have too few rounds for. This
  // is skipped for the only working supplier, whose own wait has to be found first.
  cheapest = if working.size > 1 { shortlist.tune() } else { none }
  shortlist.one_of = working
  prove every baseline: Plan {
    if shortlist.would_do(baseline) { for_anybody.would_do(baseline) }
  }

  if cheapest is some(row) and shortlist.waits_for_fare(row) {
    // So the wait is also the shortest for a row that needs a working supplier.
    proof tuning.stricter_needs_keep_the_wait(
      region.patience(setup),
      shortlist.samples,
      for_anybody.needs(),
      shortlist.needs(),
      row.plan(candidates),
    )
    return row
  }

  // Otherwise the row is built around the working suppliers, so they need enough rounds and fares
  // of their own.
  untuned = Decision { ask: candidates, wait_ms: region.wait_limit_ms(setup), is_tuned: false }
  by_themselves = tune_alone(setup, region, working) else return untuned

  // The others' past rounds mustn't cut the wait for the only supplier that works now.
  if working.size == 1 { shortlist.min_wait_ms = by_themselves.wait_ms }
  chosen = shortlist.tune() else return untuned

  // That supplier is still asked, for at least as long, so no more of its pages are left empty.
  prove if working.size == 1 {
    setup.patience.keeps_empty_limit(region.samples(setup, working), chosen.plan(working))
  } by {
    replay.waiting_never_raises_totals(
      region.samples(setup, working),
      by_themselves.plan(working),
      chosen.plan(working),
    )
  }

  chosen
}

// Chooses among these members, as if they were the only candidates.
fn tune_alone(setup: Config, region: Region, members: [Member]) -> Decision? {
  Shortlist(setup, region, members, one_of: members).tune()
}

// A row depends on nothing else about its region.
pub proof fn same_inputs_give_the_same_row(setup: Config, one: Region, other: Region) {
  require one.history == other.history
  require one.terms.pinned == other.terms.pinned
  require one.terms.wait_limit_ms == other.terms.wait_limit_ms
  require one.candidates() == other.candidates()
  require one.working_candidates() == other.working_candidates()
  require identical(one.misprice_check(setup), other.misprice_check(setup))
  claim if decide(setup, one) returns first and decide(setup, other) returns second {
    first == second
  }

  prove every members in [one.candidates(), one.working_candidates()] {
    if one.samples(setup, members) returns first and other.samples(setup, members) returns second {
      identical(first, second)
    }
  }
}

// ## Choosing from a shortlist

// The members that a row is chosen from, and their samples. The row has to ask the pinned ones,
// wait for a fare from at least one of `one_of`, and wait for at least `min_wait_ms`.
type Shortlist {
  setup: read Config,
  region: read Region,
  members: [Member],
  samples: List<Sample>,
  one_of: [Member],
  min_wait_ms: Millis,
}
  claim identical(@samples, @region.samples(@setup, @members))

fn Shortlist.new(
  setup: Config,
  region: Region,
  members: [Member],
  one_of: [Member],
  min_wait_ms: Millis = 0,
) -> Shortlist {
  // The claims on `decide` are stated in shortlists too, so each has to hold what it was given.
  claim identical(result.setup, setup) and identical(result.region, region)
  claim result.members == members and result.one_of == one_of and result.min_wait_ms == min_wait_ms

  Shortlist { setup, region, members, samples: region.samples(setup, members), one_of, min_wait_ms }
}

fn Shortlist.patience(self) -> Patience { @region.patience(@setup) }

fn Shortlist.needs(self) -> Needs {
  Needs {
    one_of: @members.map(member => @one_of.has(member)),
    pinned: pin_marks(@region, @members),
    min_wait_ms: @min_wait_ms,
  }
}

// The members have answered enough rounds, and this plan, which asks them all, would do for a row.
spec fn Shortlist.would_do(self, plan: Plan) -> Bool {
  @region.answered_rounds(@members) >= @setup.sampling.min_rounds
    and @patience().is_baseline(@samples, @needs(), plan)
}

// The row is at least as good as each of those plans.
spec fn Decision.beats_baselines(self, shortlist: Shortlist) -> Bool {
  every baseline: Plan {
    if shortlist.would_do(baseline) {
      shortlist.patience()
        .is_as_good(shortlist.samples, shortlist.needs().pinned, @plan(shortlist.members), baseline)
    }
  }
}

spec fn Decision.waits_for_one_of(self, shortlist: Shortlist) -> Bool {
  tuning.waits_for_one_of(shortlist.samples, shortlist.needs().one_of, @plan(shortlist.members))
}

spec fn Decision.has_shortest_wait(self, shortlist: Shortlist) -> Bool {
  shortlist.patience()
    .has_shortest_wait(shortlist.samples, shortlist.needs(), @plan(shortlist.members))
}

// The row asks one of `one_of` that has a fare within its wait, in the samples. A misprice isn't
// one.
fn Shortlist.waits_for_fare(self, row: Decision) -> Bool {
  claim if result {
    any member in row.ask {
      @one_of.has(member) and replay.has_first_try_fare(@region.history, member.name, row.wait_ms)
    }
  }

  claim if result { row.waits_for_one_of(self) }

  for at, member in @members {
    if @one_of.has(member)
        and row.ask.has(member)
        and @samples.any(sample => sample.has_fare_from(at, row.wait_ms)) {
      proof replay.fares_are_first_tries(
        @region.history,
        @members.map(each => each.name),
        @region.misprice_check(@setup),
        at,
        row.wait_ms,
      )
      return true
    }
  }

  false
}

// Returns none if the members answered too few rounds, or if it finds no row that does what it has
// to and keeps to the limit on empty pages.
fn Shortlist.tune(self) -> Decision? {
  claim if result is some(tuned) {
    tuned.ask.any(member => @one_of.has(member))
      and tuned.wait_ms >= @min_wait_ms
      and @setup.patience.keeps_empty_limit(@samples, tuned.plan(@members))
      and every member in tuned.ask { @members.has(member) }
  }

  claim if result is some(tuned) {
    tuned.is_tuned and tuned.wait_ms <= @region.wait_limit_ms(@setup)
  }

  claim if result is some(tuned) and @members.all_distinct(member => member.name) {
    tuning.asks_nobody_idle(@samples, pin_marks(@region, @members), tuned.plan(@members))
      and tuned.waits_for_one_of(self)
      and tuned.beats_baselines(self)
      and tuned.has_shortest_wait(self)
  }

  claim if result is some(tuned) {
    any member in tuned.ask {
      @one_of.has(member) and replay.has_first_try_fare(@region.history, member.name, tuned.wait_ms)
    }
  }

  claim every member in @members {
    if result is some(tuned) and @region.pins(member) { tuned.ask.has(member) }
  }

  claim if result is not none {
    @region.answered_rounds(@members) >= @setup.sampling.min_rounds
  }

  claim every baseline: Plan {
    if @would_do(baseline) { result is not none }
  }

  if @region.answered_rounds(@members) < @setup.sampling.min_rounds { return none }
  plan = try @patience().best_plan(@samples, @needs())

  prove every at, member in @members {
    if replay.has_had_fare(@samples, at, plan.wait_ms) {
      replay.has_first_try_fare(@region.history, member.name, plan.wait_ms)
    }
  } by {
    replay.fares_are_first_tries(
      @region.history,
      @members.map(each => each.name),
      @region.misprice_check(@setup),
      at,
      plan.wait_ms,
    )
  }

  var ask = List<Member>()
  for at, member in @members {
    invariant every done in 0..at {
      if plan.asks.get(done) == true { ask.has(@members[done]) }
    }

    invariant every asked in ask {
      any done in 0..at { plan.asks.get(done) == true and @members[done] == asked }
    }

    if plan.asks[at] { ask.push(member) }
  }

  chosen = Decision { ask, wait_ms: plan.wait_ms, is_tuned: true }
  prove if @members.all_distinct(member => member.name) { chosen.plan(@members) == plan }
  proof replay.asking_more_never_empties_pages(@samples, plan, chosen.plan(@members))
  chosen
}
