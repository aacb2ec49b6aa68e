// Decides a region's row in the table: who the page asks, and how long it waits.
import ./bench { Health }
import ./config { Config }
import ./region { Member, Region }
import ./replay { Plan }
import ./rounds { Millis }
import ./tuning { Needs }

// A decision isn't tuned if there are too few rounds to go by, no supplier is working, or every
// choice leaves too many pages empty. It then asks everybody who isn't benched, for the longest
// wait.
pub data Decision { ask: List<Member>, wait_ms: Millis, is_tuned: Bool }

// The plan that replays this decision over the samples of these members.
pub fn Decision.plan(self, members: [Member]) -> Plan {
  Plan { asks: members.map(member => @ask.has(member)), wait_ms: @wait_ms }
}

spec fn keeps_failing(health: Health) -> Bool { not health.is_working and health.failures == 3 }

pub fn decide(setup: Config, region: Region) -> Decision {
  // The page never asks a supplier that keeps failing.
  claim every member in result.ask {
    region.members.has(member) and not keeps_failing(member.health)
  }

  // Nor does it ask one that's benched for slowness.
  claim every member in result.ask { not region.benches(member) }

  // If any supplier is working, the page asks one that is.
  claim if region.members.any(member => member.health.is_working) {
    result.ask.any(member => member.health.is_working)
  }

  // However slow a supplier is, the page asks it while no other is working.
  claim every member in region.members {
    if not keeps_failing(member.health)
        and region.members.all(other => other == member or not other.health.is_working) {
      result.ask.has(member)
    }
  }

  // A tuned row keeps to the limit on empty pages, counted over everybody who isn't benched.
  claim if result.is_tuned {
    members = region.active_members()
    setup.patience.keeps_empty_limit(region.samples(members), result.plan(members))
  }

  // The only working supplier gets long enough to keep to that limit with its own fares.
  claim if result.is_tuned and region.working_members().size == 1 {
    members = region.working_members()
    setup.patience.keeps_empty_limit(region.samples(members), result.plan(members))
  }

  active = region.active_members()
  working = region.working_members()
  if working.size > 1
      and tune(setup, region, active, one_of: active) is some(cheapest)
      and cheapest.ask.any(member => member.health.is_working) {
    return cheapest
  }

  // To build a row around the working suppliers, they need enough rounds and fares of their own.
  untuned = Decision { ask: active, wait_ms: setup.patience.max_wait_ms, is_tuned: false }
  by_themselves = tune(setup, region, working, one_of: working) else return untuned

  // The others' past rounds mustn't cut the wait for the only supplier that works now.
  min_wait_ms = if working.size == 1 { by_themselves.wait_ms } else { 0 }
  tune(setup, region, active, one_of: working, min_wait_ms) else untuned
}

// Chooses among the candidates, and asks at least one of `one_of`. Returns none if there are too
// few rounds, or if it finds no such choice that keeps to the limit on empty pages.
fn tune(
  setup: Config,
  region: Region,
  candidates: [Member],
  one_of: [Member],
  min_wait_ms: Millis = 0,
) -> Decision? {
  claim if result is some(tuned) {
    tuned.ask.any(member => one_of.has(member))
      and tuned.wait_ms >= min_wait_ms
      and setup.patience.keeps_empty_limit(region.samples(candidates), tuned.plan(candidates))
      and every member in tuned.ask { candidates.has(member) }
  }

  samples = region.samples(candidates)
  if samples.size < setup.sampling.min_rounds { return none }
  needs = Needs { one_of: candidates.map(member => one_of.has(member)), min_wait_ms }
  plan = try setup.patience.best_plan(samples, needs)

  var ask = List<Member>()
  for at, member in candidates {
    invariant every done in 0..at {
      if plan.asks.get(done) == true { ask.has(candidates[done]) }
    }

    if plan.asks[at] { ask.push(member) }
  }

  chosen = Decision { ask, wait_ms: plan.wait_ms, is_tuned: true }
  proof replay.asking_more_never_empties_pages(samples, plan, chosen.plan(candidates))
  chosen
}
