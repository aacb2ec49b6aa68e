// Decides a region's row in the table: who the page asks, and how long it waits.
import ./bench { Health }
import ./config { Config }
import ./region { Member, Region }
import ./replay { Plan }
import ./rounds { Millis, Round }

// Until there are enough rounds to go by, or while no supplier is working, a decision isn't tuned.
// It then asks everybody who isn't benched, for the longest wait.
pub data Decision { ask: List<Member>, wait_ms: Millis, is_tuned: Bool }

// The plan that replays this decision over the samples of these members.
pub fn Decision.plan(self, members: [Member]) -> Plan {
  Plan { asks: members.map(member => @ask.has(member)), wait_ms: @wait_ms }
}

spec fn keeps_failing(health: Health) -> Bool { not health.is_working and health.failures == 3 }

pub fn decide(setup: Config, region: Region) -> Decision {
  claim every member in result.ask {
    region.members.has(member) and not keeps_failing(member.health)
  }

  // If any supplier is working, the page asks one that is.
  claim if region.members.any(member => member.health.is_working) {
    result.ask.any(member => member.health.is_working)
  }

  // However slow a supplier is, the page asks it while no other is working.
  claim every member in region.members {
    if not keeps_failing(member.health)
        and region.members.all(other => other == member or not other.health.is_working) {
      result.ask.has(member)
    }
  }

  // A tuned row keeps to the limit on empty pages, counted over everybody who isn't benched.
  claim if result.is_tuned {
    members = region.active_members()
    setup.patience.keeps_empty_limit(region.samples(members), result.plan(members))
  }

  // The only working supplier gets long enough to keep to that limit with its own fares.
  claim if result.is_tuned and region.working_members().size == 1 {
    members = region.working_members()
    setup.patience.keeps_empty_limit(region.samples(members), result.plan(members))
  }

  active = region.active_members()
  working = region.working_members()

  // The others' past rounds mustn't cut the wait for the only supplier that works now.
  if working.size > 1 and tune(setup, region.history, active) is some(tuned) { return tuned }
  if tune(setup, region.history, working) is some(tuned) { return tuned }
  Decision { ask: active, wait_ms: setup.patience.max_wait_ms, is_tuned: false }
}

// Chooses among the candidates. Returns none if there are too few rounds, or if the best plan for
// past rounds has only suppliers that have since stopped answering.
fn tune(setup: Config, history: [Round], candidates: [Member]) -> Decision? {
  claim if result is some(tuned) {
    tuned.ask.any(member => member.health.is_working)
      and every member in tuned.ask { candidates.has(member) }
  }

  samples = replay.samples_of(history, candidates.map(member => member.name))
  if samples.size < setup.sampling.min_rounds { return none }
  plan = try setup.patience.best_plan(samples, candidates.size)

  var ask = List<Member>()
  for at, member in candidates {
    if plan.asks[at] { ask.push(member) }
  }

  if not ask.any(member => member.health.is_working) { return none }
  Decision { ask, wait_ms: plan.wait_ms, is_tuned: true }
}
