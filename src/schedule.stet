// Decides when a region's next round is, which trip it's for, and who is asked.
import random
import time
import ./config { Config, Route }
import ./fares { Trip }
import ./region { Member, Region }

// A round needs all of its regular suppliers, or their offers couldn't be weighed against each
// other. It goes ahead without a trial that has no quota left.
pub data Lineup { regulars: List<Text>, trials: List<Text> }

pub spec fn Lineup.has_no_repeats(self) -> Bool { (@regulars + @trials).all_distinct(name => name) }

// The time between a search being counted and being sent is spent saving the count.
pub const time_to_send = 5s

// How long it can take from a search being counted until it has ended.
pub fn search_lifetime(setup: Config) -> Duration {
  time_to_send + 1ms * setup.patience.max_wait_ms
}

// The time that one search uses up of a region's share of the supplier's quota. Keeping to this
// spreads a small quota over its whole period, and stops one region from using all of it.
fn spacing(setup: Config, supplier: Str) -> Duration {
  quota = setup.supplier(supplier).quota
  sharers = setup.regions.count(region => region.suppliers.any(name => name == supplier))
  (quota.period() + quota.batch_length() + search_lifetime(setup)) * sharers / quota.searches
}

// The time between trials has passed since the supplier's latest round.
spec fn has_rested(setup: Config, member: Member, now: Moment) -> Bool {
  turn = member.last_turn else return true
  now >= turn.at + 1s * setup.sampling.trial_every_seconds
}

fn next_turn(setup: Config, region: Region, member: Member) -> Moment {
  // Only the pace that its quota sets can put a supplier's turn off beyond the time between trials.
  claim if member.last_turn is some(last) {
    result <= last.at + 1s * setup.sampling.trial_every_seconds
      or result == last.at + spacing(setup, member.name) * last.searches
  }

  turn = member.last_turn else return Moment.epoch()
  paced = turn.at + spacing(setup, member.name) * turn.searches
  if not region.standing(member).is_benched() { return paced }
  max(paced, turn.at + 1s * setup.sampling.trial_every_seconds)
}

fn latest_round(region: Region) -> Moment? {
  region.members.filter_map(member => member.last_turn?.at).max()
}

fn next_round(setup: Config, region: Region) -> Moment {
  // Even with everybody on the bench, a round that's due has somebody to try.
  claim if not region.members.is_empty()
      and every member in region.members { region.benches(member) } {
    any member in region.members { next_turn(setup, region, member) <= result }
  }

  last = latest_round(region) else return Moment.epoch()
  ready = region.regulars().map(member => next_turn(setup, region, member)).max()
    else region.members.map(member => next_turn(setup, region, member)).min()
    else panic("a region has a supplier")

  max(ready, last + 1s * setup.sampling.round_every_seconds)
}

// A benched supplier's next trial, which goes with the first round from `due` that has room for it.
pub data Trial { supplier: Text, due: Moment }

// What a region has coming up: when its next round is, where its trip goes, and who may be in it.
pub data Outlook { round_at: Moment, route: Route, regulars: List<Text>, trials: List<Trial> }

pub fn outlook(setup: Config, region: Region) -> Outlook {
  claim every now: Moment {
    if region.has_distinct_members() { result.lineup(now).has_no_repeats() }
  }

  claim every now: Moment {
    result.lineup(now).regulars
      == region.members.filter(member => not region.benches(member)).map(member => member.name)
  }

  // A benched supplier is tried as soon as its turn has come, but not before it has rested.
  claim every now: Moment {
    every member in region.members {
      if region.benches(member) and next_turn(setup, region, member) <= now {
        result.lineup(now).trials.has(member.name)
      }
    }
  }

  claim every now: Moment {
    every name in result.lineup(now).trials {
      any member in region.members {
        member.name == name and region.benches(member) and has_rested(setup, member, now)
      }
    }
  }

  var regulars = List<Text>(), trials = List<Trial>()
  for at, member in region.members {
    invariant every name in regulars {
      any done in 0..at { region.members[done].name == name }
    }

    invariant every trial in trials {
      any done in 0..at {
        region.members[done].name == trial.supplier
          and region.benches(region.members[done])
          and has_rested(setup, region.members[done], trial.due)
      }
    }

    invariant every done in region.members[..at] {
      if region.benches(done) {
        any trial in trials {
          trial.supplier == done.name and trial.due == next_turn(setup, region, done)
        }
      }
    }

    invariant if region.has_distinct_members() {
      regulars.all_distinct(name => name)
        and trials.all_distinct(trial => trial.supplier)
        and every trial in trials { not regulars.has(trial.supplier) }
    }

    if region.standing(member).is_benched() {
      trials.push(Trial { supplier: member.name, due: next_turn(setup, region, member) })
    } else {
      regulars.push(member.name)
    }
  }

  Outlook {
    round_at: next_round(setup, region),
    route: next_route(setup, region),
    regulars,
    trials,
  }
}

// The trials that a round at this moment would have.
fn Outlook.trials_due(self, at: Moment) -> List<Trial> { @trials.filter(trial => trial.due <= at) }

// Who a round that begins now asks, if there's room.
pub fn Outlook.lineup(self, now: Moment) -> Lineup {
  Lineup { regulars: @regulars, trials: @trials_due(now).map(trial => trial.supplier) }
}

// The trials that were due at the region's latest round, but weren't in it.
pub fn Outlook.left_out(self, region: Region) -> List<Trial> {
  latest = latest_round(region) else return []
  asked = region.members.filter(member => member.last_turn?.at == latest).map(member => member.name)
  @trials_due(latest).filter(trial => not asked.has(trial.supplier))
}

// A round that found no room at `tried` may get it at `until`. A trial that comes due in between
// needn't wait for that.
pub fn Outlook.postpone(edit self, tried: Moment, until: Moment) {
  next_trial = @trials.map(trial => trial.due).filter(due => due > tried).min()
  @round_at = min(until, next_trial else until)
}

// How long after the start of a run the region at this position begins. If all began together, the
// burst of searches would itself slow the answers that it's meant to time.
pub fn start_delay(setup: Config, position: Int) -> Duration {
  1s * setup.sampling.round_every_seconds * position / setup.regions.size
}

// The region's trips take turns, each once in a lap. Trials come at a steady pace, which could keep
// them all on a trip that the supplier can't answer. So while anybody is benched, each lap starts
// from a trip that's drawn for it.
fn trip_position(region: Region, trip_count: Size) -> Int {
  in_order = region.rounds_done % trip_count
  if not region.members.any(member => region.standing(member).is_benched()) { return in_order }

  var rng = random.new(region.rounds_done / trip_count)
  (in_order + rng.below(trip_count)) % trip_count
}

fn next_route(setup: Config, region: Region) -> Route {
  routes = setup.region(region.name).trips
  routes[trip_position(region, routes.size)]
}

pub fn trip_on(setup: Config, route: Route, today: time.Date) -> Trip {
  date = today.plus_days(route.days_ahead) else panic("the trip is before the year 10000")
  Trip { from: route.from, to: route.to, date, currency: setup.currency }
}
