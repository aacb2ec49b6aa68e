// Samples one region, round after round. Each region has a sampler, in a task of its own.
import system
import tasks
import time
import ./config { Config }
import ./fares { Trip }
import ./permits { Permit, Quotas }
import ./region { Region }
import ./rounds { Reply, Round }
import ./schedule { Lineup }
import ./supplier { Connection }

// What the samplers share.
pub data Sampler { setup: Config, quotas: Quotas, connections: Map<Text, Connection> }

type Try = played | postponed(Moment)

// One supplier's place in a round. Its task turns the permit into a reply.
type Slot { permit: Permit?, reply: Reply? = none }

pub fn Sampler.new(take setup: Config, take quotas: Quotas) -> Sampler {
  connections = Map.of(setup.suppliers, each => (Text(each.name), supplier.connect(each)))
  Sampler { setup, quotas, connections }
}

// Waits until the region's next round can begin, plays it and records it. Returns false, with the
// region unchanged, if the task is canceled first.
pub fn Sampler.sample(self, edit region: Region) -> Bool {
  var due = schedule.next_round(@setup, region)
  while @sleep_until(due) {
    :postponed(until) = @try_round(edit region) else return true
    due = until
  }

  false
}

fn Sampler.sleep_until(self, due: Moment) -> Bool {
  while @quotas.now() < due {
    if tasks.sleep(due - @quotas.now()) is not :woke { return false }
  }

  not tasks.is_canceled()
}

fn Sampler.try_round(self, edit region: Region) -> Try {
  at = @quotas.now()
  lineup = schedule.lineup(@setup, region, at)
  granted = @quotas.reserve(@setup, lineup) catch permits.NoRoom(no_room) {
    return :postponed(no_room.until)
  }

  started = Clock.now()
  trip = schedule.next_trip(@setup, region, time.date(started))
  replies = @ask_all(granted, lineup, trip) catch supplier.Abandoned(abandoned) {
    if not tasks.is_canceled() { log(region, "a round was dropped, as {abandoned.reason}") }

    return :postponed(@quotas.now() + 1s * @setup.sampling.round_every_seconds)
  }

  region.record(@setup, Round.new(trip, started, replies), at)
  :played
}

// Asks all the suppliers at once, for the same trip.
fn Sampler.ask_all(self, take granted: List<Permit>, lineup: Lineup, trip: Trip) -> List<Reply> {
  var slots = List<Slot>()
  for permit in take granted { slots.push(Slot { permit }) }
  tasks.each(edit slots, (_, slot) => {
    permit = slot.permit.take() else panic("a slot starts with a permit")
    is_trial = lineup.trials.has(permit.supplier)
    slot.reply = @ask(permit, trip, is_trial)
  })

  slots.map(slot => copy slot.reply else panic("every slot has been asked"))
}

// A failure that may pass is retried once, in the time that's left, unless this is a trial.
fn Sampler.ask(self, take permit: Permit, trip: Trip, is_trial: Bool) -> Reply {
  claim Connection.search.calls.size <= if is_trial { 1 } else { 2 }

  connection = @connections.get(permit.supplier) else panic("every supplier has a connection")
  first = connection.search(permit, @quotas, trip, @setup.patience.max_wait_ms)
  reply = Reply { supplier: connection.name, after_ms: first.took_ms, outcome: first.outcome }
  left_ms = @setup.patience.max_wait_ms - first.took_ms
  if is_trial or not first.may_retry or left_ms <= 0 { return reply }

  retry_permit = @quotas.reserve_one(@setup, connection.name) else return reply
  second = connection.search(retry_permit, @quotas, trip, left_ms)
  Reply {
    supplier: connection.name,
    after_ms: first.took_ms + second.took_ms,
    // The retry didn't have the full time, so running out of it doesn't show slowness.
    outcome: if second.outcome is :timed_out { first.outcome } else { second.outcome },
    was_retried: true,
  }
}

pub fn log(region: Region, message: Str) {
  Log.line(system.unquoted_line("{region.name}: {message}"))
}
