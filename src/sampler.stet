// Samples one region, round after round. Each region has a sampler, in a task of its own.
import system
import tasks
import time
import ./config { Config }
import ./fares { Trip }
import ./permits { Permit, Quotas }
import ./region { Region }
import ./rounds { Reply, Round }
import ./schedule
import ./supplier { Connection }

// What the samplers share.
pub data Sampler { setup: Config, quotas: Quotas, connections: Map<Text, Connection> }

type Try = played | postponed(Moment)

// One supplier's place in a round. Its task turns the permit into a reply.
type Slot { permit: Permit?, reply: Reply? = none }

pub fn Sampler.new(take setup: Config, take quotas: Quotas) -> Sampler {
  connections = Map.of(setup.suppliers, each => (Text(each.name), supplier.connect(each)))
  Sampler { setup, quotas, connections }
}

// Waits until the region's next round can begin, plays it and records it. Returns false, with the
// region unchanged, if the task is canceled first.
pub fn Sampler.sample(self, edit region: Region) -> Bool {
  var due = schedule.next_round(@setup, region)
  while @sleep_until(due) {
    :postponed(until) = @try_round(edit region) else return true
    due = until
  }

  false
}

fn Sampler.sleep_until(self, due: Moment) -> Bool {
  while @quotas.now() < due {
    if tasks.sleep(due - @quotas.now()) is not :woke { return false }
  }

  not tasks.is_canceled()
}

fn Sampler.try_round(self, edit region: Region) -> Try {
  at = @quotas.now()
  granted = @quotas.reserve(
    @setup,
    schedule.lineup(@setup, region, at),
  ) catch permits.NoRoom(no_room) {
    return :postponed(no_room.until)
  }

  started = Clock.now()
  trip = schedule.next_trip(@setup, region, time.date(started))
  replies = @ask_all(granted, trip) catch supplier.Abandoned(abandoned) {
    if not tasks.is_canceled() { log(region, "a round was dropped, as {abandoned.reason}") }

    return :postponed(@quotas.now() + 1s * @setup.sampling.round_every_seconds)
  }

  region.record(@setup, Round.new(trip, started, replies), at, retried: [])
  :played
}

// Asks all the suppliers at once, for the same trip.
fn Sampler.ask_all(self, take granted: List<Permit>, trip: Trip) -> List<Reply> {
  var slots = List<Slot>()
  for permit in take granted { slots.push(Slot { permit }) }
  tasks.each(edit slots, (_, slot) => {
    slot.reply = @ask(slot.permit.take() else panic("a slot starts with a permit"), trip)
  })

  slots.map(slot => copy slot.reply else panic("every slot has been asked"))
}

fn Sampler.ask(self, take permit: Permit, trip: Trip) -> Reply {
  connection = @connections.get(permit.supplier) else panic("every supplier has a connection")
  attempt = connection.search(permit, @quotas, trip, @setup.patience.max_wait_ms)
  Reply { supplier: connection.name, after_ms: attempt.took_ms, outcome: attempt.outcome }
}

pub fn log(region: Region, message: Str) {
  Log.line(system.unquoted_line("{region.name}: {message}"))
}
