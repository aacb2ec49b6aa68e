// Plays the regions' rounds. Each region has a task of its own, and they all share one sampler.
import cores
import io
import system
import tasks
import time
import ./config { Config, Route }
import ./fares { Trip }
import ./permits { Booking, Permit, Quotas }
import ./region { Region, Turn }
import ./rounds { Reply, Round }
import ./schedule { Lineup, Outlook }
import ./steady_clock { SteadyClock }
import ./supplier { Connection, TimeLimit }
import ./waitlist

pub type Sampler {
  pub readonly setup: Config,
  quotas: Quotas,
  clock: SteadyClock,
  connections: Map<Text, Connection>,
}
  claim every name, connection in @connections { leads_to(connection, name, @setup) }

// The connection has the address that the config gives for the supplier of this name.
spec fn leads_to(connection: Connection, name: Str, setup: Config) -> Bool {
  any each in setup.suppliers { each.name == name and connection.is_to(each) }
}

// A round is dropped if the tuner can't finish it.
type Try = played | dropped | canceled

// A round whose searches have been counted, and may now be sent.
type BookedRound { booking: Booking, route: Route, lineup: Lineup, granted: List<Permit> }

// One supplier's place in a round. Its task turns the permit into a reply.
type Slot { permit: Permit?, reply: Reply? = none }

pub fn Sampler.new(take setup: Config, take quotas: Quotas) -> Sampler {
  connections = Map.of(setup.suppliers, each => (Text(each.name), supplier.connect(each)))
  Sampler { setup, clock: quotas.clock, quotas, connections }
}

// Gives each region a task, which calls `play` once it's time for the region to start.
pub fn Sampler.each_region<E: Copy>(
  self,
  edit regions: [Region],
  play: concurrent fn(edit Region) fails E,
) {
  // The waitlist isn't saved, so it's filled again before any region can take the room.
  for position, region in regions {
    var outlook = schedule.outlook(@setup, region)
    outlook.round_at = max(outlook.round_at, @clock.now() + schedule.start_delay(@setup, position))
    waitlist.update(region, outlook)
  }

  tasks.each(edit regions, (position, region) => {
    if tasks.sleep(schedule.start_delay(@setup, position)) is :woke { play(edit region) }
    waitlist.leave(region)
  })
}

// Waits until the region's next round can begin, plays it and records it. Returns false, with no
// round recorded, if the task is canceled first.
pub fn Sampler.sample(self, edit region: Region) -> Bool {
  loop {
    match @try_round(edit region) {
      :played => return true
      :dropped => continue
      :canceled => return false
    }
  }
}

fn Sampler.try_round(self, edit region: Region) -> Try {
  // A round has just the replies that were asked for in it, under the trip that they were asked
  // for.
  claim before Region.record(_, _, round) {
    any Sampler.ask_all(trip: asked) returned replies {
      round.trip == asked and round.replies == replies
    }
  }

  claim Sampler.ask_all.calls.size <= 1

  // Even a dropped round has used up its suppliers' turns, which set the pace of the next.
  claim Sampler.ask_all never called
    or (last Outlook.lineup(_, began) returned _
      and every Sampler.ask_all(_, given) failed _ {
        every member in region.members {
          if given.any(permit => permit.supplier == member.name) { member.last_turn?.at == began }
        }
      })

  // The turns that are saved, for a retry too, are this region's and date from the round's start.
  claim before Quotas.reserve(_, _, _, booked) {
    last Outlook.lineup(_, began) returned _
      and booked.region == (old region).name
      and booked.turn.at == began
  }

  // A round that wasn't finished is held against nobody.
  claim if fails or result is not :played { region.differs_only_in_turns(old region) }

  BookedRound { booking, route, lineup, granted } = @book_round(edit region) else return :canceled
  started = Clock.now()
  trip = schedule.trip_on(@setup, route, time.date(started))
  replies = @ask_all(granted, lineup, trip, booking) catch supplier.Abandoned(abandoned) {
    if not tasks.is_canceled() { log(region, "a round was dropped, as {abandoned.reason}") }

    return :dropped
  }

  region.record(@setup, Round.new(trip, started, replies), booking.turn.at)
  :played
}

// Waits until the region's next round is due and has room, and uses up its suppliers' turns.
// Returns none if the task is canceled first.
//
// A trial that's due joins the lineup. If it gets no permit, the round goes without it, and it's
// put on the waitlist. There it holds back other regions' searches until one of this region's later
// rounds gets its permit, which takes it off.
fn Sampler.book_round(self, edit region: Region) -> BookedRound? {
  var outlook = try cores.compute(() => schedule.outlook(@setup, region))
  since = max(outlook.round_at, @clock.now())
  loop {
    // The trials that are waiting need their room when this round comes.
    waitlist.update(region, outlook)
    if not @clock.sleep_until(outlook.round_at) { return none }

    at = @clock.now()
    lineup = outlook.lineup(at)
    booking = Booking { region: region.name, turn: Turn(at), since }
    granted = @quotas.reserve(@setup, lineup, booking) catch permits.NoRoom(no_room) {
      outlook.postpone(tried: at, until: no_room.until)
      continue
    }

    // The turns now show which trials this round has, and which it left out.
    region.use_turns(granted.map(permit => permit.supplier), at)
    waitlist.update(region, outlook)
    return BookedRound { booking, route: outlook.route, lineup, granted }
  }
}

// Asks all the suppliers at once, for the same trip.
fn Sampler.ask_all(
  self,
  take granted: List<Permit>,
  lineup: Lineup,
  trip: Trip,
  booking: Booking,
) -> List<Reply> {
  claim before Connection.search(trip: asked) { asked == trip }

  var slots = List<Slot>()
  for permit in take granted { slots.push(Slot { permit }) }
  tasks.each(edit slots, (_, slot) => {
    permit = slot.permit.take() else panic("a slot starts with a permit")
    is_trial = lineup.trials.has(permit.supplier)
    slot.reply = @ask(permit, trip, is_trial, booking)
  })

  slots.map(slot => copy slot.reply else panic("every slot has been asked"))
}

// A failure that may pass is retried once, in the time that's left, unless this is a trial.
fn Sampler.ask(self, take permit: Permit, trip: Trip, is_trial: Bool, booking: Booking) -> Reply {
  claim Connection.search.calls.size <= if is_trial { 1 } else { 2 }
  claim before Connection.search(trip: asked) { asked == trip }

  // A search, a trial and a retry all go to the permit's supplier, whose name the reply is given.
  // Each ends within the time that its ledger has set aside.
  claim before Connection.search(connection, used, _, _, limit) {
    used.supplier == (old permit).supplier
      and leads_to(connection, used.supplier, @setup)
      and limit.length_ms == @setup.patience.max_wait_ms
  }

  // A retry has no time of its own.
  claim before Connection.search(limit: limit) {
    every Connection.search(limit: earlier) returned _ { earlier == limit }
  }

  claim if succeeds { result.supplier == (old permit).supplier }

  connection = @connections.get(permit.supplier) else panic("every supplier has a connection")
  time_limit = TimeLimit { began: @clock.now(), length_ms: @setup.patience.max_wait_ms }
  first = connection.search(permit, @clock, trip, time_limit)
  reply = Reply { supplier: connection.name, after_ms: first.took_ms, outcome: first.outcome }
  if is_trial or not first.may_retry { return reply }

  retry_permit = @reserve_retry(connection.name, booking, time_limit) else return reply
  second = connection.search(retry_permit, @clock, trip, time_limit)
  Reply {
    supplier: connection.name,
    // The wait for the retry's permit is the tuner's own, so it's left out.
    after_ms: min(first.took_ms + second.took_ms, time_limit.length_ms),
    // The retry didn't have the full time, so running out of it doesn't show slowness.
    outcome: if second.outcome is :timed_out { first.outcome } else { second.outcome },
    was_retried: true,
  }
}

// Returns none if the quota has no room, or the time runs out first. Counting a retry can take
// long, since it takes turns with every other search's count.
fn Sampler.reserve_retry(self, name: Str, booking: Booking, limit: TimeLimit) -> Permit? {
  now = @clock.now()
  left = limit.end() - now
  if left <= 0s { return none }
  permit = tasks.limit_waits(
    left,
    () => @quotas.reserve_one(@setup, name, booking.for_retry(now)),
  ) catch io.Error { reason: :busy | :canceled, .. } {
    return none
  }

  if @clock.now() < limit.end() { permit } else { none }
}

pub fn log(region: Region, message: Str) {
  Log.line(system.unquoted_line("{region.name}: {message}"))
}
