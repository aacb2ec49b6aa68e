// Keeps room in a quota for the trials that were left out of a round.
//
// A round never waits for a trial, so another region could have the quota full each time that the
// round began. Instead, a search that came due later waits until the trial has gone.
// `Sampler.book_round` follows a trial onto the list and off it.
import ./config { Config }
import ./quota { Ledger }
import ./region { Region }
import ./schedule { Lineup, Outlook, Trial }

// Places are served in this order. The region only breaks a tie.
pub data Place is Ordered { since: Moment, region: Text }

// A trial that will go with its region's next round, which is expected at `round_at`.
data Entry { supplier: Text, place: Place, round_at: Moment }

pub type Waitlist { entries: List<Entry> = [] }

// The one list that all the regions share.
pub shared port Waiting = Waitlist { set, remove, current }

// Lists the trials that the region's latest round left out, in place of any that it had before. A
// trial that has since had its turn drops off.
pub fn update(region: Region, outlook: Outlook) {
  Waiting.set(region.name, outlook.left_out(region), outlook.round_at)
}

// No room is kept for a region that will have no more rounds.
pub fn leave(region: Region) { Waiting.remove(region.name) }

pub fn Waitlist.new() -> Waitlist { Waitlist {} }

// Replaces the region's trials.
pub fn Waitlist.set(edit self, region: Str, trials: [Trial], round_at: Moment) {
  @remove(region)
  for trial in trials {
    @entries.push(Entry {
      supplier: trial.supplier,
      place: Place { since: trial.due, region },
      round_at,
    })
  }
}

pub fn Waitlist.remove(edit self, region: Str) {
  @entries.retain(entry => entry.place.region != region)
}

pub fn Waitlist.current(self) -> Waitlist { copy self }

// The other regions have at least as many of this supplier's trials waiting as there's room for.
spec fn Waitlist.needs_all(self, supplier: Str, room: Int, region: Str) -> Bool {
  room <= @entries.count(entry => entry.supplier == supplier and entry.place.region != region)
}

// Returns the lineup's suppliers that have no room to spare for a round in this place, each with
// the time by which a trial that's ahead of it should have gone.
pub fn Waitlist.held_back(
  self,
  ledgers: Map<Text, Ledger>,
  setup: Config,
  lineup: Lineup,
  place: Place,
  now: Moment,
) -> Map<Text, Moment> {
  // Nobody is held back unless other regions' trials are waiting for all of the supplier's room.
  claim every name, _ in result {
    @needs_all(name, room_at(ledgers, setup, name, now), place.region)
  }

  var held = Map<Text, Moment>()

  // The regulars share the place of a trial that goes with them. Otherwise two regions could each
  // wait for the other's trial.
  var best = copy place
  for supplier in lineup.trials {
    invariant every name, _ in held {
      @needs_all(name, room_at(ledgers, setup, name, now), place.region)
    }

    invariant best.region == place.region

    own = @place_of(supplier, place.region) else place
    room = room_at(ledgers, setup, supplier, now)
    if @wait_until(setup, supplier, room, own, now) is some(until) {
      held[supplier] = until
    } else if room > 0 and own < best {
      best = own
    }
  }

  for supplier in lineup.regulars {
    invariant every name, _ in held {
      @needs_all(name, room_at(ledgers, setup, name, now), place.region)
    }

    room = room_at(ledgers, setup, supplier, now)
    if @wait_until(setup, supplier, room, best, now) is some(until) { held[supplier] = until }
  }

  held
}

fn Waitlist.place_of(self, supplier: Str, region: Str) -> Place? {
  @entries.first_where(entry => entry.supplier == supplier and entry.place.region == region)?.place
}

fn room_at(ledgers: Map<Text, Ledger>, setup: Config, supplier: Str, now: Moment) -> Int {
  quota = setup.supplier(supplier).quota
  if ledgers.get(supplier) is some(ledger) { ledger.room(quota, now) } else { quota.searches }
}

// Returns none unless a search in this place would take room that the trials ahead of it need. It
// can't take any from a trial whose round comes after the search has stopped being counted.
fn Waitlist.wait_until(
  self,
  setup: Config,
  supplier: Str,
  room: Int,
  place: Place,
  now: Moment,
) -> Moment? {
  claim if result is not none { @needs_all(supplier, room, place.region) }

  counted_until = now + schedule.search_lifetime(setup) + setup.supplier(supplier).quota.period()
  ahead = @entries.filter(entry => {
    entry.supplier == supplier
      and entry.place.region != place.region
      and entry.place < place
      and entry.round_at <= counted_until
  })

  if room <= 0 or room > ahead.size { return none }
  first = ahead.map(entry => entry.round_at).min() else panic("a trial is ahead")
  max(first, now) + schedule.time_to_send
}
