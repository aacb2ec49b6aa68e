// Gives out permits to search. Each is counted against its supplier's quota, on disk, before it's
// given, so the count is shared by all the regions and survives any crash. The turn that it
// uses up is saved in the same step, so that a restart keeps to the pace too.
import io
import json { Json }
import ./config { Config }
import ./quota { Ledger }
import ./region { Turn }
import ./schedule { Lineup }
import ./steady_clock { SteadyClock }
import ./storage
import ./waitlist { Place, Waiting }

// The right to send one search. It can't be copied, and only this module can make one.
pub unique type Permit { pub readonly supplier: Text, pub readonly expires: Moment }

pub type Quotas { file: Path, pub readonly clock: SteadyClock }

// The region that searches are for, and the turn that each of their suppliers will have had there.
// They've been asked for `since` then, so a trial that was due earlier may be ahead of them.
pub data Booking { region: Text, turn: Turn, since: Moment }

pub fn Booking.for_retry(self, now: Moment) -> Booking {
  Booking { region: @region, turn: Turn(@turn.at, was_retried: true), since: now }
}

// Each supplier's latest turn, by region and then by supplier.
pub type Turns = Map<Text, Map<Text, Turn>>

// There's no room for the round. It's worth asking again at this moment.
pub data NoRoom { until: Moment }

// `steady` and `wall` are the two clocks at the time of saving.
data Saved { steady: Moment, wall: Moment, ledgers: Map<Text, Ledger>, turns: Turns = Map() }
Saved is Json { is_saved = true }

pub fn Quotas.open(file: Path) -> Quotas {
  wall = Clock.now()
  steady = match storage.load<Saved>(file) {
    some(saved) => saved.steady + max(wall - saved.wall, 0s)
    none => wall
  }

  Quotas { file, clock: SteadyClock(steady) }
}

// The turns that have been used, even in rounds that were never recorded.
pub fn Quotas.load_turns(self) -> Turns {
  if storage.load<Saved>(@file) is some(saved) { saved.turns } else { Map() }
}

spec fn are_ledgers_of(ledgers: Map<Text, Ledger>, contents: [u8]?) -> Bool {
  bytes = contents else return ledgers.is_empty()
  json.decode_saved<Saved>(bytes) returns saved and identical(saved.ledgers, ledgers)
}

// Returns a permit for every regular, and for each trial that there's room for. Fails with NoRoom,
// and counts nothing, unless that's all of the regulars and at least one supplier. Room
// that's kept for a waiting trial doesn't count.
pub fn Quotas.reserve(self, setup: Config, lineup: Lineup, booking: Booking) -> List<Permit> {
  claim if succeeds { io.update returned _ }
  claim before io.update(path) { path == @file }

  // There's one permit for each search that was counted, and it's good for 5 s from that count.
  claim if succeeds {
    last spend(_, _, _, _, now) returned names
      and result.map(permit => permit.supplier) == names
      and every permit in result { permit.expires == now + 5s }
  }

  var granted = List<Text>(), expires = Moment.epoch()
  io.update(@file, contents => {
    // The count carries on from the ledgers that the file had, and what it leaves is what's saved.
    claim before spend(found, used_setup, wanted, kept, at) {
      are_ledgers_of(found, contents)
        and identical(used_setup, setup)
        and wanted == lineup
        and (last waitlist.Waitlist.held_back returned held and identical(kept, held))
        and last SteadyClock.now returned at
    }

    claim if succeeds {
      last spend(left, _, _, _, at) returned _ and any saved: Saved {
        json.spells(result, saved) and identical(saved.ledgers, left) and saved.steady == at
      }
    }

    // The turn of every supplier that gets a permit is saved with its count.
    claim if succeeds {
      last spend returned names and any saved: Saved {
        json.spells(result, saved) and every name in names {
          saved.turns.get(booking.region) is some(used) and used.get(name) == booking.turn
        }
      }
    }

    var ledgers = Map<Text, Ledger>(), turns: Turns = Map()
    if contents is some(bytes) {
      saved = storage.decode<Saved>(@file, bytes)
      ledgers = saved.ledgers
      turns = saved.turns
    }

    now = @clock.now()
    place = Place { since: booking.since, region: booking.region }
    held = Waiting.current().held_back(ledgers, setup, lineup, place, now)
    granted = spend(edit ledgers, setup, lineup, held, now)
    edit used = turns.get_or_insert(booking.region, Map())
    for at, supplier in granted {
      invariant every done in granted[..at] { used.get(done) == booking.turn }

      used[supplier] = booking.turn
    }

    expires = now + schedule.time_to_send
    json.encode(Saved { steady: now, wall: Clock.now(), ledgers, turns }).into_bytes()
  })

  granted.map(supplier => Permit { supplier, expires })
}

// Returns none if the supplier's quota has no room.
pub fn Quotas.reserve_one(self, setup: Config, supplier: Str, booking: Booking) -> Permit? {
  claim if succeeds and result is some(permit) {
    permit.supplier == supplier and any Quotas.reserve returned permits { permits.has(permit) }
  }

  var granted = @reserve(
    setup,
    Lineup { regulars: [supplier], trials: [] },
    booking,
  ) catch NoRoom(_) {
    return none
  }

  granted.pop()
}

// How many searches this supplier's own ledger counts as reaching it at `start` or later.
spec fn counted(ledgers: Map<Text, Ledger>, supplier: Str, start: Moment) -> Int {
  if ledgers.get(supplier) is some(ledger) { ledger.counts_from(start) } else { 0 }
}

// How many more searches the supplier's quota allows.
spec fn room(ledgers: Map<Text, Ledger>, supplier: config.Supplier, now: Moment) -> Int {
  supplier.quota.searches - counted(ledgers, supplier.name, now - supplier.quota.period())
}

spec fn can_spare(
  ledgers: Map<Text, Ledger>,
  held: Map<Text, Moment>,
  supplier: config.Supplier,
  now: Moment,
) -> Bool {
  room(ledgers, supplier, now) > 0 and not held.has(supplier.name)
}

// The supplier's ledger counts this many more searches, for as long as they could take to reach it,
// and has forgotten none that could still matter.
spec fn has_added(
  ledgers: Map<Text, Ledger>,
  earlier: Map<Text, Ledger>,
  supplier: config.Supplier,
  searches: Int,
  now: Moment,
  sent_by: Moment,
) -> Bool {
  every start: Moment {
    if start >= now - supplier.quota.period() {
      counted(ledgers, supplier.name, start)
        >= counted(earlier, supplier.name, start) + (if start <= sent_by { searches } else { 0 })
    }
  }
}

// Returns the suppliers whose searches were counted. After a failure, the ledgers mustn't be saved.
// `held` has those whose room is kept for other regions' trials, and when to ask again.
fn spend(
  edit ledgers: Map<Text, Ledger>,
  setup: Config,
  lineup: Lineup,
  held: Map<Text, Moment>,
  now: Moment,
) -> List<Text> {
  // Each search is counted in its own supplier's ledger, which had room for it.
  claim if succeeds {
    sent_by = now + 5s + 1ms * setup.patience.max_wait_ms
    every each in setup.suppliers {
      searches = result.count_of(each.name)
      has_added(ledgers, old ledgers, each, searches, now, sent_by)
        and (searches == 0 or searches <= room(old ledgers, each, now))
    }
  }

  claim if succeeds {
    (every name in lineup.regulars { result.has(name) })
      and every name in result { lineup.regulars.has(name) or lineup.trials.has(name) }
  }

  claim if succeeds {
    every name in result { not held.has(name) }
  }

  // A trial is only left out if its supplier has no room to spare.
  claim every each in setup.suppliers {
    if succeeds and lineup.trials.has(each.name) and can_spare(old ledgers, held, each, now) {
      result.has(each.name)
    }
  }

  // A round isn't refused while its regulars all have room to spare.
  claim if fails and lineup.has_no_repeats() {
    lineup.regulars.is_empty() or any each in setup.suppliers {
      lineup.regulars.has(each.name) and not can_spare(old ledgers, held, each, now)
    }
  }

  wanted = lineup.regulars + lineup.trials
  var granted = List<Text>(), releases = List<Moment>()
  for at, supplier in wanted {
    invariant every each in setup.suppliers {
      granted.has(each.name) or room(ledgers, each, now) == room(old ledgers, each, now)
    }

    invariant every each in setup.suppliers {
      if wanted[..at].has(each.name) and can_spare(old ledgers, held, each, now) {
        granted.has(each.name)
      }
    }

    invariant every name in granted { wanted[..at].has(name) and not held.has(name) }
    invariant every done in 0..min(at, lineup.regulars.size) { granted.has(lineup.regulars[done]) }
    invariant granted.size >= min(at, lineup.regulars.size)

    quota = setup.supplier(supplier).quota
    edit ledger = ledgers.get_or_insert(supplier, Ledger.new())
    if not held.has(supplier)
        and ledger.spend(quota, now, sent_by: now + schedule.search_lifetime(setup)) {
      granted.push(supplier)
      continue
    }

    until = [ledger.next_release(quota, now), held.get(supplier)].filter_map(time => time).min()
      else panic("a full ledger counts a search")
    if lineup.regulars.has(supplier) { fail NoRoom { until } }
    releases.push(until)
  }

  if granted.is_empty() and releases.min() is some(until) { fail NoRoom { until } }
  granted
}
