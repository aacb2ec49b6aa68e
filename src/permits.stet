// Gives out permits to search. Each is counted against its supplier's quota, on disk, before it's
// given, so the count is shared by all the regions and survives any crash.
import io
import json { Json }
import ./config { Config }
import ./quota { Ledger }
import ./schedule { Lineup }
import ./storage

// The right to send one search. It can't be copied, and only this module can make one.
pub unique type Permit { pub readonly supplier: Text, pub readonly expires: Moment }

pub type Quotas { file: Path, opened_at: Moment, opened_monotonic: MonotonicTime }

// There's no room for the round. It's worth asking again at this moment.
pub data NoRoom { until: Moment }

// `steady` and `wall` are the two clocks at the time of saving.
data Saved { steady: Moment, wall: Moment, ledgers: Map<Text, Ledger> }
Saved is Json { is_saved = true }

pub fn Quotas.open(file: Path) -> Quotas {
  wall = Clock.now()
  opened_at = match storage.load<Saved>(file) {
    some(saved) => saved.steady + max(wall - saved.wall, 0s)
    none => wall
  }

  Quotas { file, opened_at, opened_monotonic: Clock.monotonic() }
}

// The steady clock, by which quotas and rounds are timed. Setting the machine's clock during a run
// doesn't move it, and it never goes back between runs.
pub fn Quotas.now(self) -> Moment { @opened_at + (Clock.monotonic() - @opened_monotonic) }

// Returns a permit for every regular, and for each trial that there's room for. Fails with NoRoom,
// and counts nothing, unless that's all of the regulars and at least one supplier.
pub fn Quotas.reserve(self, setup: Config, lineup: Lineup) -> List<Permit> {
  claim if succeeds { io.update returned _ }

  var granted = List<Text>(), expires = Moment.epoch()
  io.update(@file, contents => {
    var ledgers = Map<Text, Ledger>()
    if contents is some(bytes) { ledgers = storage.decode<Saved>(@file, bytes).ledgers }

    now = @now()
    granted = spend(edit ledgers, setup, lineup, now)
    expires = now + schedule.time_to_send
    json.encode(Saved { steady: now, wall: Clock.now(), ledgers }).into_bytes()
  })

  granted.map(supplier => Permit { supplier, expires })
}

// Returns none if the supplier's quota has no room.
pub fn Quotas.reserve_one(self, setup: Config, supplier: Str) -> Permit? {
  var granted = @reserve(setup, Lineup { regulars: [supplier], trials: [] }) catch NoRoom(_) {
    return none
  }

  granted.pop()
}

// Returns the suppliers whose searches were counted. After a failure, the ledgers mustn't be saved.
fn spend(
  edit ledgers: Map<Text, Ledger>,
  setup: Config,
  lineup: Lineup,
  now: Moment,
) -> List<Text> {
  var granted = List<Text>(), releases = List<Moment>()
  for supplier in lineup.regulars + lineup.trials {
    quota = setup.supplier(supplier).quota
    edit ledger = ledgers.get_or_insert(supplier, Ledger.new())
    if ledger.spend(quota, now, sent_by: now + schedule.search_lifetime(setup)) {
      granted.push(supplier)
      continue
    }

    until = ledger.next_release(quota, now) else panic("a full ledger counts a search")
    if lineup.regulars.has(supplier) { fail NoRoom { until } }
    releases.push(until)
  }

  if granted.is_empty() and releases.min() is some(until) { fail NoRoom { until } }
  granted
}
