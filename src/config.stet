// The operator's config file: the suppliers, the regions, and how to sample them.
import json { Json }
import ./quota { Quota }
import ./tuning { MaxWait, Patience }

const name_bytes = ascii_set("abcdefghijklmnopqrstuvwxyz0123456789-_")

// A name is also used for a file, so it has to mean the same on every kind of disk.
pub type Name = Text
  where 1 <= it.size <= 64 and it.bytes.all(byte => name_bytes.has(byte)),
    "must be 1 to 64 lower-case letters, digits, hyphens or underscores"

type Code = Text where not it.is_blank(), "can't be blank"
type Interval = Int where 1 <= it <= 366 * 86_400
type DaysAhead = Int where 0 <= it <= 3660
type RoundCount = Int where 1 <= it <= 10_000

pub data Supplier { name: Name, url: Setting, quota: Quota }

// A trip to sample, whose date moves along with the calendar.
pub data Route { from: Code, to: Code, days_ahead: DaysAhead }

// What a region's row has to keep to, whatever it costs.
pub data Terms {
  pinned: List<Name> = [],         // asked unless they're benched for failing
  watched: List<Name> = [],        // sampled, but kept out of the table
  wait_limit_ms: MaxWait? = none,  // takes the place of max_wait_ms for the row
}
  where are_distinct(pinned), "pinned lists a supplier twice",
    are_distinct(watched), "watched lists a supplier twice",
    not pinned.any(name => watched.has(name)), "a supplier is both pinned and watched"

Terms is Json { null_is_none = false }

pub fn Terms.is_empty(self) -> Bool { self == Terms {} }

pub data Region { name: Name, suppliers: List<Name>, trips: List<Route>, terms: Terms = Terms {} }
  where not suppliers.is_empty(), "needs at least one supplier",
    not trips.is_empty(), "needs at least one trip",
    are_distinct(suppliers), "lists a supplier twice",
    terms.pinned.all(pinned => suppliers.has(pinned)),
    "terms.pinned has a name that isn't one of the region's suppliers",
    terms.watched.all(watched => suppliers.has(watched)),
    "terms.watched has a name that isn't one of the region's suppliers",
    suppliers.any(supplier => not terms.watched.has(supplier)),
    "terms.watched has all of the region's suppliers"

pub data Sampling {
  round_every_seconds: Interval = 60,
  trial_every_seconds: Interval = 600,  // how often a benched supplier is tried
  min_rounds: RoundCount = 10,          // how many answered rounds it takes to tune a region
  max_rounds: RoundCount = 100,         // how many of a region's latest rounds are kept
} where min_rounds <= max_rounds, "min_rounds is above max_rounds"

pub data Config {
  currency: Code,
  suppliers: List<Supplier>,
  regions: List<Region>,
  patience: Patience = Patience {},
  sampling: Sampling = Sampling {},
}
  where not regions.is_empty(), "there has to be at least one region",
    are_distinct(suppliers.map(each => each.name)), "two suppliers have the same name",
    are_distinct(regions.map(each => each.name)), "two regions have the same name",
    regions.all(region => region.suppliers.all(name => suppliers.any(each => each.name == name))),
    "a region lists a supplier that isn't in suppliers",
    regions.all(region => (region.terms.wait_limit_ms else 0) <= patience.max_wait_ms),
    "a region's terms.wait_limit_ms is above max_wait_ms"

pub Config is Json

fn are_distinct(names: [Name]) -> Bool { Set.of(names).size == names.size }

pub fn Config.supplier(self, name: Str) -> read Supplier {
  claim result.name == name
  claim every each in @suppliers {
    if each.name == name { identical(each, result) }
  }

  @suppliers.first_where(supplier => supplier.name == name)
    else panic("a region only lists suppliers that the config has")
}

pub fn Config.region(self, name: Str) -> read Region {
  @regions.first_where(region => region.name == name) else panic("the config has this region")
}
