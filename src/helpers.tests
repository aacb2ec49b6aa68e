// Builds rounds, samples, configs and regions for the tests.
import time
import ./config { Config, Terms }
import ./fares { Percent, Price, Trip }
import ./misprices { MispriceCheck }
import ./quota { Quota }
import ./region { Region }
import ./replay { Sample }
import ./rounds { Millis, Reply, Round }
import ./tuning { Patience }

pub const start = Moment.from_seconds(1_800_000_000)

pub fn fare(supplier: Str, after_ms: Millis, price: Price) -> Reply {
  Reply { supplier, after_ms, outcome: :fare(price) }
}

pub fn no_fare(supplier: Str, after_ms: Millis) -> Reply {
  Reply { supplier, after_ms, outcome: :no_fare }
}

// The first try failed, and this is how the retry ended.
pub fn retried(reply: Reply) -> Reply { Reply { ..reply, was_retried: true } }

pub fn timeout(supplier: Str) -> Reply { Reply { supplier, after_ms: 10_000, outcome: :timed_out } }

pub fn failure(supplier: Str) -> Reply {
  Reply { supplier, after_ms: 50, outcome: :failed("status 500") }
}

pub fn round_of(replies: [Reply], started: Moment = start) -> Round {
  trip = Trip { from: "LHR", to: "CDG", date: time.date(start), currency: "EUR" }
  Round.new(trip, started, copy replies)
}

// The samples of these suppliers, with no fare taken for a misprice.
pub fn samples_for(suppliers: [Text], history: [Round]) -> List<Sample> {
  replay.samples_of(history, suppliers, MispriceCheck { among: :everybody, below_percent: 0 })
}

// A config whose one region, eu, has these suppliers, each with a large quota.
pub fn config_with(
  names: [Str],
  terms: Terms = Terms {},
  misprice_below_percent: Percent = 0,
) -> Config {
  quota = Quota { searches: 1_000_000, per_seconds: 3600 }
  trips: List<config.Route> = [
    config.Route { from: "LHR", to: "CDG", days_ahead: 7 },
    config.Route { from: "AMS", to: "FCO", days_ahead: 30 },
  ]

  Config {
    currency: "EUR",
    suppliers: names.map(name => config.Supplier { name, url: "https://example.com/", quota }),
    regions: [config.Region { name: "eu", suppliers: names.map(name => name), trips, terms }],
    patience: Patience { misprice_below_percent },
  }
}

// A region's rounds, oldest first. Each entry is a number of rounds that all had these replies.
pub type Story = List<(Int, List<Reply>)>

// The region eu, once it has had these rounds.
pub fn region_after(setup: Config, story: [(Int, List<Reply>)]) -> Region {
  var region = Region.new(setup, "eu")
  for (times, replies) in story { repeat(edit region, setup, times, replies) }
  region
}

// Gives a region the same round several more times, all at `start`.
pub fn repeat(edit region: Region, setup: Config, times: Int, replies: [Reply]) {
  for _ in 0..times { region.record(setup, round_of(replies), start) }
}
