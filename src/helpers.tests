// Builds rounds for the tests.
import time
import ./fares { Price, Trip }
import ./rounds { Millis, Reply, Round }

pub const start = Moment.from_seconds(1_800_000_000)

pub fn fare(supplier: Str, after_ms: Millis, price: Price) -> Reply {
  Reply { supplier, after_ms, outcome: :fare(price) }
}

pub fn timeout(supplier: Str) -> Reply { Reply { supplier, after_ms: 10_000, outcome: :timed_out } }

pub fn failure(supplier: Str) -> Reply {
  Reply { supplier, after_ms: 50, outcome: :failed("status 500") }
}

pub fn round_of(replies: [Reply], started: Moment = start) -> Round {
  trip = Trip { from: "LHR", to: "CDG", date: time.date(start), currency: "EUR" }
  Round.new(trip, started, copy replies)
}
