import ./helpers { config_with, failure, fare, region_after, repeat, round_of, start }
import ./quota { Quota }
import ./rounds

// Gives b room for one search in about 1,000 s.
fn with_small_quota() -> Config {
  setup = config_with(["a", "b"])
  small = config.Supplier { ..setup.suppliers[1], quota: Quota { searches: 1, per_seconds: 1000 } }
  Config { ..setup, suppliers: [setup.suppliers[0], small] }
}

test "the first round is at once, and the next follows after the interval" {
  setup = config_with(["a", "b"])
  var region = Region.new(setup, "eu")
  expect next_round(setup, region) <= start
  expect outlook(setup, region).lineup(start) == Lineup { regulars: ["a", "b"], trials: [] }

  repeat(edit region, setup, 1, [fare("a", 100, 1), failure("b")])
  expect next_round(setup, region) == start + 60s
}

test "a small quota slows the rounds, more so if it's shared or a retry used it" {
  setup = with_small_quota()
  var region = Region.new(setup, "eu")
  round = round_of([fare("a", 100, 1), fare("b", 100, 1)])
  region.record(setup, round, start)
  expect next_round(setup, region) == start + 1025s

  other = config.Region { ..setup.regions[0], name: "us" }
  expect next_round(Config { ..setup, regions: setup.regions + [other] }, region) == start + 2050s

  retried = rounds.Reply { ..fare("b", 100, 1), was_retried: true }
  region.record(setup, round_of([fare("a", 100, 1), retried]), start)
  expect next_round(setup, region) == start + 2050s
}

test "a benched supplier is only asked when its trial is due" {
  setup = config_with(["a", "b"])
  region = region_after(setup, [(3, [fare("a", 100, 1), failure("b")])])
  expect outlook(setup, region).lineup(start + 599s) == Lineup { regulars: ["a"], trials: [] }
  expect outlook(setup, region).lineup(start + 600s) == Lineup { regulars: ["a"], trials: ["b"] }
}

test "a benched supplier's small quota delays its trial, but not the rounds" {
  setup = with_small_quota()
  region = region_after(setup, [(3, [fare("a", 100, 1), failure("b")])])
  expect next_round(setup, region) == start + 60s
  expect outlook(setup, region).lineup(start + 1024s).trials.is_empty()
  expect outlook(setup, region).lineup(start + 1025s).trials == ["b"]
}

test "with everybody benched, the next round is the next trial" {
  setup = config_with(["a"])
  region = region_after(setup, [(3, [failure("a")])])
  expect next_round(setup, region) == start + 600s
}

test "with everybody benched, one's small quota doesn't delay another's trial" {
  setup = with_small_quota()
  region = region_after(setup, [(3, [failure("a"), failure("b")])])
  expect next_round(setup, region) == start + 600s
  expect outlook(setup, region).lineup(start + 600s) == Lineup { regulars: [], trials: ["a"] }
}

test "with everybody benched, a trial that finds no room doesn't delay another's" {
  var coming = Outlook {
    round_at: start,
    route: config.Route { from: "LHR", to: "CDG", days_ahead: 7 },
    regulars: [],
    trials: [Trial { supplier: "a", due: start }, Trial { supplier: "b", due: start + 10m }],
  }

  coming.postpone(tried: start, until: start + 1h)
  expect coming.round_at == start + 10m
  coming.postpone(tried: start + 10m, until: start + 1h)
  expect coming.round_at == start + 1h
}

test "a trial is left out if it was due at the latest round, and wasn't in it" {
  setup = config_with(["a", "b"])
  var region = region_after(setup, [(3, [fare("a", 100, 1), failure("b")])])
  region.use_turns(["a"], start + 599s)
  coming = outlook(setup, region)
  expect coming.left_out(region).is_empty()
  region.use_turns(["a"], start + 600s)
  expect coming.left_out(region) == [Trial { supplier: "b", due: start + 600s }]
  region.use_turns(["a", "b"], start + 660s)
  expect coming.left_out(region).is_empty()
}

test "the trips take turns" {
  setup = config_with(["a"])
  var region = Region.new(setup, "eu"), trips = List<Text>()
  for _ in 0..3 {
    trip = trip_on(setup, next_route(setup, region), time.Date { year: 2027, month: 12, day: 20 })
    trips.push("{trip.from} {trip.date}")
    repeat(edit region, setup, 1, [failure("a")])
  }

  expect trips == ["LHR 2027-12-27", "AMS 2028-01-19", "LHR 2027-12-27"]
}

// Where each round goes, in a region that has this many trips and a benched supplier.
fn destinations(trip_count: Size, round_count: Size) -> List<Text> {
  plain = config_with(["a", "b"])
  trips = List.filled_by(trip_count, at => config.Route { from: "LHR", to: "{at}", days_ahead: 7 })
  setup = Config {
    ..plain,
    regions: [config.Region { ..plain.regions[0], trips }],
    sampling: config.Sampling { min_rounds: 1, max_rounds: 1 },
  }

  var region = region_after(setup, [(3 * trip_count, [fare("a", 100, 1), failure("b")])])
  var found = List<Text>()
  for _ in 0..round_count {
    found.push(next_route(setup, region).to)
    repeat(edit region, setup, 1, [fare("a", 100, 1)])
  }

  found
}

test "trials reach every trip, however many rounds apart they are" {
  trip_count = each(1..=6)
  visited = destinations(trip_count, 2000)
  for apart in 1..=20 {
    for first in 0..apart {
      expect Set.of(List.filled_by(100, trial => visited[first + trial * apart])).size == trip_count
    }
  }
}

test "each trip still has its share of the rounds while a supplier is benched" {
  trip_count = each(1..=6)
  visited = destinations(trip_count, 20 * trip_count)
  for lap in visited.chunks(trip_count) { expect Set.of(lap).size == trip_count }
}
