import system { FakeDisk }
import tasks
import ./helpers { config_with, start }
import ./quota { Quota }
import ./waitlist { Waitlist }

with Fs, Disk, FileInfo, FileControl = FakeDisk.new(), Waiting = Waitlist.new()

// Supplier a takes 3 searches an hour, and b takes 1.
fn small_quotas() -> Config {
  setup = config_with(["a", "b"])
  suppliers = [(0, 3), (1, 1)].map(((at, searches)) => config.Supplier {
    ..setup.suppliers[at],
    quota: Quota { searches, per_seconds: 3600 },
  })

  Config { ..setup, suppliers }
}

fn booking(region: Str) -> Booking { Booking { region, turn: Turn(start), since: start } }

// Opens the file afresh, as a new run would, and returns who got permits.
fn reserve(take regulars: List<Text>, take trials: List<Text> = [], region: Str = "eu") -> Text {
  permits = Quotas.open("quotas.json")
      .reserve(small_quotas(), Lineup { regulars, trials }, booking(region)) catch NoRoom(_) {
    return "no room"
  }

  permits.map(permit => permit.supplier).join(" ")
}

test "a round gets all of its regulars or costs nothing" {
  expect reserve(["a", "b"]) == "a b"
  for _ in 0..5 { expect reserve(["a", "b"]) == "no room" }
  expect [reserve(["a"]), reserve(["a"]), reserve(["a"])] == ["a", "a", "no room"]
}

test "a trial counts, and is left out when there's no room for it" {
  expect reserve(["a"], trials: ["b"]) == "a b"
  expect reserve(["a"], trials: ["b"]) == "a"
  expect reserve([], trials: ["b"]) == "no room"
  expect reserve(["b"]) == "no room"
}

test "room comes back after the period" {
  expect reserve(["b"]) == "b"
  _ = tasks.sleep(1h)
  expect reserve(["b"]) == "no room"
  _ = tasks.sleep(1m)
  expect reserve(["b"]) == "b"
}

test "a round of trials is put off until the first of them has room" {
  quotas = Quotas.open("quotas.json")
  began = quotas.clock.now()
  expect reserve(["b"]) == "b"
  _ = tasks.sleep(30m)
  for _ in 0..3 { expect reserve(["a"]) == "a" }

  _ = quotas.reserve(
    small_quotas(),
    Lineup { regulars: [], trials: ["a", "b"] },
    booking("eu"),
  ) catch NoRoom(no_room) {
    expect began + 60m < no_room.until < began + 61m
    return
  }

  panic("neither supplier has room")
}

test "regions that ask at the same time share one quota" {
  results = tasks.map_index(8, _ => reserve(["a"]))
  expect results.count(result => result == "a") == 3
}

fn saved_turns() -> List<Text> {
  Quotas.open("quotas.json").load_turns().map((region, used) => "{region} {used.keys().join(" ")}")
}

test "only a supplier that gets a permit uses up its turn" {
  expect reserve(["a"], trials: ["b"]) == "a b"
  expect reserve(["a"], trials: ["b"], region: "us") == "a"
  expect reserve(["a", "b"], region: "asia") == "no room"
  expect saved_turns() == ["eu a b", "us a"]
}

test "regions that ask at the same time each keep their turn" {
  _ = tasks.map_index(3, at => reserve(["a"], region: "r{at}"))
  expect saved_turns().sorted() == ["r0 a", "r1 a", "r2 a"]
}

test "a file from before turns were saved keeps its counts" {
  now = "{Clock.now()}"
  ledger = `{"batches":[{"sent_by":"NOW","count":1}]}`
  io.save(
    "quotas.json",
    `{"steady":"NOW","wall":"NOW","ledgers":{"b":B}}`.replace("B", ledger).replace("NOW", now),
  )
  expect saved_turns().is_empty() and reserve(["a"], trials: ["b"]) == "a"
}

test "a damaged file gives no permits" {
  io.save("quotas.json", `{"steady":`)
  expect reserve(["a"]) fails storage.Damaged { .. }
}

// ## Trials that were left out

// The trial has been due for this long before the tests' rounds were, and its round is in `delay`.
fn keep_room(supplier: Str, region: Str, overdue: Duration = 1m, delay: Duration = 1m) {
  Waiting.set(region, [schedule.Trial { supplier, due: start - overdue }], Clock.now() + delay)
}

test "the last of a quota's room is kept for a trial, and the rest is free" {
  keep_room("a", "us")
  expect [reserve(["a"]), reserve(["a"]), reserve(["a"])] == ["a", "a", "no room"]
  expect reserve(["b"], trials: ["a"]) == "b"
  expect reserve([], trials: ["a"], region: "us") == "a"
}

test "no room is kept from a round that was due first, or is forgotten before the trial's round" {
  (overdue, delay, result) = each((1m, 60m, "no room"), (-1m, 60m, "b"), (1m, 61m, "b"))
  keep_room("b", "us", overdue, delay)
  expect reserve(["b"]) == result
}

test "the trial that has waited longest goes first" {
  keep_room("b", "eu", overdue: 1m)
  keep_room("b", "us", overdue: 2m)
  expect reserve(["a"], trials: ["b"], region: "eu") == "a"
  expect reserve(["a"], trials: ["b"], region: "us") == "a b"
}

test "two regions that ask at the same time don't each wait for the other's trial" {
  for _ in 0..2 { expect reserve(["a"]) == "a" }
  keep_room("a", "eu", overdue: each(1m, 2m, 3m))
  keep_room("b", "us", overdue: 2m)
  results = tasks.all(
    () => reserve(["b"], trials: ["a"], region: "eu"),
    () => reserve(["a"], trials: ["b"], region: "us"),
  )
  expect results == ("b a", "no room") or results == ("no room", "a b")
}

// ## Any requests at all

type Minutes = Int where 0 <= it <= 40
type Role = absent | regular | trial
data Request { pause: Minutes, roles: [Role; 2] }
type Requests = List<Request> where it.size <= 20

test "rounds and trials get the permits that a plain list of searches would give" (
  requests: Requests,
) {
  names: List<Text> = ["a", "b"]
  var searches = List<(Text, Int)>(), minute = 0
  for request in requests {
    _ = tasks.sleep(1m * request.pause)
    minute += request.pause
    regulars = [0, 1].filter(at => request.roles[at] is :regular).map(at => names[at])
    trials = [0, 1].filter(at => request.roles[at] is :trial).map(at => names[at])
    allowed = (regulars + trials).filter(name => {
      searches.count(((to, at)) => to == name and at >= minute - 60)
        < if name == "a" { 3 } else { 1 }
    })

    if regulars.any(name => not allowed.has(name))
        or (allowed.is_empty() and not trials.is_empty()) {
      expect reserve(regulars, trials) == "no room"
    } else {
      expect reserve(regulars, trials) == allowed.join(" ")
      for name in allowed { searches.push((name, minute)) }
    }
  }
}
