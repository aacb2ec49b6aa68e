import system { FakeDisk }
import tasks
import ./helpers { config_with }
import ./quota { Quota }

with Fs, Disk, FileInfo, FileControl = FakeDisk.new()

// Supplier a takes 3 searches an hour, and b takes 1.
fn small_quotas() -> Config {
  setup = config_with(["a", "b"])
  suppliers = [(0, 3), (1, 1)].map(((at, searches)) => config.Supplier {
    ..setup.suppliers[at],
    quota: Quota { searches, per_seconds: 3600 },
  })

  Config { ..setup, suppliers }
}

// Opens the file afresh, as a new run would, and returns who got permits.
fn reserve(take regulars: List<Text>, take trials: List<Text> = []) -> Text {
  permits = Quotas.open("quotas.json")
      .reserve(small_quotas(), Lineup { regulars, trials }) catch NoRoom(_) {
    return "no room"
  }

  permits.map(permit => permit.supplier).join(" ")
}

test "a round gets all of its regulars or costs nothing" {
  expect reserve(["a", "b"]) == "a b"
  for _ in 0..5 { expect reserve(["a", "b"]) == "no room" }
  expect [reserve(["a"]), reserve(["a"]), reserve(["a"])] == ["a", "a", "no room"]
}

test "a trial counts, and is left out when there's no room for it" {
  expect reserve(["a"], trials: ["b"]) == "a b"
  expect reserve(["a"], trials: ["b"]) == "a"
  expect reserve([], trials: ["b"]) == "no room"
  expect reserve(["b"]) == "no room"
}

test "room comes back after the period" {
  expect reserve(["b"]) == "b"
  _ = tasks.sleep(1h)
  expect reserve(["b"]) == "no room"
  _ = tasks.sleep(1m)
  expect reserve(["b"]) == "b"
}

test "regions that ask at the same time share one quota" {
  results = tasks.map_index(8, _ => reserve(["a"]))
  expect results.count(result => result == "a") == 3
}

test "a damaged file gives no permits" {
  io.save("quotas.json", `{"steady":`)
  expect reserve(["a"]) fails storage.Damaged { .. }
}
