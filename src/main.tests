// These tests run the real main against fake suppliers, on a simulated machine. Each test begins on
// 2027-03-01 at 09:00 UTC.
import json
import ./config_file { ConfigFile, QuotaEntry, RegionEntry, SupplierEntry, TripEntry }
import ./page_table { Table }
import ./quota { Quota }
import server/scenarios {
  FakeResponse, PeerRequest, Peers, move_clock, peer_address, power_loss, set_disk_fault, read_file,
  run_command, set_peer, start_command, wait, write_file,
}

with scenarios

// Runs the story on a machine that has these files, and the tuner installed.
pub fn with_files(files: [(Str, [u8])], story: fn()) {
  scenarios.run(main, autostart: false, files: files, story)
}

// ## The fake suppliers

// A search, as its supplier saw it.
data Search { at: Moment, from: Text }

data Fake {
  name: Text,
  delay_ms: Int,
  price: Int,
  quota: Quota = per_hour(100_000),
  status: Int = 200,  // with 0, it hangs up
  headers: List<(Text, Text)> = [],
  fails_every_other: Bool = false,
  fails_after_ms: Int = 0,
  refuses: Text? = none,  // an airport that it gives an error for
  only_in: Text? = none,  // its one region, if it isn't in all of them
  seen: List<Search> = [],
}

fn per_hour(searches: Int) -> Quota { Quota { searches, per_seconds: 3600 } }

// The config's suppliers are filled in from the fakes, so the two always have the same quotas.
shared type Market { fakes: Map<Text, Fake> = Map(), config: ConfigFile = ConfigFile {} }

Market is Peers {
  fn respond(edit self, request: PeerRequest) -> FakeResponse {
    edit fake = @fakes.get(request.peer) else panic("every peer is a supplier")
    from = request.query.get("from") else panic("a search says where from")
    fake.seen.push(Search { at: request.at, from })

    // Every test checks the quota, as the supplier itself would.
    period_start = request.at - fake.quota.period()
    expect fake.seen.count(search => search.at >= period_start) <= fake.quota.searches

    if fake.fails_every_other and fake.seen.size % 2 == 1 {
      return FakeResponse { status: 500, delay_ms: fake.fails_after_ms }
    }

    to = request.query.get("to") else panic("a search says where to")
    if fake.refuses == to { return FakeResponse { status: 404 } }

    // Each answer also has a tempting offer for another airport.
    offers = [offer(request, "XXX", 1), offer(request, to, fake.price)]
    body = json.object().raw_list("offers", offers).finish()
    FakeResponse { status: fake.status, headers: fake.headers, body, delay_ms: fake.delay_ms }
  }
}

with Peers = Market {}

fn offer(request: PeerRequest, to: Str, price: Int) -> Text {
  var fields = json.object().put("to", to).put("price", price)
  for name in ["from", "date", "currency"] {
    fields = fields.put(name, request.query.get(name) else panic("a search names its trip"))
  }

  fields.finish()
}

// When the supplier got its searches, or just those for trips `from` one airport.
fn search_times(name: Str, from: Str? = none) -> List<Moment> {
  fake = Peers.fakes.get(name) else panic("there's such a supplier")
  fake.seen.filter(search => from is none or search.from == from).map(search => search.at)
}

fn searches(name: Str) -> Int { search_times(name).size }

fn change(name: Str, f: fn(edit Fake)) {
  var fake = copy Peers.fakes.get(name) else panic("there's such a supplier")
  f(edit fake)
  Peers.fakes[name] = fake
}

// One long wait would move the clock in jumps, and make answers look late.
fn pass_minutes(minutes: Int) {
  for _ in 0..minutes { wait(1m) }
}

const run = "run --config c --data d"

fn config_text() -> Text {
  suppliers = Peers.fakes.values().map(fake => SupplierEntry {
    name: fake.name,
    url: peer_address(fake.name),
    quota: QuotaEntry { searches: fake.quota.searches, per_seconds: fake.quota.per_seconds },
  })

  ConfigFile { ..Peers.config, suppliers }.to_json()
}

// The tuner sees the change at its next start.
fn change_config(f: fn(edit ConfigFile)) {
  var config = copy Peers.config
  f(edit config)
  Peers.config = config
  write_file("c", config_text())
}

fn set_section(key: Str, section: Str) { change_config(config => config.sections[key] = section) }

// Gives every region these terms.
fn set_terms(terms: Str) {
  change_config(config => {
    for edit region in config.regions { region.terms = terms }
  })
}

fn set_quota(name: Str, quota: Quota) {
  change(name, fake => fake.quota = quota)
  write_file("c", config_text())
}

// Runs the story with a config that has these suppliers and regions.
fn with_market(fakes: [Fake], regions: [Str] = ["eu"], story: fn()) {
  entries = regions.map(name => {
    members = fakes.filter(fake => fake.only_in is none or fake.only_in == name)
    RegionEntry { name, suppliers: members.map(fake => fake.name) }
  })

  with_config(fakes, ConfigFile { regions: entries }, story)
}

fn with_config(fakes: [Fake], config: ConfigFile, story: fn()) {
  for fake in fakes { Peers.fakes[fake.name] = fake }
  Peers.config = config
  with_files([("c", config_text())], story)
}

fn quick() -> Fake { Fake { name: "quick", delay_ms: 150, price: 100 } }

fn cheap() -> Fake { Fake { name: "cheap", delay_ms: 2900, price: 70 } }

fn sluggish() -> Fake { Fake { name: "sluggish", delay_ms: 7900, price: 69 } }

// ## Sampling

test "a round asks everybody at once, and logs who won" {
  with_market([quick(), cheap(), sluggish()], () => {
    result = run_command("{run} --rounds 1")
    expect result.exit_code == 0

    // The simulated network adds a millisecond.
    expect result.stderr
      == "eu: LHR to CDG on 2027-03-08: quick 100.00 in 151 ms, "
        + "cheap 70.00 in 2901 ms, sluggish 69.00 in 7901 ms; sluggish wins by 1.00\n"

    times = Peers.fakes.values().map(fake => fake.seen[0].at)
    expect times.all(at => (at - times[0]).abs() < 100ms)
  })
}

test "after a change of currency, only the fares in the new one count" {
  with_market([quick(), cheap()], () => {
    expect run_command("{run} --rounds 3").exit_code == 0
    change_config(config => config.currency = "USD")
    change("cheap", fake => fake.price = 90)
    expect run_command("{run} --rounds 2").exit_code == 0

    printed = run_command("report --config c --data d").stdout
    expect printed.starts_with("Region eu, from 2 rounds, in USD")
    expect printed.contains(" 200      10.00   0 of 2 ")
  })
}

test "the regions' rounds are spread over the interval" {
  with_market([quick()], regions: ["eu", "us", "asia"], () => {
    expect run_command("{run} --rounds 2").exit_code == 0
    seen = search_times("quick")
    expect seen.map(at => (at - seen[0] + 500ms).seconds()) == [0, 20, 40, 60, 80, 100]
  })
}

test "a second tuner can't use the same folder" {
  with_market([quick()], () => {
    first = start_command(run)
    wait(1s)
    second = run_command(run)
    expect second.exit_code == 1 and second.stderr.contains("another tuner")

    first.signal(:term)
    expect first.wait_for_exit(1s) == 143
  })
}

test "a stop in the middle of a round isn't held against a supplier" {
  with_market([sluggish()], () => {
    process = start_command(run)
    wait(2s)
    process.signal(:term)
    expect process.wait_for_exit(1s) == 143 and process.stderr() == ""
    expect searches("sluggish") == 1 and read_file("d/regions/eu.json") is none
  })
}

test "a pause of the tuner's machine isn't taken for its suppliers' slowness" {
  with_market([cheap()], () => {
    process = start_command("{run} --rounds 10")
    wait(1s)
    scenarios.main_host().pause(30s)
    pass_minutes(11)
    expect process.exit_code() == 0 and row() == "ask cheap, wait 3000"
    expect run_command("report --config c --data d").stdout.contains("active    10 of 10")
  })
}

test "no round is recorded if a pause outlasts a search or its retry" {
  (fails_every_other, pause_at) =
    each((false, 1s), (false, 7s), (true, 500ms), (true, 2s), (true, 8s))
  with_market([quick(), Fake { ..sluggish(), fails_every_other, fails_after_ms: 1000 }], () => {
    process = start_command(run)
    wait(pause_at)
    scenarios.main_host().pause(each(12s, 40s) - pause_at)
    wait(45s)
    expect read_file("d/regions/eu.json") is none
    expect process.stderr() == "eu: a round was dropped, as the tuner was held up\n"
  })
}

test "a damaged file stops the tuner before it searches" {
  with_market([quick()], () => {
    file = each("d/quotas.json", "d/regions/eu.json")
    write_file(file, "\{")
    result = run_command(run)
    expect result.exit_code == 1 and result.stderr.contains("is damaged")
    expect searches("quick") == 0 and read_file(file) == "\{"
  })
}

// ## The table

// Describes a region's row, as in "ask a b, wait 400, bench c".
fn row(region: Str = "eu") -> Text {
  saved = json.decode<Table>(read_file("d/table.json") else panic("there's a table"))
  found = saved.regions.get(region) else return "no row"
  benched = if found.benched.is_empty() { "" } else { ", bench {found.benched.join(" ")}" }
  "ask {found.ask.join(" ")}, wait {found.wait_ms}{benched}"
}

test "there's a table before the first round" {
  with_market([quick()], () => {
    expect run_command("{run} --rounds 0").exit_code == 0
    table_text = read_file("d/table.json") else panic("there's a table")
    expect table_text.words().list().join("")
      == `{"regions":{"eu":{"ask":["quick"],"wait_ms":10000,"benched":[],"is_tuned":false}}}`
  })
}

test "the table waits for real bargains only, and follows the market" {
  with_market([quick(), cheap(), sluggish()], regions: ["eu", "us"], () => {
    _ = start_command(run)
    pass_minutes(5)
    expect row() == "ask quick cheap sluggish, wait 10000"
    pass_minutes(5)
    expect row("eu") == "ask quick cheap, wait 3000" and row("us") == row("eu")

    change("sluggish", fake => fake.price = 40)
    pass_minutes(5)
    expect row() == "ask quick cheap sluggish, wait 8000"
  })
}

test "each region's row comes from its own suppliers, during a run and at the start of the next" {
  fakes = [
    quick(),
    Fake { ..cheap(), only_in: "eu" },
    Fake { ..sluggish(), delay_ms: 15_000, only_in: "us" },
  ]

  with_market(fakes, regions: ["eu", "us"], () => {
    for rounds in [10, 0] {
      expect run_command("{run} --rounds {rounds}").exit_code == 0
      expect row("eu") == "ask quick cheap, wait 3000"
      expect row("us") == "ask quick, wait 200, bench sluggish"
    }
  })
}

test "a new run carries on from the last one's rounds" {
  with_market([quick(), cheap(), sluggish()], () => {
    for _ in 0..2 { expect run_command("{run} --rounds 5").exit_code == 0 }
    expect row() == "ask quick cheap, wait 3000"
  })
}

test "a wait limit applies to saved rounds from the next start, and doesn't cut searches short" {
  with_market([quick(), cheap()], () => {
    expect run_command("{run} --rounds 10").exit_code == 0
    expect row() == "ask quick cheap, wait 3000"

    set_terms(`{"wait_limit_ms":2000}`)
    expect run_command("{run} --rounds 0").exit_code == 0 and row() == "ask quick, wait 160"
    expect run_command("{run} --rounds 1").stderr.contains("cheap wins by 30.00")

    set_terms(`{}`)
    expect run_command("{run} --rounds 0").exit_code == 0 and row() == "ask quick cheap, wait 3000"
  })
}

test "a misprice is saved and logged as quoted, and the setting applies from the next start" {
  with_market([quick(), Fake { ..cheap(), price: 110 }, Fake { ..sluggish(), price: 1 }], () => {
    set_section("patience", `{"misprice_below_percent":50}`)
    logged = run_command("{run} --rounds 10").stderr
    expect logged.count("sluggish 1.00 in ") == 10 and logged.count("sluggish wins by 99.00") == 10
    expect row() == "ask quick, wait 200"
    expect run_command("report --config c --data d").stdout.contains("Misprices: sluggish 10\n")

    set_section("patience", `{"misprice_below_percent":0}`)
    expect run_command("{run} --rounds 0").exit_code == 0
    expect row() == "ask quick cheap sluggish, wait 8000"
    printed = run_command("report --config c --data d").stdout
    expect printed.contains("10      990.00\n\nSavings forfeited")

    set_section("patience", `{"misprice_below_percent":2}`)
    expect run_command("{run} --rounds 0").exit_code == 0 and row() == "ask quick, wait 200"
  })
}

test "a watched supplier is sampled, benched and tried again, and never reaches the table" {
  with_market([quick(), Fake { ..cheap(), status: 403 }], () => {
    set_terms(`{"watched":["cheap"]}`)
    _ = start_command(run)
    wait(150s)
    expect row() == "ask quick, wait 10000" and searches("cheap") == 3
    expect run_command("report --config c --data d").stdout
      .contains("cheap     benched for failing")

    change("cheap", fake => fake.status = 200)
    pass_minutes(12)
    expect row() == "ask quick, wait 200" and searches("cheap") == 3 + 3
    expect run_command("report --config c --data d").stdout.contains("cheap     watched")
  })
}

test "a pinned supplier that failed stays benched while its trials time out" {
  with_market([quick(), Fake { ..cheap(), status: 403 }], () => {
    set_terms(`{"pinned":["cheap"]}`)

    // The errors are soon too old to be kept.
    set_section("sampling", `{"max_rounds":10}`)
    expect run_command("{run} --rounds 3").exit_code == 0
    change("cheap", fake => fake = Fake { ..fake, status: 200, delay_ms: 15_000 })
    for _ in 0..2 {
      expect run_command("{run} --rounds 12").exit_code == 0
      expect row() == "ask quick, wait 200, bench cheap"
    }

    expect searches("cheap") == 3 + 2
    change("cheap", fake => fake.delay_ms = 2900)
    expect run_command("{run} --rounds 7").exit_code == 0
    expect row() == "ask quick cheap, wait 3000"
  })
}

test "an earlier version's rounds show that a pinned supplier hasn't answered since it failed" {
  with_market([quick(), Fake { ..cheap(), status: 403 }], () => {
    expect run_command("{run} --rounds 3").exit_code == 0
    change("cheap", fake => fake = Fake { ..fake, status: 200, delay_ms: 15_000 })
    expect run_command("{run} --rounds 12").exit_code == 0

    saved = read_file("d/regions/eu.json") else panic("the region was saved")
    earlier = saved.replace(`,"was_failing":true`, "").replace(`,"was_failing":false`, "")
    expect not earlier.contains("was_failing")
    write_file("d/regions/eu.json", earlier)
    expect run_command("report --config c --data d").stdout.contains("benched for slowness")

    set_terms(`{"pinned":["cheap"]}`)
    expect run_command("report --config c --data d").stdout.contains("benched for failing")
  })
}

test "a failing supplier is benched, tried every ten minutes, and brought back" {
  with_market([quick(), Fake { ..cheap(), status: 403 }], () => {
    process = start_command(run)
    wait(150s)
    expect row() == "ask quick, wait 10000, bench cheap" and searches("cheap") == 3
    expect process.stderr().contains("eu: cheap is benched for failing\n")

    pass_minutes(21)
    expect row() == "ask quick, wait 200, bench cheap" and searches("cheap") == 5

    change("cheap", fake => fake.status = 200)
    pass_minutes(12)
    expect row() == "ask quick cheap, wait 3000"
  })
}

test "a supplier that fails on one trip is brought back after an outage" {
  with_market([quick(), Fake { ..cheap(), status: 403, refuses: "CDG" }], () => {
    change_config(config => config.regions[0].trips.push(TripEntry { from: "AMS", to: "FCO" }))
    _ = start_command(run)
    wait(150s)
    expect row() == "ask quick, wait 10000, bench cheap"

    change("cheap", fake => fake.status = 200)
    pass_minutes(120)
    expect row() == "ask quick cheap, wait 3000"
  })
}

test "a supplier that's benched for slowness is back as soon as it's the only one left" {
  with_market([quick(), Fake { ..cheap(), delay_ms: 15_000 }], () => {
    _ = start_command(run)
    wait(210s)
    expect row() == "ask quick, wait 10000, bench cheap"

    set_peer("quick", :down)
    pass_minutes(1)
    expect row() == "ask quick cheap, wait 10000"
    pass_minutes(30)
    expect row() == "ask cheap, wait 10000, bench quick"
  })
}

test "a full disk stops the tuner, and leaves the last table" {
  with_market([quick()], () => {
    process = start_command(run)
    wait(30s)
    set_disk_fault(:full)
    expect process.wait_for_exit(2m) == 1
    expect searches("quick") == 1 and row() == "ask quick, wait 10000"
  })
}

// ## The report

test "a report can be made while the tuner runs" {
  with_market([quick(), cheap()], regions: ["eu", "us"], () => {
    expect run_command("report --config c --data d").exit_code == 1

    _ = start_command(run)
    pass_minutes(12)
    result = run_command("report --config c --data d")
    expect result.exit_code == 0 and result.stdout.contains("Region us, from 12 rounds")
    expect result.stdout.count("The page asks quick, cheap, and waits up to 3000 ms.") == 2
    expect result.stdout.count(" 200      30.00  0 of 12 ") == 2
  })
}

test "only a region with a term has their cost reported, and an empty list isn't one" {
  with_market([quick(), cheap()], regions: ["eu", "us", "asia"], () => {
    change_config(config => config.regions[0].terms = `{"pinned":[],"watched":[]}`)
    change_config(config => config.regions[1].terms = `{"watched":["cheap"]}`)
    expect run_command("{run} --rounds 10").exit_code == 0
    expect row("eu") == "ask quick cheap, wait 3000" and row("us") == "ask quick, wait 200"

    printed = run_command("report --config c --data d").stdout
    expect printed.count("What the terms cost") == 1
    expect printed.contains("  quick, cheap\n\nRegion asia")
  })
}

// ## Retries and quotas

test "a passing error is retried, which keeps its supplier working but doesn't get it asked" {
  with_market([quick(), Fake { ..cheap(), fails_every_other: true }], () => {
    expect run_command("{run} --rounds 10").exit_code == 0
    expect row() == "ask quick, wait 200" and searches("cheap") == 20
    expect run_command("report --config c --data d").stdout
      .contains("cheap     active     0 of 10          -        10      300.00")
  })
}

test "a regular search is retried once, and a trial isn't" {
  with_market([quick(), Fake { ..cheap(), status: each(0, 500) }], () => {
    _ = start_command(run)
    pass_minutes(15)
    expect searches("cheap") == 3 * 2 + 1
  })
}

test "both tries count toward the answer's time" {
  with_market([Fake { ..cheap(), fails_every_other: true, fails_after_ms: 1000 }], () => {
    // The two tries take 1000 ms and 2900 ms, and the simulated machine adds the rest.
    expect run_command("{run} --rounds 1").stderr.contains("cheap 70.00 in 3903 ms")
  })
}

test "an error whose retry runs out of time is still an error" {
  with_market([Fake { ..sluggish(), status: 500 }], () => {
    process = start_command("{run} --rounds 1")
    expect process.wait_for_exit(11s) == 0 and searches("sluggish") == 2
    expect process.stderr().contains("sluggish failed (status 500)")
  })
}

test "a retry isn't sent if the time runs out while it's being counted" {
  with_market([Fake { ..quick(), fails_every_other: true, fails_after_ms: 9500 }], () => {
    process = start_command("{run} --rounds 1")
    wait(1s)
    set_disk_fault(:slow(1s))
    expect process.wait_for_exit(1m) == 0 and searches("quick") == 1
    expect process.stderr().contains("quick failed (status 500)")
  })
}

type TryTenths = Int where 1 <= it <= 98
type DiskTenths = Int where 0 <= it <= 30

test "however long a retry takes to count, its search is over when the time is up" (
  tries: [(TryTenths, TryTenths); 3],
  disk: DiskTenths,
) {
  set_time_limit(120s)
  fakes = List.filled_by(tries.size, at => Fake {
    name: "s{at}",
    fails_every_other: true,
    fails_after_ms: 100 * tries[at].0,
    delay_ms: 100 * tries[at].1 + 50,
    price: 100,
  })

  with_market(fakes, () => {
    process = start_command("{run} --rounds 1")
    wait(50ms)
    if disk > 0 { set_disk_fault(:slow(100ms * disk)) }
    wait(9900ms)
    set_disk_fault(:ok)
    has_ended_in_time = process.wait_for_exit(200ms) == 0

    // A save has two syncs. If they take 5 s, the retry's permit expires and the round is dropped.
    is_dropped = process.stderr().contains("saving the quotas took too long")
    expect if is_dropped {
      disk >= 25
    } else {
      // A round that ended sooner may still be being saved.
      process.wait_for_exit(100ms * disk) == 0
    }

    // The simulated machine adds a few milliseconds.
    for name, fake in Peers.fakes {
      expect fake.seen.size == 2 or (fake.seen.size == 1 and disk > 0)
      sent_after = fake.seen[fake.seen.size - 1].at - fake.seen[0].at
      answered_after = sent_after + 1ms * fake.delay_ms
      expect sent_after < 10_005ms
      if is_dropped { continue }
      if fake.seen.size == 1 or answered_after > 10s {
        expect has_ended_in_time and process.stderr().contains("{name} failed (status 500)")
      } else if answered_after < 9_995ms {
        expect process.stderr().contains("{name} 100.00 in ")
      }
    }
  })
}

test "a redirect or a Retry-After doesn't lead to a second search" {
  (status, header) = each((307, ("location", "/elsewhere")), (503, ("retry-after", "1")))
  with_market([Fake { ..quick(), status, headers: [(header.0, header.1)] }], () => {
    expect run_command("{run} --rounds 1").stderr.contains("quick failed (status {status})")
    expect searches("quick") == 1
  })
}

test "a permit that took too long to save isn't used, or held against its supplier" {
  with_market([quick()], () => {
    process = start_command(run)
    wait(30s)
    saved = read_file("d/regions/eu.json")
    set_disk_fault(:slow(6s))
    pass_minutes(1)
    expect process.stderr().contains("a round was dropped, as saving the quotas took too long")
    expect searches("quick") == 1 and read_file("d/regions/eu.json") == saved

    set_disk_fault(:ok)
    pass_minutes(1)
    expect searches("quick") == 2
  })
}

test "dropped rounds don't use up a quota ahead of its pace" {
  with_market([Fake { ..quick(), quota: per_hour(6) }], () => {
    process = start_command(run)
    wait(30s)
    set_disk_fault(:slow(6s))
    pass_minutes(19)
    expect process.stderr().count("a round was dropped") == 1

    set_disk_fault(:ok)
    pass_minutes(35)
    expect searches("quick") == 5
  })
}

test "a retry uses up its region's next turn at a small quota" {
  with_market([Fake { ..quick(), quota: per_hour(10), fails_every_other: true }], () => {
    _ = start_command(run)
    pass_minutes(12)
    expect searches("quick") == 2
    pass_minutes(1)
    expect searches("quick") == 4
  })
}

test "a retry isn't sent if the quota has no room for it" {
  with_market([Fake { ..quick(), status: 500, quota: per_hour(1) }], () => {
    expect run_command("{run} --rounds 1").exit_code == 0
    expect searches("quick") == 1
  })
}

test "regions share small quotas evenly, while another supplier is retried and tried" {
  scarce = Fake { ..cheap(), quota: per_hour(7) }
  broken = Fake { ..sluggish(), quota: per_hour(11), status: 500 }
  regions: [Str] = ["eu", "us", "asia"]
  with_market([quick(), scarce, broken], regions: regions, () => {
    process = start_command(run)
    pass_minutes(6 * 60)
    for region in regions {
      played = process.stderr().lines().count(line => line.starts_with("{region}: LHR"))
      expect 13 <= played <= 14  // A third of six hours' quota is 14.
    }
  })
}

test "retries from several regions can't overrun a small quota" {
  scarce = Fake { ..cheap(), quota: per_hour(7), fails_every_other: true }
  with_market([quick(), scarce], regions: ["eu", "us", "asia"], () => {
    _ = start_command(run)
    pass_minutes(6 * 60)
    expect 30 <= searches("cheap") <= 6 * 7
  })
}

test "terms don't let regions overrun a small quota" {
  terms =
    each(`{"pinned":["cheap"],"wait_limit_ms":500}`, `{"watched":["cheap"],"wait_limit_ms":500}`)
  scarce = Fake { ..cheap(), quota: per_hour(7), fails_every_other: true }
  with_market([quick(), scarce], regions: ["eu", "us", "asia"], () => {
    set_terms(terms)
    _ = start_command(run)
    pass_minutes(3 * 60)
    expect 15 <= searches("cheap") <= 3 * 7
  })
}

test "a tuner that keeps crashing can't overrun a quota" {
  with_market([Fake { ..sluggish(), quota: per_hour(3) }], () => {
    loses_power = each(true, false)
    for _ in 0..6 {
      process = start_command(run)
      wait(2s)
      if loses_power { power_loss() } else { process.signal(:kill) }
      wait(1s)

      // Under a new name, the region has had no turn, so only the count can hold it back.
      change_config(config => config.regions[0].name += "-")
    }

    expect searches("sluggish") == 3
  })
}

test "a tuner that keeps being killed in mid-round sends one of a day's 24 searches" {
  with_market([Fake { ..cheap(), quota: Quota { searches: 24, per_seconds: 86_400 } }], () => {
    for _ in 0..24 {
      process = start_command(run)
      wait(400ms)
      process.signal(:kill)
      wait(100ms)
    }

    expect searches("cheap") == 1
    expect run_command("report --config c --data d").stdout.contains("active      0 of 0")

    _ = start_command(run)
    pass_minutes(60)
    expect searches("cheap") == 1
    pass_minutes(1)
    expect searches("cheap") == 2
  })
}

type Ending = killed | stopped | power_lost | disk_filled
type Tenths = Int where 1 <= it <= 60
type Minutes = Int where 0 <= it <= 7

// A run lasts for some minutes and tenths of a second, and then ends this way.
data Life { minutes: Minutes, tenths: Tenths, ending: Ending }
type Lives = List<Life> where it.size <= 5

fn live(life: Life) {
  process = start_command(run)
  pass_minutes(life.minutes)
  wait(100ms * life.tenths)
  match life.ending {
    :killed => process.signal(:kill)
    :stopped => process.signal(:term)
    :power_lost => power_loss()
    :disk_filled => {
      set_disk_fault(:full, optional: true)
      expect process.wait_for_exit(15m) == 1
      set_disk_fault(:ok)
    }
  }

  wait(1s)
}

test "however runs end, each search uses up its share of the quota's period" (
  lives: Lives,
  fails_every_other: Bool,
) {
  set_time_limit(120s)
  fake = Fake { ..cheap(), quota: per_hour(20), fails_every_other, fails_after_ms: 1000 }
  with_market([fake], () => {
    for life in lives { live(life) }

    // A search's share is three minutes. Only a retry comes sooner, and the next round pays for it.
    seen = search_times("cheap")
    var due = Moment.epoch()
    for at, arrival in seen {
      is_retry = fails_every_other and at % 2 == 1 and arrival - seen[at - 1] < 1050ms
      expect is_retry or arrival >= due
      due = max(due, arrival) + 3m
    }
  })
}

test "however a trial's run ends, the next trial isn't early, and nothing is held against anybody" {
  with_market([quick(), Fake { ..cheap(), status: 403 }], () => {
    expect run_command("{run} --rounds 12").exit_code == 0
    saved = read_file("d/regions/eu.json")
    expect searches("cheap") == 3

    change("cheap", fake => fake.status = 200)
    wait(1m)
    live(Life { minutes: 0, tenths: 10, ending: each(Ending.all) })
    expect searches("cheap") == 4 and read_file("d/regions/eu.json") == saved

    _ = start_command(run)
    pass_minutes(9)
    expect searches("cheap") == 4
    wait(90s)
    expect searches("cheap") == 5
  })
}

test "rounds carry on after a monthly quota is changed to one by the minute" {
  monthly = Quota { searches: 100_000, per_seconds: 30 * 86_400 }
  with_market([Fake { ..quick(), quota: monthly }], () => {
    expect run_command("{run} --rounds 6").exit_code == 0
    set_quota("quick", Quota { searches: 5, per_seconds: 60 })
    pass_minutes(2)

    _ = start_command(run)
    wait(30s)
    pass_minutes(4)
    expect searches("quick") == 6 + 5
  })
}

test "setting the machine's clock neither speeds up the rounds nor stops them" {
  with_market([quick()], () => {
    first = start_command(run)
    wait(30s)
    move_clock(each(-100h, 100h))
    pass_minutes(2)
    expect searches("quick") == 3

    first.signal(:kill)
    wait(1s)
    move_clock(-100h)
    _ = start_command(run)
    pass_minutes(3)
    expect searches("quick") == 5
  })
}

test "whatever fails, the quota holds, the table is whole and the next run works" {
  scarce = Fake { ..cheap(), quota: per_hour(2), fails_every_other: true }
  with_market([quick(), scarce], regions: ["eu", "us"], () => {
    _ = simulate(() => {
      process = start_command(run)
      wait(50s)
      process.signal(:kill)
    })

    if read_file("d/table.json") is some(text) { expect json.decode<Table>(text).regions.size == 2 }

    next = start_command(run)
    wait(50s)
    expect next.exit_code() is none and row().starts_with("ask quick cheap")
  })
}

// ## Trials at a quota that regions share

// What a region makes of the supplier `cheap`, which gives errors for the trips of some.
type Use = gets_fares | gets_errors | does_without

// The regions are r0, r1 and so on, and each one's trip is from its name. All have `dear`, whose
// quota is ample. Rounds and trials have the same interval.
fn with_shared_quota(allowed: Quota, roles: [Use], every_seconds: Int, story: fn()) {
  fakes = [
    Fake { name: "cheap", delay_ms: 50, price: 50, refuses: "ORY", quota: allowed },
    Fake { name: "dear", delay_ms: 50, price: 100 },
  ]

  regions = List.filled_by(roles.size, at => RegionEntry {
    name: "r{at}",
    suppliers: if roles[at] is :does_without { ["dear"] } else { ["cheap", "dear"] },
    trips: [TripEntry { from: "r{at}", to: if roles[at] is :gets_errors { "ORY" } else { "CDG" } }],
  })

  var config = ConfigFile { regions }
  config.sections["patience"] = `{"max_wait_ms":500}`
  config.sections["sampling"] = json.object()
    .put("round_every_seconds", every_seconds)
    .put("trial_every_seconds", every_seconds)
    .finish()
  with_config(fakes, config, story)
}

const one_a_second = Quota { searches: 1, per_seconds: 1 }

test "a recovered supplier gets its trial within two rounds, though another region asks it first" {
  with_shared_quota(one_a_second, [:gets_fares, :gets_errors, :does_without], 14, () => {
    expect run_command("{run} --rounds 3").exit_code == 0
    expect row("r1") == "ask dear, wait 500, bench cheap"
    change("cheap", fake => fake.refuses = none)

    // The two rounds may be in one run, or in two.
    (runs, rounds) = each((1, 2), (2, 1))
    for _ in 0..runs {
      wait(15s)
      expect run_command("{run} --rounds {rounds}").exit_code == 0
    }

    expect row("r1") == "ask cheap dear, wait 500"
    expect search_times("cheap", from: "r0").size == 5
  })
}

type FewSearches = Int where 1 <= it <= 3
type FewSeconds = Int where 1 <= it <= 20
type Slack = Int where -3 <= it <= 3
type OtherRoles = List<Use> where it.size <= 4

fn gaps_between(times: [Moment]) -> List<Duration> {
  List.filled_by(times.size - 1, at => times[at + 1] - times[at])
}

test "whatever the quota and the timing, each region keeps getting searches, and no trial sets a pace" (
  others: OtherRoles,
  allowed: (FewSearches, FewSeconds),
  slack: Slack,
  pause: FewSeconds,
) {
  set_time_limit(240s)
  roles: List<Use> = others + [:gets_errors, :does_without]
  sharers = roles.count(role => role is not :does_without)

  // Searches collide round after round if the interval is near a region's share of the quota.
  counted_for = 1s * allowed.1 + 6s
  share = counted_for * sharers / allowed.0
  every_seconds = max(share.seconds() + slack, 2)
  interval = 1s * every_seconds

  // A search may wait for one from each region, which may first wait for its own next round.
  longest_gap = max(share, interval) + (counted_for + interval) * sharers
  with_shared_quota(
    Quota { searches: allowed.0, per_seconds: allowed.1 },
    roles,
    every_seconds,
    () => {
      expect run_command("{run} --rounds 3").exit_code == 0
      wait(1s * pause)
      began = Clock.now()
      _ = start_command(run)
      while Clock.now() < began + longest_gap * 2 { wait(interval) }

      for at, role in roles {
        if role is :does_without { continue }
        asked = search_times("cheap", from: "r{at}").filter(time => time >= began)
        expect gaps_between([began] + asked + [Clock.now()]).all(gap => gap <= longest_gap)
        if role is :gets_errors {
          rounds = search_times("dear", from: "r{at}").filter(time => time >= began)
          expect gaps_between(rounds).all(gap => gap < interval + 100ms)
        }
      }
    },
  )
}

test "a trial that waits for an hourly quota doesn't hold up its region's rounds" {
  with_shared_quota(per_hour(1), [:gets_fares, :gets_errors], 300, () => {
    expect run_command("{run} --rounds 3").exit_code == 0
    wait(5h)
    began = Clock.now()
    _ = start_command(run)
    pass_minutes(200)
    expect search_times("dear", from: "r1").count(time => time >= began) == 40
    expect search_times("cheap", from: "r1").size == 3 + 2
      and search_times("cheap", from: "r0").size == 3 + 2
  })
}
