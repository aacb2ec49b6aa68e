// Fake suppliers for the stories in this folder, and a config that has them.
import json
import server/scenarios {
  FakeResponse, PeerRequest, Peers, peer_address, read_file, wait, write_file,
}
import ../config_file { ConfigFile, QuotaEntry, RegionEntry, SupplierEntry }
import ../main { with_files }
import ../page_table { Table }
import ../quota { Quota }

with scenarios
with Peers = Market.new()

// A search, as its supplier saw it.
pub data Search { at: Moment, from: Text }

pub data Fake {
  name: Text,
  delay_ms: Int,
  price: Int,
  quota: Quota = per_hour(100_000),
  status: Int = 200,  // with 0, it hangs up
  headers: List<(Text, Text)> = [],
  fails_every_other: Bool = false,
  fails_after_ms: Int = 0,
  refuses: Text? = none,  // an airport that it gives an error for
  only_in: Text? = none,  // its one region, if it isn't in all of them
  seen: List<Search> = [],
}

pub fn per_hour(searches: Int) -> Quota { Quota { searches, per_seconds: 3600 } }

// The config's suppliers are filled in from the fakes, so the two always have the same quotas.
pub shared type Market { pub fakes: Map<Text, Fake> = Map(), config: ConfigFile = ConfigFile {} }

pub fn Market.new() -> Market { Market {} }

pub Market is Peers {
  fn respond(edit self, request: PeerRequest) -> FakeResponse {
    edit fake = @fakes.get(request.peer) else panic("every peer is a supplier")
    from = request.query.get("from") else panic("a search says where from")
    fake.seen.push(Search { at: request.at, from })

    // Every test checks the quota, as the supplier itself would.
    period_start = request.at - fake.quota.period()
    expect fake.seen.count(search => search.at >= period_start) <= fake.quota.searches

    if fake.fails_every_other and fake.seen.size % 2 == 1 {
      return FakeResponse { status: 500, delay_ms: fake.fails_after_ms }
    }

    to = request.query.get("to") else panic("a search says where to")
    if fake.refuses == to { return FakeResponse { status: 404 } }

    // Each answer also has a tempting offer for another airport.
    offers = [offer(request, "XXX", 1), offer(request, to, fake.price)]
    body = json.object().raw_list("offers", offers).finish()
    FakeResponse { status: fake.status, headers: fake.headers, body, delay_ms: fake.delay_ms }
  }
}

fn offer(request: PeerRequest, to: Str, price: Int) -> Text {
  var fields = json.object().put("to", to).put("price", price)
  for name in ["from", "date", "currency"] {
    fields = fields.put(name, request.query.get(name) else panic("a search names its trip"))
  }

  fields.finish()
}

// When the supplier got its searches, or just those for trips `from` one airport.
pub fn search_times(name: Str, from: Str? = none) -> List<Moment> {
  fake = Peers.fakes.get(name) else panic("there's such a supplier")
  fake.seen.filter(search => from is none or search.from == from).map(search => search.at)
}

pub fn searches(name: Str) -> Int { search_times(name).size }

pub fn change(name: Str, f: fn(edit Fake)) {
  var fake = copy Peers.fakes.get(name) else panic("there's such a supplier")
  f(edit fake)
  Peers.fakes[name] = fake
}

// One long wait would move the clock in jumps, and make answers look late.
pub fn pass_minutes(minutes: Int) {
  for _ in 0..minutes { wait(1m) }
}

pub const run = "run --config c --data d"

fn config_text() -> Text {
  suppliers = Peers.fakes.values().map(fake => SupplierEntry {
    name: fake.name,
    url: peer_address(fake.name),
    quota: QuotaEntry { searches: fake.quota.searches, per_seconds: fake.quota.per_seconds },
  })

  ConfigFile { ..Peers.config, suppliers }.to_json()
}

// The tuner sees the change at its next start.
pub fn change_config(f: fn(edit ConfigFile)) {
  var config = copy Peers.config
  f(edit config)
  Peers.config = config
  write_file("c", config_text())
}

pub fn set_section(key: Str, section: Str) {
  change_config(config => config.sections[key] = section)
}

// Gives every region these terms.
pub fn set_terms(terms: Str) {
  change_config(config => {
    for edit region in config.regions { region.terms = terms }
  })
}

pub fn set_quota(name: Str, quota: Quota) {
  change(name, fake => fake.quota = quota)
  write_file("c", config_text())
}

// Runs the story with a config that has these suppliers and regions.
pub fn with_market(fakes: [Fake], regions: [Str] = ["eu"], story: fn()) {
  entries = regions.map(name => {
    members = fakes.filter(fake => fake.only_in is none or fake.only_in == name)
    RegionEntry { name, suppliers: members.map(fake => fake.name) }
  })

  with_config(fakes, ConfigFile { regions: entries }, story)
}

pub fn with_config(fakes: [Fake], config: ConfigFile, story: fn()) {
  for fake in fakes { Peers.fakes[fake.name] = fake }
  Peers.config = config
  with_files([("c", config_text())], story)
}

pub fn quick() -> Fake { Fake { name: "quick", delay_ms: 150, price: 100 } }

pub fn cheap() -> Fake { Fake { name: "cheap", delay_ms: 2900, price: 70 } }

pub fn sluggish() -> Fake { Fake { name: "sluggish", delay_ms: 7900, price: 69 } }

// Describes a region's row, as in "ask a b, wait 400, bench c".
pub fn row(region: Str = "eu") -> Text {
  saved = json.decode<Table>(read_file("d/table.json") else panic("there's a table"))
  found = saved.regions.get(region) else return "no row"
  benched = if found.benched.is_empty() { "" } else { ", bench {found.benched.join(" ")}" }
  "ask {found.ask.join(" ")}, wait {found.wait_ms}{benched}"
}
