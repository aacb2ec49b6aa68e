// These tests give the real main a config and a data folder that it didn't write itself, in the
// form that earlier versions saved. No search is sent.
import json
import server/scenarios { read_file, run_command }
import ../config_file { ConfigFile, RegionEntry, example_supplier }
import ../main { with_files }

with scenarios

const check = "check --config config.json"
const start_and_stop = "run --config config.json --data data --rounds 0"
const report = "report --config config.json --data data"

// A config whose one region, europe, has all of its suppliers.
fn config(suppliers: [Text]) -> ConfigFile {
  ConfigFile {
    suppliers: suppliers.map(name => example_supplier(name)),
    regions: [RegionEntry { name: "europe", suppliers: copy suppliers }],
  }
}

fn output_of(command: Str) -> Text {
  result = run_command(command)
  expect result.exit_code == 0
  result.stdout
}

test "before any round, the table and the report have each region's untuned row" {
  var setup = config(["fast", "slow"])
  setup.regions.push(RegionEntry {
    name: "asia",
    suppliers: ["slow"],
    terms: `{"wait_limit_ms": 1200}`,
  })

  setup.sections["patience"] = `{"max_wait_ms": 3000}`
  with_files([("config.json", setup.to_json())], () => {
    expect output_of(check) == "The config is valid.\n"
    expect output_of(start_and_stop) == ""

    table_text = read_file("data/table.json") else panic("there's a table")
    expect table_text.words().list().join("")
      == `{"regions":{"europe":{"ask":["fast","slow"],"wait_ms":3000,"benched":[],"is_tuned":false},`
        + `"asia":{"ask":["slow"],"wait_ms":1200,"benched":[],"is_tuned":false}}}`

    expect output_of(report) == """
      Region europe, from 0 rounds, in EUR
      The page asks fast, slow, and waits up to 3000 ms. This isn't tuned.

      Supplier  Standing  Answered  Median ms  Bargains  They saved
      fast      active      0 of 0          -         0        0.00
      slow      active      0 of 0          -         0        0.00

      Region asia, from 0 rounds, in EUR
      The page asks slow, and waits up to 1200 ms. This isn't tuned.

      Supplier  Standing  Answered  Median ms  Bargains  They saved
      slow      active      0 of 0          -         0        0.00

      """
  })
}

test "a quotas.json that was cut short stops even a run of no rounds" {
  setup = config(["fast"])
  with_files([("config.json", setup.to_json()), ("data/quotas.json", `{"steady":`)], () => {
    result = run_command(start_and_stop)
    expect result.exit_code == 1 and result.stdout == "" and result.stderr.contains("damaged")
  })
}

// ## Saved rounds

const working = `{"is_working": true, "misses": 0, "failures": 0}`

fn member(name: Str, health: Str = working) -> Text {
  json.object().put("name", name).raw("health", health).raw("last_turn", "null").finish()
}

fn reply(name: Str, after_ms: Int, outcome: Str) -> Text {
  json.object()
    .put("supplier", name)
    .put("after_ms", after_ms)
    .raw("outcome", outcome)
    .put("was_retried", false)
    .finish()
}

fn fare(name: Str, after_ms: Int, price: F64) -> Text {
  reply(name, after_ms, json.object().put("fare", price).finish())
}

fn failure(name: Str) -> Text { reply(name, 50, `{"failed": "x"}`) }

fn rounds(times: Size, replies: [Text], bargain: Str) -> List<Text> {
  round = json.object()
    .raw("trip", `{"from": "A", "to": "B", "date": "2027-02-01", "currency": "EUR"}`)
    .put("started", "2027-01-08T00:00:00Z")
    .raw("bargain", bargain)
    .raw_list("replies", replies)
    .finish()
  List.filled(times, round)
}

fn expect_report(setup: ConfigFile, members: [Text], history: [Text], expected: Str) {
  saved = json.object()
    .put("name", "europe")
    .put("rounds_done", history.size)
    .raw_list("members", members)
    .raw_list("history", history)
    .finish()

  with_files([("config.json", setup.to_json()), ("data/regions/europe.json", saved)], () => {
    expect output_of(report) == expected
  })
}

test "after max_rounds is lowered, only the latest saved rounds count" {
  var setup = config(["fast", "slow"])
  setup.sections["patience"] = `{"value_of_second": 10}`
  setup.sections["sampling"] = `{"max_rounds": 10}`
  slow = fare("slow", 5000, 120)
  history = rounds(5, [fare("fast", 300, 900), slow], `{"supplier": "slow", "saving": 780.0}`)
    + rounds(10, [fare("fast", 300, 150), slow], `{"supplier": "slow", "saving": 30.0}`)

  expect_report(setup, [member("fast"), member("slow")], history, """
    Region europe, from 10 rounds, in EUR
    The page asks fast, and waits up to 400 ms.

    Supplier  Standing  Answered  Median ms  Bargains  They saved
    fast      active    10 of 10        300         0        0.00
    slow      active    10 of 10       5000        10      300.00

    Savings forfeited per search. A wait that isn't listed forfeits no more than the one before it.
    Wait ms  Forfeited   No fare  Mean wait ms  Asking
        200      30.00  10 of 10           200  all active
        400      30.00   0 of 10           400  all active
       5000       0.00   0 of 10          5000  all active
        400      30.00   0 of 10           300  the table's choice

    """)
}

test "a change of currency drops the saved rounds, but not the bench" {
  setup = ConfigFile { ..config(["fast", "slow"]), currency: "USD" }
  failing = `{"is_working": false, "misses": 3, "failures": 3}`
  fares = [fare("fast", 300, 150), fare("slow", 5000, 120)]
  history = rounds(10, fares, `{"supplier": "slow", "saving": 30.0}`)
    + rounds(3, [failure("fast"), failure("slow")], "null")

  expect_report(setup, [member("fast", failing), member("slow", failing)], history, """
    Region europe, from 0 rounds, in USD
    Every supplier is benched, so the page has nobody to ask.

    Supplier  Standing             Answered  Median ms  Bargains  They saved
    fast      benched for failing    0 of 0          -         0        0.00
    slow      benched for failing    0 of 0          -         0        0.00

    """)
}

test "a pinned supplier whose saved rounds end in three errors and a timeout is benched" {
  var setup = config(["fast", "partner"])
  setup.regions[0].terms = `{"pinned": ["partner"]}`
  missing = `{"is_working": false, "misses": 3, "failures": 0}`
  members = [member("fast"), member("partner", missing)]
  fast = fare("fast", 300, 150)
  only_fast = `{"supplier": "fast", "saving": null}`
  history = rounds(6, [fast, fare("partner", 900, 100)], `{"supplier": "partner", "saving": 50.0}`)
    + rounds(3, [fast, failure("partner")], only_fast)
    + rounds(1, [fast, reply("partner", 10_000, `"timed_out"`)], only_fast)

  expect_report(setup, members, history, """
    Region europe, from 10 rounds, in EUR
    The page asks fast, and waits up to 400 ms.

    Supplier  Standing             Answered  Median ms  Bargains  They saved
    fast      active               10 of 10        300         4        0.00
    partner   benched for failing   6 of 10        900         6      300.00

    Savings forfeited per search. A wait that isn't listed forfeits no more than the one before it.
    Wait ms  Forfeited   No fare  Mean wait ms  Asking
        200       0.00  10 of 10           200  all active
        400       0.00   0 of 10           300  all active
        400       0.00   0 of 10           300  the table's choice

    What the terms cost, counting watched suppliers' fares too.
    Terms    Wait ms  Forfeited  No fare  Mean wait ms  Asking
    with         400       0.00  0 of 10           300  fast
    without      400       0.00  0 of 10           300  fast

    """)
}

test "a former supplier's fare shows up a misprice in the bargains, but not for the row" {
  var setup = config(["fast", "slow"])
  setup.sections["patience"] = `{"misprice_below_percent": 50}`
  others: List<Text> = [fare("fast", 300, 600), fare("gone", 500, 610)]
  usual = others + [fare("slow", 4000, 620)]
  fast_wins = `{"supplier": "fast", "saving": 10.0}`
  history = rounds(4, usual, fast_wins)
    + rounds(1, others + [fare("slow", 4000, 6.2)], `{"supplier": "slow", "saving": 593.8}`)
    + rounds(5, usual, fast_wins)

  expect_report(setup, [member("fast"), member("gone"), member("slow")], history, """
    Region europe, from 10 rounds, in EUR
    The page asks fast, slow, and waits up to 4000 ms.

    Supplier  Standing  Answered  Median ms  Bargains  They saved
    fast      active    10 of 10        300         9       90.00
    slow      active    10 of 10       4000         0        0.00

    Misprices: slow 1

    Savings forfeited per search. A wait that isn't listed forfeits no more than the one before it.
    Wait ms  Forfeited   No fare  Mean wait ms  Asking
        200      77.38  10 of 10           200  all active
        400      59.38   0 of 10           400  all active
       4000       0.00   0 of 10          4000  all active
       4000       0.00   0 of 10          4000  the table's choice

    """)
}
