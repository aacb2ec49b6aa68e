// Stories of suppliers that are benched, tried again and brought back.
import server/scenarios { Peers, read_file, run_command, set_peer, start_command, wait, write_file }
import ../config_file { TripEntry }
import ./market {
  Fake, Market, change, change_config, cheap, pass_minutes, quick, row, run, searches, set_section,
  set_terms, with_market,
}

with scenarios
with Peers = Market.new()

test "a watched supplier is sampled, benched and tried again, and never reaches the table" {
  with_market([quick(), Fake { ..cheap(), status: 403 }], () => {
    set_terms(`{"watched":["cheap"]}`)
    _ = start_command(run)
    wait(150s)
    expect row() == "ask quick, wait 10000" and searches("cheap") == 3
    expect run_command("report --config c --data d").stdout
      .contains("cheap     benched for failing")

    change("cheap", fake => fake.status = 200)
    pass_minutes(12)
    expect row() == "ask quick, wait 200" and searches("cheap") == 3 + 3
    expect run_command("report --config c --data d").stdout.contains("cheap     watched")
  })
}

test "a pinned supplier that failed stays benched while its trials time out" {
  with_market([quick(), Fake { ..cheap(), status: 403 }], () => {
    set_terms(`{"pinned":["cheap"]}`)

    // The errors are soon too old to be kept.
    set_section("sampling", `{"max_rounds":10}`)
    expect run_command("{run} --rounds 3").exit_code == 0
    change("cheap", fake => fake = Fake { ..fake, status: 200, delay_ms: 15_000 })
    for _ in 0..2 {
      expect run_command("{run} --rounds 12").exit_code == 0
      expect row() == "ask quick, wait 200, bench cheap"
    }

    expect searches("cheap") == 3 + 2
    change("cheap", fake => fake.delay_ms = 2900)
    expect run_command("{run} --rounds 7").exit_code == 0
    expect row() == "ask quick cheap, wait 3000"
  })
}

test "an earlier version's rounds show that a pinned supplier hasn't answered since it failed" {
  with_market([quick(), Fake { ..cheap(), status: 403 }], () => {
    expect run_command("{run} --rounds 3").exit_code == 0
    change("cheap", fake => fake = Fake { ..fake, status: 200, delay_ms: 15_000 })
    expect run_command("{run} --rounds 12").exit_code == 0

    saved = read_file("d/regions/eu.json") else panic("the region was saved")
    earlier = saved.replace(`,"was_failing":true`, "").replace(`,"was_failing":false`, "")
    expect not earlier.contains("was_failing")
    write_file("d/regions/eu.json", earlier)
    expect run_command("report --config c --data d").stdout.contains("benched for slowness")

    set_terms(`{"pinned":["cheap"]}`)
    expect run_command("report --config c --data d").stdout.contains("benched for failing")
  })
}

test "a failing supplier is benched, tried every ten minutes, and brought back" {
  with_market([quick(), Fake { ..cheap(), status: 403 }], () => {
    process = start_command(run)
    wait(150s)
    expect row() == "ask quick, wait 10000, bench cheap" and searches("cheap") == 3
    expect process.stderr().contains("eu: cheap is benched for failing\n")

    pass_minutes(21)
    expect row() == "ask quick, wait 200, bench cheap" and searches("cheap") == 5

    change("cheap", fake => fake.status = 200)
    pass_minutes(12)
    expect row() == "ask quick cheap, wait 3000"
  })
}

test "a supplier that fails on one trip is brought back after an outage" {
  with_market([quick(), Fake { ..cheap(), status: 403, refuses: "CDG" }], () => {
    change_config(config => config.regions[0].trips.push(TripEntry { from: "AMS", to: "FCO" }))
    _ = start_command(run)
    wait(150s)
    expect row() == "ask quick, wait 10000, bench cheap"

    change("cheap", fake => fake.status = 200)
    pass_minutes(120)
    expect row() == "ask quick cheap, wait 3000"
  })
}

test "a supplier that's benched for slowness is back as soon as it's the only one left" {
  with_market([quick(), Fake { ..cheap(), delay_ms: 15_000 }], () => {
    _ = start_command(run)
    wait(210s)
    expect row() == "ask quick, wait 10000, bench cheap"

    set_peer("quick", :down)
    pass_minutes(1)
    expect row() == "ask quick cheap, wait 10000"
    pass_minutes(30)
    expect row() == "ask cheap, wait 10000, bench quick"
  })
}
