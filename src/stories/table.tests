// Stories of the table that the search page reads.
import server/scenarios { Peers, read_file, run_command, set_disk_fault, start_command, wait }
import ./market {
  Fake, Market, change, cheap, pass_minutes, quick, row, run, searches, set_section, set_terms,
  sluggish, with_market,
}

with scenarios
with Peers = Market.new()

test "there's a table before the first round" {
  with_market([quick()], () => {
    expect run_command("{run} --rounds 0").exit_code == 0
    table_text = read_file("d/table.json") else panic("there's a table")
    expect table_text.words().list().join("")
      == `{"regions":{"eu":{"ask":["quick"],"wait_ms":10000,"benched":[],"is_tuned":false}}}`
  })
}

test "the table waits for real bargains only, and follows the market" {
  with_market([quick(), cheap(), sluggish()], regions: ["eu", "us"], () => {
    _ = start_command(run)
    pass_minutes(5)
    expect row() == "ask quick cheap sluggish, wait 10000"
    pass_minutes(5)
    expect row("eu") == "ask quick cheap, wait 3000" and row("us") == row("eu")

    change("sluggish", fake => fake.price = 40)
    pass_minutes(5)
    expect row() == "ask quick cheap sluggish, wait 8000"
  })
}

test "each region's row comes from its own suppliers, during a run and at the start of the next" {
  fakes = [
    quick(),
    Fake { ..cheap(), only_in: "eu" },
    Fake { ..sluggish(), delay_ms: 15_000, only_in: "us" },
  ]

  with_market(fakes, regions: ["eu", "us"], () => {
    for rounds in [10, 0] {
      expect run_command("{run} --rounds {rounds}").exit_code == 0
      expect row("eu") == "ask quick cheap, wait 3000"
      expect row("us") == "ask quick, wait 200, bench sluggish"
    }
  })
}

test "a new run carries on from the last one's rounds" {
  with_market([quick(), cheap(), sluggish()], () => {
    for _ in 0..2 { expect run_command("{run} --rounds 5").exit_code == 0 }
    expect row() == "ask quick cheap, wait 3000"
  })
}

test "a wait limit applies to saved rounds from the next start, and doesn't cut searches short" {
  with_market([quick(), cheap()], () => {
    expect run_command("{run} --rounds 10").exit_code == 0
    expect row() == "ask quick cheap, wait 3000"

    set_terms(`{"wait_limit_ms":2000}`)
    expect run_command("{run} --rounds 0").exit_code == 0 and row() == "ask quick, wait 160"
    expect run_command("{run} --rounds 1").stderr.contains("cheap wins by 30.00")

    set_terms(`{}`)
    expect run_command("{run} --rounds 0").exit_code == 0 and row() == "ask quick cheap, wait 3000"
  })
}

test "a misprice is saved and logged as quoted, and the setting applies from the next start" {
  with_market([quick(), Fake { ..cheap(), price: 110 }, Fake { ..sluggish(), price: 1 }], () => {
    set_section("patience", `{"misprice_below_percent":50}`)
    logged = run_command("{run} --rounds 10").stderr
    expect logged.count("sluggish 1.00 in ") == 10 and logged.count("sluggish wins by 99.00") == 10
    expect row() == "ask quick, wait 200"
    expect run_command("report --config c --data d").stdout.contains("Misprices: sluggish 10\n")

    set_section("patience", `{"misprice_below_percent":0}`)
    expect run_command("{run} --rounds 0").exit_code == 0
    expect row() == "ask quick cheap sluggish, wait 8000"
    printed = run_command("report --config c --data d").stdout
    expect printed.contains("10      990.00\n\nSavings forfeited")

    set_section("patience", `{"misprice_below_percent":2}`)
    expect run_command("{run} --rounds 0").exit_code == 0 and row() == "ask quick, wait 200"
  })
}

test "a full disk stops the tuner, and leaves the last table" {
  with_market([quick()], () => {
    process = start_command(run)
    wait(30s)
    set_disk_fault(:full)
    expect process.wait_for_exit(2m) == 1
    expect searches("quick") == 1 and row() == "ask quick, wait 10000"
  })
}
