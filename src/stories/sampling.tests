// Stories of rounds, and of runs that are stopped, paused or unable to start.
import server/scenarios { Peers, read_file, run_command, start_command, wait, write_file }
import ./market {
  Fake, Market, change, change_config, cheap, pass_minutes, quick, row, run, search_times, searches,
  sluggish, with_market,
}

with scenarios
with Peers = Market.new()

test "a round asks everybody at once, and logs who won" {
  with_market([quick(), cheap(), sluggish()], () => {
    result = run_command("{run} --rounds 1")
    expect result.exit_code == 0

    // The simulated network adds a millisecond.
    expect result.stderr
      == "eu: LHR to CDG on 2027-03-08: quick 100.00 in 151 ms, "
        + "cheap 70.00 in 2901 ms, sluggish 69.00 in 7901 ms; sluggish wins by 1.00\n"

    times = Peers.fakes.values().map(fake => fake.seen[0].at)
    expect times.all(at => (at - times[0]).abs() < 100ms)
  })
}

test "after a change of currency, only the fares in the new one count" {
  with_market([quick(), cheap()], () => {
    expect run_command("{run} --rounds 3").exit_code == 0
    change_config(config => config.currency = "USD")
    change("cheap", fake => fake.price = 90)
    expect run_command("{run} --rounds 2").exit_code == 0

    printed = run_command("report --config c --data d").stdout
    expect printed.starts_with("Region eu, from 2 rounds, in USD")
    expect printed.contains(" 200      10.00   0 of 2 ")
  })
}

test "the regions' rounds are spread over the interval" {
  with_market([quick()], regions: ["eu", "us", "asia"], () => {
    expect run_command("{run} --rounds 2").exit_code == 0
    seen = search_times("quick")
    expect seen.map(at => (at - seen[0] + 500ms).seconds()) == [0, 20, 40, 60, 80, 100]
  })
}

test "a second tuner can't use the same folder" {
  with_market([quick()], () => {
    first = start_command(run)
    wait(1s)
    second = run_command(run)
    expect second.exit_code == 1 and second.stderr.contains("another tuner")

    first.signal(:term)
    expect first.wait_for_exit(1s) == 143
  })
}

test "a stop in the middle of a round isn't held against a supplier" {
  with_market([sluggish()], () => {
    process = start_command(run)
    wait(2s)
    process.signal(:term)
    expect process.wait_for_exit(1s) == 143 and process.stderr() == ""
    expect searches("sluggish") == 1 and read_file("d/regions/eu.json") is none
  })
}

test "a pause of the tuner's machine isn't taken for its suppliers' slowness" {
  with_market([cheap()], () => {
    process = start_command("{run} --rounds 10")
    wait(1s)
    scenarios.main_host().pause(30s)
    pass_minutes(11)
    expect process.exit_code() == 0 and row() == "ask cheap, wait 3000"
    expect run_command("report --config c --data d").stdout.contains("active    10 of 10")
  })
}

test "no round is recorded if a pause outlasts a search or its retry" {
  (fails_every_other, pause_at) =
    each((false, 1s), (false, 7s), (true, 500ms), (true, 2s), (true, 8s))
  with_market([quick(), Fake { ..sluggish(), fails_every_other, fails_after_ms: 1000 }], () => {
    process = start_command(run)
    wait(pause_at)
    scenarios.main_host().pause(each(12s, 40s) - pause_at)
    wait(45s)
    expect read_file("d/regions/eu.json") is none
    expect process.stderr() == "eu: a round was dropped, as the tuner was held up\n"
  })
}

test "a damaged file stops the tuner before it searches" {
  with_market([quick()], () => {
    file = each("d/quotas.json", "d/regions/eu.json")
    write_file(file, "\{")
    result = run_command(run)
    expect result.exit_code == 1 and result.stderr.contains("is damaged")
    expect searches("quick") == 0 and read_file(file) == "\{"
  })
}
