// Stories of reports on what a run has saved.
import server/scenarios { Peers, run_command, start_command }
import ./market { Market, change_config, cheap, pass_minutes, quick, row, run, with_market }

with scenarios
with Peers = Market.new()

test "a report can be made while the tuner runs" {
  with_market([quick(), cheap()], regions: ["eu", "us"], () => {
    expect run_command("report --config c --data d").exit_code == 1

    _ = start_command(run)
    pass_minutes(12)
    result = run_command("report --config c --data d")
    expect result.exit_code == 0 and result.stdout.contains("Region us, from 12 rounds")
    expect result.stdout.count("The page asks quick, cheap, and waits up to 3000 ms.") == 2
    expect result.stdout.count(" 200      30.00  0 of 12 ") == 2
  })
}

test "only a region with a term has their cost reported, and an empty list isn't one" {
  with_market([quick(), cheap()], regions: ["eu", "us", "asia"], () => {
    change_config(config => config.regions[0].terms = `{"pinned":[],"watched":[]}`)
    change_config(config => config.regions[1].terms = `{"watched":["cheap"]}`)
    expect run_command("{run} --rounds 10").exit_code == 0
    expect row("eu") == "ask quick cheap, wait 3000" and row("us") == "ask quick, wait 200"

    printed = run_command("report --config c --data d").stdout
    expect printed.count("What the terms cost") == 1
    expect printed.contains("  quick, cheap\n\nRegion asia")
  })
}
