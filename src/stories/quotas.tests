// Stories of quotas, and of the pace that they set, however runs end.
import json
import server/scenarios {
  Peers, move_clock, power_loss, read_file, run_command, set_disk_fault, start_command, wait,
}
import ../page_table { Table }
import ../quota { Quota }
import ./market {
  Fake, Market, change, change_config, cheap, pass_minutes, per_hour, quick, row, run, search_times,
  searches, set_quota, set_terms, sluggish, with_market,
}

with scenarios
with Peers = Market.new()

test "a permit that took too long to save isn't used, or held against its supplier" {
  with_market([quick()], () => {
    process = start_command(run)
    wait(30s)
    saved = read_file("d/regions/eu.json")
    set_disk_fault(:slow(6s))
    pass_minutes(1)
    expect process.stderr().contains("a round was dropped, as saving the quotas took too long")
    expect searches("quick") == 1 and read_file("d/regions/eu.json") == saved

    set_disk_fault(:ok)
    pass_minutes(1)
    expect searches("quick") == 2
  })
}

test "dropped rounds don't use up a quota ahead of its pace" {
  with_market([Fake { ..quick(), quota: per_hour(6) }], () => {
    process = start_command(run)
    wait(30s)
    set_disk_fault(:slow(6s))
    pass_minutes(19)
    expect process.stderr().count("a round was dropped") == 1

    set_disk_fault(:ok)
    pass_minutes(35)
    expect searches("quick") == 5
  })
}

test "a retry uses up its region's next turn at a small quota" {
  with_market([Fake { ..quick(), quota: per_hour(10), fails_every_other: true }], () => {
    _ = start_command(run)
    pass_minutes(12)
    expect searches("quick") == 2
    pass_minutes(1)
    expect searches("quick") == 4
  })
}

test "a retry isn't sent if the quota has no room for it" {
  with_market([Fake { ..quick(), status: 500, quota: per_hour(1) }], () => {
    expect run_command("{run} --rounds 1").exit_code == 0
    expect searches("quick") == 1
  })
}

test "regions share small quotas evenly, while another supplier is retried and tried" {
  scarce = Fake { ..cheap(), quota: per_hour(7) }
  broken = Fake { ..sluggish(), quota: per_hour(11), status: 500 }
  regions: [Str] = ["eu", "us", "asia"]
  with_market([quick(), scarce, broken], regions: regions, () => {
    process = start_command(run)
    pass_minutes(6 * 60)
    for region in regions {
      played = process.stderr().lines().count(line => line.starts_with("{region}: LHR"))
      expect 13 <= played <= 14  // A third of six hours' quota is 14.
    }
  })
}

test "retries from several regions can't overrun a small quota" {
  scarce = Fake { ..cheap(), quota: per_hour(7), fails_every_other: true }
  with_market([quick(), scarce], regions: ["eu", "us", "asia"], () => {
    _ = start_command(run)
    pass_minutes(6 * 60)
    expect 30 <= searches("cheap") <= 6 * 7
  })
}

test "terms don't let regions overrun a small quota" {
  terms =
    each(`{"pinned":["cheap"],"wait_limit_ms":500}`, `{"watched":["cheap"],"wait_limit_ms":500}`)
  scarce = Fake { ..cheap(), quota: per_hour(7), fails_every_other: true }
  with_market([quick(), scarce], regions: ["eu", "us", "asia"], () => {
    set_terms(terms)
    _ = start_command(run)
    pass_minutes(3 * 60)
    expect 15 <= searches("cheap") <= 3 * 7
  })
}

test "a tuner that keeps crashing can't overrun a quota" {
  with_market([Fake { ..sluggish(), quota: per_hour(3) }], () => {
    loses_power = each(true, false)
    for _ in 0..6 {
      process = start_command(run)
      wait(2s)
      if loses_power { power_loss() } else { process.signal(:kill) }
      wait(1s)

      // Under a new name, the region has had no turn, so only the count can hold it back.
      change_config(config => config.regions[0].name += "-")
    }

    expect searches("sluggish") == 3
  })
}

test "a tuner that keeps being killed in mid-round sends one of a day's 24 searches" {
  with_market([Fake { ..cheap(), quota: Quota { searches: 24, per_seconds: 86_400 } }], () => {
    for _ in 0..24 {
      process = start_command(run)
      wait(400ms)
      process.signal(:kill)
      wait(100ms)
    }

    expect searches("cheap") == 1
    expect run_command("report --config c --data d").stdout.contains("active      0 of 0")

    _ = start_command(run)
    pass_minutes(60)
    expect searches("cheap") == 1
    pass_minutes(1)
    expect searches("cheap") == 2
  })
}

type Ending = killed | stopped | power_lost | disk_filled
type Tenths = Int where 1 <= it <= 60
type Minutes = Int where 0 <= it <= 7

// A run lasts for some minutes and tenths of a second, and then ends this way.
data Life { minutes: Minutes, tenths: Tenths, ending: Ending }
type Lives = List<Life> where it.size <= 5

fn live(life: Life) {
  process = start_command(run)
  pass_minutes(life.minutes)
  wait(100ms * life.tenths)
  match life.ending {
    :killed => process.signal(:kill)
    :stopped => process.signal(:term)
    :power_lost => power_loss()
    :disk_filled => {
      set_disk_fault(:full, optional: true)
      expect process.wait_for_exit(15m) == 1
      set_disk_fault(:ok)
    }
  }

  wait(1s)
}

test "however runs end, each search uses up its share of the quota's period" (
  lives: Lives,
  fails_every_other: Bool,
) {
  set_time_limit(120s)
  fake = Fake { ..cheap(), quota: per_hour(20), fails_every_other, fails_after_ms: 1000 }
  with_market([fake], () => {
    for life in lives { live(life) }

    // A search's share is three minutes. Only a retry comes sooner, and the next round pays for it.
    seen = search_times("cheap")
    var due = Moment.epoch()
    for at, arrival in seen {
      is_retry = fails_every_other and at % 2 == 1 and arrival - seen[at - 1] < 1050ms
      expect is_retry or arrival >= due
      due = max(due, arrival) + 3m
    }
  })
}

test "however a trial's run ends, the next trial isn't early, and nothing is held against anybody" {
  with_market([quick(), Fake { ..cheap(), status: 403 }], () => {
    expect run_command("{run} --rounds 12").exit_code == 0
    saved = read_file("d/regions/eu.json")
    expect searches("cheap") == 3

    change("cheap", fake => fake.status = 200)
    wait(1m)
    live(Life { minutes: 0, tenths: 10, ending: each(Ending.all) })
    expect searches("cheap") == 4 and read_file("d/regions/eu.json") == saved

    _ = start_command(run)
    pass_minutes(9)
    expect searches("cheap") == 4
    wait(90s)
    expect searches("cheap") == 5
  })
}

test "rounds carry on after a monthly quota is changed to one by the minute" {
  monthly = Quota { searches: 100_000, per_seconds: 30 * 86_400 }
  with_market([Fake { ..quick(), quota: monthly }], () => {
    expect run_command("{run} --rounds 6").exit_code == 0
    set_quota("quick", Quota { searches: 5, per_seconds: 60 })
    pass_minutes(2)

    _ = start_command(run)
    wait(30s)
    pass_minutes(4)
    expect searches("quick") == 6 + 5
  })
}

test "setting the machine's clock neither speeds up the rounds nor stops them" {
  with_market([quick()], () => {
    first = start_command(run)
    wait(30s)
    move_clock(each(-100h, 100h))
    pass_minutes(2)
    expect searches("quick") == 3

    first.signal(:kill)
    wait(1s)
    move_clock(-100h)
    _ = start_command(run)
    pass_minutes(3)
    expect searches("quick") == 5
  })
}

test "whatever fails, the quota holds, the table is whole and the next run works" {
  scarce = Fake { ..cheap(), quota: per_hour(2), fails_every_other: true }
  with_market([quick(), scarce], regions: ["eu", "us"], () => {
    _ = simulate(() => {
      process = start_command(run)
      wait(50s)
      process.signal(:kill)
    })

    if read_file("d/table.json") is some(text) { expect json.decode<Table>(text).regions.size == 2 }

    next = start_command(run)
    wait(50s)
    expect next.exit_code() is none and row().starts_with("ask quick cheap")
  })
}
