// Stories of trials at a quota that regions share.
import json
import server/scenarios { Peers, run_command, start_command, wait }
import ../config_file { ConfigFile, RegionEntry, TripEntry }
import ../quota { Quota }
import ./market {
  Fake, Market, change, pass_minutes, per_hour, row, run, search_times, searches, with_config,
}

with scenarios
with Peers = Market.new()

// What a region makes of the supplier `cheap`, which gives errors for the trips of some.
type Use = gets_fares | gets_errors | does_without

// The regions are r0, r1 and so on, and each one's trip is from its name. All have `dear`, whose
// quota is ample. Rounds and trials have the same interval.
fn with_shared_quota(allowed: Quota, roles: [Use], every_seconds: Int, story: fn()) {
  fakes = [
    Fake { name: "cheap", delay_ms: 50, price: 50, refuses: "ORY", quota: allowed },
    Fake { name: "dear", delay_ms: 50, price: 100 },
  ]

  regions = List.filled_by(roles.size, at => RegionEntry {
    name: "r{at}",
    suppliers: if roles[at] is :does_without { ["dear"] } else { ["cheap", "dear"] },
    trips: [TripEntry { from: "r{at}", to: if roles[at] is :gets_errors { "ORY" } else { "CDG" } }],
  })

  var config = ConfigFile { regions }
  config.sections["patience"] = `{"max_wait_ms":500}`
  config.sections["sampling"] = json.object()
    .put("round_every_seconds", every_seconds)
    .put("trial_every_seconds", every_seconds)
    .finish()
  with_config(fakes, config, story)
}

const one_a_second = Quota { searches: 1, per_seconds: 1 }

test "a recovered supplier gets its trial within two rounds, though another region asks it first" {
  with_shared_quota(one_a_second, [:gets_fares, :gets_errors, :does_without], 14, () => {
    expect run_command("{run} --rounds 3").exit_code == 0
    expect row("r1") == "ask dear, wait 500, bench cheap"
    change("cheap", fake => fake.refuses = none)

    // The two rounds may be in one run, or in two.
    (runs, rounds) = each((1, 2), (2, 1))
    for _ in 0..runs {
      wait(15s)
      expect run_command("{run} --rounds {rounds}").exit_code == 0
    }

    expect row("r1") == "ask cheap dear, wait 500"
    expect search_times("cheap", from: "r0").size == 5
  })
}

type FewSearches = Int where 1 <= it <= 3
type FewSeconds = Int where 1 <= it <= 20
type Slack = Int where -3 <= it <= 3
type OtherRoles = List<Use> where it.size <= 4

fn gaps_between(times: [Moment]) -> List<Duration> {
  List.filled_by(times.size - 1, at => times[at + 1] - times[at])
}

test "whatever the quota and the timing, each region keeps getting searches, and no trial sets a pace" (
  others: OtherRoles,
  allowed: (FewSearches, FewSeconds),
  slack: Slack,
  pause: FewSeconds,
) {
  set_time_limit(240s)
  roles: List<Use> = others + [:gets_errors, :does_without]
  sharers = roles.count(role => role is not :does_without)

  // Searches collide round after round if the interval is near a region's share of the quota.
  counted_for = 1s * allowed.1 + 6s
  share = counted_for * sharers / allowed.0
  every_seconds = max(share.seconds() + slack, 2)
  interval = 1s * every_seconds

  // A search may wait for one from each region, which may first wait for its own next round.
  longest_gap = max(share, interval) + (counted_for + interval) * sharers
  with_shared_quota(
    Quota { searches: allowed.0, per_seconds: allowed.1 },
    roles,
    every_seconds,
    () => {
      expect run_command("{run} --rounds 3").exit_code == 0
      wait(1s * pause)
      began = Clock.now()
      _ = start_command(run)
      while Clock.now() < began + longest_gap * 2 { wait(interval) }

      for at, role in roles {
        if role is :does_without { continue }
        asked = search_times("cheap", from: "r{at}").filter(time => time >= began)
        expect gaps_between([began] + asked + [Clock.now()]).all(gap => gap <= longest_gap)
        if role is :gets_errors {
          rounds = search_times("dear", from: "r{at}").filter(time => time >= began)
          expect gaps_between(rounds).all(gap => gap < interval + 100ms)
        }
      }
    },
  )
}

test "a trial that waits for an hourly quota doesn't hold up its region's rounds" {
  with_shared_quota(per_hour(1), [:gets_fares, :gets_errors], 300, () => {
    expect run_command("{run} --rounds 3").exit_code == 0
    wait(5h)
    began = Clock.now()
    _ = start_command(run)
    pass_minutes(200)
    expect search_times("dear", from: "r1").count(time => time >= began) == 40
    expect search_times("cheap", from: "r1").size == 3 + 2
      and search_times("cheap", from: "r0").size == 3 + 2
  })
}
