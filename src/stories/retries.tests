// Stories of searches that fail, and may be retried.
import server/scenarios { Peers, run_command, set_disk_fault, start_command, wait }
import ./market {
  Fake, Market, cheap, pass_minutes, quick, row, run, searches, sluggish, with_market,
}

with scenarios
with Peers = Market.new()

test "a passing error is retried, which keeps its supplier working but doesn't get it asked" {
  with_market([quick(), Fake { ..cheap(), fails_every_other: true }], () => {
    expect run_command("{run} --rounds 10").exit_code == 0
    expect row() == "ask quick, wait 200" and searches("cheap") == 20
    expect run_command("report --config c --data d").stdout
      .contains("cheap     active     0 of 10          -        10      300.00")
  })
}

test "a regular search is retried once, and a trial isn't" {
  with_market([quick(), Fake { ..cheap(), status: each(0, 500) }], () => {
    _ = start_command(run)
    pass_minutes(15)
    expect searches("cheap") == 3 * 2 + 1
  })
}

test "both tries count toward the answer's time" {
  with_market([Fake { ..cheap(), fails_every_other: true, fails_after_ms: 1000 }], () => {
    // The two tries take 1000 ms and 2900 ms, and the simulated machine adds the rest.
    expect run_command("{run} --rounds 1").stderr.contains("cheap 70.00 in 3903 ms")
  })
}

test "an error whose retry runs out of time is still an error" {
  with_market([Fake { ..sluggish(), status: 500 }], () => {
    process = start_command("{run} --rounds 1")
    expect process.wait_for_exit(11s) == 0 and searches("sluggish") == 2
    expect process.stderr().contains("sluggish failed (status 500)")
  })
}

test "a retry isn't sent if the time runs out while it's being counted" {
  with_market([Fake { ..quick(), fails_every_other: true, fails_after_ms: 9500 }], () => {
    process = start_command("{run} --rounds 1")
    wait(1s)
    set_disk_fault(:slow(1s))
    expect process.wait_for_exit(1m) == 0 and searches("quick") == 1
    expect process.stderr().contains("quick failed (status 500)")
  })
}

type TryTenths = Int where 1 <= it <= 98
type DiskTenths = Int where 0 <= it <= 30

test "however long a retry takes to count, its search is over when the time is up" (
  tries: [(TryTenths, TryTenths); 3],
  disk: DiskTenths,
) {
  set_time_limit(120s)
  fakes = List.filled_by(tries.size, at => Fake {
    name: "s{at}",
    fails_every_other: true,
    fails_after_ms: 100 * tries[at].0,
    delay_ms: 100 * tries[at].1 + 50,
    price: 100,
  })

  with_market(fakes, () => {
    process = start_command("{run} --rounds 1")
    wait(50ms)
    if disk > 0 { set_disk_fault(:slow(100ms * disk)) }
    wait(9900ms)
    set_disk_fault(:ok)
    has_ended_in_time = process.wait_for_exit(200ms) == 0

    // A save has two syncs. If they take 5 s, the retry's permit expires and the round is dropped.
    is_dropped = process.stderr().contains("saving the quotas took too long")
    expect if is_dropped {
      disk >= 25
    } else {
      // A round that ended sooner may still be being saved.
      process.wait_for_exit(100ms * disk) == 0
    }

    // The simulated machine adds a few milliseconds.
    for name, fake in Peers.fakes {
      expect fake.seen.size == 2 or (fake.seen.size == 1 and disk > 0)
      sent_after = fake.seen[fake.seen.size - 1].at - fake.seen[0].at
      answered_after = sent_after + 1ms * fake.delay_ms
      expect sent_after < 10_005ms
      if is_dropped { continue }
      if fake.seen.size == 1 or answered_after > 10s {
        expect has_ended_in_time and process.stderr().contains("{name} failed (status 500)")
      } else if answered_after < 9_995ms {
        expect process.stderr().contains("{name} 100.00 in ")
      }
    }
  })
}

test "a redirect or a Retry-After doesn't lead to a second search" {
  (status, header) = each((307, ("location", "/elsewhere")), (503, ("retry-after", "1")))
  with_market([Fake { ..quick(), status, headers: [(header.0, header.1)] }], () => {
    expect run_command("{run} --rounds 1").stderr.contains("quick failed (status {status})")
    expect searches("quick") == 1
  })
}
