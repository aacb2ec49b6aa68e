import ./config { Terms }
import ./helpers { config_with, failure, fare, repeat, round_of, start, timeout }

test "a row names both kinds of benched supplier, but not one that's just left out" {
  setup = config_with(["slow", "good", "dear", "broken"])
  var region = Region.new(setup, "eu")
  replies = [timeout("slow"), fare("good", 300, 80), fare("dear", 5000, 90), failure("broken")]
  repeat(edit region, setup, 9, replies)
  region.record(setup, round_of(replies, start + 1h), start)

  expect row_for(setup, region) == Row {
    ask: ["good"],
    wait_ms: 400,
    benched: ["slow", "broken"],
    is_tuned: true,
    sampled_at: start + 1h,
  }
}

test "a watched supplier is in neither list, however it does" {
  setup = config_with(["good", "new"], Terms { watched: ["new"] })
  var region = Region.new(setup, "eu")
  newcomer = each(fare("new", 100, 1), timeout("new"), failure("new"))
  for round in 1..=10 {
    repeat(edit region, setup, 1, [fare("good", 300, 80), newcomer])
    row = row_for(setup, region)
    expect row.ask == ["good"] and row.benched.is_empty()
    expect row.wait_ms == if round < 10 { 10_000 } else { 400 }
  }
}
