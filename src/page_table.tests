import ./helpers { config_with, failure, fare, repeat, round_of, start, timeout }

test "a row names both kinds of benched supplier, but not one that's just left out" {
  setup = config_with(["slow", "good", "dear", "broken"])
  var region = Region.new(setup, "eu")
  replies = [timeout("slow"), fare("good", 300, 80), fare("dear", 5000, 90), failure("broken")]
  repeat(edit region, setup, 9, replies)
  region.record(setup, round_of(replies, start + 1h), start)

  expect row_for(setup, region) == Row {
    ask: ["good"],
    wait_ms: 400,
    benched: ["slow", "broken"],
    is_tuned: true,
    sampled_at: start + 1h,
  }
}
