import ./helpers { config_with, failure, fare, repeat }

test "only the latest rounds are kept" {
  setup = config_with(["a"])
  var region = Region.new(setup, "eu")
  repeat(edit region, setup, 5, [fare("a", 100, 1)])
  repeat(edit region, setup, 100, [fare("a", 100, 2)])
  expect region.rounds_done == 105 and region.history.size == 100
  expect region.history[0].replies[0].price() == 2
}

test "a supplier that sits a round out keeps its standing" {
  setup = config_with(["a", "b"])
  var region = Region.new(setup, "eu")
  repeat(edit region, setup, 3, [fare("a", 100, 1), failure("b")])
  repeat(edit region, setup, 5, [fare("a", 100, 1)])
  expect region.members.map(member => region.standing(member)) == [:active, :failing]
}

test "a new config keeps what still applies" {
  setup = config_with(["a", "b"])
  var region = Region.new(setup, "eu")
  repeat(edit region, setup, 3, [fare("a", 100, 1), failure("b")])

  region.adapt(config_with(["c", "b"]), "eu")
  expect region.members.map(member => member.name) == ["c", "b"] and region.history.size == 3
  expect region.members.map(member => region.standing(member)) == [:active, :failing]

  region.adapt(Config { ..setup, sampling: config.Sampling { min_rounds: 1, max_rounds: 2 } }, "eu")
  expect region.history.size == 2

  region.adapt(Config { ..setup, currency: "USD" }, "eu")
  expect region.history.is_empty()
}
