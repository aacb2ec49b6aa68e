import ./helpers { config_with, failure, fare, region_after }
import ./model { DrawnTerms, Response, Responses, story_of }

test "only the latest rounds are kept" {
  setup = config_with(["a"])
  region = region_after(setup, [(5, [fare("a", 100, 1)]), (100, [fare("a", 100, 2)])])
  expect region.rounds_done == 105 and region.history.size == 100
  expect region.history[0].replies[0].price() == 2
}

test "a supplier that sits a round out keeps its standing" {
  setup = config_with(["a", "b"])
  region = region_after(setup, [(3, [fare("a", 100, 1), failure("b")]), (5, [fare("a", 100, 1)])])
  expect region.members.map(member => region.standing(member)) == [:active, :failing]
}

test "a new config keeps what still applies" {
  setup = config_with(["a", "b"])
  var region = region_after(setup, [(3, [fare("a", 100, 1), failure("b")])])

  region.adapt(config_with(["c", "b"]), "eu")
  expect region.members.map(member => member.name) == ["c", "b"] and region.history.size == 3
  expect region.members.map(member => region.standing(member)) == [:active, :failing]

  region.adapt(Config { ..setup, sampling: config.Sampling { min_rounds: 1, max_rounds: 2 } }, "eu")
  expect region.history.size == 2

  region.adapt(Config { ..setup, currency: "USD" }, "eu")
  expect region.history.is_empty()
}

fn is_miss(response: Response) -> Bool {
  response is :gives_error | :times_out | :times_out_early(_)
}

test "who is benched follows from the latest replies, and the fares that are kept" (
  history: Responses,
) {
  expect_standings(history, DrawnTerms { roles: [:plain; 3], limit: none })
}

test "under any terms, who is benched follows from the latest replies and the kept fares" (
  history: Responses,
  drawn: DrawnTerms,
) {
  expect_standings(history, drawn)
}

fn failed_since_answering(responses: [Response]) -> Bool {
  var errors = 0, has_failed = false
  for response in responses {
    errors = if response is :gives_error { errors + 1 } else { 0 }
    has_failed = is_miss(response) and (has_failed or errors == 3)
  }

  has_failed
}

fn expect_standings(history: Responses, drawn: DrawnTerms) {
  var setup = config_with(["a", "b", "c"], drawn.terms())
  setup.sampling = config.Sampling { min_rounds: 1, max_rounds: 4 }

  for done, responses in history {
    region = region_after(setup, story_of(history[..done + 1]))
    kept = history[..done + 1].last_items(4)
    has_source = [0, 1, 2].any(at => {
      drawn.roles[at] is not :watched
        and not is_miss(responses[at])
        and kept.any(
          round => round[at] is :offers(seconds, _) and seconds <= (drawn.limit else seconds)
        )
    })

    for at, member in region.members {
      latest = kept.last_items(3).map(round => round[at])
      expected: Standing = if drawn.roles[at] is :pinned {
        if failed_since_answering(history[..done + 1].map(round => round[at])) {
          :failing
        } else {
          :active
        }
      } else if latest.count(response => response is :gives_error) == 3 {
        :failing
      } else if has_source and latest.count(is_miss) == 3 {
        :slow
      } else {
        :active
      }

      expect region.standing(member) == expected
    }
  }
}
