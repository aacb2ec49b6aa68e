// What a region gives the replay, to choose its row and to report on it.
part of region

// What the region's row is chosen by. Sample searches keep to the config's own patience.
pub fn Region.patience(self, setup: Config) -> Patience {
  claim result.max_wait_ms == @wait_limit_ms(setup)
  claim result.value_of_second == setup.patience.value_of_second
  claim result.max_empty_percent == setup.patience.max_empty_percent

  Patience { ..setup.patience, max_wait_ms: @wait_limit_ms(setup) }
}

// How many of the kept rounds one of these members answered, even with no offers or on a retry.
pub fn Region.answered_rounds(self, members: [Member]) -> Int {
  @history.count(round => round.replies.any(reply => {
    reply.is_answer() and members.any(member => member.name == reply.supplier)
  }))
}

// Whoever is being replayed, a benched supplier's fares can show up a misprice. A watched one has
// no say in the row.
pub fn Region.misprice_check(self, setup: Config) -> MispriceCheck {
  MispriceCheck {
    among: :only(@members.filter(member => not @watches(member)).map(member => member.name)),
    below_percent: setup.patience.misprice_below_percent,
  }
}

// The region's rounds, with just the replies of these members.
pub fn Region.samples(self, setup: Config, members: [Member]) -> List<Sample> {
  replay.samples_of(@history, members.map(member => member.name), @misprice_check(setup))
}
