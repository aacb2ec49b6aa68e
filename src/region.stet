// What the tuner has learned about one region.
import json { Json }
import ./bench { Health, Standing }
import ./config { Config, Terms }
import ./misprices { MispriceCheck }
import ./replay { Sample }
import ./rounds { Millis, Round }
import ./tuning { MaxWait, Patience }

// A supplier's latest round in this region. `at` is by the tuner's steady clock.
pub data Turn is Json { at: Moment, searches: u8 }

// A retry is a second search in the same turn.
pub fn Turn.new(at: Moment, was_retried: Bool = false) -> Turn {
  Turn { at, searches: if was_retried { 2 } else { 1 } }
}

// One of the region's suppliers.
pub data Member is Json { name: Text, health: Health = Health {}, last_turn: Turn? = none }

pub type Region {
  pub readonly name: Text,
  pub readonly members: List<Member> = [],
  pub readonly history: List<Round> = [],  // oldest first
  pub readonly rounds_done: Size = 0,
  pub readonly terms: Terms = Terms {},  // from the config, at each start
}

pub Region is Json {
  is_saved = true
  skip terms
}

pub spec fn Region.has_distinct_members(self) -> Bool {
  @members.all_distinct(member => member.name)
}

pub fn Region.new(setup: Config, name: Str) -> Region {
  var region = Region { name }
  region.adapt(setup, name)
  region
}

// Brings a region that was saved under an earlier config, or another name, into line with this one.
pub fn Region.adapt(edit self, setup: Config, name: Str) {
  claim @name == name and @terms == setup.region(name).terms
  claim @wait_limit_ms(setup) <= setup.patience.max_wait_ms
  claim @members.size == setup.region(name).suppliers.size
  claim every at, member in @members { member.name == setup.region(name).suppliers[at] }
  claim @has_distinct_members()
  claim every round in @history { round.trip.currency == setup.currency }

  // A restart doesn't clear a supplier's record.
  claim every member in @members {
    if (old @members).any(was => was.name == member.name) { (old @members).has(member) }
  }

  @name = name
  @terms = setup.region(name).terms
  @members = setup.region(name).suppliers.map(supplier => {
    copy @members.first_where(member => member.name == supplier) else Member { name: supplier }
  })

  @history.retain(round => round.trip.currency == setup.currency)
  @forget_old_rounds(setup)
}

// Fills in what an earlier version's file leaves out of its suppliers' records.
pub fn Region.recall_health(edit self) {
  for edit member in @members {
    member.health = member.health.recalled(member.name, @history)
  }
}

fn Region.forget_old_rounds(edit self, setup: Config) {
  @history.remove_range(0, max(@history.size - setup.sampling.max_rounds, 0))
}

// The same suppliers and rounds. Who is benched is worked out afresh, so that may differ.
pub fn Region.without_terms(self) -> Region { Region { ..self, terms: Terms {} } }

// The longest that the region's row may wait.
pub fn Region.wait_limit_ms(self, setup: Config) -> MaxWait {
  claim if @terms.wait_limit_ms is some(limit_ms) {
    result == limit_ms
  } else {
    result == setup.patience.max_wait_ms
  }

  @terms.wait_limit_ms else setup.patience.max_wait_ms
}

// What the region's row is chosen by. Sample searches keep to the config's own patience.
pub fn Region.patience(self, setup: Config) -> Patience {
  claim result.max_wait_ms == @wait_limit_ms(setup)
  claim result.value_of_second == setup.patience.value_of_second
  claim result.max_empty_percent == setup.patience.max_empty_percent

  Patience { ..setup.patience, max_wait_ms: @wait_limit_ms(setup) }
}

pub fn Region.pins(self, member: Member) -> Bool { @terms.pinned.any(name => name == member.name) }

pub fn Region.watches(self, member: Member) -> Bool {
  @terms.watched.any(name => name == member.name)
}

// A supplier that's working has had a fare, in the kept rounds, that the page could get.
pub spec fn Region.has_source_of_fares(self) -> Bool {
  any member in @members {
    member.health.is_working
      and not @watches(member)
      and replay.has_first_try_fare(@history, member.name, @terms.wait_limit_ms)
  }
}

// The rule for the bench, which the claims on the table and the schedule are stated in.
pub spec fn Region.benches(self, member: Member) -> Bool {
  health = member.health
  not health.is_working
    and (health.failures == 3
      or if @pins(member) {
        health.was_failing
      } else {
        health.misses == 3 and @has_source_of_fares()
      })
}

pub fn Region.standing(self, member: Member) -> Standing {
  claim result.is_benched() == @benches(member)
  claim if @pins(member) { result is not :slow }

  if @pins(member) { return member.health.pinned_standing() }
  member.health.standing(@has_cover_for(member))
}

pub fn Region.standings(self) -> List<Standing> { @members.map(member => @standing(member)) }

// This supplier isn't working, but the page could get fares from one that is.
fn Region.has_cover_for(self, member: Member) -> Bool {
  claim result == (not member.health.is_working and @has_source_of_fares())

  not member.health.is_working and @has_fare_from(@working_candidates(), @terms.wait_limit_ms)
}

// One of these members has had a first-try fare in the kept rounds, within the limit if there is
// one.
fn Region.has_fare_from(self, members: [Member], limit_ms: Millis?) -> Bool {
  claim result
    == any member in members { replay.has_first_try_fare(@history, member.name, limit_ms) }

  names = Set.of(members.map(member => member.name))
  @history.any(round => round.replies.any(reply => {
    reply.first_try_price() is not none
      and reply.after_ms <= (limit_ms else reply.after_ms)
      and names.has(reply.supplier)
  }))
}

// The suppliers that aren't benched, and so are sampled in every round.
pub fn Region.active_members(self) -> List<Member> {
  claim result == @members.filter(member => not @benches(member))

  @members.filter(member => not @standing(member).is_benched())
}

// The suppliers that the row is chosen from.
pub fn Region.candidates(self) -> List<Member> {
  claim result == @members.filter(member => not @benches(member) and not @watches(member))

  @members.filter(member => not @standing(member).is_benched() and not @watches(member))
}

// The candidates that answered their latest search.
pub fn Region.working_candidates(self) -> List<Member> {
  claim result == @members.filter(member => member.health.is_working and not @watches(member))

  @members.filter(member => member.health.is_working and not @watches(member))
}

// How many of the kept rounds one of these members answered, even with no offers or on a retry.
pub fn Region.answered_rounds(self, members: [Member]) -> Int {
  @history.count(round => round.replies.any(reply => {
    reply.is_answer() and members.any(member => member.name == reply.supplier)
  }))
}

// Whoever is being replayed, a benched supplier's fares can show up a misprice. A watched one has
// no say in the row.
pub fn Region.misprice_check(self, setup: Config) -> MispriceCheck {
  MispriceCheck {
    among: :only(@members.filter(member => not @watches(member)).map(member => member.name)),
    below_percent: setup.patience.misprice_below_percent,
  }
}

// The region's rounds, with just the replies of these members.
pub fn Region.samples(self, setup: Config, members: [Member]) -> List<Sample> {
  replay.samples_of(@history, members.map(member => member.name), @misprice_check(setup))
}

pub spec fn Region.differs_only_in_turns(self, earlier: Region) -> Bool {
  identical(self, Region { ..earlier, members: @members })
    and @members.size == earlier.members.size
    and every at, member in @members {
      member == Member { ..earlier.members[at], last_turn: member.last_turn }
    }
}

// Notes that a round has begun for these suppliers. Their quotas count it even if it's dropped.
pub fn Region.use_turns(edit self, suppliers: [Text], at: Moment) {
  claim @differs_only_in_turns(old self)
  claim every position, member in @members {
    if suppliers.has(member.name) {
      member.last_turn == Turn { at, searches: 1 }
    } else {
      member == (old @members)[position]
    }
  }

  for edit member in @members {
    if suppliers.has(member.name) { member.last_turn = Turn(at) }
  }
}

// Takes up the turns of rounds that an earlier run began, but didn't save.
pub fn Region.catch_up(edit self, turns: Map<Text, Turn>) {
  claim @differs_only_in_turns(old self)
  claim every position, member in @members {
    was = (old @members)[position].last_turn
    match turns.get(member.name) {
      some(turn) if was is none or (was is some(earlier) and earlier.at < turn.at) =>
        member.last_turn == turn
      else => member.last_turn == was
    }
  }

  for edit member in @members {
    turn = turns.get(member.name) else continue
    if member.last_turn is some(known) and known.at >= turn.at { continue }
    member.last_turn = turn
  }
}

// `at` is when the round began.
pub fn Region.record(edit self, setup: Config, take round: Round, at: Moment) {
  claim @name == old @name and @terms == old @terms and @members.size == old @members.size
  claim if (old self).has_distinct_members() { @has_distinct_members() }

  // A supplier's health follows its own reply, and stays as it was if it sat the round out.
  claim every position, member in @members {
    was = (old @members)[position]
    match (old round).replies.first_where(reply => reply.supplier == was.name) {
      some(own) => member.name == was.name
        and member.health == was.health.after(own.outcome)
        and member.last_turn?.at == at
      none => member == was
    }
  }

  // The round is kept whole, and only the oldest are forgotten.
  claim @history
    == (old @history + [old round])[max(old @history.size + 1 - setup.sampling.max_rounds, 0)..]

  for edit member in @members {
    reply = round.reply_from(member.name) else continue
    member.health = member.health.after(reply.outcome)
    member.last_turn = Turn(at, reply.was_retried)
  }

  @history.push(round)
  @forget_old_rounds(setup)
  @rounds_done += 1
}
