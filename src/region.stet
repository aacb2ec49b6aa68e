// What the tuner has learned about one region. This file has the state that's saved, and the
// region's terms. The parts have who is benched, the suppliers' turns, and the replay's inputs.
part region_bench, region_turns, region_replay

import json { Json }
import ./bench { Health, Standing }
import ./config { Config, Terms }
import ./misprices { MispriceCheck }
import ./replay { Sample }
import ./rounds { Millis, Round }
import ./tuning { MaxWait, Patience }

// One of the region's suppliers.
pub data Member is Json { name: Text, health: Health = Health {}, last_turn: Turn? = none }

pub type Region {
  pub readonly name: Text,
  pub readonly members: List<Member> = [],
  pub readonly history: List<Round> = [],  // oldest first
  pub readonly rounds_done: Size = 0,
  pub readonly terms: Terms = Terms {},  // from the config, at each start
}

pub Region is Json {
  is_saved = true
  skip terms
}

pub spec fn Region.has_distinct_members(self) -> Bool {
  @members.all_distinct(member => member.name)
}

pub fn Region.new(setup: Config, name: Str) -> Region {
  var region = Region { name }
  region.adapt(setup, name)
  region
}

// Brings a region that was saved under an earlier config, or another name, into line with this one.
pub fn Region.adapt(edit self, setup: Config, name: Str) {
  claim @name == name and @terms == setup.region(name).terms
  claim @wait_limit_ms(setup) <= setup.patience.max_wait_ms
  claim @members.size == setup.region(name).suppliers.size
  claim every at, member in @members { member.name == setup.region(name).suppliers[at] }
  claim @has_distinct_members()
  claim every round in @history { round.trip.currency == setup.currency }

  // A restart doesn't clear a supplier's record.
  claim every member in @members {
    if (old @members).any(was => was.name == member.name) { (old @members).has(member) }
  }

  @name = name
  @terms = setup.region(name).terms
  @members = setup.region(name).suppliers.map(supplier => {
    copy @members.first_where(member => member.name == supplier) else Member { name: supplier }
  })

  @history.retain(round => round.trip.currency == setup.currency)
  @forget_old_rounds(setup)
}

// Fills in what an earlier version's file leaves out of its suppliers' records.
pub fn Region.recall_health(edit self) {
  for edit member in @members {
    member.health = member.health.recalled(member.name, @history)
  }
}

// `at` is when the round began.
pub fn Region.record(edit self, setup: Config, take round: Round, at: Moment) {
  claim @name == old @name and @terms == old @terms and @members.size == old @members.size
  claim if (old self).has_distinct_members() { @has_distinct_members() }

  // A supplier's health follows its own reply, and stays as it was if it sat the round out.
  claim every position, member in @members {
    was = (old @members)[position]
    match (old round).replies.first_where(reply => reply.supplier == was.name) {
      some(own) => member.name == was.name
        and member.health == was.health.after(own.outcome)
        and member.last_turn?.at == at
      none => member == was
    }
  }

  // The round is kept whole, and only the oldest are forgotten.
  claim @history
    == (old @history + [old round])[max(old @history.size + 1 - setup.sampling.max_rounds, 0)..]

  for edit member in @members {
    reply = round.reply_from(member.name) else continue
    member.health = member.health.after(reply.outcome)
    member.last_turn = Turn(at, reply.was_retried)
  }

  @history.push(round)
  @forget_old_rounds(setup)
  @rounds_done += 1
}

fn Region.forget_old_rounds(edit self, setup: Config) {
  @history.remove_range(0, max(@history.size - setup.sampling.max_rounds, 0))
}

// ## Terms

// The same suppliers and rounds. Who is benched is worked out afresh, so that may differ.
pub fn Region.without_terms(self) -> Region { Region { ..self, terms: Terms {} } }

// The longest that the region's row may wait.
pub fn Region.wait_limit_ms(self, setup: Config) -> MaxWait {
  claim if @terms.wait_limit_ms is some(limit_ms) {
    result == limit_ms
  } else {
    result == setup.patience.max_wait_ms
  }

  @terms.wait_limit_ms else setup.patience.max_wait_ms
}

pub fn Region.pins(self, member: Member) -> Bool { @terms.pinned.any(name => name == member.name) }

pub fn Region.watches(self, member: Member) -> Bool {
  @terms.watched.any(name => name == member.name)
}
