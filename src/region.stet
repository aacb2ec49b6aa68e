// What the tuner has learned about one region.
import json { Json }
import ./bench { Health, Standing }
import ./config { Config }
import ./replay { Sample }
import ./rounds { Round }

// A supplier's latest round in this region. `at` is by the tuner's steady clock.
pub data Turn is Json { at: Moment, searches: u8 }

// One of the region's suppliers.
pub data Member is Json { name: Text, health: Health = Health {}, last_turn: Turn? = none }

pub type Region {
  pub readonly name: Text,
  pub readonly members: List<Member> = [],
  pub readonly history: List<Round> = [],  // oldest first
  pub readonly rounds_done: Size = 0,
}

pub Region is Json { is_saved = true }

pub fn Region.new(setup: Config, name: Str) -> Region {
  var region = Region { name }
  region.adapt(setup, name)
  region
}

// Brings a region that was saved under an earlier config, or another name, into line with this one.
pub fn Region.adapt(edit self, setup: Config, name: Str) {
  @name = name
  @members = setup.region(name).suppliers.map(supplier => {
    copy @members.first_where(member => member.name == supplier) else Member { name: supplier }
  })

  @history.retain(round => round.trip.currency == setup.currency)
  @forget_old_rounds(setup)
}

fn Region.forget_old_rounds(edit self, setup: Config) {
  @history = copy @history.last_items(setup.sampling.max_rounds)
}

pub fn Region.standing(self, member: Member) -> Standing {
  member.health.standing(@members.map(other => other.health))
}

// The suppliers that aren't benched.
pub fn Region.active_members(self) -> List<Member> {
  @members.filter(member => not @standing(member).is_benched())
}

// The suppliers that answered their latest search.
pub fn Region.working_members(self) -> List<Member> {
  @members.filter(member => member.health.is_working)
}

// The region's rounds, with just the replies of these members.
pub fn Region.samples(self, members: [Member]) -> List<Sample> {
  replay.samples_of(@history, members.map(member => member.name))
}

// `at` is when the round began.
pub fn Region.record(edit self, setup: Config, take round: Round, at: Moment) {
  for edit member in @members {
    reply = round.reply_from(member.name) else continue
    member.health = member.health.after(reply.outcome)
    member.last_turn = Turn { at, searches: if reply.was_retried { 2 } else { 1 } }
  }

  @history.push(round)
  @forget_old_rounds(setup)
  @rounds_done += 1
}
