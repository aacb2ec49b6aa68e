// Which of a region's suppliers are benched, and who that leaves for a round and for the row.
part of region

// A supplier that's working has had a fare, in the kept rounds, that the page could get.
pub spec fn Region.has_source_of_fares(self) -> Bool {
  any member in @members {
    member.health.is_working
      and not @watches(member)
      and replay.has_first_try_fare(@history, member.name, @terms.wait_limit_ms)
  }
}

// The rule for the bench, which the claims on the table and the schedule are stated in.
pub spec fn Region.benches(self, member: Member) -> Bool {
  health = member.health
  not health.is_working
    and (health.failures == 3
      or if @pins(member) {
        health.was_failing
      } else {
        health.misses == 3 and @has_source_of_fares()
      })
}

pub fn Region.standing(self, member: Member) -> Standing {
  claim result.is_benched() == @benches(member)
  claim if @pins(member) { result is not :slow }

  if @pins(member) { return member.health.pinned_standing() }
  member.health.standing(@has_cover_for(member))
}

pub fn Region.standings(self) -> List<Standing> { @members.map(member => @standing(member)) }

// This supplier isn't working, but the page could get fares from one that is.
fn Region.has_cover_for(self, member: Member) -> Bool {
  claim result == (not member.health.is_working and @has_source_of_fares())

  not member.health.is_working and @has_fare_from(@working_candidates(), @terms.wait_limit_ms)
}

// One of these members has had a first-try fare in the kept rounds, within the limit if there is
// one.
fn Region.has_fare_from(self, members: [Member], limit_ms: Millis?) -> Bool {
  claim result
    == any member in members { replay.has_first_try_fare(@history, member.name, limit_ms) }

  names = Set.of(members.map(member => member.name))
  @history.any(round => round.replies.any(reply => {
    reply.first_try_price() is not none
      and reply.after_ms <= (limit_ms else reply.after_ms)
      and names.has(reply.supplier)
  }))
}

// The suppliers that aren't benched, and so are sampled in every round. Some may be watched.
pub fn Region.regulars(self) -> List<Member> {
  claim result == @members.filter(member => not @benches(member))

  @members.filter(member => not @standing(member).is_benched())
}

// The regulars that aren't watched. The row is chosen from these.
pub fn Region.candidates(self) -> List<Member> {
  claim result == @members.filter(member => not @benches(member) and not @watches(member))

  @members.filter(member => not @standing(member).is_benched() and not @watches(member))
}

// The candidates that answered their latest search.
pub fn Region.working_candidates(self) -> List<Member> {
  claim result == @members.filter(member => member.health.is_working and not @watches(member))

  @members.filter(member => member.health.is_working and not @watches(member))
}
