// The turns that a region's suppliers have had, which set the pace of its rounds and trials.
part of region

// A supplier's latest round in this region. `at` is by the tuner's steady clock.
pub data Turn is Json { at: Moment, searches: u8 }

// A retry is a second search in the same turn.
pub fn Turn.new(at: Moment, was_retried: Bool = false) -> Turn {
  Turn { at, searches: if was_retried { 2 } else { 1 } }
}

pub spec fn Region.differs_only_in_turns(self, earlier: Region) -> Bool {
  identical(self, Region { ..earlier, members: @members })
    and @members.size == earlier.members.size
    and every at, member in @members {
      member == Member { ..earlier.members[at], last_turn: member.last_turn }
    }
}

// Notes that a round has begun for these suppliers. Their quotas count it even if it's dropped.
pub fn Region.use_turns(edit self, suppliers: [Text], at: Moment) {
  claim @differs_only_in_turns(old self)
  claim every position, member in @members {
    if suppliers.has(member.name) {
      member.last_turn == Turn { at, searches: 1 }
    } else {
      member == (old @members)[position]
    }
  }

  for edit member in @members {
    if suppliers.has(member.name) { member.last_turn = Turn(at) }
  }
}

// Takes up the turns of rounds that an earlier run began, but didn't save.
pub fn Region.catch_up(edit self, turns: Map<Text, Turn>) {
  claim @differs_only_in_turns(old self)
  claim every position, member in @members {
    was = (old @members)[position].last_turn
    match turns.get(member.name) {
      some(turn) if was is none or (was is some(earlier) and earlier.at < turn.at) =>
        member.last_turn == turn
      else => member.last_turn == was
    }
  }

  for edit member in @members {
    turn = turns.get(member.name) else continue
    if member.last_turn is some(known) and known.at >= turn.at { continue }
    member.last_turn = turn
  }
}
