// The table that the search page reads, with a row for each region.
import json { Json }
import ./config { Config }
import ./decision
import ./region { Member, Region }
import ./rounds { Millis }

pub data Row {
  ask: List<Text>,
  wait_ms: Millis,
  benched: List<Text>,
  is_tuned: Bool,
  sampled_at: Moment?,  // when the latest round began
}

pub data Table is Json { regions: Map<Text, Row> }

pub fn row_for(setup: Config, region: Region) -> Row {
  // The row is what was decided.
  claim {
    decided = decision.decide(setup, region)
    result.ask == decided.ask.map(member => member.name)
      and result.wait_ms == decided.wait_ms
      and result.is_tuned == decided.is_tuned
  }

  claim result.benched
    == region.members
      .filter(member => region.benches(member) and not region.watches(member))
      .map(member => member.name)

  // A watched supplier never reaches the table.
  claim every name in region.terms.watched {
    not result.ask.has(name) and not result.benched.has(name)
  }

  // A pinned supplier is asked, unless it's benched after three errors that it hasn't answered
  // since.
  claim every member in region.members {
    if region.terms.pinned.any(name => name == member.name) and not result.ask.has(member.name) {
      not member.health.is_working and (member.health.failures == 3 or member.health.was_failing)
    }
  }

  claim if region.terms.wait_limit_ms is some(limit_ms) { result.wait_ms <= limit_ms }

  // The page is never told both to ask a supplier and that it's benched.
  claim if region.has_distinct_members() {
    every name in result.ask { not result.benched.has(name) }
  }

  // If it has nobody to ask, it can fall back on all of the region's other suppliers.
  claim if result.ask.is_empty() {
    every member in region.members { region.watches(member) or result.benched.has(member.name) }
  }

  chosen = decision.decide(setup, region)
  benched = region.members.filter(
    member => region.standing(member).is_benched() and not region.watches(member)
  )
  Row {
    ask: chosen.ask.map(member => member.name),
    wait_ms: chosen.wait_ms,
    benched: benched.map(member => member.name),
    is_tuned: chosen.is_tuned,
    sampled_at: region.history.last()?.started,
  }
}

// The row is what the same rounds would give if the region didn't have its watched suppliers.
pub proof fn watching_leaves_the_row_alone(setup: Config, region: Region, smaller: Region) {
  require smaller.history == region.history
  require smaller.members == region.members.filter(member => not region.watches(member))
  require smaller.terms.watched.is_empty()
  require smaller.terms.pinned == region.terms.pinned
  require smaller.terms.wait_limit_ms == region.terms.wait_limit_ms
  claim if row_for(setup, smaller) returns without and row_for(setup, region) returns row {
    row == without
  }

  // Both regions bench the same suppliers, so their rows are chosen from the same candidates.
  prove every member in region.members { smaller.benches(member) == region.benches(member) }

  filters_combine(
    region.members,
    member => not region.watches(member),
    member => member.health.is_working and not smaller.watches(member),
    member => member.health.is_working and not region.watches(member),
  )
  filters_combine(
    region.members,
    member => not region.watches(member),
    member => not smaller.benches(member) and not smaller.watches(member),
    member => not region.benches(member) and not region.watches(member),
  )
  filters_combine(
    region.members,
    member => not region.watches(member),
    member => smaller.benches(member) and not smaller.watches(member),
    member => region.benches(member) and not region.watches(member),
  )
  filters_combine(
    region.members,
    member => not region.watches(member),
    member => not smaller.watches(member),
    member => not region.watches(member),
  )
  decision.same_inputs_give_the_same_row(setup, smaller, region)
}

proof fn filters_combine(
  members: [Member],
  first: fn(Member) -> Bool,
  second: fn(Member) -> Bool,
  both: fn(Member) -> Bool,
) {
  require every member in members { both(member) == (first(member) and second(member)) }
  claim identical(members.filter(first).filter(second), members.filter(both))

  if not members.is_empty() {
    filters_combine(members[..members.size - 1], first, second, both)
  }
}

// A region's new row.
pub data Update { region: Text, row: Row }

// The updates are oldest first.
pub fn Table.apply(edit self, updates: [Update]) {
  // Each region gets its own latest row, and one that has no update keeps what it had.
  claim every name: Text {
    match updates.last_where(update => update.region == name) {
      some(latest) => @regions.get(name) == latest.row
      none => @regions.get(name) == (old @regions).get(name)
    }
  }

  for update in updates { @regions[update.region] = update.row }
}

pub fn Table.to_json(self) -> Text {
  claim json.means(result, self)

  json.pretty(json.encode(self)) + "\n"
}
