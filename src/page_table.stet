// The table that the search page reads, with a row for each region.
import json { Json }
import ./config { Config }
import ./decision
import ./region { Region }
import ./rounds { Millis }

pub data Row {
  ask: List<Text>,
  wait_ms: Millis,
  benched: List<Text>,
  is_tuned: Bool,
  sampled_at: Moment?,  // when the latest round began
}

pub data Table is Json { regions: Map<Text, Row> }

pub fn row_for(setup: Config, region: Region) -> Row {
  // The row is what was decided.
  claim {
    decided = decision.decide(setup, region)
    result.ask == decided.ask.map(member => member.name)
      and result.wait_ms == decided.wait_ms
      and result.is_tuned == decided.is_tuned
  }

  claim result.benched
    == region.members
      .filter(member => region.benches(member) and not region.watches(member))
      .map(member => member.name)

  // A watched supplier never reaches the table.
  claim every name in region.terms.watched {
    not result.ask.has(name) and not result.benched.has(name)
  }

  // The page is never told both to ask a supplier and that it's benched.
  claim if region.has_distinct_members() {
    every name in result.ask { not result.benched.has(name) }
  }

  // If it has nobody to ask, it can fall back on all of the region's other suppliers.
  claim if result.ask.is_empty() {
    every member in region.members { region.watches(member) or result.benched.has(member.name) }
  }

  chosen = decision.decide(setup, region)
  benched = region.members.filter(
    member => region.standing(member).is_benched() and not region.watches(member)
  )
  Row {
    ask: chosen.ask.map(member => member.name),
    wait_ms: chosen.wait_ms,
    benched: benched.map(member => member.name),
    is_tuned: chosen.is_tuned,
    sampled_at: region.history.last()?.started,
  }
}

// A region's new row.
pub data Update { region: Text, row: Row }

// The updates are oldest first.
pub fn Table.apply(edit self, updates: [Update]) {
  // Each region gets its own latest row, and one that has no update keeps what it had.
  claim every name: Text {
    match updates.last_where(update => update.region == name) {
      some(latest) => @regions.get(name) == latest.row
      none => @regions.get(name) == (old @regions).get(name)
    }
  }

  for update in updates { @regions[update.region] = update.row }
}

pub fn Table.to_json(self) -> Text {
  claim json.means(result, self)

  json.pretty(json.encode(self)) + "\n"
}
