// The table that the search page reads, with a row for each region.
import json { Json }
import ./config { Config }
import ./decision
import ./region { Region }
import ./rounds { Millis }

pub data Row {
  ask: List<Text>,
  wait_ms: Millis,
  benched: List<Text>,
  is_tuned: Bool,
  sampled_at: Moment?,  // when the latest round began
}

pub data Table is Json { regions: Map<Text, Row> }

pub fn row_for(setup: Config, region: Region) -> Row {
  chosen = decision.decide(setup, region)
  benched = region.members.filter(member => region.standing(member).is_benched())
  Row {
    ask: chosen.ask.map(member => member.name),
    wait_ms: chosen.wait_ms,
    benched: benched.map(member => member.name),
    is_tuned: chosen.is_tuned,
    sampled_at: region.history.last()?.started,
  }
}

pub fn Table.to_json(self) -> Text { json.pretty(json.encode(self)) + "\n" }
