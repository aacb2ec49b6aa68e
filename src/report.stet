// The report for people: what each supplier contributes, and what each waiting time would forfeit.
import unicode
import ./config { Config }
import ./decision { Decision }
import ./region { Member, Region }
import ./replay { Estimate, Plan, Sample }

pub fn for_region(setup: Config, region: Region) -> Text {
  chosen = decision.decide(setup, region)
  sections = [
    "Region {region.name}, from {region.history.size.with_noun("round", "rounds")}, in {setup.currency}\n"
      + describe(chosen)
      + "\n",
    suppliers_table(region),
    waits_section(setup, region, chosen),
  ]

  sections.filter(section => not section.is_empty()).join("\n")
}

fn describe(chosen: Decision) -> Text {
  if chosen.ask.is_empty() {
    return "Every supplier is benched, so the page has nobody to ask."
  }

  names = chosen.ask.map(member => member.name).join(", ")
  caveat = if chosen.is_tuned { "" } else { " This isn't tuned." }
  "The page asks {names}, and waits up to {chosen.wait_ms} ms.{caveat}"
}

fn suppliers_table(region: Region) -> Text {
  header: List<Text> = ["Supplier", "Standing", "Answered", "Median ms", "Bargains", "They saved"]
  rows = [header] + region.members.map(member => supplier_row(region, member))
  unicode.format_table(rows, [:left, :left, :right, :right, :right, :right])
}

fn supplier_row(region: Region, member: Member) -> List<Text> {
  replies = region.history.filter_map(round => copy round.reply_from(member.name))
  times = replies.filter(reply => reply.is_answer()).map(reply => reply.after_ms).sorted()
  bargains = region.history
    .filter_map(round => round.bargain)
    .filter(bargain => bargain.supplier == member.name)

  [
    member.name,
    region.standing(member).label,
    "{times.size} of {replies.size}",
    if times.get(times.size / 2) is some(median) { "{median}" } else { "-" },
    "{bargains.size}",
    "{bargains.filter_map(bargain => bargain.saving).sum()}",
  ]
}

// Shows only the waits at which something more has arrived, since the others repeat the row above.
fn waits_section(setup: Config, region: Region, chosen: Decision) -> Text {
  active = region.active_members()
  samples = region.samples(active)
  if not samples.any(sample => sample.has_fare()) { return "" }

  header: List<Text> = ["Wait ms", "Forfeited", "No fare", "Mean wait ms", "Asking"]
  var rows: List<List<Text>> = [header], previous: Estimate? = none
  for wait_ms in setup.patience.waits() {
    totals = replay.estimate(samples, Plan { asks: List.filled(active.size, true), wait_ms })
    if previous is some(above) and has_same_fares(above, totals) { continue }
    rows.push(wait_row(wait_ms, totals, samples, "all active"))
    previous = totals
  }

  plan = chosen.plan(active)
  rows.push(wait_row(plan.wait_ms, replay.estimate(samples, plan), samples, "the table's choice"))
  "Savings forfeited per search. A wait that isn't listed forfeits as much as the one before it.\n"
    + unicode.format_table(rows, [:right, :right, :right, :right, :left])
}

fn has_same_fares(one: Estimate, other: Estimate) -> Bool {
  one.forfeited == other.forfeited and one.empty_pages == other.empty_pages
}

fn wait_row(wait_ms: Int, totals: Estimate, samples: [Sample], asking: Str) -> List<Text> {
  require not samples.is_empty()

  [
    "{wait_ms}",
    "{totals.forfeited.div(samples.size, :half_up)}",
    "{totals.empty_pages} of {samples.count(sample => sample.has_fare())}",
    "{totals.waited_ms / samples.size}",
    asking,
  ]
}
