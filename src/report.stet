// The report for people: what each supplier contributes, what each waiting time would forfeit, and
// what a region's terms cost.
import unicode
import ./config { Config }
import ./decision { Decision }
import ./fares { Money, Percent }
import ./misprices
import ./region { Member, Region }
import ./replay { Estimate, Plan, Sample }
import ./rounds { Bargain, Millis }
import ./tuning { Patience }

pub fn for_region(setup: Config, region: Region) -> Text {
  chosen = decision.decide(setup, region)
  sections = [
    "Region {region.name}, from {region.history.size.with_noun("round", "rounds")}, in {setup.currency}\n"
      + describe(region, chosen)
      + "\n",
    suppliers_table(region, setup.patience.misprice_below_percent),
    misprices_line(region, setup.patience.misprice_below_percent),
    waits_section(setup, region, chosen),
    terms_section(setup, region, chosen),
  ]

  sections.filter(section => not section.is_empty()).join("\n")
}

fn describe(region: Region, chosen: Decision) -> Text {
  if chosen.ask.is_empty() {
    reason = if region.terms.watched.is_empty() { "benched" } else { "benched or watched" }
    return "Every supplier is {reason}, so the page has nobody to ask."
  }

  caveat = if chosen.is_tuned { "" } else { " This isn't tuned." }
  "The page asks {asking(chosen)}, and waits up to {chosen.wait_ms} ms.{caveat}"
}

fn asking(row: Decision) -> Text {
  if row.ask.is_empty() { "nobody" } else { row.ask.map(member => member.name).join(", ") }
}

fn suppliers_table(region: Region, misprice_below_percent: Percent) -> Text {
  bargains =
    region.history.filter_map(round => misprices.counted_bargain(round, misprice_below_percent))
  header: List<Text> = ["Supplier", "Standing", "Answered", "Median ms", "Bargains", "They saved"]
  rows = [header] + region.members.map(member => supplier_row(region, member, bargains))
  unicode.format_table(rows, [:left, :left, :right, :right, :right, :right])
}

fn standing_label(region: Region, member: Member) -> Text {
  standing = region.standing(member)
  if standing.is_benched() { return standing.label }
  if region.pins(member) { return "active, pinned" }
  if region.watches(member) { "watched" } else { standing.label }
}

fn supplier_row(region: Region, member: Member, all_bargains: [Bargain]) -> List<Text> {
  replies = region.history.filter_map(round => copy round.reply_from(member.name))
  times = replies.filter(reply => reply.is_first_try_answer()).map(reply => reply.after_ms).sorted()
  bargains = all_bargains.filter(bargain => bargain.supplier == member.name)

  [
    member.name,
    standing_label(region, member),
    "{times.size} of {replies.size}",
    if times.get(times.size / 2) is some(median) { "{median}" } else { "-" },
    "{bargains.size}",
    "{bargains.filter_map(bargain => bargain.saving).sum()}",
  ]
}

// Counts the misprices that were kept out of the bargains.
fn misprices_line(region: Region, below_percent: Percent) -> Text {
  suppliers = region.history.filter_map(round => misprices.mispriced_by(round, below_percent))
  counts = region.members
    .filter(member => suppliers.has(member.name))
    .map(member => "{member.name} {suppliers.count(supplier => supplier == member.name)}")
  if counts.is_empty() { "" } else { "Misprices: {counts.join(", ")}\n" }
}

// One line of the table of waits. `forfeited` and `mean_wait_ms` are per search.
data WaitLine {
  wait_ms: Millis,
  forfeited: Money,
  empty_pages: Int,
  rounds_with_fare: Int,
  mean_wait_ms: Int,
}

fn waits_section(setup: Config, region: Region, chosen: Decision) -> Text {
  // Between its header and the table's choice, it prints just the lines that `wait_lines` gives.
  claim before unicode.format_table(printed) {
    members = region.candidates()
    expected =
      wait_lines(setup.patience, region.samples(setup, members), List.filled(members.size, true))
    printed.size == expected.size + 2
      and every at, line in expected { printed[at + 1] == line.cells("all active") }
  }

  candidates = region.candidates()
  samples = region.samples(setup, candidates)
  if not samples.any(sample => sample.has_fare()) { return "" }

  lines = wait_lines(setup.patience, samples, List.filled(candidates.size, true))
  choice = row_line(chosen, candidates, samples)

  header: List<Text> = ["Wait ms", "Forfeited", "No fare", "Mean wait ms", "Asking"]
  rows =
    [header] + lines.map(line => line.cells("all active")) + [choice.cells("the table's choice")]
  "Savings forfeited per search. A wait that isn't listed forfeits no more than the one before it.\n"
    + unicode.format_table(rows, [:right, :right, :right, :right, :left])
}

// Both rows are replayed over the same suppliers, so that their figures can be compared.
fn terms_section(setup: Config, region: Region, chosen: Decision) -> Text {
  if region.terms.is_empty() { return "" }
  regulars = region.regulars()

  // With no terms nobody is watched, so every supplier's fares can show up a misprice.
  without_terms = region.without_terms()
  samples = without_terms.samples(setup, regulars)
  if not samples.any(sample => sample.has_fare()) { return "" }

  unbound = decision.decide(setup, without_terms)
  rows: List<List<Text>> = [
    ["Terms", "Wait ms", "Forfeited", "No fare", "Mean wait ms", "Asking"],
    ["with"] + row_line(chosen, regulars, samples).cells(asking(chosen)),
    ["without"] + row_line(unbound, regulars, samples).cells(asking(unbound)),
  ]

  "What the terms cost, counting watched suppliers' fares too.\n"
    + unicode.format_table(rows, [:left, :right, :right, :right, :right, :left])
}

// Replays a row over the samples of these members.
fn row_line(row: Decision, members: [Member], samples: [Sample]) -> WaitLine {
  require not samples.is_empty()
  claim result.wait_ms == row.wait_ms and result.has_losses_of(row.plan(members), samples)

  WaitLine.new(row.wait_ms, replay.estimate(samples, row.plan(members)), samples)
}

// The line has what this plan forfeits per search, to the nearest cent, and its empty pages.
spec fn WaitLine.has_losses_of(self, plan: Plan, samples: [Sample]) -> Bool {
  is_mean(@forfeited.units, samples.sum(sample => sample.cents_forfeited(plan)), samples.size)
    and @empty_pages == samples.count(sample => sample.is_left_empty(plan))
}

spec fn covers(lines: [WaitLine], plan: Plan, samples: [Sample]) -> Bool {
  any line in lines {
    line.wait_ms <= plan.wait_ms and line.has_losses_of(plan, samples)
  }
}

// A half is rounded up.
spec fn is_mean(mean: Int, total: Int, count: Int) -> Bool {
  -count <= 2 * (total - mean * count) < count
}

// Shows only the waits at which something more has arrived, since the others repeat the line above.
fn wait_lines(patience: Patience, samples: [Sample], asks: List<Bool>) -> List<WaitLine> {
  require not samples.is_empty()
  claim every line in result {
    line.has_losses_of(Plan { asks, wait_ms: line.wait_ms }, samples)
  }

  // The report never says that waiting longer forfeits more, or leaves more pages empty.
  claim every shorter in result {
    every longer in result {
      if shorter.wait_ms <= longer.wait_ms {
        0 <= longer.forfeited <= shorter.forfeited and longer.empty_pages <= shorter.empty_pages
      }
    }
  }

  // Each of the waits that are considered is listed, or loses just as much as a shorter one that
  // is.
  claim every wait_ms in patience.waits() { covers(result, Plan { asks, wait_ms }, samples) }

  waits = patience.waits()
  var lines = List<WaitLine>(), previous: Estimate? = none
  for at, wait_ms in waits {
    invariant every line in lines {
      line.has_losses_of(Plan { asks, wait_ms: line.wait_ms }, samples)
        and waits[..at].has(line.wait_ms)
    }

    invariant if previous is some(above) {
      lines.last() is some(line)
        and is_mean(line.forfeited.units, above.forfeited.units, samples.size)
        and line.empty_pages == above.empty_pages
    }

    invariant every done in waits[..at] { covers(lines, Plan { asks, wait_ms: done }, samples) }

    totals = replay.estimate(samples, Plan { asks: copy asks, wait_ms })
    if previous is some(above) and above.has_same_losses(totals) { continue }
    lines.push(WaitLine.new(wait_ms, totals, samples))
    previous = totals
  }

  prove every shorter in lines {
    every longer in lines {
      if shorter.wait_ms <= longer.wait_ms {
        0 <= longer.forfeited <= shorter.forfeited and longer.empty_pages <= shorter.empty_pages
      }
    }
  } by {
    later_line_loses_no_more(shorter, longer, samples, asks)
  }

  lines
}

proof fn later_line_loses_no_more(
  shorter: WaitLine,
  longer: WaitLine,
  samples: [Sample],
  asks: List<Bool>,
) {
  require shorter.wait_ms <= longer.wait_ms
  require shorter.has_losses_of(Plan { asks, wait_ms: shorter.wait_ms }, samples)
  require longer.has_losses_of(Plan { asks, wait_ms: longer.wait_ms }, samples)
  claim 0 <= longer.forfeited <= shorter.forfeited and longer.empty_pages <= shorter.empty_pages

  replay.waiting_never_raises_totals(
    samples,
    Plan { asks, wait_ms: shorter.wait_ms },
    Plan { asks, wait_ms: longer.wait_ms },
  )
}

fn WaitLine.new(wait_ms: Millis, totals: Estimate, samples: [Sample]) -> WaitLine {
  require not samples.is_empty()
  claim if totals.forfeited >= 0 {
    is_mean(result.forfeited.units, totals.forfeited.units, samples.size)
  }

  WaitLine {
    wait_ms,
    forfeited: totals.forfeited.div(samples.size, :half_up),
    empty_pages: totals.empty_pages,
    rounds_with_fare: samples.count(sample => sample.has_fare()),
    mean_wait_ms: totals.waited_ms / samples.size,
  }
}

fn WaitLine.cells(self, asking: Str) -> List<Text> {
  ["{@wait_ms}", "{@forfeited}", "{@empty_pages} of {@rounds_with_fare}", "{@mean_wait_ms}", asking]
}
