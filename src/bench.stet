// Decides which of a region's suppliers are benched.
import json { Json }
import ./rounds { Outcome, Round }

// How many rounds in a row have to go wrong before a supplier is benched.
const strikes = 3

// Longer runs make no difference, so counting stops at `strikes`.
type Run = Int where 0 <= it <= strikes

// How a supplier's latest rounds in one region went.
pub data Health is Json {
  is_working: Bool = false,   // it answered the last time that it was asked
  misses: Run = 0,            // rounds in a row without an answer, for any reason
  failures: Run = 0,          // rounds in a row that ended in an error, which a timeout isn't
  was_failing: Bool = false,  // it had three errors in a row, and has only missed since
}

pub table Standing | label: Str {
  active           | "active"
  failing          | "benched for failing"
  slow             | "benched for slowness"
}

pub fn Standing.is_benched(self) -> Bool { self is not :active }

pub fn Health.after(self, outcome: Outcome) -> Health {
  claim result.is_working == (outcome is :fare(_) | :no_fare)
  claim result.misses == if result.is_working { 0 } else { min(@misses + 1, 3) }

  // Slowness is never taken for failure.
  claim result.failures == if outcome is :failed(_) { min(@failures + 1, 3) } else { 0 }

  // Only an answer puts three errors behind it.
  claim result.was_failing == (not result.is_working and (@was_failing or @failures == 3))

  misses = min(@misses + 1, strikes)
  was_failing = @was_failing or @failures == strikes
  match outcome {
    :fare(_) | :no_fare => Health { is_working: true }
    :timed_out => Health { misses, was_failing }
    :failed(_) => Health { misses, failures: min(@failures + 1, strikes), was_failing }
  }
}

// Earlier versions didn't save `was_failing`, so this looks for it in the supplier's kept rounds.
pub fn Health.recalled(self, supplier: Str, history: [Round]) -> Health {
  claim result == self or result == Health { ..self, was_failing: true }

  if @misses < strikes { return self }
  var replayed = Health {}
  for round in history {
    if round.reply_from(supplier) is some(reply) { replayed = replayed.after(reply.outcome) }
  }

  Health { ..self, was_failing: @was_failing or replayed.was_failing }
}

// `has_cover` says whether another of the region's suppliers is working, and has had a fare that
// the page could get. The standing is worked out afresh each time, so a slow supplier comes off the
// bench as soon as that stops being so.
pub fn Health.standing(self, has_cover: Bool) -> Standing {
  claim (result is :failing) == (not @is_working and @failures == 3)
  claim if @is_working or (@misses < 3 and @failures < 3) { result is :active }

  // Nobody is benched for slowness without cover.
  claim if result is :slow { not @is_working and has_cover }
  claim if not @is_working and @misses == 3 and has_cover { result is not :active }

  if @is_working { return :active }
  if @failures == strikes { return :failing }
  if @misses == strikes and has_cover { :slow } else { :active }
}

// A pinned supplier is never benched for slowness. So after three errors, a trial that times out
// has to leave it benched for failing, or it would be back without having answered.
pub fn Health.pinned_standing(self) -> Standing {
  claim result is not :slow
  claim (result is :failing) == (not @is_working and (@failures == 3 or @was_failing))

  if not @is_working and @was_failing { :failing } else { @standing(has_cover: false) }
}

spec fn is_miss(outcome: Outcome) -> Bool { outcome is :timed_out | :failed(_) }

// Whatever came before, a supplier's last three rounds settle whether it's benched, unless it's
// pinned. Three errors bench it, as do three rounds without an answer while it has cover, and
// nothing else does.
pub proof fn three_rounds_decide(
  earlier: Health,
  first: Outcome,
  second: Outcome,
  third: Outcome,
  has_cover: Bool,
) {
  claim earlier.after(first).after(second).after(third).standing(has_cover).is_benched()
    == ((first is :failed(_) and second is :failed(_) and third is :failed(_))
      or (is_miss(first) and is_miss(second) and is_miss(third) and has_cover))
}

// A pinned supplier goes on the bench with its third error in a row, and comes off when it answers.
pub proof fn only_an_answer_ends_a_pinned_bench(earlier: Health, outcome: Outcome) {
  require not earlier.is_working or earlier == Health { is_working: true }
  claim earlier.after(outcome).pinned_standing().is_benched()
    == if earlier.pinned_standing().is_benched() {
      is_miss(outcome)
    } else {
      earlier.failures == 2 and outcome is :failed(_)
    }
}
