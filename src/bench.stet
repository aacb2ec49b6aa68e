// Decides which of a region's suppliers are benched.
import json { Json }
import ./rounds { Outcome }

// How many rounds in a row have to go wrong before a supplier is benched.
const strikes = 3

// Longer runs make no difference, so counting stops at `strikes`.
type Run = Int where 0 <= it <= strikes

// How a supplier's latest rounds in one region went.
pub data Health is Json {
  is_working: Bool = false,  // it answered the last time that it was asked
  misses: Run = 0,           // rounds in a row without an answer, for any reason
  failures: Run = 0,         // rounds in a row that ended in an error, which a timeout isn't
}

pub table Standing | label: Str {
  active           | "active"
  failing          | "benched for failing"
  slow             | "benched for slowness"
}

pub fn Standing.is_benched(self) -> Bool { self is not :active }

pub fn Health.after(self, outcome: Outcome) -> Health {
  claim result.is_working == (outcome is :fare(_) | :no_fare)
  claim result.misses == if result.is_working { 0 } else { min(@misses + 1, 3) }

  // Slowness is never taken for failure.
  claim result.failures == if outcome is :failed(_) { min(@failures + 1, 3) } else { 0 }

  misses = min(@misses + 1, strikes)
  match outcome {
    :fare(_) | :no_fare => Health { is_working: true }
    :timed_out => Health { misses }
    :failed(_) => Health { misses, failures: min(@failures + 1, strikes) }
  }
}

// `has_cover` says whether another of the region's suppliers is working, and has had a fare that
// the page could get. The standing is worked out afresh each time, so a slow supplier comes off the
// bench as soon as that stops being so.
pub fn Health.standing(self, has_cover: Bool) -> Standing {
  claim (result is :failing) == (not @is_working and @failures == 3)
  claim if @is_working or (@misses < 3 and @failures < 3) { result is :active }

  // Nobody is benched for slowness without cover.
  claim if result is :slow { not @is_working and has_cover }
  claim if not @is_working and @misses == 3 and has_cover { result is not :active }

  if @is_working { return :active }
  if @failures == strikes { return :failing }
  if @misses == strikes and has_cover { :slow } else { :active }
}

spec fn is_miss(outcome: Outcome) -> Bool { outcome is :timed_out | :failed(_) }

// Whatever came before, a supplier's last three rounds settle whether it's benched. Three errors
// bench it, as do three rounds without an answer while it has cover, and nothing else does.
pub proof fn three_rounds_decide(
  earlier: Health,
  first: Outcome,
  second: Outcome,
  third: Outcome,
  has_cover: Bool,
) {
  claim earlier.after(first).after(second).after(third).standing(has_cover).is_benched()
    == ((first is :failed(_) and second is :failed(_) and third is :failed(_))
      or (is_miss(first) and is_miss(second) and is_miss(third) and has_cover))
}
