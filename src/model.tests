// Rounds for the tests to draw, and a slow, plain version of what the pages would have shown.
import ./config { Terms }
import ./fares { Money, Price }
import ./helpers { failure, fare, no_fare, retried, timeout }
import ./region { Member, Region }
import ./rounds { Reply }

pub type Seconds = Int where 1 <= it <= 5
pub type Euros = Int where 1 <= it <= 9

pub type Response =
  | offers(Seconds, Euros)
  | has_nothing(Seconds)
  | gives_error
  | times_out
  | times_out_early(Seconds)  // under an earlier, shorter limit
  | offers_on_retry(Seconds, Euros)
  | has_nothing_on_retry(Seconds)

pub type Responses = List<[Response; 3]> where it.size <= 12

pub fn Response.reply(self, name: Str) -> Reply {
  match self {
    :offers(seconds, euros) => fare(name, seconds * 1000, Money.units(euros * 100))
    :has_nothing(seconds) => no_fare(name, seconds * 1000)
    :gives_error => failure(name)
    :times_out => timeout(name)
    :times_out_early(seconds) => Reply { ..timeout(name), after_ms: seconds * 1000 }
    :offers_on_retry(seconds, euros) => retried(Response.offers(seconds, euros).reply(name))
    :has_nothing_on_retry(seconds) => retried(no_fare(name, seconds * 1000))
  }
}

pub type Role = plain | pinned | watched

// Terms for the suppliers a, b and c. The config refuses a region whose suppliers are all watched.
pub data DrawnTerms { roles: [Role; 3], limit: Seconds? }
  where roles.any(role => role is not :watched)

pub fn DrawnTerms.terms(self) -> Terms {
  var terms = Terms { wait_limit_ms: @limit.map(seconds => seconds * 1000) }
  for at, name in ["a", "b", "c"] {
    match @roles[at] {
      :plain => {}
      :pinned => terms.pinned.push(name)
      :watched => terms.watched.push(name)
    }
  }

  terms
}

pub fn unwatched(region: Region) -> List<Member> {
  region.active_members().filter(member => not region.terms.watched.has(member.name))
}

pub data Pages { with_fare: Int = 0, empty: Int = 0, forfeited_cents: Int = 0, waited_ms: Int = 0 }

// A second is worth 1.00.
pub fn Pages.cost_cents(self) -> Int { @forfeited_cents + @waited_ms / 10 }

// The page never retries.
fn first_try_fares(replies: [Reply]) -> List<Price> {
  replies.filter(reply => not reply.was_retried).filter_map(reply => reply.price())
}

pub fn has_had_fare(region: Region, member: Member, wait_ms: Int) -> Bool {
  replies = region.history.filter_map(round => copy round.reply_from(member.name))
  not first_try_fares(replies.filter(reply => reply.after_ms <= wait_ms)).is_empty()
}

// Works out what the pages would have been from the README's words.
pub fn model_pages(region: Region, ask: [Member], wait_ms: Int) -> Pages {
  model_pages_over(unwatched(region), region, ask, wait_ms)
}

// Only the replies of the `counted` suppliers are replayed.
pub fn model_pages_over(counted: [Member], region: Region, ask: [Member], wait_ms: Int) -> Pages {
  var pages = Pages {}
  for round in region.history {
    active = counted.filter_map(member => copy round.reply_from(member.name))
    asked = active.filter(reply => ask.any(member => member.name == reply.supplier))
    have_all_replied =
      asked.all(reply => reply.outcome is not :timed_out and reply.after_ms <= wait_ms)
    pages.waited_ms += if have_all_replied {
      asked.map(reply => reply.after_ms).max() else 0
    } else {
      wait_ms
    }

    prices = first_try_fares(active).sorted()
    highest = prices.last() else continue
    shown = first_try_fares(asked.filter(reply => reply.after_ms <= wait_ms)).min()
    pages.with_fare += 1
    if shown is none { pages.empty += 1 }
    pages.forfeited_cents += ((shown else highest) - prices[0]).units
  }

  pages
}
