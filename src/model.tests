// Rounds for the tests to draw, and a slow, plain version of what the pages would have shown.
import ./config { Terms }
import ./fares { Money, Percent, Price }
import ./helpers { Story, failure, fare, no_fare, retried, timeout }
import ./region { Member, Region }
import ./rounds { Reply, Round }

pub type Seconds = Int where 1 <= it <= 5
pub type Euros = Int where 1 <= it <= 9

pub type Response =
  | offers(Seconds, Euros)
  | has_nothing(Seconds)
  | gives_error
  | times_out
  | times_out_early(Seconds)  // under an earlier, shorter limit
  | offers_on_retry(Seconds, Euros)
  | has_nothing_on_retry(Seconds)

pub type Responses = List<[Response; 3]> where it.size <= 12

// Rounds with two more suppliers that always have a fare, so that there are often three to compare.
pub type BusyResponses = List<([Response; 3], [(Seconds, Euros); 2])> where it.size <= 12

pub const five_names: [Str] = ["a", "b", "c", "d", "e"]

pub fn five_responses(history: BusyResponses) -> List<[Response; 5]> {
  history.map((([a, b, c], [d, e])) => [a, b, c, :offers(d.0, d.1), :offers(e.0, e.1)])
}

fn Response.reply(self, name: Str) -> Reply {
  match self {
    :offers(seconds, euros) => fare(name, seconds * 1000, Money.units(euros * 100))
    :has_nothing(seconds) => no_fare(name, seconds * 1000)
    :gives_error => failure(name)
    :times_out => timeout(name)
    :times_out_early(seconds) => Reply { ..timeout(name), after_ms: seconds * 1000 }
    :offers_on_retry(seconds, euros) => retried(Response.offers(seconds, euros).reply(name))
    :has_nothing_on_retry(seconds) => retried(no_fare(name, seconds * 1000))
  }
}

// The responses are from the suppliers a, b and so on.
pub fn replies_of<n>(responses: [Response; n]) -> List<Reply> {
  List.filled_by(n, at => responses[at].reply(five_names[at]))
}

pub fn story_of<n>(history: [[Response; n]]) -> Story {
  history.map(responses => (1, replies_of(responses)))
}

pub type Role = plain | pinned | watched

// Terms for the suppliers a, b and c. The config refuses a region whose suppliers are all watched.
pub data DrawnTerms { roles: [Role; 3], limit: Seconds? }
  where roles.any(role => role is not :watched)

pub fn DrawnTerms.terms(self) -> Terms {
  var terms = Terms { wait_limit_ms: @limit.map(seconds => seconds * 1000) }
  for at, name in ["a", "b", "c"] {
    match @roles[at] {
      :plain => {}
      :pinned => terms.pinned.push(name)
      :watched => terms.watched.push(name)
    }
  }

  terms
}

// The suppliers that aren't benched or watched.
pub fn model_candidates(region: Region) -> List<Member> {
  region.regulars().filter(member => not region.terms.watched.has(member.name))
}

pub data Pages { with_fare: Int = 0, empty: Int = 0, forfeited_cents: Int = 0, waited_ms: Int = 0 }

// A second is worth 1.00.
pub fn Pages.cost_cents(self) -> Int { @forfeited_cents + @waited_ms / 10 }

// The page never retries.
fn first_try_fares(replies: [Reply]) -> List<Price> {
  replies.filter(reply => not reply.was_retried).filter_map(reply => reply.price())
}

// This reply's fare is below the percentage of the lowest of two or more others.
pub fn is_mispriced(reply: Reply, compared: [Reply], below_percent: Percent) -> Bool {
  price = reply.price() else return false
  others = compared.filter(other => other != reply).filter_map(other => other.price())
  next = others.min() else return false
  others.size >= 2 and price * 100 < next * below_percent
}

// Whose fares the row finds a misprice among, benched or not.
pub fn compared_for_row(region: Region) -> List<Member> {
  region.members.filter(member => not region.terms.watched.has(member.name))
}

// The replies of the `compared` suppliers, with a misprice turned into an answer with no offers.
pub fn believed(round: Round, compared: [Member], below_percent: Percent) -> List<Reply> {
  quoted = compared.filter_map(member => copy round.reply_from(member.name))
  quoted.map(reply => {
    if is_mispriced(reply, quoted, below_percent) {
      Reply { ..reply, outcome: :no_fare }
    } else {
      reply
    }
  })
}

pub fn has_had_fare(region: Region, member: Member, wait_ms: Int, below_percent: Percent) -> Bool {
  replies = region.history
    .flat_map(round => believed(round, compared_for_row(region), below_percent))
    .filter(reply => reply.supplier == member.name and reply.after_ms <= wait_ms)
  not first_try_fares(replies).is_empty()
}

// Works out what the pages would have been from the README's words.
pub fn model_pages(
  region: Region,
  ask: [Member],
  wait_ms: Int,
  misprice_below_percent: Percent = 0,
) -> Pages {
  model_pages_over(compared_for_row(region), region, ask, wait_ms, misprice_below_percent)
}

// A misprice is found among the `compared` suppliers, and those that aren't benched are replayed.
pub fn model_pages_over(
  compared: [Member],
  region: Region,
  ask: [Member],
  wait_ms: Int,
  misprice_below_percent: Percent = 0,
) -> Pages {
  replayed = region.regulars().map(member => member.name)
  var pages = Pages {}
  for round in region.history {
    replies = believed(round, compared, misprice_below_percent)
      .filter(reply => replayed.has(reply.supplier))
    asked = replies.filter(reply => ask.any(member => member.name == reply.supplier))
    have_all_replied =
      asked.all(reply => reply.outcome is not :timed_out and reply.after_ms <= wait_ms)
    pages.waited_ms += if have_all_replied {
      asked.map(reply => reply.after_ms).max() else 0
    } else {
      wait_ms
    }

    prices = first_try_fares(replies).sorted()
    highest = prices.last() else continue
    shown = first_try_fares(asked.filter(reply => reply.after_ms <= wait_ms)).min()

    pages.with_fare += 1
    if shown is none { pages.empty += 1 }
    pages.forfeited_cents += ((shown else highest) - prices[0]).units
  }

  pages
}
