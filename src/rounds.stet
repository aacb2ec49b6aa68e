// What one sampling round found: when each supplier answered, and whose offer beat the others.
import json { Json }
import ./fares { Money, Price, Trip }

// A time since a search was sent, in milliseconds, up to an hour.
pub type Millis = Int where 0 <= it <= 3_600_000

pub type Outcome =
  | fare(Price)  // the supplier's lowest price for the trip
  | no_fare      // it answered, but had nothing for the trip
  | timed_out
  | failed(Text)  // the reason

// If the search was retried, `after_ms` is the time that both tries took together.
pub data Reply is Json {
  supplier: Text,
  after_ms: Millis,
  outcome: Outcome,
  was_retried: Bool = false,
}

// An offer that was lower than every other supplier's. `saving` is its lead over the next one, and
// is none if nobody else had a fare.
pub data Bargain is Json { supplier: Text, saving: Money? }

// Every reply is to the same trip. The bargain goes by the fares as quoted, misprice or not.
pub data Round is Json { trip: Trip, started: Moment, replies: List<Reply>, bargain: Bargain? }

spec fn fares_up_to(replies: [Reply], limit: Price) -> Int {
  replies.count(reply => reply.outcome is :fare(price) and price <= limit)
}

// Every other fare is higher than this reply's.
spec fn wins(reply: Reply, replies: [Reply]) -> Bool {
  reply.outcome is :fare(price) and fares_up_to(replies, price) == 1
}

// The next fare above `lowest` is higher by the saving, which is none if there's no such fare.
spec fn is_lead(saving: Money?, lowest: Price, replies: [Reply]) -> Bool {
  (saving is none or any next in replies {
    next.outcome is :fare(price) and price > lowest and saving == price - lowest
  })
    and every other in replies {
      if other.outcome is :fare(price) and price > lowest {
        saving is some(lead) and lead <= price - lowest
      }
    }
}

spec fn is_bargain_of(found: Bargain?, replies: [Reply]) -> Bool {
  bargain = found else return every reply in replies { not wins(reply, replies) }
  any reply in replies {
    reply.supplier == bargain.supplier
      and wins(reply, replies)
      and reply.outcome is :fare(lowest)
      and is_lead(bargain.saving, lowest, replies)
  }
}

pub fn Round.new(take trip: Trip, started: Moment, take replies: List<Reply>) -> Round {
  claim result.trip == old trip and result.started == started and result.replies == old replies

  // The bargain is settled by this round's replies alone.
  claim is_bargain_of(result.bargain, result.replies)

  bargain = find_bargain(replies)
  Round { trip, started, replies, bargain }
}

pub fn Round.reply_from(self, supplier: Str) -> read Reply? {
  @replies.first_where(reply => reply.supplier == supplier)
}

pub fn Reply.price(self) -> Price? {
  if @outcome is :fare(price) { price } else { none }
}

// The page never retries, so this is the fare that it could have had.
pub fn Reply.first_try_price(self) -> Price? {
  if @was_retried { none } else { @price() }
}

pub fn Reply.is_answer(self) -> Bool {
  claim result == (@outcome is not :timed_out | :failed(_))

  @outcome is :fare(_) | :no_fare
}

pub fn Reply.is_first_try_answer(self) -> Bool { not @was_retried and @is_answer() }

// Describes the round in one line, for the log.
pub fn Round.summary(self) -> Text {
  replies = @replies.map(reply => match reply.outcome {
    :fare(price) => "{reply.supplier} {price} in {reply.after_ms} ms"
    :no_fare => "{reply.supplier} no fare in {reply.after_ms} ms"
    :timed_out => "{reply.supplier} timed out"
    :failed(reason) => "{reply.supplier} failed ({reason})"
  })

  verdict = match @bargain {
    some(Bargain { supplier, saving: some(saving) }) => "; {supplier} wins by {saving}"
    some(Bargain { supplier, saving: none }) => "; only {supplier} has a fare"
    none => ""
  }

  "{@trip.from} to {@trip.to} on {@trip.date}: {replies.join(", ")}{verdict}"
}

// A tie is nobody's bargain, since the page would get that price from either supplier.
fn find_bargain(replies: [Reply]) -> Bargain? {
  claim is_bargain_of(result, replies)

  // Nobody is credited with a price that the page could have had from somebody else.
  claim every other in replies {
    if result is some(bargain)
        and other.supplier != bargain.supplier
        and other.outcome is :fare(theirs) {
      any own in replies {
        own.supplier == bargain.supplier and own.outcome is :fare(price) and price < theirs
      }
    }
  }

  var prices = List<(Price, Str)>()
  for at, reply in replies {
    invariant every limit: Price {
      prices.count(entry => entry.0 <= limit) == fares_up_to(replies[..at], limit)
    }

    invariant every entry in prices {
      any source in replies {
        source.supplier == entry.1 and source.outcome == :fare(entry.0)
      }
    }

    invariant every source in replies[..at] {
      if source.outcome is :fare(price) {
        any entry in prices { entry.0 == price and entry.1 == source.supplier }
      }
    }

    if reply.price() is some(price) { prices.push((price, reply.supplier)) }
  }

  prices.sort()
  prove every limit: Price {
    prices.count(entry => entry.0 <= limit) == fares_up_to(replies, limit)
  }

  prove every entry in prices {
    any source in replies {
      source.supplier == entry.1 and source.outcome == :fare(entry.0)
    }
  }

  prove every source in replies {
    if source.outcome is :fare(price) {
      any entry in prices { entry.0 == price and entry.1 == source.supplier }
    }
  }

  prove every limit: Price {
    if prices.size > 1 and prices[1].0 <= limit { prices.count(entry => entry.0 <= limit) >= 2 }
  }

  prove if prices.size == 1 or (prices.size > 1 and prices[0].0 < prices[1].0) {
    prices.count(entry => entry.0 <= prices[0].0) == 1
  }

  (lowest, supplier) = try prices.first()
  (next, _) = prices.get(1) else return Bargain { supplier, saving: none }
  if next == lowest { none } else { Bargain { supplier, saving: next - lowest } }
}
