// What one sampling round found: when each supplier answered, and whose offer beat the others.
import json { Json }
import ./fares { Money, Price, Trip }

// A time since a search was sent, in milliseconds, up to an hour.
pub type Millis = Int where 0 <= it <= 3_600_000

pub type Outcome =
  | fare(Price)  // the supplier's lowest price for the trip
  | no_fare      // it answered, but had nothing for the trip
  | timed_out
  | failed(Text)  // the reason

// If the search was retried, `after_ms` is the time that both tries took together.
pub data Reply is Json {
  supplier: Text,
  after_ms: Millis,
  outcome: Outcome,
  was_retried: Bool = false,
}

// An offer that was lower than every other supplier's. `saving` is its lead over the next one, and
// is none if nobody else had a fare.
pub data Bargain is Json { supplier: Text, saving: Money? }

// Every reply is to the same trip.
pub data Round is Json { trip: Trip, started: Moment, replies: List<Reply>, bargain: Bargain? }

pub fn Round.new(take trip: Trip, started: Moment, take replies: List<Reply>) -> Round {
  bargain = find_bargain(replies)
  Round { trip, started, replies, bargain }
}

pub fn Round.reply_from(self, supplier: Str) -> read Reply? {
  @replies.first_where(reply => reply.supplier == supplier)
}

pub fn Reply.price(self) -> Price? {
  if @outcome is :fare(price) { price } else { none }
}

pub fn Reply.is_answer(self) -> Bool { @outcome is :fare(_) | :no_fare }

// Describes the round in one line, for the log.
pub fn Round.summary(self) -> Text {
  replies = @replies.map(reply => match reply.outcome {
    :fare(price) => "{reply.supplier} {price} in {reply.after_ms} ms"
    :no_fare => "{reply.supplier} no fare in {reply.after_ms} ms"
    :timed_out => "{reply.supplier} timed out"
    :failed(reason) => "{reply.supplier} failed ({reason})"
  })

  verdict = match @bargain {
    some(Bargain { supplier, saving: some(saving) }) => "; {supplier} wins by {saving}"
    some(Bargain { supplier, saving: none }) => "; only {supplier} has a fare"
    none => ""
  }

  "{@trip.from} to {@trip.to} on {@trip.date}: {replies.join(", ")}{verdict}"
}

// A tie is nobody's bargain, since the page would get that price from either supplier.
fn find_bargain(replies: [Reply]) -> Bargain? {
  var prices = List<(Price, Str)>()
  for reply in replies {
    if reply.price() is some(price) { prices.push((price, reply.supplier)) }
  }

  prices.sort()
  (lowest, supplier) = try prices.first()
  (next, _) = prices.get(1) else return Bargain { supplier, saving: none }
  if next == lowest { none } else { Bargain { supplier, saving: next - lowest } }
}
