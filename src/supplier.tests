import time
import ./fares { Price }

const trip = Trip {
  from: "LHR",
  to: "CDG",
  date: time.Date { year: 2027, month: 3, day: 1 },
  currency: "EUR",
}

fn response(status: u16, body: Str = "") -> web.SendResult {
  :response(web.Response { status, body: copy body.bytes })
}

fn answer_with(price: Str) -> web.SendResult {
  offer = `{"from":"LHR","to":"CDG","date":"2027-03-01","currency":"EUR","seat":"9A","price":PRICE}`
  response(200, `{"offers":[OFFER]}`.replace("OFFER", offer.replace("PRICE", price)))
}

fn outcome(result: web.SendResult) -> Outcome { judge(result, trip, 100).outcome }

test "an answer gives a fare, or none" {
  expect outcome(answer_with(each("89.9", `"89.90"`))) == :fare(89.90)
  expect outcome(response(200, `{"offers":[]}`)) == :no_fare
}

test "a bad offer doesn't spoil a good one" {
  expect outcome(response(200, """
    \{"offers": [
      \{"from": "LHR", "to": "CDG", "date": "2027-03-01", "currency": "EUR", "price": 80.00\},
      \{"from": "LHR", "to": "CDG", "date": "2027-03-01", "currency": "KWD", "price": 30.125\}
    ]\}
    """))
    == :fare(80)
}

test "an answer that makes no sense is a failure, and never a bargain" {
  expect outcome(answer_with(each("0", "-5", "1.234", "1e30", `"cheap"`, "null"))) is :failed(_)
  expect outcome(response(200, each("", "<html>", `{"error":"down"}`))) is :failed(_)
  expect outcome(response(200, each(`{"offers":null}`, `{"offers":{}}`, "[]"))) is :failed(_)
  expect outcome(response(200, `{"offers":[` + usable + each(",", ",nonsense]\}"))) is :failed(_)
  expect outcome(:invalid("the address is too long")) is :failed(_)
  expect outcome(response(302)) == :failed("status 302")
}

const usable = `{"from":"LHR","to":"CDG","date":"2027-03-01","currency":"EUR","price":0.01}`

// Each spoils an offer that would otherwise be the lowest.
table Flaw         | part: Str           | replacement: Str {
  free             | "0.01"              | "0"
  negative         | "0.01"              | "-5"
  too_precise      | "0.01"              | "0.015"
  too_dear         | "0.01"              | "1e400"
  wordy            | "0.01"              | `"cheap"`
  null_price       | "0.01"              | "null"
  two_prices       | "0.01"              | `0.01,"price":0.02`
  no_price         | `"price"`           | `"cost"`
  no_currency      | `"currency":"EUR",` | ""
  no_such_day      | "03-01"             | "02-30"
  numbered_airport | `"LHR"`             | "7"
  null_offer       | usable              | "null"
  number           | usable              | "1"
  list             | usable              | "[[]]"
  empty            | usable              | `{}`
}

type Entry = for_trip(Price) | for_another_trip | unusable(Flaw)

fn Entry.written(self) -> Text {
  match self {
    :for_trip(price) => usable.replace("0.01", "{price}")
    :for_another_trip => usable.replace("CDG", "ORY")
    :unusable(flaw) => usable.replace(flaw.part, flaw.replacement)
  }
}

fn outcome_of(entries: [Entry]) -> Outcome {
  offers = entries.map(entry => entry.written())
  outcome(response(200, json.object().raw_list("offers", offers).finish()))
}

test "an answer is judged by its usable offers, and fails if it only has others" (
  entries: List<Entry>,
) {
  prices = entries.filter_map(entry => if entry is :for_trip(price) { price } else { none })
  if prices.min() is some(lowest) {
    expect outcome_of(entries) == :fare(lowest)
  } else if entries.is_empty() or entries.has(:for_another_trip) {
    expect outcome_of(entries) == :no_fare
  } else {
    expect outcome_of(entries) is :failed(_)
  }
}

test "running out of time is slowness, even while connecting or in the middle of an answer" {
  expect outcome(:timed_out) == :timed_out
  expect outcome(:not_sent(:timed_out)) == :timed_out
  expect outcome(:truncated(200, each(:timed_out, :stalled, :out_of_time))) == :timed_out
  expect outcome(:truncated(200, :ended_early)) is :failed(_)
}

test "only a failure that may pass is worth a retry" {
  expect judge(response(500), trip, 100).may_retry
  expect judge(:lost(:no_response), trip, 100).may_retry
  expect not judge(response(each(200, 401, 429)), trip, 100).may_retry
  expect judge(:not_sent(:refused(:not_listening)), trip, 100).may_retry
  expect not judge(:not_sent(:denied), trip, 100).may_retry
  expect not judge(:timed_out, trip, 100).may_retry
}

test "the tuner's own trouble isn't held against the supplier" {
  expect judge(:not_sent(:too_many), trip, 100) fails Abandoned { .. }
  expect judge(:canceled(none), trip, 100) fails Abandoned { .. }
}
