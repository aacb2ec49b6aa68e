import time

const trip = Trip {
  from: "LHR",
  to: "CDG",
  date: time.Date { year: 2027, month: 3, day: 1 },
  currency: "EUR",
}

fn response(status: u16, body: Str = "") -> web.SendResult {
  :response(web.Response { status, body: copy body.bytes })
}

fn answer_with(price: Str) -> web.SendResult {
  offer = `{"from":"LHR","to":"CDG","date":"2027-03-01","currency":"EUR","seat":"9A","price":PRICE}`
  response(200, `{"offers":[OFFER]}`.replace("OFFER", offer.replace("PRICE", price)))
}

fn outcome(result: web.SendResult) -> Outcome { judge(result, trip, 100).outcome }

test "an answer gives a fare, or none" {
  expect outcome(answer_with(each("89.9", `"89.90"`))) == :fare(89.90)
  expect outcome(response(200, `{"offers":[]}`)) == :no_fare
}

test "a bad offer doesn't spoil a good one" {
  expect outcome(response(200, """
    \{"offers": [
      \{"from": "LHR", "to": "CDG", "date": "2027-03-01", "currency": "EUR", "price": 80.00\},
      \{"from": "LHR", "to": "CDG", "date": "2027-03-01", "currency": "KWD", "price": 30.125\}
    ]\}
    """))
    == :fare(80)
}

test "an answer that makes no sense is a failure, and never a bargain" {
  expect outcome(answer_with(each("0", "-5", "1.234", "1e30", `"cheap"`, "null"))) is :failed(_)
  expect outcome(response(200, each("", "<html>", `{"error":"down"}`))) is :failed(_)
  expect outcome(:invalid("the address is too long")) is :failed(_)
  expect outcome(response(302)) == :failed("status 302")
}

test "running out of time is slowness, even while connecting or in the middle of an answer" {
  expect outcome(:timed_out) == :timed_out
  expect outcome(:not_sent(:timed_out)) == :timed_out
  expect outcome(:truncated(200, each(:timed_out, :stalled, :out_of_time))) == :timed_out
  expect outcome(:truncated(200, :ended_early)) is :failed(_)
}

test "only a failure that may pass is worth a retry" {
  expect judge(response(500), trip, 100).may_retry
  expect judge(:lost(:no_response), trip, 100).may_retry
  expect not judge(response(each(200, 401, 429)), trip, 100).may_retry
  expect judge(:not_sent(:refused(:not_listening)), trip, 100).may_retry
  expect not judge(:not_sent(:denied), trip, 100).may_retry
  expect not judge(:timed_out, trip, 100).may_retry
}

test "the tuner's own trouble isn't held against the supplier" {
  expect judge(:not_sent(:too_many), trip, 100) fails Abandoned { .. }
  expect judge(:canceled(none), trip, 100) fails Abandoned { .. }
}
