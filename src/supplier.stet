// Sends sample searches to a supplier. This is the only module that uses the network.
import cores
import json { Json }
import settings
import web
import ./config
import ./fares { Offer, Trip }
import ./permits { Permit }
import ./rounds { Millis, Outcome }
import ./steady_clock { SteadyClock }

// A call ends within its limit, though its task may be resumed a little later. Any more than this
// means that the tuner was frozen, and can't tell when the answer came.
const max_overrun_ms = 1000

pub type Connection { pub readonly name: Text, api: web.Client }
  // The client is never set up to send a search again by itself.
  claim @api.retry is none and @api.network is some(network) and network.reuse is some(:never)

// How one search ended. `may_retry` is set for a failure that a second try might not meet.
pub data Attempt { took_ms: Millis, outcome: Outcome, may_retry: Bool = false }

// The search didn't happen, or was stopped, for a reason that says nothing about the supplier.
pub data Abandoned { reason: Text }

pub data BadUrl { supplier: Text }

BadUrl is Shown {
  fn text(self) -> LogLine { "the url of {@supplier} isn't a plain http or https address" }
}

// Each offer is read by itself, so that a bad one can't spoil the others.
data Answer is Json { offers: List<json.RawJson> }

// The connection has this supplier's name and address.
pub spec fn Connection.is_to(self, supplier: config.Supplier) -> Bool {
  @name == supplier.name
    and settings.parse_url(supplier.url) is some(url)
    and web.site(url) returns site
    and identical(@api.site, site)
}

pub fn connect(supplier: config.Supplier) -> Connection {
  claim if succeeds { result.is_to(supplier) }

  url = settings.parse_url(supplier.url) else fail BadUrl { supplier: supplier.name }
  site = web.site(url) catch _ { fail BadUrl { supplier: supplier.name } }

  // The client silently resends a GET that's lost on a reused connection, and the quota would miss
  // that. For the same reason, it's given no retries and follows no redirects.
  Connection {
    name: supplier.name,
    api: web.Client { site, network: web.Network { reuse: :never } },
  }
}

// The time that a search has, from the start of its first try. A retry shares it.
pub data TimeLimit { began: Moment, length_ms: Millis }

pub fn TimeLimit.end(self) -> Moment { @began + 1ms * @length_ms }

pub fn Connection.search(
  self,
  take permit: Permit,
  clock: SteadyClock,
  trip: Trip,
  limit: TimeLimit,
) -> Attempt {
  proved require permit.supplier == @name
  claim web.Client.send.calls.size <= 1

  // The call goes to this connection's supplier alone, while the permit is good, within the limit.
  claim before web.Client.send(client, _, request) {
    identical(client, @api)
      and request.max_redirects == 0
      and last SteadyClock.now returned now
      and now <= (old permit).expires
      and now < limit.began + 1ms * limit.length_ms
      and request.timeout == limit.began + 1ms * limit.length_ms - now
  }

  // A fare only ever comes from judging an answer for this trip.
  claim if succeeds and result.outcome is :fare(_) {
    last judge(trip: trip) returned judged and judged == result
  }

  // An answer that comes after the limit is no answer.
  claim if succeeds and result.outcome is :fare(_) | :no_fare {
    last SteadyClock.now returned ended and ended <= limit.began + 1ms * limit.length_ms
  }

  // A search that went out any later could arrive after its quota had stopped counting it.
  sent = clock.now()
  if sent > permit.expires { fail Abandoned { reason: "saving the quotas took too long" } }

  result: web.SendResult = if sent < limit.end() {
    @api.send(
      "?from={trip.from}&to={trip.to}&date={trip.date}&currency={trip.currency}",
      web.Request { timeout: limit.end() - sent },
    )
  } else {
    :timed_out
  }

  ended = clock.now()
  if (ended - limit.end()).ms() > max_overrun_ms {
    fail Abandoned { reason: "the tuner was held up" }
  }

  took_ms = Millis(min((ended - sent).ms(), limit.length_ms))
  is_late = result is :response(_) and ended > limit.end()
  if is_late { Attempt { took_ms, outcome: :timed_out } } else { judge(result, trip, took_ms) }
}

fn judge(answer: web.SendResult, trip: Trip, took_ms: Millis) -> Attempt {
  claim if succeeds and result.outcome is :fare(_) {
    answer is :response(response) and read_answer(response.body, trip) == result.outcome
  }

  match answer {
    :response(response) if response.status == 200 => {
      // On this thread, reading a large answer would add to the other searches' times.
      outcome = cores.compute(() => read_answer(response.body, trip))
        else fail Abandoned { reason: "the tuner is stopping" }
      Attempt { took_ms, outcome }
    }
    :response(response) => Attempt {
      took_ms,
      outcome: :failed("status {response.status}"),
      may_retry: response.status >= 500 and response.header("retry-after") is none,
    }
    :timed_out | :not_sent(:timed_out) | :truncated(_, :timed_out | :stalled | :out_of_time) => {
      Attempt { took_ms, outcome: :timed_out }
    }
    :canceled(_) => fail Abandoned { reason: "the tuner is stopping" }
    :not_sent(:too_many) => fail Abandoned { reason: "this machine has no room for a connection" }
    :not_sent(cause) => {
      Attempt { took_ms, outcome: :failed(answer.describe()), may_retry: not cause.is_lasting() }
    }
    :lost(_) | :truncated(_, _) => {
      Attempt { took_ms, outcome: :failed(answer.describe()), may_retry: true }
    }
    :too_large(_, _) | :invalid(_) => Attempt { took_ms, outcome: :failed(answer.describe()) }
  }
}

fn read_answer(body: [u8], trip: Trip) -> Outcome {
  // A fare is only ever the lowest price that was offered for this trip.
  claim if result is :fare(price) {
    last fares.lowest_price(trip: trip) returned lowest and lowest == price
  }

  answer = json.decode<Answer>(body) catch e { return :failed("unreadable answer: {e}") }
  usable = answer.offers.filter_map(offer => json.try_decode<Offer>(offer.text()))
  if usable.is_empty() and answer.offers.first() is some(first) {
    flaw = json.find_read_error<Offer>(first.text()) else panic("the first offer was skipped")
    return :failed("no offer can be used: {flaw}")
  }

  if fares.lowest_price(usable, trip) is some(price) { :fare(price) } else { :no_fare }
}
