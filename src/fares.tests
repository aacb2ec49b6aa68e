import time

const march_first = time.Date { year: 2027, month: 3, day: 1 }
const to_paris = Trip { from: "LHR", to: "CDG", date: march_first, currency: "EUR" }

fn offer(price: Price) -> Offer {
  Offer { from: "LHR", to: "CDG", date: march_first, currency: "EUR", price }
}

test "the lowest of a supplier's offers counts" {
  expect lowest_price([offer(120), offer(99.50), offer(300)], to_paris) == 99.50
  expect lowest_price([], to_paris) is none
}

test "a cheaper offer for another airport, date or currency is ignored" {
  others = [
    Offer { ..offer(10), from: "LGW" },
    Offer { ..offer(10), to: "ORY" },
    Offer { ..offer(10), date: time.Date { ..march_first, day: 2 } },
    Offer { ..offer(10), currency: "GBP" },
  ]
  expect lowest_price(others, to_paris) is none
  expect lowest_price(others + [offer(120)], to_paris) == 120
}
