// Trips, and the offers that suppliers make for them.
import json { Json }
import time

pub type Money = Decimal(2)

// The upper limit only keeps totals from overflowing.
pub type Price = Money where 0 < it <= 1_000_000_000_000

// At 100, every page could be empty, and every bargain a misprice.
pub type Percent = Int where 0 <= it <= 99

// What a sample search asks for. Prices in two currencies can't be compared, so the currency is
// part of the trip.
pub data Trip is Json { from: Text, to: Text, date: time.Date, currency: Text }

pub data Offer is Json { from: Text, to: Text, date: time.Date, currency: Text, price: Price }

// Suppliers also offer nearby airports and dates, which aren't the trip that was asked for.
fn Offer.is_for(self, trip: Trip) -> Bool {
  @from == trip.from and @to == trip.to and @date == trip.date and @currency == trip.currency
}

spec fn trip_of(offer: Offer) -> Trip {
  Trip { from: offer.from, to: offer.to, date: offer.date, currency: offer.currency }
}

// Returns the lowest price that's offered for exactly this trip.
pub fn lowest_price(offers: [Offer], trip: Trip) -> Price? {
  claim if result is some(price) {
    any offer in offers { trip_of(offer) == trip and offer.price == price }
  }

  claim every offer in offers {
    if trip_of(offer) == trip { result is some(price) and price <= offer.price }
  }

  offers.filter(offer => offer.is_for(trip)).min_by(offer => offer.price)?.price
}
