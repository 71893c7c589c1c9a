// The words that the claims use for the offers that a join has accepted. None of this is compiled.

import ./rankjoin { Kind, Money, Offer, Part, Stay, Trip }

// An offer as it came from its list. Its number is its place in the history, which tells apart two
// offers that are otherwise the same.
internal spec data Listing { number: Int, kind: Kind, offer: Offer }

// Three offers that might make a trip.
internal spec data Choice { flight: Listing, room: Listing, transfer: Listing }

// Whether they're one of each kind, for the same destination and dates.
internal spec fn Choice.is_trip(self) -> Bool {
  @flight.kind == :flight
    and @room.kind == :room
    and @transfer.kind == :transfer
    and @room.offer.stay == @flight.offer.stay
    and @transfer.offer.stay == @flight.offer.stay
}

internal spec fn Choice.total(self) -> Money {
  @flight.offer.price + @room.offer.price + @transfer.offer.price
}

// Whether a full join of the history would have it.
internal spec fn Choice.is_trip_in(self, history: [Listing]) -> Bool {
  @is_trip() and @flight.is_in(history) and @room.is_in(history) and @transfer.is_in(history)
}

// Whether the trip has these offers' stay, ids and prices, and their sum.
internal spec fn Choice.is_shown_by(self, trip: Trip) -> Bool {
  trip.stay == @flight.offer.stay
    and trip.total == @total()
    and @flight.is_shown_by(trip.flight)
    and @room.is_shown_by(trip.room)
    and @transfer.is_shown_by(trip.transfer)
}

spec fn Listing.is_shown_by(self, part: Part) -> Bool {
  part.id == @offer.id and part.price == @offer.price
}

internal spec fn Listing.is_in(self, history: [Listing]) -> Bool {
  0 <= @number < history.size and history[@number] == self
}

internal spec fn next_listing(history: [Listing], kind: Kind, offer: Offer) -> Listing {
  Listing { number: history.size, kind, offer }
}

internal spec fn offers_of(history: [Listing], kind: Kind) -> [Offer] {
  history.filter(each => each.kind == kind).map(each => each.offer)
}

// Whether there's an offer of this kind for the stay, within the budget.
internal spec fn has_offer(listings: [Listing], kind: Kind, stay: Stay, budget: Money) -> Bool {
  any each in listings {
    each.kind == kind and each.offer.stay == stay and each.offer.price <= budget
  }
}

internal spec fn count_for_destination(trips: [Choice], destination: u32) -> Int {
  trips.count(each => each.flight.offer.stay.destination == destination)
}

internal spec fn count_for_stay(trips: [Choice], stay: Stay) -> Int {
  trips.count(each => each.flight.offer.stay == stay)
}

// Whether no list's prices fall.
internal spec fn is_in_order(history: [Listing]) -> Bool {
  every j in 0..history.size {
    every i in 0..j {
      if history[i].kind == history[j].kind { history[i].offer.price <= history[j].offer.price }
    }
  }
}

// Whether `now` is `before` and then a page of one list's offers.
internal spec fn is_followed_by(
  before: [Listing],
  now: [Listing],
  kind: Kind,
  page: [Offer],
) -> Bool {
  now.size == before.size + page.size
    and (every i in 0..before.size { now[i] == before[i] })
    and (every i in before.size..now.size {
      now[i].kind == kind and now[i].offer == page[i - before.size]
    })
}
