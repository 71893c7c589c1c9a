// The slow and obvious versions that the package is tested against. They call none of its code.

import ../rankjoin { Budget, Money, Offer, Part, Stay, Trip, TripLimit }

// Returns every trip, cheapest first. The lists are the flights, the rooms and the transfers.
pub fn full_join(lists: [List<Offer>]) -> List<Trip> {
  var trips = List<Trip>()
  for flight in lists[0] {
    for room in lists[1] {
      if room.stay != flight.stay { continue }
      for transfer in lists[2] {
        if transfer.stay != flight.stay { continue }
        trips.push(Trip {
          stay: flight.stay,
          total: flight.price + room.price + transfer.price,
          flight: Part { id: flight.id, price: flight.price },
          room: Part { id: room.id, price: room.price },
          transfer: Part { id: transfer.id, price: transfer.price },
        })
      }
    }
  }

  trips.sorted_by(trip => trip.total)
}

// What a traveler can ask of a search: its two limits, and its budget.
pub data Options {
  per_destination: TripLimit? = none,
  per_stay: TripLimit? = none,
  budget: Budget? = none,
}

pub fn Options.can_afford(self, amount: Money) -> Bool { amount <= (@budget else amount) }

// Whether a stay may have another trip, after those that have been given.
pub fn Options.allow(self, stay: Stay, given: [Trip]) -> Bool {
  for_destination = given.count(trip => trip.stay.destination == stay.destination)
  for_stay = given.count(trip => trip.stay == stay)
  for_destination != @per_destination and for_stay != @per_stay
}

// Whether going down the full join, and passing over each trip whose stay is full, can give these
// trips before it passes the budget. The order of ties can decide which stays fill, so it follows
// the order that was found.
pub fn is_right_answer(found: [Trip], lists: [List<Offer>], options: Options) -> Bool {
  var left = full_join(lists).filter(trip => options.can_afford(trip.total))
  for at, trip in found {
    if not left.has(trip) or trip.total != left[0].total { return false }
    left.retain(other => other != trip and options.allow(other.stay, found[..at + 1]))
  }

  left.is_empty()
}

// The id of an offer that hasn't been read, but might come.
pub const imagined: u64 = 0xffff_ffff_ffff_ffff

// Returns the trips that unread offers could make, cheapest first. It imagines the worst: that each
// open list goes on with an offer for every stay, and gets no dearer.
pub fn possible_trips(lists: [List<Offer>], is_closed: [Bool], stays: [Stay]) -> List<Trip> {
  var longer = copy lists
  for index, list in lists {
    if is_closed[index] { continue }
    price = list.last()?.price else 0
    for stay in stays { longer[index].push(Offer { id: imagined, stay, price }) }
  }

  full_join(longer).filter(trip => ids(trip).has(imagined))
}

pub fn ids(trip: Trip) -> [u64; 3] { [trip.flight.id, trip.room.id, trip.transfer.id] }

// Whether two lists have the same trips in the same price order. Only ties may be swapped.
pub fn same_ranking(a: [Trip], b: [Trip]) -> Bool {
  a.map(trip => trip.total) == b.map(trip => trip.total) and by_ids(a) == by_ids(b)
}

fn by_ids(trips: [Trip]) -> List<Trip> {
  trips.sorted_by(trip => (trip.flight.id, trip.room.id, trip.transfer.id))
}
