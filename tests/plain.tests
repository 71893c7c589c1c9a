// The slow and obvious versions that the package is tested against. They call none of its code.

import ../rankjoin { Offer, Part, Trip }

// Returns every trip, cheapest first. The lists are the flights, the rooms and the transfers.
pub fn full_join(lists: [List<Offer>]) -> List<Trip> {
  var trips = List<Trip>()
  for flight in lists[0] {
    for room in lists[1] {
      if room.stay != flight.stay { continue }
      for transfer in lists[2] {
        if transfer.stay != flight.stay { continue }
        trips.push(Trip {
          stay: flight.stay,
          total: flight.price + room.price + transfer.price,
          flight: Part { id: flight.id, price: flight.price },
          room: Part { id: room.id, price: room.price },
          transfer: Part { id: transfer.id, price: transfer.price },
        })
      }
    }
  }

  trips.sorted_by(trip => trip.total)
}

// Whether two lists have the same trips in the same price order. Only ties may be swapped.
pub fn same_ranking(a: [Trip], b: [Trip]) -> Bool {
  a.map(trip => trip.total) == b.map(trip => trip.total) and by_ids(a) == by_ids(b)
}

fn by_ids(trips: [Trip]) -> List<Trip> {
  trips.sorted_by(trip => (trip.flight.id, trip.room.id, trip.transfer.id))
}
