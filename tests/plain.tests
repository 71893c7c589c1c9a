// The slow and obvious versions that the package is tested against. They call none of its code.

import ../rankjoin { Offer, Part, Stay, Trip }

// Returns every trip, cheapest first. The lists are the flights, the rooms and the transfers.
pub fn full_join(lists: [List<Offer>]) -> List<Trip> {
  var trips = List<Trip>()
  for flight in lists[0] {
    for room in lists[1] {
      if room.stay != flight.stay { continue }
      for transfer in lists[2] {
        if transfer.stay != flight.stay { continue }
        trips.push(Trip {
          stay: flight.stay,
          total: flight.price + room.price + transfer.price,
          flight: Part { id: flight.id, price: flight.price },
          room: Part { id: room.id, price: room.price },
          transfer: Part { id: transfer.id, price: transfer.price },
        })
      }
    }
  }

  trips.sorted_by(trip => trip.total)
}

// The id of an offer that hasn't been read, but might come.
pub const imagined: u64 = 0xffff_ffff_ffff_ffff

// Returns the trips that unread offers could make, cheapest first. It imagines the worst: that each
// open list goes on with an offer for every stay, and gets no dearer.
pub fn possible_trips(lists: [List<Offer>], is_closed: [Bool], stays: [Stay]) -> List<Trip> {
  var longer = copy lists
  for index, list in lists {
    if is_closed[index] { continue }
    price = list.last()?.price else 0
    for stay in stays { longer[index].push(Offer { id: imagined, stay, price }) }
  }

  full_join(longer).filter(trip => ids(trip).has(imagined))
}

pub fn ids(trip: Trip) -> [u64; 3] { [trip.flight.id, trip.room.id, trip.transfer.id] }

// Whether two lists have the same trips in the same price order. Only ties may be swapped.
pub fn same_ranking(a: [Trip], b: [Trip]) -> Bool {
  a.map(trip => trip.total) == b.map(trip => trip.total) and by_ids(a) == by_ids(b)
}

fn by_ids(trips: [Trip]) -> List<Trip> {
  trips.sorted_by(trip => (trip.flight.id, trip.room.id, trip.transfer.id))
}
