// Takes every trip from three lists of 300,000 offers, and compares them with a full join. It does
// that twice, since a join that's given whole lists holds far more offers before it matches any.

import random
import time { Date }
import ../rankjoin { Kind, Money, Offer, RankJoin, Stay }
import ../tests/suppliers { search_to_end }

const list_size = 300_000

// An offer's id is its position.
fn random_list(seed: u64) -> List<Offer> {
  var rng = random.new(seed), offers = List<Offer>(), cents = 0
  for id in 0..list_size {
    cents += rng.below(3)
    start = Date { year: 2027, month: rng.between(1, 10), day: rng.between(1, 10) }
    end = Date { ..start, day: rng.between(20, 24) }
    stay = Stay { destination: u32(rng.below(400)), start, end }
    offers.push(Offer { id: u64(id), stay, price: Money.units(cents) })
  }

  offers
}

// A trip's total, and the ids of its flight, room and transfer.
type Row = (Money, u64, u64, u64)

fn full_join(lists: [List<Offer>]) -> List<Row> {
  rooms = lists[1].group_by(offer => offer.stay)
  transfers = lists[2].group_by(offer => offer.stay)
  var rows = List<Row>()
  for flight in lists[0] {
    for room in rooms.get(flight.stay) else continue {
      for transfer in transfers.get(flight.stay) else continue {
        rows.push((flight.price + room.price + transfer.price, flight.id, room.id, transfer.id))
      }
    }
  }

  rows.sorted()
}

fn rank_join(lists: [List<Offer>], given_whole: [Kind]) -> List<Row> {
  var join = RankJoin.new()
  for list in given_whole {
    join.add_page(list, lists[Int(list)])
    join.close(list)
  }

  search_to_end(edit join, lists, :drawn).map(trip => {
    if trip.stay != lists[0][Int(trip.flight.id)].stay { panic("a trip has the wrong stay") }
    (trip.total, trip.flight.id, trip.room.id, trip.transfer.id)
  })
}

fn main() {
  lists = Kind.all.map(kind => random_list(u64(Int(kind))))
  expected = full_join(lists)
  if expected.size < list_size { panic("the lists make too few trips to be a large test") }
  for count in [0, 2] {
    found = rank_join(lists, Kind.all[..count])
    if not found.map(row => row.0).is_sorted() { panic("the trips are out of order") }
    if found.sorted() != expected { panic("the trips aren't those of a full join") }
    Console.print("{found.size} trips agree")
  }
}
