// A booking page's search. Three made-up suppliers each have a billion offers, which they work out
// as they're asked, and the page wants the ten cheapest trips.

import random
import time { Date }
import ../rankjoin { Kind, Money, Offer, RankJoin, Stay }

// A stay's destination is a position in this list.
const cities: List<Text> = ["Athens", "Lisbon", "Naples", "Porto", "Seville", "Split", "Valletta"]
const offers_each = 1_000_000_000

type Supplier { rng: random.Rng, price: Money, sent: Int = 0 }

// Returns the next offer, which is never cheaper than the last, or none at the end of the list.
fn Supplier.next(edit self) -> Offer? {
  if @sent == offers_each { return none }
  @sent += 1
  @price += Money.units(@rng.below(40))
  start = Date { year: 2027, month: @rng.between(5, 9), day: @rng.between(1, 21) }
  end = Date { ..start, day: start.day + @rng.between(3, 7) }
  stay = Stay { destination: u32(@rng.below(cities.size)), start, end }
  Offer { id: u64(@sent), stay, price: @price }
}

fn main() {
  // These are in the order of Kind: flights, rooms and transfers.
  var suppliers = [
    Supplier { rng: random.new(1), price: 89.00 },
    Supplier { rng: random.new(2), price: 140.00 },
    Supplier { rng: random.new(3), price: 12.50 },
  ]

  var join = RankJoin.new()
  for _ in 0..10 {
    trip = join.next(list => suppliers[Int(list)].next()) else break
    Console.print(
      "{trip.total}  {cities[trip.stay.destination].pad_end(8)}  {trip.stay.start} to {trip.stay.end}"
        + "  flight {trip.flight.price}, room {trip.room.price}, transfer {trip.transfer.price}"
    )
  }

  for list in Kind.all {
    Console.print("Read {join.offers_read(list)} of {offers_each.with_commas()} {list.name}s")
  }
}
