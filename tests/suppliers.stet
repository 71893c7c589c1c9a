// Feeds a join from lists in memory. It isn't a .tests file, so that test/'s programs can use it
// too.

import time { Date }
import ../rankjoin { Kind, Money, Offer, RankJoin, Stay, Trip }

// Its id is its destination. Offers all have the same dates, unless they're given another `day`.
pub fn offer_to(destination: Int, cents: Int, day: Int = 0) -> Offer {
  start = Date.from_day_number(day)
  stay = Stay { destination: u32(destination), start, end: start }
  Offer { id: u64(destination), stay, price: Money.units(cents) }
}

// Both fields are indexed by Kind.
pub data Suppliers { lists: List<List<Offer>>, drawn: [Int; 3] = [0; 3] }

// It panics if a list is asked again after it has said that it has no more.
pub fn Suppliers.draw(edit self, list: Kind) -> Offer? {
  at = @drawn[Int(list)]
  if at > @lists[Int(list)].size { panic("a closed list was asked for more") }
  @drawn[Int(list)] += 1
  @lists[Int(list)].get(at)
}

// Takes up to `count` trips by `next`.
pub fn Suppliers.draw_trips(
  edit self,
  edit join: RankJoin,
  count: Int = Int.max_value(),
) -> List<Trip> {
  var trips = List<Trip>()
  while trips.size < count and join.next(list => @draw(list)) is some(trip) { trips.push(trip) }
  trips
}

// How the offers get to the join.
pub type Way = drawn | singly | in_pages | all_at_once

// Returns all the trips that are left. Each list goes on from where the join has read to.
pub fn search_to_end(
  edit join: RankJoin,
  lists: [List<Offer>],
  way: Way,
  page_size: Int = 3,
) -> List<Trip> {
  if way == :drawn {
    var suppliers = Suppliers { lists: copy lists }
    for list in Kind.all { suppliers.drawn[Int(list)] = join.offers_read(list) }
    return suppliers.draw_trips(edit join)
  }

  if way == :all_at_once {
    for list in Kind.all {
      join.add_page(list, lists[Int(list)][join.offers_read(list)..])
    }
  }

  var trips = List<Trip>()
  loop {
    match join.step() {
      :trip(trip) => trips.push(trip)
      :needs(list) => match lists[Int(list)][join.offers_read(list)..] {
        [] => join.close(list)
        [first, ..] if way == :singly => join.add(list, first)
        rest => join.add_page(list, rest.first_items(page_size))
      }
      :done => return trips
    }
  }
}
