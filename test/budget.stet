// Hands in pages that run far past the budget, and checks the answers and the room.

import ../rankjoin { Budget, Kind, Money, Offer, RankJoin, TripLimit }
import ../tests/suppliers { offer_to }

const list_size = 1_000_000

// Hands in the whole lists, and returns the totals of up to a thousand trips.
fn search(take join: RankJoin, lists: [List<Offer>]) -> List<Money> {
  for list in Kind.all {
    join.add_page(list, lists[Int(list)])
    if join.offers_read(list) != lists[Int(list)].size { panic("an offer wasn't counted") }
  }

  var totals = List<Money>()
  while totals.size < 1000 and join.step() is :trip(trip) { totals.push(trip.total) }
  totals
}

// The search with the budget only has room for the offers that are within it.
fn check(lists: [List<Offer>], budget: Budget, max_per_stay: TripLimit?) {
  within = u32(lists.sum(list => list.count(each => each.price <= budget)))
  all = search(RankJoin.new(max_per_stay: max_per_stay), lists)
  found = search(RankJoin.new(within, max_per_stay: max_per_stay, budget: budget), lists)
  if found != all.filter(total => total <= budget) { panic("a search gave the wrong trips") }
  Console.print("{found.size} trips are within the budget")
}

fn main() {
  lists = List.filled(3, List.filled_by(list_size, at => offer_to(at, at)))
  check(lists, 10.00, max_per_stay: none)
  check(lists, 10.00, max_per_stay: 1)
}
