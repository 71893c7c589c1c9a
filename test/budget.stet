// Hands in pages that run far past the budget, and checks the answers, the room and the time.

import ../rankjoin { Budget, Kind, Money, Offer, RankJoin, TripLimit }
import ../tests/suppliers { offer_to }

const list_size = 1_000_000

// Hands in the whole lists, and returns the totals of up to a thousand trips.
fn search(take join: RankJoin, lists: [List<Offer>]) -> List<Money> {
  for list in Kind.all {
    join.add_page(list, lists[Int(list)])
    if join.offers_read(list) != lists[Int(list)].size { panic("an offer wasn't counted") }
  }

  var totals = List<Money>()
  while totals.size < 1000 and join.step() is :trip(trip) { totals.push(trip.total) }
  totals
}

// The search with the budget only has room for the offers that are within it. The best of three
// times is taken, and twice as long is allowed, since a machine may be busy.
fn check(name: Str, lists: [List<Offer>], budget: Budget, max_per_stay: TripLimit? = none) {
  within = u32(lists.sum(list => list.count(each => each.price <= budget)))
  var without = 1h, with_budget = 1h
  for _ in 0..3 {
    start = Clock.monotonic()
    all = search(RankJoin.new(max_per_stay: max_per_stay), lists)
    middle = Clock.monotonic()
    found = search(RankJoin.new(within, max_per_stay: max_per_stay, budget: budget), lists)
    with_budget = min(with_budget, Clock.monotonic() - middle)
    without = min(without, middle - start)
    if found != all.filter(total => total <= budget) { panic("a search gave the wrong trips") }
  }

  Console.print("{name}: {with_budget} with the budget, and {without} without")
  if with_budget > without * 2 { panic("the budget made a search slower") }
}

fn main() {
  lists = List.filled(3, List.filled_by(list_size, at => offer_to(at, at)))
  check("long pages", lists, 10.00)
  check("long pages, with a limit", lists, 10.00, 1)
}
