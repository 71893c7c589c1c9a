// Keeps what the bound of a search with limits falls back on when a stay fills: the cheapest offer
// of each kind, and the cheapest pair of each two kinds, among the stays that aren't full.
//
// A stay's first offer of a kind is its cheapest, so each stay is in each heap at most once. A full
// stay is only removed once it comes to the top, and so filling a destination needs no search.

import ./quota { Quota }
import ./rankjoin { Kind, Money, Stay }

// Both are indexed by Kind. `pairs` is for the two kinds other than its index.
internal data Floors { offers: [CheapestStays; 3], pairs: [CheapestStays; 3] }

internal fn Floors.new() -> Floors {
  Floors { offers: [CheapestStays {}; 3], pairs: [CheapestStays {}; 3] }
}

// This has to follow each trip that fills a stay.
internal fn Floors.pass_over_full(edit self, quota: Quota) {
  for kind in Kind.all {
    @offers[Int(kind)].pass_over_full(quota)
    @pairs[Int(kind)].pass_over_full(quota)
  }
}

type PricedStay { price: Money, stay: Stay }

internal type CheapestStays { heap: Heap<PricedStay> = Heap() }

internal fn CheapestStays.add(edit self, stay: Stay, price: Money) {
  @heap.push(PricedStay { price, stay }, is_cheaper)
}

internal fn CheapestStays.lowest(self) -> Money? { @heap.peek()?.price }

fn CheapestStays.pass_over_full(edit self, quota: Quota) {
  while @heap.peek() is some(first) and quota.is_full(first.stay) { @heap.pop(is_cheaper) }
}

fn is_cheaper(a: PricedStay, b: PricedStay) -> Bool { a.price < b.price }
