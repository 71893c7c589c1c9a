// Keeps what the bound of a search with limits falls back on when a stay fills: the cheapest offer
// of each kind, and the cheapest pair of each two kinds, among the stays that aren't full.
//
// A stay's first offer of a kind is its cheapest, so each stay is in each heap at most once. A full
// stay is only removed once it comes to the top, and so filling a destination needs no search.

part proofs/cheapest

import ./bound { third_kind }
import ./offer_table { OfferTable }
import ./quota { Quota }
import ./rankjoin { Kind, Money, Price, Stay }

// Both are indexed by Kind. `pairs` is for the two kinds other than its index.
internal type Cheapest { offers: [CheapestGroups; 3], pairs: [CheapestGroups; 3] }

internal fn Cheapest.new() -> Cheapest {
  Cheapest { offers: [CheapestGroups {}; 3], pairs: [CheapestGroups {}; 3] }
}

internal fn Cheapest.offer(self, kind: Kind) -> Money? { @offers[Int(kind)].lowest() }

internal fn Cheapest.pair(self, missing: Kind) -> Money? { @pairs[Int(missing)].lowest() }

internal fn Cheapest.record_offer(edit self, kind: Kind, group: u32, price: Price) {
  claim @keeps_all_of(old self) and @has_offer(kind, group, price)

  @offers[Int(kind)].add(group, price)
}

internal fn Cheapest.record_pair(edit self, missing: Kind, group: u32, total: Money) {
  claim @keeps_all_of(old self) and @has_pair(missing, group, total)

  @pairs[Int(missing)].add(group, total)
}

// This has to follow each trip that fills a stay.
internal fn Cheapest.pass_over_full(edit self, table: OfferTable, quota: Quota) {
  proved require @covers(table, quota)
  claim @covers(table, quota)

  for kind in Kind.all {
    invariant @covers(table, quota)

    @offers[Int(kind)].pass_over_full(table, quota)
    @pairs[Int(kind)].pass_over_full(table, quota)
  }
}

type PricedGroup { price: Money, group: u32 }

type CheapestGroups { heap: Heap<PricedGroup> = Heap() }
  claim is_heap(@heap.items(), is_cheaper)

fn CheapestGroups.add(edit self, group: u32, price: Money) {
  claim @has_within(group, price) and @keeps_all_of(old self)

  @heap.push(PricedGroup { price, group }, is_cheaper)
}

fn CheapestGroups.lowest(self) -> Money? {
  claim every each in @heap.items() { result is some(lowest) and lowest <= each.price }

  @heap.peek()?.price
}

fn CheapestGroups.pass_over_full(edit self, table: OfferTable, quota: Quota) {
  claim @keeps_allowed_of(old self, table, quota)

  while @heap.peek() is some(first) and quota.is_full(table.stay(first.group)) {
    @heap.pop(is_cheaper)
  }
}

fn is_cheaper(a: PricedGroup, b: PricedGroup) -> Bool { a.price < b.price }

// Other modules' claims are written in terms of this definition, which is never compiled.

// Whether each filed offer and each pair of them is in its heap at no more than its price, unless
// its stay is full.
internal spec fn Cheapest.covers(self, table: OfferTable, quota: Quota) -> Bool {
  opaque

  every a in 0..table.entries.size {
    every b in 0..table.entries.size {
      if table.entries[a].group == table.entries[b].group and not quota.fills(table.stay_of(a)) {
        @has_both(table, a, b)
      }
    }
  }
}
