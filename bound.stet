// Tracks the threshold, which is the least that a trip could cost if it uses an unread offer.
//
// An unread offer costs at least as much as the last one read from its list. Its two partners are
// either a pair that's already known to match, or one known offer and another unread one. (Three
// unread offers can't beat that.) Some way for the lists to go on reaches each of those sums, so no
// higher bound is safe. The textbook bound, which adds the other lists' first prices whether or not
// they match, is lower and so reads further.
//
// In a search with limits, the known offers and pairs are only those of stays that aren't full.

import ./history { Listing, next_listing, offers_of }
import ./rankjoin { Budget, Kind, Money, Offer, Price }

// The price of something that can't be had. It's above every real total, and three of it still fit
// in a Money, so the sums need no special cases.
internal const unavailable: Money = 20_000_000_000_000_000

type LowerBound = Money where 0 <= it <= unavailable

// What's known about one list.
type Progress {
  offers_read: Size = 0,
  // No offer in the list costs less than this, unless it can't be in a trip that the limits allow.
  cheapest_offer: LowerBound = 0,
  // No unread offer in the list costs less than this.
  unread_offer: LowerBound = 0,
  // No two matching offers that were read from the other two lists cost less than this together,
  // unless their stay is full, one of them is over the budget, or this list has ended.
  partners: LowerBound,
}
  claim @cheapest_offer <= @unread_offer

// `lists` is indexed by Kind.
internal type Bound { lists: [Progress; 3] }

// No trip with an unread offer costs less than `total`, and reading this list could raise that.
internal data Threshold { total: Money, list: Kind }

// A threshold, which may be unavailable, and how many offers its list can give at its last price
// before it's another list's turn.
internal data Turn { total: Money, list: Kind, offers: Int }

// It starts as if it knew of pairs that are just over the budget, so that no time goes into finding
// a dearer one.
internal fn Bound.new(budget: Budget) -> Bound {
  partners = if budget < unavailable { budget + 0.01 } else { unavailable }
  Bound { lists: [Progress { partners }; 3] }
}

internal fn Bound.offers_read(self, kind: Kind) -> Size { @lists[Int(kind)].offers_read }

internal fn Bound.is_closed(self, kind: Kind) -> Bool {
  @lists[Int(kind)].unread_offer == unavailable
}

// For an open list, returns the last price that was read, or 0 if none was.
internal fn Bound.last_price(self, kind: Kind) -> Money { @lists[Int(kind)].unread_offer }

// Returns the least that two matching offers of the other kinds cost. If no two match within the
// budget, it's either over the budget or unavailable.
internal fn Bound.cheapest_pair(self, missing: Kind) -> Money { @lists[Int(missing)].partners }

// Whether an unread offer of one kind, with any offer of another, could beat their cheapest pair.
internal fn Bound.could_pair(self, unread: Kind, other: Kind, missing: Kind) -> Bool {
  @last_price(unread) + @lists[Int(other)].cheapest_offer < @cheapest_pair(missing)
}

// Records a list's next offers, given the prices of the first and the last.
internal inline fn Bound.record_offers(
  edit self,
  kind: Kind,
  count: Size,
  first: Price,
  last: Price,
) {
  require count > 0, @last_price(kind) <= first <= last

  edit list = @lists[Int(kind)]
  list.unread_offer = last
  if list.offers_read == 0 { list.cheapest_offer = first }
  list.offers_read += count
}

internal inline fn Bound.record_offer(edit self, kind: Kind, price: Price) {
  @record_offers(kind, 1, price, price)
}

// Records two offers that match, and that would make a trip with one of the missing kind.
internal fn Bound.record_pair(edit self, missing: Kind, a: Price, b: Price) {
  edit list = @lists[Int(missing)]
  list.partners = min(list.partners, a + b)
}

// Forgets the offers and pairs that it had, and takes the cheapest that still count, if any do. An
// unread offer always counts, since it could be for a new destination.
internal fn Bound.set_cheapest(edit self, kind: Kind, offer: Money?, partners: Money?) {
  edit list = @lists[Int(kind)]
  list.cheapest_offer = min(offer else unavailable, list.unread_offer)
  list.partners = partners else unavailable
}

internal fn Bound.close(edit self, kind: Kind) {
  edit list = @lists[Int(kind)]
  list.unread_offer = unavailable
  if list.offers_read == 0 { list.cheapest_offer = unavailable }
}

// Returns none if no unread offer could be part of a trip.
internal inline fn Bound.threshold(self) -> Threshold? {
  claim every prospect: Prospect {
    if @allows(prospect) {
      result is some(threshold) and threshold.total <= prospect.total()
    }
  }

  claim if result is some(threshold) { not @is_closed(threshold.list) }

  turn = @turn()
  if turn.total < unavailable { Threshold { total: turn.total, list: turn.list } } else { none }
}

// If several lists hold the bound down equally, it names the one that has been read least. Reading
// just one of them could go on through a long run of equal prices, when the other would end it.
internal inline fn Bound.turn(self) -> Turn {
  claim if result.total < unavailable { not @is_closed(result.list) }

  total = min(
    @lowest_with_unread(:flight),
    min(@lowest_with_unread(:room), @lowest_with_unread(:transfer)),
  )

  (flight, room, transfer) = (@rank(:flight, total), @rank(:room, total), @rank(:transfer, total))
  first = min(flight, min(room, transfer))
  second = max(min(flight, room), min(max(flight, room), transfer))
  list = if first == flight { Kind.flight } else if first == room { :room } else { :transfer }
  Turn { total, list, offers: (second - first + 3) / 4 }
}

// The list with the lowest rank is read next, and each offer raises its rank by 4. Ranks are
// numbers so that comparing them takes no branch, which would often be mispredicted.
inline fn Bound.rank(self, kind: Kind, total: Money) -> Int {
  Int(@lowest_with_unread(kind) != total) * (1 << 60) + @offers_read(kind) * 4 + Int(kind)
}

// The least that a trip could cost if its offer of this kind is unread.
inline fn Bound.lowest_with_unread(self, kind: Kind) -> Money {
  (one, other) = kind.partners()
  (own, a, b) = (@lists[Int(kind)], @lists[Int(one)], @lists[Int(other)])
  with_another_unread = min(a.cheapest_offer + b.unread_offer, a.unread_offer + b.cheapest_offer)
  own.unread_offer + min(own.partners, with_another_unread)
}

// The claims are written in terms of these definitions, which are never compiled.

// Whether the list has no more offers within the budget, because it's closed or has gone past it.
internal spec fn Bound.has_ended(self, kind: Kind, budget: Money) -> Bool {
  @is_closed(kind) or @last_price(kind) > budget
}

// Whether it has the right count and last price for each list.
internal spec fn Bound.describes(self, history: [Listing]) -> Bool {
  (every each in history { each.offer.price <= @last_price(each.kind) })
    and (every kind: Kind { @describes_list(kind, history) })
}

spec fn Bound.describes_list(self, kind: Kind, history: [Listing]) -> Bool {
  list = offers_of(history, kind)
  @offers_read(kind) == list.size
    and (@is_closed(kind) or @last_price(kind) == (list.last()?.price else 0))
}

// Whether each list's cheapest offer is its first, as it is until `set_cheapest` is called.
internal spec fn Bound.has_first_prices(self, history: [Listing]) -> Bool {
  (every each in history { @cheapest_offer(each.kind) <= each.offer.price }) and every kind: Kind {
    list = offers_of(history, kind)
    list.size == 0 or @cheapest_offer(kind) == list[0].price
  }
}

internal spec fn Bound.cheapest_offer(self, kind: Kind) -> Money {
  @lists[Int(kind)].cheapest_offer
}

// Whether each list is just where it was.
internal spec fn Bound.has_read_as_far_as(self, before: Bound) -> Bool {
  every kind: Kind {
    @offers_read(kind) == before.offers_read(kind) and @last_price(kind) == before.last_price(kind)
  }
}

// Whether it only differs from `before` in having cheaper pairs.
internal spec fn Bound.has_prices_of(self, before: Bound) -> Bool {
  every kind: Kind {
    @offers_read(kind) == before.offers_read(kind)
      and @cheapest_offer(kind) == before.cheapest_offer(kind)
      and @last_price(kind) == before.last_price(kind)
      and @cheapest_pair(kind) <= before.cheapest_pair(kind)
  }
}

internal proof fn Bound.describes_next(
  self,
  before: Bound,
  history: [Listing],
  kind: Kind,
  offer: Offer,
) {
  require before.describes(history), before.last_price(kind) <= offer.price
  require every other: Kind {
    other == kind or @lists[Int(other)] == before.lists[Int(other)]
  }

  require @offers_read(kind) == before.offers_read(kind) + 1, @last_price(kind) == offer.price
  require @cheapest_offer(kind)
    == if before.offers_read(kind) == 0 { offer.price } else { before.cheapest_offer(kind) }
  claim @describes(history + [next_listing(history, kind, offer)])
  claim if before.has_first_prices(history) {
    @has_first_prices(history + [next_listing(history, kind, offer)])
  }
}

// An offer at its list's last price doesn't move the threshold.
internal proof fn Bound.keeps_its_total(self, before: Bound) {
  require every kind: Kind {
    @cheapest_offer(kind) == before.cheapest_offer(kind)
      and @last_price(kind) == before.last_price(kind)
      and @cheapest_pair(kind) == before.cheapest_pair(kind)
  }

  claim @turn().total == before.turn().total
}

// Whether it only differs from `before` in that this list has now ended.
internal spec fn Bound.has_only_ended(
  self,
  before: Bound,
  kind: Kind,
  history: [Listing],
  budget: Money,
) -> Bool {
  (every each in history {
    @cheapest_offer(each.kind) == before.cheapest_offer(each.kind)
  })
    and every other: Kind {
      @has_ended(other, budget) == (other == kind or before.has_ended(other, budget))
        and @cheapest_offer(other) >= before.cheapest_offer(other)
        and @last_price(other) >= before.last_price(other)
        and @cheapest_pair(other) == before.cheapest_pair(other)
    }
}

// Whether two offers are of one kind, or no unread offer could complete them, or they cost at least
// the cheapest pair that it has for their kinds.
internal spec fn Bound.has_pair_within(self, a: Listing, b: Listing, budget: Money) -> Bool {
  missing = third_kind(a.kind, b.kind)
  a.kind == b.kind
    or @has_ended(missing, budget)
    or @cheapest_pair(missing) <= a.offer.price + b.offer.price
}

// Whether each cheapest pair that it has within the budget is the sum of two matching offers.
internal spec fn Bound.has_real_pairs(self, history: [Listing], budget: Money) -> Bool {
  every missing: Kind {
    @cheapest_pair(missing) > budget or is_real_pair(history, missing, @cheapest_pair(missing))
  }
}

internal spec fn is_real_pair(history: [Listing], missing: Kind, total: Money) -> Bool {
  total == unavailable or any a in history {
    any b in history {
      a.kind != b.kind
        and third_kind(a.kind, b.kind) == missing
        and a.offer.stay == b.offer.stay
        and a.offer.price + b.offer.price == total
    }
  }
}

internal spec fn third_kind(a: Kind, b: Kind) -> Kind {
  if a != :flight and b != :flight {
    :flight
  } else if a != :room and b != :room {
    :room
  } else {
    :transfer
  }
}

// A trip that might turn up. Both fields are indexed by Kind.
internal data Prospect { prices: [Price; 3], is_unread: [Bool; 3] }

internal spec fn Prospect.total(self) -> Money { @prices[0] + @prices[1] + @prices[2] }

// Whether the trip has an unread offer, and agrees with all that has been recorded.
internal spec fn Bound.allows(self, trip: Prospect) -> Bool {
  (trip.is_unread[0] or trip.is_unread[1] or trip.is_unread[2])
    and @allows_offer(trip, 0, 1, 2)
    and @allows_offer(trip, 1, 0, 2)
    and @allows_offer(trip, 2, 0, 1)
}

spec fn Bound.allows_offer(self, trip: Prospect, own: Int, a: Int, b: Int) -> Bool {
  require 0 <= own < 3, 0 <= a < 3, 0 <= b < 3

  list = @lists[own]
  if not trip.is_unread[own] { return trip.prices[own] >= list.cheapest_offer }
  trip.prices[own] >= list.unread_offer
    and (trip.is_unread[a] or trip.is_unread[b] or trip.prices[a] + trip.prices[b] >= list.partners)
}
