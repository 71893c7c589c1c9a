// A rank join with no tricks, for the real one to be compared with call by call. It files every
// offer in a Map, lists every trip at once, and calls none of the package's code.

import ../rankjoin { Kind, Money, Offer, OutOfOrder, Part, Problem, Stay, Step, Trip }
import ./plain { Options }

// The arrays are indexed by Kind. `cheapest_pair` is for the two kinds other than its index.
pub type PlainJoin {
  max_offers: u32,
  options: Options,
  given: List<Trip> = [],
  by_stay: Map<Stay, List<List<Part>>>,
  // The trips that haven't been released or passed over, and their totals.
  trips: Set<Trip>,
  totals: Heap<Money>,
  kept: Int = 0,
  pub readonly offers_read: [Int; 3] = [0; 3],
  pub readonly is_closed: [Bool; 3] = [false; 3],
  is_past_budget: [Bool; 3] = [false; 3],
  last_price: [Money; 3] = [0; 3],
  // These leave out the stays that are full.
  cheapest_offer: [Money?; 3] = [none; 3],
  cheapest_pair: [Money?; 3] = [none; 3],
  pub readonly problem: Problem? = none,
}

pub fn PlainJoin.new(max_offers: u32, options: Options) -> PlainJoin {
  PlainJoin { max_offers, options, by_stay: Map(), trips: Set(), totals: Heap() }
}

// An offer that's refused sets `problem`.
pub fn PlainJoin.add(edit self, list: Kind, offer: Offer) {
  own = Int(list)
  if @problem is not none { return }
  if offer.price < @last_price[own] {
    @problem = :out_of_order(OutOfOrder {
      list,
      position: @offers_read[own],
      id: offer.id,
      price: offer.price,
      previous_price: @last_price[own],
    })

    return
  }

  if not @options.can_afford(offer.price) { @is_past_budget[own] = true }
  if @is_past_budget[own] {
    @last_price[own] = offer.price
    @offers_read[own] += 1
    return
  }

  edit parts = @by_stay.get_or_insert(offer.stay, [[], [], []])
  is_allowed = @options.allow(offer.stay, @given)
  is_lacking = others(own).any(other => {
    (@is_closed[other] or @is_past_budget[other]) and parts[other].is_empty()
  })

  is_kept = is_allowed and not is_lacking
  if is_kept and @kept == @max_offers {
    @problem = :too_many_offers(@max_offers)
    return
  }

  if is_allowed { lower(edit @cheapest_offer[own], offer.price) }
  @last_price[own] = offer.price
  @offers_read[own] += 1
  if not is_kept { return }

  @kept += 1
  parts[own].push(Part { id: offer.id, price: offer.price })
  for other in others(own) {
    pair = offer.price + (parts[other].first() else continue).price
    lower(edit @cheapest_pair[3 - own - other], pair)
  }

  for trip in trips_with_last(offer.stay, parts, own) {
    @trips.add(trip)
    @totals.push(trip.total, (a, b) => a < b)
  }
}

pub fn PlainJoin.close(edit self, list: Kind) { @is_closed[Int(list)] = true }

// Returns whether this is a right step, and takes it. Of trips that tie, any can be next.
pub fn PlainJoin.follow(edit self, step: Step) -> Bool {
  if @lowest_possible() is none { return step == :done }
  if @threshold() is some((total, list)) and total < (@totals.peek() else total + 1) {
    return step == :needs(list)
  }

  total = @totals.pop((a, b) => a < b) else return false
  :trip(trip) = step else return false
  is_known = @trips.has(trip)
  _ = @trips.swap_remove(trip)
  if (@options.per_destination else @options.per_stay) is not none { @given.push(trip) }
  if not @options.allow(trip.stay, @given) { @forget_full_stays(trip.stay.destination) }
  is_known and trip.total == total
}

// Removes the destination's full stays, and works everything out again from those that are left.
fn PlainJoin.forget_full_stays(edit self, destination: u32) {
  @by_stay.retain((stay, _) => stay.destination != destination or @options.allow(stay, @given))
  @trips.retain(trip => @by_stay.has(trip.stay))
  @totals = Heap.of(@trips.map(trip => trip.total), (a, b) => a < b)
  (@cheapest_offer, @cheapest_pair) = ([none; 3], [none; 3])
  for _, parts in @by_stay {
    for own in 0..3 {
      price = (parts[own].first() else continue).price
      lower(edit @cheapest_offer[own], price)
      for other in others(own) {
        lower(
          edit @cheapest_pair[3 - own - other],
          price + (parts[other].first() else continue).price,
        )
      }
    }
  }
}

fn lower(edit lowest: Money?, price: Money) { lowest = min(price, lowest else price) }

pub fn PlainJoin.lowest_possible(self) -> Money? {
  lowest = try [@threshold()?.0, @totals.peek()].filter_map(total => total).min()
  if @options.can_afford(lowest) { lowest } else { none }
}

// The least that a trip with an unread offer could cost, and the least read list that could have
// it.
fn PlainJoin.threshold(self) -> (Money, Kind)? {
  var ways = List<(Money, Int, Int)>()
  for own in 0..3 {
    if @is_closed[own] { continue }
    if @cheapest_pair[own] is some(pair) {
      ways.push((@last_price[own] + pair, @offers_read[own], own))
    }

    for unread in others(own) {
      third = 3 - own - unread
      if @is_closed[unread] or (@is_closed[third] and @cheapest_offer[third] is none) { continue }
      total =
        @last_price[own] + @last_price[unread] + (@cheapest_offer[third] else @last_price[third])
      ways.push((total, @offers_read[own], own))
    }
  }

  (total, _, own) = try ways.min()
  (total, Kind.all[own])
}

fn others(own: Int) -> [Int; 2] { [(own + 1) % 3, (own + 2) % 3] }

// Returns the stay's trips that use its last offer of one kind.
fn trips_with_last(stay: Stay, parts: [List<Part>], own: Int) -> List<Trip> {
  var trips = List<Trip>(), from = [0; 3]
  from[own] = parts[own].size - 1
  for f in from[0]..parts[0].size {
    for r in from[1]..parts[1].size {
      for t in from[2]..parts[2].size {
        (flight, room, transfer) = (parts[0][f], parts[1][r], parts[2][t])
        total = flight.price + room.price + transfer.price
        trips.push(Trip { stay, total, flight, room, transfer })
      }
    }
  }

  trips
}
