// Searches that stop at the traveler's budget.

import sim
import tasks
import ../rankjoin { Budget, Kind, Money, Offer, OutOfOrder, RankJoin, TripLimit }
import ./plain { Options, is_right_answer }
import ./samples { new_join, offer }
import ./suppliers { Way, offer_to, search_to_end }
import ./whole_search { all_trips, lisbon_1, naples, porto, priced, random_search, totals }

test "trips are given up to and including the budget" {
  expect totals(Options { budget: 321 }) == [310, 314, 317, 321]
  expect totals(Options { budget: 320.99 }) == [310, 314, 317]
  expect totals(Options { budget: 309.99 }) == []
  expect totals(Options { budget: 1000 }) == [310, 314, 317, 321, 322, 337, 373]
}

test "a budget works with a limit for each destination" {
  expect totals(Options { per_destination: 1, budget: 340 }) == [310, 337]
}

// Has a flight to Lisbon and a room in Naples, which cost 300 together.
fn with_no_transfer(budget: Budget) -> RankJoin {
  var join = RankJoin.new(budget: budget)
  join.add(:flight, offer(0, lisbon_1, 100_00))
  join.add(:room, offer(0, naples, 200_00))
  join
}

test "the search is done once the next trip would be over the budget, with every list open" {
  var join = with_no_transfer(299.99)
  expect join.lowest_possible() is none and join.step() == :done
  expect join.next(_ => panic("a supplier was asked")) is none
  expect Kind.all.all(list => not join.is_closed(list))
}

test "the search goes on while the next trip could cost exactly the budget" {
  var join = with_no_transfer(300)
  expect join.lowest_possible() == Money(300) and join.step() is :needs(_)
}

test "a budget ends a search of endless lists whose only destination is full" {
  var join = RankJoin.new(max_per_destination: 1, budget: 500), drawn = [0; 3]
  for expected in [some(Money(3)), none] {
    trip = join.next(list => {
      drawn[Int(list)] += 1
      offer(0, lisbon_1, drawn[Int(list)] * 100)
    })

    expect trip?.total == expected
  }

  expect drawn.sum() == 501 and Kind.all.sum(list => Int(join.offers_read(list))) == 501
}

test "a budget of zero allows a trip that's free" {
  free = offer(0, lisbon_1, 0)
  trips =
    all_trips([[free, offer(1, lisbon_1, 1)], [free], [free]], Options { budget: 0 }, each(Way.all))
  expect trips.map(trip => trip.total) == [0]
}

test "a budget may be above the highest price, and is exact there" {
  dearest = priced([(lisbon_1, 1_000_000_000_000_000)])
  (cents, count) =
    each((299_999_999_999_999_999, 0), (300_000_000_000_000_000, 1), (Int.max_value(), 1))

  options = Options { budget: Budget(Money.units(cents)) }
  expect all_trips(List.filled(3, dearest), options, each(Way.all)).size == count
}

test "a budget below zero is refused" {
  sim.allow_panics(1)
  amount = Money.units(each(-1, Int.min_value()))
  expect Budget.of(amount) is none
  expect tasks.isolated(() => { _ = RankJoin.new(budget: amount) }) fails tasks.StopReport {
    reason: :panic,
    ..,
  }
}

// Hands in offers as a page, or else one at a time.
fn hand_in(edit join: RankJoin, list: Kind, offers: [Offer]) {
  if each(false, true) {
    join.add_page(list, offers)
  } else {
    for each_offer in offers { join.add(list, each_offer) }
  }
}

// Keeps at most three offers, and has had one flight within its budget and a thousand that aren't.
fn past_the_budget() -> RankJoin {
  var join = new_join(Options { per_stay: each(none, some(TripLimit(2))), budget: 400 }, 3)
  too_dear = List.filled(1000, offer(1, lisbon_1, 400_01))
  hand_in(edit join, :flight, [offer(0, lisbon_1, 100_00)] + too_dear)
  join
}

test "offers over the budget are read but need no room, and their list stays open" {
  var join = past_the_budget()
  expect join.offers_read(:flight) == 1001 and not join.is_closed(:flight)

  join.add(:room, offer(2, lisbon_1, 200_00))
  join.add(:transfer, offer(3, lisbon_1, 10_00))
  expect join.step() is :trip(trip) and trip.total == 310
  expect join.lowest_possible() == Money(310) and join.step() is :needs(:room | :transfer)

  // There's no room left, and a later page needs none.
  hand_in(edit join, :flight, priced([(lisbon_1, 500), (naples, 600)]))
  expect join.offers_read(:flight) == 1003

  join.close(:room)
  join.close(:transfer)
  expect join.lowest_possible() is none and join.step() == :done and not join.is_closed(:flight)
}

test "a list that's past the budget can be closed, and closed again" {
  var join = RankJoin.new(budget: 400)
  hand_in(edit join, :flight, priced([(lisbon_1, 100)]) + [offer(1, naples, 400_01)])
  for _ in 0..2 { join.close(:flight) }
  join.add(:room, offer(2, lisbon_1, 200_00))
  join.add(:transfer, offer(3, lisbon_1, 10_00))
  expect join.step() is :trip(trip) and trip.total == 310
  expect join.lowest_possible() == Money(310)

  join.close(:room)
  join.close(:transfer)
  expect join.step() == :done
}

// The backlog only holds an offer that costs less than 42,949,672.95.
test "a budget is exact around the highest price that can be held" {
  amounts = [Money(42_949_672.94), 42_949_672.95, 42_949_672.96]
  (price, budget) = (each(amounts), each(amounts))
  var join = RankJoin.new(budget: Budget(budget))
  for list in [Kind.room, :transfer] { join.add(list, offer(0, lisbon_1, 0)) }
  join.add(:flight, offer(0, naples, 0))
  hand_in(edit join, :flight, [offer(1, lisbon_1, price.units)])
  for list in Kind.all { join.close(list) }
  if price <= budget { expect join.step() is :trip(trip) and trip.total == price }
  expect join.step() == :done
}

test "disorder past the budget is still reported" {
  var join = past_the_budget()
  late = offer(7, lisbon_1, each(100_00, 499_99))
  expect hand_in(edit join, :flight, [offer(6, naples, 500_00), late]) fails :out_of_order(
    OutOfOrder { list: :flight, position: 1002, id: 7, price: late.price, previous_price: 500 }
  )

  expect join.step() fails :out_of_order(_)
}

test "an offer that costs exactly the budget is kept" {
  free = priced([(lisbon_1, 0)])
  trips = all_trips([priced([(lisbon_1, 400)]), free, free], Options { budget: 400 }, each(Way.all))
  expect trips.map(trip => trip.total) == [400]
}

test "an offer over the budget needs no room when it's drawn" {
  var join = RankJoin.new(max_offers: 0, budget: 400)
  expect join.next(_ => offer(0, lisbon_1, 400_01)) is none
  expect Kind.all.map(list => Int(join.offers_read(list))) == [1, 0, 0]
}

test "the trips are a full join's, as far as the budget, whatever the seed" (seed: u64) {
  (lists, limits) = random_search(seed)
  budget = Budget(Money.units(Int(seed % 60)))
  for options in [Options { budget }, Options { ..limits, budget }] {
    for way in Way.all {
      trips = all_trips(lists, options, way)
      expect is_right_answer(trips, lists, options)
      expect all_trips(lists, options, way, seed) == trips
    }
  }
}

test "an offer over the budget ends the search at once, if its list only had full stays" {
  var join = RankJoin.new(max_per_destination: 1, budget: 400)
  for list in Kind.all { join.add(list, offer(0, lisbon_1, 1_00)) }
  expect join.step() is :trip(_) and join.lowest_possible() == Money(3)

  hand_in(edit join, each(Kind.all), [offer(1, naples, 400_01)])
  expect join.lowest_possible() is none and join.step() == :done
}

// Only the last of its 200,000 offers is for a destination that has a flight.
fn mostly_unreachable(cents: Int) -> List<Offer> {
  List.filled_by(199_999, at => offer_to(1000 + at, cents)) + [offer_to(0, cents)]
}

test "a search doesn't run out of room for stays that a list past the budget lacks" {
  set_time_limit(120s)
  flights = List.filled_by(100, at => offer_to(at, 100_00)) + [offer_to(100, 400_01)]
  lists = [flights, mostly_unreachable(200_00), mostly_unreachable(10_00)]
  var join = new_join(Options { per_stay: each(none, some(TripLimit(1))), budget: 400 }, 1000)
  trips = search_to_end(edit join, lists, each(Way.drawn, :in_pages), page_size: 256)
  expect trips.map(trip => trip.total) == [310]
  expect Kind.all.map(list => Int(join.offers_read(list))) == [101, 200_000, 200_000]
  expect not join.is_closed(:flight)
}

fn with_room_for_three() -> RankJoin {
  new_join(Options { per_stay: each(none, some(TripLimit(2))), budget: 400 }, 3)
}

// The only flight to Naples is over the budget, and there's none to Porto.
fn hand_in_flights(edit join: RankJoin) {
  hand_in(edit join, :flight, [offer(0, lisbon_1, 100_00), offer(1, naples, 400_01)])
}

test "a list that's past the budget lacks each stay for which it had no offer within it" {
  var join = with_room_for_three()
  hand_in_flights(edit join)
  hand_in(edit join, :room, priced([(naples, 150), (porto, 160), (lisbon_1, 200)]))
  hand_in(edit join, :transfer, priced([(porto, 5), (naples, 6), (lisbon_1, 10)]))
  expect join.step() is :trip(trip) and trip.total == 310
  expect join.lowest_possible() == Money(310) and join.step() is :needs(:room | :transfer)
}

test "offers that were kept before a list went past the budget go on counting" {
  var join = with_room_for_three()
  hand_in(edit join, :room, priced([(naples, 150), (porto, 160)]))
  hand_in_flights(edit join)
  expect hand_in(edit join, :room, priced([(lisbon_1, 200)])) fails :too_many_offers(3)
}

test "disorder is still reported in every list once one is past the budget" {
  var join = RankJoin.new(budget: 400)
  hand_in_flights(edit join)
  (list, offers, at) = each(
    (Kind.room, priced([(porto, 160), (porto, 150)]), 1),
    (Kind.flight, priced([(naples, 400)]), 2),
  )

  expect hand_in(edit join, list, offers) fails :out_of_order(_)
  expect join.step() fails :out_of_order(OutOfOrder { list, position: at, .. })
}
