// Whole searches, through the calls that a user has.

import random
import ../rankjoin { Kind, Money, Offer, OutOfOrder, Problem, RankJoin, Trip, TripLimit }
import ./plain { full_join, same_ranking }
import ./samples { Arrival, empty_lists, offer }
import ./suppliers { Suppliers, offer_to }

fn Suppliers.cheapest(edit self, count: Int = Int.max_value(), seed: u64 = 0) -> List<Trip> {
  var join = RankJoin.new(seed: seed)
  @draw_trips(edit join, count)
}

fn random_lists(seed: u64) -> List<List<Offer>> {
  var rng = random.new(seed), lists = empty_lists()
  stays = rng.between(10, 100)
  for edit list in lists {
    var cents = rng.below(1000)
    widest_rise = rng.between(1, 50)
    for id in 0..rng.below(80) {
      cents += rng.below(widest_rise)
      list.push(offer(id, rng.below(stays), cents))
    }
  }

  lists
}

test "the trips are those of a full join" (arrivals: List<Arrival>) {
  var lists = empty_lists()
  for arrival in arrivals { _ = arrival.add_to(edit lists) }
  var suppliers = Suppliers { lists }
  expect same_ranking(suppliers.cheapest(), full_join(lists))
}

test "the trips are those of a full join, on longer and uneven lists" (seed: u64) {
  var suppliers = Suppliers { lists: random_lists(seed) }
  expect same_ranking(suppliers.cheapest(), full_join(suppliers.lists))
}

test "the seed doesn't even change the order of ties" (seed: u64) {
  var rng = random.new(seed)
  lists = List.filled_by(3, _ => List.filled_by(400, id => offer(id, rng.below(500), id / 40)))
  var plain = Suppliers { lists }, seeded = Suppliers { lists }
  expect plain.cheapest() == seeded.cheapest(seed: seed)
}

test "the trips are the same when the lists come in pages" (seed: u64) {
  lists = random_lists(seed)
  var rng = random.new(seed), join = RankJoin.new(seed: seed), trips = List<Trip>()
  loop {
    match join.step() {
      :trip(trip) => trips.push(trip)
      :needs(list) => {
        rest = lists[Int(list)][join.offers_read(list)..]
        page = rest.first_items(rng.below(40))
        join.add_page(list, page)
        if page.size == rest.size { join.close(list) }
      }
      :done => break
    }
  }

  expect same_ranking(trips, full_join(lists))
}

test "a page is checked within itself, and against the page before" {
  var join = RankJoin.new()
  join.add_page(:room, [offer(0, 0, 100), offer(1, 0, 200)])
  (prices, position) = each(([199, 300], 2), ([300, 299], 3))
  expect join.add_page(:room, prices.map(cents => offer(2, 0, cents))) fails :out_of_order(_)
  expect join.step() fails :out_of_order(OutOfOrder { list: :room, .. })
  expect join.offers_read(:room) == position
}

test "disorder is found wherever it is in a long page" {
  position = each(1, 63, 64, 255, 256, 999)
  var page = List.filled_by(1000, id => offer(id, id, 100 + id)), join = RankJoin.new()
  page[position].price = Money.units(98 + position)
  expect join.add_page(:room, page) fails :out_of_order(_)
  expect join.offers_read(:room) == position
  expect join.add_page(:room, page[position + 1..] + [offer(0, 0, 5000)]) fails :out_of_order(_)
}

test "ten trips are found in lists that never end" {
  var join = RankJoin.new(), drawn = [0; 3]
  for n in 0..10 {
    trip = join.next(kind => {
      at = drawn[Int(kind)]
      drawn[Int(kind)] += 1
      offer(at, at, at * 100)
    })

    expect trip?.total.units == n * 300
  }

  // The tenth costs 27, and until a list reaches that, it could complete the first stay for less.
  expect drawn == [28, 28, 28]
}

test "equal prices don't make it read on" {
  var suppliers = Suppliers { lists: List.filled(3, List.filled_by(1000, id => offer(id, 0, 50))) }
  expect suppliers.cheapest(8).size == 8
  expect suppliers.drawn == [2, 2, 2]
}

test "a list whose prices climb steeply is hardly read" {
  var suppliers = Suppliers {
    lists: [
      List.filled_by(1000, id => offer(id, id, id * 1000)),
      List.filled_by(1000, id => offer(id, 50 - id % 51, id)),
      List.filled_by(1000, id => offer(id, 50 - id % 51, id)),
    ],
  }

  expect suppliers.cheapest(1)[0].total == 1.00
  expect suppliers.drawn == [2, 51, 51]
}

test "an empty list ends the search" {
  var suppliers = Suppliers { lists: List.filled(3, List.filled_by(1000, id => offer(id, 0, id))) }
  suppliers.lists[each(0..3)].clear()
  expect suppliers.cheapest().is_empty()
  expect suppliers.drawn.all(count => count <= 1)
}

test "a list that goes out of order fails the search" {
  var suppliers = Suppliers {
    lists: [[offer(1, 0, 100)], [offer(2, 0, 300), offer(3, 0, 200)], [offer(4, 0, 100)]],
  }

  expect suppliers.cheapest() fails :out_of_order(OutOfOrder { list: :room, position: 1, .. })
}

test "a search that has stopped still takes an empty page and a closing, and nothing else" {
  var join = RankJoin.new()
  report = Problem.out_of_order(OutOfOrder {
    list: :room,
    position: 1,
    id: 0,
    price: 199,
    previous_price: 200,
  })

  expect join.add_page(:room, [offer_to(0, 200_00), offer_to(0, 199_00)]) fails report
  join.add_page(:flight, [])
  join.add_page(:room, [])
  join.close(:room)
  expect join.step() fails report
  expect join.lowest_possible() fails report
  expect join.add(:flight, offer_to(0, 100_00)) fails report
  expect Kind.all.map(list => Int(join.offers_read(list))) == [0, 1, 0]
}

test "a page that's handed in twice gives its trips twice" {
  (max_per_stay, count) = each((none, 2), (some(TripLimit(1)), 1))
  var join = RankJoin.new(max_per_stay: max_per_stay)
  for _ in 0..2 { join.add_page(:flight, [offer(7, 0, 100_00)]) }
  join.add(:room, offer(1, 0, 200_00))
  join.add(:transfer, offer(2, 0, 10_00))
  for list in Kind.all { join.close(list) }
  for _ in 0..count {
    expect join.step() is :trip(trip) and trip.total == 310 and trip.flight.id == 7
  }

  expect join.step() == :done
}

test "a page that runs out of room stops the search, even if a trip was certain" {
  var join = RankJoin.new(max_offers: 3)
  join.add(:flight, offer_to(0, 100_00))
  join.add(:transfer, offer_to(0, 10_00))
  expect join.add_page(:room, [offer_to(0, 200_00), offer_to(0, 201_00)]) fails :too_many_offers(3)
  expect join.offers_read(:room) == 1
  expect join.step() fails :too_many_offers(3)
}

data Unreachable {}

test "a search can go on after a supplier has failed" (seed: u64) {
  var suppliers = Suppliers { lists: random_lists(seed) }, rng = random.new(seed)
  var join = RankJoin.new(), trips = List<Trip>()
  loop {
    found = join.next(kind => if rng.chance(0.3) {
      fail Unreachable {}
    } else {
      suppliers.draw(kind)
    }) catch Unreachable(_) {
      continue
    }

    trips.push(found else break)
  }

  expect same_ranking(trips, full_join(suppliers.lists))
}
