// Searches that limit the trips for each destination and each stay.

import sim
import tasks
import ../rankjoin { Kind, Money, OutOfOrder, RankJoin, TripLimit }
import ./plain { Options, is_right_answer }
import ./samples { new_join, offer }
import ./suppliers { Way }
import ./whole_search { all_trips, lisbon_1, lisbon_2, naples, priced, random_search, totals }

test "with no limits, every trip is given" {
  expect totals(Options {}) == [310, 314, 317, 321, 322, 337, 373]
}

test "a full destination has no more trips, on any dates" {
  expect totals(Options { per_destination: 1 }) == [310, 337, 373]
  expect totals(Options { per_destination: 2, per_stay: 5 }) == [310, 314, 337, 373]
}

test "a full stay has no more trips, but other dates there do" {
  expect totals(Options { per_stay: 1 }) == [310, 322, 337, 373]
}

test "a trip that's passed over doesn't count toward its destination's limit" {
  expect totals(Options { per_destination: 3, per_stay: 2 }) == [310, 314, 322, 337, 373]
}

test "the highest limits pass over nothing" {
  most = Int.max_value()
  expect totals(Options { per_destination: most, per_stay: most }).size == 7
}

test "a limit below one is refused" {
  sim.allow_panics(1)
  (most, is_for_stay) = (each(0, -1), each(false, true))
  expect TripLimit.of(most) is none
  expect tasks.isolated(() => {
    _ = if is_for_stay {
      RankJoin.new(max_per_stay: most)
    } else {
      RankJoin.new(max_per_destination: most)
    }
  }) fails tasks.StopReport { reason: :panic, .. }
}

test "billions of trips are passed over at once" {
  list = priced(List.filled(2000, (lisbon_1, 1)) + [(naples, 50)])
  trips = all_trips(List.filled(3, list), Options { per_stay: 3 }, each(Way.all))
  expect trips.map(trip => trip.total) == [3, 3, 3, 150]
}

// Has a trip to Lisbon and one to Naples, with all three lists open, and has given the first.
fn after_lisbon(options: Options) -> RankJoin {
  var join = new_join(options)
  join.add_page(:flight, priced([(lisbon_1, 100), (naples, 120)]))
  join.add_page(:room, priced([(lisbon_1, 200), (naples, 205)]))
  join.add_page(:transfer, priced([(lisbon_1, 10), (naples, 12)]))
  expect join.step() is :trip(trip) and trip.total == 310
  join
}

test "a full stay doesn't hold up the next trip" {
  var join = after_lisbon(Options { per_destination: 1 })
  expect join.lowest_possible() == Money(337)
  expect join.step() is :trip(trip) and trip.total == 337

  var unlimited = after_lisbon(Options {})
  expect unlimited.lowest_possible() == Money(312)
  expect unlimited.step() == :needs(:transfer)
}

test "the search is done once a closed list has only full stays" {
  var join = after_lisbon(Options { per_destination: 1 })
  expect join.step() is :trip(_)
  join.close(:flight)
  expect join.lowest_possible() is none and join.step() == :done
  expect not join.is_closed(:room) and not join.is_closed(:transfer)
}

test "offers for a full stay are read and checked for order, but need no room" {
  var join = RankJoin.new(max_offers: 6, max_per_destination: 1)
  for (list, cents) in [(Kind.flight, 100_00), (:room, 200_00), (:transfer, 10_00)] {
    join.add(list, offer(0, lisbon_1, cents))
  }

  expect join.step() is :trip(first) and first.total == 310
  join.add_page(:room, priced(List.filled(1000, (lisbon_2, 200))))
  expect join.offers_read(:room) == 1001

  for (list, cents) in [(Kind.flight, 120_00), (:room, 205_00), (:transfer, 12_00)] {
    join.add(list, offer(1, naples, cents))
  }

  expect join.step() is :trip(second) and second.total == 337
  expect join.add(:room, offer(7, lisbon_1, 204_99)) fails :out_of_order(OutOfOrder {
    list: :room,
    position: 1002,
    id: 7,
    price: 204.99,
    previous_price: 205,
  })
}

test "the trips are a full join's, less those for full stays, whatever the seed" (seed: u64) {
  (lists, options) = random_search(seed)
  for way in Way.all {
    trips = all_trips(lists, options, way)
    expect is_right_answer(trips, lists, options)
    expect all_trips(lists, options, way, seed) == trips
  }
}
