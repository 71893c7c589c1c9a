// Searches that stop at the traveler's budget.

import sim
import tasks
import ../rankjoin { Budget, Kind, Money, RankJoin }
import ./plain { Limits }
import ./samples { offer }
import ./whole_search { Way, all_trips, lisbon_1, naples, priced, totals }

test "trips are given up to and including the budget" {
  expect totals(Limits { budget: 321 }) == [310, 314, 317, 321]
  expect totals(Limits { budget: 320.99 }) == [310, 314, 317]
  expect totals(Limits { budget: 309.99 }) == []
  expect totals(Limits { budget: 1000 }) == [310, 314, 317, 321, 322, 337, 373]
}

test "a budget works with a limit for each destination" {
  expect totals(Limits { per_destination: 1, budget: 340 }) == [310, 337]
}

// Has a flight to Lisbon and a room in Naples, which cost 300 together.
fn with_no_transfer(budget: Budget) -> RankJoin {
  var join = RankJoin.new(budget: budget)
  join.add(:flight, offer(0, lisbon_1, 100_00))
  join.add(:room, offer(0, naples, 200_00))
  join
}

test "the search is done once the next trip would be over the budget, with every list open" {
  var join = with_no_transfer(299.99)
  expect join.lowest_possible() is none and join.step() == :done
  expect join.next(_ => panic("a supplier was asked")) is none
  expect Kind.all.all(list => not join.is_closed(list))
}

test "the search goes on while the next trip could cost exactly the budget" {
  var join = with_no_transfer(300)
  expect join.lowest_possible() == Money(300) and join.step() is :needs(_)
}

test "a budget ends a search of endless lists whose only destination is full" {
  var join = RankJoin.new(max_per_destination: 1, budget: 500), drawn = [0; 3]
  for expected in [some(Money(3)), none] {
    trip = join.next(list => {
      drawn[Int(list)] += 1
      offer(0, lisbon_1, drawn[Int(list)] * 100)
    })

    expect trip?.total == expected
  }

  expect drawn.sum() == 501 and Kind.all.sum(list => Int(join.offers_read(list))) == 501
}

test "a budget of zero allows a trip that's free" {
  free = offer(0, lisbon_1, 0)
  trips =
    all_trips([[free, offer(1, lisbon_1, 1)], [free], [free]], Limits { budget: 0 }, each(Way.all))
  expect trips.map(trip => trip.total) == [0]
}

test "a budget may be above the highest price, and is exact there" {
  dearest = priced([(lisbon_1, 1_000_000_000_000_000)])
  (cents, count) =
    each((299_999_999_999_999_999, 0), (300_000_000_000_000_000, 1), (Int.max_value(), 1))

  limits = Limits { budget: Budget(Money.units(cents)) }
  expect all_trips(List.filled(3, dearest), limits, each(Way.all)).size == count
}

test "a budget below zero is refused" {
  sim.allow_panics(1)
  amount = Money.units(each(-1, Int.min_value()))
  expect Budget.of(amount) is none
  expect tasks.isolated(() => { _ = RankJoin.new(budget: amount) }) fails tasks.StopReport {
    reason: :panic,
    ..,
  }
}
