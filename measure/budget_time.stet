// Times searches with a budget and without, for the same trips, and panics if one is slower with
// it. test/budget_time.sh builds and runs it.

import random
import unix { Process }
import ../rankjoin { Budget, Kind, Money, Offer, RankJoin, TripLimit }
import ../tests/suppliers { offer_to }

// Offer n of each list costs n cents.
fn priced_by_position(size: Int, destination: fn(Int) -> Int) -> List<Offer> {
  List.filled_by(size, at => offer_to(destination(at), at))
}

// Each list is handed in whole, as one page, before any trip is taken.
type Market {
  lists: List<List<Offer>>,
  is_closed: Bool = false,
  max_per_stay: TripLimit? = none,
  // This only applies to the search with the budget.
  max_offers: u32 = 0xffff_ffff,
}

fn random_market(size: Int, destinations: Int) -> Market {
  var rng = random.new(1)
  Market { lists: List.filled_by(3, _ => priced_by_position(size, _ => rng.below(destinations))) }
}

fn Market.totals(self, wanted: Int, budget: Budget?) -> List<Money> {
  max_offers = if budget is none { 0xffff_ffff } else { @max_offers }
  var join = RankJoin.new(max_offers, max_per_stay: @max_per_stay, budget: budget)
  var totals = List<Money>()
  for list in Kind.all {
    join.add_page(list, @lists[Int(list)])
    if @is_closed { join.close(list) }
  }

  while totals.size < wanted and join.step() is :trip(trip) { totals.push(trip.total) }
  totals
}

// In microseconds. It leaves out the time that other programs had the processor.
fn time_used() -> Int {
  :ok(user, system, _) = Process.resource_usage() else panic("the time used can't be read")
  user + system
}

// Returns the totals of the trips. `tolerance` is how much longer the budget may take, in percent.
// A machine may be busy, so the best times of at least three runs are compared, and a search is
// only too slow if it still is after thirty.
fn Market.check(self, name: Str, wanted: Int, budget: Budget, tolerance: Int = 10) -> List<Money> {
  var with_budget = Int.max_value(), without = Int.max_value(), runs = 0
  loop {
    start = time_used()
    found = @totals(wanted, budget)
    middle = time_used()
    expected = @totals(found.size, none)
    (with_budget, without) = (min(with_budget, middle - start), min(without, time_used() - middle))
    if found != expected { panic("the budget changed the trips") }

    runs += 1
    is_slower = with_budget * 100 > without * (100 + tolerance)
    if runs < if is_slower { 30 } else { 3 } { continue }
    Console.print("{name}: {with_budget} us with a budget of {budget}, and {without} without")
    if is_slower { panic("the budget made a search slower") }
    return found
  }
}

fn expect_trips(totals: [Money], count: Int, first: Money, last: Money) {
  if totals.size != count or totals.first() != first or totals.last() != last {
    panic("a search gave the wrong trips")
  }
}

fn long_lists() {
  market = random_market(200_000, 10_000_000)
  for budget in [Budget(1600), 1700, 1900] {
    expect_trips(market.check("long lists", 10, budget), 10, 281.85, 1560.11)
  }
}

fn very_long_lists() {
  market = random_market(3_000_000, 100_000_000)
  expect_trips(market.check("very long lists", 1000, 27_900), 363, 4143.77, 27_855.76)
}

fn few_flights() {
  lists = [100, 1_000_000, 1_000_000].map(size => priced_by_position(size, at => at))
  expect_trips(Market { lists, is_closed: true }.check("few flights", 10, 3.00), 10, 0, 0.27)
}

// Only 1,001 offers of each list are within the budget, and there's just room for those.
fn far_past_the_budget(max_per_stay: TripLimit?) {
  lists = List.filled(3, priced_by_position(1_000_000, at => at))
  market = Market { lists, max_per_stay, max_offers: 3003 }
  expect_trips(market.check("far past the budget", 1000, 10.00), 334, 0, 9.99)
}

// Tries budgets all the way up to the dearest offer. The lists may be short or long,
// and their offers may match often or hardly ever.
fn any_market(seed: u64) {
  var rng = random.new(seed)
  size = rng.between(100_000, 400_000)
  destinations = size * [1, 5, 50, 1000][rng.below(4)]
  lists = List.filled_by(3, _ => {
    priced_by_position(if rng.chance(0.2) { 100 } else { size }, _ => rng.below(destinations))
  })

  market = Market { lists, is_closed: rng.chance(0.5) }
  wanted = [10, 1000][rng.below(2)]
  for tenths in 1..=10 {
    budget = Budget(Money.units(size * tenths / 10 - rng.below(size / 10)))
    _ = market.check("market {seed}", wanted, budget, tolerance: 25)
  }
}

fn main() {
  for seed in 0..30 { any_market(u64(seed)) }

  long_lists()
  few_flights()
  far_past_the_budget(max_per_stay: none)
  far_past_the_budget(max_per_stay: 1)
  very_long_lists()
}
