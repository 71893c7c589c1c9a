// Runs the join and the plain one side by side on generated searches, and compares every answer.

import random
import time { Date }
import ../rankjoin { Budget, Kind, Money, Offer, RankJoin, Stay, TripLimit }
import ./plain { Options }
import ./plain_join { PlainJoin }
import ./samples { new_join, stay_number }

// A few stays are on odd dates: backward, a year or more long, or at the ends of the calendar.
fn any_stay(number: Int) -> Stay {
  stay = stay_number(number)
  match number % 61 {
    7 => Stay { ..stay, start: stay.end, end: stay.start }
    8 => Stay { ..stay, end: Date { ..stay.end, year: 2028 } }
    9 => Stay { ..stay, end: Date { ..stay.start, year: 2028 } }
    10 => Stay { ..stay, start: Date { year: 0, month: 1, day: 1 } }
    11 => Stay {
      destination: 0xffff_ffff - stay.destination,
      start: Date { year: 9999, month: 12, day: 1 },
      end: Date { year: 9999, month: 12, day: 31 },
    }
    else => stay
  }
}

// Some lists pass 2^32 cents on the way, some are far above it, and a few go out of order.
fn any_list(edit rng: random.Rng, size: Int, stays: Int) -> List<Offer> {
  widest_rise = [1, 2, 3, 50][rng.below(4)]
  var offers = List<Offer>()
  var cents = match rng.below(12) {
    0 => (1 << 32) - rng.below(size + 1) * widest_rise / 2
    1 => 1 << 56
    else => rng.below(1000)
  }

  for _ in 0..size {
    cents += rng.below(widest_rise)
    offers.push(Offer {
      id: rng.next(),
      stay: any_stay(rng.below(stays)),
      price: Money.units(cents),
    })
  }

  if size > 0 and rng.below(20) == 0 { offers[rng.below(size)].price = 0 }
  offers
}

type Rivals { lists: List<List<Offer>>, join: RankJoin, plain: PlainJoin }

// Gives both joins up to `count` of a list's offers, or closes it if it has none left.
fn Rivals.supply(edit self, list: Kind, count: Int) {
  page = @lists[Int(list)][@join.offers_read(list)..].first_items(count)
  for offer in page { @plain.add(list, offer) }
  match page {
    [] => {
      @plain.close(list)
      @join.close(list)
    }
    [offer] => @join.add(list, offer)
    else => @join.add_page(list, page)
  }
}

fn Rivals.step(edit self, page_size: Int) {
  step = @join.step()
  expect @plain.follow(step)
  if step is :needs(list) { @supply(list, page_size) }
}

data Unreachable {}

// The join has to draw from the lists that the plain one needs, until the supplier fails.
fn Rivals.next(edit self, draws: Int) {
  var left = draws
  trip = @join.next(list => {
    expect @plain.problem is none and @plain.follow(:needs(list))
    if left == 0 { fail Unreachable {} }
    left -= 1
    offer = @lists[Int(list)].get(@plain.offers_read[Int(list)])
    if offer is some(found) { @plain.add(list, found) } else { @plain.close(list) }
    offer
  }) catch Unreachable(_) {
    return
  }

  expect @plain.follow(if trip is some(found) { :trip(found) } else { :done })
}

// Makes one call of any sort, and returns false once the search is over.
fn Rivals.act(edit self, edit rng: random.Rng, page_size: Int) -> Bool {
  list = Kind.all[rng.below(3)]
  match rng.below(8) {
    0 => if not @join.is_closed(list) { @supply(list, rng.between(1, page_size)) }
    1 | 2 => @step(1)
    3 => @step(rng.between(1, page_size))
    else => @next(rng.below(page_size))
  }

  expect @plain.problem is none and @join.lowest_possible() == @plain.lowest_possible()
  @plain.lowest_possible() is not none
}

// It's within a cent of what one, two or three of the offers cost, so that lists often pass it.
fn any_budget(edit rng: random.Rng, lists: [List<Offer>]) -> Budget {
  var cents = rng.between(-1, 1)
  for list in lists {
    if rng.chance(0.7) { cents += rng.choice(list)?.price.units else 0 }
  }

  Budget(Money.units(cents.abs()))
}

fn compare(
  seed: u64,
  longest_list: Int,
  calls: Int,
  take options: Options = Options {},
  has_budget: Bool = false,
) {
  var rng = random.new(seed)
  stays = 1 + longest_list * [1, 3, 10, 100][rng.below(4)] / 10
  lists = List.filled_by(3, _ => any_list(edit rng, rng.between(0, longest_list), stays))
  max_offers = if rng.chance(0.4) { u32(rng.below(longest_list * 2)) } else { 0xffff_ffff }
  if has_budget { options.budget = any_budget(edit rng, lists) }
  var rivals = Rivals {
    lists,
    join: new_join(options, max_offers, rng.next()),
    plain: PlainJoin.new(max_offers, options),
  }

  for _ in 0..calls {
    goes_on = rivals.act(edit rng, 2 + longest_list / 20) catch problem {
      expect problem == rivals.plain.problem
      false
    }

    for list in Kind.all {
      expect rivals.join.offers_read(list) == rivals.plain.offers_read[Int(list)]
    }

    // Pages can still come once the budget has ended a search.
    if not goes_on and (not has_budget or rivals.plain.problem is not none) { break }
  }
}

test "every answer is the plain join's, on short lists" (seed: u64) { compare(seed, 30, 200) }

test "every answer is the plain join's, on lists of hundreds" (seed: u64) {
  compare(seed, 400, 300)
}

test "every answer is the plain join's, on lists of thousands" {
  set_time_limit(120s)
  compare(u64(each(0..12)), 5000, 1500)
}

// At least one of the two is set.
fn any_limits(seed: u64) -> Options {
  var rng = random.new(~seed)
  per_destination = TripLimit.of(rng.below(6))
  Options { per_destination, per_stay: TripLimit.of(rng.between(Int(per_destination is none), 3)) }
}

test "with limits, every answer is the plain join's, on short lists" (seed: u64) {
  compare(seed, 30, 200, any_limits(seed))
}

test "with limits, every answer is the plain join's, on lists of hundreds" (seed: u64) {
  set_time_limit(120s)
  compare(seed, 400, 300, any_limits(seed))
}

test "with limits, every answer is the plain join's, on lists of thousands" {
  set_time_limit(120s)
  seed = u64(each(0..8))
  compare(seed, 3000, 1000, any_limits(seed))
}

fn compare_with_budget(seed: u64, longest_list: Int, calls: Int) {
  for options in [Options {}, any_limits(seed)] {
    compare(seed, longest_list, calls, options, has_budget: true)
  }
}

test "with a budget, every answer is the plain join's, on short lists" (seed: u64) {
  compare_with_budget(seed, 30, 200)
}

test "with a budget, every answer is the plain join's, on lists of hundreds" (seed: u64) {
  set_time_limit(120s)
  compare_with_budget(seed, 400, 300)
}

test "with a budget, every answer is the plain join's, on lists of thousands" {
  set_time_limit(120s)
  compare_with_budget(u64(each(0..8)), 3000, 1000)
}
