import random
import sim
import tasks
import ./tests/plain { Options, full_join, ids, imagined, possible_trips }
import ./tests/samples { Arrival, empty_lists, new_join, offer, stay_number }

test "a trip waits until no unread offer could beat it" {
  var join = RankJoin.new()
  join.add(:flight, offer(1, 0, 100_00))
  join.add(:room, offer(2, 1, 50_00))
  join.add(:room, offer(3, 0, 80_00))
  join.add(:transfer, offer(4, 0, 10_01))

  // A flight and a transfer for the cheaper room could still come.
  expect join.step() == :needs(:flight)
  join.add(:flight, offer(5, 2, 129_99))
  expect join.step() == :needs(:transfer)
  join.add(:transfer, offer(6, 2, 10_02))
  expect join.step() == :trip(Trip {
    stay: stay_number(0),
    total: 190.01,
    flight: Part { id: 1, price: 100 },
    room: Part { id: 3, price: 80 },
    transfer: Part { id: 4, price: 10.01 },
  })
}

test "totals are exact at the highest prices" {
  var join = RankJoin.new()
  for kind in Kind.all {
    join.add(kind, offer(0, 0, 100_000_000_000_000_000 - Int(kind)))
  }

  expect join.step() is :trip(trip) and trip.total == 2_999_999_999_999_999.97
}

test "a price that's negative or too high can't be made" {
  expect Price.of(Money.units(each(-1, 100_000_000_000_000_001))) is none
}

test "a list that goes out of order by a cent is reported, and stops the join" {
  list = each(Kind.all)
  var join = RankJoin.new()
  for kind in Kind.all { join.add(kind, offer(1, 0, 500)) }
  join.add(list, offer(2, 0, 500))

  problem =
    Problem.out_of_order(OutOfOrder { list, position: 2, id: 3, price: 4.99, previous_price: 5 })

  expect join.add(list, offer(3, 1, 499)) fails problem
  expect join.step() fails problem
  expect join.lowest_possible() fails problem
  expect join.add(each(Kind.all), offer(4, 0, 900)) fails problem
  for kind in Kind.all { join.close(kind) }
  expect join.step() fails problem
  expect "{problem}"
    == "the {list.name} list is out of order at position 2: offer 3 costs 4.99, after one at 5.00"
}

test "an offer that there's no room for stops the join" {
  var join = RankJoin.new(max_offers: 3)
  for kind in Kind.all { join.add(kind, offer(1, 0, 500)) }
  expect join.add(:room, offer(2, 0, 500)) fails :too_many_offers(3)
  expect join.step() fails :too_many_offers(3)
  expect "{Problem.too_many_offers(3)}" == "the join can't keep more than 3 offers (max_offers)"
}

test "an offer isn't kept if a list was closed without a match for it" {
  var join = RankJoin.new(max_offers: 4)
  join.add(:flight, offer(1, 0, 100))
  join.add(:transfer, offer(2, 1, 100))
  join.close(:flight)
  for stay in 1..100 { join.add(:room, offer(3, stay, 100)) }
  expect join.offers_read(:room) == 99

  join.add(:room, offer(4, 0, 100))
  join.add(:transfer, offer(5, 0, 100))
  expect join.step() is :trip(trip) and ids(trip) == [1, 4, 5]

  // That makes exactly four.
  var full = copy join
  expect full.add(:room, offer(6, 0, 100)) fails :too_many_offers(4)

  // It needs no room, but its price is still checked.
  join.add(:room, offer(6, 7, 100))
  expect join.add(:room, offer(7, 7, 99)) fails :out_of_order(_)
}

test "adding to a closed list panics, and isn't mistaken for disorder" {
  sim.allow_panics(1)
  (list, is_page, has_offer) = (each(Kind.all), each(false, true), each(false, true))
  expect tasks.isolated(() => {
    var join = RankJoin.new()
    if has_offer { join.add(list, offer(1, 0, 100)) }
    join.close(list)
    late = offer(2, 0, 200)
    if is_page { join.add_page(list, [late]) } else { join.add(list, late) }
  }) fails tasks.StopReport { reason: :panic, .. }
}

test "an empty page for a closed list is harmless" {
  var join = RankJoin.new()
  join.close(:room)
  join.add_page(:room, [])
  expect join.step() == :done
}

type Action = add(Arrival) | close(Kind) | step

// Checks each step against every trip that's known, and every trip that could still come.
fn check_against_plain(actions: [Action], options: Options = Options {}, spacing: Int = 1) {
  var join = new_join(options), lists = empty_lists(), is_closed = [false; 3]
  var released = List<Trip>()

  // No offer has the last of these, or its destination.
  stays = [0, spacing, 2 * spacing, 100].map(stay_number)
  for action in actions {
    match action {
      :add(arrival) => if not is_closed[Int(arrival.kind)] {
        join.add(arrival.kind, arrival.add_to(edit lists, spacing))
      }
      :close(kind) => {
        join.close(kind)
        is_closed[Int(kind)] = true
      }
      :step => {
        allowed = stays.filter(stay => options.allow(stay, released))
        known = full_join(lists)
          .filter(trip => allowed.has(trip.stay) and not released.has(trip))
          .filter(trip => options.can_afford(trip.total))
        possible =
          possible_trips(lists, is_closed, allowed).filter(trip => options.can_afford(trip.total))
        expect join.lowest_possible() == (known + possible).map(trip => trip.total).min()
        step = join.step()
        expect is_right(step, known, possible)
        if step is :trip(trip) { released.push(trip) }
      }
    }

    expect Kind.all.all(kind => join.offers_read(kind) == lists[Int(kind)].size)
  }
}

fn is_right(step: Step, known: [Trip], possible: [Trip]) -> Bool {
  match step {
    :trip(trip) => known.has(trip)
      and known.all(other => trip.total <= other.total)
      and possible.all(other => trip.total <= other.total)

    // The list could supply a cheapest possible trip, and that would beat all the known ones.
    :needs(list) => possible.any(trip => {
      trip.total == possible[0].total
        and ids(trip)[Int(list)] == imagined
        and known.all(other => trip.total < other.total)
    })
    :done => known.is_empty() and possible.is_empty()
  }
}

test "a trip is released exactly when it's certain" (actions: List<Action>) {
  check_against_plain(actions)
}

// Generated lists close a list early, which leaves most of their steps with little to check.
fn long_search(seed: u64) -> List<Action> {
  var rng = random.new(seed), actions = List<Action>()
  for _ in 0..24 {
    kind = Kind.all[rng.below(3)]
    arrival = Arrival { kind, stay: rng.below(3), rise: rng.below(7) }
    actions.push(if rng.below(20) == 0 { :close(kind) } else { :add(arrival) })
    actions.grow_by(rng.below(3), :step)
  }

  actions
}

test "a trip is released exactly when it's certain, in a long search" (seed: u64) {
  check_against_plain(long_search(seed))
}

test "a trip that the limits allow is released exactly when it's certain" (seed: u64) {
  var rng = random.new(~seed)
  options = Options {
    per_destination: TripLimit.of(rng.below(5)),
    per_stay: TripLimit.of(rng.below(4)),
  }

  for spacing in [1, 2, 4] { check_against_plain(long_search(seed), options, spacing) }
}

test "a list is only asked for while a trip within the budget could be left" (seed: u64) {
  var rng = random.new(~seed)
  budget = Budget(Money.units(rng.below(40)))
  check_against_plain(long_search(seed), Options { budget })

  options = Options {
    per_destination: TripLimit.of(rng.below(5)),
    per_stay: TripLimit.of(rng.below(4)),
    budget,
  }

  for spacing in [1, 2, 4] { check_against_plain(long_search(seed), options, spacing) }
}

test "offers aren't matched to find a pair that would be over the budget" {
  var join = RankJoin.new(budget: 400)
  join.add_page(:flight, List.filled_by(1000, stay => offer(stay, stay, 300_00)))
  (cents, is_matched) = each((100_00, true), (100_01, false))
  join.add_page(:room, List.filled_by(1000, stay => offer(stay, stay, cents)))
  expect join.matcher.table.entries.is_empty() == not is_matched
}

test "offers aren't matched to find a pair that only a list that has ended could complete" {
  var join = RankJoin.new(budget: 400)
  join.add_page(:flight, List.filled_by(2000, stay => offer(stay, stay, 390_00)))
  if each(false, true) { join.close(:flight) } else { join.add(:flight, offer(0, 0, 400_01)) }
  for list in [Kind.room, :transfer] {
    join.add_page(list, List.filled_by(2000, stay => offer(stay, stay, 20_00)))
  }

  expect join.matcher.table.entries.is_empty() and join.step() == :done
}
