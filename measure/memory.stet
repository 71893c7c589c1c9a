// Floods one search with offers that can't match a list that has ended, checks its trips, and
// prints the peak memory in MB. Its argument is the seed of a search, or how a long list of flights
// ends. test/memory.sh builds it, and judges the peak.

import random
import unix { Process }
import ../rankjoin { Budget, Kind, Offer, RankJoin, TripLimit }
import ../tests/suppliers { offer_to }

const budget: Budget = 400

type Ending = closed | past_budget

fn end(edit join: RankJoin, list: Kind, ending: Ending) {
  match ending {
    :closed => join.close(list)
    :past_budget => join.add(list, offer_to(0, budget.units + 1))
  }
}

// Hands in offers at one price, singly if the page size is 1.
fn supply(
  edit join: RankJoin,
  list: Kind,
  count: Int,
  page_size: Int,
  destination: fn(Int) -> Int,
) {
  var page = List<Offer>()
  for at in 0..count {
    page.push(offer_to(destination(at), 100_00))
    if page.size < page_size and at + 1 < count { continue }
    if page_size == 1 { join.add(list, page[0]) } else { join.add_page(list, page) }
    page.clear()
  }
}

// The first list has one offer for each of up to 40,000 destinations, and ends. The others each
// have a flood of useless offers, with one here and there for each even destination. The second
// list may end too, which makes the odd destinations useless to the third.
fn any_flood(seed: u64) {
  var rng = random.new(seed), lists = copy Kind.all
  rng.shuffle(edit lists)
  stays = 2 * [1, 50, 1000, 20_000][rng.below(4)]
  gap = 4_000_000 / stays
  max_per_stay = if rng.chance(0.2) { some(TripLimit(1)) } else { none }
  var join = RankJoin.new(seed: seed, max_per_stay: max_per_stay, budget: budget)
  supply(edit join, lists[0], stays, 256, at => at)
  end(edit join, lists[0], Ending.all[rng.below(2)])

  var lacks_odd = false
  for list in lists[1..] {
    // A flood may have a few destinations over and over, or hardly any twice.
    variety = [1, 30, 100_000, 1_000_000_000][rng.below(4)]
    supply(edit join, list, stays * gap, [1, 256, 10_000][rng.below(3)], at => {
      if at % (2 * gap) == 0 { return at / gap }
      if lacks_odd { 2 * (at % variety) + 1 } else { stays + at % variety }
    })

    lacks_odd = rng.chance(0.5)
    if lacks_odd { end(edit join, list, Ending.all[rng.below(2)]) }
  }

  var found = List<Int>()
  while join.step() is :trip(trip) { found.push(trip.stay.destination) }
  if found.sorted() != List.filled_by(stays / 2, at => 2 * at) { panic("the trips are wrong") }
}

fn long_list(ending: Ending) {
  var join = if ending == :closed { RankJoin.new() } else { RankJoin.new(budget: budget) }
  for destination in 0..500_000 { join.add(:flight, offer_to(destination, 100_00)) }
  end(edit join, :flight, ending)
  join.add(:room, offer_to(0, 200_00))
  for at in 0..50_000_000 { join.add(:room, offer_to(500_000 + at, 200_00)) }
  join.add(:transfer, offer_to(0, 10_00))
  if not (join.step() is :trip(trip) and trip.total == 310) { panic("the trip is missing") }
}

fn main() -> u8 {
  match Env.args() {
    [word] if word.to_u64() is some(seed) => any_flood(seed)
    ["closed"] => long_list(:closed)
    ["past_budget"] => long_list(:past_budget)
    else => {
      Log.line("usage: memory SEED | closed | past_budget")
      return 2
    }
  }

  :ok(_, _, peak) = Process.resource_usage() else panic("the peak memory can't be read")
  Console.print("{peak / 1_000_000}")
  0
}
