// Floods searches with offers that can't match a list that has ended, and checks the peak memory.

import time { Date }
import unix { Process }
import ../rankjoin { Budget, Kind, Money, Offer, RankJoin, Stay }

const budget: Budget = 400

fn offer(destination: Int, cents: Int) -> Offer {
  day = Date { year: 2027, month: 6, day: 1 }
  stay = Stay { destination: u32(destination), start: day, end: day }
  Offer { id: u64(destination), stay, price: Money.units(cents) }
}

type Ending = closed | past_budget

fn end(edit join: RankJoin, list: Kind, ending: Ending) {
  match ending {
    :closed => join.close(list)
    :past_budget => join.add(list, offer(0, budget.units + 1))
  }
}

// The peak is the whole program's, so the smaller searches have to come first.
fn check_peak(name: Str, megabytes: Int) {
  :ok(_, _, peak) = Process.resource_usage() else panic("the peak memory can't be read")
  Console.print("{name}: {peak / 1_000_000} MB")
  if peak >= megabytes * 1_000_000 { panic("useless offers took up memory") }
}

fn long_list(ending: Ending) {
  var join = if ending == :closed { RankJoin.new() } else { RankJoin.new(budget: budget) }
  for destination in 0..500_000 { join.add(:flight, offer(destination, 100_00)) }
  end(edit join, :flight, ending)
  join.add(:room, offer(0, 200_00))
  for at in 0..50_000_000 { join.add(:room, offer(500_000 + at, 200_00)) }
  join.add(:transfer, offer(0, 10_00))
  if not (join.step() is :trip(trip) and trip.total == 310) { panic("the trip is missing") }
}

fn main() {
  for ending in Ending.all {
    long_list(ending)
    check_peak("50 million rooms after 500,000 flights, {ending.name}", 100)
  }
}
