// Short ways to make the values that tests need.

import time { Date }
import ../rankjoin { Kind, Money, Offer, RankJoin, Stay }
import ./plain { Options }

// Each number gives a different stay. Neighbors differ in only a date or the destination.
pub fn stay_number(number: Int) -> Stay {
  Stay {
    destination: u32(number / 4),
    start: Date { year: 2027, month: 3, day: 1 + number % 2 },
    end: Date { year: 2027, month: 3, day: 8 + number / 2 % 2 },
  }
}

pub fn offer(id: Int, stay: Int, cents: Int) -> Offer {
  Offer { id: u64(id), stay: stay_number(stay), price: Money.units(cents) }
}

// There are few stays and small rises, so that matches and ties are common.
pub type StayNumber = Int where 0 <= it <= 2
pub type Rise = Int where 0 <= it <= 6

// An offer that costs `rise` cents more than the last one of its kind.
pub data Arrival { kind: Kind, stay: StayNumber, rise: Rise }

// Puts the arrival's offer at the end of its list, and returns it. With a spacing of 1 its stays
// are all in one destination, with 2 they're in two, and with 4 in three.
pub fn Arrival.add_to(self, edit lists: [List<Offer>], spacing: Int = 1) -> Offer {
  edit list = lists[Int(@kind)]
  cents = (list.last()?.price.units else 0) + @rise
  made = offer(list.size * 10 + Int(@kind), @stay * spacing, cents)
  list.push(made)
  made
}

pub fn empty_lists() -> List<List<Offer>> { [[], [], []] }

pub fn new_join(options: Options, max_offers: u32 = 0xffff_ffff, seed: u64 = 0) -> RankJoin {
  RankJoin.new(max_offers, seed, options.per_destination, options.per_stay, options.budget)
}
