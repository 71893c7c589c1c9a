// Has the join give up on its backlog while offers are still waiting in it, and checks that none of
// their trips is lost. Only a search that has filed tens of thousands of stays gives up.

import time { Date }
import ../rankjoin { Kind, Money, Offer, RankJoin, Stay }

// These are matched as they come, which is what makes the backlog look useless.
const early_stays = 100_000

// These have a free flight, which waits until the other two lists are nearly over.
const late_stays = 1000

// A stay has one offer of each kind, whose id is the stay's number.
fn offer(kind: Kind, number: Int) -> Offer {
  day = Date { year: 2027, month: 6, day: 1 }
  cents = if number < early_stays {
    number
  } else if kind == :flight {
    0
  } else {
    10_000_00 + number - early_stays
  }

  stay = Stay { destination: u32(number), start: day, end: day }
  Offer { id: u64(number), stay, price: Money.units(cents) }
}

fn main() {
  stays = early_stays + late_stays
  lists = Kind.all.map(kind => {
    List.filled_by(stays, number => offer(kind, number)).sorted_by(each => each.price)
  })

  var join = RankJoin.new(), drawn = [0; 3], count = 0
  loop {
    trip = join.next(list => {
      drawn[Int(list)] += 1
      lists[Int(list)].get(drawn[Int(list)] - 1)
    }) else break

    if [trip.flight, trip.room, trip.transfer].any(part => part.id != count) {
      panic("the trip for stay {count} is missing")
    }

    count += 1
  }

  if count != stays { panic("there were {count} trips, and not {stays}") }
  Console.print("all {count} trips came")
}
