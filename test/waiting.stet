// Has the join give up on its backlog while offers are still waiting in it, and checks that none of
// their trips is lost. Only a search that has filed tens of thousands of stays gives up.

import ../rankjoin { Kind, RankJoin }
import ../tests/suppliers { offer_to, search_to_end }

// These are matched as they come, which is what makes the backlog look useless.
const early_stays = 100_000

// These have a free flight, which waits until the other two lists are nearly over.
const late_stays = 1000

fn cents(kind: Kind, stay: Int) -> Int {
  if stay < early_stays {
    stay
  } else if kind == :flight {
    0
  } else {
    10_000_00 + stay - early_stays
  }
}

// A stay has one offer of each kind, whose id is the stay's number.
fn main() {
  stays = early_stays + late_stays
  lists = Kind.all.map(kind => {
    List.filled_by(stays, stay => offer_to(stay, cents(kind, stay))).sorted_by(each => each.price)
  })

  var join = RankJoin.new()
  trips = search_to_end(edit join, lists, :drawn)
  for stay, trip in trips {
    if [trip.flight, trip.room, trip.transfer].any(part => part.id != stay) {
      panic("the trip for stay {stay} is missing")
    }
  }

  if trips.size != stays { panic("there were {trips.size} trips, and not {stays}") }
  Console.print("all {stays} trips came")
}
