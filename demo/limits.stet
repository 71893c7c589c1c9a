// Limits give more varied trips. This passes over the second trip for the first week in Lisbon, at
// 314.00.

import time { Date }
import ../rankjoin { Offer, Price, RankJoin, Stay }

const cities: List<Text> = ["Lisbon", "Naples"]

// A week in one of the cities, from a day in June.
fn week(id: u64, destination: u32, day: Int, price: Price) -> Offer {
  start = Date { year: 2027, month: 6, day }
  Offer { id, stay: Stay { destination, start, end: Date { ..start, day: day + 7 } }, price }
}

fn main() {
  lists: List<List<Offer>> = [
    [week(1, 0, 5, 100), week(2, 0, 5, 104), week(3, 0, 12, 110), week(4, 1, 5, 120)],
    [week(5, 0, 5, 200), week(6, 0, 12, 201), week(7, 1, 5, 205)],
    [week(8, 0, 5, 10), week(9, 0, 12, 11), week(10, 1, 5, 12)],
  ]

  var join = RankJoin.new(max_per_destination: 2, max_per_stay: 1), drawn = [0; 3]
  for _ in 0..3 {
    trip = join.next(list => {
      drawn[Int(list)] += 1
      lists[Int(list)].get(drawn[Int(list)] - 1)
    }) else break

    Console.print("{trip.total}: {cities[trip.stay.destination]} from {trip.stay.start}")
  }
}
