// A budget stops a search, even of lists that go on forever.

import time { Date }
import ../rankjoin { Money, Offer, RankJoin, Stay }

fn main() {
  (start, end) = (Date { year: 2027, month: 6, day: 5 }, Date { year: 2027, month: 6, day: 12 })
  stay = Stay { destination: 1, start, end }

  var join = RankJoin.new(budget: 400.00), drawn = [0; 3]
  loop {
    // Each list goes on forever, with offers at 100.00, 200.00, 300.00 and so on.
    trip = join.next(list => {
      drawn[Int(list)] += 1
      number = drawn[Int(list)]
      Offer { id: u64(number), stay, price: Money.units(number * 100_00) }
    }) else break

    Console.print("{trip.total}")
  }

  Console.print("Done after {drawn.sum()} offers")
}
