// Times searches on made-up lists. Its argument is how many offers each list has.

import splitmix
import time { Date }
import ../rankjoin { Kind, Money, Offer, RankJoin, Stay }

// Three lists of `size` offers each, which are worked out as they're read. A price rises by a cent
// every `run` offers. If the lists are apart, they only share the stay of their last offers.
data Market { size: Int, stays: Int, run: Int, is_apart: Bool = false, flights: Int? = none }

fn Market.size_of(self, list: Kind) -> Int {
  if list == :flight { @flights else @size } else { @size }
}

fn Market.offer(self, list: Kind, position: Int) -> Offer {
  id = u64(position * 3 + Int(list))
  drawn = Int(splitmix.mix(id +% splitmix.increment).mul_high(u64(@stays)))
  is_last = position == @size_of(list) - 1
  number = if not @is_apart { drawn } else if is_last { 0 } else { drawn * 3 + Int(list) + 1 }
  Offer { id, stay: stay_number(number), price: Money.units(50_00 + position / @run) }
}

fn stay_number(number: Int) -> Stay {
  start = Date { year: 2027, month: 1 + number % 8, day: 1 + number / 8 % 8 }
  Stay { destination: u32(number / 512), start, end: Date { ..start, day: 20 + number / 64 % 8 } }
}

fn search(name: Str, market: Market, wanted: Int) {
  start = Clock.monotonic()
  var join = RankJoin.new(), drawn = [0; 3], trips = 0, last_total = Money(0)
  while trips < wanted {
    trip = join.next(list => {
      position = drawn[Int(list)]
      if position == market.size_of(list) { return none }
      drawn[Int(list)] += 1
      market.offer(list, position)
    }) else break

    if trip.total < last_total { panic("the trips came out of order") }
    last_total = trip.total
    trips += 1
  }

  Console.print(
    "{name}: {trips} trips up to {last_total} from {drawn.sum()} offers in {Clock.monotonic() - start}"
  )
}

fn main() -> u8 {
  size = match Env.args() {
    [] => 10_000_000
    [word] if word.to_int() is some(number) and number >= 100 => number
    else => {
      Log.line("usage: bench [OFFERS], where each list has at least 100 offers")
      return 2
    }
  }

  search("typical", Market { size, stays: 100_000, run: 10 }, 10)
  search("sparse", Market { size, stays: 10_000_000, run: 10 }, 10)
  search("one stay", Market { size, stays: 1, run: 1 }, size)
  search("no early match", Market { size, stays: size, run: 10, is_apart: true }, 10)
  search("few flights", Market { size, stays: size, run: 10, is_apart: true, flights: 100 }, 10)
  0
}
