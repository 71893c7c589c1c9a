// Times extreme searches on made-up lists. Its argument is how many offers each list has.

import splitmix
import time { Date }
import ../rankjoin { Kind, Money, Offer, RankJoin, Stay }

// Three lists of `size` offers each, which are worked out as they're read. A price rises by a cent
// every `run` offers. If the lists are apart, they only share the stay of their last offers.
data Market { size: Int, stays: Int, run: Int, is_apart: Bool = false, flights: Int? = none }

fn Market.size_of(self, list: Kind) -> Int {
  if list == :flight { @flights else @size } else { @size }
}

fn Market.offer(self, list: Kind, position: Int) -> Offer {
  id = u64(position * 3 + Int(list))
  drawn = Int(splitmix.mix(id +% splitmix.increment).mul_high(u64(@stays)))
  is_last = position == @size_of(list) - 1
  number = if not @is_apart { drawn } else if is_last { 0 } else { drawn * 3 + Int(list) + 1 }
  Offer { id, stay: stay_number(number), price: Money.units(50_00 + position / @run) }
}

fn stay_number(number: Int) -> Stay {
  start = Date { year: 2027, month: 1 + number % 8, day: 1 + number / 8 % 8 }
  Stay { destination: u32(number / 512), start, end: Date { ..start, day: 20 + number / 64 % 8 } }
}

// Gives the join a list's next offers, singly if page_size is 1.
fn Market.supply(self, edit join: RankJoin, list: Kind, page_size: Int, edit page: List<Offer>) {
  from = join.offers_read(list)
  to = min(from + page_size, @size_of(list))
  if page_size == 1 {
    join.add(list, @offer(list, from))
  } else {
    page.clear()
    for position in from..to { page.push(@offer(list, position)) }
    join.add_page(list, page)
  }

  if to == @size_of(list) { join.close(list) }
}

fn search(market: Market, wanted: Int, page_size: Int) -> Text {
  var join = RankJoin.new(), page = List<Offer>(), trips = 0, last_total = Money(0)
  while trips < wanted {
    match join.step() {
      :trip(trip) => {
        if trip.total < last_total { panic("the trips came out of order") }
        last_total = trip.total
        trips += 1
      }
      :needs(list) => market.supply(edit join, list, page_size, edit page)
      :done => break
    }
  }

  "{trips} trips up to {last_total} from {Kind.all.sum(list => Int(join.offers_read(list)))} offers"
}

fn report(name: Str, market: Market, wanted: Int) {
  for page_size in [1, 256] {
    start = Clock.monotonic()
    outcome = search(market, wanted, page_size)
    Console.print("{name}, {page_size} at a time: {outcome} in {Clock.monotonic() - start}")
  }
}

fn main() -> u8 {
  size = match Env.args() {
    [] => 10_000_000
    [word] if word.to_int() is some(number) and number >= 100 => number
    else => {
      Log.line("usage: extremes [OFFERS], where each list has at least 100 offers")
      return 2
    }
  }

  report("typical", Market { size, stays: 100_000, run: 10 }, 10)
  report("sparse", Market { size, stays: 10_000_000, run: 10 }, 10)
  report("one stay", Market { size, stays: 1, run: 1 }, size)
  report("no early match", Market { size, stays: size, run: 10, is_apart: true }, 10)
  report("few flights", Market { size, stays: size, run: 10, is_apart: true, flights: 100 }, 10)
  0
}
