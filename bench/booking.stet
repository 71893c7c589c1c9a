// Times a booking site's load: searches in a row, each with a new join, over the same three lists.
// Its argument is how many searches to run. The answers go to standard output and the times to
// standard error, so that two builds can be compared.

import random
import time { Date }
import ../rankjoin { Kind, Money, Offer, RankJoin, Stay, Trip }

const destinations = 200
const first_days = 90
const lengths_of_stay = [3, 4, 7, 10, 14]
const page_size = 256

// Both lists are indexed by destination. A price level of 1 is an average place.
type Market { popularity: List<F64>, price_level: List<F64> }

fn Market.new(edit rng: random.Rng) -> Market {
  Market {
    popularity: List.filled_by(destinations, rank => 1.0 / F64(rank + 1).sqrt()),
    price_level: List.filled_by(destinations, _ => 0.8 + 0.4 * rng.float()),
  }
}

fn Market.offer(self, edit rng: random.Rng, kind: Kind, id: Int) -> Offer {
  destination = rng.weighted(@popularity) else panic("every destination has some offers")
  nights = lengths_of_stay[rng.below(lengths_of_stay.size)]
  start = day_of_season(rng.below(first_days))
  end = start.plus_days(nights) else panic("the season is in 2027")
  usual_cents = match kind {
    :flight => 180_00
    :room => 85_00 * nights
    :transfer => 30_00
  }

  cents = F64(usual_cents) * @price_level[destination] * (0.3 * rng.normal()).exp()
  Offer {
    id: u64(id),
    stay: Stay { destination: u32(destination), start, end },
    price: Money.units(cents.to_int() else panic("a price is finite")),
  }
}

fn day_of_season(day: Int) -> Date {
  Date { year: 2027, month: 6, day: 1 }.plus_days(day) else panic("the season is in 2027")
}

fn Market.list(self, edit rng: random.Rng, kind: Kind, size: Int) -> List<Offer> {
  var offers = List.filled_by(size, id => @offer(edit rng, kind, id))
  offers.sort_by_int(offer => offer.price.units)
  offers
}

// What a search found, and how many offers it read.
type Outcome { trips: List<Trip>, offers_read: Int }

fn outcome(join: RankJoin, take trips: List<Trip>) -> Outcome {
  Outcome { trips, offers_read: Kind.all.sum(list => Int(join.offers_read(list))) }
}

fn search_singly(lists: [List<Offer>], wanted: Int) -> Outcome {
  var join = RankJoin.new(), drawn = [0; 3], trips = List<Trip>()
  while trips.size < wanted {
    trip = join.next(list => {
      drawn[Int(list)] += 1
      lists[Int(list)].get(drawn[Int(list)] - 1)
    }) else break

    trips.push(trip)
  }

  outcome(join, trips)
}

fn search_in_pages(lists: [List<Offer>], wanted: Int) -> Outcome {
  var join = RankJoin.new(), trips = List<Trip>()
  while trips.size < wanted {
    match join.step() {
      :trip(trip) => trips.push(trip)
      :needs(list) => {
        page = lists[Int(list)][join.offers_read(list)..].first_items(page_size)
        if page.is_empty() { join.close(list) } else { join.add_page(list, page) }
      }
      :done => break
    }
  }

  outcome(join, trips)
}

type Way = singly | paged

// The record of one sort of search.
type Tally { offers_read: Int = 0, total: Money = 0, times: List<Duration> = [] }

fn main() -> u8 {
  searches = match Env.args() {
    [] => 1000
    [word] if word.to_int() is some(number) and number >= 1 => number
    else => {
      Log.line("usage: booking [SEARCHES]")
      return 2
    }
  }

  var rng = random.new(1)
  market = Market.new(edit rng)
  lists = [
    market.list(edit rng, :flight, 500_000),
    market.list(edit rng, :room, 1_000_000),
    market.list(edit rng, :transfer, 200_000),
  ]

  var tallies = Map<(Int, Way), Tally>()
  for number in 0..searches {
    wanted = if number % 10 == 9 { 1000 } else { 10 }
    way = Way.all[(number + number / 10) % 2]
    start = Clock.monotonic()
    found = match way {
      :singly => search_singly(lists, wanted)
      :paged => search_in_pages(lists, wanted)
    }

    edit tally = tallies.get_or_insert((wanted, way), Tally {})
    tally.times.push(Clock.monotonic() - start)
    tally.offers_read += found.offers_read
    for trip in found.trips { tally.total += trip.total }
  }

  var time = 0s
  for (wanted, way), tally in tallies {
    offers = tally.offers_read / tally.times.size
    Console.print("{wanted} trips, {way}: {offers} offers a search, and {tally.total} in all")
    times = tally.times.sorted()
    Log.line("{wanted} trips, {way}: median {times[times.size / 2]}, best {times[0]}")
    for each in times { time += each }
  }

  Log.line("{searches} searches in {time}")
  0
}
