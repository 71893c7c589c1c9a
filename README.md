# rankjoin

A Stet package that finds the cheapest trips in three price-sorted lists of flights, rooms and transfers. A trip is one of each, with the same destination and dates. Trips come out one at a time, cheapest first, and the lists are read only until the next trip is certain.

## Using it

Add it to your program with `stet add PATH/TO/THIS/FOLDER travel/rankjoin`.

```stet
import time { Date }
import travel/rankjoin { Offer, RankJoin, Stay }

fn main() {
  (start, end) = (Date { year: 2027, month: 6, day: 5 }, Date { year: 2027, month: 6, day: 12 })
  lisbon = Stay { destination: 1, start, end }
  naples = Stay { destination: 2, start, end }

  // The flights, the rooms and the transfers, each in rising price order.
  lists: List<List<Offer>> = [
    [Offer { id: 1, stay: naples, price: 79.99 }, Offer { id: 2, stay: lisbon, price: 95.50 }],
    [Offer { id: 3, stay: lisbon, price: 310.00 }, Offer { id: 4, stay: naples, price: 342.25 }],
    [Offer { id: 5, stay: naples, price: 14.00 }, Offer { id: 6, stay: lisbon, price: 18.10 }],
  ]

  var join = RankJoin.new(), drawn = [0; 3]
  for _ in 0..10 {
    // The closure returns the next offer of the list that's named, or none at its end.
    trip = join.next(list => {
      drawn[Int(list)] += 1
      lists[Int(list)].get(drawn[Int(list)] - 1)
    }) else break

    Console.print("{trip.total}: flight {trip.flight.id}, room {trip.room.id}")
  }
}
```

That prints `423.60: flight 2, room 3` and `436.24: flight 1, room 4`. demo/main.stet does the same with lists of a billion offers, and reads about a thousand of each.

You choose the numbers for destinations and ids. A price is an exact decimal from 0 to 10^15, which you can make from a supplier's text with `Money.read` and then `Price.of`. If either gives none, fail in your closure, since returning none would end the list.

If your suppliers send pages, drive the join yourself. Here `fetch` is your own function, which returns a list's offers from a position on, and an empty page at the end.

```stet
var join = RankJoin.new(), trips = List<Trip>()
while trips.size < 10 {
  match join.step() {
    :trip(trip) => trips.push(trip)
    :needs(list) => {
      page = fetch(list, join.offers_read(list))
      if page.is_empty() { join.close(list) } else { join.add_page(list, page) }
    }
    :done => break
  }
}
```

| Call | What it does |
|-|-|
| `RankJoin.new(max_offers, seed)` | Starts a search. Both are optional. The first limits the offers kept in memory (2^32 - 1 by default), and a random seed makes it hard to choose stays that collide in the hash table. |
| `next(draw)` | Returns the next trip, or none. If `draw` fails, so does the call, and you can try again. |
| `step()` | Releases a trip, names the list to read next, or says that there are no more trips. |
| `add(list, offer)`, `add_page(list, offers)` | Take a list's next offers, whether or not they were asked for. The list must be open. |
| `close(list)` | Says that a list has ended. |
| `lowest_possible()` | Returns the least that the next trip could cost, so that you can stop at a budget. |
| `offers_read(list)`, `is_closed(list)` | Say how far a list has got. |

**A list that goes out of order** fails the call with `:out_of_order`, which gives the list, the position, the offer's id and both prices. The join then gives no more trips, and those that it already gave may not have been the cheapest. It can only check the offers that it reads, so a bargain misplaced further down a list goes unnoticed.

## How it works

Most offers that are read never end up in a trip, so the join puts off matching them.

- internal/backlog.stet holds each offer in 24 bytes, under the hash of its stay, and knows the least that a trip in each hash bucket could cost.
- internal/matcher.stet opens a bucket once the search reaches that price, or once the bucket might have a cheapest pair. If most offers turn out to need matching, it stops using the backlog.
- internal/offer_table.stet files an open bucket's offers by stay, in flat lists under an open-addressing index.
- internal/trip_queue.stet matches each filed offer, but queues only its cheapest trip until that one is taken.
- internal/bound.stet tracks the cheapest trip that unread offers could make, and names a list that could supply it.

An offer that costs over about 42 million, or whose stay is backward or a year or longer, is filed at once. That's only slower.

## Speed and memory

Memory grows with the offers read and the trips taken. A search that keeps over 4,000 offers has 1.6 MB of buckets, and one that reads 336,000 takes about 10 MB in all. The times below are from a noisy virtual machine.

bench/booking.stet runs 1,000 searches over 500,000 flights, a million rooms and 200,000 transfers, in about 2 s (`stet build bench/booking.stet -o tmp/booking && tmp/booking`).

| Search | Offers read | One at a time | In pages of 256 |
|-|-:|-:|-:|
| Ten trips | 101,000 | 1.8 ms | 1.2 ms |
| A thousand trips | 336,000 | 9 ms | 6 ms |

bench/main.stet tries extremes, on lists of ten million offers each. Its times include making the offers.

| Search | Offers read | One at a time | In pages of 256 |
|-|-:|-:|-:|
| Ten trips among 100,000 stays | 16,000 | 2 ms | 1 ms |
| Ten trips among ten million stays | 600,000 | 0.08 s | 0.06 s |
| Ten million trips for one stay | 1,200 to 1,500 | 0.8 s | 0.8 s |
| Only the very last offers match (2 GB) | 30 million | 16 s | 5 s |
| The same, with just 100 flights | 20 million | 0.6 s | 0.7 s |

## What's proved

- A trip that `step` releases costs no more than any trip with an unread offer could, given what the join has recorded: each list's first and last price, and the cheapest matching pairs. That it records the right first prices and pairs, and has no cheaper trip among the offers that it has read, is only tested.
- A running join's `add` reports an offer as out of order exactly when it costs less than its list's last price, and an offer that's accepted becomes that last price. `next` and `add_page` have faster paths that do the same, and those are only tested.
- A join that has stopped stays stopped, and `step` fails exactly when it has.
- `step` never asks for a closed list.

## What's only tested

- The trips are those of a full join, in the same price order, with matching stays and exact totals. That's compared on generated lists, and on lists of 300,000 offers in test/large.stet.
- A trip is released as soon as it's certain and no sooner, and a list is only asked for if it could supply the cheapest trip still possible. Each step is compared with a brute-force search of how the lists could go on.
- Putting off the matching changes no answer, apart from the order of ties. Every call is compared with a plain rank join (tests/plain_join.tests), on generated searches with odd dates, huge prices, disorder, failing suppliers and `max_offers`.

Indexes and arithmetic that aren't proved safe are checked at run time, and adding to a closed list panics.
