# rankjoin

A Stet package that finds the cheapest trips in three price-sorted lists of flights, rooms and transfers. A trip is one of each, with the same destination and dates. Trips come out one at a time, cheapest first, and the lists are read only until the next trip is certain.

## Using it

Add it to your program with `stet add PATH/TO/THIS/FOLDER travel/rankjoin`. If you put a claim on a function that uses it, Stet proves some of the package's claims again, which takes about half a minute the first time.

```stet
import time { Date }
import travel/rankjoin { Offer, RankJoin, Stay }

fn main() {
  (start, end) = (Date { year: 2027, month: 6, day: 5 }, Date { year: 2027, month: 6, day: 12 })
  lisbon = Stay { destination: 1, start, end }
  naples = Stay { destination: 2, start, end }

  // The flights, the rooms and the transfers, each in rising price order.
  lists: List<List<Offer>> = [
    [Offer { id: 1, stay: naples, price: 79.99 }, Offer { id: 2, stay: lisbon, price: 95.50 }],
    [Offer { id: 3, stay: lisbon, price: 310.00 }, Offer { id: 4, stay: naples, price: 342.25 }],
    [Offer { id: 5, stay: naples, price: 14.00 }, Offer { id: 6, stay: lisbon, price: 18.10 }],
  ]

  var join = RankJoin.new(), drawn = [0; 3]
  for _ in 0..10 {
    // The closure returns the next offer of the list that's named, or none at its end.
    trip = join.next(list => {
      drawn[Int(list)] += 1
      lists[Int(list)].get(drawn[Int(list)] - 1)
    }) else break

    Console.print("{trip.total}: flight {trip.flight.id}, room {trip.room.id}")
  }
}
```

That prints `423.60: flight 2, room 3` and `436.24: flight 1, room 4`. demo/main.stet does the same with lists of a billion offers, and reads about a thousand of each.

You choose the numbers for destinations and ids. A price is an exact decimal from 0 to 10^15, which you can make from a supplier's text with `Money.read` and then `Price.of`. If either gives none, fail in your closure, since returning none would end the list.

If your suppliers send pages, drive the join yourself. Here `fetch` is your own function, which returns a list's offers from a position on, and an empty page at the end.

```stet
var join = RankJoin.new(), trips = List<Trip>()
while trips.size < 10 {
  match join.step() {
    :trip(trip) => trips.push(trip)
    :needs(list) => {
      page = fetch(list, join.offers_read(list))
      if page.is_empty() { join.close(list) } else { join.add_page(list, page) }
    }
    :done => break
  }
}
```

| Call | What it does |
|-|-|
| `RankJoin.new(max_offers, seed, max_per_destination, max_per_stay, budget)` | Starts a search. All are optional. The first limits the offers kept in memory (2^32 - 1 by default), and the second should be random if you don't trust a supplier, who could otherwise choose stays that make a search take minutes. The last three are described below. |
| `next(draw)` | Returns the next trip, or none. If `draw` fails, so does the call, and you can try again, so don't move on in a list until you have its offer. |
| `step()` | Releases a trip, names the list to read next, or says that there are no more trips. |
| `add(list, offer)`, `add_page(list, offers)` | Take a list's next offers, whether or not they were asked for. The list must be open. |
| `close(list)` | Says that a list has no more offers. |
| `lowest_possible()` | Returns the least that the next trip could cost, or none if there can't be one. |
| `offers_read(list)`, `is_closed(list)` | Say how far a list has got. |

**A list that goes out of order** fails the call with `:out_of_order`, which gives the list, the position, the offer's id and both prices. The join then gives no more trips, and those that it already gave may not have been the cheapest. It can only check the offers that it reads, so a bargain misplaced further down a list goes unnoticed.

## Stopping at a budget

Set `budget` to the most that a whole trip may cost. The search is done as soon as the next trip would have to cost more, even with lists still open.

```stet
import time { Date }
import travel/rankjoin { Money, Offer, RankJoin, Stay }

fn main() {
  (start, end) = (Date { year: 2027, month: 6, day: 5 }, Date { year: 2027, month: 6, day: 12 })
  stay = Stay { destination: 1, start, end }

  var join = RankJoin.new(budget: 400.00), drawn = [0; 3]
  loop {
    // Each list goes on forever, with offers at 100.00, 200.00, 300.00 and so on.
    trip = join.next(list => {
      drawn[Int(list)] += 1
      number = drawn[Int(list)]
      Offer { id: u64(number), stay, price: Money.units(number * 100_00) }
    }) else break

    Console.print("{trip.total}")
  }

  Console.print("Done after {drawn.sum()} offers")
}
```

That prints:

```text
300.00
400.00
400.00
400.00
Done after 9 offers
```

- You get every trip up to and including the budget. After that, `step` says `:done`, and `next` and `lowest_possible` return none. It works with the limits below, and however the offers come.
- An offer that's over the budget on its own is thrown away, and so is the rest of its list. Those offers are checked for order and count as read, but don't use up `max_offers`. The list stays open until you close it, but is never asked for again.
- Once a list is past the budget, it lacks every stay for which it had no offer within it. The other lists' later offers for those stays don't use up `max_offers`, just as if you had closed it.
- A `Budget` is any `Money` from 0 up. A written negative one doesn't compile, and a computed one panics. Check a user's amount with `Budget.of`, and refuse it if that gives none, since passing none sets no budget.

## Limiting the trips for each destination and each stay

The cheapest trips are often near copies. For more variety, set `max_per_destination`, `max_per_stay` or both. A stay is a destination with its two dates.

```stet
import time { Date }
import travel/rankjoin { Offer, Price, RankJoin, Stay }

const cities: List<Text> = ["Lisbon", "Naples"]

// A week in one of the cities, from a day in June.
fn week(id: u64, destination: u32, day: Int, price: Price) -> Offer {
  start = Date { year: 2027, month: 6, day }
  Offer { id, stay: Stay { destination, start, end: Date { ..start, day: day + 7 } }, price }
}

fn main() {
  lists: List<List<Offer>> = [
    [week(1, 0, 5, 100), week(2, 0, 5, 104), week(3, 0, 12, 110), week(4, 1, 5, 120)],
    [week(5, 0, 5, 200), week(6, 0, 12, 201), week(7, 1, 5, 205)],
    [week(8, 0, 5, 10), week(9, 0, 12, 11), week(10, 1, 5, 12)],
  ]

  var join = RankJoin.new(max_per_destination: 2, max_per_stay: 1), drawn = [0; 3]
  for _ in 0..3 {
    trip = join.next(list => {
      drawn[Int(list)] += 1
      lists[Int(list)].get(drawn[Int(list)] - 1)
    }) else break

    Console.print("{trip.total}: {cities[trip.stay.destination]} from {trip.stay.start}")
  }
}
```

That passes over the second trip for the first week in Lisbon, at 314.00, and prints:

```text
310.00: Lisbon from 2027-06-05
322.00: Lisbon from 2027-06-12
337.00: Naples from 2027-06-05
```

- A destination or a stay is *full* once you've been given that many of its trips, and so is every stay of a full destination. You get a full join's trips in order, less each one whose stay is full by then. A trip that's passed over counts toward neither limit, and takes no time.
- A full stay doesn't hold the search up. `step`, `next` and `lowest_possible` leave it out, so a search can be done while lists are still open.
- Later offers for a full stay are checked for order and count as read, but aren't kept and don't use up `max_offers`.
- A limit is a `TripLimit`, which is a whole number from 1 up. A written 0 doesn't compile, and a computed one panics. Check a user's number with `TripLimit.of`, and refuse it if that gives none, since passing none sets no limit.

**Asking for more trips than the limits can yield may read the lists to their ends.** The search can't know how many destinations there are, so if you want ten and there are only nine, it keeps looking. `max_offers` won't stop it, since it drops the offers for full stays. A `budget` stops it once prices have risen that far. To bound the number of offers, check `offers_read(list)` between calls of `step`, or fail in `draw`.

## How it works

Most offers that are read never end up in a trip, so the join puts off matching them.

- backlog.stet holds each offer in 24 bytes, under the hash of its stay, and knows the least that a trip in each hash bucket could cost.
- matcher.stet opens a bucket once the search reaches that price, or once the bucket might have a cheapest pair. If most offers turn out to need matching, it stops using the backlog. If the backlog is filling up with offers for stays that a closed or past-budget list lacks, it gives it a sieve of the stays that are left.
- offer_table.stet files an open bucket's offers by stay, in flat lists under an open-addressing index.
- trip_queue.stet matches each filed offer, but queues only its cheapest trip until that one is taken.
- bound.stet tracks the cheapest trip that unread offers could make, and names a list that could supply it.
- quota.stet counts the trips given in a search with limits, and cheapest.stet keeps the cheapest offers and pairs of the stays that aren't full, for the bound. Such a search doesn't use the backlog.

An offer that costs over about 42 million, or whose stay is backward or a year or longer, is filed at once. That's only slower.

## Speed and memory

Memory grows with the offers read and the trips taken. A search that keeps over 4,000 offers has 1.6 MB of buckets, and one that reads 336,000 takes about 10 MB in all. The times below are from a noisy virtual machine.

Once a list is closed or past the budget, memory levels off however many offers follow for the stays that it lacks. It does so at about 15 MB if few offers are kept, and otherwise at a size that depends on how many are. After 500,000 flights, which take 14 MB, 50 million such rooms take it to 65 MB, in 1.2 s. If the search also has to match all of those flights, it's 125 MB. While more than about one offer in eight can match, the others may stay in memory beside them.

bench/booking.stet runs 1,000 searches over 500,000 flights, a million rooms and 200,000 transfers, in about 2 s (`stet build bench/booking.stet -o tmp/booking && tmp/booking`).

| Search | Offers read | One at a time | In pages of 256 |
|-|-:|-:|-:|
| Ten trips | 101,000 | 1.8 ms | 1.2 ms |
| A thousand trips | 336,000 | 9 ms | 6 ms |

bench/extremes.stet tries extremes, on lists of ten million offers each. Its times include making the offers.

| Search | Offers read | One at a time | In pages of 256 |
|-|-:|-:|-:|
| Ten trips among 100,000 stays | 16,000 | 2 ms | 1 ms |
| Ten trips among ten million stays | 600,000 | 0.08 s | 0.06 s |
| Ten million trips for one stay | 1,200 to 1,500 | 0.8 s | 0.8 s |
| Only the very last offers match (2 GB) | 30 million | 16 s | 5 s |
| The same, with just 100 flights | 20 million | 0.6 s | 0.7 s |

A search with limits matches every offer that it keeps, so each one takes up to ten times as long, and more memory. With `max_per_destination: 1`, bench/booking.stet's ten trips read 138,000 offers, in about 18 ms one at a time or 13 ms in pages. test/limits.stet takes 200,000 trips for as many destinations in under a second.

A search takes about as long with a budget as without one, or less. These are the searches that end test/optimized/budget_time.stet, with whole lists as single pages and the same trips either way. Each time is the best of nine runs, and can be off by a tenth.

| Offers | Trips | Budget | With it | With none |
|-|-:|-:|-:|-:|
| Three lists of 200,000 | 10 | 1,600 | 17 ms | 24 ms |
| The same | 10 | 1,700 | 19 ms | 25 ms |
| The same | 10 | 1,900 | 20 ms | 25 ms |
| Three lists of three million | 363 | 27,900 | 710 ms | 670 ms |
| 100 flights, a million rooms and a million transfers | 10 | 3.00 | 4.4 ms | 6.7 ms |

The exception is a search in which a list goes past the budget, and over half a million offers follow that nearly all can't match it. Keeping those out of memory has taken up to 1.6 times as long as holding them all with no budget, as in 39 ms against 24 ms.

## What's proved

These hold for any offers, any limits, any budget and any order of calls. A trip is *left* if it's within the budget, you haven't been given it and its stay isn't full. That includes any trip that the unread offers could make, as long as they come in order.

The trips:

- Each trip is a flight, a room and a transfer that you gave, all for its stay, with their ids and prices. Its total is their exact sum.
- The same three offers never make a trip twice. An offer that you give twice counts as two offers.
- No trip that's left costs less than the one that you're being given, or than `lowest_possible()`.
- When `step` says `:done`, or `next` or `lowest_possible` returns none, no trip is left.

The limits and the budget, which stay as you set them:

- No destination and no stay gets more trips than its limit. Only the trips that you were given count.
- No trip that you're given is over the budget, and nor is `lowest_possible()`.
- A list that has had an offer over the budget is never asked for another.
- No supplier is asked once no trip within the budget can be left. The proved part is that none is asked once the search has worked that out. That it does so as early as it could is only tested.

The lists:

- `add`, `add_page` and `next` take each offer in turn, until one stops the search. `offers_read` is the number that they've accepted from a list.
- They report an offer as out of order exactly when it costs less than the one before it in its list, with the right list, position, id and prices.
- `:too_many_offers` gives your `max_offers`, and is never reported until at least that many offers have been read. It's never reported for an offer that's over the budget, or whose stay is full. Nor is it if another list is closed or past the budget, and had no offer within the budget for that stay.
- Once either of those problems has stopped a search, `next`, `step` and `lowest_possible` always fail. The last two fail for no other reason.
- A list is only closed by `close`, or by `draw` returning none for it. A closed list is never asked for more.

These aren't proved, and are only tested:

- **That the search stops reading as early as it can.** The proofs would allow it to read further than it has to, and `lowest_possible()` to be lower than it need be, or to give a price when no trip is left.
- **That `max_offers` bounds the memory.** They would allow it to keep more offers than that, or to count those that it has thrown away toward the limit.
- **That no call panics or runs forever.** They cover the calls that return or fail. Indexes and arithmetic that aren't proved safe are checked at run time.

The claims are in rankjoin.stet and on the type Matcher, and the lemmas are in proofs/. Those on `next` cover a `draw` that may give any offer, end a list or fail (proofs/any_supplier.stet). They rely on one helper, `draw_one`, making every call of it.

## What's only tested

- A trip is released as soon as it's certain, and a list is only asked for if it could supply the cheapest trip still possible. The search is done, and no supplier is asked, as soon as no trip within the budget can be left. Each step is compared with a brute-force search of how the lists could go on, with and without limits and a budget.
- `max_offers` stops the join at the right offer, which leaves out those for stays that a closed or past-budget list lacks, and `lowest_possible()` is as high as it can be. Every call is compared with a plain rank join (tests/plain_join.tests), on generated searches with limits, budgets, odd dates, huge prices, disorder and failing suppliers.
- The seed doesn't change the order of ties, with or without limits or a budget.
- The trips that are passed over take no time, even if there are quadrillions (test/limits.stet).
- Large searches finish: lists of 300,000 offers in test/large.stet, pages of a million past the budget in test/budget.stet, and a join that gives up on its backlog with offers still waiting in test/waiting.stet.
- Memory levels off after a list is closed or past the budget, on generated floods of offers that can't match it (test/memory.sh).
- A budget doesn't slow a search noticeably, on generated markets with budgets of any amount (test/budget_time.sh).
- A program that adds the package can be released, with or without a claim of its own, and the examples of a budget and of limits print what they say above (test/importer.sh).
- Adding an offer to a closed list panics, by `add` or `add_page`. That's checked on every call. An empty page is allowed.
