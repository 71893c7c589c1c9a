# rankjoin

This Stet package finds the cheapest trips in three long lists of offers: flights, rooms and transfers. A trip is one of each, for the same *stay*, which is a destination with its two dates. Each list has to be in rising price order. The trips come out one at a time, cheapest first, and the lists are read only until the next trip is certain. So a booking page can show ten trips without reading all that its suppliers have.

## Getting started

In an empty folder, create a program and add the package to it. Replace `PATH/TO/RANKJOIN` with the folder that this file is in.

```sh
stet new . tool empty
stet add PATH/TO/RANKJOIN travel/rankjoin
```

Put this in src/main.stet, in place of what's there.

```stet
import time { Date }
import travel/rankjoin { Offer, RankJoin, Stay }

fn main() {
  (start, end) = (Date { year: 2027, month: 6, day: 5 }, Date { year: 2027, month: 6, day: 12 })
  lisbon = Stay { destination: 1, start, end }
  naples = Stay { destination: 2, start, end }

  // The flights, the rooms and the transfers, each in rising price order.
  lists: List<List<Offer>> = [
    [Offer { id: 1, stay: naples, price: 79.99 }, Offer { id: 2, stay: lisbon, price: 95.50 }],
    [Offer { id: 3, stay: lisbon, price: 310.00 }, Offer { id: 4, stay: naples, price: 342.25 }],
    [Offer { id: 5, stay: naples, price: 14.00 }, Offer { id: 6, stay: lisbon, price: 18.10 }],
  ]

  var join = RankJoin.new(), drawn = [0; 3]
  for _ in 0..10 {
    // The closure returns the next offer of the list that's named, or none if it has no more.
    trip = join.next(list => {
      drawn[Int(list)] += 1
      lists[Int(list)].get(drawn[Int(list)] - 1)
    }) else break

    Console.print("{trip.total}: flight {trip.flight.id}, room {trip.room.id}")
  }
}
```

Run it with `stet run`, and it prints:

```text
423.60: flight 2, room 3
436.24: flight 1, room 4
```

You choose the numbers for destinations and ids. Prices are all in one currency, with two decimal places, and run from 0 to 10^15. demo/main.stet does the same with lists of a billion offers, and reads about a thousand of each.

## Reading in pages

If your suppliers send pages, drive the search yourself. Here `fetch` is your own function, which returns a list's offers from a position on, and an empty page once there are no more.

```stet
var join = RankJoin.new(), trips = List<Trip>()
while trips.size < 10 {
  match join.step() {
    :trip(trip) => trips.push(trip)
    :needs(list) => {
      page = fetch(list, join.offers_read(list))
      if page.is_empty() { join.close(list) } else { join.add_page(list, page) }
    }
    :done => break
  }
}
```

| Call | What it does |
|-|-|
| `next(draw)` | Returns the next trip, or none. It calls `draw` for each offer that it needs. |
| `step()` | Gives a trip, names the list to read next, or says that there are no more trips. |
| `add(list, offer)`, `add_page(list, offers)` | Take a list's next offers, whether or not they were asked for. |
| `close(list)` | Says that a list has no more offers. |
| `lowest_possible()` | Returns the least that the next trip could cost, or none if there can't be one. |
| `offers_read(list)`, `is_closed(list)` | Say how far a list has got. |

## Options

Every argument of `RankJoin.new` is optional. For example, `RankJoin.new(max_per_stay: 1, budget: 430.00)` makes the first program print only its first trip. demo/budget.stet and demo/limits.stet are whole examples.

- **`budget`** is the most that a whole trip may cost. The search is done as soon as the next trip would have to cost more, even with lists still open. A list is *past the budget* once it has had an offer that's over the budget on its own. That list is never asked for again, but it stays open until you close it.
- **`max_per_destination`** and **`max_per_stay`** are the *limits*, which give you more varied trips. A stay is *full* once it or its destination has had that many trips. The search passes over the rest of its trips, which count toward neither limit.
- **`max_offers`** is the most offers to keep in memory, and is 2^32 - 1 by default. One more stops the search with `:too_many_offers`.
- **`seed`** changes no answer, but see the warning below.

An offer isn't kept if it's over the budget or its stay is full. Nor is it kept if another list is closed or past the budget, and had no offer within the budget for its stay. Such an offer is still checked for order and counted as read, but doesn't use up `max_offers`.

## What can hurt you

- **A list that goes out of order stops the search.** The call fails with `:out_of_order`, which gives the list, the position, the offer's id and both prices. You get no more trips, and those that you already have may not have been the cheapest.
- **Only the offers that are read can be checked.** A bargain that's misplaced further down a list goes unnoticed.
- **Never say that a list has no more offers when its supplier has only failed,** or you'll miss cheaper trips. Don't call `close` then, and fail in `draw` rather than return none. That includes a price for which `Money.read` or `Price.of` gives none. After `draw` fails you can call `next` again, so don't move on in a list until you have its offer.
- **Passing none sets no budget, or no limit.** `Budget.of` gives none for a negative amount, and `TripLimit.of` for a number below 1, so refuse a user's input when they do. If you pass such a number directly, a written one doesn't compile and a computed one panics.
- **Asking for more trips than the limits can yield may read the whole lists.** If you want ten destinations and there are only nine, the search keeps looking. `max_offers` won't stop it, and a budget only does once prices have risen that far. To bound the reading, check `offers_read` between calls of `step`, or fail in `draw`.
- **Pass a random `seed` if you don't trust a supplier,** who could otherwise choose stays that make a search take minutes.
- **An offer that you hand in twice counts as two offers,** and gives its trips twice. Ids are never compared.
- **Adding an offer to a closed list panics.** An empty page is allowed.
- **Memory grows with the offers that are kept and the trips that are taken.** If only the very last offers match, every offer is kept, and 30 million take 2 GB. Set `max_offers` if that could happen.

## Speed and memory

bench/booking.stet searches 500,000 flights, a million rooms and 200,000 transfers. These times are from a small virtual machine.

| Search | Offers read | One at a time | In pages of 256 |
|-|-:|-:|-:|
| Ten trips | 101,000 | 1.8 ms | 1.2 ms |
| A thousand trips | 336,000 | 9 ms | 6 ms |

The second search takes about 10 MB. With limits, each offer that's kept takes up to ten times as long, and more memory. A budget doesn't noticeably slow a search, apart from one case that NOTES.md gives.

Offers that can't match a list that's closed or past the budget may stay in memory for a while, and for as long as more than about one offer in eight can match. Otherwise memory levels off. For example, 500,000 flights and then 50 million rooms that match none of them take 65 MB.

## What's proved

These hold for any offers, any options and any order of calls. A trip is *left* if it's within the budget, you haven't been given it and its stay isn't full. That includes any trip that the unread offers could make, as long as they come in order.

- Each trip is a flight, a room and a transfer that you gave, all for its stay, with their ids and prices. Its total is their exact sum, and the same three offers never make a trip twice.
- No trip that's left costs less than the one that you're being given, or than `lowest_possible()`.
- When `step` says `:done`, or `next` or `lowest_possible` returns none, no trip is left.
- No destination and no stay gets more trips than its limit. No trip is over the budget, and nor is `lowest_possible()`. The limits and the budget stay as you set them.
- A list is only closed by `close`, or by `draw` returning none for it. A list that's closed or past the budget is never asked for more, and no list is once the search has worked out that no trip within the budget can be left.
- Offers are taken in turn until one stops the search, and `offers_read` is the number that were accepted.
- An offer is reported as out of order exactly when it costs less than the one before it in its list, and the report is right.
- `:too_many_offers` gives your `max_offers`, and is never reported until at least that many offers have been read. It's never reported for an offer that isn't to be kept, as described under Options.
- Once either problem has stopped a search, `next`, `step` and `lowest_possible` always fail. The last two fail for no other reason.

The claims are in rankjoin.stet and on the type Matcher. Those on `next` rely on one helper, `draw_one`, making every call of `draw`. If you put a claim of your own on a function that uses the package, Stet proves some of these again, which can take a minute the first time.

## What's only tested

- The search reads no further than it has to, and `lowest_possible()` is as high as it can be, or none as soon as no trip can be left. Each step is compared with a brute-force search of how the lists could go on.
- `max_offers` stops the search at just the right offer, and so bounds the memory. Every call is compared with a plain rank join, on generated searches with limits, budgets, odd dates, huge prices, disorder and failing suppliers.
- No call runs forever, or panics unless you misuse it as described above. The proofs only cover calls that return or fail. Indexes and arithmetic that aren't proved safe are checked at run time, and so is adding to a closed list.
- The seed doesn't change the order of ties.
- Searches of millions of offers finish, and the trips that the limits pass over take no time.
- Memory levels off under a flood of offers that can't match, and a budget doesn't slow a search.
- A program that adds the package can be released, and the first example prints what's shown.

## How it works

Most offers that are read never end up in a trip, so the join puts off matching them. AGENTS.md says where the tests are, and how to run them.

- rankjoin.stet has the public calls, and its `take_offer` decides what happens to each offer.
- bound.stet tracks the least that a trip with an unread offer could cost, and names a list that could supply it.
- backlog.stet holds offers cheaply, in hash buckets. sizing.stet decides when it grows, and sieve.stet keeps a flood of useless offers out of it.
- matcher.stet opens a bucket once it could matter. It files the offers by stay in offer_table.stet, and trip_queue.stet gives out their trips in order. shortcut.stet is its quick way to take an offer that only has to be held.
- endings.stet records which lists are closed or past the budget.
- quota.stet counts trips toward the limits, and cheapest.stet keeps the cheapest offers and pairs of the stays that aren't full.
