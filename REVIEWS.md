# Reviews

## 2027-01-09, at f4db8b2
I found no wrong trip, lost trip or unexpected panic. I found one bug, which is small and about speed.

### What I tried
All of it was from a program that adds the package.
- 33,460 generated markets, with up to two million offers in a list, against a separate join of the whole lists. They had long ties, odd dates, huge prices, very short lists and both limits. Each was drawn, paged, and handed in whole with its lists open and closed, with a budget and without. The totals and parts were always right, and a budget never made a search read more.
- Budgets of zero, around 2^32 cents, around the dearest possible trip, and up to the largest `Money`. A negative one, written and computed.
- The same searches timed with a budget and without, including on bench/booking.stet's market.
- One search as the supplier of another, a page sent twice, and the gaps that are listed below.

### Bug: a budget can make a search with long pages take two and a half times as long
**Input.** Three lists of 200,000 offers, where offer n costs n cents and is for one of ten million destinations, at random, on the same dates. Hand in each list as one page, and take ten trips.

```stet
day = Date { year: 2027, month: 6, day: 5 }
var rng = random.new(1)
lists = List.filled_by(3, _ => List.filled_by(200_000, n => Offer {
  id: u64(n),
  stay: Stay { destination: u32(rng.below(10_000_000)), start: day, end: day },
  price: Money.units(n),
}))

// Time from here, and again with RankJoin.new().
var join = RankJoin.new(budget: 1700.00)
for list in Kind.all { join.add_page(list, lists[Int(list)]) }
for _ in 0..10 { _ = join.step() }
```

**The right answer.** It takes no longer with the budget. The ticket says that "setting a budget mustn't make a search noticeably slower", and README.md that "a budget adds no time". The calls and the ten trips, from 281.85 to 1560.11, are the same either way.

**What it did.** It took 49 to 52 ms with the budget, and 19 to 24 ms without, in five runs of each. That isn't noise, since it also ran 176 million instructions against 133 million. Other sizes do the same. Here the search with no budget was stopped by hand at the same price, and each time is the best of five.

| Offers in each list | Destinations | Budget | Trips | With it | Without |
|-:|-:|-:|-:|-:|-:|
| 200,000 | 1 million | 1,700.00 | 801 | 44 ms | 18 ms |
| 800,000 | 10 million | 6,900.00 | 603 | 294 ms | 131 ms |
| 3,000,000 | 100 million | 27,900.00 | 363 | 1,420 ms | 677 ms |

It depends on the budget: in the first row's market, 1,900.00 or 1,000.00 adds no time. I only saw it where whole lists came as single pages, and never on bench/booking.stet's market.

### For the owner to decide
README.md or NOTES.md names each of these, so I don't count them as bugs. I saw each one, and each could hurt a user.

1. **Disorder past the budget stops the search.** With a budget of 400, a room at 200 and a transfer at 10, a page of flights at 100, 500 and 450 fails with `:out_of_order`, and the trip at 310 is never given. The ticket says that those offers are "simply counted as read and thrown away". Drawn singly, the same lists give the trip. This is the open question in NOTES.md.
2. **A misplaced bargain that isn't read is missed in silence.** Draw flights at 100, 500 and 90 in that search. It gives 310 and is done, with no report, though there's a trip at 300.
3. **`budget: Budget.of(amount)` sets no budget if the amount is negative.** It compiles, and with -5.00 it gave a trip at 310. The ticket wants such a budget refused. The limits take `TripLimit.of` in the same way.
4. **A list that's past the budget saves no room until it's closed,** and it's never asked for again, so README.md's paging loop never closes it. I gave 100 flights and then one over the budget, and two million each of rooms and transfers for other stays. With `max_offers` at 100,000 that failed with `:too_many_offers`. With the flights closed by hand, it found the one trip.
5. **Offers that can't be in any trip within the budget use up `max_offers`.** With a budget of 400 and room for three, flights at 100, 399 and 399.50 stop the search in 1 with `:too_many_offers`. If they come as one page, that's before the trip at 310.
6. **Asking for more trips than the limits can yield reads everything.** Asking for ten trips, one for each of nine destinations, read all 15 million offers, with `max_offers` at 1,000. A budget of 400, where each trip cost 300, only cut that to 10 million.
7. **The default seed lets a supplier stall a search.** With 200,000 destinations chosen to collide in each list, and `max_per_stay: 1`, ten trips took 39 s. With another seed they took 37 ms.
8. **A page that's sent twice gives its trips twice,** with the same ids and no report, if its prices are all equal.

## 2027-01-09, a second review, at 55c8579
I found no new bug. The code hasn't changed since the review above, so its bug and its eight gaps still stand.

### What I tried
That review compared the trips, so I compared the answer to every call. Apart from the benchmarks and the demo, all of it was from a program that adds the package.
- 223,340 generated searches against a separate model, 340 of them with lists of up to 250,000 or 1.2 million offers. They mixed `next`, `step`, unasked offers and pages, closing twice, failing suppliers, disorder, limits and budgets. Every `lowest_possible()` and `offers_read` was exact, and no list was asked for needlessly. In the 37,873 that ran out of room, `max_offers` stopped the search at the right offer.
- The ticket's six cases and README.md's first example. Limits of the largest `Int`, `max_offers` of 0, and odd text through `Money.read` and `Price.of`, which never rounded a price.
- 200 searches at once, whose suppliers wait, time out and are tried again.
- Destinations and dates in regular patterns, and destinations chosen to share one bucket of the backlog. None stalled a search.
- Peak memory. It stayed under 1 MB through 90 million offers that were nearly all past a budget, and through 50 million for stays that a closed list of 100 lacked.
- 648 pairs of searches, timed with a budget and without. Both benchmarks, which are close to README.md's tables. `stet prove deps`, which passes.

I didn't try the package built for JavaScript or for any other language.

### For the owner to decide
I saw both of these. Neither gives a wrong answer, and I don't count them as bugs.

1. **A second way for a budget to add time, for whoever fixes the bug above.** Offer n of each list is for destination n, at 100.00 plus n cents. There are 100 flights, a million rooms and a million transfers. When `step` asks for a list, hand it in as one page and close it. With a budget of 400, the same ten trips took 174 million instructions, against 99 million with none. The time was 1.0 to 1.4 times as long, on about 13 ms, which is too little to call noticeable. But with a budget of 3.00 and prices from 0 it was up to twice as long, even with the offers handed in unasked by pages of 256. So "A budget adds no time" is untrue here too.
2. **Offers that can't match go on using memory when the list that has ended is long.** NOTES.md says that most are dropped at once. I gave 500,000 flights, closed them, and then gave rooms for other stays only. Memory went from 14 MB to 46 MB after a million rooms, 143 MB after ten million, and 373 MB after 50 million. With `max_offers` at 600,000 it stopped at 62 MB, and the search went on. So it only hurts a caller who keeps the default.
