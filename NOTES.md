# Notes

## Open questions about the spec
- **Do a trip's three parts have to have the very same dates?** We assume so: a flight, a room and a transfer match when their destination, first day and last day are all equal. A caller whose flight lands the next day has to give all three the dates of the stay.
- **What happens after a list goes out of order?** The spec only says that it's reported. We stop the join for good, since the bound can no longer be trusted, and trips that were already released may not have been the cheapest.
- **Can a price be negative?** We assume not, and that all prices are in one currency with two decimal places.
- **Might a supplier be hostile?** We assume not, so the hash table's seed is 0 unless the caller gives one. With that seed, 200,000 stays that were chosen to collide took 39 s, against 0.07 s with another. The alternative is to make every caller pass a seed.
- **Should a join that has reached `max_offers` still release the trips that are certain?** It doesn't. The offer that goes over `max_offers` stops it for good, even if that's the unneeded end of a page. The alternative is to fail only when it needs more offers.
- **Should a page that comes after its list was closed be ignored?** We treat it as the caller's bug, and panic, since trips may have been released on the word that the list had ended.

## Rules that must always hold
1. I get the same trips as a full join would give me, cheapest first, with none missing and none twice.
2. A trip's flight, room and transfer are for the same destination and dates, and its total is their sum to the cent.
3. I'm never given a trip while one that hasn't been seen could be cheaper.
4. No supplier is asked for another offer once the next trip is certain, or once its offers can't matter.
5. If an offer costs less than the one before it in its list, I'm told, and I get no more trips.

## Other rules
- Equal prices in a list are in order.
- Trips with equal totals come in no promised order, but the same calls always give the same order, whatever the seed.
- An offer that's listed twice counts as two offers, as in a full join. Ids are never compared.
- Dates are only compared for equality, so a stay that ends before it starts isn't refused.
- Once a list has ended, later offers for stays that it lacks are checked for order but don't use up `max_offers`. Most are dropped at once, and the rest before they could reach that limit.
