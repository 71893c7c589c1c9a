# Notes

## Rules that must always hold
My *limits* are the most trips that I want for one destination and for one stay. A stay is *full* once it or its destination has had that many. A list has *ended* once it's closed, or has had an offer that's over my budget on its own.

1. I get just those trips of a full join that cost no more than my budget, and whose stay isn't full when their turn comes. They come cheapest first, with none twice.
2. A trip's flight, room and transfer are for the same destination and dates, and its total is their sum to the cent.
3. I'm never given a trip while a cheaper one could still turn up for a stay that isn't full.
4. No supplier is asked for another offer once the next trip is certain, once no trip within my budget can be left, or once its offers can't matter.
5. If an offer costs less than the one before it in its list, I'm told, and I get no more trips. That goes for offers past my budget too, since disorder there could hide a trip that's within it.
6. Once a list has ended, later offers for a stay for which it had none within my budget never use up `max_offers`. However many I hand in, memory doesn't keep growing with them.
7. Setting a budget doesn't make a search noticeably slower. The one exception is that saving the memory in rule 6 comes first. If a list goes past the budget, and over half a million offers follow that nearly all can't match it, dropping them can take about one and a half times as long as holding them all with no budget.

## Other rules
- Equal prices in a list are in order. Trips with equal totals come in no promised order, which a budget may change, but the same calls always give the same order, whatever the seed.
- Dates are only compared for equality, so a stay that ends before it starts isn't refused. A flight that lands the next day has to be given the dates of the stay.
- The offer that goes over `max_offers` stops the join for good, even if it's in the unneeded end of a page, and even if some trips are certain.
- An offer that has been kept goes on counting toward `max_offers`, even once its stay is full or another list has ended without it. One that's within the budget on its own isn't thrown away for its price, even if all its trips are over the budget.
- The least that the next trip could cost leaves out full stays, and is as high as what has been read permits. It always supposes that an open list could go on with a new destination.
