# Notes

## Open questions about the spec
- Is it all right that rule 10 wins where it clashes with rule 11? If a list goes past the budget, and over half a million offers follow that nearly all can't match it, dropping them can take about one and a half times as long as holding them all with no budget. The ticket lets such a search take two or three times as long to save the memory, so I took it that it is.

## Rules that must always hold
A destination or a stay is *full* once I've been given as many of its trips as my limit for it, and so is every stay of a full destination. The limits *allow* a trip if its stay isn't full. With no limits, they allow every trip. A trip is *within my budget* if its total is no more than the budget, or if I set none. A list has *ended* once it's closed, or has had an offer that's over my budget on its own.

1. I get every trip of a full join that's within my budget and that the limits allow when its turn comes, cheapest first, with none twice.
2. A trip's flight, room and transfer are for the same destination and dates, and its total is their sum to the cent.
3. I'm never given a trip while a cheaper one that the limits allow could still turn up.
4. No supplier is asked for another offer once the next allowed trip is certain, or once its offers can't matter.
5. If an offer costs less than the one before it in its list, I'm told, and I get no more trips. That goes for offers past my budget too, since disorder there could hide a trip that's within it.
6. I never get more trips for a destination, or for a stay, than the limit that I set.
7. I never get a trip that costs more than my budget, and the budget never costs me a trip that's within it.
8. No supplier is asked for another offer once no trip within my budget can be left.
9. An offer never uses up `max_offers` if another list had already ended with no offer within my budget for its stay.
10. However many such offers I hand in, memory doesn't keep growing with them.
11. Setting a budget doesn't make a search noticeably slower.

## Other rules
- Equal prices in a list are in order.
- Trips with equal totals come in no promised order, but the same calls always give the same order, whatever the seed.
- An offer that's listed twice counts as two offers, as in a full join. Ids are never compared.
- Dates are only compared for equality, so a stay that ends before it starts isn't refused. A flight that lands the next day has to be given the dates of the stay.
- All prices are in one currency, with two decimal places.
- The offer that goes over `max_offers` stops the join for good, even if it's in the unneeded end of a page, and even if some trips are certain.
- Once a list has ended, later offers for stays that it lacks are still checked for order and counted as read. Those that were kept before it ended go on counting toward `max_offers`.
- Offers that were kept before their stay was full go on counting toward `max_offers`.
- Only an offer that's over the budget on its own is thrown away for its price. One that's within it counts toward `max_offers`, even if all its trips are over the budget.
- A list that has gone past the budget stays open, and takes more offers, until it's closed.
- Trips with equal totals may come in another order with a budget than without one.
- The least that the next trip could cost leaves out full stays, and is as high as what has been read permits. It always supposes that an open list could go on with a new destination.
