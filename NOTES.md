# Notes

## Open questions about the spec
None.

## Rules that must always hold
A destination or a stay is *full* once I've been given as many of its trips as my limit for it, and so is every stay of a full destination. The limits *allow* a trip if its stay isn't full. With no limits, they allow every trip.

1. I get every trip of a full join that the limits allow when its turn comes, cheapest first, with none twice.
2. A trip's flight, room and transfer are for the same destination and dates, and its total is their sum to the cent.
3. I'm never given a trip while a cheaper one that the limits allow could still turn up.
4. No supplier is asked for another offer once the next allowed trip is certain, or once its offers can't matter.
5. If an offer costs less than the one before it in its list, I'm told, and I get no more trips.
6. I never get more trips for a destination, or for a stay, than the limit that I set.

## Other rules
- Equal prices in a list are in order.
- Trips with equal totals come in no promised order, but the same calls always give the same order, whatever the seed.
- An offer that's listed twice counts as two offers, as in a full join. Ids are never compared.
- Dates are only compared for equality, so a stay that ends before it starts isn't refused. A flight that lands the next day has to be given the dates of the stay.
- All prices are in one currency, with two decimal places.
- The offer that goes over `max_offers` stops the join for good, even if it's in the unneeded end of a page, and even if some trips are certain.
- Once a list has ended, later offers for stays that it lacks are checked for order but don't use up `max_offers`. Most are dropped at once, and the rest before they could reach that limit.
- Offers that were kept before their stay was full go on counting toward `max_offers`.
- The least that the next trip could cost leaves out full stays, and is as high as what has been read permits. It always supposes that an open list could go on with a new destination.
