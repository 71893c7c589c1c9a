# rankjoin

A Stet package that finds the cheapest trips in price-sorted lists of flights, rooms and transfers.
