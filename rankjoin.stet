// Finds the cheapest trips in three price-sorted lists of flights, rooms and transfers, and reads
// only as far into each as it needs to be certain. This is a hash rank join.

pub module

import time { Date }

// An exact amount, in whichever one currency all the suppliers quote.
pub type Money = Decimal(2)

// What one offer costs. The upper limit keeps every total and bound within 64 bits.
pub type Price = Money where 0 <= it <= 1_000_000_000_000_000

// What an offer is for, which also names the list that it comes from.
pub type Kind = flight | room | transfer

// Where and when a trip goes. Offers match if their stays are equal. The caller numbers the
// destinations.
pub data Stay { destination: u32, start: Date, end: Date }

// The id is the caller's, for finding the offer's details again. The join only hands it back.
pub data Offer { id: u64, stay: Stay, price: Price }

// The offer that a trip uses for its flight, room or transfer.
pub data Part { id: u64, price: Price }

pub data Trip { stay: Stay, total: Money, flight: Part, room: Part, transfer: Part }

// The other two kinds that a trip needs.
internal table Kind.partners(self) -> (Kind, Kind) {
  :flight   => (:room, :transfer)
  :room     => (:flight, :transfer)
  :transfer => (:flight, :room)
}
