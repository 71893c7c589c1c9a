// Runs searches with limits that would take minutes or more if a full stay cost any time.

import ../rankjoin { Kind, Offer, RankJoin, Trip }
import ../tests/suppliers { offer_to, search_to_end }

// Returns every trip of three lists that are all the same, either drawn or handed in whole.
fn all_trips(take join: RankJoin, offers: [Offer], is_given_whole: Bool) -> List<Trip> {
  if is_given_whole {
    for list in Kind.all { join.add_page(list, offers) }
  }

  search_to_end(edit join, List.filled(3, copy offers), :drawn)
}

// `expected` has each trip's destination, and its total in cents. Each search takes under a second
// on an idle machine.
fn check(name: Str, join: RankJoin, offers: [Offer], expected: [(Int, Int)]) {
  for is_given_whole in [false, true] {
    start = Clock.monotonic()
    trips = all_trips(copy join, offers, is_given_whole)
    time = Clock.monotonic() - start
    found = trips.map(trip => (Int(trip.stay.destination), trip.total.units))
    if found != expected { panic("a search gave the wrong trips") }
    if time > 30s { panic("a search took far too long") }
    Console.print("{name}: {trips.size} trips in {time}")
  }
}

fn main() {
  size = 200_000
  check(
    "two offers for each of many destinations",
    RankJoin.new(max_per_destination: 1),
    List.filled_by(2 * size, at => offer_to(at / 2 + 1, at / 2 + 1)),
    List.filled_by(size, at => (at + 1, 3 * (at + 1))),
  )

  last = offer_to(2, 50_00)
  check(
    "one stay with quadrillions of trips",
    RankJoin.new(max_per_stay: 3),
    List.filled(size, offer_to(1, 1_00)) + [last],
    [(1, 3_00), (1, 3_00), (1, 3_00), (2, 150_00)],
  )

  check(
    "one destination with many stays",
    RankJoin.new(max_per_destination: 2, max_per_stay: 1),
    List.filled_by(size, at => offer_to(1, 1_00, day: at)) + [last],
    [(1, 3_00), (1, 3_00), (2, 150_00)],
  )
}
