// Floods a search with four million offers, of which a few can match, and checks that just those
// count toward `max_offers`.

import ../rankjoin { Offer, Problem, RankJoin }
import ../tests/suppliers { offer_to }

const flights = 100_000
const flood_size = 2_000_000

// Every flight is kept, with the 20 rooms that match one and the 400 transfers that match those.
const kept = 100_420

fn room(at: Int) -> Offer {
  offer_to(if at % flights == 0 { at / flights } else { 1_000_000 + at }, 200_00)
}

// The flights are closed, and the rooms go past the budget.
fn before_transfers(max_offers: u32) -> RankJoin {
  var join = RankJoin.new(max_offers, budget: 400)
  join.add_page(:flight, List.filled_by(flights, at => offer_to(at, 100_00)))
  join.close(:flight)
  join.add_page(:room, List.filled_by(flood_size, room))
  join.add(:room, offer_to(0, 400_01))
  join
}

fn check_with_room(max_offers: u32, transfers: [Offer]) {
  var join = before_transfers(max_offers)
  join.add_page(:transfer, transfers)
  join.close(:transfer)
  for _ in 0..400 {
    if not (join.step() is :trip(trip) and trip.total == 310) { panic("a trip is missing") }
  }

  if join.step() != :done { panic("the search went on") }
}

fn check_one_short(transfers: [Offer]) {
  var join = before_transfers(kept - 1)
  join.add_page(:transfer, transfers) catch problem {
    if problem != Problem.too_many_offers(kept - 1) { panic("it stopped for the wrong reason") }
    if join.offers_read(:transfer) != 1_900_019 { panic("it stopped at the wrong offer") }
    return
  }

  panic("it kept too many offers")
}

fn main() {
  transfers = List.filled_by(flood_size, at => offer_to(at % flights, 10_00))
  check_with_room(0xffff_ffff, transfers)
  check_with_room(kept, transfers)
  check_one_short(transfers)
  Console.print("just {kept} offers were kept")
}
