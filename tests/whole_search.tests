// Lists and whole searches that the tests of the limits and of the budget share.

import random
import ../rankjoin { Money, Offer, Trip, TripLimit }
import ./plain { Options }
import ./samples { empty_lists, new_join, offer }
import ./suppliers { Way, search_to_end }

// These are the numbers of stays. The first two are both in Lisbon.
pub const lisbon_1 = 0
pub const lisbon_2 = 1
pub const naples = 4
pub const porto = 8

// Makes a list from each offer's stay and whole price.
pub fn priced(offers: [(Int, Int)]) -> List<Offer> {
  List.filled_by(offers.size, id => offer(id, offers[id].0, offers[id].1 * 100))
}

pub fn all_trips(lists: [List<Offer>], options: Options, way: Way, seed: u64 = 0) -> List<Trip> {
  var join = new_join(options, seed: seed)
  search_to_end(edit join, lists, way)
}

// Searches a small market, once in each way, and returns the totals of its trips. A full join has
// four trips for lisbon_1, at 310, 314, 317 and 321. It has one for lisbon_2 at 322, one for naples
// at 337 and one for porto at 373.
pub fn totals(options: Options) -> List<Money> {
  lists = [
    priced([(lisbon_1, 100), (lisbon_1, 104), (lisbon_2, 110), (naples, 120), (porto, 150)]),
    priced([(lisbon_1, 200), (lisbon_2, 201), (naples, 205), (lisbon_1, 207), (porto, 210)]),
    priced([(lisbon_1, 10), (lisbon_2, 11), (naples, 12), (porto, 13)]),
  ]

  all_trips(lists, options, each(Way.all)).map(trip => trip.total)
}

// There are up to four destinations, with four stays each, and many ties.
pub fn random_search(seed: u64) -> (List<List<Offer>>, Options) {
  var rng = random.new(seed), lists = empty_lists()
  (stays, widest_rise) = (rng.between(1, 16), rng.between(1, 6))
  for edit list in lists {
    var cents = 0
    for id in 0..rng.below(20) {
      cents += rng.below(widest_rise)
      list.push(offer(id, rng.below(stays), cents))
    }
  }

  (
    lists,
    Options { per_destination: TripLimit.of(rng.below(6)), per_stay: TripLimit.of(rng.below(4)) },
  )
}
