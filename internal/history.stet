// The words that the claims use for the offers that a join has accepted. None of this is compiled.

import ../rankjoin { Kind, Offer }

// An offer as it came from its list. Its number is its place in the history, which tells apart two
// offers that are otherwise the same.
pub spec data Listing { number: Int, kind: Kind, offer: Offer }

pub spec fn next_listing(history: [Listing], kind: Kind, offer: Offer) -> Listing {
  Listing { number: history.size, kind, offer }
}

pub spec fn offers_of(history: [Listing], kind: Kind) -> [Offer] {
  history.filter(each => each.kind == kind).map(each => each.offer)
}

// Whether no list's prices fall.
pub spec fn is_in_order(history: [Listing]) -> Bool {
  every j in 0..history.size {
    every i in 0..j {
      if history[i].kind == history[j].kind { history[i].offer.price <= history[j].offer.price }
    }
  }
}

// Whether `now` is `before` and then a page of one list's offers.
pub spec fn is_followed_by(before: [Listing], now: [Listing], kind: Kind, page: [Offer]) -> Bool {
  now.size == before.size + page.size
    and (every i in 0..before.size { now[i] == before[i] })
    and (every i in before.size..now.size {
      now[i].kind == kind and now[i].offer == page[i - before.size]
    })
}
