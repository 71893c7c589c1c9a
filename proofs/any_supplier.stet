// A generic function is only proved for the closures that it's given. This gives `next` one that
// may answer with any offer, close a list or fail, so that its claims cover any supplier.

import ../rankjoin { Kind, Offer, RankJoin, Trip }

pub data SupplierFailure { code: Int }

// Nothing provides this, so the proofs know nothing of its answers.
pub port AnySupplier {
  draw(list: Kind) -> Offer? fails SupplierFailure
}

pub fn next_from_any_supplier(edit join: RankJoin) -> Trip? {
  join.next(list => AnySupplier.draw(list))
}
