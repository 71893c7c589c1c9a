// Decides how many buckets the backlog has, and when it's no longer worth having.
//
// The more stays share a bucket, the more often a bucket has all three kinds of offer but no trip,
// and is opened for nothing. More buckets take more memory, and growing links every offer again.

import ./backlog { Backlog, max_bucket_bits, max_held }
import ./offer_table { OfferTable }

internal const initial_bucket_bits = 8

// The buckets of a backlog of this size still fit in a processor's second-level cache.
const cached_bucket_bits = 16

// How many offers a backlog holds before it grows. Buckets cost little while they're cached, so
// until then there's one for each offer.
internal fn capacity(bucket_bits: Int) -> Int {
  if bucket_bits < cached_bucket_bits { 1 << bucket_bits } else { min(8 << bucket_bits, max_held) }
}

// Whether it has to grow, because it's full or because the filed stays could fill half its buckets.
internal fn is_crowded(backlog: Backlog, table: OfferTable) -> Bool {
  backlog.size() >= capacity(backlog.bucket_bits)
    or table.group_count() * 2 > 1 << backlog.bucket_bits
}

// Whether it should grow before it's full, in a search where a list has gone past the budget.
//
// Offers over the budget aren't held, so a budget can stop the backlog just short of growing. The
// same cheap offers then share fewer buckets than they would with no budget, and the buckets that
// are opened for nothing would make the search slower than that one. `offers_seen` is how many
// offers the backlog would have had if none had been dropped.
internal fn should_grow_early(backlog: Backlog, table: OfferTable, offers_seen: Int) -> Bool {
  full_size = capacity(backlog.bucket_bits)
  would_have_grown = offers_seen >= full_size

  // Without this, offers that were never held could make it take more and more memory.
  is_half_full = 2 * backlog.size() >= full_size

  // Until a 64th of its offers have been filed, opening buckets has cost less than growing would.
  is_worth_growing = table.entries.size * 64 > backlog.size()
  would_have_grown and is_half_full and is_worth_growing
}

// Returns the backlog's next size, or none if it's better to file every offer from now on. That's
// so if it can't grow, or if it has outgrown the cache and most offers end up being filed anyway.
internal fn next_bucket_bits(bucket_bits: Int, filed: Int, admitted: Int) -> Int? {
  claim if result is some(bits) { bucket_bits < bits <= max_bucket_bits }

  if bucket_bits < cached_bucket_bits { return bucket_bits + 4 }
  is_mostly_filed = filed * 2 > admitted
  if is_mostly_filed or bucket_bits + 2 > max_bucket_bits { none } else { bucket_bits + 2 }
}
