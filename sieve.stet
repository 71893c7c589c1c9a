// Keeps a flood of useless offers out of the backlog.
//
// Once a list has ended, an offer for a stay that it lacks is useless. The table never takes one,
// but the backlog can only tell if the whole bucket lacks that list. So from then on the backlog is
// sampled as it grows. If it's filling up with useless offers, the sieve collects the stays that
// are left, and later offers for any other are dropped. That costs a lookup for each offer, which
// is why it isn't done from the start. The useless offers that are already held stay where they
// are.

import splitmix
import ./backlog { Backlog, key_of }
import ./endings { Endings }
import ./rankjoin { Kind, Stay }

// Holding an offer is quicker than sifting it until the backlog outgrows its cached buckets, which
// it does just above this size.
const smallest_sifted = 500_000

// A check samples the newest fifth of the backlog, so the next waits until that much of it is new.
const sampled_part = 5

// The backlog is flooded if fewer than an eighth of the sample could match.
const sample_size = 64
const fewest_useful = sample_size / 8

internal type Sieve {
  // The backlog's keys for the stays that it lets through. With none, it lets every stay through.
  keys: Set<u64>? = none,
  // The size at which the backlog is next checked.
  next_check: Int = Int.max_value(),
}

internal fn Sieve.new() -> Sieve { Sieve {} }

internal fn Sieve.is_in_use(self) -> Bool { @keys is not none }

internal fn Sieve.passes(self, key: u64) -> Bool { @keys?.has(key) else true }

// Plans a check, now that a list has ended. Collecting the stays takes as long as holding twice as
// many offers as the backlog has, so it waits until that many more have come.
internal fn Sieve.note_ending(edit self, backlog: Backlog) {
  claim identical(@keys, old @keys)

  @next_check = min(@next_check, max(3 * backlog.size(), smallest_sifted))
}

internal fn Sieve.is_due(self, backlog: Backlog) -> Bool { backlog.size() >= @next_check }

// If the backlog is flooded, narrows the sieve to the stays that it has from every list that has
// ended, and returns true.
internal fn Sieve.check(edit self, backlog: Backlog, endings: Endings) -> Bool {
  proved require backlog.is_valid(), backlog.linked == backlog.size()
  claim every stay: Stay {
    if (old self).lets_through(stay) and is_in_each(backlog, endings, stay) { @lets_through(stay) }
  }

  @next_check = backlog.size() + backlog.size() / (sampled_part - 1)
  if not is_flooded(backlog, endings) { return false }

  for kind in Kind.all {
    if endings.has(kind) { @narrow(backlog, kind) }
  }

  true
}

// The sample mustn't use the search's seed, since a sieve can change the order of ties.
fn is_flooded(backlog: Backlog, endings: Endings) -> Bool {
  var state = u64(backlog.size()), useful = 0
  for _ in 0..sample_size {
    age = Int(splitmix.next(edit state) % u64(backlog.size() / sampled_part))
    at = backlog.size() - 1 - age
    useful += Int(Kind.all.all(kind => not endings.has(kind) or backlog.has_partner(at, kind)))
  }

  useful < fewest_useful
}

// Stops letting through the stays for which the backlog has no offer of this kind.
fn Sieve.narrow(edit self, backlog: Backlog, kind: Kind) {
  proved require backlog.is_valid(), backlog.linked == backlog.size()
  claim every at, offer in backlog.offers {
    if backlog.kinds[at] == kind and (old self).lets_through(offer.stay) {
      @lets_through(offer.stay)
    }
  }

  var keys = Set<u64>()
  for at in 0..backlog.size() {
    invariant every earlier in 0..at {
      key = key_of(backlog.offers[earlier].stay)
      if backlog.kinds[earlier] == kind and @passes(key) { keys.has(key) }
    }

    if backlog.key_if(at, kind) is some(key) and @passes(key) { keys.add(key) }
  }

  @keys = keys
}

// Other modules' claims are written in terms of these definitions, which are never compiled.

internal spec fn Sieve.lets_through(self, stay: Stay) -> Bool { @keys?.has(key_of(stay)) else true }

// Whether the backlog has had an offer for the stay from each list that has ended.
internal spec fn is_in_each(backlog: Backlog, endings: Endings, stay: Stay) -> Bool {
  every kind: Kind {
    if endings.has(kind) {
      any at, offer in backlog.offers { backlog.kinds.get(at) == kind and offer.stay == stay }
    }
  }
}
