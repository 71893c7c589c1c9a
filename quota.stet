// Counts the trips that have been given, and says which stays may have no more.

import hint
import ./rankjoin { Stay, TripLimit }

// Trips are only counted toward a limit that's set, so a search with none keeps nothing here.
internal type Quota {
  internal readonly max_per_destination: TripLimit?,
  internal readonly max_per_stay: TripLimit?,
  internal readonly has_limits: Bool,
  by_destination: Map<u32, Int>,
  by_stay: Map<Stay, Int>,
}

internal fn Quota.new(max_per_destination: TripLimit?, max_per_stay: TripLimit?) -> Quota {
  has_limits = max_per_destination is not none or max_per_stay is not none
  Quota { max_per_destination, max_per_stay, has_limits, by_destination: Map(), by_stay: Map() }
}

// Whether the stay, or its destination, has had all the trips that it may.
internal inline fn Quota.is_full(self, stay: Stay) -> Bool { @has_limits and @is_at_a_limit(stay) }

// This is kept out of the code that a search with no limits runs.
fn Quota.is_at_a_limit(self, stay: Stay) -> Bool {
  hint.no_inline()
  (@max_per_destination is some(most) and (@by_destination.get(stay.destination) else 0) >= most)
    or (@max_per_stay is some(most) and (@by_stay.get(stay) else 0) >= most)
}

// Counts a trip that's being given to the caller.
internal fn Quota.count_trip(edit self, stay: Stay) {
  if @max_per_destination is not none { @by_destination.increment(stay.destination) }
  if @max_per_stay is not none { @by_stay.increment(stay) }
}
