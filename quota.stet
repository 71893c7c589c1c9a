// Counts the trips that have been given, and says which stays may have no more.

part proofs/quota

import ./history { Choice, count_for_destination, count_for_stay }
import ./rankjoin { Stay, TripLimit }

// Trips are only counted toward a limit that's set, so a search with none keeps nothing here.
internal type Quota {
  internal readonly max_per_destination: TripLimit?,
  internal readonly max_per_stay: TripLimit?,
  internal readonly has_limits: Bool,
  by_destination: Map<u32, Int>,
  by_stay: Map<Stay, Int>,
}
  claim @has_limits == (@max_per_destination is not none or @max_per_stay is not none)

internal fn Quota.new(max_per_destination: TripLimit?, max_per_stay: TripLimit?) -> Quota {
  claim result.max_per_destination == max_per_destination and result.max_per_stay == max_per_stay
  claim result.has_counted([]) and result.is_respected_by([])

  has_limits = max_per_destination is not none or max_per_stay is not none
  Quota { max_per_destination, max_per_stay, has_limits, by_destination: Map(), by_stay: Map() }
}

// Whether the stay, or its destination, has had all the trips that it may.
internal inline fn Quota.is_full(self, stay: Stay) -> Bool {
  claim result == @fills(stay)

  if not @has_limits { return false }
  (@max_per_destination is some(most) and (@by_destination.get(stay.destination) else 0) >= most)
    or (@max_per_stay is some(most) and (@by_stay.get(stay) else 0) >= most)
}

// Counts a trip that's being given to the caller.
internal fn Quota.count_trip(edit self, stay: Stay) {
  claim @has_one_more(old self, stay)
  claim every other: Stay {
    if (old self).fills(other) { @fills(other) }
  }

  if @max_per_destination is not none { @by_destination.get_or_insert(stay.destination, 0) += 1 }
  if @max_per_stay is not none { @by_stay.get_or_insert(stay, 0) += 1 }
}

// The claims are written in terms of these definitions, which are never compiled.

// Whether these trips go over no limit.
internal spec fn Quota.is_respected_by(self, given: [Choice]) -> Bool {
  opaque

  every stay: Stay {
    (if @max_per_destination is some(most) {
      count_for_destination(given, stay.destination) <= most
    }) and (if @max_per_stay is some(most) { count_for_stay(given, stay) <= most })
  }
}

// Whether these trips would make the stay full.
internal spec fn Quota.is_full_after(self, given: [Choice], stay: Stay) -> Bool {
  (@max_per_destination is some(most) and count_for_destination(given, stay.destination) >= most)
    or (@max_per_stay is some(most) and count_for_stay(given, stay) >= most)
}

internal spec fn Quota.has_limits_of(self, other: Quota) -> Bool {
  @max_per_destination == other.max_per_destination and @max_per_stay == other.max_per_stay
}
