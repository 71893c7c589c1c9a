// Counts the trips that have been given, and says which stays may have no more.

import ./rankjoin { Stay, TripLimit }

// Trips are only counted toward a limit that's set, so a search with none keeps nothing here.
internal type Quota {
  internal readonly max_per_destination: TripLimit?,
  internal readonly max_per_stay: TripLimit?,
  by_destination: Map<u32, Int>,
  by_stay: Map<Stay, Int>,
}

internal fn Quota.new(max_per_destination: TripLimit?, max_per_stay: TripLimit?) -> Quota {
  Quota { max_per_destination, max_per_stay, by_destination: Map(), by_stay: Map() }
}

internal inline fn Quota.has_limits(self) -> Bool {
  @max_per_destination is not none or @max_per_stay is not none
}

// Whether the stay, or its destination, has had all the trips that it may.
internal inline fn Quota.is_full(self, stay: Stay) -> Bool {
  (@max_per_destination is some(most) and (@by_destination.get(stay.destination) else 0) >= most)
    or (@max_per_stay is some(most) and (@by_stay.get(stay) else 0) >= most)
}

// Counts a trip that's being given to the caller.
internal fn Quota.count_trip(edit self, stay: Stay) {
  if @max_per_destination is not none { @by_destination.increment(stay.destination) }
  if @max_per_stay is not none { @by_stay.increment(stay) }
}
