// Why the quota's counts are those of the trips that were given, and never go over a limit.

part of quota

// Whether its counts say that the stay is full.
internal spec fn Quota.fills(self, stay: Stay) -> Bool {
  opaque

  claim if result { @has_limits }

  (@max_per_destination is some(most) and @destination_count(stay.destination) >= most)
    or (@max_per_stay is some(most) and @stay_count(stay) >= most)
}

spec fn Quota.destination_count(self, destination: u32) -> Int {
  @by_destination.get(destination) else 0
}

spec fn Quota.stay_count(self, stay: Stay) -> Int { @by_stay.get(stay) else 0 }

internal spec fn Quota.has_counted(self, given: [Choice]) -> Bool {
  opaque

  (@max_per_destination is none or every destination: u32 {
    @destination_count(destination) == count_for_destination(given, destination)
  })
    and (@max_per_stay is none
      or every stay: Stay { @stay_count(stay) == count_for_stay(given, stay) })
}

spec fn Quota.has_one_more(self, before: Quota, counted: Stay) -> Bool {
  opaque

  claim if result { @has_limits_of(before) }

  @has_limits_of(before)
    and (@max_per_destination is none or every destination: u32 {
      @destination_count(destination)
        == before.destination_count(destination) + Int(destination == counted.destination)
    })
    and (@max_per_stay is none or every stay: Stay {
      @stay_count(stay) == before.stay_count(stay) + Int(stay == counted)
    })
}

internal proof fn Quota.fills_as_counted(self, given: [Choice], stay: Stay) {
  require @has_counted(given)
  claim @fills(stay) == @is_full_after(given, stay)
}

// A trip for a stay that isn't full goes over no limit.
internal proof fn Quota.counts_one_more(self, before: Quota, given: [Choice], choice: Choice) {
  spec stay = choice.flight.offer.stay

  require before.has_counted(given), before.is_respected_by(given), not before.fills(stay)
  require @has_one_more(before, stay) or not (@has_limits or before.has_limits)

  claim @has_counted(given + [choice]) and @is_respected_by(given + [choice])
}
