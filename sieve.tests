import ./tests/samples { Arrival, empty_lists, stay_number }

test "a sieve lets through just the stays that have every kind that it was narrowed by" (
  arrivals: List<Arrival>,
) {
  var backlog = Backlog.new(1), lists = empty_lists(), sieve = Sieve.new()
  for arrival in arrivals {
    held = arrival.add_to(edit lists)
    backlog.hold(backlog.bucket(held.stay), arrival.kind, held)
  }

  backlog.link_all()

  kinds = Kind.all[each(0..=3)..]
  for kind in kinds { sieve.narrow(backlog, kind) }
  for at, arrival in arrivals {
    stay = stay_number(arrival.stay)
    is_shared = kinds.all(kind => lists[Int(kind)].any(held => held.stay == stay))
    expect sieve.passes(key_of(stay)) == is_shared
    expect kinds.all(kind => backlog.has_partner(at, kind)) == is_shared
  }
}
