import ./rankjoin { Offer }
import ./tests/plain { full_join }
import ./tests/samples { Arrival, empty_lists, offer }

fn TripQueue.file(edit self, edit table: OfferTable, kind: Kind, filed: Offer) {
  group = table.find_or_add_group(filed.stay)
  entry = table.append(group, kind, filed)
  @match_newest(table, group, kind, entry)
}

test "each pop takes a cheapest trip that's left, as offers arrive" (steps: List<Arrival?>) {
  var table = OfferTable.new(0), queue = TripQueue.new()
  var lists = empty_lists(), taken = Set<Trip>()
  for step in steps {
    if step is some(arrival) {
      queue.file(edit table, arrival.kind, arrival.add_to(edit lists))
      continue
    }

    left = full_join(lists).filter(trip => not taken.has(trip))
    expect queue.lowest_total() == left.first()?.total
    trip = queue.pop(table) else continue
    expect left.has(trip) and trip.total == left[0].total
    taken.add(trip)
  }

  var rest = List<Trip>()
  while queue.pop(table) is some(trip) { rest.push(trip) }
  expect plain.same_ranking(rest, full_join(lists).filter(trip => not taken.has(trip)))
}

test "a stay with a billion trips needs one candidate for each offer and each trip taken" {
  var table = OfferTable.new(0), queue = TripQueue.new()
  for n in 0..1000 {
    for kind in Kind.all { queue.file(edit table, kind, offer(n, 0, n)) }
  }

  totals = List.filled_by(10, _ => queue.pop(table)?.total.units else -1)
  expect totals == [0, 1, 1, 1, 2, 2, 2, 2, 2, 2]
  expect queue.heap.size <= 3000 + 10
}
