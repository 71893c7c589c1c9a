// Why the queue reaches each trip once, and never after a dearer one.

part of trip_queue

// Whether taking the candidate and those that follow it would reach the trip. That's the rest of
// its row, and if it starts its row, all the later rows too.
spec fn leads_to(table: OfferTable, from: [u32; 3], trip: [u32; 3]) -> Bool {
  opaque

  match newest_kind(from) {
    :flight => leads_in_grid(table, from, trip, 0, 1, 2)
    :room => leads_in_grid(table, from, trip, 1, 0, 2)
    :transfer => leads_in_grid(table, from, trip, 2, 0, 1)
  }
}

spec fn leads_in_grid(
  table: OfferTable,
  from: [u32; 3],
  trip: [u32; 3],
  newest: Int,
  row: Int,
  column: Int,
) -> Bool {
  require 0 <= newest < 3, 0 <= row < 3, 0 <= column < 3

  if not table.is_trip(from) { return false }

  starts_row = from[column] == table.firsts(table.entries[from[0]].group)[column]
  trip[newest] == from[newest]
    and trip[row] < trip[newest]
    and trip[column] < trip[newest]
    and (if trip[row] == from[row] {
      trip[column] >= from[column]
    } else {
      starts_row and trip[row] > from[row]
    })
}

// Whether `push_next` queues a candidate that leads to the trip.
spec fn next_leads_to(
  table: OfferTable,
  from: [u32; 3],
  kind: Kind,
  newest: Kind,
  trip: [u32; 3],
) -> Bool {
  require table.is_trip(from)

  var entries = from
  entries[Int(kind)] = table.entries[from[Int(kind)]].next
  entries[Int(kind)] < entries[Int(newest)] and leads_to(table, entries, trip)
}

// How many of the candidates lead to the trip.
spec fn leading_to(candidates: [Candidate], table: OfferTable, trip: [u32; 3]) -> Int {
  opaque

  claim result >= 0

  candidates.count(each => leads_to(table, each.entries, trip))
}

spec fn are_trips(candidates: [Candidate], table: OfferTable) -> Bool {
  every each in candidates {
    table.is_trip(each.entries) and each.total == table.total(each.entries)
  }
}

spec fn is_within(trip: [u32; 3], size: Int) -> Bool {
  trip[0] < size and trip[1] < size and trip[2] < size
}

spec fn has_one_more(
  fewer: [Candidate],
  more: [Candidate],
  table: OfferTable,
  entries: [u32; 3],
) -> Bool {
  every trip: [u32; 3] {
    leading_to(more, table, trip)
      == leading_to(fewer, table, trip) + Int(leads_to(table, entries, trip))
  }
}

proof fn one_more(fewer: [Candidate], more: [Candidate], table: OfferTable, added: Candidate) {
  require is_permutation(more, fewer + [added]) or is_permutation(fewer + [added], more)
  claim has_one_more(fewer, more, table, added.entries)
}

// What a candidate leads to is itself, and what the one or two that follow it lead to.
proof fn grid_splits(table: OfferTable, from: [u32; 3], trip: [u32; 3]) {
  require table.is_trip(from), table.is_trip(trip)

  spec newest = newest_kind(from)
  spec row = newest.partners().0
  spec column = newest.partners().1
  spec starts_row = from[Int(column)] == table.cheapest(table.entries[from[0]].group, column)
  claim Int(leads_to(table, from, trip))
    == Int(trip == from)
      + Int(next_leads_to(table, from, column, newest, trip))
      + Int(starts_row and next_leads_to(table, from, row, newest, trip))
}

proof fn root_is_removed(before: TripQueue, now: TripQueue, table: OfferTable) {
  require before.heap.size > 0, are_trips(before.heap.items(), table)
  require is_permutation(now.heap.items() + [before.heap.items()[0]], before.heap.items())
  claim are_trips(now.heap.items(), table)
  claim has_one_more(now.heap.items(), before.heap.items(), table, before.heap.items()[0].entries)
}

// The corner of the newest entry's grid leads to all of its trips.
proof fn covers_with_corner(
  before: TripQueue,
  now: TripQueue,
  table: OfferTable,
  entry: u32,
  corner: [u32; 3],
) {
  require entry == table.entries.size - 1, before.covers(table, entry), table.is_trip(corner)
  require every k in 0..3 {
    corner[k]
      == if k == Int(table.kinds[entry]) {
        entry
      } else {
        table.firsts(table.entries[entry].group)[k]
      }
  }

  require now.taken == before.taken, now.passed == before.passed, are_trips(now.heap.items(), table)
  require has_one_more(before.heap.items(), now.heap.items(), table, corner)
  claim now.covers(table, table.entries.size)
}

proof fn covers_after_passing(before: TripQueue, now: TripQueue, table: OfferTable) {
  require before.covers(table, table.entries.size), before.heap.size > 0
  require is_permutation(now.heap.items() + [before.heap.items()[0]], before.heap.items())

  spec first = before.heap.items()[0].entries

  require first[0] < table.entries.size
  require now.taken == before.taken, now.passed == before.passed + [table.entries[first[0]].group]

  claim now.covers(table, table.entries.size)

  // A candidate only leads to trips of its own group.
  prove every trip: [u32; 3] {
    if table.is_trip(trip) and leads_to(table, first, trip) {
      table.entries[trip[0]].group == table.entries[first[0]].group
    }
  }
}

internal proof fn TripQueue.still_covers(self, earlier: OfferTable, table: OfferTable) {
  require @covers(earlier, earlier.entries.size), table.extends(earlier)
  claim @covers(table, earlier.entries.size)

  prove every trip: [u32; 3] {
    leading_to(@heap.items(), table, trip) == leading_to(@heap.items(), earlier, trip)
      and (is_within(trip, earlier.entries.size) or leading_to(@heap.items(), table, trip) == 0)
  } by {
    lead_as_before(@heap.items(), earlier, table, trip)
  }
}

proof fn lead_as_before(
  candidates: [Candidate],
  earlier: OfferTable,
  table: OfferTable,
  trip: [u32; 3],
) {
  require are_trips(candidates, earlier), table.extends(earlier)
  claim leading_to(candidates, table, trip) == leading_to(candidates, earlier, trip)
  claim is_within(trip, earlier.entries.size) or leading_to(candidates, earlier, trip) == 0

  prove every each in candidates {
    leads_to(table, each.entries, trip) == leads_to(earlier, each.entries, trip)
      and (is_within(trip, earlier.entries.size) or not leads_to(earlier, each.entries, trip))
  } by {
    leads_as_before(earlier, table, each.entries, trip)
  }
}

proof fn leads_as_before(earlier: OfferTable, table: OfferTable, from: [u32; 3], trip: [u32; 3]) {
  require earlier.is_trip(from), table.extends(earlier)
  claim leads_to(table, from, trip) == leads_to(earlier, from, trip)
  claim is_within(trip, earlier.entries.size) or not leads_to(earlier, from, trip)

  group = earlier.entries[from[0]].group
  prove table.is_trip(from)
  prove table.cheapest(group, :room) == earlier.cheapest(group, :room)
  prove table.cheapest(group, :transfer) == earlier.cheapest(group, :transfer)
}

// No trip that's left costs less than the one that `pop` would return.
internal proof fn TripQueue.lowest_is_cheapest(self, table: OfferTable, trip: [u32; 3]) {
  require @covers(table, table.entries.size), table.is_sorted()
  require table.is_trip(trip), not @taken.has(trip), not @passed.has(table.entries[trip[0]].group)
  claim @lowest_total() is some(lowest) and lowest <= table.total(trip)

  heap_root_is_minimum(@heap.items(), is_cheaper)
  prove are_trips(@heap.items(), table)
  prove leading_to(@heap.items(), table, trip) > 0
  prove any each in @heap.items() { leads_to(table, each.entries, trip) }
  if @heap.items().first_where(each => leads_to(table, each.entries, trip)) is some(from) {
    prove from.total <= table.total(trip)
  }
}
