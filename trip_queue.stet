// Gives out the trips that the filed offers make, cheapest first, without ever listing them all.
//
// A trip belongs to whichever of its three offers arrived last. So a new offer's trips form a grid,
// with a row for each older offer of one other kind in its group, and a column for each of the
// third kind. Totals rise along both. Only the grid's corner is queued at first. Taking a trip
// queues the next one in its row, and taking a row's first trip also queues the next row's.
//
// That reaches each trip once, and never after a dearer one. The heap grows by at most one for each
// offer filed and each trip taken, even if a stay has billions of trips.

part proofs/trip_queue

import ./offer_table { OfferTable, no_entry }
import ./quota { Quota }
import ./rankjoin { Kind, Money, Part, Stay, Trip }

// `entries` is indexed by Kind.
type Candidate { total: Money, entries: [u32; 3] }

internal type TripQueue {
  heap: Heap<Candidate>,
  // The entries of each trip that has been popped.
  internal readonly taken: ProofOnly<List<[u32; 3]>> = proof_only([]),
  // The group of each candidate that has been passed over.
  internal readonly passed: ProofOnly<List<u32>> = proof_only([]),
}
  claim is_heap(@heap.items(), is_cheaper)

internal fn TripQueue.new() -> TripQueue {
  claim result.taken.size == 0 and result.passed.size == 0 and result.heap.size == 0

  TripQueue { heap: Heap() }
}

// Queues the trips that the table's newest entry completes, if there are any.
internal fn TripQueue.match_newest(
  edit self,
  table: OfferTable,
  group: u32,
  kind: Kind,
  entry: u32,
) {
  proved require entry == table.entries.size - 1, @covers(table, entry)
  proved require table.entries[entry].group == group, table.kinds[entry] == kind
  claim @covers(table, table.entries.size) and @taken == old @taken

  var entries = table.cheapest_of_each(group)
  if entries.has(no_entry) { return }

  entries[Int(kind)] = entry
  @push(table, entries)

  // That one candidate leads to every trip that the entry completes.
  proof covers_with_corner(old self, self, table, entry, entries)
}

// Returns the total of the trip that `pop` would return.
internal fn TripQueue.lowest_total(self) -> Money? { @heap.peek()?.total }

internal fn TripQueue.pop(edit self, table: OfferTable) -> Trip? {
  proved require @covers(table, table.entries.size)
  claim @covers(table, table.entries.size)
  claim result?.total == (old self).lowest_total()
  claim result?.stay == (old self).next_stay(table)
  claim if result is none { identical(self, old self) }

  // It's one of the table's trips, and hasn't been taken before.
  claim if result is some(trip) {
    @taken.last() is some(entries)
      and @taken == old @taken + [entries]
      and not (old @taken).has(entries)
      and is_made_of(trip, table, entries)
  }

  Candidate { total, entries } = try @heap.pop(is_cheaper)
  spec popped = self
  proof root_is_removed(old self, popped, table)
  group = table.entries[entries[0]].group
  newest = newest_kind(entries)
  (row, column) = newest.partners()
  @push_next(table, entries, column, newest)
  if entries[Int(column)] == table.cheapest(group, column) {
    @push_next(table, entries, row, newest)
  }

  prove every trip: [u32; 3] {
    if table.is_trip(trip) {
      leading_to(@heap.items(), table, trip) + Int(trip == entries)
        == leading_to((old @heap).items(), table, trip)
    }
  } by {
    grid_splits(table, entries, trip)
  }

  @taken = proof_only(@taken + [entries])
  (flight, room, transfer) = parts(table, entries)
  Trip { stay: table.stay(group), total, flight, room, transfer }
}

// Drops candidates until the cheapest is for a stay that isn't full. Nothing takes their place, so
// the rest of their grids cost no time.
internal fn TripQueue.pass_over_full(edit self, table: OfferTable, quota: Quota) {
  proved require @covers(table, table.entries.size), @has_only_passed_full(table, quota)
  claim @covers(table, table.entries.size) and @has_only_passed_full(table, quota)
  claim @taken == old @taken and @next_is_allowed(table, quota)

  while @heap.peek() is some(first) {
    group = table.entries[first.entries[0]].group
    if not quota.is_full(table.stay(group)) { return }

    spec before = self
    @heap.pop(is_cheaper)
    @passed = proof_only(@passed + [group])
    proof covers_after_passing(before, self, table)
  }
}

// Queues the trip that has the next offer of one kind, unless that's beyond the grid's edge.
fn TripQueue.push_next(edit self, table: OfferTable, from: [u32; 3], kind: Kind, newest: Kind) {
  proved require table.is_trip(from), are_trips(@heap.items(), table)
  claim are_trips(@heap.items(), table) and @taken == old @taken
  claim every trip: [u32; 3] {
    leading_to(@heap.items(), table, trip)
      == leading_to((old @heap).items(), table, trip)
        + Int(next_leads_to(table, from, kind, newest, trip))
  }

  var entries = from
  entries[Int(kind)] = table.entries[from[Int(kind)]].next
  if entries[Int(kind)] < entries[Int(newest)] { @push(table, entries) }
}

fn TripQueue.push(edit self, table: OfferTable, entries: [u32; 3]) {
  proved require table.is_trip(entries), are_trips(@heap.items(), table)
  claim are_trips(@heap.items(), table) and @taken == old @taken
  claim has_one_more((old @heap).items(), @heap.items(), table, entries)

  (flight, room, transfer) = parts(table, entries)
  @heap.push(Candidate { total: flight.price + room.price + transfer.price, entries }, is_cheaper)
  proof one_more((old @heap).items(), @heap.items(), table, Candidate {
    total: table.total(entries),
    entries,
  })
}

fn newest_kind(entries: [u32; 3]) -> Kind {
  [flight, room, transfer] = entries
  if flight > max(room, transfer) { :flight } else if room > transfer { :room } else { :transfer }
}

fn parts(table: OfferTable, entries: [u32; 3]) -> (Part, Part, Part) {
  (part(table, entries[0]), part(table, entries[1]), part(table, entries[2]))
}

fn part(table: OfferTable, at: u32) -> Part {
  Part { id: table.entries[at].id, price: table.entries[at].price }
}

fn is_cheaper(a: Candidate, b: Candidate) -> Bool { a.total < b.total }

// Other modules' claims are written in terms of these definitions, which are never compiled.

// Whether each trip of the table's first `size` entries has either been taken once, or will be
// reached from just one candidate. In a group that has been passed over, it may be neither.
internal spec fn TripQueue.covers(self, table: OfferTable, size: Int) -> Bool {
  opaque

  are_trips(@heap.items(), table)
    and (every trip in @taken { table.is_trip(trip) })
    and (every trip: [u32; 3] {
      if table.is_trip(trip) {
        ways = leading_to(@heap.items(), table, trip) + @taken.count_of(trip)
        ways == Int(is_within(trip, size))
          or (ways == 0 and @passed.has(table.entries[trip[0]].group))
      }
    })
}

// The stay of the trip that `pop` would return.
internal spec fn TripQueue.next_stay(self, table: OfferTable) -> Stay? {
  first = try @heap.items().first()
  table.stays[(try table.entries.get(first.entries[0])).group]
}

internal spec fn TripQueue.next_is_allowed(self, table: OfferTable, quota: Quota) -> Bool {
  if @next_stay(table) is some(stay) { not quota.fills(stay) }
}

internal spec fn TripQueue.has_only_passed_full(self, table: OfferTable, quota: Quota) -> Bool {
  every group in @passed { group < table.stays.size and quota.fills(table.stays[group]) }
}

internal spec fn is_made_of(trip: Trip, table: OfferTable, entries: [u32; 3]) -> Bool {
  table.is_trip(entries)
    and trip.stay == table.stay_of(entries[0])
    and trip.total == table.total(entries)
    and trip.flight == part(table, entries[0])
    and trip.room == part(table, entries[1])
    and trip.transfer == part(table, entries[2])
}
