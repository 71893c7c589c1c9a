// Gives out the trips that the filed offers make, cheapest first, without ever listing them all.
//
// A trip belongs to whichever of its three offers arrived last. So a new offer's trips form a grid,
// with a row for each older offer of one other kind in its group, and a column for each of the
// third kind. Totals rise along both. Only the grid's corner is queued at first. Taking a trip
// queues the next one in its row, and taking a row's first trip also queues the next row's.
//
// That reaches each trip once, and never after a dearer one. The heap grows by at most one for each
// offer filed and each trip taken, even if a stay has billions of trips.

import ./offer_table { OfferTable, no_entry }
import ../rankjoin { Kind, Money, Part, Trip }

// `entries` is indexed by Kind.
type Candidate { total: Money, entries: [u32; 3] }

pub type TripQueue { heap: Heap<Candidate> }

pub fn TripQueue.new() -> TripQueue { TripQueue { heap: Heap() } }

// Queues the trips that the table's newest entry completes, if there are any.
pub fn TripQueue.match_newest(edit self, table: OfferTable, group: u32, kind: Kind, entry: u32) {
  var entries = table.cheapest_of_each(group)
  if entries.has(no_entry) { return }
  entries[Int(kind)] = entry
  @push(table, entries)
}

// Returns the total of the trip that `pop` would return.
pub fn TripQueue.lowest_total(self) -> Money? { @heap.peek()?.total }

pub fn TripQueue.pop(edit self, table: OfferTable) -> Trip? {
  claim result?.total == (old self).lowest_total()

  Candidate { total, entries } = try @heap.pop(is_cheaper)
  group = table.entries[entries[0]].group
  newest = newest_kind(entries)
  (row, column) = newest.partners()
  @push_next(table, entries, column, newest)
  if entries[Int(column)] == table.cheapest(group, column) {
    @push_next(table, entries, row, newest)
  }

  (flight, room, transfer) = parts(table, entries)
  Trip { stay: table.stay(group), total, flight, room, transfer }
}

// Queues the trip that has the next offer of one kind, unless that's beyond the grid's edge.
fn TripQueue.push_next(edit self, table: OfferTable, from: [u32; 3], kind: Kind, newest: Kind) {
  var entries = from
  entries[Int(kind)] = table.entries[from[Int(kind)]].next
  if entries[Int(kind)] < entries[Int(newest)] { @push(table, entries) }
}

fn TripQueue.push(edit self, table: OfferTable, entries: [u32; 3]) {
  (flight, room, transfer) = parts(table, entries)
  @heap.push(Candidate { total: flight.price + room.price + transfer.price, entries }, is_cheaper)
}

fn newest_kind(entries: [u32; 3]) -> Kind {
  [flight, room, transfer] = entries
  if flight > max(room, transfer) { :flight } else if room > transfer { :room } else { :transfer }
}

fn parts(table: OfferTable, entries: [u32; 3]) -> (Part, Part, Part) {
  (part(table, entries[0]), part(table, entries[1]), part(table, entries[2]))
}

fn part(table: OfferTable, at: u32) -> Part {
  Part { id: table.entries[at].id, price: table.entries[at].price }
}

fn is_cheaper(a: Candidate, b: Candidate) -> Bool { a.total < b.total }
