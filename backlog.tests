import time { Date }
import ./tests/plain { full_join }
import ./tests/samples { Arrival, empty_lists, offer }

fn Backlog.put(edit self, kind: Kind, held: Offer) {
  if not @try_hold(kind, held, Plan { hold: quiet_for(kind) }, no_floor, Sieve.new()) {
    @hold(@bucket(held.stay), kind, held)
  }
}

// Opens a bucket, and returns its flights, rooms and transfers.
fn Backlog.take_lists(edit self, bucket: Int) -> List<List<Offer>> {
  var lists = empty_lists(), places = List<u32>()
  @open(bucket, [:flight, :room, :transfer], edit places)
  for at in reverse places {
    (kind, held) = @get(at)
    lists[Int(kind)].push(held)
  }

  lists
}

test "an offer comes back as it was held" (
  id: u64,
  stay: Stay,
  nights: u8,
  cents: u32,
  kind: Kind,
) {
  end = stay.start.plus_days(nights) else stay.start
  held = Offer { id, stay: Stay { ..stay, end }, price: Money.units(min(cents, no_floor - 1)) }
  var backlog = Backlog.new(4)
  backlog.put(kind, held)
  expect backlog.take_lists(backlog.bucket(held.stay))[Int(kind)] == [held]
}

test "an offer can't be held if it would lose a digit or a date" {
  expect can_hold(offer(0, 0, (1 << 32) - 2)) and not can_hold(offer(0, 0, (1 << 32) - 1))

  start = Date { year: 2027, month: 3, day: 2 }
  (end, fits) = each(
    (Date { ..start, day: 1 }, false),
    (start, true),
    (Date { ..start, year: 2028, day: 1 }, true),
    (Date { ..start, year: 2028 }, false),
  )

  expect can_hold(Offer { id: 0, stay: Stay { destination: 0, start, end }, price: 0 }) == fits
}

test "no trip is cheaper than the bucket that has it" (arrivals: List<Arrival>) {
  batch = each(1, 5)
  var backlog = Backlog.new(1), lists = empty_lists()
  for at, arrival in arrivals {
    if at == 9 { backlog.grow(2, OfferTable.new(0)) }
    backlog.put(arrival.kind, arrival.add_to(edit lists))
    if at % batch == 0 { backlog.link_all() }
  }

  var found = 0
  while backlog.lowest_total() is some(lowest) and backlog.pop_ready() is some(bucket) {
    opened_lists = backlog.take_lists(bucket)
    expect opened_lists
      == lists.map(list => list.filter(held => backlog.bucket(held.stay) == bucket))
    floors = opened_lists.sum(list => Money(list[0].price))
    expect lowest == floors or (batch > 1 and lowest < floors)
    expect lowest <= (backlog.lowest_total() else lowest)
    found += full_join(opened_lists).size
  }

  expect found == full_join(lists).size
}

test "after it grows, no offer is handed over twice, and none is lost" (first: u16) {
  var backlog = Backlog.new(2)
  for number in 0..100 { backlog.put(:room, offer(number, first + number, 100)) }
  early = backlog.take_lists(0)[1]
  var table = OfferTable.new(0)
  for held in early { _ = table.find_or_add_group(held.stay) }
  backlog.grow(6, table)
  expect early.all(held => backlog.is_open(backlog.bucket(held.stay)))

  late = List.filled_by(64, bucket => backlog.take_lists(bucket)[1]).flatten()
  expect (early + late).map(held => held.id).sorted() == List.filled_by(100, id => u64(id))
}

test "each set of states has the states that it names" {
  (kind, state) = (each(Kind.all), each(0..8))
  expect includes(having(kind), State(state)) == (((state >> Int(kind)) & 1) == 1)
  expect includes(lacking(kind), State(state)) != includes(having(kind), State(state))
  expect includes(quiet_for(kind), State(state)) == (state != all_kinds ^ only(kind))
  expect not includes(having(kind) | lacking(kind) | quiet_for(kind), opened)
}
