// Matches offers into trips, as late as it can.
//
// An offer starts in the backlog, which is cheap. It's only filed in the table, and its trips
// queued, once its bucket could have the next trip or a cheapest pair. From then on that bucket's
// offers are filed as they come. Only the order of ties shows that any offer had to wait.

import ./backlog { Backlog, Kinds, Plan, can_hold, max_bucket_bits, max_held, only }
import ./bound { Bound, unavailable }
import ./history { Listing, next_listing }
import ./offer_table { OfferTable }
import ./trip_queue { TripQueue }
import ../rankjoin { Kind, Money, Offer, Stay, Trip }

const initial_bucket_bits = 8

// The buckets of a backlog of this size still fit in a processor's second-level cache.
const cached_bucket_bits = 16

// The limits on how many offers `try_hold` takes before `plan` links them.
const smallest_batch = 64
const largest_batch = 2048

const still_open = Int.max_value()

pub type Matcher {
  backlog: Backlog,
  pub readonly table: OfferTable,
  pub readonly queue: TripQueue,
  pub readonly max_offers: u32,
  // How many offers have been filed without being held first.
  filed_directly: Size = 0,
  // Whether it has given up on the backlog, which then stays empty.
  pub readonly is_eager: Bool = false,
  // For each Kind, what `try_hold` may do with its offers.
  plans: [Plan; 3] = [Plan {}; 3],
  // The size at which the backlog next needs the care of `make_room`.
  routine_size: Int = 0,
  ended: Kinds = 0,
  // For each Kind, the size of the backlog when its list ended.
  ended_at: [Int; 3] = [still_open; 3],
  // The lists that have ended come first, in the order that they did.
  ending_order: [Kind; 3] = [:flight, :room, :transfer],
  // The offers of the bucket that was last opened. It's only kept to save allocating it again.
  places: List<u32> = [],
  // Every offer that it has taken, in the order that they came.
  pub readonly history: ProofOnly<List<Listing>> = proof_only([]),
}
  claim @queue.covers(@table, @table.entries.size)

pub fn Matcher.new(max_offers: u32, seed: u64) -> Matcher {
  Matcher {
    backlog: Backlog.new(initial_bucket_bits),
    table: OfferTable.new(seed),
    queue: TripQueue.new(),
    max_offers,
  }
}

// Gets ready for an offer, and returns false if keeping it would go over `max_offers`.
pub inline fn Matcher.make_room(edit self, kind: Kind, stay: Stay) -> Bool {
  claim @history == old @history

  if not @is_eager {
    // This count includes held offers that can't match, so only the table can refuse one.
    if @admitted() >= @max_offers { @turn_eager() } else if @is_crowded() { @grow() }
  }

  @table.entries.size < @max_offers or not @could_match(kind, stay, @backlog.size())
}

// Takes an offer that there's room for. If it's the first of its kind for its stay, and might make
// a cheaper pair than the bound has, this returns its group in the table.
pub inline fn Matcher.add(edit self, kind: Kind, offer: Offer, bound: Bound) -> u32? {
  claim @history == old @history + [next_listing(old @history, kind, offer)]

  @history = proof_only(@history + [next_listing(@history, kind, offer)])
  if not @is_eager and @hold_or_open(kind, offer, bound) { return none }
  if @ended != 0 and not @could_match(kind, offer.stay, @backlog.size()) { return none }
  @filed_directly += 1
  file(edit @table, edit @queue, kind, offer)
}

// Takes an offer and returns true, if it only has to be held or dropped. It then makes no cheaper
// pair, and no trip below `lowest_total`. Otherwise the offer has to go to `make_room` and `add`.
pub inline fn Matcher.try_hold(edit self, kind: Kind, offer: Offer) -> Bool {
  if @backlog.size() >= @routine_size or not @backlog.try_hold(kind, offer, @plans[Int(kind)]) {
    return false
  }

  @history = proof_only(@history + [next_listing(@history, kind, offer)])
  true
}

// Works out what `try_hold` may take, and has to follow each `add` until the matcher is eager.
// Prices only rise and pairs only get cheaper, so an older plan for another kind is just more
// careful than it need be.
pub fn Matcher.plan(edit self, kind: Kind, bound: Bound) {
  require not @is_eager
  claim @history == old @history

  // Floors are loose until they're linked, so the batch is a small part of the whole.
  batch = min(@backlog.size() / 16, largest_batch)
  if @backlog.size() >= @backlog.linked + batch { @backlog.link_all() }
  room = min(capacity(@backlog.bucket_bits), @max_offers - @filed_directly)
  @routine_size = min(room, @backlog.linked + max(batch, smallest_batch))

  (one, other) = kind.partners()
  var hold = backlog.quiet_for(kind), drop: backlog.States = 0
  for (present, missing) in [(one, other), (other, one)] {
    // Only a bucket's first offer of a kind can lower its floors.
    if bound.could_pair(kind, present, missing) {
      hold &= backlog.having(kind) | backlog.lacking(present)
    }

    if bound.is_closed(present) { drop |= backlog.lacking(present) }
  }

  @plans[Int(kind)] = Plan { hold: hold & ~drop, drop }
}

pub fn Matcher.close(edit self, kind: Kind) {
  claim @history == old @history

  if @ended_at[Int(kind)] != still_open { return }

  place = @ending_order.find(kind) else panic("every kind is listed")
  @ending_order.swap(place, @ended.count_ones())
  @ended |= only(kind)
  @plans = [Plan {}; 3]
  @ended_at[Int(kind)] = @backlog.size()
}

// Opens buckets until the queue has every trip that ties for cheapest, or until none that's held
// could cost `limit` or less.
pub inline fn Matcher.catch_up(edit self, limit: Money?) {
  claim @history == old @history

  while @backlog.lowest_total() is some(lowest)
      and lowest <= (limit else lowest)
      and lowest <= (@queue.lowest_total() else lowest) {
    @open(@backlog.pop_ready() else panic("a bucket is ready"))
  }
}

// No trip of the offers so far costs less than this, which is `unavailable` if there are none.
pub fn Matcher.lowest_total(self) -> Money {
  min(@backlog.lowest_total() else unavailable, @queue.lowest_total() else unavailable)
}

pub fn Matcher.pop(edit self) -> Trip? {
  claim result?.total == (old self).queue.lowest_total()

  @queue.pop(@table)
}

// Returns true if the offer has been held or dropped, and otherwise leaves its bucket open.
fn Matcher.hold_or_open(edit self, kind: Kind, offer: Offer, bound: Bound) -> Bool {
  bucket = @backlog.bucket(offer.stay)
  if @backlog.is_open(bucket) { return false }
  if not @backlog.has_all(bucket, @ended) { return true }
  if can_hold(offer) and not @might_pair(bucket, kind, offer, bound) {
    @backlog.hold(bucket, kind, offer)
    return true
  }

  @open(bucket)
  false
}

fn Matcher.admitted(self) -> Int { @backlog.size() + @filed_directly }

// Whether the offer and one that's held might be the cheapest pair of their kinds.
fn Matcher.might_pair(self, bucket: Int, kind: Kind, offer: Offer, bound: Bound) -> Bool {
  (one, other) = kind.partners()
  [(one, other), (other, one)].any(((present, missing)) => {
    bound.could_pair(kind, present, missing)
      and @backlog.floor(bucket, present) is some(floor)
      and offer.price + floor < bound.cheapest_pair(missing)
  })
}

fn Matcher.could_match(self, kind: Kind, stay: Stay, arrival: Int) -> Bool {
  could_match(@table, @ended_at, kind, stay, arrival)
}

// An offer is of no use if another list had ended without one for its stay. Dropping it lets one
// short list keep the whole table small. `arrival` is the size of the backlog when the offer came.
fn could_match(
  table: OfferTable,
  ended_at: [Int; 3],
  kind: Kind,
  stay: Stay,
  arrival: Int,
) -> Bool {
  (one, other) = kind.partners()
  [one, other].all(partner => arrival < ended_at[Int(partner)] or table.has(stay, partner))
}

// Lists that have ended are filed first, so that `could_match` finds their offers.
fn Matcher.open(edit self, bucket: Int) {
  @backlog.open(bucket, @ending_order, edit @places)
  for arrival in reverse @places {
    invariant @queue.covers(@table, @table.entries.size)

    (kind, offer) = @backlog.get(arrival)
    if could_match(@table, @ended_at, kind, offer.stay, arrival) {
      _ = file(edit @table, edit @queue, kind, offer)
    }
  }
}

// Returns the offer's group if it's the first of its kind there.
fn file(edit table: OfferTable, edit queue: TripQueue, kind: Kind, offer: Offer) -> u32? {
  proved require queue.covers(table, table.entries.size)
  claim queue.covers(table, table.entries.size) and queue.taken == old queue.taken

  group = table.find_or_add_group(offer.stay)
  entry = table.append(group, kind, offer)
  proof queue.still_covers(old table, table)
  queue.match_newest(table, group, kind, entry)
  if table.cheapest(group, kind) == entry { group } else { none }
}

// The more stays share a bucket, the more buckets are opened for nothing.
fn Matcher.is_crowded(self) -> Bool {
  @backlog.size() >= capacity(@backlog.bucket_bits)
    or @table.group_count() * 2 > 1 << @backlog.bucket_bits
}

// Buckets cost little while they're cached, so until then there's one for each offer.
fn capacity(bucket_bits: Int) -> Int {
  if bucket_bits < cached_bucket_bits { 1 << bucket_bits } else { min(8 << bucket_bits, max_held) }
}

fn Matcher.grow(edit self) {
  bits = @backlog.bucket_bits
  is_mostly_filed = @table.entries.size * 2 > @admitted()
  if bits + 2 > max_bucket_bits or (bits >= cached_bucket_bits and is_mostly_filed) {
    @turn_eager()
    return
  }

  more_bits = if bits < cached_bucket_bits { bits + 4 } else { bits + 2 }
  @backlog.grow(more_bits, @table.group_count(), group => @table.stay(u32(group)))
  @backlog.reserve(min(capacity(more_bits), @max_offers))
}

fn Matcher.turn_eager(edit self) {
  for bucket in 0..1 << @backlog.bucket_bits { @open(bucket) }
  @backlog = Backlog.new(1)
  for edit size in @ended_at {
    if size != still_open { size = 0 }
  }

  @is_eager = true
  @routine_size = 0
}
