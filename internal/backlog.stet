// Holds offers as cheaply as it can, until they might matter. Most never do.
//
// A stay hashes to a bucket, and an offer is just linked into its bucket's chain for its kind,
// without comparing stays. Each chain has a floor, which is its first price. No trip in a bucket
// can cost less than its three floors together, so nobody need look inside until the search reaches
// that sum. The bucket is then opened: its offers are handed over to be matched exactly, and it
// holds no more.
//
//     log      one item for each offer, in order of arrival, linked to the one before it
//     chains   three for each bucket
//     states   one byte for each bucket, which says what kinds it has and whether it's open
//     ready    a heap of the buckets that have all three kinds, by the sum of their floors

import ./dates { pack_date, unpack_date }
import ../rankjoin { Kind, Money, Offer, Stay }

// A set of kinds has a bit for each. A bucket's state is such a set, or else `opened`.
pub type Kinds = u8 where it <= 7
const all_kinds: u8 = 7
const opened: u8 = 8

type State = u8 where it <= 15

// A set of states, with the bit `1 << state` for each.
pub type States = u32

// The states of a bucket in which `try_hold` may hold an offer, and those in which it may drop one.
pub data Plan { hold: States = 0, drop: States = 0 }

// A link has 30 bits. It's 0 at the end of a chain, and otherwise an index in the log plus one.
pub const max_held = (1 << 30) - 1

// An offer in a third of its usual space. Until it's linked, `place` is the index of its chain.
// Afterward it has a link to the offer before it, and its kind in the low two bits.
type Held { key: u64, id: u64, cents: u32, place: u32 }

// How many offers ahead `link_all` starts to load a chain.
const lookahead = 16

// This is one of MurmurHash3's. It spreads runs of destinations and days evenly.
const multiplier: u64 = 0xff51_afd7_ed55_8ccd

const no_floor: u32 = 0xffff_ffff

type Chain { link: u32 = 0, floor: u32 = no_floor }

// An item of `ready` has the sum of the floors above the bucket's number.
pub const max_bucket_bits = 28

pub type Backlog {
  log: List<Held>,
  // The log is linked this far. Linking a batch at a time lets the waits for memory overlap.
  pub readonly linked: Size = 0,
  // For each Kind, the price of its last linked offer. None that's unlinked costs less.
  linked_cents: [u32; 3] = [0; 3],
  chains: List<Chain>,
  states: List<State>,
  ready: Heap<u64>,
  pub readonly bucket_bits: Int where 1 <= it <= max_bucket_bits,
}

pub fn Backlog.new(bucket_bits: Int) -> Backlog {
  Backlog {
    log: [],
    chains: List.filled(3 << bucket_bits, Chain {}),
    states: List.filled(1 << bucket_bits, State(0)),
    ready: Heap(),
    bucket_bits,
  }
}

// How many offers it has been given, including those that it has handed over.
pub fn Backlog.size(self) -> Size { @log.size }

// Whether the offer fits in the log, as it does if it costs less than about 42 million and is for
// less than a year.
pub fn can_hold(offer: Offer) -> Bool {
  offer.price.units < no_floor and u64.wrap(span(offer.stay)) < 512
}

pub fn Backlog.bucket(self, stay: Stay) -> Int { @bucket_of_key(key_of(stay)) }

pub fn Backlog.is_open(self, bucket: Int) -> Bool { @states[bucket] == opened }

// Whether a bucket that isn't open has offers of all these kinds.
pub fn Backlog.has_all(self, bucket: Int, kinds: Kinds) -> Bool {
  (@states[bucket] & kinds) == kinds
}

// If a bucket that isn't open has offers of this kind, none of them costs less than this.
pub fn Backlog.floor(self, bucket: Int, kind: Kind) -> Money? {
  if @has_all(bucket, only(kind)) { Money.units(@floor_cents(bucket, kind)) } else { none }
}

// Takes an offer for its bucket, which isn't open. Each kind has to come in rising price order.
pub fn Backlog.hold(edit self, bucket: Int, kind: Kind, offer: Offer) {
  require can_hold(offer), not @is_open(bucket), @size() < max_held

  @push(key_of(offer.stay), bucket, kind, offer)
  @mark(bucket, kind, u32(offer.price.units))
}

// Holds or drops an offer and returns true, unless it doesn't fit or the plan says that it needs
// more care. Nearly every offer comes this way.
pub inline fn Backlog.try_hold(edit self, kind: Kind, offer: Offer, plan: Plan) -> Bool {
  if not can_hold(offer) { return false }

  key = key_of(offer.stay)
  bucket = @bucket_of_key(key)
  state = @states[bucket]
  if not includes(plan.hold, state) { return includes(plan.drop, state) }

  @states[bucket] = state | only(kind)
  @push(key, bucket, kind, offer)
  true
}

// Links the offers that have come since the last call, which makes their floors exact.
pub fn Backlog.link_all(edit self) {
  for at in @linked..@log.size {
    if @log.get(at + lookahead) is some(later) { @chains.prefetch(later.place) }
    @link(at, @log[at].place)
  }

  @linked = @log.size
}

// No trip of held offers costs less than this, and there's none if this is none.
pub fn Backlog.lowest_total(self) -> Money? {
  Money.units(Int((try @ready.peek()) >> max_bucket_bits))
}

// Removes the bucket that `lowest_total` is for from the heap, so that the caller can open it. It
// may be open already.
pub fn Backlog.pop_ready(edit self) -> Int? {
  Int((try @ready.pop(is_less)) & ((1 << max_bucket_bits) - 1))
}

// Opens a bucket, and sets `places` to where its offers are in the log. Read from the end, the
// kinds come in the order that's given, and the offers of each kind in the order of their arrival.
pub fn Backlog.open(edit self, bucket: Int, order: [Kind; 3], edit places: List<u32>) {
  places.clear()
  if @is_open(bucket) { return }

  @link_all()
  for kind in reverse order { @list_chain(bucket, kind, edit places) }
  @states[bucket] = opened
}

// Returns an offer that has been linked, given its place in the log.
pub fn Backlog.get(self, at: Int) -> (Kind, Offer) {
  (Kind.all[@log[at].place & 3], @log[at].offer())
}

// Spreads the offers over more buckets. Those that have one of the stays in `handed_over` are open.
// That has to list every stay that has offers outside the backlog, and only stays of open buckets.
pub fn Backlog.grow(edit self, bucket_bits: Int, stays: Int, handed_over: fn(Int) -> Stay) {
  require @bucket_bits <= bucket_bits <= max_bucket_bits

  @link_all()
  @bucket_bits = bucket_bits
  @chains = []
  @chains = List.filled(3 << bucket_bits, Chain {})
  @states = List.filled(1 << bucket_bits, State(0))
  @ready.clear()
  for number in 0..stays { @states[@bucket(handed_over(number))] = opened }
  for at in 0..@log.size {
    held = @log[at]
    bucket = @bucket_of_key(held.key)
    if @is_open(bucket) { continue }
    kind = Kind.all[held.place & 3]
    @link(at, u32(@chain_at(bucket, kind)))
    @mark(bucket, kind, held.cents)
  }
}

// Makes room in the log for this many offers in all.
pub fn Backlog.reserve(edit self, size: Int) { @log.reserve_exact(size - @log.size) }

pub fn only(kind: Kind) -> Kinds { u8(1) << Int(kind) }

// The states of the buckets that have an offer of this kind.
pub table having(kind: Kind) -> States {
  :flight   => 0b1010_1010
  :room     => 0b1100_1100
  :transfer => 0b1111_0000
}

// The states of the buckets that aren't open, and have no offer of this kind.
pub fn lacking(kind: Kind) -> States { having(kind) ^ 0xff }

// The states in which an offer of this kind wouldn't make a bucket ready, and it isn't open. A plan
// mustn't hold in any other.
pub fn quiet_for(kind: Kind) -> States {
  (one, other) = kind.partners()
  having(kind) | lacking(one) | lacking(other)
}

fn includes(states: States, state: State) -> Bool { ((states >> Int(state)) & 1) != 0 }

inline fn Backlog.push(edit self, key: u64, bucket: Int, kind: Kind, offer: Offer) {
  place = u32(@chain_at(bucket, kind))
  @log.push(Held { key, id: offer.id, cents: u32(offer.price.units), place })
}

// Puts an offer at the head of a chain.
inline fn Backlog.link(edit self, at: Int, chain_index: u32) {
  edit held = @log[at]
  edit chain = @chains[chain_index]
  kind = chain_index >> @bucket_bits
  held.place = (chain.link << 2) | kind
  chain = Chain { link: u32(at + 1), floor: min(chain.floor, held.cents) }
  @linked_cents[kind] = held.cents
}

// Notes that a bucket has an offer of this kind, and queues it if it now has all three.
inline fn Backlog.mark(edit self, bucket: Int, kind: Kind, cents: u32) {
  state = @states[bucket]
  @states[bucket] = state | only(kind)
  if state == all_kinds ^ only(kind) {
    (one, other) = kind.partners()
    total = u64(cents) + @floor_cents(bucket, one) + @floor_cents(bucket, other)
    @ready.push((total << max_bucket_bits) | u64(bucket), is_less)
  }
}

fn Backlog.floor_cents(self, bucket: Int, kind: Kind) -> u32 {
  min(@chains[@chain_at(bucket, kind)].floor, @linked_cents[Int(kind)])
}

// Adds the places of a chain's offers, newest first.
fn Backlog.list_chain(self, bucket: Int, kind: Kind, edit places: List<u32>) {
  var link = @chains[@chain_at(bucket, kind)].link
  while link != 0 {
    places.push(link - 1)
    link = @log[link - 1].place >> 2
  }
}

fn Backlog.chain_at(self, bucket: Int, kind: Kind) -> Int { (Int(kind) << @bucket_bits) + bucket }

// A bucket comes from the top bits of the hash, so growing splits each one and merges none.
//
// The hash mustn't have a seed, since the order of tied trips depends on when buckets open. Nor
// does it need one: stays that are chosen to collide only get filed sooner, and each chain is read
// once.
fn Backlog.bucket_of_key(self, key: u64) -> Int { Int((key *% multiplier) >> (64 - @bucket_bits)) }

// A key has 32 bits of destination, 23 of first day and 9 of span. A longer span spills over the
// other fields, which leaves the key good only for choosing a bucket.
fn key_of(stay: Stay) -> u64 {
  (u64(stay.destination) << 32) ^ (u64(pack_date(stay.start)) << 9) ^ u64.wrap(span(stay))
}

fn span(stay: Stay) -> Int { pack_date(stay.end) - pack_date(stay.start) }

fn Held.offer(self) -> Offer {
  start = u32.wrap(@key) >> 9
  end = start + u32(@key & 511)
  stay = Stay { destination: u32(@key >> 32), start: unpack_date(start), end: unpack_date(end) }
  Offer { id: @id, stay, price: Money.units(@cents) }
}

fn is_less(a: u64, b: u64) -> Bool { a < b }
