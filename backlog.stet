// Holds offers as cheaply as it can, until they might matter. Most never do.
//
// A stay hashes to a bucket, and an offer is just linked into its bucket's chain for its kind,
// without comparing stays. Each chain has a floor, which is its first price. No trip in a bucket
// can cost less than its three floors together, so nobody need look inside until the search reaches
// that sum. The bucket is then opened: its offers are handed over to be matched exactly, and it
// holds no more.
//
//     log      one item for each offer, in order of arrival, linked to the one before it
//     chains   three for each bucket
//     states   one byte for each bucket, which says what kinds it has and whether it's open
//     ready    a heap of the buckets that have all three kinds, by the sum of their floors

part proofs/backlog

import ./dates { pack_date, unpack_date }
import ./offer_table { OfferTable }
import ./sieve { Sieve }
import ./rankjoin { Budget, Kind, Money, Offer, Stay }

// A set of kinds has a bit for each. A bucket's state is such a set, or else `opened`.
internal type Kinds = u8 where it <= 7
const all_kinds: u8 = 7
const opened: u8 = 8

internal type State = u8 where it <= 15

// A set of states, with the bit `1 << state` for each.
internal type States = u32

// The states of a bucket in which `try_hold` may hold an offer, those in which it leaves that to
// the sieve, and those in which it may drop one.
internal data Plan { hold: States = 0, sift: States = 0, drop: States = 0 }

// A link has 30 bits. It's 0 at the end of a chain, and otherwise an index in the log plus one.
internal const max_held = (1 << 30) - 1

// An offer in a third of its usual space. Until it's linked, `place` is the index of its chain.
// Afterward it has a link to the offer before it, and its kind in the low two bits.
type Held { key: u64, id: u64, cents: u32, place: u32 }

// How many offers ahead `link_all` starts to load a chain.
const lookahead = 16

// This is one of MurmurHash3's. It spreads runs of destinations and days evenly.
const multiplier: u64 = 0xff51_afd7_ed55_8ccd

const no_floor: u32 = 0xffff_ffff

type Chain { link: u32 = 0, floor: u32 = no_floor }

// An item of `ready` has the sum of the floors above the bucket's number.
internal const max_bucket_bits = 28

internal type Backlog {
  log: List<Held>,
  // The log is linked this far. Linking a batch at a time lets the waits for memory overlap.
  internal readonly linked: Size = 0,
  // For each Kind, the price of its last linked offer. None that's unlinked costs less.
  linked_cents: [u32; 3] = [0; 3],
  chains: List<Chain>,
  states: List<State>,
  ready: Heap<u64>,
  internal readonly bucket_bits: Int where 1 <= it <= max_bucket_bits,
  // What each item of the log was given as, and where each chain's first offer is in the log.
  internal readonly kinds: ProofOnly<List<Kind>> = proof_only([]),
  internal readonly offers: ProofOnly<List<Offer>> = proof_only([]),
  firsts: ProofOnly<List<Int>>,
}

internal fn Backlog.new(bucket_bits: Int) -> Backlog {
  claim result.is_valid() and result.size() == 0
  claim every stay: Stay { not result.is_open_for(stay) }

  Backlog {
    log: [],
    chains: List.filled(3 << bucket_bits, Chain {}),
    states: List.filled(1 << bucket_bits, State(0)),
    ready: Heap(),
    bucket_bits,
    firsts: proof_only(List.filled(3 << bucket_bits, 0)),
  }
}

// How many offers it has been given, including those that it has handed over.
internal fn Backlog.size(self) -> Size { @log.size }

// Whether the offer fits in the log, as it does if it costs less than about 42 million and is for
// less than a year.
internal fn can_hold(offer: Offer) -> Bool { can_hold_below(offer, no_floor) }

// One comparison serves for both the log and the budget, so a budget costs `try_hold` nothing.
fn can_hold_below(offer: Offer, ceiling: u32) -> Bool {
  offer.price.units < ceiling and u64.wrap(span(offer.stay)) < 512
}

// The ceiling that keeps `try_hold` from taking an offer that's over the budget.
internal fn ceiling_for(budget: Budget) -> u32 {
  if budget.units < no_floor { u32(budget.units + 1) } else { no_floor }
}

internal fn Backlog.bucket(self, stay: Stay) -> Int {
  claim result == @bucket_for(stay)

  @bucket_of_key(key_of(stay))
}

internal fn Backlog.is_open(self, bucket: Int) -> Bool { @states[bucket] == opened }

// Whether a bucket that isn't open has offers of all these kinds.
internal fn Backlog.has_all(self, bucket: Int, kinds: Kinds) -> Bool {
  (@states[bucket] & kinds) == kinds
}

// If a bucket that isn't open has offers of this kind, none of them costs less than this.
internal fn Backlog.floor(self, bucket: Int, kind: Kind) -> Money? {
  proved require @is_valid(), 0 <= bucket < @bucket_count(), not @is_open(bucket)
  claim every at, offer in @offers {
    if @is_in(at, bucket, kind) { result is some(floor) and floor <= offer.price }
  }

  if @has_all(bucket, only(kind)) { Money.units(@floor_cents(bucket, kind)) } else { none }
}

// Takes an offer for its bucket, which isn't open. Each kind has to come in rising price order.
internal fn Backlog.hold(edit self, bucket: Int, kind: Kind, offer: Offer) {
  require can_hold(offer), not @is_open(bucket), @size() < max_held
  proved require @is_valid(), bucket == @bucket_for(offer.stay), @is_next(kind, offer)
  claim @is_valid() and @has_held(old self, kind, offer)

  @push(key_of(offer.stay), bucket, kind, offer)
  @mark(bucket, kind, u32(offer.price.units), proof_only(@log.size - 1))
  proof links_after_push(old self, self, kind, offer)
}

// Holds or drops an offer and returns true, unless it doesn't fit, or its cents reach the ceiling,
// or the plan says that it needs more care. Nearly every offer comes this way.
internal inline fn Backlog.try_hold(
  edit self,
  kind: Kind,
  offer: Offer,
  plan: Plan,
  ceiling: u32,
  sieve: Sieve,
) -> Bool {
  proved require @is_valid(), @is_next(kind, offer), plan.is_quiet_for(kind)
  spec was = (old self).state_for(offer.stay)
  spec is_held = can_hold_below(offer, ceiling) and plan.holds(was, sieve, offer.stay)
  claim @is_valid() and @lowest_total() == (old self).lowest_total()
  claim if is_held { @has_held(old self, kind, offer) } else { identical(self, old self) }
  claim result
    == (can_hold_below(offer, ceiling) and (plan.may_hold(was) or includes(plan.drop, was)))

  if not can_hold_below(offer, ceiling) { return false }

  key = key_of(offer.stay)
  bucket = @bucket_of_key(key)
  state = @states[bucket]
  if not includes(plan.hold, state) {
    if not includes(plan.sift, state) { return includes(plan.drop, state) }
    if not sieve.passes(key) { return true }
  }

  @push(key, bucket, kind, offer)
  @add_kind(bucket, state, kind, proof_only(@log.size - 1))
  proof links_after_push(old self, self, kind, offer)
  true
}

// Links the offers that have come since the last call, which makes their floors exact.
internal fn Backlog.link_all(edit self) {
  proved require @is_whole()
  claim @is_whole() and @linked == @log.size
  claim every popped: Int {
    if (old self).is_queued(popped) { @is_queued(popped) }
  }

  claim @kinds == old @kinds
    and @offers == old @offers
    and @states == old @states
    and @bucket_bits == old @bucket_bits

  for at in @linked..@log.size {
    invariant @is_linked(at) and @awaits_links(at)

    if @log.get(at + lookahead) is some(later) { @chains.prefetch(later.place) }
    @link(at, @log[at].place)
  }

  @linked = @log.size
}

// No trip of held offers costs less than this, and there's none if this is none.
internal fn Backlog.lowest_total(self) -> Money? {
  Money.units(Int((try @ready.peek()) >> max_bucket_bits))
}

// Removes the bucket that `lowest_total` is for from the heap, so that the caller can open it. It
// may be open already.
internal fn Backlog.pop_ready(edit self) -> Int? {
  proved require @is_valid()
  claim @is_whole() and @is_queued(result else -1)
  claim @kinds == old @kinds and @offers == old @offers and @has_buckets_of(old self)

  Int((try @ready.pop(is_less)) & ((1 << max_bucket_bits) - 1))
}

// Opens a bucket, and sets `places` to where its offers are in the log. Read from the end, the
// kinds come in the order that's given, and the offers of each kind in the order of their arrival.
internal fn Backlog.open(edit self, bucket: Int, order: [Kind; 3], edit places: List<u32>) {
  proved require @is_whole(), @is_queued(bucket), is_every_kind(order)
  claim @is_valid() and @has_opened(old self, bucket, places)
  claim is_backward(places, @kinds, order)

  places.clear()
  if @is_open(bucket) { return }

  @link_all()
  for turn, kind in reverse order {
    invariant every at in places {
      @is_waiting_in(at, bucket) and turn_of(order, @kinds[at]) >= turn
    }

    invariant every at in 0..@log.size {
      if @is_waiting_in(at, bucket) and turn_of(order, @kinds[at]) >= turn {
        any each in places { each == at }
      }
    }

    invariant is_backward(places, @kinds, order)

    @list_chain(bucket, kind, edit places)
  }

  @states[bucket] = opened
}

// Returns an offer that has been linked, given its place in the log.
internal fn Backlog.get(self, at: Int) -> (Kind, Offer) {
  proved require @is_valid(), 0 <= at < @linked
  claim result.0 == @kinds[at] and result.1 == @offers[at]

  (Kind.all[@log[at].place & 3], @log[at].offer())
}

// Whether an offer that has been linked has one of this kind for its stay. That isn't known once
// its bucket is open, so then it's supposed to.
internal fn Backlog.has_partner(self, at: Int, kind: Kind) -> Bool {
  key = @log[at].key
  bucket = @bucket_of_key(key)
  if @is_open(bucket) { return true }

  var link = @chains[@chain_at(bucket, kind)].link
  while link != 0 and @log[link - 1].key != key { link = @log[link - 1].place >> 2 }

  link != 0
}

// Returns the key of an offer that has been linked, if it's of this kind.
internal fn Backlog.key_if(self, at: Int, kind: Kind) -> u64? {
  proved require @is_valid(), 0 <= at < @linked
  claim result == if @kinds[at] == kind { some(key_of(@offers[at].stay)) } else { none }

  if (@log[at].place & 3) == Int(kind) { @log[at].key } else { none }
}

// Spreads the offers over more buckets. Those that have one of the stays in `handed_over` are open.
// That has to have every stay that has offers outside the backlog, and only stays of open buckets.
internal fn Backlog.grow(edit self, bucket_bits: Int, handed_over: OfferTable) {
  require @bucket_bits <= bucket_bits <= max_bucket_bits
  proved require @is_valid()
  claim @is_valid() and @kinds == old @kinds and @offers == old @offers
  claim @bucket_bits == bucket_bits
  claim every bucket in 0..@states.size {
    @is_open(bucket) == any stay in handed_over.stays { @bucket_for(stay) == bucket }
  }

  @link_all()
  @bucket_bits = bucket_bits
  @chains = []
  @chains = List.filled(3 << bucket_bits, Chain {})
  @states = List.filled(1 << bucket_bits, State(0))
  @ready.clear()
  @firsts = proof_only(List.filled(3 << bucket_bits, 0))
  for number in 0..handed_over.group_count() {
    invariant every bucket, state in @states {
      (state == 0 or state == opened)
        and (state == opened)
          == any earlier in 0..number { @bucket_for(handed_over.stays[earlier]) == bucket }
    }

    @states[@bucket(handed_over.stay(u32(number)))] = opened
  }

  @spread()
}

// Links the whole log again, into empty buckets.
fn Backlog.spread(edit self) {
  proved require @has_shape(), @has_log(), @linked == @log.size, @awaits_links(@linked)
  proved require @is_linked(0), @is_marked(0), @is_queued(-1)
  claim @is_valid()
    and @kinds == old @kinds
    and @offers == old @offers
    and @has_buckets_of(old self)

  for at in 0..@log.size {
    invariant @has_shape() and @log.size == @linked and @has_log() and @awaits_links(@linked)
    invariant @is_linked(at) and @is_marked(at) and @is_queued(-1) and @has_buckets_of(old self)

    held = @log[at]
    bucket = @bucket_of_key(held.key)
    if @is_open(bucket) { continue }
    kind = Kind.all[held.place & 3]
    @link(at, u32(@chain_at(bucket, kind)))
    @mark(bucket, kind, held.cents, proof_only(at))
  }
}

// Makes room in the log for this many offers in all.
internal fn Backlog.reserve(edit self, size: Int) {
  claim identical(self, old self)

  @log.reserve_exact(size - @log.size)
}

internal fn only(kind: Kind) -> Kinds { u8(1) << Int(kind) }

// The states of the buckets that have an offer of this kind.
internal table having(kind: Kind) -> States {
  :flight   => 0b1010_1010
  :room     => 0b1100_1100
  :transfer => 0b1111_0000
}

// The states of the buckets that aren't open, and have no offer of this kind.
internal fn lacking(kind: Kind) -> States { having(kind) ^ 0xff }

// The states in which an offer of this kind wouldn't make a bucket ready, and it isn't open. A plan
// mustn't hold in any other.
internal fn quiet_for(kind: Kind) -> States {
  (one, other) = kind.partners()
  having(kind) | lacking(one) | lacking(other)
}

internal fn includes(states: States, state: State) -> Bool { ((states >> Int(state)) & 1) != 0 }

inline fn Backlog.push(edit self, key: u64, bucket: Int, kind: Kind, offer: Offer) {
  proved require @is_valid(), @is_next(kind, offer), can_hold(offer)
  proved require key == key_of(offer.stay), bucket == @bucket_for(offer.stay)
  claim @has_shape() and @has_log() and @has_pushed(old self, kind, offer)
  claim @is_marked(old @log.size) and @is_queued(-1) and @has_floors(old @log.size)
  claim @states == old @states

  place = u32(@chain_at(bucket, kind))
  @log.push(Held { key, id: offer.id, cents: u32(offer.price.units), place })
  (@kinds, @offers) = (proof_only(@kinds + [kind]), proof_only(@offers + [offer]))
}

// Puts an offer at the head of a chain.
inline fn Backlog.link(edit self, at: Int, chain_index: u32) {
  proved require @has_shape(), 0 <= at < @log.size, @is_linked(at), chain_index == @chain_of(at)
  claim @has_shape() and @is_linked(at + 1) and (@log[at].place & 3) == Int(@kinds[at])
  claim @log == (old @log).with_item_at(at, Held { ..(old @log)[at], place: @log[at].place })
  claim every k in 0..3 {
    @linked_cents[k] == if k == Int(@kinds[at]) { @log[at].cents } else { (old @linked_cents)[k] }
  }

  claim identical(self, Backlog {
    ..old self,
    log: @log,
    chains: @chains,
    linked_cents: @linked_cents,
  })

  edit held = @log[at]
  edit chain = @chains[chain_index]
  kind = chain_index >> @bucket_bits
  prove kind == Int(@kinds[at])
  held.place = (chain.link << 2) | kind
  chain = Chain { link: u32(at + 1), floor: min(chain.floor, held.cents) }
  @linked_cents[kind] = held.cents
}

// Notes that a bucket has an offer of this kind, and queues it if it now has all three.
inline fn Backlog.mark(edit self, bucket: Int, kind: Kind, cents: u32, at: ProofOnly<Int>) {
  proved require @has_shape(), @is_in(at, bucket, kind), @is_marked(at), @is_queued(-1)
  proved require not @is_open(bucket), cents == @log[at].cents, @has_floors(at)
  claim @has_shape() and @is_marked(at + 1) and @is_queued(-1) and @has_buckets_of(old self)
  claim identical(self, Backlog { ..old self, states: @states, firsts: @firsts, ready: @ready })

  state = @states[bucket]
  @add_kind(bucket, state, kind, at)
  if state == all_kinds ^ only(kind) {
    (one, other) = kind.partners()
    total = u64(cents) + @floor_cents(bucket, one) + @floor_cents(bucket, other)
    prove total <= @first_total(bucket)
    @ready.push((total << max_bucket_bits) | u64(bucket), is_less)
  }
}

inline fn Backlog.add_kind(edit self, bucket: Int, state: State, kind: Kind, at: ProofOnly<Int>) {
  proved require @has_shape(), @is_in(at, bucket, kind), @is_marked(at)
  proved require state == @states[bucket], state != opened
  claim @has_shape() and @is_marked(at + 1)
  claim @states == (old @states).with_item_at(bucket, state | only(kind))
  claim every other in 0..@states.size {
    if (old @states)[other] == all_kinds { @first_total(other) == (old self).first_total(other) }
  }

  claim identical(self, Backlog { ..old self, states: @states, firsts: @firsts })

  @states[bucket] = state | only(kind)
  @firsts = proof_only(
    if has_kind(state, kind) { @firsts } else { @firsts.with_item_at(@chain_for(bucket, kind), at) }
  )
}

fn Backlog.floor_cents(self, bucket: Int, kind: Kind) -> u32 {
  min(@chains[@chain_at(bucket, kind)].floor, @linked_cents[Int(kind)])
}

// Adds the places of a chain's offers, newest first.
fn Backlog.list_chain(self, bucket: Int, kind: Kind, edit places: List<u32>) {
  proved require @has_shape(),
    @is_linked(@log.size),
    0 <= bucket < @states.size,
    not @is_open(bucket)
  claim @has_listed(old places, places, bucket, kind, 0)

  var link = @chains[@chain_at(bucket, kind)].link
  while link != 0 {
    invariant link == 0 or @is_in(link - 1, bucket, kind)

    // It has listed every offer of the chain that's newer than the link.
    invariant @has_listed(old places, places, bucket, kind, link)

    places.push(link - 1)
    link = @log[link - 1].place >> 2
  }
}

fn Backlog.chain_at(self, bucket: Int, kind: Kind) -> Int {
  claim if @states.size == 1 << @bucket_bits { result == @chain_for(bucket, kind) }

  (Int(kind) << @bucket_bits) + bucket
}

// A bucket comes from the top bits of the hash, so growing splits each one and merges none.
//
// The hash mustn't have a seed, since the order of tied trips depends on when buckets open. Nor
// does it need one: stays that are chosen to collide only get filed sooner, and each chain is read
// once.
fn Backlog.bucket_of_key(self, key: u64) -> Int { Int((key *% multiplier) >> (64 - @bucket_bits)) }

// A key has 32 bits of destination, 23 of first day and 9 of span. A longer span spills over the
// other fields, which leaves the key good only for choosing a bucket.
internal fn key_of(stay: Stay) -> u64 {
  (u64(stay.destination) << 32) ^ (u64(pack_date(stay.start)) << 9) ^ u64.wrap(span(stay))
}

fn span(stay: Stay) -> Int { pack_date(stay.end) - pack_date(stay.start) }

fn Held.offer(self) -> Offer {
  claim every offer: Offer {
    if packs(@key, @id, @cents, offer) { result == offer }
  } by {
    key_has_all(offer.stay)
  }

  start = u32.wrap(@key) >> 9
  end = start + u32(@key & 511)
  stay = Stay { destination: u32(@key >> 32), start: unpack_date(start), end: unpack_date(end) }
  Offer { id: @id, stay, price: Money.units(@cents) }
}

fn is_less(a: u64, b: u64) -> Bool { a < b }

// Other modules' claims are written in terms of these definitions, which are never compiled.

// Whether its chains, states and heap all agree with the offers that it was given.
internal spec fn Backlog.is_valid(self) -> Bool { @is_whole() and @is_queued(-1) }

internal spec fn Backlog.bucket_count(self) -> Int { @states.size }

internal spec fn Backlog.bucket_for(self, stay: Stay) -> Int { hashed_bucket(stay, @bucket_bits) }

internal spec fn Backlog.state_for(self, stay: Stay) -> State {
  @states.get(@bucket_for(stay)) else 0
}

internal spec fn Backlog.is_open_for(self, stay: Stay) -> Bool { @state_for(stay) == opened }

// Whether the log has an offer of this bucket and kind at `at`.
internal spec fn Backlog.is_in(self, at: Int, bucket: Int, kind: Kind) -> Bool {
  0 <= at < @offers.size
    and at < @kinds.size
    and @bucket_for(@offers[at].stay) == bucket
    and @kinds[at] == kind
}

internal spec fn Backlog.is_waiting_in(self, at: Int, bucket: Int) -> Bool {
  0 <= at < @offers.size
    and @bucket_for(@offers[at].stay) == bucket
    and not @is_open_for(@offers[at].stay)
}

// Whether the offer costs no less than any of its kind that has been held.
internal spec fn Backlog.is_next(self, kind: Kind, offer: Offer) -> Bool {
  every at, held in @offers {
    if @kinds.get(at) == kind { held.price <= offer.price }
  }
}

internal spec fn Backlog.has_held(self, before: Backlog, kind: Kind, offer: Offer) -> Bool {
  @kinds == before.kinds + [kind] and @offers == before.offers + [offer] and @has_buckets_of(before)
}

// Whether this bucket has been opened, and `places` has just the offers that were waiting in it.
internal spec fn Backlog.has_opened(self, before: Backlog, bucket: Int, places: [u32]) -> Bool {
  @kinds == before.kinds
    and @offers == before.offers
    and @bucket_bits == before.bucket_bits
    and (every stay: Stay {
      @is_open_for(stay) == (before.is_open_for(stay) or @bucket_for(stay) == bucket)
    })
    and (every at in places { at < @linked and before.is_waiting_in(at, bucket) })
    and (every at in 0..@offers.size {
      if before.is_waiting_in(at, bucket) {
        any each in places { each == at }
      }
    })
}

// Whether it has the same buckets, and the same ones are open.
internal spec fn Backlog.has_buckets_of(self, other: Backlog) -> Bool {
  @bucket_bits == other.bucket_bits
    and @states.size == other.states.size
    and every bucket, state in @states { (state == opened) == (other.states[bucket] == opened) }
}

internal spec fn Plan.is_quiet_for(self, kind: Kind) -> Bool {
  every state: State {
    if @may_hold(state) { state < opened and state != all_kinds ^ only(kind) }
  }
}

internal spec fn Plan.may_hold(self, state: State) -> Bool {
  includes(@hold, state) or includes(@sift, state)
}

internal spec fn Plan.holds(self, state: State, sieve: Sieve, stay: Stay) -> Bool {
  includes(@hold, state) or (includes(@sift, state) and sieve.lets_through(stay))
}

internal spec fn has_kind(state: u8, kind: Kind) -> Bool {
  match kind {
    :flight => state is 1 | 3 | 5 | 7
    :room => state is 2 | 3 | 6 | 7
    :transfer => state is 4..=7
  }
}

internal spec fn is_every_kind(order: [Kind; 3]) -> Bool {
  order[0] != order[1] and order[0] != order[2] and order[1] != order[2]
}

internal spec fn turn_of(order: [Kind; 3], kind: Kind) -> Int {
  if order[0] == kind { 0 } else if order[1] == kind { 1 } else { 2 }
}

// Whether the places are sorted by their kinds' turns and then by arrival, from last to first.
internal spec fn is_backward(places: [u32], kinds: [Kind], order: [Kind; 3]) -> Bool {
  (every at in places { at < kinds.size }) and every j in 0..places.size {
    every i in 0..j {
      turn_of(order, kinds[places[j]]) < turn_of(order, kinds[places[i]])
        or (kinds[places[j]] == kinds[places[i]] and places[j] < places[i])
    }
  }
}
