// What it means for a backlog to agree with its offers, and why it then hides no cheaper trip.

part of backlog

// All that a valid backlog has, apart from its heap.
internal spec fn Backlog.is_whole(self) -> Bool {
  opaque

  claim if result { @has_shape() and @is_marked(@log.size) }

  @has_shape()
    and @has_log()
    and @is_linked(@linked)
    and @awaits_links(@linked)
    and @is_marked(@log.size)
}

spec fn Backlog.has_shape(self) -> Bool {
  @states.size == 1 << @bucket_bits
    and @chains.size == 3 * @states.size
    and @firsts.size == @chains.size
    and @kinds.size == @log.size
    and @offers.size == @log.size
    and @linked <= @log.size
    and every state in @states { state <= opened }
}

// The log has the offers, and each kind's prices rise.
spec fn Backlog.has_log(self) -> Bool {
  require @has_shape()

  (every at, held in @log { packs(held.key, held.id, held.cents, @offers[at]) })
    and every later in 0..@log.size {
      every at in 0..later {
        if @kinds[at] == @kinds[later] { @offers[at].price <= @offers[later].price }
      }
    }
}

spec fn packs(key: u64, id: u64, cents: u32, offer: Offer) -> Bool {
  opaque

  claim if result { cents == offer.price.units }

  can_hold(offer) and key == key_of(offer.stay) and id == offer.id and cents == offer.price.units
}

proof fn key_has_all(stay: Stay) {
  spec key = key_of(stay)
  claim if u64.wrap(span(stay)) < 512 {
    key >> 32 == stay.destination
      and u32.wrap(key) >> 9 == pack_date(stay.start)
      and (key & 511) == span(stay)
  }
}

spec fn hashed_bucket(stay: Stay, bits: Int) -> Int {
  opaque

  require 1 <= bits <= max_bucket_bits
  claim 0 <= result < 1 << bits

  Int((key_of(stay) *% multiplier) >> (64 - bits))
}

internal proof fn growing_merges_no_buckets(before: Backlog, now: Backlog, a: Stay, b: Stay) {
  require before.bucket_bits <= now.bucket_bits
  claim if now.bucket_for(a) == now.bucket_for(b) { before.bucket_for(a) == before.bucket_for(b) }
}

spec fn Backlog.chain_for(self, bucket: Int, kind: Kind) -> Int {
  match kind {
    :flight => bucket
    :room => @states.size + bucket
    :transfer => 2 * @states.size + bucket
  }
}

spec fn Backlog.chain_of(self, at: Int) -> Int {
  require 0 <= at < @offers.size, at < @kinds.size

  @chain_for(@bucket_for(@offers[at].stay), @kinds[at])
}

// Of the first `size` offers, each that's waiting is in its chain, and isn't below its floor.
spec fn Backlog.is_linked(self, size: Int) -> Bool {
  require @has_shape(), 0 <= size <= @log.size

  (every index, chain in @chains {
    chain.link == 0 or (chain.link <= size and @chain_of(chain.link - 1) == index)
  })
    and every at in 0..size {
      (chain, link) = (@chains[@chain_of(at)], @log[at].place >> 2)
      @is_open_for(@offers[at].stay)
        or (at < chain.link
          and chain.floor <= @log[at].cents
          and (link == 0 or (link <= at and @chain_of(link - 1) == @chain_of(at)))
          and every skipped in link..at { @chain_of(skipped) != @chain_of(at) })
    }
}

// The offers from `size` on have their chains' indexes, and cost no less than `linked_cents`.
spec fn Backlog.awaits_links(self, size: Int) -> Bool {
  require @has_shape()

  (every at, held in @log {
    if at < size {
      (held.place & 3) == Int(@kinds[at])
    } else {
      held.place == @chain_of(at) and @linked_cents[Int(@kinds[at])] <= held.cents
    }
  })
    and every k in 0..3 {
      @linked_cents[k] == 0 or any at in 0..@offers.size {
        Int(@kinds[at]) == k and @offers[at].price.units == @linked_cents[k]
      }
    }
}

// No waiting offer among the first `size` costs less than `floor_cents` says.
spec fn Backlog.has_floors(self, size: Int) -> Bool {
  require @has_shape(), 0 <= size <= @log.size

  every at in 0..size {
    @is_open_for(@offers[at].stay)
      or min(@chains[@chain_of(at)].floor, @linked_cents[Int(@kinds[at])]) <= @log[at].cents
  }
}

// A bucket's state has a kind just if one of the first `size` offers is in that chain.
spec fn Backlog.is_marked(self, size: Int) -> Bool {
  require @has_shape(), 0 <= size <= @log.size

  (every at in 0..size {
    @is_open_for(@offers[at].stay)
      or (has_kind(@state_for(@offers[at].stay), @kinds[at]) and @firsts[@chain_of(at)] <= at)
  })
    and every bucket in 0..@states.size {
      @has_first(bucket, :flight, size)
        and @has_first(bucket, :room, size)
        and @has_first(bucket, :transfer, size)
    }
}

spec fn Backlog.has_first(self, bucket: Int, kind: Kind, size: Int) -> Bool {
  require @firsts.size == 3 * @states.size, 0 <= bucket < @states.size

  first = @firsts[@chain_for(bucket, kind)]
  not has_kind(@states[bucket], kind) or (first < size and @is_in(first, bucket, kind))
}

// The sum of the first prices in a bucket that has all three kinds.
spec fn Backlog.first_total(self, bucket: Int) -> Int {
  @first_cents(bucket, :flight) + @first_cents(bucket, :room) + @first_cents(bucket, :transfer)
}

spec fn Backlog.first_cents(self, bucket: Int, kind: Kind) -> Int {
  @log.get(@firsts.get(@chain_for(bucket, kind)) else -1)?.cents else 0
}

// Each bucket that has all three kinds, other than `popped`, is in the heap at no more than its
// first prices.
internal spec fn Backlog.is_queued(self, popped: Int) -> Bool {
  is_heap(@ready.items(), is_less) and every bucket, state in @states {
    state != all_kinds or bucket == popped or any item in @ready.items() {
      bucket_in(item) == bucket and total_in(item) <= @first_total(bucket)
    }
  }
}

spec fn bucket_in(item: u64) -> Int { Int(item & ((1 << max_bucket_bits) - 1)) }

spec fn total_in(item: u64) -> Int { Int(item >> max_bucket_bits) }

spec fn Backlog.has_pushed(self, before: Backlog, kind: Kind, offer: Offer) -> Bool {
  require @has_shape()

  @has_held(before, kind, offer)
    and @log.size == before.log.size + 1
    and @log == before.log + [@log[before.log.size]]
    and @log[before.log.size].place == @chain_of(before.log.size)
    and @chains == before.chains
    and @linked == before.linked
    and @linked_cents == before.linked_cents
}

proof fn links_after_push(before: Backlog, now: Backlog, kind: Kind, offer: Offer) {
  require before.is_whole(),
    before.is_next(kind, offer),
    now.has_shape(),
    now.has_pushed(before, kind, offer)
  require now.log[before.log.size].cents == offer.price.units
  claim now.is_linked(now.linked) and now.awaits_links(now.linked)
}

// Whether `places` is `before` and then a chain's offers, from its newest back to `from`.
spec fn Backlog.has_listed(
  self,
  before: [u32],
  places: [u32],
  bucket: Int,
  kind: Kind,
  from: Int,
) -> Bool {
  before.size <= places.size
    and (every i in 0..before.size { places[i] == before[i] })
    and (every j in before.size..places.size {
      places[j] >= from
        and @is_in(places[j], bucket, kind)
        and every i in before.size..j { places[i] > places[j] }
    })
    and every at in from..@offers.size {
      if @is_in(at, bucket, kind) {
        any each in places { each == at }
      }
    }
}

internal proof fn Backlog.state_is_exact(self, stay: Stay, kind: Kind) {
  require @is_valid(), not @is_open_for(stay)
  claim has_kind(@state_for(stay), kind)
    == any at in 0..@size() { @is_in(at, @bucket_for(stay), kind) }
}

// No trip of three waiting offers costs less than `lowest_total`.
internal proof fn Backlog.lowest_is_cheapest(
  self,
  bucket: Int,
  flight: Int,
  room: Int,
  transfer: Int,
) {
  require @is_valid(), @is_waiting_in(flight, bucket)
  require @is_in(flight, bucket, :flight),
    @is_in(room, bucket, :room),
    @is_in(transfer, bucket, :transfer)

  spec total = @offers[flight].price + @offers[room].price + @offers[transfer].price
  claim @lowest_total() is some(lowest) and lowest <= total

  prove @has_log()
  prove @states[bucket] == all_kinds
  prove @first_total(bucket) <= total.units
}
