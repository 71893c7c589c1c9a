// Files the offers that are being matched, by their stay, in three flat lists that only grow.
//
//     slots     an open-addressing hash index, which leads from a stay to its group
//     groups    one for each stay, with the two ends of a chain for each kind of offer
//     entries   one for each offer, in the order of arrival, linked to the next in its chain
//
// Each kind of offer arrives in rising price order, so a chain is sorted without any work.

part proofs/offer_table

import splitmix
import ./dates { pack_date, unpack_date }
import ./rankjoin { Kind, Money, Offer, Price, Stay }

// Ends a chain. It's greater than every entry's index.
internal const no_entry: u32 = 0xffff_ffff

// A slot is 0 if it's vacant. Otherwise its high half is a tag, which is the top of a key's hash,
// and its low half is one more than the index of the key's group. So a search seldom reads the
// wrong group, and the index can grow without reading any.
const tag_mask: u64 = 0xffff_ffff_0000_0000
const initial_slot_bits = 6

// How many offers ahead `prefetch` starts a lookup.
const lookahead = 16

internal data Entry { id: u64, price: Price, group: u32, next: u32 }

// `first` and `last` are indexed by Kind.
type Group { dates: u64, destination: u32, first: [u32; 3], last: [u32; 3] }

internal type OfferTable {
  slots: List<u64>,
  slot_bits: Int where initial_slot_bits <= it <= 34,
  groups: List<Group>,
  internal readonly entries: List<Entry>,
  hash_keys: (u64, u64),
  // Each entry's kind, each group's stay, and the slot that leads to each group.
  internal readonly kinds: ProofOnly<List<Kind>> = proof_only([]),
  internal readonly stays: ProofOnly<List<Stay>> = proof_only([]),
  places: ProofOnly<List<Int>> = proof_only([]),
}
  claim @slots.size == 1 << @slot_bits
  claim @kinds.size == @entries.size <= no_entry
  claim @stays.size == @groups.size and @places.size == @groups.size
  claim every entry in @entries { entry.group < @groups.size }
  claim has_keys(@groups, @stays)
  // No stay has two groups.
  claim every b in 0..@stays.size {
    every a in 0..b { @stays[a] != @stays[b] }
  }
  claim is_index(@slots, @slot_bits, @hash_keys, @stays, @places)
  claim is_chained(@groups, @entries, @kinds)

internal fn OfferTable.new(seed: u64) -> OfferTable {
  claim result.entries.size == 0 and result.stays.size == 0

  var state = seed
  OfferTable {
    slots: List.filled(1 << initial_slot_bits, u64(0)),
    slot_bits: initial_slot_bits,
    groups: [],
    entries: [],
    hash_keys: (splitmix.next(edit state), splitmix.next(edit state)),
  }
}

internal fn OfferTable.group_count(self) -> Size { @groups.size }

// Whether an offer of this kind has been filed for the stay.
internal fn OfferTable.has(self, stay: Stay, kind: Kind) -> Bool {
  claim result == @has_entry(stay, kind)

  dates = pack_dates(stay)
  proof @keys_are_stays(stay)
  slot = @slots[@probe(@tag(dates, stay.destination), dates, stay.destination)]
  slot != 0 and @cheapest(group_in(slot), kind) != no_entry
}

// Returns the stay's group, and starts an empty one if the stay is new.
internal fn OfferTable.find_or_add_group(edit self, stay: Stay) -> u32 {
  claim result < @stays.size and @stays[result] == stay
  claim @stays == old @stays or @stays == old @stays + [stay]
  claim @entries == old @entries and @kinds == old @kinds

  dates = pack_dates(stay)
  tag = @tag(dates, stay.destination)
  at = @probe(tag, dates, stay.destination)
  proof @keys_are_stays(stay)
  if @slots[at] != 0 { return group_in(@slots[at]) }

  group = u32(@groups.size)
  @groups.push(Group {
    dates,
    destination: stay.destination,
    first: [no_entry; 3],
    last: [no_entry; 3],
  })

  proof index_after_insert(@slots, @slot_bits, @hash_keys, @stays, @places, stay, at)
  @slots[at] = tag | u64(group + 1)
  (@stays, @places) = (proof_only(@stays + [stay]), proof_only(@places + [at]))
  if @groups.size * 2 > @slots.size { @grow() }
  group
}

// Starts the loads for offers that will soon be filed, and is called before each one with those
// that are left. A lookup waits for memory twice: for a slot, and then for its group.
internal fn OfferTable.prefetch(self, offers: [Offer]) {
  if offers.get(lookahead) is some(later) { @slots.prefetch(@home_of(later.stay)) }
  if offers.get(lookahead / 2) is some(sooner) {
    @groups.prefetch(Int(u32.wrap(@slots[@home_of(sooner.stay)])) - 1)
  }
}

// Puts an offer at the end of its chain in the group, and returns its entry's index.
internal fn OfferTable.append(edit self, group: u32, kind: Kind, offer: Offer) -> u32 {
  require @entries.size < no_entry
  claim result == old @entries.size and @kinds == old @kinds + [kind] and @stays == old @stays
  claim @entries[result].id == offer.id and @entries[result].price == offer.price
  claim @entries[result].group == group and @extends(old self)

  entry = u32(@entries.size)
  @entries.push(Entry { id: offer.id, price: offer.price, group, next: no_entry })
  @kinds = proof_only(@kinds + [kind])
  previous = replace(edit @groups[group].last[Int(kind)], entry)
  if previous == no_entry {
    @groups[group].first[Int(kind)] = entry
  } else {
    @entries[previous].next = entry
  }

  entry
}

// Returns the entry of the group's cheapest offer of this kind, or no_entry if it has none.
internal fn OfferTable.cheapest(self, group: u32, kind: Kind) -> u32 {
  @groups[group].first[Int(kind)]
}

// The same for all three kinds, indexed by Kind.
internal fn OfferTable.cheapest_of_each(self, group: u32) -> [u32; 3] { @groups[group].first }

internal fn OfferTable.stay(self, group: u32) -> Stay {
  claim result == @stays[group]

  dates = @groups[group].dates
  Stay {
    destination: @groups[group].destination,
    start: unpack_date(u32(dates >> 32)),
    end: unpack_date(u32.wrap(dates)),
  }
}

// Returns the slot that has this key, or else the vacant one where it belongs. At least half of
// the slots are vacant, so the search ends.
inline fn OfferTable.probe(self, tag: u64, dates: u64, destination: u32) -> Int {
  proved require tag == @tag(dates, destination)
  claim 0 <= result < @slots.size
  claim if @slots[result] != 0 {
    @groups.get(number_in(@slots[result])) is some(group)
      and group.dates == dates
      and group.destination == destination
  } else {
    is_reached(@slots, home(tag, @slot_bits), result)
      and every group in @groups { group.dates != dates or group.destination != destination }
  }

  var at = home(tag, @slot_bits)
  spec start = at
  loop {
    invariant 0 <= at < @slots.size and is_reached(@slots, start, at)

    // It hasn't passed the key.
    invariant every number, group in @groups {
      if group.dates == dates and group.destination == destination {
        not is_between(start, @places[number], at)
      }
    }

    slot = @slots[at]
    if slot == 0 { return at }
    if (slot & tag_mask) == tag {
      group = @groups[group_in(slot)]
      if group.dates == dates and group.destination == destination { return at }
    }

    at = after(at, @slots.size)
  }
}

// A slot's home comes from the top bits of its tag, so this writes the new index almost in order.
fn OfferTable.grow(edit self) {
  claim @entries == old @entries and @kinds == old @kinds and @stays == old @stays

  size = @slots.size * 2
  old_slots = replace(edit @slots, List.filled(size, u64(0)))
  @slot_bits += 1
  for done, slot in old_slots {
    invariant @slots.size == size and @places.size == @stays.size
    invariant every group in 0..@stays.size {
      if (old @places)[group] < done {
        leads_to(@slots, @slot_bits, tag_of(@hash_keys, @stays[group]), @places[group], group)
      }
    }

    invariant every at in 0..@slots.size {
      is_placed(@slots[at], at, @places)
        and (@slots[at] == 0 or (old @places)[number_in(@slots[at])] < done)
    }

    if slot == 0 { continue }
    at = first_vacant(@slots, home(slot & tag_mask, @slot_bits))
    @slots[at] = slot
    @places = proof_only(@places.with_item_at(number_in(slot), at))
  }
}

inline fn first_vacant(slots: [u64], start: Int) -> Int {
  proved require any bits in initial_slot_bits..35 { slots.size == 1 << bits }
  claim 0 <= result < slots.size and slots[result] == 0 and is_reached(slots, start, result)

  var at = start
  while slots[at] != 0 { at = after(at, slots.size) }

  at
}

fn OfferTable.tag(self, dates: u64, destination: u32) -> u64 {
  hash(@hash_keys, dates, destination) & tag_mask
}

fn hash(keys: (u64, u64), dates: u64, destination: u32) -> u64 {
  a = dates ^ keys.0
  b = u64(destination) ^ keys.1
  (a.mul_high(b) ^ (a *% b)) *% splitmix.increment
}

fn home(tag: u64, slot_bits: Int) -> Int {
  require initial_slot_bits <= slot_bits <= 34
  claim 0 <= result < 1 << slot_bits

  Int(tag >> (64 - slot_bits))
}

fn OfferTable.home_of(self, stay: Stay) -> Int {
  home(@tag(pack_dates(stay), stay.destination), @slot_bits)
}

fn after(at: Int, size: Int) -> Int {
  proved require 0 <= at < size and any bits in initial_slot_bits..35 { size == 1 << bits }
  claim result == if at + 1 == size { 0 } else { at + 1 }

  (at + 1) & (size - 1)
}

fn group_in(slot: u64) -> u32 { u32.wrap(slot) - 1 }

fn pack_dates(stay: Stay) -> u64 {
  claim result >> 32 == pack_date(stay.start) and u32.wrap(result) == pack_date(stay.end)

  (u64(pack_date(stay.start)) << 32) | u64(pack_date(stay.end))
}

// Other modules' claims are written in terms of these definitions, which are never compiled.

internal spec fn OfferTable.stay_of(self, at: Int) -> Stay {
  require 0 <= at < @entries.size

  @stays[@entries[at].group]
}

internal spec fn OfferTable.has_entry(self, stay: Stay, kind: Kind) -> Bool {
  any at in 0..@entries.size { @stay_of(at) == stay and @kinds[at] == kind }
}

internal spec fn OfferTable.firsts(self, group: u32) -> [u32; 3] {
  @groups.get(group)?.first else [no_entry; 3]
}

// Whether these entries are a flight, a room and a transfer for one stay.
internal spec fn OfferTable.is_trip(self, trip: [u32; 3]) -> Bool {
  trip[0] < @entries.size
    and trip[1] < @entries.size
    and trip[2] < @entries.size
    and @kinds[trip[0]] == :flight
    and @kinds[trip[1]] == :room
    and @kinds[trip[2]] == :transfer
    and @entries[trip[1]].group == @entries[trip[0]].group
    and @entries[trip[2]].group == @entries[trip[0]].group
}

internal spec fn OfferTable.total(self, trip: [u32; 3]) -> Money {
  require @is_trip(trip)

  @entries[trip[0]].price + @entries[trip[1]].price + @entries[trip[2]].price
}

// Whether prices rise along each chain.
internal spec fn OfferTable.is_sorted(self) -> Bool {
  every later in 0..@entries.size {
    every at in 0..later {
      if @entries[at].group == @entries[later].group and @kinds[at] == @kinds[later] {
        @entries[at].price <= @entries[later].price
      }
    }
  }
}

// Whether it has all the entries of an earlier table, and only their links have changed.
internal spec fn OfferTable.extends(self, earlier: OfferTable) -> Bool {
  earlier.entries.size <= @entries.size and every at, entry in earlier.entries {
    @entries[at].id == entry.id
      and @entries[at].price == entry.price
      and @entries[at].group == entry.group
      and @kinds[at] == earlier.kinds[at]
  }
}

// Whether each chain links just the entries of its group and kind, in the order of their arrival.
spec fn is_chained(groups: [Group], entries: [Entry], kinds: [Kind]) -> Bool {
  require kinds.size == entries.size, every entry in entries { entry.group < groups.size }

  (every number, group in groups {
    every k in 0..3 {
      (group.first[k] == no_entry and group.last[k] == no_entry)
        or (is_in_chain(entries, kinds, group.first[k], number, k)
          and is_in_chain(entries, kinds, group.last[k], number, k))
    }
  })
    and (every at, entry in entries {
      k = Int(kinds[at])
      groups[entry.group].first[k] <= at <= groups[entry.group].last[k]
        and at < entry.next
        and (entry.next == no_entry or is_in_chain(entries, kinds, entry.next, entry.group, k))
    })
    and (every later in 0..entries.size {
      every at in 0..later {
        if entries[at].group == entries[later].group and kinds[at] == kinds[later] {
          entries[at].next <= later
        }
      }
    })
}

spec fn is_in_chain(entries: [Entry], kinds: [Kind], at: Int, group: Int, kind: Int) -> Bool {
  0 <= at < entries.size
    and at < kinds.size
    and entries[at].group == group
    and Int(kinds[at]) == kind
}
