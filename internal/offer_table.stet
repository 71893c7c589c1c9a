// Files the offers that are being matched, by their stay, in three flat lists that only grow.
//
//     slots     an open-addressing hash index, which leads from a stay to its group
//     groups    one for each stay, with the two ends of a chain for each kind of offer
//     entries   one for each offer, in the order of arrival, linked to the next in its chain
//
// Each kind of offer arrives in rising price order, so a chain is sorted without any work.

import splitmix
import ./dates { pack_date, unpack_date }
import ../rankjoin { Kind, Offer, Price, Stay }

// Ends a chain. It's greater than every entry's index.
pub const no_entry: u32 = 0xffff_ffff

// A slot is 0 if it's vacant. Otherwise its high half is a tag, which is the top of a key's hash,
// and its low half is one more than the index of the key's group. So a search seldom reads the
// wrong group, and the index can grow without reading any.
const tag_mask: u64 = 0xffff_ffff_0000_0000
const initial_slot_bits = 6

// How many offers ahead `prefetch` starts a lookup.
const lookahead = 16

pub data Entry { id: u64, price: Price, group: u32, next: u32 }

// `first` and `last` are indexed by Kind.
type Group { dates: u64, destination: u32, first: [u32; 3], last: [u32; 3] }

pub type OfferTable {
  slots: List<u64>,
  slot_bits: Int where initial_slot_bits <= it <= 34,
  groups: List<Group>,
  pub readonly entries: List<Entry>,
  hash_keys: (u64, u64),
}

pub fn OfferTable.new(seed: u64) -> OfferTable {
  var state = seed
  OfferTable {
    slots: List.filled(1 << initial_slot_bits, u64(0)),
    slot_bits: initial_slot_bits,
    groups: [],
    entries: [],
    hash_keys: (splitmix.next(edit state), splitmix.next(edit state)),
  }
}

pub fn OfferTable.group_count(self) -> Size { @groups.size }

// Whether an offer of this kind has been filed for the stay.
pub fn OfferTable.has(self, stay: Stay, kind: Kind) -> Bool {
  dates = pack_dates(stay)
  slot = @slots[@probe(@tag(dates, stay.destination), dates, stay.destination)]
  slot != 0 and @cheapest(group_in(slot), kind) != no_entry
}

// Returns the stay's group, and starts an empty one if the stay is new.
pub fn OfferTable.find_or_add_group(edit self, stay: Stay) -> u32 {
  dates = pack_dates(stay)
  tag = @tag(dates, stay.destination)
  at = @probe(tag, dates, stay.destination)
  if @slots[at] != 0 { return group_in(@slots[at]) }

  group = u32(@groups.size)
  @groups.push(Group {
    dates,
    destination: stay.destination,
    first: [no_entry; 3],
    last: [no_entry; 3],
  })

  @slots[at] = tag | u64(group + 1)
  if @groups.size * 2 > @slots.size { @grow() }
  group
}

// Starts the loads for offers that will soon be filed, and is called before each one with those
// that are left. A lookup waits for memory twice: for a slot, and then for its group.
pub fn OfferTable.prefetch(self, offers: [Offer]) {
  if offers.get(lookahead) is some(later) { @slots.prefetch(@home_of(later.stay)) }
  if offers.get(lookahead / 2) is some(sooner) {
    @groups.prefetch(Int(u32.wrap(@slots[@home_of(sooner.stay)])) - 1)
  }
}

// Puts an offer at the end of its chain in the group, and returns its entry's index.
pub fn OfferTable.append(edit self, group: u32, kind: Kind, offer: Offer) -> u32 {
  require @entries.size < no_entry

  entry = u32(@entries.size)
  @entries.push(Entry { id: offer.id, price: offer.price, group, next: no_entry })
  previous = replace(edit @groups[group].last[Int(kind)], entry)
  if previous == no_entry {
    @groups[group].first[Int(kind)] = entry
  } else {
    @entries[previous].next = entry
  }

  entry
}

// Returns the entry of the group's cheapest offer of this kind, or no_entry if it has none.
pub fn OfferTable.cheapest(self, group: u32, kind: Kind) -> u32 { @groups[group].first[Int(kind)] }

// The same for all three kinds, indexed by Kind.
pub fn OfferTable.cheapest_of_each(self, group: u32) -> [u32; 3] { @groups[group].first }

pub fn OfferTable.stay(self, group: u32) -> Stay {
  dates = @groups[group].dates
  Stay {
    destination: @groups[group].destination,
    start: unpack_date(u32(dates >> 32)),
    end: unpack_date(u32.wrap(dates)),
  }
}

// Returns the slot that has this key, or else the vacant one where it belongs. At least half of
// the slots are vacant, so the search ends.
inline fn OfferTable.probe(self, tag: u64, dates: u64, destination: u32) -> Int {
  var at = @home(tag)
  loop {
    slot = @slots[at]
    if slot == 0 { return at }
    if (slot & tag_mask) == tag {
      group = @groups[group_in(slot)]
      if group.dates == dates and group.destination == destination { return at }
    }

    at = @after(at)
  }
}

// A slot's home comes from the top bits of its tag, so this writes the new index almost in order.
fn OfferTable.grow(edit self) {
  size = @slots.size * 2
  old_slots = replace(edit @slots, List.filled(size, u64(0)))
  @slot_bits += 1
  for slot in old_slots {
    if slot == 0 { continue }
    var at = @home(slot & tag_mask)
    while @slots[at] != 0 { at = @after(at) }
    @slots[at] = slot
  }
}

fn OfferTable.tag(self, dates: u64, destination: u32) -> u64 {
  a = dates ^ @hash_keys.0
  b = u64(destination) ^ @hash_keys.1
  ((a.mul_high(b) ^ (a *% b)) *% splitmix.increment) & tag_mask
}

fn OfferTable.home(self, tag: u64) -> Int { Int(tag >> (64 - @slot_bits)) }

fn OfferTable.home_of(self, stay: Stay) -> Int { @home(@tag(pack_dates(stay), stay.destination)) }

fn OfferTable.after(self, at: Int) -> Int { (at + 1) & (@slots.size - 1) }

fn group_in(slot: u64) -> u32 { u32.wrap(slot) - 1 }

fn pack_dates(stay: Stay) -> u64 {
  (u64(pack_date(stay.start)) << 32) | u64(pack_date(stay.end))
}
