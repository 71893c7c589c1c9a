// What it means for the hash index and the chains to be right, and the lemmas that keep them so.

part of offer_table

spec fn has_keys(groups: [Group], stays: [Stay]) -> Bool {
  groups.size == stays.size and every number, group in groups {
    group.dates == packed_dates(stays[number]) and group.destination == stays[number].destination
  }
}

spec fn packed_dates(stay: Stay) -> u64 {
  opaque
  pack_dates(stay)
}

proof fn OfferTable.keys_are_stays(self, stay: Stay) {
  claim every number, group in @groups {
    (group.dates == pack_dates(stay) and group.destination == stay.destination)
      == (@stays[number] == stay)
  }
}

// A search finds each group at its place, and no other slot is used.
spec fn is_index(slots: [u64], bits: Int, keys: (u64, u64), stays: [Stay], places: [Int]) -> Bool {
  opaque

  require initial_slot_bits <= bits <= 34

  places.size == stays.size
    and (every group in 0..stays.size {
      leads_to(slots, bits, tag_of(keys, stays[group]), places[group], group)
    })
    and (every at in 0..slots.size { is_placed(slots[at], at, places) })
}

spec fn leads_to(slots: [u64], bits: Int, tag: u64, place: Int, group: Int) -> Bool {
  require initial_slot_bits <= bits <= 34

  0 <= place < slots.size
    and slots[place] != 0
    and number_in(slots[place]) == group
    and tag_in(slots[place]) == tag
    and is_reached(slots, home_slot(tag, bits), place)
}

spec fn is_placed(slot: u64, at: Int, places: [Int]) -> Bool {
  slot == 0 or (0 <= number_in(slot) < places.size and places[number_in(slot)] == at)
}

// Whether a search from `start` gets to `end` without meeting a vacant slot.
spec fn is_reached(slots: [u64], start: Int, end: Int) -> Bool {
  every at in 0..slots.size {
    if is_between(start, at, end) { slots[at] != 0 }
  }
}

// Whether a search from `start`, which may wrap around, comes to `at` before `end`.
spec fn is_between(start: Int, at: Int, end: Int) -> Bool {
  if start <= end { start <= at < end } else { start <= at or at < end }
}

spec fn tag_of(keys: (u64, u64), stay: Stay) -> u64 {
  opaque
  hash(keys, packed_dates(stay), stay.destination) & tag_mask
}

spec fn home_slot(tag: u64, bits: Int) -> Int {
  opaque

  require initial_slot_bits <= bits <= 34

  home(tag, bits)
}

spec fn tag_in(slot: u64) -> u64 { slot & tag_mask }

spec fn number_in(slot: u64) -> Int { Int(u32.wrap(slot)) - 1 }

proof fn slot_has_both(hashed: u64, number: u32) {
  spec slot = (hashed & tag_mask) | u64(number)
  claim tag_in(slot) == (hashed & tag_mask) and u32.wrap(slot) == number
}

proof fn index_after_insert(
  slots: [u64],
  bits: Int,
  keys: (u64, u64),
  stays: [Stay],
  places: [Int],
  stay: Stay,
  at: Int,
) {
  require initial_slot_bits <= bits <= 34, is_index(slots, bits, keys, stays, places)
  require 0 <= at < slots.size, slots[at] == 0
  require is_reached(slots, home_slot(tag_of(keys, stay), bits), at)
  claim if stays.size < no_entry {
    slot = tag_of(keys, stay) | u64(stays.size + 1)
    is_index(slots.with_item_at(at, slot), bits, keys, stays + [stay], places + [at])
  }

  if stays.size < no_entry {
    slot_has_both(hash(keys, packed_dates(stay), stay.destination), u32(stays.size + 1))
  }
}
