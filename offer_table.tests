import time { Date }
import ./tests/samples { offer, stay_number }

fn OfferTable.ids_in_chain(self, group: u32, kind: Kind) -> List<u64> {
  var ids = List<u64>(), at = @cheapest(group, kind)
  while at != no_entry {
    ids.push(@entries[at].id)
    at = @entries[at].next
  }

  ids
}

test "any stay comes back as it was filed" (stay: Stay, seed: u64) {
  var table = OfferTable.new(seed)
  group = table.find_or_add_group(stay)
  expect table.stay(group) == stay
}

test "stays that differ in any one part get different groups" {
  day = Date { year: 2027, month: 3, day: 1 }
  others = [Date { ..day, year: 9999 }, Date { ..day, month: 12 }, Date { ..day, day: 31 }]
  stay = Stay { destination: 0, start: day, end: day }
  stays = [stay, Stay { ..stay, destination: 0xffff_ffff }].list()
    + others.map(start => Stay { ..stay, start })
    + others.map(end => Stay { ..stay, end })

  var table = OfferTable.new(0)
  for index, each in stays { expect table.find_or_add_group(each) == index }
}

test "each chain has the offers of its stay and kind, in order" (offers: List<(Kind, u8)>) {
  var table = OfferTable.new(0), model = Map<(u8, Kind), List<u64>>()
  for id, (kind, number) in offers {
    filed = offer(id, number % 4, 100)
    group = table.find_or_add_group(filed.stay)
    expect table.append(group, kind, filed) == id
    model.get_or_insert((number % 4, kind), []).push(u64(id))
  }

  for number in 0..4 {
    expect Kind.all.all(
      kind => table.has(stay_number(number), kind) == model.has((u8(number), kind))
    )
    group = table.find_or_add_group(stay_number(number))
    for kind in Kind.all {
      expect table.ids_in_chain(group, kind) == (model.get((u8(number), kind)) else [])
    }
  }
}

test "every group is found again after the index has grown" {
  var table = OfferTable.new(each(0, 1))
  for _ in 0..2 {
    for number in 0..20_000 {
      expect table.find_or_add_group(stay_number(number)) == number
    }
  }
}

// With these hash keys, destination 0 has the tag 0 whatever the dates, as does every destination
// on the one pair of dates.
test "stays with the same tag are kept apart" {
  stay = stay_number(0)
  var table = OfferTable { ..OfferTable.new(0), hash_keys: (pack_dates(stay), 0) }
  stays = List.filled_by(100, n => Stay { ..stay, destination: u32(n) })
    + List.filled_by(100, n => Stay { ..stay, end: Date { ..stay.end, year: n } })

  expect stays.all(each => table.tag(pack_dates(each), each.destination) == 0)
  for _ in 0..2 {
    for index, each in stays { expect table.find_or_add_group(each) == index }
  }
}
